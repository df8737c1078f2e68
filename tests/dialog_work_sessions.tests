// Generated sessions beside a Find box. The answer is known beforehand: closing the box leads to
// the view of the last work, with the way back as it was there. In an overview, that's what zooming
// straight back would have shown.

import magnifier { Line, Magnifier, Point, Rect }
import ./desk { caret_at }
import ./office { click, close_button, document, find_field, open_find, screen, start, way_back }
import ./reports { Report, deliver }

type Step = Int where 0 <= it <= 7

// A place in the document.
data Spot { across: Step, down: Step }

fn Spot.point(self) -> Point { Point(200 + 150 * @across, 200 + 100 * @down) }
fn Spot.rect(self, width: Size) -> Rect { Rect(@point().x, @point().y, width, 16) }

data Keyboard { focus: Rect, caret: Rect? }

const in_find = Keyboard { focus: find_field, caret: caret_at(1524, 84) }
const question = Rect(1450, 600, 400, 200)
const in_question = Keyboard { focus: Rect(1500, 700, 200, 24), caret: caret_at(1504, 704) }

// Where a dialog's own report comes among the keyboard's, and how far apart they all are.
type Turn = first | second | last
data Order { dialog: Turn, is_caret_first: Bool, gap: Step }

fn deliver_in_order(
  edit lens: Magnifier,
  keyboard: Keyboard,
  order: Order,
  dialog: Report? = none,
) {
  var reports: List<Report> = [:focus(keyboard.focus), :caret(keyboard.caret)]
  if order.is_caret_first { reports.reverse() }
  if dialog is some(report) { reports.insert(Int(order.dialog), report) }
  for report in reports { deliver(edit lens, report, after: order.gap * 14ms) }
  _ = lens.advance(3s)
}

type Act =
  | click(Spot, Order)
  | turn_wheel(Spot)
  | edit_text(Spot, Order)
  | tab_to_link(Spot, Order)
  | read(Spot, Step)
  | point(Spot)
  | go_back
  | click_in_find(Order)
  | tab_to_find(Order)
  | answer_question(Order, Order)
  | zoom_out
  | zoom_in

// `home` is where the keyboard last was outside the box.
type Session { lens: Magnifier, keyboard: Keyboard, home: Keyboard, work: (Rect, List<Rect>) }

fn place_of(take lens: Magnifier) -> (Rect, List<Rect>) {
  lens.set_zoom(400)
  (lens.destination(), way_back(lens))
}

fn Session.move_keyboard(edit self, to: Keyboard, order: Order) {
  deliver_in_order(edit @lens, to, order)
  @keyboard = to
  if to != in_find { @home = to }
}

// Returns whether it was work.
fn Session.act(edit self, act: Act) -> Bool {
  before = @keyboard
  match act {
    :click(spot, order) => {
      @lens.pointer_pressed(spot.point())
      @move_keyboard(Keyboard { focus: document, caret: spot.rect(2) }, order)
    }
    :turn_wheel(spot) => @lens.pointer_pressed(spot.point())
    :edit_text(spot, order) => {
      @lens.key_pressed(:command)
      @move_keyboard(Keyboard { focus: document, caret: spot.rect(2) }, order)
    }
    :tab_to_link(spot, order) => {
      @lens.key_pressed(:command)
      @move_keyboard(Keyboard { focus: spot.rect(60), caret: none }, order)
    }
    :read(spot, seconds) => {
      expect @lens.start_reading([Line { rect: spot.rect(600) }])
      for _ in 0..4 * seconds { _ = @lens.advance(250ms) }
      @lens.pause_reading()
    }
    :point(spot) => @lens.pointer_moved(spot.point())
    :go_back => _ = @lens.go_back()
    :click_in_find(order) => {
      @lens.pointer_pressed(Point(1530, 90))
      @move_keyboard(in_find, order)
    }
    :tab_to_find(order) => {
      @lens.key_pressed(:command)
      @move_keyboard(in_find, order)
    }
    :answer_question(coming, going) => {
      deliver_in_order(edit @lens, in_question, coming, :open(2, question))
      @lens.key_pressed(:typing)
      _ = @lens.advance(1s)
      @lens.key_pressed(:command)
      deliver_in_order(edit @lens, before, going, :close(2))
    }
    :zoom_out => @lens.set_zoom(100)
    :zoom_in => @lens.set_zoom(400)
  }

  _ = @lens.advance(3s)
  match act {
    :click(_, _) | :turn_wheel(_) | :read(_, _) => true
    :edit_text(_, _) | :tab_to_link(_, _) => @keyboard != before
    else => false
  }
}

test "closing a dialog never loses the place of the last work" (acts: List<Act>, order: Order) {
  lens = start()
  home = Keyboard { focus: document, caret: caret_at(300, 200) }
  var session = Session { lens, keyboard: in_find, home, work: place_of(lens) }
  open_find(edit session.lens)
  for act in acts {
    if session.act(act) { session.work = place_of(session.lens) }
  }

  _ = session.act(:click_in_find(order))
  if each(true, false) {
    session.lens.key_pressed(:command)
  } else {
    session.lens.pointer_pressed(close_button)
  }

  deliver_in_order(edit session.lens, session.home, order, :close(1))

  // Zooming in after the return is a jump of its own, which adds to the way back.
  if session.lens.view() == screen {
    expect place_of(session.lens).0 == session.work.0
  } else {
    expect place_of(session.lens) == session.work
  }
}
