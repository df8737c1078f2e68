// A screen of 1920 by 1080, seen through a view of 480 by 270, with a document and a Find box.

import magnifier { Distance, Magnifier, Options, Pane, Point, Rect, Scroll, Zoom }
import ./desk { caret_at }

pub const screen = Rect(0, 0, 1920, 1080)
pub const document = Rect(100, 100, 1300, 900)
pub const page = Pane { rect: document }
pub const find_box = Rect(1500, 50, 320, 180)
pub const find_field = Rect(1520, 80, 200, 24)
pub const close_button = Point(1800, 60)

pub fn view_at(x: Int, y: Int) -> Rect { Rect(x, y, 480, 270) }

// Where the view is at first, and after `start`, `open_find` and `work`.
pub const middle = view_at(720, 405)
pub const start_view = view_at(228, 160)
pub const find_view = view_at(1412, 10)
pub const work_view = view_at(661, 666)

// Someone who typed near the top of the document a while ago.
pub fn start() -> Magnifier {
  var lens = Magnifier(screen, 400)
  type_at_top(edit lens)
  lens
}

pub const bringing = Options { bring_pointer: true }

// Where `start_with_mouse` leaves the pointer, a real move from there, and where it's then wanted.
pub const resting_place = Point(1500, 900)
pub const nudged = Point(1540, 900)
pub const start_middle = Point(468, 295)

// Someone who did the same, after leaving the pointer far away.
pub fn start_with_mouse(options: Options = bringing) -> Magnifier {
  var lens = Magnifier(screen, 400, options)
  point_at(edit lens, resting_place)
  expect lens.view() == view_at(1261, 766)
  type_at_top(edit lens)
  lens
}

fn type_at_top(edit lens: Magnifier) {
  lens.key_pressed(:typing)
  lens.focus_moved(document)
  lens.caret_moved(caret_at(300, 200))
  expect lens.advance(3s) == start_view and lens.wanted_pointer() is none
}

pub fn open_find(edit lens: Magnifier) {
  lens.key_pressed(:command)
  lens.dialog_opened(1, find_box)
  focus_find(edit lens)
  expect lens.destination() == find_view
}

pub fn focus_find(edit lens: Magnifier) {
  lens.focus_moved(find_field)
  lens.caret_moved(caret_at(1524, 84))
  _ = lens.advance(500ms)
}

// Clicks further down in the document, and types a letter there.
pub fn work(edit lens: Magnifier) {
  lens.pointer_pressed(Point(900, 800))
  lens.focus_moved(document)
  lens.caret_moved(caret_at(900, 792))
  _ = lens.advance(500ms)
  lens.key_pressed(:typing)
  lens.caret_moved(caret_at(908, 792))
  expect lens.advance(3s) == work_view
}

// Where the view is after `click_beside_box`, with some of the box in it.
pub const beside_box_view = view_at(488, 70)

// Opens a small box over the document, and clicks in the document just beside it.
pub fn click_beside_box(edit lens: Magnifier) {
  lens.key_pressed(:command)
  lens.dialog_opened(1, Rect(600, 110, 320, 100))
  lens.focus_moved(Rect(620, 130, 200, 24))
  lens.caret_moved(caret_at(624, 134))
  _ = lens.advance(500ms)
  lens.pointer_pressed(Point(560, 250))
  lens.focus_moved(document)
  lens.caret_moved(caret_at(560, 242))
  expect lens.advance(500ms) == beside_box_view
}

pub fn click(edit lens: Magnifier, point: Point) {
  lens.pointer_pressed(point)
  _ = lens.advance(500ms)
}

pub fn point_at(edit lens: Magnifier, point: Point) {
  lens.pointer_moved(point)
  _ = lens.advance(500ms)
}

// Zooms in steps, and then waits. Each test runs with and without a wait between each two steps.
pub fn zoom_through(edit lens: Magnifier, zooms: [Zoom]) {
  for step, zoom in zooms {
    if step > 0 and each(true, false) { _ = lens.advance(500ms) }
    lens.set_zoom(zoom)
  }

  _ = lens.advance(500ms)
}

pub fn scroll(edit lens: Magnifier, x: Int, y: Int) { lens.scrolled(page, Distance(x, y)) }

pub fn wants(lens: Magnifier, x: Int, y: Int, pane: Pane = page) -> Bool {
  lens.wanted_scroll() == Scroll { pane, distance: Distance(x, y) }
}

pub fn do_wanted_scroll(edit lens: Magnifier) {
  wanted = lens.wanted_scroll() else panic("a scroll is wanted")
  lens.scrolled(wanted.pane, wanted.distance)
}

// Every spot that going back would lead to, in turn.
pub fn way_back(lens: Magnifier) -> List<Rect> {
  var trial = copy lens, spots = List<Rect>()
  while trial.go_back() { spots.push(trial.destination()) }
  spots
}

// The view is heading here and follows nothing, and the pointer is wanted at this point.
pub fn wants_pointer_at(lens: Magnifier, view: Rect, wanted: Point) -> Bool {
  lens.destination() == view and lens.following() == :nothing and lens.wanted_pointer() == wanted
}

// Presses a key that scrolls the page, such as Page Down or Find Next, and waits.
pub fn scroll_by_key(edit lens: Magnifier, down: Int) {
  lens.key_pressed(:command)
  scroll(edit lens, 0, down)
  _ = lens.advance(500ms)
}

// Goes back, and returns whether that led to this view, with this scroll down wanted.
pub fn goes_back_to(edit lens: Magnifier, view: Rect, down: Int = 0) -> Bool {
  _ = lens.advance(500ms)
  lens.go_back()
    and lens.destination() == view
    and if down == 0 { lens.wanted_scroll() is none } else { wants(lens, 0, down) }
}
