// Generated sessions in a page that never stops scrolling. The answer is known beforehand: going
// back shows each text that the person left, which is kept here by its position in the document.

import magnifier { Magnifier, Options, Point, Rect }
import ./office { find_box, find_field, screen, scroll, view_at }

type Step = Int where 0 <= it <= 7
type Rate = Int where 1 <= it <= 67
type Gap = Int where 16 <= it < 200

type Act = click(Step) | tab(Step) | page_down | visit_dialog | visit_focused_dialog

type Session { lens: Magnifier, rate: Rate, gap: Gap, down: Int = 0, left: List<Point> = [] }

fn Session.text_in_view(self) -> Point {
  Point(@lens.destination().x, @lens.destination().y - @down)
}

fn Session.scroll(edit self, down: Int) {
  scroll(edit @lens, 0, down)
  @down += down
}

// The page scrolls on for at least one glide.
fn Session.watch(edit self, more: Step) {
  for _ in 0..Int(200).ceil_div(@gap) + more {
    @scroll(-@rate)
    _ = @lens.advance(@gap * 1ms)
  }
}

// A view on the other side of the page.
fn Session.elsewhere(self, step: Step) -> Rect {
  view_at(if @lens.destination().x < 500 { 900 } else { 100 }, 100 + 90 * step)
}

fn Session.act(edit self, act: Act) {
  (text, view) = (@text_in_view(), @lens.destination())
  @left.push(text)
  match act {
    :click(step) => @lens.pointer_pressed(Point(@elsewhere(step).x + 240, @elsewhere(step).y + 135))
    :tab(step) => {
      @lens.key_pressed(:command)
      @lens.focus_lost()
      @lens.focus_moved(@elsewhere(step))
    }
    :page_down => {
      @lens.key_pressed(:command)
      @scroll(-880)
    }
    :visit_dialog | :visit_focused_dialog => {
      if act == :visit_focused_dialog { @lens.focus_moved(find_field) }
      @lens.dialog_opened(1, find_box)
      @watch(0)
      @lens.focus_lost()
      @lens.dialog_closed(1)

      // If the text is out of reach, it's left for going back to find.
      if @text_in_view() == text { _ = @left.pop() } else { expect @lens.destination() == view }
    }
  }
}

test "while a page keeps scrolling, going back shows each text that was left" (
  rate: Rate,
  gap: Gap,
  acts: List<(Step, Act)>,
) {
  lens = Magnifier(screen, 400, Options { spots_kept: 2 * acts.size + 1 })
  var session = Session { lens, rate, gap }
  for (more, act) in acts {
    session.watch(more)
    session.act(act)
  }

  var shown = List<Point>()
  while session.lens.go_back() {
    if session.lens.wanted_scroll() is some(wanted) { session.scroll(wanted.distance.y) }
    shown.push(session.text_in_view())
    if session.left.last() == session.text_in_view() { _ = session.left.pop() }
  }

  expect session.left == []

  // The scroll itself leaves one spot, and begins anew at each dialog.
  dialogs = acts.count(((_, act)) => act is :visit_dialog | :visit_focused_dialog)
  expect shown.size <= acts.size + dialogs + 1
}
