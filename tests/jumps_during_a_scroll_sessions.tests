// Generated sessions in a page that never stops scrolling. The answer is known beforehand: going
// back shows each text that the person left, which is kept here by its position in the document.

import magnifier { Magnifier, Options, Point, Rect }
import ./office { find_box, find_field, screen, view_at }
import ./scroller { Scroller }

type Step = Int where 0 <= it <= 7
type Rate = Int where 1 <= it <= 67
type Gap = Int where 16 <= it < 200

type Act = click(Step) | tab(Step) | page_down | visit_dialog | visit_focused_dialog

type Session { page: Scroller, rate: Rate, gap: Gap, left: List<Point> = [] }

// The page scrolls on for at least one glide.
fn Session.watch(edit self, more: Step) {
  for _ in 0..Int(200).ceil_div(@gap) + more {
    @page.scroll(0, -@rate)
    _ = @page.lens.advance(@gap * 1ms)
  }
}

// A view on the other side of the page.
fn Session.elsewhere(self, step: Step) -> Rect {
  view_at(if @page.lens.destination().x < 500 { 900 } else { 100 }, 100 + 90 * step)
}

fn Session.act(edit self, act: Act) {
  (text, view) = (@page.text_in_view(), @page.lens.destination())
  @left.push(text)
  match act {
    :click(step) => {
      to = @elsewhere(step)
      @page.lens.pointer_pressed(Point(to.x + 240, to.y + 135))
    }
    :tab(step) => {
      @page.lens.key_pressed(:command)
      @page.lens.focus_lost()
      @page.lens.focus_moved(@elsewhere(step))
    }
    :page_down => {
      @page.lens.key_pressed(:command)
      @page.scroll(0, -880)
    }
    :visit_dialog | :visit_focused_dialog => {
      if act == :visit_focused_dialog { @page.lens.focus_moved(find_field) }
      @page.lens.dialog_opened(1, find_box)
      @watch(0)
      @page.lens.focus_lost()
      @page.lens.dialog_closed(1)

      // If the text is out of reach, it's left for going back to find.
      if @page.text_in_view() == text {
        _ = @left.pop()
      } else {
        expect @page.lens.destination() == view
      }
    }
  }
}

test "while a page keeps scrolling, going back shows each text that was left" (
  rate: Rate,
  gap: Gap,
  acts: List<(Step, Act)>,
) {
  lens = Magnifier(screen, 400, Options { spots_kept: 2 * acts.size + 1 })
  var session = Session { page: Scroller { lens }, rate, gap }
  for (more, act) in acts {
    session.watch(more)
    session.act(act)
  }

  var shown = List<Point>()
  while session.page.lens.go_back() {
    session.page.do_any_wanted_scroll()
    shown.push(session.page.text_in_view())
    if session.left.last() == session.page.text_in_view() { _ = session.left.pop() }
  }

  expect session.left == []

  // The scroll itself leaves one spot, and begins anew at each dialog.
  dialogs = acts.count(((_, act)) => act is :visit_dialog | :visit_focused_dialog)
  expect shown.size <= acts.size + dialogs + 1
}
