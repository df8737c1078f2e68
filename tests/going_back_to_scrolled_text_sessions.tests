// Generated sessions in a document that scrolls. The answer is known beforehand: each step back
// shows the text that was left, which is kept here by its position in the document.

import magnifier { Magnifier, Options, Point, Rect }
import ./office { find_box, screen, view_at }
import ./scroller { Scroller }

type Step = Int where 0 <= it <= 7
type Far = Int where -1000 <= it <= 1000
type Near = Int where -67 <= it <= 67

type Act =
  | tab_to(Step, Step)
  | nudge(Near, Near)
  | turn_page(Far, Far, Step)
  | search(Far, Far)
  | scroll_in_overview(Far, Far)
  | go_back(List<(Far, Far)>)

data Left { text: Point, view: Rect }
type Session { page: Scroller, left: List<Left> = [] }

// Leaving the same text from the same view twice in a row makes one spot.
fn Session.leave(edit self, here: Left) {
  if @left.last() != here { @left.push(here) }
}

fn Session.act(edit self, act: Act) {
  here = Left { text: @page.text_in_view(), view: @page.lens.destination() }
  match act {
    :tab_to(x, y) => {
      view = view_at(100 + 100 * x, 100 + 90 * y)
      if view == @page.lens.destination() { return }
      @page.lens.key_pressed(:command)
      @page.lens.focus_lost()
      @page.lens.focus_moved(view)
      @leave(here)
    }
    :nudge(x, y) => @page.scroll(x, y)
    :turn_page(x, y, more) => {
      for _ in 0..=more {
        @page.scroll(x, y)
        _ = @page.lens.advance(16ms)
      }

      if (more + 1) * x.abs() > 120 or (more + 1) * y.abs() > 67 { @leave(here) }
    }
    :search(x, y) => {
      @page.lens.dialog_opened(1, find_box)
      @page.scroll(x, y)
      @page.lens.dialog_closed(1)
      expect @page.lens.wanted_scroll() is none

      // The dialog is a jump, and a return that reaches the text goes back from it.
      @leave(here)
      if @page.text_in_view() == here.text { _ = @left.pop() }
    }
    :scroll_in_overview(x, y) => {
      @page.lens.set_zoom(100)
      @page.scroll(x, y)
      @page.lens.set_zoom(400)
      if (x, y) != (0, 0) { @leave(here) }
    }
    :go_back(detours) => @go_back(detours)
  }

  _ = @page.lens.advance(3s)
}

// The caller may get the wanted scroll wrong a few times.
fn Session.go_back(edit self, detours: [(Far, Far)]) {
  at = @left.find_last_where(left => left.text != @page.text_in_view())
  expect @page.lens.go_back() == (at is not none)
  for (x, y) in detours {
    if @page.lens.wanted_scroll() is not none { @page.scroll(x, y) }
  }

  @page.do_any_wanted_scroll()
  expect @page.lens.wanted_scroll() is none
  if at is some(found) {
    expect @page.text_in_view() == @left[found].text
    @left.truncate(found)
  }
}

test "once any wanted scroll is done, going back shows exactly the text that was left" (
  acts: List<Act>,
) {
  lens = Magnifier(screen, 400, Options { spots_kept: acts.size + 1 })
  var session = Session { page: Scroller { lens } }
  for act in acts { session.act(act) }
  for _ in acts { session.act(:go_back([])) }
  expect not session.page.lens.go_back()
}

test "a dialog's return uses up a spot that had scrolled back to the view" {
  var session = Session { page: Scroller { lens: Magnifier(screen, 400) } }
  for act in [Act.tab_to(0, 0), :scroll_in_overview(0, 1), :nudge(0, -1), :search(0, 0)] {
    session.act(act)
  }

  session.act(:nudge(1, 0))
  expect session.page.lens.previous_spot() == view_at(721, 405)
}
