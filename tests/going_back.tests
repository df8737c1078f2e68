// Which moves are jumps, and going back from them, where no text scrolls.

import magnifier { Line, Magnifier, Options, Point, Rect }
import ./desk { caret_at, desk_middle, desk_view, new_lens, settle, type_to, typing_view, typist }

fn tab_to(edit lens: Magnifier, x: Int, y: Int) {
  lens.key_pressed(:command)
  lens.focus_moved(Rect(x, y, 400, 200))
}

fn back(edit lens: Magnifier) -> Rect {
  expect lens.go_back()
  settle(edit lens)
}

test "there's nowhere to go back to until the view has moved" {
  var lens = new_lens()
  lens.pointer_moved(Point(800, 400))
  expect lens.previous_spot() is none and not lens.go_back()
  expect lens.following() == :pointer
}

test "going back retraces the jumps, and drops the oldest" {
  var lens = new_lens(Options { spots_kept: 2 })
  for x in [0, 100, 200, 300] {
    tab_to(edit lens, x, 0)
    _ = settle(edit lens)
  }

  expect lens.previous_spot() == desk_view(200, 0)
  expect back(edit lens) == desk_view(200, 0)
  expect back(edit lens) == desk_view(100, 0)
  expect not lens.go_back()
}

test "typing where the view already is doesn't use up a spot" {
  var lens = new_lens(Options { spots_kept: 1 })
  tab_to(edit lens, 100, 100)
  spot = settle(edit lens)
  type_to(edit lens, 200, 200)
  expect settle(edit lens) == spot and lens.previous_spot() == desk_middle
}

type Few = Int where 1 <= it <= 4
type Move = tab_away | type_here | click_here | visit_dialog

test "the last places can all be gone back to, and no more, whatever was done at each" (
  moves: List<Move>,
  kept_at_first: Few,
  kept_at_last: Few,
) {
  var lens = new_lens(Options { spots_kept: kept_at_first }), places: List<Rect> = []
  for move in moves {
    here = lens.view()
    match move {
      :tab_away => {
        places.push(here)
        lens.caret_hidden()
        tab_to(edit lens, 100 * (places.size % 10), 100)
      }
      :type_here => type_to(edit lens, here.x + 200, here.y + 100)
      :click_here => lens.pointer_pressed(Point(here.x + 200, here.y + 100))
      :visit_dialog => {
        lens.dialog_opened(1, Rect(1200, 600, 400, 200))
        _ = lens.advance(5s)
        lens.dialog_closed(1)
      }
    }

    _ = lens.advance(5s)
  }

  kept = min(kept_at_first, kept_at_last)
  lens.set_options(Options { spots_kept: kept })
  for place in places.last_items(kept).reversed() { expect back(edit lens) == place }
  expect not lens.go_back()
}

test "twenty spots are kept by default" {
  var lens = new_lens()
  for step in 0..=25 {
    tab_to(edit lens, 10 * step, 0)
    _ = settle(edit lens)
  }

  for step in reverse 5..25 { expect back(edit lens) == desk_view(10 * step, 0) }
  expect not lens.go_back()
}

test "going back before the view has left takes no time" {
  var lens = typist()
  tab_to(edit lens, 900, 500)
  expect lens.go_back() and lens.is_settled() and lens.view() == typing_view
}

test "a place that the view never reached isn't a spot" {
  var lens = typist()
  for x in [300, 600, 900] {
    tab_to(edit lens, x, 500)
    _ = lens.advance(150ms)
  }

  expect back(edit lens) == typing_view
}

test "the way back survives a long wander with the pointer" {
  var lens = typist()
  for x in 300..1500 by 10 {
    lens.pointer_moved(Point(x, 150))
    _ = lens.advance(300ms)
  }

  expect back(edit lens) == typing_view
}

test "a tap out of sight is a jump, even when the pointer is already followed" {
  var lens = new_lens()
  lens.pointer_pressed(Point(200, 100))
  spot = settle(edit lens)
  lens.pointer_pressed(Point(1200, 600))
  expect lens.previous_spot() == spot and lens.view() == spot
  expect settle(edit lens) == desk_view(1001, 501) and back(edit lens) == spot
}

test "a click in view, or on another monitor, only pushes" {
  var lens = typist()
  lens.pointer_pressed(Point(1200, 600))
  _ = settle(edit lens)
  lens.pointer_pressed(each(Point(1400, 600), Point(2000, 600)))
  expect lens.is_settled() and lens.previous_spot() == typing_view
}

test "typing along a line isn't a jump, and wrapping to the next one is" {
  var lens = typist()
  for x in 200..=1000 by 8 {
    type_to(edit lens, x, 100)
    _ = settle(edit lens)
  }

  expect lens.previous_spot() == desk_middle

  type_to(edit lens, 200, 116)
  expect lens.previous_spot() == desk_view(722, 70)
}

test "a caret's move is a jump once the view goes more than a quarter of its size" {
  var lens = typist()
  (across, down, spot) =
    each((100, 0, desk_middle), (101, 0, typing_view), (0, 50, desk_middle), (0, 51, typing_view))

  // From (418, 224), the caret pushes the view on both axes.
  type_to(edit lens, 418 + across, 224 + down)
  expect settle(edit lens) == desk_view(140 + across, 70 + down) and lens.previous_spot() == spot
}

test "after going back, the view stays until the person acts" {
  var lens = typist()
  lens.pointer_pressed(Point(1400, 700))
  _ = settle(edit lens)
  expect lens.go_back()
  _ = lens.advance(5s)

  lens.pointer_moved(Point(1410, 690))
  lens.caret_moved(caret_at(900, 700))
  lens.focus_moved(Rect(880, 690, 100, 30))
  expect settle(edit lens) == typing_view

  lens.key_pressed(:typing)
  expect settle(edit lens).contains(caret_at(900, 700))
}

test "a page's focus on the way to its caret leaves no trace" {
  var lens = new_lens(Options { glide_time: each(0s, 200ms) })
  lens.key_pressed(:command)
  lens.focus_moved(Rect(0, 0, 1600, 800))
  _ = lens.advance(30ms)
  lens.caret_moved(caret_at(700, 400))
  expect settle(edit lens) == desk_middle and lens.previous_spot() is none
}

test "closing a dialog leaves the way back as it was, even from a spot that was visited twice" {
  var lens = typist()
  lens.pointer_pressed(Point(1400, 700))
  away = settle(edit lens)
  lens.key_pressed(:typing)
  expect lens.advance(5s) == typing_view

  // The dialog overlaps both spots, so the person is still at it after going back to either.
  lens.dialog_opened(1, Rect(400, 200, 900, 500))
  _ = settle(edit lens)
  for _ in 0..each(0..=2) { _ = back(edit lens) }
  lens.dialog_closed(1)
  expect settle(edit lens) == typing_view
  for spot in [away, typing_view, desk_middle] { expect back(edit lens) == spot }
}

test "a long visit to a dialog doesn't use up the way back" {
  var lens = typist()
  lens.set_options(Options { spots_kept: 2 })
  lens.dialog_opened(1, Rect(600, 300, 1000, 500))
  for x in [700, 800, 900] {
    _ = settle(edit lens)
    tab_to(edit lens, x, 500)
  }

  lens.dialog_closed(1)
  expect settle(edit lens) == typing_view and back(edit lens) == desk_middle
}

test "each kind of jump can be undone: a dialog that waited, a hidden caret, resuming and skipping" {
  var lens = typist()
  lines = [400, 600].map(y => Line { rect: Rect(100, y, 1000, 20) })
  expect lens.start_reading(lines)
  _ = settle(edit lens)
  lens.key_pressed(:typing)
  expect settle(edit lens) == typing_view

  match each(0..4) {
    0 => {
      lens.dialog_opened(1, Rect(1200, 600, 400, 200))
      _ = lens.advance(2s)
    }
    1 => {
      lens.focus_moved(Rect(1200, 600, 80, 30))
      lens.caret_hidden()
    }
    2 => { expect lens.resume_reading() }
    else => { expect lens.skip_lines(1) }
  }

  expect settle(edit lens) != typing_view and back(edit lens) == typing_view
}

test "reading takes no unseen step in the frame in which a dialog takes over" {
  var lens = new_lens()
  expect lens.start_reading([Line { rect: Rect(100, 400, 1000, 20) }])
  for _ in 0..20 { _ = lens.advance(200ms) }
  seen = lens.view()

  // The focus is in a dialog that has to wait for a newer one to close.
  lens.dialog_opened(1, Rect(1200, 600, 400, 200))
  lens.dialog_opened(2, Rect(0, 0, 400, 200))
  lens.focus_moved(Rect(1300, 700, 80, 30))
  lens.dialog_closed(2)
  expect lens.advance(500ms) == seen
  expect settle(edit lens) == desk_view(1200, 600) and back(edit lens) == seen
}
