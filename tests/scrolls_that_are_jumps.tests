// Which scrolls of the text in view are a jump, and which spot they leave.

import magnifier { Distance, Line, Magnifier, Options, Pane, Point, Rect }
import ./desk { caret_at }
import ./office {
  beside_box_view, click, click_beside_box, do_wanted_scroll, find_view, middle, open_find, page,
  screen, scroll, start, start_view, view_at, wants, way_back,
}

fn paging() -> Magnifier {
  var lens = start()
  lens.key_pressed(:command)
  lens
}

test "a page's scroll is one jump, all at once or smoothly" {
  var lens = paging()
  steps = each(1, 40)
  for _ in 0..steps {
    scroll(edit lens, 0, -880 / steps)
    _ = lens.advance(16ms)
  }

  expect lens.advance(500ms) == start_view and lens.following() == :caret
  expect lens.go_back() and lens.destination() == start_view and wants(lens, 0, 880)
  do_wanted_scroll(edit lens)
  expect lens.wanted_scroll() is none and way_back(lens) == [middle]
}

test "a scroll is a jump if it's more than a quarter of the view, on either axis" {
  var lens = paging()
  (x, y, spot) = each(
    (0, -67, view_at(720, 338)),
    (0, 68, view_at(228, 228)),
    (120, 67, view_at(840, 472)),
    (-121, 0, view_at(107, 160)),
  )

  scroll(edit lens, x, y)
  _ = lens.advance(500ms)
  expect lens.go_back() and lens.destination() == spot
}

test "scrolls add up while each is within one glide of the last, or 100 ms" {
  var lens = paging()
  (glide_time, limit) = each((200ms, 200ms), (0s, 100ms), (1s, 1s))
  lens.set_options(Options { glide_time })
  is_soon = each(true, false)
  for _ in 0..3 {
    scroll(edit lens, 0, 30)
    _ = lens.advance(if is_soon { limit - 1ms } else { limit })
  }

  expect lens.previous_spot() == if is_soon { view_at(228, 250) } else { view_at(720, 495) }
}

test "scrolls in opposite directions cancel, and another pane's don't count or interrupt" {
  var lens = paging()
  for down in [60, -60, 60] { scroll(edit lens, 0, down) }
  lens.scrolled(Pane { rect: Rect(200, 200, 400, 400) }, Distance(0, 60))
  lens.scrolled(Pane { rect: Rect(1400, 0, 500, 1000) }, Distance(0, 900))
  expect way_back(lens) == [view_at(720, 465)]
  scroll(edit lens, 0, 8)
  expect way_back(lens) == [view_at(228, 228), view_at(720, 473)]
}

test "each page that was seen can be gone back to" {
  var lens = paging()
  for _ in 0..3 {
    scroll(edit lens, 0, -880)
    _ = lens.advance(500ms)
  }

  for _ in 0..3 {
    expect lens.go_back() and lens.destination() == start_view and wants(lens, 0, 880)
    do_wanted_scroll(edit lens)
  }

  expect way_back(lens) == [middle]
}

test "the jump is from the text before the first scroll, though the caret is followed in between" {
  var lens = start()
  click(edit lens, Point(400, 300))
  lens.key_pressed(:command)
  for step in 1..=10 {
    scroll(edit lens, 0, 22)
    lens.caret_moved(caret_at(300, 200 + step))
    _ = lens.advance(16ms)
  }

  expect lens.following() == :caret and way_back(lens) == [view_at(228, 380), view_at(720, 625)]
}

test "a scroll and the caret's jump after it are one" {
  var lens = paging()
  scroll(edit lens, 0, -880)
  lens.caret_moved(caret_at(1000, 900))
  _ = lens.advance(500ms)
  expect lens.go_back() and lens.destination() == start_view and wants(lens, 0, 880)
}

test "a scroll that comes after going back begins a new jump" {
  var lens = paging()
  scroll(edit lens, 0, 100)
  expect lens.go_back() and lens.destination() == view_at(228, 260)
  scroll(edit lens, 0, 200)
  expect lens.previous_spot() == view_at(228, 460)
}

test "at a dialog, only its own pane's scrolls are a jump" {
  var lens = start()
  open_find(edit lens)
  list = Pane { rect: Rect(1510, 110, 300, 100), dialog: 1 }
  lens.scrolled(Pane { rect: Rect(1400, 0, 500, 1000) }, Distance(0, -500))
  expect lens.previous_spot() == start_view

  lens.scrolled(list, Distance(0, -500))
  expect lens.go_back() and lens.destination() == find_view and wants(lens, 0, 500, list)
}

test "paging beside a dialog that's partly in view is a jump" {
  var lens = start()
  click_beside_box(edit lens)
  lens.key_pressed(:command)
  scroll(edit lens, 0, -880)
  _ = lens.advance(500ms)
  expect lens.go_back() and lens.destination() == beside_box_view and wants(lens, 0, 880)
}

test "paging beside a dialog is no jump if the focus is in it or lost, or after going back" {
  var lens = start()
  click_beside_box(edit lens)
  match each(0..3) {
    0 => {
      lens.focus_moved(Rect(620, 130, 200, 24))
      lens.key_pressed(:command)
    }
    1 => {
      lens.focus_lost()
      lens.key_pressed(:command)
    }
    else => {
      lens.key_pressed(:command)
      click(edit lens, Point(1700, 900))
      expect lens.go_back()
    }
  }

  expect lens.advance(500ms) == beside_box_view and lens.following() == :nothing
  scroll(edit lens, 0, -880)
  expect lens.go_back() and lens.destination() == view_at(512, 70)
}

test "someone who pages beside a dialog that's partly in view is still at it when it closes" {
  var lens = start()
  click_beside_box(edit lens)
  lens.key_pressed(:command)
  scroll(edit lens, 0, 30)
  lens.dialog_closed(1)
  expect lens.destination() == view_at(488, 100)
}

test "scrolls during reading aren't a jump, and those while it's paused are" {
  var lens = Magnifier(screen, 400)
  expect lens.start_reading(
    [Line { rect: Rect(100, 500, 1200, 20) }],
    pane: each<Pane?>(page, none),
  )
  _ = lens.advance(500ms)
  scroll(edit lens, 0, 100)
  view = lens.advance(500ms)
  expect way_back(lens) == [view_at(720, 505)]

  lens.pause_reading()
  scroll(edit lens, 0, 100)
  expect way_back(lens) == [view_at(view.x, view.y + 100), view_at(720, 605)]
}

test "while one pane's scroll is wanted, another's can be a jump" {
  var lens = paging()
  scroll(edit lens, 0, -880)
  expect lens.go_back()
  inner = Pane { rect: Rect(200, 200, 400, 400) }
  lens.scrolled(inner, Distance(0, -300))
  expect wants(lens, 0, 880) and lens.go_back() and wants(lens, 0, 300, inner)
}

test "small scrolls that are more than a glide apart leave no spot, however far they go" {
  var lens = start()
  for _ in 0..15 {
    lens.key_pressed(:command)
    scroll(edit lens, 0, -60)
    _ = lens.advance(250ms)
  }

  expect lens.go_back() and lens.destination() == middle and wants(lens, 0, 900)
}
