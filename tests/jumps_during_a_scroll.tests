// Which spots are left by presses, keys, carets and dialogs that come while a page is scrolling.

import magnifier { Magnifier, Options, Point }
import ./desk { caret_at }
import ./office {
  do_wanted_scroll, find_box, goes_back_to, middle, scroll, start, start_view, view_at, way_back,
}

// The page moves up by 2 pixels every 100 ms.
fn creep(edit lens: Magnifier, steps: Int) {
  for _ in 0..steps {
    scroll(edit lens, 0, -2)
    _ = lens.advance(100ms)
  }
}

test "each click in a creeping page is kept, and a dialog returns to the last" {
  var lens = start()
  creep(edit lens, 50)
  lens.pointer_pressed(Point(900, 800))
  expect lens.destination() == view_at(661, 666)
  creep(edit lens, 20)
  lens.pointer_pressed(Point(1200, 300))
  expect lens.destination() == view_at(961, 166)
  creep(edit lens, 10)

  lens.dialog_opened(1, find_box)
  _ = lens.advance(500ms)
  lens.dialog_closed(1)
  expect lens.destination() == view_at(961, 166)
  expect goes_back_to(edit lens, view_at(661, 646)) and goes_back_to(edit lens, view_at(228, 100))
  expect goes_back_to(edit lens, start_view, down: 160)
}

fn smoothly_paged() -> Magnifier {
  var lens = start()
  lens.key_pressed(:command)
  for _ in 0..40 {
    scroll(edit lens, 0, -22)
    _ = lens.advance(16ms)
  }

  lens
}

test "a caret that moves with a long scroll is part of its jump" {
  var lens = smoothly_paged()
  lens.caret_moved(caret_at(300, 800))
  expect lens.advance(500ms) == view_at(228, 586)
  expect goes_back_to(edit lens, start_view, down: 880)
  do_wanted_scroll(edit lens)
  expect way_back(lens) == [middle]
}

test "a caret that moves after a new key is no part of a scroll's jump, even if that goes on" {
  var lens = smoothly_paged()
  lens.key_pressed(:command)
  if each(true, false) { scroll(edit lens, 0, -22) }
  lens.caret_moved(caret_at(300, 800))
  expect goes_back_to(edit lens, start_view) and lens.go_back() and lens.wanted_scroll() is not none
}

test "a click during a scroll is its own jump once the text has been seen for a glide, or 100 ms" {
  var lens = start()
  (glide_time, limit) = each((200ms, 200ms), (0s, 100ms))
  lens.set_options(Options { glide_time })
  is_soon = each(true, false)
  for gap in [limit / 2, if is_soon { limit / 2 - 1ms } else { limit / 2 }] {
    scroll(edit lens, 0, 50)
    _ = lens.advance(gap)
  }

  lens.pointer_pressed(Point(900, 800))
  expect lens.previous_spot() == if is_soon { view_at(228, 260) } else { start_view }
}

test "whenever a click comes in a long scroll, the way back is the same, with one spot for that" {
  var lens = start()
  before = each(2, 10, 33, 34, 35, 79)
  creep(edit lens, before)
  lens.pointer_pressed(Point(900, 800))
  creep(edit lens, 120 - before)
  expect goes_back_to(edit lens, start_view, down: 2 * (120 - before))
  do_wanted_scroll(edit lens)

  // This is the text from before the scroll, which is in reach if it has moved by up to 60 pixels.
  if before <= 30 {
    expect goes_back_to(edit lens, view_at(228, 160 - 2 * before))
  } else {
    expect goes_back_to(edit lens, start_view, down: 2 * before)
  }

  expect way_back(lens).map(spot => spot.x) == [middle.x]
}

test "a click in the first glide of a long scroll is one jump with it" {
  var lens = start()
  creep(edit lens, 1)
  lens.pointer_pressed(Point(900, 800))
  creep(edit lens, 49)
  expect goes_back_to(edit lens, start_view, down: 100)
  do_wanted_scroll(edit lens)
  expect way_back(lens) == [middle]
}

test "a held key or a spinning wheel is one long scroll" {
  var lens = start()
  is_wheel = each(true, false)
  down = each(-20, -120)
  for _ in 0..30 {
    if is_wheel { lens.pointer_pressed(Point(400, 300)) } else { lens.key_pressed(:command) }
    scroll(edit lens, 0, down)
    _ = lens.advance(50ms)
  }

  expect goes_back_to(edit lens, start_view, down: -30 * down)
  do_wanted_scroll(edit lens)
  expect way_back(lens) == [middle]
}

test "a key that moves nothing doesn't divide a long scroll" {
  var lens = start()
  creep(edit lens, 50)
  lens.key_pressed(:command)
  creep(edit lens, 50)
  expect goes_back_to(edit lens, start_view, down: 200)
}

test "a focus that the view follows along with the text leaves one spot, and hides no click" {
  var lens = start()
  lens.key_pressed(:command)
  lens.focus_moved(view_at(500, 700))
  _ = lens.advance(500ms)
  steps = each(20, 50)
  for step in 1..=steps {
    scroll(edit lens, 0, -2)
    lens.focus_moved(view_at(500 + step, 700 - 2 * step))
    _ = lens.advance(100ms)
  }

  lens.pointer_pressed(Point(1200, 300))
  expect way_back(lens).map(spot => spot.x) == [500 + steps, 500, 228, 720]
}

test "a smooth Page Down in a creeping page is part of that one scroll" {
  var lens = start()
  creep(edit lens, 50)
  lens.key_pressed(:command)
  for _ in 0..40 {
    scroll(edit lens, 0, -22)
    _ = lens.advance(16ms)
  }

  expect goes_back_to(edit lens, start_view, down: 980)
}

test "a Page Down that comes as one report in a creeping page is a jump of its own" {
  var lens = start()
  creep(edit lens, 50)
  lens.key_pressed(:command)
  scroll(edit lens, 0, -880)
  expect goes_back_to(edit lens, start_view, down: 880)
  do_wanted_scroll(edit lens)
  expect goes_back_to(edit lens, start_view, down: 100)
}

test "a caret's far move leaves a way back, during a scroll that isn't a jump" {
  var lens = start()
  creep(edit lens, 1)
  lens.key_pressed(:command)
  lens.caret_moved(caret_at(900, 800))
  expect lens.destination() == view_at(566, 586)
  creep(edit lens, 5)
  lens.caret_moved(caret_at(300, 500))
  expect lens.destination() == view_at(228, 460) and goes_back_to(edit lens, view_at(566, 586))
}

test "the view that a caret left during a long scroll moves with the text until a press keeps it" {
  var lens = start()
  creep(edit lens, 50)
  lens.caret_moved(caret_at(900, 800))
  expect lens.destination() == view_at(566, 586)
  scroll(edit lens, 0, -20)
  _ = lens.advance(100ms)
  lens.pointer_pressed(Point(1200, 300))
  expect lens.destination() == view_at(961, 166) and goes_back_to(edit lens, view_at(228, 140))
}
