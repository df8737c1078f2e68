// Reading text that scrolls.

import magnifier { Direction, Distance, Line, Magnifier, Pane, Point, Rect }
import ./office {
  click, close_button, do_wanted_scroll, find_box, middle, open_find, page, screen, scroll, start,
  start_view, view_at, wants,
}

fn run(edit lens: Magnifier, time: Duration) {
  for _ in 0..(time / 16ms) { _ = lens.advance(16ms) }
}

fn rows(tops: [Int]) -> List<Line> { tops.map(y => Line { rect: Rect(100, y, 120, 20) }) }

fn reading(lines: [Line], pane: Pane = page) -> Magnifier {
  var lens = Magnifier(screen, 400)
  expect lens.start_reading(lines, from: 0, pane: pane)
  lens
}

fn half_way() -> Magnifier {
  var lens = Magnifier(screen, 400)
  expect lens.start_reading([Line { rect: Rect(100, 500, 1200, 20) }], pane: page)
  _ = lens.advance(200ms)
  for _ in 0..5 { _ = lens.advance(1s) }
  expect lens.view() == view_at(460, 375)
  lens
}

test "the view keeps up with a scroll, and reading keeps its place in the line" {
  var lens = half_way()
  scroll(edit lens, 0, -100)
  expect lens.view() == view_at(460, 275) and lens.is_settled()
  expect lens.advance(1s) == view_at(580, 275)
  expect lens.go_back() and lens.destination() == view_at(720, 305) and lens.wanted_scroll() is none
}

test "lines move while reading is paused, and resuming waits for them" {
  var lens = half_way()
  lens.pause_reading()
  scroll(edit lens, 0, -700)
  expect lens.advance(500ms) == view_at(460, 375) and lens.wanted_scroll() is none
  expect lens.resume_reading()
  expect lens.destination() == view_at(460, 375) and wants(lens, 0, 300)
  do_wanted_scroll(edit lens)
  expect lens.destination() == view_at(460, 0)
}

test "reading waits at a line that's partly below the pane, and then glides to it" {
  var lens = reading(rows([970, 990, 1100]))
  run(edit lens, 5s)
  expect lens.is_reading() and lens.reading_line() == 1 and lens.following() == :text
  expect lens.view() == view_at(28, 810) and wants(lens, 0, -890)
  scroll(edit lens, 0, -5)
  expect lens.destination() == view_at(28, 810) and wants(lens, 0, -885)

  do_wanted_scroll(edit lens)
  expect lens.wanted_scroll() is none and lens.destination() == view_at(28, 0)
  expect lens.view() == view_at(28, 810)
  run(edit lens, 5s)
  expect not lens.is_reading() and lens.reading_line() == 2 and lens.view() == view_at(28, 85)
}

test "reading waits where a line leaves the pane, in any direction and at any frame rate" {
  narrow = Pane { rect: Rect(100, 100, 600, 900) }
  (rect, direction, x, y) = each(
    (Rect(100, 500, 1000, 20), Direction.left_to_right, -600, 0),
    (Rect(-300, 500, 1000, 20), Direction.right_to_left, 600, 0),
    (Rect(300, 400, 20, 1000), Direction.vertical_left_to_right, 0, -900),
  )

  var lens = reading([Line { rect, direction }], narrow)
  if each(true, false) {
    run(edit lens, 10s)
  } else {
    for _ in 0..14 { _ = lens.advance(1h) }
  }

  expect wants(lens, x, y, narrow)
  do_wanted_scroll(edit lens)
  run(edit lens, 5s)
  expect not lens.is_reading()
}

test "the wanted scroll leads to where reading begins, on each axis where the point is outside" {
  (rect, direction, x, y) = each(
    (Rect(90, 100, 20, 300), Direction.vertical_right_to_left, 1290, 0),
    (Rect(1390, 50, 20, 300), Direction.vertical_left_to_right, -1290, 50),
    (Rect(-500, 2000, 300, 20), Direction.left_to_right, 600, -1900),
  )

  lens = reading([Line { rect, direction }])
  expect wants(lens, x, y) and lens.destination() == middle and lens.following() == :text
}

test "of a line that's thicker than the pane, only the first edge counts" {
  expect reading([Line { rect: Rect(100, 999, 120, 901) }]).wanted_scroll() is none
  expect wants(reading([Line { rect: Rect(100, 999, 120, 900) }]), 0, -899)
  expect wants(reading([Line { rect: Rect(100, 99, 120, 901) }]), 0, 1)

  direction = Direction.vertical_right_to_left
  expect reading([Line { rect: Rect(-1900, 100, 2001, 50), direction }]).wanted_scroll() is none
  expect wants(reading([Line { rect: Rect(-1900, 100, 2000, 50), direction }]), 1300, 0)
}

test "a scroll that takes the line out of the pane leaves the view where it is" {
  var lens = half_way()
  scroll(edit lens, 0, 481)
  expect lens.advance(5s) == view_at(460, 375) and wants(lens, 0, -881)
  lens.pause_reading()
  expect lens.wanted_scroll() is none
}

test "skipping to a line outside the pane waits, and no line is left out for being off the screen" {
  var lens = reading(rows([500, -3000, 3000]))
  view = lens.advance(200ms)
  expect lens.skip_lines(1) and wants(lens, 0, 3100)
  expect lens.skip_lines(1) and wants(lens, 0, -2900) and lens.advance(1s) == view
}

test "a skip that has to wait is a jump, and pausing during the wait isn't" {
  var lens = reading(rows([500, 3000]))
  view = lens.advance(200ms)
  expect lens.skip_lines(1)
  scroll(edit lens, 0, -100)
  _ = lens.advance(1s)
  lens.pause_reading()
  expect lens.resume_reading()
  do_wanted_scroll(edit lens)

  expect lens.go_back() and lens.destination() == view and wants(lens, 0, 2900)
}

test "with no line given, reading starts at the nearest that the pane shows any of" {
  var lens = Magnifier(screen, 400)
  lens.pointer_moved(Point(150, 1010))
  expect not lens.start_reading(rows([80, 1000, 2000]), pane: page) and not lens.is_reading()
  expect lens.start_reading(rows([80, 81, 1000]), pane: page)
  expect lens.reading_line() == 1 and wants(lens, 0, 19)
}

test "only a pane's part on the screen counts, and a wanted scroll names it as it was given" {
  tall = Pane { rect: Rect(100, -50, 1300, 5000) }
  var lens = reading(rows([1070]), tall)
  expect wants(lens, 0, -1070, tall)
  lens.scrolled(Pane { rect: Rect(100, 0, 1300, 1080) }, Distance(0, -70))
  expect lens.wanted_scroll() is none
  expect not lens.start_reading(rows([500]), from: 0, pane: Pane { rect: Rect(0, 1080, 90, 90) })
}

test "another pane's scrolls don't move the lines, and none move those that have no pane" {
  var lens = half_way()
  lens.scrolled(each(Pane { ..page, dialog: 1 }, Pane { rect: screen }), Distance(0, -100))
  expect lens.advance(1s) == view_at(580, 375)

  expect lens.start_reading(rows([990]))
  scroll(edit lens, 0, -100)
  expect lens.advance(200ms) == view_at(28, 810) and lens.wanted_scroll() is none
}

test "a line that sticks out of its dialog's pane is still in that dialog" {
  var lens = start()
  open_find(edit lens)
  list = Pane { rect: Rect(1510, 110, 300, 100), dialog: 1 }
  expect lens.start_reading([Line { rect: Rect(1510, 120, 900, 20) }], pane: list)
  run(edit lens, each(1s, 5s))
  lens.dialog_closed(1)
  expect lens.destination() == start_view and lens.wanted_scroll() is none
}

test "a dialog that closes over the pane that's being read doesn't stop the reading" {
  var lens = start()
  open_find(edit lens)
  expect lens.start_reading([Line { rect: find_box }], pane: Pane { rect: screen })
  lens.dialog_closed(1)
  expect lens.is_reading()
}

test "reading that only waited isn't the last work beside a dialog" {
  var lens = start()
  open_find(edit lens)
  expect lens.start_reading(rows([3000]), from: 0, pane: page)
  run(edit lens, 1s)
  click(edit lens, close_button)
  lens.dialog_closed(1)
  expect lens.destination() == start_view
}

test "a scroll that's too long for one report is wanted a part at a time" {
  high = (1 << 31) - 1
  var lens = half_way()
  for _ in 0..3 { scroll(edit lens, -high, -high) }
  for _ in 0..2 {
    expect wants(lens, high, high)
    do_wanted_scroll(edit lens)
  }

  expect wants(lens, high - 600, high - 400)
}

// If each scroll visited each line, this would run out of time.
test "100,000 lines can be scrolled through a line at a time" {
  var lens = reading(rows(List.filled_by(100_000, row => 100 + 20 * row)))
  for _ in 1..100_000 { scroll(edit lens, 0, -20) }
  expect lens.skip_lines(99_999) and lens.destination() == view_at(28, 0)
}
