// Reading lines that are in no pane.

import magnifier { Direction, Line, Magnifier, Options, Point, Rect }
import ./desk { caret_at, desk_view, new_lens, settle, typing_view, typist }

const lines: List<Line> = [
  Line { rect: Rect(100, 400, 1000, 20) },
  Line { rect: Rect(100, 420, 1000, 20) },
  Line { rect: Rect(100, 440, 120, 20) },
]

// Runs at 100 frames a second.
fn run(edit lens: Magnifier, time: Duration) -> Rect {
  for _ in 0..(time / 10ms) { _ = lens.advance(10ms) }
  lens.view()
}

// Someone who stopped typing to read, and is half way along the first line.
fn reader() -> Magnifier {
  var lens = typist()
  expect lens.start_reading(lines)
  expect settle(edit lens) == desk_view(40, 310)
  expect run(edit lens, 5s) == desk_view(500, 310)
  lens
}

test "reading pans along each line, glides to the next, and ends after the last" {
  var lens = reader()
  expect run(edit lens, 3s) == desk_view(760, 310) and lens.reading_line() == 0
  expect run(edit lens, 1s) == desk_view(40, 330) and lens.reading_line() == 1
  expect run(edit lens, 9s) == desk_view(40, 350) and lens.is_reading()
  expect run(edit lens, 1s) == desk_view(40, 350) and not lens.is_reading()
  expect lens.reading_line() == 2 and lens.previous_spot() == typing_view
}

test "slow reading still moves at a high frame rate" {
  var lens = new_lens(Options { reading_speed: 10 })
  expect lens.start_reading(lines)
  _ = settle(edit lens)
  expect run(edit lens, 20s) == desk_view(100, 310)
}

test "a frame that's an hour late skips no text" {
  var lens = reader()
  expect lens.advance(1h) == desk_view(600, 310)
}

test "jitter, carets, the focus and dialogs don't disturb reading" {
  var lens = reader()
  lens.pointer_moved(Point(910, 390))
  lens.caret_moved(caret_at(50, 50))
  lens.focus_moved(Rect(40, 40, 100, 30))
  lens.dialog_opened(1, Rect(1200, 600, 400, 200))
  expect run(edit lens, 1s) == desk_view(620, 310) and lens.is_reading()

  expect run(edit lens, 20s) == desk_view(1200, 600) and lens.following() == :dialog
}

test "whatever interrupts reading, it resumes at the same place" {
  var lens = reader()
  match each(0..6) {
    0 => lens.pause_reading()
    1 => lens.key_pressed(:typing)
    2 => lens.key_pressed(:command)
    3 => lens.pointer_moved(Point(1500, 700))
    4 => { expect lens.go_back() }
    else => {
      lens.dialog_opened(1, Rect(1200, 600, 400, 200))
      lens.focus_moved(Rect(1300, 700, 80, 30))
    }
  }

  expect not lens.is_reading()
  _ = run(edit lens, 3s)
  expect lens.resume_reading()
  expect lens.destination() == desk_view(500, 310) and lens.is_reading()
}

test "zooming while reading keeps the place" {
  var lens = reader()
  lens.set_zoom(800)
  expect lens.view() == Rect(600, 360, 200, 100) and lens.is_reading()
}

test "lines that are off the screen are left out, and the others keep their numbers" {
  var lens = new_lens()
  expect lens.start_reading([Line { rect: Rect(100, -40, 1000, 20) }] + lines)
  expect lens.reading_line() == 1
  expect lens.start_reading(lines, from: 2) and lens.reading_line() == 2
}

test "with nothing to read, nothing changes" {
  var lens = typist()
  expect not lens.start_reading([]) and not lens.start_reading(lines, from: 3)
  expect not lens.start_reading([Line { rect: Rect(100, 900, 1000, 20) }])
  expect not lens.resume_reading() and lens.reading_line() is none
  lens.pause_reading()
  expect lens.following() == :caret and not lens.is_reading()
}

test "skipping goes to the beginning of a line, and stops at the first and the last" {
  var lens = reader()
  (count, y) = each((0, 310), (1, 330), (-1, 310), (Int.max_value(), 350), (Int.min_value(), 310))
  expect lens.skip_lines(count)
  expect settle(edit lens) == desk_view(40, y) and lens.is_reading()
  expect not new_lens().skip_lines(count)
}

test "reading starts at the pointer's line, in its own column" {
  columns = [100, 900].flat_map(x => [400, 420].map(y => Line { rect: Rect(x, y, 600, 16) }))
  var lens = new_lens()
  lens.pointer_moved(Point(950, 419))
  expect lens.start_reading(columns) and lens.reading_line() == 3
}

test "reading starts at the caret's line, even from past its end" {
  var lens = typist()
  lens.caret_moved(caret_at(236, 440))
  expect lens.start_reading(lines) and lens.reading_line() == 2
}

test "in vertical text, reading starts at the caret's column, even from past its end" {
  direction = each(Direction.vertical_right_to_left, Direction.vertical_left_to_right)
  long = Line { rect: Rect(420, 100, 20, 600), direction }
  short = Line { rect: Rect(400, 100, 20, 120), direction }
  var lens = typist()
  lens.caret_moved(Rect(402, 236, 16, 2), direction)
  expect lens.start_reading([long, short]) and lens.reading_line() == 1
}

test "reading starts at the focus, at a dialog, or where it had got to" {
  rows = List.filled_by(8, row => Line { rect: Rect(100, 400 + 20 * row, 1000, 20) })
  var lens = typist()
  lens.key_pressed(:command)
  place = Rect(300, 500, 200, 60)
  match each(0..3) {
    0 => lens.focus_moved(place)
    1 => lens.dialog_opened(1, place)
    else => { expect lens.start_reading(rows, from: 5) }
  }

  expect lens.start_reading(rows) and lens.reading_line() == 5
}

test "reading starts on the line through a tall caret's middle" {
  var lens = typist()
  lens.caret_moved(Rect(200, 406, 2, 28))
  expect lens.start_reading(lines) and lens.reading_line() == 1
}

test "reading starts in the column through a wide caret's middle" {
  direction = Direction.vertical_left_to_right
  var lens = typist()
  lens.caret_moved(Rect(406, 200, 28, 2), direction)
  expect lens.start_reading([400, 420].map(x => Line { rect: Rect(x, 100, 20, 600), direction }))
  expect lens.reading_line() == 1
}

test "during a glide back, reading starts where the view is going" {
  var lens = reader()
  expect lens.go_back()
  expect lens.start_reading(lines + [Line { rect: Rect(100, 100, 1000, 20) }])
  expect lens.reading_line() == 3
}

test "a line that's thicker than the view is read along the edge where it begins" {
  var lens = new_lens()
  (direction, view) = each(
    (Direction.left_to_right, desk_view(440, 100)),
    (Direction.vertical_right_to_left, desk_view(600, 70)),
  )

  expect lens.start_reading([Line { rect: Rect(500, 100, 500, 500), direction }])
  expect settle(edit lens) == view
}

test "reading doesn't start at a line that's off the screen, however close it is" {
  var lens = new_lens()
  lens.pointer_moved(Point(150, 799))
  expect lens.start_reading(lines + [Line { rect: Rect(100, 800, 1000, 20) }])
  expect lens.reading_line() == 2
}

test "with nothing followed, reading starts at the first line in view" {
  var lens = new_lens()
  page = [280, 300, 320].map(y => Line { rect: Rect(100, y, 1000, 20) })
  expect lens.start_reading(page) and lens.reading_line() == 1
}

test "the speed of reading can change in the middle of a line" {
  var lens = reader()
  lens.set_options(Options { ..lens.options(), reading_speed: 30 })
  expect run(edit lens, 1s) == desk_view(530, 310)
}
