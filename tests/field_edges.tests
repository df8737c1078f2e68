// A caret on the far edge of its field, as in right-aligned text.

import magnifier { Direction, Magnifier, Point, Rect }
import ./office { point_at, screen, start, start_view, view_at }

const field = Rect(100, 100, 200, 24)
const elsewhere = view_at(1261, 766)

// Someone tabs to a field, looks elsewhere and types.
fn type_blind(focus: Rect, caret: Rect, direction: Direction = :left_to_right) -> Magnifier {
  var lens = Magnifier(screen, 400)
  lens.pointer_moved(Point(1400, 900))
  lens.key_pressed(:command)
  lens.focus_moved(focus, direction)
  lens.caret_moved(caret, direction)
  _ = lens.advance(500ms)
  point_at(edit lens, Point(1500, 900))
  expect lens.view() == elsewhere
  lens.key_pressed(:typing)
  lens
}

test "typing goes to a caret on its field's right edge" {
  lens = type_blind(field, Rect(300, 104, 0, 16))
  expect lens.following() == :caret and lens.destination() == view_at(228, 64)
}

test "typing doesn't go to a caret that's past its field's edge, or beside another row" {
  caret = each(Rect(301, 104, 0, 16), Rect(300, 124, 0, 16), Rect(300, 84, 0, 16))
  expect type_blind(field, caret).destination() == elsewhere
}

test "in vertical text, typing goes to a caret on its field's bottom edge" {
  direction = each(Direction.vertical_right_to_left, Direction.vertical_left_to_right)
  (caret, is_followed) = each(
    (Rect(104, 300, 16, 0), true),
    (Rect(104, 301, 16, 0), false),
    (Rect(124, 300, 16, 0), false),
    (Rect(124, 200, 16, 0), false),
  )

  lens = type_blind(Rect(100, 100, 24, 200), caret, direction)
  expect (lens.following() == :caret) == is_followed
}

test "a focus that moves wins over a caret on its edge" {
  var lens = Magnifier(screen, 400)
  lens.caret_moved(Rect(300, 104, 0, 16))
  lens.key_pressed(:command)
  lens.focus_moved(field)
  expect lens.following() == :focus
}

test "typing at the end of a field that fills a dialog's width is still at the dialog" {
  var lens = start()
  lens.key_pressed(:command)
  lens.dialog_opened(1, Rect(1500, 50, 320, 180))
  lens.focus_moved(Rect(1500, 50, 320, 24))
  lens.caret_moved(Rect(1820, 54, 0, 16))
  _ = lens.advance(1s)
  lens.key_pressed(:typing)
  expect lens.following() == :caret

  lens.dialog_closed(1)
  expect lens.destination() == start_view
}
