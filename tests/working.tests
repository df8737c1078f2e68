// Closing a dialog, after the person has worked elsewhere while it was open.

import magnifier { Magnifier, Point }
import ./desk { caret_at }
import ./office {
  click, close_button, document, find_view, focus_find, middle, open_find, point_at, start,
  start_view, way_back, work, work_view,
}

fn at_find() -> Magnifier {
  var lens = start()
  open_find(edit lens)
  lens
}

fn click_find_shut(edit lens: Magnifier) {
  click(edit lens, close_button)
  lens.dialog_closed(1)
}

test "clicking a Find box shut returns to the last work, with the way back from there" {
  var lens = at_find()
  work(edit lens)
  click_find_shut(edit lens)
  expect lens.destination() == work_view
  expect way_back(lens) == [find_view, start_view, middle]
}

test "the caret and the focus of the last work aren't followed when they come back" {
  var lens = at_find()
  work(edit lens)
  lens.key_pressed(:command)
  focus_find(edit lens)

  lens.key_pressed(:command)
  lens.dialog_closed(1)
  expect lens.destination() == work_view
  lens.focus_moved(document)
  expect lens.destination() == work_view
  lens.caret_moved(caret_at(908, 792))
  expect lens.destination() == work_view and lens.following() == :nothing
}

test "moving the pointer isn't work" {
  var lens = at_find()
  lens.pointer_moved(Point(300, 200))
  point_at(edit lens, Point(900, 800))
  lens.pointer_moved(close_button)
  click_find_shut(edit lens)
  expect lens.destination() == start_view
}
