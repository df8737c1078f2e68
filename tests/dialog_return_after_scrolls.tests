// Where closing a dialog returns to, after the text has scrolled.

import magnifier { Distance, Magnifier, Pane, Point, Rect }
import ./desk { caret_at }
import ./office {
  click, close_button, do_wanted_scroll, document, find_box, focus_find, open_find, scroll,
  scroll_by_key, start, start_view, view_at, wants, way_back, work, work_view, zoom_through,
}

fn close_find(edit lens: Magnifier) {
  lens.key_pressed(:command)
  lens.dialog_closed(1)
}

test "closing a dialog returns to the moved place, and the way back has moved too" {
  var lens = start()
  open_find(edit lens)
  scroll_by_key(edit lens, -50)
  close_find(edit lens)
  expect lens.destination() == view_at(228, 110) and way_back(lens) == [view_at(720, 355)]
}

test "closing a dialog doesn't undo a search, and going back does" {
  var lens = start()
  open_find(edit lens)
  scroll_by_key(edit lens, -2000)
  close_find(edit lens)
  expect lens.destination() == start_view and lens.wanted_scroll() is none
  _ = lens.advance(500ms)
  expect lens.go_back() and lens.destination() == start_view and wants(lens, 0, 2000)
  do_wanted_scroll(edit lens)
  expect way_back(lens) == [view_at(720, 405)]
}

test "the return to a place out of reach and the caret at the match are one jump" {
  var lens = start()
  open_find(edit lens)
  scroll_by_key(edit lens, -2000)
  close_find(edit lens)
  lens.focus_moved(document)
  lens.caret_moved(caret_at(1000, 800))
  expect lens.advance(500ms).contains(caret_at(1000, 800))
  expect lens.go_back() and lens.destination() == start_view and wants(lens, 0, 2000)
}

test "the last work beside a dialog moves, however the dialog is closed" {
  var lens = start()
  open_find(edit lens)
  work(edit lens)
  click(edit lens, Point(1530, 90))
  focus_find(edit lens)
  is_key_first = each(true, false)
  if is_key_first { lens.key_pressed(:command) }
  scroll(edit lens, 0, -200)
  if is_key_first { lens.focus_moved(document) } else { click(edit lens, close_button) }
  lens.dialog_closed(1)
  expect lens.destination() == view_at(work_view.x, work_view.y - 200)
}

test "a return to another dialog moves with that dialog's pane" {
  var lens = start()
  lens.key_pressed(:command)
  lens.dialog_opened(1, Rect(250, 150, 900, 800))
  view = lens.advance(500ms)
  lens.dialog_opened(2, find_box)
  _ = lens.advance(500ms)
  scroll(edit lens, 0, 7)
  lens.scrolled(Pane { rect: Rect(260, 200, 800, 700), dialog: 1 }, Distance(0, 40))
  lens.dialog_closed(2)
  expect lens.destination() == view_at(view.x, view.y + 40)
  lens.dialog_closed(1)
  expect lens.destination() == view_at(228, 167)
}

test "a dialog's own pane doesn't move its return, and the place before an overview moves" {
  var lens = start()
  lens.key_pressed(:command)
  lens.dialog_opened(1, Rect(250, 150, 600, 400))
  _ = lens.advance(500ms)
  lens.scrolled(Pane { rect: Rect(260, 200, 500, 300), dialog: 1 }, Distance(0, 40))
  _ = lens.advance(500ms)
  lens.dialog_closed(1)
  expect lens.advance(500ms) == start_view

  zoom_through(edit lens, [100])
  scroll(edit lens, 0, 200)
  _ = lens.advance(500ms)
  zoom_through(edit lens, [400])
  expect lens.view() == start_view and lens.go_back() and lens.destination() == view_at(228, 360)
}
