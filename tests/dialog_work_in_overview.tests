// Working beside a dialog during an overview.

import magnifier { Magnifier, Point, Zoom }
import ./desk { caret_at }
import ./office {
  click, close_button, document, find_box, find_view, focus_find, middle, open_find, screen, start,
  start_view, view_at, way_back, zoom_through,
}

fn overview_with_find() -> Magnifier {
  var lens = start()
  open_find(edit lens)
  zoom_through(edit lens, [100])
  lens
}

test "clicking Find shut returns to what was typed during an overview" {
  var lens = overview_with_find()
  lens.pointer_pressed(Point(900, 800))
  lens.focus_moved(document)
  lens.caret_moved(caret_at(900, 792))
  lens.key_pressed(:typing)
  lens.caret_moved(caret_at(908, 792))
  _ = lens.advance(500ms)
  zoom_through(edit lens, [400])
  expect lens.view() == view_at(836, 578)

  click(edit lens, close_button)
  lens.dialog_closed(1)
  expect lens.destination() == view_at(836, 578)
  expect way_back(lens) == [find_view, start_view, middle]
}

test "closing Find during an overview returns to what was clicked in that overview" {
  var lens = overview_with_find()
  for point in [Point(900, 800), close_button] { click(edit lens, point) }
  lens.dialog_closed(1)
  _ = lens.advance(500ms)
  zoom_through(edit lens, [400])
  expect lens.view() == view_at(828, 571) and way_back(lens) == [find_view, start_view, middle]
}

test "in a magnifier that begins with an overview, work there is no place to return to" {
  var lens = Magnifier(screen, 100)
  lens.dialog_opened(1, find_box)
  click(edit lens, Point(900, 800))
  zoom_through(edit lens, [400])
  click(edit lens, close_button)
  view = lens.view()
  lens.dialog_closed(1)
  expect lens.destination() == view
}

test "work during an overview takes the place of work before it" {
  var lens = start()
  open_find(edit lens)
  click(edit lens, Point(900, 800))
  earlier = lens.view()
  zoom_through(edit lens, [100])
  click(edit lens, Point(200, 900))
  zoom_through(edit lens, [400])
  later = lens.view()
  click(edit lens, close_button)
  lens.dialog_closed(1)
  expect lens.destination() == later and lens.previous_spot() == earlier
}

test "work during an overview counts as done at the zoom from which zooming out began" {
  var lens = start()
  open_find(edit lens)
  zoom_through(edit lens, each<List<Zoom>>([200, 100], [100, 200, 100], [100, 300, 200, 100]))
  for point in [Point(900, 800), close_button] { click(edit lens, point) }
  zoom_through(edit lens, [400])
  lens.dialog_closed(1)
  expect lens.destination() == view_at(828, 571)
}

test "a dialog that opens during an overview doesn't return to earlier work in that overview" {
  var lens = start()
  zoom_through(edit lens, [100])
  lens.pointer_pressed(Point(900, 800))
  lens.caret_moved(caret_at(900, 792))
  lens.key_pressed(:typing)
  lens.caret_moved(caret_at(908, 792))
  _ = lens.advance(3s)
  lens.key_pressed(:command)
  lens.dialog_opened(1, find_box)
  focus_find(edit lens)
  zoom_through(edit lens, [400])
  expect lens.view() == find_view

  lens.key_pressed(:command)
  lens.dialog_closed(1)
  lens.focus_moved(document)
  lens.caret_moved(caret_at(908, 792))
  expect lens.advance(500ms) == start_view
  lens.key_pressed(:typing)
  expect lens.destination() == view_at(574, 578)
}
