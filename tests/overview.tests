// Zooming all the way out, and in again.

import magnifier { Magnifier, Point, Zoom }
import ./office { click, find_box, middle, point_at, screen, start, start_view, view_at, way_back }

const far_point = Point(1500, 900)

fn zoom_through(edit lens: Magnifier, zooms: [Zoom]) {
  for zoom in zooms { lens.set_zoom(zoom) }
  _ = lens.advance(500ms)
}

test "going back after an overview leads to where the zooming began" {
  var lens = start()
  lens.pointer_moved(Point(300, 200))
  zoom_through(edit lens, [300, 200, 100])
  point_at(edit lens, far_point)
  zoom_through(edit lens, [200, 300, 400])
  expect way_back(lens) == [start_view, middle]
}

fn pointing() -> Magnifier {
  var lens = Magnifier(screen, 400)
  click(edit lens, Point(300, 200))
  expect lens.view() == view_at(61, 66)
  lens
}

test "zooming in elsewhere is a jump, even for a pointer that was followed all along" {
  var lens = pointing()
  zoom_through(edit lens, [100])
  point_at(edit lens, far_point)
  zoom_through(edit lens, [400])
  expect way_back(lens) == [view_at(61, 66), middle]
}

test "zooming in at the same place leaves no spot" {
  var lens = pointing()
  zoom_through(edit lens, [100])
  zoom_through(edit lens, [400])
  expect lens.view() == view_at(61, 66) and way_back(lens) == [middle]

  // A spot here would only show once the view has left.
  point_at(edit lens, far_point)
  expect way_back(lens) == [middle]
}

test "a dialog that opens during an overview returns to the place before that" {
  var lens = start()
  zoom_through(edit lens, [100])
  lens.dialog_opened(1, find_box)
  _ = lens.advance(500ms)
  zoom_through(edit lens, [400])
  lens.dialog_closed(1)
  expect lens.destination() == start_view and way_back(lens) == [middle]
}
