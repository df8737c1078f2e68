// Zooming all the way out, and in again.

import magnifier { Line, Magnifier, Options, Point, Rect, Zoom }
import ./desk { caret_at }
import ./office {
  click, document, find_box, find_field, find_view, middle, open_find, point_at, screen, start,
  start_view, view_at, way_back, zoom_through,
}

const far_point = Point(1500, 900)

test "going back after an overview leads to where the zooming began" {
  var lens = start()
  lens.pointer_moved(Point(300, 200))
  zoom_through(edit lens, [300, 200, 100])
  point_at(edit lens, far_point)
  zoom_through(edit lens, [200, 300, 400])
  expect way_back(lens) == [start_view, middle]
}

fn pointing() -> Magnifier {
  var lens = Magnifier(screen, 400)
  click(edit lens, Point(300, 200))
  expect lens.view() == view_at(61, 66)
  lens
}

test "zooming in elsewhere from an overview is a jump, even for a pointer followed all along" {
  var lens = pointing()
  zoom_through(edit lens, [100])
  point_at(edit lens, far_point)
  zoom_through(edit lens, [400])
  expect way_back(lens) == [view_at(61, 66), middle]
}

test "zooming in from an overview at the same place leaves no spot" {
  var lens = pointing()
  zoom_through(edit lens, [100])
  zoom_through(edit lens, [400])
  expect lens.view() == view_at(61, 66) and way_back(lens) == [middle]

  // A spot here would only show once the view has left.
  point_at(edit lens, far_point)
  expect way_back(lens) == [middle]
}

test "a dialog that opens during an overview returns to the place before that" {
  var lens = start()
  zoom_through(edit lens, [100])
  lens.dialog_opened(1, find_box)
  _ = lens.advance(500ms)
  zoom_through(edit lens, [400])
  lens.dialog_closed(1)
  expect lens.destination() == start_view and way_back(lens) == [middle]
}

// Someone who tabbed to an item that only fits in the view when that's wider.
fn at_wide_item() -> Magnifier {
  var lens = Magnifier(screen, 400)
  lens.key_pressed(:command)
  lens.focus_moved(Rect(300, 300, 900, 100))
  expect lens.advance(1s) == view_at(300, 260)
  lens
}

test "a step on the way in that lands elsewhere leaves no spot, if the last one doesn't" {
  var lens = at_wide_item()
  zoom_through(edit lens, [100, 200])
  expect lens.previous_spot() == Rect(60, 125, 960, 540)
  lens.set_zoom(400)
  expect lens.view() == view_at(300, 260)

  lens.set_options(Options { margin: 0 })
  lens.key_pressed(:command)
  lens.focus_moved(find_field)
  expect way_back(lens) == [view_at(300, 260), middle]
}

test "zooming in to the last view on the way out leaves no spot" {
  var lens = at_wide_item()
  zoom_through(edit lens, [200])
  before = (lens.view(), way_back(lens))
  zoom_through(edit lens, [100, 200])
  expect (lens.view(), way_back(lens)) == before
}

test "zooming back and forth on the way keeps the place before the overview" {
  var lens = pointing()
  zoom_through(edit lens, each<List<Zoom>>([200, 300, 100], [100, 200, 100], [100, 200, 150, 100]))
  point_at(edit lens, far_point)
  zoom_through(edit lens, [400])
  expect way_back(lens) == [view_at(61, 66), middle]
}

test "zooming out begins anew once the person has gone on at another zoom" {
  var lens = at_wide_item()
  zoom_through(edit lens, [200])
  lens.key_pressed(:command)
  lens.focus_moved(each(Rect(600, 350, 80, 30), find_field))
  place = lens.advance(1s)

  zoom_through(edit lens, [100])
  click(edit lens, Point(100, 1000))
  zoom_through(edit lens, [200])
  expect lens.previous_spot() == place
}

test "the place before an overview is the view that kept the caret in sight" {
  var lens = start()
  zoom_through(edit lens, [1600])
  place = lens.view()
  zoom_through(edit lens, [800, 100])
  lens.caret_hidden()
  zoom_through(edit lens, [1600])
  expect lens.view() != place and lens.previous_spot() == place
}

test "a zoom that stops short of 100 leaves no spot" {
  var lens = pointing()
  zoom_through(edit lens, [101])
  point_at(edit lens, far_point)
  zoom_through(edit lens, [400])
  expect way_back(lens) == [middle]
}

test "whatever is followed during an overview, it's one jump" {
  var lens = start()
  zoom_through(edit lens, [100])
  click(edit lens, far_point)
  expect lens.start_reading([Line { rect: Rect(100, 900, 600, 20) }])
  _ = lens.advance(1s)
  lens.key_pressed(:typing)
  lens.caret_moved(caret_at(1200, 700))
  zoom_through(edit lens, [400])
  expect way_back(lens) == [start_view, middle]
}

test "a pointer that took over during an overview can't push the place away for good" {
  var lens = start()
  zoom_through(edit lens, [100])
  click(edit lens, Point(400, 300))
  zoom_through(edit lens, [400])
  expect lens.view() == start_view and way_back(lens) == [middle]

  point_at(edit lens, far_point)
  expect way_back(lens) == [start_view, middle]
}

test "a magnifier that begins with an overview has no place to go back or return to" {
  var lens = Magnifier(screen, 100)
  click(edit lens, far_point)
  lens.dialog_opened(1, find_box)
  zoom_through(edit lens, [400])
  view = lens.view()
  expect view.contains(find_box) and lens.previous_spot() is none

  lens.dialog_closed(1)
  expect lens.destination() == view and lens.previous_spot() is none
}

test "a dialog that closes during an overview returns, and the place before can be gone back to" {
  var lens = start()
  open_find(edit lens)
  zoom_through(edit lens, [100])
  lens.dialog_closed(1)
  zoom_through(edit lens, [400])
  expect lens.view() == start_view and way_back(lens) == [find_view, middle]
}

test "a wizard that goes on during an overview returns to the spot before it" {
  var lens = start()
  lens.caret_hidden()
  opens_in_overview = each(true, false)
  if opens_in_overview { zoom_through(edit lens, [100]) }
  lens.key_pressed(:command)
  lens.dialog_opened(1, find_box)
  lens.focus_moved(find_field)
  zoom_through(edit lens, [100])

  lens.key_pressed(:command)
  if each(true, false) { lens.dialog_closed(1) }
  lens.dialog_opened(2, Rect(1450, 600, 400, 200))
  lens.dialog_closed(1)
  lens.focus_moved(Rect(1500, 700, 80, 30))
  zoom_through(edit lens, [400])

  lens.key_pressed(:command)
  lens.dialog_closed(2)
  lens.focus_moved(document)
  expect lens.destination() == start_view and way_back(lens) == [middle]
}

// Zooms out to 100 and a step in, and pushes the view away with the pointer.
fn pushed_on_the_way_in() -> Magnifier {
  var lens = Magnifier(screen, 400)
  point_at(edit lens, Point(300, 200))
  expect lens.view() == view_at(61, 66)
  zoom_through(edit lens, [100, 150])
  point_at(edit lens, Point(1500, 800))
  lens
}

test "a step back out doesn't end the zooming in from an overview" {
  var lens = pushed_on_the_way_in()
  zoom_through(edit lens, [125, 400])
  expect lens.view() == view_at(1093, 571) and way_back(lens) == [view_at(61, 66), middle]
}

test "after a step back out, the last step in may still land on the same place" {
  var lens = pushed_on_the_way_in()
  zoom_through(edit lens, [200, 125])

  // This pushes the view's middle to that of the place before the overview.
  lens.set_zoom(399)
  for point in [Point(0, 0), Point(469, 296), Point(300, 200)] { point_at(edit lens, point) }
  zoom_through(edit lens, [400])
  expect lens.view() == view_at(61, 66)
  point_at(edit lens, far_point)
  expect way_back(lens) == [middle]
}

test "going all the way out again is a second overview, and the first one's place is behind it" {
  var lens = pushed_on_the_way_in()
  zoom_through(edit lens, each<List<Zoom>>([100, 400], [125, 100, 400], [110, 125, 100, 400]))
  expect lens.view() == view_at(1093, 571)
  expect way_back(lens) == [view_at(813, 414), view_at(61, 66), middle]
}

test "a step in that lands on the place before an overview has returned, so a push is no jump" {
  var lens = pushed_on_the_way_in()
  expect lens.view() == Rect(413, 189, 1280, 720) and lens.go_back()
  _ = lens.advance(500ms)
  lens.set_zoom(400)
  expect lens.view() == middle
}
