// Keeping the place before an overview, when the text scrolls before, during or after it.

import magnifier { Distance, Magnifier, Pane, Point, Rect }
import ./office {
  click, do_wanted_scroll, goes_back_to, middle, point_at, screen, scroll, scroll_by_key, start,
  start_view, view_at, wants, way_back, zoom_through,
}

test "zooming in on text that has moved is one jump, in any number of steps" {
  var lens = start()
  zoom_through(edit lens, [200])
  scroll(edit lens, 0, 10)
  zoom_through(edit lens, [100])
  scroll(edit lens, 0, 10)
  zoom_through(edit lens, [200])
  scroll(edit lens, 0, 10)
  zoom_through(edit lens, [300, 400])
  expect lens.view() == start_view and way_back(lens) == [view_at(228, 190), view_at(720, 435)]
}

test "a place before an overview that has scrolled back hasn't moved" {
  var lens = start()
  lens.pointer_pressed(Point(400, 300))
  lens.pointer_moved(Point(900, 300))
  zoom_through(edit lens, [100])
  for down in [10, -10] { scroll(edit lens, 0, down) }
  zoom_through(edit lens, [400])
  lens.pointer_moved(Point(1500, 900))
  expect lens.previous_spot() == start_view
}

test "zooming out begins anew once the text has scrolled a long way" {
  var lens = start()
  lens.caret_hidden()
  zoom_through(edit lens, [800, 400, 300])
  scroll_by_key(edit lens, -880)
  place = lens.view()
  zoom_through(edit lens, [100])
  click(edit lens, Point(1500, 900))
  zoom_through(edit lens, [300])
  expect lens.go_back() and lens.destination() == place and lens.wanted_scroll() is none
}

test "paging through an overview is one jump, from the place before it" {
  var lens = start()
  lens.key_pressed(:command)
  lens.set_zoom(100)
  for _ in 0..3 {
    scroll(edit lens, 0, -880)
    _ = lens.advance(500ms)
  }

  is_back_first = each(true, false)
  if not is_back_first { lens.set_zoom(400) }
  expect lens.go_back() and wants(lens, 0, 2640)
  do_wanted_scroll(edit lens)
  lens.set_zoom(400)
  expect lens.destination() == start_view and way_back(lens) == [middle]
}

test "going back during an overview doesn't pass over a spot to one that's out of reach" {
  var lens = start()
  lens.key_pressed(:command)
  scroll(edit lens, 0, -880)
  _ = lens.advance(500ms)
  click(edit lens, Point(900, 800))
  lens.set_zoom(100)
  expect not lens.go_back()
  lens.set_zoom(400)
  expect lens.go_back() and lens.destination() == start_view and lens.wanted_scroll() is none
}

test "a magnifier that begins with an overview has no scrolled text to go back to" {
  var lens = Magnifier(screen, 100)
  scroll(edit lens, 0, -880)
  expect not lens.go_back()
}

test "a scroll that ends the zooming in doesn't lose the place before the overview" {
  var lens = Magnifier(screen, 400)
  point_at(edit lens, Point(300, 200))
  for zoom in [100, 200] { lens.set_zoom(zoom) }
  point_at(edit lens, Point(1500, 800))
  pane = Pane { rect: Rect(900, 100, 1000, 900) }
  lens.scrolled(pane, Distance(0, -880))
  lens.set_zoom(400)
  expect lens.go_back() and wants(lens, 0, 880, pane) and goes_back_to(edit lens, view_at(61, 66))
}
