// What stays in view when the zoom changes.

import magnifier { Line, Options, Point, Rect }
import ./desk { caret_at, new_lens, desk_screen, settle, typing_view, typist }

test "zooming keeps the middle of the view" {
  var lens = new_lens()
  lens.set_zoom(800)
  expect lens.view() == Rect(700, 350, 200, 100) and lens.is_settled()
}

test "zooming in keeps the caret in sight" {
  var lens = typist()
  lens.set_zoom(1600)
  expect lens.view() == Rect(185, 93, 100, 50) and lens.view().contains(caret_at(200, 100))
}

test "zooming out for an overview and in again keeps the place" {
  var lens = typist()
  if each(true, false) { lens.caret_hidden() }
  for zoom in [333, 150, 100] { lens.set_zoom(zoom) }
  expect lens.view() == desk_screen and lens.previous_spot() is none

  lens.set_zoom(400)
  expect lens.view() == typing_view
}

test "zooming is around the view as it is, after what was followed is gone" {
  var lens = typist()
  lens.set_zoom(1600)
  lens.caret_hidden()
  lens.set_zoom(2000)
  expect lens.view() == Rect(195, 98, 80, 40)
}

test "changing an option during an overview keeps the place" {
  var lens = typist()
  lens.caret_hidden()
  lens.set_zoom(100)
  lens.set_options(Options { reading_speed: 60 })
  lens.set_zoom(400)
  expect lens.view() == typing_view
}

test "a spot from another zoom is found by its middle" {
  var lens = typist()
  lens.pointer_pressed(Point(1400, 700))
  lens.set_zoom(800)
  expect lens.go_back()
  expect settle(edit lens) == Rect(240, 120, 200, 100)
}

test "zooming keeps the place, however the view got there" {
  var lens = typist()
  lens.pointer_pressed(Point(1000, 500))
  _ = settle(edit lens)
  match each(0..4) {
    0 => lens.pointer_moved(Point(1200, 600))
    1 => { expect lens.go_back() }
    2 => {
      lens.pointer_moved(Point(1100, 550))
      lens.set_options(Options { margin: 50 })
    }
    else => {
      expect lens.start_reading([Line { rect: Rect(500, 600, 900, 20) }])
    }
  }

  // With nothing followed, only the remembered place can bring the view back.
  lens.key_pressed(:command)
  view = settle(edit lens)
  for zoom in [100, 400] { lens.set_zoom(zoom) }
  expect lens.view() == view
}
