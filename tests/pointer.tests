// Following the pointer.

import magnifier { Magnifier, Options, Point, Rect }
import ./desk { desk_middle, desk_view, new_lens, settle }

test "the view starts in the middle, following nothing" {
  lens = new_lens()
  expect lens.view() == desk_middle and lens.is_settled() and lens.following() == :nothing
}

test "the view glides to a far pointer, and puts it in the middle" {
  var lens = new_lens()
  lens.pointer_moved(Point(1200, 600))
  expect lens.following() == :pointer and lens.view() == desk_middle
  expect lens.advance(100ms) == desk_view(901, 451)
  expect lens.advance(100ms) == desk_view(1001, 501)
}

test "a followed pointer moves freely inside the margins, and pushes the view with no lag" {
  var lens = new_lens()
  for x in [800, 660, 939] { lens.pointer_moved(Point(x, 400)) }
  expect lens.view() == desk_middle

  lens.pointer_moved(Point(949, 400))
  expect lens.view() == desk_view(610, 300) and lens.is_settled()
}

test "a pointer that keeps moving doesn't put off the end of a glide" {
  var lens = new_lens()
  for step in 0..10 {
    lens.pointer_moved(Point(100 + 100 * step, 100))
    _ = lens.advance(20ms)
  }

  expect lens.is_settled() and lens.view().contains(Rect(1000, 100, 1, 1))
}

test "a pointer on another monitor leaves the view at the edge" {
  var lens = new_lens()
  lens.pointer_moved(Point(-5000, 9000))
  expect settle(edit lens) == desk_view(0, 600)
}

test "with no glide time the view cuts straight there" {
  var lens = new_lens(Options { glide_time: 0s })
  lens.pointer_moved(Point(0, 0))
  expect lens.view() == desk_view(0, 0)
}

test "the view is never larger than the screen, nor smaller than a pixel" {
  screen = Rect(-1920, -7, 1919, 1079)
  expect Magnifier(screen, 100).view() == screen
  expect Magnifier(screen, 1_000_000).view() == Rect(-961, 532, 1, 1)
}
