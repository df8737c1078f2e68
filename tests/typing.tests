// Following the caret, and keeping a trembling pointer from taking the view.

import magnifier { Options, Point, Rect }
import ./desk { caret_at, desk_middle, desk_view, new_lens, settle, type_to, typing_view, typist }

test "the view holds still until typing nears its edge, and then keeps room ahead" {
  var lens = typist()
  type_to(edit lens, 418, 100)
  expect settle(edit lens) == typing_view

  type_to(edit lens, 426, 100)
  expect settle(edit lens) == desk_view(148, 70) and lens.following() == :caret
}

test "typing from right to left has its room on the left" {
  var lens = typist()
  lens.caret_moved(caret_at(200, 100), :right_to_left)
  expect settle(edit lens) == desk_view(80, 70)
}

test "the view keeps up with a key that's held down" {
  var lens = typist()
  for step in 0..150 {
    type_to(edit lens, 200 + 8 * step, 100)
    expect lens.advance(30ms).contains(caret_at(200 + 8 * step, 100))
  }
}

test "a caret that moves by itself is ignored while pointing, until the person types" {
  var lens = new_lens()
  lens.pointer_moved(Point(800, 400))
  lens.caret_moved(caret_at(200, 100))
  expect settle(edit lens) == desk_middle

  lens.key_pressed(:typing)
  expect settle(edit lens) == typing_view
}

test "a shortcut only leads to the caret if it moves the caret" {
  var lens = new_lens()
  lens.caret_moved(caret_at(192, 100))
  lens.key_pressed(:command)
  lens.caret_moved(caret_at(192, 100))
  expect settle(edit lens) == desk_middle

  lens.caret_moved(caret_at(200, 100))
  expect settle(edit lens) == typing_view
}

test "the view stays where it is when the caret is lost" {
  var lens = typist()
  lens.caret_moved(each(Rect(0, 0, 0, 0), caret_at(200, -500)))
  lens.key_pressed(:typing)
  expect settle(edit lens) == typing_view and lens.following() == :nothing
}

test "trembling never adds up to a move" {
  var lens = typist()
  for step in 0..1000 {
    lens.pointer_moved(if step % 2 == 0 { Point(932, 368) } else { Point(868, 432) })
    expect lens.advance(50ms) == typing_view
  }

  expect lens.following() == :caret
}

test "a slow, steady move takes the view once it's past the jitter" {
  var lens = typist()
  for step in 1..=33 {
    expect lens.following() == :caret
    lens.pointer_moved(Point(900 + step, 400))
    _ = lens.advance(1s)
  }

  expect lens.following() == :pointer and lens.view() == desk_view(734, 301)
}

test "jitter ends at the same distance in every direction" {
  var lens = typist()
  jitter = each(0, 5, 32)
  lens.set_options(Options { jitter })
  (across, down) = each((1, 0), (-1, 0), (0, 1), (0, -1), (1, 1), (-1, 1))
  lens.pointer_moved(Point(900 + across * jitter, 400 + down * jitter))
  expect lens.following() == :caret

  lens.pointer_moved(Point(900 + across * (jitter + 1), 400 + down * (jitter + 1)))
  expect lens.following() == :pointer
}

test "a palm on the touchpad doesn't take the view, and nor does trembling where it leaves off" {
  var lens = typist()
  lens.key_pressed(:typing)
  _ = lens.advance(399ms)
  lens.pointer_moved(Point(1400, 700))
  _ = lens.advance(1ms)
  lens.pointer_moved(Point(1405, 700))
  expect lens.following() == :caret

  lens.pointer_moved(Point(1300, 700))
  expect lens.following() == :pointer
}

test "after a palm slides over the touchpad, jitter is measured from where it stopped" {
  var lens = typist()
  lens.key_pressed(:typing)
  for x in [1000, 1016, 1032] { lens.pointer_moved(Point(x, 400)) }
  _ = lens.advance(1s)
  lens.pointer_moved(Point(each(1000, 1033, 1064), 400))
  expect lens.following() == :caret

  lens.pointer_moved(Point(each(999, 1065), 400))
  expect lens.following() == :pointer
}

test "trembling right after a key doesn't shift where jitter is measured from" {
  var lens = typist()
  lens.key_pressed(:typing)
  lens.pointer_moved(Point(1000, 400))
  lens.key_pressed(:typing)
  lens.pointer_moved(Point(1032, 400))
  _ = lens.advance(1s)
  lens.pointer_moved(Point(968, 400))
  expect lens.following() == :caret
}

test "the pointer's first report isn't taken for a move" {
  var lens = new_lens()
  type_to(edit lens, 200, 100)
  _ = lens.advance(5s)
  lens.pointer_moved(Point(1400, 700))
  expect settle(edit lens) == typing_view
}

test "a click takes the view at once" {
  var lens = typist()
  lens.key_pressed(:typing)
  lens.pointer_pressed(Point(900, 400))
  expect settle(edit lens) == desk_view(701, 301)
}

test "after a tap on a touchscreen, a mouse that trembles elsewhere doesn't take the view" {
  var lens = typist()
  lens.pointer_pressed(Point(200, 100))
  type_to(edit lens, 208, 100)
  _ = lens.advance(1s)
  lens.pointer_moved(Point(901, 400))
  expect lens.following() == :caret

  lens.pointer_moved(Point(934, 400))
  expect lens.following() == :pointer
}

test "typing again after a look around brings back the same view" {
  var lens = typist()
  type_to(edit lens, 350, 180)
  lens.pointer_pressed(each(Point(1400, 700), Point(0, 799)))
  _ = settle(edit lens)
  type_to(edit lens, 358, 180)
  expect settle(edit lens) == typing_view
}

test "typing again brings back the latest view that shows the whole caret" {
  var lens = typist()
  for x in [100, 150, 201] {
    lens.key_pressed(:command)
    lens.focus_moved(Rect(x, 300, 400, 200))
    _ = settle(edit lens)
  }

  lens.focus_lost()
  lens.pointer_pressed(Point(1400, 700))
  _ = settle(edit lens)

  // The view at 201 has only part of it.
  lens.caret_moved(Rect(200, 400, 8, 16))
  lens.set_options(Options { margin: 0 })
  lens.key_pressed(:typing)
  expect settle(edit lens) == desk_view(150, 300)
}

test "a caret that's reported for every frame doesn't put off the end of a glide" {
  var lens = typist()
  for _ in 0..10 {
    type_to(edit lens, 900, 600)
    _ = lens.advance(20ms)
  }

  expect lens.is_settled()
}

test "new options don't change where a glide is going, if that still suits them" {
  var lens = typist()
  type_to(edit lens, 900, 600)
  destination = lens.destination()
  _ = lens.advance(50ms)
  lens.set_options(Options { margin: 0, room_ahead: 0 })
  expect lens.advance(150ms) == destination and lens.is_settled()
}

test "asking for more room takes effect without another key" {
  var lens = typist()
  type_to(edit lens, 418, 100)
  lens.set_options(Options { room_ahead: 50 })
  expect settle(edit lens) == desk_view(220, 70) and lens.following() == :caret
}
