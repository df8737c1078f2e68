// Bringing the pointer to the view.

import magnifier { Distance, Line, Magnifier, Options, Pane, Point, Rect }
import ./desk { caret_at }
import ./office {
  beside_box_view, bringing, click, click_beside_box, find_box, find_view, nudged, open_find,
  point_at, resting_place, screen, scroll, start_middle, start_view, start_with_mouse, view_at,
  wants, wants_pointer_at,
}

const line = Line { rect: Rect(100, 500, 1200, 20) }

// They've just reached for the mouse.
fn reaching() -> Magnifier {
  var lens = start_with_mouse()
  lens.pointer_moved(nudged)
  expect wants_pointer_at(lens, start_view, start_middle)
  lens
}

fn is_on_pointer_at(lens: Magnifier, view: Rect) -> Bool {
  lens.destination() == view and lens.following() == :pointer and lens.wanted_pointer() is none
}

test "the pointer is wanted in the view's middle, and is followed from there" {
  var lens = reaching()
  lens.pointer_moved(Point(1600, 920))
  expect wants_pointer_at(lens, start_view, start_middle)
  point_at(edit lens, start_middle)
  expect is_on_pointer_at(lens, start_view)
  point_at(edit lens, Point(700, 295))
  expect lens.view() == view_at(293, 160)
  expect lens.go_back() and lens.destination() == start_view
}

test "a move to just outside the view wants the pointer, and one just inside is followed" {
  var outside = start_with_mouse(), inside = start_with_mouse()
  outside.pointer_moved(Point(708, 295))
  expect wants_pointer_at(outside, start_view, start_middle)
  inside.pointer_moved(Point(707, 295))
  expect is_on_pointer_at(inside, view_at(300, 160))
}

test "bring_pointer is off by default, and the view then goes to the pointer" {
  var lens = start_with_mouse(Options {})
  lens.pointer_moved(nudged)
  expect is_on_pointer_at(lens, view_at(1301, 766))
}

test "the pointer is brought to a dialog, and back again after it" {
  var lens = Magnifier(screen, 400, bringing)
  lens.pointer_moved(Point(100, 100))
  click(edit lens, Point(100, 100))
  lens.dialog_opened(1, Rect(800, 450, 320, 180))
  expect lens.advance(500ms) == view_at(712, 400)
  lens.pointer_moved(Point(140, 120))
  expect wants_pointer_at(lens, view_at(712, 400), Point(952, 535))

  lens.pointer_moved(Point(952, 535))
  lens.pointer_moved(Point(1080, 600))
  click(edit lens, Point(1080, 600))
  lens.dialog_closed(1)
  expect lens.advance(500ms) == view_at(0, 0)
  lens.pointer_moved(Point(1120, 600))
  expect wants_pointer_at(lens, view_at(0, 0), Point(240, 135))
}

test "a press takes the view to the pointer, even while that's wanted" {
  var lens = reaching()
  lens.pointer_pressed(nudged)
  expect is_on_pointer_at(lens, view_at(1301, 766))
}

test "a key or turning bring_pointer off leaves the pointer wanted nowhere, and moves nothing" {
  var lens = reaching()
  match each(0..3) {
    0 => lens.key_pressed(:command)
    1 => lens.key_pressed(:typing)
    else => lens.set_options(Options {})
  }

  lens.set_options(bringing)
  expect lens.wanted_pointer() is none and lens.destination() == start_view
}

test "reading or going back leaves the pointer wanted nowhere" {
  var lens = reaching()
  expect if each(true, false) { lens.start_reading([line]) } else { lens.go_back() }
  expect lens.wanted_pointer() is none
}

test "any change of the destination leaves the pointer wanted nowhere, even if it changes back" {
  var lens = reaching()
  if each(true, false) {
    lens.set_zoom(each(100, 800))
    expect lens.wanted_pointer() is none
    lens.set_zoom(400)
  } else {
    lens.dialog_opened(1, find_box)
    expect lens.wanted_pointer() is none
    lens.dialog_closed(1)
  }

  expect lens.destination() == start_view and lens.wanted_pointer() is none
}

test "after a zoom, the pointer's next report outside the view wants it again" {
  var lens = reaching()
  for zoom in [800, 400] { lens.set_zoom(zoom) }
  lens.pointer_moved(Point(1541, 900))
  expect wants_pointer_at(lens, start_view, start_middle)
}

test "what leaves the destination alone leaves the pointer wanted" {
  var lens = reaching()
  _ = lens.advance(1h)
  lens.caret_moved(caret_at(900, 900))
  lens.focus_moved(Rect(900, 900, 80, 20))
  lens.set_zoom(400)
  lens.set_options(Options { ..bringing, margin: 0 })
  scroll(edit lens, 0, 5)
  expect not lens.start_reading([]) and not lens.resume_reading()
  lens.dialog_opened(1, Rect(400, 250, 100, 80))
  if each(true, false) { lens.dialog_closed(1) }
  expect lens.wanted_pointer() == start_middle

  // The hold after a dialog doesn't take its arrival for a palm.
  lens.pointer_moved(start_middle)
  expect is_on_pointer_at(lens, start_view)
}

test "the middle where the pointer is wanted is rounded down" {
  var lens = start_with_mouse()
  lens.set_zoom(800)
  expect lens.advance(500ms) == Rect(264, 180, 240, 135)
  lens.pointer_moved(nudged)
  expect lens.wanted_pointer() == Point(384, 247)
}

test "the middle where the pointer is wanted is rounded down at negative positions" {
  var lens = Magnifier(Rect(-101, -51, 101, 51), 100, bringing)
  lens.pointer_moved(Point(500, 500))
  lens.key_pressed(:command)
  _ = lens.advance(500ms)
  lens.pointer_moved(Point(600, 500))
  expect lens.wanted_pointer() == Point(-51, -26)
}

test "reaching pauses reading, which resumes from there" {
  var lens = Magnifier(screen, 400, bringing)
  point_at(edit lens, resting_place)
  expect lens.start_reading([line])
  _ = lens.advance(200ms)
  for _ in 0..5 { _ = lens.advance(1s) }
  lens.pointer_moved(nudged)
  expect not lens.is_reading() and wants_pointer_at(lens, view_at(460, 375), Point(700, 510))

  point_at(edit lens, Point(700, 510))
  expect lens.resume_reading() and lens.advance(1s) == view_at(580, 375)
}

test "reaching ends a wanted scroll" {
  var lens = start_with_mouse()
  lens.key_pressed(:command)
  scroll(edit lens, 0, -880)
  _ = lens.advance(500ms)
  expect lens.go_back()
  _ = lens.advance(500ms)
  expect wants(lens, 0, 880)
  lens.pointer_moved(nudged)
  expect lens.wanted_scroll() is none and wants_pointer_at(lens, start_view, start_middle)
}

test "paging beside a dialog is a jump with bring_pointer on" {
  var lens = start_with_mouse()
  click_beside_box(edit lens)
  lens.key_pressed(:command)
  scroll(edit lens, 0, -880)
  _ = lens.advance(500ms)
  expect lens.go_back() and lens.destination() == beside_box_view and wants(lens, 0, 880)
}

test "jitter and a palm aren't a reach for the mouse" {
  var lens = start_with_mouse()
  lens.pointer_moved(Point(1532, 868))
  lens.key_pressed(:typing)
  lens.pointer_moved(Point(1000, 1000))
  expect lens.following() == :caret and lens.wanted_pointer() is none
}

test "a followed pointer still pushes the view, however far it moves" {
  var lens = Magnifier(screen, 400, bringing)
  lens.pointer_pressed(Point(100, 100))
  lens.pointer_moved(resting_place)
  expect is_on_pointer_at(lens, view_at(1093, 671))
}

test "a pointer that arrives during a jump doesn't turn the view back, or shift it" {
  var lens = start_with_mouse()
  lens.set_options(Options { ..bringing, glide_time: 1s })
  lens.key_pressed(:command)
  lens.caret_hidden()
  lens.focus_moved(Rect(each(700, 1200), 250, 80, 20))
  _ = lens.advance(500ms)
  view = lens.destination()
  lens.pointer_moved(Point(1900, 900))
  lens.pointer_moved(lens.wanted_pointer() else panic("the pointer is wanted"))
  expect is_on_pointer_at(lens, view) and lens.previous_spot() == start_view
}

test "reaching beside a dialog that's partly in view doesn't lose the text behind it" {
  var lens = start_with_mouse()
  click_beside_box(edit lens)
  lens.pointer_moved(Point(560, 250))
  lens.key_pressed(:typing)
  expect lens.advance(3s) == beside_box_view and lens.following() == :caret
  point_at(edit lens, resting_place)
  point_at(edit lens, nudged)

  // The view is left either by the scroll itself, or by the pointer before that.
  if each(true, false) {
    point_at(edit lens, lens.wanted_pointer() else panic("the pointer is wanted"))
    point_at(edit lens, Point(1900, 1000))
  }

  scroll(edit lens, 0, -880)
  expect lens.go_back() and lens.destination() == beside_box_view and wants(lens, 0, 880)
}

test "someone who reaches at a dialog is still at it" {
  var lens = start_with_mouse()
  open_find(edit lens)
  point_at(edit lens, nudged)
  list = Pane { rect: Rect(1510, 110, 300, 100), dialog: 1 }
  lens.scrolled(list, Distance(0, -500))
  expect lens.go_back() and lens.destination() == find_view and wants(lens, 0, 500, list)
}

test "after a tap the pointer counts as followed, so reaching for the mouse takes the view" {
  var lens = Magnifier(screen, 400, bringing)
  point_at(edit lens, resting_place)
  click(edit lens, Point(300, 200))
  expect lens.view() == view_at(61, 66)
  lens.pointer_moved(nudged)
  expect is_on_pointer_at(lens, view_at(1133, 671))
}
