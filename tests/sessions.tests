// Generated sessions, judged only by what a caller can see.

import magnifier { Distance, Line, Magnifier, Options, Pane, Point, Rect }
import ./desk { new_lens, desk_screen }
import ./events { Event, Id, Millis, Position, play, zoom_at }

fn after(events: [Event]) -> Magnifier {
  var lens = new_lens()
  for event in events { play(edit lens, event) }
  lens
}

test "left alone, the view comes to rest, and then stays" (events: List<Event>) {
  var lens = after(events)
  while lens.is_reading() {
    play(edit lens, :do_wanted_scroll)
    expect desk_screen.contains(lens.advance(1s))
  }

  // A pause or a glide may have begun under any of the options.
  used = [Options {}]
    + events.filter_map(event => if event is :tune(new) { new.options() } else { none })
  _ = lens.advance(used.map(options => options.typing_pause).max() else 0s)
  view = lens.advance(used.map(options => options.glide_time).max() else 0s)
  expect lens.is_settled() and not lens.is_dialog_waiting() and lens.advance(1h) == view
}

test "only the pointer, the zoom, a cut and scrolled reading move the view between frames" (
  events: List<Event>,
) {
  var lens = new_lens()
  for event in events {
    before = lens.view()
    play(edit lens, event)
    if event is :wait(_) | :point(_) | :click(_) | :zoom(_) { continue }
    if event is :scroll(_, _, _) | :do_wanted_scroll and lens.is_reading() { continue }
    has_cut = lens.options().glide_time == 0s and lens.view() == lens.destination()
    expect lens.view() == before or has_cut
  }
}

test "reporting the same thing twice is the same as once" (events: List<Event>) {
  var once = new_lens(), twice = new_lens()
  for event in events {
    play(edit once, event)
    play(edit twice, event)
    adds_up = event is :read_in(_, _, _) | :scroll(_, _, _) | :do_wanted_scroll
    if not adds_up and event is not :wait(_) | :key(_) | :read(_) | :skip(_) | :back {
      play(edit twice, event)
    }

    expect (twice.view(), twice.destination()) == (once.view(), once.destination())
    expect (twice.following(), twice.previous_spot()) == (once.following(), once.previous_spot())
  }
}

test "going back always moves or wants a scroll, and runs out" (events: List<Event>) {
  var lens = after(events)
  for _ in 0..20 {
    before = lens.destination()
    if lens.go_back() {
      expect lens.destination() != before or lens.wanted_scroll() is not none
    } else {
      expect lens.destination() == before
    }
  }

  expect not lens.go_back()
}

// Reports that ask for no move, though they may end what was followed.
type Idle = shortcut | hide_caret | lose_focus | same_options

fn idle(edit lens: Magnifier, report: Idle) {
  match report {
    :shortcut => lens.key_pressed(:command)
    :hide_caret => lens.caret_hidden()
    :lose_focus => lens.focus_lost()
    :same_options => lens.set_options(lens.options())
  }
}

test "zooming starts from the view as it is" (events: List<Event>, level: Id, reports: List<Idle>) {
  var lens = after(events)
  lens.set_zoom(zoom_at(level))
  for report in reports { idle(edit lens, report) }
  view = lens.destination()
  lens.set_zoom(zoom_at(level))
  expect lens.view() == view
}

test "an overview in which nothing moves keeps the place" (
  events: List<Event>,
  level: Id,
  reports: List<Idle>,
) {
  var lens = after(events)
  lens.set_zoom(zoom_at(level))
  for report in Idle.all { idle(edit lens, report) }
  view = lens.destination()
  lens.set_zoom(100)
  for report in reports { idle(edit lens, report) }
  lens.set_zoom(zoom_at(level))
  expect lens.view() == view
}

test "a closed dialog is never still followed" (events: List<Event>) {
  var lens = after(events)
  for id in 0..=2 { lens.dialog_closed(id) }
  expect lens.following() != :dialog and not lens.is_dialog_waiting()
}

test "the largest screen, the highest zoom and the wildest reports are all handled" {
  (low, high) = (-(1 << 31), (1 << 31) - 1)
  huge = each(Rect(low, low, high, high), Rect(0, 0, high, high))
  var lens = Magnifier(huge, each(100, 400, high), Options { reading_speed: high })
  wild = each(huge, Rect(high, high, high, high), Rect(low, low, low, low))
  lens.pointer_moved(Point(high, low))
  lens.key_pressed(:typing)
  lens.caret_moved(wild, :right_to_left)
  lens.focus_moved(wild)
  lens.dialog_opened(Int.min_value(), wild)
  expect lens.start_reading([Line { rect: wild }]) == (wild == huge)
  for _ in 0..9 { expect huge.contains(lens.advance(1_000_000h)) }

  pane = Pane { rect: huge }
  expect lens.start_reading([Line { rect: wild }], from: 0, pane: pane) == (wild == huge)
  for far in [low, low, high, high, high, high] {
    lens.scrolled(pane, Distance(far, far))
    expect huge.contains(lens.advance(1_000_000h))
    if far == high { _ = lens.go_back() }
  }
}

// A zoom on the way between 433 and an overview.
type Partway = Int where 101 <= it < 433

test "after any overview, one step back leads to exactly the place before it" (
  earlier: List<Event>,
  steps_out: List<Partway>,
  during: List<Event>,
  steps_in: List<(Partway, Position?)>,
) {
  var lens = after(earlier)
  for zoom in [766, 433] { lens.set_zoom(zoom) }
  lens.pointer_pressed(Point(1500, 700))
  lens.pointer_pressed(Point(300, 100))
  place = lens.destination()

  for zoom in steps_out.sorted().reversed() { lens.set_zoom(zoom) }
  lens.set_zoom(100)
  for event in during {
    if event is not :zoom(_) | :scroll(_, _, _) | :do_wanted_scroll { play(edit lens, event) }
  }

  // A pointer that's followed may go on aiming between the steps.
  for (zoom, aim) in steps_in.sorted_by(((zoom, _)) => zoom) {
    lens.set_zoom(zoom)
    if lens.following() == :pointer and aim is some(position) {
      lens.pointer_moved(position.point())
    }
  }

  lens.set_zoom(433)
  expect lens.destination() == place or lens.previous_spot() == place
}

type Aiming = zoom(Partway) | overview | push(Position) | wait(Millis)

test "however the zoom goes back and forth after an overview, the place before it isn't lost" (
  earlier: List<Event>,
  steps: List<Aiming>,
) {
  var lens = after(earlier)
  lens.set_options(Options { spots_kept: steps.size + 1 })
  for id in 0..=2 { lens.dialog_closed(id) }
  for zoom in [766, 433] { lens.set_zoom(zoom) }
  for point in [Point(1500, 700), Point(300, 100)] { lens.pointer_pressed(point) }
  place = lens.destination()

  lens.set_zoom(100)
  for step in steps {
    match step {
      :zoom(zoom) => lens.set_zoom(zoom)
      :overview => lens.set_zoom(100)
      :push(position) => lens.pointer_moved(position.point())
      :wait(millis) => _ = lens.advance(millis * 1ms)
    }
  }

  // Each overview leaves at most one spot.
  lens.set_zoom(433)
  for _ in 0..=steps.count(step => step == :overview) {
    if lens.destination() != place { _ = lens.go_back() }
  }

  expect lens.destination() == place
}
