// Rules about the pointer.

part of proved

// Once a key has been pressed, a pointer that stays in a square as wide as the jitter never moves
// the view or takes it, wherever the person tapped before, and whatever else happens short of a
// click. Returns false if it did.
pub fn jitter_never_takes_view(
  edit lens: Magnifier,
  square: Rect,
  rest: Point,
  taps: [Point],
  calls: [Call],
) -> Bool {
  proved require is_within_jitter(square, lens.options()), square.contains(rest.pixel())

  claim result and lens.following() != :pointer

  lens.pointer_moved(rest)
  for tap in taps {
    invariant lens.has_pointer_in(square) and is_within_jitter(square, lens.options())

    lens.pointer_pressed(tap)
  }

  lens.key_pressed(:typing)
  for call in calls {
    invariant lens.has_left_pointer_in(square) and lens.following() != :pointer
    invariant is_within_jitter(square, lens.options())

    match call {
      :pointer(point) if square.contains(point.pixel()) => {
        before = (lens.view(), lens.destination(), lens.following())
        lens.pointer_moved(point)
        if (lens.view(), lens.destination(), lens.following()) != before { return false }
      }
      :pointer(_) | :click(_) => {}
      :options(options) if not is_within_jitter(square, options) => {}
      else => make(edit lens, call)
    }
  }

  true
}

fn is_within_jitter(square: Rect, options: Options) -> Bool {
  max(square.width, square.height) <= options.jitter + 1
}

// After a key, the pointer's move counts exactly when the hold is over and it has gone past the
// jitter, on either axis. It then takes the view, unless it's to be brought there. Returns the
// Magnifier as it was just before that move.
pub fn move_counts_past_hold_and_jitter(
  edit lens: Magnifier,
  rest: Point,
  key: Key,
  pause: Interval,
  to: Point,
) -> Magnifier {
  proved require not lens.is_dialog_waiting()

  spec options = (old lens).options()
  spec distance = max((to.x - rest.x).abs(), (to.y - rest.y).abs())

  claim if pause < options.pointer_hold or distance <= options.jitter {
    lens.following() != :pointer and lens.wanted_pointer() is none
  } else if options.bring_pointer and not result.destination().contains(to.pixel()) {
    lens.is_awaiting_pointer_since(result)
  } else {
    lens.is_on_pointer(to)
  }

  lens.pointer_moved(rest)
  lens.key_pressed(key)
  _ = lens.advance(pause)

  // The key has let go of the pointer, and waiting doesn't take it up again.
  prove lens.following() != :pointer and lens.wanted_pointer() is none
  prove lens.options() == options and lens.has_pointer_at(rest, pause < options.pointer_hold)
  before = copy lens
  lens.pointer_moved(to)
  before
}

// With `bring_pointer` on, reaching for the mouse never takes the view away, whatever has happened
// since the pointer's first report. Returns false if it did.
pub fn reaching_keeps_view(
  edit lens: Magnifier,
  first: Point,
  calls: [Call],
  moves: [Point],
) -> Bool {
  claim result

  lens.pointer_moved(first)
  for call in calls {
    invariant lens.is_past_first_report()

    make(edit lens, call)
  }

  if not lens.options().bring_pointer or lens.following() == :pointer { return true }
  (view, destination) = (lens.view(), lens.destination())
  for point in moves {
    invariant lens.following() != :pointer
    invariant lens.view() == view and lens.destination() == destination

    if destination.contains(point.pixel()) { return is_only_nudged(edit lens, point) }
    lens.pointer_moved(point)
  }

  if lens.wanted_pointer() is some(wanted) {
    lens.pointer_moved(wanted)
    if lens.following() != :pointer or lens.wanted_pointer() is not none { return false }
  }

  lens.view() == view and lens.destination() == destination
}

// A pointer that turns up inside the destination pushes it by no more than the margin.
fn is_only_nudged(edit lens: Magnifier, point: Point) -> Bool {
  proved require lens.is_past_first_report(), lens.options().bring_pointer
  proved require lens.following() != :pointer, lens.destination().contains(point.pixel())

  claim result

  (from, margin) = (lens.destination(), lens.options().margin)
  lens.pointer_moved(point)
  to = lens.destination()
  100 * (to.x - from.x).abs() <= margin * from.width
    and 100 * (to.y - from.y).abs() <= margin * from.height
}
