// A smooth move from one view to another of the same size.

import ./geometry { Pixels, Rect }

pub type Interval = Duration where it >= 0s

// One key often causes a burst of reports, a few frames apart. A gap of this long ends it.
internal const burst_gap = 100ms

internal fn count_down(left: Interval, elapsed: Interval) -> Interval { max(left - elapsed, 0s) }

// How much of the distance is still to go, where `whole_way` is all of it.
const whole_way = 1 << 16
type Share = Int where 0 <= it <= whole_way

// The position is worked out from the time, and not step by step, so it's the same at any frame
// rate.
internal data Glide { from: Rect, to: Rect, length: Interval, left: Interval } where left <= length

internal fn Glide.at_rest(view: Rect) -> Glide {
  Glide { from: view, to: view, length: 0s, left: 0s }
}

internal fn Glide.is_over(self) -> Bool { @left == 0s }

internal fn Glide.advance(edit self, elapsed: Interval) { @left = count_down(@left, elapsed) }

// Starts at full speed and slows down. A glide that started slowly would hardly move while each
// keystroke restarted it.
internal fn Glide.view(self) -> Rect {
  claim result.width == @to.width and result.height == @to.height
  claim min(@from.x, @to.x) <= result.x <= max(@from.x, @to.x)
  claim min(@from.y, @to.y) <= result.y <= max(@from.y, @to.y)
  claim if @is_over() { result == @to }

  if @is_over() { return @to }
  time_left = Share(i128(@left.micros()) * whole_way / @length.micros())
  way_left: Share = time_left * time_left / whole_way
  Rect { ..@to, x: between(@from.x, @to.x, way_left), y: between(@from.y, @to.y, way_left) }
}

fn between(from: Pixels, to: Pixels, way_left: Share) -> Pixels {
  claim min(from, to) <= result <= max(from, to)

  to + (from - to) * way_left / whole_way
}
