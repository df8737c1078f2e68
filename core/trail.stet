// The spots that the view has jumped away from, oldest first.

import ./geometry { Rect }
import ./glide { Interval, burst_gap, count_down }
import ./options { Options }
import ./pane { Distance, Shift, Viewport }
import ./place { Place }

internal type Trail {
  // Bookmarks share this list, since one is made for each key and each frame of reading.
  pub readonly spots: Frozen<List<Place>> = Frozen.of([]),
  jump_left: Interval = 0s,
  runs: List<Run> = [],
}

// Scrolls of one pane under the view, each soon after the last.
data Run {
  // The text that was in view before the first.
  from: Place,
  total: Shift,
  left: Interval,
  // The newest spot is the same view part of the way through, as when a caret's report came
  // between.
  is_cut_into: Bool = false,
}

// A spot to return to, and the way back from there. The spot alone wouldn't say how much of the
// trail to forget, since the view often comes to the same spot twice.
pub data Bookmark {
  spot: Place,
  spots: Frozen<List<Place>>,
  // How many of those came before it.
  earlier: Size,
  // What was really in view, which may have been an overview.
  seen: Rect,
}

pub fn Bookmark.scroll(edit self, viewport: Viewport, distance: Distance) {
  @spot = @spot.after(viewport, distance)
  @spots.edit_value(spots => move_all(edit spots, viewport, distance))
}

fn move_all(edit spots: [Place], viewport: Viewport, distance: Distance) {
  claim every at, spot in spots { spot == (old spots)[at].after(viewport, distance) }

  for edit spot in spots { spot = spot.after(viewport, distance) }
}

internal fn Trail.new() -> Trail { Trail {} }

internal fn Trail.advance(edit self, elapsed: Interval) {
  claim if not (old self).is_scrolling() { not @is_scrolling() }
  claim if (old @runs).size == 1 and (old @runs)[0].left > elapsed {
    @runs.size == 1 and @runs[0] == Run { ..(old @runs)[0], left: (old @runs)[0].left - elapsed }
  }

  @jump_left = count_down(@jump_left, elapsed)
  for edit run in @runs { run.left = count_down(run.left, elapsed) }
  @runs.retain(run => run.left > 0s)
}

internal fn Trail.is_in_jump(self) -> Bool { @jump_left > 0s }

internal spec fn Trail.is_scrolling(self) -> Bool { not @runs.is_empty() }

// Only this place's pane has been scrolling, since it was in view, and the next scroll would be
// part of the same run for this long.
internal spec fn Trail.is_scrolling_from(self, place: Place, time: Duration) -> Bool {
  @runs.size == 1
    and @runs[0].from == place
    and @runs[0].total == place.moved
    and @runs[0].left == time
    and not @runs[0].is_cut_into
    and if @is_in_jump() { @spots.last() == place }
}

// Notes a jump from a spot. If an earlier jump is still under way, the person never saw that spot,
// so the two count as one. The newest spot is kept as an extra, since the view may stay on it.
internal fn Trail.jump_from(edit self, spot: Place, options: Options) {
  claim @is_in_jump()
  claim if (old self).is_in_jump() { identical(@spots, old @spots) } else { @spots.last() == spot }
  claim @runs.size == (old @runs).size
  claim if spot.viewport is not none {
    every at, run in @runs {
      if not (old @runs)[at].is_cut_into { run == (old @runs)[at] }
    }
  }

  if not @is_in_jump() {
    if ends_at(@spots, spot) { @take_back() } else { @keep_latest(options.spots_kept) }
    @push(spot)
  }

  @jump_left = jump_time(options)
}

// Makes a place the newest spot, unless it is already. That's no jump, so the next isn't part of
// it.
internal fn Trail.keep(edit self, spot: Place, options: Options) {
  if ends_at(@spots, spot) { return }
  @keep_latest(options.spots_kept)
  @push(spot)
}

fn Trail.push(edit self, spot: Place) {
  @spots.edit_value(spots => spots.push(spot))
  for edit run in @runs {
    run.is_cut_into = spot.viewport is none and spot.view == run.from.view
  }
}

// Even with no glide, a burst of reports is one jump.
fn jump_time(options: Options) -> Interval { max(options.glide_time, burst_gap) }

fn ends_at(spots: [Place], spot: Place) -> Bool {
  spots.last() is some(last) and last.is_same_as(spot)
}

internal fn Trail.scroll(edit self, viewport: Viewport, distance: Distance) {
  claim @spots.last() == (old @spots).last()?.after(viewport, distance)
  claim @runs.size == (old @runs).size and every at, run in @runs {
    run == Run { ..(old @runs)[at], from: (old @runs)[at].from.after(viewport, distance) }
  }

  @spots.edit_value(spots => move_all(edit spots, viewport, distance))
  for edit run in @runs { run.from = run.from.after(viewport, distance) }
}

// Counts a scroll that has moved the text in view to `from`, and returns whether it makes a jump,
// with those just before it.
internal fn Trail.count_scroll(
  edit self,
  from: Place,
  distance: Distance,
  view: Rect,
  options: Options,
) -> Bool {
  known = @runs.find_where(run => from.viewport is some(viewport) and run.from.moves_with(viewport))
  var run = if known is some(at) {
    @runs.remove(at)
  } else {
    Run { from, total: Shift {}, left: 0s }
  }

  run.total = run.total.plus(distance)
  run.left = jump_time(options)
  @runs.push(run)
  if not run.total.is_far(view) { return false }

  if run.is_cut_into { @take_back() }
  @jump_from(run.from, options)
  true
}

// Notes a jump that's no part of an earlier one. Returns whether that added a spot.
internal fn Trail.jump_anew_from(edit self, spot: Place, options: Options) -> Bool {
  is_new = not ends_at(@spots, spot)
  @jump_left = 0s
  @jump_from(spot, options)
  is_new
}

// Undoes the jump that added the newest spot.
internal fn Trail.take_back(edit self) {
  _ = @spots.edit_value(spots => spots.pop())
  @jump_left = 0s
}

// Returns where the jump that's under way began.
internal fn Trail.jump_origin(self) -> Place? {
  if @is_in_jump() { @spots.last() } else { none }
}

// Forgets the latest visit to a spot, and every spot since. That spot counts among those kept.
internal fn Trail.rewind_to(edit self, spot: Place, options: Options) {
  if @spots.find_last_where(each => each == spot) is some(at) { @keep_first(at) }
  @keep_latest(options.spots_kept - 1)
  @runs.clear()
  @jump_left = 0s
}

fn Trail.keep_first(edit self, count: Size) { @spots.edit_value(spots => spots.truncate(count)) }

fn Trail.keep_latest(edit self, count: Int) {
  require count >= 0

  if @spots.size > count {
    @spots.edit_value(spots => spots.remove_range(0, spots.size - count))
  }
}

internal fn Trail.bookmark(self, spot: Place, seen: Rect) -> Bookmark {
  earlier = if ends_at(@spots, spot) { @spots.size - 1 } else { @spots.size }
  Bookmark { spot, spots: @spots, earlier, seen }
}

internal fn Trail.restore(edit self, bookmark: Bookmark) {
  self = Trail { spots: bookmark.spots }
  @keep_first(bookmark.earlier)
}
