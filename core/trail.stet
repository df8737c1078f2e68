// The spots that the view has jumped away from, oldest first.

import ./geometry { Rect }
import ./glide { Interval, burst_gap, count_down }
import ./options { Options }
import ./pane { Distance, Shift, Viewport }
import ./place { Place }

internal type Trail {
  // Bookmarks share this list, since one is made for each key and each frame of reading.
  pub readonly spots: Frozen<List<Place>> = Frozen.of([]),
  // How long until what the last jump led to has been seen. No scroll prolongs this.
  pub readonly jump_left: Interval = 0s,
  // Where the jump that's under way began, if it's part of a scroll's and so has left no spot.
  pub readonly unnoted: Place? = none,
  runs: List<Run> = [],
  // A key or a press has come since the last jump, and since the scrolling began.
  has_new_input: Bool = false,
}
  claim if @unnoted is not none { @jump_left > 0s }

// Scrolls of one pane under the view, each soon after the last.
data Run {
  // The text that was in view before the first.
  from: Place,
  total: Shift = Shift {},
  left: Interval = 0s,
  // How long until its text has been seen, from its first scroll or the last that was far by
  // itself.
  unseen_left: Interval,
  // It has gone far enough to be a jump, which it only is once.
  is_jump: Bool = false,
  // How many spots have been noted since it began.
  newer_spots: Size = 0,
  // The only one is the same view part of the way through, and is no jump of its own. It was left
  // before the text had been seen, or by a caret or a focus that moved with it.
  is_cut_into: Bool = false,
}

// A spot to return to, and the way back from there. The spot alone wouldn't say how much of the
// trail to forget, since the view often comes to the same spot twice.
pub data Bookmark {
  spot: Place,
  spots: Frozen<List<Place>>,
  // How many of those came before it.
  earlier: Size,
  // What was really in view, which may have been an overview.
  seen: Rect,
}

pub fn Bookmark.scroll(edit self, viewport: Viewport, distance: Distance) {
  @spot = @spot.after(viewport, distance)
  @spots.edit_value(spots => move_all(edit spots, viewport, distance))
}

fn move_all(edit spots: [Place], viewport: Viewport, distance: Distance) {
  claim every at, spot in spots { spot == (old spots)[at].after(viewport, distance) }

  for edit spot in spots { spot = spot.after(viewport, distance) }
}

internal fn Trail.new() -> Trail { Trail {} }

internal fn Trail.advance(edit self, elapsed: Interval) {
  claim if not (old self).is_scrolling() { not @is_scrolling() }
  claim if (old @runs).size == 1 and (old @runs)[0].left > elapsed {
    @runs.size == 1 and @runs[0] == (old @runs)[0].after(elapsed)
  }

  if @jump_left > elapsed { @jump_left = count_down(@jump_left, elapsed) } else { @end_jump() }
  for edit run in @runs { run = run.after(elapsed) }
  @runs.retain(run => run.left > 0s)
}

fn Run.after(self, time: Interval) -> Run {
  Run { ..self, left: count_down(@left, time), unseen_left: count_down(@unseen_left, time) }
}

internal fn Trail.is_in_jump(self) -> Bool { @jump_left > 0s }

fn Trail.end_jump(edit self) {
  @unnoted = none
  @jump_left = 0s
}

internal spec fn Trail.is_scrolling(self) -> Bool { not @runs.is_empty() }

// Only this place's pane has been scrolling, since it was in view, and the next scroll would be
// part of the same run for this long.
internal spec fn Trail.is_scrolling_from(self, place: Place, time: Duration) -> Bool {
  @runs.size == 1
    and @runs[0].from == place
    and @runs[0].total == place.moved
    and @runs[0].left == time
    and not @runs[0].is_cut_into
    and not @has_new_input
    and if @runs[0].is_jump {
      @spots.last() == place
    } else {
      @runs[0].newer_spots == 0 and not @is_in_jump()
    }
}

internal spec fn Trail.has_scrolled_far(self) -> Bool {
  any run in @runs { run.is_jump }
}

// A caret or a focus that moved now might be part of a scroll's jump, or of one during that scroll.
internal spec fn Trail.is_drifting(self) -> Bool {
  not @has_new_input and any run in @runs { run.is_jump or run.newer_spots > 0 }
}

// Call this for each key and each press, before what it causes.
internal fn Trail.note_input(edit self) { @has_new_input = true }

// Notes a jump from a spot. If an earlier jump is still under way, the person never saw that spot,
// so the two count as one.
internal fn Trail.jump_from(edit self, spot: Place, options: Options) {
  claim @is_in_jump() and @unnoted is none and @runs.size == (old @runs).size
  claim if (old self).is_in_jump() and old @unnoted is none {
    identical(@spots, old @spots) and identical(@runs, old @runs)
  } else {
    @spots.last() == (old @unnoted else spot)
  }

  if not @is_in_jump() { @note(spot, options) }
  if @unnoted.take() is some(origin) { @note(origin, options) }
  @jump_left = jump_time(options)
  @has_new_input = false
}

// Notes a jump to a caret or a focus. With no new key, that may only be moving with the text, and
// is then part of the scroll's jump. A slight move hides nothing, so it doesn't prolong one either.
internal fn Trail.drift_from(edit self, spot: Place, is_slight: Bool, options: Options) {
  if @has_new_input { return @jump_from(spot, options) }
  was_in_jump = @is_in_jump()
  if is_slight and @runs.any(run => was_in_jump or run.is_jump or run.newer_spots > 0) { return }

  @jump_left = jump_time(options)
  if was_in_jump { return }
  if @runs.any(run => run.is_jump) { @unnoted = spot } else { @note(spot, options, is_drift: true) }
}

// The newest spot is kept as an extra, since the view may stay on it.
fn Trail.note(edit self, spot: Place, options: Options, is_drift: Bool = false) {
  claim @spots.last() == spot and @runs.size == (old @runs).size

  if ends_at(@spots, spot) { @pop() } else { @keep_latest(options.spots_kept) }
  @spots.edit_value(spots => spots.push(spot))
  for edit run in @runs {
    is_same_view = run.newer_spots == 0 and spot.viewport is none and spot.view == run.from.view
    run.is_cut_into = is_same_view and (is_drift or run.unseen_left > 0s)
    run.newer_spots = min(run.newer_spots + 1, @spots.size)
  }
}

fn Trail.pop(edit self) {
  _ = @spots.edit_value(spots => spots.pop())
  for edit run in @runs {
    run.newer_spots = max(run.newer_spots - 1, 0)
    run.is_cut_into = false
  }
}

// Makes a place the newest spot, unless it is already. That's no jump, so the next isn't part of
// it.
internal fn Trail.keep(edit self, spot: Place, options: Options) {
  if not ends_at(@spots, spot) { @note(spot, options) }
}

// Puts a place behind this many newer spots, unless it's there already or too old to be kept.
internal fn Trail.keep_behind(edit self, spot: Place, newer: Size, options: Options) {
  if newer > min(@spots.size, options.spots_kept) { return }
  at = @spots.size - newer
  if ends_at(@spots[..at], spot) or @spots.get(at)?.is_same_as(spot) == true { return }
  @keep_latest(options.spots_kept)
  @spots.edit_value(spots => spots.insert(spots.size - newer, spot))
}

// Even with no glide, a burst of reports is one jump.
fn jump_time(options: Options) -> Interval { max(options.glide_time, burst_gap) }

fn ends_at(spots: [Place], spot: Place) -> Bool {
  spots.last() is some(last) and last.is_same_as(spot)
}

internal fn Trail.scroll(edit self, viewport: Viewport, distance: Distance) {
  claim @spots.last() == (old @spots).last()?.after(viewport, distance)
  claim @runs.size == (old @runs).size and every at, run in @runs {
    run == Run { ..(old @runs)[at], from: (old @runs)[at].from.after(viewport, distance) }
  }

  @spots.edit_value(spots => move_all(edit spots, viewport, distance))
  @unnoted = @unnoted?.after(viewport, distance)
  for edit run in @runs { run.from = run.from.after(viewport, distance) }
}

// Counts a scroll that has moved the text in view to `from`, and returns whether it makes a jump,
// with those just before it.
internal fn Trail.count_scroll(
  edit self,
  from: Place,
  distance: Distance,
  view: Rect,
  options: Options,
) -> Bool {
  known = @runs.find_where(run => from.viewport is some(viewport) and run.from.moves_with(viewport))
  earlier = known.map(at => @runs.remove(at))
  is_sudden = Shift {}.plus(distance).is_far(view)

  // A key or a press may turn a page that was only creeping by itself.
  var run = if earlier is some(going)
      and not (is_sudden and @has_new_input and going.unseen_left == 0s) {
    going
  } else {
    if @runs.is_empty() { @has_new_input = false }
    Run { from, unseen_left: jump_time(options) }
  }

  run.total = run.total.plus(distance)
  run.left = jump_time(options)
  if is_sudden { run.unseen_left = jump_time(options) }
  is_far = run.total.is_far(view)
  if is_far and not run.is_jump {
    @note_run(run, options)
    run.is_jump = true
  }

  @runs.push(run)
  is_far
}

// Notes the text from before a run, behind any spots that the person has left since it began.
fn Trail.note_run(edit self, run: Run, options: Options) {
  if run.is_cut_into {
    @pop()
  } else if run.newer_spots > 0 {
    return @keep_behind(run.from, run.newer_spots, options)
  } else if @is_in_jump() {
    return
  }

  @note(run.from, options)
  if not @is_in_jump() { @jump_left = run.unseen_left }
}

// Notes a jump that's no part of an earlier one. Returns whether that added a spot.
internal fn Trail.jump_anew_from(edit self, spot: Place, options: Options) -> Bool {
  is_new = not ends_at(@spots, spot)
  @end_jump()
  @jump_from(spot, options)
  is_new
}

// Undoes the jump that added the newest spot.
internal fn Trail.take_back(edit self) {
  @pop()
  @end_jump()
}

// Returns where the jump that's under way began.
internal fn Trail.jump_origin(self) -> Place? {
  if @is_in_jump() { @unnoted else @spots.last() } else { none }
}

// Forgets the latest visit to a spot, and every spot since. That spot counts among those kept.
internal fn Trail.rewind_to(edit self, spot: Place, options: Options) {
  if @spots.find_last_where(each => each == spot) is some(at) { @keep_first(at) }
  @keep_latest(options.spots_kept - 1)
  @runs.clear()
  @end_jump()
}

fn Trail.keep_first(edit self, count: Size) { @spots.edit_value(spots => spots.truncate(count)) }

fn Trail.keep_latest(edit self, count: Int) {
  require count >= 0

  if @spots.size > count {
    @spots.edit_value(spots => spots.remove_range(0, spots.size - count))
  }
}

internal fn Trail.bookmark(self, spot: Place, seen: Rect) -> Bookmark {
  earlier = if ends_at(@spots, spot) { @spots.size - 1 } else { @spots.size }
  Bookmark { spot, spots: @spots, earlier, seen }
}

internal fn Trail.restore(edit self, bookmark: Bookmark) {
  self = Trail { spots: bookmark.spots }
  @keep_first(bookmark.earlier)
}
