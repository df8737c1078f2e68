// Decides which spot each jump leaves on the trail.
//
// A jump is under way until the person has seen where it led, and any that follow in that time are
// part of it. So only the first adds a spot. There's one exception: while a run of scrolls is a
// jump, a caret or a focus that moves with no new key is *drifting* with the text. That starts a
// jump but holds back its spot, which is only added if the person or a dialog takes the view on
// before that jump is over.

import ./geometry { Rect }
import ./glide { Interval, burst_gap, count_down }
import ./options { Options }
import ./pane { Distance, Viewport }
import ./place { Place }
import ./scrolling { Run, Scrolling, has_same_jumps }
import ./trail { Bookmark, Trail }

internal type Jumps {
  pub readonly trail: Trail = Trail(),
  // How long until what the last jump led to has been seen. No scroll prolongs this.
  pub readonly time_left: Interval = 0s,
  // Where the jump that's under way began, if that was a drift and so isn't on the trail.
  pub readonly held_spot: Place? = none,
  pub readonly scrolling: Scrolling = Scrolling(),
}
  claim if @held_spot is not none { @time_left > 0s }

internal fn Jumps.new() -> Jumps { Jumps {} }

// Even with no glide, a burst of reports is one jump.
fn jump_time(options: Options) -> Interval { max(options.glide_time, burst_gap) }

internal fn Jumps.is_under_way(self) -> Bool { @time_left > 0s }

// Returns where the jump that's under way began.
internal fn Jumps.origin(self) -> Place? {
  if @is_under_way() { @held_spot else @trail.spots.last() } else { none }
}

internal fn Jumps.advance(edit self, elapsed: Interval) {
  if @time_left > elapsed { @time_left = count_down(@time_left, elapsed) } else { @end() }
  @scrolling.advance(elapsed)
}

// Ends the jump that's under way, so that the next is no part of it.
internal fn Jumps.end(edit self) {
  @held_spot = none
  @time_left = 0s
}

// Call this for each key and each press, before what it causes.
internal fn Jumps.note_input(edit self) { @scrolling.note_input() }

// Starts a jump from a spot, or prolongs the one that's under way.
internal fn Jumps.jump_from(edit self, spot: Place, options: Options) {
  claim @is_under_way() and @held_spot is none
  claim @scrolling.runs.size == (old @scrolling.runs).size
  claim if (old self).is_under_way() and old @held_spot is none {
    identical(@trail, old @trail) and identical(@scrolling.runs, old @scrolling.runs)
  } else {
    @trail.spots.last() == (old @held_spot else spot)
  }

  if not @is_under_way() { @add_spot(spot, options) }
  if @held_spot.take() is some(origin) { @add_spot(origin, options) }
  @time_left = jump_time(options)
  @scrolling.note_jump()
}

// Does the same for a jump to a caret or a focus, which may only be drifting. `is_slight` says that
// it was already followed, and has moved the view by no more than a quarter.
internal fn Jumps.jump_to_keyboard_from(edit self, spot: Place, is_slight: Bool, options: Options) {
  if @scrolling.has_new_input { return @jump_from(spot, options) }
  was_under_way = @is_under_way()

  // A slight drift hides nothing, so it leaves no second spot and prolongs no jump.
  if is_slight and @scrolling.is_under_way() and (was_under_way or @scrolling.has_spot()) { return }

  @time_left = jump_time(options)
  if was_under_way { return }
  if @scrolling.has_jump() { @held_spot = spot } else { @add_spot(spot, options, is_drift: true) }
}

// Undoes the jump that added the newest spot.
internal fn Jumps.undo(edit self) {
  @drop_spot()
  @end()
}

// Moves the places that belong to a pane.
internal fn Jumps.scroll(edit self, viewport: Viewport, distance: Distance) {
  claim @held_spot == (old @held_spot)?.after(viewport, distance)

  @trail.scroll(viewport, distance)
  @held_spot = @held_spot?.after(viewport, distance)
  @scrolling.scroll(viewport, distance)
}

// Counts a scroll that has moved the text in view to `from`, and returns whether it makes a jump,
// with those just before it.
internal fn Jumps.count_scroll(
  edit self,
  from: Place,
  distance: Distance,
  view: Rect,
  options: Options,
) -> Bool {
  run = @scrolling.count(from, distance, view, jump_time(options)) else return false
  match run.stage {
    :short(0) => if not @is_under_way() { @jump_with(run, options) }
    :short(newer) => @add_spot_behind(run.from, newer, options)
    :short_with_partway_spot => {
      @drop_spot()
      @jump_with(run, options)
    }
    :jump => {}
  }

  true
}

// A run's jump only lasts until its text has been seen, however long that goes on scrolling.
fn Jumps.jump_with(edit self, run: Run, options: Options) {
  @add_spot(run.from, options)
  if not @is_under_way() { @time_left = run.unseen_left }
}

// Forgets a spot that the person is going back to, and all that has happened since.
internal fn Jumps.rewind_to(edit self, spot: Place, options: Options) {
  @trail.drop_back_to(spot, options.spots_kept)
  @scrolling.end()
  @end()
}

internal fn Jumps.restore(edit self, bookmark: Bookmark) {
  self = Jumps { trail: Trail.before(bookmark) }
}

// Makes a place the newest spot, which by itself starts no jump. If the view leaves the same spot
// twice in a row, the later visit replaces the earlier.
internal fn Jumps.add_spot(edit self, spot: Place, options: Options, is_drift: Bool = false) {
  claim @trail.spots.last() == spot and has_same_jumps(@scrolling.runs, old @scrolling.runs)

  if @trail.ends_at(spot) {
    @scrolling.note_dropped()
    @trail.replace_newest(spot)
  } else {
    @trail.add(spot, options.spots_kept)
  }

  @scrolling.note_added(spot, is_drift, @trail.spots.size)
}

// Adds a place that was left before this many of the newest spots.
internal fn Jumps.add_spot_behind(edit self, spot: Place, newer: Size, options: Options) {
  @trail.add_behind(spot, newer, options.spots_kept)
}

fn Jumps.drop_spot(edit self) {
  claim has_same_jumps(@scrolling.runs, old @scrolling.runs)

  @trail.drop_newest()
  @scrolling.note_dropped()
}

// Terms for claims.

// Only this place's pane has been scrolling, since it was in view, and the next scroll would be
// part of the same run for this long.
internal spec fn Jumps.is_scrolling_from(self, place: Place, time: Duration) -> Bool {
  runs = @scrolling.runs
  runs.size == 1
    and runs[0].from == place
    and runs[0].total == place.moved
    and runs[0].time_left == time
    and not @scrolling.has_new_input
    and if runs[0].stage == :jump {
      @trail.spots.last() == place
    } else {
      runs[0].stage == :short(0) and not @is_under_way()
    }
}

// A caret or a focus that moved now would be part of a scroll's jump.
internal spec fn Jumps.is_drifting(self) -> Bool {
  not @scrolling.has_new_input and @scrolling.has_jump()
}

// One that's followed, and moved the view now by no more than a quarter, would leave no spot.
internal spec fn Jumps.ignores_slight_moves(self) -> Bool {
  not @scrolling.has_new_input and @scrolling.has_spot()
}
