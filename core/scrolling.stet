// Decides which scrolls are a jump, and where on the trail the text from before them belongs.
//
// A *run* is a series of scrolls of one pane under the view, each within one glide of the last. It
// becomes a jump when it has gone far, and then leaves one spot: the text from before its first
// scroll. A slow run takes a while to get that far, and the person may leave other spots meanwhile.
// So each run is told of every spot that's added or dropped, and keeps what it needs in its Stage.

import ./geometry { Rect }
import ./glide { Interval, count_down }
import ./pane { Distance, Shift, Viewport }
import ./place { Place }

internal type Stage =
  // It hasn't gone far, and the person has left this many spots since it began.
  | short(Size)
  // It hasn't gone far, and the one spot since it began is only its own view, partway through. That
  // was left before the text had been seen, or by a caret or a focus that moved with the text. The
  // person had no new place there, so the run's own spot replaces that one.
  | short_with_partway_spot
  // It has gone far and left its spot, which it only does once.
  | jump

internal data Run {
  // The text that was in view before its first scroll.
  from: Place,
  total: Shift = Shift {},
  stage: Stage = :short(0),
  // It's over unless another scroll comes within this time.
  time_left: Interval = 0s,
  // How long until its text has been seen: one glide from its first scroll, or from the last that
  // was far by itself.
  unseen_left: Interval,
}

internal type Scrolling {
  // There's at most one for each pane.
  pub readonly runs: List<Run> = [],
  // A key or a press has come since the last jump, and since the scrolling began. What happens next
  // may then be the person's doing, and not part of a run.
  pub readonly has_new_input: Bool = false,
}

internal fn Scrolling.new() -> Scrolling { Scrolling {} }

internal fn Scrolling.is_under_way(self) -> Bool { not @runs.is_empty() }

internal fn Scrolling.has_jump(self) -> Bool { @runs.any(run => run.stage == :jump) }

// Says whether a spot has been left since some run began, by that run or by the person.
internal fn Scrolling.has_spot(self) -> Bool { @runs.any(run => run.stage != :short(0)) }

internal fn Scrolling.advance(edit self, elapsed: Interval) {
  claim if not (old self).is_under_way() { not @is_under_way() }
  claim if (old @runs).size == 1 and (old @runs)[0].time_left > elapsed {
    @runs.size == 1 and @runs[0] == (old @runs)[0].after(elapsed)
  }

  for edit run in @runs { run = run.after(elapsed) }
  @runs.retain(run => run.time_left > 0s)
}

fn Run.after(self, time: Interval) -> Run {
  Run {
    ..self,
    time_left: count_down(@time_left, time),
    unseen_left: count_down(@unseen_left, time),
  }
}

// Moves the text that each run began from.
internal fn Scrolling.scroll(edit self, viewport: Viewport, distance: Distance) {
  claim @runs.size == (old @runs).size and every at, run in @runs {
    run == Run { ..(old @runs)[at], from: (old @runs)[at].from.after(viewport, distance) }
  }

  for edit run in @runs { run.from = run.from.after(viewport, distance) }
}

// Adds a scroll that has moved the text in view to `from`, to its pane's run or to a new one.
// Returns that run, at the stage that it had reached before, if it has now gone far.
internal fn Scrolling.count(
  edit self,
  from: Place,
  distance: Distance,
  view: Rect,
  glide: Interval,
) -> Run? {
  is_sudden = Shift {}.plus(distance).is_far(view)
  at = @find_or_begin_run(from, is_sudden, glide)
  edit run = @runs[at]
  run.total = run.total.plus(distance)
  run.time_left = glide
  if is_sudden { run.unseen_left = glide }
  if not run.total.is_far(view) { return none }
  Run { ..run, stage: replace(edit run.stage, :jump) }
}

// Returns the position of the run that a scroll belongs to. It's sudden if it's far by itself.
fn Scrolling.find_or_begin_run(edit self, from: Place, is_sudden: Bool, glide: Interval) -> Size {
  known = @runs.find_where(run => from.viewport is some(viewport) and run.from.moves_with(viewport))
  if known is some(at) {
    // A key or a press may turn a page that was only creeping by itself, and that's a new run.
    is_page_turned = is_sudden and @has_new_input and @runs[at].unseen_left == 0s
    if not is_page_turned { return at }
    _ = @runs.remove(at)
  }

  if @runs.is_empty() { @has_new_input = false }
  @runs.push(Run { from, unseen_left: glide })
  @runs.size - 1
}

internal fn Scrolling.end(edit self) { @runs.clear() }

internal fn Scrolling.note_input(edit self) { @has_new_input = true }

internal fn Scrolling.note_jump(edit self) { @has_new_input = false }

// Notes that the trail has a new last spot, and now has `trail_size` in all. With `is_drift`, a
// caret or a focus left that spot with no new key.
internal fn Scrolling.note_added(edit self, spot: Place, is_drift: Bool, trail_size: Size) {
  claim has_same_jumps(@runs, old @runs)

  for edit run in @runs {
    is_own_view = spot.viewport is none and spot.view == run.from.view
    run.stage = match run.stage {
      :short(0) if is_own_view and (is_drift or run.unseen_left > 0s) => :short_with_partway_spot
      :short(newer) => :short(min(newer + 1, trail_size))
      :short_with_partway_spot => :short(min(2, trail_size))
      :jump => :jump
    }
  }
}

// Notes that the trail's last spot has been dropped.
internal fn Scrolling.note_dropped(edit self) {
  claim has_same_jumps(@runs, old @runs)

  for edit run in @runs {
    run.stage = match run.stage {
      :short(newer) => :short(max(newer - 1, 0))
      :short_with_partway_spot => :short(0)
      :jump => :jump
    }
  }
}

// There are as many runs as before, and those that were a jump haven't changed.
internal spec fn has_same_jumps(runs: [Run], before: [Run]) -> Bool {
  runs.size == before.size and every at, run in before {
    if run.stage == :jump { runs[at] == run }
  }
}
