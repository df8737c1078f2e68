// Keeps the person's place through an overview, which is a view of the whole screen.
//
// They may zoom out in several steps, look around, and zoom in again in several more. The place
// that they'll want back is the one where they began zooming out, and all of the zooming is at most
// one jump from there. So two things are remembered.
//
// The *way out* begins with a step out. It ends at the whole screen, or when the person leaves the
// place where it began: by a step in, by following something, by a far scroll or by going back.
//
// The *overview* begins when a step out reaches the whole screen, and lasts through the steps in.
// Only these end it:
// - A step in that's as close as they were before it (`land`).
// - A second overview, from another place (`step_out`).
// - Once they've begun zooming in, following something elsewhere (`follow`), scrolls that are a
//   jump (`jump_by_scrolling`), and going back or returning from a dialog (`return_to`).

import ./framing { centered }
import ./geometry { Pixels, Rect, Screen }
import ./jumps { Jumps }
import ./options { Options }
import ./pane { Distance, Viewport }
import ./place { Place }

// The magnification in percent. At 400, the view is a sixteenth of the screen.
pub type Zoom = Pixels where it >= 100

// The view and the zoom from which the person began zooming out, and the view that they've reached.
data WayOut { from: Place, zoom: Zoom, reached: Rect }

data Overview {
  // Where the way out began, and at which zoom.
  before: Place,
  zoom: Zoom,
  // The last view on the way out, which is the same place, even if it had to shift to fit the
  // subject.
  last_step: Rect,
  // The spot to note in its place. That's the one before it, until a dialog returns to another.
  stand_in: Place,
  // The last step in landed elsewhere, which the next step may put right.
  has_left_spot: Bool = false,
}

// A view, and the screen that it's a part of.
internal data View { rect: Rect, screen: Screen }
  where 0 < rect.width <= screen.width and 0 < rect.height <= screen.height

fn View.is_overview(self) -> Bool { @rect == @screen }

// Returns where a place stood, at this view's zoom.
fn View.moved_onto(self, place: Place) -> Rect { centered(@rect, place.view, @screen) }

fn View.is_on(self, place: Place) -> Bool { @moved_onto(place) == @rect }

fn is_closer(view: Rect, other: Rect) -> Bool {
  view.width < other.width or view.height < other.height
}

// Someone who has moved away on the way in from an overview, and steps back out, has both.
internal type Zooming { way_out: WayOut? = none, overview: Overview? = none }

internal fn Zooming.new() -> Zooming { Zooming {} }

// Notes a change of zoom, which has taken the view from `left`, at `zoom`, to `view`.
internal fn Zooming.step(
  edit self,
  left: View,
  zoom: Zoom,
  view: View,
  at: Int?,
  edit jumps: Jumps,
  options: Options,
) {
  is_in = is_closer(view.rect, left.rect)
  if not is_in and not is_closer(left.rect, view.rect) { return }

  // A push of the pointer since the last step has left the way out too.
  if @way_out?.reached != left.rect { @way_out = none }
  if is_in { return @step_in(view, edit jumps, options) }
  out = @way_out else WayOut { from: @place(left, at), zoom, reached: left.rect }
  @step_out(out, view, edit jumps, options)
}

fn Zooming.step_in(edit self, view: View, edit jumps: Jumps, options: Options) {
  // Someone who went a step too far out is still on the way, if they stay on the same place and
  // short of the zoom where they began.
  if edit @way_out is some(out) and view.is_on(out.from) and is_closer(out.from.view, view.rect) {
    out.reached = view.rect
  } else {
    @way_out = none
  }

  @land(view, edit jumps, options)
}

fn Zooming.step_out(edit self, out: WayOut, view: View, edit jumps: Jumps, options: Options) {
  @way_out = none
  if out.from == @overview?.before {
    // They're still on the place before an overview, so this only undoes a step in from that.
    @land(view, edit jumps, options)
  } else if not view.is_overview() {
    @way_out = WayOut { ..out, reached: view.rect }
  } else {
    // No later step will leave a spot for the place before an earlier overview.
    if @overview is some(earlier) and not jumps.trail.ends_at(earlier.before) {
      jumps.add_spot(earlier.before, options)
    }

    @overview = Overview {
      before: out.from,
      zoom: out.zoom,
      last_step: out.reached,
      stand_in: out.from,
    }
  }
}

// However many steps it takes to zoom in from an overview, they're one jump if the last lands
// elsewhere, and otherwise none. So each undoes the jump that the one before it made.
fn Zooming.land(edit self, view: View, edit jumps: Jumps, options: Options) {
  edit overview = @overview else return
  if overview.has_left_spot { jumps.undo() }
  is_same_view = view.is_on(overview.before) or view.rect == overview.last_step
  is_elsewhere = not view.is_overview() and (overview.before.has_moved() or not is_same_view)
  overview.has_left_spot = is_elsewhere and not jumps.trail.ends_at(overview.before)
  if is_elsewhere {
    jumps.end()
    jumps.jump_from(overview.before, options)
  }

  is_partway = is_closer(overview.before.view, view.rect)
  if not is_partway { @overview = none }
}

// Notes that the view is following a subject from `left` to `view`. A followed pointer's pushes and
// reading's own moves don't come here, so they may go on between the steps.
internal fn Zooming.follow(edit self, left: Rect, view: View, is_jump: Bool) {
  if @way_out is some(out) and not view.is_on(out.from) { @way_out = none }
  if not view.is_overview() and (view.rect != left or is_jump) { @overview = none }
}

// Notes that scrolls under the view have made a jump, which is like following something elsewhere.
internal fn Zooming.jump_by_scrolling(edit self, view: View, edit jumps: Jumps, options: Options) {
  // No later step will leave a spot for the place before the overview. It was left before the text
  // that the scrolls took away, which is the one newer spot.
  if @overview is some(overview) and not view.is_overview() {
    jumps.add_spot_behind(overview.before, newer: 1, options: options)
  }

  @follow(view.rect, view, is_jump: true)
}

// Notes that the person is going back or returning to a place. A view of the whole screen stays as
// it is, so that place then stands in for it.
internal fn Zooming.return_to(edit self, place: Place, view: View) {
  @way_out = none
  @overview = if @overview is some(overview) and view.is_overview() {
    Overview { ..overview, stand_in: @place_for(place, view) }
  } else {
    none
  }
}

// Moves the places that belong to a pane.
internal fn Zooming.scroll(edit self, viewport: Viewport, distance: Distance, view: View) {
  if @way_out is some(out) {
    from = out.from.after(viewport, distance)
    @way_out = if from.moved.is_far(view.rect) { none } else { WayOut { ..out, from } }
  }

  if @overview is some(overview) {
    @overview = Overview {
      ..overview,
      before: overview.before.after(viewport, distance),
      stand_in: overview.stand_in.after(viewport, distance),
    }
  }
}

// Returns the place to note for a view, for someone who's at the dialog `at`.
internal fn Zooming.place(self, view: View, at: Int?) -> Place {
  @place_for(Place { view: view.rect, dialog: at }, view)
}

// Returns the place to note for what was seen, at the zoom of `view`. An overview is never one, and
// nor is a step in from it that's still on the place before.
internal fn Zooming.place_for(self, seen: Place, view: View) -> Place {
  stand_in = @overview?.stand_in else return seen
  is_on_it = view.moved_onto(stand_in) == seen.view and stand_in.moved == seen.moved
  if seen.view == view.screen or is_on_it { stand_in } else { seen }
}

// This is none once the person has begun zooming in.
internal fn Zooming.zoom_before_overview(self, view: View) -> Zoom? {
  if view.is_overview() { @overview?.zoom } else { none }
}

// Terms for claims.

internal spec fn Zooming.is_under_way(self) -> Bool {
  @way_out is not none or @overview is not none
}

// The place from which the person went straight to the overview that they're in.
internal spec fn Zooming.before_overview(self, view: View) -> Place? {
  overview = try @overview
  is_direct = overview.last_step == overview.before.view and not overview.has_left_spot
  if view.is_overview() and is_direct { overview.before } else { none }
}

// What stands in for an overview is never one itself.
internal spec fn Zooming.has_only_parts_of(self, screen: Rect) -> Bool {
  (if @way_out is some(out) { out.from.view != screen })
    and if @overview is some(overview) {
      overview.stand_in.view != screen and overview.before.view != screen
    }
}
