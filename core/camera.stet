// The view, what it's following, and where it's going. This is the only module that moves it.
//
// A call that may note a place takes `at`, the id of the dialog that the person is at, if any.

import ./framing { Gaze, Item, frame, frame_gaze, leaves_room, moved_to, shows }
import ./geometry { Pixels, Point, Rect, Screen }
import ./glide { Glide, Interval }
import ./jumps { Jumps }
import ./options { Options }
import ./pane { Distance, Pane, Viewport }
import ./place { Place }
import ./trail { Bookmark }

// The magnification in percent. At 400, the view is a sixteenth of the screen.
pub type Zoom = Pixels where it >= 100

// A dialog is known by its id, since two of them often open in the very same place.
pub type Subject =
  | nothing
  | pointer(Point)
  | caret(Item)
  | focus(Item)
  | dialog(Int, Item)
  | text(Gaze, Pane?)
  // Reading waits on the line with this number, until the pane scrolls.
  | awaited_line(Size, Pane)

// A Subject without its place.
pub type Following = nothing | pointer | caret | focus | dialog | text

pub table Subject.kind(self) -> Following {
  :nothing            => :nothing
  :pointer(_)         => :pointer
  :caret(_)           => :caret
  :focus(_)           => :focus
  :dialog(_, _)       => :dialog
  :text(_, _)         => :text
  :awaited_line(_, _) => :text
}

// What a view owes its subject, once it has settled.
pub spec fn is_framed(subject: Subject, view: Rect, screen: Rect, options: Options) -> Bool {
  match subject {
    :nothing | :awaited_line(_, _) => true
    :pointer(point) => if screen.contains(point.pixel()) { view.contains(point.pixel()) }
    :caret(caret) => if screen.contains(caret.rect) {
      shows(view, caret) and leaves_room(view, caret, options.room_ahead, screen)
    }
    :focus(item) | :dialog(_, item) => if screen.contains(item.rect) { shows(view, item) }
    :text(gaze, _) => if screen.contains(gaze.line.rect) {
      shows(view, gaze.slice()) and shows(view, gaze.just_read(view))
    }
  }
}

// The view and the zoom from which the person began zooming out, and the view that they've reached.
data ZoomingOut { from: Place, zoom: Zoom, reached: Rect }

// This lasts until they're as close again as they were before it, or turn to something else.
data Overview {
  before: Place,
  zoom: Zoom,
  // The last view on the way out, which is the same place, even if it had to shift to fit the
  // subject.
  last_step: Rect,
  // The spot to note in its place. That's the one before it, until a dialog returns to another.
  stand_in: Place,
  // The last step in landed elsewhere, which the next step may put right.
  has_left_spot: Bool = false,
}

pub type Camera {
  pub readonly screen: Screen,
  pub readonly options: Options,
  pub readonly subject: Subject,
  zoom: Zoom,
  glide: Glide,
  jumps: Jumps,
  // The destination before any changes of zoom, so that zooming out and in again comes back to it.
  aim: Rect,
  // A step back out, on the way in from an overview, has both of these.
  zooming_out: ZoomingOut? = none,
  overview: Overview? = none,
} where glide.to.width > 0 and glide.to.height > 0 and screen.contains(glide.to)
  claim @screen.contains(Rect { ..@glide.to, x: @glide.from.x, y: @glide.from.y })
  claim is_framed(@subject, @glide.to, @screen, @options)

  // What stands in for an overview is never one itself.
  claim if @zooming_out is some(out) { out.from.view != @screen }
  claim if @overview is some(overview) {
    overview.stand_in.view != @screen and overview.before.view != @screen
  }

  // Following the same caret again doesn't move the view.
  claim if @subject is :caret(caret) {
    frame(caret, :ahead(@options.room_ahead), @options.margin, @glide.to, @screen) == @glide.to
  }

pub fn Camera.new(screen: Screen, zoom: Zoom, options: Options) -> Camera {
  view = centered(zoomed(screen, zoom), screen, screen)
  Camera {
    screen,
    options,
    subject: :nothing,
    zoom,
    glide: Glide.at_rest(view),
    jumps: Jumps(),
    aim: view,
  }
}

pub fn Camera.view(self) -> Rect {
  claim @screen.contains(result) and result.width > 0 and result.height > 0

  @glide.view()
}

pub fn Camera.destination(self) -> Rect { @glide.to }

// Where the person is most likely looking.
pub fn Camera.place_of_interest(self) -> Rect {
  match @subject {
    :nothing | :awaited_line(_, _) => @destination()
    :pointer(point) => point.pixel()
    :caret(caret) if caret.rect.is_proper() => caret.rect.middle()
    :caret(item) | :focus(item) | :dialog(_, item) => item.rect
    :text(gaze, _) => gaze.slice().rect
  }
}

pub fn Camera.is_settled(self) -> Bool { @glide.is_over() }

pub spec fn Camera.is_zooming(self) -> Bool { @zooming_out is not none or @overview is not none }

// The view from which the person went straight to the overview that they're in.
pub spec fn Camera.before_overview(self) -> Place? {
  overview = try @overview
  is_direct = overview.last_step == overview.before.view and not overview.has_left_spot
  if @destination() == @screen and is_direct { overview.before } else { none }
}

pub spec fn Camera.settles_within(self, time: Duration) -> Bool { @glide.left <= time }

pub spec fn Camera.is_in_jump(self) -> Bool { @jumps.is_under_way() }

pub spec fn Camera.jump_left(self) -> Duration { @jumps.time_left }

pub spec fn Camera.is_drifting(self) -> Bool { @jumps.is_drifting() }
pub spec fn Camera.has_scrolled_far(self) -> Bool { @jumps.scrolling.has_jump() }
pub spec fn Camera.is_scrolling(self) -> Bool { @jumps.scrolling.is_under_way() }
pub spec fn Camera.newest_place(self) -> Place? { @jumps.trail.spots.last() }

pub spec fn Camera.is_scrolling_from(self, place: Place, time: Duration) -> Bool {
  @jumps.is_scrolling_from(place, time)
}

// Where the jump that's under way began, if that has left a spot that's in reach.
pub spec fn Camera.jump_origin(self) -> Rect? {
  claim if result is some(spot) and spot != @destination() { @previous_spot() == spot }

  place = try @jumps.origin()
  if @jumps.held_spot is none and place.is_in_reach() { @at_this_zoom(place.spot()) } else { none }
}

pub fn Camera.advance(edit self, elapsed: Interval) {
  @glide.advance(elapsed)
  @jumps.advance(elapsed)
}

// Call this for each key and each press, before what it causes.
pub fn Camera.note_input(edit self) { @jumps.note_input() }

// Returns the spot that the view leaves to follow a subject, if it has left already. One key may
// send it to a page and then to the caret in it, and the result shouldn't depend on that detour.
fn Camera.origin_for(self, subject: Subject) -> Place? {
  if subject.kind() == @subject.kind() { return none }
  spot = try @jumps.origin()
  Place { ..spot, view: @at_this_zoom(spot.view) }
}

// Glides to show a subject. With `is_onward`, that's from the destination, even during a jump.
pub fn Camera.follow(edit self, subject: Subject, at: Int?, is_onward: Bool = false) {
  spec left = (old self).destination()
  spec may_drift = subject is :caret(_) | :focus(_) and (old self).is_drifting()

  claim if not (old self).is_in_jump()
      and not may_drift
      and @destination() != left
      and (old self).is_jump(subject, @destination()) {
    @previous_spot() == left
  }

  claim if (old self).is_in_jump() or not (old self).is_jump(subject, @destination()) {
    @is_in_jump() == (old self).is_in_jump()
      and if (old @jumps).held_spot is none { @jump_origin() == (old self).jump_origin() }
  } else if left != @screen and not may_drift {
    @jump_origin() == left
  }

  to = @framed(subject, if is_onward { @destination() } else { @base_for(subject) })
  is_jump = @is_jump(subject, to)
  place = @place(at)
  if is_jump and place.view != @screen and subject is :caret(_) | :focus(_) {
    is_slight = subject.kind() == @subject.kind() and not is_far(to, @destination())
    @jumps.jump_to_keyboard_from(place, is_slight, @options)
  } else if is_jump {
    @jump_from(place)
  }

  @review_zooming(to, is_jump)
  self = Camera { ..self, subject, glide: @glide_to(to), aim: @aim_for(to) }
}

// A magnifier that began with an overview has no place before it.
fn Camera.jump_from(edit self, place: Place) {
  if place.view != @screen { @jumps.jump_from(place, @options) }
}

// The place to note for where the view is, or is heading.
fn Camera.place(self, at: Int?) -> Place { @place_for(Place { view: @destination(), dialog: at }) }

// Where going back to that place would lead.
pub spec fn Camera.spot(self) -> Rect {
  claim @at_this_zoom(result) == @destination()
    and if result == @screen { @destination() == @screen }

  @place(none).spot()
}

// Where a return to work that was done now would lead.
pub spec fn Camera.work_spot(self) -> Rect {
  claim @at_this_zoom(result) == @destination()
    and if result == @screen { @destination() == @screen }

  if @zoom_before_overview() is some(zoom) { @view_at(zoom) } else { @spot() }
}

// Where a return to a spot would take the view.
pub spec fn Camera.view_of(self, spot: Rect) -> Rect {
  if spot == @screen { @destination() } else { @at_this_zoom(spot) }
}

// Returns the place to note for what was seen. An overview is never one, and nor is a step in from
// it that's still on the place before.
fn Camera.place_for(self, seen: Place) -> Place {
  overview = @overview else return seen
  stand_in = overview.stand_in
  is_on_it = @at_this_zoom(stand_in.view) == seen.view and stand_in.moved == seen.moved
  if seen.view == @screen or is_on_it { stand_in } else { seen }
}

// Ends any run of zooms that doesn't go on when a subject is followed to this view.
fn Camera.review_zooming(edit self, to: Rect, is_jump: Bool) {
  if @zooming_out is some(out) and @at_this_zoom(out.from.view) != to { @zooming_out = none }
  if to != @screen and (to != @destination() or is_jump) { @overview = none }
}

// Returns the view from which to move as little as possible. For a subject that's out of sight,
// that's one in which it will be easy to find.
fn Camera.base_for(self, subject: Subject) -> Rect {
  origin = @origin_for(subject)?.view else @destination()
  match subject {
    :pointer(point) if not origin.contains(point.pixel()) =>
      centered(origin, point.pixel(), @screen)
    :caret(caret) if @subject is not :caret(_) and not origin.contains(caret.rect) => {
      // Back from a look around, the person expects their text where they left it.
      familiar = @jumps.trail.spots.last_where(
        spot => spot.moved_view() is some(view) and view.contains(caret.rect)
      )

      @at_this_zoom(familiar?.moved_view() else origin)
    }
    else => origin
  }
}

// Says whether a move could lose the person's place. A change of subject counts even if the view
// stays put, since the pointer may go on to push it far away, a little at a time.
fn Camera.is_jump(self, subject: Subject, to: Rect) -> Bool {
  here = @destination()
  if subject.kind() != @subject.kind() { return true }

  // The glide that ends the wait leaves no spot, so this has to.
  if subject is :awaited_line(_, _) { return subject != @subject }
  if subject is :caret(_) { is_far(to, here) } else { to != here }
}

fn is_far(to: Rect, here: Rect) -> Bool {
  (to.x - here.x).abs() > here.width / 4 or (to.y - here.y).abs() > here.height / 4
}

pub fn Camera.previous_spot(self) -> Rect? { @at_this_zoom(try @previous_place()?.spot()) }

// One that's out of reach is elsewhere, even if it stood where the view is. No other is during an
// overview, so looking further back then would pass over the newer spots, and lose them.
pub fn Camera.previous_place(self) -> Place? {
  if @destination() == @screen and @jumps.trail.spots.last()?.is_in_reach() == true { return none }
  @jumps.trail.spots.last_where(
    place => not place.is_in_reach() or @at_this_zoom(place.spot()) != @destination()
  )
}

// Returns the place that it went back to, if there was one.
pub fn Camera.go_back(edit self) -> Place? {
  place = try @previous_place()
  @jumps.rewind_to(place, @options)
  @glide_back(place)
  place
}

// Moves the places that belong to a pane. A scroll that's expected is never part of a jump.
pub fn Camera.scroll(
  edit self,
  viewport: Viewport,
  distance: Distance,
  at: Int?,
  is_expected: Bool,
) {
  (here, view) = (@place(at), @destination())
  @move_places(viewport, distance)
  if is_expected or here.view == @screen or not here.moves_with(viewport) { return }
  is_jump = @jumps.count_scroll(here.after(viewport, distance), distance, view, @options)
  if not is_jump { return }

  // This ends any zooming in, so no later step will leave a spot for the place before it.
  if @overview is some(overview) and view != @screen {
    @jumps.add_spot_behind(overview.before, 1, @options)
  }

  @review_zooming(view, is_jump)
}

fn Camera.move_places(edit self, viewport: Viewport, distance: Distance) {
  @jumps.scroll(viewport, distance)
  if @zooming_out is some(out) {
    from = out.from.after(viewport, distance)
    @zooming_out = if from.moved.is_far(@destination()) { none } else { ZoomingOut { ..out, from } }
  }

  if @overview is some(overview) {
    @overview = Overview {
      ..overview,
      before: overview.before.after(viewport, distance),
      stand_in: overview.stand_in.after(viewport, distance),
    }
  }
}

// Marks the spot that the view is at, or heading for.
fn Camera.bookmark(self, at: Int?) -> Bookmark { @jumps.trail.bookmark(@place(at), @destination()) }

// Marks the spot where the person is working. In an overview, that's where zooming straight back
// would land, with the way back from there.
pub fn Camera.bookmark_work(self, at: Int?) -> Bookmark {
  claim result.spot.spot() == @work_spot()

  zoom = @zoom_before_overview() else return @bookmark(at)
  var closer = copy self
  closer.set_zoom(zoom, at)
  closer.jumps.trail.bookmark(Place { view: closer.destination(), dialog: at }, @destination())
}

// This is none once the person has begun zooming in.
fn Camera.zoom_before_overview(self) -> Zoom? {
  if @destination() == @screen { @overview?.zoom } else { none }
}

// Marks the spot that the view is about to leave for a subject.
pub fn Camera.bookmark_before(self, subject: Subject, at: Int?) -> Bookmark {
  origin = @origin_for(subject) else return @bookmark(at)
  @jumps.trail.bookmark(@place_for(origin), origin.view)
}

// The view stays where it is if the bookmark is of an overview with no place before it. A place
// that's out of reach is left for going back to find, since scrolling to it now might undo a
// search.
pub fn Camera.return_to(edit self, bookmark: Bookmark) {
  @jumps.restore(bookmark)
  place = bookmark.spot
  @glide_back(if place.spot() == @screen { @place(none) } else { place })
  if not place.is_in_reach() { @jump_from(place) }
}

fn Camera.glide_back(edit self, place: Place) {
  @zooming_out = none
  @overview = if @overview is some(overview) and @destination() == @screen {
    Overview { ..overview, stand_in: @place_for(place) }
  } else {
    none
  }

  spot = place.spot()
  self = Camera { ..self, subject: :nothing, glide: @glide_to(@at_this_zoom(spot)), aim: spot }
}

fn Camera.at_this_zoom(self, spot: Rect) -> Rect { centered(@destination(), spot, @screen) }

// Glides to a pointer that has just taken over, and keeps up with it after that.
pub fn Camera.follow_pointer(edit self, point: Point, at: Int?) {
  if @subject is :pointer(_) { @track(:pointer(point)) } else { @follow(:pointer(point), at) }
}

// A press out of sight, such as a tap, is a jump. No push could have led there.
pub fn Camera.follow_press(edit self, point: Point, at: Int?) {
  is_out_of_sight = @screen.contains(point.pixel()) and not @destination().contains(point.pixel())
  if is_out_of_sight { @follow(:pointer(point), at) } else { @follow_pointer(point, at) }
}

// Glides on to where the person expects to go next, which isn't worth a way back.
pub fn Camera.carry_on(edit self, subject: Subject) {
  to = @framed(subject, @destination())
  self = Camera { ..self, subject, glide: @glide_to(to), aim: @aim_for(to) }
}

// Keeps up with a subject that moves continuously, which a glide would lag behind. A glide that's
// under way bends toward it, and ends on time.
pub fn Camera.track(edit self, subject: Subject) {
  to = @framed(subject, @destination())
  self = Camera { ..self, subject, glide: Glide { ..@glide, to }, aim: @aim_for(to) }
}

pub fn Camera.set_zoom(edit self, zoom: Zoom, at: Int?) {
  spec here = (old self).destination()

  claim if zoom == 100 and here != @screen and not (old self).is_zooming() {
    @before_overview() == Place { view: here, dialog: at }
  }

  claim if (old self).before_overview() is some(place)
      and is_view_like(place.view, @destination(), @screen) {
    (place.is_in_reach() and @destination() == @at_this_zoom(place.spot()))
      or @previous_place() == place
  }

  left = @destination()
  began = if @zooming_out?.reached == left { @zooming_out } else { none }
  (from, from_zoom) = (began?.from else @place(at), began?.zoom else @zoom)
  view = @view_at(zoom)
  @glide = Glide.at_rest(view)
  @zoom = zoom

  is_in = is_closer(view, left)
  if not is_in and not is_closer(left, view) { return }
  is_on_way_out = if is_in {
    began is not none and is_closer(from.view, view) and @at_this_zoom(from.view) == view
  } else {
    view != @screen and from != @overview?.before
  }

  @zooming_out = if is_on_way_out {
    ZoomingOut { from, zoom: from_zoom, reached: view }
  } else {
    none
  }

  if @overview is some(overview) and (is_in or from == overview.before) {
    @land(overview)
  } else if view == @screen {
    if @overview is some(first) and not @jumps.trail.ends_at(first.before) {
      @jumps.add_spot(first.before, @options)
    }

    @overview = Overview { before: from, zoom: from_zoom, last_step: left, stand_in: from }
  }
}

fn Camera.view_at(self, zoom: Zoom) -> Rect {
  @framed(@subject, centered(zoomed(@screen, zoom), @aim, @screen))
}

// However many steps it takes to zoom in from an overview, they're one jump if the last lands
// elsewhere, and otherwise none.
fn Camera.land(edit self, overview: Overview) {
  require overview.stand_in.view != @screen, overview.before.view != @screen

  if overview.has_left_spot { @jumps.undo() }
  view = @destination()
  is_same_view = view == @at_this_zoom(overview.before.view) or view == overview.last_step
  is_elsewhere = view != @screen and (overview.before.has_moved() or not is_same_view)
  has_left_spot = is_elsewhere and not @jumps.trail.ends_at(overview.before)
  if is_elsewhere {
    @jumps.end()
    @jumps.jump_from(overview.before, @options)
  }

  is_partway = is_closer(overview.before.view, view)
  @overview = if is_partway { Overview { ..overview, has_left_spot } } else { none }
}

spec fn is_view_like(spot: Rect, view: Rect, screen: Rect) -> Bool {
  screen.contains(spot) and spot.width == view.width and spot.height == view.height
}

fn is_closer(view: Rect, other: Rect) -> Bool {
  view.width < other.width or view.height < other.height
}

// Keeps the aim for just as long as it leads to the view, as it always does in an overview.
fn Camera.aim_for(self, view: Rect) -> Rect {
  if @at_this_zoom(@aim) == view { @aim } else { view }
}

pub fn Camera.set_options(edit self, options: Options) {
  subject = @subject
  self = Camera { ..self, options, subject: :nothing }
  @carry_on(subject)
}

// Stops following. A glide that's under way still ends where it was going.
pub fn Camera.let_go(edit self) {
  @subject = :nothing
  @aim = @aim_for(@destination())
}

fn Camera.glide_to(self, to: Rect) -> Glide {
  if to == @glide.to { return @glide }
  from = @view()
  if to == from { return Glide.at_rest(to) }
  Glide { from, to, length: @options.glide_time, left: @options.glide_time }
}

// Returns the view nearest to `base` that shows the subject.
fn Camera.framed(self, subject: Subject, base: Rect) -> Rect {
  require base.width > 0, base.height > 0, @screen.contains(base)

  margin = @options.margin
  match subject {
    :nothing | :awaited_line(_, _) => base
    :pointer(point) => frame(Item { rect: point.pixel() }, :around, margin, base, @screen)
    :caret(caret) => frame(caret, :ahead(@options.room_ahead), margin, base, @screen)
    :focus(item) | :dialog(_, item) => frame(item, :around, margin, base, @screen)
    :text(gaze, _) => frame_gaze(gaze, margin, base, @screen)
  }
}

// Returns a view of the right size, in the screen's corner. Rounding up leaves at least one pixel.
fn zoomed(screen: Screen, zoom: Zoom) -> Rect {
  claim 0 < result.width <= screen.width and 0 < result.height <= screen.height

  width = (screen.width * 100).ceil_div(zoom)
  height = (screen.height * 100).ceil_div(zoom)
  Rect { ..screen, width, height }
}

fn centered(view: Rect, on: Rect, screen: Screen) -> Rect {
  require 0 < view.width <= screen.width, 0 < view.height <= screen.height

  x = on.x + (on.width - view.width) / 2
  y = on.y + (on.height - view.height) / 2
  moved_to(x, y, view, screen)
}
