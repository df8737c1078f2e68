// The view, what it's following, and where it's going. This is the only module that moves it.
//
// A call that may note a place takes `at`, the id of the dialog that the person is at, if any.

import ./framing { Gaze, Item, centered, frame, frame_gaze, leaves_room, shows }
import ./geometry { Point, Rect, Screen }
import ./glide { Glide, Interval }
import ./jumps { Jumps }
import ./options { Options }
import ./pane { Distance, Pane, Shift, Viewport }
import ./place { Place }
import ./trail { Bookmark }
import ./zooming { View, Zoom, Zooming }

// A dialog is known by its id, since two of them often open in the very same place.
pub type Subject =
  | nothing
  | pointer(Point)
  | caret(Item)
  | focus(Item)
  | dialog(Int, Item)
  | text(Gaze, Pane?)
  // Reading waits on the line with this number, until the pane scrolls.
  | awaited_line(Size, Pane)

// A Subject without its place.
pub type Following = nothing | pointer | caret | focus | dialog | text

pub table Subject.kind(self) -> Following {
  :nothing            => :nothing
  :pointer(_)         => :pointer
  :caret(_)           => :caret
  :focus(_)           => :focus
  :dialog(_, _)       => :dialog
  :text(_, _)         => :text
  :awaited_line(_, _) => :text
}

// What a view owes its subject, once it has settled.
pub spec fn is_framed(subject: Subject, view: Rect, screen: Rect, options: Options) -> Bool {
  match subject {
    :nothing | :awaited_line(_, _) => true
    :pointer(point) => if screen.contains(point.pixel()) { view.contains(point.pixel()) }
    :caret(caret) => if screen.contains(caret.rect) {
      shows(view, caret) and leaves_room(view, caret, options.room_ahead, screen)
    }
    :focus(item) | :dialog(_, item) => if screen.contains(item.rect) { shows(view, item) }
    :text(gaze, _) => if screen.contains(gaze.line.rect) {
      shows(view, gaze.slice()) and shows(view, gaze.just_read(view))
    }
  }
}

pub type Camera {
  pub readonly screen: Screen,
  pub readonly options: Options,
  pub readonly subject: Subject,
  zoom: Zoom,
  glide: Glide,
  jumps: Jumps,
  // The destination before any changes of zoom, so that zooming out and in again comes back to it.
  aim: Rect,
  zooming: Zooming,
  // The pointer is to be brought to the destination. It's kept here since any move ends that.
  pub readonly wants_pointer: Bool = false,
} where glide.to.width > 0 and glide.to.height > 0 and screen.contains(glide.to)
  claim @screen.contains(Rect { ..@glide.to, x: @glide.from.x, y: @glide.from.y })
  claim is_framed(@subject, @glide.to, @screen, @options)
  claim @zooming.has_only_parts_of(@screen)
  claim if @wants_pointer {
    @options.bring_pointer and @subject is :nothing | :dialog(_, _)
  }

  // Following the same caret again doesn't move the view.
  claim if @subject is :caret(caret) {
    frame(caret, :ahead(@options.room_ahead), @options.margin, @glide.to, @screen) == @glide.to
  }

pub fn Camera.new(screen: Screen, zoom: Zoom, options: Options) -> Camera {
  view = centered(zoomed(screen, zoom), screen, screen)
  Camera {
    screen,
    options,
    subject: :nothing,
    zoom,
    glide: Glide.at_rest(view),
    jumps: Jumps(),
    aim: view,
    zooming: Zooming(),
  }
}

pub fn Camera.view(self) -> Rect {
  claim @screen.contains(result) and result.width > 0 and result.height > 0

  @glide.view()
}

pub fn Camera.destination(self) -> Rect { @glide.to }

// The destination, in the form that Zooming takes.
fn Camera.settled_view(self) -> View { View { rect: @destination(), screen: @screen } }

// Where the person is most likely looking.
pub fn Camera.place_of_interest(self) -> Rect {
  match @subject {
    :nothing | :awaited_line(_, _) => @destination()
    :pointer(point) => point.pixel()
    :caret(caret) if caret.rect.is_proper() => caret.rect.middle()
    :caret(item) | :focus(item) | :dialog(_, item) => item.rect
    :text(gaze, _) => gaze.slice().rect
  }
}

pub fn Camera.is_settled(self) -> Bool { @glide.is_over() }

pub fn Camera.advance(edit self, elapsed: Interval) {
  @glide.advance(elapsed)
  @jumps.advance(elapsed)
}

// Call this for each key and each press, before what it causes.
pub fn Camera.note_input(edit self) {
  @jumps.note_input()
  @wants_pointer = false
}

// Returns the spot that the view leaves to follow a subject, if it has left already. One key may
// send it to a page and then to the caret in it, and the result shouldn't depend on that detour.
fn Camera.origin_for(self, subject: Subject) -> Place? {
  if subject.kind() == @subject.kind() { return none }
  spot = try @jumps.origin()
  Place { ..spot, view: @at_this_zoom(spot.view) }
}

// Glides to show a subject. With `is_onward`, that's from the destination, even during a jump.
internal fn Camera.follow(edit self, subject: Subject, at: Int?, is_onward: Bool = false) {
  spec left = (old self).destination()

  claim if not (old self).is_in_jump()
      and not (old self).may_drift(subject, @destination())
      and @destination() != left
      and (old self).is_jump(subject, @destination()) {
    @previous_spot() == left
  }

  claim if (old self).is_in_jump() or not (old self).is_jump(subject, @destination()) {
    @is_in_jump() == (old self).is_in_jump()
      and if (old @jumps).held_spot is none { @jump_origin() == (old self).jump_origin() }
  } else if left != @screen and not (old self).may_drift(subject, @destination()) {
    @jump_origin() == left
  }

  to = @framed(subject, if is_onward { @destination() } else { @base_for(subject) })
  is_jump = @is_jump(subject, to)
  place = @place(at)
  if is_jump and place.view != @screen and subject is :caret(_) | :focus(_) {
    is_slight = subject.kind() == @subject.kind() and not @is_far(to)
    @jumps.jump_to_keyboard_from(place, is_slight, @options)
  } else if is_jump {
    @jump_from(place)
  }

  @zooming.follow(@destination(), View { rect: to, screen: @screen }, is_jump)
  @head_for(subject, to, :glide)
}

// A magnifier that began with an overview has no place before it.
fn Camera.jump_from(edit self, place: Place) {
  if place.view != @screen { @jumps.jump_from(place, @options) }
}

// The place to note for where the view is, or is heading.
fn Camera.place(self, at: Int?) -> Place { @zooming.place(@settled_view(), at) }

// Returns the view from which to move as little as possible. For a subject that's out of sight,
// that's one in which it will be easy to find.
fn Camera.base_for(self, subject: Subject) -> Rect {
  origin = @origin_for(subject)?.view else @destination()
  match subject {
    :pointer(point) if not origin.contains(point.pixel()) =>
      centered(origin, point.pixel(), @screen)
    :caret(caret) if @subject is not :caret(_) and not origin.contains(caret.rect) => {
      // Back from a look around, the person expects their text where they left it.
      familiar = @jumps.trail.spots.last_where(
        spot => spot.moved_view() is some(view) and view.contains(caret.rect)
      )

      @at_this_zoom(familiar?.moved_view() else origin)
    }
    else => origin
  }
}

// Says whether a move could lose the person's place. A change of subject counts even if the view
// stays put, since the pointer may go on to push it far away, a little at a time.
fn Camera.is_jump(self, subject: Subject, to: Rect) -> Bool {
  if subject.kind() != @subject.kind() { return true }

  // The glide that ends the wait leaves no spot, so this has to.
  if subject is :awaited_line(_, _) { return subject != @subject }
  if subject is :caret(_) { @is_far(to) } else { to != @destination() }
}

fn Camera.is_far(self, to: Rect) -> Bool {
  Shift.between(@destination(), to).is_far(@destination())
}

pub fn Camera.previous_spot(self) -> Rect? { @at_this_zoom(try @previous_place()?.spot()) }

// One that's out of reach is elsewhere, even if it stood where the view is. No other is during an
// overview, so looking further back then would pass over the newer spots, and lose them.
pub fn Camera.previous_place(self) -> Place? {
  if @destination() == @screen and @jumps.trail.spots.last()?.is_in_reach() == true { return none }
  @jumps.trail.spots.last_where(
    place => not place.is_in_reach() or @at_this_zoom(place.spot()) != @destination()
  )
}

// Returns the place that it went back to, if there was one.
pub fn Camera.go_back(edit self) -> Place? {
  place = try @previous_place()
  @jumps.rewind_to(place, @options)
  @glide_back(place)
  @wants_pointer = false
  place
}

// Moves the places that belong to a pane. A scroll that's expected is never part of a jump.
pub fn Camera.scroll(
  edit self,
  viewport: Viewport,
  distance: Distance,
  at: Int?,
  is_expected: Bool,
) {
  (here, view) = (@place(at), @settled_view())
  @jumps.scroll(viewport, distance)
  @zooming.scroll(viewport, distance, view)
  if is_expected or here.view == @screen or not here.moves_with(viewport) { return }
  is_jump = @jumps.count_scroll(here.after(viewport, distance), distance, view.rect, @options)
  if is_jump { @zooming.jump_by_scrolling(view, edit @jumps, @options) }
}

// Marks the spot that the view is at, or heading for.
fn Camera.bookmark(self, at: Int?) -> Bookmark { @jumps.trail.bookmark(@place(at), @destination()) }

// Marks the spot where the person is working. In an overview, that's where zooming straight back
// would land, with the way back from there.
pub fn Camera.bookmark_work(self, at: Int?) -> Bookmark {
  claim result.spot.spot() == @work_spot()

  zoom = @zoom_before_overview() else return @bookmark(at)
  var closer = copy self
  closer.set_zoom(zoom, at)
  closer.jumps.trail.bookmark(Place { view: closer.destination(), dialog: at }, @destination())
}

pub fn Camera.zoom_before_overview(self) -> Zoom? { @zooming.zoom_before_overview(@settled_view()) }

// Marks the spot that the view is about to leave for a subject.
pub fn Camera.bookmark_before(self, subject: Subject, at: Int?) -> Bookmark {
  origin = @origin_for(subject) else return @bookmark(at)
  @jumps.trail.bookmark(@zooming.place_for(origin, @settled_view()), origin.view)
}

// The view stays where it is if the bookmark is of an overview with no place before it. A place
// that's out of reach is left for going back to find, since scrolling to it now might undo a
// search.
pub fn Camera.return_to(edit self, bookmark: Bookmark) {
  @jumps.restore(bookmark)
  place = bookmark.spot
  @glide_back(if place.spot() == @screen { @place(none) } else { place })
  if not place.is_in_reach() { @jump_from(place) }
}

fn Camera.glide_back(edit self, place: Place) {
  @zooming.return_to(place, @settled_view())
  spot = place.spot()
  @head_for(:nothing, @at_this_zoom(spot), :glide)
  @aim = spot
}

fn Camera.at_this_zoom(self, spot: Rect) -> Rect { centered(@destination(), spot, @screen) }

// Glides to a pointer that has just taken over, and keeps up with it after that.
pub fn Camera.follow_pointer(edit self, point: Point, at: Int?) {
  if @subject is :pointer(_) { @track(:pointer(point)) } else { @follow(:pointer(point), at) }
}

// Follows a pointer that has been brought inside the destination, which it only pushes.
pub fn Camera.meet_pointer(edit self, point: Point, at: Int?) {
  @follow(:pointer(point), at, is_onward: true)
}

pub fn Camera.show_dialog(edit self, id: Int, dialog: Item, at: Int?) {
  @follow(:dialog(id, dialog), at)
}

// A press out of sight, such as a tap, is a jump. No push could have led there.
internal fn Camera.follow_press(edit self, point: Point, at: Int?) {
  is_out_of_sight = @screen.contains(point.pixel()) and not @destination().contains(point.pixel())
  if is_out_of_sight { @follow(:pointer(point), at) } else { @follow_pointer(point, at) }
}

// Glides on to where the person expects to go next, which isn't worth a way back.
internal fn Camera.carry_on(edit self, subject: Subject) {
  to = @framed(subject, @destination())
  @head_for(subject, to, :glide)
}

// Keeps up with a subject that moves continuously, which a glide would lag behind. A glide that's
// under way bends toward it, and ends on time.
internal fn Camera.track(edit self, subject: Subject) {
  to = @framed(subject, @destination())
  @head_for(subject, to, :bend)
}

pub fn Camera.set_zoom(edit self, zoom: Zoom, at: Int?) {
  spec here = (old self).destination()

  claim @destination() == (old self).view_at(zoom) and @zoom == zoom
  claim if zoom == 100 and here != @screen and not (old self).is_zooming() {
    @before_overview() == Place { view: here, dialog: at } and @zoom_before_overview() == old @zoom
  }

  claim if (old self).before_overview() is some(place)
      and is_view_like(place.view, @destination(), @screen) {
    (place.is_in_reach() and @destination() == @at_this_zoom(place.spot()))
      or @previous_place() == place
  }

  view = View { rect: @view_at(zoom), screen: @screen }
  @zooming.step(@settled_view(), @zoom, view, at, edit @jumps, @options)
  @head_for(@subject, view.rect, :zoom)
  @zoom = zoom
}

fn Camera.view_at(self, zoom: Zoom) -> Rect {
  @framed(@subject, centered(zoomed(@screen, zoom), @aim, @screen))
}

// Keeps the aim for just as long as it leads to the view, as it always does in an overview.
fn Camera.aim_for(self, view: Rect) -> Rect {
  if @at_this_zoom(@aim) == view { @aim } else { view }
}

pub fn Camera.set_options(edit self, options: Options) {
  subject = @subject
  wants_pointer = @wants_pointer and options.bring_pointer
  self = Camera { ..self, options, subject: :nothing, wants_pointer }
  @carry_on(subject)
}

// Stops following. A glide that's under way still ends where it was going.
pub fn Camera.let_go(edit self) {
  @subject = :nothing
  @aim = @aim_for(@destination())
}

// Stops following, and wants the pointer brought to the destination.
pub fn Camera.want_pointer(edit self) {
  require @options.bring_pointer

  @let_go()
  @wants_pointer = true
}

// How the view gets to a new destination. With `bend`, a glide that's under way ends there on time.
// With `zoom`, it cuts there and keeps its aim.
type Pace = glide | bend | zoom

// Every change of the destination is made here. Any such change leaves the pointer wanted nowhere,
// and so does following anything but a dialog.
inline fn Camera.head_for(edit self, subject: Subject, to: Rect, pace: Pace) {
  proved require @can_settle_on(subject, to)
  proved require pace == :zoom or is_view_like(to, @destination(), @screen)

  if @wants_pointer {
    @wants_pointer = to == @glide.to and subject is :nothing | :dialog(_, _)
  }

  if pace != :zoom { @aim = @aim_for(to) }
  match pace {
    :glide => @glide = @glide_to(to)
    :bend => @glide.to = to
    :zoom => @glide = Glide.at_rest(to)
  }

  @subject = subject
}

fn Camera.glide_to(self, to: Rect) -> Glide {
  if to == @glide.to { return @glide }
  from = @view()
  if to == from { return Glide.at_rest(to) }
  Glide { from, to, length: @options.glide_time, left: @options.glide_time }
}

// Returns the view nearest to `base` that shows the subject.
fn Camera.framed(self, subject: Subject, base: Rect) -> Rect {
  require base.width > 0, base.height > 0, @screen.contains(base)

  margin = @options.margin
  match subject {
    :nothing | :awaited_line(_, _) => base
    :pointer(point) => frame(Item { rect: point.pixel() }, :around, margin, base, @screen)
    :caret(caret) => frame(caret, :ahead(@options.room_ahead), margin, base, @screen)
    :focus(item) | :dialog(_, item) => frame(item, :around, margin, base, @screen)
    :text(gaze, _) => frame_gaze(gaze, margin, base, @screen)
  }
}

// Returns a view of the right size, in the screen's corner. Rounding up leaves at least one pixel.
fn zoomed(screen: Screen, zoom: Zoom) -> Rect {
  claim 0 < result.width <= screen.width and 0 < result.height <= screen.height

  width = (screen.width * 100).ceil_div(zoom)
  height = (screen.height * 100).ceil_div(zoom)
  Rect { ..screen, width, height }
}

// Terms for claims.

// Camera's own claims about its destination would hold of this subject and view.
spec fn Camera.can_settle_on(self, subject: Subject, to: Rect) -> Bool {
  to.width > 0
    and to.height > 0
    and @screen.contains(to)
    and is_framed(subject, to, @screen, @options)
    and if subject is :caret(caret) {
      frame(caret, :ahead(@options.room_ahead), @options.margin, to, @screen) == to
    }
}

pub spec fn Camera.is_zooming(self) -> Bool { @zooming.is_under_way() }
pub spec fn Camera.before_overview(self) -> Place? { @zooming.before_overview(@settled_view()) }

pub spec fn Camera.settles_within(self, time: Duration) -> Bool { @glide.left <= time }

pub spec fn Camera.is_in_jump(self) -> Bool { @jumps.is_under_way() }

pub spec fn Camera.jump_left(self) -> Duration { @jumps.time_left }

pub spec fn Camera.is_drifting(self) -> Bool { @jumps.is_drifting() }
pub spec fn Camera.ignores_slight_moves(self) -> Bool { @jumps.ignores_slight_moves() }
pub spec fn Camera.has_scrolled_far(self) -> Bool { @jumps.scrolling.has_jump() }
pub spec fn Camera.is_scrolling(self) -> Bool { @jumps.scrolling.is_under_way() }
pub spec fn Camera.newest_place(self) -> Place? { @jumps.trail.spots.last() }

// Following a subject to this view might leave no spot, since text is scrolling.
spec fn Camera.may_drift(self, subject: Subject, to: Rect) -> Bool {
  is_slight = subject.kind() == @subject.kind() and not @is_far(to)
  subject is :caret(_) | :focus(_) and (@is_drifting() or (@ignores_slight_moves() and is_slight))
}

pub spec fn Camera.is_scrolling_from(self, place: Place, time: Duration) -> Bool {
  @jumps.is_scrolling_from(place, time)
}

// Where the jump that's under way began, if that has left a spot that's in reach.
pub spec fn Camera.jump_origin(self) -> Rect? {
  claim if result is some(spot) and spot != @destination() { @previous_spot() == spot }

  place = try @jumps.origin()
  if @jumps.held_spot is none and place.is_in_reach() { @at_this_zoom(place.spot()) } else { none }
}

// Where going back to the place that would be noted now would lead.
pub spec fn Camera.spot(self) -> Rect {
  claim @at_this_zoom(result) == @destination()
    and if result == @screen { @destination() == @screen }

  @place(none).spot()
}

// Where a return to work that was done now would lead.
pub spec fn Camera.work_spot(self) -> Rect {
  claim @at_this_zoom(result) == @destination()
    and if result == @screen { @destination() == @screen }

  if @zoom_before_overview() is some(zoom) { @view_at(zoom) } else { @spot() }
}

// Where a return to a spot would take the view.
pub spec fn Camera.view_of(self, spot: Rect) -> Rect {
  if spot == @screen { @destination() } else { @at_this_zoom(spot) }
}

spec fn is_view_like(spot: Rect, view: Rect, screen: Rect) -> Bool {
  screen.contains(spot) and spot.width == view.width and spot.height == view.height
}
