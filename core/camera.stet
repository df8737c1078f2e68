// The view, what it's following, and where it's going. This is the only module that moves it.

import ./framing { Gaze, Item, frame, frame_gaze, leaves_room, moved_to, shows }
import ./geometry { Pixels, Point, Rect, Screen }
import ./glide { Glide, Interval }
import ./options { Options }
import ./trail { Bookmark, Trail }

// The magnification in percent. At 400, the view is a sixteenth of the screen.
pub type Zoom = Pixels where it >= 100

// A dialog is known by its id, since two of them often open in the very same place.
pub type Subject =
  | nothing
  | pointer(Point)
  | caret(Item)
  | focus(Item)
  | dialog(Int, Item)
  | text(Gaze)

// A Subject without its place.
pub type Following = nothing | pointer | caret | focus | dialog | text

pub table Subject.kind(self) -> Following {
  :nothing      => :nothing
  :pointer(_)   => :pointer
  :caret(_)     => :caret
  :focus(_)     => :focus
  :dialog(_, _) => :dialog
  :text(_)      => :text
}

// What a view owes its subject, once it has settled.
pub spec fn is_framed(subject: Subject, view: Rect, screen: Rect, options: Options) -> Bool {
  match subject {
    :nothing => true
    :pointer(point) => if screen.contains(point.pixel()) { view.contains(point.pixel()) }
    :caret(caret) => if screen.contains(caret.rect) {
      shows(view, caret) and leaves_room(view, caret, options.room_ahead, screen)
    }
    :focus(item) | :dialog(_, item) => if screen.contains(item.rect) { shows(view, item) }
    :text(gaze) => if screen.contains(gaze.line.rect) {
      shows(view, gaze.slice()) and shows(view, gaze.just_read(view))
    }
  }
}

pub type Camera {
  pub readonly screen: Screen,
  pub readonly options: Options,
  pub readonly subject: Subject,
  glide: Glide,
  trail: Trail,
  // The destination before any changes of zoom, so that zooming out and in again comes back to it.
  aim: Rect,
} where glide.to.width > 0 and glide.to.height > 0 and screen.contains(glide.to)
  claim @screen.contains(Rect { ..@glide.to, x: @glide.from.x, y: @glide.from.y })
  claim is_framed(@subject, @glide.to, @screen, @options)

  // Following the same caret again doesn't move the view.
  claim if @subject is :caret(caret) {
    frame(caret, :ahead(@options.room_ahead), @options.margin, @glide.to, @screen) == @glide.to
  }

pub fn Camera.new(screen: Screen, zoom: Zoom, options: Options) -> Camera {
  view = centered(zoomed(screen, zoom), screen, screen)
  Camera {
    screen,
    options,
    subject: :nothing,
    glide: Glide.at_rest(view),
    trail: Trail(),
    aim: view,
  }
}

pub fn Camera.view(self) -> Rect {
  claim @screen.contains(result) and result.width > 0 and result.height > 0

  @glide.view()
}

pub fn Camera.destination(self) -> Rect { @glide.to }

// Where the person is most likely looking.
pub fn Camera.place_of_interest(self) -> Rect {
  match @subject {
    :nothing => @destination()
    :pointer(point) => point.pixel()
    :caret(caret) if caret.rect.is_proper() => caret.rect.middle()
    :caret(item) | :focus(item) | :dialog(_, item) => item.rect
    :text(gaze) => gaze.slice().rect
  }
}

pub fn Camera.is_settled(self) -> Bool { @glide.is_over() }

pub spec fn Camera.is_in_jump(self) -> Bool { @trail.is_in_jump() }

pub fn Camera.advance(edit self, elapsed: Interval) {
  @glide.advance(elapsed)
  @trail.advance(elapsed)
}

// Returns the spot that the view leaves to follow a subject. One key may send it to a page and then
// to the caret in it, and the result shouldn't depend on that detour.
fn Camera.origin_for(self, subject: Subject) -> Rect {
  if subject.kind() != @subject.kind() and @trail.jump_origin() is some(spot) {
    @at_this_zoom(spot)
  } else {
    @destination()
  }
}

// Glides to show a subject.
pub fn Camera.follow(edit self, subject: Subject) {
  spec left = (old self).destination()

  claim if not (old self).is_in_jump()
      and @destination() != left
      and (old self).is_jump(subject, @destination()) {
    @previous_spot() == left
  }

  to = @framed(subject, @base_for(subject))
  if @is_jump(subject, to) { @trail.jump_from(@destination(), @options) }
  self = Camera { ..self, subject, glide: @glide_to(to), aim: @aim_for(to) }
}

// Returns the view from which to move as little as possible. For a subject that's out of sight,
// that's one in which it will be easy to find.
fn Camera.base_for(self, subject: Subject) -> Rect {
  origin = @origin_for(subject)
  match subject {
    :pointer(point) if not origin.contains(point.pixel()) =>
      centered(origin, point.pixel(), @screen)
    :caret(caret) if @subject is not :caret(_) and not origin.contains(caret.rect) => {
      // Back from a look around, the person expects their text where they left it.
      familiar = @trail.spots.last_where(spot => spot.contains(caret.rect))
      @at_this_zoom(familiar else origin)
    }
    else => origin
  }
}

// Says whether a move could lose the person's place. A change of subject counts even if the view
// stays put, since the pointer may go on to push it far away, a little at a time.
fn Camera.is_jump(self, subject: Subject, to: Rect) -> Bool {
  here = @destination()
  if subject.kind() != @subject.kind() { return true }
  if subject is not :caret(_) { return to != here }
  (to.x - here.x).abs() > here.width / 4 or (to.y - here.y).abs() > here.height / 4
}

pub fn Camera.previous_spot(self) -> Rect? { @at_this_zoom(try @latest_spot_elsewhere()) }

fn Camera.latest_spot_elsewhere(self) -> Rect? {
  @trail.spots.last_where(spot => @at_this_zoom(spot) != @destination())
}

// Returns false if there's no spot to go back to.
pub fn Camera.go_back(edit self) -> Bool {
  spot = @latest_spot_elsewhere() else return false
  @trail.rewind_to(spot, @options)
  @glide_back(spot)
  true
}

// Marks the spot that the view is at, or heading for.
pub fn Camera.bookmark(self) -> Bookmark { @trail.bookmark(@destination()) }

// Marks the spot that the view is about to leave for a subject.
pub fn Camera.bookmark_before(self, subject: Subject) -> Bookmark {
  @trail.bookmark(@origin_for(subject))
}

pub fn Camera.return_to(edit self, bookmark: Bookmark) {
  @trail.restore(bookmark)
  @glide_back(bookmark.spot)
}

fn Camera.glide_back(edit self, spot: Rect) {
  self = Camera { ..self, subject: :nothing, glide: @glide_to(@at_this_zoom(spot)), aim: spot }
}

fn Camera.at_this_zoom(self, spot: Rect) -> Rect { centered(@destination(), spot, @screen) }

// Glides to a pointer that has just taken over, and keeps up with it after that.
pub fn Camera.follow_pointer(edit self, point: Point) {
  if @subject is :pointer(_) { @track(:pointer(point)) } else { @follow(:pointer(point)) }
}

// A press out of sight, such as a tap, is a jump. No push could have led there.
pub fn Camera.follow_press(edit self, point: Point) {
  is_out_of_sight = @screen.contains(point.pixel()) and not @destination().contains(point.pixel())
  if is_out_of_sight { @follow(:pointer(point)) } else { @follow_pointer(point) }
}

// Glides on to where the person expects to go next, which isn't worth a way back.
pub fn Camera.carry_on(edit self, subject: Subject) {
  to = @framed(subject, @destination())
  self = Camera { ..self, subject, glide: @glide_to(to), aim: @aim_for(to) }
}

// Keeps up with a subject that moves continuously, which a glide would lag behind. A glide that's
// under way bends toward it, and ends on time.
pub fn Camera.track(edit self, subject: Subject) {
  to = @framed(subject, @destination())
  self = Camera { ..self, subject, glide: Glide { ..@glide, to }, aim: @aim_for(to) }
}

pub fn Camera.set_zoom(edit self, zoom: Zoom) {
  view = @framed(@subject, centered(zoomed(@screen, zoom), @aim, @screen))
  @glide = Glide.at_rest(view)
}

// Keeps the aim for just as long as it leads to the view, as it always does in an overview.
fn Camera.aim_for(self, view: Rect) -> Rect {
  if @at_this_zoom(@aim) == view { @aim } else { view }
}

pub fn Camera.set_options(edit self, options: Options) {
  subject = @subject
  self = Camera { ..self, options, subject: :nothing }
  @carry_on(subject)
}

// Stops following. A glide that's under way still ends where it was going.
pub fn Camera.let_go(edit self) {
  @subject = :nothing
  @aim = @aim_for(@destination())
}

fn Camera.glide_to(self, to: Rect) -> Glide {
  if to == @glide.to { return @glide }
  from = @view()
  if to == from { return Glide.at_rest(to) }
  Glide { from, to, length: @options.glide_time, left: @options.glide_time }
}

// Returns the view nearest to `base` that shows the subject.
fn Camera.framed(self, subject: Subject, base: Rect) -> Rect {
  require base.width > 0, base.height > 0, @screen.contains(base)

  margin = @options.margin
  match subject {
    :nothing => base
    :pointer(point) => frame(Item { rect: point.pixel() }, :around, margin, base, @screen)
    :caret(caret) => frame(caret, :ahead(@options.room_ahead), margin, base, @screen)
    :focus(item) | :dialog(_, item) => frame(item, :around, margin, base, @screen)
    :text(gaze) => frame_gaze(gaze, margin, base, @screen)
  }
}

// Returns a view of the right size, in the screen's corner. Rounding up leaves at least one pixel.
fn zoomed(screen: Screen, zoom: Zoom) -> Rect {
  claim 0 < result.width <= screen.width and 0 < result.height <= screen.height

  width = (screen.width * 100).ceil_div(zoom)
  height = (screen.height * 100).ceil_div(zoom)
  Rect { ..screen, width, height }
}

fn centered(view: Rect, on: Rect, screen: Screen) -> Rect {
  require 0 < view.width <= screen.width, 0 < view.height <= screen.height

  x = on.x + (on.width - view.width) / 2
  y = on.y + (on.height - view.height) / 2
  moved_to(x, y, view, screen)
}
