// Decides where a screen magnifier should look.
//
// Report what happens on the screen as it happens, and call `advance` for each frame to get the
// rectangle to enlarge. The package reads no clock and draws nothing.

pub module

// A crash would leave the person unable to see the screen.
must not panic

part terms

import ./core/attention { Attention, KeyboardPlace }
import ./core/camera { Camera }
import ./core/dialogs { Dialogs, Top, is_on }
import ./core/framing { Item, leaves_room, shows }
import ./core/geometry
import ./core/glide
import ./core/options
import ./core/pane { Viewport }
import ./core/place { Place }
import ./core/reader { Reader, nearest_line }
import ./core/work { Move, follow_work }
import ./core/zooming

pub type Pixels = geometry.Pixels
pub type Point = geometry.Point
pub type Rect = geometry.Rect
pub type Screen = geometry.Screen
pub type Direction = framing.Direction
pub type Line = framing.Item
pub type Percent = framing.Percent
pub type Interval = glide.Interval
pub type Options = options.Options
pub type SpotCount = options.SpotCount
pub type Speed = options.Speed
pub type Zoom = zooming.Zoom
pub type Following = camera.Following
pub type Key = attention.Key
pub type Pane = pane.Pane
pub type Distance = pane.Distance
pub type Scroll = pane.Scroll

pub type Magnifier {
  camera: Camera,
  attention: Attention,
  dialogs: Dialogs,
  reader: Reader? = none,
}
  // A caret or a focus is only followed for someone at the keyboard, and only where it was last
  // seen.
  claim if @camera.subject is :caret(caret) {
    @attention.activity.uses_keyboard and @attention.caret == caret
  }
  claim if @camera.subject is :focus(focus) {
    @attention.activity.uses_keyboard
      and @attention.focus == focus
      and @attention.expected == KeyboardPlace {}
  }
  claim if @camera.subject is :pointer(_) { @attention.activity == :pointing }
  claim if @camera.subject is :dialog(id, dialog) { @dialogs.is_newest_shown(id, dialog) }
  claim if @attention.activity == :reading {
    @reader is some(reader) and @camera.subject == reader.subject(@camera.screen)
  }
  claim if @attention.activity == :reading { @dialogs.pause_left == 0s }
  claim if @reader?.viewport is some(viewport) {
    geometry.on_screen(viewport.pane.rect, @camera.screen) == viewport.area
  }
  claim if @attention.caret is some(caret) { @camera.screen.contains(caret.rect) }
  claim if @attention.focus is some(focus) { @camera.screen.contains(focus.rect) }
  claim if @camera.wants_pointer {
    @attention.activity is :pointing | :watching and @attention.pointer is not none
  }
  claim every pub method { @camera.screen == old @camera.screen }
  claim every pub method except [caret_moved, caret_hidden] {
    @attention.caret == old @attention.caret
  }
  claim every pub method except [focus_moved, focus_lost] {
    @attention.focus == old @attention.focus
  }
  claim every pub method except [set_options] { @options() == (old self).options() }
  claim every pub method except [set_zoom] {
    @view().width == (old self).view().width and @view().height == (old self).view().height
  }
  claim every pub method except [advance, start_reading, skip_lines, scrolled] {
    identical(@reader, old @reader)
  }

  // No other call gives the view to the pointer, or measures jitter from anywhere but the pointer.
  claim every pub method except [pointer_moved, pointer_pressed] {
    if @following() == :pointer { (old self).following() == :pointer }
  }
  claim every pub method except [pointer_moved, pointer_pressed] {
    @attention.pointer == old @attention.pointer
      and (@attention.anchor == old @attention.anchor or @attention.anchor == @attention.pointer)
      and if @attention.activity == :pointing { old @attention.activity == :pointing }
  }

  claim every pub method {
    if (old self).is_past_first_report() { @is_past_first_report() }
  }

  // Only a move of the focus lets a caret's going take the view there.
  claim every pub method except [focus_moved] {
    if @owes_focus() { (old self).owes_focus() }
  }

  // Only a move makes the pointer wanted, and any change of the destination ends that.
  claim every pub method except [pointer_moved] {
    if @wanted_pointer() is not none {
      @wanted_pointer() == (old self).wanted_pointer()
        and @destination() == (old self).destination()
    }
  }

  // Wherever the keys or reading take the view, outside the newest dialog, that dialog returns
  // there.
  claim every pub method except [pointer_moved, set_zoom, set_options, dialog_closed] {
    if @destination() != (old self).destination() { @has_kept_work() }
  }

  // Only a key changes where the last key went, and only its own reports change a dialog's place.
  claim every pub method except [key_pressed] {
    @attention.at_last_key == old @attention.at_last_key
  }
  claim every pub method except [dialog_opened, dialog_closed] {
    every id: Int { @dialogs.place_of(id) == (old @dialogs).place_of(id) }
  }
  claim every pub method except [dialog_opened, dialog_closed] {
    if (old self).top_dialog() is some(before) {
      @top_dialog() is some(top) and top.id == before.id and top.area == before.area
    }
  }

  // Nothing that happens during an overview loses the place before it. A scroll only moves it.
  claim every pub method except [set_zoom, scrolled] {
    if (old self).before_overview() is some(place) { @before_overview() == place }
  }

  // A dialog only interrupts typing or reading if the focus is wholly inside it.
  claim every pub method except [advance] {
    if (old self).is_busy() and @has_new_dialog_since(old self) { @has_focus_in_dialog() }
  }

  // Every jump leaves a way back. `advance` and `scrolled` have claims of their own, since they
  // also move the view with the text that's being read.
  claim every pub method except [advance, scrolled, go_back, dialog_closed, set_zoom, set_options] {
    @has_way_back_to(old self)
      or @has_kept_up_since(old self)
      or @has_drifted_since(old self)
      or @has_followed_focus_along_since(old self)
  }

// Starts in the middle of the screen. If the screen changes size, make a new Magnifier.
pub fn Magnifier.new(screen: Screen, zoom: Zoom, options: Options = Options {}) -> Magnifier {
  claim result.screen() == screen and result.options() == options and result.has_zoom(zoom)

  Magnifier { camera: Camera(screen, zoom, options), attention: Attention(), dialogs: Dialogs() }
}

// Lets time pass, and returns the part of the screen to enlarge for this frame.
pub fn Magnifier.advance(edit self, elapsed: Interval) -> Rect {
  claim result == @view()
  claim @has_way_back_to(old self) or ((old self).is_reading() and @is_reading())
  claim if elapsed >= 500ms { not @owes_focus() }
  claim if (old self).is_reading() and @has_new_dialog_since(old self) {
    @has_focus_in_dialog() or (@reader is some(reader) and reader.is_at_end())
  }

  claim if (old self).is_typing_after(elapsed) and @has_new_dialog_since(old self) {
    @has_focus_in_dialog()
  }

  // Reading only takes a step, or ends by itself, from a settled view with no scroll wanted.
  spec can_step =
    (old self).is_reading() and (old self).is_settled() and (old self).wanted_scroll() is none
  claim if old @reader is some(before) {
    @reader is some(now)
      and now.has_same_text_as(before)
      and (now.is_at_same_point_as(before)
        or (can_step
          and @is_reading()
          and now.is_step_from(before, @view())
          and if now.line_number() == before.line_number() { @is_settled() }))
  }

  claim if (old self).is_reading() and not @is_reading() and not (old self).is_dialog_waiting() {
    can_step and old @reader is some(before) and before.is_at_end()
  }

  // Reading goes no further, and the view stays put, until the wanted scroll is done.
  claim if (old self).is_reading()
      and (old self).wanted_scroll() is not none
      and not (old self).is_dialog_waiting() {
    @is_reading() and identical(@reader, old @reader) and @destination() == (old self).destination()
  }

  // With no dialog waiting and no reading, time only brings the view to its destination.
  claim if not (old self).is_dialog_waiting() and not (old self).is_reading() {
    @top_dialog() == (old self).top_dialog()
      and @camera.subject == old @camera.subject
      and @destination() == (old self).destination()
      and not @is_reading()
      and @is_settled() == (old self).settles_within(elapsed)
      and @newest_place() == (old self).newest_place()
      and if (old self).is_at_rest() { @is_at_rest() }
  }

  claim if (old @dialogs).waiting() is some((id, dialog)) and not (old self).is_reading() {
    is_held = (old self).is_holding_back(dialog) and old @dialogs.pause_left > elapsed
    if is_held and not @has_focus_in(dialog.rect) {
      @is_holding_back(dialog)
    } else {
      not @is_dialog_waiting() and @camera.subject == :dialog(id, dialog)
    }
  }

  was_in_burst = @attention.is_in_burst()
  @attention.advance(elapsed)
  @dialogs.advance(elapsed)
  if was_in_burst and not @attention.is_in_burst() {
    @dialogs.keep_work(@attention.keyboard_place())
  }

  // Reading waits for the view to arrive, so the beginning of a line is never missed.
  has_arrived = @is_settled()
  @camera.advance(elapsed)

  // Time alone has moved nothing, so any move from here on is a dialog's or reading's.
  prove @destination() == (old self).destination() and if (old self).is_at_rest() { @is_at_rest() }

  // This comes first, so that the spot to return to is one that the person has seen.
  @show_waiting_dialog()
  if @is_reading() { @read_on(elapsed, has_arrived) }
  @view()
}

// The part of the screen to enlarge now.
pub fn Magnifier.view(self) -> Rect {
  claim @screen().contains(result) and result.width > 0 and result.height > 0
  claim if @is_settled() and @following() == :caret {
    @attention.caret is some(caret)
      and shows(result, caret)
      and leaves_room(result, caret, @options().room_ahead, @screen())
  }

  claim if @is_settled() and @following() == :focus {
    @attention.focus is some(focus) and shows(result, focus)
  }

  @camera.view()
}

pub fn Magnifier.screen(self) -> Screen { @camera.screen }

// Where the view will be once it has settled.
pub fn Magnifier.destination(self) -> Rect { @camera.destination() }

// Whether the view has reached its destination.
pub fn Magnifier.is_settled(self) -> Bool { @camera.is_settled() }

pub fn Magnifier.following(self) -> Following { @camera.subject.kind() }

// Takes effect at once, around the middle of the view, and keeps what's followed in sight.
pub fn Magnifier.set_zoom(edit self, zoom: Zoom) {
  claim @has_zoom(zoom) and @following() == (old self).following()

  @camera.set_zoom(zoom, @at_dialog())
}

pub fn Magnifier.options(self) -> Options { @camera.options }

pub fn Magnifier.set_options(edit self, options: Options) {
  claim @options() == options and @following() == (old self).following()

  @camera.set_options(options)
}

pub fn Magnifier.pointer_moved(edit self, point: Point) {
  // A report gives the view to the pointer, wants the pointer in the view, or disturbs nothing.
  claim @is_on_pointer(point)
    or @is_awaiting_pointer_since(old self)
    or (identical(@camera, old @camera) and @attention.activity == old @attention.activity)
  claim if (old self).following() == :pointer { @is_on_pointer(point) }

  // Once it's wanted, it stays so until it's inside the destination, and is then followed.
  claim if (old self).destination().contains(point.pixel()) {
    @wanted_pointer() is none
      and if (old self).wanted_pointer() is not none { @is_on_pointer(point) }
  } else if (old self).wanted_pointer() is not none {
    @is_awaiting_pointer_since(old self)
  }

  // A reach for the mouse, or the pointer's arrival, starts a waiting dialog's pause again.
  claim if (old self).waiting_dialog() is some(dialog)
      and (old self).is_pointer_to_be_brought()
      and (@following() == :pointer or @wanted_pointer() is not none) {
    @has_whole_pause_for(dialog)
  }

  at = @at_dialog()
  is_reaching = @is_pointer_to_be_brought()
  if not @attention.pointer_moved(point, @camera.wants_pointer, @options()) { return }
  if not @camera.options.bring_pointer { @dialogs.end_pause() }
  if not is_reaching { return @camera.follow_pointer(point, at) }

  if @camera.destination().contains(point.pixel()) {
    @camera.meet_pointer(point, at)
  } else {
    @camera.want_pointer()
    @attention.reach_from(at)
  }

  @dialogs.start_pause(:turning_away, @attention, @camera.options)
}

// Where the caller should put the pointer, and then report that move as usual. It's always none
// unless `bring_pointer` is on.
pub fn Magnifier.wanted_pointer(self) -> Point? {
  claim if result is some(point) {
    @destination().contains(point.pixel()) and @options().bring_pointer and not @is_reading()
  }

  if not @camera.wants_pointer { return none }
  view = @destination()
  Point(view.x + view.width / 2, view.y + view.height / 2)
}

// Reports a click, a tap or a turn of the wheel, which always gives the view to the pointer.
pub fn Magnifier.pointer_pressed(edit self, point: Point) {
  claim @is_on_pointer(point) and @has_kept_work() and @wanted_pointer() is none
  claim if (old self).top_dialog() is some(top) {
    @returns_to(
      top.id,
      top.area,
      if top.area.contains(point.pixel()) { top.spot } else { @work_spot() },
    )
  }

  at = @at_dialog()
  @attention.pointer_pressed(point)
  @dialogs.end_pause()
  @camera.note_input()
  follow_work(:to_press(point, at), edit @camera, edit @dialogs, @attention)
}

// Report a key before what it causes. Leave out the magnifier's own shortcuts, and modifiers that
// are pressed alone.
pub fn Magnifier.key_pressed(edit self, key: Key) {
  claim @has_kept_work() or @following() == :text
  claim @is_dialog_waiting() == (old self).is_dialog_waiting()
  claim @attention.at_last_key == (old @attention).keyboard_place()
  claim @wanted_pointer() is none and not @is_reading()

  // Any key starts a whole pause, and a dialog that was being held back goes on waiting.
  claim @dialogs.pause_left == @options().typing_pause
    and if key == :typing { @attention.activity == :typing }
  claim if (old self).waiting_dialog() is some(dialog) and (old self).is_holding_back(dialog) {
    @has_whole_pause_for(dialog)
  }

  at = @at_dialog()
  @camera.note_input()
  @dialogs.start_pause(:key, @attention, @camera.options)
  if @attention.key_pressed(key, @camera.options) is some(caret) {
    follow_work(:to(:caret(caret), at), edit @camera, edit @dialogs, @attention)
  } else if @camera.subject is :caret(_) | :focus(_) {
    follow_work(:stay, edit @camera, edit @dialogs, @attention)
  } else if @camera.subject is :pointer(_) {
    @camera.let_go()
  }

  @dialogs.key_pressed(@attention.keyboard_place())
}

// The caret may have no thickness. One that's off the screen counts as hidden.
pub fn Magnifier.caret_moved(edit self, rect: Rect, direction: Direction = :left_to_right) {
  claim @attention.caret == (old self).item(rect, direction)
  claim if (old self).is_away_from_keys() { identical(@camera, old @camera) }

  claim if @caret() is none and not (old self).owes_focus() { @has_same_places_as(old self) }
  claim @has_same_wait_as(old self)

  // The view is never left on the focus by a caret that moves.
  claim if (old self).following() == :focus
      and @caret() is not none
      and @caret() != (old self).caret() {
    @following() == :caret
  }

  caret = @item(rect, direction) else return @caret_hidden()
  at = @at_dialog()
  deserves_view = @attention.caret_moved(caret)
  if deserves_view or @camera.subject is :caret(_) {
    follow_work(:to(:caret(caret), at), edit @camera, edit @dialogs, @attention)
  }
}

// Reports that there's no caret any more. Don't report its blinking.
pub fn Magnifier.caret_hidden(edit self) {
  claim @attention.caret is none
  claim if (old self).is_away_from_keys() { identical(@camera, old @camera) }
  claim if not (old self).owes_focus() { @has_same_places_as(old self) }
  claim @has_same_wait_as(old self)

  at = @at_dialog()
  if @attention.caret_hidden() is some(focus) {
    follow_work(:to(:focus(focus), at), edit @camera, edit @dialogs, @attention)
  } else if @camera.subject is :caret(_) {
    @camera.let_go()
  }
}

// Reports the item that has the keyboard focus. One that's off the screen counts as lost.
pub fn Magnifier.focus_moved(edit self, rect: Rect, direction: Direction = :left_to_right) {
  claim @attention.focus == (old self).item(rect, direction)
  claim if (old self).is_away_from_keys() and not (old self).is_dialog_waiting() {
    identical(@camera, old @camera)
  }

  claim if (old self).is_reading() and not @has_focus_in_dialog() {
    @is_reading() and identical(@camera, old @camera)
  }

  // A followed focus never leaves the view behind, unless the person is typing at a caret.
  claim if (old self).following() == :focus and @focus() is not none {
    @following() is :focus | :caret | :dialog
      or (@attention.activity == :typing and @caret() is not none)
  }

  focus = @item(rect, direction) else return @focus_lost()
  at = @at_dialog()
  if @attention.focus_moved(focus) is some(subject) {
    follow_work(:to(subject, at), edit @camera, edit @dialogs, @attention)
  } else if @camera.subject is :focus(followed) and followed != focus {
    @camera.let_go()
  }

  spec left = (old self).destination()

  // Any jump so far began where the view was, so a dialog that's shown now keeps that way back.
  prove if (old self).is_at_rest() and not (old self).is_drifting() and left != @screen() {
    if @is_at_rest() {
      @destination() == left
        or (@following() == :focus and @has_followed_focus_along_since(old self))
    } else {
      @camera.jump_origin() == left
    }
  }

  @show_waiting_dialog()
}

// Reports that nothing has the keyboard focus.
pub fn Magnifier.focus_lost(edit self) {
  claim @attention.focus is none and @destination() == (old self).destination()
  claim if (old self).is_away_from_keys() { identical(@camera, old @camera) }

  @attention.focus_lost()
  if @camera.subject is :focus(_) { @camera.let_go() }
}

// Reports a new dialog, under any id that no other open one has. Report the same id again if it
// moves. One that's off the screen is ignored, and no longer waits to be shown.
pub fn Magnifier.dialog_opened(
  edit self,
  id: Int,
  rect: Rect,
  direction: Direction = :left_to_right,
) {
  // A new dialog is shown at once, from where its reading begins, or else waits and moves nothing.
  claim if not (old self).is_open(id) and geometry.on_screen(rect, @screen()) is some(part) {
    if (old self).is_busy() and not @has_focus_in(part) {
      @is_dialog_waiting() and identical(@camera, old @camera)
    } else {
      @following() == :dialog and shows(@destination(), Item { rect: part, direction })
    }
  }

  claim if not (old self).is_open(id)
      and (old self).is_at_rest()
      and not @is_dialog_waiting()
      and geometry.on_screen(rect, @screen()) is not none {
    @top_dialog() is some(top)
      and top.id == id
      and top.spot == (old self).spot()
      and @is_on_dialog(top)
      and not @is_reading()
  }

  claim if not (old self).is_open(id) and (old self).item(rect, direction) is some(dialog) {
    if @is_dialog_waiting() and not (old self).is_reading() { @is_holding_back(dialog) }
  }

  claim if @is_dialog_waiting() {
    @dialogs.pause_left == old @dialogs.pause_left
      and @attention.activity == old @attention.activity
  }

  // One that's yet to be shown is only ever where it was last reported.
  claim @dialogs.waits_only_at(id, (old self).item(rect, direction))

  dialog = @item(rect, direction) else return @dialogs.stop_waiting_for(id)
  if @camera.subject is :dialog(followed, before) and followed == id and before != dialog {
    @camera.show_dialog(id, dialog, id)
  }

  @dialogs.add(id, dialog, @attention.keyboard_before(dialog))
  @show_waiting_dialog()
}

// If the person is still at the dialog, the view returns to where they last worked elsewhere since
// it was shown, or else to where they were before it. If that text has scrolled out of reach, no
// scroll is wanted until they go back.
pub fn Magnifier.dialog_closed(edit self, id: Int) {
  claim not @is_open(id) and not (@camera.subject is :dialog(followed, _) and followed == id)
  claim if @wanted_scroll() is not none { @wanted_scroll() == (old self).wanted_scroll() }
  claim if (old self).is_away_from_dialog(id) {
    identical(@camera, old @camera)
      and identical(@attention, old @attention)
      and @dialogs.pause_left == old @dialogs.pause_left
  }

  claim if (old self).top_dialog() is some(top) and top.id == id and (old self).is_on_dialog(top) {
    @following() == :nothing and @destination() == (old @camera).view_of(top.spot)
  }

  way_back = @dialogs.close(id, @camera.subject, @destination(), @attention) else return
  @camera.return_to(way_back.place)
  @attention.return_from_dialog(way_back.keyboard, @camera.options)
}

// Whether a dialog is waiting for a pause, which the caller may want to signal with a sound.
pub fn Magnifier.is_dialog_waiting(self) -> Bool { @dialogs.waiting() is not none }

// Reports how far a pane's content has moved. Report the caret and the focus afterwards.
pub fn Magnifier.scrolled(edit self, pane: Pane, distance: Distance) {
  claim @following() == (old self).following() and @is_reading() == (old self).is_reading()
  claim if not @is_reading() {
    @view() == (old self).view() and @destination() == (old self).destination()
  }

  claim if old @reader is some(before) {
    @reader is some(now)
      and now.is_at_same_point_as(before)
      and now.moved
        == if before.viewport is some(own) and @is_same_pane(pane, own) {
          before.moved.plus(distance)
        } else {
          before.moved
        }
  }

  // The view keeps up with no glide, and stays put if reading has to wait.
  claim if @is_reading() and (old self).wanted_scroll() is none and (old self).is_settled() {
    @is_settled()
  }

  // No scroll prolongs a jump.
  claim if not (old self).is_at_rest() { @camera.jump_left() == (old @camera).jump_left() }

  claim if @wanted_scroll() is not none { @destination() == (old self).destination() }
  claim if (old self).before_overview() is some(place) {
    @before_overview() == @after_scroll(place, pane, distance)
  }

  viewport = Viewport.of(pane, @screen()) else return
  if distance == Distance(0, 0) { return }
  is_wanted = @attention.sought is some(place) and place.moves_with(viewport)
  @camera.scroll(viewport, distance, @at_dialog(), is_expected: is_wanted or @is_reading())
  @dialogs.scroll(viewport, distance)
  @attention.scroll(viewport, distance)

  edit current = @reader else return
  if not current.scroll(viewport, distance) or @attention.activity != :reading { return }
  subject = current.subject(@camera.screen)
  move: Move = if @camera.subject is :text(_, _) {
    :along_line(subject)
  } else {
    :on_to_line(subject)
  }

  follow_work(move, edit @camera, edit @dialogs, @attention)
}

// The scroll that the caller should make, and then report as usual.
pub fn Magnifier.wanted_scroll(self) -> Scroll? {
  if @is_reading() { @reader?.wanted_scroll() } else { @attention.sought?.scroll_back() }
}

// Pans along the lines, in the order given, from the one at position `from`, or else from the one
// in sight that's nearest to what the view is following. With a pane, they move with its scrolls,
// and reading waits wherever they're outside it. Without one, those that are off the screen are
// left out. Returns false, and changes nothing, if there's none to read.
pub fn Magnifier.start_reading(
  edit self,
  lines: [Line],
  from: Int? = none,
  pane: Pane? = none,
) -> Bool {
  claim if pane is none {
    result == any number, line in lines {
      number >= (from else 0) and geometry.on_screen(line.rect, @screen()) is not none
    }
  }

  // In a pane, any line will do if it's asked for, and otherwise one that the pane shows.
  claim if pane is some(given) and geometry.on_screen(given.rect, @screen()) is some(area) {
    every number, line in lines {
      is_candidate = if from is some(first) { number >= first } else { line.rect.overlaps(area) }
      if line.rect.is_proper() and is_candidate { result }
    }
  }

  claim if result { @is_reading() and @following() == :text } else { identical(self, old self) }
  claim if (old self).is_at_rest() and @destination() != (old self).destination() {
    @previous_spot() == (old self).destination()
  }

  viewport = if pane is some(given) { Viewport.of(given, @screen()) } else { none }
  if pane is not none and viewport is none { return false }
  near = @camera.place_of_interest()
  first = from else nearest_line(lines, near, @screen(), viewport) else return false
  started = Reader.start(lines, first, @screen(), viewport) else return false
  @pause_reading()
  @reader = started
  @resume_reading()
}

// A key, a click, a real move of the pointer and `go_back` all pause reading too.
pub fn Magnifier.pause_reading(edit self) {
  if @is_reading() { @attention.watch(@camera.options) }
}

// Carries on from exactly where reading stopped. Returns false if it never started.
pub fn Magnifier.resume_reading(edit self) -> Bool {
  subject = @reader?.subject(@screen()) else return false
  at = @at_dialog()
  @attention.read(@camera.options)
  @dialogs.end_pause()
  follow_work(:to(subject, at), edit @camera, edit @dialogs, @attention)
  true
}

// Reads on from the beginning of the line that's `count` lines later, or earlier if it's negative.
// 0 repeats this line. Returns false if reading never started.
pub fn Magnifier.skip_lines(edit self, count: Int) -> Bool {
  @pause_reading()
  if edit @reader is some(current) { current.skip(count) }
  @resume_reading()
}

// This turns false by itself after the last line.
pub fn Magnifier.is_reading(self) -> Bool { @attention.activity == :reading }

// The position, among those given to `start_reading`, of the line that reading has reached.
pub fn Magnifier.reading_line(self) -> Size? { @reader?.line_number() }

// Where `go_back` would take the view.
pub fn Magnifier.previous_spot(self) -> Rect? { @camera.previous_spot() }

// Glides back to where the view was before it last jumped, and keeps it there until the person does
// something else. If that text has scrolled, the view goes to where it is now, or else the scroll
// that brings it back is wanted. Returns false, and changes nothing, if there's nowhere to go back
// to.
pub fn Magnifier.go_back(edit self) -> Bool {
  claim result == ((old self).previous_spot() is not none)
  claim if (old @camera).previous_place() is some(place) {
    @attention.sought == if place.is_in_reach() { none } else { place }
  }

  claim if result {
    @destination() == (old self).previous_spot() and not @is_reading() and @wanted_pointer() is none
  } else {
    identical(self, old self)
  }

  place = @camera.go_back() else return false
  @attention.go_back_to(place, @camera.options)
  @dialogs.start_pause(:turning_away, @attention, @camera.options)
  true
}

// Ask this before noting a report, which may take the person away from it.
fn Magnifier.at_dialog(self) -> Int? { @dialogs.at(@camera, @attention) }

// The pointer's very first report only says where it is, so that isn't a reach for the mouse.
fn Magnifier.is_pointer_to_be_brought(self) -> Bool {
  @options().bring_pointer and @following() != :pointer and @attention.pointer is not none
}

fn Magnifier.item(self, rect: Rect, direction: Direction) -> Item? {
  Item { rect: try geometry.on_screen(rect, @screen()), direction }
}

// The view then stays until the person acts, so the focus on a default button doesn't take it from
// the message.
fn Magnifier.show_waiting_dialog(edit self) {
  // These claims and `read_on`'s keep the proof of `advance` short. A program that adds this
  // package has to find that proof again, without the searches that are saved here.
  claim @has_same_surroundings_as(old self) and @has_way_back_to(old self)
  claim if (old @camera).jump_origin() is some(origin) { @camera.jump_origin() == origin }
  claim identical(self, old self)
    or (@following() == :dialog and @attention.activity == :watching and @has_kept_work())
  claim if @camera.wants_pointer {
    old @camera.wants_pointer and @destination() == (old self).destination()
  }

  (id, dialog) = @dialogs.waiting() else return
  if not @dialogs.may_show(dialog, @attention) { return }
  at = @at_dialog()
  @dialogs.mark_shown(@camera.bookmark_before(:dialog(id, dialog), at), @attention.keyboard_place())
  @camera.show_dialog(id, dialog, at)
  @attention.watch(@camera.options)
}

fn Magnifier.read_on(edit self, elapsed: Interval, has_arrived: Bool) {
  require @is_reading()

  claim @has_same_surroundings_as(old self)
  claim @is_reading() or @has_way_back_to(old self)
  claim @destination() == (old self).destination() or @has_kept_work()

  if not has_arrived or @camera.subject is :awaited_line(_, _) {
    return follow_work(:stay, edit @camera, edit @dialogs, @attention)
  }

  view = @view()
  speed = @options().reading_speed
  edit current = @reader else return
  move: Move = match current.advance(elapsed, speed, view) {
    :along => :along_line(current.subject(@camera.screen))
    :next_line => :on_to_line(current.subject(@camera.screen))
    :finished => {
      @attention.watch(@camera.options)
      return @show_waiting_dialog()
    }
  }

  follow_work(move, edit @camera, edit @dialogs, @attention)
}
