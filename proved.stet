// Rules about several calls. This file is only here for its proofs, and callers can't import it.

import ./core/framing { Item, leaves_room, shows }
import ./core/geometry { Screen, on_screen }
import ./core/pane { Shift, Total, Viewport }
import ./core/place { Place }
import ./core/reader { Reader }
import ./magnifier {
  Distance, Interval, Key, Line, Magnifier, Options, Pane, Point, Rect, Scroll, Zoom,
}

// Every call that changes a Magnifier. A new one belongs here too, so that these rules cover it.
pub type Call =
  | wait(Interval)
  | pointer(Point)
  | click(Point)
  | key(Key)
  | caret(Item)
  | hide_caret
  | focus(Item)
  | lose_focus
  | open(Int, Item)
  | close(Int)
  | scroll(Pane, Distance)
  | read(List<Line>, Int?, Pane?)
  | pause
  | resume
  | skip(Int)
  | back
  | zoom(Zoom)
  | options(Options)

fn make(edit lens: Magnifier, call: Call) {
  match call {
    :wait(elapsed) => _ = lens.advance(elapsed)
    :pointer(point) => lens.pointer_moved(point)
    :click(point) => lens.pointer_pressed(point)
    :key(key) => lens.key_pressed(key)
    :caret(caret) => lens.caret_moved(caret.rect, caret.direction)
    :hide_caret => lens.caret_hidden()
    :focus(focus) => lens.focus_moved(focus.rect, focus.direction)
    :lose_focus => lens.focus_lost()
    :open(id, dialog) => lens.dialog_opened(id, dialog.rect, dialog.direction)
    :close(id) => lens.dialog_closed(id)
    :scroll(pane, distance) => lens.scrolled(pane, distance)
    :read(lines, from, pane) => _ = lens.start_reading(lines, from, pane)
    :pause => lens.pause_reading()
    :resume => _ = lens.resume_reading()
    :skip(count) => _ = lens.skip_lines(count)
    :back => _ = lens.go_back()
    :zoom(zoom) => lens.set_zoom(zoom)
    :options(options) => lens.set_options(options)
  }
}

// Typing brings the caret into view within one glide, whatever was followed before.
pub fn typing_shows_caret(edit lens: Magnifier, reported: Rect, caret: Item) {
  proved require lens.is_settled(), not lens.is_dialog_waiting(), lens.caret() != caret
  proved require on_screen(reported, lens.screen()) == caret.rect

  claim lens.is_settled() and lens.following() == :caret and shows(lens.view(), caret)
  claim leaves_room(lens.view(), caret, lens.options().room_ahead, lens.screen())

  lens.key_pressed(:typing)
  lens.caret_moved(reported, caret.direction)
  prove not lens.is_dialog_waiting() and lens.following() == :caret
  prove lens.settles_within(lens.options().glide_time)
  _ = lens.advance(lens.options().glide_time)
}

// Tabbing to a new item that has no caret brings it into view within one glide.
pub fn tabbing_shows_focus(edit lens: Magnifier, reported: Rect, focus: Item) {
  proved require lens.is_settled(),
    not lens.is_dialog_waiting(),
    lens.focus() != focus,
    lens.caret() is none
  proved require on_screen(reported, lens.screen()) == focus.rect

  claim lens.is_settled() and lens.following() == :focus and shows(lens.view(), focus)

  lens.key_pressed(:command)
  lens.focus_moved(reported, focus.direction)
  prove not lens.is_dialog_waiting() and lens.following() == :focus
  prove lens.settles_within(lens.options().glide_time)
  _ = lens.advance(lens.options().glide_time)
}

// A typing key goes to a caret that stands anywhere in the focused item, from before its first
// letter to after its last, even if the key doesn't move it.
pub fn typing_finds_unmoved_caret(edit lens: Magnifier, caret: Item, field: Item) {
  proved require lens.caret() == caret, lens.focus() == field, stands_in(caret, field.rect)

  claim lens.following() == :caret and shows(lens.destination(), caret)

  lens.key_pressed(:typing)
}

spec fn stands_in(caret: Item, field: Rect) -> Bool {
  rect = caret.rect
  rect.is_proper()
    and if caret.direction.is_vertical {
      field.y <= rect.y <= field.bottom() and rect.x < field.right() and field.x < rect.right()
    } else {
      field.x <= rect.x <= field.right() and rect.y < field.bottom() and field.y < rect.bottom()
    }
}

// Once 500 ms have passed, and whatever else happens short of a report of the focus, a caret that's
// hidden or leaves the screen changes neither the view, the way back nor a dialog's return.
pub fn late_hidden_caret_moves_nothing(
  edit lens: Magnifier,
  pause: Interval,
  calls: [Call],
  gone_to: Rect?,
) -> ProofOnly<Bool> {
  proved require pause >= 500ms
  proved require if gone_to is some(rect) { on_screen(rect, lens.screen()) is none }

  claim result

  _ = lens.advance(pause)
  for call in calls {
    invariant not lens.owes_focus() and lens.screen() == (old lens).screen()

    if call is not :focus(_) { make(edit lens, call) }
  }

  spec before = lens
  if gone_to is some(rect) { lens.caret_moved(rect) } else { lens.caret_hidden() }
  proof_only(lens.has_same_places_as(before))
}

// Once a key has been pressed, a pointer that stays in a square as wide as the jitter never moves
// the view or takes it, wherever the person tapped before, and whatever else happens short of a
// click. Returns false if it did.
pub fn jitter_never_takes_view(
  edit lens: Magnifier,
  square: Rect,
  rest: Point,
  taps: [Point],
  calls: [Call],
) -> Bool {
  proved require is_within_jitter(square, lens.options()), square.contains(rest.pixel())

  claim result and lens.following() != :pointer

  lens.pointer_moved(rest)
  for tap in taps {
    invariant lens.has_pointer_in(square) and is_within_jitter(square, lens.options())

    lens.pointer_pressed(tap)
  }

  lens.key_pressed(:typing)
  for call in calls {
    invariant lens.has_left_pointer_in(square) and lens.following() != :pointer
    invariant is_within_jitter(square, lens.options())

    match call {
      :pointer(point) if square.contains(point.pixel()) => {
        before = (lens.view(), lens.destination(), lens.following())
        lens.pointer_moved(point)
        if (lens.view(), lens.destination(), lens.following()) != before { return false }
      }
      :pointer(_) | :click(_) => {}
      :options(options) if not is_within_jitter(square, options) => {}
      else => make(edit lens, call)
    }
  }

  true
}

fn is_within_jitter(square: Rect, options: Options) -> Bool {
  max(square.width, square.height) <= options.jitter + 1
}

// After a key, the pointer's move counts exactly when the hold is over and it has gone past the
// jitter, on either axis. It then takes the view, unless it's to be brought there. Returns the
// Magnifier as it was just before that move.
pub fn move_counts_past_hold_and_jitter(
  edit lens: Magnifier,
  rest: Point,
  key: Key,
  pause: Interval,
  to: Point,
) -> Magnifier {
  proved require not lens.is_dialog_waiting()

  spec options = (old lens).options()
  spec distance = max((to.x - rest.x).abs(), (to.y - rest.y).abs())

  claim if pause < options.pointer_hold or distance <= options.jitter {
    lens.following() != :pointer and lens.wanted_pointer() is none
  } else if options.bring_pointer and not result.destination().contains(to.pixel()) {
    lens.is_awaiting_pointer_since(result)
  } else {
    lens.is_on_pointer(to)
  }

  lens.pointer_moved(rest)
  lens.key_pressed(key)
  _ = lens.advance(pause)

  // The key has let go of the pointer, and waiting doesn't take it up again.
  prove lens.following() != :pointer and lens.wanted_pointer() is none
  prove lens.options() == options and lens.has_pointer_at(rest, pause < options.pointer_hold)
  before = copy lens
  lens.pointer_moved(to)
  before
}

// With `bring_pointer` on, reaching for the mouse never takes the view away, whatever has happened
// since the pointer's first report. Returns false if it did.
pub fn reaching_keeps_view(
  edit lens: Magnifier,
  first: Point,
  calls: [Call],
  moves: [Point],
) -> Bool {
  claim result

  lens.pointer_moved(first)
  for call in calls {
    invariant lens.is_past_first_report()

    make(edit lens, call)
  }

  if not lens.options().bring_pointer or lens.following() == :pointer { return true }
  (view, destination) = (lens.view(), lens.destination())
  for point in moves {
    invariant lens.is_past_first_report() and lens.options().bring_pointer
    invariant lens.following() != :pointer
    invariant lens.view() == view and lens.destination() == destination

    if destination.contains(point.pixel()) { return is_only_nudged(edit lens, point) }
    lens.pointer_moved(point)
  }

  if lens.wanted_pointer() is some(wanted) {
    lens.pointer_moved(wanted)
    if lens.following() != :pointer or lens.wanted_pointer() is not none { return false }
  }

  lens.view() == view and lens.destination() == destination
}

// A pointer that turns up inside the destination pushes it by no more than the margin.
fn is_only_nudged(edit lens: Magnifier, point: Point) -> Bool {
  proved require lens.is_past_first_report(), lens.options().bring_pointer
  proved require lens.following() != :pointer, lens.destination().contains(point.pixel())

  claim result

  (from, margin) = (lens.destination(), lens.options().margin)
  lens.pointer_moved(point)
  to = lens.destination()
  100 * (to.x - from.x).abs() <= margin * from.width
    and 100 * (to.y - from.y).abs() <= margin * from.height
}

// Whatever makes the view jump from a spot where it had come to rest, `go_back` returns exactly
// there. The only moves that aren't jumps are a followed pointer's pushes, a followed caret's small
// ones, and reading's own. A caret or a focus that moves during a scroll that's a jump is part of
// that jump. During any other scroll, only a followed focus's small move may leave no spot.
pub fn going_back_undoes_jump(edit lens: Magnifier, call: Call) -> ProofOnly<Bool> {
  proved require lens.is_at_rest()
  proved require if lens.is_drifting() { call is not :caret(_) | :hide_caret | :focus(_) }

  // These are ways back themselves, or only adjust the view of the same thing.
  proved require call is not :back | :close(_) | :zoom(_) | :options(_)

  claim result

  (spot, followed) = (lens.destination(), lens.following())
  spec before = lens
  make(edit lens, call)
  to = lens.destination()
  is_small = (to.x - spot.x).abs() <= spot.width / 4 and (to.y - spot.y).abs() <= spot.height / 4
  is_pan = match followed {
    :pointer => match call {
      :click(point) => spot.contains(point.pixel()) or not lens.screen().contains(point.pixel())
      else => call is :pointer(_)
    }
    :caret => is_small
    :text => call is :wait(_) | :scroll(_, _)
    :nothing | :focus | :dialog => false
  }

  spec is_no_jump = to == spot
    or (is_pan and lens.following() == followed)
    or lens.has_followed_focus_along_since(before)

  // The call has left the way back, so going back only has to follow it.
  prove is_no_jump or lens.previous_spot() == spot
  has_gone_back = lens.go_back()
  proof_only(is_no_jump or (has_gone_back and lens.destination() == spot))
}

// Scrolls of the pane under the view that follow within one glide, and total more than a quarter of
// the view, are one jump. Going back from it shows exactly the text from before the first.
pub fn going_back_undoes_scrolls(
  edit lens: Magnifier,
  viewport: Viewport,
  first: Distance,
  more: [(Interval, Distance)],
) -> Bool {
  proved require lens.is_undisturbed(), lens.is_at_rest(), not lens.is_scrolling()
  proved require is_under(viewport, lens.destination(), lens.screen()), more.size < most_scrolls
  proved require first != Distance(0, 0)

  claim result

  left = lens.destination()
  glide = max(lens.options().glide_time, 100ms)
  lens.scrolled(viewport.pane, first)
  var x: Int = first.x, y: Int = first.y
  for at, (gap, distance) in more {
    invariant x.abs() <= (at + 1) * (1 << 31) and y.abs() <= (at + 1) * (1 << 31)
    invariant lens.is_undisturbed() and lens.destination() == left
    invariant lens.screen() == (old lens).screen() and lens.options() == (old lens).options()
    invariant lens.is_scrolling_from(moved_place(left, viewport, x, y), glide)
    invariant if 4 * x.abs() > left.width or 4 * y.abs() > left.height { lens.has_scrolled_far() }

    if gap >= glide or distance == Distance(0, 0) { continue }
    short_wait_keeps_run(edit lens, viewport, Shift { x, y }, glide, gap)
    scroll_extends_run(edit lens, viewport, Shift { x, y }, glide - gap, distance)
    x += distance.x
    y += distance.y
  }

  is_jump = 4 * x.abs() > left.width or 4 * y.abs() > left.height
  not is_jump or goes_back_to_text(edit lens, left, viewport, x, y)
}

// A wait that's shorter than the time that a run of scrolls has left changes nothing else about it.
fn short_wait_keeps_run(
  edit lens: Magnifier,
  viewport: Viewport,
  moved: Shift,
  time: Duration,
  gap: Interval,
) {
  proved require lens.is_undisturbed(), gap < time
  proved require lens.is_scrolling_from(
    moved_place(lens.destination(), viewport, moved.x, moved.y),
    time,
  )

  spec view = (old lens).destination()

  claim lens.is_undisturbed() and lens.destination() == view
  claim lens.screen() == (old lens).screen() and lens.options() == (old lens).options()
  claim lens.is_scrolling_from(moved_place(view, viewport, moved.x, moved.y), time - gap)

  _ = lens.advance(gap)
}

// One more scroll adds to the run that's under way, and makes it a jump if the total is far.
fn scroll_extends_run(
  edit lens: Magnifier,
  viewport: Viewport,
  moved: Shift,
  time: Duration,
  distance: Distance,
) {
  proved require lens.is_undisturbed(), is_under(viewport, lens.destination(), lens.screen())
  proved require lens.is_scrolling_from(
    moved_place(lens.destination(), viewport, moved.x, moved.y),
    time,
  )
  proved require distance != Distance(0, 0)

  spec view = (old lens).destination()
  spec total = moved.plus(distance)

  claim lens.is_undisturbed() and lens.destination() == view
  claim lens.screen() == (old lens).screen() and lens.options() == (old lens).options()
  claim lens.is_scrolling_from(
    moved_place(view, viewport, total.x, total.y),
    max(lens.options().glide_time, 100ms),
  )
  claim if total.is_far(view) { lens.has_scrolled_far() }

  lens.scrolled(viewport.pane, distance)
}

// However a pane scrolls after a press has taken the view off it, going back shows exactly the text
// that was left.
pub fn going_back_finds_scrolled_text(
  edit lens: Magnifier,
  viewport: Viewport,
  point: Point,
  scrolls: [(Interval, Distance)],
) -> Bool {
  proved require lens.is_undisturbed(), lens.is_at_rest()
  proved require is_under(viewport, lens.destination(), lens.screen()), scrolls.size <= most_scrolls
  proved require lens.screen().contains(point.pixel()),
    not lens.destination().contains(point.pixel())

  claim result

  left = lens.destination()
  lens.pointer_pressed(point)
  away = lens.destination()
  if is_under(viewport, away, lens.screen()) { return true }

  var x = 0, y = 0
  for at, (gap, distance) in scrolls {
    invariant x.abs() <= at * (1 << 31) and y.abs() <= at * (1 << 31)
    invariant lens.is_undisturbed() and lens.destination() == away
    invariant lens.screen() == (old lens).screen()
    invariant has_left(lens, left, viewport, x, y)

    _ = lens.advance(gap)
    lens.scrolled(viewport.pane, distance)
    x += distance.x
    y += distance.y
  }

  goes_back_to_text(edit lens, left, viewport, x, y)
}

// The pane is in no dialog, and is under the view's middle.
fn is_under(viewport: Viewport, view: Rect, screen: Screen) -> Bool {
  (x, y) = (view.x + view.width / 2, view.y + view.height / 2)
  area = viewport.area
  on_screen(viewport.pane.rect, screen) == area
    and viewport.pane.dialog is none
    and area.x <= x < area.right()
    and area.y <= y < area.bottom()
}

spec fn moved_place(view: Rect, viewport: Viewport, x: Total, y: Total) -> Place {
  Place { view, dialog: none, viewport, moved: Shift { x, y } }
}

// The newest spot is this view, and has moved by (x, y) with the pane.
spec fn has_left(lens: Magnifier, view: Rect, viewport: Viewport, x: Total, y: Total) -> Bool {
  lens.newest_place() == moved_place(view, viewport, x, y)
    or (x == 0 and y == 0 and lens.newest_place() == Place { view, dialog: none })
}

// Goes back, and does any wanted scroll. Returns whether the view is then on the text that `left`
// showed, which had moved by (x, y), with all that it showed of the pane still inside it.
fn goes_back_to_text(
  edit lens: Magnifier,
  left: Rect,
  viewport: Viewport,
  x: Total,
  y: Total,
) -> Bool {
  proved require has_left(lens, left, viewport, x, y), is_under(viewport, left, lens.screen())
  proved require lens.screen().contains(left),
    left.width == lens.destination().width,
    left.height == lens.destination().height
  proved require (lens.destination() == left and (x != 0 or y != 0))
    or not is_under(viewport, lens.destination(), lens.screen())

  claim result

  // One report can't undo more than this.
  if max(x.abs(), y.abs()) >= 1 << 31 { return true }
  prove lens.previous_place() == lens.newest_place()
  if not lens.go_back() { return false }
  var across: Int = x, down: Int = y
  if lens.wanted_scroll() is some(wanted) {
    if wanted.pane != viewport.pane { return false }
    lens.scrolled(wanted.pane, wanted.distance)
    across += wanted.distance.x
    down += wanted.distance.y
  }

  (view, area) = (lens.destination(), viewport.area)
  lens.wanted_scroll() is none
    and view.x == left.x + across
    and view.y == left.y + down
    and area.x <= max(left.x, area.x) + across
    and area.y <= max(left.y, area.y) + down
    and min(left.right(), area.right()) + across <= area.right()
    and min(left.bottom(), area.bottom()) + down <= area.bottom()
}

// Whatever happens during an overview, zooming in again either lands exactly where the person was,
// or leaves that one step back. If that text has scrolled, it's the text that's one step back.
pub fn overview_keeps_place(edit lens: Magnifier, zoom: Zoom, calls: [Call]) -> ProofOnly<Bool> {
  proved require lens.has_zoom(zoom), lens.destination() != lens.screen(), not lens.is_zooming()

  claim result

  spec var place = lens.place()
  lens.set_zoom(100)
  for call in calls {
    invariant lens.before_overview() == place and lens.screen() == (old lens).screen()
    invariant place.view == (old lens).destination()

    if call is :scroll(pane, distance) {
      spec place = lens.after_scroll(place, pane, distance)
    }

    if call is not :zoom(_) { make(edit lens, call) }
  }

  lens.set_zoom(zoom)
  prove if place.is_in_reach() { lens.screen().contains(place.spot()) }
  prove lens.view().width == place.view.width and lens.view().height == place.view.height
  spec is_there = place.is_in_reach() and lens.destination() == place.spot()
  prove is_there or lens.previous_place() == place
  has_gone_back = lens.go_back()
  proof_only(is_there or (has_gone_back and lens.has_gone_back_to(place)))
}

// A dialog that opens during typing waits for exactly the pause, unless the focus is inside it.
pub fn dialog_waits_for_typing(
  edit lens: Magnifier,
  id: Int,
  reported: Rect,
  dialog: Item,
  pause: Interval,
) {
  proved require not lens.is_open(id), on_screen(reported, lens.screen()) == dialog.rect

  claim if pause < lens.options().typing_pause and not lens.has_focus_in(dialog.rect) {
    lens.is_dialog_waiting()
  } else {
    not lens.is_dialog_waiting()
      and lens.following() == :dialog
      and shows(lens.destination(), dialog)
  }

  lens.key_pressed(:typing)
  lens.dialog_opened(id, reported, dialog.direction)
  prove if lens.is_dialog_waiting() { lens.is_holding_back(dialog) }
  prove not lens.is_reading()
  _ = lens.advance(pause)
}

// A dialog that waits for typing goes on waiting through keys of any kind, and the carets that they
// move, until there's a whole pause after one.
pub fn keys_keep_dialog_waiting(
  edit lens: Magnifier,
  id: Int,
  reported: Rect,
  dialog: Item,
  strokes: [(Key, Item, Interval)],
  pause: Interval,
) {
  proved require not lens.is_open(id), on_screen(reported, lens.screen()) == dialog.rect
  proved require not lens.has_focus_in(dialog.rect), lens.options().typing_pause > 0s

  claim lens.is_dialog_waiting() == (pause < lens.options().typing_pause)

  lens.key_pressed(:typing)
  lens.dialog_opened(id, reported, dialog.direction)
  for (key, caret, gap) in strokes {
    invariant lens.is_holding_back(dialog) and not lens.has_focus_in(dialog.rect)
    invariant lens.options() == (old lens).options()

    lens.key_pressed(key)

    // Neither the key nor its caret ends the wait. Saying so keeps the proof quick.
    prove lens.is_holding_back(dialog)
    lens.caret_moved(caret.rect, caret.direction)
    prove lens.is_holding_back(dialog)
    if gap < lens.options().typing_pause { _ = lens.advance(gap) }
  }

  lens.key_pressed(:command)
  _ = lens.advance(pause)
}

// Going back beside a waiting dialog gives the person a whole pause at that place, with its scroll
// still wanted. The dialog is shown when that's over.
pub fn going_back_keeps_dialog_waiting(
  edit lens: Magnifier,
  dialog: Item,
  pause: Interval,
) -> Bool {
  proved require lens.waiting_dialog() == dialog, not lens.has_focus_in(dialog.rect)

  claim result

  if not lens.go_back() { return true }
  stays_for_pause(edit lens, dialog, pause)
}

// With `bring_pointer` on, reaching for the mouse beside a waiting dialog gives the person a whole
// pause, and so does the pointer's arrival after that.
pub fn reaching_keeps_dialog_waiting(
  edit lens: Magnifier,
  dialog: Item,
  point: Point,
  gap: Interval,
  pause: Interval,
) -> Bool {
  proved require lens.waiting_dialog() == dialog, not lens.has_focus_in(dialog.rect)
  proved require lens.options().bring_pointer, lens.is_past_first_report()
  proved require lens.following() != :pointer, gap < lens.options().typing_pause

  claim result

  lens.pointer_moved(point)
  if lens.wanted_pointer() is some(wanted) {
    if not stays_for_pause(edit lens, dialog, gap) { return false }
    lens.pointer_moved(wanted)
  } else if lens.following() != :pointer {
    // It was only jitter, or a palm.
    return true
  }

  stays_for_pause(edit lens, dialog, pause)
}

// Lets time pass, and returns whether a waiting dialog left all as it was for exactly the pause.
fn stays_for_pause(edit lens: Magnifier, dialog: Item, time: Interval) -> Bool {
  proved require lens.has_whole_pause_for(dialog), not lens.has_focus_in(dialog.rect)

  claim result

  before = (lens.destination(), lens.wanted_scroll(), lens.wanted_pointer())
  _ = lens.advance(time)
  if time >= lens.options().typing_pause { return lens.following() == :dialog }
  lens.is_dialog_waiting()
    and (lens.destination(), lens.wanted_scroll(), lens.wanted_pointer()) == before
}

// Closing a dialog that the view is still on returns exactly to the spot before it.
pub fn closing_returns_to_spot_before(
  edit lens: Magnifier,
  id: Int,
  dialog: Item,
  pause: Interval,
) -> Bool {
  proved require lens.is_at_rest(), not lens.is_open(id)

  claim result

  spot = lens.destination()
  lens.dialog_opened(id, dialog.rect, dialog.direction)
  if lens.is_dialog_waiting() or on_screen(dialog.rect, lens.screen()) is none { return true }
  _ = lens.advance(pause)
  lens.dialog_closed(id)
  lens.destination() == spot and lens.following() == :nothing
}

// Work outside the newest dialog makes this view the one to return to, as the calls that do the
// work claim. Clicking the dialog shut then returns exactly here, wherever the person has pointed
// or gone back to since.
pub fn closing_returns_to_last_work(
  edit lens: Magnifier,
  id: Int,
  area: Rect,
  calls: [Call],
  button: Point,
) {
  proved require lens.returns_to(id, area, lens.work_spot()), not lens.is_reading()
  proved require area.contains(button.pixel())

  claim lens.destination() == (old lens).destination()

  spec spot = lens.work_spot()
  spec view = lens.destination()
  for call in calls {
    invariant lens.returns_to(id, area, spot) and not lens.is_reading()
    invariant lens.screen() == (old lens).screen()
    invariant lens.view().width == view.width and lens.view().height == view.height

    match call {
      :wait(elapsed) => _ = lens.advance(elapsed)
      :pointer(point) => lens.pointer_moved(point)
      :click(point) if area.contains(point.pixel()) => lens.pointer_pressed(point)
      :back => _ = lens.go_back()
      else => {}
    }
  }

  lens.pointer_pressed(button)
  lens.dialog_closed(id)
}

// A press outside the newest dialog during an overview is work in the view that zooming straight
// back shows. Clicking the dialog shut returns exactly there.
pub fn closing_returns_to_work_in_overview(
  edit lens: Magnifier,
  zoom: Zoom,
  id: Int,
  area: Rect,
  point: Point,
  button: Point,
) -> ProofOnly<Bool> {
  proved require lens.top_dialog() is some(top) and top.id == id and top.area == area
  proved require not area.contains(point.pixel()), area.contains(button.pixel())

  claim result

  lens.set_zoom(zoom)
  spec is_plain_view = not lens.is_zooming() and lens.destination() != lens.screen()
  lens.set_zoom(100)
  prove if is_plain_view { lens.zoom_before_overview() == zoom }
  lens.pointer_pressed(point)
  prove if is_plain_view { lens.zoom_before_overview() == zoom }
  spec spot = lens.work_spot()
  lens.set_zoom(zoom)
  view = lens.destination()
  prove if is_plain_view { view == spot }
  lens.pointer_pressed(button)
  prove lens.returns_to(id, area, spot)
  lens.dialog_closed(id)
  proof_only(not is_plain_view or lens.destination() == view)
}

// Someone whose keys go to an item outside a dialog stays at their caret or focus when it closes.
pub fn closing_leaves_keyboard_alone(
  edit lens: Magnifier,
  id: Int,
  key: Key,
  report: Call,
) -> ProofOnly<Bool> {
  proved require lens.has_focus_outside(id), report is :caret(_) | :focus(_)

  claim result

  lens.key_pressed(key)
  make(edit lens, report)
  spec is_at_work = lens.following() is :caret | :focus and lens.has_focus_outside(id)

  // The focus was outside at the key too, so this can't be the keyboard's return.
  prove if is_at_work { lens.is_away_from_dialog(id) }
  before = (lens.destination(), lens.following(), lens.previous_spot())
  lens.dialog_closed(id)
  proof_only(
    not is_at_work or (lens.destination(), lens.following(), lens.previous_spot()) == before
  )
}

// Reading never gets past a pixel of a line, and never ends by itself, until it has shown that
// pixel. Anything may happen meanwhile, other than skipping lines or starting again.
pub fn reading_skips_nothing(
  edit lens: Magnifier,
  lines: [Line],
  from: Int?,
  target: Target,
  calls: [Call],
) -> ProofOnly<Bool> {
  proved require lines.get(target.number) is some(reported)
    and on_screen(reported.rect, lens.screen()) == target.line.rect
    and reported.direction == target.line.direction

  claim result

  has_started = lens.start_reading(lines, from)
  first = from else lens.reading_line() else return proof_only(false)
  if target.number < first { return proof_only(true) }

  spec var was_shown = target.is_shown_by(lens)
  var has_ended = false
  for call in calls {
    invariant was_shown or (target.is_ahead_of(lens) and not has_ended)

    match call {
      :wait(elapsed) => {
        was_undisturbed = lens.is_reading() and not lens.is_dialog_waiting()
        frame_skips_nothing(target, edit lens, elapsed)
        if was_undisturbed and not lens.is_reading() { has_ended = true }
      }
      :read(_, _, _) | :skip(_) => {}
      else => make(edit lens, call)
    }

    spec was_shown = was_shown or target.is_shown_by(lens)
  }

  proof_only(has_started and (was_shown or (target.is_ahead_of(lens) and not has_ended)))
}

// Any one pixel of the text, and the part of its line that's read, where they were at the start.
pub data Target { number: Size, line: Item, pixel: Point } where line.rect.contains(pixel.pixel())

// The line's whole thickness at the pixel.
spec fn Target.slice(self) -> Rect {
  if @line.direction is :left_to_right | :right_to_left {
    Rect { ..@line.rect, x: @pixel.x, width: 1 }
  } else {
    Rect { ..@line.rect, y: @pixel.y, height: 1 }
  }
}

// The view is still, and shows the slice, as far as that fits.
spec fn Target.is_shown_by(self, lens: Magnifier) -> Bool {
  lens.is_settled()
    and lens.following() == :text
    and shows(lens.view(), Item { ..@line, rect: @slice() })
}

// How far along its line the pixel is.
spec fn Target.offset(self) -> Int {
  match @line.direction {
    :left_to_right => @pixel.x - @line.rect.x
    :right_to_left => @line.rect.right() - 1 - @pixel.x
    :vertical_right_to_left | :vertical_left_to_right => @pixel.y - @line.rect.y
  }
}

// Reading hasn't got past the pixel.
spec fn Target.is_to_come(self, lens: Magnifier) -> Bool {
  lens.reader() is some(reader)
    and reader.has_line(@number, @line)
    and reader.line_number() <= @number
    and (reader.line_number() < @number or reader.gaze().offset <= @offset())
}

// Reading without a pane has yet to show the pixel, and hasn't got past it.
spec fn Target.is_ahead_of(self, lens: Magnifier) -> Bool {
  @is_to_come(lens) and lens.reader()?.viewport is none and not @is_shown_by(lens)
}

// One frame doesn't take reading past the pixel, or end it, without showing that pixel.
fn frame_skips_nothing(target: Target, edit lens: Magnifier, elapsed: Interval) {
  proved require lens.screen().contains(target.line.rect)

  claim lens.screen() == (old lens).screen()
  claim if target.is_ahead_of(old lens) { target.is_ahead_of(lens) or target.is_shown_by(lens) }
  claim if target.is_ahead_of(old lens) and (old lens).is_reading() {
    lens.is_reading() or (old lens).is_dialog_waiting()
  }

  _ = lens.advance(elapsed)
}

// Reading in a pane skips no pixel of a whole line, however the text scrolls. One only counts as
// shown where the reported scrolls have taken it, and while the pane shows it too.
pub fn reading_in_pane_skips_nothing(
  edit lens: Magnifier,
  lines: [Line],
  from: Int?,
  viewport: Viewport,
  target: Target,
  calls: [Call],
) -> ProofOnly<Bool> {
  proved require on_screen(viewport.pane.rect, lens.screen()) == viewport.area
  proved require lines.get(target.number) == target.line, target.line.rect.is_proper()
  proved require calls.size <= most_scrolls

  claim result

  if not lens.start_reading(lines, from, viewport.pane) { return proof_only(true) }
  first = from else lens.reading_line() else return proof_only(false)
  if target.number < first { return proof_only(true) }

  var x = 0, y = 0
  spec var was_shown = target.is_shown_in(viewport.area, x, y, lens)
  var has_ended = false
  for at, call in calls {
    invariant x.abs() <= at * (1 << 31) and y.abs() <= at * (1 << 31)
    invariant has_scrolled(lens, viewport, x, y)
    invariant was_shown or (target.is_ahead_in(viewport.area, x, y, lens) and not has_ended)

    match call {
      :wait(elapsed) => {
        was_undisturbed = lens.is_reading() and not lens.is_dialog_waiting()
        frame_in_pane_skips_nothing(target, viewport, x, y, edit lens, elapsed)
        if was_undisturbed and not lens.is_reading() { has_ended = true }
      }
      :scroll(pane, distance) => {
        lens.scrolled(pane, distance)
        if on_screen(pane.rect, lens.screen()) == viewport.area
            and pane.dialog == viewport.pane.dialog {
          x += distance.x
          y += distance.y
        }
      }
      :read(_, _, _) | :skip(_) => {}
      else => make(edit lens, call)
    }

    spec was_shown = was_shown or target.is_shown_in(viewport.area, x, y, lens)
  }

  proof_only(was_shown or (target.is_to_come(lens) and not has_ended))
}

// This many always add up exactly.
const most_scrolls = 1 << 30

spec fn has_scrolled(lens: Magnifier, viewport: Viewport, x: Int, y: Int) -> Bool {
  lens.reader() is some(reader)
    and reader.viewport == viewport
    and reader.moved.x == x
    and reader.moved.y == y
}

// The slice has moved by (x, y), and both the pane and the view show it. If it's thicker than
// the pane, that only goes for its first pixel.
spec fn Target.is_in_sight(self, area: Rect, x: Int, y: Int, view: Rect) -> Bool {
  opaque

  slice = @slice()
  width = if slice.width > area.width { 1 } else { slice.width }
  height = if slice.height > area.height { 1 } else { slice.height }
  left = x
    + if @line.direction == :vertical_right_to_left { slice.right() - width } else { slice.x }
  top = y + slice.y
  area.is_proper()
    and width > 0
    and height > 0
    and area.x <= left <= area.right() - width
    and area.y <= top <= area.bottom() - height
    and shows(view, Item { ..@line, rect: Rect(left, top, width, height) })
}

spec fn Target.is_shown_in(self, area: Rect, x: Int, y: Int, lens: Magnifier) -> Bool {
  lens.is_settled() and lens.following() == :text and @is_in_sight(area, x, y, lens.view())
}

// A view on the gaze shows each pixel of a step that began and ended inside the pane.
proof fn step_is_in_sight(target: Target, start: Reader?, area: Rect, lens: Magnifier) {
  spec view = lens.view()
  spec view_length = if target.line.direction.is_vertical { view.height } else { view.width }

  claim if start is some(before)
      and lens.reader() is some(now)
      and lens.is_reading()
      and lens.is_settled()
      and now.viewport?.area == area
      and before.viewport == now.viewport
      and before.moved == now.moved
      and before.gaze().line == target.line
      and now.gaze().line == target.line
      and before.wanted_scroll() is none
      and now.wanted_scroll() is none
      and before.gaze().offset <= target.offset() <= now.gaze().offset
      and now.gaze().offset - target.offset() <= view_length / 4 {
    target.is_in_sight(area, now.moved.x, now.moved.y, view)
  } by {
    cases target.line.direction
  }
}

spec fn Target.is_ahead_in(self, area: Rect, x: Int, y: Int, lens: Magnifier) -> Bool {
  @is_to_come(lens) and not @is_shown_in(area, x, y, lens)
}

// One frame doesn't take reading past the pixel, or end it, without showing that pixel in the pane.
fn frame_in_pane_skips_nothing(
  target: Target,
  viewport: Viewport,
  x: Int,
  y: Int,
  edit lens: Magnifier,
  elapsed: Interval,
) {
  proved require has_scrolled(lens, viewport, x, y)

  spec area = viewport.area
  spec was_ahead = target.is_ahead_in(area, x, y, old lens)

  claim has_scrolled(lens, viewport, x, y)
  claim if was_ahead {
    target.is_to_come(lens) or target.is_shown_in(area, x, y, lens)
  }

  claim if was_ahead and (old lens).is_reading() {
    lens.is_reading() or (old lens).is_dialog_waiting()
  }

  // If the gaze were on the pixel and free to move, the pixel would have been shown.
  spec start = lens.reader()
  proof step_is_in_sight(target, start, area, lens)

  // So any step that passes it began before it, and the new view shows all of that step.
  _ = lens.advance(elapsed)
  proof step_is_in_sight(target, start, area, lens)
}

// Reading never waits for good: the scroll that it wants ends the wait, if one report can give it.
pub fn wanted_scroll_ends_wait(edit lens: Magnifier, wanted: Scroll) {
  proved require lens.is_reading(), lens.wanted_scroll() == wanted
  proved require max(wanted.distance.x.abs(), wanted.distance.y.abs()) < (1 << 31) - 1

  claim lens.is_reading() and lens.wanted_scroll() is none

  lens.scrolled(wanted.pane, wanted.distance)
}

// Reading doesn't stall: a frame that's long enough for one pixel gets further, or ends it.
pub fn reading_never_stalls(edit lens: Magnifier, elapsed: Interval) {
  proved require lens.is_reading(), lens.is_settled(), lens.wanted_scroll() is none
  proved require elapsed.micros() * lens.options().reading_speed >= 1_000_000

  claim if lens.is_reading() {
    (old lens).reader() is some(before)
      and lens.reader() is some(now)
      and (now.line_number() > before.line_number()
        or (now.line_number() == before.line_number() and now.gaze().offset > before.gaze().offset))
  }

  _ = lens.advance(elapsed)
}
