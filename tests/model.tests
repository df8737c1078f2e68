// The rules in README.md and NOTES.md for what's followed and for the way back, written plainly.
// It doesn't frame anything or pan along text, so it asks the real Magnifier where the view is
// going, which line is being read, and which scroll reading waits for.

import magnifier {
  Distance, Following, Key, Line, Magnifier, Options, Pane, Point, Rect, Scroll, Zoom,
}
import ./desk { desk_middle, desk_screen }
import ./events { Event, Place, play, zoom_at }

type Doing = pointing | typing | commanding | reading | watching

// A caret, a focus or a dialog has a place and a direction, just as a line does.
data Keyboard { caret: Line? = none, focus: Line? = none }
data WayBack { spot: Spot, spots: List<Spot>, seen: Rect }
data Work { way_back: WayBack, item: Line?, done_in: Int?, keyboard: Keyboard = Keyboard {} }

data Spot { stood: Rect, dialog: Int?, pane: Pane? = none, across: Int = 0, down: Int = 0 }

// Scrolls of one pane. `spot_left` says that the one spot since the first is from the same view,
// and was left before the text was seen, or by a caret or a focus with no new key.
data Scrolling {
  pane: Pane,
  from: Spot,
  seen_at: Duration,
  across: Int = 0,
  down: Int = 0,
  until: Duration = 0s,
  has_jumped: Bool = false,
  spots_since: Int = 0,
  spot_left: Bool = false,
}

fn is_same_pane(a: Pane, b: Pane) -> Bool {
  a.dialog == b.dialog and shared_part(a.rect, desk_screen) == shared_part(b.rect, desk_screen)
}

fn Spot.would_belong_to(self, pane: Pane) -> Bool {
  if @pane is some(own) { return is_same_pane(own, pane) }
  center = Rect(@stood.x + @stood.width / 2, @stood.y + @stood.height / 2, 1, 1)
  @dialog == pane.dialog and is_inside(center, pane.rect)
}

fn Spot.scroll(edit self, pane: Pane, distance: Distance) {
  if not @would_belong_to(pane) { return }
  @pane = @pane else pane
  @across += distance.x
  @down += distance.y
}

fn Spot.has_moved(self) -> Bool { (@across, @down) != (0, 0) }

fn Spot.carried(self, rect: Rect) -> Rect {
  Rect { ..rect, x: rect.x + @across, y: rect.y + @down }
}

fn Spot.is_out_of_reach(self) -> Bool {
  pane = @pane else return false
  showed = shared_part(@stood, pane.rect) else panic("the pane is under its desk_middle")
  not is_inside(@carried(showed), pane.rect) or not is_inside(@carried(showed), desk_screen)
}

fn Spot.leads_to(self) -> Rect {
  if @is_out_of_reach() { @stood } else { @carried(@stood) }
}

fn is_last(spot: Spot, spots: [Spot]) -> Bool {
  last = spots.last() else return false
  if spot.has_moved() { last == spot } else { last.stood == spot.stood and not last.has_moved() }
}

fn WayBack.scroll(edit self, pane: Pane, distance: Distance) {
  @spot.scroll(pane, distance)
  for edit spot in @spots { spot.scroll(pane, distance) }
}

data Dialog {
  id: Int,
  place: Line,
  keyboard: Keyboard,
  way_back: WayBack? = none,
  waits_for_pause: Bool = false,
  work: Work? = none,
  work_by_last_key: Work? = none,
}

// It's yet to be shown, or was shown in an overview whose place is away from that dialog.
fn Dialog.only_takes_keyboard_from(self, area: Rect) -> Bool {
  way_back = @way_back else return true
  shared_part(way_back.seen, area) is not none and shared_part(way_back.spot.stood, area) is none
}

fn Dialog.old_keyboard(self) -> Keyboard { @work?.keyboard else @keyboard }

fn Keyboard.or_else(self, other: Keyboard) -> Keyboard {
  Keyboard { caret: @caret else other.caret, focus: @focus else other.focus }
}

// The caret starts just past the focused item's last pixel.
fn Keyboard.is_at_end(self) -> Bool {
  caret = @caret else return false
  focus = @focus else return false
  Rect { x, y, width, height } = focus.rect
  if caret.direction is :left_to_right | :right_to_left {
    caret.rect.x == x + width and shared_part(caret.rect, Rect(x + width, y, 1, height)) is not none
  } else {
    caret.rect.y == y + height
      and shared_part(caret.rect, Rect(x, y + height, width, 1)) is not none
  }
}

fn Keyboard.has_caret_of(self, area: Rect) -> Bool {
  @may_be_in(area) and (is_in(@caret, area) or @is_at_end())
}

fn Keyboard.may_be_in(self, area: Rect) -> Bool {
  target = @focus else @caret
  target is none or is_in(target, area)
}

pub type Model {
  pub readonly following: Following = :nothing,
  pub readonly view: Rect = desk_middle,
  pub readonly wanted_pointer: Point? = none,
  options: Options,
  zoom: Zoom = 400,
  now: Duration = 0s,
  doing: Doing = :pointing,
  pointer: Point? = none,
  has_seen_pointer: Bool = false,
  pointed_at: Point? = none,
  rest: Point? = none,
  is_palm_down: Bool = false,
  held_until: Duration = 0s,
  typing_until: Duration = 0s,
  keyboard: Keyboard = Keyboard {},
  last_key_went_to: Keyboard = Keyboard {},
  before_burst: Keyboard = Keyboard {},
  burst_until: Duration = 0s,
  coming_back: Keyboard = Keyboard {},
  is_focus_owed: Bool = false,
  focus_moved_at: Duration = 0s,
  dialogs: List<Dialog> = [],
  shown_id: Int = 0,
  work: Work? = none,
  lines: List<Line?> = [],
  reading_pane: Pane? = none,
  awaited_line: Size? = none,
  // The dialog that the person was at before the event.
  was_at: Int? = none,
  was_at_before_reach: Int? = none,
  spots: List<Spot> = [],
  scrollings: List<Scrolling> = [],
  gone_back_to: Spot? = none,
  jumping_until: Duration = 0s,
  // What a caret or a focus left, if the latest jump is only part of a scroll's.
  drifted_from: Spot? = none,
  has_acted: Bool = false,
  // These last from the first step out, or from the overview, until the zooming is over.
  zoomed_out_from: Spot? = none,
  zoom_at_start: Zoom = 400,
  zoomed_out_to: Rect? = none,
  before_overview: Spot? = none,
  zoom_before_overview: Zoom = 400,
  // Where zooming straight back from an overview would land, after the event.
  view_back_in: Rect = desk_middle,
  last_before_overview: Rect? = none,
  stand_in: Spot? = none,
  spots_before_landing: List<Spot>? = none,
}

pub fn Model.new(options: Options) -> Model { Model { options } }

pub fn Model.is_reading(self) -> Bool { @doing == :reading }

pub fn Model.is_dialog_waiting(self) -> Bool {
  @dialogs.last() is some(newest) and newest.way_back is none
}

pub fn Model.previous_spot(self) -> Rect? { @resized(@spots[try @find_previous()].leads_to()) }

fn Model.find_previous(self) -> Size? {
  at = try @spots.find_last_where(
    spot => spot.is_out_of_reach() or @resized(spot.leads_to()) != @view
  )
  if @view == desk_screen and at != @spots.size - 1 { none } else { at }
}

// Leaves out what reading wants.
pub fn Model.wanted_scroll(self) -> Scroll? {
  spot = try @gone_back_to
  Scroll { pane: try spot.pane, distance: Distance(-spot.across, -spot.down) }
}

// Takes an event that the real Magnifier has just taken, going from `before` to `after`.
pub fn Model.apply(edit self, event: Event, before: Magnifier, after: Magnifier) {
  var trial = @without_waiting_dialogs(before, event)
  to = trial.destination()
  trial.set_zoom(@zoom_before_overview)
  @view_back_in = trial.destination()
  @was_at = @dialog_here(before)
  match event {
    :wait(millis) => @wait(millis * 1ms, to, after)
    :point(position) => @move_pointer(position.point(), to)
    :click(position) => @click(position.point(), to)
    :key(key) => @press(key, to)
    :caret(place) => @move_caret(seen(place, Rect { ..place.rect(), width: 0 }), to)
    :hide_caret => @move_caret(none, to)
    :focus(place) => @move_focus(seen(place, place.rect()), to, after)
    :lose_focus => @move_focus(none, to, after)
    :open(id, place) => if seen(place, place.rect()) is some(item) {
      @open(id, item, to, after)
    } else if @dialogs.find_where(each => each.id == id and each.way_back is none) is some(at) {
      _ = @remove(at)
    }
    :close(id) => @close(id, before)
    :read(places) => {
      lines = places.map(place => seen(place, place.rect()))
      if lines.any(line => line is not none) {
        @lines = lines
        @reading_pane = none
        @read(to, after)
      }
    }
    :read_in(window, places, from) => @read_in(window.pane(), places, from, to, after)
    :scroll(window, across, down) => @scroll(window.pane(), Distance(10 * across, 10 * down), after)
    :do_wanted_scroll => if before.wanted_scroll() is some(wanted) {
      @scroll(wanted.pane, wanted.distance, after)
    }
    :pause => if @is_reading() { @begin(:watching) }
    :resume | :skip(_) => if not @lines.is_empty() { @read(to, after) }
    :back => @go_back()
    :zoom(level) => @zoom_to(zoom_at(level), to)
    :tune(tuning) => {
      @options = tuning.options()
      @view = to
    }
  }

  is_wish_over = event is :key(_) | :click(_)
    or (event is :back and before.previous_spot() is not none)
    or @is_reading()
    or @view != before.destination()
    or not @options.bring_pointer
  if is_wish_over { @wanted_pointer = none }
}

// One event may move the view twice, if it also lets a dialog be shown. This is the first move.
fn Model.without_waiting_dialogs(self, before: Magnifier, event: Event) -> Magnifier {
  var lens = copy before
  for dialog in @dialogs {
    if dialog.way_back is none { lens.dialog_closed(dialog.id) }
  }

  play(edit lens, event)
  lens
}

fn Model.begin(edit self, doing: Doing) {
  @doing = doing
  @gone_back_to = none
  @rest = @pointer
  @is_palm_down = false
  @held_until = @now + @options.pointer_hold
  @coming_back = Keyboard {}
  @is_focus_owed = false
}

fn Model.is_at_keys(self) -> Bool { @doing is :typing | :commanding }

fn Model.wait(edit self, time: Duration, to: Rect, after: Magnifier) {
  if @now < @burst_until <= @now + time { @count_work(@keyboard) }
  @now += time
  @scrollings.retain(each => @now < each.until)
  if @now >= @jumping_until { @drifted_from = none }
  @offer_dialog(after)
  if not @is_reading() { return }
  @view = to
  if after.is_reading() { return @work_at_line(after) }
  @begin(:watching)
  @offer_dialog(after)
}

fn Model.move_pointer(edit self, point: Point, to: Rect) {
  @pointer = point
  rest = @rest else point
  @rest = rest
  is_far = max((point.x - rest.x).abs(), (point.y - rest.y).abs()) > @options.jitter
  is_first = not replace(edit @has_seen_pointer, true)
  if @doing == :pointing or @wanted_pointer is not none or (is_far and @now >= @held_until) {
    is_reach = @options.bring_pointer and @following != :pointer and not is_first
    if not @options.bring_pointer { @let_dialogs_in() }
    if is_reach { @reach(point, to) } else { @point_at(point, to) }
  } else if @now < @held_until and (is_far or @is_palm_down) {
    @is_palm_down = true
    @rest = point
  }
}

fn Model.reach(edit self, point: Point, to: Rect) {
  @keep_dialogs_waiting()
  if is_inside(Rect(point.x, point.y, 1, 1), @view) {
    @wanted_pointer = none
    return @point_at(point, to)
  }

  @doing = :pointing
  @gone_back_to = none
  @following = :nothing
  @was_at_before_reach = @was_at
  middle_of_view = Point(@view.x + @view.width / 2, @view.y + @view.height / 2)
  @wanted_pointer = @wanted_pointer else middle_of_view
}

// A press out of sight takes the view anew.
fn Model.click(edit self, point: Point, to: Rect) {
  pixel = Rect(point.x, point.y, 1, 1)
  if is_inside(pixel, desk_screen) and not is_inside(pixel, @view) { @stop_following(:pointer) }
  if @pointer != point { @pointer = none }
  @let_dialogs_in()
  @has_acted = true
  @point_at(point, to)
  @work_at(pixel)
}

fn Model.point_at(edit self, point: Point, to: Rect) {
  @doing = :pointing
  @gone_back_to = none
  @pointed_at = point
  @turn_to(:pointer, to)
}

fn Model.is_pausing_for(self, dialog: Dialog) -> Bool {
  @now < @typing_until and (@doing == :typing or dialog.waits_for_pause)
}

fn Model.keep_dialogs_waiting(edit self) {
  @typing_until = @now + @options.typing_pause
  for at in 0..@dialogs.size {
    @dialogs[at].waits_for_pause = @dialogs[at..].all(dialog => dialog.way_back is none)
  }
}

fn Model.let_dialogs_in(edit self) {
  for edit dialog in @dialogs { dialog.waits_for_pause = false }
}

fn Model.press(edit self, key: Key, to: Rect) {
  for at in 0..@dialogs.size {
    is_next = @dialogs[at..].all(dialog => dialog.way_back is none)
    @dialogs[at].waits_for_pause = is_next and @is_pausing_for(@dialogs[at])
  }

  @has_acted = true
  @begin(if key == :typing { :typing } else { :commanding })
  @typing_until = @now + @options.typing_pause
  @last_key_went_to = @keyboard
  @burst_until = @now
  if key == :typing and (@is_caret_in_focus() or @keyboard.is_at_end()) { @turn_to(:caret, to) }
  @stop_following(:pointer)
  @work_at_keys()
  @finish_work(@keyboard)
  for edit dialog in @dialogs { dialog.work_by_last_key = dialog.work }
}

fn Model.is_caret_in_focus(self) -> Bool {
  caret = @keyboard.caret else return false
  focus = @keyboard.focus else return true
  shared_part(caret.rect, focus.rect) is not none
}

fn Model.go_on_with_burst(edit self) {
  if @now >= @burst_until { @before_burst = @coming_back.or_else(@keyboard) }
  @burst_until = @now + 100ms
}

fn Model.move_caret(edit self, caret: Line?, to: Rect) {
  if caret != @keyboard.caret { @go_on_with_burst() }
  has_moved = caret != @keyboard.caret and caret != @coming_back.caret
  if has_moved and caret is not none { @coming_back = Keyboard {} }
  @keyboard.caret = caret
  if caret is none {
    is_soon = @now - @focus_moved_at < 500ms
    if @is_focus_owed and is_soon and @is_at_keys() and @keyboard.focus is not none {
      @key_to(:focus, to)
    }

    @is_focus_owed = false
    @stop_following(:caret)
  } else if @following == :caret or (has_moved and @is_at_keys()) {
    @key_to(:caret, to)
  }
}

fn Model.move_focus(edit self, focus: Line?, to: Rect, after: Magnifier) {
  is_different = focus != @keyboard.focus
  if is_different { @go_on_with_burst() }
  if is_different { @focus_moved_at = @now }
  @keyboard.focus = focus
  if focus is none { return @stop_following(:focus) }

  has_moved = is_different and focus != @coming_back.focus
  if has_moved { @coming_back = Keyboard {} }
  if has_moved and @is_at_keys() {
    @is_focus_owed = @is_caret_in_focus() or (@doing == :typing and @keyboard.caret is not none)
    if @is_caret_in_focus() {
      @key_to(:caret, to)
    } else if @is_focus_owed {
      @stop_following(:focus)
    } else {
      @key_to(:focus, to)
    }
  } else if is_different {
    @stop_following(:focus)
  }

  @offer_dialog(after)
}

fn Model.read(edit self, to: Rect, after: Magnifier) {
  is_new_wait = after.wanted_scroll() is not none and @awaited_line != after.reading_line()
  if is_new_wait { @stop_following(:text) }
  @turn_to(:text, to)
  @begin(:reading)
  @let_dialogs_in()
  @work_at_line(after)
}

fn Model.read_in(edit self, pane: Pane, places: [Place], from: Int?, to: Rect, after: Magnifier) {
  lines = places.map(place => whole_line(place))
  has_start = if from is some(first) {
    lines[min(first, lines.size)..].any(line => line is not none)
  } else {
    area = shared_part(pane.rect, desk_screen) else return
    lines.any(line => line is some(found) and shared_part(found.rect, area) is not none)
  }

  if not has_start { return }
  if @reading_pane != pane { @awaited_line = none }
  @lines = lines
  @reading_pane = pane
  @read(to, after)
}

fn Model.scroll(edit self, pane: Pane, distance: Distance, after: Magnifier) {
  if distance == Distance(0, 0) { return }
  var here = @spot_for(Spot { stood: @view, dialog: @was_at })
  is_wanted = @wanted_scroll() is some(wanted) and is_same_pane(wanted.pane, pane)
  counts =
    here.would_belong_to(pane) and here.stood != desk_screen and not is_wanted and not @is_reading()
  here.scroll(pane, distance)
  @move_places(pane, distance)
  if counts { @count_scroll(here, pane, distance) }

  if @is_reading() and @reading_pane is some(own) and is_same_pane(own, pane) {
    @view = after.destination()
    @work_at_line(after)
  }
}

fn Model.move_places(edit self, pane: Pane, distance: Distance) {
  for edit spot in @spots { spot.scroll(pane, distance) }
  for edit scrolling in @scrollings { scrolling.from.scroll(pane, distance) }
  if edit @spots_before_landing is some(spots) {
    for edit spot in spots { spot.scroll(pane, distance) }
  }

  if edit @drifted_from is some(spot) { spot.scroll(pane, distance) }
  if edit @before_overview is some(spot) { spot.scroll(pane, distance) }
  if edit @stand_in is some(spot) { spot.scroll(pane, distance) }
  if edit @zoomed_out_from is some(spot) { spot.scroll(pane, distance) }
  if edit @gone_back_to is some(spot) { spot.scroll(pane, distance) }
  if edit @work is some(work) { work.way_back.scroll(pane, distance) }
  for edit dialog in @dialogs {
    if edit dialog.way_back is some(way_back) { way_back.scroll(pane, distance) }
    if edit dialog.work is some(work) { work.way_back.scroll(pane, distance) }
    if edit dialog.work_by_last_key is some(work) { work.way_back.scroll(pane, distance) }
  }

  if @gone_back_to?.has_moved() == false { @gone_back_to = none }
  if @zoomed_out_from is some(from) and @is_far(from.across, from.down) { @zoomed_out_from = none }
}

fn Model.count_scroll(edit self, here: Spot, pane: Pane, distance: Distance) {
  is_sudden = @is_far(distance.x, distance.y)
  if is_sudden and @has_acted {
    @scrollings.retain(each => not is_same_pane(each.pane, pane) or @now < each.seen_at)
  }

  if @scrollings.is_empty() { @has_acted = false }
  if not @scrollings.any(each => is_same_pane(each.pane, pane)) {
    @scrollings.push(Scrolling { pane, from: here, seen_at: @after_glide() })
  }

  at = @scrollings.find_where(each => is_same_pane(each.pane, pane)) else panic("it was added")
  @scrollings[at].across += distance.x
  @scrollings[at].down += distance.y
  @scrollings[at].until = @after_glide()
  if is_sudden { @scrollings[at].seen_at = @after_glide() }
  scrolling = @scrollings[at]
  if not @is_far(scrolling.across, scrolling.down) { return }

  if not scrolling.has_jumped { @leave_text(scrolling) }
  @scrollings[at].has_jumped = true
  if @view != desk_screen and @before_overview is some(place) { @put_behind(place, 1) }
  @end_zooming_at(@view, true)
}

fn Model.leave_text(edit self, scrolling: Scrolling) {
  if scrolling.spot_left {
    _ = @spots.pop()
    @count_spots(-1)
  } else if scrolling.spots_since > 0 {
    return @put_behind(scrolling.from, scrolling.spots_since)
  }

  is_jumping = @now < @jumping_until
  if scrolling.spot_left or not is_jumping { @note(scrolling.from) }
  if not is_jumping { @jumping_until = scrolling.seen_at }
}

fn Model.put_behind(edit self, spot: Spot, count: Int) {
  if count > @spots.size or count > @options.spots_kept { return }
  (older, newer) = (@spots[..@spots.size - count], @spots.last_items(count))
  if is_last(spot, older) or is_last(spot, newer[..1]) { return }
  @spots = older.last_items(@options.spots_kept - count) + [spot] + newer
}

fn Model.after_glide(self) -> Duration { @now + max(@options.glide_time, 100ms) }

fn Model.is_far(self, across: Int, down: Int) -> Bool {
  4 * across.abs() > @view.width or 4 * down.abs() > @view.height
}

// The newest dialog that has been shown, and that the view is on.
fn Model.dialog_here(self, lens: Magnifier) -> Int? {
  if @following == :text and @reading_pane is some(pane) { return pane.dialog }
  if @following == :nothing and @doing == :pointing {
    return if @dialogs.any(each => each.id == @was_at_before_reach) {
      @was_at_before_reach
    } else {
      none
    }
  }

  @dialogs.last_where(dialog => @is_at(dialog, lens) and not @is_only_beside(dialog))?.id
}

// They would be at it for a closing, but aren't for a place.
fn Model.is_only_beside(self, dialog: Dialog) -> Bool {
  (area, focus) = (dialog.place.rect, @keyboard.focus)
  match @following {
    :caret | :focus => not @has_keys_in(area)
    :nothing => @is_at_keys() and focus is not none and not is_in(focus, area)
    else => false
  }
}

fn Model.key_to(edit self, following: Following, to: Rect) {
  @turn_to(following, to)
  @work_at_keys()
}

fn Model.work_at_line(edit self, lens: Magnifier) {
  @awaited_line = if lens.wanted_scroll() is none { none } else { lens.reading_line() }
  if @awaited_line is not none { return }
  if @reading_pane is some(pane) {
    done_in = @dialogs.last_where(dialog => dialog.id == pane.dialog)?.id
    way_back = @way_back_from_work(pane.dialog)
    @do_work(Work { way_back, item: none, done_in })
  } else if lens.reading_line() is some(number) and @lines[number] is some(line) {
    @work_at(line.rect)
  }
}

fn Model.work_at(edit self, rect: Rect) {
  done_in = @dialogs.last_where(dialog => is_inside(rect, dialog.place.rect))?.id
  dialog =
    @dialogs.last_where(each => each.way_back is not none and is_inside(rect, each.place.rect))?.id
  @do_work(Work { way_back: @way_back_from_work(dialog), item: none, done_in })
}

// Within a burst of reports, only where the keyboard ends up counts.
fn Model.work_at_keys(edit self) {
  if @following is not :caret | :focus { return }
  item = if @following == :caret { @keyboard.caret } else { @keyboard.focus }
  done_in = @dialogs.last_where(dialog => @has_keys_in(dialog.place.rect))?.id
  dialog =
    @dialogs.last_where(each => each.way_back is not none and @has_keys_in(each.place.rect))?.id
  work = Work { way_back: @way_back_from_work(dialog), item, done_in }
  if @now < @burst_until { @work = work } else { @do_work(work) }
}

fn Model.do_work(edit self, work: Work) {
  @count_work(@keyboard)
  @work = work
  @count_work(@keyboard)
}

fn Model.finish_work(edit self, keyboard: Keyboard) {
  @count_work(keyboard)
  @work = none
}

// Work is elsewhere for the dialogs that are newer than the one that it's in.
fn Model.count_work(edit self, keyboard: Keyboard) {
  work = @work else return
  first = (@dialogs.find_where(dialog => dialog.id == work.done_in) else -1) + 1
  var theirs = keyboard
  for at in reverse first..@dialogs.size {
    area = @dialogs[at].place.rect
    if theirs.may_be_in(area) {
      theirs = Keyboard { caret: if theirs.has_caret_of(area) { none } else { theirs.caret } }
    }

    @dialogs[at].work = Work { ..work, keyboard: theirs.or_else(@dialogs[at].old_keyboard()) }
  }
}

// Work during an overview counts as done after zooming straight back.
fn Model.way_back_from_work(self, dialog: Int?) -> WayBack {
  var closer = copy self
  if @view == desk_screen and @before_overview is not none {
    closer.zoom_to(@zoom_before_overview, @view_back_in)
  }

  closer.way_back_at(Spot { stood: closer.view, dialog })
}

fn Model.way_back_at(self, seen: Spot) -> WayBack {
  spot = @spot_for(seen)
  spots = if is_last(spot, @spots) { @spots[..@spots.size - 1] } else { @spots[..] }
  WayBack { spot, spots: copy spots, seen: seen.stood }
}

fn Model.open(edit self, id: Int, place: Line, to: Rect, after: Magnifier) {
  is_news = not @dialogs.any(dialog => dialog.id == id and dialog.place == place)
  if is_news and @work is some(work) and is_in(work.item, place.rect) { @work = none }
  if @dialogs.find_where(dialog => dialog.id == id) is some(at) {
    @dialogs[at].place = place
    if is_news and @following == :dialog and @shown_id == id { @turn_to(:dialog, to) }
  } else {
    var keyboard = @coming_back.or_else(@keyboard)
    if @now < @burst_until {
      was_taken = (keyboard.focus != @before_burst.focus and is_in(keyboard.focus, place.rect))
        or (keyboard.caret != @before_burst.caret and is_in(keyboard.caret, place.rect))
      keyboard = if was_taken { @before_burst } else { keyboard.or_else(@before_burst) }
    }

    @finish_work(keyboard)
    @dialogs.push(Dialog { id, place, keyboard })
  }

  @offer_dialog(after)
}

fn Model.offer_dialog(edit self, after: Magnifier) {
  if not @is_dialog_waiting() { return }
  newest = @dialogs.size - 1
  is_busy = @is_reading() or @is_pausing_for(@dialogs[newest])
  has_focus = @keyboard.focus is some(focus) and is_inside(focus.rect, @dialogs[newest].place.rect)
  if is_busy and not has_focus { return }

  is_detour = @now < @jumping_until and @following != :dialog
  @was_at = @dialog_here(after)
  spot = if is_detour and (@drifted_from else @spots.last()) is some(origin) {
    Spot { ..origin, stood: @resized(origin.stood) }
  } else {
    Spot { stood: @view, dialog: @was_at }
  }

  @finish_work(@keyboard)
  @dialogs[newest] = Dialog {
    ..@dialogs[newest],
    way_back: @way_back_at(spot),
    work: none,
    work_by_last_key: none,
  }

  @shown_id = @dialogs[newest].id
  @turn_to(:dialog, after.destination())
  @let_dialogs_in()
  @begin(:watching)
}

fn Model.close(edit self, id: Int, before: Magnifier) {
  at = @dialogs.find_where(dialog => dialog.id == id) else return
  is_at_it = @dialogs.find_last_where(dialog => @is_at(dialog, before)) == at
  @count_work(@keyboard)
  if is_at_it { @work = none }
  if is_at_it and @has_keyboard_left(@dialogs[at]) {
    for edit dialog in @dialogs { dialog.work = dialog.work_by_last_key }
  }

  closed = @remove(at)
  way_back = closed.way_back else return
  var heir = at
  while @dialogs.get(heir) is some(waiting)
      and waiting.only_takes_keyboard_from(closed.place.rect) {
    if waiting.keyboard.may_be_in(closed.place.rect) {
      @dialogs[heir].keyboard = closed.old_keyboard()
    }

    heir += 1
  }

  if @dialogs.get(heir) is some(next)
      and next.way_back is some(next_way)
      and shared_part(next_way.spot.stood, closed.place.rect) is not none {
    @dialogs[heir] = Dialog {
      ..next,
      keyboard: closed.keyboard,
      way_back,
      work: next.work else closed.work,
      work_by_last_key: next.work_by_last_key else closed.work_by_last_key,
    }

    if closed.work is none { return }
  }

  if not is_at_it { return }
  home = closed.work?.way_back else way_back
  @return_to(home)
  if home.spot.is_out_of_reach() { @jump_from(home.spot) }
  @begin(if @is_at_keys() { @doing } else { :watching })
  @coming_back = closed.old_keyboard()
  @burst_until = @now
}

// Work in a dialog goes with it.
fn Model.remove(edit self, at: Size) -> Dialog {
  gone = @dialogs.remove(at)
  if @work?.done_in == gone.id { @work = none }
  for edit dialog in @dialogs {
    if dialog.work?.done_in == gone.id { dialog.work = gone.work }
    if dialog.work_by_last_key?.done_in == gone.id {
      dialog.work_by_last_key = gone.work_by_last_key
    }
  }

  gone
}

fn Model.is_at(self, dialog: Dialog, lens: Magnifier) -> Bool {
  if dialog.way_back is none { return false }
  area = dialog.place.rect
  match @following {
    :nothing => shared_part(@view, area) is not none
    :pointer => @pointed_at is some(point) and is_inside(Rect(point.x, point.y, 1, 1), area)
    :caret | :focus => @has_keys_in(area) or @has_keyboard_left(dialog)
    :dialog => @shown_id == dialog.id
    :text if @reading_pane is some(pane) => pane.dialog == dialog.id
    :text => lens.reading_line() is some(number) and is_in(@lines[number], area)
  }
}

// The caret or the focus that's followed belongs to a dialog.
fn Model.has_keys_in(self, area: Rect) -> Bool {
  Keyboard { caret, focus } = @keyboard
  if @following == :focus { return is_in(focus, area) }
  is_left_behind = @last_key_went_to.has_caret_of(area) and caret == @last_key_went_to.caret
  @keyboard.has_caret_of(area) or is_left_behind
}

// A key in the dialog has sent what's followed back to its old place, or on to the next dialog.
fn Model.has_keyboard_left(self, dialog: Dialog) -> Bool {
  if not @last_key_went_to.may_be_in(dialog.place.rect) { return false }
  Keyboard { caret, focus } = @keyboard
  home = dialog.work_by_last_key?.keyboard else dialog.keyboard
  is_in_next = @is_dialog_waiting() and is_in(caret, @dialogs[@dialogs.size - 1].place.rect)
  (@following == :caret and (caret == home.caret or is_in_next))
    or (@following == :focus and focus == home.focus)
}

fn Model.turn_to(edit self, following: Following, to: Rect) {
  is_move = match following {
    :pointer => false
    :caret => @is_far(to.x - @view.x, to.y - @view.y)
    else => to != @view
  }

  is_jump = is_move or following != @following
  here = @spot_for(Spot { stood: @view, dialog: @was_at })
  if is_jump and following is :caret | :focus and not @has_acted {
    @drift_from(here, following == @following and not @is_far(to.x - @view.x, to.y - @view.y))
  } else if is_jump {
    @jump_from(here)
  }

  // The pushes of a followed pointer may come between the steps of a zoom.
  if is_jump or following != :pointer { @end_zooming_at(to, is_jump) }
  @following = following
  @view = to
}

fn Model.end_zooming_at(edit self, to: Rect, is_jump: Bool) {
  if @zoomed_out_from is some(from) and @resized(from.stood) != to { @zoomed_out_from = none }
  if to != desk_screen and (is_jump or to != @view) { @end_overview() }
}

fn Model.jump_from(edit self, spot: Spot) {
  if spot.stood == desk_screen { return }
  if @now >= @jumping_until { @note(spot) }
  if @drifted_from.take() is some(seen) { @note(seen) }
  @jumping_until = @after_glide()
  @has_acted = false
}

// A caret or a focus has left a spot, with no new key.
fn Model.drift_from(edit self, spot: Spot, is_slight: Bool) {
  if spot.stood == desk_screen { return }
  is_new = @now >= @jumping_until
  is_with_long_scroll = @scrollings.any(each => each.has_jumped)
  has_spot = @scrollings.any(each => not is_new or each.spots_since > 0)
  if is_slight and (is_with_long_scroll or has_spot) { return }

  if is_with_long_scroll or @drifted_from is not none {
    if is_new { @drifted_from = spot }
  } else if is_new {
    @note(spot, is_drift: true)
  }

  @jumping_until = @after_glide()
}

fn Model.end_jump(edit self) {
  @jumping_until = @now
  @drifted_from = none
}

fn Model.note(edit self, spot: Spot, is_drift: Bool = false) {
  if is_last(spot, @spots) {
    @count_spots(-1)
    @spots[@spots.size - 1] = spot
  } else {
    @spots = @spots.last_items(@options.spots_kept) + [spot]
  }

  @count_spots(1)
  for edit each in @scrollings {
    is_only_one = each.spots_since == 1 and spot.pane is none and spot.stood == each.from.stood
    each.spot_left = is_only_one and (is_drift or @now < each.seen_at)
  }
}

fn Model.count_spots(edit self, change: Int) {
  for edit each in @scrollings {
    each.spots_since = (each.spots_since + change).clamp(0, @spots.size)
    each.spot_left = false
  }
}

fn Model.spot_for(self, seen: Spot) -> Spot {
  spot = @stand_in else return seen
  has_same_text = (spot.across, spot.down) == (seen.across, seen.down)
  if seen.stood == desk_screen or (@resized(spot.stood) == seen.stood and has_same_text) {
    spot
  } else {
    seen
  }
}

fn Model.zoom_to(edit self, zoom: Zoom, to: Rect) {
  old_zoom = replace(edit @zoom, zoom)
  (left, here) = (@view, @spot_for(Spot { stood: @view, dialog: @was_at }))
  @view = to
  if to.width == left.width { return }
  is_out = to.width > left.width
  is_going_on = @zoomed_out_to == left and @zoomed_out_from is not none
  from = if is_going_on { @zoomed_out_from else here } else { here }
  zoom_at_start = if is_going_on { @zoom_at_start } else { old_zoom }
  is_short_of_start = from.stood.width < to.width and @resized(from.stood) == to
  @zoomed_out_from = none
  if to != desk_screen
      and ((is_out and @before_overview != from) or (is_going_on and is_short_of_start)) {
    @zoomed_out_from = from
    @zoom_at_start = zoom_at_start
    @zoomed_out_to = to
  }

  if @before_overview is some(place) and (not is_out or from == place) { return @land(place) }
  if to != desk_screen { return }

  // The place before a first overview stays on the way back.
  if @before_overview is some(first) and not is_last(first, @spots) { @note(first) }
  @end_overview()
  @before_overview = from
  @zoom_before_overview = zoom_at_start
  @last_before_overview = left
  @stand_in = from
}

// Each step in from an overview replaces the one before.
fn Model.land(edit self, place: Spot) {
  if @spots_before_landing.take() is some(spots) {
    @spots = spots
    @count_spots(-1)
    @end_jump()
  }

  is_elsewhere = @resized(place.stood) != @view and @last_before_overview != @view
  if is_elsewhere or (place.has_moved() and @view != desk_screen) {
    if not is_last(place, @spots) {
      @spots_before_landing = copy @spots.last_items(@options.spots_kept)
    }

    @end_jump()
    @jump_from(place)
  }

  if @view.width <= place.stood.width { @end_overview() }
}

fn Model.end_overview(edit self) {
  @before_overview = none
  @stand_in = none
  @spots_before_landing = none
}

fn Model.stop_following(edit self, following: Following) {
  if @following == following { @following = :nothing }
}

fn Model.go_back(edit self) {
  at = @find_previous() else return
  earlier = @spots[..at].last_items(@options.spots_kept - 1)
  spot = @spots[at]
  @return_to(WayBack { spot, spots: copy earlier, seen: spot.stood })
  @begin(:watching)
  if spot.is_out_of_reach() { @gone_back_to = spot }
  @keep_dialogs_waiting()
}

fn Model.return_to(edit self, way_back: WayBack) {
  here = @spot_for(Spot { stood: @view, dialog: none })
  spot = if way_back.spot.stood == desk_screen { here } else { way_back.spot }
  if @view != desk_screen { @end_overview() }
  if @before_overview is not none { @stand_in = spot }
  @zoomed_out_from = none
  @view = @resized(spot.leads_to())
  @scrollings = []
  @spots = way_back.spots
  @following = :nothing
  @end_jump()
}

// A spot at today's zoom, with the same middle.
fn Model.resized(self, spot: Rect) -> Rect {
  x = spot.x + (spot.width - @view.width) / 2
  y = spot.y + (spot.height - @view.height) / 2
  Rect {
    ..@view,
    x: x.clamp(0, desk_screen.width - @view.width),
    y: y.clamp(0, desk_screen.height - @view.height),
  }
}

// The part of a report that's on the screen. One with no thickness gets a pixel.
fn seen(place: Place, rect: Rect) -> Line? {
  if rect.width == 0 and rect.height == 0 { return none }
  var thick = rect
  if rect.width == 0 {
    thick = Rect { ..rect, x: min(rect.x, desk_screen.width - 1), width: 1 }
  }

  if rect.height == 0 {
    thick = Rect { ..rect, y: min(rect.y, desk_screen.height - 1), height: 1 }
  }

  Line { rect: try shared_part(thick, desk_screen), direction: place.direction }
}

// All of a line in a pane, on the screen or off it.
fn whole_line(place: Place) -> Line? {
  Rect { x, y, width, height } = place.rect()
  if min(width, height) < 0 or max(width, height) == 0 { return none }
  Line { rect: Rect(x, y, max(width, 1), max(height, 1)), direction: place.direction }
}

fn shared_part(a: Rect, b: Rect) -> Rect? {
  (x, y) = (max(a.x, b.x), max(a.y, b.y))
  width = min(a.x + a.width, b.x + b.width) - x
  height = min(a.y + a.height, b.y + b.height) - y
  if width > 0 and height > 0 { Rect(x, y, width, height) } else { none }
}

fn is_inside(rect: Rect, area: Rect) -> Bool { shared_part(rect, area) == rect }

fn is_in(item: Line?, area: Rect) -> Bool { item is some(found) and is_inside(found.rect, area) }
