// The rules in README.md and NOTES.md for what's followed and for the way back, written plainly.
// It doesn't frame anything or pan along text, so it asks the real Magnifier where the view is
// going and which line is being read.

import magnifier { Following, Key, Line, Magnifier, Options, Point, Rect }
import ./desk { middle, screen }
import ./events { Event, Place, play }

type Doing = pointing | typing | commanding | reading | watching

// A caret, a focus or a dialog has a place and a direction, just as a line does.
data Keyboard { caret: Line? = none, focus: Line? = none }
data WayBack { spot: Rect, spots: List<Rect> }
data Dialog { id: Int, place: Line, keyboard: Keyboard, way_back: WayBack? = none }

fn Keyboard.or_else(self, other: Keyboard) -> Keyboard {
  Keyboard { caret: @caret else other.caret, focus: @focus else other.focus }
}

fn Keyboard.may_be_in(self, area: Rect) -> Bool {
  target = @focus else @caret
  target is none or is_in(target, area)
}

pub type Model {
  pub readonly following: Following = :nothing,
  pub readonly view: Rect = middle,
  options: Options = Options {},
  now: Duration = 0s,
  doing: Doing = :pointing,
  pointer: Point? = none,
  pointed_at: Point? = none,
  rest: Point? = none,
  is_palm_down: Bool = false,
  held_until: Duration = 0s,
  typing_until: Duration = 0s,
  keyboard: Keyboard = Keyboard {},
  last_key_went_to: Keyboard = Keyboard {},
  before_burst: Keyboard = Keyboard {},
  burst_until: Duration = 0s,
  coming_back: Keyboard = Keyboard {},
  is_focus_owed: Bool = false,
  dialogs: List<Dialog> = [],
  shown_id: Int = 0,
  lines: List<Line?> = [],
  spots: List<Rect> = [],
  jumping_until: Duration = 0s,
}

pub fn Model.new() -> Model { Model {} }

pub fn Model.is_reading(self) -> Bool { @doing == :reading }

pub fn Model.is_dialog_waiting(self) -> Bool {
  @dialogs.last() is some(newest) and newest.way_back is none
}

pub fn Model.previous_spot(self) -> Rect? {
  @spots.map(spot => @resized(spot)).last_where(spot => spot != @view)
}

// Takes an event that the real Magnifier has just taken, going from `before` to `after`.
pub fn Model.apply(edit self, event: Event, before: Magnifier, after: Magnifier) {
  to = @destination_without_waiting_dialogs(before, event)
  match event {
    :wait(millis) => @wait(millis * 1ms, to, after)
    :point(position) => @move_pointer(position.point(), to)
    :click(position) => @click(position.point(), to)
    :key(key) => @press(key, to)
    :caret(place) => @move_caret(seen(place, Rect { ..place.rect(), width: 0 }), to)
    :hide_caret => @move_caret(none, to)
    :focus(place) => @move_focus(seen(place, place.rect()), to, after)
    :lose_focus => @move_focus(none, to, after)
    :open(id, place) => if seen(place, place.rect()) is some(item) {
      @open(id, item, to, after)
    } else {
      @dialogs.retain(dialog => dialog.id != id or dialog.way_back is not none)
    }
    :close(id) => @close(id, before)
    :read(places) => {
      lines = places.map(place => seen(place, place.rect()))
      if lines.any(line => line is not none) {
        @lines = lines
        @read(to)
      }
    }
    :pause => if @is_reading() { @begin(:watching) }
    :resume | :skip(_) => if not @lines.is_empty() { @read(to) }
    :back => @go_back()
    :zoom(_) => @view = to
    :tune(tuning) => {
      @options = tuning.options()
      @view = to
    }
  }
}

// One event may move the view twice, if it also lets a dialog be shown. This is the first move.
fn Model.destination_without_waiting_dialogs(self, before: Magnifier, event: Event) -> Rect {
  var lens = copy before
  for dialog in @dialogs {
    if dialog.way_back is none { lens.dialog_closed(dialog.id) }
  }

  play(edit lens, event)
  lens.destination()
}

fn Model.begin(edit self, doing: Doing) {
  @doing = doing
  @rest = @pointer
  @is_palm_down = false
  @held_until = @now + @options.pointer_hold
  @coming_back = Keyboard {}
  @is_focus_owed = false
}

fn Model.is_at_keys(self) -> Bool { @doing is :typing | :commanding }

fn Model.wait(edit self, time: Duration, to: Rect, after: Magnifier) {
  @now += time
  @offer_dialog(after)
  if not @is_reading() { return }
  @view = to
  if after.is_reading() { return }
  @begin(:watching)
  @offer_dialog(after)
}

fn Model.move_pointer(edit self, point: Point, to: Rect) {
  @pointer = point
  rest = @rest else point
  @rest = rest
  is_far = max((point.x - rest.x).abs(), (point.y - rest.y).abs()) > @options.jitter
  if @doing == :pointing or (is_far and @now >= @held_until) {
    @point_at(point, to)
  } else if @now < @held_until and (is_far or @is_palm_down) {
    @is_palm_down = true
    @rest = point
  }
}

// A press out of sight takes the view anew.
fn Model.click(edit self, point: Point, to: Rect) {
  pixel = Rect(point.x, point.y, 1, 1)
  if is_inside(pixel, screen) and not is_inside(pixel, @view) { @stop_following(:pointer) }
  if @pointer != point { @pointer = none }
  @point_at(point, to)
}

fn Model.point_at(edit self, point: Point, to: Rect) {
  @doing = :pointing
  @pointed_at = point
  @turn_to(:pointer, to)
}

fn Model.press(edit self, key: Key, to: Rect) {
  @begin(if key == :typing { :typing } else { :commanding })
  @typing_until = @now + @options.typing_pause
  @last_key_went_to = @keyboard
  @burst_until = @now
  if key == :typing and @is_caret_in_focus() { @turn_to(:caret, to) }
  @stop_following(:pointer)
}

fn Model.is_caret_in_focus(self) -> Bool {
  caret = @keyboard.caret else return false
  focus = @keyboard.focus else return true
  shared_part(caret.rect, focus.rect) is not none
}

fn Model.go_on_with_burst(edit self) {
  if @now >= @burst_until { @before_burst = @coming_back.or_else(@keyboard) }
  @burst_until = @now + 100ms
}

fn Model.move_caret(edit self, caret: Line?, to: Rect) {
  if caret != @keyboard.caret { @go_on_with_burst() }
  has_moved = caret != @keyboard.caret and caret != @coming_back.caret
  if has_moved and caret is not none { @coming_back = Keyboard {} }
  @keyboard.caret = caret
  if caret is none {
    if @is_focus_owed and @is_at_keys() and @keyboard.focus is not none { @turn_to(:focus, to) }
    @is_focus_owed = false
    @stop_following(:caret)
  } else if @following == :caret or (has_moved and @is_at_keys()) {
    @turn_to(:caret, to)
  }
}

fn Model.move_focus(edit self, focus: Line?, to: Rect, after: Magnifier) {
  is_different = focus != @keyboard.focus
  if is_different { @go_on_with_burst() }
  @keyboard.focus = focus
  if focus is none { return @stop_following(:focus) }

  has_moved = is_different and focus != @coming_back.focus
  if has_moved { @coming_back = Keyboard {} }
  if has_moved and @is_at_keys() {
    @is_focus_owed = @is_caret_in_focus() or (@doing == :typing and @keyboard.caret is not none)
    if @is_caret_in_focus() {
      @turn_to(:caret, to)
    } else if @is_focus_owed {
      @stop_following(:focus)
    } else {
      @turn_to(:focus, to)
    }
  } else if is_different {
    @stop_following(:focus)
  }

  @offer_dialog(after)
}

fn Model.read(edit self, to: Rect) {
  @turn_to(:text, to)
  @begin(:reading)
}

fn Model.open(edit self, id: Int, place: Line, to: Rect, after: Magnifier) {
  if @dialogs.find_where(dialog => dialog.id == id) is some(at) {
    @dialogs[at].place = place
    if @following == :dialog and @shown_id == id { @turn_to(:dialog, to) }
  } else {
    var keyboard = @coming_back.or_else(@keyboard)
    if @now < @burst_until {
      was_taken = (keyboard.focus != @before_burst.focus and is_in(keyboard.focus, place.rect))
        or (keyboard.caret != @before_burst.caret and is_in(keyboard.caret, place.rect))
      keyboard = if was_taken { @before_burst } else { keyboard.or_else(@before_burst) }
    }

    @dialogs.push(Dialog { id, place, keyboard })
  }

  @offer_dialog(after)
}

fn Model.offer_dialog(edit self, after: Magnifier) {
  if not @is_dialog_waiting() { return }
  newest = @dialogs.size - 1
  is_busy = @is_reading() or (@doing == :typing and @now < @typing_until)
  has_focus = @keyboard.focus is some(focus) and is_inside(focus.rect, @dialogs[newest].place.rect)
  if is_busy and not has_focus { return }

  is_detour = @now < @jumping_until and @following != :dialog
  spot = if is_detour and @spots.last() is some(origin) { @resized(origin) } else { @view }
  spots = if @spots.last() == spot { @spots[..@spots.size - 1] } else { @spots[..] }
  @dialogs[newest].way_back = WayBack { spot, spots: copy spots }
  @shown_id = @dialogs[newest].id
  @turn_to(:dialog, after.destination())
  @begin(:watching)
}

fn Model.close(edit self, id: Int, before: Magnifier) {
  at = @dialogs.find_where(dialog => dialog.id == id) else return
  is_at_it = @dialogs.find_last_where(dialog => @is_at(dialog, before)) == at
  closed = @dialogs.remove(at)
  way_back = closed.way_back else return
  var heir = at
  while @dialogs.get(heir) is some(waiting) and waiting.way_back is none {
    if waiting.keyboard.may_be_in(closed.place.rect) { @dialogs[heir].keyboard = closed.keyboard }
    heir += 1
  }

  if @dialogs.get(heir) is some(next)
      and next.way_back is some(next_way)
      and shared_part(next_way.spot, closed.place.rect) is not none {
    @dialogs[heir] = Dialog { ..next, keyboard: closed.keyboard, way_back }
  } else if is_at_it {
    @return_to(way_back)
    @begin(if @is_at_keys() { @doing } else { :watching })
    @coming_back = closed.keyboard
    @burst_until = @now
  }
}

fn Model.is_at(self, dialog: Dialog, lens: Magnifier) -> Bool {
  if dialog.way_back is none { return false }
  area = dialog.place.rect
  Keyboard { caret, focus } = @keyboard
  had_key = @last_key_went_to.may_be_in(area)
  match @following {
    :nothing => shared_part(@view, area) is not none
    :pointer => @pointed_at is some(point) and is_inside(Rect(point.x, point.y, 1, 1), area)
    :caret => (had_key and caret == dialog.keyboard.caret)
      or (is_in(caret, area) and (focus is none or is_in(focus, area)))
      or (is_in(caret, area) and had_key and caret == @last_key_went_to.caret)
      or (had_key and @is_dialog_waiting() and is_in(caret, @dialogs[@dialogs.size - 1].place.rect))
    :focus => (had_key and focus == dialog.keyboard.focus) or is_in(focus, area)
    :dialog => @shown_id == dialog.id
    :text => lens.reading_line() is some(number) and is_in(@lines[number], area)
  }
}

fn Model.turn_to(edit self, following: Following, to: Rect) {
  is_far = 4 * (to.x - @view.x).abs() > to.width or 4 * (to.y - @view.y).abs() > to.height
  is_move = match following {
    :pointer => false
    :caret => is_far
    else => to != @view
  }

  if is_move or following != @following {
    if @now >= @jumping_until and @spots.last() != @view {
      @spots = @spots.last_items(@options.spots_kept) + [@view]
    }

    @jumping_until = @now + max(@options.glide_time, 100ms)
  }

  @following = following
  @view = to
}

fn Model.stop_following(edit self, following: Following) {
  if @following == following { @following = :nothing }
}

fn Model.go_back(edit self) {
  at = @spots.find_last_where(spot => @resized(spot) != @view) else return
  earlier = @spots[..at].last_items(@options.spots_kept - 1)
  @return_to(WayBack { spot: @spots[at], spots: copy earlier })
  @begin(:watching)
}

fn Model.return_to(edit self, way_back: WayBack) {
  @view = @resized(way_back.spot)
  @spots = way_back.spots
  @following = :nothing
  @jumping_until = @now
}

// A spot at today's zoom, with the same middle.
fn Model.resized(self, spot: Rect) -> Rect {
  x = spot.x + (spot.width - @view.width) / 2
  y = spot.y + (spot.height - @view.height) / 2
  Rect {
    ..@view,
    x: x.clamp(0, screen.width - @view.width),
    y: y.clamp(0, screen.height - @view.height),
  }
}

// The part of a report that's on the screen. One with no thickness gets a pixel.
fn seen(place: Place, rect: Rect) -> Line? {
  if rect.width == 0 and rect.height == 0 { return none }
  var thick = rect
  if rect.width == 0 {
    thick = Rect { ..rect, x: min(rect.x, screen.width - 1), width: 1 }
  }

  if rect.height == 0 {
    thick = Rect { ..rect, y: min(rect.y, screen.height - 1), height: 1 }
  }

  Line { rect: try shared_part(thick, screen), direction: place.direction }
}

fn shared_part(a: Rect, b: Rect) -> Rect? {
  (x, y) = (max(a.x, b.x), max(a.y, b.y))
  width = min(a.x + a.width, b.x + b.width) - x
  height = min(a.y + a.height, b.y + b.height) - y
  if width > 0 and height > 0 { Rect(x, y, width, height) } else { none }
}

fn is_inside(rect: Rect, area: Rect) -> Bool { shared_part(rect, area) == rect }

fn is_in(item: Line?, area: Rect) -> Bool { item is some(found) and is_inside(found.rect, area) }
