// Decides what deserves the view, from what the person last did. It moves nothing itself.

import ./camera { Subject }
import ./framing { Item }
import ./geometry { Point, Rect }
import ./glide { Interval, burst_gap, count_down }
import ./options { Options }
import ./pane { Distance, Viewport }
import ./place { Place }

// `typing` is a key that changes text, such as a letter, Backspace or Enter. `command` is any
// other, such as Tab, an arrow or a shortcut.
pub type Key = typing | command

// What the person last did.
pub table Activity | uses_keyboard: Bool {
  pointing         | false
  typing           | true
  commanding       | true
  reading          | false
  // Looking at a place that the view was taken to. Nothing else is followed until they act again.
  watching         | false
}

pub data KeyboardPlace { caret: Item? = none, focus: Item? = none }

// Says whether keys would go to something in an area, or might, since nothing says where they go.
pub fn KeyboardPlace.is_in(self, area: Rect) -> Bool {
  item = @focus else @caret else return true
  area.contains(item.rect)
}

// Says whether the caret belongs to something in an area, and not to the window behind it.
pub fn KeyboardPlace.has_caret_in(self, area: Rect) -> Bool {
  @is_in(area) and @caret is some(caret) and (area.contains(caret.rect) or @has_caret_at_end())
}

// Says whether the caret starts on the focused item's far edge, as it does in right-aligned text.
pub fn KeyboardPlace.has_caret_at_end(self) -> Bool {
  caret = @caret else return false
  field = @focus?.rect else return false
  rect = caret.rect
  if caret.direction.is_vertical {
    rect.y == field.bottom() and rect.across().overlaps(field.across())
  } else {
    rect.x == field.right() and rect.down().overlaps(field.down())
  }
}

// Leaves out what belongs to something in an area.
pub fn KeyboardPlace.outside(self, area: Rect) -> KeyboardPlace {
  if not @is_in(area) { return self }
  KeyboardPlace { caret: if @has_caret_in(area) { none } else { @caret } }
}

pub fn KeyboardPlace.or_else(self, other: KeyboardPlace) -> KeyboardPlace {
  KeyboardPlace { caret: @caret else other.caret, focus: @focus else other.focus }
}

// A caret that goes this long after the focus moved, or longer, has nothing to do with that move.
const focus_owed_time = 500ms

pub type Attention {
  pub readonly activity: Activity = :pointing,
  pub readonly pointer: Point? = none,
  // Where the pointer was left. Measuring from here, and not from its last report, means that
  // trembling never adds up, while a slow, steady move does.
  pub readonly anchor: Point? = none,
  pointer_hold_left: Interval = 0s,
  // The pointer went past the jitter while it was held, so it's left wherever the hold ends.
  is_brushed: Bool = false,
  pub readonly caret: Item? = none,
  pub readonly focus: Item? = none,
  // Where the last key went, before it moved anything.
  pub readonly at_last_key: KeyboardPlace = KeyboardPlace {},
  // Where the keyboard belonged before the burst of reports that's under way.
  before_burst: KeyboardPlace = KeyboardPlace {},
  burst_left: Interval = 0s,
  // The focus has moved since the last key, and the caret was preferred to it. For this long, the
  // focus gets the view if the caret goes.
  focus_owed_left: Interval = 0s,
  // Where the caret and focus are expected back, after a dialog. Their return isn't a move to
  // follow, unless one of them has been somewhere else first, and may have taken the view there.
  pub readonly expected: KeyboardPlace = KeyboardPlace {},
  // A place that the person went back to while it was out of reach, until it has scrolled back.
  pub readonly sought: Place? = none,
  // The id of the dialog that the person was at when the pointer was last wanted.
  pub readonly reached_from: Int? = none,
}
  claim @focus_owed_left <= focus_owed_time
  claim if @focus_owed_left > 0s { @caret is not none and @expected == KeyboardPlace {} }
  claim if @sought is not none { @activity == :watching }

pub fn Attention.new() -> Attention { Attention {} }

pub fn Attention.advance(edit self, elapsed: Interval) {
  @pointer_hold_left = count_down(@pointer_hold_left, elapsed)
  @burst_left = count_down(@burst_left, elapsed)
  @focus_owed_left = count_down(@focus_owed_left, elapsed)
}

// Returns whether it's a real move, which calls for the view and the pointer to meet. While the
// pointer is wanted, every report is one.
pub fn Attention.pointer_moved(edit self, point: Point, is_wanted: Bool, options: Options) -> Bool {
  @pointer = point
  if is_wanted { @start_pointing() }
  if @activity == :pointing { return true }

  // A first report isn't a move.
  if @anchor is none { @anchor = point }
  has_strayed = @anchor is some(anchor) and not is_near(anchor, point, options.jitter)

  // One that comes right after a key is a palm on the touchpad.
  if @pointer_hold_left > 0s {
    if has_strayed { @is_brushed = true }
    if @is_brushed { @anchor = point }
    return false
  }

  if has_strayed { @start_pointing() }
  has_strayed
}

fn Attention.start_pointing(edit self) {
  @sought = none
  @activity = :pointing
}

pub fn Attention.reach_from(edit self, at: Int?) { @reached_from = at }

fn is_near(a: Point, b: Point, distance: Int) -> Bool {
  (a.x - b.x).abs() <= distance and (a.y - b.y).abs() <= distance
}

// A tap may or may not bring the mouse's pointer along, so after one, only its next report says
// where it is.
pub fn Attention.pointer_pressed(edit self, point: Point) {
  if @pointer != point { @pointer = none }
  @start_pointing()
}

// Returns the caret, if the key calls for it. A command may have nothing to do with the caret, so
// it only lets the view follow what the command goes on to move.
pub fn Attention.key_pressed(edit self, key: Key, options: Options) -> Item? {
  @leave_pointer(if key == :typing { :typing } else { :commanding }, options)
  @at_last_key = @keyboard_place()
  @burst_left = 0s
  if key != :typing { return none }
  if @keyboard_place().has_caret_at_end() { @caret } else { @focused_caret() }
}

// Returns the caret, unless the focus has left it behind.
fn Attention.focused_caret(self) -> Item? {
  caret = try @caret
  if @focus is some(focus) and not focus.rect.overlaps(caret.rect) { none } else { caret }
}

pub fn Attention.watch(edit self, options: Options) { @leave_pointer(:watching, options) }

pub fn Attention.go_back_to(edit self, place: Place, options: Options) {
  @watch(options)
  if not place.is_in_reach() { @sought = place }
}

pub fn Attention.scroll(edit self, viewport: Viewport, distance: Distance) {
  place = @sought?.after(viewport, distance) else return
  @sought = if place.has_moved() { place } else { none }
}

pub fn Attention.read(edit self, options: Options) { @leave_pointer(:reading, options) }

fn Attention.leave_pointer(edit self, activity: Activity, options: Options) {
  @sought = none
  @activity = activity
  @anchor = @pointer
  @pointer_hold_left = options.pointer_hold
  @is_brushed = false
  @focus_owed_left = 0s
  @expected = KeyboardPlace {}
}

// Returns whether the caret deserves the view. Callers that poll report the same caret many times.
pub fn Attention.caret_moved(edit self, caret: Item) -> Bool {
  if @caret != caret { @note_report() }
  has_moved = @caret != caret and @expected.caret != caret
  if has_moved { @expected = KeyboardPlace {} }
  @caret = caret
  has_moved and @activity.uses_keyboard
}

// Returns the focus if it now deserves the view. So when one key moves the focus and hides the
// caret, it doesn't matter which is reported first.
pub fn Attention.caret_hidden(edit self) -> Item? {
  if @caret is not none { @note_report() }
  @caret = none
  is_owed = replace(edit @focus_owed_left, 0s) > 0s
  if is_owed and @activity.uses_keyboard { @focus } else { none }
}

// Returns what now deserves the view, if anything does.
pub fn Attention.focus_moved(edit self, focus: Item) -> Subject? {
  if @focus != focus { @note_report() }
  has_moved = @focus != focus and @expected.focus != focus
  if has_moved { @expected = KeyboardPlace {} }
  @focus = focus
  if not has_moved or not @activity.uses_keyboard { return none }

  // A caret in the focused item says more exactly where the person is. One outside it still wins
  // while they're typing, since the focus is then on something like a list of suggestions.
  caret = @focused_caret()
  is_passed_over = caret is not none or (@activity == :typing and @caret is not none)
  @focus_owed_left = if is_passed_over { focus_owed_time } else { 0s }
  if caret is some(item) { return :caret(item) }
  if is_passed_over { none } else { :focus(focus) }
}

pub fn Attention.focus_lost(edit self) {
  if @focus is not none { @note_report() }
  @focus = none
}

pub fn Attention.is_in_burst(self) -> Bool { @burst_left > 0s }

fn Attention.note_report(edit self) {
  if @burst_left == 0s { @before_burst = @keyboard_home() }
  @burst_left = burst_gap
}

// The pointer was left here, and only a move past the jitter counts, once any hold is over.
pub spec fn Attention.has_pointer_at(self, rest: Point, is_held: Bool) -> Bool {
  @activity != :pointing
    and @pointer == rest
    and @anchor == rest
    and (@pointer_hold_left > 0s) == is_held
}

pub spec fn Attention.owes_focus(self) -> Bool { @focus_owed_left > 0s }

// Says whether the person last pressed a key, and the focus is outside an area.
pub fn Attention.has_keys_outside(self, area: Rect) -> Bool {
  @activity.uses_keyboard and @focus is some(focus) and not area.contains(focus.rect)
}

pub fn Attention.keyboard_place(self) -> KeyboardPlace {
  KeyboardPlace { caret: @caret, focus: @focus }
}

// Where the keyboard is, or is about to be again, if a dialog has just closed.
fn Attention.keyboard_home(self) -> KeyboardPlace { @expected.or_else(@keyboard_place()) }

// Where the keyboard will go back to from a dialog that's opening, and may have taken it already.
pub fn Attention.keyboard_before(self, dialog: Item) -> KeyboardPlace {
  (home, before) = (@keyboard_home(), @before_burst)
  if @burst_left == 0s { return home }
  if has_entered(dialog, before.focus, home.focus)
      or has_entered(dialog, before.caret, home.caret) {
    return before
  }

  home.or_else(before)
}

fn has_entered(dialog: Item, from: Item?, to: Item?) -> Bool {
  to != from and to is some(item) and dialog.rect.contains(item.rect)
}

// The key that closed a dialog may yet move the caret, as a search does, so that's still followed.
pub fn Attention.return_from_dialog(edit self, before: KeyboardPlace, options: Options) {
  @leave_pointer(if @activity.uses_keyboard { @activity } else { :watching }, options)
  @expected = before
  @burst_left = 0s
}
