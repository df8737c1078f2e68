// Decides what deserves the view, from what the person last did. It moves nothing itself.

import ./framing { Item }
import ./geometry { Point }
import ./glide { Interval, count_down }
import ./options { Options }

// `typing` is a key that changes text, such as a letter, Backspace or Enter. `command` is any
// other, such as Tab, an arrow or a shortcut.
pub type Key = typing | command

// What the person last did.
pub table Activity | uses_keyboard: Bool {
  pointing         | false
  typing           | true
  commanding       | true
}

pub type Attention {
  pub readonly activity: Activity = :pointing,
  pub readonly pointer: Point? = none,
  // Where the pointer was left. Measuring from here, and not from its last report, means that
  // trembling never adds up, while a slow, steady move does.
  pub readonly anchor: Point? = none,
  pointer_hold_left: Interval = 0s,
  pub readonly caret: Item? = none,
}

pub fn Attention.new() -> Attention { Attention {} }

pub fn Attention.advance(edit self, elapsed: Interval) {
  @pointer_hold_left = count_down(@pointer_hold_left, elapsed)
}

// Returns whether the pointer deserves the view.
pub fn Attention.pointer_moved(edit self, point: Point, options: Options) -> Bool {
  @pointer = point
  if @activity == :pointing { return true }
  if @anchor is some(anchor) and is_near(anchor, point, options.jitter) { return false }

  // A first report isn't a move. One that comes right after a key is a palm on the touchpad.
  if @anchor is none or @pointer_hold_left > 0s {
    @anchor = point
    return false
  }

  @activity = :pointing
  true
}

fn is_near(a: Point, b: Point, distance: Int) -> Bool {
  (a.x - b.x).abs() <= distance and (a.y - b.y).abs() <= distance
}

pub fn Attention.pointer_pressed(edit self, point: Point) {
  @pointer = point
  @activity = :pointing
}

// Returns the caret, if the key calls for it. A command may have nothing to do with the caret, so
// it only lets the view follow what the command goes on to move.
pub fn Attention.key_pressed(edit self, key: Key, options: Options) -> Item? {
  @leave_pointer(if key == :typing { :typing } else { :commanding }, options)
  if key == :typing { @caret } else { none }
}

fn Attention.leave_pointer(edit self, activity: Activity, options: Options) {
  @activity = activity
  @anchor = @pointer
  @pointer_hold_left = options.pointer_hold
}

// Returns whether the caret deserves the view. Callers that poll report the same caret many times.
pub fn Attention.caret_moved(edit self, caret: Item) -> Bool {
  has_moved = @caret != caret
  @caret = caret
  has_moved and @activity.uses_keyboard
}

pub fn Attention.caret_hidden(edit self) { @caret = none }
