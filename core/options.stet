// What a person may want to tune.

import ./framing { Percent }
import ./geometry { Pixels }
import ./glide { Interval }

pub type SpotCount = Int where it >= 1

// Unmagnified pixels per second.
pub type Speed = Pixels where it >= 1

pub data Options {
  // How long a move takes. With 0s the view cuts straight there, for people whom motion troubles.
  glide_time: Interval = 200ms,
  // The share of the view that's kept clear around what it follows.
  margin: Percent = 15,
  // The share of the view that's kept clear ahead of the caret.
  room_ahead: Percent = 30,
  // How far a pointer that isn't followed may stray on each axis, in pixels, and not take the view.
  jitter: Size = 32,
  // For this long after a key, no movement of the pointer takes the view. A click still does.
  pointer_hold: Interval = 400ms,
  // How long typing has to stop before a dialog that didn't take the focus is shown.
  typing_pause: Interval = 2s,
  // The default is about 150 words a minute, in letters that are 8 pixels wide.
  reading_speed: Speed = 120,
  // How many times in a row the person can go back.
  spots_kept: SpotCount = 20,
  // Whether a pointer that isn't followed is brought to the view, and not the view to the pointer.
  // The caller has to put it where it's wanted.
  bring_pointer: Bool = false,
}
