// What a person may want to tune.

import ./framing { Percent }
import ./glide { Interval }

pub data Options {
  // How long a move takes. With 0s the view cuts straight there, for people whom motion troubles.
  glide_time: Interval = 200ms,
  // The share of the view that's kept clear around what it follows.
  margin: Percent = 15,
}
