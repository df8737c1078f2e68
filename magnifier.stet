// Decides where a screen magnifier should look.
//
// Report what happens on the screen as it happens, and call `advance` for each frame to get the
// rectangle to enlarge. The package reads no clock and draws nothing.

pub module

// A crash would leave the person unable to see the screen.
must not panic

import ./core/camera { Camera }
import ./core/framing
import ./core/geometry
import ./core/glide
import ./core/options

pub type Pixels = geometry.Pixels
pub type Point = geometry.Point
pub type Rect = geometry.Rect
pub type Screen = geometry.Screen
pub type Percent = framing.Percent
pub type Interval = glide.Interval
pub type Options = options.Options
pub type Zoom = camera.Zoom
pub type Following = camera.Following

pub type Magnifier { camera: Camera }

// Starts in the middle of the screen. If the screen changes size, make a new Magnifier.
pub fn Magnifier.new(screen: Screen, zoom: Zoom, options: Options = Options {}) -> Magnifier {
  Magnifier { camera: Camera(screen, zoom, options) }
}

// Lets time pass, and returns the part of the screen to enlarge for this frame.
pub fn Magnifier.advance(edit self, elapsed: Interval) -> Rect {
  claim result == @view()

  @camera.advance(elapsed)
  @view()
}

// The part of the screen to enlarge now.
pub fn Magnifier.view(self) -> Rect {
  claim @screen().contains(result) and result.width > 0 and result.height > 0

  @camera.view()
}

pub fn Magnifier.screen(self) -> Screen { @camera.screen }

// Where the view will be once it has settled.
pub fn Magnifier.destination(self) -> Rect { @camera.destination() }

// Whether the view has reached its destination.
pub fn Magnifier.is_settled(self) -> Bool { @camera.is_settled() }

pub fn Magnifier.following(self) -> Following { @camera.subject.kind() }

pub fn Magnifier.pointer_moved(edit self, point: Point) {
  if @following() == :pointer {
    @camera.track(:pointer(point))
  } else {
    @camera.follow(:pointer(point))
  }
}
