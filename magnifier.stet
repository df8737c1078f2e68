// Decides where a screen magnifier should look.

pub module

import ./core/geometry

pub type Pixels = geometry.Pixels
pub type Point = geometry.Point
pub type Rect = geometry.Rect
pub type Screen = geometry.Screen
