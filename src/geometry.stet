// As in SVG, x runs to the right, y runs down, and angles are in degrees, clockwise.
import vectors

pub type Point = vectors.Vec2<F64>

pub fn point(x: F64, y: F64) -> Point { vectors.vec2(x, y) }

pub const origin: Point = point(0.0, 0.0)

// Where a cutout's base is on the stage, and how far the cutout is turned about it.
pub data Pose { position: Point, angle: F64 = 0.0 }

pub fn decimal(number: F64, places: Int = 2) -> Text {
  text = number.to_fixed(places).without_trailing_zeros()
  if text == "-0" { "0" } else { text }
}

expect decimal(1.5) == "1.5" and decimal(100.0) == "100" and decimal(-0.001) == "0"
