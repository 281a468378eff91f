// As in SVG, x runs to the right, y runs down, and angles are in degrees, clockwise.
import vectors

pub type Point = vectors.Vec2<F64>

pub fn point(x: F64, y: F64) -> Point { vectors.vec2(x, y) }

pub const origin: Point = point(0.0, 0.0)
