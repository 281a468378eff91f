// As in SVG, x runs to the right, y runs down, and angles are in degrees, clockwise.
import vectors

pub type Point = vectors.Vec2<F64>

pub fn point(x: F64, y: F64) -> Point { vectors.vec2(x, y) }

pub const origin: Point = point(0.0, 0.0)

// A length or an angle may miss a limit by this much. So rounding never decides a reach, a deck's
// level, ends or tilt, a tie between landings, or where the ground begins and ends.
pub const slack = 1e-6

pub fn rotated(offset: Point, angle: F64) -> Point {
  radians = tilt(angle).to_radians()
  offset.rotate(point(radians.cos(), radians.sin()))
}

pub fn mirrored(offset: Point, facing: F64) -> Point { point(offset.x * facing, offset.y) }

// The angle without its whole turns, from -180 to 180.
pub fn tilt(angle: F64) -> F64 { angle - 360.0 * (angle / 360.0).round_half_even() }

expect tilt(370.0) == 10.0 and tilt(350.0) == -10.0

// Where a cutout's base is on the stage, and how far the cutout is turned about it.
pub data Pose { position: Point, angle: F64 = 0.0 }

pub fn Pose.to_stage(self, local: Point) -> Point { @position + rotated(local, @angle) }

pub fn Pose.from_stage(self, place: Point) -> Point { rotated(place - @position, -@angle) }

// Where this ends up if it's fixed to a carrier that moves from one pose to another.
pub fn Pose.carried(self, from: Pose, to: Pose) -> Pose {
  Pose {
    position: to.to_stage(from.from_stage(@position)),
    angle: @angle + (to.angle - from.angle),
  }
}

pub fn decimal(number: F64, places: Int = 2) -> Text {
  text = number.to_fixed(places).without_trailing_zeros()
  if text == "-0" { "0" } else { text }
}

expect decimal(1.5) == "1.5" and decimal(100.0) == "100" and decimal(-0.001) == "0"
