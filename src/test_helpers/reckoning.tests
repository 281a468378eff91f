// The tests' own geometry and easing. They mustn't call the program's, or one slip would fool both.
import ../carriers { Hold }
import ../geometry { Point, Pose, point }

pub fn turned(offset: Point, degrees: F64) -> Point {
  (cos, sin) = (degrees.to_radians().cos(), degrees.to_radians().sin())
  point(offset.x * cos - offset.y * sin, offset.x * sin + offset.y * cos)
}

pub fn seen_from(pose: Pose, place: Point) -> Point { turned(place - pose.position, -pose.angle) }

pub fn rests_on(holds: [Hold?], thing: Size, base: Size) -> Bool {
  thing == base or (holds[thing] is some(hold) and rests_on(holds, hold.carrier, base))
}

// The share of an eased movement that's done after this share of its time.
pub fn eased(time: F64) -> F64 {
  if time >= 1.0 { 1.0 } else { 3.0 * time.powi(2) - 2.0 * time.powi(3) }
}
