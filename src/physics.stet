// How a released thing falls or floats. Only its base meets the ground and the water.
import math { tau }
import ./geometry { Point, Pose, point, slack, tilt }
import ./ground { Edge, Stop }
import ./scene { Cutout, Water, World }
import ./ticks { Tick, tick_seconds }
import ./travel { Speed }

// These are the rates, per second, at which speed is lost.
const water_drag = 5.0
const ground_drag = 6.0

const bounce = 0.3  // This share of its speed is left after a thing hits the ground.
const least_bounce = 15.0
const righting = 40.0  // This is the stiffness of the spring that stands a landed thing upright.

// A thing that doesn't float is fully under water at this depth, which bears this share of it.
const sinker_depth = 20.0
const sinker_lift = 0.5

pub const wave_height = 2.5
pub const wave_length = 120.0
const wave_period: Tick = 300

// What the ground did to a thing in a tick.
pub data Contact {
  touch: Touch = :clear,
  edge: Edge? = none,  // It slid to where the ground ends.
  // It slid off the ground, and would have cut the corner by falling this far.
  drop_owed: F64 = 0.0,
}

// A thing's aim is where it would have got to otherwise.
pub type Touch = clear | hits(aim: Point) | lies

fn Touch.next(self, from: Point, aim: Point, to: Point) -> Touch {
  if aim == to { return :clear }
  if self is not :clear and to.y == from.y { return :lies }

  // Even if only rounding took it into the ground, it counts as below a deck that's level with it.
  :hits(if aim.y > to.y { aim + point(0.0, 2.0 * slack) } else { aim })
}

// Moves a thing on by the tick that ends now.
pub fn drift(
  world: World,
  cutout: Cutout,
  now: Tick,
  edit pose: Pose,
  edit speed: Speed,
  edit contact: Contact,
) {
  (from, velocity) = (pose.position, speed.velocity)
  pose.position.y += contact.drop_owed
  speed.velocity.y += world.gravity * cutout.weight.pull * tick_seconds
  drag(edit speed, cutout.weight.air_drag, flow: world.wind)
  if world.water is some(water) {
    // A depth from the start of the tick would be stale, and give a floater energy with each bob.
    midway = pose.position + velocity / 2.0 * tick_seconds
    soak(world, cutout, midway.y - surface(water, midway.x, now), pose.angle, edit speed)
  }

  // The mean velocity over the tick makes a free fall an exact parabola.
  pose.position += (velocity + speed.velocity) / 2.0 * tick_seconds
  pose.angle += speed.spin * tick_seconds
  meet_ground(world, from, edit pose, edit speed, edit contact)
}

fn drag(edit speed: Speed, rate: F64, flow: F64) {
  kept = (-rate * tick_seconds).exp()
  speed.velocity = point(flow, 0.0).mix(speed.velocity, kept)
  speed.spin *= kept
}

fn stand_upright(edit speed: Speed, angle: F64) {
  speed.spin -= righting * tilt(angle) * tick_seconds
}

pub fn wave_shift(now: Tick) -> F64 { wave_length * F64(now) / F64(wave_period) }

fn surface(water: Water, x: F64, now: Tick) -> F64 {
  phase = (x - wave_shift(now)) / wave_length
  water.level + wave_height * (tau * phase.floor_mod(1.0)).sin()
}

fn soak(world: World, cutout: Cutout, depth: F64, angle: F64, edit speed: Speed) {
  if depth <= 0.0 { return }

  // At its draft, the water bears a floater's whole weight. With less than the least, it would bob
  // faster than the ticks can follow.
  least_draft = 2.0 * world.gravity * tick_seconds * tick_seconds
  lift = match cutout.draft {
    some(draft) => min(depth / max(draft, least_draft), 2.0)
    none => sinker_lift * min(depth / sinker_depth, 1.0)
  }

  speed.velocity.y -= world.gravity * cutout.weight.pull.abs() * lift * tick_seconds
  drag(edit speed, water_drag, flow: world.current)
  stand_upright(edit speed, angle)
}

fn meet_ground(
  world: World,
  from: Point,
  edit pose: Pose,
  edit speed: Speed,
  edit contact: Contact,
) {
  aim = pose.position
  Stop { place: to, edge } = ground.stop(world, from, aim)
  pose.position = to
  contact = Contact { touch: contact.touch.next(from, aim, to) }
  if to.x != aim.x { speed.velocity.x *= -bounce }
  if to.y == aim.y { return }

  // A thing slides if it has no rebound, or if gravity will undo that before the next frame.
  rebound = speed.velocity.y * bounce
  if edge is not none and rebound < max(least_bounce, world.gravity * tick_seconds / 2.0) {
    contact.edge = edge

    // A thing that slides off into the air keeps its speed, and catches up with its fall next tick.
    if to.y <= from.y + slack and to.x == aim.x and aim.y <= ground.top_at(world, aim.x) {
      contact.drop_owed = aim.y - to.y
      return
    }
  }

  speed.velocity.y = if rebound < least_bounce { 0.0 } else { -rebound }
  drag(edit speed, ground_drag, flow: 0.0)
  stand_upright(edit speed, pose.angle)
}
