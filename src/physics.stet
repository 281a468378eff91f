// How a released thing falls or floats. Only its base meets the ground and the water.
import math { tau }
import ./contact { Contact }
import ./geometry { Point, Pose, point, slack, tilt }
import ./ground
import ./scene { Cutout, Water, World }
import ./ticks { Tick, tick_seconds }
import ./travel { Speed }

// These are the rates, per second, at which speed is lost.
const water_drag = 5.0
const ground_drag = 6.0

const bounce = 0.3  // This share of its speed is left after a thing hits the ground.
const least_bounce = 15.0
const righting = 40.0  // This is the stiffness of the spring that stands a landed thing upright.

// A thing that doesn't float is fully under water at this depth, which bears this share of it.
const sinker_depth = 20.0
const sinker_lift = 0.5

pub const wave_height = 2.5
pub const wave_length = 120.0
const wave_period: Tick = 300

// A released thing's speed, and how it met the ground in its latest tick, if it did.
pub data Flight { speed: Speed, contact: Contact? = none }

// Moves a thing on by the tick that ends now.
pub fn drift(world: World, cutout: Cutout, now: Tick, edit pose: Pose, edit flight: Flight) {
  from = pose.position
  if flight.contact is some(last) { pose.position = last.place_on_path(from) }
  fly(world, cutout, now, edit pose, edit flight.speed)
  meet_ground(world, from, edit pose, edit flight)
}

// Moves a thing through the air and the water, as if there were no ground.
fn fly(world: World, cutout: Cutout, now: Tick, edit pose: Pose, edit speed: Speed) {
  velocity = speed.velocity
  speed.velocity.y += world.gravity * cutout.weight.pull * tick_seconds
  drag(edit speed, cutout.weight.air_drag, flow: world.wind)
  if world.water is some(water) {
    // A depth from the start of the tick would be stale, and give a floater energy with each bob.
    midway = pose.position + velocity / 2.0 * tick_seconds
    soak(world, cutout, midway.y - surface(water, midway.x, now), pose.angle, edit speed)
  }

  // The mean velocity over the tick makes a free fall an exact parabola.
  pose.position += (velocity + speed.velocity) / 2.0 * tick_seconds
  pose.angle += speed.spin * tick_seconds
}

fn drag(edit speed: Speed, rate: F64, flow: F64) {
  kept = (-rate * tick_seconds).exp()
  speed.velocity = point(flow, 0.0).mix(speed.velocity, kept)
  speed.spin *= kept
}

fn stand_upright(edit speed: Speed, angle: F64) {
  speed.spin -= righting * tilt(angle) * tick_seconds
}

pub fn wave_shift(now: Tick) -> F64 { wave_length * F64(now) / F64(wave_period) }

fn surface(water: Water, x: F64, now: Tick) -> F64 {
  phase = (x - wave_shift(now)) / wave_length
  water.level + wave_height * (tau * phase.floor_mod(1.0)).sin()
}

fn soak(world: World, cutout: Cutout, depth: F64, angle: F64, edit speed: Speed) {
  if depth <= 0.0 { return }

  // At its draft, the water bears a floater's whole weight. With less than the least, it would bob
  // faster than the ticks can follow.
  least_draft = 2.0 * world.gravity * tick_seconds * tick_seconds
  lift = match cutout.draft {
    some(draft) => min(depth / max(draft, least_draft), 2.0)
    none => sinker_lift * min(depth / sinker_depth, 1.0)
  }

  speed.velocity.y -= world.gravity * cutout.weight.pull.abs() * lift * tick_seconds
  drag(edit speed, water_drag, flow: world.current)
  stand_upright(edit speed, angle)
}

// The thing has just flown from this place to its pose.
fn meet_ground(world: World, from: Point, edit pose: Pose, edit flight: Flight) {
  was_touching = flight.contact.take() is not none
  stop = ground.stop(world, from, aim: pose.position) else return

  // A thing slides if it has no rebound, or if gravity will undo that before the next frame.
  rebound = flight.speed.velocity.y * bounce
  is_sliding = rebound < max(least_bounce, world.gravity * tick_seconds / 2.0)
  contact = Contact.of(world, stop, was_touching, is_sliding)
  pose.position = stop.place
  flight.contact = contact

  if stop.is_turned_back() { flight.speed.velocity.x *= -bounce }
  if contact.bears_weight() {
    flight.speed.velocity.y = if rebound < least_bounce { 0.0 } else { -rebound }
    drag(edit flight.speed, ground_drag, flow: 0.0)
    stand_upright(edit flight.speed, pose.angle)
  }
}
