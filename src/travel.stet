// A movement that a thing makes by itself, measured along its carrier's axes.
import math { pi }
import ./geometry { Point, Pose, origin, point }
import ./scene { Gait }
import ./ticks { Span, Tick, ease, tick_seconds }

const pace_length = 30.0
const pace_height = 3.0
const pace_angle = 26.0
const hop_height_per_length = 0.3

// A thing that changes carriers takes at least this long to get to its landing.
pub const quickest_hop: Tick = 20

// In stage units and degrees a second.
pub data Speed { velocity: Point, spin: F64 }

// The two poses are a tick apart.
pub fn Speed.between(before: Pose, after: Pose) -> Speed {
  Speed {
    velocity: (after.position - before.position) / tick_seconds,
    spin: (after.angle - before.angle) / tick_seconds,
  }
}

pub data Travel {
  span: Span,
  gait: Gait,
  shift: Point,
  launch: Point = origin,  // A velocity to start with. It bends the path, but doesn't move its end.
  is_move: Bool = false,   // It was written as a move, and doesn't come from a change of carrier.
}

// How far it goes in the tick that ends now.
pub fn Travel.step(self, now: Tick) -> Point { @covered(now) - @covered(now - 1) }

fn Travel.covered(self, now: Tick) -> Point {
  progress = @span.progress(now)
  eased = ease(progress)
  (share, height) = match @gait {
    :glides => (progress, 0.0)
    :moves => (eased, 0.0)
    :walks => (eased, pace_height * (pi * @paces() * eased).sin().powi(2))
    :hops => (eased, hop_height_per_length * @shift.length() * 4.0 * eased * (1.0 - eased))
  }

  seconds = progress * F64(@span.end - @span.start) * tick_seconds
  @shift * share - point(0.0, height) + @launch * (seconds * (1.0 - progress).powi(4))
}

pub fn Travel.leg_angle(self, now: Tick) -> F64 {
  if @gait is not :walks or now >= @span.end { return 0.0 }
  pace_angle * (pi * @paces() * ease(@span.progress(now))).sin()
}

// A whole number, so that a walk ends with both feet down.
fn Travel.paces(self) -> F64 { (@shift.length() / pace_length).ceil() }
