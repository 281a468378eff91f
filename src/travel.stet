// A movement that a thing makes by itself, measured along its carrier's axes.
import math { pi }
import ./geometry { Point, Pose, origin, point }
import ./scene { Gait }
import ./ticks { Span, Tick, ease, tick_seconds }

const pace_length = 30.0
const pace_height = 3.0
const pace_angle = 26.0
const hop_height_per_length = 0.3

// A thing that changes carriers takes at least this long to get to its landing.
pub const quickest_hop: Tick = 20

// In stage units and degrees a second.
pub data Speed { velocity: Point, spin: F64 }

// The two poses are a tick apart.
pub fn Speed.between(before: Pose, after: Pose) -> Speed {
  Speed {
    velocity: (after.position - before.position) / tick_seconds,
    spin: (after.angle - before.angle) / tick_seconds,
  }
}

// One unbroken movement.
pub data Stretch {
  span: Span,
  gait: Gait,
  shift: Point,
  launch: Point = origin,  // A velocity to start with. It bends the path, but doesn't move its end.
}

fn Stretch.step(self, now: Tick) -> Point {
  if now > @span.end { origin } else { @covered(now) - @covered(now - 1) }
}

fn Stretch.remaining(self, now: Tick) -> Point { @covered(@span.end) - @covered(now) }

// How much of the shift is done.
fn Stretch.share(self, now: Tick) -> F64 {
  if @gait is :glides { @span.progress(now) } else { ease(@span.progress(now)) }
}

fn Stretch.covered(self, now: Tick) -> Point {
  (progress, share) = (@span.progress(now), @share(now))
  height = match @gait {
    :glides | :moves => 0.0
    :walks => pace_height * (pi * @paces() * share).sin().powi(2)
    :hops => hop_height_per_length * @shift.length() * 4.0 * share * (1.0 - share)
  }

  seconds = progress * F64(@span.end - @span.start) * tick_seconds
  @shift * share - point(0.0, height) + @launch * (seconds * (1.0 - progress).powi(4))
}

// A whole number, so that a walk ends with both feet down.
fn Stretch.paces(self) -> F64 { (@shift.length() / pace_length).ceil() }

// A thing's mark is where it would be with no bounce. Moves are measured from there.
pub type Travel {
  stretch: Stretch,
  mark_shift: Point = origin,          // The mark goes this far during the stretch.
  catch_up: Stretch? = none,           // This is added, to get back to the mark after a takeover.
  pub readonly is_move: Bool = false,  // It was written as a move.
}

// The way to a landing, after a change of carrier.
pub fn Travel.arrival(stretch: Stretch) -> Travel { Travel { stretch } }

pub fn Travel.move(stretch: Stretch) -> Travel {
  Travel { stretch, mark_shift: stretch.shift, is_move: true }
}

// A move to a place takes over. Its shift is measured from the thing, so it needs no catching up.
pub fn Travel.then_to(self, stretch: Stretch) -> Travel {
  Travel { ..Travel.move(stretch), mark_shift: stretch.shift - @way_to_mark(stretch.span.start) }
}

// A move by an amount takes over. A bounce comes down by the time that either move is to end.
pub fn Travel.then_by(self, stretch: Stretch) -> Travel {
  span = Span { ..stretch.span, end: min(@stretch.span.end, stretch.span.end) }
  catch_up = Stretch { span, gait: :moves, shift: @way_to_mark(span.start) }
  Travel { ..Travel.move(stretch), catch_up }
}

// How far it goes in the tick that ends now.
pub fn Travel.step(self, now: Tick) -> Point {
  @stretch.step(now) + (@catch_up?.step(now) else origin)
}

// The thing and its mark end up together, so they're as far apart as their remaining ways.
fn Travel.way_to_mark(self, now: Tick) -> Point {
  remaining = @stretch.remaining(now) + (@catch_up?.remaining(now) else origin)
  remaining - @mark_shift * (1.0 - @stretch.share(now))
}

pub fn Travel.shift(self) -> Point { @stretch.shift }

pub fn Travel.end(self) -> Tick { @stretch.span.end }

pub fn Travel.leg_angle(self, now: Tick) -> F64 {
  if @stretch.gait is not :walks or now >= @stretch.span.end { return 0.0 }
  pace_angle * (pi * @stretch.paces() * @stretch.share(now)).sin()
}
