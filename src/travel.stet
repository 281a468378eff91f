// A movement that a thing makes by itself, measured along its carrier's axes.
import math { pi }
import ./geometry { Point, Pose, origin, point }
import ./scene { Gait }
import ./ticks { Span, Tick, ease, tick_seconds }

const pace_length = 30.0
const pace_height = 3.0
const pace_angle = 26.0
const hop_height_per_length = 0.3

// A step on or off a deck takes at least this long, and a thing that's put down takes just as long.
pub const quickest_step: Tick = 20

// In stage units and degrees a second.
pub data Speed { velocity: Point, spin: F64 }

// The two poses are a tick apart.
pub fn Speed.between(before: Pose, after: Pose) -> Speed {
  Speed {
    velocity: (after.position - before.position) / tick_seconds,
    spin: (after.angle - before.angle) / tick_seconds,
  }
}

// One unbroken movement.
pub data Stretch {
  span: Span,
  gait: Gait,
  shift: Point,
  launch: Point = origin,  // A velocity to start with. It bends the path, but doesn't move its end.
}

fn Stretch.delta(self, now: Tick) -> Point {
  if now > @span.end { origin } else { @covered(now) - @covered(now - 1) }
}

fn Stretch.remaining(self, now: Tick) -> Point { @covered(@span.end) - @covered(now) }

// How much of the shift is done.
fn Stretch.share(self, now: Tick) -> F64 {
  if @gait is :glides { @span.progress(now) } else { ease(@span.progress(now)) }
}

fn Stretch.covered(self, now: Tick) -> Point {
  (progress, share) = (@span.progress(now), @share(now))
  height = match @gait {
    :glides | :moves => 0.0
    :walks => pace_height * (pi * @paces() * share).sin().powi(2)
    :hops => hop_height_per_length * @shift.length() * 4.0 * share * (1.0 - share)
  }

  seconds = progress * F64(@span.end - @span.start) * tick_seconds
  @shift * share - point(0.0, height) + @launch * (seconds * (1.0 - progress).powi(4))
}

// A whole number, so that a walk ends with both feet down.
fn Stretch.paces(self) -> F64 { (@shift.length() / pace_length).ceil() }

// A thing's mark is where it would be with no bounce, and with its arrival finished. Moves are
// measured from the mark, and the thing is back on it at the end.
pub type Travel {
  arrival: Stretch? = none,  // This is the way to a foothold, after a change of carrier.
  arrival_end: Tick = 0,     // This is kept even if a move to a place has replaced the arrival.
  move: Move? = none,
}

type Move {
  stretch: Stretch,
  mark_shift: Point,          // The mark goes this far during the stretch.
  catch_up: Stretch? = none,  // This makes up for the move before, which was off its mark.
}

pub fn Travel.arriving(stretch: Stretch) -> Travel {
  Travel { arrival: stretch, arrival_end: stretch.span.end }
}

pub fn Travel.moving(stretch: Stretch) -> Travel {
  Travel { move: Move { stretch, mark_shift: stretch.shift } }
}

// A move to a place takes over. Its shift is measured from the thing, so it goes straight there.
pub fn Travel.then_to(self, stretch: Stretch) -> Travel {
  mark_shift = stretch.shift - @way_to_mark(stretch.span.start)
  Travel { ..self, arrival: none, move: Move { stretch, mark_shift } }
}

// A move by an amount takes over, and is added to the arrival. The thing catches up by the time
// that either move is to end, but a quick move doesn't hurry an arrival.
pub fn Travel.then_by(self, stretch: Stretch) -> Travel {
  Span { start, end } = stretch.span
  catch_up = @move.map(last => Stretch {
    span: Span { start, end: max(min(last.stretch.span.end, end), @arrival_end) },
    gait: :moves,
    shift: last.way_to_mark(start),
  })

  Travel { ..self, move: Move { stretch, mark_shift: stretch.shift, catch_up } }
}

pub fn Travel.has_move(self) -> Bool { @move is not none }

pub fn Travel.end(self) -> Tick { max(@arrival?.span.end else 0, @move?.end() else 0) }

// How far it goes in the tick that ends now.
pub fn Travel.delta(self, now: Tick) -> Point {
  (@arrival?.delta(now) else origin) + (@move?.delta(now) else origin)
}

pub fn Travel.way_to_mark(self, now: Tick) -> Point {
  (@arrival?.remaining(now) else origin) + (@move?.way_to_mark(now) else origin)
}

pub fn Travel.leg_angle(self, now: Tick) -> F64 {
  stretch = @move?.stretch else return 0.0
  if stretch.gait is not :walks or now >= stretch.span.end { return 0.0 }
  pace_angle * (pi * stretch.paces() * stretch.share(now)).sin()
}

fn Move.end(self) -> Tick { max(@stretch.span.end, @catch_up?.span.end else 0) }

fn Move.delta(self, now: Tick) -> Point {
  @stretch.delta(now) + (@catch_up?.delta(now) else origin)
}

// The thing and its mark end up together, so they're as far apart as their remaining ways.
fn Move.way_to_mark(self, now: Tick) -> Point {
  remaining = @stretch.remaining(now) + (@catch_up?.remaining(now) else origin)
  remaining - (@mark_shift - @mark_shift * @stretch.share(now))
}
