// A movement that a thing makes by itself, measured along its carrier's axes.
import math { pi }
import ./geometry { Point, Pose, origin, point }
import ./scene { Gait }
import ./ticks { Span, Tick, ease, tick_seconds }

const pace_length = 30.0
const pace_height = 3.0
const pace_angle = 26.0
const hop_height_per_length = 0.3

// A step on or off a deck takes at least this long, and a thing that's put down takes just as long.
pub const quickest_step: Tick = 20

// In stage units and degrees a second.
pub data Speed { velocity: Point, spin: F64 }

// The two poses are a tick apart.
pub fn Speed.between(before: Pose, after: Pose) -> Speed {
  Speed {
    velocity: (after.position - before.position) / tick_seconds,
    spin: (after.angle - before.angle) / tick_seconds,
  }
}

// One unbroken movement.
pub data Stretch {
  span: Span,
  gait: Gait,
  shift: Point,
  launch: Point = origin,  // A velocity to start with. It bends the path, but doesn't move its end.
}

fn Stretch.delta(self, now: Tick) -> Point {
  if now > @span.end { origin } else { @covered(now) - @covered(now - 1) }
}

fn Stretch.remaining(self, now: Tick) -> Point { @covered(@span.end) - @covered(now) }

// How much of the shift is done.
fn Stretch.share(self, now: Tick) -> F64 {
  if @gait is :glides { @span.progress(now) } else { ease(@span.progress(now)) }
}

fn Stretch.covered(self, now: Tick) -> Point {
  (progress, share) = (@span.progress(now), @share(now))
  height = match @gait {
    :glides | :moves => 0.0
    :walks => pace_height * (pi * @paces() * share).sin().powi(2)
    :hops => hop_height_per_length * @shift.length() * 4.0 * share * (1.0 - share)
  }

  seconds = progress * F64(@span.end - @span.start) * tick_seconds
  @shift * share - point(0.0, height) + @launch * (seconds * (1.0 - progress).powi(4))
}

// A whole number, so that a walk ends with both feet down.
fn Stretch.paces(self) -> F64 { (@shift.length() / pace_length).ceil() }

// A thing's arrival on a new carrier, and the latest move that has taken over since.
//
// Its mark is where it would be with no bounce, and with its arrival finished. Moves are measured
// from the mark, and the thing is back on it at the end.
pub type Travel {
  arrival: Stretch = standstill,  // This is a step, or the end of a putting-down or a landing.
  move: Move? = none,
}

// A move may take over while the thing is off its mark, and then has that gap to close.
type Move { stretch: Stretch, gap: Gap }

type Gap =
  | included(Point)  // A move to a place starts from the thing, so its stretch covers the gap.
  | added(Stretch)   // A move by an amount is only that amount, so this runs alongside it.

const standstill = Stretch { span: Span { start: 0, end: 0 }, gait: :moves, shift: origin }

pub fn Travel.arriving(stretch: Stretch) -> Travel { Travel { arrival: stretch } }

pub fn Travel.moving(stretch: Stretch) -> Travel { Travel {}.then_by(stretch) }

// The thing goes straight to the place, and its arrival goes no further. The arrival's time still
// counts, if a move by an amount takes over next.
pub fn Travel.then_to(self, stretch: Stretch) -> Travel {
  Travel {
    arrival: Stretch { ..standstill, span: @arrival.span },
    move: Move { stretch, gap: :included(@way_to_mark(stretch.span.start)) },
  }
}

// The arrival goes on. The gap that the last move left is closed by the time that either move is to
// end, but a quick move doesn't hurry an arrival.
pub fn Travel.then_by(self, stretch: Stretch) -> Travel {
  Span { start, end } = stretch.span
  catch_up = @move.map(last => Stretch {
    span: Span { start, end: max(min(last.stretch.span.end, end), @arrival.span.end) },
    gait: :moves,
    shift: last.way_to_mark(start),
  })

  Travel { ..self, move: Move { stretch, gap: :added(catch_up else standstill) } }
}

pub fn Travel.has_move(self) -> Bool { @move is not none }

// When the thing stops. A gap is always closed by then.
pub fn Travel.end(self) -> Tick {
  move = @move else return @arrival.span.end
  match move.gap {
    :included(_) => move.stretch.span.end
    :added(_) => max(move.stretch.span.end, @arrival.span.end)
  }
}

// How far it goes in the tick that ends now.
pub fn Travel.delta(self, now: Tick) -> Point {
  @arrival.delta(now) + (@move?.delta(now) else origin)
}

pub fn Travel.way_to_mark(self, now: Tick) -> Point {
  @arrival.remaining(now) + (@move?.way_to_mark(now) else origin)
}

pub fn Travel.leg_angle(self, now: Tick) -> F64 {
  stretch = @move?.stretch else return 0.0
  if stretch.gait is not :walks or now >= stretch.span.end { return 0.0 }
  pace_angle * (pi * stretch.paces() * stretch.share(now)).sin()
}

fn Move.delta(self, now: Tick) -> Point {
  match @gap {
    :included(_) => @stretch.delta(now)
    :added(catch_up) => @stretch.delta(now) + catch_up.delta(now)
  }
}

// The thing and its mark end up together, so they're as far apart as their remaining ways.
fn Move.way_to_mark(self, now: Tick) -> Point { @remaining(now) - @remaining_for_mark(now) }

fn Move.remaining(self, now: Tick) -> Point {
  match @gap {
    :included(_) => @stretch.remaining(now)
    :added(catch_up) => @stretch.remaining(now) + catch_up.remaining(now)
  }
}

// The mark has no gap to close, and doesn't bounce.
fn Move.remaining_for_mark(self, now: Tick) -> Point {
  whole = if @gap is :included(gap) { @stretch.shift - gap } else { @stretch.shift }
  whole - whole * @stretch.share(now)
}
