// A movement that a thing makes by itself, measured along its carrier's axes.
import math { pi }
import ./geometry { Point, point }
import ./scene { Gait }
import ./ticks { Span, Tick, ease }

const pace_length = 30.0
const pace_height = 3.0
const hop_height_per_length = 0.3

pub data Travel { span: Span, gait: Gait, shift: Point }

// How far it goes in the tick that ends now.
pub fn Travel.step(self, now: Tick) -> Point { @covered(now) - @covered(now - 1) }

fn Travel.covered(self, now: Tick) -> Point {
  progress = @span.progress(now)
  eased = ease(progress)
  (share, height) = match @gait {
    :glides => (progress, 0.0)
    :moves => (eased, 0.0)
    :walks => (eased, pace_height * (pi * @paces() * eased).sin().powi(2))
    :hops => (eased, hop_height_per_length * @shift.length() * 4.0 * eased * (1.0 - eased))
  }

  @shift * share - point(0.0, height)
}

// A whole number, so that a walk ends with both feet down.
fn Travel.paces(self) -> F64 { (@shift.length() / pace_length).ceil() }
