// The geometry of solid decks.
import ./geometry { Point, Pose, point, slack, tilt }
import ./refusal { Reason }
import ./scene { Deck, steepest }

// A thing that has fallen off a deck has to get this far above it before it can land there again.
const clearance = 1.0

// The angle is that of the deck's cutout, on the stage.
pub fn is_too_steep(deck: Deck, angle: F64) -> Bool {
  deck.is_solid and tilt(angle).abs() > steepest + slack
}

pub fn check_tilt(deck: Deck, angle: F64) {
  if is_too_steep(deck, angle) { fail Reason.too_steep(tilt(angle).abs()) }
}

// A place on the stage, measured from the middle of a deck whose cutout has this pose.
pub fn on_deck(deck: Deck, pose: Pose, place: Point) -> Point {
  pose.from_stage(place) - point(0.0, deck.y)
}

fn is_below(place: Point) -> Bool { place.y > slack }

pub fn is_well_above(place: Point) -> Bool { place.y <= slack - clearance }

pub fn is_beyond_ends(deck: Deck, place: Point) -> Bool { place.x.abs() > deck.width / 2.0 + slack }

// A straight way down through a deck, measured from its middle. It meets the deck after this share
// of the way.
pub type Crossing { from: Point, to: Point, pub readonly share: F64 }

pub fn Crossing.of(deck: Deck, from: Point, to: Point) -> Crossing? {
  if is_below(from) or not is_below(to) { return none }
  share = if from.y < 0.0 { from.y / (from.y - to.y) } else { 0.0 }
  if is_beyond_ends(deck, from.mix(to, share)) { none } else { Crossing { from, to, share } }
}

// A way that's on the deck after this share of it, and would go down from there.
pub fn Crossing.at(deck: Deck, from: Point, to: Point, share: F64) -> Crossing? {
  place = from.mix(to, share)
  if place.y.abs() > slack or is_beyond_ends(deck, place) { return none }
  Crossing { from, to, share }
}

// From its start to where it meets the deck.
pub fn Crossing.way_down(self) -> Point { point((@to.x - @from.x) * @share, -@from.y) }

// A tie is judged by height, so that rounding doesn't decide it at any speed.
pub fn Crossing.is_no_later_than(self, share: F64) -> Bool { @from.mix(@to, share).y >= -slack }
