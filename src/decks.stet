// The geometry of solid decks.
import ./geometry { Point, Pose, point, slack, tilt }
import ./refusal { Reason }
import ./scene { Deck, steepest }

// A thing that has fallen off a deck has to get this far above it before it can land there again.
const clearance = 1.0

// The angle is that of the deck's cutout, on the stage.
pub fn is_too_steep(deck: Deck, angle: F64) -> Bool {
  deck.is_solid and tilt(angle).abs() > steepest + slack
}

pub fn check_tilt(deck: Deck, angle: F64) {
  if is_too_steep(deck, angle) { fail Reason.too_steep(tilt(angle).abs()) }
}

// A place on the stage, measured from the middle of a deck whose cutout has this pose.
pub fn on_deck(deck: Deck, pose: Pose, place: Point) -> Point {
  pose.from_stage(place) - point(0.0, deck.y)
}

fn is_below(place: Point) -> Bool { place.y > slack }

// A way that ends this far under a deck's level is sure to count as below it.
pub const catching_depth = 2.0 * slack

pub fn is_well_above(place: Point) -> Bool { place.y <= slack - clearance }

fn is_beyond_ends(deck: Deck, place: Point) -> Bool { place.x.abs() > deck.width / 2.0 + slack }

pub type End = left | right

// The end that a place is beyond, if it's beyond either.
pub fn end_passed(deck: Deck, place: Point) -> End? {
  if is_beyond_ends(deck, place) { end_toward(place) } else { none }
}

pub fn end_toward(direction: Point) -> End? {
  if direction.x < 0.0 { :left } else if direction.x > 0.0 { :right } else { none }
}

// A thing lands by falling through a deck, or by being on it when the ground that it's sliding
// along ends, after this share of its way.
pub type Approach = falling | sliding(share: F64)

// A straight way onto a deck, measured from its middle. It meets the deck after this share of the
// way.
pub type Crossing { from: Point, to: Point, pub readonly share: F64 }

pub fn Crossing.of(deck: Deck, from: Point, to: Point, approach: Approach) -> Crossing? {
  share = try share_until_level(from, to, approach)
  if is_beyond_ends(deck, from.mix(to, share)) { none } else { Crossing { from, to, share } }
}

fn share_until_level(from: Point, to: Point, approach: Approach) -> F64? {
  match approach {
    :falling if is_below(from) or not is_below(to) => none
    :falling => if from.y < 0.0 { from.y / (from.y - to.y) } else { 0.0 }
    :sliding(share) => if from.mix(to, share).y.abs() > slack { none } else { share }
  }
}

// From its start to where it meets the deck.
pub fn Crossing.way_down(self) -> Point { point((@to.x - @from.x) * @share, -@from.y) }

// A tie is judged by height, so that rounding doesn't decide it at any speed.
pub fn Crossing.is_no_later_than(self, share: F64) -> Bool { @from.mix(@to, share).y >= -slack }
