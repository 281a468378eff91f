// How a released thing met the ground in a tick. Its next tick and its landings both go by this.
import ./decks { catching_depth }
import ./geometry { Point, point, slack }
import ./ground { Stop, Way }
import ./scene { World }

pub type Contact {
  // This is its way into the ground, on which it may have met a deck first. A thing that was
  // already lying there has none, so a deck that's level with the ground slides past it.
  pub readonly impact: Way?,
  outcome: Outcome,
}

type Outcome =
  | glances  // It only met a side, and goes on up or down.
  | on_top   // It bounces, slides or lies there.
  // It slid as far as an edge, but had only just come down, or has more ground beyond.
  | reaches_edge(Way)
  // It slid into the air, and is shown this far above its path so as not to cut the corner.
  | slides_off(Way, height: F64)

pub fn Contact.of(world: World, stop: Stop, was_touching: Bool, is_sliding: Bool) -> Contact {
  was_lying = was_touching and stop.place.y == stop.from.y
  Contact {
    impact: if was_lying { none } else { impact_of(world, stop) },
    outcome: outcome_of(world, stop, is_sliding),
  }
}

// The ground stops a fall at any depth, even a rounding error's. A deck that's level with it has to
// win that tie, so a fall's way goes on for as deep as a deck needs.
fn impact_of(world: World, stop: Stop) -> Way {
  if not stop.is_held_up() { return Way { to: stop.aim, share: stop.share } }
  ground.way_until_met(world, stop.from, stop.aim + point(0.0, catching_depth))
}

fn outcome_of(world: World, stop: Stop, is_sliding: Bool) -> Outcome {
  if not stop.is_held_up() { return :glances }
  edge = stop.edge else return :on_top
  if not is_sliding { return :on_top }

  began_on_top = stop.place.y <= stop.from.y + slack
  if began_on_top and is_bound_for_air(world, stop) {
    :slides_off(edge, stop.aim.y - stop.place.y)
  } else {
    :reaches_edge(edge)
  }
}

fn is_bound_for_air(world: World, stop: Stop) -> Bool {
  not stop.is_turned_back() and stop.aim.y <= ground.top_at(world, stop.aim.x)
}

pub fn Contact.bears_weight(self) -> Bool { @outcome is :on_top | :reaches_edge(_) }

// Its way along the ground, if it slid to where that ends.
pub fn Contact.slide_to_edge(self) -> Way? {
  if @outcome is :reaches_edge(way) | :slides_off(way, _) { way } else { none }
}

// Where a thing that was shown at this place goes on from.
pub fn Contact.place_on_path(self, shown: Point) -> Point {
  if @outcome is :slides_off(_, height) { point(shown.x, shown.y + height) } else { shown }
}
