// Released things land on solid decks.
part of stage

// A thing that has landed takes this long to come upright.
const righting_time: Tick = 20

type Landing { thing: Size, carrier: Size, crossing: Crossing }

// A landing moves the thing back to where it met the deck, and its load with it. That can bring
// another deck up through another thing, so this goes on until nothing is left to land.
fn Stage.land_things(edit self) {
  proved require @all_follow_carriers()
  claim @all_follow_carriers() and @has_same_past(old self) and @has_only_landed(old self)

  // Nothing that's still released has gone down through a deck that it may land on.
  claim every thing in 0..@figures.size { @has_missed_no_deck(thing) }

  loop {
    invariant @all_follow_carriers() and @has_same_past(old self) and @has_only_landed(old self)

    things = @next_to_land()
    if things.is_empty() { return }
    for thing in things {
      invariant @all_follow_carriers() and @has_same_past(old self) and @has_only_landed(old self)

      if @landing_of(thing) is some(landing) { @land(landing) }
    }
  }
}

// Those that would move a solid deck go first, so that the rest are judged by where it ends up.
fn Stage.next_to_land(self) -> List<Size> {
  claim if result.is_empty() {
    every thing in 0..@figures.size { @has_missed_no_deck(thing) }
  }

  var landings = List<Landing>()
  for thing in 0..@figures.size {
    if @landing_of(thing) is some(landing) { landings.push(landing) }
  }

  things = landings.sorted_by(landing => landing.crossing.share).map(landing => landing.thing)
  with_decks = things.filter(thing => @solids.any(solid => @carriers.moves_with(solid, thing)))
  if with_decks.is_empty() { things } else { with_decks }
}

fn Stage.landing_of(self, thing: Size) -> Landing? {
  claim if result is some(landing) {
    landing.thing == thing and @is_released(thing) and @is_open_to(thing, landing.carrier)
  }

  claim if result is none { @has_missed_no_deck(thing) }

  if @carriers.holds[thing] is not none { return none }
  :loose(flight) = @motions[thing].course else return none
  if flight.contact is some(contact) and @landing_at_ground(thing, contact) is some(landing) {
    return landing
  }

  // Even if the ground has stopped it, a deck may rise through it.
  @first_deck_met(thing, @figures[thing].pose.position, :falling)
}

// A deck takes the ground's place if the thing meets it first, or is on it as the ground ends.
fn Stage.landing_at_ground(self, thing: Size, contact: Contact) -> Landing? {
  if contact.impact is some(way) and @deck_along(thing, way) is some(landing) { return landing }

  slide = try contact.slide_to_edge()
  at_edge = try @first_deck_met(thing, slide.to, :sliding(slide.share))

  // A deck that rises may get to it before it gets to the edge.
  @deck_along(thing, slide) else at_edge
}

// The first deck that the thing goes down through, in its share of the way.
fn Stage.deck_along(self, thing: Size, way: Way) -> Landing? {
  landing = try @first_deck_met(thing, way.to, :falling)
  if landing.crossing.is_no_later_than(way.share) { landing } else { none }
}

// The thing goes in a straight line, from where it was a tick ago. A later cutout wins a tie.
fn Stage.first_deck_met(self, thing: Size, place: Point, approach: Approach) -> Landing? {
  claim if result is some(landing) {
    landing.thing == thing and @is_open_to(thing, landing.carrier)
  }

  claim if result is none and approach is :falling {
    every solid in @solids {
      not (@is_open_to(thing, solid) and @goes_through(thing, place, solid))
    }
  }

  var first: Landing? = none
  for carrier in @solids {
    deck = @deck_of(carrier)
    from = on_deck(deck, @motions[carrier].previous, @motions[thing].previous.position)
    to = on_deck(deck, @figures[carrier].pose, place)
    crossing = Crossing.of(deck, from, to, approach) else continue
    if not @may_land(thing, carrier) { continue }
    if first is some(other) and not crossing.is_no_later_than(other.crossing.share) { continue }
    first = Landing { thing, carrier, crossing }
  }

  first
}

fn Stage.deck_of(self, solid: Size) -> Deck {
  @cutouts[solid].deck else panic("every one of the solids has a deck")
}

fn Stage.may_land(self, thing: Size, carrier: Size) -> Bool {
  not is_too_steep(@deck_of(carrier), @figures[carrier].pose.angle)
    and not @motions[thing].fallen_from.has(carrier)
    and not @carriers.moves_with(carrier, thing)
}

// The thing spends this tick as a rider, on its way to where it met the deck. So it stays there if
// the deck is moved again, by a hand or by a landing of its own.
fn Stage.land(edit self, landing: Landing) {
  proved require @is_released(landing.thing) and @is_open_to(landing.thing, landing.carrier)
  claim @all_follow_carriers() and @has_same_past(old self) and @has_only_landed(old self)
  claim @carriers.holds[landing.thing] == Hold { carrier: landing.carrier }

  Landing { thing, carrier, crossing } = landing
  @change_carrier(thing, Hold { carrier }) catch _ { panic("nothing lands on what it carries") }

  span = Span { start: @now - 1, end: @now }
  way_down = Stretch { span, gait: :glides, shift: crossing.way_down() }
  @motions[thing].course = :traveling(Travel.arriving(way_down))
  @motions[thing].turn = Tween {
    span: Span { start: @now, end: @now + righting_time },
    from: tilt(@motions[thing].previous.angle - @motions[carrier].previous.angle),
    to: 0.0,
  }

  @move_followers(@carriers.carriers_first())
}
