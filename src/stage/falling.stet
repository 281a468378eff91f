// Riders fall off solid decks.
part of stage

// The thing's carrier, if it rides on a solid deck.
fn Stage.solid_under(self, thing: Size) -> Size? {
  hold = try @carriers.holds[thing]
  deck = try @cutouts[hold.carrier].deck
  if deck.is_solid and hold.hand is none { hold.carrier } else { none }
}

fn Stage.drop_riders(edit self) {
  // Landings come first.
  proved require every thing in 0..@figures.size { @has_missed_no_deck(thing) }

  claim identical(@figures, old @figures) and @has_same_past(old self)
  claim if (old self).all_follow_carriers() { @all_follow_carriers() }
  claim every thing in 0..@figures.size { @has_dealt_with(thing, old self) }

  for thing in 0..@figures.size {
    invariant every done in 0..thing { @has_dealt_with(done, old self) }
    invariant every later in thing..@figures.size {
      @carriers.holds[later] == (old @carriers.holds)[later]
        and identical(@motions[later], (old @motions)[later])
    }

    if not @must_fall(thing) { continue }
    @release(thing) catch _ { panic("a rider can always fall off") }
  }
}

fn Stage.must_fall(self, thing: Size) -> Bool {
  solid = @solid_under(thing) else return false
  (deck, pose) = (@deck_of(solid), @figures[solid].pose)
  if is_too_steep(deck, pose.angle) { return true }

  :traveling(travel) = @motions[thing].course else return false
  if not travel.is_move or @now > travel.end() { return false }

  // Every gait keeps to one direction across, so the whole shift says which way this tick went.
  place = on_deck(deck, pose, @figures[thing].pose.position)
  outward = if place.x > 0.0 { travel.shift().x } else { -travel.shift().x }
  is_beyond_ends(deck, place) and outward > slack
}

// This goes by the last frame, since a thing that's well above a deck may be below it a tick later.
fn Stage.forget_falls(edit self) {
  for thing in 0..@motions.size {
    motion = @motions[thing]
    if motion.fallen_from.is_empty() { continue }
    @motions[thing].fallen_from = motion.fallen_from.filter(solid => {
      place = on_deck(@deck_of(solid), @motions[solid].previous, motion.previous.position)
      not is_well_above(place)
    })
  }
}
