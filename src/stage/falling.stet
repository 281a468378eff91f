// Riders fall off solid decks.
part of stage

// The thing's carrier, if it rides on a solid deck.
fn Stage.solid_under(self, thing: Size) -> Size? {
  hold = try @carriers.holds[thing]
  deck = try @cutouts[hold.carrier].deck
  if deck.is_solid and hold.hand is none { hold.carrier } else { none }
}

fn Stage.drop_riders(edit self) {
  // Landings come first.
  proved require every thing in 0..@figures.size { @has_missed_no_deck(thing) }

  claim identical(@figures, old @figures) and @has_same_past(old self)
  claim if (old self).all_follow_carriers() { @all_follow_carriers() }
  claim every thing in 0..@figures.size { @has_dealt_with(thing, old self) }

  for thing in 0..@figures.size {
    invariant every done in 0..thing { @has_dealt_with(done, old self) }
    invariant every later in thing..@figures.size {
      @carriers.holds[later] == (old @carriers.holds)[later]
        and identical(@motions[later], (old @motions)[later])
    }

    if not @must_fall(thing) { continue }
    @release(thing) catch _ { panic("a rider can always fall off") }
  }
}

fn Stage.must_fall(self, thing: Size) -> Bool {
  solid = @solid_under(thing) else return false
  (deck, pose) = (@deck_of(solid), @figures[solid].pose)
  is_too_steep(deck, pose.angle) or @has_moved_off(thing, deck, pose)
}

// Whether a move of the rider's own has taken it off a deck whose cutout has this pose.
fn Stage.has_moved_off(self, rider: Size, deck: Deck, pose: Pose) -> Bool {
  :traveling(travel) = @motions[rider].course else return false
  if not travel.has_move() or @now > travel.end() { return false }

  place = on_deck(deck, pose, @figures[rider].pose.position)
  end = end_passed(deck, place) else return false

  // A step doesn't count, so the rider's mark has to be beyond that end too.
  mark = place + travel.way_to_mark(@now)
  if end_passed(deck, mark) != end { return false }

  // It doesn't fall on its way inward, since that speed could take it back aboard.
  end_toward(travel.delta(@now)) == end or @now == travel.end()
}

// This goes by the last frame, since a thing that's well above a deck may be below it a tick later.
fn Stage.forget_falls(edit self) {
  for thing in 0..@motions.size {
    motion = @motions[thing]
    if motion.fallen_from.is_empty() { continue }
    @motions[thing].fallen_from = motion.fallen_from.filter(solid => {
      place = on_deck(@deck_of(solid), @motions[solid].previous, motion.previous.position)
      not is_well_above(place)
    })
  }
}
