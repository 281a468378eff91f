// Riders fall off solid decks.
part of stage

// The thing's carrier, if it rides on a solid deck.
fn Stage.solid_under(self, thing: Size) -> Size? {
  hold = try @carriers.holds[thing]
  deck = try @cutouts[hold.carrier].deck
  if deck.is_solid and hold.hand is none { hold.carrier } else { none }
}

// This goes by the last frame, since a thing that's well above a deck may be below it a tick later.
fn Stage.forget_falls(edit self) {
  for thing in 0..@motions.size {
    motion = @motions[thing]
    if motion.fallen_from.is_empty() { continue }
    @motions[thing].fallen_from = motion.fallen_from.filter(solid => {
      place = on_deck(@deck_of(solid), @motions[solid].previous, motion.previous.position)
      not is_well_above(place)
    })
  }
}
