// Where shoulders, hands and grips are on the stage.
part of stage

fn Stage.reach_of(self, hand: Hand) -> F64 { @cutouts[hand.owner].arms[hand.arm].reach }

fn Stage.shoulder_of(self, hand: Hand) -> Point {
  @figures[hand.owner].to_stage(@cutouts[hand.owner].arms[hand.arm].shoulder)
}

fn Stage.palm_of(self, hand: Hand) -> Point {
  figure = @figures[hand.owner]
  @shoulder_of(hand) + rotated(figure.hands[hand.arm], figure.pose.angle)
}

fn Stage.grip_of(self, item: Size) -> Point { @figures[item].to_stage(@cutouts[item].grip) }

// The shift that would put the item's grip in the hand.
fn Stage.way_into(self, hand: Hand, item: Size) -> Point { @palm_of(hand) - @grip_of(item) }

fn Stage.distance_to(self, hand: Hand, item: Size) -> F64 {
  (@grip_of(item) - @shoulder_of(hand)).length()
}

fn Stage.is_on(self, hand: Hand, item: Size) -> Bool {
  @way_into(hand, item).length() <= 2.0 * slack
    and @distance_to(hand, item) <= @reach_of(hand) + slack
}

// The offset from the shoulder that brings a hand as near as it can get to a place on the stage.
fn Stage.stretch_toward(self, hand: Hand, place: Point) -> Point {
  offset = rotated(place - @shoulder_of(hand), -@figures[hand.owner].pose.angle)
  (distance, reach) = (offset.length(), @reach_of(hand))
  if distance > reach { offset * (reach / distance) } else { offset }
}

// Each arm covers a share of the gap in proportion to its reach, so they meet whenever they can.
fn Stage.meeting_place(self, giver: Hand, taker: Hand) -> Point {
  gap = @shoulder_of(taker) - @shoulder_of(giver)
  @shoulder_of(giver) + gap * (@reach_of(giver) / (@reach_of(giver) + @reach_of(taker)))
}

// Where a hand has to be for the item that it holds to stand on the carrier's deck.
fn Stage.setting_place(self, item: Size, carrier: Size, deck: Deck) -> Point {
  base = @figures[item].pose.position
  @nearest_on_deck(carrier, deck, base) + (@grip_of(item) - base)
}

// The least that the arm has to reach for the item to stand anywhere on the deck.
fn Stage.distance_to_deck(self, hand: Hand, item: Size, carrier: Size, deck: Deck) -> F64 {
  base = @shoulder_of(hand) - (@grip_of(item) - @figures[item].pose.position)
  (@nearest_on_deck(carrier, deck, base) - base).length()
}
