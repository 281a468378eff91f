// Passing a held thing to another hand, or onto a deck.
part of stage

fn Stage.hand_over(edit self, owner: Size, item: Size, taker: Taker) {
  if taker.choice is :none_empty {
    // Having no free hand doesn't hide another fault, such as the distance.
    _ = @giver_to(taker.hand, owner, item) catch fault { fail Reason.no_free_hand(fault) }
    fail Reason.no_free_hand(none)
  }

  giver = @giver_to(taker.hand, owner, item)
  if @is_full(taker.hand) { fail Reason.hand_full }
  @send_back(giver)
  @grasp(taker.hand, item)
}

// The owner's hand that holds the item. It has to be able to meet the taker's.
fn Stage.giver_to(self, taker: Hand, owner: Size, item: Size) -> Hand {
  giver = @hand_of(owner, item) else fail Reason.not_held
  gap = @shoulder_of(taker) - @shoulder_of(giver)
  check_reach(gap.length(), @reach_of(giver) + @reach_of(taker))
  giver
}

fn Stage.put_on(edit self, owner: Size, item: Size, carrier: Size) {
  hand = @hand_of(owner, item) else fail Reason.not_held
  deck = @cutouts[carrier].deck else fail Reason.no_deck
  check_tilt(deck, @figures[carrier].pose.angle)
  check_reach(@distance_to_deck(hand, item, carrier, deck), @reach_of(hand))
  if @carriers.moves_with(carrier, item) { fail Reason.would_carry_itself }

  // A hand that has had its time may still trail the deck a little, and the item hops the rest.
  base = @figures[item].pose.position
  foothold = @nearest_on_deck(carrier, deck, base)
  motion = @motions[hand.owner].hands[hand.arm]
  has_had_time = motion.errand is :setting_down(_, _, _) and motion.span.end <= @now
  if not (has_had_time or (foothold - base).length() <= slack) { fail Reason.hand_late }

  @send_back(hand)
  @change_carrier(item, Hold { carrier })
  @settle(item, foothold, Span { start: @now, end: @now + quickest_step })
}
