// What each hand holds, and picking things up and letting them go.
part of stage

fn hold_in(hand: Hand) -> Hold { Hold { carrier: hand.owner, hand: hand.arm } }

fn Stage.hand_holding(self, item: Size) -> Hand? {
  hold = try @carriers.holds[item]
  Hand { owner: hold.carrier, arm: try hold.hand }
}

fn Stage.hand_of(self, owner: Size, item: Size) -> Hand? {
  hand = try @hand_holding(item)
  if hand.owner == owner { hand } else { none }
}

fn Stage.is_full(self, hand: Hand) -> Bool { @carriers.holds.has(hold_in(hand)) }

fn Stage.pick_up(edit self, taker: Taker, item: Size) {
  if taker.choice is :none_empty { fail Reason.no_free_hand(none) }
  if @is_full(taker.hand) { fail Reason.hand_full }
  check_reach(@distance_to(taker.hand, item), @reach_of(taker.hand))
  @grasp(taker.hand, item)
}

// The event is within reach, so a hand that isn't on the item has only lacked time.
fn Stage.grasp(edit self, hand: Hand, item: Size) {
  proved require not @is_full(hand)

  if @carriers.moves_with(hand.owner, item) { fail Reason.would_carry_itself }
  if not @is_on(hand, item) { fail Reason.hand_late }
  @send_back(hand)
  @change_carrier(item, hold_in(hand))
}

fn Stage.let_go(edit self, owner: Size, item: Size) {
  if @hand_of(owner, item) is none { fail Reason.not_held }
  @release(item)
}
