// Passing a held thing to another hand, or onto a deck.
part of stage

// For each thing that's on its way to someone, who that is.
type Receivers = Map<Size, Size>

// Sends the hand that holds the item on an errand, if the giver has it yet. It holds back while
// the receiver trails the item, since it would only push the receiver ahead of it.
fn Stage.bring(
  edit self,
  cue: Cue,
  item: Size,
  receiver: Size,
  errand: Errand,
  edit receivers: Receivers,
) {
  proved require errand is not :fetching(_)

  hand = @hand_of(cue.subject, item) else return
  if @trails(receiver, item, receivers) {
    if not @is_idle(hand) { @send_back(hand) }
    return
  }

  receivers[item] = receiver
  if @is_idle(hand) { @send(hand, errand, cue.span.start) }
}

// Whether moving the leader moves the thing, through any chain of carriers and receivers.
fn Stage.trails(self, thing: Size, leader: Size, receivers: Receivers) -> Bool {
  var waiting: List<Size> = [thing], seen = Set<Size>()
  while waiting.pop() is some(link) {
    if link == leader { return true }
    if seen.has(link) { continue }
    seen.add(link)
    if @carriers.holds[link] is some(hold) { waiting.push(hold.carrier) }
    if receivers.get(link) is some(receiver) { waiting.push(receiver) }
  }

  false
}

fn Stage.move_giving_hands(edit self, carriers_first: [Size]) {
  proved require @carriers.is_carriers_first(carriers_first) and @all_follow_carriers()
  claim @all_follow_carriers()

  if @count_hands(:setting_down) > 0 {
    _ = @move_hands(:setting_down)
    @carry_along(carriers_first)
  }

  @move_offering_hands(carriers_first)
}

// A giver or a taker may itself be in a giving hand, so offers are made again until they settle.
// `bring` lets no hands chase each other in a circle, so each round settles at least one more.
fn Stage.move_offering_hands(edit self, carriers_first: [Size]) {
  proved require @carriers.is_carriers_first(carriers_first) and @all_follow_carriers()
  claim @all_follow_carriers()

  for _ in 0..@count_hands(:offering) {
    invariant @all_follow_carriers()

    has_moved = @move_hands(:offering)
    @carry_along(carriers_first)
    if not has_moved { break }
  }
}

// Each arm covers a share of the gap in proportion to its reach, so they meet whenever they can.
fn Stage.meeting_place(self, giver: Hand, taker: Hand) -> Point {
  gap = @shoulder_of(taker) - @shoulder_of(giver)
  @shoulder_of(giver) + gap * (@reach_of(giver) / (@reach_of(giver) + @reach_of(taker)))
}

fn Stage.hand_over(edit self, owner: Size, item: Size, taker: Hand) {
  giver = @hand_of(owner, item) else fail Reason.not_held
  gap = @shoulder_of(taker) - @shoulder_of(giver)
  check_reach(gap.length(), @reach_of(giver) + @reach_of(taker))
  if @is_full(taker) { fail Reason.hand_full }
  @send_back(giver)
  @grasp(taker, item)
}

// Where a hand has to be for the item that it holds to stand on the carrier's deck.
fn Stage.setting_place(self, item: Size, carrier: Size, deck: Deck) -> Point {
  base = @figures[item].pose.position
  @nearest_on_deck(carrier, deck, base) + (@grip_of(item) - base)
}

// The least that the arm has to reach for the item to stand anywhere on the deck.
fn Stage.distance_to_deck(self, hand: Hand, item: Size, carrier: Size, deck: Deck) -> F64 {
  base = @shoulder_of(hand) - (@grip_of(item) - @figures[item].pose.position)
  (@nearest_on_deck(carrier, deck, base) - base).length()
}

fn Stage.put_on(edit self, owner: Size, item: Size, carrier: Size) {
  hand = @hand_of(owner, item) else fail Reason.not_held
  deck = @cutouts[carrier].deck else fail Reason.no_deck
  check_tilt(deck, @figures[carrier].pose.angle)
  check_reach(@distance_to_deck(hand, item, carrier, deck), @reach_of(hand))
  if @carriers.moves_with(carrier, item) { fail Reason.would_carry_itself }

  // A hand that has had its time may still trail the deck a little, and the item hops the rest.
  base = @figures[item].pose.position
  foothold = @nearest_on_deck(carrier, deck, base)
  motion = @motions[hand.owner].hands[hand.arm]
  has_had_time = motion.errand is :setting_down(_, _, _) and motion.span.end <= @now
  if not (has_had_time or (foothold - base).length() <= slack) { fail Reason.hand_late }

  @send_back(hand)
  @change_carrier(item, Hold { carrier })
  @settle(item, foothold, Span { start: @now, end: @now + quickest_step })
}
