// Hands ease toward what they're about to take, so that nothing has to jump into them.
part of stage

// A hand sets out this long before it's needed, and takes as long to come back.
const reaching_time: Tick = 60

// A hand that sets out late still takes this long to go the length of its reach.
const hurrying_time: Tick = 20

// A hand eases from where it was when its errand began to wherever the errand needs it now.
type HandMotion { errand: Errand, span: Span, from: Point, rest: Swing }

type Errand =
  | resting
  | fetching(item: Size)
  | offering(taker: Hand)
  | setting_down(item: Size, carrier: Size, deck: Deck)

type ErrandKind = resting | fetching | offering | setting_down

table kind_of(errand: Errand) -> ErrandKind {
  :resting               => :resting
  :fetching(_)           => :fetching
  :offering(_)           => :offering
  :setting_down(_, _, _) => :setting_down
}

// The movement of a hand's resting place, measured from the shoulder.
type Swing { span: Span, from: Place, to: Point }

// A point as the cutout is drawn, and a shift to the right that isn't mirrored with it.
type Place { drawn: Point, aside: F64 = 0.0 }

fn Swing.at(self, now: Tick) -> Place {
  eased = ease(@span.progress(now))
  Place { drawn: @from.drawn.mix(@to, eased), aside: @from.aside * (1.0 - eased) }
}

fn Place.offset(self, facing: F64) -> Point { mirrored(@drawn, facing) + point(@aside, 0.0) }

// A cutout is narrower while it turns around, so the point of its drawing that's under a hand may
// be far beyond reach, or not exist. The hand's way across is then left unmirrored.
fn Place.of_hand(offset: Point, facing: F64) -> Place {
  drawn = mirrored(offset, if facing.abs() < 1.0 - slack { 0.0 } else { facing })
  Place { drawn, aside: offset.x - drawn.x * facing }
}

fn HandMotion.new(arm: Arm) -> HandMotion {
  (span, from) = (Span { start: 0, end: 0 }, arm.rest)
  rest = Swing { span, from: Place { drawn: from }, to: from }
  HandMotion { errand: :resting, span, from, rest }
}

fn HandMotion.is_coming_back(self, now: Tick) -> Bool { @errand is :resting and now < @span.end }

fn hold_in(hand: Hand) -> Hold { Hold { carrier: hand.owner, hand: hand.arm } }

fn Stage.hand_holding(self, item: Size) -> Hand? {
  hold = try @carriers.holds[item]
  Hand { owner: hold.carrier, arm: try hold.hand }
}

fn Stage.is_full(self, hand: Hand) -> Bool { @carriers.holds.has(hold_in(hand)) }

fn Stage.reach_of(self, hand: Hand) -> F64 { @cutouts[hand.owner].arms[hand.arm].reach }

fn Stage.shoulder_of(self, hand: Hand) -> Point {
  @figures[hand.owner].to_stage(@cutouts[hand.owner].arms[hand.arm].shoulder)
}

fn Stage.palm_of(self, hand: Hand) -> Point {
  figure = @figures[hand.owner]
  @shoulder_of(hand) + rotated(figure.hands[hand.arm], figure.pose.angle)
}

fn Stage.grip_of(self, item: Size) -> Point { @figures[item].to_stage(@cutouts[item].grip) }

// Sends hands toward the cues that are coming up. A hand that's busy starts as soon as it's free.
fn Stage.prepare(edit self, upcoming: [Cue]) {
  claim identical(@carriers, old @carriers) and identical(@figures, old @figures)
  claim @has_same_released(old self)

  var passed = Set<Size>()  // An item is only brought toward its next change of carrier.
  var receivers = Receivers()
  for cue in upcoming {
    due = cue.span.start
    if due - @now > reaching_time { break }
    match cue.action {
      :pick_up(item, taker) => @fetch(taker.hand, item, due)
      :hand_over(item, taker) => {
        if not passed.has(item) {
          @bring(cue, item, taker.hand.owner, :offering(taker.hand), edit receivers)
        }

        @fetch(taker.hand, item, due)
      }
      :put_on(item, carrier) if @cutouts[carrier].deck is some(deck) and not passed.has(item) =>
        @bring(cue, item, carrier, :setting_down(item, carrier, deck), edit receivers)
      else => {}
    }

    if cue.thing_passed() is some(thing) { passed.add(thing) }
  }
}

fn Stage.is_idle(self, hand: Hand) -> Bool {
  @motions[hand.owner].hands[hand.arm].errand is :resting
}

fn Stage.is_swinging(self, hand: Hand) -> Bool {
  motion = @motions[hand.owner].hands[hand.arm]
  @is_idle(hand) and not motion.is_coming_back(@now) and @now < motion.rest.span.end
}

fn Stage.fetch(edit self, hand: Hand, item: Size, due: Tick) {
  if @is_idle(hand) and not @is_full(hand) { @send(hand, :fetching(item), due) }
}

// A hand that can't get there by the time that it's due arrives late, and doesn't jump. At the
// opening of a scene it can set out before the first frame instead.
fn Stage.send(edit self, hand: Hand, errand: Errand, due: Tick) {
  proved require if errand is :fetching(_) { not @is_full(hand) }

  way = @goal_of(hand, errand) - @figures[hand.owner].hands[hand.arm]
  needed = time_to_cover(way.length(), @reach_of(hand))
  span = if @now < 0 {
    Span { start: min(0, due - needed), end: due }
  } else {
    Span { start: @now, end: max(due, @now + needed) }
  }

  @start_errand(hand, errand, span)
}

// The square root makes a short way start as gently as a long one.
fn time_to_cover(distance: F64, reach: F64) -> Tick {
  (F64(hurrying_time) * (distance / reach).sqrt()).ceil().to_int_clamped(0, reaching_time)
}

fn Stage.send_back(edit self, hand: Hand) {
  @start_errand(hand, :resting, Span { start: @now, end: @now + reaching_time })
}

fn Stage.start_errand(edit self, hand: Hand, errand: Errand, span: Span) {
  proved require if errand is :fetching(_) { not @is_full(hand) }

  edit motion = @motions[hand.owner].hands[hand.arm]
  motion.errand = errand
  motion.span = span
  motion.from = @figures[hand.owner].hands[hand.arm]
}

fn Stage.count_hands(self, kind: ErrandKind) -> Int {
  @motions.sum(motion => motion.hands.count(hand => kind_of(hand.errand) == kind))
}

// Returns whether any of them moved.
fn Stage.move_hands(edit self, kind: ErrandKind) -> Bool {
  claim if kind == :fetching and (old self).all_follow_carriers() { @all_follow_carriers() }

  var has_moved = false
  for owner in 0..@motions.size {
    invariant if kind == :fetching and (old self).all_follow_carriers() { @all_follow_carriers() }

    for arm in 0..@motions[owner].hands.size {
      invariant if kind == :fetching and (old self).all_follow_carriers() { @all_follow_carriers() }

      motion = @motions[owner].hands[arm]
      if kind_of(motion.errand) != kind { continue }
      goal = @goal_of(Hand { owner, arm }, motion.errand)
      offset = motion.from.mix(goal, ease(motion.span.progress(@now)))
      if offset != @figures[owner].hands[arm] { has_moved = true }
      @figures[owner].hands[arm] = offset
    }
  }

  has_moved
}

// Where an errand needs a hand now, measured from its shoulder.
fn Stage.goal_of(self, hand: Hand, errand: Errand) -> Point {
  owner = @motions[hand.owner]
  match errand {
    :resting => owner.hands[hand.arm].rest.at(@now).offset(owner.facing.at(@now))
    :fetching(item) => @stretch_toward(hand, @grip_of(item))
    :offering(taker) => @stretch_toward(hand, @meeting_place(hand, taker))
    :setting_down(item, carrier, deck) => @stretch_toward(hand, @setting_place(item, carrier, deck))
  }
}

// The offset from the shoulder that brings a hand as near as it can get to a place on the stage.
fn Stage.stretch_toward(self, hand: Hand, place: Point) -> Point {
  offset = rotated(place - @shoulder_of(hand), -@figures[hand.owner].pose.angle)
  (distance, reach) = (offset.length(), @reach_of(hand))
  if distance > reach { offset * (reach / distance) } else { offset }
}

// The shift that would put the item's grip in the hand.
fn Stage.way_into(self, hand: Hand, item: Size) -> Point { @palm_of(hand) - @grip_of(item) }

fn Stage.distance_to(self, hand: Hand, item: Size) -> F64 {
  (@grip_of(item) - @shoulder_of(hand)).length()
}

fn Stage.pick_up(edit self, hand: Hand, item: Size) {
  if @is_full(hand) { fail Reason.hand_full }
  check_reach(@distance_to(hand, item), @reach_of(hand))
  @grasp(hand, item)
}

// The event is within reach, so a hand that isn't on the item has only lacked time.
fn Stage.grasp(edit self, hand: Hand, item: Size) {
  proved require not @is_full(hand)

  if @carriers.moves_with(hand.owner, item) { fail Reason.would_carry_itself }
  if not @is_on(hand, item) { fail Reason.hand_late }
  @send_back(hand)
  @change_carrier(item, hold_in(hand))
}

fn Stage.is_on(self, hand: Hand, item: Size) -> Bool {
  @way_into(hand, item).length() <= 2.0 * slack
    and @distance_to(hand, item) <= @reach_of(hand) + slack
}

fn Stage.hand_of(self, owner: Size, item: Size) -> Hand? {
  hand = try @hand_holding(item)
  if hand.owner == owner { hand } else { none }
}

fn Stage.let_go(edit self, owner: Size, item: Size) {
  if @hand_of(owner, item) is none { fail Reason.not_held }
  @release(item)
}

// A swing takes over from a hand that's coming back. One that's on its way to an event keeps going.
fn Stage.swing(edit self, hand: Hand, to: Point, span: Span) {
  offset = to - @cutouts[hand.owner].arms[hand.arm].shoulder
  check_reach(offset.length(), @reach_of(hand))
  figure = @figures[hand.owner]
  edit motion = @motions[hand.owner].hands[hand.arm]
  var from = motion.rest.at(@now)
  if motion.is_coming_back(@now) {
    from = Place.of_hand(figure.hands[hand.arm], figure.facing)
    motion.span.end = @now
  }

  motion.rest = Swing { span, from, to: offset }
}
