// Hands ease toward what they're about to take, so that nothing has to jump into them.
part of stage

// A hand sets out this long before it's needed, and takes as long to come back.
const reaching_time: Tick = 60

// A hand that sets out late still takes this long to go the length of its reach.
const hurrying_time: Tick = 20

// A hand eases from where it was when its errand began to wherever the errand needs it now.
type HandMotion { errand: Errand, span: Span, from: Point, rest: Swing }

type Errand =
  | resting
  | fetching(item: Size)
  | offering(taker: Hand)
  | setting_down(item: Size, carrier: Size, deck: Deck)

type ErrandKind = resting | fetching | offering | setting_down

table kind_of(errand: Errand) -> ErrandKind {
  :resting               => :resting
  :fetching(_)           => :fetching
  :offering(_)           => :offering
  :setting_down(_, _, _) => :setting_down
}

fn HandMotion.new(arm: Arm) -> HandMotion {
  (span, from) = (Span { start: 0, end: 0 }, arm.rest)
  rest = Swing { span, from: Place { drawn: from }, to: from }
  HandMotion { errand: :resting, span, from, rest }
}

fn HandMotion.is_coming_back(self, now: Tick) -> Bool { @errand is :resting and now < @span.end }

// Sends hands toward the cues that are coming up. A hand that's busy starts as soon as it's free.
fn Stage.prepare(edit self, upcoming: [Cue]) {
  claim identical(@carriers, old @carriers) and identical(@figures, old @figures)
  claim @has_same_released(old self)

  var passed = Set<Size>()  // An item is only brought toward its next change of carrier.
  var receivers = Receivers()
  for cue in upcoming {
    due = cue.span.start
    if due - @now > reaching_time { break }
    match cue.action {
      :pick_up(item, taker) => @fetch(taker.hand, item, due)
      :hand_over(item, taker) => {
        if not passed.has(item) {
          @bring(cue, item, taker.hand.owner, :offering(taker.hand), edit receivers)
        }

        @fetch(taker.hand, item, due)
      }
      :put_on(item, carrier) if @cutouts[carrier].deck is some(deck) and not passed.has(item) =>
        @bring(cue, item, carrier, :setting_down(item, carrier, deck), edit receivers)
      else => {}
    }

    if cue.thing_passed() is some(thing) { passed.add(thing) }
  }
}

fn Stage.is_idle(self, hand: Hand) -> Bool {
  @motions[hand.owner].hands[hand.arm].errand is :resting
}

fn Stage.fetch(edit self, hand: Hand, item: Size, due: Tick) {
  if @is_idle(hand) and not @is_full(hand) { @send(hand, :fetching(item), due) }
}

// For each thing that's on its way to someone, who that is.
type Receivers = Map<Size, Size>

// Sends the hand that holds the item on an errand, if the giver has it yet. It holds back while
// the receiver trails the item, since it would only push the receiver ahead of it.
fn Stage.bring(
  edit self,
  cue: Cue,
  item: Size,
  receiver: Size,
  errand: Errand,
  edit receivers: Receivers,
) {
  proved require errand is not :fetching(_)

  hand = @hand_of(cue.subject, item) else return
  if @trails(receiver, item, receivers) {
    if not @is_idle(hand) { @send_back(hand) }
    return
  }

  receivers[item] = receiver
  if @is_idle(hand) { @send(hand, errand, cue.span.start) }
}

// Whether moving the leader moves the thing, through any chain of carriers and receivers.
fn Stage.trails(self, thing: Size, leader: Size, receivers: Receivers) -> Bool {
  var waiting: List<Size> = [thing], seen = Set<Size>()
  while waiting.pop() is some(link) {
    if link == leader { return true }
    if seen.has(link) { continue }
    seen.add(link)
    if @carriers.holds[link] is some(hold) { waiting.push(hold.carrier) }
    if receivers.get(link) is some(receiver) { waiting.push(receiver) }
  }

  false
}

// A hand that can't get there by the time that it's due arrives late, and doesn't jump. At the
// opening of a scene it can set out before the first frame instead.
fn Stage.send(edit self, hand: Hand, errand: Errand, due: Tick) {
  proved require if errand is :fetching(_) { not @is_full(hand) }

  way = @goal_of(hand, errand) - @figures[hand.owner].hands[hand.arm]
  needed = time_to_cover(way.length(), @reach_of(hand))
  span = if @now < 0 {
    Span { start: min(0, due - needed), end: due }
  } else {
    Span { start: @now, end: max(due, @now + needed) }
  }

  @start_errand(hand, errand, span)
}

// The square root makes a short way start as gently as a long one.
fn time_to_cover(distance: F64, reach: F64) -> Tick {
  (F64(hurrying_time) * (distance / reach).sqrt()).ceil().to_int_clamped(0, reaching_time)
}

fn Stage.send_back(edit self, hand: Hand) {
  @start_errand(hand, :resting, Span { start: @now, end: @now + reaching_time })
}

fn Stage.start_errand(edit self, hand: Hand, errand: Errand, span: Span) {
  proved require if errand is :fetching(_) { not @is_full(hand) }

  edit motion = @motions[hand.owner].hands[hand.arm]
  motion.errand = errand
  motion.span = span
  motion.from = @figures[hand.owner].hands[hand.arm]
}

fn Stage.count_hands(self, kind: ErrandKind) -> Int {
  @motions.sum(motion => motion.hands.count(hand => kind_of(hand.errand) == kind))
}

// Returns whether any of them moved.
fn Stage.move_hands(edit self, kind: ErrandKind) -> Bool {
  claim if kind == :fetching and (old self).all_follow_carriers() { @all_follow_carriers() }

  var has_moved = false
  for owner in 0..@motions.size {
    invariant if kind == :fetching and (old self).all_follow_carriers() { @all_follow_carriers() }

    for arm in 0..@motions[owner].hands.size {
      invariant if kind == :fetching and (old self).all_follow_carriers() { @all_follow_carriers() }

      motion = @motions[owner].hands[arm]
      if kind_of(motion.errand) != kind { continue }
      goal = @goal_of(Hand { owner, arm }, motion.errand)
      offset = motion.from.mix(goal, ease(motion.span.progress(@now)))
      if offset != @figures[owner].hands[arm] { has_moved = true }
      @figures[owner].hands[arm] = offset
    }
  }

  has_moved
}

// Where an errand needs a hand now, measured from its shoulder.
fn Stage.goal_of(self, hand: Hand, errand: Errand) -> Point {
  owner = @motions[hand.owner]
  match errand {
    :resting => owner.hands[hand.arm].rest.at(@now).offset(owner.facing.at(@now))
    :fetching(item) => @stretch_toward(hand, @grip_of(item))
    :offering(taker) => @stretch_toward(hand, @meeting_place(hand, taker))
    :setting_down(item, carrier, deck) => @stretch_toward(hand, @setting_place(item, carrier, deck))
  }
}
