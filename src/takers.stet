// Chooses the hand for each pick-up or handover that names no arm. A hand sets out before its
// event, so this can't wait until then. Nor need it, since only a cue fills or empties a hand.
import ./scene { Action, Cue, Cutout, Hand, Taker }
import ./ticks { Span }

// A cue as it's written. It can't be played until its taker, if it has one, has a hand.
pub data Draft { line: Int, sentence: Text, span: Span, subject: Size, action: DraftAction }

pub type DraftAction =
  | pick_up(item: Size, taker: DraftTaker)
  | hand_over(item: Size, taker: DraftTaker)
  | other(OtherAction)

pub type OtherAction = Action where it is not :pick_up(_, _) | :hand_over(_, _)

pub data DraftTaker { owner: Size, named_arm: Size? }

// The drafts are in the order that they'll be performed.
pub fn choose_hands(drafts: [Draft], cutouts: [Cutout]) -> List<Cue> {
  claim are_well_chosen(result, cutouts)
  claim result.size == drafts.size and every i, draft in drafts { keeps_to(result[i], draft) }

  var chosen = List<Cue>(), holders: List<Hand?> = List.filled(cutouts.size, none)
  for draft in drafts {
    invariant holders == holders_after(chosen, cutouts) and are_well_chosen(chosen, cutouts)

    cue = with_hand_chosen(draft, holders, cutouts)
    if cue.thing_passed() is some(thing) { holders[thing] = cue.taker()?.hand }
    chosen.push(cue)
  }

  chosen
}

// `holders` has the hand that each thing is in, just before the cue.
fn with_hand_chosen(draft: Draft, holders: [Hand?], cutouts: [Cutout]) -> Cue {
  claim is_well_chosen(result, holders, cutouts) and keeps_to(result, draft)

  action: Action = match draft.action {
    :pick_up(item, taker) => :pick_up(item, choose(taker, holders, cutouts))
    :hand_over(item, taker) => :hand_over(item, choose(taker, holders, cutouts))
    :other(other) => other
  }

  Draft { line, sentence, span, subject, .. } = draft
  Cue { line, sentence, span, subject, action }
}

fn choose(taker: DraftTaker, holders: [Hand?], cutouts: [Cutout]) -> Taker {
  claim is_right_hand(result, holders, cutouts)
  claim is_taker_written(result, taker)

  owner = taker.owner
  if taker.named_arm is some(arm) { return Taker { hand: Hand { owner, arm }, choice: :named } }

  var is_full = List.filled(cutouts[owner].arms.size, false)
  for done, holder in holders {
    invariant every arm in 0..is_full.size {
      is_full[arm] == holders[..done].has(Hand { owner, arm })
    }

    if holder is some(hand) and hand.owner == owner { is_full[hand.arm] = true }
  }

  arm = is_full.find(false) else return Taker { hand: Hand { owner, arm: 0 }, choice: :none_empty }
  Taker { hand: Hand { owner, arm }, choice: :first_empty }
}

// The hand that each thing is in, going by these cues alone.
pub spec fn holders_after(cues: [Cue], cutouts: [Cutout]) -> [Hand?] {
  claim result.size == cutouts.size

  cue = cues.last() else return cutouts.map(_ => none)
  before = holders_after(cues[..cues.size - 1], cutouts)
  thing = cue.thing_passed() else return before
  if thing < before.size { before.with_item_at(thing, cue.taker()?.hand) } else { before }
}

pub spec fn are_well_chosen(cues: [Cue], cutouts: [Cutout]) -> Bool {
  every i, cue in cues {
    is_well_chosen(cue, holders_after(cues[..i], cutouts), cutouts)
  }
}

pub spec fn is_well_chosen(cue: Cue, holders: [Hand?], cutouts: [Cutout]) -> Bool {
  taker = cue.taker() else return true
  is_right_hand(taker, holders, cutouts)
}

// Unless an arm is named, the hand is the first empty one, if there's any.
spec fn is_right_hand(taker: Taker, holders: [Hand?], cutouts: [Cutout]) -> Bool {
  Taker { hand, choice } = taker
  if choice is :named { return true }
  arms = cutouts.get(hand.owner)?.arms else return false
  if choice is :none_empty {
    hand.arm == 0 and every arm in 0..arms.size { holders.has(Hand { ..hand, arm }) }
  } else {
    hand.arm < arms.size
      and not holders.has(hand)
      and every arm in 0..hand.arm { holders.has(Hand { ..hand, arm }) }
  }
}

// Whether the cue is just as it was written, apart from an arm that wasn't named.
spec fn keeps_to(cue: Cue, draft: Draft) -> Bool {
  Draft { line, sentence, span, subject, action } = draft
  identical(cue, Cue { line, sentence, span, subject, action: cue.action }) and match action {
    :pick_up(item, written) =>
      cue.action is :pick_up(taken, taker) and taken == item and is_taker_written(taker, written)
    :hand_over(item, written) =>
      cue.action is :hand_over(taken, taker) and taken == item and is_taker_written(taker, written)
    :other(other) => identical(cue.action, other)
  }
}

spec fn is_taker_written(taker: Taker, written: DraftTaker) -> Bool {
  taker.hand.owner == written.owner
    and written.named_arm == if taker.choice is :named { some(taker.hand.arm) } else { none }
}
