// Chooses the hand for each pick-up or handover that names no arm. A hand sets out before its
// event, so this can't wait until then. Nor need it, since only a cue fills or empties a hand.
import ./scene { Cue, Cutout, Hand, Taker }

// The cues are in the order that they'll be performed.
pub fn choose_hands(cues: [Cue], cutouts: [Cutout]) -> List<Cue> {
  claim are_well_chosen(result, cutouts)
  claim result.size == cues.size and every i, cue in cues { keeps_to(result[i], cue) }

  var chosen = List<Cue>(), holders: List<Hand?> = List.filled(cutouts.size, none)
  for written in cues {
    invariant holders == holders_after(chosen, cutouts) and are_well_chosen(chosen, cutouts)

    cue = with_hand_chosen(written, holders, cutouts)
    if cue.thing_passed() is some(thing) { holders[thing] = cue.taker()?.hand }
    chosen.push(cue)
  }

  chosen
}

// `holders` has the hand that each thing is in, just before the cue.
fn with_hand_chosen(cue: Cue, holders: [Hand?], cutouts: [Cutout]) -> Cue {
  claim is_well_chosen(result, holders, cutouts) and keeps_to(result, cue)

  match cue.action {
    :pick_up(item, taker) => Cue { ..cue, action: :pick_up(item, choose(taker, holders, cutouts)) }
    :hand_over(item, taker) => Cue {
      ..cue,
      action: :hand_over(item, choose(taker, holders, cutouts)),
    }
    else => cue
  }
}

fn choose(taker: Taker, holders: [Hand?], cutouts: [Cutout]) -> Taker {
  claim is_right_hand(result, holders, cutouts) and result.hand.owner == taker.hand.owner
  claim if taker.choice is :named { result == taker } else { result.choice is not :named }

  if taker.choice is :named { return taker }
  owner = taker.hand.owner
  var is_full = List.filled(cutouts[owner].arms.size, false)
  for done, holder in holders {
    invariant every arm in 0..is_full.size {
      is_full[arm] == holders[..done].has(Hand { owner, arm })
    }

    if holder is some(hand) and hand.owner == owner { is_full[hand.arm] = true }
  }

  arm = is_full.find(false) else return Taker { hand: Hand { owner, arm: 0 }, choice: :none_empty }
  Taker { hand: Hand { owner, arm }, choice: :first_empty }
}

// The hand that each thing is in, going by these cues alone.
pub spec fn holders_after(cues: [Cue], cutouts: [Cutout]) -> [Hand?] {
  claim result.size == cutouts.size

  cue = cues.last() else return cutouts.map(_ => none)
  before = holders_after(cues[..cues.size - 1], cutouts)
  thing = cue.thing_passed() else return before
  if thing < before.size { before.with_item_at(thing, cue.taker()?.hand) } else { before }
}

pub spec fn are_well_chosen(cues: [Cue], cutouts: [Cutout]) -> Bool {
  every i, cue in cues {
    is_well_chosen(cue, holders_after(cues[..i], cutouts), cutouts)
  }
}

pub spec fn is_well_chosen(cue: Cue, holders: [Hand?], cutouts: [Cutout]) -> Bool {
  taker = cue.taker() else return true
  is_right_hand(taker, holders, cutouts)
}

// Unless an arm is named, the hand is the first empty one, if there's any.
spec fn is_right_hand(taker: Taker, holders: [Hand?], cutouts: [Cutout]) -> Bool {
  Taker { hand, choice } = taker
  if choice is :named { return true }
  arms = cutouts.get(hand.owner)?.arms else return false
  if choice is :none_empty {
    hand.arm == 0 and every arm in 0..arms.size { holders.has(Hand { ..hand, arm }) }
  } else {
    hand.arm < arms.size
      and not holders.has(hand)
      and every arm in 0..hand.arm { holders.has(Hand { ..hand, arm }) }
  }
}

// Whether the cue is just as it was written, apart from an arm that wasn't named.
spec fn keeps_to(cue: Cue, written: Cue) -> Bool {
  if written.taker() is none or written.taker()?.choice is some(:named) {
    return identical(cue, written)
  }

  identical(cue, Cue { ..written, action: cue.action })
    and cue.thing_passed() == written.thing_passed()
    and (cue.action is :pick_up(_, _)) == (written.action is :pick_up(_, _))
    and cue.taker() is some(taker)
    and taker.hand.owner == written.taker()?.hand.owner
    and taker.choice is not :named
}
