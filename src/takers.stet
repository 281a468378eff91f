// Chooses the hand for each pick-up or handover that names no arm. A hand sets out before its
// event, so this can't wait until then. Nor need it, since only a cue fills or empties a hand.
import ./scene { Cue, Cutout, Hand, Taker }

// The cues are in the order that they'll be performed.
pub fn choose_hands(cues: [Cue], cutouts: [Cutout]) -> List<Cue> {
  var chosen = List<Cue>(), holders: List<Hand?> = List.filled(cutouts.size, none)
  for written in cues {
    cue = with_hand_chosen(written, holders, cutouts)
    if cue.thing_passed() is some(thing) { holders[thing] = cue.taker()?.hand }
    chosen.push(cue)
  }

  chosen
}

// `holders` has the hand that each thing is in, just before the cue.
fn with_hand_chosen(cue: Cue, holders: [Hand?], cutouts: [Cutout]) -> Cue {
  match cue.action {
    :pick_up(item, taker) => Cue { ..cue, action: :pick_up(item, choose(taker, holders, cutouts)) }
    :hand_over(item, taker) => Cue {
      ..cue,
      action: :hand_over(item, choose(taker, holders, cutouts)),
    }
    else => cue
  }
}

fn choose(taker: Taker, holders: [Hand?], cutouts: [Cutout]) -> Taker {
  if taker.choice is :named { return taker }
  owner = taker.hand.owner
  var is_full = List.filled(cutouts[owner].arms.size, false)
  for holder in holders {
    if holder is some(hand) and hand.owner == owner { is_full[hand.arm] = true }
  }

  arm = is_full.find(false) else return Taker { hand: Hand { owner, arm: 0 }, choice: :none_empty }
  Taker { hand: Hand { owner, arm }, choice: :first_empty }
}
