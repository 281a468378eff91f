// Why an event can't happen.
import ./geometry { decimal, slack }
import ./scene { Cue, steepest }
import ./ticks { in_seconds }

pub data Refusal { cue: Cue, reason: Reason }

pub type Reason =
  | beyond_reach(distance: F64, reach: F64)
  | would_carry_itself
  | no_deck
  | too_steep(tilt: F64)
  | not_carried
  | not_held
  | hand_full
  | no_free_hand(also: Reason?)
  | hand_late
  | in_hand

pub fn Refusal.message(self) -> Text {
  "at {in_seconds(@cue.span.start)} s, '{@cue.sentence}' is refused: {@reason.message()}"
}

fn Reason.message(self) -> Text {
  match self {
    :beyond_reach(distance, reach) => {
      places = places_to_tell(distance, reach)
      "the distance is {decimal(distance, places)}, and the reach is only {decimal(reach, places)}"
    }
    :would_carry_itself => "something would be carrying itself"
    :no_deck => "there's no deck to stand on"
    :too_steep(tilt) => {
      degrees = decimal(tilt, places_to_tell(tilt, steepest))
      "the deck is too steep: its tilt is {degrees} degrees, and the most is {decimal(steepest)}"
    }
    :not_carried => "it isn't being carried"
    :not_held => "they aren't holding it"
    :hand_full => "that hand is full"
    :no_free_hand(none) => "no hand is free"
    :no_free_hand(some(other)) => "{other.message()}; also, no hand is free"
    :hand_late => "that hand has had no time to get there"
    :in_hand => "it's being held"
  }
}

// A near miss gets more digits, or the two numbers would look the same.
fn places_to_tell(found: F64, limit: F64) -> Int {
  if found - limit < 0.01 { 7 } else { 2 }
}

pub fn check_reach(distance: F64, reach: F64) {
  claim succeeds == (distance <= reach + slack)
  claim if distance > reach + slack {
    fails Reason.beyond_reach(found, limit) and found == distance and limit == reach
  }

  if not distance <= reach + slack { fail Reason.beyond_reach(distance, reach) }
}
