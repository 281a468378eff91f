// The geometry of solid decks.
import ./geometry { tilt }
import ./refusal { Reason, slack }
import ./scene { Deck, steepest }

// The angle is that of the deck's cutout, on the stage.
pub fn is_too_steep(deck: Deck, angle: F64) -> Bool {
  deck.is_solid and tilt(angle).abs() > steepest + slack
}

pub fn check_tilt(deck: Deck, angle: F64) {
  if is_too_steep(deck, angle) { fail Reason.too_steep(tilt(angle).abs()) }
}
