// A swing moves a hand's resting place.
part of stage

// The movement of a hand's resting place, measured from the shoulder.
type Swing { span: Span, from: Place, to: Point }

// A point as the cutout is drawn, and a shift to the right that isn't mirrored with it.
type Place { drawn: Point, aside: F64 = 0.0 }

fn Swing.at(self, now: Tick) -> Place {
  eased = ease(@span.progress(now))
  Place { drawn: @from.drawn.mix(@to, eased), aside: @from.aside * (1.0 - eased) }
}

fn Place.offset(self, facing: F64) -> Point { mirrored(@drawn, facing) + point(@aside, 0.0) }

// A cutout is narrower while it turns around, so the point of its drawing that's under a hand may
// be far beyond reach, or not exist. The hand's way across is then left unmirrored.
fn Place.of_hand(offset: Point, facing: F64) -> Place {
  drawn = mirrored(offset, if facing.abs() < 1.0 - slack { 0.0 } else { facing })
  Place { drawn, aside: offset.x - drawn.x * facing }
}

fn Stage.is_swinging(self, hand: Hand) -> Bool {
  motion = @motions[hand.owner].hands[hand.arm]
  @is_idle(hand) and not motion.is_coming_back(@now) and @now < motion.rest.span.end
}

// A swing takes over from a hand that's coming back. One that's on its way to an event keeps going.
fn Stage.swing(edit self, hand: Hand, to: Point, span: Span) {
  offset = to - @cutouts[hand.owner].arms[hand.arm].shoulder
  check_reach(offset.length(), @reach_of(hand))
  figure = @figures[hand.owner]
  edit motion = @motions[hand.owner].hands[hand.arm]
  var from = motion.rest.at(@now)
  if motion.is_coming_back(@now) {
    from = Place.of_hand(figure.hands[hand.arm], figure.facing)
    motion.span.end = @now
  }

  motion.rest = Swing { span, from, to: offset }
}
