// The terms that the stage's claims are written in.
part of stage

// What the claims allow for rounding. It isn't the code's `slack`, so widening that breaks them.
const hair = 0.000001

// Who carries what after a cue.
spec fn holds_after(holds: [Hold?], cue: Cue) -> [Hold?] {
  match cue.action {
    :board(carrier) => with_hold(holds, cue.subject, Hold { carrier })
    :put_on(item, carrier) => with_hold(holds, item, Hold { carrier })
    :pick_up(item, taker) | :hand_over(item, taker) =>
      with_hold(holds, item, Hold { carrier: taker.hand.owner, hand: taker.hand.arm })
    :step_off(_) | :fall_off => with_hold(holds, cue.subject, none)
    :let_go(item) => with_hold(holds, item, none)
    :move(_, _) | :turn_to(_) | :turn_by(_) | :turn_around | :swing(_, _) => holds
  }
}

spec fn with_hold(holds: [Hold?], thing: Size, hold: Hold?) -> [Hold?] {
  if thing < holds.size { holds.with_item_at(thing, hold) } else { holds }
}

spec fn no_holds(scene: Scene) -> [Hold?] { scene.cutouts.map(_ => none) }

// What these holds become, with the cues from `first` up to `end`.
spec fn holds_since(holds: [Hold?], cues: [Cue], first: Int, end: Int) -> [Hold?] {
  decreases end

  if end <= first { return holds }
  cue = cues.get(end - 1) else return holds
  holds_after(holds_since(holds, cues, first, end - 1), cue)
}

// How many cues have been performed by the end of this tick.
spec fn cues_until(cues: [Cue], time: Int) -> Int { cues.count(cue => cue.span.start <= time) }

// Whether the cues before `next` are those up to this time, given that they're in order.
spec fn is_split_at(cues: [Cue], time: Int, next: Int) -> Bool {
  0 <= next <= cues.size
    and (not is_in_order(cues) or every i, cue in cues { (i < next) == (cue.span.start <= time) })
}

// The carriers are just what landings, falls and then this tick's cues have made of the last
// frame's. `met` has the holds between the falls and the cues.
spec fn Stage.accounts_for_carriers(self, scene: Scene, last: Stage, met: [Hold?]) -> Bool {
  (first, end) = (cues_until(scene.cues, last.now), cues_until(scene.cues, @now))
  @now == last.now + 1
    and identical(last.cutouts, scene.cutouts)
    and last.only_lands_or_falls(met)
    and (not is_in_order(scene.cues) or @carriers.holds == holds_since(met, scene.cues, first, end))
}

// Whether each hand holds just what the cues before `next` have left in it.
spec fn Stage.has_hands_filled_by(self, scene: Scene, next: Int) -> Bool {
  0 <= next <= scene.cues.size
    and holders_in(@carriers.holds) == holders_after(scene.cues[..next], scene.cutouts)
}

// Whether the scene has been played up to this tick, with `next` as the first cue that's left.
spec fn Stage.is_ready_for(self, now: Tick, scene: Scene, next: Int) -> Bool {
  @now == now - 1
    and identical(@cutouts, scene.cutouts)
    and is_split_at(scene.cues, @now, next)
    and @has_hands_filled_by(scene, next)
}

// The hand that each thing is in.
spec fn holders_in(holds: [Hold?]) -> [Hand?] { holds.map(hold => holder_in(hold)) }

spec fn holder_in(hold: Hold?) -> Hand? {
  held = try hold
  Hand { owner: held.carrier, arm: try held.hand }
}

spec fn would_close_ring(carriers: Carriers, cue: Cue) -> Bool {
  match cue.action {
    :board(carrier) => carriers.rests_on(carrier, cue.subject)
    :put_on(item, carrier) => carriers.rests_on(carrier, item)
    :pick_up(item, taker) | :hand_over(item, taker) => carriers.rests_on(taker.hand.owner, item)
    else => false
  }
}

// The fault that a refusal gives first.
spec fn first_fault(reason: Reason) -> Reason {
  if reason is :no_free_hand(some(other)) { other } else { reason }
}

// Whether the stage's record of a tick ago is these figures.
spec fn Stage.remembers(self, figures: [Figure]) -> Bool {
  figures.size == @motions.size
    and every thing in 0..figures.size { identical(@motions[thing].previous, figures[thing].pose) }
}

spec fn released_by(cue: Cue) -> Size? {
  match cue.action {
    :fall_off => cue.subject
    :let_go(item) => item
    else => none
  }
}

// Whether this speed goes from one pose to the other in a hundredth of a second.
spec fn is_speed_between(speed: Speed, before: Pose, after: Pose) -> Bool {
  identical(speed.velocity.x, (after.position.x - before.position.x) / 0.01)
    and identical(speed.velocity.y, (after.position.y - before.position.y) / 0.01)
    and identical(speed.spin, (after.angle - before.angle) / 0.01)
}

spec fn is_fetching(motions: [Motion], hold: Hold?) -> Bool {
  hold is some(held)
    and held.hand is some(arm)
    and held.carrier < motions.size
    and arm < motions[held.carrier].hands.size
    and motions[held.carrier].hands[arm].errand is :fetching(_)
}

// The hand has no errand, is back from its last one, and has a swing that isn't over.
spec fn is_mid_swing(motion: HandMotion, now: Tick) -> Bool {
  motion.errand is :resting and motion.span.end <= now < motion.rest.span.end
}

spec fn Stage.has_same_swings(self, before: Stage) -> Bool {
  every owner in 0..before.motions.size {
    every arm, motion in before.motions[owner].hands {
      if is_mid_swing(motion, before.now) {
        @motions.get(owner)?.hands.get(arm) is some(after) and identical(after, motion)
      }
    }
  }
}

// Whether the cue swings this hand, or has it take or give a thing.
spec fn Stage.needs(self, cue: Cue, hand: Hand) -> Bool {
  match cue.action {
    :swing(used, _) => used == hand
    :pick_up(_, taker) => taker.hand == hand
    :hand_over(item, taker) => taker.hand == hand or @carriers.holds[item] == hold_in(hand)
    :put_on(item, _) => @carriers.holds[item] == hold_in(hand)
    else => false
  }
}

// A carried thing has kept its place and its angle as its carrier sees them, apart from its own
// move and turn. If it's held, it has then been shifted by the way from its grip to the hand.
spec fn Stage.follows_carrier(self, thing: Int) -> Bool {
  some(some(hold)) = @carriers.holds.get(thing) else return true
  (motion, figure) = (@motions[thing], @figures[thing])
  (was, carrier) = (@motions[hold.carrier].previous, @figures[hold.carrier])
  fixed = carrier.pose.to_stage(was.from_stage(motion.previous.position))
  base = if motion.course is :traveling(travel) {
    fixed + rotated(travel.delta(@now), carrier.pose.angle)
  } else {
    fixed
  }

  angle = motion.previous.angle + (carrier.pose.angle - was.angle) + motion.turn.delta(@now)
  arm = hold.hand else return identical(figure.pose, Pose { position: base, angle })
  arms = @cutouts[hold.carrier].arms
  if arm >= arms.size or arm >= carrier.hands.size { return false }

  palm = carrier.to_stage(arms[arm].shoulder) + rotated(carrier.hands[arm], carrier.pose.angle)
  grip = base + rotated(mirrored(@cutouts[thing].grip, figure.facing), angle)
  identical(figure.pose, Pose { position: base + (palm - grip), angle })
}

spec fn Stage.all_follow_carriers(self) -> Bool {
  every thing in 0..@figures.size { @follows_carrier(thing) }
}

spec fn is_solid(cutout: Cutout) -> Bool { cutout.deck is some(deck) and deck.is_solid }

spec fn has_no_solids(cutouts: [Cutout]) -> Bool {
  every cutout in cutouts { not is_solid(cutout) }
}

spec fn Stage.is_on_solid(self, hold: Hold?) -> Bool {
  hold is some(held)
    and held.hand is none
    and @cutouts.get(held.carrier) is some(cutout)
    and is_solid(cutout)
}

spec fn Stage.is_released(self, thing: Int) -> Bool {
  @carriers.holds.get(thing) is some(none) and @motions[thing].course is :loose(_)
}

spec fn Stage.has_same_released(self, other: Stage) -> Bool {
  every thing in 0..@motions.size { @is_released(thing) == other.is_released(thing) }
}

// Whether the only changes are that released things are on solid decks, and riders are off them.
spec fn Stage.only_lands_or_falls(self, holds: [Hold?]) -> Bool {
  holds.size == @carriers.holds.size and every thing, hold in @carriers.holds {
    holds[thing] == hold
      or (@is_released(thing) and @is_on_solid(holds[thing]))
      or (@is_on_solid(hold) and holds[thing] is none)
  }
}

// Whether the cutout has a solid deck, and is tilted by over 45 degrees.
spec fn Stage.sheds(self, carrier: Int) -> Bool {
  @cutouts.get(carrier) is some(cutout)
    and is_solid(cutout)
    and tilt(@figures[carrier].pose.angle).abs() > 45.0 + hair
}

spec fn Stage.has_no_steep_riders(self) -> Bool {
  every hold in @carriers.holds {
    not (hold is some(held) and held.hand is none and @sheds(held.carrier))
  }
}

spec fn Stage.has_same_past(self, other: Stage) -> Bool {
  @motions.size == other.motions.size and every thing, motion in @motions {
    identical(motion.previous, other.motions[thing].previous)
  }
}

spec fn Stage.has_only_landed(self, before: Stage) -> Bool {
  @carriers.holds.size == before.carriers.holds.size
    and every thing, hold in before.carriers.holds {
      if @carriers.holds[thing] == hold {
        @is_released(thing) == before.is_released(thing)
      } else {
        before.is_released(thing) and @is_on_solid(@carriers.holds[thing])
      }
    }
}

// Whether the carrier has a deck that the thing may land on.
spec fn Stage.is_open_to(self, thing: Size, carrier: Size) -> Bool {
  thing < @cutouts.size
    and carrier < @cutouts.size
    and is_solid(@cutouts[carrier])
    and not @sheds(carrier)
    and not @motions[thing].fallen_from.has(carrier)
    and not @carriers.rests_on(carrier, thing)
}

// Whether the straight line from where the thing was to this place goes down through the deck.
spec fn Stage.goes_through(self, thing: Size, place: Point, carrier: Size) -> Bool {
  deck = @cutouts[carrier].deck else return false
  from = on_deck(deck, @motions[carrier].previous, @motions[thing].previous.position)
  to = on_deck(deck, @figures[carrier].pose, place)
  share = if from.y < 0.0 { from.y / (from.y - to.y) } else { 0.0 }
  from.y <= hair < to.y and from.mix(to, share).x.abs() <= deck.width / 2.0 + hair
}

spec fn Stage.has_missed_no_deck(self, thing: Size) -> Bool {
  not @is_released(thing) or every carrier in 0..@cutouts.size {
    not (@is_open_to(thing, carrier)
      and @goes_through(thing, @figures[thing].pose.position, carrier))
  }
}

// A rider on a deck that's too steep has fallen off. Any other rider on a solid deck may have, if
// it's making a move of its own. It then has the speed that it had, and can't land straight back.
spec fn Stage.has_dealt_with(self, thing: Int, before: Stage) -> Bool {
  some(some(hold)) = before.carriers.holds.get(thing)
    else return @carriers.holds.get(thing) == before.carriers.holds.get(thing)
  if not before.is_on_solid(hold) { return @carriers.holds.get(thing) == some(some(hold)) }
  if @carriers.holds.get(thing) == some(some(hold)) { return not before.sheds(hold.carrier) }

  is_moving = before.motions[thing].course is :traveling(travel) and travel.has_move()
  (before.sheds(hold.carrier) or is_moving)
    and @is_released(thing)
    and @motions[thing].fallen_from.has(hold.carrier)
    and @motions[thing].course is :loose(flight)
    and is_speed_between(flight.speed, @motions[thing].previous, @figures[thing].pose)
}
