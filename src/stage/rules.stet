// The terms that the stage's claims are written in.
part of stage

// What the claims allow for rounding. It isn't the code's `slack`, so widening that breaks them.
const hair = 0.000001

// Who carries what after a cue.
spec fn holds_after(holds: [Hold?], cue: Cue) -> [Hold?] {
  match cue.action {
    :board(carrier) => with_hold(holds, cue.subject, Hold { carrier })
    :put_on(item, carrier) => with_hold(holds, item, Hold { carrier })
    :pick_up(item, hand) | :hand_over(item, hand) =>
      with_hold(holds, item, Hold { carrier: hand.owner, hand: hand.arm })
    :step_off(_) | :fall_off => with_hold(holds, cue.subject, none)
    :let_go(item) => with_hold(holds, item, none)
    :move(_, _) | :turn_to(_) | :turn_by(_) | :turn_around | :swing(_, _) => holds
  }
}

spec fn with_hold(holds: [Hold?], thing: Size, hold: Hold?) -> [Hold?] {
  if thing < holds.size { holds.with_item_at(thing, hold) } else { holds }
}

// Who carries what after the first few of a scene's cues.
spec fn holds_told(scene: Scene, count: Int) -> [Hold?] {
  decreases count

  cue = scene.cues.get(count - 1) else return scene.cutouts.map(_ => none)
  holds_after(holds_told(scene, count - 1), cue)
}

spec fn would_close_ring(carriers: Carriers, cue: Cue) -> Bool {
  match cue.action {
    :board(carrier) => carriers.rests_on(carrier, cue.subject)
    :put_on(item, carrier) => carriers.rests_on(carrier, item)
    :pick_up(item, hand) | :hand_over(item, hand) => carriers.rests_on(hand.owner, item)
    else => false
  }
}

// Whether the stage's record of a tick ago is these figures.
spec fn Stage.remembers(self, figures: [Figure]) -> Bool {
  figures.size == @motions.size
    and every thing in 0..figures.size { identical(@motions[thing].previous, figures[thing].pose) }
}

spec fn released_by(cue: Cue) -> Size? {
  match cue.action {
    :fall_off => cue.subject
    :let_go(item) => item
    else => none
  }
}

// Whether this speed goes from one pose to the other in a hundredth of a second.
spec fn is_speed_between(speed: Speed, before: Pose, after: Pose) -> Bool {
  identical(speed.velocity.x, (after.position.x - before.position.x) / 0.01)
    and identical(speed.velocity.y, (after.position.y - before.position.y) / 0.01)
    and identical(speed.spin, (after.angle - before.angle) / 0.01)
}

spec fn is_fetching(motions: [Motion], hold: Hold?) -> Bool {
  hold is some(held)
    and held.hand is some(arm)
    and held.carrier < motions.size
    and arm < motions[held.carrier].hands.size
    and motions[held.carrier].hands[arm].errand is :fetching(_)
}

// The hand has no errand, is back from its last one, and has a swing that isn't over.
spec fn is_mid_swing(motion: HandMotion, now: Tick) -> Bool {
  motion.errand is :resting and motion.span.end <= now < motion.rest.span.end
}

// Whether the cue swings this hand, or has it take or give a thing.
spec fn Stage.needs(self, cue: Cue, hand: Hand) -> Bool {
  match cue.action {
    :swing(used, _) | :pick_up(_, used) => used == hand
    :hand_over(item, taker) => taker == hand or @carriers.holds[item] == hold_in(hand)
    :put_on(item, _) => @carriers.holds[item] == hold_in(hand)
    else => false
  }
}

// A carried thing has kept its place and its angle as its carrier sees them, apart from its own
// move and turn. If it's held, it has then been shifted by the way from its grip to the hand.
spec fn Stage.follows_carrier(self, thing: Int) -> Bool {
  some(some(hold)) = @carriers.holds.get(thing) else return true
  (motion, figure) = (@motions[thing], @figures[thing])
  (was, carrier) = (@motions[hold.carrier].previous, @figures[hold.carrier])
  fixed = carrier.pose.to_stage(was.from_stage(motion.previous.position))
  base = if motion.course is :traveling(travel) {
    fixed + rotated(travel.step(@now), carrier.pose.angle)
  } else {
    fixed
  }

  angle = motion.previous.angle + (carrier.pose.angle - was.angle) + motion.turn.step(@now)
  arm = hold.hand else return identical(figure.pose, Pose { position: base, angle })
  arms = @cutouts[hold.carrier].arms
  if arm >= arms.size or arm >= carrier.hands.size { return false }

  palm = carrier.to_stage(arms[arm].shoulder) + rotated(carrier.hands[arm], carrier.pose.angle)
  grip = base + rotated(mirrored(@cutouts[thing].grip, figure.facing), angle)
  identical(figure.pose, Pose { position: base + (palm - grip), angle })
}

spec fn Stage.all_follow_carriers(self) -> Bool {
  every thing in 0..@figures.size { @follows_carrier(thing) }
}
