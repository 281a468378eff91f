// Performs cues. The claims here say what's proved of every event.
part of stage

// Performs this tick's cues, which begin with `first`, and returns the number of the next.
fn Stage.perform_due(edit self, scene: Scene, first: Size) -> Size {
  proved require @has_hands_filled_by(scene, first) and @has_no_steep_riders()
  proved require is_split_at(scene.cues, @now - 1, first)

  var next = first
  while scene.cues.get(next) is some(cue) and cue.span.start == @now {
    invariant @has_hands_filled_by(scene, next)
    invariant @carriers.holds == holds_since(old @carriers.holds, scene.cues, first, next)
    invariant @now == old @now and @has_no_steep_riders() and @has_same_past(old self)

    @perform(cue) catch reason { fail Refusal { cue, reason } }
    next += 1
  }

  proof count_cues(scene.cues, @now - 1, first)
  proof count_cues(scene.cues, @now, next)
  next
}

fn Stage.perform(edit self, cue: Cue) {
  // Nothing jumps. A cue only decides how things will move in later ticks.
  claim identical(@figures, old @figures) and @now == old @now
  claim every thing in 0..@motions.size {
    identical(@motions[thing].previous, (old @motions)[thing].previous)
  }

  // An event gives its one thing the carrier that it names. Any other cue changes no carrier, and
  // nor does one that's refused.
  claim @carriers.holds
    == if succeeds { holds_after(old @carriers.holds, cue) } else { old @carriers.holds }

  // In a pick-up or a handover, the item is within the taker's reach, and the hand is already on
  // its grip. So the item has no gap to close in the next tick either.
  claim if succeeds and cue.action is :hand_over(item, taker) | :pick_up(item, taker) {
    (old self).way_into(taker.hand, item).length() <= 2.0 * hair
      and (old self).distance_to(taker.hand, item) <= (old self).reach_of(taker.hand) + hair
  }

  // A released thing starts off with the speed that it had over the last tick.
  claim if succeeds and released_by(cue) is some(thing) {
    @motions[thing].course is :loose(flight)
      and is_speed_between(flight.speed, @motions[thing].previous, @figures[thing].pose)
  }

  // If the two arms can't meet, it's refused with the distance between their shoulders.
  claim if cue.action is :hand_over(item, taker)
      and (old self).hand_of(cue.subject, item) is some(giver) {
    distance = ((old self).shoulder_of(taker.hand) - (old self).shoulder_of(giver)).length()
    if distance > (old self).reach_of(giver) + (old self).reach_of(taker.hand) + hair {
      fails Reason(reason)
        and first_fault(reason) is :beyond_reach(reported, _)
        and reported == distance
    }
  }

  // A handover is never refused with any other distance, or when the two arms can meet.
  claim if cue.action is :hand_over(item, taker)
      and fails Reason(reason)
      and first_fault(reason) is :beyond_reach(distance, reach) {
    (old self).hand_of(cue.subject, item) is some(giver)
      and identical(
        distance,
        ((old self).shoulder_of(taker.hand) - (old self).shoulder_of(giver)).length(),
      )
      and identical(reach, (old self).reach_of(giver) + (old self).reach_of(taker.hand))
      and not distance <= reach + hair
  }

  // Nothing gets onto a deck that's too steep, and nothing else is refused as too steep.
  claim if succeeds and cue.action is :board(carrier) | :put_on(_, carrier) { not @sheds(carrier) }
  claim if fails Reason.too_steep(_) {
    cue.action is :board(carrier) | :put_on(_, carrier) and @sheds(carrier)
  }

  // A full hand takes nothing, and nothing else is refused as full.
  claim if succeeds and cue.taker() is some(taker) { not (old self).is_full(taker.hand) }
  claim if fails Reason.hand_full {
    cue.taker() is some(taker) and (old self).is_full(taker.hand)
  }

  // No hand is free just when the choice says so. `play` claims that the choice is right.
  claim (fails Reason.no_free_hand(_)) == (cue.taker()?.choice is some(:none_empty))
  claim if fails Reason.no_free_hand(some(also)) { also is :not_held | :beyond_reach(_, _) }

  claim if fails Reason.would_carry_itself { would_close_ring(old @carriers, cue) }

  // Whatever is carried can fall off, and whatever is held can be let go by its holder.
  claim if cue.action is :fall_off {
    succeeds == ((old @carriers.holds).get(cue.subject) is some(some(_)))
  }

  claim if cue.action is :let_go(item) {
    succeeds
      == ((old @carriers).carries(cue.subject, item) and is_in_hand((old @carriers.holds)[item]))
  }

  // A hand in mid-swing is left just as it was by any cue that doesn't need it, even by one that
  // takes away what it holds.
  claim every owner in 0..@motions.size {
    every arm, motion in (old @motions)[owner].hands {
      if is_mid_swing(motion, @now) and not (old self).needs(cue, Hand { owner, arm }) {
        identical(@motions[owner].hands[arm], motion)
      }
    }
  } by {
    cases cue.action  // Without this, the proof needs the longer search.
  }

  match cue.action {
    :move(gait, goal) => @start_move(cue, gait, goal)
    :turn_to(angle) => @turn_to(cue, angle)
    :turn_by(angle) => @turn_by(cue, angle)
    :turn_around => @turn_around(cue)
    :board(carrier) => @board(cue, carrier)
    :step_off(foothold) => @step_off(cue, foothold)
    :fall_off => @release(cue.subject)
    :swing(hand, to) => @swing(hand, to, cue.span)
    :pick_up(item, taker) => @pick_up(taker, item)
    :let_go(item) => @let_go(cue.subject, item)
    :hand_over(item, taker) => @hand_over(cue.subject, item, taker)
    :put_on(item, carrier) => @put_on(cue.subject, item, carrier)
  }
}

// Any movement that the thing was making ends, since it was measured from the old carrier.
fn Stage.change_carrier(edit self, thing: Size, hold: Hold?) {
  proved require if is_in_hand(hold) { not @carriers.holds.has(hold) }
  proved require not is_fetching(@motions, hold)
  claim @has_same_swings(old self)

  if @hand_holding(thing) is some(hand) and not @is_swinging(hand) { @send_back(hand) }
  @carriers.set(thing, hold) catch _ { fail Reason.would_carry_itself }
  @motions[thing].course = :still
  @motions[thing].turn = Tween.constant(0.0)
}

fn Stage.release(edit self, thing: Size) {
  claim if succeeds {
    @carriers.holds[thing] is none
      and @motions[thing].course is :loose(flight)
      and identical(flight.speed, (old self).speed_of(thing))
  }

  if @carriers.holds[thing] is none { fail Reason.not_carried }
  if @solid_under(thing) is some(solid) { @motions[thing].fallen_from.push_unique(solid) }
  @change_carrier(thing, none)
  @motions[thing].course = :loose(Flight { speed: @speed_of(thing) })
}

fn Stage.start_move(edit self, cue: Cue, gait: Gait, goal: Goal) {
  if @hand_holding(cue.subject) is not none { fail Reason.in_hand }
  shift = match goal {
    :to(place) => place - @frame_of(cue.subject).from_stage(@figures[cue.subject].pose.position)
    :by(amount) => amount
  }

  stretch = Stretch { span: cue.span, gait, shift }
  edit course = @motions[cue.subject].course
  course = :traveling(match course {
    :traveling(travel) if goal is :to(_) => travel.then_to(stretch)
    :traveling(travel) => travel.then_by(stretch)
    :still | :loose(_) => Travel.moving(stretch)
  })
}

// This goes the short way, since the author can't know how often a falling thing has tumbled.
fn Stage.turn_to(edit self, cue: Cue, angle: F64) {
  from = @figures[cue.subject].pose.angle - @frame_of(cue.subject).angle
  @turn_by(cue, tilt(angle - from))
}

fn Stage.turn_by(edit self, cue: Cue, angle: F64) {
  @motions[cue.subject].turn = Tween { span: cue.span, from: 0.0, to: angle }
}

fn Stage.turn_around(edit self, cue: Cue) {
  edit facing = @motions[cue.subject].facing
  facing = Tween { span: cue.span, from: facing.at(@now), to: -facing.to }
}
