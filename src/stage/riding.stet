// Stepping on and off decks. The place where a step or a putting-down ends is its foothold.
part of stage

fn Stage.board(edit self, cue: Cue, carrier: Size) {
  deck = @cutouts[carrier].deck else fail Reason.no_deck
  check_tilt(deck, @figures[carrier].pose.angle)
  @step(cue, @nearest_on_deck(carrier, deck, @figures[cue.subject].pose.position), Hold { carrier })
}

fn Stage.step_off(edit self, cue: Cue, foothold: Point) {
  if @carriers.holds[cue.subject] is none { fail Reason.not_carried }
  @step(cue, foothold, none)
}

fn Stage.step(edit self, cue: Cue, foothold: Point, hold: Hold?) {
  proved require not is_in_hand(hold)

  rider = cue.subject
  check_reach((foothold - @figures[rider].pose.position).length(), @cutouts[rider].stride)
  @change_carrier(rider, hold)
  @settle(rider, foothold, cue.span)
}

// The point of the carrier's deck that's nearest to a place on the stage.
fn Stage.nearest_on_deck(self, carrier: Size, deck: Deck, place: Point) -> Point {
  pose = @figures[carrier].pose
  across = pose.from_stage(place).x
  pose.to_stage(point(across.clamp(-deck.width / 2.0, deck.width / 2.0), deck.y))
}

// Hops a thing that has just changed carriers to its foothold, and stands it upright there. The hop
// begins with whatever speed the new carrier doesn't supply, so there's no jolt.
fn Stage.settle(edit self, thing: Size, foothold: Point, span: Span) {
  (pose, frame) = (@figures[thing].pose, @frame_of(thing))
  var velocity = @speed_of(thing).velocity
  if @carriers.holds[thing] is some(hold) {
    as_if_aboard = pose.carried(from: frame, to: @motions[hold.carrier].previous)
    velocity -= Speed.between(as_if_aboard, pose).velocity
  }

  shift = rotated(foothold - pose.position, -frame.angle)
  launch = rotated(velocity, -frame.angle)
  @motions[thing].course = :traveling(Travel.arriving(Stretch { span, gait: :hops, shift, launch }))
  @motions[thing].turn = Tween { span, from: tilt(pose.angle - frame.angle), to: 0.0 }
}
