// The terms that the stage's claims are written in.
part of stage

// Who carries what after a cue.
spec fn holds_after(holds: [Hold?], cue: Cue) -> [Hold?] {
  match cue.action {
    :board(carrier) => with_hold(holds, cue.subject, Hold { carrier })
    :put_on(item, carrier) => with_hold(holds, item, Hold { carrier })
    :pick_up(item, hand) | :hand_over(item, hand) =>
      with_hold(holds, item, Hold { carrier: hand.owner, hand: hand.arm })
    :step_off(_) | :fall_off => with_hold(holds, cue.subject, none)
    :let_go(item) => with_hold(holds, item, none)
    :move(_, _) | :turn_to(_) | :turn_by(_) | :turn_around | :swing(_, _) => holds
  }
}

spec fn with_hold(holds: [Hold?], thing: Size, hold: Hold?) -> [Hold?] {
  if thing < holds.size { holds.with_item_at(thing, hold) } else { holds }
}

// Who carries what after the first few of a scene's cues.
spec fn holds_told(scene: Scene, count: Int) -> [Hold?] {
  decreases count

  cue = scene.cues.get(count - 1) else return scene.cutouts.map(_ => none)
  holds_after(holds_told(scene, count - 1), cue)
}

spec fn is_in_order(cues: [Cue]) -> Bool {
  every i in 0..cues.size {
    every j in i..cues.size { 0 <= cues[i].span.start <= cues[j].span.start }
  }
}

// Whether the stage's record of a tick ago is these figures.
spec fn Stage.remembers(self, figures: [Figure]) -> Bool {
  figures.size == @motions.size
    and every thing in 0..figures.size { identical(@motions[thing].previous, figures[thing].pose) }
}

spec fn released_by(cue: Cue) -> Size? {
  match cue.action {
    :fall_off => cue.subject
    :let_go(item) => item
    else => none
  }
}

// Whether this speed goes from one pose to the other in a hundredth of a second.
spec fn is_speed_between(speed: Speed, before: Pose, after: Pose) -> Bool {
  identical(speed.velocity.x, (after.position.x - before.position.x) / 0.01)
    and identical(speed.velocity.y, (after.position.y - before.position.y) / 0.01)
    and identical(speed.spin, (after.angle - before.angle) / 0.01)
}
