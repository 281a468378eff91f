// Decides from the pictures alone whether each event of a story should be refused, and why.
import ../carriers { Hold }
import ../figure { Figure }
import ../geometry { Point }
import ../refusal { Reason, Refusal }
import ../script
import ../stage { play }
import ../ticks { Tick }
import ./playing { record }
import ./reckoning { rests_on }
import ./story { Act, Story, grip, nearest_on_deck, palm, shore, shoulder, stride }

// The history has the holds after each event so far, with its time.
type Umpire {
  reaches: [F64; 2],
  acts: [Act],
  frames: [List<Figure>],
  history: List<(Tick, List<Hold?>)>,
}

const long_ago = -1000

// Expects the program to agree with the umpire, and returns whether both accept the story.
pub fn judge(story: Story) -> Bool {
  recording = record(story.script())
  first_line = story.script().lines().size - story.acts.size + 1
  var holds: List<Hold?> = List.filled(4, none)
  var umpire = Umpire {
    reaches: story.reaches,
    acts: story.acts,
    frames: recording.frames,
    history: [(long_ago, holds)],
  }

  for number, act in story.acts {
    verdict = umpire.verdict(act, holds)
    if recording.refusal is some(refusal) and refusal.cue.line == first_line + number {
      if verdict is some(:beyond_reach(distance, reach)) {
        expect refusal.reason is :beyond_reach(found, limit)
          and (found - distance).abs() < 1e-6
          and limit == reach
      } else {
        expect verdict == refusal.reason
      }

      return false
    }

    expect verdict is none
    (thing, hold) = act.outcome()
    holds[thing] = hold
    umpire.history.push((act.time, holds))
  }

  // All that's left to refuse is a held thing's own move. It comes before the events of its tick.
  held_move = story.moves.first_where(move => {
    before = umpire.history.last_where(((time, _)) => time < move.time) else panic("no history")
    move.movement is :moves(_, _) and before.1[Int(move.mover)]?.hand is not none
  })

  expect recording.refusal.map(refusal => (refusal.cue.span.start, refusal.reason))
    == held_move.map(move => (move.time, Reason.in_hand))
  held_move is none
}

fn Umpire.verdict(self, act: Act, holds: [Hold?]) -> Reason? {
  (thing, hold) = act.outcome()
  (actor, now) = (Int(act.actor), @frames[act.time])
  base = now[thing].pose.position
  giving_arm = if holds[thing]?.carrier == actor { holds[thing]?.hand } else { none }
  ring = refuse_if(hold is some(new) and rests_on(holds, new.carrier, thing), :would_carry_itself)
  full = refuse_if(holds.has(hold), :hand_full)
  not_carried = refuse_if(holds[thing] is none, :not_carried)
  match act.event {
    :falls_off => not_carried
    :steps_off => not_carried else too_far(base, shore, stride)
    :boards(carrier) => too_far(base, nearest_on_deck(now[Int(carrier)], base), stride) else ring
    :lets_go(_) => refuse_if(giving_arm is none, :not_held)
    :picks_up(_, side) => {
      far = too_far(shoulder(now[actor], Int(side)), grip(now[thing]), @reaches[Int(side)])
      full else far else ring else @late_taker(act, actor, Int(side), is_offered: true)
    }
    :hands(_, receiver, side) => {
      arm = giving_arm else return :not_held
      (taker, reach) = (Int(receiver), @reaches[arm] + @reaches[Int(side)])
      far = too_far(shoulder(now[actor], arm), shoulder(now[taker], Int(side)), reach)
      is_offered = @giver_has_time(act, arm, taker, frame => {
        shoulder(frame[actor], arm).mix(shoulder(frame[taker], Int(side)), @reaches[arm] / reach)
      })

      far else full else ring else @late_taker(act, taker, Int(side), is_offered)
    }
    :puts(_, receiver) => {
      arm = giving_arm else return :not_held
      (carrier, easiest) = (Int(receiver), shoulder(now[actor], arm) + (base - grip(now[thing])))
      far = too_far(easiest, nearest_on_deck(now[carrier], easiest), @reaches[arm])
      is_there = (nearest_on_deck(now[carrier], base) - base).length() <= 1e-6
      has_time = @giver_has_time(act, arm, carrier, frame => {
        from = frame[thing].pose.position
        grip(frame[thing]) + (nearest_on_deck(frame[carrier], from) - from)
      })

      far else ring else refuse_if(not (is_there or has_time), :hand_late)
    }
  }
}

fn refuse_if(is_wrong: Bool, reason: Reason) -> Reason? {
  if is_wrong { reason } else { none }
}

fn too_far(from: Point, to: Point, reach: F64) -> Reason? {
  distance = (to - from).length()
  refuse_if(distance > reach + 1e-6, :beyond_reach(distance, reach))
}

// A hand that isn't on the thing is late, and one that has had its time mustn't be.
fn Umpire.late_taker(self, act: Act, taker: Size, arm: Size, is_offered: Bool) -> Reason? {
  (thing, hold) = act.outcome()
  now = @frames[act.time]
  if (palm(now[taker], arm) - grip(now[thing])).length() <= 2e-6 { return none }

  since = @ready_since(act.time, holds => not holds.has(hold))
  expect not (is_offered and @has_time(taker, arm, since, act.time, frame => grip(frame[thing])))
  :hand_late
}

fn Umpire.giver_has_time(
  self,
  act: Act,
  arm: Size,
  receiver: Size,
  goal: fn([Figure]) -> Point,
) -> Bool {
  (thing, giver) = (act.outcome().0, Int(act.actor))
  var since = @ready_since(act.time, holds => holds[thing] == Hold { carrier: giver, hand: arm })

  // It holds back through any tick that the receiver spends on the thing, or on its way to it.
  for i in 1..@history.size {
    ((from, holds), to) = (@history[i - 1], @history[i].0)
    bound_for = destinations(holds, @acts[i - 1..@history.size - 1])
    if from < to and follows(holds, bound_for, receiver, thing) { since = max(since, to) }
  }

  @has_time(giver, arm, since, act.time, goal)
}

// Whom each thing is on its way to, while these acts are still to come.
fn destinations(holds: [Hold?], to_come: [Act]) -> List<Size?> {
  var bound_for: List<Size?> = List.filled(4, none)
  for number, act in to_come {
    (thing, some(hold)) = act.outcome() else continue
    is_next = to_come[..number].all(earlier => earlier.outcome().0 != thing)
    is_giving = act.event is :hands(_, _, _) | :puts(_, _)
    if is_next and is_giving and not follows(holds, bound_for, hold.carrier, thing) {
      bound_for[thing] = hold.carrier
    }
  }

  bound_for
}

fn follows(holds: [Hold?], bound_for: [Size?], thing: Size, leader: Size) -> Bool {
  thing == leader
    or (holds[thing] is some(hold) and follows(holds, bound_for, hold.carrier, leader))
    or (bound_for[thing] is some(receiver) and follows(holds, bound_for, receiver, leader))
}

fn Umpire.ready_since(self, now: Tick, is_ready: fn([Hold?]) -> Bool) -> Tick {
  var since = now
  for (time, holds) in reverse @history {
    if not is_ready(holds) { break }
    since = time
  }

  since
}

// NOTES.md gives a hand 0.2 s for the length of its reach, so 0.29 s is enough for any way.
fn Umpire.has_time(
  self,
  owner: Size,
  arm: Size,
  since: Tick,
  due: Tick,
  goal: fn([Figure]) -> Point,
) -> Bool {
  if due - since >= 29 { return true }
  (figure, reach) = (@frames[since][owner], @reaches[arm])
  offset = goal(@frames[since]) - shoulder(figure, arm)
  stretched = shoulder(figure, arm) + offset * (reach / max(reach, offset.length()))
  due > since
    and (stretched - palm(figure, arm)).length() <= reach * (F64(due - since) / 20.0).powi(2)
}
