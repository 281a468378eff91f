// Plays generated stories with every kind of event, and checks the rules at every tick.
import random
import ../carriers { Hold }
import ../figure { Figure }
import ../geometry { Point, Pose, point }
import ../refusal { Reason }
import ../test_helpers/chance { pick }
import ../test_helpers/courses { check_course }
import ../test_helpers/playing { Recording, record }
import ../test_helpers/reckoning { rests_on, seen_from }
import ../test_helpers/story { Act, Event, Move, Movement, Side, Story, Who, grip, palm, shoulder }
import ../test_helpers/umpire { judge }
import ../ticks { Tick }

// The event comes halfway through the movement, when that's at its fastest.
type Beat { mover: Who, movement: Movement, actor: Who, event: Event }

// A cue is left out if it's refused, once the umpire has agreed with the refusal.
fn offer_act(edit story: Story, act: Act) {
  story.acts.push(act)
  if not judge(story) { _ = story.acts.pop() }
}

fn offer_move(edit story: Story, move: Move) {
  story.moves.push(move)
  if not judge(story) { _ = story.moves.pop() }
}

fn check_every_tick(story: Story, recording: Recording) {
  var holds: List<Hold?> = List.filled(4, none)
  for now, figures in recording.frames {
    if now > 0 {
      check_hand_speeds(story, recording.frames[now - 1], figures, holds)
    }

    for act in story.acts {
      (thing, hold) = act.outcome()
      if act.time == now { holds[thing] = hold }
    }

    expect recording.holds[now] == holds
    check_hands(story, figures, holds)
  }

  for thing in 0..4 { check_course(story, recording, thing) }
}

fn check_hands(story: Story, figures: [Figure], holds: [Hold?]) {
  for thing, figure in figures {
    for arm, hand in figure.hands { expect hand.length() <= story.reaches[arm] + 1e-6 }
    hold = holds[thing] else continue
    arm = hold.hand else continue
    expect (grip(figure) - palm(figures[hold.carrier], arm)).length() < 1e-5
    expect holds.count(other => other == hold) == 1
  }
}

// At its most hurried, a hand goes just over a tenth of its reach in a tick. It goes further only
// to keep up with someone, and what it carries is no excuse.
fn check_hand_speeds(story: Story, before: [Figure], after: [Figure], holds: [Hold?]) {
  for owner in 0..4 {
    for arm, reach in story.reaches {
      load = holds.find(Hold { carrier: owner, hand: arm })
      var keeping_up = 0.0
      for other in 0..4 {
        if load is some(item) and rests_on(holds, other, item) { continue }
        targets = targets_of(after[other], after[owner], arm)
        for i, target in targets_of(before[other], before[owner], arm) {
          keeping_up = max(keeping_up, (targets[i] - target).length())
        }
      }

      expect (after[owner].hands[arm] - before[owner].hands[arm]).length()
        <= 0.107 * reach + keeping_up
    }
  }
}

// The points of a figure that a hand may follow, as they're seen from that hand's shoulder.
fn targets_of(figure: Figure, owner: Figure, arm: Size) -> List<Point> {
  eye = Pose { position: shoulder(owner, arm), angle: owner.pose.angle }
  [figure.pose.position, grip(figure), shoulder(figure, 0), shoulder(figure, 1)].map(
    place => seen_from(eye, place)
  )
}

// The item changes carriers in the third of these four frames. Nobody's speed grows by more than
// easing explains, apart from what the change itself adds: a hand's owner gives the item its own
// speed at once, and the item swaps its own spin for its new carrier's.
fn check_no_jump(frames: [List<Figure>], item: Size, hold: Hold?) {
  easing = 0.5
  (now, next) = (frames[2], frames[3])
  var push = 0.0, pivot = now[item].pose.position, carrier_spin = 0.0
  if hold is some(Hold { carrier, hand }) {
    carrier_spin = next[carrier].pose.angle - now[carrier].pose.angle
    if hand is some(arm) {
      stiff_armed = Figure { ..next[carrier], hands: now[carrier].hands }
      push = (palm(stiff_armed, arm) - palm(now[carrier], arm)).length()
      pivot = grip(now[item])
    }
  }

  spins = [1, 2].map(i => frames[i + 1][item].pose.angle - frames[i][item].pose.angle)
  expect spins[1].abs() <= max(spins[0].abs(), carrier_spin.abs()) + easing
  for thing, figure in now {
    deltas = [0, 1, 2].map(i => frames[i + 1][thing].pose.position - frames[i][thing].pose.position)
    swing = (spins[1] - spins[0]).abs().to_radians() * (figure.pose.position - pivot).length()
    expect deltas[1].length() <= deltas[0].length() + easing
    expect deltas[2].length() <= deltas[1].length() + easing + push + swing
  }
}

fn check_beats(beats: [Beat]) {
  var story = Story {}
  for number, beat in beats {
    act = Act { time: 300 * number + 240, actor: beat.actor, event: beat.event }

    // Giving is only possible after taking, which chance would seldom arrange.
    if beat.event is :hands(item, _, _) | :puts(item, _) | :lets_go(item) {
      offer_act(edit story, Act { ..act, time: act.time - 100, event: :picks_up(item, :right) })
    }

    offer_move(edit story, Move { time: act.time - 30, mover: beat.mover, movement: beat.movement })
    offer_act(edit story, act)
  }

  recording = record(story.script())
  check_every_tick(story, recording)
  for act in story.acts {
    (thing, hold) = act.outcome()
    check_no_jump(recording.frames[act.time - 2..act.time + 2], thing, hold)
  }
}

test "in any story, carriers change as told, and nothing jumps when they do" (beats: [Beat; 6]) {
  check_beats(beats)
}

test "a thing that's taken by a turning carrier gets the speed of the hand" {
  check_beats([
    Beat { mover: :ann, movement: :turns_around, actor: :ann, event: :steps_off },
    Beat { mover: :cy, movement: :turns(3), actor: :cy, event: :picks_up(:bo, :left) },
    Beat { mover: :cy, movement: :swings(:left, 0), actor: :ann, event: :picks_up(:di, :left) },
    Beat { mover: :di, movement: :turns_around, actor: :bo, event: :boards(:bo) },
    Beat { mover: :bo, movement: :turns(2), actor: :bo, event: :picks_up(:di, :right) },
  ])
}

fn any_movement(edit rng: random.Rng) -> Movement {
  (x, y) = (rng.below(7) - 3, rng.below(7) - 3)
  side = pick(edit rng, Side.all)
  pick(edit rng, [Movement.moves(x, y), :turns(x), :turns_around, :swings(side, x)])
}

// Half of the time, a held thing is given away by whoever holds it.
fn any_act(edit rng: random.Rng, time: Tick, holds: [Hold?]) -> Act {
  (item, other, side) = (pick(edit rng, Who.all), pick(edit rng, Who.all), pick(edit rng, Side.all))
  handover = Event.hands(item, other, side)
  giving = pick(edit rng, [handover, handover, :puts(item, other), :lets_go(item)])
  if holds[Int(item)] is some(hold) and hold.hand is not none and rng.below(2) == 0 {
    return Act { time, actor: Who.all[hold.carrier], event: giving }
  }

  taking = Event.picks_up(item, side)
  event = pick(edit rng, [taking, taking, taking, giving, :boards(other), :steps_off, :falls_off])
  Act { time, actor: pick(edit rng, Who.all), event }
}

fn crowded_story(seed: u64) -> Story {
  var rng = random.new(seed), time = pick(edit rng, [0, 0, 60])
  var story = Story { spacing: pick(edit rng, [15, 30, 60]), reaches: [90.0, 50.0] }
  var holds: List<Hold?> = List.filled(4, none)
  for _ in 0..30 {
    time += pick(edit rng, [0, 0, 0, 1, 1, 2, 3, 5, 10, 20])
    if rng.below(4) == 0 {
      offer_move(edit story, Move {
        time,
        mover: pick(edit rng, Who.all),
        movement: any_movement(edit rng),
      })
    }

    offer_act(edit story, any_act(edit rng, time, holds))
    if story.acts.last()?.outcome() is some((thing, hold)) { holds[thing] = hold }
  }

  story
}

test "the rules hold when events come at the same time, or a few ticks apart" (seed: u64) {
  story = crowded_story(seed)
  check_every_tick(story, record(story.script()))
}

// Where everything is in each tick up to this one, if the story has only its first few acts.
fn poses_until(story: Story, act_count: Size, time: Tick) -> List<List<Pose>> {
  frames = record(Story { ..story, acts: story.acts[..act_count] }.script()).frames
  frames.first_items(time + 1).map(figures => figures.map(figure => figure.pose))
}

test "giving a thing away moves nothing until the giver has got it for the last time" (seed: u64) {
  story = crowded_story(seed)
  for number, act in story.acts {
    if act.event is not :hands(_, _, _) | :puts(_, _) { continue }
    taking = story.acts[..number].last_where(earlier => earlier.outcome().0 == act.outcome().0)
      else panic("the giver has never had it")
    expect poses_until(story, number + 1, taking.time) == poses_until(story, number, taking.time)
  }
}

// Each story ends with an event that may be refused.
test "with no arm named, a story plays just as if the first empty one were" (seed: u64) {
  story = crowded_story(seed)
  holds = record(story.script()).holds.last() else panic("there are no frames")
  time = max(story.acts.last()?.time else 0, story.moves.last()?.time else 0)
  var rng = random.new(seed)
  for delay in [0, 1, 10, 30, 70] {
    act = any_act(edit rng, time + delay, holds)
    longer = Story { ..story, acts: story.acts + [act] }
    named = record(longer.script())
    terse = record(Story { ..longer, is_terse: true }.script())
    expect terse.frames == named.frames and terse.holds == named.holds
    expect terse.refusal?.cue.line == named.refusal?.cue.line

    // With both hands full, a terse story names the left arm and leaves out the right.
    has_no_hand = act.outcome().1 is some(hold)
      and hold.hand == Int(Side.right)
      and holds.count(other => other?.carrier == hold.carrier and other?.hand is not none) == 2
    expect has_no_hand
      == (terse.refusal is some(refusal) and refusal.message().ends_with("no hand is free"))

    reason = named.refusal?.reason
    also = if reason == Reason.hand_full { none } else { reason }
    expect terse.refusal?.reason == if has_no_hand { Reason.no_free_hand(also) } else { reason }
  }
}

test "of two things that are to be put on each other, the second waits for the first" {
  (delay, is_accepted) = each((1, false), (30, true))
  story = Story {
    acts: [
      Act { time: 0, actor: :ann, event: :picks_up(:bo, :right) },
      Act { time: 0, actor: :cy, event: :picks_up(:di, :left) },
      Act { time: 200, actor: :ann, event: :puts(:bo, :di) },
      Act { time: 200, actor: :bo, event: :falls_off },
      Act { time: 200 + delay, actor: :cy, event: :puts(:di, :bo) },
    ],
  }

  expect judge(story) == is_accepted
  if is_accepted { check_every_tick(story, record(story.script())) }
}
