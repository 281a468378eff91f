// Plays generated stories, and checks the rules at every tick with geometry of its own.
import ./carriers { Hold }
import ./figure { Figure }
import ./story { Act, Event, Move, Movement, Story, Who, grip, palm, shoulder }
import ./umpire { Recording, judge, record }

// The event comes halfway through the movement, when that's at its fastest.
type Beat { mover: Who, movement: Movement, actor: Who, event: Event }

// A cue is left out if it's refused, once the umpire has agreed with the refusal.
fn offer_act(edit story: Story, act: Act) {
  story.acts.push(act)
  if not judge(story) { _ = story.acts.pop() }
}

fn offer_move(edit story: Story, move: Move) {
  story.moves.push(move)
  if not judge(story) { _ = story.moves.pop() }
}

fn check_every_tick(story: Story, recording: Recording) {
  var holds: List<Hold?> = List.filled(4, none)
  for now, figures in recording.frames {
    for act in story.acts {
      (thing, hold) = act.outcome()
      if act.time == now { holds[thing] = hold }
    }

    expect recording.holds[now] == holds
    check_hands(story, figures, holds)
  }
}

fn check_hands(story: Story, figures: [Figure], holds: [Hold?]) {
  for thing, figure in figures {
    for arm, hand in figure.hands { expect hand.length() <= story.reaches[arm] + 1e-6 }
    hold = holds[thing] else continue
    arm = hold.hand else continue
    expect (grip(figure) - palm(figures[hold.carrier], arm)).length() < 1e-5
    expect holds.count(other => other == hold) == 1
  }
}

// The item changes carriers in the third of these four frames. Nobody's step grows by more than
// easing explains, apart from what the change itself adds: a hand's owner gives the item its own
// speed at once, and the item swaps its own spin for its new carrier's.
fn check_no_jump(frames: [List<Figure>], item: Size, hold: Hold?) {
  easing = 0.5
  (now, next) = (frames[2], frames[3])
  var push = 0.0, pivot = now[item].pose.position, carrier_spin = 0.0
  if hold is some(Hold { carrier, hand }) {
    carrier_spin = next[carrier].pose.angle - now[carrier].pose.angle
    if hand is some(arm) {
      push = (shoulder(next[carrier], arm) - shoulder(now[carrier], arm)).length()
      pivot = grip(now[item])
    }
  }

  spins = [1, 2].map(i => frames[i + 1][item].pose.angle - frames[i][item].pose.angle)
  expect spins[1].abs() <= max(spins[0].abs(), carrier_spin.abs()) + easing
  for thing, figure in now {
    steps = [0, 1, 2].map(i => frames[i + 1][thing].pose.position - frames[i][thing].pose.position)
    swing = (spins[1] - spins[0]).abs().to_radians() * (figure.pose.position - pivot).length()
    expect steps[1].length() <= steps[0].length() + easing
    expect steps[2].length() <= steps[1].length() + easing + push + swing
  }
}

test "in any story, carriers change as told, and nothing jumps when they do" (beats: [Beat; 6]) {
  var story = Story {}
  for number, beat in beats {
    act = Act { time: 300 * number + 240, actor: beat.actor, event: beat.event }

    // Giving is only possible after taking, which chance would seldom arrange.
    if beat.event is :hands(item, _, _) | :puts(item, _) | :lets_go(item) {
      offer_act(edit story, Act { ..act, time: act.time - 100, event: :picks_up(item, :right) })
    }

    offer_move(edit story, Move { time: act.time - 30, mover: beat.mover, movement: beat.movement })
    offer_act(edit story, act)
  }

  recording = record(story)
  check_every_tick(story, recording)
  for act in story.acts {
    (thing, hold) = act.outcome()
    check_no_jump(recording.frames[act.time - 2..act.time + 2], thing, hold)
  }
}
