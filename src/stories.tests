// Plays generated stories, and checks the rules at every tick with geometry of its own.
import ./carriers { Hold }
import ./figure { Figure }
import ./geometry { Point, point }
import ./script
import ./stage { Stage, play }

type Who = ann | bo | cy | di
type Side = right | left
type Amount = Int where -3 <= it <= 3

type Event =
  | picks_up(Who, Side)
  | hands(Who, Who, Side)
  | puts(Who, Who)
  | lets_go(Who)
  | boards(Who)
  | steps_off
  | falls_off

type Movement = moves(Amount, Amount) | turns(Amount) | turns_around | swings(Side, Amount)

// The event comes halfway through the movement, when that's at its fastest.
type Beat { mover: Who, movement: Movement, actor: Who, event: Event }

const reach = 90.0
const shoulders = [point(8.0, -30.0), point(-8.0, -30.0)]
const grip = point(5.0, -40.0)

fn cast() -> Text {
  var text = "gravity 60\nstage 500 160\nwater blue at 120\n"
  for who in Who.all {
    text += """
      cutout {who.name} at {Int(who) * 25} 100
        arm right tan 4 from 8 -30 to 20 -20 reach 90
        arm left tan 4 from -8 -30 to -20 -20 reach 90
        grip 5 -40
        deck 20 at -10
        stride 90
        floats 20

      """
  }

  text
}

fn Beat.movement_cue(self, second: Int) -> Text {
  action = match @movement {
    :moves(x, y) => "moves by {x * 10} {y * 10}"
    :turns(angle) => "turns to {angle * 10}"
    :turns_around => "turns around"
    :swings(side, x) => "swings {side.name} to {x * 10} -60"
  }

  "at {second}.1 {@mover.name} {action} in 0.6\n"
}

fn Beat.event_cue(self, second: Int) -> Text {
  action = match @event {
    :picks_up(item, side) => "picks up {item.name} with {side.name}"
    :hands(item, taker, side) => "hands {item.name} to {taker.name} into {side.name}"
    :puts(item, carrier) => "puts {item.name} on {carrier.name}"
    :lets_go(item) => "lets go of {item.name}"
    :boards(carrier) => "boards {carrier.name}"
    :steps_off => "steps off to 40 100"
    :falls_off => "falls off"
  }

  "at {second}.4 {@actor.name} {action}\n"
}

fn Beat.outcome(self) -> (Who, Hold?) {
  match @event {
    :picks_up(item, side) => (item, Hold { carrier: Int(@actor), hand: Int(side) })
    :hands(item, taker, side) => (item, Hold { carrier: Int(taker), hand: Int(side) })
    :puts(item, carrier) => (item, Hold { carrier: Int(carrier) })
    :lets_go(item) => (item, none)
    :boards(carrier) => (@actor, Hold { carrier: Int(carrier) })
    :steps_off | :falls_off => (@actor, none)
  }
}

// Adds the cue unless it's refused, and returns whether it did.
fn offer(edit text: Text, cue: Str) -> Bool {
  scene = script.parse(text + cue)
  play(scene, _ => {}) catch _ { return false }
  text += cue
  true
}

// The point is mirrored with the cutout, and the offset from it isn't.
fn on_stage(figure: Figure, drawn: Point, offset: Point = point(0.0, 0.0)) -> Point {
  (x, y) = (drawn.x * figure.facing + offset.x, drawn.y + offset.y)
  turn = figure.pose.angle.to_radians()
  figure.pose.position + point(x * turn.cos() - y * turn.sin(), x * turn.sin() + y * turn.cos())
}

fn check_hands(stage: Stage) {
  for thing, figure in stage.figures {
    expect figure.hands.all(hand => hand.length() <= reach + 1e-6)
    hold = stage.carriers.holds[thing] else continue
    arm = hold.hand else continue
    carrier = stage.figures[hold.carrier]
    palm = on_stage(carrier, shoulders[arm], carrier.hands[arm])
    expect (on_stage(figure, grip) - palm).length() < 1e-5
    expect stage.carriers.holds.count(other => other == hold) == 1
  }
}

// The item changes carriers in the third of these four frames. Nobody's step grows by more than
// easing explains, apart from what the change itself adds: a hand's owner gives the item its own
// speed at once, and the item swaps its own spin for its new carrier's.
fn check_no_jump(frames: [List<Figure>], item: Size, hold: Hold?) {
  easing = 0.5
  (now, next) = (frames[2], frames[3])
  var push = 0.0, pivot = now[item].pose.position, carrier_spin = 0.0
  if hold is some(Hold { carrier, hand }) {
    carrier_spin = next[carrier].pose.angle - now[carrier].pose.angle
    if hand is some(arm) {
      push =
        (on_stage(next[carrier], shoulders[arm]) - on_stage(now[carrier], shoulders[arm])).length()
      pivot = on_stage(now[item], grip)
    }
  }

  spins = [1, 2].map(i => frames[i + 1][item].pose.angle - frames[i][item].pose.angle)
  expect spins[1].abs() <= max(spins[0].abs(), carrier_spin.abs()) + easing
  for thing, figure in now {
    steps = [0, 1, 2].map(i => frames[i + 1][thing].pose.position - frames[i][thing].pose.position)
    swing = (spins[1] - spins[0]).abs().to_radians() * (figure.pose.position - pivot).length()
    expect steps[1].length() <= steps[0].length() + easing
    expect steps[2].length() <= steps[1].length() + easing + push + swing
  }
}

test "in any story, carriers change as told, and nothing jumps when they do" (beats: [Beat; 6]) {
  var text = cast(), outcomes = Map<Int, (Who, Hold?)>()
  for number, beat in beats {
    second = 3 * number + 2

    // Giving is only possible after taking, which chance would seldom arrange.
    if beat.event is :hands(item, _, _) | :puts(item, _) | :lets_go(item) {
      taking = Beat { ..beat, event: :picks_up(item, :right) }
      if offer(edit text, taking.event_cue(second - 1)) {
        outcomes[second * 100 - 60] = taking.outcome()
      }
    }

    _ = offer(edit text, beat.movement_cue(second))
    if offer(edit text, beat.event_cue(second)) { outcomes[second * 100 + 40] = beat.outcome() }
  }

  var holds: List<Hold?> = List.filled(4, none), frames = List<List<Figure>>()
  play(script.parse(text), stage => {
    if outcomes.get(stage.now) is some((who, hold)) { holds[Int(who)] = hold }
    expect stage.carriers.holds == holds
    check_hands(stage)
    frames.push(stage.figures)
  })

  for time, (who, hold) in outcomes { check_no_jump(frames[time - 2..time + 2], Int(who), hold) }
}
