// A story of four cutouts for the tests to play, and where their parts are by the tests' reckoning.
import ../carriers { Hold }
import ../figure { Figure }
import ../geometry { Point, Pose, point }
import ../ticks { Tick }
import ./reckoning { seen_from, turned }

pub type Who = ann | bo | cy | di
pub type Side = right | left
pub type Amount = Int where -3 <= it <= 3

pub type Event =
  | picks_up(Who, Side)
  | hands(Who, Who, Side)
  | puts(Who, Who)
  | lets_go(Who)
  | boards(Who)
  | steps_off
  | falls_off

pub type Movement = moves(Amount, Amount) | turns(Amount) | turns_around | swings(Side, Amount)

pub data Act { time: Tick, actor: Who, event: Event }
pub data Move { time: Tick, mover: Who, movement: Movement }

// The four stand in a row, this far apart. Both lists are in order of time.
pub data Story {
  spacing: Int = 25,
  reaches: [F64; 2] = [90.0, 90.0],
  acts: List<Act> = [],
  moves: List<Move> = [],
  is_terse: Bool = false,  // An arm is named only if it wouldn't be used anyway.
}

pub const stride = 90.0
pub const shore: Point = point(40.0, 100.0)

const shoulders = [point(8.0, -30.0), point(-8.0, -30.0)]

// Acts come last, so one that's at the same time as a movement follows it.
pub fn Story.script(self) -> Text {
  var text = "gravity 60\nstage 500 160\nwater blue at 120\n"
  for who in Who.all {
    text += """
      cutout {who.name} at {Int(who) * @spacing} 100
        arm right tan 4 from 8 -30 to 20 -20 reach {@reaches[0]}
        arm left tan 4 from -8 -30 to -20 -20 reach {@reaches[1]}
        grip 5 -40
        deck 20 at -10
        stride {stride}
        floats 20

      """
  }

  for move in @moves { text += cue(move.time, move.mover, move.movement.words()) }
  var holds: List<Hold?> = List.filled(4, none)
  for act in @acts {
    (thing, hold) = act.outcome()
    is_named = not (@is_terse and hold is some(new) and new.hand == usual_arm(holds, new.carrier))
    text += cue(act.time, act.actor, act.event.words(is_named))
    holds[thing] = hold
  }

  text
}

// The first arm that's empty, or else the first.
fn usual_arm(holds: [Hold?], carrier: Size) -> Size {
  [0, 1].find_where(arm => not holds.has(Hold { carrier, hand: arm })) else 0
}

fn cue(time: Tick, who: Who, action: Str) -> Text {
  "at {time / 100}.{(time % 100).zero_pad(2)} {who.name} {action}\n"
}

fn Movement.words(self) -> Text {
  action = match self {
    :moves(x, y) => "moves by {x * 10} {y * 10}"
    :turns(angle) => "turns to {angle * 10}"
    :turns_around => "turns around"
    :swings(side, x) => "swings {side.name} to {x * 10} -60"
  }

  "{action} in 0.6"
}

fn Event.words(self, is_named: Bool) -> Text {
  match self {
    :picks_up(item, _) if not is_named => "picks up {item.name}"
    :hands(item, taker, _) if not is_named => "hands {item.name} to {taker.name}"
    :picks_up(item, side) => "picks up {item.name} with {side.name}"
    :hands(item, taker, side) => "hands {item.name} to {taker.name} into {side.name}"
    :puts(item, carrier) => "puts {item.name} on {carrier.name}"
    :lets_go(item) => "lets go of {item.name}"
    :boards(carrier) => "boards {carrier.name}"
    :steps_off => "steps off to {shore.x} {shore.y}"
    :falls_off => "falls off"
  }
}

pub fn Act.outcome(self) -> (Size, Hold?) {
  match @event {
    :picks_up(item, side) => (Int(item), Hold { carrier: Int(@actor), hand: Int(side) })
    :hands(item, taker, side) => (Int(item), Hold { carrier: Int(taker), hand: Int(side) })
    :puts(item, carrier) => (Int(item), Hold { carrier: Int(carrier) })
    :lets_go(item) => (Int(item), none)
    :boards(carrier) => (Int(@actor), Hold { carrier: Int(carrier) })
    :steps_off | :falls_off => (Int(@actor), none)
  }
}

// The point is mirrored with the cutout, and the offset from it isn't.
fn on_stage(figure: Figure, drawn: Point, offset: Point = point(0.0, 0.0)) -> Point {
  figure.pose.position + turned(point(drawn.x * figure.facing, drawn.y) + offset, figure.pose.angle)
}

pub fn grip(figure: Figure) -> Point { on_stage(figure, point(5.0, -40.0)) }

pub fn shoulder(figure: Figure, arm: Size) -> Point { on_stage(figure, shoulders[arm]) }

pub fn palm(figure: Figure, arm: Size) -> Point {
  on_stage(figure, shoulders[arm], figure.hands[arm])
}

pub fn nearest_on_deck(figure: Figure, place: Point) -> Point {
  across = seen_from(figure.pose, place).x.clamp(-10.0, 10.0)
  on_stage(figure, point(0.0, -10.0), point(across, 0.0))
}
