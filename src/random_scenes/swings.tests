// Plays generated scenes, and checks each swing's path against what the cues alone call for.
import random
import ../figure { Figure }
import ../geometry { Point, point }
import ../scene { Cue, Hand, Scene }
import ../script
import ../stage { play }
import ../test_helpers/chance { pick, with_random_cues }
import ../test_helpers/playing { record_accepted }
import ../test_helpers/reckoning { eased }
import ../ticks { Tick, in_seconds }

// README.md has a hand set out this long before its event.
const notice = 60

// The girl rides a raft, and everything is within reach of her right hand at first.
const cast = """
  gravity 20
  cutout raft at 0 10
    deck 200 at -10
  cutout girl at 0 0
    arm right tan 4 from 10 -40 to 30 -20 reach 90
    arm left tan 4 from -10 -40 to -30 -20 reach 90
  cutout boy at 60 0
    arm right tan 4 from -10 -40 to -30 -20 reach 150
  cutout ball at 40 0
    grip 2 -5
    stride 300
  at 0 girl boards raft

  """

const events: List<Text> = [
  "girl picks up ball",
  "girl picks up ball",
  "girl picks up ball with left",
  "boy picks up ball",
  "girl hands ball to boy",
  "girl hands ball to girl into left",
  "boy hands ball to girl",
  "girl puts ball on raft",
  "girl lets go of ball",
  "ball falls off",
  "ball boards raft",
  "ball steps off to 30 0",
]

fn any_sentence(edit rng: random.Rng) -> Text {
  (x, y) = (rng.below(121) - 60, rng.below(101) - 90)
  duration = in_seconds(pick(edit rng, [1, 10, 20, 20, 50, 90, 200]))
  swinger = pick(edit rng, ["girl swings right", "girl swings left", "boy swings right"])
  movement = pick(edit rng, ["girl turns around", "raft turns to {x / 2}", "raft moves to {x} 10"])
  match rng.below(7) {
    0 | 1 => "{swinger} to {x} {y} in {duration}"
    2 => "{movement} in {duration}"
    else => pick(edit rng, events)
  }
}

fn any_scene(seed: u64) -> Text {
  var rng = random.new(seed)
  with_random_cues(edit rng, cast, 40, [0, 0, 0, 1, 5, 10, 20, 40, 70], any_sentence)
}

// What a cue has to do with a hand. It's wanted for an event that it takes or gives in.
type Part = nothing | swings | is_wanted | loses

fn parts_of(hand: Hand, cues: [Cue]) -> List<Part> {
  var load: Size? = none, parts = List<Part>()
  for cue in cues {
    part = match cue.action {
      :swing(swung, _) if swung == hand => Part.swings
      :pick_up(_, taker) | :hand_over(_, taker) if taker.hand == hand => :is_wanted
      :hand_over(item, _) | :put_on(item, _) if load == item => :is_wanted
      else => if load is not none and cue.thing_passed() == load { :loses } else { :nothing }
    }

    if part is :is_wanted | :loses {
      load = if load is none { cue.thing_passed() } else { none }
    }

    parts.push(part)
  }

  parts
}

// The last tick in which the swing with this number has its hand. If the hand is already on its
// way to an event, that's before the swing starts. Losing its load only counts once it's over.
fn last_tick_of(swing: Size, parts: [Part], scene: Scene) -> Tick {
  var last = scene.end(), free_since = -1
  for number, part in parts {
    time = scene.cues[number].span.start
    if number > swing {
      match part {
        :swings => last = min(last, time)
        :loses => if time >= scene.cues[swing].span.end { last = min(last, time) }
        :is_wanted => last = min(last, max(time - notice, free_since))
        :nothing => {}
      }
    }

    if part is :is_wanted | :loses { free_since = time }
  }

  last
}

// The hand eases along a straight line, from where it was to the swing's point. Turning around can
// bend its way sideways, but only as fast as the turn goes, and can't move its end.
fn check_swing(cue: Cue, hand: Hand, to: Point, reach: F64, frames: [List<Figure>]) {
  first = frames[cue.span.start][hand.owner]
  ticks = F64(cue.span.end - cue.span.start)
  var has_turned = false
  for now in cue.span.start + 1..frames.size {
    (before, figure) = (frames[now - 1][hand.owner], frames[now][hand.owner])
    (found, turn) = (figure.hands[hand.arm], (figure.facing - before.facing).abs())
    spent = F64(now - cue.span.start)
    wanted = first.hands[hand.arm].mix(point(to.x * figure.facing, to.y), eased(spent / ticks))
    has_turned = has_turned or turn > 0.0
    expect (found.y - wanted.y).abs() < 1e-6
    if now >= cue.span.end or not has_turned { expect (found.x - wanted.x).abs() < 1e-6 }

    share = eased(spent / ticks) - eased((spent - 1.0) / ticks)
    expect (found.x - before.hands[hand.arm].x).abs() <= reach * (2.0 * share + turn) + 1e-6
    expect found.length() <= reach + 1e-6
  }
}

fn check_swings(text: Str) {
  scene = script.parse(text)
  frames = record_accepted(text).frames
  for number, cue in scene.cues {
    :swing(hand, to) = cue.action else continue
    arm = scene.cutouts[hand.owner].arms[hand.arm]
    last = last_tick_of(number, parts_of(hand, scene.cues), scene)
    if last < cue.span.start { continue }
    check_swing(cue, hand, to - arm.shoulder, arm.reach, frames[..last + 1])
  }
}

test "whatever a hand did before, a swing has it until it's wanted for something else" (seed: u64) {
  check_swings(any_scene(seed))
}
