// Plays generated moves that take over from a step or each other, and checks where a girl goes.
import ../geometry { Point, origin, point }
import ../scene { Gait }
import ../script
import ../stage { play }
import ../test_helpers/reckoning { eased, seen_from }
import ../ticks { Tick, in_seconds }

type Delay = Int where 0 <= it <= 40
type Ticks = Int where 1 <= it <= 90

// It starts this long after the cue before it.
type Move { delay: Delay, gait: Gait, is_to: Bool, x: i8, y: i8, ticks: Ticks }

fn Move.point(self) -> Point { point(F64(@x), F64(@y)) }

type StepTicks = Int where 20 <= it <= 120

// What the girl does before her moves: she's on the cart or else on the stage, and may begin a step
// of this many ticks. Left alone, she goes no faster than `top_speed`, and ends at `place`.
type Opening {
  text: Text,
  is_aboard: Bool,
  step_ticks: Tick,
  place: Point = origin,
  top_speed: F64 = 0.0,
}

const opening_time = 100

const cast = """
  cutout cart at 0 0
    deck 80 at -20
  cutout girl at -60 0
    stride 200
  cutout giant at -60 0
    arm right tan 1 from 0 0 to 0 0 reach 200
  at 1 cart glides by 200 50 in 3
  at 1 cart turns by 40 in 3

  """

fn Opening.new(text: Str, is_aboard: Bool, step_ticks: Tick = 0) -> Opening {
  var opening = Opening { text, is_aboard, step_ticks }
  places = opening.places([])
  opening.place = places[opening_time + step_ticks]
  for now in opening_time..opening_time + step_ticks {
    opening.top_speed = max(opening.top_speed, (places[now + 1] - places[now]).length())
  }

  opening
}

fn Opening.script(self, moves: [Move]) -> Text {
  var text = "{@text}\n", time = opening_time
  for move in moves {
    time += move.delay
    goal = "{if move.is_to { "to" } else { "by" }} {move.x} {move.y}"
    text += "at {in_seconds(time)} girl {move.gait.name} {goal} in {in_seconds(move.ticks)}\n"
  }

  text
}

// Where she is in each frame.
fn Opening.places(self, moves: [Move]) -> List<Point> {
  var places = List<Point>()
  play(script.parse(@script(moves)), stage => {
    (cart, place) = (stage.figures[0].pose, stage.figures[1].pose.position)
    places.push(if @is_aboard { seen_from(cart, place) } else { place })
  })

  places
}

// Where she'd be with no bounce, and with her step finished before her first move.
fn Opening.plain_place(self, moves: [Move], now: Tick) -> Point {
  var place = @place, start = opening_time
  for number, move in moves {
    start += move.delay
    spent = min(now - start, moves.get(number + 1)?.delay else move.ticks).clamp(0, move.ticks)
    time = F64(spent) / F64(move.ticks)
    share = if move.gait is :glides { time } else { eased(time) }
    place += (if move.is_to { move.point() - place } else { move.point() }) * share
  }

  place
}

fn Opening.end_of(self, moves: [Move]) -> Tick {
  ticks = moves.sum(move => Int(move.delay)) + (moves.last()?.ticks else 0)
  opening_time + max(ticks, @step_ticks)
}

fn Opening.check_end(self, moves: [Move]) {
  end = @end_of(moves)
  goal = @plain_place(moves, end)
  for place in @places(moves)[end..] { expect (place - goal).length() < 1e-6 }
}

// A move may only add the speed that it needs for its own way, and to get her back to her plain
// place in time. Even a hop's top speed is under 2.2 times its mean.
fn Opening.check_no_jump(self, moves: [Move]) {
  places = @places(moves)
  var top_speed = @top_speed + 1e-6, start = opening_time
  for number, move in moves {
    start += move.delay
    way = if move.is_to { move.point() - places[start] } else { move.point() }
    gap = @plain_place(moves, start) - places[start]
    time_left = @end_of(moves[..number + 1]) - start
    pace = if move.gait is :walks { 6.0 } else { 0.0 }  // The shortest walk goes 3 up and 3 down.
    top_speed += 2.2 * ((way.length() + pace) / F64(move.ticks) + gap.length() / F64(time_left))
    for now in start..start + (moves.get(number + 1).map(next => Int(next.delay)) else time_left) {
      expect (places[now + 1] - places[now]).length() <= top_speed
    }
  }
}

fn Opening.check(self, moves: [Move]) {
  for count in 1..=moves.size {
    @check_end(moves[..count])
    @check_no_jump(moves[..count])
  }
}

test "moves take over without a jump, and end where they would with no bounce" (moves: [Move; 5]) {
  (cue, is_aboard) = each(("", false), ("at 0 girl boards cart", true))
  Opening(cast + cue, is_aboard).check(moves)
}

// A run-up gives her speed, which can carry her past her foothold.
fn boarding(run_up: i8, ticks: Tick) -> Text {
  cast + "at 0.9 girl glides by {run_up} 0 in 0.1\nat 1 girl boards cart in {in_seconds(ticks)}"
}

test "moves end where they would if her step had finished first" (
  moves: [Move; 3],
  run_up: i8,
  ticks: StepTicks,
) {
  rolling = cast + "at 0.5 cart glides by {run_up} 0\n"
  stepping_off = "at 0 girl boards cart\nat 1 girl steps off to 0 30 in {in_seconds(ticks)}"
  putting_down = "at 0 giant picks up girl\nat 1 giant puts girl on cart"
  Opening(boarding(run_up, ticks), true, ticks).check(moves)
  Opening(rolling + stepping_off, false, ticks).check(moves)
  Opening(rolling + putting_down, true, 20).check(moves)
}

test "moves during a step take her off a solid deck only as they would after it" (
  moves: [Move; 3],
  run_up: i8,
  ticks: StepTicks,
) {
  shorter = moves[..each(1..=3)].map(move => Move { ..move, x: move.x / 2 })
  open = Opening(boarding(run_up, ticks), true, ticks)
  solid = Opening { ..open, text: open.text.replace("at -20", "at -20 solid") }
  end = open.end_of(shorter)
  var fall: Tick? = none
  play(script.parse(solid.script(shorter)), stage => {
    if fall is none and stage.now >= opening_time and stage.carriers.holds[1] is none {
      fall = stage.now
    }
  })

  if fall is some(time) {
    (plain, real) = (open.plain_place(shorter, time).x, open.places(shorter)[time].x)
    expect time <= end and (min(plain, real) > 40.0 or max(plain, real) < -40.0)
  } else {
    expect open.plain_place(shorter, end).x.abs() <= 40.0 + 1e-6
    solid.check_end(shorter)
  }
}
