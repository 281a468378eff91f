// Plays generated moves that take over from each other, and checks where they take a girl.
import ./geometry { Point, point }
import ./scene { Gait }
import ./script
import ./stage { play }
import ./story { seen_from }
import ./ticks { Tick, in_seconds }

type Delay = Int where 0 <= it <= 40
type Ticks = Int where 1 <= it <= 90

// It starts this long after the cue before it.
type Move { delay: Delay, gait: Gait, is_to: Bool, x: i8, y: i8, ticks: Ticks }

fn Move.point(self) -> Point { point(F64(@x), F64(@y)) }

// What the girl is doing at 1 s, and where that leaves her: on the cart, or else on the stage.
type Opening { cues: Text, place: Point, is_aboard: Bool }

const opening_time = 100

const cast = """
  cutout cart at 0 0
    deck 80 at -20
  cutout girl at -60 0
    stride 200
  at 1 cart glides by 200 50 in 3
  at 1 cart turns by 40 in 3

  """

const standing = Opening { cues: "", place: point(-60.0, 0.0), is_aboard: false }

const riding = Opening {
  cues: "at 0 girl boards cart",
  place: point(-40.0, -20.0),
  is_aboard: true,
}

fn Opening.script(self, moves: [Move]) -> Text {
  var text = "{cast}{@cues}\n", time = opening_time
  for move in moves {
    time += move.delay
    goal = "{if move.is_to { "to" } else { "by" }} {move.x} {move.y}"
    text += "at {in_seconds(time)} girl {move.gait.name} {goal} in {in_seconds(move.ticks)}\n"
  }

  text
}

// Where she is in each frame.
fn Opening.places(self, moves: [Move]) -> List<Point> {
  var places = List<Point>()
  play(script.parse(@script(moves)), stage => {
    (cart, place) = (stage.figures[0].pose, stage.figures[1].pose.position)
    places.push(if @is_aboard { seen_from(cart, place) } else { place })
  })

  places
}

// Where she'd be with no bounce.
fn Opening.plain_place(self, moves: [Move], now: Tick) -> Point {
  var place = @place, start = opening_time
  for number, move in moves {
    start += move.delay
    spent = min(now - start, moves.get(number + 1)?.delay else move.ticks).clamp(0, move.ticks)
    time = F64(spent) / F64(move.ticks)
    share = if move.gait is :glides { time } else { 3.0 * time.powi(2) - 2.0 * time.powi(3) }
    place += (if move.is_to { move.point() - place } else { move.point() }) * share
  }

  place
}

fn Opening.end_of(self, moves: [Move]) -> Tick {
  opening_time + moves.sum(move => Int(move.delay)) + (moves.last()?.ticks else 0)
}

fn Opening.check_end(self, moves: [Move]) {
  end = @end_of(moves)
  goal = @plain_place(moves, end)
  for place in @places(moves)[end..] { expect (place - goal).length() < 1e-6 }
}

// A move may only add the speed that it needs for its own way, and to get her back to her plain
// place in time. Even a hop's top speed is under 2.2 times its mean.
fn Opening.check_no_jump(self, moves: [Move]) {
  places = @places(moves)
  var top_speed = 1e-6, start = opening_time
  for number, move in moves {
    start += move.delay
    way = if move.is_to { move.point() - places[start] } else { move.point() }
    gap = @plain_place(moves, start) - places[start]
    time_left = @end_of(moves[..number + 1]) - start
    top_speed += 2.2 * (way.length() / F64(move.ticks) + gap.length() / F64(time_left))
    for now in start..start + (moves.get(number + 1).map(next => Int(next.delay)) else time_left) {
      expect (places[now + 1] - places[now]).length() <= top_speed
    }
  }
}

fn Opening.check(self, moves: [Move]) {
  for count in 1..=moves.size {
    @check_end(moves[..count])
    @check_no_jump(moves[..count])
  }
}

test "moves take over without a jump, and end where they would with no bounce" (moves: [Move; 5]) {
  each(standing, riding).check(moves)
}
