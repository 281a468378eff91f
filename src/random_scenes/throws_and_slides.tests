// Throws things among generated blocks of ground, and judges them from the frames alone.
import random
import ../geometry { Point, point }
import ../scene { Ground }
import ../script
import ../stage { play }
import ../test_helpers/chance { pick }

const hair = 1e-5

// The blocks often adjoin or overlap, and are often level. None covers 0 0.
fn any_grounds(edit rng: random.Rng) -> Text {
  var text = "stage 100 60\n"
  for _ in 0..=rng.below(6) {
    left = 10 * rng.below(12) - 65
    (right, top) = (left + pick(edit rng, [1, 10, 20, 50]), 10 * rng.below(8) - 20)
    text += "ground {left} {right} at {if left < 0 < right { max(top, 0) } else { top }}\n"
  }

  text
}

// A ball leaves 0 0 at 0.01 s.
fn any_throw(edit rng: random.Rng) -> Text {
  scale = pick(edit rng, [2.0, 10.0, 100.0])
  (x, y) = (scale * (2.0 * rng.float() - 1.0), scale * pick(edit rng, [0.0, rng.float() - 0.4]))
  """
    {any_grounds(edit rng)}
    gravity {pick(edit rng, [601, 20_001, 999_001])}
    length 1
    cutout bird at {-x} {-y}
      arm claw tan 1 from 0 0 to 0 0 reach 1
    cutout ball at {-x} {-y}
    at 0 bird picks up ball
    at 0 bird glides to 0 0 in 0.01
    at 0.01 bird lets go of ball

    """
}

// The share of the way after which it's in the ground, and whether it came in by a side.
fn entry(grounds: [Ground], from: Point, to: Point) -> (F64, Bool)? {
  way = to - from
  entries = grounds.filter_map(ground => {
    across = [ground.left + hair, ground.right - hair].map(x => (x - from.x) / way.x)
    down = [ground.top + hair, 1e12].map(y => (y - from.y) / way.y)
    (by_side, by_top) = (min(across[0], across[1]), min(down[0], down[1]))
    leaves = min(max(across[0], across[1]), max(down[0], down[1]))
    enters = max(by_side, by_top)
    if max(enters, 0.0) < min(leaves, 1.0) { some((enters, by_side > by_top)) } else { none }
  })

  entries.min_by(((share, _)) => share)
}

// The grounds include the stage's foot, and the pull is what gravity adds to each tick's delta.
type Flight { grounds: List<Ground>, pull: Point, places: List<Point> }

fn Flight.new(text: Str) -> Flight {
  scene = script.parse(text)
  var places = List<Point>()
  play(scene, stage => places.push(stage.figures[1].pose.position))
  foot = Ground { left: -1e12, right: 1e12, top: scene.world.size.y }
  Flight {
    grounds: scene.world.grounds + [foot],
    pull: point(0.0, scene.world.gravity * 1e-4),
    places,
  }
}

fn Flight.check_stays_out(self) {
  for now in 2..@places.size {
    expect entry(@grounds, @places[now - 1], @places[now]) is none
  }
}

fn Flight.check_first_bounce(self) {
  var delta = @places[1] - @places[0] - @pull / 2.0
  for now in 2..@places.size - 1 {
    delta += @pull
    (from, to, next) = (@places[now - 1], @places[now], @places[now + 1])
    (share, is_side) = entry(@grounds, from, from + delta) else {
      expect (from + delta - to).length() < hair
      continue
    }

    if is_side {
      expect to.x == from.x and (next.x - to.x) * delta.x <= 0.0
    } else {
      expect ((from + delta * share).y - to.y).abs() < 2.0 * hair
      if delta.y > 3.0 * @pull.y + 1.0 { expect next.y < to.y }
    }

    return
  }
}

test "a thrown thing never gets into the ground, in a frame or between two" (seed: u64) {
  var rng = random.new(seed)
  for _ in 0..50 {
    kind = pick(edit rng, ["", "", "flutters\nwind 90", "rises", "floats 5\nwater blue at 15"])
    Flight(any_throw(edit rng) + kind).check_stays_out()
  }
}

test "a thrown thing flies freely until it bounces off the first face in its way" (seed: u64) {
  var rng = random.new(seed)
  for _ in 0..50 { Flight(any_throw(edit rng)).check_first_bounce() }
}

// A bank of two blocks ends this far from 0 0, where a ball starts to slide along it. The side is 1
// for the right, and -1 for the left.
type Bank { side: Int, end: Int, speed: F64, gravity: Int }

fn Bank.block(self, near: Int, far: Int, top: Int) -> Text {
  "ground {min(near * @side, far * @side)} {max(near * @side, far * @side)} at {top}\n"
}

// Where the ball is in each frame from its release, and what carries it.
fn Bank.slide(self, more: Str) -> List<(Point, Size?)> {
  text = @block(-5, 20, 0) + @block(20, @end, 0) + """
    gravity {@gravity}
    length 2
    cutout bird at {-@speed * F64(@side)} 0
      arm claw tan 1 from 0 0 to 0 0 reach 1
    cutout ball at {-@speed * F64(@side)} 0
    at 0 bird picks up ball
    at 0 bird glides to 0 0 in 0.01
    at 0.01 bird lets go of ball
    {more}
    """
  var frames = List<(Point, Size?)>()
  play(script.parse(text), stage => {
    frames.push((stage.figures[1].pose.position, stage.carriers.holds[1]?.carrier))
  })

  frames[1..]
}

test "a sliding thing lands on a level deck just where the ground ends" (seed: u64) {
  var rng = random.new(seed)
  for _ in 0..30 {
    bank = Bank {
      side: pick(edit rng, [1, -1]),
      end: 30 + rng.below(40),
      speed: pick(edit rng, [5.0, 50.0, 5000.0]) * pick(edit rng, [1.0, rng.float()]),
      gravity: pick(edit rng, [1, 600, 20_000, 1_000_000]),
    }

    near = bank.end - pick(edit rng, [0, 0, 1, 5, 25])
    far = bank.end + pick(edit rng, [1, 20, 200])
    deck = "at {F64((near + far) * bank.side) / 2.0} 0\ndeck {far - near} at 0 solid\n"
    beyond = pick(edit rng, ["", bank.block(far, 9000, 0), bank.block(far, 9000, -50)])
    frames = bank.slide("cutout plank {deck}cutout bridge {deck}{beyond}")
    for now, (unbridged, _) in bank.slide("") {
      (place, carrier) = frames[now]
      has_left = unbridged.x.abs() > F64(bank.end)
      expected = if has_left { point(F64(bank.end * bank.side), 0.0) } else { unbridged }
      expect (place - expected).length() < hair and carrier == if has_left { 3 } else { none }
    }
  }
}

test "a sliding thing misses a deck that's above the ground, or beyond a gap or a wall" {
  bank = Bank { side: 1, end: 50, speed: 5.0, gravity: 600 }
  (place, wall) = each(("150 -0.01", ""), ("160 0", ""), ("151 0", bank.block(50, 51, -9)))
  frames = bank.slide("cutout bridge at {place}\ndeck 200 at 0 solid\n{wall}")
  expect frames.all(((_, carrier)) => carrier is none)
}
