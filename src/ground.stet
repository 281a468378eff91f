// The geometry of the ground, which is the scene's blocks and the stage's foot.
import ./geometry { Point, point, slack }
import ./scene { Ground, World }

// A thing was going straight from one place to its aim, and the ground got in its way.
pub data Stop {
  from: Point,
  aim: Point,
  share: F64,    // It met the ground after this share of the way.
  place: Point,  // The ground leaves it here.
  edge: Way?,    // It went along a top, and that ran out.
}

pub fn Stop.is_turned_back(self) -> Bool { @place.x != @aim.x }

pub fn Stop.is_held_up(self) -> Bool { @place.y != @aim.y }

// A straight way to this place. After this share of it, it meets the ground or runs out of it.
pub data Way { to: Point, share: F64 }

// A straight way meets a block after this share of it.
type Meeting { share: F64, face: Face, ground: Ground }

type Face = inside | side | top

// Returns none if the thing gets to its aim.
pub fn stop(world: World, from: Point, aim: Point) -> Stop? {
  meeting = try first_meeting(world, from, aim)
  (place, edge) = match meeting.face {
    :top => skid(world, from, aim, meeting)
    :inside if not meets_wall(world, from, point(aim.x, from.y)) =>
      (sink(world, aim.x, from.y, aim.y), none)
    :inside | :side => (sink(world, from.x, from.y, aim.y), none)
  }

  if place == aim { none } else { Stop { from, aim, share: meeting.share, place, edge } }
}

// Goes from one height toward another, until the ground is met. A thing that was released below the
// top of the ground rests there, and doesn't jump up to it.
fn sink(world: World, x: F64, from: F64, to: F64) -> Point {
  point(x, min(to, max(top_at(world, x), from)))
}

// A thing that meets a top goes the rest of its way across at that height, unless a wall stops it.
fn skid(world: World, from: Point, aim: Point, meeting: Meeting) -> (Point, Way?) {
  var place = point(aim.x, max(meeting.ground.top, from.y))
  edge = edge_reached(world, meeting.ground, from, place)
  if meets_wall(world, from, place) {
    was_over_it = top_at(world, from.x) == meeting.ground.top
    place.x = if was_over_it { from.x } else { from.mix(aim, meeting.share).x }
  }

  (place, edge)
}

// Whether a way that doesn't rise goes into another block, whose top is above the way's end.
fn meets_wall(world: World, from: Point, to: Point) -> Bool {
  from.x != to.x and world.grounds.any(ground => {
    ground.top + slack < to.y and meeting_with(ground, from, to)?.face is some(:side | :top)
  })
}

// Where a way along this block's top first has no ground under it, unless a wall comes first.
fn edge_reached(world: World, first: Ground, from: Point, to: Point) -> Way? {
  if world.size.y <= to.y + slack { return none }

  var x = to.x.clamp(first.left, first.right)
  while x != to.x and world.grounds.first_where(ground => leads_on(ground, x, to)) is some(next) {
    x = to.x.clamp(next.left, next.right)
  }

  if x == to.x or meets_wall(world, from, point(x, to.y)) { return none }
  Way { to, share: share_until(from.x, to.x, x) }
}

// Whether the block fills some of the level way from x to this place, with no gap before it.
fn leads_on(ground: Ground, x: F64, to: Point) -> Bool {
  ground.top <= to.y + slack
    and ground.left - slack <= x <= ground.right + slack
    and (to.x - to.x.clamp(ground.left, ground.right)).abs() < (to.x - x).abs()
}

pub fn top_at(world: World, x: F64) -> F64 {
  var top = world.size.y
  for ground in world.grounds {
    if ground.left <= x <= ground.right { top = min(top, ground.top) }
  }

  top
}

// A straight way, as far as the first top or side that it meets.
pub fn way_until_met(world: World, from: Point, to: Point) -> Way {
  Way { to, share: first_meeting(world, from, to)?.share else 1.0 }
}

// In a tie, the face that `Face` lists first wins.
fn first_meeting(world: World, from: Point, to: Point) -> Meeting? {
  foot = Ground { left: -F64.infinity(), right: F64.infinity(), top: world.size.y }
  var first = meeting_with(foot, from, to)
  for ground in world.grounds {
    meeting = meeting_with(ground, from, to) else continue
    if first is some(other)
        and (other.share, Int(other.face)) <= (meeting.share, Int(meeting.face)) {
      continue
    }

    first = meeting
  }

  first
}

fn meeting_with(ground: Ground, from: Point, to: Point) -> Meeting? {
  Ground { left, right, top } = ground
  if (from.x < left and to.x < left) or (from.x > right and to.x > right) { return none }
  if from.y <= top and to.y <= top { return none }

  enters = share_until(from.x, to.x, from.x.clamp(left, right))
  if from.mix(to, enters).y > top + slack {
    return Meeting { share: enters, face: if enters == 0.0 { :inside } else { :side }, ground }
  }

  floor = max(top, from.y)
  if to.y <= floor { return none }
  down = share_until(from.y, to.y, floor)
  leaves = 1.0 - share_until(to.x, from.x, to.x.clamp(left, right))
  if down <= leaves { Meeting { share: max(enters, down), face: :top, ground } } else { none }
}

// The goal is on the way.
fn share_until(from: F64, to: F64, goal: F64) -> F64 {
  if goal == from { 0.0 } else { (goal - from) / (to - from) }
}
