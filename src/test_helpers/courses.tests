// Checks each thing's way through a story, as its carrier sees it.
import ../carriers { Hold }
import ../figure { Figure }
import ../geometry { Point, Pose, origin, point }
import ../ticks { Tick }
import ./playing { Recording }
import ./reckoning { eased, seen_from }
import ./story { Story, nearest_on_deck, shore }

// What the last event left a thing doing. Its moves are added to that, and shift its foothold,
// which is measured from the carrier.
type Course = still | held | stepping(foothold: Point, ticks: Int) | released

// No wave reaches this high.
const dry_height = 117.0

pub fn check_course(story: Story, recording: Recording, thing: Size) {
  var course = Course.still, since = 0, turns_until = 0, shift = origin, moving_since = 0
  frames = recording.frames
  for now in 0..frames.size - 1 {
    hold = recording.holds[now][thing]
    for move in story.moves {
      if move.time != now or Int(move.mover) != thing { continue }
      if move.movement is :turns(_) { turns_until = now + 60 }
      if move.movement is :moves(x, y) {
        if course is :released { course = :still }
        (shift, moving_since) = (point(F64(x), F64(y)) * 10.0, now)
      }
    }

    for act in story.acts {
      if act.time != now or act.outcome().0 != thing { continue }
      foothold = foothold_of(frames[now], thing, hold)
      course = match act.event {
        :picks_up(_, _) | :hands(_, _, _) => :held
        :boards(_) | :steps_off => :stepping(foothold, 50)
        :puts(_, _) => :stepping(foothold, 20)
        :lets_go(_) | :falls_off => :released
      }

      (since, shift) = (now, origin)
      turns_until = if course is :stepping(_, ticks) { now + ticks } else { now }
    }

    before = relative(frames[max(now - 1, 0)], thing, hold)
    (pose, next) = (relative(frames[now], thing, hold), relative(frames[now + 1], thing, hold))
    (last_delta, delta) = (pose.position - before.position, next.position - pose.position)
    elapsed = now - since
    if now >= turns_until and course is not :released {
      expect (next.angle - pose.angle).abs() < 1e-6
    }

    spent = F64(now - moving_since)  // Every move takes 60 ticks.
    moved = shift * (eased((spent + 1.0) / 60.0) - eased(spent / 60.0))
    match course {
      :held => {}  // It's in the hand, which is checked with the hands.
      :still => expect (delta - moved).length() < 1e-6
      :stepping(foothold, ticks) => {
        // Even the quickest step adds under a sixtieth of its length to the way of the tick before.
        if elapsed == 0 {
          expect (delta - moved).length()
            <= last_delta.length() + 0.016 * (foothold - pose.position).length() + 1e-6
        }

        if elapsed >= ticks { expect (pose.position - foothold).length() < 1e-6 }
        course = :stepping(foothold + moved, ticks)
      }
      :released => if elapsed == 0 {
        expect delta.length() <= last_delta.length() + 0.01
        if max(pose.position.y, next.position.y) < dry_height {
          // Gravity adds this much.
          expect (delta - last_delta - point(0.0, 0.003)).length() < 1e-6
          expect ((next.angle - pose.angle) - (pose.angle - before.angle)).abs() < 1e-6
        }
      }
    }
  }
}

fn relative(figures: [Figure], thing: Size, hold: Hold?) -> Pose {
  pose = figures[thing].pose
  carrier = hold?.carrier else return pose
  frame = figures[carrier].pose
  Pose { position: seen_from(frame, pose.position), angle: pose.angle - frame.angle }
}

fn foothold_of(figures: [Figure], thing: Size, hold: Hold?) -> Point {
  carrier = hold?.carrier else return shore
  seen_from(figures[carrier].pose, nearest_on_deck(figures[carrier], figures[thing].pose.position))
}
