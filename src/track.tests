fn track_of(samples: [[F64; 2]]) -> Track {
  var track = Track(0.5)
  for time, sample in samples { track.record(time, sample) }
  track
}

test "steady motion needs keys only where it changes" {
  track = track_of(List.filled_by(101, time => [F64(min(time, 60)) * 10.0, 7.0]))
  expect track.keys.map(key => key.time) == [0, 60, 100]
  expect not track.is_constant() and track_of([[1.0, 2.0]; 9]).is_constant()
}

type Nudge = Int where -8 <= it <= 8

test "playing the keys passes close to every sample" (nudges: List<(Nudge, Nudge)>) {
  var samples: List<[F64; 2]> = [[0.0, 0.0]], x = 0.0, y = 0.0
  for (across, down) in nudges {
    x += F64(across) / 8.0
    y += F64(down) / 8.0
    samples.push([x, y])
  }

  keys = track_of(samples).keys
  expect keys[0].time == 0 and keys[keys.size - 1].time == nudges.size
  for k in 1..keys.size {
    (from, to) = (keys[k - 1], keys[k])
    for time in from.time..=to.time {
      share = F64(time - from.time) / F64(to.time - from.time)
      for axis in 0..2 {
        shown = from.values[axis] * (1.0 - share) + to.values[axis] * share
        expect (shown - samples[time][axis]).abs() <= 0.5 + 1e-9
      }
    }
  }
}
