// A few numbers that change over time, thinned to the keyframes that an animation needs.
import ./ticks { Tick }

pub data Key { time: Tick, values: List<F64> }

// Straight lines between the keys pass within the tolerance of every value that was recorded.
pub type Track {
  tolerance: F64,
  pub readonly keys: List<Key> = [],
  // For each number, the slopes from the last key but one that fit all the values since.
  slopes: List<Slopes> = [],
}

type Slopes { low: F64, high: F64 }

pub fn Track.new(tolerance: F64) -> Track { Track { tolerance } }

pub fn Track.record(edit self, time: Tick, values: [F64]) {
  require if @keys.last() is some(last) { last.time < time and last.values.size == values.size }

  if @can_extend_line(time, values) {
    _ = @keys.pop()
  } else {
    @slopes = values.map(_ => Slopes { low: -F64.infinity(), high: F64.infinity() })
  }

  if @keys.last() is some(start) {
    elapsed = F64(time - start.time)
    for i, edit slopes in @slopes {
      change = values[i] - start.values[i]
      slopes.low = max(slopes.low, (change - @tolerance) / elapsed)
      slopes.high = min(slopes.high, (change + @tolerance) / elapsed)
    }
  }

  @keys.push(Key { time, values })
}

fn Track.can_extend_line(self, time: Tick, values: [F64]) -> Bool {
  start = @keys.get(@keys.size - 2) else return false
  for i, slopes in @slopes {
    slope = (values[i] - start.values[i]) / F64(time - start.time)
    if not slopes.low <= slope <= slopes.high { return false }
  }

  true
}

pub fn Track.is_constant(self) -> Bool { @keys.all(key => key.values == @keys[0].values) }
