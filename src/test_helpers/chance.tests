// Makes random choices, and random scenes.
import random
import ../ticks { Tick, in_seconds }
import ./playing { record }

pub fn pick<T: Copy>(edit rng: random.Rng, choices: [T]) -> T { choices[rng.below(choices.size)] }

// Tries this many cues on the cast, each after one of the pauses, and leaves out any that's
// refused.
pub fn with_random_cues(
  edit rng: random.Rng,
  cast: Str,
  tries: Int,
  pauses: [Tick],
  any_sentence: fn(edit random.Rng) -> Text,
) -> Text {
  var text: Text = cast, time = 0
  for _ in 0..tries {
    next_time = time + pick(edit rng, pauses)
    longer = text + "at {in_seconds(next_time)} {any_sentence(edit rng)}\n"
    if record(longer + "length {in_seconds(next_time + 1)}").refusal is none {
      text = longer
      time = next_time
    }
  }

  text
}
