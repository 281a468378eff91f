// Plays the text of a scene, and reports what happened.
import ../carriers { Hold }
import ../figure { Figure }
import ../refusal { Refusal }
import ../script
import ../stage { play }

// Each list has an item for each tick, up to the end or the refusal.
pub data Recording {
  frames: List<List<Figure>> = [],
  holds: List<List<Hold?>> = [],
  refusal: Refusal? = none,
}

pub fn record(text: Str) -> Recording {
  scene = script.parse(text)
  var recording = Recording {}
  play(scene, stage => {
    recording.frames.push(stage.figures)
    recording.holds.push(stage.carriers.holds)
  }) catch refusal {
    recording.refusal = refusal
  }

  recording
}

pub fn record_accepted(text: Str) -> Recording {
  recording = record(text)
  expect recording.refusal is none
  recording
}
