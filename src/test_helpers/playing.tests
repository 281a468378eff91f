// Plays the text of a scene, and reports what happened.
import ../carriers { Hold }
import ../figure { Figure }
import ../geometry { Point, decimal }
import ../refusal { Refusal }
import ../roster { list_changes }
import ../scene { Cutout }
import ../script
import ../stage { Stage, play, stage_at }
import ../ticks { Tick }

// Each list has an item for each tick, up to the end or the refusal.
pub data Recording {
  frames: List<List<Figure>> = [],
  holds: List<List<Hold?>> = [],
  refusal: Refusal? = none,
}

pub fn record(text: Str) -> Recording {
  scene = script.parse(text)
  var recording = Recording {}
  play(scene, stage => {
    recording.frames.push(stage.figures)
    recording.holds.push(stage.carriers.holds)
  }) catch refusal {
    recording.refusal = refusal
  }

  recording
}

pub fn record_accepted(text: Str) -> Recording {
  recording = record(text)
  expect recording.refusal is none
  recording
}

pub fn refusal_of(text: Str) -> Text { record(text).refusal?.message() else "not refused" }

// The lines that `--who` prints, or else the refusal.
pub fn changes(text: Str) -> List<Text> {
  scene = script.parse(text)
  listing = list_changes(scene) catch refusal { return [refusal.message()] }
  listing.lines().map(line => copy line)
}

pub fn last_change(text: Str) -> Text { changes(text).last() else panic("nothing changes") }

pub fn at(time: Tick, text: Str) -> Stage {
  stage_at(script.parse(text), time) else panic("the scene is over by then")
}

pub fn number_of(name: Str, cutouts: [Cutout]) -> Size {
  cutouts.find_where(cutout => cutout.name == name) else panic("there's no such cutout")
}

pub fn figure_of(name: Str, time: Tick, text: Str) -> Figure {
  stage = at(time, text)
  stage.figures[number_of(name, stage.cutouts)]
}

pub fn place_of(name: Str, time: Tick, text: Str) -> Text {
  rounded(figure_of(name, time, text).pose.position)
}

pub fn angle_of(name: Str, time: Tick, text: Str) -> Text {
  decimal(figure_of(name, time, text).pose.angle)
}

pub fn rounded(place: Point) -> Text { "{decimal(place.x)} {decimal(place.y)}" }
