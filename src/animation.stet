// Writes tracks as SVG's own animation elements, which play with no script.
import markup
import ./geometry { decimal }
import ./ticks { Tick, in_seconds }
import ./track { Track }

pub type Transform = translate | rotate | scale

// Wraps `inside` in a group that follows the track. A viewer that can't animate shows its start.
pub fn transformed(kind: Transform, track: Track, inside: Html) -> Html {
  player =
    animate("animateTransform attributeName=\"transform\" type=\"{kind.name}\"", track, numbers)
  "<g transform=\"{kind.name}({numbers(track.keys[0].values)})\">{player}\n{inside}</g>"
}

// A quadratic curve, from a track of its three points.
pub fn curve(track: Track) -> Html {
  player = animate("animate attributeName=\"d\"", track, curve_commands)
  "<path d=\"{curve_commands(track.keys[0].values)}\">{player}</path>"
}

fn curve_commands(values: [F64]) -> Text { "M{numbers(values[..2])}Q{numbers(values[2..])}" }

fn numbers(values: [F64]) -> Text { values.map(value => decimal(value, 3)).join(",") }

// Html's templates refuse any data in an animation's values. This gives `any_html` only numbers
// and this module's own words, and nothing that the author wrote.
fn animate(element: Str, track: Track, show: fn([F64]) -> Text) -> Html {
  if track.is_constant() { return "" }

  end = track.keys[track.keys.size - 1].time
  times = track.keys.map(key => share_of(key.time, end)).join(";")
  values = track.keys.map(key => show(key.values)).join(";")
  markup.any_html("""
    <{element} dur="{in_seconds(end)}s" repeatCount="indefinite" keyTimes="{times}" values="{values}"/>
    """)
}

// This has enough digits to place a key within a thousandth of a tick.
fn share_of(time: Tick, end: Tick) -> Text { decimal(F64(time) / F64(end), "{end}".size + 3) }

expect share_of(1, 300) == "0.003333" and share_of(300, 300) == "1"
