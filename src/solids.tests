// Scenes with solid decks.
import ./roster { list_changes }
import ./script

// The lines that `--who` prints, or else the refusal.
fn changes(text: Str) -> List<Text> {
  scene = script.parse(text)
  listing = list_changes(scene) catch refusal { return [refusal.message()] }
  listing.lines().map(line => copy line)
}

const yard = """
  cutout cart at 120 400
    deck 80 at -20 solid
  cutout girl at 100 400
    arm right tan 3 from 0 -20 to 0 0 reach 90
  cutout box at 100 400

  """

test "nothing steps or is put onto a solid deck that's too steep" {
  cue = each("girl boards cart", "girl puts box on cart")
  (turn, tilt) = each(("60", "60"), ("-60", "60"), ("540", "180"), ("45.001", "45.001"))
  text = yard + "at 0 girl picks up box\nat 0 cart turns by {turn}\nat 2 {cue}"
  reason = "the deck is too steep: its tilt is {tilt} degrees, and the most is 45"
  expect changes(text) == ["at 2 s, '{cue}' is refused: {reason}"]
  expect changes(text.replace(" solid", ""))[1].ends_with("is aboard cart")
}

test "a solid deck can be boarded at exactly 45 degrees, or after a whole turn" {
  text = yard + "at 0 cart turns by {each(45, -45, 405, 360)} in 0.77\nat 2 girl boards cart"
  expect changes(text) == ["2 s: girl is aboard cart"]
}
