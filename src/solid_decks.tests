// Scenes with solid decks, written by hand.
import ./geometry { Pose, decimal }
import ./scene { Gait }
import ./script
import ./test_helpers/playing {
  angle_of, changes, figure_of, last_change, place_of, record_accepted,
}
import ./ticks { Tick, in_seconds }

const yard = """
  cutout cart at 120 400
    deck 80 at -20 solid
  cutout girl at 100 400
    arm right tan 3 from 0 -20 to 0 0 reach 90
  cutout box at 100 400

  """

test "nothing steps or is put onto a solid deck that's too steep" {
  cue = each("girl boards cart", "girl puts box on cart")
  (turn, tilt) = each(("60", "60"), ("-60", "60"), ("540", "180"), ("45.001", "45.001"))
  text = yard + "at 0 girl picks up box\nat 0 cart turns by {turn}\nat 2 {cue}"
  reason = "the deck is too steep: its tilt is {tilt} degrees, and the most is 45"
  expect changes(text) == ["at 2 s, '{cue}' is refused: {reason}"]
  expect changes(text.replace(" solid", ""))[1].ends_with("is aboard cart")
}

test "a solid deck can be boarded at exactly 45 degrees, or after a whole turn" {
  text = yard + "at 0 cart turns by {each(45, -45, 405, 360)} in 0.77\nat 2 girl boards cart"
  expect changes(text) == ["2 s: girl is aboard cart"]
}

// A cutout that a bird holds by its base, and lets go of at 1 s. Its parts can follow.
fn dropped(name: Str, place: Str) -> Text {
  """
    cutout {name}_bird at {place}
      arm claw tan 1 from 0 0 to 0 0 reach 1
    cutout {name} at {place}
    at 0 {name}_bird picks up {name}
    at 1 {name}_bird lets go of {name}

    """
}

fn solid(name: Str, place: Str, width: Int = 80) -> Text {
  "cutout {name} at {place}\ndeck {width} at 0 solid\n"
}

fn landings(text: Str) -> List<Text> {
  changes(text).filter(line => not line.contains("held by") and not line.ends_with("on its own"))
}

// Left to itself, the apple would be level with the cart's deck at 1.577 s.
const orchard = dropped("apple", "100 200") + solid("cart", "120 300")

test "a thrown thing stands where it met the deck, and goes with it" {
  text = orchard + "at 0.99 apple_bird glides by 1 0 in 0.01\nat 2 cart moves by 200 0 in 1"
  expect landings(text) == ["1.58 s: apple is aboard cart"]
  expect [157, 158, 200, 300].map(time => place_of("apple", time, text))
    == ["158 297.47", "158.73 300", "158.73 300", "358.73 300"]
}

test "a thing lands at the very end of a deck, and misses just beyond it" {
  (x, count) = each(("60", 1), ("140", 1), ("59.999", 0), ("140.001", 0))
  expect landings(dropped("apple", "100 200") + solid("cart", "{x} 300")).size == count
}

test "a thing that's exactly on a deck lands when it goes below it" {
  (height, time) = each((200, "1.01"), (203, "1.11"), (275, "1.51"))
  expect landings(dropped("apple", "100 200") + solid("cart", "100 {height}"))
    == ["{time} s: apple is aboard cart"]
}

test "a thing that has landed comes upright on its deck in 0.2 s" {
  text = orchard + "at 0 apple turns by 400\nat 0 cart turns to -20\nat 1.5 apple turns by 0"
  expect landings(text) == ["1.6 s: apple is aboard cart"]
  expect [160, 170, 180, 250].map(time => angle_of("apple", time, text))
    == ["400", "370", "340", "340"]
}

test "a deck catches a thing even if it sweeps past in a hundredth of a second" {
  text = dropped("apple", "100 200")
    + solid("bat", "-900 1200")
    + "at 1 bat glides by 2000 -2000 in 0.01"
  expect landings(text) == ["1.01 s: apple is aboard bat"]
  expect place_of("apple", 101, text) == "1100.01 -800"
}

test "a thing passes through a deck from below, from the side, or while it's too steep" {
  cue = each(
    "at 0 cart moves to 120 100\nat 1.2 cart glides to 120 600 in 0.1",
    "at 0 cart moves to 300 300\nat 1.58 cart glides to 120 300 in 0.01",
    "at 0 cart turns to 46",
    "at 0 cart turns to 180",
  )
  expect landings(orchard + cue).is_empty()
}

test "a thing that's carried, placed or making a move of its own never lands" {
  cues = each(
    "at 0 apple moves by 0 200",
    "at 0 cart moves by 0 -200",
    "at 0 bird picks up apple\nat 1 bird moves by 0 200",
    "at 0 bird picks up apple\nat 1 bird lets go of apple\nat 1.2 apple moves by 0 200",
  )
  text = orchard.cut_text("at 0").0.replace("apple_bird", "bird") + solid("cart", "120 300")
  expect landings(text + cues).is_empty()
}

test "a thing lands on the deck that it meets first, and the later one in a tie" {
  // The cart's deck is at 300, and the apple goes from 297.47 to 300.92.
  (height, deck) = each(("299", "tray"), ("300", "tray"), ("300.5", "cart"))
  expect landings(orchard + solid("tray", "100 {height}")) == ["1.58 s: apple is aboard {deck}"]
}

test "rounding doesn't decide a tie" {
  turns = each(0..20)
  text = orchard
    + "cutout tray at 100 300.1\ndeck 9 at -0.1 solid\n"
    + "at 0 {each("cart", "tray")} turns by {360 * turns} in 0.37"
  expect landings(text) == ["1.58 s: apple is aboard tray"]
}

test "a thing takes its load with it as it lands" {
  text = orchard
    + dropped("box", "100 200")
    + "deck 9 at -10\ncutout cat at 100 190\n"
    + "at 0 cat boards box"
  expect place_of("cat", 158, text) == "100 290"
}

test "a tray that lands catches what's falling just above it, whichever is written first" {
  (deck, start, end) = each((0, "199.5", "300"), (-10, "189.5", "290"))
  tray = dropped("tray", "100 200") + "deck 9 at {deck} solid\n"
  pea = dropped("pea", "100 {start}")
  text = each(tray + pea, pea + tray) + solid("cart", "120 300")
  expect landings(text).sorted() == ["1.58 s: pea is aboard tray", "1.58 s: tray is aboard cart"]
  expect place_of("pea", 158, text) == "100 {end}"
}

test "of two things that would land on each other at once, only one does" {
  text = dropped("cup", "100 200")
    + "deck 80 at -10 solid\n"
    + dropped("leaf", "100 210")
    + "deck 80 at 10 solid\nflutters"
  expect landings(text).size == 1
}

test "a hand still takes a thing that has landed, however lately" {
  time = each(157, 158, 159, 200)
  text = orchard
    + "cutout cat at 120 290\narm paw tan 1 from 0 0 to 0 0 reach 30\n"
    + "at {in_seconds(time)} cat picks up apple"
  expect last_change(text) == "{in_seconds(time)} s: apple is held by cat (paw)"
}

test "a handover at full stretch works just as the giver lands" {
  text = dropped("cat", "100 200") + """
      arm paw tan 1 from 0 0 to 0 0 reach 30
    cutout fish at 100 200
    cutout dog at 100 360
      arm paw tan 1 from 0 0 to 0 0 reach 30
    at 0 cat picks up fish
    at 1.58 cat hands fish to dog

    """
  expect last_change(text + solid("cart", "120 300")) == "1.58 s: fish is held by dog (paw)"
}

test "a landing elsewhere doesn't move a hand that's putting a thing down" {
  text = """
    cutout girl at 500 0
      arm right tan 4 from 0 0 to 40 0 reach 50
    cutout box at 540 0
    cutout shelf at 500 -48
      deck 200 at 0
    at 0 girl picks up box
    at 1.8 girl puts box on shelf

    """
  time = each(158, 200)
  expect figure_of("box", time, text + orchard) == figure_of("box", time, text)
}

test "a move at the time of a landing is measured from the deck" {
  expect place_of("apple", 300, orchard + "at 1.58 apple moves to 0 0") == "120 300"
}

test "a thing lands on a deck unless it meets the ground first" {
  (top, count) = each(("300.5", 1), ("300", 1), ("299.999", 0))
  gravity = each(600, 1_000_000)
  floor = each("ground 0 960 at {top}", "stage 960 {top}")
  expect landings(orchard + "gravity {gravity}\n{floor}").size == count
}

test "a deck beats the ground even if a thing gets to them at an exact hundredth" {
  ticks = each(0..40)
  height = decimal(200.0 + 0.03 * F64(ticks * ticks))
  text = dropped("apple", "100 200") + solid("cart", "100 {height}") + "ground 0 960 at {height}"

  // Rounding may take it into the ground a hundredth sooner than it would be below the deck.
  expect landings(text).size == 1
  expect [101, 102, 110].all(time => place_of("apple", time + ticks, text) == "100 {height}")
}

test "a fast thing lands on a deck that it meets before a wall, and not on one behind it" {
  // It goes from 200 200 to 300 250, and is level with the deck at 260.
  (wall, count) = each(("270 900 at 0", 1), ("250 251 at 0", 0), ("270 900 at 210", 1))
  text = dropped("apple", "100 200")
    + solid("cart", "260 230", width: 10)
    + "gravity 1000000\nground {wall}\nat 0.99 apple_bird glides by 100 0 in 0.01"
  expect landings(text).size == count
}

test "a deck that rises through the ground lifts what lies there" {
  cue = "at 4 cart glides by 0 -100 in {each("0.01", "0.07", "1")}"
  expect place_of("apple", 600, orchard + "ground 0 960 at 280\n{cue}") == "100 200"
}

test "a deck that slides along the ground passes what lies there" {
  text = orchard + "ground 0 960 at 300\nat 0 cart moves to 300 300\nat 4 cart moves to 0 300"
  expect landings(text).is_empty()
}

test "a thing that slides off a bank stands at the end of the bridge, however fast it was" {
  text = dropped("ball", "380 300")
    + solid("bridge", "500 300", width: 200)
    + "ground 0 400 at 300\n"
    + "at 0.1 ball_bird moves by -{each(2, 300)} 0\nat 0.99 ball_bird glides to 380 300 in 0.01"
  expect landings(text).size == 1 and place_of("ball", 300, text) == "400 300"
}

const kitchen = """
  cutout pan at 100 400
    deck 80 at 0 solid
  cutout pancake at 100 400
  at 0 pancake boards pan

  """

const back_on_pan = "pancake is aboard pan"

test "a thing that falls off comes back only if it gets at least 1 above the deck" {
  (height, count) = each(("0", 1), ("0.999", 1), ("1", 2), ("1.001", 2))
  gravity = each(600, 1_000_000)
  text = kitchen + "gravity {gravity}\nat 1 pancake moves by 0 -{height}\nat 2 pancake falls off"
  expect landings(text).count(line => line.ends_with(back_on_pan)) == count
}

test "a thing remembers each deck that it has fallen off" {
  text = kitchen + solid("lid", "100 400") + "at 1 pancake falls off\nat 2 pancake falls off"
  expect landings(text) == ["0 s: {back_on_pan}", "1.01 s: pancake is aboard lid"]
  expect place_of("pancake", 400, text) == "100 540"
}

test "a thing that's fallen off can be carried back above the deck" {
  text = kitchen + """
    cutout cook at 100 400
      arm right tan 1 from 0 0 to 0 -3 reach 200
    at 1 pancake falls off
    at 2 cook picks up pancake
    at 3 cook lets go of pancake
    """
  expect landings(text) == ["0 s: {back_on_pan}", "3.11 s: {back_on_pan}"]
}

test "a thing that falls out of a hand can land on its owner's deck" {
  text = solid("pan", "100 400") + """
      arm handle tan 1 from 0 0 to 0 0 reach 1
    cutout pancake at 100 400
    at 0 pan picks up pancake
    at 1 pancake falls off
    """
  expect landings(text) == ["1.01 s: {back_on_pan}"]
}

const jetty = """
  length 4
  cutout plank at 100 300
    deck 80 at 0 solid
  cutout girl at 100 300
    arm right tan 1 from 0 0 to 0 -20 reach 30
  cutout doll at 100 300
  at 0 girl boards plank
  at 0 girl picks up doll

  """

// These come after the girl has boarded the plank and picked up her doll.
fn later_changes(text: Str) -> List<Text> { changes(text)[2..] }

test "a rider falls off in the first hundredth that she's beyond an end" {
  (way, time) = each((100, "1.41"), (-100, "1.41"), (41, "1.98"), (1_000_000, "1.01"))
  expect later_changes(jetty + "at 1 girl glides by {way} 0 in 1")
    == ["{time} s: girl is on its own"]
}

test "any gait takes a rider to the very end, and any further takes her off" {
  (x, count) = each(("40", 0), ("-40", 0), ("40.001", 1), ("-40.001", 1))
  cues = "at 0 plank turns to 30\nat 1 girl {each(Gait.all).name} to {x} 0"
  expect later_changes(jetty + cues).size == count
}

test "a hop onto a deck doesn't count as going beyond its end" {
  // Her speed takes her past the end of the plank before the hop brings her back.
  (plank, end) = each((100, 140.0), (200, 240.0))
  text = jetty
      .replace("plank at 100", "plank at {plank}")
      .replace("at 0 girl boards plank", "at 0 girl glides by 4000 0 in 1")
    + "at 0.01 girl boards plank"
  expect figure_of("girl", 11, text).pose.position.x > end + 10.0
  expect changes(text)[1..] == ["0.01 s: girl is aboard plank"]
}

test "a rider who moves as she hops onto an end falls only if the move leaves the deck" {
  (way, count) = each(("-5 0", 0), ("0 -9", 0), ("1 0", 1), ("-200 0", 1))
  text = jetty.replace("girl at 100", "girl at 160").replace("doll at 100", "doll at 160")
  expect later_changes(text + "at 0.1 girl moves by {way}").size == count
}

test "a rider whose step and move end beyond a deck has fallen off by then" {
  (move, time) = each(("by 5 0", "0.6"), ("by 5 0 in 0.4", "0.5"), ("to 45 0", "0.6"))
  text = jetty.replace("girl at 100", "girl at 160").replace("doll at 100", "doll at 160")
    + "at 0.1 girl moves {move}\nat {time} girl falls off"
  expect changes(text)[0].ends_with("it isn't being carried")
}

test "a deck sheds all its riders once it's over 45 degrees on the stage, whoever tilts it" {
  text = jetty + """
    cutout cat at 120 300
    cutout raft at 100 300
      deck 9 at 0
    cutout giant at 100 300
      arm right tan 1 from 0 0 to 0 0 reach 1
    at 0 cat boards plank
    at 0 giant picks up raft
    at 0 plank boards raft
    at 1 {each("plank", "raft", "giant")} turns to {each(90, -90)} in 1
    """

  // It's at exactly 45 degrees at 1.5 s.
  expect changes(text)[5..] == ["1.51 s: girl is on its own", "1.51 s: cat is on its own"]
}

test "a deck that's level on the stage holds, however steep its own carrier is" {
  text = jetty + """
    cutout raft at 100 300
      deck 9 at 0
    at 0 plank boards raft
    at 1 raft turns to 170
    at 1 plank turns to -170
    """
  expect changes(text).size == 3
}

test "a deck that's too steep doesn't empty its owner's hands" {
  text = jetty.replace("reach 30", "reach 30\ndeck 9 at 0 solid") + "at 1 girl turns to 90"
  expect later_changes(text).is_empty()
}

test "a fall is just as if it had been written" {
  (cue, time) = each(("girl walks by 100 0 in 1", "1.44"), ("plank turns to 100 in 1", "1.47"))
  text = jetty + "at 0 plank glides by 90 30 in 3\nat 1 {cue}\n"
  written = text.replace(" solid", "") + "at {time} girl falls off"
  expect record_accepted(text).frames == record_accepted(written).frames
}

test "a thing that has just fallen can't step or fall off" {
  cue = each("girl steps off to 140 300", "girl falls off")
  text = jetty + "at 1 girl glides by 100 0 in 1\n"
  expect later_changes(text + "at 1.4 {cue}") == ["1.4 s: girl is on its own"]
  expect changes(text + "at 1.41 {cue}")
    == ["at 1.41 s, '{cue}' is refused: it isn't being carried"]
}

test "a rider goes down with a solid deck that dives" {
  text = jetty.replace("reach 30", "reach 30\nfloats 5") + "water blue at 310\n"
  expect place_of("girl", 300, text + "at 1 plank moves by 0 200") == "100 500"
}

test "a landing doesn't lengthen a scene" { expect script.parse(orchard).end() == 300 }
