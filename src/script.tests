import colors

fn mistake_in(text: Str) -> Text {
  _ = parse(text) catch mistake { return "{mistake.line}: {mistake.message}" }
  "no mistake"
}

test "settings, cutouts and shapes are read" {
  scene = parse("""
    title A  small boat  // Comments and blank lines are skipped.

    stage 300 200
    sky #010203
    cutout boat at 10 -2.5
      circle red 1 2 3
      ellipse red 1 2 3 4
      rectangle red 1 2 3 4
      polygon red 0 0  4 0  0 3
      path red M 0 0 h 5 v 5 z
      stroke blue 2 M0,0 L1,1
    """)
  expect scene.title == "A small boat" and scene.world.size == point(300.0, 200.0)
  expect scene.sky == colors.rgb(1, 2, 3)

  boat = scene.cutouts[0]
  expect boat.name == "boat" and boat.start == point(10.0, -2.5)
  expect boat.shapes[5].color == colors.rgb(0, 0, 255)
  expect boat.shapes.map(shape => shape.outline) == [
    :ellipse(point(1.0, 2.0), point(3.0, 3.0)),
    :ellipse(point(1.0, 2.0), point(3.0, 4.0)),
    :rectangle(point(1.0, 2.0), point(3.0, 4.0)),
    :polygon([origin, point(4.0, 0.0), point(0.0, 3.0)]),
    :path("M 0 0 h 5 v 5 z"),
    :stroke(2.0, "M0,0 L1,1"),
  ]
}

test "a mistake names its line, and what was expected" {
  expect mistake_in("circle red 0 0 1")
    == "1: expected a setting, 'cutout' or 'scenery', but found 'circle'"
  expect mistake_in("\nsky bleu") == "2: expected a color, but found 'bleu'"
  expect mistake_in("stage 0 5") == "1: expected a size from 0.01 to a million, but found '0'"
  expect mistake_in("cutout \u{1b} at 0 0") == "1: expected a name, but found '\u{1b}'"
  expect mistake_in("stage 5 5 5") == "1: expected the end of the line, but found '5'"
  expect mistake_in("cutout a at 0 1e300")
    == "1: expected a number within a million of 0, but found '1e300'"
  expect mistake_in("cutout a at 0 0\ncutout a at 1 1") == "2: there's already a cutout named a"
  expect mistake_in("scenery\npolygon red 0 0 1 1")
    == "2: expected a number within a million of 0, but the line ends"
  expect mistake_in("scenery\npath red {each("L 1 1", "M 0 0'/><script>")}")
    == "2: an SVG path starts with M, and has only commands and numbers"
}

test "a cue needs a known cutout, and a time within the scene" {
  (cue, message) = each(
    ("at 1 b moves by 1 1", "expected the name of a cutout above, but found 'b'"),
    ("at 1 a moves 1 1", "expected 'to' or 'by', but found '1'"),
    ("at 1 a moves by 1 1 in 0", "a duration has to be more than 0"),
    ("at 5.01 a turns around", "the scene is over at 5 s"),
  )
  expect mistake_in("length 5\ncutout a at 0 0\n{cue}") == "3: {message}"
}

test "a scene with no length ends two seconds after its last movement" {
  expect parse("cutout a at 0 0\nat 1 a moves by 1 1 in 5\nat 2 a turns around").end() == 800
}

test "arms are checked as they're read" {
  (lines, message) = each(
    ("arm paw red 1 from 0 0 to 0 1 reach 5", "3: there's already an arm named paw"),
    ("arm tail red 1 from 0 0 to 0 6 reach 5", "3: the hand rests beyond its reach"),
    ("at 0 a swings tail to 0 0", "3: expected an arm of a, but found 'tail'"),
    ("cutout b at 0 0\nat 0 b picks up a", "4: b has no arms"),
  )
  expect mistake_in("cutout a at 0 0\narm paw red 1 from 0 0 to 3 4 reach 5\n{lines}") == message
}

test "a step that's squeezed into a frame is refused, since it would be a jump" {
  text = "cutout turtle at 100 0\ndeck 40 at 0\ncutout girl at 20 0\nat 1 girl boards turtle in "
  expect mistake_in(text + "0.01") == "4: a step takes at least 0.2 s, or it would be a jump"
  expect mistake_in(text + "0.2") == "no mistake"
}

test "a deck is solid only if it says so" {
  text = "cutout a at 0 0\ndeck 40 at -5"
  expect parse(text).cutouts[0].deck == Deck { width: 40.0, y: -5.0, is_solid: false }
  expect parse(text + " solid").cutouts[0].deck == Deck { width: 40.0, y: -5.0, is_solid: true }
  expect mistake_in(text + " firm") == "2: expected the end of the line, but found 'firm'"
}
