import server/scenarios {
  CommandResult, check_all_or_nothing, read_file, read_file_bytes, run_command, write_file,
}

const ball = """
  title Bat & <ball>
  stage 200 100
  sky white
  scenery
    polygon green 0 90  200 80  200 100
  cutout ball at 20 30
    circle red 0 -5 5
  at 1 ball glides by 100 0 in 1
  """

fn with_tool(steps: fn()) {
  scenarios.run(main, autostart: false, files: [("ball", ball), ("old.svg", "old")], steps)
}

fn expect_who(text: Str, result: CommandResult) {
  with_tool(() => { expect run_command("- --who", input: text) == result })
}

fn dot(name: Str, place: Str) -> Text { "cutout {name} at {place}\ncircle red 0 -8 8\n" }

// It can only take a thing that's close by, so it shows where the thing has got to.
fn catcher(name: Str, place: Str, arm: Str = "paw", reach: Int = 1) -> Text {
  "cutout {name} at {place}\narm {arm} tan 1 from 0 0 to 0 0 reach {reach}\n"
}

// --- Pictures ---

const ball_glide = """
  <animateTransform attributeName="transform" type="translate" dur="4s" repeatCount="indefinite" keyTimes="0;0.25;0.5;1" values="20,30;20,30;120,30;120,30"/>
  """

const ball_picture = """
  <svg xmlns="http://www.w3.org/2000/svg" width="200" height="100" viewBox="0 0 200 100">
  <title>Bat &amp; &lt;ball&gt;</title>
  <rect width="200" height="100" fill="#ffffff"/>
  <clipPath id="stage-200x100"><rect width="200" height="100"/></clipPath>
  <g clip-path="url(#stage-200x100)">
  <polygon points="0,90 200,80 200,100" fill="#008000"/>
  <g><title>ball</title><g transform="translate(20,30)">{ball_glide}
  <g transform="rotate(0)">
  <g transform="scale(1,1)">
  <ellipse cx="0" cy="-5" rx="5" ry="5" fill="#ff0000"/>
  </g></g></g></g>
  </g></svg>

  """

test "a picture is printed or saved" with scenarios {
  with_tool(() => {
    expect run_command("-", input: ball) == CommandResult { stdout: ball_picture }
    expect run_command("ball -o new.svg") == CommandResult {}
    expect read_file("new.svg") == ball_picture
  })
}

test "--at draws any moment of the scene" with scenarios {
  with_tool(() => {
    expect run_command("ball --at 1.5").stdout
      == ball_picture.replace(ball_glide, "").replace("20,30", "70,30")
    expect run_command("ball --at 4.01")
      == CommandResult { exit_code: 2, stderr: "carry: the scene is over at 4 s\n" }
  })
}

test "a still picture shows a rider tilted with its raft" with scenarios {
  text = """
    title Raft & frog
    stage 200 100
    sky white
    scenery
      rectangle blue 0 80 200 20
    cutout raft at 50 50
      polygon green -20 -10 20 -10 0 0
      deck 40 at -10
    {dot("frog", "60 40")}
    at 0 frog boards raft
    at 1 raft turns to 90 in 1
    """
  stdout = """
    <svg xmlns="http://www.w3.org/2000/svg" width="200" height="100" viewBox="0 0 200 100">
    <title>Raft &amp; frog</title>
    <rect width="200" height="100" fill="#ffffff"/>
    <clipPath id="stage-200x100"><rect width="200" height="100"/></clipPath>
    <g clip-path="url(#stage-200x100)">
    <rect x="0" y="80" width="200" height="20" fill="#0000ff"/>
    <g><title>raft</title><g transform="translate(50,50)">
    <g transform="rotate(90)">
    <g transform="scale(1,1)">
    <polygon points="-20,-10 20,-10 0,0" fill="#008000"/>
    </g></g></g></g>
    <g><title>frog</title><g transform="translate(60,60)">
    <g transform="rotate(90)">
    <g transform="scale(1,1)">
    <ellipse cx="0" cy="-8" rx="8" ry="8" fill="#ff0000"/>
    </g></g></g></g>
    </g></svg>

    """
  with_tool(() => {
    expect run_command("- --at 2", input: text) == CommandResult { stdout }
  })
}

test "water is drawn in front of what's written above it" with scenarios {
  with_tool(() => {
    picture = run_command("-", input: "cutout fish at 0 0\nwater blue at 9\ncutout bank at 0 0")
    (behind, in_front) = picture.stdout.cut_text("#0000ff")
    expect behind.contains("fish") and in_front is some(rest) and rest.contains("bank")
  })
}

test "the waves start again when the scene does" with scenarios {
  with_tool(() => {
    picture = run_command("-", input: "length 4.5\nwater blue at 9").stdout
    expect picture.count("dur=") == 1 and picture.contains("dur=\"4.5s\"")
  })
}

// --- Saving with --out ---

const overwrite_refusal = CommandResult {
  exit_code: 2,
  stderr: "carry: --out would overwrite the scene\n",
}

test "a failure has a message and an exit code, and overwrites nothing" with scenarios {
  with_tool(() => {
    expect run_command("- --out old.svg", input: "sky") == CommandResult {
      exit_code: 1,
      stderr: "carry: line 1: expected a color, but the line ends\n",
    }

    expect run_command("x --out old.svg")
      == CommandResult { exit_code: 2, stderr: "carry: \"x\": no such file or folder\n" }
    expect run_command("ball --out ball") == overwrite_refusal
    expect read_file("old.svg") == "old" and read_file("ball") == ball
  })
}

test "a picture is never half saved" with scenarios {
  with_tool(() => check_all_or_nothing("ball --out old.svg"))
}

test "a scene that's piped in isn't replaced by its picture" with scenarios {
  text = "// A ball rolls by.\n{dot("ball", "100 400")}at 1 ball moves by 100 0\n"
  with_tool(() => {
    write_file("my.scene", text)
    expect run_command("- --out my.scene", input: text) == overwrite_refusal
    expect read_file("my.scene") == text
  })
}

table Sample | text: Str               | is_cutout: Bool {
  plain      | "cutout ball at 1 2"    | true
  bare       | "cutout"                | true
  indented   | " \t cutout\tball"      | true
  remarked   | "cutout// to do"        | true
  blank      | ""                      | false
  comment    | "// cutout ball at 1 2" | false
  longer     | "cutouts are fun"       | false
  capital    | "Cutout ball"           | false
  later      | "title a cutout"        | false
  markup     | "<title>cutout</title>" | false
}

type Samples = List<(Sample, Bool)> where it.size <= 4

test "--out replaces another file just if it has no cutout line" (
  lines: Samples,
  has_mark: Bool,
  has_bad_byte: Bool,
) with scenarios {
  var contents = List<u8>()
  if has_mark { contents.extend("\u{feff}") }
  for (line, is_crlf) in lines {
    contents.extend(line.text + if is_crlf { "\r\n" } else { "\n" })
  }

  if has_bad_byte { contents.push(0xff) } else { _ = contents.pop() }

  command = each("-", "ball", "- --who", "ball --at 1")
  with_tool(() => {
    write_file("work", contents)
    result = run_command("{command} --out work", input: ball)
    if lines.any(((line, _)) => line.is_cutout) {
      expect result == overwrite_refusal and read_file_bytes("work") == contents
    } else {
      expect result == CommandResult {}
      expect read_file("work") == run_command(command, input: ball).stdout
    }
  })
}

// --- Listing with --who, and refusals ---

const relay = """
  cutout ann at 0 0
    arm right tan 4 from 0 0 to 0 9 reach 30
  cutout cart at 50 0
    deck 10 at 0
  cutout bo at 50 0
    arm left tan 4 from 0 0 to 0 9 reach 30
  cutout baton at 0 9
  at 0 ann picks up baton
  at 0.5 bo steps aboard cart
  at 2 ann hands baton to bo
  at 3 bo lets go of baton

  """

test "--who lists each change of carrier" with scenarios {
  stdout = """
    0 s: baton is held by ann (right)
    0.5 s: bo is aboard cart
    2 s: baton is held by bo (left)
    3 s: baton is on its own

    """
  expect_who(relay, CommandResult { stdout })
}

test "--who can't be used with --at" with scenarios {
  with_tool(() => { expect run_command("ball --who --at 1").exit_code == 2 })
}

test "a handover beyond reach refuses the scene, with its time and distance" with scenarios {
  options = each("", "--who", "--at 1")
  with_tool(() => {
    expect run_command("- {options}", input: relay + "at 1 cart moves to 60 45") == CommandResult {
      exit_code: 1,
      stderr: "carry: line 10: at 2 s, 'ann hands baton to bo' is refused: "
        + "the distance is 75, and the reach is only 60\n",
    }
  })
}

test "a turtle can't board the basket of the girl on its back" with scenarios {
  text = """
    cutout turtle at 100 400
      deck 60 at -10
    cutout girl at 100 390
      arm right tan 3 from 10 -40 to 20 -30 reach 50
    cutout basket at 120 380
      grip 0 -20
      deck 20 at -5
    at 0 girl boards turtle
    at 1 girl picks up basket
    at 2 turtle boards basket
    """
  stderr = "carry: line 10: at 2 s, 'turtle boards basket' is refused: "
    + "something would be carrying itself\n"
  expect_who(text, CommandResult { exit_code: 1, stderr })
}

// --- The examples ---

const frog: [u8] = embed "../examples/frog.scene"

test "the first scene does what README.md shows" with scenarios {
  (text, cue) = (frog.utf8_lossy(), each("", "at 1.5 frog picks up ball"))
  stdout = "0 s: frog is aboard raft\n0 s: ball is held by frog (paw)\n1.1 s: ball is on its own\n"
  stderr = "carry: line 24: at 1.5 s, 'frog picks up ball' is refused: "
    + "the distance is 80.58, and the reach is only 50\n"
  refusal = CommandResult { exit_code: 1, stderr }
  expect_who(text + cue, if cue.is_empty() { CommandResult { stdout } } else { refusal })
}

const turtle: [u8] = embed "../examples/turtle.scene"

test "the turtle example tells its story" with scenarios {
  scenarios.run(main, autostart: false, () => {
    write_file("turtle.scene", turtle)
    expect run_command("turtle.scene --out turtle.svg") == CommandResult {}
    expect run_command("turtle.scene --who").stdout == """
      0 s: balloon is held by girl (left)
      0 s: apple is aboard basket
      2.1 s: basket is held by girl (right)
      4.1 s: girl is aboard turtle
      7.1 s: apple is held by bird (claw)
      8.5 s: apple is on its own
      9.2 s: apple is held by bear (left)
      9.8 s: balloon is on its own
      10 s: basket is on its own
      13.6 s: basket is held by girl (right)
      16.1 s: basket is held by bear (right)
      17.2 s: girl is on its own
      17.9 s: apple is aboard basket

      """
  })
}

const windfall: [u8] = embed "../examples/windfall.scene"

test "the windfall example tells its story" with scenarios {
  scenarios.run(main, autostart: false, () => {
    write_file("windfall.scene", windfall)
    expect run_command("windfall.scene --out windfall.svg") == CommandResult {}
    expect run_command("windfall.scene --who").stdout == """
      0 s: red is aboard bough
      0 s: gold is aboard bough
      0 s: pink is aboard bough
      0 s: duckling is aboard jetty
      0.6 s: gold is on its own
      1.1 s: red is on its own
      1.19 s: gold is aboard cart
      1.4 s: pink is on its own
      1.69 s: red is aboard cart
      1.99 s: pink is aboard cart
      4.81 s: red is on its own
      4.81 s: gold is on its own
      4.81 s: pink is on its own
      5.03 s: pink is aboard boat
      5.17 s: gold is aboard boat
      5.36 s: red is aboard boat
      7.82 s: duckling is on its own
      8.42 s: duckling is aboard boat

      """
  })
}

// --- Choosing a hand ---

const girl = """
  cutout girl at 100 400
    circle red 0 -40 20
    arm right tan 4 from 10 -60 to 25 -40 reach 60
    arm left tan 4 from -10 -60 to -25 -40 reach 60

  """

const fruit_stall = girl
  + dot("apple", "120 370")
  + dot("pear", "80 370")
  + dot("plum", "100 380")
  + "at 1 girl picks up apple\n"

test "a girl picks up a second fruit with her other hand" with scenarios {
  stdout = "1 s: apple is held by girl (right)\n2 s: pear is held by girl (left)\n"
  expect_who(fruit_stall + "at 2 girl picks up pear", CommandResult { stdout })
}

test "a girl with a basket is handed a ball" with scenarios {
  text = girl + """
    cutout boy at 180 400
      circle blue 0 -40 20
      arm paw tan 4 from -10 -60 to -25 -40 reach 60
    {dot("basket", "120 370")}
    {dot("ball", "170 370")}
    at 0 girl picks up basket
    at 0 boy picks up ball
    at 2 boy hands ball to girl
    """
  stdout = """
    0 s: basket is held by girl (right)
    0 s: ball is held by boy (paw)
    2 s: ball is held by girl (left)

    """
  expect_who(text, CommandResult { stdout })
}

test "a hand that has let go takes the next thing" with scenarios {
  text = fruit_stall + """
    at 2 girl picks up pear
    at 3 girl lets go of apple
    at 5 girl picks up plum
    """
  stdout = """
    1 s: apple is held by girl (right)
    2 s: pear is held by girl (left)
    3 s: apple is on its own
    5 s: plum is held by girl (right)

    """
  expect_who(text, CommandResult { stdout })
}

test "a girl hands a ball to herself" with scenarios {
  text = girl + dot("ball", "120 370") + "at 1 girl picks up ball\nat 3 girl hands ball to girl"
  stdout = "1 s: ball is held by girl (right)\n3 s: ball is held by girl (left)\n"
  expect_who(text, CommandResult { stdout })
}

test "a third fruit is refused, since no hand is free" with scenarios {
  text = fruit_stall + "at 2 girl picks up pear\nat 3 girl picks up plum"
  stderr = "carry: line 13: at 3 s, 'girl picks up plum' is refused: no hand is free\n"
  expect_who(text, CommandResult { exit_code: 1, stderr })
}

test "a full hand that's named is still refused" with scenarios {
  text = fruit_stall + "at 2 girl picks up pear with right"
  stderr = "carry: line 12: at 2 s, 'girl picks up pear with right' is refused: that hand is full\n"
  expect_who(text, CommandResult { exit_code: 1, stderr })
}

test "a handover beyond reach gives its distance, whether or not a hand is free" with scenarios {
  (cue, also) = each(("", ""), ("at 1 boy picks up cup", "; also, no hand is free"))
  text = """
    cutout girl at 100 400
      arm right tan 3 from 10 -60 to 25 -40 reach 50
    cutout boy at 200 460
      arm left tan 3 from -10 -60 to -25 -40 reach 40
    cutout ball at 130 370
    cutout cup at 175 420
    at 1 girl picks up ball
    at 2.5 girl hands ball to boy
    {cue}
    """
  stderr = "carry: line 8: at 2.5 s, 'girl hands ball to boy' is refused: "
    + "the distance is 100, and the reach is only 90{also}\n"
  expect_who(text, CommandResult { exit_code: 1, stderr })
}

test "an octopus doesn't try its third arm when its second is too short" with scenarios {
  text = """
    cutout octopus at 100 400
      circle purple 0 -30 20
      arm one purple 4 from 0 -30 to 20 -10 reach 60
      arm two purple 4 from 0 -30 to 0 -10 reach 40
      arm three purple 4 from 0 -30 to -20 -10 reach 90
    {dot("shell", "120 370")}
    {dot("pearl", "130 410")}
    at 1 octopus picks up shell
    at 2 octopus picks up pearl
    """
  stderr = "carry: line 13: at 2 s, 'octopus picks up pearl' is refused: "
    + "the distance is 50, and the reach is only 40\n"
  expect_who(text, CommandResult { exit_code: 1, stderr })
}

// --- Swings ---

const scoop = """
  length 4
  cutout girl at 100 400
    arm right tan 3 from 10 -60 to 25 -40 reach 50
  cutout ball at 130 370
    circle blue 0 0 5
  at 1 girl picks up ball

  """

test "a swing brings a thing to its place on time, before or after a pick-up" with scenarios {
  (place, swing, time) = each(
    ("140 305", "at 1.2 girl swings right to 40 -95 in 0.2", "1.4"),
    ("134 336", "at 1.2 girl swings right to 40 -95 in 0.4", "1.4"),
    ("140 305", "at 0.7 girl swings right to 40 -95 in 0.2", "1.6"),
  )
  text = scoop + catcher("bird", place, "claw") + "{swing}\nat {time} bird picks up ball"
  stdout = "1 s: ball is held by girl (right)\n{time} s: ball is held by bird (claw)\n"
  expect_who(text, CommandResult { stdout })
}

test "a thing that's scooped up and tossed flies as far as any throw" with scenarios {
  text = scoop + catcher("bird", "172 170", "claw") + """
    at 1 girl swings right to 40 -95 in 0.2
    at 1.1 girl lets go of ball
    at 1.6 bird picks up ball
    """
  stdout = """
    1 s: ball is held by girl (right)
    1.1 s: ball is on its own
    1.6 s: ball is held by bird (claw)

    """
  expect_who(text, CommandResult { stdout })
}

test "a hand can swing a thing as soon as it's handed it" with scenarios {
  text = scoop + catcher("bird", "160 305", "claw") + """
    cutout boy at 200 400
      arm left tan 3 from -10 -60 to -25 -40 reach 50
    at 2 girl hands ball to boy
    at 2 boy swings left to -40 -95 in 0.2
    at 2.2 bird picks up ball
    """
  stdout = """
    1 s: ball is held by girl (right)
    2 s: ball is held by boy (left)
    2.2 s: ball is held by bird (claw)

    """
  expect_who(text, CommandResult { stdout })
}

test "a picture shows the follow-through of a throw" with scenarios {
  text = scoop + "at 2 girl swings right to 45 -80 in 0.2\nat 2.1 girl lets go of ball"
  with_tool(() => {
    picture = run_command("- --at 2.2", input: text).stdout
    expect picture.contains(`<path d="M10,-60Q27.5,-65.64,45,-80">`)
    expect picture.contains(`<g transform="translate(45,-80)">`)
    expect picture.contains(`<title>ball</title><g transform="translate(149.95,313.1)">`)
  })
}

test "a swing beyond reach is refused, even as it would take over" with scenarios {
  text = scoop + "at 1 girl swings right to 70 -60 in 0.2"
  stderr = "carry: line 7: at 1 s, 'girl swings right to 70 -60 in 0.2' is refused: "
    + "the distance is 60, and the reach is only 50\n"
  expect_who(text, CommandResult { exit_code: 1, stderr })
}

// --- Steps and moves ---

test "level walks and hops that take over from each other end on the floor" with scenarios {
  text = """
    {dot("girl", "100 400")}
    {dot("frog", "100 300")}
    {catcher("bear", "291.07 400")}
    {catcher("wolf", "379.2 300")}
    at 0 girl walks by 70 0 in 1.3
    at 1 girl walks by 70 0 in 1.3
    at 2 girl walks by 70 0 in 1.3
    at 2 frog hops by 100 0
    at 2.4 frog hops by 100 0
    at 2.8 frog hops by 100 0
    at 4 bear picks up girl
    at 5 wolf picks up frog
    """
  stdout = "4 s: girl is held by bear (paw)\n5 s: frog is held by wolf (paw)\n"
  expect_who(text, CommandResult { stdout })
}

test "a walk during a step on or off a deck is measured from the step's end" with scenarios {
  text = """
    cutout cart at 120 400
      deck 80 at -20
    {dot("girl", "100 400")}
    {dot("boy", "150 380")}
    {catcher("bear", "110 380")}
    {catcher("wolf", "230 400")}
    at 0 boy boards cart
    at 1 girl boards cart
    at 1.2 girl walks by 10 0
    at 2 boy steps off to 180 400
    at 2.2 boy walks by 50 0
    at 3 bear picks up girl
    at 4 wolf picks up boy
    """
  stdout = """
    0 s: boy is aboard cart
    1 s: girl is aboard cart
    2 s: boy is on its own
    3 s: girl is held by bear (paw)
    4 s: boy is held by wolf (paw)

    """
  expect_who(text, CommandResult { stdout })
}

test "a girl turns around and puts a basket on a cart, which takes it away" with scenarios {
  text = """
    cutout girl at 100 400
      arm right tan 3 from 10 -60 to 25 -40 reach 60
    {dot("basket", "130 400")}
      grip 0 -20
    cutout cart at 60 400
      deck 60 at -10
    {catcher("mouse", "275 370")}
    at 1 girl picks up basket
    at 2 girl turns around
    at 4 girl puts basket on cart
    at 5 cart moves by 200 0
    at 6 mouse picks up basket
    """
  stdout = """
    1 s: basket is held by girl (right)
    4 s: basket is aboard cart
    6 s: basket is held by mouse (paw)

    """
  expect_who(text, CommandResult { stdout })
}

test "a walk takes over from a glide that took over from a step" with scenarios {
  text = """
    cutout cart at 120 400
      deck 80 at -20
    {dot("girl", "100 400")}
    {catcher("bear", "90 380")}
    at 1 girl boards cart
    at 1.1 girl glides to 20 -20 in 0.4
    at 1.3 girl walks by -30 0
    at 1.8 bear picks up girl
    """
  stdout = "1 s: girl is aboard cart\n1.8 s: girl is held by bear (paw)\n"
  expect_who(text, CommandResult { stdout })
}

const mooring = """
  cutout raft at 200 400
    deck 80 at 0 solid
  {dot("girl", "110 380")}
  at 1 girl boards raft

  """

test "a girl who walks as she boards a raft from afar ends up on it" with scenarios {
  text = mooring + catcher("bear", "270 400") + """
    at 1 girl walks by 10 0
    at 2 raft moves by 100 0
    at 3 bear picks up girl
    """
  stdout = "1 s: girl is aboard raft\n3 s: girl is held by bear (paw)\n"
  expect_who(text, CommandResult { stdout })
}

test "a girl who walks back as she boards a raft is left behind" with scenarios {
  text = mooring + catcher("bear", "130 480", reach: 70) + """
    ground 0 960 at 450
    at 1.1 girl walks by -10 0
    at 3 raft moves by 300 0
    at 5 bear picks up girl
    """
  with_tool(() => {
    expect run_command("- --out picture.svg", input: text) == CommandResult {}
  })
}

// --- Solid decks ---

test "an apple lands on a cart, which takes it to a mouse" with scenarios {
  text = """
    {catcher("bird", "100 200", "claw")}
    {dot("apple", "100 200")}
    cutout branch at 100 250
      deck 80 at 0
    cutout cart at 120 320
      deck 80 at -20 solid
    {catcher("mouse", "300 300")}
    at 0 bird picks up apple
    at 1 bird lets go of apple
    at 2 cart moves by 200 0 in 1
    at 3.5 mouse picks up apple
    """
  stdout = """
    0 s: apple is held by bird (claw)
    1 s: apple is on its own
    1.58 s: apple is aboard cart
    3.5 s: apple is held by mouse (paw)

    """
  expect_who(text, CommandResult { stdout })
}

test "a very fast thing lands on the first deck in its way" with scenarios {
  text = """
    gravity 1000000
    {catcher("bird", "100 100", "claw")}
    {dot("apple", "100 100")}
    cutout ledge at 150 170
      deck 80 at 0 solid
    cutout table at 100 250
      deck 80 at 0 solid
    cutout shelf at 100 200
      deck 80 at 0 solid
    cutout tray at 100 200
      deck 40 at 0 solid
    cutout stool at 100 280
      deck 80 at 0 solid
    {catcher("mouse", "100 200")}
    at 0 bird picks up apple
    at 1 bird lets go of apple
    at 2 mouse picks up apple
    """
  stdout = """
    0 s: apple is held by bird (claw)
    1 s: apple is on its own
    1.02 s: apple is aboard tray
    2 s: apple is held by mouse (paw)

    """
  expect_who(text, CommandResult { stdout })
}

test "a turtle that surfaces lifts a floating basket" with scenarios {
  text = """
    water blue at 380
    {catcher("bird", "300 380", "claw")}
    {dot("basket", "300 380")}
      floats 9
    cutout turtle at 310 480
      deck 44 at -38 solid
    {catcher("bear", "500 356")}
    at 0 bird picks up basket
    at 1 bird lets go of basket
    at 4 turtle glides to 310 394 in 0.4
    at 5 turtle moves by 200 0 in 1
    at 6.5 bear picks up basket
    """
  stdout = """
    0 s: basket is held by bird (claw)
    1 s: basket is on its own
    4.24 s: basket is aboard turtle
    6.5 s: basket is held by bear (paw)

    """
  expect_who(text, CommandResult { stdout })
}

test "a girl walks off a plank, and lands in a boat" with scenarios {
  text = """
    cutout plank at 100 320
      deck 81 at -20 solid
    cutout boat at 200 420
      deck 100 at -20 solid
    {dot("girl", "100 300")}
    {catcher("bear", "198.7 400")}
    at 0 girl boards plank
    at 1 girl glides by 100 0 in 1
    at 3 bear picks up girl
    """
  stdout = """
    0 s: girl is aboard plank
    1.41 s: girl is on its own
    1.99 s: girl is aboard boat
    3 s: girl is held by bear (paw)

    """
  expect_who(text, CommandResult { stdout })
}

test "a basket spills its apple into a bowl" with scenarios {
  text = """
    cutout basket at 100 300
      deck 20 at -14 solid
    cutout bowl at 120 400
      deck 100 at 0 solid
    {dot("apple", "100 286")}
    at 0 apple boards basket
    at 1 basket turns to 100 in 1
    """
  stdout = """
    0 s: apple is aboard basket
    1.47 s: apple is on its own
    2.04 s: apple is aboard bowl

    """
  expect_who(text, CommandResult { stdout })
}

test "a tossed pancake comes back to its pan, and a dropped one doesn't" with scenarios {
  text = """
    cutout pan at 100 400
      deck 120 at 0 solid
    cutout shelf at 150 319
      deck 40 at 0 solid
    cutout plate at 60 469
      deck 60 at 0 solid
    {dot("pancake", "60 400")}
    {dot("pea", "150 400")}
    at 0 pancake boards pan
    at 0 pea boards pan
    at 1 pan glides by 0 -31 in 0.1
    at 1.1 pancake falls off
    at 1.1 pea falls off
    at 3 pancake falls off
    """
  stdout = """
    0 s: pancake is aboard pan
    0 s: pea is aboard pan
    1.1 s: pancake is on its own
    1.1 s: pea is on its own
    1.94 s: pea is aboard shelf
    2.14 s: pancake is aboard pan
    3 s: pancake is on its own
    3.58 s: pancake is aboard plate

    """
  expect_who(text, CommandResult { stdout })
}

test "a girl doesn't land on the tray that she holds" with scenarios {
  text = """
    ground 0 960 at 400
    cutout stone at 100 400
      deck 20 at 0
    cutout girl at 100 400
      arm right tan 3 from 0 -20 to 0 20 reach 60
    cutout tray at 100 420
      deck 60 at 0 solid
    at 0 girl boards stone
    at 0 girl picks up tray
    at 1 girl falls off
    at 2 girl swings right to 0 -50
    """
  stdout = """
    0 s: girl is aboard stone
    0 s: tray is held by girl (right)
    1 s: girl is on its own

    """
  expect_who(text, CommandResult { stdout })
}

test "a cart that's too steep can't be boarded" with scenarios {
  text = """
    cutout cart at 120 400
      deck 80 at -20 solid
    cutout girl at 100 400
      circle red 0 -8 8
    at 0 cart turns to 60
    at 2 girl boards cart
    """
  stderr = "carry: line 6: at 2 s, 'girl boards cart' is refused: "
    + "the deck is too steep: its tilt is 60 degrees, and the most is 45\n"
  expect_who(text, CommandResult { exit_code: 1, stderr })
}

// --- The ground and the air ---

test "a rug slides past an apple that's lying on the ground" with scenarios {
  text = """
    length 5
    ground 0 600 at 400
    cutout rug at 30 400
      rectangle red -30 0 60 2
      deck 60 at 0 solid
    {girl}
    {dot("apple", "120 370")}
    at 0 girl picks up apple
    at 1 girl lets go of apple
    at 3 rug moves by 200 0 in 1
    """
  stdout = "0 s: apple is held by girl (right)\n1 s: apple is on its own\n"
  expect_who(text, CommandResult { stdout })
}

test "a thrown apple bounces off the bank's top or side, even at its corner" with scenarios {
  (ground, boat, width, landing) =
    each(("0 504", 600, 300, ""), ("504 900", 440, 100, "1.36 s: apple is aboard boat\n"))
  text = """
    ground {ground} at 293
    {catcher("bird", "0 100", "claw")}
    {dot("apple", "0 100")}
    cutout boat at {boat} 500
      deck {width} at 0 solid
    at 0 bird picks up apple
    at 0 bird glides by 500 0 in 1
    at 0.2 bird lets go of apple
    """
  stdout = "0 s: apple is held by bird (claw)\n0.2 s: apple is on its own\n{landing}"
  expect_who(text, CommandResult { stdout })
}

test "a ball slides off the bank onto a bridge, which takes it to a bear" with scenarios {
  text = """
    ground 0 400 at 300
    cutout bridge at 500 300
      deck 200 at 0 solid
    cutout sled at 280 300
      deck 20 at 0
    {dot("ball", "280 300")}
    {catcher("bear", "500 300", reach: 3)}
    at 0 ball boards sled
    at 0 sled glides by 100 0 in 0.5
    at 0.5 ball falls off
    at 2 bridge moves by 100 0
    at 3 bear picks up ball
    """
  with_tool(() => {
    expect run_command("- --out picture.svg", input: text) == CommandResult {}
  })
}

test "a ball slides off a cliff, and lands in a boat" with scenarios {
  text = """
    ground 0 100 at 300
    {catcher("cat", "98.5 300")}
    {dot("ball", "98.5 300")}
    cutout boat at 150 370
      deck 20 at 0 solid
    {catcher("mouse", "147.8 370")}
    at 0 cat picks up ball
    at 1 cat glides by 1 0 in 0.01
    at 1.01 cat lets go of ball
    at 2 mouse picks up ball
    """
  stdout = """
    0 s: ball is held by cat (paw)
    1.01 s: ball is on its own
    1.5 s: ball is aboard boat
    2 s: ball is held by mouse (paw)

    """
  expect_who(text, CommandResult { stdout })
}

test "a balloon rises on the wind, and a leaf flutters down" with scenarios {
  text = """
    wind 30
    cutout bough at 100 300
      deck 20 at 0
    {dot("balloon", "100 300")}
      rises
    {dot("leaf", "100 300")}
      flutters
    {catcher("owl", "141 218.6")}
    {catcher("mouse", "145.3 367.2")}
    at 0 balloon boards bough
    at 0 leaf boards bough
    at 1 balloon falls off
    at 1 leaf falls off
    at 3 owl picks up balloon
    at 3 mouse picks up leaf
    """
  stdout = """
    0 s: balloon is aboard bough
    0 s: leaf is aboard bough
    1 s: balloon is on its own
    1 s: leaf is on its own
    3 s: balloon is held by owl (paw)
    3 s: leaf is held by mouse (paw)

    """
  expect_who(text, CommandResult { stdout })
}
