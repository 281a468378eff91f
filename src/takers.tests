import ./test_helpers/playing { last_change }

const market = """
  ground 0 960 at 400
  cutout girl at 100 400
    arm right tan 4 from 10 -60 to 25 -40 reach 60
    arm left tan 4 from -10 -60 to -25 -40 reach 60
  cutout boy at 180 400
    arm paw tan 4 from -10 -60 to -25 -40 reach 60
  cutout table at 125 380
    deck 40 at 0
  cutout apple at 120 370
  cutout pear at 80 370
  cutout plum at 100 380
  cutout ball at 170 370
  at 0 boy picks up ball
  at 1 girl picks up apple

  """

test "with no arm named, a full hand is passed over" {
  (cue, item) = each(
    ("girl picks up pear", "pear"),
    ("boy hands ball to girl", "ball"),
    ("girl hands apple to girl", "apple"),
    ("girl picks up apple", "apple"),
  )
  expect last_change(market + "at 2 {cue}") == "2 s: {item} is held by girl (left)"
}

test "a thing that's passed to its own holder goes back and forth" {
  cues = "at 2 girl hands apple to girl\nat 3 girl hands apple to girl"
  expect last_change(market + cues) == "3 s: apple is held by girl (right)"
}

test "a hand counts again, however it lost what it held" {
  loss = each(
    "girl lets go of apple",
    "apple falls off",
    "apple steps off to 120 370",
    "apple boards table",
    "girl puts apple on table",
    "boy picks up apple",
    "girl hands apple to boy",
    "girl hands apple to girl",
  )

  // The later times leave it holding the apple when it would usually set out.
  time = each("3", "3.5", "3.7")
  text = market + "at 1 boy lets go of ball\nat {time} {loss}\nat 4 girl picks up plum"
  expect last_change(text) == "4 s: plum is held by girl (right)"
}

test "hands are chosen in order of time, and then of line" {
  (time, last) = each(
    ("0.5", "1 s: apple is held by girl (left)"),
    ("0.99", "1 s: apple is held by girl (left)"),
    ("1", "1 s: pear is held by girl (left)"),
    ("1.01", "1.01 s: pear is held by girl (left)"),
  )
  expect last_change(market + "at {time} girl picks up pear") == last
}

test "a hand that's emptied at the same time counts only if that's written first" {
  (loss, taking) = ("at 2 girl lets go of apple\n", "at 2 girl picks up plum\n")
  expect last_change(market + taking + loss) == "2 s: plum is held by girl (left)"
  expect last_change(market + loss + taking)
    == "at 2 s, 'girl picks up plum' is refused: that hand has had no time to get there"
}

test "no later hand is tried if the first empty one can't reach" {
  text = market + "cutout fig at 49 340\nat 0.5 girl picks up fig"
  expect last_change(text)
    == "at 0.5 s, 'girl picks up fig' is refused: the distance is 61, and the reach is only 60"
  expect last_change(text + " with left") == "1 s: apple is held by girl (right)"
}

test "a handover's reach is judged for the hand that takes" {
  text = market + "at 1 boy moves by 41 0\nat 2 boy hands ball to girl"
  expect last_change(text).ends_with("the distance is 121, and the reach is only 120")
}

test "a named arm that's full is refused, though another is empty" {
  cue = each("girl picks up pear with right", "boy hands ball to girl into right")
  expect last_change(market + "at 2 {cue}") == "at 2 s, '{cue}' is refused: that hand is full"
}

const laden = market + "at 1 girl picks up pear\n"

test "with no arm named and every hand full, no hand is free" {
  cue = each(
    "girl picks up plum",
    "girl picks up ball",
    "girl picks up pear",
    "boy hands ball to girl",
    "girl hands apple to girl",
    "boy picks up plum",
    "boy hands ball to boy",
  )
  expect last_change(laden + "at 2.5 {cue}") == "at 2.5 s, '{cue}' is refused: no hand is free"
}

test "a named arm is refused as full, even if the others are too" {
  cue = each("girl picks up plum with left", "girl hands apple to boy into paw")
  expect last_change(laden + "at 2 {cue}") == "at 2 s, '{cue}' is refused: that hand is full"
}

test "a handover to someone with no free hand still gives its distance, or its other fault" {
  (cue, reason) = each(
    ("boy moves by 61 0", "the distance is 121, and the reach is only 120"),
    ("boy lets go of ball", "they aren't holding it"),
  )
  expect last_change(laden + "at 1 {cue}\nat 2 boy hands ball to girl")
    == "at 2 s, 'boy hands ball to girl' is refused: {reason}; also, no hand is free"
}

test "an earlier refusal is reported before one for having no free hand" {
  expect last_change(laden + "at 3 girl picks up plum\nat 2 plum falls off")
    == "at 2 s, 'plum falls off' is refused: it isn't being carried"
}
