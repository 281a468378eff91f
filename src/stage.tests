import ./geometry { decimal }
import ./script
import ./test_helpers/playing {
  angle_of, at, figure_of, number_of, place_of, record, refusal_of, rounded,
}

test "every gait arrives on time, and stays there" {
  text = "cutout a at 10 20\nat 1 a {each(Gait.all).name} {each("to 110 70", "by 100 50")} in 2"
  expect place_of("a", 100, text) == "10 20"
  expect place_of("a", each(300, 500), text) == "110 70"
}

test "each gait has its own path" {
  (gait, place) =
    each(("glides", "16 0"), ("moves", "10 0"), ("walks", "10 -2.97"), ("hops", "10 -10.13"))
  expect place_of("a", 25, "cutout a at 0 0\nat 0 a {gait} by 64 0 in 1") == place
}

test "a new movement takes over from where the last had got to" {
  text = "cutout a at 0 0\nat 1 a glides to 50 100 in 1\nat 0 a glides to 100 0 in 2"
  expect place_of("a", 100, text) == "50 0"
  expect place_of("a", 150, text) == "50 50"
}

test "a cutout turns, and turns around, while it moves" {
  text = """
    cutout a at 0 0
    at 0 a glides by 100 0 in 1
    at 0 a turns to 90 in 1
    at 0 a turns around in 1
    at 2 a turns around
    """
  expect place_of("a", 50, text) == "50 0" and angle_of("a", 50, text) == "45"
  expect [50, 100, 250].map(time => figure_of("a", time, text).facing) == [0.0, -1.0, 1.0]
}

const ferry = """
  cutout turtle at 100 100
    deck 40 at -20
  cutout girl at 40 80
    deck 10 at -50
  cutout bird at 40 30
  at 0 bird boards girl

  """

test "a rider hops to the nearest point of the deck, with what she carries" {
  text = ferry + "at 1 girl steps aboard turtle"
  expect place_of("girl", 100, text) == "40 80"
  expect place_of("girl", 150, text) == "80 80" and place_of("bird", 150, text) == "80 30"
}

test "riders move and turn with their carrier, and walk along its axes" {
  text = ferry + """
    at 0 girl steps aboard turtle
    at 1 turtle moves by 100 0
    at 1 turtle turns to 90
    at 2 girl walks {each("by 30 0", "to 10 -20")}
    at 3 girl steps off to 250 110
    at 4 turtle moves by 100 0
    """
  expect place_of("bird", 200, text) == "270 80" and angle_of("bird", 200, text) == "90"
  expect place_of("girl", 300, text) == "220 110"
  expect place_of("girl", 500, text) == "250 110" and angle_of("girl", 500, text) == "0"
}

test "a rider goes down with a carrier that dives" {
  text = ferry + "water blue at 110\nat 0 girl boards turtle\nat 1 turtle moves by 0 200"
  expect place_of("girl", 300, text.replace("at 40 80", "at 40 80\nfloats 5")) == "80 280"
}

test "the ground or the water stands a dropped thing upright, even after a turn" {
  below = each("ground 0 100 at 100", "water blue at 100")
  text = ferry + "{below}\nlength 9\nat 1 bird falls off\nat 2 bird turns to 90"
  expect figure_of("bird", 230, text).pose.angle > 20.0
  expect figure_of("bird", 900, text).pose.angle.abs() < 0.01
}

test "stepping on or off a moving deck changes a rider's speed gradually" {
  text = ferry + """
    at 0 turtle glides by -500 0 in 5
    at 0.5 girl steps aboard turtle in 1
    at 2 girl steps off to -110 80 in 1
    """
  speeds = [50, 51, 200, 201, 400].map(time => at(time, text).speed_of(1).velocity.x.round())
  expect speeds == [0.0, -4.0, -100.0, -96.0, 0.0]
}

test "a move to a place takes over from a step, and goes straight there" {
  text = ferry + "at 1 girl boards turtle\nat 1 girl glides to 0 -20 in 0.1"
  expect [105, 110, 130].map(time => place_of("girl", time, text)) == ["70 80", "100 80", "100 80"]
}

test "a slow move by an amount doesn't keep a step or a hop in the air" {
  (cue, place) = each(("boards turtle", "81 80"), ("hops by 40 0", "61 80"))
  text = ferry + "at 1 girl {cue}\nat 1.25 girl glides by 20 0 in 5"
  expect place_of("girl", 150, text) == place
}

test "a step beyond a stride is refused, with its time and distance" {
  expect refusal_of(ferry + "at 0 girl moves to 20 80\nat 1 girl boards turtle") == "not refused"
  expect refusal_of(ferry + "at 0 girl moves to 19.999 80\nat 1.25 girl boards turtle")
    == "at 1.25 s, 'girl boards turtle' is refused: the distance is 60.001, and the reach is only 60"
  expect refusal_of(ferry + "at 1 bird steps off to 100 110")
    .ends_with("the distance is 100, and the reach is only 60")
}

test "other impossible steps are refused" {
  (cue, reason) = each(
    ("girl boards girl", "something would be carrying itself"),
    ("girl boards bird", "there's no deck to stand on"),
    ("girl steps off to 40 80", "it isn't being carried"),
  )
  expect refusal_of(ferry + "at 1 {cue}") == "at 1 s, '{cue}' is refused: {reason}"
}

test "a thing that falls off has the speed of every carrier beneath it, and its own" {
  text = ferry + """
    gravity 100
    at 0 girl boards turtle
    at 1 turtle glides by 200 0 in 2
    at 1 girl glides by 0 -40 in 2
    at 1 bird glides by 6 0 in 2
    at 2 bird falls off
    at 2 turtle moves to 0 0
    """

  // It leaves 183 10 with a velocity of 103 -20, and gravity adds 50 in that second.
  expect place_of("bird", 300, text) == "286 40"
}

const picnic = """
  gravity 100
  cutout girl at 0 100
    arm right tan 4 from 10 -60 to 10 -30 reach 50
    arm left tan 4 from -10 -60 to -10 -30 reach 50
  cutout basket at 40 100
    grip 0 -20
    deck 10 at -5
  cutout apple at -10 80

  """

const right_hand = Hand { owner: 0, arm: 0 }

test "a hand eases out to a thing, and brings it back" {
  (times, text) = ([40, 55, 70, 100, 130, 160], picnic + "at 1 girl picks up basket")
  expect times.map(time => rounded(at(time, text).palm_of(right_hand)))
    == ["10 70", "14.69 71.56", "25 75", "40 80", "25 75", "10 70"]
  expect times.map(time => place_of("basket", time, text))
    == ["40 100", "40 100", "40 100", "40 100", "25 95", "10 90"]
}

test "a held thing swings across as its carrier turns around, and turns about its grip" {
  text = picnic + "at 0 girl picks up basket\nat 1 girl turns around\nat 2 basket turns to 90"
  expect place_of("basket", 200, text) == "-10 90" and place_of("basket", 300, text) == "-30 70"
}

test "a thing that's let go in mid-swing is thrown, and can be caught" {
  text = picnic + """
    at 0 girl picks up apple
    at 1 girl swings right to 10 -70 in 1
    at 1.5 girl lets go of apple
    at 2.7 girl picks up apple with left
    """

  // It leaves 10 50 at 60 a second, so it tops out 18 higher.
  expect place_of("apple", 210, text) == "10 32" and place_of("apple", 400, text) == "-10 70"
}

test "a swing may be quicker than a hurrying hand" {
  text = picnic + "at 1 girl swings right to 10 -110 in 0.01"
  expect [100, 101].map(time => rounded(at(time, text).palm_of(right_hand))) == ["10 70", "10 -10"]
}

test "what hands can't do is refused" {
  (cues, reason) = each(
    ("at 1 girl picks up apple with right", "that hand is full"),
    ("at 1 girl lets go of apple", "they aren't holding it"),
    ("at 1 apple lets go of basket", "they aren't holding it"),
    ("at 1 basket moves by 1 1", "it's being held"),
    ("at 1 girl steps aboard basket", "something would be carrying itself"),
    ("at 1 girl swings left to -10 0", "the distance is 60, and the reach is only 50"),
    (
      "at 0 apple moves by 0 11\nat 1 girl picks up apple with left",
      "the distance is 51, and the reach is only 50",
    ),
    ("at 1 girl lets go of basket\nat 1 girl picks up apple", late),
  )
  expect refusal_of(picnic + "at 0 girl picks up basket\n{cues}").ends_with("refused: {reason}")
}

// The bear's shoulder is level with the girl's right one, and this far from it.
fn meeting(gap: Int) -> Text {
  picnic + """
    cutout bear at {10 + gap} 100
      arm paw brown 8 from 0 -60 to 0 -20 reach 100
      deck 20 at -40
    at 0 girl picks up basket

    """
}

test "two hands meet in between for a handover" {
  text = meeting(120) + "at 0 apple boards basket\nat 2 girl hands basket to bear"
  expect [140, 170, 200, 260].map(time => place_of("basket", time, text))
    == ["10 90", "30 75", "50 60", "130 100"]
  expect place_of("apple", 200, text) == "45 55"
  expect rounded(at(260, text).palm_of(right_hand)) == "10 70"
}

test "a handover is refused just when the two arms can't meet" (gap: u8) {
  for distance in [Int(gap), 150, 151] {
    expected = if distance <= 150 {
      "not refused"
    } else {
      "at 2.5 s, 'girl hands basket to bear' is refused: "
        + "the distance is {distance}, and the reach is only 150"
    }

    expect refusal_of(meeting(distance) + "at 2.5 girl hands basket to bear") == expected
  }
}

test "a handover at full stretch works while the two are moving" {
  (gap, movement) = each(
    (50, "at 1 bear glides by 200 0 in 2"),
    (50, "at 1 bear moves by 640 0 in 4"),
    (50, "at 1 girl moves by -640 0 in 4"),
    (140, "at 1.5 girl turns around in 1"),
  )
  expect refusal_of(meeting(gap) + "{movement}\nat 2 girl hands basket to bear") == "not refused"
}

test "a thing can be passed from one hand to the other" {
  text = meeting(0) + "at 2 girl hands basket to girl into left"
  expect place_of("basket", 200, text) == "0 60" and place_of("basket", 300, text) == "-10 90"
}

test "a thing that's put on a deck goes with it" {
  cues = "at 2 girl puts basket on bear\nat 3 bear moves by 100 0"
  expect place_of("basket", 200, meeting(60) + cues) == "60 60"
  expect place_of("basket", 400, meeting(60) + cues) == "160 60"
  expect refusal_of(meeting(61) + cues).ends_with("the distance is 51, and the reach is only 50")
}

test "legs swing during a walk, and come together after it" {
  text = "cutout a at 0 0\nleg tan 4 from 0 -20 to 0 0\nat 0 a walks by 60 0 in 3"
  expect [100, 205, 350].map(time => figure_of("a", time, text).leg_angle.round())
    == [26.0, -26.0, 0.0]
}

test "turning to an angle doesn't unwind earlier somersaults" {
  text = "cutout a at 0 0\nat 0 a turns by 700\nat 1 a turns to 0\nat 2 a turns to 180"
  expect [100, 200, 300].map(time => angle_of("a", time, text)) == ["700", "720", "900"]
}

// The two arms can meet, but only the girl can reach the ball where it lies.
const playground = """
  cutout girl at 0 0
    arm right tan 4 from 0 0 to 0 30 reach 50
  cutout boy at 80 0
    arm right tan 4 from 0 0 to 0 30 reach 50
    stride 70
  cutout ball at 20 30
    deck 10 at -10
  cutout tray at 20 20
    deck 10 at -20

  """

const late = "that hand has had no time to get there"

test "a handover between arms that can meet isn't refused for its distance" {
  time = each(0, 1)
  expect refusal_of(playground + "at {time} girl picks up ball\nat {time} girl hands ball to boy")
    == "at {time} s, 'girl hands ball to boy' is refused: {late}"
}

test "other impossible handovers are refused" {
  (cue, reason) = each(
    ("boy boards ball", "something would be carrying itself"),
    ("girl lets go of ball", "they aren't holding it"),
  )
  cues = "at 0 girl picks up ball\nat 0 {cue}\nat 2 girl hands ball to boy"
  expect refusal_of(playground + cues) == "at 2 s, 'girl hands ball to boy' is refused: {reason}"
}

// The furthest that the cutout or one of its hands goes in a tick, until the scene ends or is
// refused.
fn longest_delta(text: Str, name: Str) -> F64 {
  thing = number_of(name, script.parse(text).cutouts)
  var longest = 0.0, before = List<Point>()
  for figures in record(text).frames {
    points = figures[thing].hands + [figures[thing].pose.position]
    for i, place in before { longest = max(longest, (points[i] - place).length()) }
    before = points
  }

  longest
}

test "a handover soon after its pick-up is refused until there's time to ease the ball across" {
  // The ball has 36 to go, which takes an arm of 50 0.17 s. It's within the boy's reach after 0.1.
  delay = each(0..=30)
  text = playground + "at 1 girl picks up ball\nat 1.{delay.zero_pad(2)} girl hands ball to boy"
  expect refusal_of(text).ends_with(if delay < 10 { late } else { "not refused" })
  expect longest_delta(text, "ball") < 3.2
}

test "an empty hand doesn't jump either, but needs little time for a short way" {
  text = playground + "at 0 girl picks up ball\nat 1 girl lets go of ball\nat 1.05 girl picks up "
  expect refusal_of(text + "tray").ends_with(late)
  expect refusal_of(text + "ball") == "not refused"
}

test "a hand doesn't jump toward an event that another comes before" {
  text = playground + """
    at 1 girl picks up ball
    at 1.01 girl lets go of ball
    at 1.01 girl picks up ball
    at 1.02 girl hands ball to boy
    """
  expect refusal_of(text) == "at 1.02 s, 'girl hands ball to boy' is refused: {late}"
  expect longest_delta(text, "ball") < 1.0
}

test "a hand sets out before the first frame, if it has to" {
  text = playground + "at 0.{each(0..=61).zero_pad(2)} girl picks up ball"
  expect refusal_of(text) == "not refused" and longest_delta(text, "girl") < 2.4
}

test "a thing is put on a deck just when some part of the deck is within reach" {
  height = each(40..=55)
  text = playground + """
    cutout shelf at 0 {-height}
      deck 200 at 0
    at 0 girl picks up ball
    at 0 girl swings right to 40 0
    at 2 girl puts ball on shelf
    """
  if height <= 50 {
    expect place_of("ball", 220, text).ends_with(" {-height}") and longest_delta(text, "ball") < 2.0
  } else {
    expect refusal_of(text).ends_with("the distance is {height}, and the reach is only 50")
  }
}

test "a hand doesn't chase a deck that rides on what it holds" {
  text = playground + """
    at 0 girl picks up ball
    at 0 tray boards ball
    at 2 girl puts ball on tray

    """
  expect refusal_of(text).ends_with("something would be carrying itself")
  expect place_of("ball", 180, text + "at 1.8 tray steps off to 0 40 in 0.2") == "0 30"
}

test "a putting-down is refused if the hand has no time to get to the deck" {
  text = playground + "at 1 girl picks up ball\nat {each("1", "1.01", "1.15")} girl puts ball on "
  expect refusal_of(text + "tray").ends_with(late) and longest_delta(text + "tray", "ball") < 3.0
  expect refusal_of(text + "boy").ends_with("there's no deck to stand on")
}

test "a putting-down needs only the time that the way takes" {
  cues =
    each("at 1.16 girl puts ball on tray", "at 0 tray moves to 20 50\nat 1 girl puts ball on tray")
  expect refusal_of(playground + "at 1 girl picks up ball\n{cues}") == "not refused"
}

test "a hand that has to wait for one event doesn't set out for a later one" {
  text = playground + """
    at 0 girl picks up ball
    at 0 tray boards ball
    at 1.7 tray steps off to 20 20 in 0.2
    at 2 girl puts ball on tray
    at 2.05 girl picks up ball
    at 2.25 girl hands ball to boy
    """
  expect refusal_of(text) == "not refused"
}

test "a handover at full stretch works while the taker is being handed over too" {
  // The boy goes from 90 0 to 100 0, which is halfway between his parents.
  text = playground + """
    cutout mum at 60 0
      arm right tan 4 from 0 0 to 30 0 reach 50
    cutout dad at 140 0
      arm right tan 4 from 0 0 to 0 30 reach 50
    at 0 girl picks up ball
    at 0 mum picks up boy
    at 2 girl hands ball to boy
    at 2 mum hands boy to dad
    """
  expect refusal_of(text) == "not refused"
  expect place_of("ball", 200, text) == "50 0" and place_of("boy", 200, text) == "100 0"
}

test "a hand turns back when the deck that it's making for gets onto what it holds" {
  text = playground + """
    at 0 girl picks up ball
    at 1.5 tray boards ball
    at 1.8 tray falls off
    at 2 girl puts ball on tray
    length 2
    """
  expect longest_delta(text, "ball") < 3.0
  expect refusal_of(text) == "not refused"
}

test "a walker who's picked up stops walking" {
  text = playground + "at 0 boy walks by -100 0 in 2\nat 1 girl picks up boy"
  expect figure_of("boy", each(140..150), text).leg_angle.abs() < 0.01
}

test "however little time a step is given, it takes many frames or the scene is refused" {
  (duration, stride) = (each(1..=30), each(60, 1000))
  step = each("girl boards turtle", "bird steps off to 100 30")
  text = ferry.replace("at 0 bird", "stride {stride}\nat 0 bird")
    + "at 1 {step} in 0.{duration.zero_pad(2)}"
  _ = script.parse(text) catch _ {
    expect duration < 20
    return
  }

  // Neither step is longer than 60.
  expect refusal_of(text) == "not refused" and longest_delta(text, "bird") < 6.0
}

const toss = playground + """
  at 0 girl picks up ball
  at 1 girl swings right to 0 10 in 0.3
  at 1.15 girl lets go of ball
  at 1.45 girl picks up ball

  """

test "a throw isn't spoiled by a handover that comes after the catch" {
  // The ball leaves 0 20 at about 100 a second, straight up.
  cue = each("", "at 1.7 girl hands ball to boy", "at 1.7 girl puts ball on tray")
  expect place_of("ball", 145, toss + cue) == "0 17.04"
}

test "a handover isn't refused because the taker is about to be handed to the thing" {
  text = """
    cutout mum at 0 0
      arm right tan 4 from 0 0 to 0 0 reach 100
    cutout dad at 60 0
      arm right tan 4 from 0 0 to 0 0 reach 100
    cutout cat at 0 0
      arm paw tan 4 from 0 0 to 0 0 reach 10
    cutout dog at 60 0
      arm paw tan 4 from 0 0 to 0 0 reach 10
    at 0 mum picks up cat
    at 0 dad picks up dog
    at 1.9 dad moves by 0 40 in 0.2
    at 2 mum hands cat to dog
    at 2 dog lets go of cat
    at 2 dad hands dog to cat
    """
  expect refusal_of(text) == "not refused"
}

// An owner holds a pet, and is halfway through a move at 2 s.
type Owner { x: i8, y: i8, across: i8, down: i8, reach: u8, pet_reach: u8 }

test "a circle of handovers is late only if its last is hard on the heels of its first" (
  owners: [Owner; 3],
) {
  (count, gap) = (each(2, 3), each(0, 5, 30))
  var text = "gravity 0.01\n", cues = ""
  for i, owner in owners[..count] {
    (time, next) = (decimal(2.0 + F64(i * gap) / 100.0), (i + 1) % count)
    text += """
      cutout owner{i} at {owner.x / 4} {owner.y / 4}
        arm right tan 4 from 0 0 to 0 0 reach {Int(owner.reach) + 100}
      cutout pet{i} at {owner.x / 4} {owner.y / 4}
        arm paw tan 4 from 0 0 to 0 0 reach {owner.pet_reach / 8 + 1}

      """
    cues += """
      at 0 owner{i} picks up pet{i}
      at 1.8 owner{i} moves by {owner.across / 4} {owner.down / 4} in 0.4
      at {time} owner{i} hands pet{i} to pet{next}
      at {time} pet{next} lets go of pet{i}

      """
  }

  scene = script.parse(text + cues)
  play(scene, _ => {}) catch Refusal { cue, reason } {
    is_hurried = cue.sentence.ends_with("pet0") and cue.span.start < 230
    expect reason is :beyond_reach(_, _) or (is_hurried and reason is :hand_late)
  }
}

const scoop = """
  cutout girl at 100 400
    arm right tan 3 from 10 -60 to 25 -40 reach 50
  cutout ball at 130 370
  at 1 girl picks up ball

  """

test "a throw straight after a pick-up has the whole speed of its swing" {
  text = scoop + "at 1 girl swings right to 40 -95 in 0.2\nat 1.1 girl lets go of ball"
  expect at(110, text).speed_of(1).velocity.length().round() == 492.0
}

test "a swing that has taken over flips with its owner, as any swing does" {
  // The ball lies at the hand's resting place, so the two swings start from the same spot.
  cues = "at 2 girl swings right to 40 -95 in 1\nat {each("2", "2.2")} girl turns around"
  (time, text) = (each(210, 240, 280), scoop.replace("130 370", "125 360") + cues)
  expect place_of("ball", time, text.replace("at 1 girl", "at 2 girl"))
    == place_of("ball", time, text)
}

test "a swing takes over without a jump at any moment of a turn, even edge-on" {
  start = each(100..=120)
  text = scoop + """
    at 1 girl turns around in 0.2
    at {decimal(F64(start) / 100.0)} girl swings right to 40 -95 in 1
    """
  (before, after) = (figure_of("girl", start, text), figure_of("girl", start + 1, text))

  // The turn itself moves a hand that's 20 to the side of its shoulder.
  turn = 20.0 * (before.facing - after.facing)
  expect (after.hands[0] - before.hands[0]).length() < 0.1 + (if start == 100 { turn } else { 0.0 })
  expect place_of("ball", start + 100, text) == "60 305"
}

test "a hand that's on its way to an event keeps going, and comes back to the swing's point" {
  event = each("", "at 2 girl puts ball on tray", "at 2 girl hands ball to boy")
  due = if event.is_empty() { 100 } else { 200 }
  plain = scoop + """
    cutout tray at 140 360
      deck 10 at 0
    cutout boy at 180 350
      arm left tan 3 from 0 0 to 0 0 reach 50
    {event}

    """
  text = plain + "at {decimal(F64(due - 30) / 100.0)} girl swings right to 40 -95 in 0.2"
  time = due - each(20, 10, 0)
  expect at(time, text).palm_of(right_hand) == at(time, plain).palm_of(right_hand)
  expect [50, 60].map(delay => rounded(at(due + delay, text).palm_of(right_hand)) == "140 305")
    == [false, true]
}

test "a hand leaves a swing for an event, and comes back to where the swing has got to" {
  text = scoop + """
    cutout tray at 140 360
      deck 10 at 0
    at 1 girl swings right to 40 -95 in 4
    at 2 girl puts ball on tray
    """
  expect [200, 300, 500].map(time => rounded(at(time, text).palm_of(right_hand)))
    == ["135 360", "135 337.5", "140 305"]
}

test "a hand follows through after it lets go" {
  text = scoop + "at 2 girl swings right to 40 -95 in 0.2\nat 2.1 girl lets go of ball"
  expect rounded(at(each(220, 250), text).palm_of(right_hand)) == "140 305"
}

// The boy can reach the ball all through the girl's swing, and the ball can step to the tray.
const snatch = scoop + """
  stride 90
  cutout boy at 180 350
    arm left tan 3 from 0 0 to 0 0 reach 80
  cutout tray at 130 370
    deck 10 at 0

  """

test "however a hand loses a thing in mid-swing, it goes on as if it still held it" {
  loss = each(
    "girl lets go of ball",
    "ball falls off",
    "ball steps off to 130 370",
    "ball boards tray",
    "boy picks up ball",
  )
  start = each("1", "1.1", "2")
  held = snatch + "at {start} girl swings right to 40 -95 in 1.2\nat 2.1 girl turns around\n"
  time = each(215, 220, 250, 320)
  expect figure_of("girl", time, held + "at 2.1 {loss}") == figure_of("girl", time, held)
}

test "giving a thing away comes before a swing, even if the hand has no way to go" {
  giving = each("puts ball on tray", "hands ball to boy")
  text = snatch + "at 1 girl swings right to 40 -95 in 0.2\nat 1 girl {giving}"
  expect [130, 160].map(time => rounded(at(time, text).palm_of(right_hand)))
    == ["135 337.5", "140 305"]
}
