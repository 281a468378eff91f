// Plays generated scenes with solid decks, and judges each landing and fall from the frames alone.
import random
import ../carriers { Hold }
import ../geometry { Point, Pose, point }
import ../scene { Cue, Cutout, Gait, Scene }
import ../script
import ../stage { play }
import ../test_helpers/chance { pick, with_random_cues }
import ../test_helpers/playing { record_accepted }
import ../test_helpers/reckoning { eased, rests_on, seen_from }
import ../ticks { Tick, in_seconds }

const names: List<Text> = ["raft", "tray", "pea", "shelf", "cart", "bean"]
const half_width = 60.0
const deck_y = -5.0
const ground_y = 250.0
const hair = 1e-6

fn any_place(edit rng: random.Rng) -> Text { "{rng.below(161) - 80} {rng.below(301)}" }

// The shelf's deck isn't solid, and the pea and the bean have none.
fn any_cast(edit rng: random.Rng) -> Text {
  var text = "gravity {pick(edit rng, [300, 3000, 1_000_000])}\nground -1e6 1e6 at {ground_y}\n"
  for name in names {
    text += "cutout {name} at {any_place(edit rng)}\nstride 400\n"
    text += "arm paw tan 1 from 0 0 to 0 -40 reach 400\n"
    if name == "pea" or name == "bean" { continue }
    text += "deck {2.0 * half_width} at {deck_y} {if name == "shelf" { "" } else { "solid" }}\n"
  }

  text
}

fn any_sentence(edit rng: random.Rng) -> Text {
  (actor, other, gait) = (pick(edit rng, names), pick(edit rng, names), pick(edit rng, Gait.all))
  duration = in_seconds(pick(edit rng, [1, 3, 20, 60]))
  action = match rng.below(12) {
    0 | 1 => "{gait.name} to {any_place(edit rng)} in {duration}"
    2 => "{gait.name} by {rng.below(201) - 100} {-rng.below(3)} in {duration}"
    3 => "turns to {pick(edit rng, [0, 0, 20, -45, 45, 70, 180])} in {duration}"
    4 | 5 => "boards {other}"
    6 | 7 => "picks up {other}"
    8 => pick(edit rng, ["puts", "hands"]) + " {other} to {pick(edit rng, names)}"
    else => "falls off"
  }

  "{actor} {if action.starts_with("puts") { action.replace(" to ", " on ") } else { action }}"
}

type Frame { poses: List<Pose>, holds: List<Hold?> }

fn any_scene(seed: u64) -> Text {
  var rng = random.new(seed)
  cast = any_cast(edit rng)
  with_random_cues(edit rng, cast, 60, [0, 0, 1, 5, 20, 40], any_sentence)
}

// A flying thing has yet to touch the ground, so its next delta is known.
type State = other | moving(until: Tick) | flying(delta: Point) | grounded

// The way that a rider would go across its deck, if its step had finished first.
type Plan { cue: Cue, from: F64, to: F64, step_end: Tick }

fn Plan.at(self, now: Tick) -> F64 {
  time = min(F64(now - @cue.span.start) / F64(max(@cue.span.end - @cue.span.start, 1)), 1.0)
  share = if @cue.action is :move(:glides, _) { time } else { eased(time) }
  @from + (@to - @from) * share
}

type Thing { state: State = :other, plan: Plan? = none, barred: List<Size> = [] }

// A tick of the scene, up to just before its cues.
type Watch { scene: read Scene, now: Tick, before: read Frame, after: read Frame }

fn Watch.is_solid(self, thing: Size) -> Bool { @scene.cutouts[thing].deck?.is_solid else false }

fn Watch.is_steep(self, deck: Size) -> Bool {
  @after.poses[deck].angle.to_radians().cos() < (45.0 + hair).to_radians().cos()
}

fn Frame.over(self, deck: Size, place: Point) -> Point {
  seen_from(@poses[deck], place) - point(0.0, deck_y)
}

fn Frame.place_on(self, deck: Size, thing: Size) -> Point { @over(deck, @poses[thing].position) }

// When and where a thing on its way to this place meets a deck that it may land on.
fn Watch.meeting(self, thing: Size, barred: [Size], deck: Size, place: Point) -> (F64, Point)? {
  if not @is_solid(deck) or @is_steep(deck) or barred.has(deck) { return none }
  if rests_on(@before.holds, deck, thing) or rests_on(@after.holds, deck, thing) { return none }
  (from, to) = (@before.place_on(deck, thing), @after.over(deck, place))
  if from.y > hair or to.y <= hair { return none }
  share = max(-from.y / (to.y - from.y), 0.0)
  x = from.x + (to.x - from.x) * share
  if x.abs() <= half_width + hair { (share, point(x, 0.0)) } else { none }
}

fn Watch.bears_solid(self, thing: Size) -> Bool {
  List
    .filled_by(names.size, deck => deck)
    .any(deck => @is_solid(deck) and rests_on(@before.holds, deck, thing))
}

// The frames don't show where a deck was when a thing landed, if the deck then moved in that same
// tick: with another landing, as NOTES.md orders them, or in a hand that's offered to the thing.
fn Watch.may_deck_move_again(self, thing: Size) -> Bool {
  for other, hold in @after.holds {
    has_landed = hold is not none and @before.holds[other] is none
    if other != thing and has_landed and @bears_solid(other) and @bears_solid(thing) { return true }
  }

  @scene.cues.any(cue => {
    cue.action is :hand_over(item, _) and 0 <= cue.span.start - @now <= 60 and @bears_solid(item)
  })
}

fn Watch.check_released(self, thing: Size, known: Thing) {
  (from, to) = (@before.poses[thing].position, @after.poses[thing].position)
  decks = List.filled_by(names.size, deck => deck)
  hold = @after.holds[thing]
  if hold is some(Hold { carrier, hand }) {
    expect hand is none and @is_solid(carrier) and not known.barred.has(carrier)
    place = @after.place_on(carrier, thing)
    expect @before.place_on(carrier, thing).y <= hair and not @is_steep(carrier)
    expect place.y.abs() <= hair and place.x.abs() <= half_width + 2.0 * hair
  } else {
    expect decks.all(deck => @meeting(thing, known.barred, deck, to) is none)
  }

  :flying(delta) = known.state else return
  if hold is not none and @may_deck_move_again(thing) { return }

  to_ground = if delta.y > 0.0 { max(ground_y - from.y, 0.0) / delta.y } else { 2.0 }
  var first: (Size, Point)? = none, soonest = min(to_ground, 1.0)
  for deck in decks {
    (share, place) = @meeting(thing, known.barred, deck, from + delta) else continue
    if share <= soonest + 1e-9 { (first, soonest) = ((deck, place), share) }
  }

  if first is some((deck, place)) {
    expect hold == Hold { carrier: deck } and (@after.place_on(deck, thing) - place).length() < 1e-4
  } else if to_ground > 1.0 + hair {
    expect hold is none and (from + delta - to).length() < 1e-4
  }
}

fn Watch.solid_of(self, hold: Hold?) -> Size? {
  Hold { carrier, hand } = try hold
  if hand is none and @is_solid(carrier) { carrier } else { none }
}

fn Watch.must_fall(self, thing: Size, known: Thing) -> Bool {
  deck = @solid_of(@before.holds[thing]) else return false
  if @is_steep(deck) { return true }

  (:moving(until), some(plan)) = (known.state, known.plan) else return false
  (from, to) = (@before.place_on(deck, thing).x, @after.place_on(deck, thing).x)
  (planned, end) = (plan.at(@now), half_width + hair)
  is_beyond = min(to, planned) > end or max(to, planned) < -end
  is_beyond and (@now >= until or (to - from) * to > hair)
}

fn Watch.check(self, thing: Size, edit known: Thing) {
  falls = @must_fall(thing, known)
  if known.state is :flying(_) | :grounded {
    @check_released(thing, known)
  } else {
    expect @after.holds[thing] == if falls { none } else { @before.holds[thing] }
  }

  @follow(thing, falls, edit known)
}

fn Watch.across(self, hold: Hold?, thing: Size) -> F64 {
  deck = hold?.carrier else return @after.poses[thing].position.x
  @after.place_on(deck, thing).x
}

fn Watch.follow(self, thing: Size, falls: Bool, edit known: Thing) {
  place = @after.poses[thing].position
  delta = place - @before.poses[thing].position
  pull = point(0.0, @scene.world.gravity * 1e-4)
  if known.state is :flying(_) {
    known.state = if place.y < ground_y { :flying(delta + pull) } else { :grounded }
  }

  var hold = @after.holds[thing]
  if hold != @before.holds[thing] {
    known.plan = none
    known.state = if falls { :flying(delta + pull / 2.0) } else { :other }
    if @solid_of(@before.holds[thing]) is some(deck) { known.barred.push(deck) }
  }

  for cue in @scene.cues {
    if cue.span.start != @now { continue }
    if cue.subject == thing and cue.action is :move(_, goal) {
      from = known.plan?.at(@now) else @across(hold, thing)
      step_end = known.plan?.step_end else 0
      (to, until) = match goal {
        :to(target) => (target.x, cue.span.end)
        :by(amount) => (from + amount.x, max(cue.span.end, step_end))
      }

      known.state = :moving(until)
      known.plan = Plan { cue, from, to, step_end }
    }

    if cue.thing_passed() != thing { continue }
    known.state = if cue.action is :fall_off { :flying(delta + pull / 2.0) } else { :other }
    if cue.action is :fall_off and @solid_of(hold) is some(deck) { known.barred.push(deck) }
    hold = if cue.action is :board(carrier) | :put_on(_, carrier) { Hold { carrier } } else { none }
    foothold = @across(hold, thing).clamp(-half_width, half_width)
    known.plan = Plan { cue, from: foothold, to: foothold, step_end: max(cue.span.end, @now + 20) }
  }

  known.barred.retain(deck => @after.place_on(deck, thing).y > hair - 1.0)
}

// A scene that's refused shows the stage as it then stands, which the cues of that time would hide.
fn holds_before_cues(scene: Scene, now: Tick) -> List<Hold?>? {
  first = try scene.cues.find_where(cue => cue.span.start == now)
  var probed = copy scene, holds = List<Hold?>()
  probed.cutouts.push(Cutout { name: "probe", start: point(0.0, 0.0) })
  probed.cues.insert(first, Cue { ..scene.cues[first], subject: names.size, action: :fall_off })
  play(probed, stage => { holds = stage.carriers.holds[..names.size] }) catch _ {}
  holds
}

fn check_landings_and_falls(text: Str) {
  scene = script.parse(text)
  recording = record_accepted(text)
  frames = List.filled_by(recording.frames.size, now => Frame {
    poses: recording.frames[now].map(figure => figure.pose),
    holds: recording.holds[now],
  })

  opening = Frame {
    poses: scene.cutouts.map(cutout => Pose { position: cutout.start }),
    holds: scene.cutouts.map(_ => none),
  }

  var things = names.map(_ => Thing {})
  for now, frame in frames {
    after = Frame { ..frame, holds: holds_before_cues(scene, now) else frame.holds }
    before = frames.get(now - 1) else opening
    watch = Watch { scene, now, before, after }
    for thing, edit known in things { watch.check(thing, edit known) }
  }
}

test "things land and fall just when they should, and nothing else changes a carrier" (seed: u64) {
  check_landings_and_falls(any_scene(seed))
}
