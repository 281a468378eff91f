// What the author wrote.
import colors { Color }
import ./geometry { Point, origin, point }
import ./ticks { Span, Tick }

const closing_pause = 200

pub data Scene {
  title: Text = "Who Is Carrying What",
  world: World = World {},
  sky: Color = colors.rgb(0xd6, 0xee, 0xf5),
  cutouts: List<Cutout> = [],  // These are drawn from back to front.
  cues: List<Cue> = [],        // These are in order of time, and then of line.
  length: Tick? = none,
}

pub fn Scene.end(self) -> Tick {
  @length else ((@cues.map(cue => cue.span.end).max() else 0) + closing_pause)
}

pub data World {
  size: Point = point(960.0, 540.0),
  gravity: F64 = 600.0,
  wind: F64 = 0.0,
  current: F64 = 0.0,
  water: Water? = none,
  grounds: List<Ground> = [],
}

// The layer is the number of cutouts that are drawn behind it.
pub data Water { color: Color, level: F64, layer: Size }

// A block that's solid from its top downward. It isn't drawn.
pub data Ground { left: F64, right: F64, top: F64 }

// A cutout's parts are measured from its base, which is the point that it stands on.
pub data Cutout {
  name: Text,  // Scenery has an empty name, so no cue can mention it.
  start: Point,
  shapes: List<Shape> = [],
  arms: List<Arm> = [],
  legs: List<Leg> = [],
  grip: Point = origin,  // This is where a hand holds it.
  deck: Deck? = none,
  stride: F64 = 60.0,  // This is how far it can step, to get on or off a deck.
  weight: Weight = :falls,
  draft: F64? = none,  // This is how deep its base lies when it floats. With none, it sinks.
}

// The pull is a share of gravity, and the drag is the rate per second at which speed is lost.
pub table Weight | pull: F64 | air_drag: F64 {
  falls          | 1.0       | 0.0
  flutters       | 0.15      | 2.0
  rises          | -0.15     | 1.5
}

pub data Arm {
  name: Text,
  color: Color,
  width: F64,
  shoulder: Point,
  rest: Point,  // This is where the hand starts, measured from the shoulder.
  reach: F64,
}

pub data Leg { color: Color, width: F64, hip: Point, foot: Point }

pub data Hand { owner: Size, arm: Size }

// A level line that others can stand on. It's centered, so turning around doesn't move it.
// Things land on a solid one, and fall off it.
pub data Deck { width: F64, y: F64, is_solid: Bool }

pub const steepest = 45.0  // A solid deck holds its riders up to this tilt.

pub fn Cutout.is_scenery(self) -> Bool { @name.is_empty() }

pub data Shape { color: Color, outline: Outline }

pub type Outline =
  | ellipse(center: Point, radii: Point)
  | rectangle(corner: Point, size: Point)
  | polygon(corners: List<Point>)
  | path(commands: Text)
  | stroke(width: F64, commands: Text)

// A movement or an event. Cutouts are named by their positions in the scene's list.
pub data Cue { line: Int, sentence: Text, span: Span, subject: Size, action: Action }

// The thing whose carrier it changes, if it's an event.
pub fn Cue.thing_passed(self) -> Size? {
  match @action {
    :board(_) | :step_off(_) | :fall_off => @subject
    :pick_up(item, _) | :let_go(item) | :hand_over(item, _) | :put_on(item, _) => item
    :move(_, _) | :turn_to(_) | :turn_by(_) | :turn_around | :swing(_, _) => none
  }
}

pub fn Cue.taker(self) -> Taker? {
  if @action is :pick_up(_, taker) | :hand_over(_, taker) { taker } else { none }
}

pub spec fn is_in_order(cues: [Cue]) -> Bool {
  every i in 0..cues.size {
    every j in i..cues.size { 0 <= cues[i].span.start <= cues[j].span.start }
  }
}

pub type Action =
  | move(Gait, Goal)
  | turn_to(angle: F64)
  | turn_by(angle: F64)
  | turn_around
  | board(carrier: Size)
  | step_off(foothold: Point)
  | fall_off
  | swing(hand: Hand, to: Point)
  | pick_up(item: Size, taker: Taker)
  | let_go(item: Size)
  | hand_over(item: Size, taker: Taker)
  | put_on(item: Size, carrier: Size)

// The hand that takes a thing, and why it's that one.
pub data Taker { hand: Hand, choice: Choice }

pub type Choice =
  | named
  | first_empty
  // The event will be refused. The hand is the first, which a giver makes for and is measured to.
  | none_empty

pub type Gait = moves | glides | walks | hops
pub type Goal = to(Point) | by(Point)

// Why a scene can't be read or played.
pub data Mistake { line: Int, message: Text }
