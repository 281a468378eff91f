// Reads a scene file. README.md describes the format.
import ./cues { Cast, read_cue }
import ./geometry { Point, origin, point }
import ./refusal { check_reach }
import ./scene {
  Arm, Cutout, Deck, Ground, Leg, Mistake, Outline, Scene, Shape, Water, World, is_in_order,
}
import ./takers { Draft, are_well_chosen, choose_hands }
import ./ticks { in_seconds }
import ./words { Words }

type Reader {
  scene: Scene = Scene {},
  drafts: List<Draft> = [],
  cutout_numbers: Map<Text, Size> = Map(),
}
  claim every draft in @drafts { draft.span.start >= 0 }

pub fn parse(text: Str) -> Scene {
  claim if succeeds { is_in_order(result.cues) }
  claim if succeeds { are_well_chosen(result.cues, result.cutouts) }

  var reader = Reader {}
  for index, line in text.trim_prefix("\u{feff}").lines() {
    var words = Words(index + 1, line)
    if words.is_done() { continue }
    reader.read_line(edit words)
    words.end()
  }

  var scene = take reader.scene, drafts = take reader.drafts
  drafts.sort_by_int(draft => draft.span.start)
  scene.cues = choose_hands(drafts, scene.cutouts)
  end = scene.end()
  if scene.cues.first_where(cue => cue.span.start > end) is some(late) {
    fail Mistake { line: late.line, message: "the scene is over at {in_seconds(end)} s" }
  }

  scene
}

pub fn starts_cutout(line: [u8]) -> Bool {
  // The first test saves splitting up the long lines of a picture.
  line.trim_start().starts_with("cutout") and Words(1, line.utf8_lossy()).eat("cutout")
}

fn Reader.read_line(edit self, edit words: Words) {
  if words.eat("title") {
    @scene.title = words.rest("a title")
  } else if words.eat("sky") {
    @scene.sky = words.color()
  } else if words.eat("length") {
    @scene.length = words.duration()
  } else if words.eat("at") {
    @drafts.push(read_cue(edit words, Cast { numbers: @cutout_numbers, cutouts: @scene.cutouts }))
  } else if words.eat("water") {
    layer = @scene.cutouts.size
    @scene.world.water = Water { color: words.color(), level: read_height(edit words), layer }
  } else if words.eat("scenery") {
    @scene.cutouts.push(Cutout { name: "", start: origin })
  } else if words.eat("cutout") {
    @read_cutout(edit words)
  } else if not read_world_setting(edit @scene.world, edit words) {
    edit cutout = @scene.cutouts.last() else fail words.expected("a setting, 'cutout' or 'scenery'")
    if cutout.is_scenery() or not read_feature(edit cutout, edit words) {
      cutout.shapes.push(read_shape(edit words))
    }
  }
}

// Returns false if the line is about something else.
fn read_world_setting(edit world: World, edit words: Words) -> Bool {
  if words.eat("stage") {
    world.size = words.size()
  } else if words.eat("gravity") {
    world.gravity = words.length()
  } else if words.eat("wind") {
    world.wind = words.number()
  } else if words.eat("current") {
    world.current = words.number()
  } else if words.eat("ground") {
    (left, right) = (words.number(), words.number())
    if left >= right {
      fail words.mistake("the ground's left edge has to come before its right")
    }

    world.grounds.push(Ground { left, right, top: read_height(edit words) })
  } else {
    return false
  }

  true
}

fn read_height(edit words: Words) -> F64 {
  words.keyword("at")
  words.number()
}

fn Reader.read_cutout(edit self, edit words: Words) {
  name = words.name()
  if @cutout_numbers.has(name) { fail words.mistake("there's already a cutout named {name}") }
  words.keyword("at")
  @cutout_numbers[name] = @scene.cutouts.size
  @scene.cutouts.push(Cutout { name, start: words.point() })
}

// Returns false if the line is about something else.
fn read_feature(edit cutout: Cutout, edit words: Words) -> Bool {
  if words.eat("deck") {
    cutout.deck = Deck {
      width: words.length(),
      y: read_height(edit words),
      is_solid: words.eat("solid"),
    }
  } else if words.eat("arm") {
    read_arm(edit cutout, edit words)
  } else if words.eat("leg") {
    (color, width) = (words.color(), words.length())
    (hip, foot) = read_limb(edit words)
    cutout.legs.push(Leg { color, width, hip, foot })
  } else if words.eat("grip") {
    cutout.grip = words.point()
  } else if words.eat("stride") {
    cutout.stride = words.length()
  } else if words.eat("floats") {
    cutout.draft = words.length()
  } else if words.eat("flutters") {
    cutout.weight = :flutters
  } else if words.eat("rises") {
    cutout.weight = :rises
  } else {
    return false
  }

  true
}

fn read_limb(edit words: Words) -> (Point, Point) {
  words.keyword("from")
  joint = words.point()
  words.keyword("to")
  (joint, words.point())
}

fn read_arm(edit cutout: Cutout, edit words: Words) {
  (name, color, width) = (words.name(), words.color(), words.length())
  if cutout.arms.any(arm => arm.name == name) {
    fail words.mistake("there's already an arm named {name}")
  }

  (shoulder, hand) = read_limb(edit words)
  rest = hand - shoulder
  words.keyword("reach")
  reach = words.length()
  check_reach(rest.length(), reach) catch _ {
    fail words.mistake("the hand rests beyond its reach")
  }

  cutout.arms.push(Arm { name, color, width, shoulder, rest, reach })
}

type ShapeWord = circle | ellipse | rectangle | polygon | path | stroke

fn read_shape(edit words: Words) -> Shape {
  kind = words.next("a keyword, such as 'cutout' or 'circle'", word => ShapeWord.from_name(word))
  color = words.color()
  outline: Outline = match kind {
    :circle => {
      (center, radius) = (words.point(), words.length())
      :ellipse(center, point(radius, radius))
    }
    :ellipse => :ellipse(words.point(), words.size())
    :rectangle => :rectangle(words.point(), words.size())
    :polygon => :polygon(read_corners(edit words))
    :path => :path(read_path(edit words))
    :stroke => :stroke(words.length(), read_path(edit words))
  }

  Shape { color, outline }
}

fn read_corners(edit words: Words) -> List<Point> {
  var corners = List<Point>()
  while corners.size < 3 or not words.is_done() { corners.push(words.point()) }
  corners
}

const path_characters = ascii_set("MmLlHhVvCcSsQqTtAaZzEe0123456789+-., ")

fn read_path(edit words: Words) -> Text {
  commands = words.rest("an SVG path")
  if commands[0] is not 'M' | 'm' or not commands.bytes.all(byte => path_characters.has(byte)) {
    fail words.mistake("an SVG path starts with M, and has only commands and numbers")
  }

  commands
}
