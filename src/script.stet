// Reads a scene file. README.md describes the format.
import ./cues { Names, read_cue }
import ./geometry { Point, origin, point }
import ./scene { Cutout, Deck, Mistake, Outline, Scene, Shape }
import ./ticks { in_seconds }
import ./words { Words }

type Reader { scene: Scene = Scene {}, cutout_numbers: Names = Map() }

pub fn parse(text: Str) -> Scene {
  var reader = Reader {}
  for index, line in text.trim_prefix("\u{feff}").lines() {
    var words = Words(index + 1, line)
    if words.is_done() { continue }
    reader.read_line(edit words)
    words.end()
  }

  var scene = reader.scene
  scene.cues.sort_by_int(cue => cue.span.start)
  end = scene.end()
  if scene.cues.first_where(cue => cue.span.start > end) is some(late) {
    fail Mistake { line: late.line, message: "the scene is over at {in_seconds(end)} s" }
  }

  scene
}

fn Reader.read_line(edit self, edit words: Words) {
  if words.eat("title") {
    @scene.title = words.rest("a title")
  } else if words.eat("stage") {
    @scene.size = words.size()
  } else if words.eat("sky") {
    @scene.sky = words.color()
  } else if words.eat("length") {
    @scene.length = words.duration()
  } else if words.eat("at") {
    @scene.cues.push(read_cue(edit words, @cutout_numbers))
  } else if words.eat("scenery") {
    @scene.cutouts.push(Cutout { name: "", start: origin })
  } else if words.eat("cutout") {
    @read_cutout(edit words)
  } else {
    edit cutout = @scene.cutouts.last() else fail words.expected("a setting, 'cutout' or 'scenery'")
    read_part(edit cutout, edit words)
  }
}

fn Reader.read_cutout(edit self, edit words: Words) {
  name = words.name()
  if @cutout_numbers.has(name) { fail words.mistake("there's already a cutout named {name}") }
  words.keyword("at")
  @cutout_numbers[name] = @scene.cutouts.size
  @scene.cutouts.push(Cutout { name, start: words.point() })
}

fn read_part(edit cutout: Cutout, edit words: Words) {
  if words.eat("deck") {
    width = words.length()
    words.keyword("at")
    cutout.deck = Deck { width, y: words.number() }
  } else if words.eat("stride") {
    cutout.stride = words.length()
  } else {
    cutout.shapes.push(read_shape(edit words))
  }
}

type ShapeWord = circle | ellipse | rectangle | polygon | path | stroke

fn read_shape(edit words: Words) -> Shape {
  kind = words.next("a keyword, such as 'cutout' or 'circle'", word => ShapeWord.from_name(word))
  color = words.color()
  outline: Outline = match kind {
    :circle => {
      (center, radius) = (words.point(), words.length())
      :ellipse(center, point(radius, radius))
    }
    :ellipse => :ellipse(words.point(), words.size())
    :rectangle => :rectangle(words.point(), words.size())
    :polygon => :polygon(read_corners(edit words))
    :path => :path(read_path(edit words))
    :stroke => :stroke(words.length(), read_path(edit words))
  }

  Shape { color, outline }
}

fn read_corners(edit words: Words) -> List<Point> {
  var corners = List<Point>()
  while corners.size < 3 or not words.is_done() { corners.push(words.point()) }
  corners
}

const path_characters = ascii_set("MmLlHhVvCcSsQqTtAaZzEe0123456789+-., ")

fn read_path(edit words: Words) -> Text {
  commands = words.rest("an SVG path")
  if commands[0] is not 'M' | 'm' or not commands.bytes.all(byte => path_characters.has(byte)) {
    fail words.mistake("an SVG path starts with M, and has only commands and numbers")
  }

  commands
}
