// Reads a line such as "at 2 girl walks to 300 400 in 1.5", from after its "at".
import ./scene { Action, Cue, Gait, Goal }
import ./ticks { Span, Tick }
import ./words { Words }

const usual_duration = 50

pub type Names = Map<Text, Size>

pub fn read_cue(edit words: Words, names: Names) -> Cue {
  start = words.time()
  sentence = words.unread()
  subject = read_thing(edit words, names)
  action = read_action(edit words, names)
  duration = read_duration(edit words, action)
  Cue { line: words.line, sentence, span: Span { start, end: start + duration }, subject, action }
}

fn read_duration(edit words: Words, action: Action) -> Tick {
  match action {
    :move(_, _) | :turn(_) | :turn_around | :board(_) | :step_off(_) => if words.eat("in") {
      words.duration()
    } else {
      usual_duration
    }
    :fall_off => 0
  }
}

fn read_thing(edit words: Words, names: Names) -> Size {
  words.next("the name of a cutout above", word => names.get(word))
}

fn read_action(edit words: Words, names: Names) -> Action {
  if words.eat("turns around") { return :turn_around }
  if words.eat("turns to") { return :turn(words.number()) }
  if words.eat("steps aboard") or words.eat("boards") {
    return :board(read_thing(edit words, names))
  }

  if words.eat("steps off to") { return :step_off(words.point()) }
  if words.eat("falls off") { return :fall_off }

  gait = words.next("an action, such as 'moves' or 'turns to'", word => Gait.from_name(word))
  :move(gait, read_goal(edit words))
}

fn read_goal(edit words: Words) -> Goal {
  if words.eat("to") { return :to(words.point()) }
  if words.eat("by") { return :by(words.point()) }
  fail words.expected("'to' or 'by'")
}
