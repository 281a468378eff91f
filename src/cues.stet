// Reads a line such as "at 2 girl walks to 300 400 in 1.5", from after its "at".
import ./scene { Action, Cutout, Gait, Goal, Hand }
import ./takers { Draft, DraftAction, DraftTaker, OtherAction }
import ./ticks { Span, Tick, in_seconds }
import ./travel { quickest_step }
import ./words { Words }

const usual_duration = 50

// The cutouts that a cue can mention.
pub data Cast { numbers: read Map<Text, Size>, cutouts: [Cutout] }

pub fn read_cue(edit words: Words, cast: Cast) -> Draft {
  claim if succeeds { result.span.start >= 0 }

  start = words.time()
  sentence = words.unread()
  subject = read_thing(edit words, cast)
  action = read_action(edit words, cast, subject)
  duration = if action is :other(other) { read_duration(edit words, other) } else { 0 }
  Draft { line: words.line, sentence, span: Span { start, end: start + duration }, subject, action }
}

fn read_duration(edit words: Words, action: Action) -> Tick {
  match action {
    :move(_, _) | :turn_to(_) | :turn_by(_) | :turn_around | :swing(_, _) => read_in(edit words)
    :board(_) | :step_off(_) => {
      duration = read_in(edit words)
      if duration < quickest_step {
        fail words.mistake(
          "a step takes at least {in_seconds(quickest_step)} s, or it would be a jump"
        )
      }

      duration
    }
    :fall_off | :pick_up(_, _) | :let_go(_) | :hand_over(_, _) | :put_on(_, _) => 0
  }
}

fn read_in(edit words: Words) -> Tick {
  if words.eat("in") { words.duration() } else { usual_duration }
}

fn read_thing(edit words: Words, cast: Cast) -> Size {
  words.next("the name of a cutout above", word => cast.numbers.get(word))
}

fn read_action(edit words: Words, cast: Cast, subject: Size) -> DraftAction {
  if words.eat("picks up") {
    return :pick_up(read_thing(edit words, cast), read_taker(edit words, "with", cast, subject))
  }

  if words.eat("hands") {
    item = read_thing(edit words, cast)
    words.keyword("to")
    receiver = read_thing(edit words, cast)
    return :hand_over(item, read_taker(edit words, "into", cast, receiver))
  }

  :other(read_other_action(edit words, cast, subject))
}

fn read_other_action(edit words: Words, cast: Cast, subject: Size) -> OtherAction {
  if words.eat("turns around") { return :turn_around }
  if words.eat("turns to") { return :turn_to(words.number()) }
  if words.eat("turns by") { return :turn_by(words.number()) }
  if words.eat("steps aboard") or words.eat("boards") {
    return :board(read_thing(edit words, cast))
  }

  if words.eat("steps off to") { return :step_off(words.point()) }
  if words.eat("falls off") { return :fall_off }
  if words.eat("lets go of") { return :let_go(read_thing(edit words, cast)) }
  if words.eat("puts") {
    item = read_thing(edit words, cast)
    words.keyword("on")
    return :put_on(item, read_thing(edit words, cast))
  }

  if words.eat("swings") {
    hand = read_hand(edit words, cast, subject)
    words.keyword("to")
    return :swing(hand, words.point())
  }

  gait = words.next("an action, such as 'moves' or 'picks up'", word => Gait.from_name(word))
  :move(gait, read_goal(edit words))
}

fn read_hand(edit words: Words, cast: Cast, owner: Size) -> Hand {
  cutout = cast.cutouts[owner]
  arm = words.next(
    "an arm of {cutout.name}",
    word => cutout.arms.find_where(each => each.name == word),
  )
  Hand { owner, arm }
}

// The hand that takes a thing is named after the preposition, or else is left to `choose_hands`.
fn read_taker(edit words: Words, preposition: Str, cast: Cast, owner: Size) -> DraftTaker {
  cutout = cast.cutouts[owner]
  if cutout.arms.is_empty() { fail words.mistake("{cutout.name} has no arms") }
  named_arm = if words.eat(preposition) { read_hand(edit words, cast, owner).arm } else { none }
  DraftTaker { owner, named_arm }
}

fn read_goal(edit words: Words) -> Goal {
  if words.eat("to") { return :to(words.point()) }
  if words.eat("by") { return :by(words.point()) }
  fail words.expected("'to' or 'by'")
}
