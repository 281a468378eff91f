// Reads one line of a scene file, a word at a time.
import colors { Color }
import ./geometry { Point, point }
import ./scene { Mistake }
import ./ticks { Tick, parse_time, time_form }

// This keeps every sum and product finite, and rounding errors far too small to see.
const max_number = 1_000_000

pub type Words { pub readonly line: Int, words: List<Str>, used: Size }

pub fn Words.new(line: Int, text: Str) -> Words {
  (code, _) = text.cut_text("//")
  Words { line, words: code.words().list(), used: 0 }
}

pub fn Words.is_done(self) -> Bool { @used == @words.size }

pub fn Words.mistake(self, message: Str) -> Mistake { Mistake { line: @line, message } }

pub fn Words.expected(self, what: Str) -> Mistake {
  word = @words.get(@used) else return @mistake("expected {what}, but the line ends")
  @mistake("expected {what}, but found '{word}'")
}

// Consumes the phrase if all of its words come next.
pub fn Words.eat(edit self, phrase: Str) -> Bool {
  var next = @used
  for word in phrase.words() {
    if @words.get(next) != word { return false }
    next += 1
  }

  @used = next
  true
}

pub fn Words.keyword(edit self, word: Str) {
  if not @eat(word) { fail @expected("'{word}'") }
}

pub fn Words.end(self) {
  if not @is_done() { fail @expected("the end of the line") }
}

// Consumes the next word, which `convert` has to accept.
pub fn Words.next<T>(edit self, what: Str, convert: fn(Str) -> T?) -> T {
  word = @words.get(@used) else fail @expected(what)
  value = convert(word) else fail @expected(what)
  @used += 1
  value
}

pub fn Words.unread(self) -> Text { @words[@used..].join(" ") }

pub fn Words.rest(edit self, what: Str) -> Text {
  if @is_done() { fail @expected(what) }
  text = @unread()
  @used = @words.size
  text
}

// A name may be printed on a terminal, so it can't hold control characters.
pub fn Words.name(edit self) -> Text {
  @next("a name", word => {
    if word.char_list().any(char => char.is_unsafe_to_print()) { none } else { some(copy word) }
  })
}

pub fn Words.color(edit self) -> Color { @next("a color", word => colors.parse(word)) }

fn parse_number(word: Str) -> F64? {
  number = try word.to_float()
  if number.abs() <= F64(max_number) { number } else { none }
}

pub fn Words.number(edit self) -> F64 { @next("a number within a million of 0", parse_number) }

pub fn Words.length(edit self) -> F64 {
  @next("a size from 0.01 to a million", word => {
    number = try parse_number(word)
    if number >= 0.01 { some(number) } else { none }
  })
}

pub fn Words.point(edit self) -> Point { point(@number(), @number()) }

pub fn Words.size(edit self) -> Point { point(@length(), @length()) }

pub fn Words.time(edit self) -> Tick { @next("a time {time_form}", parse_time) }

pub fn Words.duration(edit self) -> Tick {
  duration = @time()
  if duration == 0 { fail @mistake("a duration has to be more than 0") }
  duration
}
