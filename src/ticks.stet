// A scene is played in ticks, which are hundredths of a second.
import ./geometry { decimal }

pub const tick_seconds = 0.01

pub type Tick = Int

pub type Seconds = Decimal(2)
pub type Time = Seconds where 0 <= it <= 1_000_000

pub const time_form: Str = "from 0 to a million seconds, with at most two decimals"

pub fn parse_time(text: Str) -> Tick? {
  time = try Time.of(try Seconds.read(text))
  time.units
}

expect parse_time("1.5") == 150 and parse_time("0") == 0
expect parse_time(each("-1", "0.001", "1000000.01", "soon")) is none

pub fn in_seconds(time: Tick) -> Text { decimal(F64(time) * tick_seconds) }

pub data Span { start: Tick, end: Tick }

// Runs from 0 to 1. A span with no length is over as soon as it starts.
pub fn Span.progress(self, now: Tick) -> F64 {
  if now >= @end { return 1.0 }
  if now <= @start { return 0.0 }
  F64(now - @start) / F64(@end - @start)
}

// Starts and stops gently.
pub fn ease(progress: F64) -> F64 { progress * progress * (3.0 - 2.0 * progress) }

// A number that eases from one value to another.
pub data Tween { span: Span, from: F64, to: F64 }

pub fn Tween.constant(value: F64) -> Tween {
  Tween { span: Span { start: 0, end: 0 }, from: value, to: value }
}

pub fn Tween.at(self, now: Tick) -> F64 { @from + (@to - @from) * ease(@span.progress(now)) }

// How much it changes in the tick that ends now.
pub fn Tween.delta(self, now: Tick) -> F64 { @at(now) - @at(now - 1) }
