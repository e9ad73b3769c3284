// Time as the logs tell it. The machine's own clock plays no part in a match.
import decimal
import json
import time

// Nanoseconds since 1970. A Moment would drop the digits that put two close records in order.
pub type Instant = i128

// A length of time, in nanoseconds. The upper bound is above any Duration.
pub type Length = i128 where 0 <= it <= 1 << 70

const nanos_per_second = 1_000_000_000

// Reads an RFC 3339 timestamp.
pub fn parse_instant(text: Str) -> Instant? {
  timestamp = time.Timestamp.parse(text) catch _ { return none }
  (seconds, nanos) = timestamp.to_parts()
  i128(seconds) * nanos_per_second + nanos
}

// The same, but without the offsets +hh and +hhmm, which loggers write and RFC 3339 doesn't allow.
pub fn parse_strict_instant(text: Str) -> Instant? {
  instant = try parse_instant(text)
  if text.bytes is [.., 'Z' | 'z'] | [.., '+' | '-', _, _, ':', _, _] { instant } else { none }
}

// The user's span of time. A side that's none is open.
pub data Span { since: Instant? = none, until: Instant? = none }

pub fn Span.has(self, time: Instant) -> Bool {
  (@since else time) <= time and not @is_over_at(time)
}

pub fn Span.is_over_at(self, time: Instant) -> Bool { @until is some(until) and time >= until }

// What a timestamp may count. One of these is 10^places nanoseconds.
pub table Unit | places: Size | plural: Str {
  s            | 9            | "seconds"
  ms           | 6            | "milliseconds"
  us           | 3            | "microseconds"
  ns           | 0            | "nanoseconds"
}

// These are less than a factor of 1,000 apart, so no count is readable in two units.
const start_of_1980: Instant = 315_532_800_000_000_000
const end_of_9999: Instant = 253_402_300_800_000_000_000
const max_instant_digits = 21

// Reads a JSON number of units since 1970, rounded down to a nanosecond. Returns none for any other
// text, and for a count outside the years 1980 to 9999.
pub fn parse_count(text: Str, unit: Unit) -> Instant? {
  _ = try json.Number.of(text)
  written = decimal.split(text) else panic("a JSON number is a decimal")
  (digits, last_power) = written.significant()
  whole_digits = digits.size + last_power + unit.places
  if written.is_negative or whole_digits > max_instant_digits { return none }

  var instant: Instant = 0
  for at in 0..whole_digits {
    instant = instant * 10 + if at < digits.size { digits[at] - '0' } else { 0 }
  }

  if start_of_1980 <= instant < end_of_9999 { instant } else { none }
}

// Writes an instant in UTC. A long window can end after the last year that RFC 3339 can write.
pub fn instant_text(instant: Instant) -> Text {
  nanos = (instant % nanos_per_second + nanos_per_second) % nanos_per_second
  if Int.of((instant - nanos) / nanos_per_second) is some(seconds)
      and time.Timestamp.from_stand_in((seconds, Int(nanos))) is some(timestamp) {
    return "{timestamp}"
  }

  "the end of the year 9999"
}

// Returns none for a negative duration.
pub fn length_of(duration: Duration) -> Length? { Length.of(i128(duration.micros()) * 1000) }

// Rounds up to a microsecond, so that the text can be given back as a lateness that's long enough.
pub fn length_text(length: Length) -> Text {
  time.format_duration(Int((length + 999) / 1000) * 1us)
}

// How far the logs have got, allowing for records that are still on their way.
pub type Watermark { pub readonly lateness: Length, pub readonly newest: Instant? = none }

pub fn Watermark.new(lateness: Length) -> Watermark { Watermark { lateness } }

// Notes a record's timestamp.
pub fn Watermark.see(edit self, time: Instant) {
  claim @lateness == old @lateness
  claim @newest == if old @newest is some(newest) { max(newest, time) } else { time }

  if @newest is some(newest) and newest >= time { return }
  @newest = time
}

// Whether every record up to and including `time` has arrived, or else is too late to count.
pub fn Watermark.has_passed(self, time: Instant) -> Bool {
  claim result == (@newest is some(newest) and newest > time + @lateness)

  @newest is some(newest) and newest > time + @lateness
}

// The earliest time that it hasn't passed, or none before the first timestamp.
pub fn Watermark.horizon(self) -> Instant? { (try @newest) - @lateness }
