// Reads one line of a log, which is a JSON object.
import json
import ./clock { Instant }
import ./fields { member, read_value }
import ./picking { Miss }
import ./plan { Event, Field, LogFormat, Plan }
import ./values { Value }

// `values` has an item for each of the event's fields, which is none if an optional one is missing.
pub data Record { time: Instant, event: Size, values: List<Value?>, line: Text }

// Any line that has a timestamp shows how far the log has got, even if it's of no other use.
pub type Entry = record(Record) | unpicked(Instant, Miss) | unreadable(Instant?, reason: Text)

pub fn Entry.time(self) -> Instant? {
  match self {
    :record(record) => record.time
    :unpicked(time, _) => time
    :unreadable(time, _) => time
  }
}

// Why a line's time, or one of its fields, can't be read.
type Unreadable { reason: Text }

// Some loggers repeat a name, which is no reason to lose the record. The last value counts.
const json_options = json.Options { allow_duplicates: true, keep_deeper_raw: true }

pub fn read_entry(plan: Plan, format: Size, bytes: [u8]) -> Entry {
  text = bytes.utf8() else return :unreadable(none, "the line isn't UTF-8")
  line = without_padding(text)
  document = json.parse_with(line, json_options) catch _ {
    return :unreadable(none, "the line isn't JSON")
  }

  root = document.root()
  time = read_time(root, plan.formats[format]) catch e { return :unreadable(none, e.reason) }
  event = picking.pick_event(plan.formats[format], plan.events, root) catch miss {
    return :unpicked(time, miss)
  }

  values = read_fields(root, plan.events[event]) catch e { return :unreadable(time, e.reason) }
  :record(Record { time, event, values, line })
}

// The parser would pass over a byte-order mark, but a record's line has to be plain JSON, since
// --json prints it inside an object.
fn without_padding(text: Str) -> Str {
  var rest = text.trim()
  while rest.strip_prefix("\u{feff}") is some(unmarked) { rest = unmarked.trim_start() }
  rest
}

// So two records that tie on their time, their rank and their text are interchangeable.
pub proof fn line_decides_record(
  plan: Plan,
  left_format: Size,
  left: [u8],
  right_format: Size,
  right: [u8],
) {
  claim if read_entry(plan, left_format, left) returns first {
    if read_entry(plan, right_format, right) returns second {
      if first is :record(a) and second is :record(b) and a.line == b.line {
        if left_format == right_format or (a.event == b.event and a.time == b.time) { a == b }
      }
    }
  }
}

fn read_time(root: json.Node, format: LogFormat) -> Instant {
  node = member(root, format.time_path)
  if format.time_unit is some(unit) {
    if node.value() is :number(count) | :text(count)
        and clock.parse_count(count, unit) is some(time) {
      return time
    }

    fail bad_time(format, "a count of {unit.plural} since 1970, in the years 1980 to 9999")
  }

  if node.as_text() is some(text) and clock.parse_instant(text) is some(time) { return time }
  fail bad_time(format, "a timestamp such as 2027-01-06T09:00:00Z")
}

fn bad_time(format: LogFormat, expected: Str) -> Unreadable {
  Unreadable { reason: "{plan.path_text(format.time_path)} has to be {expected}" }
}

fn read_fields(root: json.Node, event: Event) -> List<Value?> {
  event.fields.map(field => read_field(member(root, field.path), event, field))
}

fn read_field(node: json.Node, event: Event, field: Field) -> Value? {
  claim if succeeds {
    if result is some(value) { value.kind() == field.kind } else { field.is_optional }
  }

  value = read_value(node, field) catch e {
    fail match e {
      :wrong_kind => wrong_kind(event, field)
      :large_exponent => bad_field(event, field, "has too large an exponent")
    }
  }

  if value is none and not field.is_optional { fail bad_field(event, field, "is missing") }
  value
}

fn wrong_kind(event: Event, field: Field) -> Unreadable {
  noun = if field.converts and field.kind is :text { "text or a number" } else { field.kind.noun }
  bad_field(event, field, "isn't {noun}")
}

fn bad_field(event: Event, field: Field, problem: Str) -> Unreadable {
  Unreadable { reason: "the field {plan.path_text(field.path)} of {event.name} {problem}" }
}
