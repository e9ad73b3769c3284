// Reads one line of a log, which is a JSON object.
import json
import ./clock { Instant }
import ./conditions { Bound }
import ./plan { Event, Field, LogFormat, Plan }
import ./values { Number, Value }

// `values` has an item for each of the event's fields, which is none if an optional one is missing.
pub data Record { time: Instant, event: Size, values: List<Value?>, line: Text }

// Any line that has a timestamp shows how far the log has got, even if it's of no other use.
pub type Entry =
  | record(Record)
  | undeclared(Instant)  // No event picks it.
  | untyped(Instant)     // The same, but one couldn't read its type, or a field for a `when`.
  | unreadable(Instant?, reason: Text)

pub fn Entry.time(self) -> Instant? {
  match self {
    :record(record) => record.time
    :undeclared(time) | :untyped(time) => time
    :unreadable(time, _) => time
  }
}

type BadField { reason: Text }

// Some loggers repeat a name, which is no reason to lose the record. The last value counts.
const json_options = json.Options { allow_duplicates: true, keep_deeper_raw: true }

pub fn read_entry(plan: Plan, format: Size, bytes: [u8]) -> Entry {
  text = bytes.utf8() else return :unreadable(none, "the line isn't UTF-8")
  line = without_padding(text)
  document = json.parse_with(line, json_options) catch _ {
    return :unreadable(none, "the line isn't JSON")
  }

  root = document.root()
  time = read_time(root, plan.formats[format]) catch e { return :unreadable(none, e.reason) }
  event = match choose_event(plan.formats[format], plan.events, root) {
    :picked(position) => position
    :passed => return :undeclared(time)
    :passed_unread => return :untyped(time)
  }

  values = read_fields(root, plan.events[event]) catch e { return :unreadable(time, e.reason) }
  :record(Record { time, event, values, line })
}

// It's `passed_unread` if the line isn't picked, and something that might have picked it couldn't
// be read.
type Choice = picked(Size) | passed | passed_unread

// Finds the first event that picks the line.
fn choose_event(format: LogFormat, events: [Event], root: json.Node) -> Choice {
  var choice = choice_by_type(format, root)
  for event in format.by_when {
    if choice is :picked(typed) and typed < event { break }
    match choice_by_when(events, event, root) {
      :picked(_) => return :picked(event)
      :passed => {}
      :passed_unread => if choice is :passed { choice = :passed_unread }
    }
  }

  choice
}

fn choice_by_type(format: LogFormat, root: json.Node) -> Choice {
  if format.by_type.is_empty() { return :passed }
  name = member(root, format.type_path).as_text() else return :passed_unread
  event = format.by_type.get(name) else return :passed
  :picked(event)
}

fn choice_by_when(events: [Event], event: Size, root: json.Node) -> Choice {
  fields = events[event].fields
  when = events[event].when else panic("the event has a when")
  var values = List<Value?>.filled(fields.size, none), has_unreadable = false
  for at in when.mentioned {
    values[at] = read_value(member(root, fields[at].path), fields[at]) catch _ {
      has_unreadable = true
      none
    }
  }

  // A condition looks at nothing but a record's values.
  if Bound {}.holds(when.condition, Record { time: 0, event, values, line: "" }) {
    return :picked(event)
  }

  if has_unreadable { :passed_unread } else { :passed }
}

// The parser would pass over a byte-order mark, but a record's line has to be plain JSON, since
// --json prints it inside an object.
fn without_padding(text: Str) -> Str {
  var rest = text.trim()
  while rest.strip_prefix("\u{feff}") is some(unmarked) { rest = unmarked.trim_start() }
  rest
}

// So two records that tie on their time, their rank and their text are interchangeable.
pub proof fn line_decides_record(
  plan: Plan,
  left_format: Size,
  left: [u8],
  right_format: Size,
  right: [u8],
) {
  claim if read_entry(plan, left_format, left) returns first {
    if read_entry(plan, right_format, right) returns second {
      if first is :record(a) and second is :record(b) and a.line == b.line {
        if left_format == right_format or (a.event == b.event and a.time == b.time) { a == b }
      }
    }
  }
}

fn member(root: json.Node, path: [Text]) -> json.Node {
  var node = root
  for name in path { node = node.at(name) }
  node
}

fn read_time(root: json.Node, format: LogFormat) -> Instant {
  node = member(root, format.time_path)
  if format.time_unit is some(unit) {
    if node.value() is :number(count) | :text(count)
        and clock.parse_count(count, unit) is some(time) {
      return time
    }

    fail bad_time(format, "a count of {unit.plural} since 1970, in the years 1980 to 9999")
  }

  if node.as_text() is some(text) and clock.parse_instant(text) is some(time) { return time }
  fail bad_time(format, "a timestamp such as 2027-01-06T09:00:00Z")
}

fn bad_time(format: LogFormat, expected: Str) -> BadField {
  BadField { reason: "{plan.path_text(format.time_path)} has to be {expected}" }
}

fn read_fields(root: json.Node, event: Event) -> List<Value?> {
  event.fields.map(field => read_field(member(root, field.path), event, field))
}

fn read_field(node: json.Node, event: Event, field: Field) -> Value? {
  claim if succeeds {
    if result is some(value) { value.kind() == field.kind } else { field.is_optional }
  }

  value = read_value(node, field) catch e {
    fail match e {
      :wrong_kind => wrong_kind(event, field)
      :large_exponent => bad_field(event, field, "has too large an exponent")
    }
  }

  if value is none and not field.is_optional { fail bad_field(event, field, "is missing") }
  value
}

type BadValue = wrong_kind | large_exponent

// Returns none if it's missing or null.
fn read_value(node: json.Node, field: Field) -> Value? {
  value: Value = match node.value() {
    :missing | :null => return none
    :text(text) => :text(text)
    :bool(truth) => :bool(truth)
    :number(digits) => :number(Number.parse(digits) else fail BadValue.large_exponent)
    :list(_) | :object(_) | :raw => fail BadValue.wrong_kind
  }

  if value.kind() == field.kind { return value }
  if field.converts and value.converted() is some(converted) and converted.kind() == field.kind {
    return converted
  }

  fail BadValue.wrong_kind
}

fn wrong_kind(event: Event, field: Field) -> BadField {
  noun = if field.converts and field.kind is :text { "text or a number" } else { field.kind.noun }
  bad_field(event, field, "isn't {noun}")
}

fn bad_field(event: Event, field: Field, problem: Str) -> BadField {
  BadField { reason: "the field {plan.path_text(field.path)} of {event.name} {problem}" }
}
