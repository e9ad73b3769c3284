// A slow model of all that the command prints, for logs that also have lines that aren't records.
// It takes its matches from model.tests.
import random
import ./model { Format, Found, Query, Record, Span, stamp }

pub type Line =
  | record(Record)
  | undeclared(Int)
  | untyped(Int, members: Text)
  | bad_field(Int)
  | no_time(Format)
  | not_json
  | blank

// The ways to have no usable type.
const untyped_members: [Str] = [
  `"event":"b"`,
  `"type":null`,
  `"type":7`,
  `"type":true`,
  `"type":["b"]`,
  `"type":{"type":"b"}`,
  `"type":"b","type":7`,
]

pub fn Line.text(self, format: Format) -> Text {
  text: Text = match self {
    :record(record) => record.line()
    :undeclared(time) => format.line(`"type":"d","id":0`, time)
    :untyped(time, members) => format.line("{members},\"id\":0", time)
    :bad_field(time) => format.line(`"type":"b","id":"0"`, time)
    :no_time(_) => `{"type":"b","id":0}`
    :not_json => `{"type":"b","id":`
    :blank => " "
  }

  "{text}\n"
}

fn Line.time(self) -> Int? {
  match self {
    :record(record) => record.time
    :undeclared(time) | :untyped(time, _) | :bad_field(time) => time
    :no_time(_) | :not_json | :blank => none
  }
}

fn Line.flaw(self) -> Text? {
  match self {
    :bad_field(_) => "the field id of b isn't a number"
    :no_time(format) => format.time_rule
    :not_json => "the line isn't JSON"
    :record(_) | :undeclared(_) | :untyped(_, _) | :blank => none
  }
}

data Arrival { log: Text, number: Int, line: Line }

fn Arrival.place(self) -> Text { "{@log}:{@number}" }

// Always takes the earliest of the logs' next lines, and one with no time before any other.
fn merged(names: [Text], logs: [List<Line>]) -> List<Arrival> {
  var arrivals = List<Arrival>(), lines_read = List.filled(logs.size, 0)
  loop {
    open = List.filled_by(logs.size, log => log).filter(log => lines_read[log] < logs[log].size)
    log = open.min_by(each => logs[each][lines_read[each]].time() else -1) else return arrivals
    line = logs[log][lines_read[log]]
    lines_read[log] += 1
    arrivals.push(Arrival { log: names[log], number: lines_read[log], line })
  }
}

fn newest_in(arrivals: [Arrival]) -> Int? { arrivals.filter_map(each => each.line.time()).max() }

fn first_place_of(time: Int, arrivals: [Arrival]) -> Text {
  (arrivals.first_where(each => each.line.time() == time) else panic("it was seen")).place()
}

fn records_in_time(arrivals: [Arrival], lateness: Int) -> List<Record> {
  var kept = List<Record>()
  for at, arrival in arrivals {
    :record(record) = arrival.line else continue
    if (newest_in(arrivals[..at]) else 0) - record.time <= lateness { kept.push(record) }
  }

  kept
}

// Whether no match could begin within the span after these lines, and none is under way.
fn is_settled(queries: [Query], arrivals: [Arrival], lateness: Int, span: Span) -> Bool {
  until = span.until else return false
  horizon = (newest_in(arrivals) else return false) - lateness
  records = records_in_time(arrivals, lateness)
  horizon >= until
    and not queries.any(query => model.has_open_attempt(query, records, span, horizon))
}

// A log's end is only found by asking it for the line after its last. Blank lines are passed over
// on the way to the line that waits in the merge.
fn unsearched(names: [Text], arrivals: [Arrival], read: Int) -> List<Text> {
  last = arrivals[read - 1]
  names.filter_map(name => {
    if name == last.log { return "{name}:{last.number + 1}" }
    (try arrivals[read..].first_where(each => each.log == name and each.line is not :blank)).place()
  })
}

// `stdout_after` has what's been printed after each line that's read, while the input is still
// open.
pub data Transcript {
  exit_code: Int,
  stdout: Text,
  stderr: Text,
  stdout_after: List<Text>,
  stops_early: Bool,
}

pub fn of(
  queries: [Query],
  names: [Text],
  logs: [List<Line>],
  lateness: Int,
  span: Span = Span {},
) -> Transcript {
  // The matches come from the whole of the logs, so an early stop mustn't change them.
  whole = merged(names, logs)
  matches = model.matches_among(queries, records_in_time(whole, lateness))
    .filter(found => span.allows(found.taken[0]))
  stop = List
    .filled_by(whole.size, at => at + 1)
    .first_where(read => is_settled(queries, whole[..read], lateness, span))
  arrivals = whole[..(stop else whole.size)]

  var delays = List<Int>(), warnings = List<Text>()
  for at, arrival in arrivals {
    if arrival.line.flaw() is some(flaw) { warnings.push("{arrival.place()}: skipped: {flaw}") }
    :record(record) = arrival.line else continue
    newest = newest_in(arrivals[..at]) else record.time
    if newest - record.time > lateness {
      cause = first_place_of(newest, arrivals)
      reason = "it's {newest - record.time}s behind {cause}, which is more than the lateness"
      warnings.push("{arrival.place()}: skipped: {reason}")
      delays.push(newest - record.time)
    }
  }

  var notes = copy warnings
  if stop is some(read) {
    for place in unsearched(names, whole, read) {
      notes.push("{place}: not searched from here on, since the span is settled")
    }

    time = newest_in(arrivals) else panic("only a timestamp can settle a span")
    notes.push("the newest timestamp was {stamp(time)}, at {first_place_of(time, arrivals)}")
  }

  newest = newest_in(whole) else 0
  undecided = matches.count(found => awaited(found, newest, lateness) is not none)
  notes.append(summary(arrivals, matches.size - undecided, undecided, delays))
  Transcript {
    exit_code: if warnings.is_empty() { 0 } else { 1 },
    stdout: printed(matches, newest, lateness),
    stderr: notes.map(note => "evq: {note}\n").join(""),
    stdout_after: List.filled_by(arrivals.size, at => {
      so_far = newest_in(arrivals[..=at]) else 0
      printed(matches.filter(found => so_far > found.end + lateness), so_far, lateness)
    }),
    stops_early: stop is not none,
  }
}

// The time that the logs have yet to pass, or none if the match is confirmed.
fn awaited(found: Found, newest: Int, lateness: Int) -> Int? {
  end = try found.absent_until
  if newest > end + lateness { none } else { end + lateness }
}

fn printed(matches: [Found], newest: Int, lateness: Int) -> Text {
  var text = ""
  for found in matches {
    if awaited(found, newest, lateness) is some(until) {
      text.add("undecided q{found.query} until the logs pass {stamp(until)}:")
    } else {
      text.add("match q{found.query} at {stamp(found.end)}:")
    }

    for position, record in found.taken { text.add(" {record.variables(position)}") }
    for record in found.taken { text.add("\n  {record.line()}") }
    text.add("\n")
  }

  text
}

fn summary(arrivals: [Arrival], confirmed: Int, undecided: Int, delays: [Int]) -> List<Text> {
  lines = arrivals.count(each => each.line is not :blank).with_noun("line", "lines")
  var notes: List<Text> = [
    "{confirmed.with_noun("match", "matches")} and {undecided.with_commas()} undecided in {lines}",
  ]
  if delays.max() is some(worst) {
    late = delays.size.with_noun("late record", "late records")
    notes.push("skipped {late}, so the matches may be wrong; --lateness {worst}s would skip none")
  }

  flawed = arrivals.count(each => each.line.flaw() is not none)
  if flawed > 0 {
    unreadable = flawed.with_noun("unreadable line", "unreadable lines")
    notes.push("skipped {unreadable}, so the matches may be wrong")
  }

  untyped = arrivals.filter(each => each.line is :untyped(_, _))
  if untyped.first() is some(first) {
    ignored = untyped.size.with_noun("line", "lines")
    notes.push("ignored {ignored} with no usable type, the first at {first.place()}")
  }

  for event in ["a", "b", "c"] {
    records = arrivals.filter_map(
      each => if each.line is :record(record) and record.event == event { record } else { none }
    )

    if records.is_empty() {
      notes.push("found no readable record of the event {event}")
      continue
    }

    for field in model.Field.all {
      if records.all(record => record.fields[Int(field)] is none) {
        notes.push("no record of the event {event} had the field {field.path}")
      }
    }
  }

  notes
}

// Some runs have no unreadable lines, so that a late record alone decides the exit code.
pub fn random_logs(edit rng: random.Rng, formats: [Format]) -> List<List<Line>> {
  var logs = List.filled(formats.size, List<Line>())
  records = model.random_log(edit rng) + model.random_log(edit rng)
  is_damaged = rng.below(2) == 0
  for record in model.delayed(edit rng, records, rng.below(8)) {
    log = rng.below(formats.size)
    line: Line = match rng.below(16) {
      0 | 1 => :undeclared(record.time)
      2 => :blank
      3 if is_damaged => :bad_field(record.time)
      4 if is_damaged => :no_time(formats[log])
      5 if is_damaged => :not_json
      6 => :untyped(record.time, untyped_members[rng.below(untyped_members.size)])
      else => :record(Record { ..record, format: formats[log] })
    }

    logs[log].push(line)
  }

  logs
}
