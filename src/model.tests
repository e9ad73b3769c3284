// Compares the search with a slow model of README.md's rules, on random queries and logs. The model
// holds the whole log, and shares no code with the search.
import random
import ./checker
import ./samples { second }
import ./search { Search }

pub table Field | path: Str   | operators: Size {
  id            | "id"        | 6
  size          | "size"      | 6
  user          | "user.name" | 7
  is_new        | "is_new"    | 2
}

// A field takes the first few of these.
const operators: [Str] = ["==", "!=", "<", "<=", ">", ">=", "contains"]

pub type Datum = number(Int) | text(Text) | truth(Bool)

// The formats that a log may be in. `prefix` goes before its name on the command line.
pub table Format | prefix: Str | time_rule: Str {
  unnamed        | ""          | "time has to be a timestamp such as 2027-01-06T09:00:00Z"
  pay            | "pay="      | "time has to be a count of milliseconds since 1970, in the years 1980 to 9999"
  depot          | "depot="    | "at.ts has to be a count of seconds since 1970, in the years 1980 to 9999"
}

const format_blocks = `log pay { time: time in ms } log depot { time: at.ts in s }`

// The model's times are in seconds since the start of 1980, which is the first that a count can be.
const first_second = 315_532_800

// A line with these members and this time.
pub fn Format.line(self, members: Str, time: Int) -> Text {
  match self {
    :unnamed => "\{{members},\"time\":\"{stamp(time)}\"}"
    :pay => "\{{members},\"time\":{first_second + time}000}"
    :depot => "\{\"at\":\{\"ts\":\"{first_second + time}0e-1\"},{members}}"
  }
}

// `fields` has an item for each Field.
pub data Event { name: Text, fields: List<Datum?>, time: Int, format: Format = :unnamed }

// Each step binds all the fields of its record, so a variable is a field of an earlier record.
pub type Term = own(Field) | earlier(record: Int, Field) | constant(Datum)

pub type Test =
  | comparison(Term, operator: Text, Term)
  | has(Term)
  | negation(Test)
  | both(Test, Test)
  | either(Test, Test)

pub data Shape { name: Text, tests: List<Test> }
pub data Stage { forbidden: List<Shape>, wanted: Shape?, takes_every: Bool, window: Int? }
pub data Pattern { first: Shape, stages: List<Stage>, window: Int? }

fn Term.value(self, event: Event, taken: [Event]) -> Datum? {
  match self {
    :own(field) => event.fields[Int(field)]
    :earlier(record, field) => taken[record].fields[Int(field)]
    :constant(datum) => datum
  }
}

fn is_less(a: Datum, b: Datum) -> Bool {
  (a is :number(m) and b is :number(n) and m < n) or (a is :text(s) and b is :text(t) and s < t)
}

pub fn Test.passes(self, event: Event, taken: [Event]) -> Bool {
  match self {
    :comparison(left, operator, right) => left.value(event, taken) is some(a)
      and right.value(event, taken) is some(b)
      and match operator {
        "==" => a == b
        "!=" => a != b
        "<" => is_less(a, b)
        "<=" => not is_less(b, a)
        ">" => is_less(b, a)
        ">=" => not is_less(a, b)
        else => a is :text(whole) and b is :text(part) and whole.contains(part)
      }
    :has(term) => term.value(event, taken) is not none
    :negation(inner) => not inner.passes(event, taken)
    :both(left, right) => left.passes(event, taken) and right.passes(event, taken)
    :either(left, right) => left.passes(event, taken) or right.passes(event, taken)
  }
}

// For the order of ties, which ignores each side of an `and` that has a variable.
fn Test.passes_alone(self, event: Event) -> Bool {
  if self is :both(left, right) {
    return left.passes_alone(event) and right.passes_alone(event)
  }

  @source().contains("$") or @passes(event, [])
}

fn Shape.fits(self, event: Event, taken: [Event]) -> Bool {
  event.name == @name and @tests.all(each => each.passes(event, taken))
}

pub fn Datum.json(self) -> Text {
  match self {
    :number(number) => "{number}"
    :text(text) => "\"{text}\""
    :truth(truth) => "{truth}"
  }
}

pub fn stamp(seconds: Int) -> Text {
  "1980-01-01T00:{(seconds / 60).zero_pad(2)}:{(seconds % 60).zero_pad(2)}Z"
}

// The variables that a step binds to this event's fields, if it's at that position in a match.
pub fn Event.variables(self, record: Int) -> Text {
  Field.all
    .map(field => "${field.name}{record}={@fields[Int(field)]?.json() else "null"}")
    .join(" ")
}

pub fn Event.line(self) -> Text {
  [id, size, user, is_new] =
    @fields.map(datum => datum?.json() else "null") else panic("four fields")
  members = "\"id\":{id},\"size\":{size},\"user\":\{\"name\":{user}},\"is_new\":{is_new}"
  @format.line("\"type\":\"{@name}\",{members}", @time)
}

// How far a match has got. `next` is the position of the first record that it hasn't looked at.
data Progress { taken: List<Event>, next: Int, end: Int, absent_until: Int? = none }

fn completions(
  pattern: Pattern,
  stages: [Stage],
  log: [Event],
  so_far: Progress,
) -> List<Progress> {
  stage = stages.first() else return [so_far]
  if is_broken_by_tie(pattern, pattern.stages.size - stages.size, log, so_far.taken) { return [] }

  query_end = pattern.window.map(window => so_far.taken[0].time + window)
  stage_end = stage.window.map(window => so_far.end + window)

  wanted = stage.wanted else {
    end = stage_end else query_end else panic("an absence has an end")
    inside = log[so_far.next..].filter(event => event.time <= end)
    if inside.any(event => stage.forbidden.any(shape => shape.fits(event, so_far.taken))) {
      return []
    }

    after = Progress { ..so_far, next: so_far.next + inside.size, end, absent_until: end }
    return completions(pattern, stages[1..], log, after)
  }

  var complete = List<Progress>()
  for at in so_far.next..log.size {
    event = log[at]
    if event.time > (stage_end else event.time) or event.time > (query_end else event.time) {
      break
    }

    if wanted.fits(event, so_far.taken) {
      absent_until: Int? = if stage.forbidden.is_empty() { so_far.absent_until } else { event.time }
      after = Progress {
        taken: so_far.taken + [event],
        next: at + 1,
        end: event.time,
        absent_until,
      }

      complete.append(completions(pattern, stages[1..], log, after))
      if not stage.takes_every { break }
    }

    if stage.forbidden.any(shape => shape.fits(event, so_far.taken)) { break }
  }

  complete
}

// Whether the absence at this stage directly follows a step that took a record, and forbids one
// that only its text puts before that record.
fn is_broken_by_tie(pattern: Pattern, at: Int, log: [Event], taken: [Event]) -> Bool {
  if at > 0 and pattern.stages[at - 1].wanted is none { return false }

  opening = taken[taken.size - 1]
  forbidden =
    log.filter(event => pattern.stages[at].forbidden.any(shape => shape.fits(event, taken)))
  not forbidden.has(opening)
    and forbidden.any(
      event => event.time == opening.time
        and tie_rank(pattern, event) == tie_rank(pattern, opening)
        and event.line() < opening.line()
        and not taken.has(event)
    )
}

fn tie_rank(pattern: Pattern, event: Event) -> Int {
  var shapes: List<Shape> = [pattern.first]
  for stage in pattern.stages {
    shapes.extend(stage.forbidden)
    if stage.wanted is some(shape) { shapes.push(shape) }
  }

  shapes.find_where(
    shape => shape.name == event.name and shape.tests.all(each => each.passes_alone(event))
  ) else shapes.size
}

fn taken_order(pattern: Pattern, events: [Event]) -> List<Event> {
  events.sorted_by(event => (event.time, tie_rank(pattern, event), event.line()))
}

fn in_time(arrivals: [Event], lateness: Int) -> List<Event> {
  var kept = List<Event>()
  for at, event in arrivals {
    if arrivals[..at].all(earlier => earlier.time - event.time <= lateness) { kept.push(event) }
  }

  kept
}

pub data Found { query: Int, taken: List<Event>, end: Int, absent_until: Int? }

// All the matches among these events, in the order that they're printed.
pub fn matches_among(patterns: [Pattern], events: [Event]) -> List<Found> {
  var matches = List<Found>()
  for query, pattern in patterns {
    log = taken_order(pattern, events)
    for at, event in log {
      if not pattern.first.fits(event, []) { continue }
      start = Progress { taken: [event], next: at + 1, end: event.time }
      for done in completions(pattern, pattern.stages, log, start) {
        matches.push(Found {
          query,
          taken: done.taken,
          end: done.end,
          absent_until: done.absent_until,
        })
      }
    }
  }

  matches.sorted_by(
    found => (found.end, found.query, found.taken.map(event => (event.time, event.line())))
  )
}

// The values of --since and --until.
pub data Limits { since: Int? = none, until: Int? = none }

pub fn Limits.allow(self, first: Event) -> Bool {
  not (@since is some(since) and first.time < since)
    and not (@until is some(until) and first.time >= until)
}

// Each option has a space before it.
pub fn Limits.options(self) -> Text {
  (@since.map(time => " --since {stamp(time)}") else "")
    + (@until.map(time => " --until {stamp(time)}") else "")
}

// Whether an attempt that began within the limits has got through some stages by the horizon, and
// is still waiting at the next.
pub fn has_open_attempt(pattern: Pattern, events: [Event], limits: Limits, horizon: Int) -> Bool {
  log = taken_order(pattern, events.filter(event => event.time < horizon))
  for at, event in log {
    if not pattern.first.fits(event, []) or not limits.allow(event) { continue }
    start = Progress { taken: [event], next: at + 1, end: event.time }
    for done in 0..pattern.stages.size {
      earlier = Pattern { ..pattern, stages: pattern.stages[..done] }
      for so_far in completions(earlier, earlier.stages, log, start) {
        if so_far.end < horizon and is_waiting(pattern, done, log, so_far, horizon) { return true }
      }
    }
  }

  false
}

fn is_waiting(pattern: Pattern, at: Int, log: [Event], so_far: Progress, horizon: Int) -> Bool {
  stage = pattern.stages[at]
  if stage.window is some(window) and so_far.end + window < horizon { return false }
  if pattern.window is some(window)
      and so_far.taken[0].time + window < horizon
      and (stage.wanted is not none or stage.window is none) {
    return false
  }

  var enders = copy stage.forbidden
  if stage.wanted is some(wanted) and not stage.takes_every { enders.push(wanted) }
  not is_broken_by_tie(pattern, at, log, so_far.taken)
    and not log[so_far.next..].any(event => enders.any(shape => shape.fits(event, so_far.taken)))
}

fn expected(patterns: [Pattern], arrivals: [Event], lateness: Int) -> List<Text> {
  newest = arrivals.map(event => event.time).max() else return []
  matches_among(patterns, in_time(arrivals, lateness)).map(found => {
    is_undecided = found.absent_until is some(end) and newest <= end + lateness
    row(found.end, found.query, found.taken.map(event => event.line()), is_undecided)
  })
}

fn row(end: Int, query: Int, lines: [Text], is_undecided: Bool) -> Text {
  "{if is_undecided { "undecided" } else { "match" }} q{query} at {end}: {lines.join(" ")}"
}

fn actual(patterns: [Pattern], arrivals: [Event], lateness: Int) -> List<Text> {
  compiled = checker.compile(query_file(patterns))
  var running = Search.new(compiled.queries, i128(lateness) * second)
  var findings = List<search.Finding>()
  for event in arrivals {
    record = samples.record_of(compiled, event.line())
    _ = running.add(record)
    findings.append(running.settle())
  }

  findings.append(running.finish())
  findings.map(finding => {
    lines = finding.found.records.map(record => record.line)
    row(
      Int(finding.found.end / second) - first_second,
      finding.query,
      lines,
      finding.verdict is :undecided(_),
    )
  })
}

pub fn query_file(patterns: [Pattern]) -> Text {
  var queries = "{format_blocks}\n"
  for query, pattern in patterns { queries.add("query q{query} {pattern.source()}\n") }
  samples.file_for(queries)
}

fn Pattern.source(self) -> Text {
  var text = @first.source(0), records = 1
  for stage in @stages {
    text.add(" then")
    for at, shape in stage.forbidden {
      text.add(" {if at == 0 { "no" } else { "or" }} {shape.source(none)}")
    }

    if stage.wanted is some(shape) {
      if not stage.forbidden.is_empty() { text.add(" before") }
      if stage.takes_every { text.add(" every") }
      text.add(" {shape.source(records)}")
      records += 1
    }

    text.add(within_text(stage.window))
  }

  "{within_text(@window)} \{ {text} }"
}

// `record` is none in an absence, which binds nothing.
fn Shape.source(self, record: Int?) -> Text {
  var parts = @tests.map(each => each.source())
  if record is some(position) {
    parts.append(Field.all.map(field => "{field.path} as ${field.name}{position}"))
  }

  "{@name}({parts.join(", ")})"
}

// It has only the parentheses that are needed, so that the parser's precedence is tested too.
pub fn Test.source(self) -> Text {
  match self {
    :comparison(left, operator, right) => "{left.source()} {operator} {right.source()}"
    :has(term) => "has {term.source()}"
    :negation(inner) => "not {inner.grouped_if(inner is :both(_, _) | :either(_, _))}"
    :both(left, right) =>
      "{left.grouped_if(left is :either(_, _))} and {right.grouped_if(right is :either(_, _))}"
    :either(left, right) => "{left.source()} or {right.source()}"
  }
}

fn Test.grouped_if(self, is_grouped: Bool) -> Text {
  if is_grouped { "({@source()})" } else { @source() }
}

fn Term.source(self) -> Text {
  match self {
    :own(field) => field.path
    :earlier(record, field) => "${field.name}{record}"
    :constant(datum) => datum.json()
  }
}

fn within_text(window: Int?) -> Text {
  if window is some(seconds) { " within {seconds}s" } else { "" }
}

fn random_name(edit rng: random.Rng) -> Text { ["a", "b", "c"][rng.below(3)] }

fn random_below(edit rng: random.Rng, limit: Int) -> Int? {
  if rng.below(3) == 0 { none } else { rng.below(limit) }
}

// 2 and 10 are in one order as numbers, and in the other as texts.
fn random_datum(edit rng: random.Rng, field: Field) -> Datum {
  match field {
    :id => :number(rng.below(2))
    :size => :number([-1, 2, 10][rng.below(3)])
    :user => :text(["", "an", "ann", "Zoë"][rng.below(4)])
    :is_new => :truth(rng.below(2) == 0)
  }
}

// `records` is how many records the steps before this one have taken.
fn random_term(edit rng: random.Rng, field: Field, records: Int) -> Term {
  match rng.below(if records == 0 { 2 } else { 3 }) {
    0 => :own(field)
    1 => :constant(random_datum(edit rng, field))
    else => :earlier(rng.below(records), field)
  }
}

pub fn random_test(edit rng: random.Rng, records: Int, depth: Int = 2) -> Test {
  field = Field.all[rng.below(Field.all.size)]
  match rng.below(if depth == 0 { 6 } else { 9 }) {
    0 | 1 if records > 0 => :comparison(:own(field), "==", :earlier(rng.below(records), field))
    2 if records > 0 => :comparison(:earlier(rng.below(records), field), "==", :own(field))
    3 => :has(random_term(edit rng, field, records))
    0..=5 => :comparison(
      random_term(edit rng, field, records),
      operators[rng.below(field.operators)],
      random_term(edit rng, field, records),
    )
    6 => :negation(random_test(edit rng, records, depth - 1))
    7 => :both(random_test(edit rng, records, depth - 1), random_test(edit rng, records, depth - 1))
    else =>
      :either(random_test(edit rng, records, depth - 1), random_test(edit rng, records, depth - 1))
  }
}

fn random_shape(edit rng: random.Rng, records: Int) -> Shape {
  tests = List.filled_by([0, 0, 1, 1, 1, 2][rng.below(6)], _ => random_test(edit rng, records))
  Shape { name: random_name(edit rng), tests }
}

pub fn random_pattern(edit rng: random.Rng) -> Pattern {
  window = random_below(edit rng, 15)
  var stages = List<Stage>()
  count = rng.below(4)
  for at in 0..count {
    records = 1 + stages.count(stage => stage.wanted is not none)
    forbidden = List.filled_by(rng.below(3), _ => random_shape(edit rng, records))
    var stage = Stage {
      forbidden,
      wanted: none,
      takes_every: false,
      window: random_below(edit rng, 7),
    }

    if stage.forbidden.is_empty() or rng.below(2) == 0 {
      stage.wanted = random_shape(edit rng, records)
      stage.takes_every = rng.below(3) == 0
    } else if window is none or at < count - 1 or (at > 0 and stages[at - 1].wanted is none) {
      stage.window = rng.below(7)  // Here the language requires one.
    }

    stages.push(stage)
  }

  Pattern { first: random_shape(edit rng, 0), stages, window }
}

pub fn random_limits(edit rng: random.Rng) -> Limits {
  since = random_below(edit rng, 6)
  Limits { since, until: random_below(edit rng, 8).map(length => (since else 0) + 1 + length) }
}

// Few values and times, so that joins, ties and duplicates are common.
pub fn random_log(edit rng: random.Rng) -> List<Event> {
  span = 1 + rng.below(25)
  List.filled_by(rng.below(25), _ => Event {
    name: random_name(edit rng),
    fields: Field.all.map(field => if field is :id or rng.below(4) > 0 {
      random_datum(edit rng, field)
    } else {
      none
    }),
    time: rng.below(span),
  })
}

// Delays each record by up to `limit`. Every order that's within that lateness can come of this.
pub fn delayed(edit rng: random.Rng, take log: List<Event>, limit: Int) -> List<Event> {
  rng.shuffle(edit log)
  var arrivals = log.map(event => (event.time + rng.below(limit + 1), event))
  arrivals.sort_by(pair => pair.0)
  arrivals.map(pair => pair.1)
}

test "the search agrees with the model, even when some records are too late" {
  var rng = random.new(1), confirmed = 0, undecided = 0, late = 0
  for _ in 0..2000 {
    patterns = [random_pattern(edit rng), random_pattern(edit rng)]
    lateness = rng.below(5)
    log = random_log(edit rng)
    arrivals = delayed(edit rng, log, rng.below(8))
    rows = expected(patterns, arrivals, lateness)
    expect actual(patterns, arrivals, lateness) == rows

    confirmed += rows.count(each => each.starts_with("match"))
    undecided += rows.count(each => each.starts_with("undecided"))
    late += arrivals.size - in_time(arrivals, lateness).size
  }

  expect confirmed > 500 and undecided > 500 and late > 500
}

// Gives most of a query's patterns the event a, so that an absence often forbids the event that
// opens it. Some get a test that spares the opening record.
fn crowd(edit rng: random.Rng, edit pattern: Pattern) {
  pattern.first.name = "a"
  var opening = 0
  for edit stage in pattern.stages {
    for edit shape in stage.forbidden {
      shape.name = "a"
      if rng.below(2) == 0 {
        shape.tests.push(:comparison(:own(:size), "<", :earlier(opening, :size)))
      }
    }

    if edit stage.wanted is some(shape) {
      if rng.below(3) > 0 { shape.name = "a" }
      opening += 1
    }
  }
}

// Most of its records are a's, a few times serve for all, and some are logged twice.
fn crowded_log(edit rng: random.Rng) -> List<Event> {
  var log = List<Event>()
  for event in random_log(edit rng).first_items(10) {
    name: Text = if rng.below(4) > 0 { "a" } else { event.name }
    log.grow_by([1, 1, 1, 2][rng.below(4)], Event { ..event, name, time: event.time % 3 * 2 })
  }

  log
}

test "the search agrees with the model when most records are level with others" {
  var rng = random.new(1), broken = 0
  for _ in 0..5000 {
    var pattern = random_pattern(edit rng)
    crowd(edit rng, edit pattern)
    lateness = rng.below(3)
    log = crowded_log(edit rng)
    arrivals = delayed(edit rng, log, lateness)
    expect actual([pattern], arrivals, lateness) == expected([pattern], arrivals, lateness)

    if not pattern.stages.is_empty() {
      broken += log.count(event => is_broken_by_tie(pattern, 0, log, [event]))
    }
  }

  expect broken > 500
}

test "reordering within the lateness never changes the matches" (seed: u32) {
  var rng = random.new(seed)
  patterns = List.filled_by(4, _ => random_pattern(edit rng))
  lateness = rng.below(8)
  log = random_log(edit rng)
  in_order = actual(patterns, log.sorted_by(event => event.time), lateness)
  expect in_order == expected(patterns, log.sorted_by(event => event.time), lateness)
  for _ in 0..3 {
    expect actual(patterns, delayed(edit rng, log, lateness), lateness) == in_order
  }
}
