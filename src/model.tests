// Compares the search with a slow model of README.md's rules, on random queries and logs. The model
// holds the whole log, and shares no code with the search.
import random
import ./checker
import ./samples { second }
import ./search { Search }

pub table Field | path: Str   | operators: Size {
  id            | "id"        | 6
  size          | "size"      | 6
  user          | "user.name" | 7
  is_new        | "is_new"    | 2
}

// A field takes the first few of these.
const operators: [Str] = ["==", "!=", "<", "<=", ">", ">=", "contains"]

pub type Value = number(Int) | text(Text) | truth(Bool)

// The formats that a log may be in. `prefix` goes before its name on the command line.
pub table Format | prefix: Str | time_rule: Str {
  unnamed        | ""          | "time has to be a timestamp such as 2027-01-06T09:00:00Z"
  pay            | "pay="      | "time has to be a count of milliseconds since 1970, in the years 1980 to 9999"
  depot          | "depot="    | "at.ts has to be a count of seconds since 1970, in the years 1980 to 9999"
}

const format_blocks = `log pay { time: time in ms } log depot { time: at.ts in s }`

// The model's times are in seconds since the start of 1980, which is the first that a count can be.
const first_second = 315_532_800

// A line with these members and this time.
pub fn Format.line(self, members: Str, time: Int) -> Text {
  match self {
    :unnamed => "\{{members},\"time\":\"{stamp(time)}\"}"
    :pay => "\{{members},\"time\":{first_second + time}000}"
    :depot => "\{\"at\":\{\"ts\":\"{first_second + time}0e-1\"},{members}}"
  }
}

// `fields` has an item for each Field.
pub data Record { event: Text, fields: List<Value?>, time: Int, format: Format = :unnamed }

// Each step binds all the fields of its record, so a variable is a field of an earlier record.
pub type Operand = own(Field) | earlier(position: Int, Field) | constant(Value)

pub type Condition =
  | comparison(Operand, operator: Text, Operand)
  | has(Operand)
  | negation(Condition)
  | both(Condition, Condition)
  | either(Condition, Condition)

pub data Pattern { event: Text, conditions: List<Condition> }
pub data Step { forbidden: List<Pattern>, wanted: Pattern?, takes_every: Bool, window: Int? }
pub data Query { first: Pattern, steps: List<Step>, window: Int? }

fn Operand.value(self, record: Record, taken: [Record]) -> Value? {
  match self {
    :own(field) => record.fields[Int(field)]
    :earlier(position, field) => taken[position].fields[Int(field)]
    :constant(value) => value
  }
}

fn is_less(a: Value, b: Value) -> Bool {
  (a is :number(m) and b is :number(n) and m < n) or (a is :text(s) and b is :text(t) and s < t)
}

pub fn Condition.passes(self, record: Record, taken: [Record]) -> Bool {
  match self {
    :comparison(left, operator, right) => left.value(record, taken) is some(a)
      and right.value(record, taken) is some(b)
      and match operator {
        "==" => a == b
        "!=" => a != b
        "<" => is_less(a, b)
        "<=" => not is_less(b, a)
        ">" => is_less(b, a)
        ">=" => not is_less(a, b)
        else => a is :text(whole) and b is :text(part) and whole.contains(part)
      }
    :has(operand) => operand.value(record, taken) is not none
    :negation(inner) => not inner.passes(record, taken)
    :both(left, right) => left.passes(record, taken) and right.passes(record, taken)
    :either(left, right) => left.passes(record, taken) or right.passes(record, taken)
  }
}

// For the order of ties, which ignores each side of an `and` that has a variable.
fn Condition.passes_alone(self, record: Record) -> Bool {
  if self is :both(left, right) {
    return left.passes_alone(record) and right.passes_alone(record)
  }

  @source().contains("$") or @passes(record, [])
}

fn Pattern.fits(self, record: Record, taken: [Record]) -> Bool {
  record.event == @event and @conditions.all(each => each.passes(record, taken))
}

pub fn Value.json(self) -> Text {
  match self {
    :number(number) => "{number}"
    :text(text) => "\"{text}\""
    :truth(truth) => "{truth}"
  }
}

pub fn stamp(seconds: Int) -> Text {
  "1980-01-01T00:{(seconds / 60).zero_pad(2)}:{(seconds % 60).zero_pad(2)}Z"
}

// The variables that a step binds to this record's fields, if it's at that position in a match.
pub fn Record.variables(self, position: Int) -> Text {
  Field.all
    .map(field => "${field.name}{position}={@fields[Int(field)]?.json() else "null"}")
    .join(" ")
}

pub fn Record.line(self) -> Text {
  [id, size, user, is_new] =
    @fields.map(value => value?.json() else "null") else panic("four fields")
  members = "\"id\":{id},\"size\":{size},\"user\":\{\"name\":{user}},\"is_new\":{is_new}"
  @format.line("\"type\":\"{@event}\",{members}", @time)
}

// How far a match has got. `next` is the position of the first record that it hasn't looked at.
data Progress { taken: List<Record>, next: Int, end: Int, absent_until: Int? = none }

fn completions(query: Query, steps: [Step], log: [Record], so_far: Progress) -> List<Progress> {
  step = steps.first() else return [so_far]
  if is_broken_by_tie(query, query.steps.size - steps.size, log, so_far.taken) { return [] }

  query_end = query.window.map(window => so_far.taken[0].time + window)
  step_end = step.window.map(window => so_far.end + window)

  wanted = step.wanted else {
    end = step_end else query_end else panic("an absence has an end")
    inside = log[so_far.next..].filter(record => record.time <= end)
    if inside.any(record => step.forbidden.any(pattern => pattern.fits(record, so_far.taken))) {
      return []
    }

    after = Progress { ..so_far, next: so_far.next + inside.size, end, absent_until: end }
    return completions(query, steps[1..], log, after)
  }

  var complete = List<Progress>()
  for at in so_far.next..log.size {
    record = log[at]
    if record.time > (step_end else record.time) or record.time > (query_end else record.time) {
      break
    }

    if wanted.fits(record, so_far.taken) {
      absent_until: Int? = if step.forbidden.is_empty() { so_far.absent_until } else { record.time }
      after = Progress {
        taken: so_far.taken + [record],
        next: at + 1,
        end: record.time,
        absent_until,
      }

      complete.append(completions(query, steps[1..], log, after))
      if not step.takes_every { break }
    }

    if step.forbidden.any(pattern => pattern.fits(record, so_far.taken)) { break }
  }

  complete
}

// Whether the absence at this step directly follows a step that took a record, and forbids one
// that only its text puts before that record.
fn is_broken_by_tie(query: Query, at: Int, log: [Record], taken: [Record]) -> Bool {
  if at > 0 and query.steps[at - 1].wanted is none { return false }

  opening = taken[taken.size - 1]
  forbidden =
    log.filter(record => query.steps[at].forbidden.any(pattern => pattern.fits(record, taken)))
  not forbidden.has(opening)
    and forbidden.any(
      record => record.time == opening.time
        and tie_rank(query, record) == tie_rank(query, opening)
        and record.line() < opening.line()
        and not taken.has(record)
    )
}

fn tie_rank(query: Query, record: Record) -> Int {
  var patterns: List<Pattern> = [query.first]
  for step in query.steps {
    patterns.extend(step.forbidden)
    if step.wanted is some(pattern) { patterns.push(pattern) }
  }

  patterns.find_where(
    pattern => pattern.event == record.event
      and pattern.conditions.all(each => each.passes_alone(record))
  ) else patterns.size
}

fn taken_order(query: Query, records: [Record]) -> List<Record> {
  records.sorted_by(record => (record.time, tie_rank(query, record), record.line()))
}

fn in_time(arrivals: [Record], lateness: Int) -> List<Record> {
  var kept = List<Record>()
  for at, record in arrivals {
    if arrivals[..at].all(earlier => earlier.time - record.time <= lateness) { kept.push(record) }
  }

  kept
}

pub data Found { query: Int, taken: List<Record>, end: Int, absent_until: Int? }

// All the matches among these records, in the order that they're printed.
pub fn matches_among(queries: [Query], records: [Record]) -> List<Found> {
  var matches = List<Found>()
  for number, query in queries {
    log = taken_order(query, records)
    for at, record in log {
      if not query.first.fits(record, []) { continue }
      start = Progress { taken: [record], next: at + 1, end: record.time }
      for done in completions(query, query.steps, log, start) {
        matches.push(Found {
          query: number,
          taken: done.taken,
          end: done.end,
          absent_until: done.absent_until,
        })
      }
    }
  }

  matches.sorted_by(
    found => (found.end, found.query, found.taken.map(record => (record.time, record.line())))
  )
}

// The values of --since and --until.
pub data Span { since: Int? = none, until: Int? = none }

pub fn Span.allows(self, first: Record) -> Bool {
  not (@since is some(since) and first.time < since)
    and not (@until is some(until) and first.time >= until)
}

// Each option has a space before it.
pub fn Span.options(self) -> Text {
  (@since.map(time => " --since {stamp(time)}") else "")
    + (@until.map(time => " --until {stamp(time)}") else "")
}

// Whether an attempt that began within the span has got through some steps by the horizon, and
// is still waiting at the next.
pub fn has_open_attempt(query: Query, records: [Record], span: Span, horizon: Int) -> Bool {
  log = taken_order(query, records.filter(record => record.time < horizon))
  for at, record in log {
    if not query.first.fits(record, []) or not span.allows(record) { continue }
    start = Progress { taken: [record], next: at + 1, end: record.time }
    for done in 0..query.steps.size {
      earlier = Query { ..query, steps: query.steps[..done] }
      for so_far in completions(earlier, earlier.steps, log, start) {
        if so_far.end < horizon and is_waiting(query, done, log, so_far, horizon) { return true }
      }
    }
  }

  false
}

fn is_waiting(query: Query, at: Int, log: [Record], so_far: Progress, horizon: Int) -> Bool {
  step = query.steps[at]
  if step.window is some(window) and so_far.end + window < horizon { return false }
  if query.window is some(window)
      and so_far.taken[0].time + window < horizon
      and (step.wanted is not none or step.window is none) {
    return false
  }

  var enders = copy step.forbidden
  if step.wanted is some(wanted) and not step.takes_every { enders.push(wanted) }
  not is_broken_by_tie(query, at, log, so_far.taken)
    and not log[so_far.next..].any(
      record => enders.any(pattern => pattern.fits(record, so_far.taken))
    )
}

fn expected(queries: [Query], arrivals: [Record], lateness: Int) -> List<Text> {
  newest = arrivals.map(record => record.time).max() else return []
  matches_among(queries, in_time(arrivals, lateness)).map(found => {
    is_undecided = found.absent_until is some(end) and newest <= end + lateness
    row(found.end, found.query, found.taken.map(record => record.line()), is_undecided)
  })
}

fn row(end: Int, query: Int, lines: [Text], is_undecided: Bool) -> Text {
  "{if is_undecided { "undecided" } else { "match" }} q{query} at {end}: {lines.join(" ")}"
}

fn actual(queries: [Query], arrivals: [Record], lateness: Int) -> List<Text> {
  compiled = checker.compile(query_file(queries))
  var running = Search.new(compiled.queries, i128(lateness) * second)
  var findings = List<search.Finding>()
  for record in arrivals {
    parsed = samples.record_of(compiled, record.line())
    _ = running.add(parsed)
    findings.append(running.settle())
  }

  findings.append(running.finish())
  findings.map(finding => {
    lines = finding.found.records.map(record => record.line)
    row(
      Int(finding.found.end / second) - first_second,
      finding.query,
      lines,
      finding.verdict is :undecided(_),
    )
  })
}

pub fn query_file(queries: [Query]) -> Text {
  var text = "{format_blocks}\n"
  for number, query in queries { text.add("query q{number} {query.source()}\n") }
  samples.file_for(text)
}

fn Query.source(self) -> Text {
  var text = @first.source(0), records = 1
  for step in @steps {
    text.add(" then")
    for at, pattern in step.forbidden {
      text.add(" {if at == 0 { "no" } else { "or" }} {pattern.source(none)}")
    }

    if step.wanted is some(pattern) {
      if not step.forbidden.is_empty() { text.add(" before") }
      if step.takes_every { text.add(" every") }
      text.add(" {pattern.source(records)}")
      records += 1
    }

    text.add(within_text(step.window))
  }

  "{within_text(@window)} \{ {text} }"
}

// `binds_at` is none in an absence, which binds nothing.
fn Pattern.source(self, binds_at: Int?) -> Text {
  var parts = @conditions.map(each => each.source())
  if binds_at is some(position) {
    parts.append(Field.all.map(field => "{field.path} as ${field.name}{position}"))
  }

  "{@event}({parts.join(", ")})"
}

// It has only the parentheses that are needed, so that the parser's precedence is tested too.
pub fn Condition.source(self) -> Text {
  match self {
    :comparison(left, operator, right) => "{left.source()} {operator} {right.source()}"
    :has(operand) => "has {operand.source()}"
    :negation(inner) => "not {inner.grouped_if(inner is :both(_, _) | :either(_, _))}"
    :both(left, right) =>
      "{left.grouped_if(left is :either(_, _))} and {right.grouped_if(right is :either(_, _))}"
    :either(left, right) => "{left.source()} or {right.source()}"
  }
}

fn Condition.grouped_if(self, is_grouped: Bool) -> Text {
  if is_grouped { "({@source()})" } else { @source() }
}

fn Operand.source(self) -> Text {
  match self {
    :own(field) => field.path
    :earlier(position, field) => "${field.name}{position}"
    :constant(value) => value.json()
  }
}

fn within_text(window: Int?) -> Text {
  if window is some(seconds) { " within {seconds}s" } else { "" }
}

fn random_event(edit rng: random.Rng) -> Text { ["a", "b", "c"][rng.below(3)] }

fn random_below(edit rng: random.Rng, limit: Int) -> Int? {
  if rng.below(3) == 0 { none } else { rng.below(limit) }
}

// 2 and 10 are in one order as numbers, and in the other as texts.
fn random_value(edit rng: random.Rng, field: Field) -> Value {
  match field {
    :id => :number(rng.below(2))
    :size => :number([-1, 2, 10][rng.below(3)])
    :user => :text(["", "an", "ann", "Zoë"][rng.below(4)])
    :is_new => :truth(rng.below(2) == 0)
  }
}

// `records` is how many records the steps before this one have taken.
fn random_operand(edit rng: random.Rng, field: Field, records: Int) -> Operand {
  match rng.below(if records == 0 { 2 } else { 3 }) {
    0 => :own(field)
    1 => :constant(random_value(edit rng, field))
    else => :earlier(rng.below(records), field)
  }
}

pub fn random_condition(edit rng: random.Rng, records: Int, depth: Int = 2) -> Condition {
  field = Field.all[rng.below(Field.all.size)]
  match rng.below(if depth == 0 { 6 } else { 9 }) {
    0 | 1 if records > 0 => :comparison(:own(field), "==", :earlier(rng.below(records), field))
    2 if records > 0 => :comparison(:earlier(rng.below(records), field), "==", :own(field))
    3 => :has(random_operand(edit rng, field, records))
    0..=5 => :comparison(
      random_operand(edit rng, field, records),
      operators[rng.below(field.operators)],
      random_operand(edit rng, field, records),
    )
    6 => :negation(random_condition(edit rng, records, depth - 1))
    7 => :both(
      random_condition(edit rng, records, depth - 1),
      random_condition(edit rng, records, depth - 1),
    )
    else => :either(
      random_condition(edit rng, records, depth - 1),
      random_condition(edit rng, records, depth - 1),
    )
  }
}

fn random_pattern(edit rng: random.Rng, records: Int) -> Pattern {
  conditions =
    List.filled_by([0, 0, 1, 1, 1, 2][rng.below(6)], _ => random_condition(edit rng, records))
  Pattern { event: random_event(edit rng), conditions }
}

pub fn random_query(edit rng: random.Rng) -> Query {
  window = random_below(edit rng, 15)
  var steps = List<Step>()
  count = rng.below(4)
  for at in 0..count {
    records = 1 + steps.count(step => step.wanted is not none)
    forbidden = List.filled_by(rng.below(3), _ => random_pattern(edit rng, records))
    var step = Step {
      forbidden,
      wanted: none,
      takes_every: false,
      window: random_below(edit rng, 7),
    }

    if step.forbidden.is_empty() or rng.below(2) == 0 {
      step.wanted = random_pattern(edit rng, records)
      step.takes_every = rng.below(3) == 0
    } else if window is none or at < count - 1 or (at > 0 and steps[at - 1].wanted is none) {
      step.window = rng.below(7)  // Here the language requires one.
    }

    steps.push(step)
  }

  Query { first: random_pattern(edit rng, 0), steps, window }
}

pub fn random_span(edit rng: random.Rng) -> Span {
  since = random_below(edit rng, 6)
  Span { since, until: random_below(edit rng, 8).map(length => (since else 0) + 1 + length) }
}

// Few values and times, so that joins, ties and duplicates are common.
pub fn random_log(edit rng: random.Rng) -> List<Record> {
  seconds = 1 + rng.below(25)
  List.filled_by(rng.below(25), _ => Record {
    event: random_event(edit rng),
    fields: Field.all.map(field => if field is :id or rng.below(4) > 0 {
      random_value(edit rng, field)
    } else {
      none
    }),
    time: rng.below(seconds),
  })
}

// Delays each record by up to `limit`. Every order that's within that lateness can come of this.
pub fn delayed(edit rng: random.Rng, take log: List<Record>, limit: Int) -> List<Record> {
  rng.shuffle(edit log)
  var arrivals = log.map(record => (record.time + rng.below(limit + 1), record))
  arrivals.sort_by(pair => pair.0)
  arrivals.map(pair => pair.1)
}

test "the search agrees with the model, even when some records are too late" {
  var rng = random.new(1), confirmed = 0, undecided = 0, late = 0
  for _ in 0..2000 {
    queries = [random_query(edit rng), random_query(edit rng)]
    lateness = rng.below(5)
    log = random_log(edit rng)
    arrivals = delayed(edit rng, log, rng.below(8))
    rows = expected(queries, arrivals, lateness)
    expect actual(queries, arrivals, lateness) == rows

    confirmed += rows.count(each => each.starts_with("match"))
    undecided += rows.count(each => each.starts_with("undecided"))
    late += arrivals.size - in_time(arrivals, lateness).size
  }

  expect confirmed > 500 and undecided > 500 and late > 500
}

// Gives most of a query's patterns the event a, so that an absence often forbids the event that
// opens it. Some get a condition that spares the opening record.
fn crowd(edit rng: random.Rng, edit query: Query) {
  query.first.event = "a"
  var opening = 0
  for edit step in query.steps {
    for edit pattern in step.forbidden {
      pattern.event = "a"
      if rng.below(2) == 0 {
        pattern.conditions.push(:comparison(:own(:size), "<", :earlier(opening, :size)))
      }
    }

    if edit step.wanted is some(pattern) {
      if rng.below(3) > 0 { pattern.event = "a" }
      opening += 1
    }
  }
}

// Most of its records are a's, a few times serve for all, and some are logged twice.
fn crowded_log(edit rng: random.Rng) -> List<Record> {
  var log = List<Record>()
  for record in random_log(edit rng).first_items(10) {
    event: Text = if rng.below(4) > 0 { "a" } else { record.event }
    log.grow_by([1, 1, 1, 2][rng.below(4)], Record { ..record, event, time: record.time % 3 * 2 })
  }

  log
}

test "the search agrees with the model when most records are level with others" {
  var rng = random.new(1), broken = 0
  for _ in 0..5000 {
    var query = random_query(edit rng)
    crowd(edit rng, edit query)
    lateness = rng.below(3)
    log = crowded_log(edit rng)
    arrivals = delayed(edit rng, log, lateness)
    expect actual([query], arrivals, lateness) == expected([query], arrivals, lateness)

    if not query.steps.is_empty() {
      broken += log.count(record => is_broken_by_tie(query, 0, log, [record]))
    }
  }

  expect broken > 500
}

test "reordering within the lateness never changes the matches" (seed: u32) {
  var rng = random.new(seed)
  queries = List.filled_by(4, _ => random_query(edit rng))
  lateness = rng.below(8)
  log = random_log(edit rng)
  in_order = actual(queries, log.sorted_by(record => record.time), lateness)
  expect in_order == expected(queries, log.sorted_by(record => record.time), lateness)
  for _ in 0..3 {
    expect actual(queries, delayed(edit rng, log, lateness), lateness) == in_order
  }
}
