// What a query means, as README.md describes it. This is the measure that the search is proved
// against, so it's slow and plain. All that it shares with the search is how two numbers compare.
part proofs/meaning, proofs/broken, proofs/span

import ./clock { Span }
import ./plan { Operand, Pattern, Query, Step, Variable }
import ./records { Record }
import ./syntax { Condition }
import ./values { Operator, Value }

// The records that a match has taken so far, and the variables that stand for their fields.
pub spec data Context { variables: [Variable] = [], records: [Frozen<Record>] = [] }

pub spec fn fits(pattern: Pattern, context: Context, record: Record) -> Bool {
  record.event == pattern.event
    and pattern.conditions.all(condition => satisfies(condition, context, record))
}

pub spec fn satisfies(condition: Condition<Operand>, context: Context, record: Record) -> Bool {
  match condition {
    :comparison(left, operator, right) => value_of(left, context, record) is some(a)
      and value_of(right, context, record) is some(b)
      and compares(a, operator, b)
    :has(operand) => value_of(operand, context, record) is not none
    :negation(inner) => not satisfies(inner, context, record)
    :all_of(parts) => parts.all(part => satisfies(part, context, record))
    :any_of(parts) => parts.any(part => satisfies(part, context, record))
  }
}

spec fn compares(left: Value, operator: Operator, right: Value) -> Bool {
  match operator {
    :equal => left == right
    :not_equal => left != right
    :less => order(left, right) is some(sign) and sign < 0
    :at_most => order(left, right) is some(sign) and sign <= 0
    :greater => order(left, right) is some(sign) and sign > 0
    :at_least => order(left, right) is some(sign) and sign >= 0
    :contains => left is :text(whole) and right is :text(part) and whole.contains(part)
  }
}

spec fn order(left: Value, right: Value) -> Int? {
  if left is :number(a) and right is :number(b) { return a.compare(b) }
  if left is :text(a) and right is :text(b) {
    return if a < b { -1 } else if b < a { 1 } else { 0 }
  }

  none
}

spec fn value_of(operand: Operand, context: Context, record: Record) -> Value? {
  match operand {
    :field(field) => field_of(record, field)
    :variable(variable) => context.value(variable)
    :literal(value) => value
  }
}

pub spec fn Context.value(self, variable: Int) -> Value? {
  place = @variables.get(variable) else return none
  record = @records.get(place.record) else return none
  field_of(record, place.field)
}

pub spec fn field_of(record: Record, field: Int) -> Value? {
  if 0 <= field < record.values.size { record.values[field] } else { none }
}

// Whether a record fits a pattern if the conditions that have variables are ignored.
pub spec fn could_fit(pattern: Pattern, record: Record) -> Bool {
  record.event == pattern.event
    and pattern.conditions.all(condition => could_satisfy(condition, record))
}

pub spec fn could_satisfy(condition: Condition<Operand>, record: Record) -> Bool {
  if condition is :all_of(parts) { return parts.all(part => could_satisfy(part, record)) }
  mentions_variable(condition) or satisfies(condition, Context {}, record)
}

pub spec fn mentions_variable(condition: Condition<Operand>) -> Bool {
  match condition {
    :comparison(left, _, right) => left is :variable(_) or right is :variable(_)
    :has(operand) => operand is :variable(_)
    :negation(inner) => mentions_variable(inner)
    :all_of(parts) | :any_of(parts) => parts.any(part => mentions_variable(part))
  }
}

// One of a query's patterns, and the part that it plays.
pub spec data Mention { step: Int, is_forbidden: Bool, pattern: Pattern }

// All of these steps' patterns, in the order that they're written.
pub spec fn mentions(steps: [Step]) -> [Mention] {
  last = steps.last() else return []
  mentions(steps[..steps.size - 1]) + mentions_in(last, steps.size - 1)
}

pub spec fn mentions_in(step: Step, position: Int) -> [Mention] {
  forbidden = step.forbidden.map(pattern => Mention { step: position, is_forbidden: true, pattern })
  wanted = step.wanted else return forbidden
  forbidden + [Mention { step: position, is_forbidden: false, pattern: wanted }]
}

// A match, or the first steps of one.
pub spec data Outline {
  records: [Frozen<Record>],  // One for each step that wants an event.
  end: Int,                   // When the last of its steps ended.
  absent_until: Int? = none,  // When the last of its absences ended, if it has any.
}

// A step's window starts where the step before it ended, and the query's at the first record. The
// query's window never cuts an absence short, since that would report less silence than was asked.
pub spec fn window_end(query: Query, position: Int, so_far: Outline) -> Int? {
  step = query.steps.get(position) else return none
  own_end: Int? = if step.window is some(window) { so_far.end + window } else { none }
  query_end: Int? = if query.window is some(window) and so_far.records.first() is some(first) {
    first.time + window
  } else {
    none
  }

  if step.wanted is not none and own_end is some(own) and query_end is some(whole) {
    return min(own, whole)
  }

  own_end else query_end
}

// The matches in a log whose records are in the order that they're taken in.
pub spec fn matches(query: Query, log: [Frozen<Record>]) -> [Outline] {
  candidates(query, log).filter(found => not is_broken(query, found.records, log))
}

// What would match, if an absence only had to hold of the records that are taken after it opens.
// Each record in the query's span that fits the first step begins its own attempt.
pub spec fn candidates(query: Query, log: [Frozen<Record>]) -> [Outline] {
  record = log.first() else return []
  begun = if begins(query, record) { outcomes(query, 1, start_at(record), log[1..]) } else { [] }
  begun + candidates(query, log[1..])
}

pub spec fn begins(query: Query, record: Record) -> Bool {
  query.steps.first() is some(step)
    and step.wanted is some(pattern)
    and fits(pattern, Context {}, record)
    and is_during(query.span, record.time)
}

pub spec fn is_during(span: Span, time: Int) -> Bool {
  (if span.since is some(since) { time >= since })
    and (if span.until is some(until) { time < until })
}

pub spec fn start_at(record: Frozen<Record>) -> Outline {
  Outline { records: [record], end: record.time }
}

// The candidates that come of an attempt that waits at this step, with these records still ahead.
pub spec fn outcomes(
  query: Query,
  position: Int,
  so_far: Outline,
  ahead: [Frozen<Record>],
) -> [Outline] {
  opaque

  decreases (max(query.steps.size - position, 0), ahead.size)

  step = query.steps.get(position) else return [so_far]
  deadline = window_end(query, position, so_far)
  if ahead.size == 0 or (deadline is some(end) and ahead[0].time > end) {
    // The window is over. That completes an absence, and fails a step that wants an event.
    if step.wanted is none and deadline is some(end) {
      return outcomes(query, position + 1, so_far.silent_until(end), ahead)
    }

    return []
  }

  record = ahead[0]
  context = Context { variables: query.variables, records: so_far.records }
  taken = if wants(step, context, record) {
    outcomes(query, position + 1, so_far.taking(record, step), ahead[1..])
  } else {
    []
  }

  is_ended =
    forbids(step, context, record) or (wants(step, context, record) and not step.takes_every)
  if is_ended { taken } else { taken + outcomes(query, position, so_far, ahead[1..]) }
}

pub spec fn wants(step: Step, context: Context, record: Record) -> Bool {
  step.wanted is some(pattern) and fits(pattern, context, record)
}

pub spec fn forbids(step: Step, context: Context, record: Record) -> Bool {
  step.forbidden.any(pattern => fits(pattern, context, record))
}

pub spec fn Outline.silent_until(self, end: Int) -> Outline {
  Outline { ..self, end, absent_until: end }
}

pub spec fn Outline.taking(self, record: Frozen<Record>, step: Step) -> Outline {
  Outline {
    records: @records + [record],
    end: record.time,
    absent_until: if step.forbidden.size > 0 { record.time } else { @absent_until },
  }
}

// Whether one of these records breaks an absence by a tie. `taken` has the records of a match, or
// of its first steps.
pub spec fn is_broken(query: Query, taken: [Frozen<Record>], records: [Frozen<Record>]) -> Bool {
  opaque
  any record in records {
    any position in 1..query.steps.size { breaks(query, position, taken, record) }
  }
}

// If the step before an absence took a record, one that only its text puts before that record is
// inside the absence. That's unless the absence forbids its opening record too, or the other
// repeats one of the match's own.
pub spec fn breaks(query: Query, position: Int, taken: [Frozen<Record>], record: Record) -> Bool {
  opaque
  step = query.steps.get(position) else return false
  earlier = query.steps.get(position - 1) else return false
  used = records_before(query, position)
  opening = taken.get(used - 1) else return false
  context = Context { variables: query.variables, records: taken[..used] }
  earlier.wanted is not none
    and is_level(query, record, opening)
    and record.line < opening.line
    and forbids(step, context, record)
    and not forbids(step, context, opening)
    and taken[..used].all(own => not repeats(record, own))
}

// The text alone isn't enough, since two formats can find different events or times in it.
pub spec fn repeats(a: Record, b: Record) -> Bool {
  a.line == b.line and a.event == b.event and a.time == b.time
}

// How many records the steps before this one take.
pub spec fn records_before(query: Query, position: Int) -> Int {
  if not (0 <= position <= query.steps.size) { return 0 }
  query.steps[..position].count(step => step.wanted is not none)
}

// Only their text orders them.
pub spec fn is_level(query: Query, a: Record, b: Record) -> Bool {
  a.time == b.time and rank(query, a) == rank(query, b)
}

// Records are taken by time. The order of arrival mustn't count, so a tie goes to the record that
// the query mentions first, and then to the lesser text.
pub spec fn is_taken_before(query: Query, a: Record, b: Record) -> Bool {
  if a.time != b.time { return a.time < b.time }
  (rank_a, rank_b) = (rank(query, a) else -1, rank(query, b) else -1)
  if rank_a != rank_b { rank_a < rank_b } else { a.line < b.line }
}

// This is none for a record that can play no part in a match.
pub spec fn rank(query: Query, record: Record) -> Int? {
  opaque
  mentions(query.steps).find_where(mention => could_fit(mention.pattern, record))
}

// `log` has each of the records that can play a part, in the order that they're taken in.
pub spec fn is_log_of(query: Query, log: [Frozen<Record>], records: [Frozen<Record>]) -> Bool {
  is_permutation(log, records.filter(record => rank(query, record) is not none))
    and log.sorted((a, b) => is_taken_before(query, a, b))
}

pub spec data Log { records: [Frozen<Record>] }

// `found` has each of the query's matches among these records once, and nothing else.
pub spec fn are_the_matches(found: [Outline], query: Query, records: [Frozen<Record>]) -> Bool {
  opaque
  any log: Log {
    is_log_of(query, log.records, records) and is_permutation(found, matches(query, log.records))
  }
}

// Two records of one event and time that were read from the same text are the same, whatever their
// formats, as `records.line_decides_record` shows.
pub spec fn are_told_by_lines(records: [Frozen<Record>]) -> Bool {
  every a in records {
    every b in records {
      if repeats(a, b) { a == b }
    }
  }
}

// However the records arrived, there's only one order that they can be taken in, even if they tie.
pub proof fn there_is_one_log(
  query: Query,
  a: [Frozen<Record>],
  b: [Frozen<Record>],
  records: [Frozen<Record>],
) {
  require is_log_of(query, a, records), is_log_of(query, b, records), are_told_by_lines(records)
  claim a == b

  prove every record in b { records.has(record) }

  // Only identical records are left tied, and such a list has just one sorted order.
  permutation_sorted(a, b, (left, right) => is_taken_before(query, left, right))
}

pub proof fn there_is_one_answer(
  query: Query,
  a: [Outline],
  b: [Outline],
  records: [Frozen<Record>],
) {
  require are_the_matches(a, query, records),
    are_the_matches(b, query, records),
    are_told_by_lines(records)
  claim is_permutation(a, b)

  prove every first: Log {
    every second: Log {
      if is_log_of(query, first.records, records) and is_log_of(query, second.records, records) {
        first.records == second.records
      }
    }
  } by {
    there_is_one_log(query, first.records, second.records, records)
  }
}
