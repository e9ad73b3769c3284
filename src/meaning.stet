// What a query means, as README.md describes it. This is the measure that the search is proved
// against, so it's slow and plain. All that it shares with the search is how two numbers compare.
import ./plan { Operand, Pattern, Query, Step, Variable }
import ./records { Record }
import ./syntax { Condition }
import ./values { Operator, Value }

// The records that a match has taken so far, and the variables that stand for their fields.
pub spec data Context { variables: [Variable] = [], records: [Frozen<Record>] = [] }

pub spec fn fits(pattern: Pattern, context: Context, record: Record) -> Bool {
  record.event == pattern.event
    and pattern.conditions.all(condition => satisfies(condition, context, record))
}

pub spec fn satisfies(condition: Condition<Operand>, context: Context, record: Record) -> Bool {
  match condition {
    :comparison(left, operator, right) => value_of(left, context, record) is some(a)
      and value_of(right, context, record) is some(b)
      and compares(a, operator, b)
    :has(operand) => value_of(operand, context, record) is not none
    :negation(inner) => not satisfies(inner, context, record)
    :all_of(parts) => parts.all(part => satisfies(part, context, record))
    :any_of(parts) => parts.any(part => satisfies(part, context, record))
  }
}

spec fn compares(left: Value, operator: Operator, right: Value) -> Bool {
  match operator {
    :equal => left == right
    :not_equal => left != right
    :less => order(left, right) is some(sign) and sign < 0
    :at_most => order(left, right) is some(sign) and sign <= 0
    :greater => order(left, right) is some(sign) and sign > 0
    :at_least => order(left, right) is some(sign) and sign >= 0
    :contains => left is :text(whole) and right is :text(part) and whole.contains(part)
  }
}

spec fn order(left: Value, right: Value) -> Int? {
  if left is :number(a) and right is :number(b) { return a.compare(b) }
  if left is :text(a) and right is :text(b) {
    return if a < b { -1 } else if b < a { 1 } else { 0 }
  }

  none
}

spec fn value_of(operand: Operand, context: Context, record: Record) -> Value? {
  match operand {
    :field(field) => field_of(record, field)
    :variable(variable) => context.value(variable)
    :literal(value) => value
  }
}

pub spec fn Context.value(self, variable: Int) -> Value? {
  place = @variables.get(variable) else return none
  record = @records.get(place.record) else return none
  field_of(record, place.field)
}

pub spec fn field_of(record: Record, field: Int) -> Value? {
  if 0 <= field < record.values.size { record.values[field] } else { none }
}

// Whether a record fits a pattern if the conditions that have variables are ignored.
pub spec fn could_fit(pattern: Pattern, record: Record) -> Bool {
  record.event == pattern.event
    and pattern.conditions.all(condition => could_satisfy(condition, record))
}

pub spec fn could_satisfy(condition: Condition<Operand>, record: Record) -> Bool {
  if condition is :all_of(parts) { return parts.all(part => could_satisfy(part, record)) }
  mentions_variable(condition) or satisfies(condition, Context {}, record)
}

pub spec fn mentions_variable(condition: Condition<Operand>) -> Bool {
  match condition {
    :comparison(left, _, right) => left is :variable(_) or right is :variable(_)
    :has(operand) => operand is :variable(_)
    :negation(inner) => mentions_variable(inner)
    :all_of(parts) | :any_of(parts) => parts.any(part => mentions_variable(part))
  }
}

pub proof fn context_is_ignored(condition: Condition<Operand>, context: Context, record: Record) {
  require not mentions_variable(condition)
  claim satisfies(condition, context, record) == satisfies(condition, Context {}, record)
}

// One of a query's patterns, and the part that it plays.
pub spec data Mention { step: Int, is_forbidden: Bool, pattern: Pattern }

// All of these steps' patterns, in the order that they're written.
pub spec fn mentions(steps: [Step]) -> [Mention] {
  last = steps.last() else return []
  mentions(steps[..steps.size - 1]) + mentions_in(last, steps.size - 1)
}

pub spec fn mentions_in(step: Step, position: Int) -> [Mention] {
  forbidden = step.forbidden.map(pattern => Mention { step: position, is_forbidden: true, pattern })
  wanted = step.wanted else return forbidden
  forbidden + [Mention { step: position, is_forbidden: false, pattern: wanted }]
}

// A match, or the first steps of one.
pub spec data Outline {
  records: [Frozen<Record>],  // One for each step that wants an event.
  end: Int,                   // When the last of its steps ended.
  absent_until: Int? = none,  // When the last of its absences ended, if it has any.
}

// A step's window starts where the step before it ended, and the query's at the first record. The
// query's window never cuts an absence short, since that would report less silence than was asked.
pub spec fn window_end(query: Query, position: Int, so_far: Outline) -> Int? {
  step = query.steps.get(position) else return none
  own_end: Int? = if step.window is some(window) { so_far.end + window } else { none }
  query_end: Int? = if query.window is some(window) and so_far.records.first() is some(first) {
    first.time + window
  } else {
    none
  }

  if step.wanted is not none and own_end is some(own) and query_end is some(whole) {
    return min(own, whole)
  }

  own_end else query_end
}
