// A query file that the checker has accepted. Each name is now a position in one of these lists.
import ./clock { Length, Span, Unit }
import ./syntax { Condition }
import ./values { Kind, Value }

pub data Plan { formats: List<LogFormat>, events: List<Event>, queries: List<Query> }

// The position of the format that the `log` block with no name describes. Every plan has it.
pub const unnamed_format = 0

// Where a record has its timestamp and its event's name, and the events that such a log can hold.
pub data LogFormat {
  name: Text?,
  time_path: List<Text>,
  time_unit: Unit? = none,  // With none, a timestamp is in RFC 3339.
  type_path: List<Text>,
  by_type: Map<Text, Size> = Map(),
  by_when: List<Size> = [],  // In the order that they're declared.
}

// An event with no format can be in any log, and one with no `when` picks its lines by their type.
pub data Event { name: Text, format: Size?, when: When?, fields: List<Field> }

// `mentioned` has the positions of the fields that are in the condition.
pub data When { condition: Condition<Operand>, mentioned: Set<Size> }

pub fn Event.can_be_in(self, format: Size) -> Bool { @format is none or @format == format }

pub fn Event.is_held_by(self, formats: [Size]) -> Bool { formats.any(format => @can_be_in(format)) }

// A field that converts is `text or number` or `number or text`, and `kind` is the first of the
// two.
pub data Field { path: List<Text>, kind: Kind, converts: Bool, is_optional: Bool }

// A match's first record has to be in the span, which comes from the command line.
pub data Query {
  name: Text,
  window: Length?,
  steps: List<Step>,
  variables: List<Variable>,
  span: Span = Span {},
}

pub fn Query.during(self, span: Span) -> Query { Query { ..self, span } }

// A variable stands for one field of one of a match's records.
pub data Variable { name: Text, kind: Kind, record: Size, field: Size }

// A step that wants no event is an absence by itself, which lasts until its window ends.
pub data Step { forbidden: List<Pattern>, wanted: Pattern?, takes_every: Bool, window: Length? }

pub data Pattern { event: Size, conditions: List<Condition<Operand>> }

pub type Operand = field(Size) | variable(Size) | literal(Value)

// Returns an event that a query mentions, and that no log of these formats can hold.
pub fn Plan.unheld_event(self, formats: [Size]) -> Size? {
  claim (result is none) == @is_covered_by(formats)

  for query in @queries {
    for step in query.steps {
      for pattern in step.forbidden {
        if not @events[pattern.event].is_held_by(formats) { return pattern.event }
      }

      if step.wanted is some(pattern) and not @events[pattern.event].is_held_by(formats) {
        return pattern.event
      }
    }
  }

  none
}

// Each event that a query wants or forbids can be in any log, or has one of these formats.
pub spec fn Plan.is_covered_by(self, formats: [Size]) -> Bool {
  every query in @queries {
    every step in query.steps {
      (every pattern in step.forbidden { @has_log_for(pattern, formats) })
        and (if step.wanted is some(pattern) { @has_log_for(pattern, formats) })
    }
  }
}

spec fn Plan.has_log_for(self, pattern: Pattern, formats: [Size]) -> Bool {
  event = @events.get(pattern.event) else return false
  if event.format is some(format) { formats.has(format) } else { formats.size > 0 }
}

// The name of the format that an event is from.
pub fn Plan.format_name(self, event: Event) -> Text {
  format = event.format else panic("the event has a format")
  @formats[format].name else panic("an event's format has a name")
}

pub fn path_text(path: [Text]) -> Text { path.join(".") }

// A query starts with an event, and each absence that stands by itself comes to an end. It can
// only borrow the query's window after an event, or that might end before the absence began.
pub spec fn Query.is_well_formed(self) -> Bool { is_well_formed(@steps, @window) }

pub spec fn is_well_formed(steps: [Step], query_window: Length?) -> Bool {
  steps.first() is some(first)
    and first.wanted is not none
    and first.forbidden.size == 0
    and every at in 1..steps.size {
      steps[at].wanted is not none
        or steps[at].window is not none
        or (query_window is not none and steps[at - 1].wanted is not none)
    }
}

// What the checker promises of a query: no comparison has mismatched types, and each variable that
// a step mentions is bound by a step before it.
pub spec fn Query.is_sound(self, events: [Event]) -> Bool {
  every at, step in @steps {
    step.is_sound(events, @variables, @steps[..at].count(earlier => earlier.wanted is not none))
  }
}

pub spec fn Step.is_sound(
  self,
  events: [Event],
  variables: [Variable],
  records_before: Int,
) -> Bool {
  (every pattern in @forbidden { pattern.is_sound(events, variables, records_before) })
    and (if @wanted is some(pattern) { pattern.is_sound(events, variables, records_before) })
}

pub spec fn Pattern.is_sound(
  self,
  events: [Event],
  variables: [Variable],
  records_before: Int,
) -> Bool {
  @event < events.size and every condition in @conditions {
    is_sound(condition, events[@event].fields, variables, records_before)
  }
}

pub spec fn is_sound(
  condition: Condition<Operand>,
  fields: [Field],
  variables: [Variable],
  records_before: Int,
) -> Bool {
  match condition {
    :comparison(left, operator, right) => kind_of(left, fields, variables, records_before)
        is some(kind)
      and kind_of(right, fields, variables, records_before) == kind
      and (if operator is :contains { kind is :text })
      and (if kind is :bool { operator is :equal | :not_equal })
    :has(operand) => kind_of(operand, fields, variables, records_before) is not none
    :negation(inner) => is_sound(inner, fields, variables, records_before)
    :all_of(parts) | :any_of(parts) =>
      parts.all(part => is_sound(part, fields, variables, records_before))
  }
}

// This is none for a field that isn't declared, or a variable that isn't bound yet.
spec fn kind_of(
  operand: Operand,
  fields: [Field],
  variables: [Variable],
  records_before: Int,
) -> Kind? {
  match operand {
    :field(at) => if at < fields.size { fields[at].kind } else { none }
    :variable(at) => if at < variables.size and variables[at].record < records_before {
      variables[at].kind
    } else {
      none
    }
    :literal(:text(_)) => :text
    :literal(:number(_)) => :number
    :literal(:bool(_)) => :bool
  }
}

// An event's `when` has matching types too, and no variable.
pub spec fn Event.is_sound(self) -> Bool {
  if @when is some(when) { is_sound(when.condition, @fields, [], 0) }
}

pub spec fn Query.has_sound_variables(self, events: [Event]) -> Bool {
  every variable in @variables { variable.is_sound(record_events(@steps), events) }
}

// A variable has the type of the field that it was bound to. `record_events` has the event of each
// of a match's records.
pub spec fn Variable.is_sound(self, record_events: [Int], events: [Event]) -> Bool {
  @record < record_events.size
    and events.get(record_events[@record]) is some(event)
    and event.fields.get(@field) is some(field)
    and field.kind == @kind
}

pub spec fn record_events(steps: [Step]) -> [Int] {
  steps.filter_map(step => if step.wanted is some(pattern) { Int(pattern.event) } else { none })
}
