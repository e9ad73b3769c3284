// Turns a query file into a Plan, or refuses it.
import ./meaning
import ./parser
import ./plan { Event, Plan, Variable }
import ./syntax { Condition }
import ./tokens { Refusal }
import ./typing { Scope }

pub fn compile(source: Str) -> Plan fails Refusal {
  claim if succeeds {
    every query in result.queries { query.is_sound(result.events) }
  }

  claim if succeeds {
    every query in result.queries { query.has_sound_variables(result.events) }
  }

  claim if succeeds {
    every query in result.queries { meaning.can_start(query) }
  }

  claim if succeeds {
    every event in result.events { event.is_sound() }
  }

  file = parser.parse(source)
  refuse_repeats("the format", file.formats.map(format => format.name))
  refuse_repeats("the event", file.events.map(event => event.name))
  refuse_repeats("the query", file.queries.map(query => query.name))

  var formats = [check_format(none, file.settings)]
    + file.formats.map(format => check_format(format.name.text, format.settings))
  events = file.events.map(event => check_event(event, formats))
  for position, edit format in formats { index_events(edit format, position, events) }
  if file.queries.is_empty() {
    fail Refusal { offset: 0, message: "this file has no query" }
  }

  Plan { formats, events, queries: file.queries.map(query => check_query(query, events)) }
}

fn refuse_repeats(description: Str, names: [syntax.Name]) {
  var seen = Set<Text>()
  for name in names {
    if not seen.add(name.text) {
      fail Refusal { offset: name.offset, message: "{description} {name.text} is declared twice" }
    }
  }
}

fn check_format(name: Text?, settings: [syntax.LogSetting]) -> plan.LogFormat {
  refuse_repeats("the setting", settings.map(setting => setting.name))

  var format = plan.LogFormat { name, time_path: ["time"], type_path: ["type"] }
  for setting in settings {
    match setting.name.text {
      "time" => {
        format.time_path = setting.path.names
        format.time_unit = setting.unit
      }
      "type" => format.type_path = setting.path.names
      else => fail Refusal { offset: setting.name.offset, message: "expected time or type" }
    }
  }

  format
}

fn index_events(edit format: plan.LogFormat, position: Size, events: [Event]) {
  for at, event in events {
    if not event.can_be_in(position) { continue }
    if event.when is none { format.by_type[event.name] = at } else { format.by_when.push(at) }
  }
}

fn check_event(event: syntax.Event, formats: [plan.LogFormat]) -> Event {
  claim if succeeds { result.is_sound() }

  format = event.format.map(name => find_format(formats, name))
  var fields = List<plan.Field>()
  for field in event.fields {
    path = field.path.names
    if fields.any(earlier => earlier.path == path) {
      message = "the field {plan.path_text(path)} is declared twice"
      fail Refusal { offset: field.path.offset, message }
    }

    fields.push(plan.Field {
      path,
      kind: field.kind,
      converts: field.converts,
      is_optional: field.is_optional,
    })
  }

  when = event.when.map(condition => check_when(condition, event.name.text, fields))
  Event { name: event.name.text, format, when, fields }
}

fn check_when(
  written: Condition<syntax.Operand>,
  event_name: Str,
  fields: [plan.Field],
) -> plan.When {
  scope = Scope { fields, event_name, variables: [], records_before: 0, is_when: true }
  condition = scope.check(written)
  var mentioned = Set<Size>()
  add_fields(edit mentioned, condition)
  plan.When { condition, mentioned }
}

fn add_fields(edit fields: Set<Size>, condition: Condition<plan.Operand>) {
  match condition {
    :comparison(left, _, right) => {
      if left is :field(field) { fields.add(field) }
      if right is :field(field) { fields.add(field) }
    }
    :has(operand) => if operand is :field(field) { fields.add(field) }
    :negation(inner) => add_fields(edit fields, inner)
    :all_of(parts) | :any_of(parts) => for part in parts { add_fields(edit fields, part) }
  }
}

fn find_format(formats: [plan.LogFormat], name: syntax.Name) -> Size {
  formats.find_where(format => format.name == name.text)
    else fail Refusal { offset: name.offset, message: "the format {name.text} isn't declared" }
}

fn check_query(query: syntax.Query, events: [Event]) -> plan.Query {
  claim if succeeds { result.is_sound(events) }
  claim if succeeds { result.has_sound_variables(events) }
  claim if succeeds and query.has_no_gaps() { meaning.can_start(result) }

  patterns = query.steps.filter_map(step => step.wanted)
  spec record_events = named_events(query.steps, events)
  var variables = List<Variable>()
  for record, pattern in patterns {
    invariant every variable in variables { variable.is_sound(record_events, events) }

    bind(edit variables, pattern.bindings, events[find_event(events, pattern.event)], record)
  }

  var steps = List<plan.Step>()
  for position, step in query.steps {
    invariant plan.record_events(steps) == named_events(query.steps[..position], events)
    invariant steps.size == position
    invariant if position > 0 {
      (steps[position - 1].wanted is none) == (query.steps[position - 1].wanted is none)
    }

    invariant if query.has_no_gaps() and position > 0 { plan.is_well_formed(steps, query.window) }

    if misplaced_step(query, position) is some(message) {
      fail Refusal { offset: step.offset, message }
    }

    records_before = steps.count(earlier => earlier.wanted is not none)
    checked = check_step(step, events, variables, records_before)
    prove plan.record_events([checked]) == named_events([step], events)
    prove plan.record_events(steps + [checked])
      == plan.record_events(steps) + plan.record_events([checked])
    prove query.steps[..position + 1] == query.steps[..position] + [step]
    prove named_events(query.steps[..position] + [step], events)
      == named_events(query.steps[..position], events) + named_events([step], events)
    steps.push(checked)
  }

  accepted = plan.Query { name: query.name.text, window: query.window, steps, variables }
  proof if query.has_no_gaps() { meaning.accepted_can_start(accepted, events) }
  accepted
}

// The position of the event that each of these steps wants, for those that want one.
spec fn named_events(steps: [syntax.Step], events: [Event]) -> [Int] {
  steps.filter_map(step => step.wanted).map(pattern => position_of(events, pattern))
}

spec fn position_of(events: [Event], pattern: syntax.Pattern) -> Int {
  events.find_where(event => event.name == pattern.event.text) else -1
}

// Says why a step has no meaning where it stands, or returns none if it has one.
fn misplaced_step(query: syntax.Query, position: Size) -> Text? {
  step = query.steps[position]
  if position == 0 {
    if not step.forbidden.is_empty() { return "a query has to start with an event, not an absence" }
    if step.takes_every {
      return "the first step always takes every record, so leave out `every`"
    }

    if step.window is not none { return "to limit a whole query, put `within` after its name" }
  } else if step.wanted is none and step.window is none {
    ends_with_query = query.window is not none
      and position == query.steps.size - 1
      and query.steps[position - 1].wanted is not none
    if not ends_with_query { return "this absence needs an end: add `within` or `before`" }
  }

  none
}

fn check_step(
  step: syntax.Step,
  events: [Event],
  variables: [Variable],
  records_before: Int,
) -> plan.Step {
  claim if succeeds {
    if step.wanted is some(written) {
      result.wanted is some(pattern) and pattern.event == position_of(events, written)
    } else {
      result.wanted is none
    }
  }

  claim if succeeds {
    result.window == step.window
      and result.takes_every == step.takes_every
      and result.forbidden.size == step.forbidden.size
  }

  claim if succeeds { result.is_sound(events, variables, records_before) }

  for pattern in step.forbidden {
    if pattern.bindings.first() is some(binding) {
      message = "an absent event has no value to give ${binding.variable.text}"
      fail Refusal { offset: binding.variable.offset, message }
    }
  }

  plan.Step {
    forbidden: step.forbidden.map(
      pattern => check_pattern(pattern, events, variables, records_before)
    ),
    wanted: step.wanted.map(pattern => check_pattern(pattern, events, variables, records_before)),
    takes_every: step.takes_every,
    window: step.window,
  }
}

fn check_pattern(
  pattern: syntax.Pattern,
  events: [Event],
  variables: [Variable],
  records_before: Int,
) -> plan.Pattern {
  claim if succeeds { result.is_sound(events, variables, records_before) }

  event = find_event(events, pattern.event)
  scope = Scope {
    fields: events[event].fields,
    event_name: pattern.event.text,
    variables,
    records_before,
  }

  plan.Pattern { event, conditions: pattern.conditions.map(condition => scope.check(condition)) }
}

fn find_event(events: [Event], name: syntax.Name) -> Size {
  events.find_where(event => event.name == name.text)
    else fail Refusal { offset: name.offset, message: "the event {name.text} isn't declared" }
}

fn bind(edit variables: List<Variable>, bindings: [syntax.Binding], event: Event, record: Size) {
  claim every variable in variables {
    (old variables).has(variable)
      or (variable.record == record
        and event.fields.get(variable.field) is some(field)
        and field.kind == variable.kind)
  }

  for binding in bindings {
    name = binding.variable.text
    if variables.any(variable => variable.name == name) {
      message = "${name} is already bound; to match its value, write == in place of `as`"
      fail Refusal { offset: binding.variable.offset, message }
    }

    field = typing.find_field(event.name, event.fields, binding.path)
    variables.push(Variable { name, kind: event.fields[field].kind, record, field })
  }
}
