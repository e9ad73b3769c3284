// A query file as it's written. Its names aren't looked up and its types aren't checked yet.
import ./clock { Length, Unit }
import ./values { Kind, Operator, Value }

pub data File {
  settings: List<LogSetting> = [],  // Those of the `log` blocks that have no name.
  formats: List<Format> = [],
  events: List<Event> = [],
  queries: List<Query> = [],
}

pub data Name { offset: Size, text: Text }

// A member of a record, such as `user.id`, with one name for each level of nesting.
pub data FieldPath { offset: Size, names: List<Text> }

// A `log` block with a name.
pub data Format { name: Name, settings: List<LogSetting> }

// An entry of a `log` block, such as `time: ts in ms`.
pub data LogSetting { name: Name, path: FieldPath, unit: Unit? }

pub data Event {
  name: Name,
  format: Name? = none,
  when: Condition<Operand>? = none,
  fields: List<Field> = [],
}

pub data Field { path: FieldPath, kind: Kind, converts: Bool, is_optional: Bool }

pub data Query { name: Name, window: Length?, steps: List<Step> }

pub spec fn Query.has_no_gaps(self) -> Bool {
  @steps.size > 0 and every step in @steps { step.wanted is not none or step.forbidden.size > 0 }
}

// A step that wants no event is an absence by itself, as in `no shipped within 1h`.
pub data Step {
  offset: Size,
  forbidden: List<Pattern> = [],
  wanted: Pattern? = none,
  takes_every: Bool = false,
  window: Length? = none,
}

pub data Pattern {
  event: Name,
  conditions: List<Condition<Operand>> = [],
  bindings: List<Binding> = [],
}

pub data Binding { path: FieldPath, variable: Name }

pub type Condition<T> =
  | comparison(T, Operator, T)
  | has(T)
  | negation(Condition<T>)
  | all_of(List<Condition<T>>)
  | any_of(List<Condition<T>>)

pub type Operand = field(FieldPath) | variable(Name) | literal(offset: Size, Value)

pub fn Operand.offset(self) -> Size {
  match self {
    :field(path) => path.offset
    :variable(name) => name.offset
    :literal(offset, _) => offset
  }
}
