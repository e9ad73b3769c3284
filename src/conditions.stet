// Tests a record against a pattern's conditions.
import ./meaning { Context, could_satisfy, satisfies }
import ./plan { Operand, Pattern, Variable }
import ./records { Record }
import ./syntax { Condition }
import ./values { Value }

// The values of a query's variables, which are fields of the records that a match has so far.
pub data Bound { variables: [Variable] = [], records: [Frozen<Record>] = [] }

pub spec fn Bound.context(self) -> Context { Context { variables: @variables, records: @records } }

// Returns none if the variable was bound to an optional field that's missing.
pub fn Bound.value(self, variable: Size) -> read Value? {
  place = @variables[variable]
  @records[place.record].values[place.field]
}

fn Bound.operand(self, operand: Operand, fields: [Value?]) -> read Value? {
  match operand {
    :field(field) => fields[field]
    :variable(variable) => @value(variable)
    :literal(value) => value
  }
}

// A comparison with a missing value is false, so two records never join on what they both lack.
// `fields` has a value for each of the event's fields.
pub fn Bound.holds(self, condition: Condition<Operand>, fields: [Value?]) -> Bool {
  claim every record: Record {
    if record.values == fields { result == satisfies(condition, @context(), record) }
  }

  match condition {
    :comparison(left, operator, right) => @operand(left, fields) is some(a)
      and @operand(right, fields) is some(b)
      and values.compare(a, operator, b)
    :has(operand) => @operand(operand, fields) is not none
    :negation(inner) => not @holds(inner, fields)
    :all_of(parts) => parts.all(part => @holds(part, fields))
    :any_of(parts) => parts.any(part => @holds(part, fields))
  }
}

pub fn Bound.fits(self, pattern: Pattern, record: Record) -> Bool {
  claim result == meaning.fits(pattern, @context(), record)

  record.event == pattern.event
    and pattern.conditions.all(condition => @holds(condition, record.values))
}

// A condition of the form `field == $variable`.
data Join { field: Size, variable: Size }

// A pattern, with its conditions sorted by how cheaply they can be tested. A record fits a match
// if it fits alone, has the same key, and passes the rest.
pub type Filter {
  event: Size,
  alone: List<Condition<Operand>> = [],
  joins: List<Join> = [],
  rest: List<Condition<Operand>> = [],
}

// Any record, after any earlier ones.
pub spec data Trial { context: Context, record: Record }

// The filter's three tests come to the same as the pattern's conditions.
pub spec fn Filter.stands_for(self, pattern: Pattern) -> Bool {
  opaque
  (every trial: Trial {
    @accepts(trial.context, trial.record) == meaning.fits(pattern, trial.context, trial.record)
  }) and every record: Record { @accepts_alone(record) == meaning.could_fit(pattern, record) }
}

pub spec fn Filter.accepts(self, context: Context, record: Record) -> Bool {
  @accepts_alone(record) and @joins_with(context, record) and @accepts_rest(context, record)
}

pub spec fn Filter.accepts_alone(self, record: Record) -> Bool {
  record.event == @event and @alone.all(condition => satisfies(condition, Context {}, record))
}

pub spec fn Filter.joins_with(self, context: Context, record: Record) -> Bool {
  every join in @joins {
    context.value(join.variable) is some(value) and meaning.field_of(record, join.field) == value
  }
}

pub spec fn Filter.accepts_rest(self, context: Context, record: Record) -> Bool {
  @rest.all(condition => satisfies(condition, context, record))
}

pub fn Filter.new(pattern: Pattern) -> Filter {
  claim result.stands_for(pattern)

  var filter = Filter { event: pattern.event }
  filter.add_all(pattern.conditions)
  filter
}

fn Filter.add_all(edit self, conditions: [Condition<Operand>]) {
  claim every trial: Trial {
    @accepts(trial.context, trial.record)
      == ((old self).accepts(trial.context, trial.record)
        and conditions.all(condition => satisfies(condition, trial.context, trial.record)))
  }

  claim every record: Record {
    @accepts_alone(record)
      == ((old self).accepts_alone(record)
        and conditions.all(condition => could_satisfy(condition, record)))
  }

  for condition in conditions { @add(condition) }
}

fn Filter.add(edit self, condition: Condition<Operand>) {
  claim every trial: Trial {
    @accepts(trial.context, trial.record)
      == ((old self).accepts(trial.context, trial.record)
        and satisfies(condition, trial.context, trial.record))
  }

  claim every record: Record {
    @accepts_alone(record)
      == ((old self).accepts_alone(record) and could_satisfy(condition, record))
  }

  prove every trial: Trial {
    if not meaning.mentions_variable(condition) {
      satisfies(condition, trial.context, trial.record)
        == satisfies(condition, Context {}, trial.record)
    }
  } by {
    meaning.context_is_ignored(condition, trial.context, trial.record)
  }

  match condition {
    :all_of(parts) => @add_all(parts)
    :comparison(:field(field), :equal, :variable(variable))
      | :comparison(:variable(variable), :equal, :field(field)) =>
        @joins.push(Join { field, variable })
    else => if has_variable(condition) { @rest.push(condition) } else { @alone.push(condition) }
  }
}

fn has_variable(condition: Condition<Operand>) -> Bool {
  claim result == meaning.mentions_variable(condition)

  match condition {
    :comparison(left, _, right) => left is :variable(_) or right is :variable(_)
    :has(operand) => operand is :variable(_)
    :negation(inner) => has_variable(inner)
    :all_of(parts) | :any_of(parts) => parts.any(part => has_variable(part))
  }
}

pub fn Filter.fits_alone(self, record: Record) -> Bool {
  claim result == @accepts_alone(record)

  record.event == @event and @alone.all(condition => Bound {}.holds(condition, record.values))
}

pub spec fn Filter.needs(self, context: Context, key: [Value]) -> Bool {
  key.size == @joins.size and every at, join in @joins { context.value(join.variable) == key[at] }
}

pub spec fn Filter.is_offered(self, record: Record, key: [Value]) -> Bool {
  key.size == @joins.size
    and every at, join in @joins { meaning.field_of(record, join.field) == key[at] }
}

// The values that a record offers to the joins, or none if it lacks one.
pub fn Filter.offered_key(self, record: Record) -> List<Value>? {
  claim every key: List<Value> { @is_offered(record, key) == (result == key) }
  claim every context: Context {
    @joins_with(context, record) == (result is some(key) and @needs(context, key))
  }

  var key = List<Value>()
  for join in @joins { key.push(try record.values[join.field]) }

  key
}

// The values that a match needs from the joins, or none if it lacks one.
pub fn Filter.needed_key(self, bound: Bound) -> List<Value>? {
  claim every key: List<Value> { @needs(bound.context(), key) == (result == key) }
  claim every record: Record {
    @joins_with(bound.context(), record) == (result is some(key) and @is_offered(record, key))
  }

  var key = List<Value>()
  for join in @joins { key.push(try bound.value(join.variable)) }

  key
}

pub fn Filter.passes_rest(self, bound: Bound, record: Record) -> Bool {
  claim result == @accepts_rest(bound.context(), record)

  @rest.all(condition => bound.holds(condition, record.values))
}
