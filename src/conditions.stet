// Tests a record against a pattern's conditions.
import ./plan { Operand, Pattern, Variable }
import ./records { Record }
import ./syntax { Condition }
import ./values { Value }

// The values of a query's variables, which are fields of the records that a match has so far.
pub data Bound { variables: [Variable] = [], records: [Frozen<Record>] = [] }

// Returns none if the variable was bound to an optional field that's missing.
pub fn Bound.value(self, variable: Size) -> read Value? {
  place = @variables[variable]
  @records[place.record].values[place.field]
}

fn Bound.operand(self, operand: Operand, record: Record) -> read Value? {
  match operand {
    :field(field) => record.values[field]
    :variable(variable) => @value(variable)
    :literal(value) => value
  }
}

// A comparison with a missing value is false, so two records never join on what they both lack.
pub fn Bound.holds(self, condition: Condition<Operand>, record: Record) -> Bool {
  match condition {
    :comparison(left, operator, right) => @operand(left, record) is some(a)
      and @operand(right, record) is some(b)
      and values.compare(a, operator, b)
    :has(operand) => @operand(operand, record) is not none
    :negation(inner) => not @holds(inner, record)
    :all_of(parts) => parts.all(part => @holds(part, record))
    :any_of(parts) => parts.any(part => @holds(part, record))
  }
}

// A condition of the form `field == $variable`.
data Join { field: Size, variable: Size }

// A pattern, with its conditions sorted by how cheaply they can be tested. A record fits a match
// if it fits alone, has the same key, and passes the rest.
pub type Filter {
  event: Size,
  alone: List<Condition<Operand>> = [],
  joins: List<Join> = [],
  rest: List<Condition<Operand>> = [],
}

pub fn Filter.new(pattern: Pattern) -> Filter {
  var filter = Filter { event: pattern.event }
  for condition in pattern.conditions { filter.add(condition) }
  filter
}

fn Filter.add(edit self, condition: Condition<Operand>) {
  match condition {
    :all_of(parts) => for part in parts { @add(part) }
    :comparison(:field(field), :equal, :variable(variable))
      | :comparison(:variable(variable), :equal, :field(field)) =>
        @joins.push(Join { field, variable })
    else => if has_variable(condition) { @rest.push(condition) } else { @alone.push(condition) }
  }
}

fn has_variable(condition: Condition<Operand>) -> Bool {
  match condition {
    :comparison(left, _, right) => left is :variable(_) or right is :variable(_)
    :has(operand) => operand is :variable(_)
    :negation(inner) => has_variable(inner)
    :all_of(parts) | :any_of(parts) => parts.any(part => has_variable(part))
  }
}

pub fn Filter.fits_alone(self, record: Record) -> Bool {
  record.event == @event and @alone.all(condition => Bound {}.holds(condition, record))
}

// The values that a record offers to the joins, or none if it lacks one.
pub fn Filter.offered_key(self, record: Record) -> List<Value>? {
  var key = List<Value>()
  for join in @joins { key.push(try record.values[join.field]) }
  key
}

// The values that a match needs from the joins, or none if it lacks one.
pub fn Filter.needed_key(self, bound: Bound) -> List<Value>? {
  var key = List<Value>()
  for join in @joins { key.push(try bound.value(join.variable)) }
  key
}

pub fn Filter.passes_rest(self, bound: Bound, record: Record) -> Bool {
  @rest.all(condition => bound.holds(condition, record))
}
