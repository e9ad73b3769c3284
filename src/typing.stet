// Looks up the names in a condition, and checks its types.
import ./plan { Operand, Variable }
import ./syntax { Condition }
import ./tokens { Refusal }
import ./values { Kind }

// What a condition may mention: its own event's fields, and those of the query's variables that
// come from the records before it. An event's `when` has none before it.
pub data Scope {
  fields: [plan.Field],
  event_name: Str,
  variables: [Variable],
  records_before: Int,
  is_when: Bool = false,
}

pub fn Scope.check(self, condition: Condition<syntax.Operand>) -> Condition<Operand> fails Refusal {
  claim if succeeds { plan.is_sound(result, @fields, @variables, @records_before) }

  match condition {
    :comparison(left, operator, right) => @check_comparison(left, operator, right)
    :has(operand) => :has(@resolve(operand).0)
    :negation(inner) => :negation(@check(inner))
    :all_of(parts) => :all_of(parts.map(part => @check(part)))
    :any_of(parts) => :any_of(parts.map(part => @check(part)))
  }
}

fn Scope.check_comparison(
  self,
  left: syntax.Operand,
  operator: values.Operator,
  right: syntax.Operand,
) -> Condition<Operand> {
  (left_operand, left_kind) = @resolve(left)
  (right_operand, right_kind) = @resolve(right)
  if left_kind != right_kind {
    fail Refusal {
      offset: right.offset(),
      message: "mismatched types: {describe(left, left_kind)}, but {describe(right, right_kind)}",
    }
  }

  if not values.applies_to(operator, left_kind) {
    fail Refusal {
      offset: left.offset(),
      message: "mismatched types: {describe(left, left_kind)}, which {operator.symbol} can't compare",
    }
  }

  :comparison(left_operand, operator, right_operand)
}

fn Scope.resolve(self, operand: syntax.Operand) -> (Operand, Kind) {
  match operand {
    :field(path) => {
      field = find_field(@event_name, @fields, path)
      (:field(field), @fields[field].kind)
    }
    :variable(name) if @is_when => fail Refusal {
      offset: name.offset,
      message: "unbound variable: `when` can't use ${name.text}",
    }
    :variable(name) => {
      variable = @variables.find_where(
        each => each.name == name.text and each.record < @records_before
      )
        else fail Refusal {
          offset: name.offset,
          message: "unbound variable: no earlier step has `as ${name.text}`",
        }

      (:variable(variable), @variables[variable].kind)
    }
    :literal(_, value) => (:literal(value), value.kind())
  }
}

pub fn find_field(event_name: Str, fields: [plan.Field], path: syntax.FieldPath) -> Size {
  fields.find_where(field => field.path == path.names) else fail Refusal {
    offset: path.offset,
    message: "the event {event_name} declares no field {plan.path_text(path.names)}",
  }
}

fn describe(operand: syntax.Operand, kind: Kind) -> Text {
  written = match operand {
    :field(path) => plan.path_text(path.names)
    :variable(name) => "${name.text}"
    :literal(_, value) => value.json()
  }

  "{written} is {kind.noun}"
}
