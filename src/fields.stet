// Finds a member of a log's line, and reads it as the value of a declared field.
import json
import ./plan { Field }
import ./values { Number, Value }

pub fn member(root: json.Node, path: [Text]) -> json.Node {
  var node = root
  for name in path { node = node.at(name) }
  node
}

pub type BadValue = wrong_kind | large_exponent

// Returns none if it's missing or null.
pub fn read_value(node: json.Node, field: Field) -> Value? {
  value: Value = match node.value() {
    :missing | :null => return none
    :text(text) => :text(text)
    :bool(truth) => :bool(truth)
    :number(digits) => :number(Number.parse(digits) else fail BadValue.large_exponent)
    :list(_) | :object(_) | :raw => fail BadValue.wrong_kind
  }

  if value.kind() == field.kind { return value }
  if field.converts and value.converted() is some(converted) and converted.kind() == field.kind {
    return converted
  }

  fail BadValue.wrong_kind
}
