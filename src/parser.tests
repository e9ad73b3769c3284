fn steps(body: Str) -> List<Step> { parse("query q \{ {body} }").queries[0].steps }

fn operand_text(operand: Operand) -> Text {
  match operand {
    :field(path) => path.names.join("/")
    :variable(name) => "${name.text}"
    :literal(_, value) => value.json()
  }
}

fn bracketed(condition: Condition<Operand>) -> Text {
  match condition {
    :comparison(left, operator, right) =>
      "{operand_text(left)} {operator.symbol} {operand_text(right)}"
    :has(operand) => "has {operand_text(operand)}"
    :negation(inner) => "not[{bracketed(inner)}]"
    :all_of(parts) => "all[{parts.map(part => bracketed(part)).join(", ")}]"
    :any_of(parts) => "any[{parts.map(part => bracketed(part)).join(", ")}]"
  }
}

fn condition_text(source: Str) -> Text {
  pattern = steps("e({source})")[0].wanted else panic("the step wants an event")
  bracketed(pattern.conditions[0])
}

fn refusal(source: Str) -> Text {
  _ = parse(source) catch e { return "{e.offset}: {e.message}" }
  "accepted"
}

test "declarations" {
  file = parse("log \{ time: meta.ts } event `order.paid` \{ user.id: number, note: text?, }")
  expect file.settings.map(setting => setting.path.names) == [["meta", "ts"]]
  expect file.events[0].name.text == "order.paid"
  expect file.events[0].fields.map(
    field => (field.path.names.join("/"), field.kind, field.is_optional)
  ) == [("user/id", :number, false), ("note", :text, true)]
}

test "only the time has a unit" {
  expect parse(`log { time: in in us, type: in }`).settings.map(setting => setting.unit)
    == [:us, none]
  expect refusal(`log { time: ts in h }`) == "18: expected a unit: s, ms, us or ns"
  expect refusal(`log { type: ts in s }`) == "15: expected a comma or }"
}

test "only text and number make a pair" {
  fields = parse(`event e { a: text or number?, or: number or text, b: text }`).events[0].fields
  expect fields.map(field => (field.kind, field.converts, field.is_optional))
    == [(:text, true, true), (:number, true, false), (:text, false, false)]

  pair = each("text or text", "number or number", "text or bool", "bool or number", "bool or bool")
  expect refusal("event e \{ x: {pair} }")
    == "13: the only pairs are `text or number` and `number or text`"
  expect refusal(`event e { x: text or number or bool }`) == "28: expected a comma or }"
  expect refusal(`event e { x: text? or number }`) == "19: expected a comma or }"
}

test "an event's format comes before its condition" {
  event = parse(`event when from when when when == 1 or has from { when: number }`).events[0]
  expect event.name.text == "when" and event.format?.text == "when"
  expect event.when.map(condition => bracketed(condition)) == "any[when == 1, has from]"
  expect refusal(`event e when has x from pay {}`) == "19: expected \{"
  expect refusal(`event e when {}`) == "13: expected a field, a variable or a value"
  expect refusal("event e when {"not ".repeat(100_000)}").ends_with("is nested too deeply")
}

test "each form of step" {
  parsed = steps("a then every b within 1s then no c or d before e then no f(x == 1) within 2s")
  expect parsed.map(step => step.forbidden.size) == [0, 0, 2, 1]
  expect parsed.map(step => step.wanted?.event.text else "-") == ["a", "b", "e", "-"]
  expect parsed.map(step => step.takes_every) == [false, true, false, false]
  expect parsed.map(step => step.window else 0) == [0, 1_000_000_000, 0, 2_000_000_000]
}

test "a pattern mixes bindings and conditions" {
  pattern = steps("a(user.id as $user, total > 5, `not` as $n)")[0].wanted else panic("an event")
  expect pattern.bindings.map(binding => binding.variable.text) == ["user", "n"]
  expect pattern.conditions.map(condition => bracketed(condition)) == ["total > 5"]
}

test "not binds tighter than and, which binds tighter than or" {
  expect condition_text("a == 1 or not b.c < $x and has d")
    == "any[a == 1, all[not[b/c < $x], has d]]"
  expect condition_text(`(a contains "x" or b != true) and 1 >= c`)
    == `all[any[a contains "x", b != true], 1 >= c]`
}

test "mistakes" {
  expect refusal("select") == "0: expected event, query or log"
  expect refusal("event a \{ x: int }") == "13: expected a type: text, number or bool"
  expect refusal("event a \{ x: text y: text }") == "18: expected a comma or }"
  expect refusal("query q \{ }") == "10: expected an event's name"
  expect refusal("query q \{ a b }") == "12: expected then or }"
  expect refusal("query q \{ a then b within 5 }")
    == "26: expected a length of time, such as 90s or 1h30m"
  expect refusal("query q \{ a(x as y) }") == "17: expected a variable, such as $id"
  expect refusal("query q \{ a(x: 1) }") == "13: expected as, or one of == != < <= > >= contains"
  expect refusal("query q \{ a(x ==\n") == "16: expected a field, a variable or a value"
  expect refusal("query q \{ a{"(".repeat(100_000)}")
    .ends_with("this condition is nested too deeply")
}
