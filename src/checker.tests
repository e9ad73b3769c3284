const events = """
  event paid \{ order: number, customer: text, is_gift: bool }
  event shipped \{ carrier: text, order: number }

  """

fn file_refusal(source: Str) -> Text {
  _ = compile(source) catch e { return e.message }
  "accepted"
}

fn refusal(steps: Str) -> Text { file_refusal("{events} query q \{ {steps} }") }

test "names become positions, and an absence takes up no record" {
  steps = "paid then no paid within 1s then shipped(order as $id) then paid(order == $id)"
  query = compile("{events} query q \{ {steps} }").queries[0]
  expect query.variables == [Variable { name: "id", kind: :number, record: 1, field: 1 }]
  expect query.steps[3].wanted
    == plan.Pattern { event: 0, conditions: [:comparison(:field(0), :equal, :variable(0))] }
}

test "mismatched types are refused" {
  expect refusal(`paid(order == "17")`) == `mismatched types: order is a number, but "17" is text`
  expect refusal("paid(customer as $c) then no shipped(order == $c) within 1h")
    == "mismatched types: order is a number, but $c is text"
  expect refusal("paid(order > 1 or not (order < 1 and is_gift == customer))")
    == "mismatched types: is_gift is a bool, but customer is text"
  expect refusal("paid(is_gift < true)")
    == "mismatched types: is_gift is a bool, which < can't compare"
  expect refusal("paid(order contains 1)")
    == "mismatched types: order is a number, which contains can't compare"
}

test "a pair of types is checked as its first" {
  pairs = `event e { id: text or number, status: number or text } query q`
  expect file_refusal(pairs + `{ e(id contains "1", status > 1) }`) == "accepted"
  expect file_refusal(pairs + `{ e(id == status) }`)
    == "mismatched types: id is text, but status is a number"
}

test "a variable is bound only in the steps after its own" {
  steps = each(
    "paid(order == $id)",
    "paid(order as $id, order == $id)",
    "paid(order == $id) then shipped(order as $id)",
    "paid(order as $di) then no shipped(order == $id) within 1h",
    "paid then no paid(order == $id) before shipped(order as $id)",
    "paid then shipped(not has $id)",
    "paid(order as $id) } query other \{ paid then shipped(order == $id)",
  )
  expect refusal(steps) == "unbound variable: no earlier step has `as $id`"
}

test "a variable is bound once, by an event that happened" {
  expect refusal("paid(order as $id) then shipped(order as $id)")
    .starts_with("$id is already bound")
  expect refusal("paid then no shipped(order as $id) within 1h")
    == "an absent event has no value to give $id"
}

test "names have to be declared, once" {
  expect refusal("payed") == "the event payed isn't declared"
  expect refusal(each("paid(carrier as $c)", "paid(has carrier)"))
    == "the event paid declares no field carrier"
  expect refusal("paid } query q \{ paid") == "the query q is declared twice"
  expect file_refusal("event a \{} event a \{}") == "the event a is declared twice"
  expect file_refusal("event a \{ x: text, x: bool }") == "the field x is declared twice"
  expect file_refusal("log \{ time: a, time: b }") == "the setting time is declared twice"
  expect file_refusal("log \{ date: a }") == "expected time or type"
  expect file_refusal(events) == "this file has no query"
}

test "a named format has its own defaults, whatever the unnamed blocks say" {
  source = `log { time: at in s } log pay { type: msg } log { type: kind } log web {}`
  formats = compile("{source} {events} query q \{ paid }").formats
  expect formats.map(each => (each.name, each.time_path, each.time_unit, each.type_path)) == [
    (none, ["at"], :s, ["kind"]),
    ("pay", ["time"], none, ["msg"]),
    ("web", ["time"], none, ["type"]),
  ]
}

test "a format is declared once, and so is each of its settings" {
  expect file_refusal("log pay \{} log `pay` \{}") == "the format pay is declared twice"
  expect file_refusal(each(`log pay { time: a, time: b }`, `log { time: a } log { time: b }`))
    == "the setting time is declared twice"
  expect file_refusal(`log pay { date: a }`) == "expected time or type"
}

test "an event's format has to be declared, before or after it" {
  source = `log pay {} event from from from {} event b {} log from {} query q { from }`
  expect compile(source).events.map(event => event.format) == [2, none]
  expect file_refusal(`log pay {} event a from depot {}`) == "the format depot isn't declared"
}

test "a when is checked like any condition, and has no variables" {
  fields = `{ status: number or text, path: text } query q { e(status as $s) }`
  expect file_refusal(`event e when status > 1 and not has path ` + fields) == "accepted"
  expect file_refusal(`event e when status == "500" ` + fields)
    == `mismatched types: status is a number, but "500" is text`
  expect file_refusal(`event e when has type ` + fields) == "the event e declares no field type"
  expect file_refusal(`event e when ` + each("status == $s", "not has $s") + fields)
    == "unbound variable: `when` can't use $s"
}

test "an absence needs a start and an end" {
  expect refusal(each("no paid within 1h", "no paid before shipped"))
    .starts_with("a query has to start")
  expect refusal("paid then no shipped").starts_with("this absence needs an end")

  windowed = "{events} query q within 1h"
  expect file_refusal("{windowed} \{ paid then no shipped }") == "accepted"
  steps = each("paid then no shipped then paid", "paid then no paid within 2h then no shipped")
  expect file_refusal("{windowed} \{ {steps} }").starts_with("this absence needs an end")
}

test "the first step has no options" {
  expect refusal("every paid").starts_with("the first step always takes every record")
  expect refusal("paid within 1h").starts_with("to limit a whole query")
}
