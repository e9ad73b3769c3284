import ./checker

const declarations =
  `event paid { order: number, user.name: text, is_gift: bool? } query q { paid }`

const stamp = `"time":"1970-01-01T00:00:01Z"`
const second: Instant = 1_000_000_000

fn entry(line: Str, settings: Str = "") -> Entry {
  read_entry(checker.compile("{settings} {declarations}"), plan.unnamed_format, line)
}

fn paid(members: Str) -> Entry { entry("\{{stamp},\"type\":\"paid\",{members}}") }

fn values_json(entry: Entry) -> List<Text> {
  :record(record) = entry else panic("not a record")
  record.values.map(value => value?.json() else "none")
}

test "a declared event's fields are read, and its other members are ignored" {
  expect values_json(paid(`"x":[1],"is_gift":true,"user":{"name":"Z\u00f6e"},"order":17.0`))
    == ["17", `"Zöe"`, "true"]
}

test "an optional field may be missing or null" {
  members = `"order":1,"user":{"name":""}` + each("", `,"is_gift":null`)
  expect values_json(paid(members)) == ["1", `""`, "none"]
}

test "the last of a repeated name counts" {
  expect values_json(paid(`"order":1,"order":2,"user":{"name":""}`))[0] == "2"
}

test "half of a surrogate pair is read as the replacement character" {
  expect values_json(paid(`"order":1,"user":{"name":"\ud800"}`))[1] == "\"\u{fffd}\""
}

test "a record with a bad field still has a time" {
  expect paid(`"user":{"name":""}`) == :unreadable(second, "the field order of paid is missing")
  expect paid(each(`"order":"1"`, `"order":[1]`))
    == :unreadable(second, "the field order of paid isn't a number")
  expect paid(`"order":1,"user":"ann"`)
    == :unreadable(second, "the field user.name of paid is missing")
  expect paid(`"order":1e9999999999999999`)
    == :unreadable(second, "the field order of paid has too large an exponent")
}

test "a line of another type, or of none, only has a time" {
  expect entry("\{{stamp}{each(`,"type":"viewed"`, `,"type":""`)}}")
    == :unpicked(second, :ruled_out)
  expect entry("\{{stamp}{each("", `,"type":7`)}}") == :unpicked(second, :unclear)
  expect entry("\{{stamp},\"type\":\"paid\"}", "log \{ type: meta.kind }")
    == :unpicked(second, :unclear)
}

test "a line without a time" {
  expect entry("\{{stamp}") == :unreadable(none, "the line isn't JSON")
  expect read_entry(checker.compile(declarations), plan.unnamed_format, [0xff])
    == :unreadable(none, "the line isn't UTF-8")
  expect entry(each("[]", "\{}", `{"time":1}`, `{"time":"today"}`))
    == :unreadable(none, "time has to be a timestamp such as 2027-01-06T09:00:00Z")
}

test "the log block says where the time and the type are" {
  line = `{"meta":{"ts":"1970-01-01T00:00:01Z"},"msg":"paid","order":1,"user":{"name":""}}`
  expect entry(" {line}\r", "log \{ time: meta.ts, type: msg }") is :record(record)
    and record.time == second
    and record.line == line
}

test "a time with a unit is a count, as a number or as a text" {
  settings = `log { time: meta.ts in ms }`
  count = each("1799226000123", `"1799226000123"`, `"1.799226000123e12"`)
  expect entry("\{\"meta\":\{\"ts\":{count}}}", settings)
    == :unpicked(1_799_226_000_123_000_000, :unclear)
}

test "anything else in its place makes the line unreadable" {
  time = each("1799226000", `"2027-01-06T09:00:00Z"`, `" 1799226000123"`, "null", "[1799226000123]")
  expect entry("\{\"ts\":{time}}", `log { time: ts in ms }`) == :unreadable(
    none,
    "ts has to be a count of milliseconds since 1970, in the years 1980 to 9999",
  )
}

// What a field of this type holds for this JSON, or why it can't be read.
fn field_as(type_name: Str, logged: Str) -> Text {
  compiled = checker.compile("event e \{ x: {type_name} } query q \{ e }")
  result = read_entry(compiled, plan.unnamed_format, "\{{stamp},\"type\":\"e\",\"x\":{logged}}")
  if result is :unreadable(_, reason) { return reason.trim_prefix("the field x of e ") }
  values_json(result)[0]
}

test "text or number takes a number as the text that would be printed for it" {
  expect field_as("text or number", each("1001", "1.001e3", "1001.0", `"1001"`)) == `"1001"`
  expect field_as("text or number", `"01001"`) == `"01001"`
  expect field_as("text or number", `"1.001e3"`) == `"1.001e3"`
  expect field_as("text or number", "1e30") == "\"1{"0".repeat(30)}\""
  expect field_as("text or number", "1e40") == `"1e+40"`
  expect field_as("text or number", each("true", "[1]")) == "isn't text or a number"
  expect field_as("text or number", "1e9999999999999999") == "has too large an exponent"
}

test "number or text takes a text that's exactly a JSON number" {
  expect field_as("number or text", each("502", `"502"`, `"5.020e2"`)) == "502"
  others = each(`""`, `"-"`, `"0502"`, `"+502"`, `" 502"`, `"502\n"`, `"\ufeff502"`, "true", "[1]")
  expect field_as("number or text", others) == "isn't a number"
}

test "either pair may be optional, and a plain type converts nothing" {
  pair = each("text or number", "number or text")
  expect field_as("{pair}?", "null") == "none"
  expect field_as(pair, "null") == "is missing"
  expect field_as("number or text?", `"-"`) == "isn't a number"
  expect field_as("text", "1") == "isn't text"
}

test "only a log of an event's format can hold it" {
  compiled = checker.compile(`log x {} log y {} event a from x {} event b {} query q { a }`)
  for format in 0..3 {
    own = read_entry(compiled, format, "\{{stamp},\"type\":\"a\"}")
    expect if format == 1 { own is :record(_) } else { own == :unpicked(second, :ruled_out) }
    expect read_entry(compiled, format, "\{{stamp},\"type\":\"b\"}") is :record(_)
  }
}

// What becomes of a line with these members, in the unnamed format. The format x is declared too.
fn fate(events: Str, members: Str) -> Text {
  compiled = checker.compile("log x \{} {events} query q \{ a }")
  match read_entry(compiled, plan.unnamed_format, "\{{stamp},{members}}") {
    :record(record) => compiled.events[record.event].name
    :unpicked(_, :ruled_out) => "ruled out"
    :unpicked(_, :unclear) => "unclear"
    :unreadable(_, reason) => reason
  }
}

test "a line is the first event that picks it, by when or by type" {
  events = `event a when n > 5 { n: number } event b {} event c when n > 0 { n: number }`
  expect fate(events, `"n":9` + each("", `,"type":"b"`, `,"type":7`)) == "a"
  expect fate(events, `"n":1,"type":"b"`) == "b"
  expect fate(events, `"n":1` + each("", `,"type":"a"`)) == "c"
  expect fate(events, `"n":0,"type":"a"`) == "ruled out"
  expect fate(`event a from x when n > 0 { n: number } event b {}`, `"n":1,"type":"b"`) == "b"
}

test "a bad field skips a line that's been picked, and no later event gets it" {
  events = `event a when n > 5 { n: number, s: text } event b when n > 0 { n: number }`
  expect fate(events, `"n":9`) == "the field s of a is missing"
  expect fate(events, `"n":1,"s":7`) == "b"
}

test "in a when, a field that's unreadable counts as missing" {
  events = `event a when not has n { n: number? }`
  expect fate(events, each(`"m":1`, `"n":null`)) == "a"
  expect fate(events, `"n":"1"`) == "the field n of a isn't a number"
  expect fate(`event a when n != 1 { n: number } event b {}`, `"n":"2","type":"b"`) == "b"
}

test "a missing type only counts where an event goes by type" {
  by_when = `event a when n > 5 { n: number }`
  members = `"n":1` + each("", `,"type":7`)
  expect fate(by_when + `event b {}`, members) == "unclear"
  expect fate(by_when + each("", `event b from x {}`), members) == "ruled out"
  expect fate(`event a from x {}`, members) == "ruled out"
}

test "a line that isn't picked has no usable type if a when mentions an unreadable field" {
  condition = each("n > 5", "5 < n", "has n", "has ok and not (n < 1 or 1 == 1)")
  events = "event a when {condition} \{ ok: bool?, n: number, s: text }"
  for unreadable in [`"1"`, "[]", "true", "1e9999999999999999"] {
    expect fate(events, "\"type\":\"b\",\"n\":{unreadable}") == "unclear"
  }

  expect fate(events, `"n":null,"s":7`) == "ruled out"
  expect fate(events.replace("a when", "a from x when"), `"n":"1"`) == "ruled out"
}
