import ./attempts { Match }
import ./records
import ./samples { second }

const line = `{"type":"a", "id":1.50,"time":"1970-01-01T00:00:00Z"}`

fn written(verdict: search.Verdict, line_text: Str, write: fn(Finding, Query) -> Text) -> Text {
  compiled = samples.plan_for(`query lone { a(id as $id, size as $size) then no b within 9s }`)
  record = samples.record_of(compiled, line_text)
  found = Match { records: [Frozen.of(record)], end: 9 * second }
  write(Finding { query: 0, found, verdict }, compiled.queries[0])
}

test "for people" {
  expect written(:confirmed, line, as_text)
    == "match lone at 1970-01-01T00:00:09Z: $id=1.5 $size=null\n  {line}"
  expect written(:undecided(12 * second), line, as_text)
    == "undecided lone until the logs pass 1970-01-01T00:00:12Z: $id=1.5 $size=null\n  {line}"
}

test "for programs" {
  rest = `"end":"1970-01-01T00:00:09Z","variables":{"id":1.5,"size":null},`
    + `"records":[{"type":"a","id":1.50,"time":"1970-01-01T00:00:00Z"}]}`
  expect written(:confirmed, line, as_json) == `{"query":"lone","status":"match",` + rest
  expect written(:undecided(12 * second), line, as_json)
    == `{"query":"lone","status":"undecided","until":"1970-01-01T00:00:12Z",` + rest
}

test "a long id has no exponent in JSON either" {
  id = "340282366920938463463374607431768211455"
  expect written(:confirmed, line.replace("1.50", id), as_json)
    .contains("\"variables\":\{\"id\":{id},")
}

test "a record can't send control characters to the terminal" {
  hostile = line.replace("\"id\"", "\"note\":\"\u{9b}2J\",\r\"id\"")
  expect written(:confirmed, hostile, as_text).contains("\"\u{fffd}2J\",\u{fffd}\"id\"")
}

test "a byte-order mark after a space, or after another, isn't part of the record" {
  marked = each(" \u{feff}", "\u{feff}\u{feff}") + line
  expect written(:confirmed, marked, as_json) == written(:confirmed, line, as_json)
  expect written(:confirmed, marked, as_text) == written(:confirmed, line, as_text)
}

// What one JSON library might pass over, and another refuse.
const strays: [Str] = ["", " ", "\t", "\r", "\u{feff}", "\u{c}", "\u{a0}", "\u{0}", "/**/", ","]

test "any line that's read as a record can be written as JSON" {
  compiled = samples.plan_for(`query q { a }`)
  at = each(0, 1, line.size - 1, line.size)
  first = each(strays)
  for middle in strays {
    for last in strays {
      odd = "{line[..at]}{first}{middle}{last}{line[at..]}"
      if records.read_entry(compiled, plan.unnamed_format, odd) is :record(_) {
        expect json.RawJson.read_json(written(:confirmed, odd, as_json)) is not none
      }
    }
  }
}
