// Short ways to write queries and records in tests.
import ./checker
import ./clock
import ./plan { Plan }
import ./records { Record }

pub const second = 1_000_000_000

// A query file that declares the events a, b and c.
pub fn file_for(queries: Str) -> Text {
  fields = "id: number, size: number?, user.name: text?, is_new: bool?"
  events = ["a", "b", "c"].map(name => "event {name} \{ {fields} }")
  "{events.join("\n")}\n{queries}"
}

pub fn plan_for(queries: Str) -> Plan { checker.compile(file_for(queries)) }

pub fn record_of(compiled: Plan, line: Str) -> Record {
  :record(record) =
    records.read_entry(compiled, plan.unnamed_format, line) else panic("not a record")
  record
}

pub fn line_of(event: Str, id: Int, size: Int?, seconds: Int) -> Text {
  time = clock.instant_text(i128(seconds) * second)
  size_text = if size is some(number) { "{number}" } else { "null" }
  "\{\"type\":\"{event}\",\"id\":{id},\"size\":{size_text},\"time\":\"{time}\"}"
}

// In "a1@0 b1@5", each word gives a record's event, its id and its time in seconds.
pub fn lines_of(script: Str) -> List<Text> {
  script.words().map(word => {
    (name, some(seconds)) = word.cut('@') else panic("a record needs a time")
    line_of(name[..1], number_in(name[1..]), none, number_in(seconds))
  })
}

fn number_in(digits: Str) -> Int { digits.to_int() else panic("not a number") }

// The reverse of `lines_of`.
pub fn script_of(records: [Frozen<Record>]) -> Text {
  records
    .map(record => {
      id = record.values[0] else panic("an id is required")
      "{Char(u8('a' + record.event))}{id.json()}@{record.time / second}"
    })
    .join(" ")
}
