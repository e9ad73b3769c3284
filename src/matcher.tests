import ./samples
import ./tracker { Tracker }

// Runs a query over records that are in time order, and then lets every window close.
fn matches(query: Str, script: Str) -> List<Text> {
  compiled = samples.plan_for("query q {query}")
  log = samples.lines_of(script).map(line => {
    record = samples.record_of(compiled, line)
    Frozen.of(record)
  })

  Tracker.new(compiled.queries[0])
    .finish(log)
    .map(found => samples.script_of(found.records))
    .sorted()
}

test "steps come in order, and join on their variables" {
  expect matches(`{ a(id as $id) then b(id == $id) }`, "b1@0 a1@1 a2@2 b2@3 b3@4 b1@5")
    == ["a1@1 b1@5", "a2@2 b2@3"]
}

test "a step takes the first record that fits, unless it asks for every one" {
  expect matches(`{ a then b }`, "a1@0 b1@1 b2@2") == ["a1@0 b1@1"]
  expect matches(`{ a then every b }`, "a1@0 b1@1 b2@2") == ["a1@0 b1@1", "a1@0 b2@2"]
  expect matches(`{ a then b then c within 1s }`, "a1@0 b1@1 b2@5 c1@6") == []
  expect matches(`{ a then every b then c within 1s }`, "a1@0 b1@1 b2@5 c1@6") == ["a1@0 b2@5 c1@6"]
}

test "matches may share a record, but one match uses it once" {
  expect matches(`{ a then b }`, "a1@0 a2@1 b1@2") == ["a1@0 b1@2", "a2@1 b1@2"]
  expect matches(`{ a then a }`, "a1@0 a2@1 a3@2") == ["a1@0 a2@1", "a2@1 a3@2"]
}

test "a window includes its end" {
  expect matches(`{ a then b within 5s }`, "a1@0 a2@1 b1@6") == ["a2@1 b1@6"]
  expect matches(`within 5s { a then b then c within 9s }`, "a1@0 a2@1 b1@4 c1@6")
    == ["a2@1 b1@4 c1@6"]
}

test "records with one timestamp go in the order of the steps" {
  expect matches(`{ b then a within 0s }`, each("a1@0 b1@0", "b1@0 a1@0")) == ["b1@0 a1@0"]
  expect matches(`{ a(id == 2) then a(id == 1) }`, "a1@0 a2@0") == ["a2@0 a1@0"]
  expect matches(`{ a then a }`, each("a1@0 a2@0", "a2@0 a1@0")) == ["a1@0 a2@0"]
}

test "nothing is kept of an attempt that has ended" {
  compiled = samples.plan_for(`query q { a(id as $id) then b(id == $id) within 1s }`)
  var matcher = Matcher.new(compiled.queries[0])
  for line in samples.lines_of("a1@0 a2@1 b2@2") {
    record = samples.record_of(compiled, line)
    matcher.accept(Frozen.of(record))
  }

  expect matcher.attempts.by_id.is_empty() and matcher.attempts.first_due() is none
}

const unshipped = `{ a(id as $id) then no b(id == $id) within 5s }`

test "an absence covers both ends of its window" {
  expect matches(unshipped, "b1@0 a1@1 b2@2 b1@7") == ["a1@1"]
  expect matches(unshipped, each("a1@1 b1@1", "b1@1 a1@1", "a1@1 b1@6")) == []
}

test "a forbidden record that ties with the start is outside if an earlier step could take it" {
  query = `{ b then a then no b within 5s }`
  expect matches(query, each("b1@0 a1@1 b2@1", "b1@0 b2@1 a1@1")) == ["b1@0 a1@1", "b2@1 a1@1"]
}

test "a level record is inside an absence that follows any step that took a record" {
  expect matches(`{ a(id as $id) then no b or a(id < $id) within 5s }`, "a1@0 a2@0") == ["a1@0"]
  expect matches(`{ b then every a(id as $id) then no a(id < $id) within 5s }`, "b1@0 a1@1 a2@1")
    == ["b1@0 a1@1"]
  expect matches(`{ a(id as $id) then no a(id < $id) before every c }`, "a1@0 a2@0 c1@0 c2@1")
    == ["a1@0 c1@0", "a1@0 c2@1"]
}

test "a level record breaks an absence even if the absence's event is level too" {
  expect matches(`{ a(id as $id) then no a(id < $id) before a }`, "a1@0 a2@0 a3@0") == ["a1@0 a2@0"]
}

test "a level record that's put first is still not taken by a step, or inside a later absence" {
  expect matches(`{ a(id as $id) then a(id < $id) }`, "a1@0 a2@0") == []
  expect matches(`{ a(id as $id) then no b within 0s then no a(id < $id) within 5s }`, "a1@0 a2@0")
    == ["a1@0", "a2@0"]
}

test "any of several events ends an absence" {
  expect matches(`{ a then no b or c within 5s }`, "a1@0 b1@1 a2@10 c1@11 a3@20") == ["a3@20"]
}

test "only the last heartbeat is followed by silence, even if it's logged twice" {
  expect matches(`{ a then no a within 5s }`, "a1@0 a1@5 a1@9 a1@9") == ["a1@9"]
}

test "an absence before an event lasts until that event" {
  query = `{ a then no b before c }`
  expect matches(query, "a1@0 c1@1 b1@2") == ["a1@0 c1@1"]
  expect matches(query, each("a1@0 b1@1 c1@2", "a1@0 c1@2 b1@2")) == []
  expect matches(`{ a then no b before b(id == 2) }`, "a1@0 b2@1 a2@2 b1@3 b2@4") == ["a1@0 b2@1"]
  expect matches(`{ a then no b before every c }`, "a1@0 c1@1 c2@2 b1@3 c3@4")
    == ["a1@0 c1@1", "a1@0 c2@2"]
}

test "the step after an absence starts when the absence ends" {
  query = `{ a then no b within 5s then c within 2s }`
  expect matches(query, "a1@0 c1@5 b1@6 c2@7") == ["a1@0 c2@7"]
  expect matches(query, "a1@0 c1@8") == []
}

test "an absence lasts for its own window, or else for the query's" {
  expect matches(`within 5s { a then b then no c }`, "a1@0 b1@4 c1@6") == ["a1@0 b1@4"]
  expect matches(`within 5s { a then b then no c }`, "a1@0 b1@4 c1@5") == []
  expect matches(`within 5s { a then b then no c within 2s }`, "a1@0 b1@4 c1@6") == []
}
