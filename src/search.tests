import ./samples { second }

// Each finding is labeled with how many records had been read, or with "end".
fn findings(queries: Str, lateness: Size, script: Str) -> List<Text> {
  compiled = samples.plan_for(queries)
  var search = Search.new(compiled.queries, i128(lateness) * second), said = List<Text>()
  for at, line in samples.lines_of(script) {
    record = samples.record_of(compiled, line)
    if not search.add(record) { said.push("{at + 1}: late") }
    for finding in search.settle() { said.push("{at + 1}: {summary(finding)}") }
  }

  for finding in search.finish() { said.push("end: {summary(finding)}") }
  said
}

fn summary(finding: Finding) -> Text {
  script = samples.script_of(finding.found.records)
  if finding.verdict is :undecided(until) {
    "{script} undecided until {until / second}"
  } else {
    script
  }
}

const unshipped = `query q { a(id as $id) then no b(id == $id) within 10s }`

test "an absence is confirmed when the newest timestamp passes its end plus the lateness" {
  expect findings(unshipped, 3, "a1@0 c1@13 c1@14 c1@15") == ["3: a1@0"]
  expect findings(unshipped, 0, "a1@0 c1@10 c1@11") == ["3: a1@0"]
}

test "it's undecided if the input stops sooner" {
  expect findings(unshipped, 3, each("a1@0", "a1@0 c1@11", "a1@0 c1@13"))
    == ["end: a1@0 undecided until 13"]
}

test "a record that's late, but not too late, ends an absence" {
  expect findings(unshipped, 3, "a1@0 c1@13 b1@10 c1@99") == []
  expect findings(unshipped, 3, "b1@2 a1@0") == []
  expect findings(unshipped, 3, "a1@0 c1@14 b1@10") == ["2: a1@0", "3: late"]
}

test "an absence in the middle of a match has to be confirmed too" {
  before = `query q { a then no b before c }`
  expect findings(before, 3, "a1@0 c1@5 a2@8") == ["end: a1@0 c1@5 undecided until 8"]
  expect findings(before, 3, "a1@0 c1@5 a2@9") == ["3: a1@0 c1@5"]

  after = `query q { a then no b within 2s then c }`
  expect findings(after, 3, "a1@0 c1@5") == ["end: a1@0 c1@5 undecided until 5"]
  expect findings(after, 3, "a1@0 c1@6") == ["end: a1@0 c1@6"]
}

test "a match with no absence is never undecided, and an unfinished one isn't reported" {
  expect findings(`query q { a then b }`, 3, "b1@1 a1@0 a2@2") == ["end: a1@0 b1@1"]
}

test "matches are reported by their ends, and then by query" {
  queries = "{unshipped} query r \{ c }"
  expect findings(queries, 99, "c2@10 c1@11 a2@0 a1@0 c1@9 b1@200")
    == ["6: c1@9", "6: a1@0", "6: a2@0", "6: c2@10", "6: c1@11"]
}
