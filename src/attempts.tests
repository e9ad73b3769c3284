import ./samples

test "the indexes keep nothing of an attempt that has been withdrawn" {
  compiled = samples.plan_for(`query q { a(id as $id) then b(id == $id) within 1s }`)
  var attempts = Attempts.new(compiled.queries[0])
  for line in samples.lines_of("a1@0 a2@1 a2@2") {
    record = samples.record_of(compiled, line)
    attempts.add(Match { records: [Frozen.of(record)], end: record.time }, 1)
  }

  expect attempts.watches[1].waiting.size == 2
  while attempts.first_due() is some((_, id)) { _ = attempts.withdraw(id) }
  expect attempts.by_id.is_empty() and attempts.deadlines.is_empty()
  expect attempts.watches.all(watch => watch.waiting.is_empty())
}
