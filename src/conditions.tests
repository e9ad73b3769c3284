import ./checker
import ./samples

// Whether a record with the second members fits the conditions, after one with the first.
fn fits(first: Str, conditions: Str, second: Str) -> Bool {
  compiled = checker.compile("""
    event e \{ x: number?, y: number? }
    query q \{ e(x as $x, y as $y) then e({conditions}) }
    """)
  query = compiled.queries[0]
  earlier = [Frozen.of(record_of(compiled, first))]
  record = record_of(compiled, second)
  bound = Bound { variables: query.variables, records: earlier }
  pattern = query.steps[1].wanted else panic("the step wants an event")

  filter = Filter.new(pattern)
  by_filter = filter.fits_alone(record)
    and filter.offered_key(record) is some(key)
    and filter.needed_key(bound) == key
    and filter.passes_rest(bound, record)
  expect by_filter == pattern.conditions.all(condition => bound.holds(condition, record.values))
  by_filter
}

fn record_of(compiled: plan.Plan, members: Str) -> Record {
  line = "\{{members},\"time\":\"2027-01-06T09:00:00Z\",\"type\":\"e\"}"
  samples.record_of(compiled, line)
}

test "a later step matches the values that an earlier one bound" {
  joins = each("x == $x, y == $y", "$x == x and $y == y", "x == $x, not y != $y")
  expect fits(`"x":1,"y":2`, joins, `"x":1.0,"y":2`)
  expect not fits(`"x":1,"y":2`, joins, `"x":2,"y":1`)
  expect not fits(`"x":1,"y":2`, joins, `"x":1,"y":3`)
}

test "conditions combine" {
  expect fits(`"x":1`, "x == $x or y > 5", `"x":2,"y":6`)
  expect not fits(`"x":1`, "x == $x or y > 5", `"x":2,"y":5`)
  expect fits(`"x":1`, "x > $x, x < y", `"x":2,"y":3`)
  expect not fits(`"x":1`, "x > $x, x < y", `"x":2,"y":2`)
}

test "a comparison with a missing value is false" {
  expect not fits(
    `"x":1`,
    each("y == $y", "y != $y", "x == $y", "y != 1", "has y", "has $y"),
    `"x":1`,
  )
  expect fits(`"x":1`, each("not y == 1", "not has y", "has $x"), `"x":1`)
}
