// Compares the search with a slow model of README.md's rules, on random queries and logs. The model
// holds the whole log, and shares no code with the search.
import random
import ./records
import ./samples { second }
import ./search { Search }

data Event { name: Text, id: Int, size: Int?, time: Int }

// $id and $size come from the first step, and $last from the latest step that took a record.
table Test     | source: Str {
  anything     | ""
  same_id      | "id == $id"
  same_as_last | "$last == id"
  same_size    | "size == $size and id == $id"
  larger       | "size > $size"
  id_is_one    | "id == 1"
  has_size     | "has size"
}

data Shape { name: Text, check: Test }
data Stage { forbidden: List<Shape>, wanted: Shape?, takes_every: Bool, window: Int? }
data Pattern { first: Shape, stages: List<Stage>, window: Int? }

fn Test.is_alone(self) -> Bool { self is :anything | :id_is_one | :has_size }

fn Shape.fits(self, event: Event, taken: [Event]) -> Bool {
  event.name == @name and match @check {
    :anything => true
    :same_id => event.id == taken[0].id
    :same_as_last => event.id == taken[taken.size - 1].id
    :same_size => event.size is not none and event.size == taken[0].size and event.id == taken[0].id
    :larger => event.size is some(size) and taken[0].size is some(first) and size > first
    :id_is_one => event.id == 1
    :has_size => event.size is not none
  }
}

fn Event.line(self) -> Text { samples.line_of(@name, @id, @size, @time) }

// How far a match has got. `next` is the position of the first record that it hasn't looked at.
data Progress { taken: List<Event>, next: Int, end: Int, absent_until: Int? = none }

fn completions(
  pattern: Pattern,
  stages: [Stage],
  log: [Event],
  so_far: Progress,
) -> List<Progress> {
  stage = stages.first() else return [so_far]
  query_end = pattern.window.map(window => so_far.taken[0].time + window)
  stage_end = stage.window.map(window => so_far.end + window)

  wanted = stage.wanted else {
    end = stage_end else query_end else panic("an absence has an end")
    inside = log[so_far.next..].filter(event => event.time <= end)
    if inside.any(event => stage.forbidden.any(shape => shape.fits(event, so_far.taken))) {
      return []
    }

    after = Progress { ..so_far, next: so_far.next + inside.size, end, absent_until: end }
    return completions(pattern, stages[1..], log, after)
  }

  var complete = List<Progress>()
  for at in so_far.next..log.size {
    event = log[at]
    if event.time > (stage_end else event.time) or event.time > (query_end else event.time) {
      break
    }

    if wanted.fits(event, so_far.taken) {
      absent_until: Int? = if stage.forbidden.is_empty() { so_far.absent_until } else { event.time }
      after = Progress {
        taken: so_far.taken + [event],
        next: at + 1,
        end: event.time,
        absent_until,
      }

      complete.append(completions(pattern, stages[1..], log, after))
      if not stage.takes_every { break }
    }

    if stage.forbidden.any(shape => shape.fits(event, so_far.taken)) { break }
  }

  complete
}

fn tie_rank(pattern: Pattern, event: Event) -> Int {
  var shapes: List<Shape> = [pattern.first]
  for stage in pattern.stages {
    shapes.extend(stage.forbidden)
    if stage.wanted is some(shape) { shapes.push(shape) }
  }

  shapes.find_where(shape => if shape.check.is_alone() {
    shape.fits(event, [])
  } else {
    shape.name == event.name
  }) else shapes.size
}

fn in_time(arrivals: [Event], lateness: Int) -> List<Event> {
  var kept = List<Event>()
  for at, event in arrivals {
    if arrivals[..at].all(earlier => earlier.time - event.time <= lateness) { kept.push(event) }
  }

  kept
}

fn expected(patterns: [Pattern], arrivals: [Event], lateness: Int) -> List<Text> {
  newest = arrivals.map(event => event.time).max() else return []
  var rows = List<(Int, Int, List<(Int, Text)>, Bool)>()
  for query, pattern in patterns {
    log = in_time(arrivals, lateness)
      .sorted_by(event => (event.time, tie_rank(pattern, event), event.line()))
    for at, event in log {
      if not pattern.first.fits(event, []) { continue }
      start = Progress { taken: [event], next: at + 1, end: event.time }
      for found in completions(pattern, pattern.stages, log, start) {
        is_undecided = found.absent_until is some(end) and newest <= end + lateness
        rows.push(
          (found.end, query, found.taken.map(each => (each.time, each.line())), is_undecided)
        )
      }
    }
  }

  rows.sorted().map(
    ((end, query, taken, is_undecided)) => row(end, query, taken.map(pair => pair.1), is_undecided)
  )
}

fn row(end: Int, query: Int, lines: [Text], is_undecided: Bool) -> Text {
  "{if is_undecided { "undecided" } else { "match" }} q{query} at {end}: {lines.join(" ")}"
}

fn actual(patterns: [Pattern], arrivals: [Event], lateness: Int) -> List<Text> {
  var source = ""
  for query, pattern in patterns { source.add("query q{query} {pattern.source()}\n") }
  compiled = samples.plan_for(source)

  var running = Search.new(compiled.queries, i128(lateness) * second)
  var findings = List<search.Finding>()
  for event in arrivals {
    :record(record) = records.read_entry(compiled.format, event.line()) else panic("not a record")
    _ = running.add(record)
    findings.append(running.settle())
  }

  findings.append(running.finish())
  findings.map(finding => {
    lines = finding.found.records.map(record => record.line)
    row(Int(finding.found.end / second), finding.query, lines, finding.verdict is :undecided(_))
  })
}

fn Pattern.source(self) -> Text {
  var text = "{@first.name}(id as $id, size as $size, id as $last0, {@first.check.source})"
  var last = 0
  for stage in @stages {
    text.add(" then")
    for at, shape in stage.forbidden {
      text.add(" {if at == 0 { "no" } else { "or" }} {shape.name}({shape.condition(last)})")
    }

    if stage.wanted is some(shape) {
      if not stage.forbidden.is_empty() { text.add(" before") }
      if stage.takes_every { text.add(" every") }
      text.add(" {shape.name}(id as $last{last + 1}, {shape.condition(last)})")
      last += 1
    }

    text.add(within_text(stage.window))
  }

  "{within_text(@window)} \{ {text} }"
}

fn Shape.condition(self, last: Int) -> Text { @check.source.replace("$last", "$last{last}") }

fn within_text(window: Int?) -> Text {
  if window is some(seconds) { " within {seconds}s" } else { "" }
}

fn random_name(edit rng: random.Rng) -> Text { ["a", "b", "c"][rng.below(3)] }

fn random_below(edit rng: random.Rng, limit: Int) -> Int? {
  if rng.below(3) == 0 { none } else { rng.below(limit) }
}

fn random_shape(edit rng: random.Rng, tests: [Test]) -> Shape {
  Shape { name: random_name(edit rng), check: tests[rng.below(tests.size)] }
}

fn random_pattern(edit rng: random.Rng) -> Pattern {
  window = random_below(edit rng, 15)
  var stages = List<Stage>()
  count = rng.below(4)
  for at in 0..count {
    forbidden = List.filled_by(rng.below(3), _ => random_shape(edit rng, Test.all))
    var stage = Stage {
      forbidden,
      wanted: none,
      takes_every: false,
      window: random_below(edit rng, 7),
    }

    if stage.forbidden.is_empty() or rng.below(2) == 0 {
      stage.wanted = random_shape(edit rng, Test.all)
      stage.takes_every = rng.below(3) == 0
    } else if window is none or at < count - 1 or (at > 0 and stages[at - 1].wanted is none) {
      stage.window = rng.below(7)  // Here the language requires one.
    }

    stages.push(stage)
  }

  Pattern {
    first: random_shape(edit rng, Test.all.filter(each => each.is_alone())),
    stages,
    window,
  }
}

// Few ids and times, so that joins, ties and duplicates are common.
fn random_log(edit rng: random.Rng) -> List<Event> {
  span = 1 + rng.below(25)
  List.filled_by(rng.below(25), _ => Event {
    name: random_name(edit rng),
    id: rng.below(2),
    size: random_below(edit rng, 3),
    time: rng.below(span),
  })
}

// Delays each record by up to `limit`. Every order that's within that lateness can come of this.
fn delayed(edit rng: random.Rng, take log: List<Event>, limit: Int) -> List<Event> {
  rng.shuffle(edit log)
  var arrivals = log.map(event => (event.time + rng.below(limit + 1), event))
  arrivals.sort_by(pair => pair.0)
  arrivals.map(pair => pair.1)
}

test "the search agrees with the model, even when some records are too late" {
  var rng = random.new(1), confirmed = 0, undecided = 0, late = 0
  for _ in 0..2000 {
    patterns = [random_pattern(edit rng), random_pattern(edit rng)]
    lateness = rng.below(5)
    log = random_log(edit rng)
    arrivals = delayed(edit rng, log, rng.below(8))
    rows = expected(patterns, arrivals, lateness)
    expect actual(patterns, arrivals, lateness) == rows

    confirmed += rows.count(each => each.starts_with("match"))
    undecided += rows.count(each => each.starts_with("undecided"))
    late += arrivals.size - in_time(arrivals, lateness).size
  }

  expect confirmed > 500 and undecided > 500 and late > 500
}

test "reordering within the lateness never changes the matches" (seed: u32) {
  var rng = random.new(seed)
  patterns = List.filled_by(4, _ => random_pattern(edit rng))
  lateness = rng.below(8)
  log = random_log(edit rng)
  in_order = actual(patterns, log.sorted_by(event => event.time), lateness)
  expect in_order == expected(patterns, log.sorted_by(event => event.time), lateness)
  for _ in 0..3 {
    expect actual(patterns, delayed(edit rng, log, lateness), lateness) == in_order
  }
}
