// Finds one query's matches in records that are already in time order.
//
// Each record that fits the first step begins an attempt, which then waits at each later step in
// turn. Attempts are indexed by the values that they wait for, so a record only meets those that it
// joins with.
import sorted
import ./clock { Instant }
import ./conditions { Bound, Filter }
import ./plan { Query }
import ./records { Record }
import ./values { Value }

pub data Match {
  records: List<Frozen<Record>>,  // One for each step that wants an event.
  end: Instant,                   // When the last of its steps ended.
  absent_until: Instant? = none,  // When the last of its absences ended, if it has any.
}

// `so_far` has the steps before `step`. The deadline itself is still inside the step's window.
type Attempt { so_far: Match, step: Size, deadline: Instant? }

type AttemptId = Int

// One of the query's patterns, and the attempts that are looking out for it.
type Watch {
  step: Size,
  is_forbidden: Bool,
  filter: Filter,
  waiting: Map<List<Value>, Set<AttemptId>> = Map(),
}

pub type Matcher {
  query: Query,
  watches: List<Watch>,  // In the order that the query mentions them.
  attempts: Map<AttemptId, Attempt> = Map(),
  deadlines: sorted.SortedSet<(Instant, AttemptId)>,
  next_id: AttemptId = 0,
  found: List<Match> = [],
}

pub fn Matcher.new(take query: Query) -> Matcher {
  var watches = List<Watch>()
  for position, step in query.steps {
    for pattern in step.forbidden {
      watches.push(Watch { step: position, is_forbidden: true, filter: Filter.new(pattern) })
    }

    if step.wanted is some(pattern) {
      watches.push(Watch { step: position, is_forbidden: false, filter: Filter.new(pattern) })
    }
  }

  Matcher { query, watches, deadlines: sorted.SortedSet.new() }
}

// Takes all the records that have one timestamp, which is later than any before it.
pub fn Matcher.feed(edit self, time: Instant, tied: [Frozen<Record>]) {
  @close_windows(deadline => deadline < time)

  // The order of arrival mustn't count, so a tie goes to the record that the query mentions first,
  // and then to the lesser text. A shipment in the same second as its payment thus follows it.
  var ranked = List<(Int, Str, Int)>()
  for at, record in tied {
    if @watches.find_where(watch => watch.filter.fits_alone(record)) is some(rank) {
      ranked.push((rank, record.line, at))
    }
  }

  ranked.sort()
  for (_, _, at) in ranked { @offer(tied[at]) }
}

// Ends each wait whose deadline is over, earliest first. That fails a step that wants an event, and
// completes one that's only an absence.
pub fn Matcher.close_windows(edit self, is_over: fn(Instant) -> Bool) {
  while @deadlines.first() is some((deadline, id)) and is_over(deadline) {
    Attempt { so_far, step, .. } = @withdraw(id)
    if @query.steps[step].wanted is none {
      @proceed(Match { ..so_far, end: deadline, absent_until: deadline }, step + 1)
    }
  }
}

// Returns the matches that were found since the last call.
pub fn Matcher.collect(edit self) -> List<Match> { replace(edit @found, []) }

// Going backward keeps an attempt from using one record for two steps, and lets a record that a
// step wants end the step's absence before it can count against it.
fn Matcher.offer(edit self, record: Frozen<Record>) {
  for at in reverse 1..@watches.size {
    for id in @attempts_that_fit(@watches[at], record) {
      if @watches[at].is_forbidden { _ = @withdraw(id) } else { @advance(id, record) }
    }
  }

  if @watches[0].filter.fits_alone(record) {
    @proceed(Match { records: [record], end: record.time }, 1)
  }
}

// Gives an attempt the record that its step wants.
fn Matcher.advance(edit self, id: AttemptId, record: Frozen<Record>) {
  step = @attempt(id).step
  var so_far = if @query.steps[step].takes_every {
    @attempt(id).so_far
  } else {
    @withdraw(id).so_far
  }

  so_far.records.push(record)
  so_far.end = record.time
  if not @query.steps[step].forbidden.is_empty() { so_far.absent_until = record.time }
  @proceed(so_far, step + 1)
}

fn Matcher.attempts_that_fit(self, watch: Watch, record: Record) -> List<AttemptId> {
  if not watch.filter.fits_alone(record) { return [] }
  key = watch.filter.offered_key(record) else return []
  ids = watch.waiting.get(key) else return []
  ids.filter_map(id => {
    bound = Bound { variables: @query.variables, records: @attempt(id).so_far.records }
    if watch.filter.passes_rest(bound, record) { id } else { none }
  })
}

fn Matcher.attempt(self, id: AttemptId) -> read Attempt {
  @attempts.get(id) else panic("an attempt is indexed only while it waits")
}

// Starts a wait at `step`, or reports the match if there's no such step.
fn Matcher.proceed(edit self, take so_far: Match, step: Size) {
  if step == @query.steps.size { return @found.push(so_far) }

  id = @next_id
  @next_id += 1
  bound = Bound { variables: @query.variables, records: so_far.records }
  for edit watch in @watches {
    if watch.step == step and watch.filter.needed_key(bound) is some(key) {
      watch.waiting.get_or_insert(key, Set()).add(id)
    }
  }

  deadline = deadline_of(@query, step, so_far)
  if deadline is some(time) { _ = @deadlines.add((time, id)) }
  @attempts[id] = Attempt { so_far, step, deadline }
}

// Removes an attempt, and all that refers to it.
fn Matcher.withdraw(edit self, id: AttemptId) -> Attempt {
  attempt = @attempts.swap_remove(id) else panic("an attempt is indexed only while it waits")
  if attempt.deadline is some(time) { _ = @deadlines.remove((time, id)) }

  bound = Bound { variables: @query.variables, records: attempt.so_far.records }
  for edit watch in @watches {
    if watch.step == attempt.step and watch.filter.needed_key(bound) is some(key) {
      edit ids = watch.waiting.get(key) else panic("a waiting attempt is indexed")
      ids.swap_remove(id)
      if ids.is_empty() { _ = watch.waiting.swap_remove(key) }
    }
  }

  attempt
}

// A step's window starts where the step before it ended, and the query's at the first record. The
// query's window never cuts an absence short, since that would report less silence than was asked.
fn deadline_of(query: Query, step: Size, so_far: Match) -> Instant? {
  query_end = query.window.map(window => so_far.records[0].time + window)
  step_end = so_far.end + (query.steps[step].window else return query_end)
  if query.steps[step].wanted is not none and query_end is some(end) {
    min(step_end, end)
  } else {
    step_end
  }
}
