// Holds one query's unfinished matches. They're indexed by the values that they wait for, so that a
// record only meets those that it joins with, and by their deadlines.
import sorted
import ./clock { Instant }
import ./conditions { Bound, Filter }
import ./meaning { Context, Mention, Outline }
import ./plan { Query, Variable }
import ./records { Record }
import ./values { Value }

pub data Match {
  records: List<Frozen<Record>>,  // One for each step that wants an event.
  end: Instant,                   // When the last of its steps ended.
  absent_until: Instant? = none,  // When the last of its absences ended, if it has any.
}

pub spec fn Match.outline(self) -> Outline {
  Outline { records: @records, end: @end, absent_until: @absent_until }
}

pub spec fn Match.is_decided_by(self, limit: Int) -> Bool {
  (if @absent_until is some(end) { end < limit })
    and every record in @records { record.time < limit }
}

// `so_far` has the steps before `step`. The deadline itself is still inside the step's window.
pub data Attempt { so_far: Match, step: Size, deadline: Instant? }

pub type AttemptId = Int

spec fn Attempt.context(self, variables: [Variable]) -> Context {
  Context { variables, records: @so_far.records }
}

// One of the query's patterns, and the attempts that are looking out for it.
pub type Watch {
  pub readonly step: Size,
  pub readonly is_forbidden: Bool,
  pub readonly filter: Filter,
  waiting: Map<List<Value>, Set<AttemptId>> = Map(),
}

spec fn Watch.stands_for(self, mention: Mention) -> Bool {
  @step == mention.step
    and @is_forbidden == mention.is_forbidden
    and @filter.stands_for(mention.pattern)
}

spec fn Watch.lists(self, key: List<Value>, id: AttemptId) -> Bool {
  @waiting.get(key) is some(ids) and ids.has(id)
}

spec fn Watch.awaits(self, key: List<Value>, step: Size, context: Context) -> Bool {
  step == @step and @filter.needs(context, key)
}

// Under each key, a watch lists just the attempts at its step that need that key.
spec fn Watch.indexes(self, by_id: Map<AttemptId, Attempt>, variables: [Variable]) -> Bool {
  opaque
  every key: List<Value> {
    every id: AttemptId {
      @lists(key, id)
        == (by_id.get(id) is some(attempt)
          and @awaits(key, attempt.step, attempt.context(variables)))
    }
  }
}

fn Watch.add(edit self, id: AttemptId, step: Size, bound: Bound) {
  claim identical(self, Watch { ..old self, waiting: @waiting })
  claim every key: List<Value> {
    every each: AttemptId {
      @lists(key, each)
        == ((old self).lists(key, each) or (each == id and @awaits(key, step, bound.context())))
    }
  }

  if @step == step and @filter.needed_key(bound) is some(key) {
    @waiting.get_or_insert(key, Set()).add(id)
  }
}

fn Watch.remove(edit self, id: AttemptId, step: Size, bound: Bound) {
  claim identical(self, Watch { ..old self, waiting: @waiting })
  claim every key: List<Value> {
    every each: AttemptId {
      @lists(key, each)
        == ((old self).lists(key, each)
          and not (each == id and @awaits(key, step, bound.context())))
    }
  }

  if @step == step and @filter.needed_key(bound) is some(key) {
    edit ids = @waiting.get(key) else panic("a waiting attempt is indexed")
    ids.swap_remove(id)
    if ids.is_empty() { _ = @waiting.swap_remove(key) }
  }
}

pub type Attempts {
  pub readonly query: Query,
  pub readonly by_id: Map<AttemptId, Attempt> = Map(),
  pub readonly next_id: AttemptId = 0,
  pub readonly watches: List<Watch>,  // In the order that the query mentions them.
  deadlines: sorted.SortedMap<(Instant, AttemptId), ()>,
}
  claim @next_id >= 0
  claim every id, attempt in @by_id {
    0 <= id < @next_id
      and 0 < attempt.step < @query.steps.size
      and attempt.deadline == meaning.window_end(@query, attempt.step, attempt.so_far.outline())
  }

  // Neither index ever loses an attempt, or keeps one that has ended.
  claim stand_for(@watches, meaning.mentions(@query.steps))
  claim every watch in @watches { watch.indexes(@by_id, @query.variables) }
  claim @deadlines.is_valid()
  claim every id, attempt in @by_id {
    if attempt.deadline is some(time) { @deadlines.has((time, id)) }
  }
  claim every entry in @deadlines.entries() {
    @by_id.get(entry.key.1) is some(attempt) and attempt.deadline == entry.key.0
  }

spec fn stand_for(watches: [Watch], mentions: [Mention]) -> Bool {
  watches.size == mentions.size and every at, watch in watches { watch.stands_for(mentions[at]) }
}

pub fn Attempts.new(take query: Query) -> Attempts {
  claim result.query == query and result.next_id == 0

  var watches = List<Watch>()
  for position, step in query.steps {
    invariant every watch in watches { watch.waiting.is_empty() }

    watches.append(watches_for(step, position))
  }

  Attempts { query, watches, deadlines: sorted.SortedMap.new() }
}

fn watches_for(step: plan.Step, position: Size) -> List<Watch> {
  claim stand_for(result, meaning.mentions_in(step, position))
  claim every watch in result { watch.waiting.is_empty() }

  var watches = step.forbidden.map(pattern => Watch {
    step: position,
    is_forbidden: true,
    filter: Filter.new(pattern),
  })

  if step.wanted is some(pattern) {
    watches.push(Watch { step: position, is_forbidden: false, filter: Filter.new(pattern) })
  }

  watches
}

pub spec fn Attempts.mentions(self) -> [Mention] { meaning.mentions(@query.steps) }

pub fn Attempts.mention_count(self) -> Size {
  claim result == @mentions().size

  @watches.size
}

pub fn Attempts.is_forbidden(self, mention: Size) -> Bool {
  claim mention < @mentions().size and result == @mentions()[mention].is_forbidden

  @watches[mention].is_forbidden
}

pub fn Attempts.could_fit(self, mention: Size, record: Record) -> Bool {
  claim mention < @mentions().size
    and result == meaning.could_fit(@mentions()[mention].pattern, record)

  @watches[mention].filter.fits_alone(record)
}

// Returns the first of the query's patterns that the record could fit.
pub fn Attempts.rank(self, record: Record) -> Size? {
  claim result == meaning.rank(@query, record)

  @watches.find_where(watch => watch.filter.fits_alone(record))
}

pub fn Attempts.get(self, id: AttemptId) -> read Attempt {
  @by_id.get(id) else panic("an attempt is indexed only while it waits")
}

// Whether an attempt is looking out for this one of the query's patterns, and the record fits it.
pub spec fn Attempts.is_met(self, id: AttemptId, mention: Int, record: Record) -> Bool {
  @by_id.get(id) is some(attempt)
    and @mentions().get(mention) is some(watched)
    and attempt.step == watched.step
    and meaning.fits(watched.pattern, attempt.context(@query.variables), record)
}

pub fn Attempts.met_by(self, mention: Size, record: Record) -> List<AttemptId> {
  claim every id: AttemptId { result.has(id) == @is_met(id, mention, record) }
  claim every j in 0..result.size {
    every i in 0..j { result[i] != result[j] }
  }

  watch = @watches[mention]
  if not watch.filter.fits_alone(record) { return [] }
  key = watch.filter.offered_key(record) else return []
  ids = watch.waiting.get(key) else return []
  ids.filter_map(id => {
    bound = Bound { variables: @query.variables, records: @get(id).so_far.records }
    if watch.filter.passes_rest(bound, record) { id } else { none }
  })
}

// Returns the earliest deadline, and whose it is.
pub fn Attempts.first_due(self) -> (Instant, AttemptId)? {
  claim if result is some((time, id)) {
    @by_id.get(id) is some(attempt) and attempt.deadline == time
  }

  claim every _, attempt in @by_id {
    if attempt.deadline is some(deadline) { result is some((time, _)) and time <= deadline }
  }

  (try @deadlines.first()).key
}

// Starts a wait at `step`.
pub fn Attempts.add(edit self, take so_far: Match, step: Size) {
  proved require step > 0
  claim @query == old @query and @next_id == old @next_id + 1
  claim @by_id.get(old @next_id) is some(added) and added.so_far == so_far and added.step == step
  claim every other: AttemptId {
    other == old @next_id or @by_id.get(other) == (old @by_id).get(other)
  }

  id = @next_id
  bound = Bound { variables: @query.variables, records: so_far.records }
  for edit watch in @watches { watch.add(id, step, bound) }

  deadline = deadline_of(@query, step, so_far)
  if deadline is some(time) { _ = @deadlines.put((time, id), ()) }
  @by_id[id] = Attempt { so_far, step, deadline }
  @next_id += 1
}

// Removes an attempt, and all that refers to it.
pub fn Attempts.withdraw(edit self, id: AttemptId) -> Attempt {
  claim @query == old @query and @next_id == old @next_id
  claim (old @by_id).get(id) == result and not @by_id.has(id)
  claim every other: AttemptId { other == id or @by_id.get(other) == (old @by_id).get(other) }

  attempt = @by_id.swap_remove(id) else panic("an attempt is indexed only while it waits")
  if attempt.deadline is some(time) { _ = @deadlines.remove((time, id)) }

  bound = Bound { variables: @query.variables, records: attempt.so_far.records }
  for edit watch in @watches { watch.remove(id, attempt.step, bound) }
  attempt
}

fn deadline_of(query: Query, step: Size, so_far: Match) -> Instant? {
  claim step < query.steps.size and result == meaning.window_end(query, step, so_far.outline())

  query_end = query.window.map(window => so_far.records[0].time + window)
  step_end = so_far.end + (query.steps[step].window else return query_end)
  if query.steps[step].wanted is not none and query_end is some(end) {
    min(step_end, end)
  } else {
    step_end
  }
}
