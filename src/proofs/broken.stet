// Facts that let the search drop what a tie breaks a batch at a time, before its matches are whole.
part of meaning

// Each step from `position` on that wants an event has a record of that event.
pub spec fn has_events_from(query: Query, position: Int, taken: [Frozen<Record>]) -> Bool {
  every at, step in query.steps {
    if at >= position and step.wanted is some(pattern) {
      taken.get(records_before(query, at)) is some(record) and record.event == pattern.event
    }
  }
}

pub proof fn step_is_counted(query: Query, position: Int) {
  require 0 <= position < query.steps.size
  claim records_before(query, position + 1)
    == records_before(query, position) + if query.steps[position].wanted is none { 0 } else { 1 }
}

// `longer` has these records, and then only some of those ahead.
pub spec fn goes_on(
  longer: [Frozen<Record>],
  taken: [Frozen<Record>],
  ahead: [Frozen<Record>],
) -> Bool {
  taken.is_prefix_of(longer) and every at in taken.size..longer.size { ahead.has(longer[at]) }
}

pub proof fn outcome_goes_on(
  found: Outline,
  query: Query,
  position: Int,
  so_far: Outline,
  ahead: [Frozen<Record>],
) {
  require position >= 0, outcomes(query, position, so_far, ahead).has(found)
  decreases (max(query.steps.size - position, 0), ahead.size)
  claim goes_on(found.records, so_far.records, ahead)
  claim if so_far.records.size == records_before(query, position) {
    has_events_from(query, position, found.records)
  }

  step = query.steps.get(position) else return
  deadline = window_end(query, position, so_far)
  if ahead.size == 0 or (deadline is some(end) and ahead[0].time > end) {
    outcome_goes_on(found, query, position + 1, so_far.silent_until(deadline else 0), ahead)
    return
  }

  context = Context { variables: query.variables, records: so_far.records }
  taken = so_far.taking(ahead[0], step)
  if wants(step, context, ahead[0])
      and outcomes(query, position + 1, taken, ahead[1..]).has(found) {
    outcome_goes_on(found, query, position + 1, taken, ahead[1..])
  } else {
    outcome_goes_on(found, query, position, so_far, ahead[1..])
  }
}

pub proof fn candidate_is_from_log(found: Outline, query: Query, log: [Frozen<Record>]) {
  require candidates(query, log).has(found)
  decreases log.size
  claim every record in found.records { log.has(record) }
  claim has_events_from(query, 0, found.records)

  if candidates(query, log[1..]).has(found) {
    candidate_is_from_log(found, query, log[1..])
  } else {
    outcome_goes_on(found, query, 1, start_at(log[0]), log[1..])
  }
}

pub spec fn all_precede(first: [Frozen<Record>], later: [Frozen<Record>]) -> Bool {
  every a in first {
    every b in later { a.time < b.time }
  }
}

// Only a record with the timestamp of one of its own can break a match.
pub proof fn breaker_is_tied(query: Query, taken: [Frozen<Record>], records: [Frozen<Record>]) {
  require all_precede(taken, records) or all_precede(records, taken)
  claim not is_broken(query, taken, records)
}

// Once later records are all that's ahead, these break an attempt's outcomes just if they break it.
pub proof fn outcome_shares_fate(
  query: Query,
  longer: [Frozen<Record>],
  taken: [Frozen<Record>],
  ahead: [Frozen<Record>],
  records: [Frozen<Record>],
) {
  require goes_on(longer, taken, ahead), all_precede(records, ahead)
  claim is_broken(query, longer, records) == is_broken(query, taken, records)
}

pub proof fn breakers_join(
  query: Query,
  taken: [Frozen<Record>],
  first: [Frozen<Record>],
  later: [Frozen<Record>],
) {
  claim is_broken(query, taken, first + later)
    == (is_broken(query, taken, first) or is_broken(query, taken, later))
}
