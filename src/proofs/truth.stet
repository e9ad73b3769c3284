// Follows an attempt through the log, to show that each match that comes of it is true.
part of truth

// The log is in order, and lacks none of the records that a step could forbid.
spec fn covers(query: Query, log: [Frozen<Record>], records: [Frozen<Record>]) -> Bool {
  log.sorted((a, b) => meaning.is_taken_before(query, a, b))
    and log.all(record => records.has(record))
    and every record in records { meaning.rank(query, record) is none or log.has(record) }
}

proof fn match_is_true(
  found: Outline,
  query: Query,
  log: [Frozen<Record>],
  records: [Frozen<Record>],
  at: Int,
) {
  require meaning.can_start(query), covers(query, log, records)
  require 0 <= at <= log.size and meaning.candidates(query, log[at..]).has(found)
  require not meaning.is_broken(query, found.records, log)
  decreases log.size - at
  claim is_true(found, query, records)

  if meaning.candidates(query, log[at + 1..]).has(found) {
    match_is_true(found, query, log, records, at + 1)
  } else {
    outcome_is_true(found, query, log, records, 1, meaning.start_at(log[at]), at + 1)
  }
}

// What's known of an attempt that has got to `at` in the log.
spec fn is_waiting(
  query: Query,
  log: [Frozen<Record>],
  position: Int,
  so_far: Outline,
  at: Int,
) -> Bool {
  context = Context { variables: query.variables, records: so_far.records }
  deadline = meaning.window_end(query, position, so_far)
  1 <= position <= query.steps.size
    and 0 <= at <= log.size
    and so_far.records.size > 0
    and so_far.records.size == meaning.records_before(query, position)
    and (so_far.absent_until else so_far.end) <= so_far.end
    and (if query.steps[position - 1].wanted is not none and query.window is some(window) {
      so_far.end <= so_far.records[0].time + window
    })
    and (every i in at..log.size { log[i].time >= so_far.end })
    and every i in 0..at {
      log[i].time <= so_far.end
        or (query.steps.get(position) is some(step)
          and not meaning.forbids(step, context, log[i])
          and log[i].time <= (deadline else log[i].time))
    }
}

// If its last step took a record, each that it has passed is no later than that one, or is allowed.
spec fn is_open(
  query: Query,
  log: [Frozen<Record>],
  position: Int,
  so_far: Outline,
  at: Int,
) -> Bool {
  step = query.steps.get(position) else return true
  earlier = query.steps.get(position - 1) else return true
  opening = so_far.records.last() else return true
  context = Context { variables: query.variables, records: so_far.records }
  earlier.wanted is none
    or (opening.time == so_far.end and every i, record in log {
      i >= at
        or not meaning.is_taken_before(query, opening, record)
        or not meaning.forbids(step, context, record)
    })
}

spec fn goes_on_from(found: Outline, so_far: Outline) -> Bool {
  so_far.records.is_prefix_of(found.records)
    and if so_far.absent_until is some(end) { found.absent_until is some(until) and until >= end }
}

proof fn outcome_is_true(
  found: Outline,
  query: Query,
  log: [Frozen<Record>],
  records: [Frozen<Record>],
  position: Int,
  so_far: Outline,
  at: Int,
) {
  require query.is_well_formed(), covers(query, log, records)
  require is_waiting(query, log, position, so_far, at), is_open(query, log, position, so_far, at)
  require not meaning.is_broken(query, found.records, log)
  require meaning.outcomes(query, position, so_far, log[at..]).has(found)
  decreases (query.steps.size - position, log.size - at)
  claim goes_on_from(found, so_far)
  claim is_true_from(found, query, records, position, so_far.records.size, so_far.end)

  if position == query.steps.size { return }

  step = query.steps[position]
  deadline = meaning.window_end(query, position, so_far)
  context = Context { variables: query.variables, records: so_far.records }
  if at == log.size or (deadline is some(end) and log[at].time > end) {
    end = deadline else so_far.end
    outcome_is_true(found, query, log, records, position + 1, so_far.silent_until(end), at)

    // An absence that stands by itself lasts until its window ends.
    nothing_was_passed(query, log, records, position, so_far, at, end)

    // The log holds every record that's level with its opening record, on one side or the other.
    no_tie_was_passed(found, query, log, records, position, so_far, at, none)
    return
  }

  taken = so_far.taking(log[at], step)
  if meaning.wants(step, context, log[at])
      and meaning.outcomes(query, position + 1, taken, log[at + 1..]).has(found) {
    outcome_is_true(found, query, log, records, position + 1, taken, at + 1)

    // An absence before an event lasts until that event.
    nothing_was_passed(query, log, records, position, so_far, at, log[at].time - 1)
    no_tie_was_passed(found, query, log, records, position, so_far, at, log[at])
  } else {
    outcome_is_true(found, query, log, records, position, so_far, at + 1)
  }
}

proof fn nothing_was_passed(
  query: Query,
  log: [Frozen<Record>],
  records: [Frozen<Record>],
  position: Int,
  so_far: Outline,
  at: Int,
  end: Int,
) {
  require covers(query, log, records), is_waiting(query, log, position, so_far, at)
  require position < query.steps.size, at == log.size or log[at].time > end

  spec context = Context { variables: query.variables, records: so_far.records }
  claim is_silent(query.steps[position], context, records, so_far.end, end)

  prove every record in records {
    if meaning.forbids(query.steps[position], context, record) { log.has(record) }
  } by {
    meaning.forbidden_has_rank(query, position, context, record)
  }
}

proof fn no_tie_was_passed(
  found: Outline,
  query: Query,
  log: [Frozen<Record>],
  records: [Frozen<Record>],
  position: Int,
  so_far: Outline,
  at: Int,
  ending: Frozen<Record>?,
) {
  require covers(query, log, records), is_open(query, log, position, so_far, at)
  require 1 <= position < query.steps.size, 0 <= at <= log.size
  require so_far.records.size == meaning.records_before(query, position)
  require so_far.records.is_prefix_of(found.records),
    not meaning.is_broken(query, found.records, log)
  require at == log.size
    or ending == log[at]
    or query.steps[position - 1].wanted is none
    or log[at].time > so_far.end

  spec context = Context { variables: query.variables, records: so_far.records }
  claim is_level_silent(query, position, context, records, ending)

  prove every record in records {
    if meaning.forbids(query.steps[position], context, record) {
      log.has(record) and not meaning.breaks(query, position, found.records, record)
    }
  } by {
    meaning.forbidden_has_rank(query, position, context, record)
  }
}
