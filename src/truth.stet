// What someone who's shown a match takes it to say, stated with no thought of how it was found. The
// lemmas check the definition in meaning.stet against this.
part proofs/truth

import ./meaning { Context, Outline }
import ./plan { Query, Step }
import ./records { Record }

// The match began in the user's span. Its events happened, fit their steps, and came in order and
// within their windows. No forbidden record lies inside any of its absences, and `absent_until` is
// at or past all their ends.
pub spec fn is_true(found: Outline, query: Query, records: [Frozen<Record>]) -> Bool {
  opaque
  found.records.first() is some(first)
    and records.has(first)
    and meaning.begins(query, first)
    and not (query.span.since is some(since) and first.time < since)
    and not (query.span.until is some(until) and first.time >= until)
    and is_true_from(found, query, records, 1, 1, first.time)
}

// The steps before `position` took `used` of the match's records, and ended at `start`.
spec fn is_true_from(
  found: Outline,
  query: Query,
  records: [Frozen<Record>],
  position: Int,
  used: Int,
  start: Int,
) -> Bool {
  opaque

  decreases max(query.steps.size - position, 0)

  if not (1 <= used <= found.records.size) { return false }
  step = query.steps.get(position) else return used == found.records.size and found.end == start
  context = Context { variables: query.variables, records: found.records[..used] }
  began = found.records[0].time
  if step.wanted is none {
    end = if step.window is some(window) { start + window } else { began + (query.window else 0) }
    return is_silent(step, context, records, start, end)
      and is_level_silent(query, position, context, records, none)
      and found.absent_until is some(until)
      and until >= end
      and is_true_from(found, query, records, position + 1, used, end)
  }

  next = found.records.get(used) else return false
  records.has(next)
    and meaning.wants(step, context, next)
    and next.time >= start
    and (if step.window is some(window) { next.time - start <= window })
    and (if query.window is some(window) { next.time - began <= window })
    and is_silent(step, context, records, start, next.time - 1)
    and is_level_silent(query, position, context, records, next)
    and (if step.forbidden.size > 0 { found.absent_until is some(until) and until >= next.time })
    and is_true_from(found, query, records, position + 1, used + 1, next.time)
}

// This says nothing of a record at the very start, which is left to `is_level_silent`.
spec fn is_silent(
  step: Step,
  context: Context,
  records: [Frozen<Record>],
  start: Int,
  end: Int,
) -> Bool {
  every record in records {
    if start < record.time <= end { not meaning.forbids(step, context, record) }
  }
}

// If the step before an absence took a record, none that's level with that one is forbidden,
// whichever text is the lesser. That's unless the absence forbids its opening record too, or the
// level record repeats one of the match's own, or it's taken no sooner than the event that ends the
// absence.
spec fn is_level_silent(
  query: Query,
  position: Int,
  context: Context,
  records: [Frozen<Record>],
  ending: Frozen<Record>?,
) -> Bool {
  step = query.steps.get(position) else return true
  earlier = query.steps.get(position - 1) else return true
  opening = context.records.last() else return true
  if earlier.wanted is none or meaning.forbids(step, context, opening) { return true }

  every record in records {
    if record.time == opening.time
        and meaning.rank(query, record) == meaning.rank(query, opening)
        and meaning.forbids(step, context, record) {
      context.records.any(
        own => own.line == record.line and own.event == record.event and own.time == record.time
      ) or (ending is some(next) and not meaning.is_taken_before(query, record, next))
    }
  }
}

pub proof fn matches_are_true(all: [Outline], query: Query, records: [Frozen<Record>]) {
  require meaning.can_start(query), meaning.are_the_matches(all, query, records)
  claim every found in all { is_true(found, query, records) }

  prove every log: meaning.Log {
    if meaning.is_log_of(query, log.records, records) {
      every found in meaning.matches(query, log.records) { is_true(found, query, records) }
    }
  } by {
    prove every found in meaning.matches(query, log.records) { is_true(found, query, records) } by {
      match_is_true(found, query, log.records, records, 0)
    }
  }
}
