// A span only selects among the matches. It changes none of them, even at its edges or in a tie.
part of meaning

spec fn unlimited(query: Query) -> Query { Query { ..query, span: Span {} } }

spec fn began_during(found: Outline, span: Span) -> Bool {
  found.records.first() is some(first) and is_during(span, first.time)
}

// The records are taken in the same order, and the matches are those that began in the span.
pub proof fn span_only_selects(query: Query, log: [Frozen<Record>], records: [Frozen<Record>]) {
  claim is_log_of(query, log, records) == is_log_of(unlimited(query), log, records)
  claim matches(query, log)
    == matches(unlimited(query), log).filter(found => began_during(found, query.span))

  prove every record: Record { rank(query, record) == rank(unlimited(query), record) }
  prove every found: Outline {
    is_broken(query, found.records, log) == is_broken(unlimited(query), found.records, log)
  }

  candidates_are_selected(query, log)
  filters_commute(query, log, candidates(unlimited(query), log))
}

proof fn filters_commute(query: Query, log: [Frozen<Record>], all: [Outline]) {
  require every found: Outline {
    is_broken(query, found.records, log) == is_broken(unlimited(query), found.records, log)
  }

  claim all
      .filter(found => began_during(found, query.span))
      .filter(found => not is_broken(query, found.records, log))
    == all
      .filter(found => not is_broken(unlimited(query), found.records, log))
      .filter(found => began_during(found, query.span))

  if all.size > 0 { filters_commute(query, log, all[..all.size - 1]) }
}

proof fn candidates_are_selected(query: Query, log: [Frozen<Record>]) {
  decreases log.size
  claim candidates(query, log)
    == candidates(unlimited(query), log).filter(found => began_during(found, query.span))

  record = log.first() else return
  candidates_are_selected(query, log[1..])
  outcomes_ignore_span(query, 1, start_at(record), log[1..])
  prove every found in outcomes(query, 1, start_at(record), log[1..]) {
    began_during(found, query.span) == is_during(query.span, record.time)
  } by {
    outcome_goes_on(found, query, 1, start_at(record), log[1..])
  }
}

proof fn outcomes_ignore_span(
  query: Query,
  position: Int,
  so_far: Outline,
  ahead: [Frozen<Record>],
) {
  decreases (max(query.steps.size - position, 0), ahead.size)
  claim outcomes(query, position, so_far, ahead)
    == outcomes(unlimited(query), position, so_far, ahead)

  step = query.steps.get(position) else return
  if window_end(query, position, so_far) is some(end) {
    outcomes_ignore_span(query, position + 1, so_far.silent_until(end), ahead)
  }

  if ahead.size > 0 {
    outcomes_ignore_span(query, position + 1, so_far.taking(ahead[0], step), ahead[1..])
    outcomes_ignore_span(query, position, so_far, ahead[1..])
  }
}
