// Counts the matches that a matcher's attempts will give, even partway through offering a record.
part of matcher

// The attempts have yet to meet `record` as each of the first `unmet` of the query's patterns, and
// those in `pending` as the next pattern too. The future comes after that record.
spec data View {
  future: Future,
  record: Frozen<Record>? = none,
  unmet: Int = 0,
  pending: [AttemptId] = [],
}

spec fn offering(future: Future, record: Frozen<Record>, unmet: Int) -> View {
  View { future, record, unmet }
}

spec fn View.owing(self, pending: [AttemptId]) -> View { View { ..self, pending } }

// A new attempt isn't among those that are pending.
spec fn View.suits(self, matcher: Matcher) -> Bool {
  every id in @pending { id < matcher.attempts.next_id }
}

// Each attempt that was waiting is still there, unchanged.
spec fn Matcher.keeps_all(self, before: Matcher) -> Bool {
  @attempts.next_id >= before.attempts.next_id
    and every id, attempt in before.attempts.by_id { @attempts.by_id.get(id) == attempt }
}

// No attempt has changed but this one.
spec fn Matcher.keeps_others(self, before: Matcher, id: AttemptId) -> Bool {
  @attempts.next_id >= before.attempts.next_id and every other, attempt in before.attempts.by_id {
    other == id or @attempts.by_id.get(other) == attempt
  }
}

// The copies of the sought match that have been found, or that the attempts will give.
spec fn Matcher.worth(self, view: View) -> Int {
  copies(@found, view.future.sought) + shares(@attempts, @attempts.next_id, view)
}

spec fn shares(attempts: Attempts, below: AttemptId, view: View) -> Int {
  claim result >= 0

  if below <= 0 {
    0
  } else {
    shares(attempts, below - 1, view) + share(attempts, below - 1, view)
  }
}

spec fn share(attempts: Attempts, id: AttemptId, view: View) -> Int {
  attempt = attempts.by_id.get(id) else return 0
  unmet = if view.pending.has(id) { view.unmet + 1 } else { view.unmet }
  worth_at(attempts.query, attempt.step, attempt.so_far.outline(), view.future, view.record, unmet)
}

spec fn worth_of(query: Query, step: Int, so_far: Outline, view: View) -> Int {
  worth_at(query, step, so_far, view.future, view.record, view.unmet)
}

spec fn worth_of_taking(query: Query, attempt: Attempt, record: Frozen<Record>, view: View) -> Int {
  step = query.steps.get(attempt.step) else return 0
  worth_of(query, attempt.step + 1, attempt.so_far.outline().taking(record, step), view)
}

spec fn ways(query: Query, step: Int, so_far: Outline, future: Future) -> Int {
  meaning.outcomes(query, step, so_far, future.ahead).count_of(future.sought)
}

// Whether the record fits one of the first `unmet` patterns that has this step and this part.
spec fn meets(
  query: Query,
  position: Int,
  so_far: Outline,
  record: Record,
  unmet: Int,
  is_forbidden: Bool,
) -> Bool {
  context = Context { variables: query.variables, records: so_far.records }
  any at, mention in meaning.mentions(query.steps) {
    at < unmet
      and mention.step == position
      and mention.is_forbidden == is_forbidden
      and meaning.fits(mention.pattern, context, record)
  }
}

// An attempt's copies: those from taking the offered record, and those from waiting on.
spec fn worth_at(
  query: Query,
  position: Int,
  so_far: Outline,
  future: Future,
  offered: Frozen<Record>?,
  unmet: Int,
) -> Int {
  record = offered else return ways(query, position, so_far, future)
  step = query.steps.get(position) else return ways(query, position, so_far, future)
  is_wanted = meets(query, position, so_far, record, unmet, false)
  is_ended =
    meets(query, position, so_far, record, unmet, true) or (is_wanted and not step.takes_every)
  (if is_wanted {
    ways(query, position + 1, so_far.taking(record, step), future)
  } else {
    0
  }) + (if is_ended { 0 } else { ways(query, position, so_far, future) })
}

// Two totals differ only by the one share that differs.
proof fn shares_agree(
  a: Attempts,
  view_a: View,
  b: Attempts,
  view_b: View,
  below: AttemptId,
  id: AttemptId,
) {
  require id >= 0
  require every other in 0..below {
    other == id or share(a, other, view_a) == share(b, other, view_b)
  }

  claim shares(a, below, view_a) - shares(b, below, view_b)
    == if id < below { share(a, id, view_a) - share(b, id, view_b) } else { 0 }

  if below > 0 { shares_agree(a, view_a, b, view_b, below - 1, id) }
}

// A record that no pattern has met yet is as good as one that's still ahead.
proof fn offer_begins(matcher: Matcher, record: Frozen<Record>, future: Future) {
  require matcher.has_closed(record.time)

  spec before = View { future: future.after([record]) }
  spec begun = offering(future, record, matcher.attempts.mentions().size)
  claim matcher.worth(before) == matcher.worth(begun)

  prove every id, attempt in matcher.attempts.by_id {
    share(matcher.attempts, id, before) == share(matcher.attempts, id, begun)
  } by {
    record_is_unmet(matcher.attempts.query, attempt.step, attempt.so_far.outline(), record, future)
  }
}

proof fn record_is_unmet(
  query: Query,
  position: Int,
  so_far: Outline,
  record: Frozen<Record>,
  future: Future,
) {
  require 0 <= position < query.steps.size
  require if meaning.window_end(query, position, so_far) is some(end) { record.time <= end }

  spec all = meaning.mentions(query.steps).size
  claim ways(query, position, so_far, future.after([record]))
    == worth_at(query, position, so_far, future, record, all)

  context = Context { variables: query.variables, records: so_far.records }
  meaning.mentions_are_complete(query.steps, position, context, record)
}

// No attempt waits at the first step, so the first pattern makes no difference to them.
proof fn offer_ends(matcher: Matcher, record: Frozen<Record>, future: Future) {
  claim matcher.worth(offering(future, record, 1)) == matcher.worth(View { future })

  meaning.mentions_start(matcher.attempts.query)
}

// What an attempt gains and loses as it meets the record.
proof fn one_is_met(
  matcher: Matcher,
  record: Frozen<Record>,
  mention: Size,
  id: AttemptId,
  others: [AttemptId],
  future: Future,
) {
  require mention < matcher.attempts.mentions().size
  require matcher.attempts.is_met(id, mention, record), not others.has(id)

  spec query = matcher.attempts.query
  spec before = offering(future, record, mention).owing([id] + others)
  spec met = offering(future, record, mention).owing(others)
  claim matcher.attempts.by_id.get(id) is some(attempt)
    and matcher.worth(before) - matcher.worth(met)
      == if matcher.attempts.mentions()[mention].is_forbidden {
        -share(matcher.attempts, id, met)
      } else {
        worth_of_taking(query, attempt, record, met)
          - if query.steps[attempt.step].takes_every { 0 } else { share(matcher.attempts, id, met) }
      }

  meaning.mentions_are_ordered(query.steps)
  shares_agree(matcher.attempts, before, matcher.attempts, met, matcher.attempts.next_id, id)
}

// Once every window has closed, an attempt that's left is waiting for an event that won't come.
pub proof fn expects_no_more(matcher: Matcher, sought: Outline) {
  require matcher.has_closed(none)

  spec future = Future { ahead: [], sought }
  claim matcher.expects(future) == copies(matcher.found, sought)
}

spec fn is_attempt_broken(attempts: Attempts, id: AttemptId, log: [Frozen<Record>]) -> Bool {
  attempts.by_id.get(id) is some(attempt)
    and meaning.is_broken(attempts.query, attempt.so_far.records, log)
}

// An attempt gives no copies of a match unless these records break both, or neither.
proof fn fates_are_shared(
  attempts: Attempts,
  id: AttemptId,
  log: [Frozen<Record>],
  future: Future,
) {
  require meaning.all_precede(log, future.ahead)
  claim if attempts.by_id.get(id) is some(attempt) and share(attempts, id, View { future }) != 0 {
    meaning.is_broken(attempts.query, future.sought.records, log)
      == meaning.is_broken(attempts.query, attempt.so_far.records, log)
  }

  attempt = attempts.by_id.get(id) else return
  if share(attempts, id, View { future }) == 0 { return }

  meaning.outcome_goes_on(
    future.sought,
    attempts.query,
    attempt.step,
    attempt.so_far.outline(),
    future.ahead,
  )
  meaning.outcome_shares_fate(
    attempts.query, future.sought.records, attempt.so_far.records, future.ahead, log,
  )
}

// A matcher that holds nothing that these records break expects no match that they do.
proof fn none_is_expected(matcher: Matcher, log: [Frozen<Record>], future: Future) {
  spec query = matcher.attempts.query

  require meaning.all_precede(log, future.ahead),
    meaning.is_broken(query, future.sought.records, log)
  require every found in matcher.found { not meaning.is_broken(query, found.records, log) }
  require every _, attempt in matcher.attempts.by_id {
    not meaning.is_broken(query, attempt.so_far.records, log)
  }

  claim matcher.expects(future) == 0

  prove every id in 0..matcher.attempts.next_id {
    share(matcher.attempts, id, View { future }) == 0
  } by {
    fates_are_shared(matcher.attempts, id, log, future)
  }

  if meaning.candidates(query, future.ahead).has(future.sought) {
    meaning.candidate_is_from_log(future.sought, query, future.ahead)
    meaning.breaker_is_tied(query, future.sought.records, log)
  }
}
