// Runs one query over batches of records, and puts each batch in an order that its arrival can't
// affect.
import ./attempts { Attempts, Match }
import ./clock { Instant }
import ./matcher { Future, Matcher, copies }
import ./meaning { Outline }
import ./plan { Query }
import ./records { Record }
import ./ties { Ranked, records_of }

pub type Tracker {
  matcher: Matcher,
  pub readonly given: ProofOnly<List<Frozen<Record>>> = proof_only([]),
  pub readonly returned: ProofOnly<List<Outline>> = proof_only([]),
  pub readonly horizon: ProofOnly<Instant?> = proof_only(none),  // It has every record before this.
  log: ProofOnly<List<Frozen<Record>>> = proof_only([]),
}
  claim meaning.is_log_of(@matcher.attempts.query, @log, @given)
  claim @matcher.found.is_empty()
  claim every record in @given { @horizon is some(time) and record.time < time }
  claim every found in @returned {
    every record in found.records { @horizon is some(time) and record.time < time }
  }
  claim every limit: Instant {
    if (@horizon else limit) <= limit { @matcher.is_decided_by(limit) }
  }

  // However the logs go on, the matches will be those that it has returned and those that it
  // expects.
  claim every future: Future {
    if @is_ready_for(future.ahead) {
      due(@matcher.attempts.query, @log, future)
        == @returned.count_of(future.sought) + @matcher.expects(future)
    }
  }

// The copies of a candidate that the logs will give, unless a record that's been taken breaks it.
spec fn due(query: Query, log: [Frozen<Record>], future: Future) -> Int {
  future.unless_broken(
    query,
    log,
    meaning.candidates(query, log + future.ahead).count_of(future.sought),
  )
}

pub spec fn Tracker.query(self) -> Query { @matcher.attempts.query }

pub spec fn Tracker.is_ready_for(self, batch: [Frozen<Record>]) -> Bool {
  every record in batch {
    if @horizon is some(time) { record.time >= time }
  }
}

pub spec fn Tracker.is_spent(self) -> Bool { @horizon is some(time) and @is_done(time) }

pub spec fn outlines(matches: [Match]) -> [Outline] { matches.map(found => found.outline()) }

pub fn Tracker.new(take query: Query) -> Tracker {
  proved require meaning.can_start(query)
  claim result.query() == query and result.horizon is none
  claim result.given.size == 0 and result.returned.size == 0

  Tracker { matcher: Matcher.new(query) }
}

// Takes the rest of the records that are before the horizon, and returns the matches that no later
// record can change.
pub fn Tracker.advance(edit self, batch: [Frozen<Record>], horizon: Instant) -> List<Match> {
  proved require @is_ready_for(batch) and every record in batch { record.time < horizon }
  proved require if @horizon is some(earlier) { earlier <= horizon }
  claim @query() == (old self).query() and @horizon == horizon
  claim @given == old @given + batch and @returned == old @returned + outlines(result)
  claim every found in result { found.is_decided_by(horizon) }
  claim if (old self).is_spent() { @is_spent() and result.is_empty() }

  spec before = self
  log = feed(edit @matcher, batch)
  spec fed = @matcher
  @matcher.close_windows(horizon)
  found = @matcher.collect()
  proof meaning.logs_join(@matcher.attempts.query, @log, @given, log, batch)
  prove every record in log { batch.has(record) }
  prove every future: Future {
    if future.ahead.all(record => record.time >= horizon) {
      due(@matcher.attempts.query, @log + log, future)
        == (@returned + outlines(found)).count_of(future.sought) + @matcher.expects(future)
    }
  } by {
    batch_is_counted(before, log, fed, future)
  }

  prove every each in found { each.is_decided_by(horizon) }
  prove every at in 0..found.size {
    every record in outlines(found)[at].records { record.time < horizon }
  }

  @log = proof_only(@log + log)
  @given = proof_only(@given + batch)
  @returned = proof_only(@returned + outlines(found))
  @horizon = proof_only(horizon)
  found
}

// Whether no attempt is open, and no record from the horizon on could begin one.
pub fn Tracker.is_done(self, horizon: Instant) -> Bool {
  @matcher.attempts.query.span.is_over_at(horizon) and @matcher.attempts.by_id.is_empty()
}

// Takes the last records, and returns the remaining matches, as if nothing more could come.
pub fn Tracker.finish(take self, batch: [Frozen<Record>]) -> List<Match> {
  proved require @is_ready_for(batch)
  claim meaning.are_the_matches(@returned + outlines(result), @query(), @given + batch)
  claim if @is_spent() { result.is_empty() }

  spec before = self
  var rest = @matcher
  log = feed(edit rest, batch)
  spec fed = rest
  rest.close_windows(none)
  spec closed = rest
  found = rest.collect()
  proof meaning.logs_join(before.query(), before.log, before.given, log, batch)
  prove every record in log { batch.has(record) }
  prove every sought: Outline {
    (before.returned + outlines(found)).count_of(sought)
      == meaning.matches(before.query(), before.log + log).count_of(sought)
  } by {
    future = Future { ahead: [], sought }
    batch_is_counted(before, log, fed, future)
    matcher.expects_no_more(closed, sought)
    prove outlines(found).count_of(sought) == copies(found, sought)
  }

  // Two lists with as many copies of each match have the same matches.
  proof meaning.counts_agree(
    before.returned + outlines(found),
    before.query(),
    before.given + batch,
    meaning.Log { records: before.log + log },
  )
  found
}

// `fed` is what the matcher `before` became by taking the log and dropping what its ties break.
spec fn has_taken(fed: Matcher, before: Matcher, log: [Frozen<Record>]) -> Bool {
  every future: Future {
    if future.follows(before.attempts.query, log, before.expects(future.after(log))) {
      fed.expects(future)
        == future.unless_broken(before.attempts.query, log, before.expects(future.after(log)))
    }
  }
}

proof fn batch_is_counted(before: Tracker, log: [Frozen<Record>], fed: Matcher, future: Future) {
  require before.is_ready_for(log), has_taken(fed, before.matcher, log)
  require before.is_ready_for(future.ahead), meaning.all_precede(log, future.ahead)
  claim due(before.query(), before.log + log, future)
    == before.returned.count_of(future.sought) + fed.expects(future)

  (query, sought) = (before.query(), future.sought)
  whole = before.log + log + future.ahead
  prove before.is_ready_for(future.after(log).ahead)
  meaning.breakers_join(query, sought.records, before.log, log)
  if before.returned.has(sought) { meaning.breaker_is_tied(query, sought.records, log) }
  if meaning.candidates(query, whole).has(sought) {
    meaning.candidate_is_from_log(sought, query, whole)
    prove every record in before.log { before.given.has(record) }
    prove ties.is_possible(query, sought.records, log)
  }
}

// The result is the order that it took them in.
fn feed(edit matcher: Matcher, batch: [Frozen<Record>]) -> ProofOnly<List<Frozen<Record>>> {
  proved require every record in batch { matcher.is_decided_by(record.time) }
  claim matcher.attempts.query == old matcher.attempts.query
  claim meaning.is_log_of(matcher.attempts.query, result, batch)
  claim has_taken(matcher, old matcher, result)
  claim if batch.all(record => matcher.attempts.query.span.is_over_at(record.time))
      and (old matcher).is_idle() {
    matcher.is_idle()
  }

  claim every limit: Instant {
    if (old matcher).is_decided_by(limit) and batch.all(record => record.time < limit) {
      matcher.is_decided_by(limit)
    }
  }

  ranked = in_order(matcher.attempts, batch)
  spec log = records_of(ranked)
  first_new = matcher.attempts.next_id
  for at, each in ranked {
    invariant matcher.only_adds_new(old matcher)

    matcher.accept(each.record)
    prove every future: Future {
      matcher.expects(future) == (old matcher).expects(future.after(log[..at + 1]))
    } by {
      prove future.after([each.record]).after(log[..at]) == future.after(log[..at + 1])
    }
  }

  prove every record in log { batch.has(record) }
  matcher.drop_broken_by_ties(ranked, first_new)
  proof_only(log)
}

fn in_order(attempts: Attempts, batch: [Frozen<Record>]) -> List<Ranked> {
  claim meaning.is_log_of(attempts.query, records_of(result), batch)
  claim ties.are_ranked(attempts.query, result)

  var ranked = List<Ranked>()
  for at, record in batch {
    invariant records_of(ranked)
      == batch[..at].filter(each => meaning.rank(attempts.query, each) is not none)
    invariant every each in ranked { meaning.rank(attempts.query, each.record) == each.rank }

    if attempts.rank(record) is some(rank) { ranked.push(Ranked { record, rank }) }
  }

  spec unsorted = ranked
  ranked.sort_with(goes_first)
  proof permutation_map(ranked, unsorted, each => each.record)
  ranked
}

// A shipment in the same second as its payment follows it, since the query mentions it later.
fn goes_first(a: Ranked, b: Ranked) -> Bool {
  if a.record.time != b.record.time { return a.record.time < b.record.time }
  if a.rank != b.rank { a.rank < b.rank } else { a.record.line < b.record.line }
}
