// Runs one query over batches of records, and puts each batch in an order that its arrival can't
// affect.
import ./attempts { Attempts, Match }
import ./clock { Instant }
import ./matcher { Future, Matcher, copies }
import ./meaning { Outline }
import ./plan { Query }
import ./records { Record }

pub type Tracker {
  matcher: Matcher,
  pub readonly given: ProofOnly<List<Frozen<Record>>> = proof_only([]),
  pub readonly returned: ProofOnly<List<Outline>> = proof_only([]),
  pub readonly horizon: ProofOnly<Instant?> = proof_only(none),  // It has every record before this.
  log: ProofOnly<List<Frozen<Record>>> = proof_only([]),
}
  claim meaning.is_log_of(@matcher.attempts.query, @log, @given)
  claim every record in @given { @horizon is some(time) and record.time < time }
  claim every limit: Instant {
    if (@horizon else limit) <= limit { @matcher.is_decided_by(limit) }
  }

  // However the logs go on, the matches will be those that it has returned and those that it
  // expects.
  claim every future: Future {
    if @horizon is none or future.starts_from(@horizon) {
      meaning.matches(@matcher.attempts.query, @log + future.ahead).count_of(future.sought)
        == @returned.count_of(future.sought) + @matcher.expects(future)
    }
  }

pub spec fn Tracker.query(self) -> Query { @matcher.attempts.query }

pub spec fn Tracker.is_ready_for(self, batch: [Frozen<Record>]) -> Bool {
  every record in batch {
    if @horizon is some(time) { record.time >= time }
  }
}

pub spec fn outlines(matches: [Match]) -> [Outline] { matches.map(found => found.outline()) }

pub fn Tracker.new(take query: Query) -> Tracker {
  proved require meaning.can_start(query)
  claim result.query() == query and result.horizon is none
  claim result.given.size == 0 and result.returned.size == 0

  Tracker { matcher: Matcher.new(query) }
}

// Takes the rest of the records that are before the horizon, and returns the matches that no later
// record can change.
pub fn Tracker.advance(edit self, batch: [Frozen<Record>], horizon: Instant) -> List<Match> {
  proved require @is_ready_for(batch) and every record in batch { record.time < horizon }
  proved require if @horizon is some(earlier) { earlier <= horizon }
  claim @query() == (old self).query() and @horizon == horizon
  claim @given == old @given + batch and @returned == old @returned + outlines(result)
  claim every found in result { found.is_decided_by(horizon) }

  log = feed(edit @matcher, batch)
  @matcher.close_windows(horizon)
  found = @matcher.collect()
  proof meaning.logs_join(@matcher.attempts.query, @log, @given, log, batch)
  prove every record in log { batch.has(record) }
  prove every future: Future {
    if future.starts_from(horizon) {
      meaning.matches(@matcher.attempts.query, @log + log + future.ahead).count_of(future.sought)
        == (@returned + outlines(found)).count_of(future.sought) + @matcher.expects(future)
    }
  } by {
    prove old @horizon is none or future.after(log).starts_from(old @horizon)
    prove @log + log + future.ahead == @log + future.after(log).ahead
  }

  @log = proof_only(@log + log)
  @given = proof_only(@given + batch)
  @returned = proof_only(@returned + outlines(found))
  @horizon = proof_only(horizon)
  found
}

// Takes the last records, and returns the remaining matches, as if nothing more could come.
pub fn Tracker.finish(take self, batch: [Frozen<Record>]) -> List<Match> {
  proved require @is_ready_for(batch)
  claim meaning.are_the_matches(@returned + outlines(result), @query(), @given + batch)

  spec before = self
  var rest = @matcher
  log = feed(edit rest, batch)
  rest.close_windows(none)
  spec closed = rest
  found = rest.collect()
  proof meaning.logs_join(before.query(), before.log, before.given, log, batch)
  prove every record in log { batch.has(record) }
  prove every sought: Outline {
    (before.returned + outlines(found)).count_of(sought)
      == meaning.matches(before.query(), before.log + log).count_of(sought)
  } by {
    future = Future { ahead: [], sought }
    prove before.horizon is none or future.after(log).starts_from(before.horizon)
    matcher.expects_no_more(closed, sought)
    prove outlines(found).count_of(sought) == copies(found, sought)
  }

  proof meaning.counts_agree(
    before.returned + outlines(found),
    before.query(),
    before.given + batch,
    meaning.Log { records: before.log + log },
  )
  found
}

// The result is the order that it took them in.
fn feed(edit matcher: Matcher, batch: [Frozen<Record>]) -> ProofOnly<List<Frozen<Record>>> {
  claim matcher.attempts.query == old matcher.attempts.query
  claim meaning.is_log_of(matcher.attempts.query, result, batch)
  claim every future: Future {
    matcher.expects(future) == (old matcher).expects(future.after(result))
  }

  claim every limit: Instant {
    if (old matcher).is_decided_by(limit) and batch.all(record => record.time < limit) {
      matcher.is_decided_by(limit)
    }
  }

  ranked = in_order(matcher.attempts, batch)
  spec log = records_of(ranked)
  for at, each in ranked {
    matcher.accept(each.record)
    prove every future: Future {
      matcher.expects(future) == (old matcher).expects(future.after(log[..at + 1]))
    } by {
      prove future.after([each.record]).after(log[..at]) == future.after(log[..at + 1])
    }
  }

  proof_only(log)
}

type Ranked { record: Frozen<Record>, rank: Size }

spec fn records_of(ranked: [Ranked]) -> [Frozen<Record>] { ranked.map(each => each.record) }

fn in_order(attempts: Attempts, batch: [Frozen<Record>]) -> List<Ranked> {
  claim meaning.is_log_of(attempts.query, records_of(result), batch)

  var ranked = List<Ranked>()
  for at, record in batch {
    invariant records_of(ranked)
      == batch[..at].filter(each => meaning.rank(attempts.query, each) is not none)
    invariant every each in ranked { meaning.rank(attempts.query, each.record) == each.rank }

    if attempts.rank(record) is some(rank) { ranked.push(Ranked { record, rank }) }
  }

  spec unsorted = ranked
  ranked.sort_with(goes_first)
  proof permutation_map(ranked, unsorted, each => each.record)
  ranked
}

// A shipment in the same second as its payment follows it, since the query mentions it later.
fn goes_first(a: Ranked, b: Ranked) -> Bool {
  if a.record.time != b.record.time { return a.record.time < b.record.time }
  if a.rank != b.rank { a.rank < b.rank } else { a.record.line < b.record.line }
}
