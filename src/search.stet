// Runs all of a plan's queries over records as they arrive, and decides which matches are certain.
part proofs/reordering

import ./attempts { Match }
import ./clock { Instant, Length, Watermark }
import ./meaning { Outline }
import ./plan { Query }
import ./records { Record }
import ./reorder { Reorder }
import ./tracker { Tracker, outlines }
import ./truth

// An undecided match would be confirmed by a timestamp after the one that it holds.
pub type Verdict = confirmed | undecided(Instant)

pub data Finding { query: Size, found: Match, verdict: Verdict }

// A match is confirmed exactly when it has no absence, or the newest timestamp has passed the end
// of its absences plus the lateness.
spec fn is_judged_rightly(finding: Finding, watermark: Watermark) -> Bool {
  end = finding.found.absent_until else return finding.verdict is :confirmed
  match finding.verdict {
    :confirmed => watermark.newest is some(newest) and newest > end + watermark.lateness
    :undecided(until) => until == end + watermark.lateness
      and not (watermark.newest is some(newest) and newest > until)
  }
}

fn verdict_on(found: Match, watermark: Watermark) -> Verdict {
  if found.absent_until is some(end) and not watermark.has_passed(end) {
    return :undecided(end + watermark.lateness)
  }

  :confirmed
}

// The matches that these findings give for one of the queries.
pub spec fn matches_for(findings: [Finding], query: Int) -> [Outline] {
  findings.filter(finding => finding.query == query).map(finding => finding.found.outline())
}

// For the proofs, it remembers the records that were in time, and the findings that it has
// returned.
pub type Search {
  reorder: Reorder,
  trackers: List<Tracker>,
  pub readonly is_done: Bool = false,  // It has returned every match, whatever records come next.
  pub readonly queries: ProofOnly<List<Query>>,
  pub readonly accepted: ProofOnly<List<Frozen<Record>>> = proof_only([]),
  pub readonly reported: ProofOnly<List<Finding>> = proof_only([]),
}
  claim is_permutation(@accepted, shared(@reorder.released + @reorder.records()))
  claim @trackers.size == @queries.size and every query in @queries { meaning.can_start(query) }
  claim every query, each in @trackers {
    each.query() == @queries[query]
      and each.given == shared(@reorder.released)
      and is_permutation(each.returned, matches_for(@reported, query))
  }

  // No tracker has gone past a record that's held, or one that could still be let in.
  claim every each in @trackers {
    if each.horizon is some(time) {
      @reorder.watermark.newest is some(newest)
        and time + @reorder.watermark.lateness <= newest
        and every record in @reorder.records() { time <= record.time }
    }
  }

  claim every method {
    @queries == old @queries and @watermark().lateness == (old self).watermark().lateness
  }

  // It's never done without an --until, or before the logs have reached that plus the lateness.
  claim if @is_done {
    are_spent(@trackers) and @reorder.watermark.newest is not none
  }
  claim if @is_done {
    every query in @queries {
      query.span.until is some(until)
        and @reorder.watermark.newest is some(newest)
        and newest >= until + @reorder.watermark.lateness
    }
  }

  // Stopping once it's done loses nothing: if it were given more, it would return no more.
  claim every method {
    if old @is_done { @is_done and @reported == old @reported }
  }

pub fn Search.new(queries: [Query], lateness: Length) -> Search {
  proved require every query in queries { meaning.can_start(query) }
  claim result.queries == queries and result.watermark() == Watermark.new(lateness)
  claim result.accepted.size == 0 and result.reported.size == 0

  Search {
    reorder: Reorder.new(lateness),
    trackers: queries.map(query => Tracker.new(query)),
    queries: proof_only(queries),
  }
}

pub fn Search.watermark(self) -> Watermark { @reorder.watermark }

// Notes the timestamp of a line that has no record to match.
pub fn Search.see(edit self, time: Instant) {
  claim @watermark().newest == max((old self).watermark().newest else time, time)
  claim @accepted == old @accepted and @reported == old @reported

  @reorder.see(time)
}

// Returns false, and leaves the record out, if it's too late.
pub fn Search.add(edit self, take record: Record) -> Bool {
  spec before = (old self).watermark()
  claim result != (before.newest is some(newest) and newest - record.time > before.lateness)
  claim @watermark().newest == max(before.newest else record.time, record.time)
  claim @accepted == old @accepted + if result { shared([record]) } else { [] }
  claim @reported == old @reported

  spec added = record
  if not @reorder.add(record) {
    proof permutation_map(
      @reorder.released + @reorder.records(),
      old @reorder.released + (old @reorder).records(),
      each => Frozen.of(each),
    )
    return false
  }

  proof permutation_map(
    @reorder.released + @reorder.records(),
    old @reorder.released + (old @reorder).records() + [added],
    each => Frozen.of(each),
  )
  @accepted = proof_only(@accepted + shared([added]))
  true
}

// Returns the matches that no record still to come can change, and that weren't returned before.
pub fn Search.settle(edit self) -> List<Finding> {
  claim every finding in result { is_judged_rightly(finding, (old self).watermark()) }
  claim every finding in result { finding.verdict is :confirmed }
  claim @reported == old @reported + result
  claim @accepted == old @accepted and @watermark() == (old self).watermark()

  watermark = @watermark()
  horizon = watermark.horizon() else return []
  released = @reorder.release()
  spec batch = released
  proof permutation_map(
    @reorder.released + @reorder.records(),
    old @reorder.released + (old @reorder).records(),
    each => Frozen.of(each),
  )
  prove every record in batch { (old @reorder).records().has(record) }
  findings = advance_all(edit @trackers, share(released), horizon, watermark)
  prove every at, each in @trackers {
    is_permutation(each.returned, matches_for(@reported + findings, at))
  } by {
    reports_add_up((old @trackers)[at].returned, @reported, findings, at)
  }

  @reported = proof_only(@reported + findings)
  @is_done = @trackers.all(each => each.is_done(horizon))
  findings
}

// Returns the remaining matches when the input stops. Only these can be undecided.
pub fn Search.finish(take self) -> List<Finding> {
  // With those that it has already reported, they're each match of each query, once. That includes
  // every match whose absence is still open.
  claim every at, query in @queries {
    meaning.are_the_matches(matches_for(@reported + result, at), query, @accepted)
  }

  // None says that an event didn't come when it did, or is judged by too early an end.
  claim every at, query in @queries {
    every found in matches_for(@reported + result, at) { truth.is_true(found, query, @accepted) }
  } by {
    truth.matches_are_true(matches_for(@reported + result, at), query, @accepted)
  }

  claim every finding in result { is_judged_rightly(finding, (old self).watermark()) }
  claim if old @is_done { result.is_empty() }

  spec before = self
  watermark = @watermark()
  trackers = take @trackers
  rest = (take @reorder).finish()
  spec batch = rest
  proof permutation_map(
    before.reorder.released + before.reorder.records(),
    before.reorder.released + batch,
    each => Frozen.of(each),
  )
  prove every record in batch { before.reorder.records().has(record) }
  findings = finish_all(trackers, share(rest), watermark)
  prove every at, query in before.queries {
    meaning.are_the_matches(matches_for(before.reported + findings, at), query, before.accepted)
  } by {
    reports_add_up(before.trackers[at].returned, before.reported, findings, at)
    prove before.trackers[at].given + shared(batch) == shared(before.reorder.released + batch)
    prove is_permutation(shared(before.reorder.released + batch), before.accepted)
    meaning.order_is_ignored(
      before.trackers[at].returned + matches_for(findings, at),
      matches_for(before.reported + findings, at),
      query,
      before.trackers[at].given + shared(batch),
      before.accepted,
    )
  }

  findings
}

fn advance_all(
  edit trackers: List<Tracker>,
  batch: [Frozen<Record>],
  horizon: Instant,
  watermark: Watermark,
) -> List<Finding> {
  proved require every each in trackers {
    each.is_ready_for(batch) and if each.horizon is some(earlier) { earlier <= horizon }
  }

  proved require every record in batch { record.time < horizon }
  proved require watermark.newest == horizon + watermark.lateness
  claim trackers.size == old trackers.size
  claim every query, each in trackers {
    each.query() == (old trackers)[query].query()
      and each.horizon == horizon
      and each.given == (old trackers)[query].given + batch
      and is_permutation(each.returned, (old trackers)[query].returned + matches_for(result, query))
  }

  claim every finding in result {
    is_judged_rightly(finding, watermark) and finding.verdict is :confirmed
  }

  claim if are_spent(old trackers) { are_spent(trackers) and result.is_empty() }

  var findings = List<Finding>()
  for query in 0..trackers.size {
    invariant trackers.size == old trackers.size
    invariant every later in query..trackers.size {
      identical(trackers[later], (old trackers)[later])
    }

    invariant every done in 0..query {
      trackers[done].query() == (old trackers)[done].query()
        and trackers[done].horizon == horizon
        and trackers[done].given == (old trackers)[done].given + batch
        and trackers[done].returned == (old trackers)[done].returned + matches_for(findings, done)
    }

    invariant every finding in findings {
      finding.query < query
        and is_judged_rightly(finding, watermark)
        and finding.verdict is :confirmed
    }

    invariant if are_spent(old trackers) { are_spent(trackers) and findings.is_empty() }

    judge(edit findings, query, trackers[query].advance(batch, horizon), watermark)
  }

  in_order(findings)
}

fn finish_all(
  take trackers: List<Tracker>,
  batch: [Frozen<Record>],
  watermark: Watermark,
) -> List<Finding> {
  proved require every each in trackers { each.is_ready_for(batch) }
  claim every query, each in trackers {
    meaning.are_the_matches(
      each.returned + matches_for(result, query),
      each.query(),
      each.given + batch,
    )
  }

  claim every finding in result { is_judged_rightly(finding, watermark) }
  claim if are_spent(trackers) { result.is_empty() }

  spec before = trackers
  var findings = List<Finding>()
  for query, each in take trackers {
    invariant every done in 0..query {
      meaning.are_the_matches(
        before[done].returned + matches_for(findings, done),
        before[done].query(),
        before[done].given + batch,
      )
    }

    invariant every finding in findings {
      finding.query < query and is_judged_rightly(finding, watermark)
    }

    invariant if are_spent(before) { findings.is_empty() }

    judge(edit findings, query, each.finish(batch), watermark)
  }

  spec unsorted = findings
  sorted = in_order(findings)
  prove every query, each in before {
    meaning.are_the_matches(
      each.returned + matches_for(sorted, query),
      each.query(),
      each.given + batch,
    )
  } by {
    meaning.order_is_ignored(
      each.returned + matches_for(unsorted, query),
      each.returned + matches_for(sorted, query),
      each.query(),
      each.given + batch,
      each.given + batch,
    )
  }

  sorted
}

spec fn are_spent(trackers: [Tracker]) -> Bool {
  every each in trackers { each.is_spent() }
}

proof fn reports_add_up(returned: [Outline], reported: [Finding], more: [Finding], query: Int) {
  require is_permutation(returned, matches_for(reported, query))
  claim is_permutation(returned + matches_for(more, query), matches_for(reported + more, query))

  prove matches_for(reported + more, query)
    == matches_for(reported, query) + matches_for(more, query)
}

pub spec fn shared(records: [Record]) -> [Frozen<Record>] {
  records.map(record => Frozen.of(record))
}

fn share(take records: List<Record>) -> List<Frozen<Record>> {
  claim result == shared(records)

  var frozen = List<Frozen<Record>>()
  for record in take records { frozen.push(Frozen.of(record)) }
  frozen
}

fn judge(
  edit findings: List<Finding>,
  query: Size,
  take matches: List<Match>,
  watermark: Watermark,
) {
  claim every each: Size {
    matches_for(findings, each)
      == matches_for(old findings, each) + if each == query { outlines(matches) } else { [] }
  }

  claim every finding in findings {
    (old findings).has(finding)
      or (finding.query == query
        and matches.has(finding.found)
        and is_judged_rightly(finding, watermark))
  }

  for found in take matches {
    verdict = verdict_on(found, watermark)
    findings.push(Finding { query, found, verdict })
  }
}

// Sorting makes the output the same however the arrivals split it among calls.
fn in_order(take findings: List<Finding>) -> List<Finding> {
  claim is_permutation(result, findings)
  claim every query: Size {
    is_permutation(matches_for(result, query), matches_for(findings, query))
  }

  findings.sort_with(is_reported_before)
  findings
}

fn is_reported_before(a: Finding, b: Finding) -> Bool {
  if (a.found.end, a.query) != (b.found.end, b.query) {
    return (a.found.end, a.query) < (b.found.end, b.query)
  }

  for at, left in a.found.records {
    right = b.found.records[at]
    if left.time != right.time { return left.time < right.time }
    if left.line != right.line { return left.line < right.line }
  }

  false
}
