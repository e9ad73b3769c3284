// Finds one query's matches in records that are already in time order.
//
// Each record in the query's span that fits the first step begins an attempt, which then waits at
// each later step in turn. The claims say that only `drop_broken_by_ties` changes `expects`, which
// is the candidates that have been found and those that the attempts and the records ahead will
// give. A second claim on each method says that no absence is accepted until its end has been
// passed.
part proofs/matcher

import ./attempts { Attempt, AttemptId, Attempts, Match }
import ./clock { Instant }
import ./meaning { Context, Mention, Outline }
import ./plan { Query }
import ./records { Record }
import ./ties { Ranked, Ties, records_of }

pub type Matcher { pub readonly attempts: Attempts, pub readonly found: List<Match> = [] }
  claim meaning.can_start(@attempts.query)
  claim every method {
    @attempts.query == old @attempts.query and @only_adds_new(old self)
  }

// Any way that the log might go on, and any match whose copies are to be counted.
pub spec data Future { ahead: [Frozen<Record>], sought: Outline }

pub spec fn Future.after(self, log: [Frozen<Record>]) -> Future {
  Future { ..self, ahead: log + @ahead }
}

// If there's no horizon, the input has stopped.
pub spec fn Future.starts_from(self, horizon: Int?) -> Bool {
  @ahead.size == 0 or (horizon is some(time) and @ahead[0].time >= time)
}

// It comes after a batch, and a matcher that has taken that batch could expect this many copies.
pub spec fn Future.follows(self, query: Query, batch: [Frozen<Record>], expected: Int) -> Bool {
  meaning.all_precede(batch, @ahead)
    and (expected == 0 or ties.is_possible(query, @sought.records, batch))
}

pub spec fn Future.unless_broken(self, query: Query, log: [Frozen<Record>], expected: Int) -> Int {
  if meaning.is_broken(query, @sought.records, log) { 0 } else { expected }
}

// How many copies of a candidate will have been found, once the records ahead have been taken.
pub spec fn Matcher.expects(self, future: Future) -> Int {
  @worth(View { future })
    + meaning.candidates(@attempts.query, future.ahead).count_of(future.sought)
}

pub fn Matcher.new(take query: Query) -> Matcher {
  proved require meaning.can_start(query)
  claim result.attempts.query == query
  claim every future: Future {
    result.expects(future) == meaning.candidates(query, future.ahead).count_of(future.sought)
  }

  Matcher { attempts: Attempts.new(query) }
}

// Takes the next record.
pub fn Matcher.accept(edit self, record: Frozen<Record>) {
  claim every future: Future {
    @expects(future) == (old self).expects(future.after([record]))
  }

  claim every limit: Instant {
    if (old self).is_decided_by(limit) and record.time < limit { @is_decided_by(limit) }
  }

  claim if (old self).is_idle() and @attempts.query.span.is_over_at(record.time) { @is_idle() }

  @close_windows(record.time)
  @offer(record)
}

// Ends each wait whose deadline is before the horizon, or every one if there's none, earliest
// first. That fails a step that wants an event, and completes one that's only an absence.
pub fn Matcher.close_windows(edit self, horizon: Instant?) {
  claim every future: Future {
    if future.starts_from(horizon) { @expects(future) == (old self).expects(future) }
  }

  claim every limit: Instant {
    if (old self).is_decided_by(limit) and horizon is some(time) and time <= limit {
      @is_decided_by(limit)
    }
  }

  claim @has_closed(horizon)
  claim if (old self).is_idle() { @is_idle() }

  while @attempts.first_due() is some((deadline, id)) {
    if horizon is some(time) and deadline >= time { break }
    @expire(id, deadline)
  }
}

fn Matcher.expire(edit self, id: AttemptId, deadline: Instant) {
  proved require @attempts.by_id.get(id) is some(attempt) and attempt.deadline == deadline
  claim every future: Future {
    if future.starts_from(deadline + 1) {
      @worth(View { future }) == (old self).worth(View { future })
    }
  }

  claim every limit: Instant {
    if (old self).is_decided_by(limit) and deadline < limit { @is_decided_by(limit) }
  }

  Attempt { so_far, step, .. } = @withdraw(id)
  prove every future: Future {
    if future.starts_from(deadline + 1) {
      worth_of(@attempts.query, step, so_far.outline(), View { future })
        == if @attempts.query.steps[step].wanted is none {
          worth_of(@attempts.query, step + 1, so_far.outline().silent_until(deadline), View {
            future,
          })
        } else {
          0
        }
    }
  }

  if @attempts.query.steps[step].wanted is none {
    @proceed(Match { ..so_far, end: deadline, absent_until: deadline }, step + 1)
  }
}

// Drops what a tie among the batch's records breaks, once they've all been taken. By then a later
// record has often ended the attempt, so there's less to check. The attempts whose ids are below
// `first_new` were waiting before the batch.
pub fn Matcher.drop_broken_by_ties(edit self, batch: [Ranked], first_new: AttemptId) {
  spec query = (old @attempts).query
  spec log = records_of(batch)
  proved require ties.is_batch(query, batch)
  proved require every id, attempt in @attempts.by_id {
    id >= first_new or meaning.all_precede(attempt.so_far.records, log)
  }

  claim every future: Future {
    if future.follows(query, log, (old self).expects(future)) {
      @expects(future) == future.unless_broken(query, log, (old self).expects(future))
    }
  }

  claim every limit: Instant {
    if (old self).is_decided_by(limit) { @is_decided_by(limit) }
  }

  claim if (old self).is_idle() { @is_idle() }

  rivals = ties.rivals_in(@attempts.query, batch)
  prove every record in records_of(rivals) { log.has(record) }
  if not rivals.is_empty() { @drop_broken_by(rivals, first_new) }
}

fn Matcher.drop_broken_by(edit self, rivals: [Ranked], first_new: AttemptId) {
  spec query = (old @attempts).query
  spec log = records_of(rivals)
  proved require ties.are_ranked(query, rivals)
  proved require every id, attempt in @attempts.by_id {
    id >= first_new or meaning.all_precede(attempt.so_far.records, log)
  }

  claim every future: Future {
    if meaning.all_precede(log, future.ahead) {
      @expects(future) == future.unless_broken(query, log, (old self).expects(future))
    }
  } by {
    if meaning.is_broken(query, future.sought.records, log) { none_is_expected(self, log, future) }
  }

  claim every limit: Instant {
    if (old self).is_decided_by(limit) { @is_decided_by(limit) }
  }

  claim if (old self).is_idle() { @is_idle() }

  tied = Ties.new(@attempts, rivals)
  var broken = List<AttemptId>()
  for id in first_new..@attempts.next_id {
    invariant every other in broken { is_attempt_broken(@attempts, other, log) }
    invariant every other in first_new..id {
      if is_attempt_broken(@attempts, other, log) { broken.has(other) }
    }

    if @attempts.by_id.get(id) is some(attempt) and tied.break_absence_in(attempt.so_far.records) {
      broken.push(id)
    }
  }

  @found.retain(found => not tied.break_absence_in(found.records))

  prove every id, attempt in @attempts.by_id {
    meaning.is_broken(query, attempt.so_far.records, log) == broken.has(id)
  } by {
    if id < first_new { meaning.breaker_is_tied(query, attempt.so_far.records, log) }
  }

  for at, id in broken {
    invariant every found in @found { not meaning.is_broken(query, found.records, log) }
    invariant every other in broken[..at] { not @attempts.by_id.has(other) }
    invariant every other, attempt in @attempts.by_id {
      meaning.is_broken(query, attempt.so_far.records, log) == broken.has(other)
    }

    invariant every future: Future {
      if meaning.all_precede(log, future.ahead)
          and not meaning.is_broken(query, future.sought.records, log) {
        @worth(View { future }) == (old self).worth(View { future })
      }
    }

    spec before = self
    _ = @withdraw(id)
    prove every future: Future {
      if meaning.all_precede(log, future.ahead)
          and not meaning.is_broken(query, future.sought.records, log) {
        share(before.attempts, id, View { future }) == 0
      }
    } by {
      fates_are_shared(before.attempts, id, log, future)
    }
  }
}

// Returns the matches that were found since the last call.
pub fn Matcher.collect(edit self) -> List<Match> {
  claim result == old @found and @found.is_empty() and identical(@attempts, old @attempts)
  claim every future: Future {
    @expects(future) + copies(result, future.sought) == (old self).expects(future)
  }

  replace(edit @found, [])
}

// Going backward keeps an attempt from using one record for two steps, and lets a record that a
// step wants end the step's absence before it can count against it.
fn Matcher.offer(edit self, record: Frozen<Record>) {
  proved require @has_closed(record.time)
  claim every future: Future {
    @expects(future) == (old self).expects(future.after([record]))
  }

  claim every limit: Instant {
    if (old self).is_decided_by(limit) and record.time < limit { @is_decided_by(limit) }
  }

  claim if (old self).is_idle() and @attempts.query.span.is_over_at(record.time) { @is_idle() }

  prove every future: Future {
    @worth(View { future: future.after([record]) })
      == @worth(offering(future, record, @attempts.mentions().size))
  } by {
    offer_begins(self, record, future)
  }

  proof meaning.mentions_start(@attempts.query)
  for at in reverse 1..@attempts.mention_count() {
    invariant @attempts.query == old @attempts.query
    invariant every future: Future {
      @worth(offering(future, record, at))
        == (old self).worth(View { future: future.after([record]) })
    }

    invariant every limit: Instant {
      if (old self).is_decided_by(limit) and record.time < limit { @is_decided_by(limit) }
    }

    invariant if (old self).is_idle() { @is_idle() }

    @offer_as(at, record)
  }

  prove every future: Future {
    @worth(offering(future, record, 1)) == @worth(View { future })
  } by {
    offer_ends(self, record, future)
  }

  proof meaning.first_step_is_decided_alone(@attempts.query, record)
  if @attempts.query.span.has(record.time) and @attempts.could_fit(0, record) {
    @proceed(Match { records: [record], end: record.time }, 1)
  }
}

// Offers a record to the attempts that are looking out for one of the query's patterns.
fn Matcher.offer_as(edit self, mention: Size, record: Frozen<Record>) {
  proved require mention < @attempts.mentions().size
  claim every future: Future {
    @worth(offering(future, record, mention))
      == (old self).worth(offering(future, record, mention + 1))
  }

  claim every limit: Instant {
    if (old self).is_decided_by(limit) and record.time < limit { @is_decided_by(limit) }
  }

  claim if (old self).is_idle() { @is_idle() }

  ids = @attempts.met_by(mention, record)
  prove every future: Future {
    @worth(offering(future, record, mention + 1))
      == @worth(offering(future, record, mention).owing(ids))
  }

  for at, id in ids {
    invariant every i in at..ids.size { @attempts.is_met(ids[i], mention, record) }
    invariant every future: Future {
      @worth(offering(future, record, mention).owing(ids[at..]))
        == (old self).worth(offering(future, record, mention + 1))
    }

    spec before = self
    if @attempts.is_forbidden(mention) { _ = @withdraw(id) } else { @advance(id, record) }
    prove every future: Future {
      @worth(offering(future, record, mention).owing(ids[at + 1..]))
        == before.worth(offering(future, record, mention).owing(ids[at..]))
    } by {
      one_is_met(before, record, mention, id, ids[at + 1..], future)
      prove [id] + ids[at + 1..] == ids[at..]
      prove offering(future, record, mention).owing(ids[at + 1..]).suits(before)
    }
  }
}

// Gives an attempt the record that its step wants.
fn Matcher.advance(edit self, id: AttemptId, record: Frozen<Record>) {
  claim @keeps_others(old self, id)
  claim every view: View {
    if view.suits(old self) {
      (old @attempts).by_id.get(id) is some(attempt)
        and @worth(view)
          == (old self).worth(view)
            + worth_of_taking(@attempts.query, attempt, record, view)
            - if @attempts.query.steps[attempt.step].takes_every {
              0
            } else {
              share(old @attempts, id, view)
            }
    }
  }

  claim every limit: Instant {
    if (old self).is_decided_by(limit) and record.time < limit { @is_decided_by(limit) }
  }

  step = @attempts.get(id).step
  var so_far = if @attempts.query.steps[step].takes_every {
    @attempts.get(id).so_far
  } else {
    @withdraw(id).so_far
  }

  so_far.records.push(record)
  so_far.end = record.time
  if not @attempts.query.steps[step].forbidden.is_empty() { so_far.absent_until = record.time }
  @proceed(so_far, step + 1)
}

// Starts a wait at `step`, or reports the match if there's no such step.
fn Matcher.proceed(edit self, take so_far: Match, step: Size) {
  proved require step > 0
  claim @keeps_all(old self)
  claim every view: View {
    if view.suits(old self) {
      @worth(view)
        == (old self).worth(view) + worth_of(@attempts.query, step, so_far.outline(), view)
    }
  }

  claim every limit: Instant {
    if (old self).is_decided_by(limit) and so_far.is_decided_by(limit) { @is_decided_by(limit) }
  }

  if step == @attempts.query.steps.size { @found.push(so_far) } else { @attempts.add(so_far, step) }
}

fn Matcher.withdraw(edit self, id: AttemptId) -> Attempt {
  claim (old @attempts).by_id.get(id) == result and @keeps_others(old self, id)
  claim not @attempts.by_id.has(id)
    and @attempts.next_id == old @attempts.next_id
    and @found == old @found
  claim every view: View {
    @worth(view) == (old self).worth(view) - share(old @attempts, id, view)
  }

  claim every limit: Instant {
    if (old self).is_decided_by(limit) { @is_decided_by(limit) }
  }

  attempt = @attempts.withdraw(id)
  prove every view: View {
    @worth(view) == (old self).worth(view) - share(old @attempts, id, view)
  } by {
    shares_agree(@attempts, view, old @attempts, view, @attempts.next_id, id)
  }

  attempt
}

// No wait is left whose deadline is before the horizon, or at all if there's no horizon.
pub spec fn Matcher.has_closed(self, horizon: Int?) -> Bool {
  every _, attempt in @attempts.by_id {
    if attempt.deadline is some(deadline) { horizon is some(time) and deadline >= time }
  }
}

pub spec fn Matcher.is_idle(self) -> Bool { @attempts.by_id.is_empty() and @found.is_empty() }

// An id that had been given out before stands for the same attempt, or for none.
pub spec fn Matcher.only_adds_new(self, before: Matcher) -> Bool {
  @attempts.next_id >= before.attempts.next_id and every id, attempt in @attempts.by_id {
    id >= before.attempts.next_id or before.attempts.by_id.get(id) == attempt
  }
}

// Each record that it holds came before the limit, and each absence that it has accepted ended
// before it.
pub spec fn Matcher.is_decided_by(self, limit: Int) -> Bool {
  @found.all(found => found.is_decided_by(limit))
    and every _, attempt in @attempts.by_id { attempt.so_far.is_decided_by(limit) }
}

pub spec fn copies(matches: [Match], sought: Outline) -> Int {
  matches.count(found => found.outline() == sought)
}
