// Finds one query's matches in records that are already in time order.
//
// Each record that fits the first step begins an attempt, which then waits at each later step in
// turn.
import ./attempts { Attempt, AttemptId, Attempts, Match }
import ./clock { Instant }
import ./plan { Query }
import ./records { Record }

pub type Matcher { attempts: Attempts, found: List<Match> = [] }

pub fn Matcher.new(take query: Query) -> Matcher { Matcher { attempts: Attempts.new(query) } }

// Takes all the records that have one timestamp, which is later than any before it.
pub fn Matcher.feed(edit self, time: Instant, tied: [Frozen<Record>]) {
  @close_windows(deadline => deadline < time)

  // The order of arrival mustn't count, so a tie goes to the record that the query mentions first,
  // and then to the lesser text. A shipment in the same second as its payment thus follows it.
  var ranked = List<(Int, Str, Int)>()
  for at, record in tied {
    if @attempts.first_that_could_fit(record) is some(rank) { ranked.push((rank, record.line, at)) }
  }

  ranked.sort()
  for (_, _, at) in ranked { @offer(tied[at]) }
}

// Ends each wait whose deadline is over, earliest first. That fails a step that wants an event, and
// completes one that's only an absence.
pub fn Matcher.close_windows(edit self, is_over: fn(Instant) -> Bool) {
  while @attempts.first_due() is some((deadline, id)) and is_over(deadline) {
    Attempt { so_far, step, .. } = @attempts.withdraw(id)
    if @attempts.query.steps[step].wanted is none {
      @proceed(Match { ..so_far, end: deadline, absent_until: deadline }, step + 1)
    }
  }
}

// Returns the matches that were found since the last call.
pub fn Matcher.collect(edit self) -> List<Match> { replace(edit @found, []) }

// Going backward keeps an attempt from using one record for two steps, and lets a record that a
// step wants end the step's absence before it can count against it.
fn Matcher.offer(edit self, record: Frozen<Record>) {
  for at in reverse 1..@attempts.mention_count() {
    for id in @attempts.met_by(at, record) {
      if @attempts.is_forbidden(at) { _ = @attempts.withdraw(id) } else { @advance(id, record) }
    }
  }

  if @attempts.could_fit(0, record) { @proceed(Match { records: [record], end: record.time }, 1) }
}

// Gives an attempt the record that its step wants.
fn Matcher.advance(edit self, id: AttemptId, record: Frozen<Record>) {
  step = @attempts.get(id).step
  var so_far = if @attempts.query.steps[step].takes_every {
    @attempts.get(id).so_far
  } else {
    @attempts.withdraw(id).so_far
  }

  so_far.records.push(record)
  so_far.end = record.time
  if not @attempts.query.steps[step].forbidden.is_empty() { so_far.absent_until = record.time }
  @proceed(so_far, step + 1)
}

// Starts a wait at `step`, or reports the match if there's no such step.
fn Matcher.proceed(edit self, take so_far: Match, step: Size) {
  proved require step > 0

  if step == @attempts.query.steps.size { @found.push(so_far) } else { @attempts.add(so_far, step) }
}
