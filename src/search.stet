// Runs all of a plan's queries over records as they arrive, and decides which matches are certain.
import ./attempts { Match }
import ./clock { Instant, Span, Watermark }
import ./meaning
import ./plan { Query }
import ./records { Record }
import ./reorder { Reorder }
import ./tracker { Tracker }

// An undecided match would be confirmed by a timestamp after the one that it holds.
pub type Verdict = confirmed | undecided(Instant)

pub data Finding { query: Size, found: Match, verdict: Verdict }

// A match is confirmed exactly when it has no absence, or the newest timestamp has passed the end
// of its absences plus the lateness.
spec fn is_judged_rightly(finding: Finding, watermark: Watermark) -> Bool {
  end = finding.found.absent_until else return finding.verdict is :confirmed
  match finding.verdict {
    :confirmed => watermark.newest is some(newest) and newest > end + watermark.lateness
    :undecided(until) => until == end + watermark.lateness
      and not (watermark.newest is some(newest) and newest > until)
  }
}

fn verdict_on(found: Match, watermark: Watermark) -> Verdict {
  if found.absent_until is some(end) and not watermark.has_passed(end) {
    return :undecided(end + watermark.lateness)
  }

  :confirmed
}

pub type Search { reorder: Reorder, trackers: List<Tracker> }

pub fn Search.new(queries: [Query], lateness: Span) -> Search {
  proved require every query in queries { meaning.can_start(query) }

  Search { reorder: Reorder.new(lateness), trackers: queries.map(query => Tracker.new(query)) }
}

pub fn Search.watermark(self) -> Watermark { @reorder.watermark }

// Notes the timestamp of a line that has no record to match.
pub fn Search.see(edit self, time: Instant) { @reorder.see(time) }

// Returns false, and leaves the record out, if it's too late.
pub fn Search.add(edit self, take record: Record) -> Bool { @reorder.add(record) }

// Returns the matches that no record still to come can change, and that weren't returned before.
pub fn Search.settle(edit self) -> List<Finding> {
  claim every finding in result { is_judged_rightly(finding, (old self).watermark()) }

  watermark = @watermark()
  horizon = watermark.horizon() else return []
  batch = frozen(@reorder.release())
  var findings = List<Finding>()
  for query in 0..@trackers.size {
    judge(edit findings, query, @trackers[query].advance(batch, horizon), watermark)
  }

  in_order(findings)
}

// Returns the remaining matches when the input stops. Only these can be undecided.
pub fn Search.finish(take self) -> List<Finding> {
  claim every finding in result { is_judged_rightly(finding, (old self).watermark()) }

  watermark = @watermark()
  trackers = take @trackers
  batch = frozen((take @reorder).finish())
  var findings = List<Finding>()
  for query, each in take trackers { judge(edit findings, query, each.finish(batch), watermark) }
  in_order(findings)
}

fn frozen(take records: List<Record>) -> List<Frozen<Record>> {
  var shared = List<Frozen<Record>>()
  for record in take records { shared.push(Frozen.of(record)) }
  shared
}

fn judge(
  edit findings: List<Finding>,
  query: Size,
  take matches: List<Match>,
  watermark: Watermark,
) {
  for found in take matches {
    verdict = verdict_on(found, watermark)
    findings.push(Finding { query, found, verdict })
  }
}

// Sorting makes the output the same however the arrivals split it among calls.
fn in_order(take findings: List<Finding>) -> List<Finding> {
  findings.sort_with(is_reported_before)
  findings
}

fn is_reported_before(a: Finding, b: Finding) -> Bool {
  if (a.found.end, a.query) != (b.found.end, b.query) {
    return (a.found.end, a.query) < (b.found.end, b.query)
  }

  for at, left in a.found.records {
    right = b.found.records[at]
    if left.time != right.time { return left.time < right.time }
    if left.line != right.line { return left.line < right.line }
  }

  false
}
