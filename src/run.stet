// The reading loop. It gives each line of the logs to the search, prints each match that this
// settles, and warns of each line that's skipped.
import io
import tasks
import ./clock { Instant, Length }
import ./logs { Line, Logs, Place, ReadFailure }
import ./output { warn }
import ./plan { Plan }
import ./report { Form }
import ./search { Finding, Search }
import ./tally { Tally }

// The newest timestamp, and the first line that had it.
pub data Newest { time: Instant, place: Place }

// Why the input stopped. If one log fails or is interrupted, they all stop, since the others would
// confirm absences that it might have ended.
pub type Stop =
  | ended                       // Every log was read to its end.
  | settled(Newest)             // Nothing more can be found in the span.
  | interrupted(reading: Size)  // A signal came while it was reading this log.
  | failed(ReadFailure)

// What there is to tell the user once the matches have been printed.
pub data Outcome { stop: Stop, logs: Logs, tally: Tally }

// Searches the logs until the input stops, and then prints what's still open. It fails if output
// is lost.
pub fn complete(plan: Plan, take logs: Logs, take search: Search, form: Form) -> Outcome {
  proved require search.watermark().newest is none

  var run = Run { plan, logs, search, form, tally: Tally.new() }
  stop = run.read_logs()
  if stop is :failed(failure) { warn("{failure.problem}") }

  print((take run.search).finish(), plan, form, edit run.tally)
  output.flush()
  Outcome { stop, logs: run.logs, tally: run.tally }
}

// A search in progress, and what's needed to tell the user about it.
type Run {
  plan: read Plan,
  logs: Logs,
  search: Search,
  form: Form,
  tally: Tally,
  newest: Newest? = none,
}

spec fn Run.agrees_on_newest(self) -> Bool { @newest?.time == @search.watermark().newest }

fn Run.read_logs(edit self) -> Stop {
  proved require @agrees_on_newest() and not @search.is_done
  claim after Logs.next returned some(line) { Run.take_line(line: line) called }
  claim after Search.settle returned settled { print(findings: settled) called }

  // Unless a log or the output fails, it only stops when the logs have ended or nothing more can be
  // found. It gives the true reason.
  claim if succeeds {
    (result is :settled(_)) == @search.is_done and match result {
      :ended => last Logs.next returned none
      :settled(newest) => newest.time == @search.watermark().newest
      :interrupted(_) | :failed(_) => Logs.next failed _
    }
  }

  loop {
    invariant @agrees_on_newest() and not @search.is_done

    next = @logs.next(@plan) catch ReadFailure(failure) {
      return if tasks.is_canceled() { :interrupted(failure.log) } else { :failed(failure) }
    }

    @take_line(next else return :ended)
    print(@search.settle(), @plan, @form, edit @tally)
    if @search.is_done and @newest is some(newest) { return :settled(newest) }
  }
}

fn Run.take_line(edit self, take line: Line) {
  spec before = (old @search).watermark()
  spec is_skipped = match (old line).entry {
    :record(record) => before.newest is some(time) and time - record.time > before.lateness
    :unreadable(_, _) => true
    :unpicked(_, _) => false
  }

  proved require @agrees_on_newest()
  claim @agrees_on_newest()

  // Each record is searched unless it's too late, and no line is skipped without a warning.
  claim @search.accepted
    == old @search.accepted
      + if line.entry is :record(record) and not is_skipped { search.shared([record]) } else { [] }
  claim io.print_error.calls.size == if is_skipped { 1 } else { 0 }
  claim @tally.has_skipped() == ((old @tally).has_skipped() or is_skipped)
  claim @search.watermark().newest
    == if line.entry.time() is some(time) {
      max(before.newest else time, time)
    } else {
      before.newest
    }

  @tally.count_line()
  if line.entry.time() is some(time) { @newest = @newest_with(time, line.place) }
  match take line.entry {
    :unpicked(time, miss) => {
      @search.see(time)
      if miss is :unclear { @tally.count_unclear(line.place) }
    }
    :unreadable(time, reason) => {
      if time is some(known) { @search.see(known) }
      @tally.count_unreadable()
      warn("{@logs.describe(line.place)}: skipped: {reason}")
    }
    :record(record) => {
      time = record.time
      @tally.count_record(record)
      if not @search.add(record) { @warn_late(time, line.place) }
    }
  }
}

fn Run.warn_late(edit self, time: Instant, place: Place) {
  newest = @newest_with(time, place)
  delay = Length(newest.time - time)
  @tally.count_late(delay)
  reason = "it's {clock.length_text(delay)} behind {@logs.describe(newest.place)}"
  warn("{@logs.describe(place)}: skipped: {reason}, which is more than the lateness")
}

// What the newest timestamp is once this line has been seen.
fn Run.newest_with(self, time: Instant, place: Place) -> Newest {
  if @newest is some(newest) and newest.time >= time { newest } else { Newest { time, place } }
}

fn print(findings: [Finding], plan: Plan, form: Form, edit tally: Tally) {
  claim Console.print.calls.size == findings.size

  for finding in findings {
    Console.print(form.write(finding, plan.queries[finding.query]))
    tally.count_finding(finding.verdict)
  }
}
