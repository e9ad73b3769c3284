// evq QUERY [[FORMAT=]LOG...]
import cli
import io
import printf
import sockets
import tasks
import ./checker
import ./clock { Instant, Span }
import ./inputs { Input }
import ./logs { Line, Logs, Place, ReadFailure }
import ./meaning
import ./options { Options, log_arguments }
import ./output
import ./plan { Plan, Query }
import ./records { Record }
import ./report { Form }
import ./search { Finding, Search }
import ./tally { Tally }

const exit_skipped_lines = 1
const exit_refused = 2
const exit_lost_output = 101
const exit_closed_pipe = 141

// In effect there's no limit, since a slow reader such as `less` mustn't cost the user the list of
// what's undecided. A second Ctrl-C still ends the program at once.
const signal_grace = 365 * 24h

// The newest timestamp, and the first line that had it.
data Newest { time: Instant, place: Place }

// Why the input stopped. If one log fails or is interrupted, they all stop, since the others would
// confirm absences that it might have ended.
type Stop =
  | ended                       // Every log was read to its end.
  | settled(Newest)             // Nothing more can be found in the span.
  | interrupted(reading: Size)  // A signal came while it was reading this log.
  | failed(ReadFailure)

// A search in progress, and what's needed to tell the user about it.
type Run {
  plan: Plan,
  logs: Logs,
  search: Search,
  form: Form,
  tally: Tally,
  newest: Newest? = none,
}

spec fn Run.agrees_on_newest(self) -> Bool { @newest?.time == @search.watermark().newest }

fn Run.read_logs(edit self) -> Stop {
  proved require @agrees_on_newest() and not @search.is_done
  claim after Logs.next returned some(line) { Run.take_line(line: line) called }
  claim after Search.settle returned settled { print(findings: settled) called }

  // Unless a log or the output fails, it only stops when the logs have ended or nothing more can be
  // found. It gives the true reason.
  claim if succeeds {
    (result is :settled(_)) == @search.is_done and match result {
      :ended => last Logs.next returned none
      :settled(newest) => newest.time == @search.watermark().newest
      :interrupted(_) | :failed(_) => Logs.next failed _
    }
  }

  loop {
    invariant @agrees_on_newest() and not @search.is_done

    next = @logs.next(@plan) catch ReadFailure(failure) {
      return if tasks.is_canceled() { :interrupted(failure.log) } else { :failed(failure) }
    }

    @take_line(next else return :ended)
    print(@search.settle(), @plan, @form, edit @tally)
    if @search.is_done and @newest is some(newest) { return :settled(newest) }
  }
}

fn Run.take_line(edit self, take line: Line) {
  spec before = (old @search).watermark()
  spec is_skipped = match (old line).entry {
    :record(record) => before.newest is some(time) and time - record.time > before.lateness
    :unreadable(_, _) => true
    :undeclared(_) | :untyped(_) => false
  }

  proved require @agrees_on_newest()
  claim @agrees_on_newest()

  // Each record is searched unless it's too late, and no line is skipped without a warning.
  claim @search.accepted
    == old @search.accepted
      + if line.entry is :record(record) and not is_skipped { search.shared([record]) } else { [] }
  claim io.print_error.calls.size == if is_skipped { 1 } else { 0 }
  claim @tally.has_skipped() == ((old @tally).has_skipped() or is_skipped)
  claim @search.watermark().newest
    == if line.entry.time() is some(time) {
      max(before.newest else time, time)
    } else {
      before.newest
    }

  @tally.count_line()
  match take line.entry {
    :undeclared(time) => @see(time, line.place)
    :untyped(time) => {
      @see(time, line.place)
      @tally.count_untyped(line.place)
    }
    :unreadable(time, reason) => {
      if time is some(known) { @see(known, line.place) }
      @tally.count_unreadable()
      warn("{@logs.describe(line.place)}: skipped: {reason}")
    }
    :record(record) => @take_record(record, line.place)
  }
}

// Notes the timestamp of a line that has no record to search.
fn Run.see(edit self, time: Instant, place: Place) {
  @newest = @newest_with(time, place)
  @search.see(time)
}

fn Run.take_record(edit self, take record: Record, place: Place) {
  time = record.time
  newest = @newest_with(time, place)
  @newest = newest
  @tally.count_record(record)
  if @search.add(record) { return }

  delay = Span(newest.time - time)
  @tally.count_late(delay)
  reason = "it's {clock.span_text(delay)} behind {@logs.describe(newest.place)}"
  warn("{@logs.describe(place)}: skipped: {reason}, which is more than the lateness")
}

// What the newest timestamp is once this line has been seen.
fn Run.newest_with(self, time: Instant, place: Place) -> Newest {
  if @newest is some(newest) and newest.time >= time { newest } else { Newest { time, place } }
}

// Says where each log that hadn't ended was left, and why.
fn notes_on_stop(stop: Stop, logs: Logs) -> List<Text> {
  var notes = logs.held_back().map(place => {
    reason = reason_for_leaving(place.log, stop, logs)
    "{logs.describe(place)}: not searched from here on, since {reason}"
  })

  // One wrong date is enough to settle a span, and only the user can tell that it's wrong.
  if stop is :settled(Newest { time, place }) {
    notes.push("the newest timestamp was {clock.instant_text(time)}, at {logs.describe(place)}")
  }

  notes
}

fn reason_for_leaving(log: Size, stop: Stop, logs: Logs) -> Text {
  match stop {
    :ended => panic("no log is left once they've all ended")
    :settled(_) => "the span is settled"
    :interrupted(reading) if reading != log and logs.is_live(reading) =>
      "it was waiting for another log"
    :interrupted(_) => "the search was interrupted"
    :failed(failure) if failure.log == log => "it couldn't be read"
    :failed(_) => "another log couldn't be read"
  }
}

fn print(findings: [Finding], plan: Plan, form: Form, edit tally: Tally) {
  claim Console.print.calls.size == findings.size

  for finding in findings {
    Console.print(form.write(finding, plan.queries[finding.query]))
    tally.count_finding(finding.verdict)
  }
}

fn warn(message: Str) {
  io.print_error("evq: {printf.replace_control_chars(message)}")
}

fn report_lost(lost: output.Lost) -> u8 {
  match lost {
    :closed => exit_closed_pipe
    :unwritten => io.report(exit_lost_output, "evq: couldn't write all of the output")
  }
}

fn read_query(options: Options) -> Text { io.read_text(options.query.path()) }

fn open_logs(given: [Input]) -> Logs {
  var logs = Logs.new()
  for input in given { logs.add(io.reader_or_stdin(input.path), input.format) }
  logs
}

fn search_logs(take plan: Plan, given: [Input], options: Options) -> u8 {
  proved require every query in plan.queries { meaning.can_start(query) }

  // Nothing is searched for if a query mentions an event that none of the logs could hold.
  claim before open_logs(opened) { (old plan).is_covered_by(opened.map(input => input.format)) }
  claim before Search.new(_, _) { open_logs returned _ }

  // Every query is searched for, and just in the span that was asked for.
  claim before Search.new(queries, _) {
    queries.size == (old plan).queries.size and every at, query in queries {
      query == Query { ..(old plan).queries[at], period: query.period }
        and query.period.since == options.since?.instant
        and query.period.until == options.until?.instant
    }
  }

  // The rules below on reading a line cover all that's read of the logs.
  claim never uses Stdin except [io.reader_or_stdin, io.Reader.read_line]
  claim never uses files except [io.reader_or_stdin, io.Reader.read_line]

  // However the input stops, what's still open is printed, unless the output has been lost.
  claim after open_logs returned _ { Search.finish called or Stdout.flush returned :failed(_) }
  claim after Search.finish returned remaining { print(findings: remaining) called }

  if plan.unheld_event(given.map(input => input.format)) is some(unheld) {
    event = plan.events[unheld]
    format = plan.format_name(event)
    warn("the event {event.name} is from the format {format}, but no log is given as {format}=FILE")
    return exit_refused
  }

  logs = open_logs(given) catch e { return io.report(exit_refused, "evq: {e}") }
  queries = plan.queries.map(query => query.during(options.period()))
  search = Search.new(queries, options.allowed_lateness())
  form = options.form()
  var run = Run { plan, logs, search, form, tally: Tally.new() }

  stop = run.read_logs() catch lost { return report_lost(lost) }
  if stop is :failed(failure) { warn("{failure.problem}") }

  print((take run.search).finish(), run.plan, form, edit run.tally)
  output.flush() catch lost { return report_lost(lost) }

  for note in notes_on_stop(stop, run.logs) + run.tally.summary(run.plan, run.logs) { warn(note) }
  if stop is :failed(_) {
    exit_refused
  } else if run.tally.has_skipped() {
    exit_skipped_lines
  } else {
    0
  }
}

// A print can wait for a slow reader, and one Ctrl-C mustn't kill the program while it does.
claim before Console.print(_) inside sockets.until_signal { true }

// It never waits for a log unless all that it has printed has been written. A line that's already
// in the reader's buffer needs no wait.
claim before io.Reader.read_line(reader) {
  reader.buffered().has('\n') or after Console.print(_) returned _ { Stdout.flush returned :done }
}

// It reads no more once it has learned that output was lost.
claim before io.Reader.read_line(_) { Stdout.flush never returned :failed(_) }

fn main() -> u8 {
  // No log is opened or read until the query file has been accepted.
  claim before search_logs(_, _, _) { checker.compile returned _ }
  claim before io.stat(_) { checker.compile returned _ }
  claim never uses Stdin except [search_logs]
  claim never uses files except [read_query, search_logs, io.stat]
  claim read_query.calls.size <= 1

  options = cli.read<Options>("evq") catch e { return cli.report(e) }
  source = read_query(options) catch e { return io.report(exit_refused, "evq: {e}") }
  plan = checker.compile(source) catch refusal {
    io.print_error(refusal.describe(options.query.text(), source))
    return exit_refused
  }

  given = inputs.resolve(log_arguments(), plan.formats) catch e { return cli.report(e) }
  if options.check { return 0 }

  // Ctrl-C only stops the input, so that the end of `tail -f` still lists what's undecided.
  (exit_code, signal) =
    sockets.until_signal([:int, :term], signal_grace, () => search_logs(plan, given, options))
  if signal is some(kind) { Signals.exit_with_signal(kind) }
  exit_code
}
