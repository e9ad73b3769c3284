// evq QUERY [[FORMAT=]LOG...]
//
// Refuses what can't be searched, starts the run, and gives the exit code.
import cli
import io
import sockets
import ./checker
import ./closing
import ./inputs { Input }
import ./logs { Logs }
import ./meaning
import ./options { Options, log_arguments }
import ./output { warn }
import ./plan { Event, Plan, Query }
import ./run { Outcome }
import ./search { Search }

const exit_skipped_lines = 1
const exit_refused = 2
const exit_lost_output = 101
const exit_closed_pipe = 141

// In effect there's no limit, since a slow reader such as `less` mustn't cost the user the list of
// what's undecided. A second Ctrl-C still ends the program at once.
const signal_grace = 365 * 24h

fn exit_code_for(outcome: Outcome) -> u8 {
  if outcome.stop is :failed(_) { return exit_refused }
  if outcome.tally.has_skipped() { exit_skipped_lines } else { 0 }
}

fn report_lost(lost: output.Lost) -> u8 {
  match lost {
    :closed => exit_closed_pipe
    :unwritten => io.report(exit_lost_output, "evq: couldn't write all of the output")
  }
}

fn refuse_unheld(event: Event, plan: Plan) -> u8 {
  format = plan.format_name(event)
  warn("the event {event.name} is from the format {format}, but no log is given as {format}=FILE")
  exit_refused
}

fn read_query(options: Options) -> Text { io.read_text(options.query.path()) }

fn open_logs(given: [Input]) -> Logs {
  var logs = Logs.new()
  for input in given { logs.add(io.reader_or_stdin(input.path), input.format) }
  logs
}

fn search_logs(plan: Plan, given: [Input], options: Options) -> u8 {
  proved require every query in plan.queries { meaning.can_start(query) }

  // It searches logs of the formats that it was given.
  claim before open_logs(opened) {
    opened.map(input => input.format) == given.map(input => input.format)
  }

  claim before Search.new(_, _) { open_logs returned _ }

  // Every query is searched for, and just in the span that was asked for.
  claim before Search.new(queries, _) {
    queries.size == plan.queries.size and every at, query in queries {
      query == Query { ..plan.queries[at], span: query.span }
        and query.span.since == options.since?.instant
        and query.span.until == options.until?.instant
    }
  }

  // The rules below on reading a line cover all that's read of the logs.
  claim never uses Stdin except [io.reader_or_stdin, io.Reader.read_line]
  claim never uses files except [io.reader_or_stdin, io.Reader.read_line]

  // However the input stops, what's still open is printed, unless the output has been lost.
  claim after open_logs returned _ { Search.finish called or Stdout.flush returned :failed(_) }
  claim after Search.finish returned remaining { run.print(findings: remaining) called }

  logs = open_logs(given) catch e { return io.report(exit_refused, "evq: {e}") }
  queries = plan.queries.map(query => query.during(options.span()))
  search = Search.new(queries, options.allowed_lateness())
  outcome = run.complete(plan, logs, search, options.form()) catch lost { return report_lost(lost) }
  for note in closing.notes_for(outcome, plan) { warn(note) }
  exit_code_for(outcome)
}

// A print can wait for a slow reader, and one Ctrl-C mustn't kill the program while it does.
claim before Console.print(_) inside sockets.until_signal { true }

// It never waits for a log unless all that it has printed has been written. A line that's already
// in the reader's buffer needs no wait.
claim before io.Reader.read_line(reader) {
  reader.buffered().has('\n') or after Console.print(_) returned _ { Stdout.flush returned :done }
}

// It reads no more once it has learned that output was lost.
claim before io.Reader.read_line(_) { Stdout.flush never returned :failed(_) }

fn main() -> u8 {
  // No log is opened or read until the query file has been accepted.
  claim before search_logs(_, _, _) { checker.compile returned _ }
  claim before io.stat(_) { checker.compile returned _ }
  claim never uses Stdin except [search_logs]
  claim never uses files except [read_query, search_logs, io.stat]
  claim read_query.calls.size <= 1

  // Nothing is searched for if a query mentions an event that none of the logs could hold.
  claim before search_logs(plan, given, _) { plan.is_covered_by(given.map(input => input.format)) }

  options = cli.read<Options>("evq") catch e { return cli.report(e) }
  source = read_query(options) catch e { return io.report(exit_refused, "evq: {e}") }
  plan = checker.compile(source) catch refusal {
    io.print_error(refusal.describe(options.query.text(), source))
    return exit_refused
  }

  given = inputs.resolve(log_arguments(), plan.formats) catch e { return cli.report(e) }
  if options.check { return 0 }

  if plan.unheld_event(given.map(input => input.format)) is some(unheld) {
    return refuse_unheld(plan.events[unheld], plan)
  }

  // Ctrl-C only stops the input, so that the end of `tail -f` still lists what's undecided.
  (exit_code, signal) =
    sockets.until_signal([:int, :term], signal_grace, () => search_logs(plan, given, options))
  if signal is some(kind) { Signals.exit_with_signal(kind) }
  exit_code
}
