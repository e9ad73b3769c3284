// Compares the whole command with the slow model in transcript.tests, on random queries and logs.
import random
import server/scenarios { CommandResult, HostProcess, run_command, start_command, write_file }
import ../main { with_tool }
import ../model { Format }
import ../transcript { Transcript }

// Random queries, and logs to search with them.
data Scene {
  queries: List<model.Query>,
  lateness: Int,
  formats: List<Format>,
  logs: List<List<transcript.Line>>,
  span: model.Span = model.Span {},
  piped: Int? = none,  // The log that's given on standard input, if there is one.
}

fn random_formats(edit rng: random.Rng, at_least: Size = 1) -> List<Format> {
  count = at_least + rng.below(4 - at_least)
  List.filled_by(count, _ => Format.all[rng.below(Format.all.size)])
}

fn Scene.random(edit rng: random.Rng, query_count: Size, take formats: List<Format>) -> Scene {
  queries = List.filled_by(query_count, _ => model.random_query(edit rng))
  lateness = rng.below(5)
  logs = transcript.random_logs(edit rng, formats)
  Scene { queries, lateness, formats, logs }
}

// What the command calls each log.
fn Scene.names(self) -> List<Text> {
  List.filled_by(@logs.size, at => if at == @piped { "standard input" } else { "log{at}" })
}

fn Scene.log_text(self, at: Int) -> Text { @logs[at].map(line => line.text(@formats[at])).join("") }

// `padding` is how many spaces to put at the end of each line.
fn Scene.write_files(self, padding: Size = 0) {
  write_file("q", model.query_file(@queries))
  for at in 0..@logs.size {
    write_file("log{at}", @log_text(at).replace("\n", "{" ".repeat(padding)}\n"))
  }
}

fn Scene.command(self) -> Text {
  logs = List.filled_by(@logs.size, at => {
    @formats[at].prefix + if at == @piped { "-" } else { "log{at}" }
  })

  "q {logs.join(" ")} -l {@lateness}s{@span.options()}"
}

fn Scene.expected(self) -> Transcript { transcript.of(@queries, @names(), @logs, @lateness, @span) }

// Runs the command to its end. Returns what it and the model agreed on.
fn Scene.expect_agreement(self) -> Transcript {
  expected = @expected()
  @write_files()
  expect run_command(@command()) == CommandResult {
    exit_code: expected.exit_code,
    stdout: expected.stdout,
    stderr: expected.stderr,
  }

  expected
}

test "the command agrees with the model on several logs with bad lines" (seed: u32) with scenarios {
  var rng = random.new(seed)
  with_tool(() => {
    for _ in 0..5 {
      _ = Scene.random(edit rng, 3, random_formats(edit rng)).expect_agreement()
    }
  })
}

test "with a span, the command agrees with the model on what it finds and where it stops"
    with scenarios {
  var rng = random.new(1), stopped_with_matches = 0, undecided = 0
  with_tool(() => {
    for _ in 0..600 {
      var scene = Scene.random(edit rng, 1 + rng.below(2), random_formats(edit rng))
      scene.span = model.random_span(edit rng)
      agreed = scene.expect_agreement()
      if agreed.stops_early and not agreed.stdout.is_empty() { stopped_with_matches += 1 }
      if agreed.stdout.contains("undecided") { undecided += 1 }
    }
  })

  expect stopped_with_matches > 50 and undecided > 20
}

const not_searched = ": not searched from here on, since "
const interrupted = "the search was interrupted"

test "each match is printed at the line that settles it, and no sooner" (seed: u32) with scenarios {
  var rng = random.new(seed)
  scene = Scene { ..Scene.random(edit rng, 6, [:unnamed]), piped: 0 }
  expected = scene.expected()
  with_tool(() => {
    scene.write_files()
    process = start_command("q -l {scene.lateness}s")
    for at, line in scene.logs[0] {
      process.type_text(line.text(:unnamed))
      scenarios.wait(1s)
      expect process.stdout() == expected.stdout_after[at]
    }

    if rng.below(2) == 0 {
      process.close_input()
      expect process.wait_for_exit(1s) == expected.exit_code
      expect process.stderr() == expected.stderr
    } else {
      scenarios.wait(1s)
      process.signal(:int)
      expect process.wait_for_exit(1s) == 130
      note = "evq: standard input:{scene.logs[0].size + 1}{not_searched}{interrupted}\n"
      expect process.stderr().count(note) == 1
      expect process.stderr().replace(note, "") == expected.stderr
    }

    expect process.stdout() == expected.stdout
  })
}

// The files' lines are padded, so that it takes several reads to get through them.
fn Scene.start(self) -> HostProcess {
  @write_files(padding: 1000)
  start_command(@command())
}

// For a run whose pipe was never closed. The rest of what it says has to be the whole truth about
// the logs, cut where it said. Returns the reason that it gave for each log that it cut.
fn Scene.expect_whole_truth(self, stdout: Str, stderr: Str) -> Map<Int, Text> {
  var searched = copy self, reasons = Map<Int, Text>(), other_notes = ""
  for note in stderr.lines() {
    (place, some(reason)) = note.trim_prefix("evq: ").cut_text(not_searched) else {
      other_notes.add("{note}\n")
      continue
    }

    (name, some(digits)) = place.cut(':') else panic("a place has a line number")
    at = @names().find_where(each => each == name) else panic("a place is in a log")
    number = digits.to_int() else panic("not a number")
    expect not reasons.has(at) and number <= @logs[at].size + 1
    searched.logs[at].truncate(number - 1)
    reasons[at] = reason
  }

  expected = searched.expected()
  expect other_notes == expected.stderr
  expect stdout == expected.stdout
  expect @piped is some(piped) and reasons.has(piped)
  reasons
}

test "after a signal, each line has been searched, or is said not to be" (seed: u32)
    with scenarios {
  var rng = random.new(seed)
  var scene = Scene.random(edit rng, 3, random_formats(edit rng))
  piped = rng.below(scene.logs.size)
  scene.piped = piped
  is_ctrl_c = rng.below(2) == 0
  with_tool(() => {
    process = scene.start()
    process.type_text(scene.log_text(piped) + if rng.below(2) == 0 { "" } else { `{"time":` })
    scenarios.wait(1s)
    process.signal(if is_ctrl_c { :int } else { :term })
    expect process.wait_for_exit(1s) == if is_ctrl_c { 130 } else { 143 }
    for at, reason in scene.expect_whole_truth(process.stdout(), process.stderr()) {
      expect reason == if at == piped { interrupted } else { "it was waiting for another log" }
    }
  })
}

test "after a log fails, each line has been searched, or is said not to be" with scenarios {
  var rng = random.new(1), failures = 0
  with_tool(() => {
    for _ in 0..100 {
      var scene = Scene.random(edit rng, 3, random_formats(edit rng, at_least: 2))
      piped = rng.below(scene.logs.size)
      scene.piped = piped
      emptied = (piped + 1) % scene.logs.size
      process = scene.start()
      scenarios.wait(1s)
      scenarios.main_host().edit_disk(disk => { disk.files["log{emptied}"] = [] })
      process.type_text(scene.log_text(piped))

      // It may have read all of the file already, or be waiting for the pipe.
      exit_code = process.wait_for_exit(1s) else {
        process.signal(:kill)
        continue
      }

      error = "evq: \"log{emptied}\": it's busy\n"
      expect exit_code == 2 and process.stderr().count(error) == 1
      reasons = scene.expect_whole_truth(process.stdout(), process.stderr().replace(error, ""))
      expect reasons.has(emptied)
      for at, reason in reasons {
        expect reason == "{if at == emptied { "it" } else { "another log" }} couldn't be read"
      }

      failures += 1
    }
  })

  expect failures > 30
}
