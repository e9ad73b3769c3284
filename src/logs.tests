import system { FakeDisk, FakeStdout }
import ./samples { second }

with Fs, Disk, FileInfo, FileControl = FakeDisk.new(), Stdout = FakeStdout.new()

fn merged(contents: [Text]) -> List<Line> {
  compiled = samples.plan_for(`query q { a }`)
  var logs = Logs.new(), lines = List<Line>()
  for at, content in contents {
    io.save("./{at}.log", content)
    logs.add(io.reader("./{at}.log"), plan.unnamed_format)
  }

  while logs.next(compiled) is some(line) { lines.push(line) }
  lines
}

test "logs are merged by time, and blank lines are counted but passed over" {
  first = samples.lines_of("a1@1 a1@4").join("\n \n")
  second_log = "oops\r\n" + samples.lines_of("b1@0 b1@2 b1@9").join("\r\n")
  expect merged([first, "", second_log]).map(line => (line.place.log, line.place.line_number))
    == [(2, 1), (2, 2), (0, 1), (2, 3), (0, 3), (2, 4)]
}

type Small = Int where 0 <= it <= 20

fn worst_lateness(times: [Int]) -> Int {
  var worst = 0
  for at, time in times {
    for earlier in times[..at] { worst = max(worst, earlier - time) }
  }

  worst
}

test "merging loses no line, and makes none later than it was" (a: List<Small>, b: List<Small>) {
  contents = [a, b].map(times => times.map(time => samples.line_of("a", 1, none, time)).join("\n"))
  times =
    merged(contents).map(line => Int((line.entry.time() else panic("it has a time")) / second))
  expect times.sorted() == (a + b).sorted()
  expect worst_lateness(times) <= max(worst_lateness(a), worst_lateness(b))
}
