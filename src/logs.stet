// Reads several logs as one, always taking the line with the earliest timestamp next. If each log
// is in order to within some lateness, then so is the result.
import io
import ./clock { Instant }
import ./output
import ./plan { Plan }
import ./records { Entry }

pub data Place { log: Size, line_number: Int }
pub data Line { place: Place, entry: Entry }

// A read of this log failed, or was interrupted.
pub data ReadFailure { log: Size, problem: io.Error }

type Log { reader: io.Reader, format: Size, lines_read: Int = 0 }

pub type Logs {
  logs: List<Log> = [],
  heads: Heap<Line> = Heap(),

  // The logs that have no line in `heads`, and may have more. They aren't read until the next line
  // is asked for, so that a quiet pipe doesn't hold back the line that it has just sent.
  unread: List<Size> = [],
}

pub fn Logs.new() -> Logs { Logs {} }

pub fn Logs.add(edit self, take reader: io.Reader, format: Size) {
  claim @is_open((old @logs).size)

  @unread.insert(0, @logs.size)
  @logs.push(Log { reader, format })
}

// Returns none when every log has ended. It fails, and doesn't wait for a log, if output was lost.
pub fn Logs.next(edit self, plan: Plan) -> Line? {
  // Even if this fails, a log is only dropped once a read has found its end.
  claim every log: Size {
    if (old self).is_open(log) { @is_open(log) or Logs.read_line(position: log) returned none }
  }

  while @unread.last() is some(log) {
    head = @read_line(log, plan) catch io.Error(problem) { fail ReadFailure { log, problem } }
    if head is some(line) { @heads.push(line, comes_first) }
    _ = @unread.pop()
  }

  line = try @heads.pop(comes_first)
  @unread.push(line.place.log)
  line
}

// Whether it's a pipe or the like, which can keep the others waiting.
pub fn Logs.is_live(self, log: Size) -> Bool { @logs[log].reader.size() is none }

spec fn Logs.is_open(self, log: Size) -> Bool {
  @unread.has(log) or @heads.unordered().any(line => line.place.log == log)
}

// Gives the first line that `next` hasn't returned, for each log that hasn't ended.
pub fn Logs.unfinished(self) -> List<Place> {
  claim every log: Size { @is_open(log) == result.any(place => place.log == log) }

  unread = @unread.map(log => Place { log, line_number: @logs[log].lines_read + 1 })
  (@heads.unordered().map(line => line.place) + unread).sorted_by(place => place.log)
}

pub fn Logs.formats(self) -> List<Size> { @logs.map(log => log.format) }

pub fn Logs.describe(self, place: Place) -> Text {
  "{@logs[place.log].reader.name}:{place.line_number}"
}

fn Logs.read_line(edit self, position: Size, plan: Plan) -> Line? {
  claim if succeeds and result is none { last io.Reader.read_line returned none }

  edit log = @logs[position]
  loop {
    // A flush for each line would be slow, and a line that's already buffered needs no wait.
    if not log.reader.buffered().has('\n') { output.flush() }
    bytes = try log.reader.read_line()
    log.lines_read += 1
    if not bytes.trim().is_empty() {
      place = Place { log: position, line_number: log.lines_read }
      return Line { place, entry: records.read_entry(plan, log.format, bytes) }
    }
  }
}

// A line with no timestamp goes first, since it can't tell how far its log has got.
fn comes_first(a: Line, b: Line) -> Bool { sort_key(a) < sort_key(b) }

fn sort_key(line: Line) -> (Bool, Instant, Int) {
  time = line.entry.time() else return (false, 0, line.place.log)
  (true, time, line.place.log)
}
