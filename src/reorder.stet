// Holds records back until no earlier one can arrive, and then releases them in time order.
import ./clock { Instant, Span, Watermark }
import ./records { Record }

pub type Reorder { pub readonly watermark: Watermark, held: Heap<Record> }

pub fn Reorder.new(lateness: Span) -> Reorder {
  Reorder { watermark: Watermark.new(lateness), held: Heap() }
}

fn is_earlier(a: Record, b: Record) -> Bool { a.time < b.time }

// Notes the timestamp of a line that has no record to hold.
pub fn Reorder.see(edit self, time: Instant) { @watermark.see(time) }

// Returns false, and keeps nothing, if the record is too late.
pub fn Reorder.add(edit self, take record: Record) -> Bool {
  if @watermark.has_passed(record.time) { return false }
  @watermark.see(record.time)
  @held.push(record, is_earlier)
  true
}

// Removes the records that the watermark has passed, earliest first.
pub fn Reorder.release(edit self) -> List<Record> {
  var released = List<Record>()
  while @held.peek() is some(earliest) and @watermark.has_passed(earliest.time) {
    released.push(@held.pop(is_earlier) else panic("the heap has a first record"))
  }

  released
}

// Returns all that's still held when the input stops, earliest first.
pub fn Reorder.finish(take self) -> List<Record> {
  var rest = (take @held).into_list()
  rest.sort_by(record => record.time)
  rest
}
