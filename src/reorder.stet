// Holds records back until no earlier one can arrive, and then releases them in time order.
import ./clock { Instant, Length, Watermark }
import ./records { Record }

pub type Reorder {
  pub readonly watermark: Watermark,
  held: Heap<Record>,
  pub readonly released: ProofOnly<List<Record>> = proof_only([]),
}
  claim is_heap(@held.items(), is_earlier)
  claim every gone in @released {
    @watermark.newest is some(newest) and newest > gone.time + @watermark.lateness
  }

  // Nothing is ever let in that belongs before a record that has been released, or ties with one.
  claim every gone in @released {
    every record in @held.items() { gone.time < record.time }
  }

  // The watermark never goes back.
  claim every method {
    @watermark.lateness == old @watermark.lateness
      and if old @watermark.newest is some(before) {
        @watermark.newest is some(now) and now >= before
      }
  }

pub spec fn Reorder.records(self) -> [Record] { @held.items() }

pub fn Reorder.new(lateness: Length) -> Reorder {
  claim result.records().size == 0
    and result.released.size == 0
    and result.watermark == Watermark.new(lateness)

  Reorder { watermark: Watermark.new(lateness), held: Heap() }
}

fn is_earlier(a: Record, b: Record) -> Bool { a.time < b.time }

spec fn is_in_time_order(records: [Record]) -> Bool {
  every at in 1..records.size { records[at - 1].time <= records[at].time }
}

// Notes the timestamp of a line that has no record to hold.
pub fn Reorder.see(edit self, time: Instant) {
  claim @records() == (old self).records() and @released == old @released
  claim @watermark.newest == max(old @watermark.newest else time, time)

  @watermark.see(time)
}

// Returns false, and keeps nothing, if the record is too late.
pub fn Reorder.add(edit self, take record: Record) -> Bool {
  // It's turned away exactly when it's more than the lateness behind the newest timestamp.
  claim result
    != (old @watermark.newest is some(newest) and newest - record.time > @watermark.lateness)
  claim is_permutation(
    @records(),
    if result { (old self).records() + [old record] } else { (old self).records() },
  )
  claim @watermark.newest == max(old @watermark.newest else record.time, record.time)
  claim @released == old @released

  if @watermark.has_passed(record.time) { return false }
  @watermark.see(record.time)
  @held.push(record, is_earlier)
  true
}

// Removes the records that the watermark has passed, earliest first.
pub fn Reorder.release(edit self) -> List<Record> {
  claim is_permutation(result + @records(), (old self).records())
  claim is_in_time_order(result)
  claim every record in result { @watermark.has_passed(record.time) }
  claim every record in @records() { not @watermark.has_passed(record.time) }
  claim @watermark == old @watermark and @released == old @released + result

  var released = List<Record>()
  while @held.peek() is some(earliest) and @watermark.has_passed(earliest.time) {
    invariant is_permutation(released + @held.items(), old @held.items())
    invariant is_in_time_order(released)
    invariant every gone in released {
      every record in @held.items() { gone.time <= record.time }
    }

    released.push(@held.pop(is_earlier) else panic("the heap has a first record"))
  }

  @released = proof_only(@released + released)
  released
}

// Returns all that's still held when the input stops, earliest first.
pub fn Reorder.finish(take self) -> List<Record> {
  claim is_permutation(result, (old self).records())
  claim is_in_time_order(result)

  var rest = (take @held).into_list()
  rest.sort_by(record => record.time)
  rest
}
