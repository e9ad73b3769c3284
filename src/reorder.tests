type Small = Int where 0 <= it <= 12

fn record_at(time: Int) -> Record { Record { time, event: 0, values: [], line: "" } }

fn times(records: [Record]) -> List<Int> { records.map(record => Int(record.time)) }

test "a record may be exactly as late as the lateness, and no later" {
  var reorder = Reorder.new(5)
  expect reorder.add(record_at(20))
  expect reorder.add(record_at(15))
  expect not reorder.add(record_at(14))
  expect reorder.release().is_empty()

  reorder.see(21)
  expect times(reorder.release()) == [15]
  expect times(reorder.finish()) == [20]
}

test "the records that are in time come out sorted" (arrivals: List<Small>, lateness: Small) {
  var reorder = Reorder.new(lateness), in_time = List<Int>(), released = List<Record>()
  for at, time in arrivals {
    is_in_time = arrivals[..at].all(earlier => earlier - time <= lateness)
    if is_in_time { in_time.push(time) }
    expect reorder.add(record_at(time)) == is_in_time
    released.append(reorder.release())
  }

  released.append(reorder.finish())
  expect times(released) == in_time.sorted()
}
