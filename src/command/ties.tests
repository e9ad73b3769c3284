// Records with one timestamp.
import server/scenarios { run_command, write_file }
import ../main { with_tool }
import ./helpers { expect_output, logged, shown }

fn bid(item: Str, amount: Int, clock_time: Str = "09:00:00") -> Text {
  logged(clock_time, "bid", "\"item\":\"{item}\",\"amount\":{amount}")
}

// An absence of higher bids, with the given end.
fn auction(name: Str, end: Str) -> Text {
  events = `event bid { item: text, amount: number } event closed { item: text }`
  steps = `bid(item as $item, amount as $a) then no bid(item == $item, amount > $a)`
  "{events} query {name} \{ {steps} {end} }"
}

test "only the highest of tied bids wins, however they're spelled" with scenarios {
  lines = [
    bid("vase", 95),
    bid("vase", 100),
    bid("lamp", 85),
    bid("lamp", 90),
    logged("11:00:00", "tick"),
  ]
  expect_output(auction("winner", "within 5m"), lines, [
    shown(`match winner at 2027-01-06T09:05:00Z: $item="lamp" $a=90`, [bid("lamp", 90)]),
    shown(`match winner at 2027-01-06T09:05:00Z: $item="vase" $a=100`, [bid("vase", 100)]),
  ])
}

test "a tied bid that lost isn't undecided, even if it's logged late" with scenarios {
  lamp = bid("lamp", 7, "09:00:30")
  until = "undecided winner until the logs pass 2027-01-06T09:06"
  findings = [
    shown(until + `:00Z: $item="vase" $a=100`, [bid("vase", 100)]),
    shown(until + `:30Z: $item="lamp" $a=7`, [lamp]),
  ]
  lines = [bid("vase", 100), lamp, bid("vase", 95)]
  expect_output(auction("winner", "within 5m"), lines, findings, "q log -l 1m")
}

test "a tied bid also breaks an absence that lasts until an event" with scenarios {
  closed = logged("09:01:00", "closed", `"item":"vase"`)
  lines = [bid("vase", 100), bid("vase", 95), closed, logged("11:00:00", "tick")]
  expect_output(auction("sold", `before closed(item == $item)`), lines, [
    shown(`match sold at 2027-01-06T09:01:00Z: $item="vase" $a=100`, [bid("vase", 100), closed]),
  ])
}

test "tied last beats give one match, whether or not they're identical" with scenarios {
  source = `event beat { host: text }`
    + `query silent { beat(host as $h) then no beat(host == $h) within 1m }`
  a = logged("09:00:00", "beat", `"host":"a"`)
  b1 = logged("09:00:00", "beat", `"host":"b","n":1`)
  b2 = logged("09:00:00", "beat", `"host":"b","n":2`)
  expect_output(
    source,
    [a, b2, a, b1, logged("11:00:00", "tick")],
    [
      shown(`match silent at 2027-01-06T09:01:00Z: $h="a"`, [a]),
      shown(`match silent at 2027-01-06T09:01:00Z: $h="b"`, [b2]),
    ],
  )
}

fn move(from: Str, to: Str, clock_time: Str = "09:00:00") -> Text {
  logged(clock_time, "move", "\"from\":\"{from}\",\"to\":\"{to}\"")
}

test "a match's own record, or a repeat of it, doesn't break its absence" with scenarios {
  source = `event move { from: text, to: text }`
    + `query drained { move(to as $u) then move(from == $u) then no move(to == $u) within 1h }`
  (ab, bc, oq, qr) = (move("a", "b"), move("b", "c"), move("o", "q"), move("q", "r"))
  expect_output(
    source,
    [move("p", "q", "08:59:00"), qr, oq, bc, ab, ab, logged("11:00:00", "tick")],
    [
      shown(`match drained at 2027-01-06T10:00:00Z: $u="b"`, [ab, bc]),
      shown(`match drained at 2027-01-06T10:00:00Z: $u="b"`, [ab, bc]),
      shown(`match drained at 2027-01-06T10:00:00Z: $u="q"`, [oq, qr]),
    ],
  )
}

test "a tied record that fits an earlier pattern is still before the absence" with scenarios {
  source = `event attempt { job: number } event failed { job: number } query gave_up {`
    + `attempt(job as $j) then failed(job == $j) then no attempt(job == $j) within 1m }`
  first = logged("08:59:50", "attempt", `"job":1`)
  failed = logged("09:00:00", "failed", `"job":1`)
  again = logged("09:00:00", "attempt", `"job":1`)
  expect_output(
    source,
    [first, failed, again, logged("11:00:00", "tick")],
    [
      shown(`match gave_up at 2027-01-06T09:01:00Z: $j=1`, [first, failed]),
      shown(`match gave_up at 2027-01-06T09:01:00Z: $j=1`, [again, failed]),
    ],
  )
}

test "a record that only shares its text with a match's own still breaks its absence"
    with scenarios {
  higher = logged("09:00:00", "bid", `"amount":100,"kind":"opened","placed":"2027-01-06T08:59:00Z"`)
  lower = logged("09:00:00", "bid", `"amount":95`)
  won = shown("match q at 2027-01-06T09:05:00Z: $a=100", [higher, higher])

  // In the format `early`, the higher bid's line is another event, or a bid at another time. Only
  // an attempt that begins with the tied bid itself is spared by it.
  (settings, first, expected) = each(
    ("type: kind", "opened", won),
    ("time: placed", "bid", won + shown("match q at 2027-01-06T09:05:00Z: $a=95", [higher, lower])),
  )
  query = [
    "log early \{ {settings} } event opened \{} event bid \{ amount: number }",
    "query q \{ {first} then every bid(amount as $a) then no bid(amount > $a) within 5m }",
  ].join("\n")
  with_tool(query, () => {
    write_file("first", higher)
    write_file("bids", lower + higher + logged("11:00:00", "tick"))
    expect run_command(each("q early=first bids", "q bids early=first")).stdout == expected
  })
}
