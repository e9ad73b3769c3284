// These tests run the real main on a simulated machine.
import random
import server/scenarios {
  CommandResult, HostProcess, becomes_true, run_command, start_command, write_file,
}
import ./model { Format }
import ./transcript { Transcript }

const orders_query: [u8] = embed "../examples/orders.evq"
const orders_log: [u8] = embed "../examples/orders.log"
const logins_query: [u8] = embed "../examples/logins.evq"
const logins_log: [u8] = embed "../examples/logins.log"
const services_query: [u8] = embed "../examples/services.evq"
const pay_log: [u8] = embed "../examples/pay.log"
const depot_log: [u8] = embed "../examples/depot.log"

// Plays the scene on a machine that has the files `q` and `log`.
fn with_tool(query: [u8] = [], log: [u8] = [], scene: fn()) {
  scenarios.run(main, autostart: false, () => {
    write_file("q", query)
    write_file("log", log)
    scene()
  })
}

// The last line gets no newline.
fn write_lines(name: Str, lines: [Str]) { write_file(name, lines.join("\n")) }

// A line of a log, with its newline. `clock_time` is like 09:00:00.
fn logged(clock_time: Str, event: Str, members: Str = "") -> Text {
  comma = if members.is_empty() { "" } else { "," }
  "\{\"time\":\"2027-01-06T{clock_time}Z\",\"type\":\"{event}\"{comma}{members}}\n"
}

// A finding as it's printed.
fn shown(heading: Str, lines: [Text]) -> Text { "{heading}\n  {lines.join("  ")}" }

// Expects just these findings in a log of these lines, and no line to be skipped.
fn expect_output(query: Str, lines: [Text], findings: [Text], command: Str = "q log") {
  with_tool(query, lines.join(""), () => {
    result = run_command(command)
    expect result.stdout == findings.join("")
    expect result.exit_code == 0
  })
}

const paid_event = `event paid { order: number } `
const shop_events: Text = paid_event + `event shipped { order: number } `

// The query for orders that weren't shipped in time. `field` is where a shipment has its order.
fn unshipped(window: Str, field: Str = "order") -> Text {
  absence = "no shipped({field} == $order) within {window}"
  "query unshipped \{ paid(order as $order) then {absence} }"
}

fn payment(clock_time: Str, order: Int) -> Text {
  logged(clock_time, "paid", "\"order\":{order},\"amount\":5")
}

fn shipment(clock_time: Str, order: Int) -> Text {
  logged(clock_time, "shipped", "\"order\":{order}")
}

fn unshipped_match(paid_time: Str, end: Str, order: Int) -> Text {
  shown("match unshipped at 2027-01-06T{end}Z: $order={order}", [payment(paid_time, order)])
}

test "the example in README.md" with scenarios {
  stdout = [
    `match unshipped at 2027-01-06T10:05:00Z: $order=2 $amount=149.5`,
    `  {"time":"2027-01-06T09:05:00Z","type":"paid","order":2,"amount":149.5}`,
    `undecided unshipped until the logs pass 2027-01-06T11:07:00Z: $order=4 $amount=60`,
    `  {"time":"2027-01-06T10:02:00Z","type":"paid","order":4,"amount":60}`,
  ].join("\n") + "\n"
  expected = CommandResult { stdout, stderr: "evq: 1 match and 1 undecided in 7 lines\n" }
  with_tool(orders_query, orders_log, () => {
    expect run_command("q log --lateness 5m") == expected
    expect run_command("q -l 3m", input: orders_log).stdout == stdout.replace("11:07", "11:05")
    expect run_command("q - -l 5m", input: orders_log) == expected

    objects = run_command("q log -l 5m --json").stdout.lines().map(each => copy each)
    expect objects.size == 2 and objects[1].contains(`"status":"undecided"`)
  })
}

test "the example of a span in README.md" with scenarios {
  with_tool(orders_query, orders_log, () => {
    expect run_command("q log --lateness 5m {nine_to_ten}") == CommandResult {
      stdout: """
        match unshipped at 2027-01-06T10:05:00Z: $order=2 $amount=149.5
          \{"time":"2027-01-06T09:05:00Z","type":"paid","order":2,"amount":149.5}

        """,
      stderr: """
        evq: log:8: not searched from here on, since the span is settled
        evq: the newest timestamp was 2027-01-06T10:30:00Z, at log:7
        evq: 1 match and 0 undecided in 7 lines

        """,
    }
  })
}

test "the example of logins" with scenarios {
  with_tool(logins_query, () => {
    result = run_command("q", input: logins_log)
    expect result.stdout.starts_with(
      `match guessed at 2027-01-06T09:03:00Z: $user="ann" $from="NO"`
    )
    expect result.stderr == "evq: 1 match and 0 undecided in 7 lines\n"
  })
}

test "the example of each service's own log" with scenarios {
  stdout = [
    `match unshipped at 2027-01-06T10:05:00Z: $order="1003"`,
    `  {"time":1799226300000,"msg":"payment captured","orderId":1003}`,
    `undecided unshipped until the logs pass 2027-01-06T11:02:00Z: $order="A-7"`,
    `  {"time":1799229720000,"msg":"payment captured","orderId":"A-7"}`,
  ].join("\n") + "\n"
  with_tool(services_query, () => {
    write_file("pay.log", pay_log)
    write_file("depot.log", depot_log)
    expect run_command("q pay=pay.log depot=depot.log")
      == CommandResult { stdout, stderr: "evq: 1 match and 1 undecided in 10 lines\n" }

    write_file("other.log", `{"time":"2027-01-06T12:00:00Z","type":"tick"}`)
    expect run_command("q pay=pay.log other.log") == CommandResult {
      exit_code: 2,
      stderr: "evq: the event shipped is from the format depot, but no log is given as depot=FILE\n",
    }
  })
}

test "a time in the wrong unit is noticed, and confirms nothing" with scenarios {
  paid = `{"time":1799226000000,"msg":"payment captured","orderId":3}`
  with_tool(services_query, () => {
    write_lines("pay.log", [
      `{"time":1799226000,"msg":"payment captured","orderId":1}`,
      `{"time":"2027-01-06T09:00:00Z","msg":"payment captured","orderId":2}`,
      paid,
    ])
    write_file("depot.log", `{"ts":1799226060000,"msg":"idle"}`)
    years = "since 1970, in the years 1980 to 9999"
    expect run_command("q pay=pay.log depot=depot.log") == CommandResult {
      exit_code: 1,
      stdout: "undecided unshipped until the logs pass 2027-01-06T10:00:00Z: $order=\"3\"\n  {paid}\n",
      stderr: """
        evq: pay.log:1: skipped: time has to be a count of milliseconds {years}
        evq: pay.log:2: skipped: time has to be a count of milliseconds {years}
        evq: depot.log:1: skipped: ts has to be a count of seconds {years}
        evq: 0 matches and 1 undecided in 4 lines
        evq: skipped 3 unreadable lines, so the matches may be wrong
        evq: found no readable record of the event shipped

        """,
    }
  })
}

test "a record that's too late is reported, with the lateness that it needs" with scenarios {
  with_tool(orders_query, orders_log, () => {
    result = run_command("q log -l 2m59s")
    expect result.exit_code == 1
    expect result.stderr == """
      evq: log:6: skipped: it's 3m0s behind log:5, which is more than the lateness
      evq: 2 matches and 1 undecided in 7 lines
      evq: skipped 1 late record, so the matches may be wrong; --lateness 3m0s would skip none

      """
  })
}

test "an unreadable line is reported, and its timestamp still counts" with scenarios {
  input = payment("09:00:00", 1) + "panic!\n" + `{"time":"2027-01-06T11:00:00Z","type":"shipped"}`
  with_tool(orders_query, orders_log, () => {
    result = run_command("q", input: input)
    expect result.exit_code == 1 and result.stdout.starts_with("match unshipped")
    expect result.stderr == """
      evq: standard input:2: skipped: the line isn't JSON
      evq: standard input:3: skipped: the field order of shipped is missing
      evq: 1 match and 0 undecided in 3 lines
      evq: skipped 2 unreadable lines, so the matches may be wrong
      evq: found no readable record of the event shipped
      evq: found no readable record of the event cancelled

      """
  })
}

test "a late line of an undeclared type does no harm, so it isn't reported" with scenarios {
  with_tool(orders_query, orders_log, () => {
    write_file("more", concat([orders_log, logged("08:00:00", "viewed")]))
    expect run_command("q more -l 5m").exit_code == 0
  })
}

test "the summary counts the lines with no usable type, and says where the first is"
    with scenarios {
  lines: List<Text> = [
    `{"time":"2027-01-06T09:00:00Z","type":"paid","order":1}`,
    `{"time":"2027-01-06T09:10:00Z","event":"shipped","order":1}`,
    `{"time":"2027-01-06T09:11:00Z","type":7}`,
    `{"time":"2027-01-06T09:12:00Z","type":"shipped","order":2}`,
    `{"time":"2027-01-06T11:00:00Z","type":"tick"}`,
  ]
  with_tool(shop_events + unshipped("1h"), () => {
    write_file("shop.log", lines.join("\n"))
    expect run_command("q shop.log") == CommandResult {
      stdout: "match unshipped at 2027-01-06T10:00:00Z: $order=1\n  {lines[0]}\n",
      stderr: """
        evq: 1 match and 0 undecided in 5 lines
        evq: ignored 2 lines with no usable type, the first at shop.log:2

        """,
    }

    expect run_command("q", input: lines[2]).stderr
      .contains("evq: ignored 1 line with no usable type, the first at standard input:1\n")
  })
}

test "separate logs need no lateness, in either order" with scenarios {
  with_tool(orders_query, orders_log, () => {
    write_file("payments", payment("09:00:00", 1) + payment("09:30:00", 2) + payment("11:00:00", 3))
    write_file("shipping", shipment("09:00:00", 1) + logged("11:00:00", "cancelled", `"order":3`))
    expect run_command(each("q payments shipping", "q shipping payments")) == CommandResult {
      stdout: "match unshipped at 2027-01-06T10:30:00Z: $order=2 $amount=5\n  {payment("09:30:00", 2)}",
      stderr: "evq: 1 match and 0 undecided in 5 lines\n",
    }
  })
}

test "a bad query is refused before any log is opened or waited for" with scenarios {
  with_tool(orders_query, orders_log, () => {
    write_file("bad", "event paid \{ order: number }\nquery q \{ paid(order == $id) }\n")
    stderr = """
      bad:2:25: unbound variable: no earlier step has `as $id`
        query q \{ paid(order == $id) }
                                ^

      """
    expect run_command(each("bad missing", "bad --check")) == CommandResult { exit_code: 2, stderr }
    expect start_command("bad").wait_for_exit(1s) == 2
    expect run_command("q missing --check") == CommandResult {}
  })
}

test "bad arguments" with scenarios {
  with_tool(orders_query, orders_log, () => {
    missing = CommandResult { exit_code: 2, stderr: "evq: \"missing\": no such file or folder\n" }
    expect run_command(each("missing log", "q log missing")) == missing
    expect run_command(each("", "q - -", "q --lateness=-1s", "q -l soon")).exit_code == 2
  })
}

test "a match is printed as soon as it's confirmed, while the input is still open" with scenarios {
  with_tool(orders_query, orders_log, () => {
    process = start_command("q -l 5m")
    process.type_text(payment("09:00:00", 1) + logged("10:05:00", "viewed"))
    expect not becomes_true(1m, () => not process.stdout().is_empty())
    process.type_text(logged("10:06:00", "viewed"))
    expect becomes_true(1s, () => process.stdout().starts_with("match unshipped"))
    process.close_input()
    expect process.wait_for_exit(1s) == 0
  })
}

test "a reader that goes away ends the tool quietly, with 141" with scenarios {
  with_tool(orders_query, orders_log, () => {
    process = start_command("q log -l 5m")
    process.close_output()
    expect process.wait_for_exit(1m) == 141 and process.stderr() == ""
  })
}

test "Ctrl-C stops the input, and what's open is reported as undecided" with scenarios {
  with_tool(orders_query, orders_log, () => {
    process = start_command("q")
    process.type_text(payment("09:00:00", 1) + "oops\n")
    expect becomes_true(1s, () => process.stderr().contains("isn't JSON"))
    process.signal(:int)
    expect process.wait_for_exit(1s) == 130
    expect process.stdout()
      .starts_with("undecided unshipped until the logs pass 2027-01-06T10:00:00Z")
    expect process.stderr().contains("evq: 0 matches and 1 undecided in 2 lines\n")
  })
}

test "Ctrl-C says where a log was held back by a quiet pipe" with scenarios {
  with_tool(orders_query, orders_log, () => {
    write_file("payments", payment("09:00:00", 1) + payment("09:20:00", 2))
    process = start_command("q payments -")
    process.type_text(shipment("09:10:00", 1))
    scenarios.wait(1s)
    process.signal(:int)
    expect process.wait_for_exit(1s) == 130 and process.stdout() == ""
    expect process.stderr() == """
      evq: payments:2: not searched from here on, since it was waiting for another log
      evq: standard input:2: not searched from here on, since the search was interrupted
      evq: 0 matches and 0 undecided in 2 lines
      evq: found no readable record of the event cancelled

      """
  })
}

test "a log that can't be read stops the others, so that they confirm nothing" with scenarios {
  with_tool(orders_query, orders_log, () => {
    write_file("folder/file", "")
    result = run_command("q log folder")
    expect result.exit_code == 2 and result.stdout == ""
    expect result.stderr.starts_with("""
      evq: "folder": it's a folder
      evq: log:1: not searched from here on, since another log couldn't be read
      evq: folder:1: not searched from here on, since it couldn't be read
      evq: 0 matches and 0 undecided in 0 lines
      """)
  })
}

test "an id of up to 40 digits is printed in full" with scenarios {
  ids: [Str] = [
    "1234567890123456789012",
    "9876543210987654321098765432109876543210",
    "10000000000000000000000000000000000000001",
  ]
  paid = List.filled_by(3, at => logged("09:00:0{at}", "paid", "\"order\":{ids[at]}"))
  heading = "match unshipped at 2027-01-06T10:00"
  expect_output(
    shop_events + unshipped("1h"),
    [paid[0], paid[1], paid[2], logged("11:00:00", "tick")],
    [
      shown("{heading}:00Z: $order={ids[0]}", [paid[0]]),
      shown("{heading}:01Z: $order={ids[1]}", [paid[1]]),
      shown("{heading}:02Z: $order=1.0000000000000000000000000000000000000001e+40", [paid[2]]),
    ],
  )
}

fn bid(item: Str, amount: Int, clock_time: Str = "09:00:00") -> Text {
  logged(clock_time, "bid", "\"item\":\"{item}\",\"amount\":{amount}")
}

// An absence of higher bids, with the given end.
fn auction(name: Str, end: Str) -> Text {
  events = `event bid { item: text, amount: number } event closed { item: text }`
  steps = `bid(item as $item, amount as $a) then no bid(item == $item, amount > $a)`
  "{events} query {name} \{ {steps} {end} }"
}

test "only the highest of tied bids wins, however they're spelled" with scenarios {
  lines = [
    bid("vase", 95),
    bid("vase", 100),
    bid("lamp", 85),
    bid("lamp", 90),
    logged("11:00:00", "tick"),
  ]
  expect_output(auction("winner", "within 5m"), lines, [
    shown(`match winner at 2027-01-06T09:05:00Z: $item="lamp" $a=90`, [bid("lamp", 90)]),
    shown(`match winner at 2027-01-06T09:05:00Z: $item="vase" $a=100`, [bid("vase", 100)]),
  ])
}

test "a tied bid that lost isn't undecided, even if it's logged late" with scenarios {
  lamp = bid("lamp", 7, "09:00:30")
  until = "undecided winner until the logs pass 2027-01-06T09:06"
  findings = [
    shown(until + `:00Z: $item="vase" $a=100`, [bid("vase", 100)]),
    shown(until + `:30Z: $item="lamp" $a=7`, [lamp]),
  ]
  lines = [bid("vase", 100), lamp, bid("vase", 95)]
  expect_output(auction("winner", "within 5m"), lines, findings, "q log -l 1m")
}

test "a tied bid also breaks an absence that lasts until an event" with scenarios {
  closed = logged("09:01:00", "closed", `"item":"vase"`)
  lines = [bid("vase", 100), bid("vase", 95), closed, logged("11:00:00", "tick")]
  expect_output(auction("sold", `before closed(item == $item)`), lines, [
    shown(`match sold at 2027-01-06T09:01:00Z: $item="vase" $a=100`, [bid("vase", 100), closed]),
  ])
}

test "tied last beats give one match, whether or not they're identical" with scenarios {
  source = `event beat { host: text }`
    + `query silent { beat(host as $h) then no beat(host == $h) within 1m }`
  a = logged("09:00:00", "beat", `"host":"a"`)
  b1 = logged("09:00:00", "beat", `"host":"b","n":1`)
  b2 = logged("09:00:00", "beat", `"host":"b","n":2`)
  expect_output(
    source,
    [a, b2, a, b1, logged("11:00:00", "tick")],
    [
      shown(`match silent at 2027-01-06T09:01:00Z: $h="a"`, [a]),
      shown(`match silent at 2027-01-06T09:01:00Z: $h="b"`, [b2]),
    ],
  )
}

fn move(from: Str, to: Str, clock_time: Str = "09:00:00") -> Text {
  logged(clock_time, "move", "\"from\":\"{from}\",\"to\":\"{to}\"")
}

test "a match's own record, or a repeat of it, doesn't break its absence" with scenarios {
  source = `event move { from: text, to: text }`
    + `query drained { move(to as $u) then move(from == $u) then no move(to == $u) within 1h }`
  (ab, bc, oq, qr) = (move("a", "b"), move("b", "c"), move("o", "q"), move("q", "r"))
  expect_output(
    source,
    [move("p", "q", "08:59:00"), qr, oq, bc, ab, ab, logged("11:00:00", "tick")],
    [
      shown(`match drained at 2027-01-06T10:00:00Z: $u="b"`, [ab, bc]),
      shown(`match drained at 2027-01-06T10:00:00Z: $u="b"`, [ab, bc]),
      shown(`match drained at 2027-01-06T10:00:00Z: $u="q"`, [oq, qr]),
    ],
  )
}

test "a tied record that fits an earlier pattern is still before the absence" with scenarios {
  source = `event attempt { job: number } event failed { job: number } query gave_up {`
    + `attempt(job as $j) then failed(job == $j) then no attempt(job == $j) within 1m }`
  first = logged("08:59:50", "attempt", `"job":1`)
  failed = logged("09:00:00", "failed", `"job":1`)
  again = logged("09:00:00", "attempt", `"job":1`)
  expect_output(
    source,
    [first, failed, again, logged("11:00:00", "tick")],
    [
      shown(`match gave_up at 2027-01-06T09:01:00Z: $j=1`, [first, failed]),
      shown(`match gave_up at 2027-01-06T09:01:00Z: $j=1`, [again, failed]),
    ],
  )
}

test "a timestamp is the same instant in each log's unit" with scenarios {
  paid = `{"t":1799226000123,"type":"paid","order":2}`
  query = [
    `log a { time: t in ms } log b { time: t in s } log c { time: t in ns } log { time: t in us }`,
    shop_events,
    unshipped("1h"),
  ].join("\n")
  with_tool(query, () => {
    write_lines("a.log", [
      `{"t":1799226000123,"type":"paid","order":1}`,
      paid,
      `{"t":1.799226000123e12,"type":"paid","order":3}`,
      `{"t":"1799226000123","type":"paid","order":4}`,
    ])
    write_lines("b.log", [
      `{"t":1799229600.1230000009,"type":"shipped","order":1}`,
      `{"t":1799229600.123000001,"type":"shipped","order":2}`,
    ])
    write_file("u.log", `{"t":1799229600123000,"type":"shipped","order":4}`)
    input = `{"t":"1799229600123000000","type":"shipped","order":3}`
    expect run_command("q a=a.log b=b.log c=- u.log", input: input) == CommandResult {
      stdout: "match unshipped at 2027-01-06T10:00:00.123Z: $order=2\n  {paid}\n",
      stderr: "evq: 1 match and 0 undecided in 8 lines\n",
    }
  })
}

// Both of its formats count seconds, so a warning shows which format a log was read in.
const two_formats =
  "log pay \{ time: t in s } log `a=b` \{ time: u in s } event e \{} query q \{ e }"

test "only a declared format's name is taken off an argument" with scenarios {
  (argument, file, expected) = each(
    ("pay=x", "x", "t has to be a count"),
    ("pay=x=y", "x=y", "t has to be a count"),
    ("pay=pay=x", "pay=x", "t has to be a count"),
    ("pay=-", "standard input", "t has to be a count"),
    ("a=b=x", "x", "u has to be a count"),
    ("day=x", "day=x", "time has to be a timestamp"),
    ("day=-", "day=-", "time has to be a timestamp"),
    ("=x", "=x", "time has to be a timestamp"),
    ("pay", "pay", "time has to be a timestamp"),
    ("./pay=x", "./pay=x", "time has to be a timestamp"),
  )
  with_tool(two_formats, () => {
    write_file(file.trim_prefix("./"), "\{}")
    result = run_command("q {argument}", input: "\{}")
    expect result.exit_code == 1
    expect result.stderr.starts_with("evq: {file}:1: skipped: {expected}")
  })
}

test "bad arguments with a format" with scenarios {
  with_tool(two_formats, () => {
    expect run_command("q pay=missing")
      == CommandResult { exit_code: 2, stderr: "evq: \"missing\": no such file or folder\n" }

    twice = run_command(each("q - -", "q - pay=-", "q pay=- pay=-", "q pay=- a=b=- --check"))
    expect twice.exit_code == 2 and twice.stderr.contains("standard input can only be read once")

    empty = run_command("q pay=")
    expect empty.exit_code == 2 and empty.stderr.contains("needs a file")
  })
}

test "a record that only shares its text with a match's own still breaks its absence"
    with scenarios {
  higher = logged("09:00:00", "bid", `"amount":100,"kind":"opened","placed":"2027-01-06T08:59:00Z"`)
  lower = logged("09:00:00", "bid", `"amount":95`)
  won = shown("match q at 2027-01-06T09:05:00Z: $a=100", [higher, higher])

  // In the format `early`, the higher bid's line is another event, or a bid at another time. Only
  // an attempt that begins with the tied bid itself is spared by it.
  (settings, first, expected) = each(
    ("type: kind", "opened", won),
    ("time: placed", "bid", won + shown("match q at 2027-01-06T09:05:00Z: $a=95", [higher, lower])),
  )
  query = [
    "log early \{ {settings} } event opened \{} event bid \{ amount: number }",
    "query q \{ {first} then every bid(amount as $a) then no bid(amount > $a) within 5m }",
  ].join("\n")
  with_tool(query, () => {
    write_file("first", higher)
    write_file("bids", lower + higher + logged("11:00:00", "tick"))
    expect run_command(each("q early=first bids", "q bids early=first")).stdout == expected
  })
}

test "logs may share a format, and only they hold its events" with scenarios {
  deploy = `{"at":"2027-01-06T09:00:00Z","kind":"deploy","app":"shop"}`
  error = `{"time":1799226060,"type":"error","app":"shop"}`
  mail_deploy = `{"time":1799226040,"type":"deploy","app":"mail"}`
  mail_error = `{"time":1799226050,"type":"error","app":"mail"}`
  query = [
    `log { time: at, type: kind } log api { time: time in s }`,
    `event deploy { app: text } event error from api { app: text }`,
    `query broke { deploy(app as $app) then error(app == $app) within 5m }`,
  ].join("\n")
  with_tool(query, () => {
    write_lines("day=6.log", [deploy, `{"at":"2027-01-06T09:00:10Z","kind":"error","app":"shop"}`])
    write_lines("one.log", [error, mail_deploy])
    write_lines("two.log", [mail_error])
    expect run_command("q day=6.log api=one.log api=two.log -l 20s") == CommandResult {
      stdout: """
        match broke at 2027-01-06T09:00:50Z: $app="mail"
          {mail_deploy}
          {mail_error}
        match broke at 2027-01-06T09:01:00Z: $app="shop"
          {deploy}
          {error}

        """,
      stderr: "evq: 2 matches and 0 undecided in 5 lines\n",
    }
  })
}

const depot_events = `log pay {} log depot {} event paid {} event shipped from depot {}`

test "a query can't mention an event that none of the logs could hold" with scenarios {
  steps = each(
    "shipped",
    "paid then shipped",
    "paid then no shipped within 1h",
    "paid then no paid or shipped before paid",
    "paid } query second \{ paid then no shipped within 1h",
  )
  refused = CommandResult {
    exit_code: 2,
    stderr: "evq: the event shipped is from the format depot, but no log is given as depot=FILE\n",
  }

  with_tool("{depot_events} query q \{ {steps} }", orders_log, () => {
    for command in ["q", "q log", "q pay=log missing", "q depot"] {
      expect run_command(command, input: orders_log) == refused
    }

    expect run_command("q --check") == CommandResult {}
    expect run_command("q pay=log --check") == CommandResult {}
    expect run_command("q log depot=- -l 5m", input: "").exit_code == 0
  })
}

test "an event that no query mentions needs no log, and the summary says why it has no record"
    with scenarios {
  with_tool("{depot_events} query q \{ paid }", () => {
    result = run_command("q", input: payment("09:00:00", 1) + shipment("09:01:00", 1))
    expect result.exit_code == 0
    expect result.stderr == """
      evq: 1 match and 0 undecided in 2 lines
      evq: found no readable record of the event shipped, since no log has the format depot

      """
  })
}

test "a log with no types has its events picked by when" with scenarios {
  failed = `{"time":"2027-01-06T09:00:00Z","status":"502","path":"/pay","took":"0.250"}`
  query = [
    `log web {}`,
    `event throttled from web when status == 503 { status: number or text, path: text }`,
    `event failed from web when status >= 500 {`,
    `  status: number or text, path: text, took: number or text? }`,
    `event served from web when status < 400 { status: number or text, path: text }`,
    `query down { failed(path as $path, status as $status, took as $took)`,
    `  then no served(path == $path) within 1m }`,
  ].join("\n")
  with_tool(query, () => {
    write_lines("web.log", [
      failed,
      `{"time":"2027-01-06T09:00:05Z","status":"503","path":"/cart"}`,
      `{"time":"2027-01-06T09:00:10Z","status":500,"path":"/home"}`,
      `{"time":"2027-01-06T09:00:20Z","status":"200","path":"/home"}`,
      `{"time":"2027-01-06T09:00:30Z","status":"404","path":"/pay","type":"served"}`,
      `{"time":"2027-01-06T09:02:00Z","note":"reload"}`,
    ])
    expect run_command("q web=web.log --json") == CommandResult {
      stdout: `{"query":"down","status":"match","end":"2027-01-06T09:01:00Z",`
        + `"variables":{"path":"/pay","status":502,"took":0.25},`
        + "\"records\":[{failed}]}\n",
      stderr: "evq: 1 match and 0 undecided in 6 lines\n",
    }
  })
}

test "the summary counts a line whose field a when couldn't read" with scenarios {
  failed = `{"time":"2027-01-06T09:00:04Z","status":"5e2","path":"/c"}`
  query = [
    `event failed when status >= 500 { status: number or text, path: text }`,
    `query errors { failed(path as $path) }`,
  ].join("\n")
  with_tool(query, () => {
    write_lines("web.log", [
      `{"time":"2027-01-06T09:00:00Z","status":200,"path":"/a"}`,
      `{"time":"2027-01-06T09:00:01Z","status":null}`,
      `{"time":"2027-01-06T09:00:02Z","status":"-","path":"/b"}`,
      `{"time":"2027-01-06T09:00:03Z","status":500}`,
      failed,
      `{"time":"2027-01-06T09:00:05Z","status":200,"path":7}`,
    ])
    expect run_command("q web.log") == CommandResult {
      exit_code: 1,
      stdout: "match errors at 2027-01-06T09:00:04Z: $path=\"/c\"\n  {failed}\n",
      stderr: """
        evq: web.log:4: skipped: the field path of failed is missing
        evq: 1 match and 0 undecided in 6 lines
        evq: skipped 1 unreadable line, so the matches may be wrong
        evq: ignored 1 line with no usable type, the first at web.log:3

        """,
    }
  })
}

test "--check refuses a when with mismatched types" with scenarios {
  query = [
    `log web {}`,
    `event failed from web when status == "500" { status: number or text }`,
    `query errors { failed }`,
  ].join("\n")
  with_tool(query, () => {
    result = run_command("q --check")
    expect result.exit_code == 2 and result.stderr.starts_with("q:2:38: mismatched types")
  })
}

const sent = `query sent { paid(order as $order) then shipped(order == $order) within 10m }`

const shop_query: Text = shop_events + unshipped("10m")

fn shop_log() -> Text {
  [
    payment("08:00:00", 1),
    shipment("08:30:00", 9),
    payment("09:00:00", 2),
    payment("09:20:00", 3),
    shipment("09:25:00", 3),
    payment("09:30:00", 4),
    shipment("09:50:00", 8),
    payment("11:00:00", 5),
    payment("12:00:00", 6),
  ].join("")
}

const nine_to_ten = "--since 2027-01-06T09:00:00Z --until 2027-01-06T10:00:00Z"

test "only the matches that begin in the span are printed and counted" with scenarios {
  with_tool(shop_query, shop_log(), () => {
    result = run_command("q log {nine_to_ten}")
    expect result.stdout
      == unshipped_match("09:00:00", "09:10:00", 2) + unshipped_match("09:30:00", "09:40:00", 4)
    expect result.exit_code == 0 and result.stderr == """
      evq: log:9: not searched from here on, since the span is settled
      evq: the newest timestamp was 2027-01-06T11:00:00Z, at log:8
      evq: 2 matches and 0 undecided in 8 lines

      """
  })
}

test "either side of the span may be open, and undecided matches go by it too" with scenarios {
  last = shown("undecided unshipped until the logs pass 2027-01-06T12:10:00Z: $order=6", [
    payment("12:00:00", 6),
  ])
  with_tool(shop_query, shop_log(), () => {
    expect run_command("q --since 2027-01-06T09:30:00Z", input: shop_log()) == CommandResult {
      stdout: unshipped_match("09:30:00", "09:40:00", 4)
        + unshipped_match("11:00:00", "11:10:00", 5)
        + last,
      stderr: "evq: 2 matches and 1 undecided in 9 lines\n",
    }

    expect run_command("q log --since 2027-01-06T12:00:01Z")
      == CommandResult { stderr: "evq: 0 matches and 0 undecided in 9 lines\n" }

    result = run_command("q log --until 2027-01-06T10:00:00+01:00")
    expect result.exit_code == 0 and result.stdout == unshipped_match("08:00:00", "08:10:00", 1)
  })
}

test "a match that only ends in the span is left out, for every query" with scenarios {
  lines = [
    payment("08:58:00", 1),
    payment("09:01:00", 2),
    shipment("09:02:00", 1),
    payment("09:03:00", 3),
    shipment("09:04:00", 3),
    logged("11:00:00", "tick"),
  ]
  findings = [
    shown("match sent at 2027-01-06T09:04:00Z: $order=3", [lines[3], lines[4]]),
    unshipped_match("09:01:00", "09:11:00", 2),
  ]
  expect_output(
    shop_events + unshipped("10m") + sent,
    lines,
    findings,
    "q log --since 2027-01-06T09:00:00Z",
  )
}

test "a span is exact to the nanosecond, whatever form the log's times have" with scenarios {
  source = `log pay { time: ts in ns } event paid from pay { order: number }`
    + `query payment { paid(order as $order) }`
  lines = [1, 2, 3, 4].map(n => "\{\"ts\":179922600000000000{n},\"type\":\"paid\",\"order\":{n}}\n")
  findings = [2, 3].map(
    n => `{"query":"payment","status":"match",`
      + "\"end\":\"2027-01-06T09:00:00.00000000{n}Z\",\"variables\":\{\"order\":{n}},"
      + "\"records\":[{lines[n - 1].trim()}]}\n"
  )
  span = "--since 2027-01-06T09:00:00.000000002Z --until 2027-01-06T04:00:00.000000004-05:00"
  expect_output(source, lines, findings, "q pay=log --json {span}")
}

test "a bad span is refused before any log is read, even with --check" with scenarios {
  (span, reason) = each(
    ("--until 09:00", "--until must be an RFC 3339 timestamp"),
    ("--since 2027-01-06", "--since must be an RFC 3339 timestamp"),
    ("--since 2027-01-06T09:00:00", "--since must be an RFC 3339 timestamp"),
    ("--until 2027-01-06T09:00:00+0100", "--until must be an RFC 3339 timestamp"),
    ("--until 1799226000", "--until must be an RFC 3339 timestamp"),
    ("--since=", "--since must be an RFC 3339 timestamp"),
    ("--since 2027-01-06T09:00:00Z --until 2027-01-06T10:00:00+01:00", "has to be before --until"),
    ("--since 2027-01-06T09:00:01Z --until 2027-01-06T09:00:00Z", "has to be before --until"),
  )
  with_tool(shop_query, shop_log(), () => {
    for command in ["q log", "q missing", "q --check"] {
      result = run_command("{command} {span}")
      expect result.exit_code == 2 and result.stdout == "" and result.stderr.contains(reason)
    }

    expect start_command("q {span}").wait_for_exit(1s) == 2
  })
}

test "the help has the span's options, and --check accepts a good span" with scenarios {
  with_tool(shop_query, shop_log(), () => {
    help = run_command("--help").stdout
    expect help.contains("--since TIME") and help.contains("--until TIME")
    expect run_command("q --check {nine_to_ten}") == CommandResult {}
  })
}

// Sends the lines down a pipe that stays open, and expects an exit at the last of them.
fn expect_stop(queries: Str, options: Str, lines: [Text], findings: [Text]) {
  with_tool(shop_events + queries, () => {
    process = start_command("q {nine_to_ten} {options}".trim())
    for each in lines {
      scenarios.wait(1s)
      expect process.stderr() == ""
      process.type_text(each)
    }

    expect process.wait_for_exit(1s) == 0
    expect process.stdout() == findings.join("")
    expect process.stderr().contains("and 0 undecided in {lines.size} lines")
  })
}

test "with nothing open, it exits when the logs reach --until plus the lateness" with scenarios {
  expect_stop(
    unshipped("10m"),
    "",
    [logged("09:59:59.999999999", "tick"), logged("10:00:00", "tick")],
    [],
  )
}

test "it waits for a record that's late, but in time to begin in the span" with scenarios {
  lines = [
    logged("10:04:59", "tick"),
    payment("09:59:00", 1),
    logged("10:05:59.9", "tick"),
    logged("10:06:00", "tick"),
  ]
  found = shown("match payment at 2027-01-06T09:59:00Z", [lines[1]])
  expect_stop(`query payment { paid }`, "-l 6m", lines, [found])
}

test "it reads past --until to confirm an absence that began in the span" with scenarios {
  lines = [
    payment("09:55:00", 1),
    payment("10:00:00", 2),
    logged("10:06:00", "tick"),
    logged("10:06:01", "tick"),
  ]
  expect_stop(unshipped("10m"), "-l 1m", lines, [unshipped_match("09:55:00", "10:05:00", 1)])
}

test "a record after --until still ends an absence, or completes a match" with scenarios {
  lines = [
    payment("09:55:00", 1),
    logged("10:01:00", "tick"),
    shipment("10:02:00", 1),
    logged("10:02:01", "tick"),
  ]
  found = shown("match sent at 2027-01-06T10:02:00Z: $order=1", [lines[0], lines[2]])
  expect_stop(unshipped("10m") + sent, "", lines, [found])
}

test "a step with no window is waited for, but only if it began in the span" with scenarios {
  lines = [
    payment("08:59:00", 1),
    payment("09:30:00", 2),
    payment("10:00:00", 3),
    shipment("23:00:00", 2),
    logged("23:00:01", "tick"),
  ]
  found = shown("match ever at 2027-01-06T23:00:00Z: $o=2", [lines[1], lines[3]])
  expect_stop(`query ever { paid(order as $o) then shipped(order == $o) }`, "", lines, [found])
}

test "an absence in the span is undecided if the input ends first" with scenarios {
  input = payment("09:55:00", 1) + payment("10:01:00", 2) + shipment("10:02:00", 9)
  heading = "undecided unshipped until the logs pass 2027-01-06T10:05:00Z: $order=1"
  with_tool(shop_query, shop_log(), () => {
    expect run_command("q {nine_to_ten}", input: input) == CommandResult {
      stdout: shown(heading, [payment("09:55:00", 1)]),
      stderr: "evq: 0 matches and 1 undecided in 3 lines\n",
    }
  })
}

test "the exit code goes by the lines that were read" with scenarios {
  with_tool(shop_query, shop_log(), () => {
    expect run_command("q {nine_to_ten}", input: shop_log() + "oops\n" + payment("09:00:00", 7))
      == run_command("q {nine_to_ten}", input: shop_log())
    expect run_command("q {nine_to_ten}", input: shop_log()).exit_code == 0
    expect run_command("q {nine_to_ten}", input: "oops\n" + shop_log()).exit_code == 1
  })
}

test "an early stop says where each log was left, and waits for none" with scenarios {
  with_tool(shop_query, shop_log(), () => {
    write_file("ended.log", shipment("09:05:00", 2))
    process = start_command("q log ended.log - {nine_to_ten}")
    process.type_text(logged("10:00:00", "tick"))
    expect process.wait_for_exit(1s) == 0
    expect process.stdout() == unshipped_match("09:30:00", "09:40:00", 4)
    expect process.stderr() == """
      evq: log:8: not searched from here on, since the span is settled
      evq: standard input:2: not searched from here on, since the span is settled
      evq: the newest timestamp was 2027-01-06T10:00:00Z, at standard input:1
      evq: 1 match and 0 undecided in 9 lines

      """
  })
}

test "an early stop names the line with the newest timestamp, which may be wrong" with scenarios {
  wrong = `{"time":"2072-01-06T08:00:00Z","type":"tick"}` + "\n"
  lines = [
    payment("07:00:00", 9),
    shipment("07:30:00", 9),
    wrong,
    payment("09:00:00", 1),
    logged("11:00:00", "tick"),
  ]
  with_tool(shop_query, lines.join(""), () => {
    expect run_command("q log {nine_to_ten}") == CommandResult {
      stderr: """
        evq: log:4: not searched from here on, since the span is settled
        evq: the newest timestamp was 2072-01-06T08:00:00Z, at log:3
        evq: 0 matches and 0 undecided in 3 lines

        """,
    }
  })
}

test "that timestamp is in UTC, and is the newest that was searched in any log" with scenarios {
  with_tool(`log depot { time: ts in ms }` + shop_events + unshipped("1h"), () => {
    write_file(
      "pay.log",
      payment("09:00:00", 1) + payment("09:05:00", 2) + logged("11:00:00", "tick"),
    )
    write_lines("depot.log", [
      `{"ts":1799226600000,"type":"shipped","order":1}`,
      `{"ts":1799230200000,"type":"idle"}`,
      `{"ts":1799230200125,"type":"idle"}`,
      `{"ts":1799230200125,"type":"idle"}`,
    ])
    command = "q pay.log depot=depot.log -l 5m --until 2027-01-06T09:30:00Z"
    expect run_command(command) == CommandResult {
      stdout: unshipped_match("09:05:00", "10:05:00", 2),
      stderr: """
        evq: pay.log:3: not searched from here on, since the span is settled
        evq: depot.log:4: not searched from here on, since the span is settled
        evq: the newest timestamp was 2027-01-06T10:10:00.125Z, at depot.log:3
        evq: 1 match and 0 undecided in 5 lines

        """,
    }
  })
}

test "the summary names an optional field that no record had" with scenarios {
  lines = [
    payment("09:00:00", 1),
    payment("09:05:00", 2),
    shipment("09:10:00", 1),
    logged("11:00:00", "tick"),
  ]
  expected = CommandResult {
    stdout: unshipped_match("09:00:00", "10:00:00", 1) + unshipped_match("09:05:00", "10:05:00", 2),
    stderr: """
      evq: 2 matches and 0 undecided in 4 lines
      evq: no record of the event shipped had the field order_id

      """,
  }

  query = paid_event + `event shipped { order_id: number? }` + unshipped("1h", field: "order_id")
  with_tool(query, lines.join(""), () => { expect run_command("q log") == expected })
}

test "a field doesn't count as seen if it's null, in an unreadable line or in another event"
    with scenarios {
  lines = [
    logged("09:00:00", "paid", `"order":1,"parcel":{"order":1}`),
    logged("09:10:00", "shipped", `"depot":"north","parcel":{"order":null}`),
    logged("09:11:00", "shipped", `"depot":7,"parcel":{"order":1}`),
    logged("09:12:00", "shipped", `"depot":"south"`),
    logged("11:00:00", "tick"),
  ]
  expected = CommandResult {
    exit_code: 1,
    stdout: shown("match unshipped at 2027-01-06T10:00:00Z: $order=1", [lines[0]]),
    stderr: """
      evq: log:3: skipped: the field depot of shipped isn't text
      evq: 1 match and 0 undecided in 5 lines
      evq: skipped 1 unreadable line, so the matches may be wrong
      evq: no record of the event shipped had the field parcel.order

      """,
  }

  query = paid_event
    + `event shipped { depot: text, parcel.order: number? }`
    + unshipped("1h", field: "parcel.order")
  with_tool(query, lines.join(""), () => { expect run_command("q log") == expected })
}

test "unseen fields are named as they're declared, but not those of an unseen event"
    with scenarios {
  lines = [
    payment("09:00:00", 1),
    payment("09:05:00", 2),
    logged("09:10:00", "shipped"),
    shipment("09:11:00", 1),
    logged("09:12:00", "shipped", `"order":null`),
    logged("11:00:00", "tick"),
  ]
  expected = CommandResult {
    stdout: unshipped_match("09:05:00", "10:05:00", 2),
    stderr: """
      evq: 1 match and 0 undecided in 6 lines
      evq: no record of the event shipped had the field weight
      evq: no record of the event shipped had the field carrier
      evq: found no readable record of the event lost

      """,
  }

  query = paid_event
    + `event shipped { weight: number?, order: number?, carrier: text? }`
    + `event lost { order: number? }`
    + unshipped("1h")
  with_tool(query, lines.join(""), () => { expect run_command("q log") == expected })
}

// Random queries, and logs to search with them.
data Scene {
  patterns: List<model.Pattern>,
  lateness: Int,
  formats: List<Format>,
  logs: List<List<transcript.Line>>,
  limits: model.Limits = model.Limits {},
  piped: Int? = none,  // The log that's given on standard input, if there is one.
}

fn random_formats(edit rng: random.Rng, at_least: Size = 1) -> List<Format> {
  count = at_least + rng.below(4 - at_least)
  List.filled_by(count, _ => Format.all[rng.below(Format.all.size)])
}

fn Scene.random(edit rng: random.Rng, query_count: Size, take formats: List<Format>) -> Scene {
  patterns = List.filled_by(query_count, _ => model.random_pattern(edit rng))
  lateness = rng.below(5)
  logs = transcript.random_logs(edit rng, formats)
  Scene { patterns, lateness, formats, logs }
}

// What the command calls each log.
fn Scene.names(self) -> List<Text> {
  List.filled_by(@logs.size, at => if at == @piped { "standard input" } else { "log{at}" })
}

fn Scene.log_text(self, at: Int) -> Text { @logs[at].map(line => line.text(@formats[at])).join("") }

// `padding` is how many spaces to put at the end of each line.
fn Scene.write_files(self, padding: Size = 0) {
  write_file("q", model.query_file(@patterns))
  for at in 0..@logs.size {
    write_file("log{at}", @log_text(at).replace("\n", "{" ".repeat(padding)}\n"))
  }
}

fn Scene.command(self) -> Text {
  logs = List.filled_by(@logs.size, at => {
    @formats[at].prefix + if at == @piped { "-" } else { "log{at}" }
  })

  "q {logs.join(" ")} -l {@lateness}s{@limits.options()}"
}

fn Scene.expected(self) -> Transcript {
  transcript.of(@patterns, @names(), @logs, @lateness, @limits)
}

// Runs the command to its end. Returns what it and the model agreed on.
fn Scene.expect_agreement(self) -> Transcript {
  expected = @expected()
  @write_files()
  expect run_command(@command()) == CommandResult {
    exit_code: expected.exit_code,
    stdout: expected.stdout,
    stderr: expected.stderr,
  }

  expected
}

test "the command agrees with the model on several logs with bad lines" (seed: u32) with scenarios {
  var rng = random.new(seed)
  with_tool(() => {
    for _ in 0..5 {
      _ = Scene.random(edit rng, 3, random_formats(edit rng)).expect_agreement()
    }
  })
}

test "with a span, the command agrees with the model on what it finds and where it stops"
    with scenarios {
  var rng = random.new(1), stopped_with_matches = 0, undecided = 0
  with_tool(() => {
    for _ in 0..600 {
      var scene = Scene.random(edit rng, 1 + rng.below(2), random_formats(edit rng))
      scene.limits = model.random_limits(edit rng)
      agreed = scene.expect_agreement()
      if agreed.stops_early and not agreed.stdout.is_empty() { stopped_with_matches += 1 }
      if agreed.stdout.contains("undecided") { undecided += 1 }
    }
  })

  expect stopped_with_matches > 50 and undecided > 20
}

const not_searched = ": not searched from here on, since "
const interrupted = "the search was interrupted"

test "each match is printed at the line that settles it, and no sooner" (seed: u32) with scenarios {
  var rng = random.new(seed)
  scene = Scene { ..Scene.random(edit rng, 6, [:unnamed]), piped: 0 }
  expected = scene.expected()
  with_tool(() => {
    scene.write_files()
    process = start_command("q -l {scene.lateness}s")
    for at, line in scene.logs[0] {
      process.type_text(line.text(:unnamed))
      scenarios.wait(1s)
      expect process.stdout() == expected.stdout_after[at]
    }

    if rng.below(2) == 0 {
      process.close_input()
      expect process.wait_for_exit(1s) == expected.exit_code
      expect process.stderr() == expected.stderr
    } else {
      scenarios.wait(1s)
      process.signal(:int)
      expect process.wait_for_exit(1s) == 130
      note = "evq: standard input:{scene.logs[0].size + 1}{not_searched}{interrupted}\n"
      expect process.stderr().count(note) == 1
      expect process.stderr().replace(note, "") == expected.stderr
    }

    expect process.stdout() == expected.stdout
  })
}

// The files' lines are padded, so that it takes several reads to get through them.
fn Scene.start(self) -> HostProcess {
  @write_files(padding: 1000)
  start_command(@command())
}

// For a run whose pipe was never closed. The rest of what it says has to be the whole truth about
// the logs, cut where it said. Returns the reason that it gave for each log that it cut.
fn Scene.expect_whole_truth(self, stdout: Str, stderr: Str) -> Map<Int, Text> {
  var searched = copy self, reasons = Map<Int, Text>(), other_notes = ""
  for note in stderr.lines() {
    (place, some(reason)) = note.trim_prefix("evq: ").cut_text(not_searched) else {
      other_notes.add("{note}\n")
      continue
    }

    (name, some(digits)) = place.cut(':') else panic("a place has a line number")
    at = @names().find_where(each => each == name) else panic("a place is in a log")
    number = digits.to_int() else panic("not a number")
    expect not reasons.has(at) and number <= @logs[at].size + 1
    searched.logs[at].truncate(number - 1)
    reasons[at] = reason
  }

  expected = searched.expected()
  expect other_notes == expected.stderr
  expect stdout == expected.stdout
  expect @piped is some(piped) and reasons.has(piped)
  reasons
}

test "after a signal, each line has been searched, or is said not to be" (seed: u32)
    with scenarios {
  var rng = random.new(seed)
  var scene = Scene.random(edit rng, 3, random_formats(edit rng))
  piped = rng.below(scene.logs.size)
  scene.piped = piped
  is_ctrl_c = rng.below(2) == 0
  with_tool(() => {
    process = scene.start()
    process.type_text(scene.log_text(piped) + if rng.below(2) == 0 { "" } else { `{"time":` })
    scenarios.wait(1s)
    process.signal(if is_ctrl_c { :int } else { :term })
    expect process.wait_for_exit(1s) == if is_ctrl_c { 130 } else { 143 }
    for at, reason in scene.expect_whole_truth(process.stdout(), process.stderr()) {
      expect reason == if at == piped { interrupted } else { "it was waiting for another log" }
    }
  })
}

test "after a log fails, each line has been searched, or is said not to be" with scenarios {
  var rng = random.new(1), failures = 0
  with_tool(() => {
    for _ in 0..100 {
      var scene = Scene.random(edit rng, 3, random_formats(edit rng, at_least: 2))
      piped = rng.below(scene.logs.size)
      scene.piped = piped
      emptied = (piped + 1) % scene.logs.size
      process = scene.start()
      scenarios.wait(1s)
      scenarios.main_host().edit_disk(disk => { disk.files["log{emptied}"] = [] })
      process.type_text(scene.log_text(piped))

      // It may have read all of the file already, or be waiting for the pipe.
      exit_code = process.wait_for_exit(1s) else {
        process.signal(:kill)
        continue
      }

      error = "evq: \"log{emptied}\": it's busy\n"
      expect exit_code == 2 and process.stderr().count(error) == 1
      reasons = scene.expect_whole_truth(process.stdout(), process.stderr().replace(error, ""))
      expect reasons.has(emptied)
      for at, reason in reasons {
        expect reason == "{if at == emptied { "it" } else { "another log" }} couldn't be read"
      }

      failures += 1
    }
  })

  expect failures > 30
}
