// --since and --until: which matches they select, and where the run stops.
import server/scenarios { CommandResult, run_command, start_command, write_file }
import ../main { with_tool }
import ./helpers {
  expect_output, logged, nine_to_ten, payment, shipment, shop_events, shown, unshipped,
  unshipped_match, write_lines,
}

const sent = `query sent { paid(order as $order) then shipped(order == $order) within 10m }`

const shop_query: Text = shop_events + unshipped("10m")

fn shop_log() -> Text {
  [
    payment("08:00:00", 1),
    shipment("08:30:00", 9),
    payment("09:00:00", 2),
    payment("09:20:00", 3),
    shipment("09:25:00", 3),
    payment("09:30:00", 4),
    shipment("09:50:00", 8),
    payment("11:00:00", 5),
    payment("12:00:00", 6),
  ].join("")
}

test "only the matches that begin in the span are printed and counted" with scenarios {
  with_tool(shop_query, shop_log(), () => {
    result = run_command("q log {nine_to_ten}")
    expect result.stdout
      == unshipped_match("09:00:00", "09:10:00", 2) + unshipped_match("09:30:00", "09:40:00", 4)
    expect result.exit_code == 0 and result.stderr == """
      evq: log:9: not searched from here on, since the span is settled
      evq: the newest timestamp was 2027-01-06T11:00:00Z, at log:8
      evq: 2 matches and 0 undecided in 8 lines

      """
  })
}

test "either side of the span may be open, and undecided matches go by it too" with scenarios {
  last = shown("undecided unshipped until the logs pass 2027-01-06T12:10:00Z: $order=6", [
    payment("12:00:00", 6),
  ])
  with_tool(shop_query, shop_log(), () => {
    expect run_command("q --since 2027-01-06T09:30:00Z", input: shop_log()) == CommandResult {
      stdout: unshipped_match("09:30:00", "09:40:00", 4)
        + unshipped_match("11:00:00", "11:10:00", 5)
        + last,
      stderr: "evq: 2 matches and 1 undecided in 9 lines\n",
    }

    expect run_command("q log --since 2027-01-06T12:00:01Z")
      == CommandResult { stderr: "evq: 0 matches and 0 undecided in 9 lines\n" }

    result = run_command("q log --until 2027-01-06T10:00:00+01:00")
    expect result.exit_code == 0 and result.stdout == unshipped_match("08:00:00", "08:10:00", 1)
  })
}

test "a match that only ends in the span is left out, for every query" with scenarios {
  lines = [
    payment("08:58:00", 1),
    payment("09:01:00", 2),
    shipment("09:02:00", 1),
    payment("09:03:00", 3),
    shipment("09:04:00", 3),
    logged("11:00:00", "tick"),
  ]
  findings = [
    shown("match sent at 2027-01-06T09:04:00Z: $order=3", [lines[3], lines[4]]),
    unshipped_match("09:01:00", "09:11:00", 2),
  ]
  expect_output(
    shop_events + unshipped("10m") + sent,
    lines,
    findings,
    "q log --since 2027-01-06T09:00:00Z",
  )
}

test "a span is exact to the nanosecond, whatever form the log's times have" with scenarios {
  source = `log pay { time: ts in ns } event paid from pay { order: number }`
    + `query payment { paid(order as $order) }`
  lines = [1, 2, 3, 4].map(n => "\{\"ts\":179922600000000000{n},\"type\":\"paid\",\"order\":{n}}\n")
  findings = [2, 3].map(
    n => `{"query":"payment","status":"match",`
      + "\"end\":\"2027-01-06T09:00:00.00000000{n}Z\",\"variables\":\{\"order\":{n}},"
      + "\"records\":[{lines[n - 1].trim()}]}\n"
  )
  span = "--since 2027-01-06T09:00:00.000000002Z --until 2027-01-06T04:00:00.000000004-05:00"
  expect_output(source, lines, findings, "q pay=log --json {span}")
}

test "a bad span is refused before any log is read, even with --check" with scenarios {
  (span, reason) = each(
    ("--until 09:00", "--until must be an RFC 3339 timestamp"),
    ("--since 2027-01-06", "--since must be an RFC 3339 timestamp"),
    ("--since 2027-01-06T09:00:00", "--since must be an RFC 3339 timestamp"),
    ("--until 2027-01-06T09:00:00+0100", "--until must be an RFC 3339 timestamp"),
    ("--until 1799226000", "--until must be an RFC 3339 timestamp"),
    ("--since=", "--since must be an RFC 3339 timestamp"),
    ("--since 2027-01-06T09:00:00Z --until 2027-01-06T10:00:00+01:00", "has to be before --until"),
    ("--since 2027-01-06T09:00:01Z --until 2027-01-06T09:00:00Z", "has to be before --until"),
  )
  with_tool(shop_query, shop_log(), () => {
    for command in ["q log", "q missing", "q --check"] {
      result = run_command("{command} {span}")
      expect result.exit_code == 2 and result.stdout == "" and result.stderr.contains(reason)
    }

    expect start_command("q {span}").wait_for_exit(1s) == 2
  })
}

test "the help has the span's options, and --check accepts a good span" with scenarios {
  with_tool(shop_query, shop_log(), () => {
    help = run_command("--help").stdout
    expect help.contains("--since TIME") and help.contains("--until TIME")
    expect run_command("q --check {nine_to_ten}") == CommandResult {}
  })
}

// Sends the lines down a pipe that stays open, and expects an exit at the last of them.
fn expect_stop(queries: Str, options: Str, lines: [Text], findings: [Text]) {
  with_tool(shop_events + queries, () => {
    process = start_command("q {nine_to_ten} {options}".trim())
    for each in lines {
      scenarios.wait(1s)
      expect process.stderr() == ""
      process.type_text(each)
    }

    expect process.wait_for_exit(1s) == 0
    expect process.stdout() == findings.join("")
    expect process.stderr().contains("and 0 undecided in {lines.size} lines")
  })
}

test "with nothing open, it exits when the logs reach --until plus the lateness" with scenarios {
  expect_stop(
    unshipped("10m"),
    "",
    [logged("09:59:59.999999999", "tick"), logged("10:00:00", "tick")],
    [],
  )
}

test "it waits for a record that's late, but in time to begin in the span" with scenarios {
  lines = [
    logged("10:04:59", "tick"),
    payment("09:59:00", 1),
    logged("10:05:59.9", "tick"),
    logged("10:06:00", "tick"),
  ]
  found = shown("match payment at 2027-01-06T09:59:00Z", [lines[1]])
  expect_stop(`query payment { paid }`, "-l 6m", lines, [found])
}

test "it reads past --until to confirm an absence that began in the span" with scenarios {
  lines = [
    payment("09:55:00", 1),
    payment("10:00:00", 2),
    logged("10:06:00", "tick"),
    logged("10:06:01", "tick"),
  ]
  expect_stop(unshipped("10m"), "-l 1m", lines, [unshipped_match("09:55:00", "10:05:00", 1)])
}

test "a record after --until still ends an absence, or completes a match" with scenarios {
  lines = [
    payment("09:55:00", 1),
    logged("10:01:00", "tick"),
    shipment("10:02:00", 1),
    logged("10:02:01", "tick"),
  ]
  found = shown("match sent at 2027-01-06T10:02:00Z: $order=1", [lines[0], lines[2]])
  expect_stop(unshipped("10m") + sent, "", lines, [found])
}

test "a step with no window is waited for, but only if it began in the span" with scenarios {
  lines = [
    payment("08:59:00", 1),
    payment("09:30:00", 2),
    payment("10:00:00", 3),
    shipment("23:00:00", 2),
    logged("23:00:01", "tick"),
  ]
  found = shown("match ever at 2027-01-06T23:00:00Z: $o=2", [lines[1], lines[3]])
  expect_stop(`query ever { paid(order as $o) then shipped(order == $o) }`, "", lines, [found])
}

test "an absence in the span is undecided if the input ends first" with scenarios {
  input = payment("09:55:00", 1) + payment("10:01:00", 2) + shipment("10:02:00", 9)
  heading = "undecided unshipped until the logs pass 2027-01-06T10:05:00Z: $order=1"
  with_tool(shop_query, shop_log(), () => {
    expect run_command("q {nine_to_ten}", input: input) == CommandResult {
      stdout: shown(heading, [payment("09:55:00", 1)]),
      stderr: "evq: 0 matches and 1 undecided in 3 lines\n",
    }
  })
}

test "the exit code goes by the lines that were read" with scenarios {
  with_tool(shop_query, shop_log(), () => {
    expect run_command("q {nine_to_ten}", input: shop_log() + "oops\n" + payment("09:00:00", 7))
      == run_command("q {nine_to_ten}", input: shop_log())
    expect run_command("q {nine_to_ten}", input: shop_log()).exit_code == 0
    expect run_command("q {nine_to_ten}", input: "oops\n" + shop_log()).exit_code == 1
  })
}

test "an early stop says where each log was left, and waits for none" with scenarios {
  with_tool(shop_query, shop_log(), () => {
    write_file("ended.log", shipment("09:05:00", 2))
    process = start_command("q log ended.log - {nine_to_ten}")
    process.type_text(logged("10:00:00", "tick"))
    expect process.wait_for_exit(1s) == 0
    expect process.stdout() == unshipped_match("09:30:00", "09:40:00", 4)
    expect process.stderr() == """
      evq: log:8: not searched from here on, since the span is settled
      evq: standard input:2: not searched from here on, since the span is settled
      evq: the newest timestamp was 2027-01-06T10:00:00Z, at standard input:1
      evq: 1 match and 0 undecided in 9 lines

      """
  })
}

test "an early stop names the line with the newest timestamp, which may be wrong" with scenarios {
  wrong = `{"time":"2072-01-06T08:00:00Z","type":"tick"}` + "\n"
  lines = [
    payment("07:00:00", 9),
    shipment("07:30:00", 9),
    wrong,
    payment("09:00:00", 1),
    logged("11:00:00", "tick"),
  ]
  with_tool(shop_query, lines.join(""), () => {
    expect run_command("q log {nine_to_ten}") == CommandResult {
      stderr: """
        evq: log:4: not searched from here on, since the span is settled
        evq: the newest timestamp was 2072-01-06T08:00:00Z, at log:3
        evq: 0 matches and 0 undecided in 3 lines

        """,
    }
  })
}

test "that timestamp is in UTC, and is the newest that was searched in any log" with scenarios {
  with_tool(`log depot { time: ts in ms }` + shop_events + unshipped("1h"), () => {
    write_file(
      "pay.log",
      payment("09:00:00", 1) + payment("09:05:00", 2) + logged("11:00:00", "tick"),
    )
    write_lines("depot.log", [
      `{"ts":1799226600000,"type":"shipped","order":1}`,
      `{"ts":1799230200000,"type":"idle"}`,
      `{"ts":1799230200125,"type":"idle"}`,
      `{"ts":1799230200125,"type":"idle"}`,
    ])
    command = "q pay.log depot=depot.log -l 5m --until 2027-01-06T09:30:00Z"
    expect run_command(command) == CommandResult {
      stdout: unshipped_match("09:05:00", "10:05:00", 2),
      stderr: """
        evq: pay.log:3: not searched from here on, since the span is settled
        evq: depot.log:4: not searched from here on, since the span is settled
        evq: the newest timestamp was 2027-01-06T10:10:00.125Z, at depot.log:3
        evq: 1 match and 0 undecided in 5 lines

        """,
    }
  })
}
