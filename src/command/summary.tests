// The notes on ignored lines, and on events and fields that never came.
import server/scenarios { CommandResult, run_command, write_file }
import ../main { with_tool }
import ./helpers {
  depot_events, logged, paid_event, payment, shipment, shop_events, shown, unshipped,
  unshipped_match, write_lines,
}

test "the summary counts the lines with no usable type, and says where the first is"
    with scenarios {
  lines: List<Text> = [
    `{"time":"2027-01-06T09:00:00Z","type":"paid","order":1}`,
    `{"time":"2027-01-06T09:10:00Z","event":"shipped","order":1}`,
    `{"time":"2027-01-06T09:11:00Z","type":7}`,
    `{"time":"2027-01-06T09:12:00Z","type":"shipped","order":2}`,
    `{"time":"2027-01-06T11:00:00Z","type":"tick"}`,
  ]
  with_tool(shop_events + unshipped("1h"), () => {
    write_file("shop.log", lines.join("\n"))
    expect run_command("q shop.log") == CommandResult {
      stdout: "match unshipped at 2027-01-06T10:00:00Z: $order=1\n  {lines[0]}\n",
      stderr: """
        evq: 1 match and 0 undecided in 5 lines
        evq: ignored 2 lines with no usable type, the first at shop.log:2

        """,
    }

    expect run_command("q", input: lines[2]).stderr
      .contains("evq: ignored 1 line with no usable type, the first at standard input:1\n")
  })
}

test "the summary counts a line whose field a when couldn't read" with scenarios {
  failed = `{"time":"2027-01-06T09:00:04Z","status":"5e2","path":"/c"}`
  query = [
    `event failed when status >= 500 { status: number or text, path: text }`,
    `query errors { failed(path as $path) }`,
  ].join("\n")
  with_tool(query, () => {
    write_lines("web.log", [
      `{"time":"2027-01-06T09:00:00Z","status":200,"path":"/a"}`,
      `{"time":"2027-01-06T09:00:01Z","status":null}`,
      `{"time":"2027-01-06T09:00:02Z","status":"-","path":"/b"}`,
      `{"time":"2027-01-06T09:00:03Z","status":500}`,
      failed,
      `{"time":"2027-01-06T09:00:05Z","status":200,"path":7}`,
    ])
    expect run_command("q web.log") == CommandResult {
      exit_code: 1,
      stdout: "match errors at 2027-01-06T09:00:04Z: $path=\"/c\"\n  {failed}\n",
      stderr: """
        evq: web.log:4: skipped: the field path of failed is missing
        evq: 1 match and 0 undecided in 6 lines
        evq: skipped 1 unreadable line, so the matches may be wrong
        evq: ignored 1 line with no usable type, the first at web.log:3

        """,
    }
  })
}

test "an event that no query mentions needs no log, and the summary says why it has no record"
    with scenarios {
  with_tool("{depot_events} query q \{ paid }", () => {
    result = run_command("q", input: payment("09:00:00", 1) + shipment("09:01:00", 1))
    expect result.exit_code == 0
    expect result.stderr == """
      evq: 1 match and 0 undecided in 2 lines
      evq: found no readable record of the event shipped, since no log has the format depot

      """
  })
}

test "the summary names an optional field that no record had" with scenarios {
  lines = [
    payment("09:00:00", 1),
    payment("09:05:00", 2),
    shipment("09:10:00", 1),
    logged("11:00:00", "tick"),
  ]
  expected = CommandResult {
    stdout: unshipped_match("09:00:00", "10:00:00", 1) + unshipped_match("09:05:00", "10:05:00", 2),
    stderr: """
      evq: 2 matches and 0 undecided in 4 lines
      evq: no record of the event shipped had the field order_id

      """,
  }

  query = paid_event + `event shipped { order_id: number? }` + unshipped("1h", field: "order_id")
  with_tool(query, lines.join(""), () => { expect run_command("q log") == expected })
}

test "a field doesn't count as seen if it's null, in an unreadable line or in another event"
    with scenarios {
  lines = [
    logged("09:00:00", "paid", `"order":1,"parcel":{"order":1}`),
    logged("09:10:00", "shipped", `"depot":"north","parcel":{"order":null}`),
    logged("09:11:00", "shipped", `"depot":7,"parcel":{"order":1}`),
    logged("09:12:00", "shipped", `"depot":"south"`),
    logged("11:00:00", "tick"),
  ]
  expected = CommandResult {
    exit_code: 1,
    stdout: shown("match unshipped at 2027-01-06T10:00:00Z: $order=1", [lines[0]]),
    stderr: """
      evq: log:3: skipped: the field depot of shipped isn't text
      evq: 1 match and 0 undecided in 5 lines
      evq: skipped 1 unreadable line, so the matches may be wrong
      evq: no record of the event shipped had the field parcel.order

      """,
  }

  query = paid_event
    + `event shipped { depot: text, parcel.order: number? }`
    + unshipped("1h", field: "parcel.order")
  with_tool(query, lines.join(""), () => { expect run_command("q log") == expected })
}

test "unseen fields are named as they're declared, but not those of an unseen event"
    with scenarios {
  lines = [
    payment("09:00:00", 1),
    payment("09:05:00", 2),
    logged("09:10:00", "shipped"),
    shipment("09:11:00", 1),
    logged("09:12:00", "shipped", `"order":null`),
    logged("11:00:00", "tick"),
  ]
  expected = CommandResult {
    stdout: unshipped_match("09:05:00", "10:05:00", 2),
    stderr: """
      evq: 1 match and 0 undecided in 6 lines
      evq: no record of the event shipped had the field weight
      evq: no record of the event shipped had the field carrier
      evq: found no readable record of the event lost

      """,
  }

  query = paid_event
    + `event shipped { weight: number?, order: number?, carrier: text? }`
    + `event lost { order: number? }`
    + unshipped("1h")
  with_tool(query, lines.join(""), () => { expect run_command("q log") == expected })
}
