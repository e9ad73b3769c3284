// The examples in README.md.
import server/scenarios { CommandResult, run_command, write_file }
import ../main { with_tool }
import ./helpers { logged, nine_to_ten, orders_log, orders_query, services_query, shown }

const logins_query: [u8] = embed "../../examples/logins.evq"
const logins_log: [u8] = embed "../../examples/logins.log"
const pay_log: [u8] = embed "../../examples/pay.log"
const depot_log: [u8] = embed "../../examples/depot.log"

test "the example in README.md" with scenarios {
  stdout = [
    `match unshipped at 2027-01-06T10:05:00Z: $order=2 $amount=149.5`,
    `  {"time":"2027-01-06T09:05:00Z","type":"paid","order":2,"amount":149.5}`,
    `undecided unshipped until the logs pass 2027-01-06T11:07:00Z: $order=4 $amount=60`,
    `  {"time":"2027-01-06T10:02:00Z","type":"paid","order":4,"amount":60}`,
  ].join("\n") + "\n"
  expected = CommandResult { stdout, stderr: "evq: 1 match and 1 undecided in 7 lines\n" }
  with_tool(orders_query, orders_log, () => {
    expect run_command("q log --lateness 5m") == expected
    expect run_command("q -l 3m", input: orders_log).stdout == stdout.replace("11:07", "11:05")
    expect run_command("q - -l 5m", input: orders_log) == expected

    objects = run_command("q log -l 5m --json").stdout.lines().map(each => copy each)
    expect objects.size == 2 and objects[1].contains(`"status":"undecided"`)
  })
}

test "the first query of one's own in README.md" with scenarios {
  query = `event started { job: text } event finished { job: text }`
    + `query slow { started(job as $job) then no finished(job == $job) within 10m }`
  lines = [
    logged("09:00:00", "started", `"job":"backup"`),
    logged("09:01:00", "started", `"job":"report"`),
    logged("09:30:00", "finished", `"job":"backup"`),
  ]
  with_tool(query, lines.join(""), () => {
    expect run_command("q log") == CommandResult {
      stdout: shown(`match slow at 2027-01-06T09:10:00Z: $job="backup"`, [lines[0]])
        + shown(`match slow at 2027-01-06T09:11:00Z: $job="report"`, [lines[1]]),
      stderr: "evq: 2 matches and 0 undecided in 3 lines\n",
    }
  })
}

test "the example of a span in README.md" with scenarios {
  with_tool(orders_query, orders_log, () => {
    expect run_command("q log --lateness 5m {nine_to_ten}") == CommandResult {
      stdout: """
        match unshipped at 2027-01-06T10:05:00Z: $order=2 $amount=149.5
          \{"time":"2027-01-06T09:05:00Z","type":"paid","order":2,"amount":149.5}

        """,
      stderr: """
        evq: log:8: not searched from here on, since the span is settled
        evq: the newest timestamp was 2027-01-06T10:30:00Z, at log:7
        evq: 1 match and 0 undecided in 7 lines

        """,
    }
  })
}

test "the example of logins" with scenarios {
  with_tool(logins_query, () => {
    result = run_command("q", input: logins_log)
    expect result.stdout.starts_with(
      `match guessed at 2027-01-06T09:03:00Z: $user="ann" $from="NO"`
    )
    expect result.stderr == "evq: 1 match and 0 undecided in 7 lines\n"
  })
}

test "the example of each service's own log" with scenarios {
  stdout = [
    `match unshipped at 2027-01-06T10:05:00Z: $order="1003"`,
    `  {"time":1799226300000,"msg":"payment captured","orderId":1003}`,
    `undecided unshipped until the logs pass 2027-01-06T11:02:00Z: $order="A-7"`,
    `  {"time":1799229720000,"msg":"payment captured","orderId":"A-7"}`,
  ].join("\n") + "\n"
  with_tool(services_query, () => {
    write_file("pay.log", pay_log)
    write_file("depot.log", depot_log)
    expect run_command("q pay=pay.log depot=depot.log")
      == CommandResult { stdout, stderr: "evq: 1 match and 1 undecided in 10 lines\n" }

    write_file("other.log", `{"time":"2027-01-06T12:00:00Z","type":"tick"}`)
    expect run_command("q pay=pay.log other.log") == CommandResult {
      exit_code: 2,
      stderr: "evq: the event shipped is from the format depot, but no log is given as depot=FILE\n",
    }
  })
}
