// Logs in their own formats, the arguments that name them, and merging them.
import server/scenarios { CommandResult, run_command, write_file }
import ../main { with_tool }
import ./helpers {
  logged, orders_log, orders_query, payment, services_query, shipment, shop_events, unshipped,
  write_lines,
}

test "separate logs need no lateness, in either order" with scenarios {
  with_tool(orders_query, orders_log, () => {
    write_file("payments", payment("09:00:00", 1) + payment("09:30:00", 2) + payment("11:00:00", 3))
    write_file("shipping", shipment("09:00:00", 1) + logged("11:00:00", "cancelled", `"order":3`))
    expect run_command(each("q payments shipping", "q shipping payments")) == CommandResult {
      stdout: "match unshipped at 2027-01-06T10:30:00Z: $order=2 $amount=5\n  {payment("09:30:00", 2)}",
      stderr: "evq: 1 match and 0 undecided in 5 lines\n",
    }
  })
}

// Both of its formats count seconds, so a warning shows which format a log was read in.
const two_formats =
  "log pay \{ time: t in s } log `a=b` \{ time: u in s } event e \{} query q \{ e }"

test "only a declared format's name is taken off an argument" with scenarios {
  (argument, file, expected) = each(
    ("pay=x", "x", "t has to be a count"),
    ("pay=x=y", "x=y", "t has to be a count"),
    ("pay=pay=x", "pay=x", "t has to be a count"),
    ("pay=-", "standard input", "t has to be a count"),
    ("a=b=x", "x", "u has to be a count"),
    ("day=x", "day=x", "time has to be a timestamp"),
    ("day=-", "day=-", "time has to be a timestamp"),
    ("=x", "=x", "time has to be a timestamp"),
    ("pay", "pay", "time has to be a timestamp"),
    ("./pay=x", "./pay=x", "time has to be a timestamp"),
  )
  with_tool(two_formats, () => {
    write_file(file.trim_prefix("./"), "\{}")
    result = run_command("q {argument}", input: "\{}")
    expect result.exit_code == 1
    expect result.stderr.starts_with("evq: {file}:1: skipped: {expected}")
  })
}

test "bad arguments with a format" with scenarios {
  with_tool(two_formats, () => {
    expect run_command("q pay=missing")
      == CommandResult { exit_code: 2, stderr: "evq: \"missing\": no such file or folder\n" }

    twice = run_command(each("q - -", "q - pay=-", "q pay=- pay=-", "q pay=- a=b=- --check"))
    expect twice.exit_code == 2 and twice.stderr.contains("standard input can only be read once")

    empty = run_command("q pay=")
    expect empty.exit_code == 2 and empty.stderr.contains("needs a file")
  })
}

test "logs may share a format, and only they hold its events" with scenarios {
  deploy = `{"at":"2027-01-06T09:00:00Z","kind":"deploy","app":"shop"}`
  error = `{"time":1799226060,"type":"error","app":"shop"}`
  mail_deploy = `{"time":1799226040,"type":"deploy","app":"mail"}`
  mail_error = `{"time":1799226050,"type":"error","app":"mail"}`
  query = [
    `log { time: at, type: kind } log api { time: time in s }`,
    `event deploy { app: text } event error from api { app: text }`,
    `query broke { deploy(app as $app) then error(app == $app) within 5m }`,
  ].join("\n")
  with_tool(query, () => {
    write_lines("day=6.log", [deploy, `{"at":"2027-01-06T09:00:10Z","kind":"error","app":"shop"}`])
    write_lines("one.log", [error, mail_deploy])
    write_lines("two.log", [mail_error])
    expect run_command("q day=6.log api=one.log api=two.log -l 20s") == CommandResult {
      stdout: """
        match broke at 2027-01-06T09:00:50Z: $app="mail"
          {mail_deploy}
          {mail_error}
        match broke at 2027-01-06T09:01:00Z: $app="shop"
          {deploy}
          {error}

        """,
      stderr: "evq: 2 matches and 0 undecided in 5 lines\n",
    }
  })
}

test "a timestamp is the same instant in each log's unit" with scenarios {
  paid = `{"t":1799226000123,"type":"paid","order":2}`
  query = [
    `log a { time: t in ms } log b { time: t in s } log c { time: t in ns } log { time: t in us }`,
    shop_events,
    unshipped("1h"),
  ].join("\n")
  with_tool(query, () => {
    write_lines("a.log", [
      `{"t":1799226000123,"type":"paid","order":1}`,
      paid,
      `{"t":1.799226000123e12,"type":"paid","order":3}`,
      `{"t":"1799226000123","type":"paid","order":4}`,
    ])
    write_lines("b.log", [
      `{"t":1799229600.1230000009,"type":"shipped","order":1}`,
      `{"t":1799229600.123000001,"type":"shipped","order":2}`,
    ])
    write_file("u.log", `{"t":1799229600123000,"type":"shipped","order":4}`)
    input = `{"t":"1799229600123000000","type":"shipped","order":3}`
    expect run_command("q a=a.log b=b.log c=- u.log", input: input) == CommandResult {
      stdout: "match unshipped at 2027-01-06T10:00:00.123Z: $order=2\n  {paid}\n",
      stderr: "evq: 1 match and 0 undecided in 8 lines\n",
    }
  })
}

test "a time in the wrong unit is noticed, and confirms nothing" with scenarios {
  paid = `{"time":1799226000000,"msg":"payment captured","orderId":3}`
  with_tool(services_query, () => {
    write_lines("pay.log", [
      `{"time":1799226000,"msg":"payment captured","orderId":1}`,
      `{"time":"2027-01-06T09:00:00Z","msg":"payment captured","orderId":2}`,
      paid,
    ])
    write_file("depot.log", `{"ts":1799226060000,"msg":"idle"}`)
    years = "since 1970, in the years 1980 to 9999"
    expect run_command("q pay=pay.log depot=depot.log") == CommandResult {
      exit_code: 1,
      stdout: "undecided unshipped until the logs pass 2027-01-06T10:00:00Z: $order=\"3\"\n  {paid}\n",
      stderr: """
        evq: pay.log:1: skipped: time has to be a count of milliseconds {years}
        evq: pay.log:2: skipped: time has to be a count of milliseconds {years}
        evq: depot.log:1: skipped: ts has to be a count of seconds {years}
        evq: 0 matches and 1 undecided in 4 lines
        evq: skipped 3 unreadable lines, so the matches may be wrong
        evq: found no readable record of the event shipped

        """,
    }
  })
}

test "a log with no types has its events picked by when" with scenarios {
  failed = `{"time":"2027-01-06T09:00:00Z","status":"502","path":"/pay","took":"0.250"}`
  query = [
    `log web {}`,
    `event throttled from web when status == 503 { status: number or text, path: text }`,
    `event failed from web when status >= 500 {`,
    `  status: number or text, path: text, took: number or text? }`,
    `event served from web when status < 400 { status: number or text, path: text }`,
    `query down { failed(path as $path, status as $status, took as $took)`,
    `  then no served(path == $path) within 1m }`,
  ].join("\n")
  with_tool(query, () => {
    write_lines("web.log", [
      failed,
      `{"time":"2027-01-06T09:00:05Z","status":"503","path":"/cart"}`,
      `{"time":"2027-01-06T09:00:10Z","status":500,"path":"/home"}`,
      `{"time":"2027-01-06T09:00:20Z","status":"200","path":"/home"}`,
      `{"time":"2027-01-06T09:00:30Z","status":"404","path":"/pay","type":"served"}`,
      `{"time":"2027-01-06T09:02:00Z","note":"reload"}`,
    ])
    expect run_command("q web=web.log --json") == CommandResult {
      stdout: `{"query":"down","status":"match","end":"2027-01-06T09:01:00Z",`
        + `"variables":{"path":"/pay","status":502,"took":0.25},`
        + "\"records\":[{failed}]}\n",
      stderr: "evq: 1 match and 0 undecided in 6 lines\n",
    }
  })
}
