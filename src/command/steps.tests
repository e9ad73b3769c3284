// What each kind of step and condition finds. matcher.tests has the finer points.
import server/scenarios { CommandResult, run_command }
import ../main { with_tool }
import ./helpers { expect_output, logged, payment, shipment, shop_events, shown }

fn download(clock_time: Str, user: Str, file: Str) -> Text {
  logged(clock_time, "download", "\"user\":\"{user}\",\"file\":\"{file}\"")
}

test "every gives a match for each record in its window, from each attempt" with scenarios {
  query = `event login { user: text } event download { user: text, file: text } query pulled {`
    + `login(user as $u) then every download(user == $u, file as $f) within 10m }`
  lines = [
    logged("09:00:00", "login", `"user":"ann"`),
    download("09:01:00", "ann", "a"),
    download("09:02:00", "bob", "x"),
    logged("09:05:00", "login", `"user":"ann"`),
    download("09:10:00", "ann", "b"),
    download("09:10:01", "ann", "c"),
    download("09:15:01", "ann", "d"),
  ]
  findings = [
    shown(`match pulled at 2027-01-06T09:01:00Z: $u="ann" $f="a"`, [lines[0], lines[1]]),
    shown(`match pulled at 2027-01-06T09:10:00Z: $u="ann" $f="b"`, [lines[0], lines[4]]),
    shown(`match pulled at 2027-01-06T09:10:00Z: $u="ann" $f="b"`, [lines[3], lines[4]]),
    shown(`match pulled at 2027-01-06T09:10:01Z: $u="ann" $f="c"`, [lines[3], lines[5]]),
  ]
  with_tool(query, lines.join(""), () => {
    expect run_command("q log") == CommandResult {
      stdout: findings.join(""),
      stderr: "evq: 4 matches and 0 undecided in 7 lines\n",
    }
  })
}

test "a last absence with no window of its own lasts until the query's ends" with scenarios {
  query = shop_events
    + `event placed { order: number } event cancelled { order: number }`
    + `query stuck within 1h { placed(order as $o) then paid(order == $o) `
    + `then no shipped(order == $o) or cancelled(order == $o) }`
  lines = [
    logged("09:00:00", "placed", `"order":1`),
    logged("09:05:00", "placed", `"order":2`),
    payment("09:10:00", 2),
    logged("09:10:00", "placed", `"order":3`),
    logged("09:30:00", "placed", `"order":5`),
    payment("09:31:00", 5),
    payment("09:50:00", 1),
    logged("10:00:00", "placed", `"order":4`),
    shipment("10:00:01", 1),
    logged("10:05:00", "cancelled", `"order":2`),
    payment("10:10:01", 3),
  ]
  findings = [
    shown("match stuck at 2027-01-06T10:00:00Z: $o=1", [lines[0], lines[6]]),
    shown("undecided stuck until the logs pass 2027-01-06T10:30:00Z: $o=5", [lines[4], lines[5]]),
  ]
  with_tool(query, lines.join(""), () => {
    expect run_command("q log") == CommandResult {
      stdout: findings.join(""),
      stderr: "evq: 1 match and 1 undecided in 11 lines\n",
    }
  })
}

test "a step after an absence has its window from the absence's end" with scenarios {
  query = `event down { host: text } event up { host: text } event paged { host: text }`
    + `query escalated { down(host as $h) then no up(host == $h) within 5m `
    + `then paged(host == $h) within 1m }`
  lines = [
    logged("09:00:00", "down", `"host":"a"`),
    logged("09:00:00", "down", `"host":"b"`),
    logged("09:00:00", "down", `"host":"c"`),
    logged("09:00:00", "down", `"host":"d"`),
    logged("09:04:00", "paged", `"host":"c"`),
    logged("09:05:00", "up", `"host":"b"`),
    logged("09:05:01", "up", `"host":"a"`),
    logged("09:05:30", "paged", `"host":"b"`),
    logged("09:06:00", "paged", `"host":"a"`),
    logged("09:06:01", "paged", `"host":"d"`),
  ]
  with_tool(query, lines.join(""), () => {
    expect run_command("q log") == CommandResult {
      stdout: shown(`match escalated at 2027-01-06T09:06:00Z: $h="a"`, [lines[0], lines[8]]),
      stderr: "evq: 1 match and 0 undecided in 10 lines\n",
    }
  })
}

test "not binds tighter than and, and that than or, on nested optional fields" with scenarios {
  query = `event request { status: number, user.name: text?, user.admin: bool? } query odd {`
    + `request(user.name as $n, not user.admin == true and has user.name or status >= 500) }`
  lines = [
    logged("09:00:00", "request", `"status":200,"user":{"name":"ann","admin":true}`),
    logged("09:00:01", "request", `"status":200,"user":{"name":"bob"}`),
    logged("09:00:02", "request", `"status":200`),
    logged("09:00:03", "request", `"status":503,"user":null`),
    logged("09:00:04", "request", `"status":500,"user":{"name":"ann","admin":true}`),
  ]
  expect_output(query, lines, [
    shown(`match odd at 2027-01-06T09:00:01Z: $n="bob"`, [lines[1]]),
    shown(`match odd at 2027-01-06T09:00:03Z: $n=null`, [lines[3]]),
    shown(`match odd at 2027-01-06T09:00:04Z: $n="ann"`, [lines[4]]),
  ])
}
