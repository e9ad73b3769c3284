// Lines that are late or unreadable.
import server/scenarios { CommandResult, run_command, write_file }
import ../main { with_tool }
import ./helpers {
  logged, orders_log, orders_query, payment, shipment, shop_events, unshipped, unshipped_match,
}

test "a record that's too late is reported, with the lateness that it needs" with scenarios {
  with_tool(orders_query, orders_log, () => {
    result = run_command("q log -l 2m59s")
    expect result.exit_code == 1
    expect result.stderr == """
      evq: log:6: skipped: it's 3m0s behind log:5, which is more than the lateness
      evq: 2 matches and 1 undecided in 7 lines
      evq: skipped 1 late record, so the matches may be wrong; --lateness 3m0s would skip none

      """
  })
}

test "an unreadable line is reported, and its timestamp still counts" with scenarios {
  input = payment("09:00:00", 1) + "panic!\n" + `{"time":"2027-01-06T11:00:00Z","type":"shipped"}`
  with_tool(orders_query, orders_log, () => {
    result = run_command("q", input: input)
    expect result.exit_code == 1 and result.stdout.starts_with("match unshipped")
    expect result.stderr == """
      evq: standard input:2: skipped: the line isn't JSON
      evq: standard input:3: skipped: the field order of shipped is missing
      evq: 1 match and 0 undecided in 3 lines
      evq: skipped 2 unreadable lines, so the matches may be wrong
      evq: found no readable record of the event shipped
      evq: found no readable record of the event cancelled

      """
  })
}

test "a late line of an undeclared type does no harm, so it isn't reported" with scenarios {
  with_tool(orders_query, orders_log, () => {
    write_file("more", concat([orders_log, logged("08:00:00", "viewed")]))
    expect run_command("q more -l 5m").exit_code == 0
  })
}

test "a shipment that's just in time ends an absence, and one that's too late doesn't"
    with scenarios {
  lines = [
    payment("09:00:00", 1),
    payment("09:02:00", 2),
    logged("10:03:00", "tick"),
    shipment("10:01:00", 2),
    shipment("09:59:00", 1),
  ]
  with_tool(shop_events + unshipped("1h"), lines.join(""), () => {
    expect run_command("q log -l 2m") == CommandResult {
      exit_code: 1,
      stdout: unshipped_match("09:00:00", "10:00:00", 1),
      stderr: """
        evq: log:5: skipped: it's 4m0s behind log:3, which is more than the lateness
        evq: 1 match and 0 undecided in 5 lines
        evq: skipped 1 late record, so the matches may be wrong; --lateness 4m0s would skip none

        """,
    }
  })
}

test "a blank line has a number in the warnings, but isn't counted in the summary" with scenarios {
  log = payment("09:00:00", 1) + "\npanic!\n" + logged("10:00:01", "shipped")
  with_tool(shop_events + unshipped("1h"), log, () => {
    result = run_command("q log")
    expect result.exit_code == 1 and result.stdout == unshipped_match("09:00:00", "10:00:00", 1)
    expect result.stderr.starts_with("""
      evq: log:3: skipped: the line isn't JSON
      evq: log:4: skipped: the field order of shipped is missing
      evq: 1 match and 0 undecided in 3 lines
      """)
  })
}
