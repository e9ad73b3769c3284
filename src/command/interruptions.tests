// Input that stops partway, by a signal or a log that fails.
import server/scenarios { becomes_true, run_command, start_command, write_file }
import ../main { with_tool }
import ./helpers { orders_log, orders_query, payment, shipment }

test "Ctrl-C stops the input, and what's open is reported as undecided" with scenarios {
  with_tool(orders_query, orders_log, () => {
    process = start_command("q")
    process.type_text(payment("09:00:00", 1) + "oops\n")
    expect becomes_true(1s, () => process.stderr().contains("isn't JSON"))
    process.signal(:int)
    expect process.wait_for_exit(1s) == 130
    expect process.stdout()
      .starts_with("undecided unshipped until the logs pass 2027-01-06T10:00:00Z")
    expect process.stderr().contains("evq: 0 matches and 1 undecided in 2 lines\n")
  })
}

test "Ctrl-C says where a log was held back by a quiet pipe" with scenarios {
  with_tool(orders_query, orders_log, () => {
    write_file("payments", payment("09:00:00", 1) + payment("09:20:00", 2))
    process = start_command("q payments -")
    process.type_text(shipment("09:10:00", 1))
    scenarios.wait(1s)
    process.signal(:int)
    expect process.wait_for_exit(1s) == 130 and process.stdout() == ""
    expect process.stderr() == """
      evq: payments:2: not searched from here on, since it was waiting for another log
      evq: standard input:2: not searched from here on, since the search was interrupted
      evq: 0 matches and 0 undecided in 2 lines
      evq: found no readable record of the event cancelled

      """
  })
}

test "a log that can't be read stops the others, so that they confirm nothing" with scenarios {
  with_tool(orders_query, orders_log, () => {
    write_file("folder/file", "")
    result = run_command("q log folder")
    expect result.exit_code == 2 and result.stdout == ""
    expect result.stderr.starts_with("""
      evq: "folder": it's a folder
      evq: log:1: not searched from here on, since another log couldn't be read
      evq: folder:1: not searched from here on, since it couldn't be read
      evq: 0 matches and 0 undecided in 0 lines
      """)
  })
}
