// What the command refuses before it reads a log.
import server/scenarios { CommandResult, run_command, start_command, write_file }
import ../main { with_tool }
import ./helpers { depot_events, orders_log, orders_query, shop_events, unshipped }

test "a bad query is refused before any log is opened or waited for" with scenarios {
  with_tool(orders_query, orders_log, () => {
    write_file("bad", "event paid \{ order: number }\nquery q \{ paid(order == $id) }\n")
    stderr = """
      bad:2:25: unbound variable: no earlier step has `as $id`
        query q \{ paid(order == $id) }
                                ^

      """
    expect run_command(each("bad missing", "bad --check")) == CommandResult { exit_code: 2, stderr }
    expect start_command("bad").wait_for_exit(1s) == 2
    expect run_command("q missing --check") == CommandResult {}
  })
}

test "--check refuses a when with mismatched types" with scenarios {
  query = [
    `log web {}`,
    `event failed from web when status == "500" { status: number or text }`,
    `query errors { failed }`,
  ].join("\n")
  with_tool(query, () => {
    result = run_command("q --check")
    expect result.exit_code == 2 and result.stderr.starts_with("q:2:38: mismatched types")
  })
}

test "bad arguments" with scenarios {
  with_tool(orders_query, orders_log, () => {
    missing = CommandResult { exit_code: 2, stderr: "evq: \"missing\": no such file or folder\n" }
    expect run_command(each("missing log", "q log missing")) == missing
    expect run_command(each("", "q - -", "q --lateness=-1s", "q -l soon")).exit_code == 2
  })
}

test "a query can't mention an event that none of the logs could hold" with scenarios {
  steps = each(
    "shipped",
    "paid then shipped",
    "paid then no shipped within 1h",
    "paid then no paid or shipped before paid",
    "paid } query second \{ paid then no shipped within 1h",
  )
  refused = CommandResult {
    exit_code: 2,
    stderr: "evq: the event shipped is from the format depot, but no log is given as depot=FILE\n",
  }

  with_tool("{depot_events} query q \{ {steps} }", orders_log, () => {
    for command in ["q", "q log", "q pay=log missing", "q depot"] {
      expect run_command(command, input: orders_log) == refused
    }

    expect run_command("q --check") == CommandResult {}
    expect run_command("q pay=log --check") == CommandResult {}
    expect run_command("q log depot=- -l 5m", input: "").exit_code == 0
  })
}

test "a misspelled variable in an absence is refused" with scenarios {
  with_tool(shop_events + unshipped("1h").replace("== $order", "== $ordr"), () => {
    result = run_command("q missing")
    expect result.exit_code == 2 and result.stdout == ""
    expect result.stderr.contains("unbound variable: no earlier step has `as $ordr`")
  })
}
