// How and when a match is printed.
import server/scenarios { becomes_true, start_command }
import ../main { with_tool }
import ./helpers {
  expect_output, logged, orders_log, orders_query, payment, shipment, shop_events, shown, unshipped,
}

test "an id of up to 40 digits is printed in full" with scenarios {
  ids: [Str] = [
    "1234567890123456789012",
    "9876543210987654321098765432109876543210",
    "10000000000000000000000000000000000000001",
  ]
  paid = List.filled_by(3, at => logged("09:00:0{at}", "paid", "\"order\":{ids[at]}"))
  heading = "match unshipped at 2027-01-06T10:00"
  expect_output(
    shop_events + unshipped("1h"),
    [paid[0], paid[1], paid[2], logged("11:00:00", "tick")],
    [
      shown("{heading}:00Z: $order={ids[0]}", [paid[0]]),
      shown("{heading}:01Z: $order={ids[1]}", [paid[1]]),
      shown("{heading}:02Z: $order=1.0000000000000000000000000000000000000001e+40", [paid[2]]),
    ],
  )
}

test "a match is printed as soon as it's confirmed, while the input is still open" with scenarios {
  with_tool(orders_query, orders_log, () => {
    process = start_command("q -l 5m")
    process.type_text(payment("09:00:00", 1) + logged("10:05:00", "viewed"))
    expect not becomes_true(1m, () => not process.stdout().is_empty())
    process.type_text(logged("10:06:00", "viewed"))
    expect becomes_true(1s, () => process.stdout().starts_with("match unshipped"))
    process.close_input()
    expect process.wait_for_exit(1s) == 0
  })
}

test "a reader that goes away ends the tool quietly, with 141" with scenarios {
  with_tool(orders_query, orders_log, () => {
    process = start_command("q log -l 5m")
    process.close_output()
    expect process.wait_for_exit(1m) == 141 and process.stderr() == ""
  })
}

test "in JSON, only an undecided match has an until" with scenarios {
  lines = [payment("09:00:00", 1), payment("08:59:59", 2), shipment("10:05:00", 9)]
  confirmed = `{"query":"unshipped","status":"match","end":"2027-01-06T09:59:59Z",`
    + "\"variables\":\{\"order\":2},\"records\":[{lines[1].trim()}]}\n"
  undecided = `{"query":"unshipped","status":"undecided","until":"2027-01-06T10:05:00Z",`
    + `"end":"2027-01-06T10:00:00Z",`
    + "\"variables\":\{\"order\":1},\"records\":[{lines[0].trim()}]}\n"
  query = shop_events + unshipped("1h")
  expect_output(query, lines, [confirmed, undecided], "q log -l 5m --json")
}
