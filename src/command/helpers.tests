// Queries, lines and findings that the command's tests share.
import server/scenarios { run_command, write_file }
import ../main { with_tool }

pub const orders_query: [u8] = embed "../../examples/orders.evq"
pub const orders_log: [u8] = embed "../../examples/orders.log"
pub const services_query: [u8] = embed "../../examples/services.evq"

// The last line gets no newline.
pub fn write_lines(name: Str, lines: [Str]) { write_file(name, lines.join("\n")) }

// A line of a log, with its newline. `clock_time` is like 09:00:00.
pub fn logged(clock_time: Str, event: Str, members: Str = "") -> Text {
  comma = if members.is_empty() { "" } else { "," }
  "\{\"time\":\"2027-01-06T{clock_time}Z\",\"type\":\"{event}\"{comma}{members}}\n"
}

// A finding as it's printed.
pub fn shown(heading: Str, lines: [Text]) -> Text { "{heading}\n  {lines.join("  ")}" }

// Expects just these findings in a log of these lines, and no line to be skipped.
pub fn expect_output(query: Str, lines: [Text], findings: [Text], command: Str = "q log") {
  with_tool(query, lines.join(""), () => {
    result = run_command(command)
    expect result.stdout == findings.join("")
    expect result.exit_code == 0
  })
}

pub const paid_event = `event paid { order: number } `
pub const shop_events: Text = paid_event + `event shipped { order: number } `

// The query for orders that weren't shipped in time. `field` is where a shipment has its order.
pub fn unshipped(window: Str, field: Str = "order") -> Text {
  absence = "no shipped({field} == $order) within {window}"
  "query unshipped \{ paid(order as $order) then {absence} }"
}

pub fn payment(clock_time: Str, order: Int) -> Text {
  logged(clock_time, "paid", "\"order\":{order},\"amount\":5")
}

pub fn shipment(clock_time: Str, order: Int) -> Text {
  logged(clock_time, "shipped", "\"order\":{order}")
}

pub fn unshipped_match(paid_time: Str, end: Str, order: Int) -> Text {
  shown("match unshipped at 2027-01-06T{end}Z: $order={order}", [payment(paid_time, order)])
}

pub const depot_events = `log pay {} log depot {} event paid {} event shipped from depot {}`

pub const nine_to_ten = "--since 2027-01-06T09:00:00Z --until 2027-01-06T10:00:00Z"
