#!/usr/bin/env python3
"""Runs the built program, $PROGRAM, on large logs whose answers are known."""
import json
import random

from harness import SHOP_EVENTS, line, run, unshipped, write

EVENTS = SHOP_EVENTS + "event bid { order: number, amount: number }\n"
WINNER = """
query q { bid(order as $id, amount as $a) then no bid(order == $id, amount > $a) within 5m }
"""


def search(query, logs, *options, timeout=120):
    """Returns the output in JSON. `logs` has the lines for each argument, as FILE or NAME=FILE."""
    write("query", query)
    for argument, lines in logs.items():
        write(argument.split("=")[-1], "".join(lines))
    result = run(*logs, "--json", *options, timeout=timeout)
    assert result.returncode == 0, result.stderr
    return result.stdout


def orders_with(status, output):
    findings = map(json.loads, output.splitlines())
    return sorted(each["variables"]["id"] for each in findings if each["status"] == status)


def search_day(records):
    lines = [line(*record) for record in records]
    return search(EVENTS + unshipped("1h"), {"log": lines}, "--lateness", "5m")


def test_a_day_of_orders_in_two_arrival_orders():
    rng = random.Random(1)
    records, missed = [], []
    for order in range(259_200):
        second, delay = order // 3, rng.randrange(3700)
        records += [(second, "paid", order), (second + delay, "shipped", order)]
        if delay > 3600:
            missed.append(order)
    records.sort()
    newest = records[-1][0]
    confirmed = [order for order in missed if newest > order // 3 + 3600 + 300]

    output = search_day(records)
    assert orders_with("match", output) == confirmed
    assert orders_with("undecided", output) == missed[len(confirmed) :]
    assert 0 < len(confirmed) < len(missed)

    records.sort(key=lambda record: record[0] + rng.randrange(301))
    assert search_day(records) == output


def test_a_burst_with_one_timestamp_takes_no_quadratic_time():
    query = "query q { paid(order as $id) then no paid within 1m }"
    output = search(EVENTS + query, {"log": [line(0, "paid", order) for order in range(200_000)]})
    assert len(orders_with("undecided", output)) == 1


def winners(bids):
    """This takes under a second, and minutes if each bid is tried against each other one."""
    lines = [line(0, "bid", order, amount) for order, amount in bids]
    output = search(EVENTS + WINNER, {"log": lines}, timeout=20)
    variables = (json.loads(finding)["variables"] for finding in output.splitlines())
    return sorted((each["id"], each["a"]) for each in variables)


def test_tied_bids_for_different_orders_take_no_quadratic_time():
    highest = [(order, 100) for order in range(100_000)]
    assert winners(highest + [(order, 95) for order in range(100_000)]) == highest


def test_tied_bids_that_keep_rising_take_no_quadratic_time():
    assert winners([(1, amount) for amount in range(100_000, 300_000)]) == [(1, 299_999)]


def test_repeats_of_a_match_s_own_record_take_no_quadratic_time():
    steps = "paid(order as $id) then paid(order == 2) then no paid(order == $id) within 1m"
    lines = [line(0, "paid", 1)] * 200_000 + [line(0, "paid", 2)]
    output = search(EVENTS + f"query q {{ {steps} }}", {"log": lines}, timeout=20)
    assert orders_with("undecided", output) == [1] * 200_000


def test_two_services_in_their_own_formats():
    query = """
    log pay { time: time in ms, type: msg }
    log depot { time: ts in s }
    event paid from pay { orderId: text or number }
    event shipped from depot when msg contains "shipped" { msg: text, order_id: text }
    query q { paid(orderId as $id) then no shipped(order_id == $id) within 1h }
    """
    orders = range(200_000)
    pay, depot = [], []
    for order in orders:
        second = 1799226000 + order
        pay.append(f'{{"time":{second}123,"msg":"paid","orderId":{order}}}\n')
        # Each shipment comes as its hour ends, but one in a hundred is a nanosecond late.
        time = f"{second + 3600}.12300000{int(order % 100 == 0)}"
        depot.append(f'{{"ts":{time},"msg":"it shipped","order_id":"{order}"}}\n')
    output = search(query, {"pay=pay": pay, "depot=depot": depot})
    assert orders_with("match", output) == sorted(map(str, orders[::100]))
    assert orders_with("undecided", output) == []


def test_an_hour_of_a_week():
    """Without the span, the second query would have five billion matches."""
    query = EVENTS + unshipped("1h") + "query flood { bid then every bid }"
    lines = []
    for order in range(7 * 24 * 600):
        lines.append(line(order * 6, "paid", order, amount=1))
        if order % 100 != 0:
            lines.append(line(order * 6, "shipped", order - 500, amount=1))
        if not 60_000 <= order < 60_600:
            lines.append(line(order * 6, "bid", order, amount=1))
    lines.append("never read\n")
    span = ["--since", "2027-01-10T13:00:00Z", "--until", "2027-01-10T14:00:00Z"]
    output = search(query, {"log": lines}, *span, timeout=60)
    assert orders_with("match", output) == list(range(60_000, 60_600, 100))
    assert orders_with("undecided", output) == []


test_a_day_of_orders_in_two_arrival_orders()
test_an_hour_of_a_week()
test_two_services_in_their_own_formats()
test_a_burst_with_one_timestamp_takes_no_quadratic_time()
test_tied_bids_for_different_orders_take_no_quadratic_time()
test_tied_bids_that_keep_rising_take_no_quadratic_time()
test_repeats_of_a_match_s_own_record_take_no_quadratic_time()
