#!/usr/bin/env python3
"""Runs the built program, $PROGRAM, on large logs whose answers are known."""
import datetime
import json
import os
import random
import subprocess

START = datetime.datetime(2027, 1, 6)
EVENTS = """
event paid { order: number }
event shipped { order: number }
event bid { order: number, amount: number }
"""
WINNER = """
query q { bid(order as $id, amount as $a) then no bid(order == $id, amount > $a) within 5m }
"""


def run(query, records, lateness, timeout=120):
    with open("query", "w") as file:
        file.write(EVENTS + query)
    with open("log", "w") as file:
        for second, event, order, *amounts in records:
            time = (START + datetime.timedelta(seconds=second)).isoformat()
            more = "".join(f',"amount":{amount}' for amount in amounts)
            file.write(f'{{"time":"{time}Z","type":"{event}","order":{order}{more}}}\n')
    command = [os.environ["PROGRAM"], "query", "log", "--json", "--lateness", f"{lateness}s"]
    return subprocess.run(command, check=True, stdout=subprocess.PIPE, timeout=timeout).stdout


def orders_with(status, output):
    findings = map(json.loads, output.splitlines())
    return sorted(each["variables"]["id"] for each in findings if each["status"] == status)


def test_a_day_of_orders_in_two_arrival_orders():
    query = "query q { paid(order as $id) then no shipped(order == $id) within 1h }"
    rng = random.Random(1)
    records, unshipped = [], []
    for order in range(259_200):
        second, delay = order // 3, rng.randrange(3700)
        records += [(second, "paid", order), (second + delay, "shipped", order)]
        if delay > 3600:
            unshipped.append(order)
    records.sort()
    newest = records[-1][0]
    confirmed = [order for order in unshipped if newest > order // 3 + 3600 + 300]

    output = run(query, records, 300)
    assert orders_with("match", output) == confirmed
    assert orders_with("undecided", output) == unshipped[len(confirmed) :]
    assert 0 < len(confirmed) < len(unshipped)

    records.sort(key=lambda record: record[0] + rng.randrange(301))
    assert run(query, records, 300) == output


def test_a_burst_with_one_timestamp_takes_no_quadratic_time():
    query = "query q { paid(order as $id) then no paid within 1m }"
    output = run(query, [(0, "paid", order) for order in range(200_000)], 0)
    assert len(orders_with("undecided", output)) == 1


def winners(bids):
    """This takes under a second, and minutes if each bid is tried against each other one."""
    output = run(WINNER, [(0, "bid", order, amount) for order, amount in bids], 0, timeout=20)
    variables = (json.loads(line)["variables"] for line in output.splitlines())
    return sorted((each["id"], each["a"]) for each in variables)


def test_tied_bids_for_different_orders_take_no_quadratic_time():
    highest = [(order, 100) for order in range(100_000)]
    assert winners(highest + [(order, 95) for order in range(100_000)]) == highest


def test_tied_bids_that_keep_rising_take_no_quadratic_time():
    assert winners([(1, amount) for amount in range(100_000, 300_000)]) == [(1, 299_999)]


def test_repeats_of_a_match_s_own_record_take_no_quadratic_time():
    steps = "paid(order as $id) then paid(order == 2) then no paid(order == $id) within 1m"
    query = f"query q {{ {steps} }}"
    output = run(query, [(0, "paid", 1)] * 200_000 + [(0, "paid", 2)], 0, timeout=20)
    assert orders_with("undecided", output) == [1] * 200_000


def test_two_services_in_their_own_formats():
    with open("query", "w") as file:
        file.write("""
        log pay { time: time in ms, type: msg }
        log depot { time: ts in s }
        event paid from pay { orderId: text or number }
        event shipped from depot when msg contains "shipped" { msg: text, order_id: text }
        query q { paid(orderId as $id) then no shipped(order_id == $id) within 1h }
        """)
    orders = range(200_000)
    with open("pay", "w") as pay, open("depot", "w") as depot:
        for order in orders:
            second = 1799226000 + order
            pay.write(f'{{"time":{second}123,"msg":"paid","orderId":{order}}}\n')
            # Each shipment comes as its hour ends, but one in a hundred is a nanosecond late.
            time = f"{second + 3600}.12300000{int(order % 100 == 0)}"
            depot.write(f'{{"ts":{time},"msg":"it shipped","order_id":"{order}"}}\n')
    command = [os.environ["PROGRAM"], "query", "pay=pay", "depot=depot", "--json"]
    output = subprocess.run(command, check=True, stdout=subprocess.PIPE, timeout=120).stdout
    assert orders_with("match", output) == sorted(map(str, orders[::100]))
    assert orders_with("undecided", output) == []


def test_an_hour_of_a_week():
    """Without the span, the second query would have five billion matches."""
    with open("query", "w") as file:
        file.write(EVENTS + """
        query q { paid(order as $id) then no shipped(order == $id) within 1h }
        query flood { bid then every bid }
        """)
    with open("log", "w") as file:
        for order in range(7 * 24 * 600):
            time = (START + datetime.timedelta(seconds=order * 6)).isoformat()
            events = [("paid", order)]
            if order % 100 != 0:
                events.append(("shipped", order - 500))
            if not 60_000 <= order < 60_600:
                events.append(("bid", order))
            for event, number in events:
                file.write(f'{{"time":"{time}Z","type":"{event}","order":{number},"amount":1}}\n')
        file.write("never read\n")
    span = ["--since", "2027-01-10T04:00:00Z", "--until", "2027-01-10T05:00:00Z"]
    command = [os.environ["PROGRAM"], "query", "log", "--json", *span]
    output = subprocess.run(command, check=True, stdout=subprocess.PIPE, timeout=60).stdout
    assert orders_with("match", output) == list(range(60_000, 60_600, 100))
    assert orders_with("undecided", output) == []


test_a_day_of_orders_in_two_arrival_orders()
test_an_hour_of_a_week()
test_two_services_in_their_own_formats()
test_a_burst_with_one_timestamp_takes_no_quadratic_time()
test_tied_bids_for_different_orders_take_no_quadratic_time()
test_tied_bids_that_keep_rising_take_no_quadratic_time()
test_repeats_of_a_match_s_own_record_take_no_quadratic_time()
