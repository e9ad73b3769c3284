#!/usr/bin/env python3
"""Runs the built program, $PROGRAM, on large logs whose answers are known."""
import datetime
import json
import os
import random
import subprocess

START = datetime.datetime(2027, 1, 6)
EVENTS = "event paid { order: number } event shipped { order: number }\n"


def run(query, records, lateness):
    with open("query", "w") as file:
        file.write(EVENTS + query)
    with open("log", "w") as file:
        for second, event, order in records:
            time = (START + datetime.timedelta(seconds=second)).isoformat()
            file.write(f'{{"time":"{time}Z","type":"{event}","order":{order}}}\n')
    command = [os.environ["PROGRAM"], "query", "log", "--json", "--lateness", f"{lateness}s"]
    return subprocess.run(command, check=True, stdout=subprocess.PIPE, timeout=120).stdout


def orders_with(status, output):
    findings = map(json.loads, output.splitlines())
    return sorted(each["variables"]["id"] for each in findings if each["status"] == status)


def test_a_day_of_orders_in_two_arrival_orders():
    query = "query q { paid(order as $id) then no shipped(order == $id) within 1h }"
    rng = random.Random(1)
    records, unshipped = [], []
    for order in range(259_200):
        second, delay = order // 3, rng.randrange(3700)
        records += [(second, "paid", order), (second + delay, "shipped", order)]
        if delay > 3600:
            unshipped.append(order)
    records.sort()
    newest = records[-1][0]
    confirmed = [order for order in unshipped if newest > order // 3 + 3600 + 300]

    output = run(query, records, 300)
    assert orders_with("match", output) == confirmed
    assert orders_with("undecided", output) == unshipped[len(confirmed) :]
    assert 0 < len(confirmed) < len(unshipped)

    records.sort(key=lambda record: record[0] + rng.randrange(301))
    assert run(query, records, 300) == output


def test_a_burst_with_one_timestamp_takes_no_quadratic_time():
    query = "query q { paid(order as $id) then no paid within 1m }"
    output = run(query, [(0, "paid", order) for order in range(200_000)], 0)
    assert len(orders_with("undecided", output)) == 1


test_a_day_of_orders_in_two_arrival_orders()
test_a_burst_with_one_timestamp_takes_no_quadratic_time()
