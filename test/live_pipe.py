#!/usr/bin/env python3
"""Has the built program, $PROGRAM, follow a real pipe that stays open, as under `tail -f`."""
import os
import select
import signal

from harness import SHOP_EVENTS, line, run, start, unshipped, write

MINUTE = 60

write("query", SHOP_EVENTS + unshipped("1h"))
os.mkfifo("live")


def payments_at(*minutes):
    """Leaves the payments in the pipe, and returns the end that keeps it open."""
    feeder = os.open("live", os.O_RDWR)
    for order, minute in enumerate(minutes, start=1):
        os.write(feeder, line(minute * MINUTE, "paid", order).encode())
    return feeder


def test_a_match_is_printed_at_once_and_a_signal_lists_what_is_undecided():
    feeder = payments_at(0, 66)
    with open("live") as stdin:
        process = start("--lateness", "5m", stdin=stdin)
    try:
        assert select.select([process.stdout], [], [], 30)[0]
        assert process.stdout.readline() == "match q at 2027-01-06T10:00:00Z: $id=1\n"
        process.send_signal(signal.SIGTERM)
        assert process.wait(timeout=30) == -signal.SIGTERM
        rest = process.stdout.read()
        assert "undecided q until the logs pass 2027-01-06T11:11:00Z: $id=2" in rest, rest
    finally:
        process.kill()
        os.close(feeder)


def test_with_until_it_exits_by_itself(log):
    feeder = payments_at(30, 60, 91)
    with open("live") as stdin:
        result = run(log, "--until", "2027-01-06T10:00:00Z", stdin=stdin)
    os.close(feeder)
    assert result.returncode == 0, result
    assert "match q at 2027-01-06T10:30:00Z: $id=1" in result.stdout, result
    assert "1 match and 0 undecided in 3 lines" in result.stderr, result


test_a_match_is_printed_at_once_and_a_signal_lists_what_is_undecided()
test_with_until_it_exits_by_itself("-")
test_with_until_it_exits_by_itself("live")
