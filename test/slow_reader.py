#!/usr/bin/env python3
"""Stops the built program, $PROGRAM, while nobody is reading its output, as under `| less`."""
import re
import signal
import time

from harness import start_and_stall, write_unshipped_orders

ALL_UNDECIDED = ["--lateness", "2d"]  # So nothing is printed until the input has ended.

write_unshipped_orders("log")


def test_what_is_undecided_waits_for_the_reader():
    process = start_and_stall("log")
    process.send_signal(signal.SIGINT)
    time.sleep(7)
    output, errors = process.communicate(timeout=60)
    assert process.returncode == -signal.SIGINT

    summary = re.search(r"undecided in ([\d,]+) lines", errors)
    assert summary, errors
    lines = int(summary[1].replace(",", ""))
    reported = re.findall(r"^(match|undecided) .*\$id=(\d+)$", output, re.MULTILINE)
    assert reported == [
        ("match" if order + 60 < lines - 1 else "undecided", str(order)) for order in range(lines)
    ]


def test_a_signal_after_the_input_has_ended_loses_nothing(kind):
    process = start_and_stall("log", *ALL_UNDECIDED)
    process.send_signal(kind)
    time.sleep(1)
    output, errors = process.communicate(timeout=60)
    assert process.returncode == -kind

    reported = re.findall(r"^undecided .*\$id=(\d+)$", output, re.MULTILINE)
    assert reported == [str(order) for order in range(100_000)], f"got {len(reported)}"
    assert "0 matches and 100,000 undecided in 100,000 lines" in errors


def test_a_second_ctrl_c_ends_it_at_once(*options):
    process = start_and_stall("log", *options)
    try:
        process.send_signal(signal.SIGINT)
        time.sleep(1)
        process.send_signal(signal.SIGINT)
        assert process.wait(timeout=30) == -signal.SIGINT
    finally:
        process.kill()


test_what_is_undecided_waits_for_the_reader()
test_a_signal_after_the_input_has_ended_loses_nothing(signal.SIGINT)
test_a_signal_after_the_input_has_ended_loses_nothing(signal.SIGTERM)
test_a_second_ctrl_c_ends_it_at_once()
test_a_second_ctrl_c_ends_it_at_once(*ALL_UNDECIDED)
