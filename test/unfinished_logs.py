#!/usr/bin/env python3
"""Stops the built program, $PROGRAM, partway through its files, and checks where it says it was."""
import os
import re
import signal

from harness import start_and_stall, write_unshipped_orders

write_unshipped_orders("log", "copy")


def places_left(errors):
    """Returns each note's log and reason. The lines before their places have to be all it read."""
    notes = re.findall(r"^evq: (.*):(\d+): not searched from here on, since (.*)$", errors, re.M)
    lines = int(re.search(r"undecided in ([\d,]+) lines", errors)[1].replace(",", ""))
    assert sum(int(line) - 1 for _, line, _ in notes) == lines, errors
    return [(log, reason) for log, _, reason in notes]


def test_a_signal_names_each_unfinished_file(kind, *logs):
    process = start_and_stall(*logs)
    process.send_signal(kind)
    _, errors = process.communicate(timeout=60)
    assert process.returncode == -kind
    assert places_left(errors) == [(log, "the search was interrupted") for log in logs]


def test_a_file_that_is_emptied_is_named():
    process = start_and_stall("log", "copy")
    os.truncate("copy", 0)
    _, errors = process.communicate(timeout=60)
    assert process.returncode == 2
    assert places_left(errors) == [
        ("log", "another log couldn't be read"),
        ("copy", "it couldn't be read"),
    ]


test_a_signal_names_each_unfinished_file(signal.SIGINT, "log", "copy")
test_a_signal_names_each_unfinished_file(signal.SIGTERM, "log")
test_a_file_that_is_emptied_is_named()
