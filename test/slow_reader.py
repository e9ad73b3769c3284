#!/usr/bin/env python3
"""Stops the built program, $PROGRAM, while nobody is reading its output, as under `| less`."""
import datetime
import os
import re
import select
import shutil
import signal
import subprocess
import time

START = datetime.datetime(2027, 1, 6)
ALL_UNDECIDED = ["--lateness", "2d"]  # So nothing is printed until the input has ended.

with open("query", "w") as file:
    file.write("event paid { order: number } event shipped { order: number }\n")
    file.write("query q { paid(order as $id) then no shipped(order == $id) within 1m }\n")
with open("log", "w") as file:
    for order in range(100_000):
        stamp = (START + datetime.timedelta(seconds=order)).isoformat()
        file.write(f'{{"time":"{stamp}Z","type":"paid","order":{order}}}\n')
shutil.copy("log", "copy")


def start_and_stall(*options):
    process = subprocess.Popen(
        [os.environ["PROGRAM"], "query", "log", *options],
        stdout=subprocess.PIPE,
        stderr=subprocess.PIPE,
        text=True,
        preexec_fn=lambda: signal.signal(signal.SIGINT, signal.SIG_DFL),
    )
    assert select.select([process.stdout], [], [], 60)[0]
    time.sleep(1)  # The pipe fills.
    return process


def test_what_is_undecided_waits_for_the_reader():
    process = start_and_stall()
    process.send_signal(signal.SIGINT)
    time.sleep(7)
    output, errors = process.communicate(timeout=60)
    assert process.returncode == -signal.SIGINT

    summary = re.search(r"undecided in ([\d,]+) lines", errors)
    assert summary, errors
    lines = int(summary[1].replace(",", ""))
    reported = re.findall(r"^(match|undecided) .*\$id=(\d+)$", output, re.MULTILINE)
    assert reported == [
        ("match" if order + 60 < lines - 1 else "undecided", str(order)) for order in range(lines)
    ]


def places_left(errors):
    """Returns each note's log and reason. The lines before their places have to be all it read."""
    notes = re.findall(r"^evq: (.*):(\d+): not searched from here on, since (.*)$", errors, re.M)
    lines = int(re.search(r"undecided in ([\d,]+) lines", errors)[1].replace(",", ""))
    assert sum(int(line) - 1 for _, line, _ in notes) == lines, errors
    return [(log, reason) for log, _, reason in notes]


def test_a_signal_names_each_unfinished_file(kind, *others):
    process = start_and_stall(*others)
    process.send_signal(kind)
    _, errors = process.communicate(timeout=60)
    assert process.returncode == -kind
    assert places_left(errors) == [(log, "the search was interrupted") for log in ["log", *others]]


def test_a_file_that_is_emptied_is_named():
    process = start_and_stall("copy")
    os.truncate("copy", 0)
    _, errors = process.communicate(timeout=60)
    assert process.returncode == 2
    assert places_left(errors) == [
        ("log", "another log couldn't be read"),
        ("copy", "it couldn't be read"),
    ]


def test_a_signal_after_the_input_has_ended_loses_nothing(kind):
    process = start_and_stall(*ALL_UNDECIDED)
    process.send_signal(kind)
    time.sleep(1)
    output, errors = process.communicate(timeout=60)
    assert process.returncode == -kind

    reported = re.findall(r"^undecided .*\$id=(\d+)$", output, re.MULTILINE)
    assert reported == [str(order) for order in range(100_000)], f"got {len(reported)}"
    assert "0 matches and 100,000 undecided in 100,000 lines" in errors


def test_a_second_ctrl_c_ends_it_at_once(*options):
    process = start_and_stall(*options)
    try:
        process.send_signal(signal.SIGINT)
        time.sleep(1)
        process.send_signal(signal.SIGINT)
        assert process.wait(timeout=30) == -signal.SIGINT
    finally:
        process.kill()


test_what_is_undecided_waits_for_the_reader()
test_a_signal_names_each_unfinished_file(signal.SIGINT, "copy")
test_a_signal_names_each_unfinished_file(signal.SIGTERM)
test_a_file_that_is_emptied_is_named()
test_a_signal_after_the_input_has_ended_loses_nothing(signal.SIGINT)
test_a_signal_after_the_input_has_ended_loses_nothing(signal.SIGTERM)
test_a_second_ctrl_c_ends_it_at_once()
test_a_second_ctrl_c_ends_it_at_once(*ALL_UNDECIDED)
