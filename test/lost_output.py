#!/usr/bin/env python3
"""Gives the built program, $PROGRAM, an output that goes wrong, mostly while its input is open."""
import itertools
import os
import resource
import signal
import time

from harness import line, run, start, write

LOST = (101, "evq: couldn't write all of the output\n")
CLOSED = (-signal.SIGPIPE, "")

write("query", "event paid { order: number } query q { paid(order as $id) }\n")
write("later", '{"time":"2027-01-07T00:00:00Z","type":"tick"}\n')
os.mkfifo("live")


def payments(count):
    """Each but the last is printed as a match while the input is still open."""
    payment = '{{"time":"2027-01-06T09:00:00.{0:06}Z","type":"paid","order":{0}}}\n'
    return "".join(map(payment.format, range(count))).encode()


def full_disk():
    return os.open("/dev/full", os.O_WRONLY)


def small_file():
    return os.open("out", os.O_WRONLY | os.O_CREAT | os.O_TRUNC)


def closed_pipe():
    reader, writer = os.pipe()
    os.close(reader)
    return writer


def limit_files():
    signal.signal(signal.SIGXFSZ, signal.SIG_IGN)
    resource.setrlimit(resource.RLIMIT_FSIZE, (50, 50))


def follow(logs, output, sent):
    """Returns the process, and the end of its log that keeps it open."""
    feeder = os.open("live", os.O_RDWR)
    with open("live") as stdin:
        process = start(*logs, stdin=stdin, stdout=output, preexec_fn=limit_files)
    os.close(output)
    os.write(feeder, sent)
    return process, feeder


def test_it_never_waits_for_input_once_its_output_is_lost():
    for (output, expected), logs, count, tail in itertools.product(
        [(full_disk, LOST), (small_file, LOST), (closed_pipe, CLOSED)],
        [[], ["live"], ["later", "-"], ["live", "later", "--json"]],
        [2, 60],
        [b"", b"\n \r\n", b'{"time":', b'\n{"time":'],
    ):
        process, feeder = follow(logs, output(), payments(count) + tail)
        try:
            _, errors = process.communicate(timeout=10)
            assert (process.returncode, errors) == expected, (output, logs, count, tail, errors)
        finally:
            process.kill()
            os.close(feeder)


def test_lost_output_has_its_own_exit_code_even_if_a_line_was_skipped():
    for extra in ["\n", "not JSON\n"]:
        write("log", line(0, "paid", 1) + extra)
        with open("/dev/full", "w") as output:
            result = run("log", stdout=output)
        assert result.returncode == 101 and "couldn't write" in result.stderr, result


def test_a_slow_reader_is_no_failure(is_blocking):
    reader, writer = os.pipe()
    os.set_blocking(writer, is_blocking)
    process, feeder = follow(["--json"], writer, payments(900))  # Their matches overfill a pipe.
    time.sleep(6)
    assert process.poll() is None
    os.close(feeder)
    with open(reader) as output:
        assert len(output.readlines()) == 900
    assert process.wait(timeout=30) == 0


test_a_slow_reader_is_no_failure(is_blocking=True)
test_a_slow_reader_is_no_failure(is_blocking=False)
test_it_never_waits_for_input_once_its_output_is_lost()
test_lost_output_has_its_own_exit_code_even_if_a_line_was_skipped()
