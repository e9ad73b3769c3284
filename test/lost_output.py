#!/usr/bin/env python3
"""Has the built program, $PROGRAM, follow a pipe that stays open while its output goes wrong."""
import itertools
import os
import resource
import signal
import subprocess
import time

LOST = (101, "evq: couldn't write all of the output\n")
CLOSED = (-signal.SIGPIPE, "")

with open("query", "w") as file:
    file.write("event paid { order: number } query q { paid(order as $id) }\n")
with open("later", "w") as file:
    file.write('{"time":"2027-01-07T00:00:00Z","type":"tick"}\n')
os.mkfifo("live")


def payments(count):
    """Each but the last is printed as a match while the input is still open."""
    line = '{{"time":"2027-01-06T09:00:00.{0:06}Z","type":"paid","order":{0}}}\n'
    return "".join(map(line.format, range(count))).encode()


def full_disk():
    return os.open("/dev/full", os.O_WRONLY)


def small_file():
    return os.open("out", os.O_WRONLY | os.O_CREAT | os.O_TRUNC)


def closed_pipe():
    reader, writer = os.pipe()
    os.close(reader)
    return writer


def limit_files():
    signal.signal(signal.SIGXFSZ, signal.SIG_IGN)
    resource.setrlimit(resource.RLIMIT_FSIZE, (50, 50))


def start(logs, output, sent):
    """Returns the process, and the end of its log that keeps it open."""
    feeder = os.open("live", os.O_RDWR)
    with open("live") as stdin:
        process = subprocess.Popen(
            [os.environ["PROGRAM"], "query", *logs],
            stdin=stdin,
            stdout=output,
            stderr=subprocess.PIPE,
            text=True,
            preexec_fn=limit_files,
        )
    os.close(output)
    os.write(feeder, sent)
    return process, feeder


def test_it_never_waits_for_input_once_its_output_is_lost():
    for (output, expected), logs, count, tail in itertools.product(
        [(full_disk, LOST), (small_file, LOST), (closed_pipe, CLOSED)],
        [[], ["live"], ["later", "-"], ["live", "later", "--json"]],
        [2, 60],
        [b"", b"\n \r\n", b'{"time":', b'\n{"time":'],
    ):
        process, feeder = start(logs, output(), payments(count) + tail)
        try:
            _, errors = process.communicate(timeout=10)
            assert (process.returncode, errors) == expected, (output, logs, count, tail, errors)
        finally:
            process.kill()
            os.close(feeder)


def test_a_slow_reader_is_no_failure(is_blocking):
    reader, writer = os.pipe()
    os.set_blocking(writer, is_blocking)
    process, feeder = start(["--json"], writer, payments(900))  # Their matches overfill a pipe.
    time.sleep(6)
    assert process.poll() is None
    os.close(feeder)
    with open(reader) as output:
        assert len(output.readlines()) == 900
    assert process.wait(timeout=30) == 0


test_a_slow_reader_is_no_failure(is_blocking=True)
test_a_slow_reader_is_no_failure(is_blocking=False)
test_it_never_waits_for_input_once_its_output_is_lost()
