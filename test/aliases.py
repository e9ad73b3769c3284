#!/usr/bin/env python3
"""Gives the built program, $PROGRAM, each pair of names for some pipes and files.

Either both logs get every line, or the pair is one pipe, and is refused with nothing read.
"""
import itertools
import os
import subprocess

from harness import run, write

LINE = b'{"time":"2027-01-06T09:00:00Z","type":"paid"}\n'
TICK = b'{"time":"2027-01-06T10:00:00Z","type":"tick"}\n'
UNTIL = ["--until", "2027-01-06T09:30:00Z"]  # The tick ends a run whose pipes are still open.

write("query", "log a {} log b {} event paid {} query q { paid }\n")
write("file", (LINE + TICK).decode())
os.mkfifo("fifo")
os.mkfifo("other")
for name in ["file", "fifo"]:
    os.symlink(name, f"{name}-symlink")
    os.link(name, f"{name}-link")


def test_each_pair_of_names(stdin_source):
    unnamed, unnamed_writer = os.pipe()
    fifo_writer, other_writer = (os.open(name, os.O_RDWR) for name in ["fifo", "other"])
    pipes = {
        "unnamed": (unnamed, unnamed_writer),
        "fifo": (os.open("fifo", os.O_RDONLY), fifo_writer),
        "other": (os.open("other", os.O_RDONLY), other_writer),
    }
    sources = {"-": stdin_source, "/dev/stdin": stdin_source, "/dev/fd/0": stdin_source}
    sources |= {f"/dev/fd/{unnamed}": "unnamed", "other": "other", "./fifo": "fifo"}
    sources |= {name + end: name for name in ["file", "fifo"] for end in ["", "-symlink", "-link"]}

    formats = itertools.cycle([("", ""), ("a=", "b="), ("a=", "a="), ("", "b="), ("a=", "")])
    for first, second in itertools.product(sources, repeat=2):
        if first == second == "-":
            continue  # src/command/formats.tests has this refusal.
        arguments = [prefix + name for prefix, name in zip(next(formats), [first, second])]
        used = [pipes[source] for source in {sources[first], sources[second]} - {"file"}]
        for _, writer in used:
            os.write(writer, LINE + TICK)
        with open("file") as file:
            stdin = file if stdin_source == "file" else pipes[stdin_source][0]
            result = run(*arguments, *UNTIL, stdin=stdin, pass_fds=[unnamed])

        context = (stdin_source, arguments, result)
        if sources[first] == sources[second] != "file":
            assert (result.returncode, result.stdout) == (2, ""), context
            refusal = "{} and {} are the same pipe".format(*arguments)
            assert refusal in result.stderr, context
            assert os.read(used[0][0], 4096) == LINE + TICK, context
        else:
            assert result.returncode == 0 and "2 matches and 0" in result.stderr, context

    for end in itertools.chain(*pipes.values()):
        os.close(end)


def test_standard_input_cannot_be_read_in_two_formats():
    result = run("a=-", "b=/dev/stdin", input=(LINE + TICK).decode())
    assert (result.returncode, result.stdout) == (2, ""), result
    assert "a=- and b=/dev/stdin are the same pipe" in result.stderr, result


def test_the_refusal_needs_no_writer_and_comes_with_check_too():
    for options in [[], ["--check"]]:
        result = run("fifo", "file", "other", "missing", "b=fifo-link", *options)
        assert result.returncode == 2 and "fifo and b=fifo-link are the same" in result.stderr


def test_an_empty_device_may_be_given_twice():
    assert run("-", "/dev/null", "/dev/null", stdin=subprocess.DEVNULL).returncode == 0


for source in ["unnamed", "fifo", "file"]:
    test_each_pair_of_names(source)
test_standard_input_cannot_be_read_in_two_formats()
test_the_refusal_needs_no_writer_and_comes_with_check_too()
test_an_empty_device_may_be_given_twice()
