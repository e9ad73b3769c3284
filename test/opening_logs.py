#!/usr/bin/env python3
"""Checks which files the built program, $PROGRAM, opens, and which its limits let it open."""
import os

from harness import SHOP_EVENTS, line, run, unshipped, write


def test_a_bad_query_opens_no_log():
    """Opening a pipe that has no writer would block."""
    write("query", SHOP_EVENTS + unshipped("1h").replace("order == $id", 'order == "1"'))
    os.mkfifo("pipe")
    result = run("pipe")
    assert result.returncode == 2 and "mismatched types" in result.stderr, result


def test_the_file_after_a_format_s_name_can_be_anywhere():
    write("query", "log shop {}\n" + SHOP_EVENTS + unshipped("1h"))
    payment = line(0, "paid", 1)
    os.mkdir("folder")
    write("folder/day=6", payment)
    os.symlink("folder/day=6", "link")
    result = run("shop=folder/day=6", f"shop={os.getcwd()}/link", "shop=/dev/stdin", input=payment)
    assert result.returncode == 0, result
    assert "0 matches and 3 undecided in 3 lines" in result.stderr, result


test_a_bad_query_opens_no_log()
test_the_file_after_a_format_s_name_can_be_anywhere()
