"""What the scripts share. Each runs in an empty folder, with the built program in $PROGRAM."""
import datetime
import os
import select
import signal
import subprocess
import time

PROGRAM = os.environ["PROGRAM"]
START = datetime.datetime(2027, 1, 6, 9)

SHOP_EVENTS = "event paid { order: number } event shipped { order: number }\n"


def unshipped(window):
    return f"query q {{ paid(order as $id) then no shipped(order == $id) within {window} }}\n"


def write(name, text):
    with open(name, "w") as file:
        file.write(text)


def line(second, event, order, amount=None):
    """A line of a log, that many seconds after 09:00."""
    stamp = (START + datetime.timedelta(seconds=second)).isoformat()
    more = "" if amount is None else f',"amount":{amount}'
    return f'{{"time":"{stamp}Z","type":"{event}","order":{order}{more}}}\n'


def run(*arguments, timeout=30, **options):
    """Runs the query in the file `query` to its end."""
    options = {"stdout": subprocess.PIPE, "stderr": subprocess.PIPE} | options
    return subprocess.run([PROGRAM, "query", *arguments], text=True, timeout=timeout, **options)


def start(*arguments, **options):
    """Starts the query in the file `query`."""
    options = {"stdout": subprocess.PIPE, "stderr": subprocess.PIPE} | options
    return subprocess.Popen([PROGRAM, "query", *arguments], text=True, **options)


def write_unshipped_orders(*logs):
    """Writes a query, and logs that give it far more output than a pipe holds."""
    write("query", SHOP_EVENTS + unshipped("1m"))
    for log in logs:
        write(log, "".join(line(order, "paid", order) for order in range(100_000)))


def start_and_stall(*arguments):
    """Returns the process once it's waiting for its output to be read."""
    process = start(*arguments, preexec_fn=lambda: signal.signal(signal.SIGINT, signal.SIG_DFL))
    assert select.select([process.stdout], [], [], 60)[0]
    time.sleep(1)  # The pipe fills.
    return process
