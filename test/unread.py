#!/usr/bin/env python3
"""Checks that the building still runs when nobody is reading the daemon's output or its log."""
import concurrent.futures
import datetime
import itertools
import os
import pathlib
import pty
import subprocess
import tempfile
import termios

from harness import accept, start, stop, wait_for, write_files


def read():
    return subprocess.DEVNULL


def stalled():
    """A pipe that's full, as after `| less`."""
    _, writer = os.pipe()
    os.set_blocking(writer, False)
    try:
        while True:
            os.write(writer, b"x" * 4096)
    except BlockingIOError:
        os.set_blocking(writer, True)
    return writer


def closed():
    """A pipe whose reader has gone, as after `| head`."""
    reader, writer = os.pipe()
    os.close(reader)
    return writer


def paused():
    """A terminal after Ctrl-S."""
    _, terminal = pty.openpty()
    termios.tcflow(terminal, termios.TCOOFF)
    return terminal


def disk_full():
    return os.open("/dev/full", os.O_WRONLY)


def relay(position):
    """Like most scripts, it says what it's doing before it does it."""
    script = f"set -e; echo switching; echo switching >&2; echo {position} >> events"
    return ["sh", "-c", script]


def check(output, log):
    folder = pathlib.Path(tempfile.mkdtemp(dir="."))
    lights = {"on": relay("on"), "off": relay("off"), "needs": [{"before": 30}]}
    rules = {
        "time_zone": "UTC",
        "gatherings": {"funeral": {"lasts": 10}},
        "equipment": {"lights": lights},
    }
    write_files(rules, "date\n", folder)
    events = folder / "events"
    events.touch()

    daemon = start(stdout=output(), stderr=log(), folder=folder)
    try:
        wait_for(events.read_text, "off\n")
        soon = datetime.datetime.now(datetime.timezone.utc) + datetime.timedelta(minutes=20)
        accept("funeral", f"{soon:%H:%M}", "--date", f"{soon:%F}", folder=folder)
        wait_for(events.read_text, "off\non\n")
        stop(daemon)
    finally:
        daemon.kill()


pairs = list(itertools.product([read, stalled, closed, paused, disk_full], repeat=2))
with concurrent.futures.ThreadPoolExecutor(len(pairs)) as pool:
    checks = [pool.submit(check, output, log) for output, log in pairs]
failures = [
    f"output {output.__name__}, log {log.__name__}: {each.exception()!r}"
    for (output, log), each in zip(pairs, checks)
    if each.exception()
]
assert not failures, "\n".join(failures)
