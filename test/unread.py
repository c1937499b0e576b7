#!/usr/bin/env python3
"""Checks that the building still runs when nobody is reading the daemon's output or its log."""
import concurrent.futures
import datetime
import itertools
import json
import os
import pathlib
import pty
import subprocess
import tempfile
import termios
import time

PROGRAM = os.environ["PROGRAM"]
os.environ["MIQAT_SOCKET"] = "socket"


def read():
    return subprocess.DEVNULL


def stalled():
    """A pipe that's full, as after `| less`."""
    _, writer = os.pipe()
    os.set_blocking(writer, False)
    try:
        while True:
            os.write(writer, b"x" * 4096)
    except BlockingIOError:
        os.set_blocking(writer, True)
    return writer


def closed():
    """A pipe whose reader has gone, as after `| head`."""
    reader, writer = os.pipe()
    os.close(reader)
    return writer


def paused():
    """A terminal after Ctrl-S."""
    _, terminal = pty.openpty()
    termios.tcflow(terminal, termios.TCOOFF)
    return terminal


def disk_full():
    return os.open("/dev/full", os.O_WRONLY)


def relay(position):
    """Like most scripts, it says what it's doing before it does it."""
    script = f"set -e; echo switching; echo switching >&2; echo {position} >> events"
    return ["sh", "-c", script]


def check(output, log):
    pairing = f"output {output.__name__}, log {log.__name__}"
    folder = pathlib.Path(tempfile.mkdtemp(dir="."))
    lights = {"on": relay("on"), "off": relay("off"), "needs": [{"before": 30}]}
    rules = {
        "time_zone": "UTC",
        "gatherings": {"funeral": {"lasts": 10}},
        "equipment": {"lights": lights},
    }
    (folder / "rules.json").write_text(json.dumps(rules))
    (folder / "times.csv").write_text("date\n")
    events = folder / "events"
    events.touch()

    def wait_for_events(*expected):
        deadline = time.monotonic() + 20
        while tuple(seen := events.read_text().split()) != expected:
            assert time.monotonic() < deadline, f"{pairing}: {seen}"
            time.sleep(0.05)

    words = [PROGRAM, "serve", "rules.json", "times.csv", "--state", "state"]
    daemon = subprocess.Popen(words, cwd=folder, stdout=output(), stderr=log())
    try:
        wait_for_events("off")
        soon = datetime.datetime.now(datetime.timezone.utc) + datetime.timedelta(minutes=20)
        request = [PROGRAM, "funeral", f"{soon:%H:%M}", "--date", f"{soon:%F}"]
        subprocess.run(request, cwd=folder, stdout=subprocess.DEVNULL, check=True)
        wait_for_events("off", "on")
        daemon.terminate()
        assert daemon.wait(20) == 0, pairing
    finally:
        daemon.kill()


pairs = list(itertools.product([read, stalled, closed, paused, disk_full], repeat=2))
with concurrent.futures.ThreadPoolExecutor(len(pairs)) as pool:
    checks = [pool.submit(check, output, log) for output, log in pairs]
failures = [repr(each.exception()) for each in checks if each.exception()]
assert not failures, "\n".join(failures)
