#!/usr/bin/env python3
"""Runs the built daemon with real processes, signals, a socket and the real clock."""
import datetime
import json
import os
import pathlib
import signal
import socket
import subprocess
import time

from harness import SERVE, accept, ask, kill, start, stop, wait_for, write_files

began = datetime.datetime.now(datetime.timezone.utc)
today = str(began.date())
events = pathlib.Path("events")
os.environ["EVENTS"] = str(events)
privileges = next(line for line in open("/proc/self/status") if "NoNewPrivs" in line).strip()


def in_minutes(minutes):
    """A time on the date that the test began, which may be after 24:00."""
    return "%02d:%02d" % divmod(began.hour * 60 + began.minute + minutes, 60)


def shown_in_minutes(minutes):
    """The same time as a clock shows it, which is how an announcement is told it."""
    return f"{began + datetime.timedelta(minutes=minutes):%H:%M}"


def noting(text):
    """A command that needs the daemon's variables, and as much right to use sudo."""
    return ["sh", "-c", f'grep -q "{privileges}" /proc/self/status && echo "{text}" >> "$EVENTS"']


def wait_for_events(*expected):
    wait_for(lambda: sorted(events.read_text().splitlines()), sorted(expected))


def start_unread():
    """Nobody reads its output, which mustn't stop it."""
    process = start(stdout=subprocess.PIPE)
    process.stdout.close()
    return process


rules = {
    "time_zone": "UTC",
    "gatherings": {"isha": {"lasts": 10}, "funeral": {"lasts": 10}},
    "equipment": {
        "lights": {"on": noting("on"), "off": noting("off"), "needs": [{"before": 30}]},
    },
    "announcements": {
        "call": {
            "command": noting("$MIQAT_GATHERING at $MIQAT_TIME"),
            "when": {"before": 30},
            "max_wait": 30,
        },
    },
}
write_files(rules, "date,isha\n")
events.touch()

daemon = start_unread()
try:
    wait_for_events("off")
    assert os.stat("socket").st_mode & 0o777 == 0o660
    assert "another daemon" in ask(*SERVE).stderr
    assert ask("serve", "rules.json", "times.csv", "--state", "other").returncode == 1

    # A caller who says nothing holds up nobody else.
    silent = socket.socket(socket.AF_UNIX)
    silent.connect("socket")

    # One who finishes without a newline is answered.
    brief = socket.socket(socket.AF_UNIX)
    brief.connect("socket")
    brief.sendall(b'{"request":"day"}')
    brief.shutdown(socket.SHUT_WR)
    assert list(json.load(brief.makefile())) == ["ok"]

    accept("funeral", in_minutes(20), "--date", today)
    so_far = ["off", "on", f"funeral-1 at {shown_in_minutes(20)}"]
    wait_for_events(*so_far)
    accept("cancel", "funeral-1", "--date", today)
    wait_for_events(*so_far, "off")

    pathlib.Path("times.csv").write_text(f"date,isha\n{today},{in_minutes(15)}\n")
    daemon.send_signal(signal.SIGHUP)
    so_far += ["off", "on", f"isha at {shown_in_minutes(15)}"]
    wait_for_events(*so_far)

    # After a delay and a crash, the lights are set again, and the announcement isn't repeated.
    accept("delay", "isha", in_minutes(25), "--date", today)
    kill(daemon)
    daemon = start_unread()
    wait_for_events(*so_far, "on")
    assert "ISHA, moved from" in accept("day")
    time.sleep(0.5)

    stop(daemon)
    wait_for_events(*so_far, "on")
finally:
    daemon.kill()
