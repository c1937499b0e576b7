#!/usr/bin/env python3
"""Asks the built daemon for announcements, whose real processes must never overlap."""
import concurrent.futures
import os
import pathlib

from harness import ask, kill, start, stop, wait_for, write_files

heard = pathlib.Path("heard")
log = pathlib.Path("log")


def playing(script, timeout):
    """The sound comes from the command's own child, which ignores SIGTERM and holds a lock."""
    line = f"flock -n speaker sh -c 'trap \"\" TERM; {script}' || echo overlap >> heard"
    return {"command": ["sh", "-c", line], "when": {"before": 5}, "timeout_seconds": timeout}


def wait_to_hear(*expected):
    wait_for(lambda: heard.read_text().splitlines(), list(expected))


rules = {
    "time_zone": "UTC",
    "gatherings": {"isha": {"lasts": 10}, "funeral": {"lasts": 10}},
    "announcements": {
        "long": playing("echo long >> heard; sleep 60", 300),
        "stuck": playing("echo stuck >> heard; sleep 60", 2),
        "brief": playing('echo "for [${MIQAT_GATHERING-unset}]" >> heard', 300),
    },
}
write_files(rules, "date,isha\n")
heard.touch()

daemon = start(stderr=log.open("a"))
try:
    wait_for(lambda: ask("day").returncode, 0)
    with concurrent.futures.ThreadPoolExecutor(20) as staff:
        replies = list(staff.map(lambda _: ask("announce", "long"), range(20)))
    told = sorted((reply.returncode, reply.stdout + reply.stderr) for reply in replies)
    assert told == [(0, "playing long\n")] + 19 * [(1, "miqat: long is still playing\n")], told
    wait_to_hear("long")
    wait_for(lambda: f"user {os.getuid()}: playing long" in log.read_text())

    # A killed daemon leaves nothing playing, and the next doesn't play it again.
    kill(daemon)
    daemon = start(stderr=log.open("a"))
    wait_for(lambda: ask("announce", "stuck").returncode, 0)

    # One that's being stopped keeps the loudspeaker until all of it has gone.
    wait_for(lambda: ask("announce", "brief").returncode, 0)
    wait_to_hear("long", "stuck", "for []")
    wait_for(lambda: "the command to announce stuck took too long" in log.read_text())

    stop(daemon)
    wait_to_hear("long", "stuck", "for []")
finally:
    daemon.kill()
    print(log.read_text())
