#!/usr/bin/env python3
"""Runs the built daemon on fifty years of timetable, of funerals and of past announcements."""
import datetime
import json
import os
import pathlib
import subprocess
import time

from harness import accept, ask, kill, start, stop, wait_for, write_files

today = datetime.datetime.now(datetime.timezone.utc).date()
dates = [str(today + datetime.timedelta(days=n)) for n in range(-50 * 365, 5)]
prayers = ["fajr", "dhuhr", "asr", "maghrib", "isha"]

# This isn't under way during the run, which would be another reason to refuse a reload.
funeral_time = "14:00" if time.gmtime().tm_hour < 12 else "10:00"

# Whatever the time is, this is due for some prayer.
call = {"command": ["touch", "heard"], "when": {"before": 1440}, "max_wait": 1440, "routine": False}
kinds = {name: {"lasts": 10} for name in prayers + ["funeral"]}
kinds["taraweeh"] = {"lasts": 60, "follows": "isha"}
rules = {"time_zone": "UTC", "gatherings": kinds, "announcements": {"call": call}}

header = f"date,{','.join(prayers)},taraweeh"
rows = "".join(f"{date},05:00,13:00,16:00,18:00,20:00,20:30\n" for date in dates)
write_files(rules, f"{header}\n{rows}")

made = [
    {"gathering": {"date": date, "name": name}, "announcement": "call"}
    for date in dates[:-6]
    for name in prayers
]
record = pathlib.Path("state/announced.json")
record.parent.mkdir()
record.write_text(json.dumps({"made": made}))

after_isha = {
    date: [{"name": "funeral-1", "start": f"{date}T20:15:00Z", "is_canceled": False, "after": "isha"}]
    for date in dates[:-1]
}
entries = {"moves": [], "funerals": after_isha, "ramadans": [], "kept_seasons": []}
pathlib.Path("state/entries.json").write_text(json.dumps(entries))

began = time.monotonic()
daemon = start()
try:
    wait_for(lambda: (os.path.exists("heard"), daemon.poll()), (True, None), seconds=40)
    assert "FAJR" in accept("day")
    print(f"announced and answered after {time.monotonic() - began:.1f} s")
    now_made = json.loads(record.read_text())["made"]
    assert len(now_made) > len(made) and now_made[: len(made)] == made

    # A new funeral on every date is the most that a reload can have to check.
    began = time.monotonic()
    rows = rows.replace("\n", f",{funeral_time}\n")
    pathlib.Path("times.csv").write_text(f"{header},funeral\n{rows}")
    assert "FUNERAL" in accept("reload")
    print(f"reloaded after {time.monotonic() - began:.1f} s")

    # A later isha moves every funeral after it, apart from those that could be under way.
    began = time.monotonic()
    lines = rows.splitlines(keepends=True)
    rows = "".join(lines[:-7]).replace(",20:00,", ",20:05,") + "".join(lines[-7:])
    pathlib.Path("times.csv").write_text(f"{header},funeral\n{rows}")
    accept("reload")
    first = accept("day", "--date", dates[0])
    assert "20:20  FUNERAL-1, after isha" in first and "20:35  TARAWEEH, after isha" in first
    print(f"moved the funerals after {time.monotonic() - began:.1f} s")

    began = time.monotonic()
    for request, moved_to in [
        (["delay", "isha", "21:00"], "21:15"),
        (["funeral", "--after", "isha"], "21:30"),
        (["cancel", "funeral-1"], "21:15"),
    ]:
        reply = accept(*request, "--date", dates[-1])
        assert f"taraweeh on {dates[-1]} is now at {moved_to}" in reply, reply
    print(f"made three changes after {time.monotonic() - began:.1f} s")

    # The planned ones that are due go first.
    began = time.monotonic()
    while (reply := ask("announce", "call")).returncode != 0:
        assert "is still playing" in reply.stderr and time.monotonic() < began + 40, reply
    assert reply.stdout == "playing call\n"
    print(f"announced by hand after {time.monotonic() - began:.2f} s")

    kill(daemon)
    os.remove("times.csv")
    began = time.monotonic()
    daemon = start(stdout=subprocess.PIPE)
    assert daemon.stdout.readline().startswith("Warning: running on the previous timetable")
    assert "FUNERAL" in accept("day")
    print(f"started on the previous timetable after {time.monotonic() - began:.1f} s")

    # Every past date has to be looked at, before one is found that still needs the column.
    began = time.monotonic()
    pathlib.Path("times.csv").write_text(f"{header}\n{rows}".replace(f",{funeral_time}\n", "\n"))
    reply = ask("reload")
    assert reply.returncode == 1 and "no column for funeral" in reply.stderr, reply
    print(f"refused a lost column after {time.monotonic() - began:.1f} s")

    stop(daemon)
    pathlib.Path("rules.json").write_text(json.dumps({**rules, "time_zone": "Asia/Kathmandu"}))
    began = time.monotonic()
    daemon = start(stdout=subprocess.PIPE)
    daemon.stdout.readline()
    last = accept("day", "--date", dates[-1])
    assert "21:00  ISHA, moved from 20:00" in last, last
    print(f"started in another time zone after {time.monotonic() - began:.1f} s")
finally:
    daemon.kill()
