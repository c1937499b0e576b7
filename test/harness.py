"""What the scripts share: starting the built daemon, asking it things, and waiting for it."""
import json
import os
import pathlib
import subprocess
import time

PROGRAM = os.environ["PROGRAM"]
SERVE = ["serve", "rules.json", "times.csv", "--state", "state"]
os.environ["MIQAT_SOCKET"] = "socket"


def write_files(rules, timetable, folder="."):
    pathlib.Path(folder, "rules.json").write_text(json.dumps(rules))
    pathlib.Path(folder, "times.csv").write_text(timetable)


def start(stdout=subprocess.DEVNULL, stderr=None, folder="."):
    return subprocess.Popen([PROGRAM, *SERVE], cwd=folder, stdout=stdout, stderr=stderr, text=True)


def stop(daemon):
    daemon.terminate()
    code = daemon.wait(20)
    assert code == 0, f"the daemon exited with {code}"


def kill(daemon):
    daemon.kill()
    daemon.wait()


def ask(*words, folder="."):
    return subprocess.run([PROGRAM, *words], cwd=folder, capture_output=True, text=True, timeout=40)


def accept(*words, folder="."):
    """Makes a request that has to be accepted, and returns the reply."""
    reply = ask(*words, folder=folder)
    assert reply.returncode == 0, reply
    return reply.stdout


def wait_for(look, expected=True, seconds=20):
    """Calls `look` until it returns what's expected."""
    deadline = time.monotonic() + seconds
    while (seen := look()) != expected:
        assert time.monotonic() < deadline, f"expected {expected!r}, but saw {seen!r}"
        time.sleep(0.02)
