#!/usr/bin/env python3
"""Commands just after FOLDER is renamed. $FIRST_PROGRAM may name an earlier build to start the rings."""
import os
import subprocess
import time

from harness import PROGRAM, Ring, is_alive, logger, side_by_side, until

SLOW_TO_END = "trap 'sleep 5; exit 0' TERM; sleep 300 & wait"


def start_and_rename(ring):
    """Returns the processes of a and b."""
    subprocess.run([os.environ.get("FIRST_PROGRAM", PROGRAM), "start", ring.folder], check=True)
    ring.until_running(3)
    ring.run("stop", "c")
    earlier = [ring.pid(name) for name in "ab"]
    os.rename(ring.folder, f"{ring.folder}-new")
    ring.folder += "-new"
    return earlier


def loggers():
    return [logger(name, SLOW_TO_END, stop_seconds=10) for name in "ab"] + [logger("c")]


def comes_back(command, pause):
    with Ring(f"{command[0]}-{pause}", loggers()) as ring:
        earlier = start_and_rename(ring)
        time.sleep(pause)
        ring.run(*command)
        ring.until_running(5, seconds=15)
        time.sleep(2)
        assert [ring.state(name) for name in "abc"] == ["running", "running", "stopped"]
        assert ring.used("a") == ring.used("b") == "0 of 5" and len(ring.lines("starts")) == 5
        assert not any(map(is_alive, earlier))


def ends_if_nothing_follows():
    with Ring("alone", loggers()) as ring:
        start_and_rename(ring)
        until("nothing is left", lambda: not ring.processes())
        assert [ring.state(name) for name in "abc"] == ["down", "down", "stopped"]


side_by_side([
    (comes_back, command, pause)
    for command in (["start"], ["restart", "--all"], ["resume", "a", "b"])
    for pause in (0, 2)
] + [(ends_if_nothing_follows,)])
