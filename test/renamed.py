#!/usr/bin/env python3
"""Commands just after FOLDER is renamed."""
import os
import subprocess
import time

from harness import PROGRAM, Ring, is_alive, logger, side_by_side, until

SLOW_TO_END = "trap 'sleep 5; exit 0' TERM; sleep 300 & wait"


def rename(ring):
    os.rename(ring.folder, f"{ring.folder}-new")
    ring.folder += "-new"


def start_and_rename(ring):
    """Returns the processes of a and b."""
    ring.start(3)
    ring.run("stop", "c")
    earlier = [ring.pid(name) for name in "ab"]
    rename(ring)
    return earlier


def loggers():
    return [logger(name, SLOW_TO_END, stop_seconds=10) for name in "ab"] + [logger("c")]


def comes_back(command, pause):
    with Ring(f"{command[0]}-{pause}", loggers()) as ring:
        earlier = start_and_rename(ring)
        time.sleep(pause)
        ring.run(*command)
        ring.until_running(5, seconds=15)
        time.sleep(2)
        assert [ring.state(name) for name in "abc"] == ["running", "running", "stopped"]
        assert ring.counts("a") == ring.counts("b") == "0 of 5 used 0" and len(ring.lines("starts")) == 5
        assert not any(map(is_alive, earlier))


def ends_if_nothing_follows():
    with Ring("alone", loggers()) as ring:
        start_and_rename(ring)
        until("nothing is left", lambda: not ring.processes())
        assert [ring.state(name) for name in "abc"] == ["down", "down", "stopped"]


def stop_waits_for_the_old_process():
    a = logger("a", "trap 'sleep 2; exit 0' TERM; sleep 300 & wait", stop_seconds=10)
    with Ring("stopped", [a, logger("b")]) as ring:
        ring.start(2)
        earlier = ring.pid("a")
        rename(ring)
        ring.run("stop", "a")
        assert not is_alive(earlier)

        assert ring.run("start") == "a stays stopped\n"
        ring.until_running(3)
        assert (ring.state("a"), ring.state("b"), ring.counts("b")) == ("stopped", "running", "0 of 5 used 0")


def a_link_or_a_copy_is_no_rename():
    with Ring("original", [logger("a"), logger("b")]) as ring:
        ring.start(2)
        pids = ring.pids()
        os.symlink(ring.folder, "link")
        subprocess.run([PROGRAM, "start", "link"], check=True, timeout=2)
        assert ring.pids() == pids

        subprocess.run(["cp", "-a", ring.folder, "copy"], check=True)
        with Ring("copy") as copy:
            subprocess.run([PROGRAM, "start", "copy"], check=True, timeout=2)
            copy.until_running(4)  # It has the original's two starts as well.
            assert [(copy.state(name), copy.counts(name)) for name in "ab"] == [("running", "0 of 5 used 0")] * 2
            assert ring.pids() == pids


side_by_side(
    *[
        (comes_back, command, pause)
        for command in (["start"], ["restart", "--all"], ["resume", "a", "b"])
        for pause in (0, 2)
    ],
    ends_if_nothing_follows,
    stop_waits_for_the_old_process,
    a_link_or_a_copy_is_no_rename,
)
