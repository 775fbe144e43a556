#!/usr/bin/env python3
"""`restart` gives loggers new processes, at no cost to their allowances."""
import os
import signal
import subprocess
import time

from harness import PROGRAM, Ring, is_alive, kill, logger, side_by_side, until

STUBBORN = "trap '' TERM; exec sleep 300"


def any_end_is_free():
    """However the old process ends, it's gone when the command returns, and nothing is charged."""
    scripts = {
        "stubborn": STUBBORN,
        "with0": "trap 'exit 0' TERM; sleep 300 & wait",
        "with1": "trap 'exit 1' TERM; sleep 300 & wait",
    }
    loggers = [logger(name, script, restarts=0, stop_seconds=2) for name, script in scripts.items()]
    with Ring("ends", loggers + [logger("dependent", needs=list(scripts))]) as ring:
        ring.start(4)
        dependent = ring.pid("dependent")
        for starts, name in enumerate(scripts, 5):
            earlier, began = ring.pid(name), time.monotonic()
            assert ring.run("restart", name) == f"{name} restarted\n"
            assert not is_alive(earlier)
            assert name != "stubborn" or time.monotonic() - began >= 2
            ring.until_running(starts)
            assert ring.counts(name) == "0 of 0 used 0"
        assert ring.pid("dependent") == dependent
        assert not ring.history_with("crashed") and not ring.history_with("exited")

        # It goes through without the command.
        command = subprocess.Popen([PROGRAM, "restart", ring.folder, "stubborn"])
        until("it's on record", lambda: len(ring.history_with("stubborn: asked")) == 2)
        command.kill()
        command.wait()
        ring.until_running(8)
        assert ring.counts("stubborn") == "0 of 0 used 0"


def keeps_the_counts():
    """A crash just before the command is charged, and the restart adds nothing to it."""
    with Ring("counts", [logger("b", needs=["a"]), logger("a", restarts=1)]) as ring:
        ring.start(2)
        pid = ring.pid("a")
        kill(pid)
        until("it's gone", lambda: not os.path.exists(f"/proc/{pid}"))
        assert ring.run("restart", "--all") == "a restarted\nb restarted\n"
        ring.until_running(4)
        assert ring.lines("starts")[-2:] == ["a", "b"]
        assert (ring.counts("a"), ring.counts("b")) == ("1 of 1 used 1", "0 of 5 used 0")

        # With one given up on and the other exited, there's no wrapper left.
        kill(ring.pid("a"))
        kill(ring.pid("b", "wrapper"), signal.SIGTERM)
        until("nothing is left", lambda: not ring.processes())
        starts = len(ring.lines("starts"))
        assert ring.run("restart", "b", "a") == "a restarted\nb restarted\n"
        ring.until_running(starts + 2)
        assert ring.counts("a") == "1 of 1 used 1"
        kill(ring.pid("a"))
        until("it's given up on again", lambda: ring.state("a") == "given-up")


def outlasts_the_only_wrapper():
    """The only wrapper is killed while the command waits for the old process."""
    with Ring("alone", [logger("a", STUBBORN, stop_seconds=3)]) as ring:
        ring.start(1)
        earlier, wrapper = ring.pid("a"), ring.pid("a", "wrapper")
        command = subprocess.Popen([PROGRAM, "restart", ring.folder, "a"], stdout=subprocess.PIPE, text=True)
        until("it's on record", lambda: ring.history_with("a: asked"))
        time.sleep(1)
        kill(wrapper)
        assert command.communicate()[0] == "a restarted\n" and command.returncode == 0
        ring.until_running(2, seconds=5)
        assert not is_alive(earlier) and ring.counts("a") == "0 of 5 used 0"


side_by_side(any_end_is_free, keeps_the_counts, outlasts_the_only_wrapper)
