#!/usr/bin/env python3
"""A command undoes a planned end that came before it, and not one that comes after."""
import os
import signal

from harness import Ring, is_alive, kill, logger, side_by_side, until


def sigterm_races_with_start():
    """Whichever of SIGTERM and start comes second stands."""
    names = [f"n{at}" for at in range(10)]
    with Ring("signals", [logger(name) for name in names]) as ring:
        ring.start(10)
        wrappers = [ring.pid(name, "wrapper") for name in names]
        ring.run("start")
        for pid in wrappers:
            kill(pid, signal.SIGTERM)
        until("nothing is left", lambda: not ring.processes(), 10)
        assert set(ring.states().values()) == {"exited"} and sorted(ring.lines("starts")) == names

        ring.run("start")
        ring.until_running(20)
        for pid in [ring.pid(name, "wrapper") for name in names]:
            kill(pid, signal.SIGTERM)
        ring.run("start")
        ring.until_running(30)
        assert all((row["state"], row["counts"]) == ("running", "0 of 5 used 0") for row in ring.status().values())


def exit_races_with_resume():
    """Whichever of an exit with 0 and resume comes second stands."""
    with Ring("exits", [logger("a", "trap 'exit 0' USR1; sleep 300 & wait"), logger("b")]) as ring:
        ring.start(2)
        pid = ring.pid("a")
        kill(pid, signal.SIGUSR1)
        while is_alive(pid):
            pass
        ring.run("resume", "--all")
        ring.until_running(3)

        pid, wrapper = ring.pid("a"), ring.pid("a", "wrapper")
        ring.run("resume", "--all")
        kill(pid, signal.SIGUSR1)
        until("its wrapper has left", lambda: not is_alive(wrapper), 10)
        assert ring.state("a") == "exited" and ring.lines("starts").count("a") == 2


def only_crashes_are_restarted():
    """Planned ends, a missing program, and logs that were cleared out."""
    loggers = [logger("done", "exit 0"), logger("told"), logger("x")]
    with Ring("ends", loggers + [{**logger("typo", restarts=2), "command": ["./missing"]}]) as ring:
        ring.start(3)
        kill(ring.pid("told", "wrapper"), signal.SIGTERM)
        until("it has exited", lambda: ring.state("told") == "exited")
        os.rename(f"{ring.folder}/logs", f"{ring.folder}/old-logs")
        kill(ring.pid("x"))
        ring.until_running(4)
        assert ring.states() == {"done": "exited", "told": "exited", "x": "running", "typo": "given-up"}
        assert ring.history_with("given up") == [
            "typo: crashed (can't start it: no such file or folder), given up [typo]"
        ]
        assert ring.counts("typo") == "2 of 2 used 2"
        ring.run("status", codes=(3,))


side_by_side(sigterm_races_with_start, exit_races_with_resume, only_crashes_are_restarted)
