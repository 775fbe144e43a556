#!/usr/bin/env python3
"""Who runs a command decides neither a logger's lifetime nor its environment."""
import glob
import os
import shlex
import signal
import time

from harness import PROGRAM, Ring, is_alive, kill, kill_together, logger, side_by_side, until


def outlives_the_logger_that_brought_it_back(command, end):
    a = logger("a", "test -e ok || exit 1; exec sleep 300", restarts=0)
    script = "until test -e ok; do sleep 0.1; done; "
    script += f"mkdir once && {shlex.quote(PROGRAM)} {command} . a && touch done; "
    script += "trap 'exit 0' USR1; sleep 300 & wait"
    with Ring(f"{command}-{end}", [a, logger("cal", script)]) as ring:
        ring.run("start")
        until("a is given up on", lambda: ring.state("a") == "given-up")
        until("its wrapper has left", lambda: not is_alive(int(ring.lines("locks/a.wrapper")[0])))
        os.mknod(f"{ring.folder}/ok")
        until("cal has brought it back", lambda: os.path.exists(f"{ring.folder}/done"))
        ring.until_running(3)
        pid, history = ring.pid("a"), ring.history_with(" a: ")

        if end in ("restart", "stop"):
            ring.run(end, "cal")
        else:
            kill(ring.pid("cal"), signal.Signals[end])
        time.sleep(5)
        assert ring.state("a") == "running" and ring.pid("a") == pid
        assert ring.history_with(" a: ") == history

        if end == "stop":
            ring.run("stop", "a")
            assert not is_alive(pid)
            until("nothing is left", lambda: not ring.processes(), 3)


def outlives_a_caller_in_another_ring():
    with Ring("called", [logger("a"), logger("b")]) as ring:
        ring.start(2)
        ring.run("stop", "a")

        script = f"{shlex.join([PROGRAM, 'resume', ring.folder, 'a'])} && touch done; exec sleep 300"
        with Ring("calling", [logger("cal", script)]) as other:
            other.run("start")
            until("cal has resumed a", lambda: os.path.exists(f"{other.folder}/done"))
            ring.until_running(3)
            pids = ring.pids()
            other.run("stop", "cal")
            time.sleep(2)
            assert ring.state("a") == ring.state("b") == "running" and ring.pids() == pids


def restarts_itself(selection, starts):
    script = "until test -e ok; do sleep 0.1; done; "
    script += f"mkdir once && {shlex.quote(PROGRAM)} restart . {selection}; exec sleep 300"
    with Ring(f"itself-{selection}", [logger("a"), logger("cal", script)]) as ring:
        ring.start(2)
        os.mknod(f"{ring.folder}/ok")
        ring.until_running(len(starts))
        time.sleep(2)
        assert sorted(ring.lines("starts")) == starts
        assert [(ring.state(name), ring.counts(name)) for name in ("a", "cal")] == [("running", "0 of 5 used 0")] * 2


def environment_of(pid):
    with open(f"/proc/{pid}/environ") as variables:
        return dict(each.split("=", 1) for each in variables.read().split("\0")[:-1])


def has_one_environment():
    os.mkdir("tools")
    with open(os.open("tools/probe", os.O_WRONLY | os.O_CREAT, 0o755), "w") as probe:
        probe.write("#!/bin/sh\necho a >>starts; exec sleep 300\n")
    path = os.environ["PATH"]
    north = {"PATH": f"{os.path.abspath('tools')}:{path}", "SITE": "north"}
    south = {"PATH": path, "SITE": "south", "EXTRA": "1"}

    a = {**logger("a"), "command": ["probe"]}
    with Ring("sites", [a, logger("e", 'echo "$SITE$EXTRA" >>sites; exec sleep 300'), logger("c")]) as ring:
        ring.run("start", env=north)
        ring.until_running(3)
        first = environment_of(ring.pid("e"))
        ring.run("stop", "c")
        ring.run("resume", "c", env=south)
        ring.until_running(4)

        kill_together([ring.pid(name, "wrapper") for name in "ae"])
        ring.until_running(6)
        assert (ring.counts("a"), ring.counts("e")) == ("1 of 5 used 1", "1 of 5 used 1")

        ring.run("stop", "a", "e")
        ring.run("resume", "a", "e", env=south)
        ring.until_running(8)
        assert ring.lines("sites") == ["north"] * 3 and environment_of(ring.pid("e")) == first

        ring.run("stop", "--all")
        ring.run("resume", "--all", env={**north, "SITE": "south"})
        ring.until_running(11)
        assert ring.lines("sites")[3:] == ["south"] and len(ring.history_with("crashed")) == 2

        said = ring.run("history") + ring.run("status")
        for name in glob.glob("l*/*", root_dir=ring.folder) + ["records.json"]:
            said += "".join(ring.lines(name))
        assert "north" not in said and "south" not in said


side_by_side(
    *[
        (outlives_the_logger_that_brought_it_back, command, end)
        for command in ("restart", "resume")
        for end in ("restart", "stop", "SIGUSR1", "SIGKILL")
    ],
    outlives_a_caller_in_another_ring,
    (restarts_itself, "cal", ["a", "cal", "cal"]),
    (restarts_itself, "--all", ["a", "a", "cal", "cal"]),
    has_one_environment,
)
