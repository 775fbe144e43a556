#!/usr/bin/env python3
"""A `writes` that's slow to answer, which strace imitates. $SECONDS_SLOW is how long the first case runs."""
import contextlib
import os
import shutil
import subprocess
import sys
import time

from harness import WRITER, Ring, kill, logger, side_by_side, until

if not shutil.which("strace") or subprocess.run(["strace", "-qo", "/dev/null", "true"]).returncode:
    with open(os.environ["SKIP_FILE"], "w") as reason:
        reason.write("strace can't be run")
    sys.exit()


@contextlib.contextmanager
def delayed(ring, calls, paths, seconds):
    """Delays each of those calls that a's wrapper makes on those paths."""
    wrapper = ring.lines("locks/a.wrapper")[0]
    inject = f"inject={calls}:delay_enter={int(seconds * 1000)}ms"
    words = ["strace", "-fo", "/dev/null", "-e", f"trace={calls}", "-e", inject, "-p", wrapper]
    words += [f"--trace-path={ring.folder}/{path}" for path in paths]
    with subprocess.Popen(words, stderr=subprocess.PIPE, text=True) as tracer:
        try:
            said = tracer.stderr.readline()
            assert "attached" in said, said
            yield
        finally:
            tracer.kill()  # It can hang on SIGTERM while a call is being delayed.


def is_slow_to_list():
    loggers = [logger("a", WRITER, quiet_seconds=2, restarts=1, writes="out"), logger("b", needs=["a"])]
    with Ring("listing", loggers) as ring:
        os.mkdir(f"{ring.folder}/out")
        ring.run("start")
        with delayed(ring, "getdents64", ["out"], 1.5):  # A listing takes two calls.
            time.sleep(int(os.environ.get("SECONDS_SLOW", 20)))
            assert [(ring.state(name), ring.counts(name)[0]) for name in "ab"] == [("running", "0")] * 2
            os.mknod(f"{ring.folder}/hang")
            until("it's charged", lambda: ring.history_with("crashed"), 20)
        assert ring.history_with("crashed") == ["a: crashed (it went quiet), restart 1 of 1 [a]"]


def a_look_takes_40_s(seconds):
    """Each file answers in 5 s, so the look is never silent for 30 s."""
    a = logger("a", "while echo 1 >>out/new; do sleep 0.5; done", quiet_seconds=2, restarts=0, writes="out")
    with Ring("long", [a]) as ring:
        others = [f"out/old-{number}" for number in range(8)]
        os.mkdir(f"{ring.folder}/out")
        for path in others:
            os.mknod(f"{ring.folder}/{path}")
        ring.start(1)
        with delayed(ring, "%file", others, 5):
            time.sleep(seconds)
            assert (ring.state("a"), ring.counts("a")) == ("running", "0 of 0 used 0")
            assert ring.lines("logs/a.wrapper.log") == []


def never_catches_a_file():
    """Each file replaces the last, and has gone by the time that it answers. The listing is the sign."""
    script = "for n in $(seq 600); do touch out/$n; rm -f out/$((n - 1)); sleep 0.5; done"
    with Ring("fleeting", [logger("a", script, quiet_seconds=2, writes="out")]) as ring:
        os.mkdir(f"{ring.folder}/out")
        ring.start(1)
        with delayed(ring, "%file", [f"out/{number}" for number in range(100)], 1.5):
            time.sleep(10)
            assert (ring.state("a"), ring.counts("a")) == ("running", "0 of 5 used 0")


def holds_up_nobody_else():
    a = logger("a", WRITER, quiet_seconds=5, writes="out", pause_seconds=2)
    with Ring("others", [a, logger("b"), logger("c")]) as ring:
        os.mkdir(f"{ring.folder}/out")
        os.mknod(f"{ring.folder}/out/old")
        ring.start(3)
        kill(ring.pid("a"))
        until("it has crashed", lambda: ring.history_with("crashed"))
        with delayed(ring, "%file", ["out/old"], 20):
            answered = time.monotonic() + 20
            time.sleep(3)
            for victim in ("pid", "wrapper"):  # a's wrapper is the one that watches b's.
                starts = ring.lines("starts").count("b")
                kill(ring.pid("b", victim))
                until("b is back", lambda: ring.lines("starts").count("b") > starts and ring.state("b") == "running", 5)
            for command in ("restart", "stop"):
                began = time.monotonic()
                ring.run(command, "c")
                assert time.monotonic() - began < 5
            time.sleep(max(answered - time.monotonic(), 0))
        until("a is running", lambda: ring.state("a") == "running")
        assert ring.counts("a") == "1 of 5 used 1"


if __name__ == "__main__":
    side_by_side(is_slow_to_list, (a_look_takes_40_s, 45), never_catches_a_file, holds_up_nobody_else)
