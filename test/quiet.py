#!/usr/bin/env python3
"""Loggers that go quiet, with real output and real signals."""
import os
import shutil
import time

from harness import Ring, is_alive, kill, logger, side_by_side, until

FILES = int(os.environ.get("FILES", 10_000))
HANG = "sleep 300 & wait"


def repeat(script, seconds):
    return f"for _ in $(seq {2 * seconds}); do {script}; sleep 0.5; done; "


def exits_with_0_when_ended():
    script = "trap 'exit 0' TERM; " + repeat("echo reading", 2) + HANG
    with Ring("hangs", [logger("a", script, quiet_seconds=2, restarts=1), logger("b")]) as ring:
        ring.run("start")
        until("a is given up on", lambda: ring.state("a") == "given-up", 15)
        until("it has ended", lambda: ring.note("a").endswith("it went quiet"), 5)
        assert ring.history_with("crashed") == [
            "a: crashed (it went quiet), restart 1 of 1 [a]",
            "a: crashed (it went quiet), given up [a]",
        ]
        assert ring.counts("a") == "1 of 1 used 1" and not ring.history_with("exited")
        assert sorted(ring.lines("starts")) == ["a", "a", "b"] and ring.state("b") == "running"
        ring.run("status", codes=(3,))


def ignores_sigterm(sequel):
    script = "if mkdir first; then trap '' TERM; echo $$ >pid; exec sleep 300; fi; " + repeat("echo reading", 300)
    with Ring(sequel, [logger("a", script, quiet_seconds=2, stop_seconds=4), logger("b")]) as ring:
        ring.run("start")
        until("a has crashed", lambda: ring.history_with("it went quiet"))
        time.sleep(1)
        first = int(ring.lines("pid")[0])
        assert is_alive(first)
        if sequel == "stop":
            ring.run("stop", "a")
            time.sleep(1)
            assert ring.state("a") == "stopped" and ring.lines("starts").count("a") == 1
        else:
            kill(ring.pid("a", "wrapper"))
            ring.until_running(3)  # The harness would notice an overlap.
        assert not is_alive(first)
        assert ring.counts("a") == "1 of 5 used 1"


def log_is_rotated_and_removed():
    script = "until test -e hang; do echo reading >&2; sleep 0.5; done; " + HANG
    with Ring("rotated", [logger("a", script, quiet_seconds=2)]) as ring:
        ring.start(1)
        pid, log = ring.pid("a"), f"{ring.folder}/logs/a.log"
        shutil.copy(log, log + ".1")
        os.truncate(log, 0)
        time.sleep(5)
        shutil.rmtree(f"{ring.folder}/logs")
        time.sleep(10)
        assert ring.pid("a") == pid and ring.counts("a") == "0 of 5 used 0"
        os.mkdir(f"{ring.folder}/hang")
        until("it's charged", lambda: ring.counts("a") == "1 of 5 used 1", 5)


def writes_to_a_folder(case, writes):
    script = "while echo reading; do sleep 0.5; done & "
    script += "".join(repeat(f"echo reading >>{writes}/{day}.csv", 4) for day in ("1", r"$(printf '\377')")) + HANG
    with Ring(case, [logger("a", script, quiet_seconds=2, writes=writes)]) as ring:
        for data in (f"{ring.folder}/data", f"{ring.folder}-data"):
            os.mkdir(data)
            os.mkfifo(f"{data}/pipe")
        os.symlink(f"{ring.folder}-data", f"{ring.folder}/link")
        ring.run("start")
        time.sleep(8)
        assert ring.state("a") == "running" and ring.counts("a") == "0 of 5 used 0"
        until("it's charged", lambda: ring.counts("a") == "1 of 5 used 1", 5)


def waits_for_a_first_reading():
    script = "sleep 3; " + repeat("echo reading >>a.csv", 300)
    loggers = [logger("a", script, quiet_seconds=6, writes="a.csv"), logger("b", needs=["a"])]
    with Ring("first", loggers) as ring:
        with open(f"{ring.folder}/a.csv", "w") as earlier:
            earlier.write("reading\n")
        ring.run("start")
        time.sleep(2)
        assert [row["state"] for row in ring.status().values()] == ["starting", "waiting"]
        ring.until_running(2, seconds=6)
        assert not ring.history_with("crashed")


def has_a_large_folder():
    with Ring("large", [logger("a", HANG, quiet_seconds=3, writes="data")]) as ring:
        os.mkdir(f"{ring.folder}/data")
        for number in range(FILES):
            os.mknod(f"{ring.folder}/data/{number}.csv")
        ring.run("start")
        until("a has started", lambda: ring.lines("starts"))
        for _ in range(8):
            time.sleep(0.5)
            signed = time.monotonic()
            os.utime(f"{ring.folder}/data/0.csv")
        until("it's charged", lambda: any("went quiet" in line for line in ring.lines("history.log")))
        late = time.monotonic() - signed - 3
        print(f"noticed {late:.1f} s late among {FILES} files")
        assert 0 < late < 2


side_by_side(
    exits_with_0_when_ended,
    (ignores_sigterm, "kill"),
    (ignores_sigterm, "stop"),
    log_is_rotated_and_removed,
    (writes_to_a_folder, os.fsdecode(b"relative-\xff"), "data"),
    (writes_to_a_folder, "absolute", os.path.abspath("absolute-data")),
    (writes_to_a_folder, "linked", "link"),
    waits_for_a_first_reading,
    has_a_large_folder,
)
