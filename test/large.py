#!/usr/bin/env python3
"""One survivor brings back a ring that's much larger than a plant's."""
import os
import signal
import time

from harness import Ring, kill, kill_together, logger, side_by_side, until

SIZE = int(os.environ.get("RING_SIZE", 100))


def one_survivor_brings_back_all():
    loggers = [logger(f"n{at}", needs=["n0"] if at else []) for at in range(SIZE)]
    with Ring("large", loggers) as ring:
        began = time.monotonic()
        ring.run("start")
        ring.until_running(SIZE, seconds=120)
        print(f"started in {time.monotonic() - began:.1f} s")

        began = time.monotonic()
        ring.run("start")
        print(f"repeated the start in {time.monotonic() - began:.1f} s")

        *doomed, survivor = [int(row["wrapper"]) for row in ring.status().values()]
        kill(survivor, signal.SIGSTOP)  # Or it would begin repairs while others were still dying.
        kill_together(doomed)
        until("they're dead", lambda: sum(row["state"] == "down" for row in ring.status().values()) == SIZE - 1)

        began = time.monotonic()
        kill(survivor, signal.SIGCONT)
        ring.until_running(2 * SIZE - 1, seconds=120)
        print(f"repaired in {time.monotonic() - began:.1f} s")

        assert ring.lines("starts")[SIZE] == "n0"
        assert len(ring.history_with(f"restart 1 of 5 [n{SIZE - 1}]")) == SIZE - 1
        assert len(ring.lines("starts")) == 2 * SIZE - 1

        began = time.monotonic()
        assert ring.run("restart", "--all").splitlines() == [f"n{at} restarted" for at in range(SIZE)]
        print(f"restart returned in {time.monotonic() - began:.1f} s")
        ring.until_running(3 * SIZE - 1, seconds=120)
        assert ring.lines("starts")[2 * SIZE - 1] == "n0" and len(ring.history_with("crashed")) == SIZE - 1

        ring.run("stop", "--all")
        assert len(ring.lines("starts")) == 3 * SIZE - 1


side_by_side(one_survivor_brings_back_all)
