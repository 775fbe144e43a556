#!/usr/bin/env python3
"""What has fallen is noticed, and is brought back in prerequisite order."""
import signal
import time

from harness import Ring, all_pids, kill, kill_together, logger, side_by_side, stat_of, until


def brings_back_a_chain():
    """One survivor brings back a chain of prerequisites in order, and leaves no zombies."""
    chain = [logger("c", needs=["b"]), logger("b", needs=["a"]), logger("a"), logger("x")]
    with Ring("chain", [{**each, "ready_seconds": 0.5} for each in chain]) as ring:
        ring.start(4)
        survivor = ring.pid("x", "wrapper")
        for starts in (7, 10):
            kill_together([ring.pid(name, "wrapper") for name in "abc"])
            ring.until_running(starts)
            assert ring.lines("starts")[-3:] == ["a", "b", "c"]
        until("zombies are reaped", lambda: ("Z", survivor) not in map(stat_of, all_pids()))

        # Here the loggers crash, and their wrappers live.
        for pid in [ring.pid(name) for name in "abc"]:
            kill(pid)
        ring.until_running(13)
        assert ring.lines("starts")[-3:] == ["a", "b", "c"]
        assert ring.history_with("b: crashed")[-1] == "b: crashed (SIGKILL), restart 3 of 5 [b]"


def gets_past_a_frozen_wrapper():
    """A frozen wrapper doesn't hide its neighbor's crash."""
    with Ring("frozen", [logger(name) for name in "abc"]) as ring:
        ring.start(3)
        frozen = ring.pid("a", "wrapper")
        ring.freeze(frozen)
        kill(ring.pid("b", "wrapper"))
        ring.until_running(4)
        kill(frozen, signal.SIGCONT)
        assert ring.history_with("crashed") == ["b: crashed (its wrapper died), restart 1 of 5 [c]"]


def waits_for_a_crashed_need():
    """A prerequisite that has crashed holds up a restart, though its frozen wrapper hasn't recorded that.
    The simulated machine can't show this, as it lists an ended child until its wrapper waits for it.
    """
    with Ring("unnoticed", [logger("bus"), logger("dryer", needs=["bus"])]) as ring:
        ring.start(2)
        frozen, bus = ring.pid("bus", "wrapper"), ring.pid("bus")
        ring.freeze(frozen)
        kill(bus)
        until("bus is gone", lambda: stat_of(bus) is None)
        kill(ring.pid("dryer"))
        until("dryer is held up", lambda: ring.note("dryer").endswith("needs bus"))
        time.sleep(0.5)
        assert not ring.history_with("bus: crashed") and ring.lines("starts") == ["bus", "dryer"]
        assert ring.state("bus") == "down"
        kill(frozen, signal.SIGCONT)
        ring.until_running(4)
        assert ring.lines("starts")[2:] == ["bus", "dryer"]


side_by_side(brings_back_a_chain, gets_past_a_frozen_wrapper, waits_for_a_crashed_need)
