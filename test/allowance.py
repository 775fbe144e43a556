#!/usr/bin/env python3
"""Only a steady run refills an allowance."""
from harness import Ring, logger, side_by_side, until


def a_helper_earns_no_refill():
    """A logger that crashes at once is given up on, however long a helper that it leaves takes to end."""
    leaves_helper = "trap '' TERM; sleep 300 & exit 1"
    timing = {"ready_seconds": 0.5, "steady_seconds": 0.7, "stop_seconds": 1.5, "restarts": 1}
    with Ring("leftover", [logger("a", leaves_helper, **timing)]) as ring:
        ring.run("start")
        until("it has crashed twice", lambda: len(ring.history_with("crashed")) >= 2)
        assert ring.history_with("[a]") == [
            "a: starting [a]",
            "a: crashed (exit code 1), restart 1 of 1 [a]",
            "a: starting [a]",
            "a: crashed (exit code 1), given up [a]",
        ]


side_by_side(a_helper_earns_no_refill)
