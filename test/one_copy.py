#!/usr/bin/env python3
"""A logger is never started twice at once, whatever it has started itself."""
import time

from harness import Ring, is_alive, kill, logger, side_by_side, stat_of, until


def ends_the_whole_tree_first():
    """A dead wrapper's logger gets time to flush, and is gone before its next start. So is one that
    ignores SIGTERM, closes the lock that it was given, and has a helper in another session.
    """
    flushes = "trap 'sleep 0.3; echo flushed; exit 0' TERM; sleep 300 & wait"
    stubborn = "exec 3>&-; trap '' TERM; setsid sleep 300 & exec sleep 300"
    loggers = [logger("tidy", flushes, stop_seconds=5), logger("stubborn", stubborn), logger("x")]
    with Ring("trees", loggers) as ring:
        ring.start(3)
        for name in ("tidy", "stubborn"):
            kill(ring.pid(name, "wrapper"))
        ring.until_running(5)
        assert ring.lines("logs/tidy.log") == ["flushed"]

        kill(ring.pid("stubborn"))
        ring.until_running(6)
        ring.run("stop", "--all")
        assert ring.lines("logs/tidy.log") == ["flushed"] * 2
        until("nothing is left", lambda: not ring.processes(), 3)


def waits_for_a_helper_that_lives_on():
    """If the process that tracks a logger's tree is killed, a helper may live on. It holds off a restart."""
    with Ring("stray", [logger("a", "sleep 300 & echo $! >helper; wait")]) as ring:
        ring.start(1)
        until("the helper has started", lambda: ring.lines("helper"))
        helper = int(ring.lines("helper")[0])
        kill(stat_of(ring.pid("a"))[1])
        until("it's held up", lambda: "an earlier copy" in ring.note("a"))
        time.sleep(0.5)
        assert ring.lines("starts") == ["a"] and is_alive(helper)
        kill(helper)
        ring.until_running(2)


side_by_side(ends_the_whole_tree_first, waits_for_a_helper_that_lives_on)
