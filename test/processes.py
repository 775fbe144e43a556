#!/usr/bin/env python3
"""Real signals, locks and process trees, which the simulated machine doesn't have."""
import os
import signal
import time

from harness import Ring, all_pids, is_alive, kill, kill_together, logger, stat_of, until

# One survivor brings back a chain of prerequisites in order, and leaves no zombies.
chain = [logger("c", needs=["b"]), logger("b", needs=["a"]), logger("a"), logger("x")]
with Ring("chain", [{**each, "ready_seconds": 0.5} for each in chain]) as ring:
    ring.start(4)
    survivor = ring.pid("x", "wrapper")
    for starts in (7, 10):
        kill_together([ring.pid(name, "wrapper") for name in "abc"])
        ring.until_running(starts)
        assert ring.lines("starts")[-3:] == ["a", "b", "c"]
    until("zombies are reaped", lambda: ("Z", survivor) not in map(stat_of, all_pids()))

    # Here the loggers crash, and their wrappers live.
    for pid in [ring.pid(name) for name in "abc"]:
        kill(pid)
    ring.until_running(13)
    assert ring.lines("starts")[-3:] == ["a", "b", "c"]
    assert ring.history_with("b: crashed")[-1] == "b: crashed (SIGKILL), restart 3 of 5 [b]"

# A dead wrapper's logger gets time to flush, and is gone before its next start. So is one that
# ignores SIGTERM, closes the lock that it was given, and has a helper in another session.
flushes = "trap 'sleep 0.3; echo flushed; exit 0' TERM; sleep 300 & wait"
stubborn = "exec 3>&-; trap '' TERM; setsid sleep 300 & exec sleep 300"
loggers = [logger("tidy", flushes, stop_seconds=5), logger("stubborn", stubborn), logger("x")]
with Ring("trees", loggers) as ring:
    ring.start(3)
    for name in ("tidy", "stubborn"):
        kill(ring.pid(name, "wrapper"))
    ring.until_running(5)
    assert ring.lines("logs/tidy.log") == ["flushed"]

    kill(ring.pid("stubborn"))
    ring.until_running(6)
    ring.run("stop", "--all")
    assert ring.lines("logs/tidy.log") == ["flushed"] * 2
    until("nothing is left", lambda: not ring.processes(), 3)

# If the process that tracks a logger's tree is killed, a helper may live on. It holds off a restart.
with Ring("stray", [logger("a", "sleep 300 & echo $! >helper; wait")]) as ring:
    ring.start(1)
    until("the helper has started", lambda: ring.lines("helper"))
    helper = int(ring.lines("helper")[0])
    kill(stat_of(ring.pid("a"))[1])
    until("it's held up", lambda: "an earlier copy" in ring.note("a"))
    time.sleep(0.5)
    assert ring.lines("starts") == ["a"] and is_alive(helper)
    kill(helper)
    ring.until_running(2)

# A logger that crashes at once is given up on, however long a helper that it leaves takes to end.
leaves_helper = "trap '' TERM; sleep 300 & exit 1"
timing = {"ready_seconds": 0.5, "steady_seconds": 0.7, "stop_seconds": 1.5, "restarts": 1}
with Ring("leftover", [logger("a", leaves_helper, **timing)]) as ring:
    ring.run("start")
    until("it has crashed twice", lambda: len(ring.history_with("crashed")) >= 2)
    assert ring.history_with("[a]") == [
        "a: starting [a]",
        "a: crashed (exit code 1), restart 1 of 1 [a]",
        "a: starting [a]",
        "a: crashed (exit code 1), given up [a]",
    ]

# A frozen wrapper doesn't hide its neighbor's crash.
with Ring("frozen", [logger(name) for name in "abc"]) as ring:
    ring.start(3)
    frozen = ring.pid("a", "wrapper")
    ring.freeze(frozen)
    kill(ring.pid("b", "wrapper"))
    ring.until_running(4)
    kill(frozen, signal.SIGCONT)
    assert ring.history_with("crashed") == ["b: crashed (its wrapper died), restart 1 of 5 [c]"]

# A prerequisite that has crashed holds up a restart, though its frozen wrapper hasn't recorded that.
# The simulated machine can't show this, as it lists an ended child until its wrapper waits for it.
with Ring("unnoticed", [logger("bus"), logger("dryer", needs=["bus"])]) as ring:
    ring.start(2)
    frozen, bus = ring.pid("bus", "wrapper"), ring.pid("bus")
    ring.freeze(frozen)
    kill(bus)
    until("bus is gone", lambda: stat_of(bus) is None)
    kill(ring.pid("dryer"))
    until("dryer is held up", lambda: ring.note("dryer").endswith("needs bus"))
    time.sleep(0.5)
    assert not ring.history_with("bus: crashed") and ring.lines("starts") == ["bus", "dryer"]
    assert ring.state("bus") == "down"
    kill(frozen, signal.SIGCONT)
    ring.until_running(4)
    assert ring.lines("starts")[2:] == ["bus", "dryer"]

# Planned ends, a missing program, and logs that were cleared out.
loggers = [logger("done", "exit 0"), logger("told"), logger("x")]
with Ring("ends", loggers + [{**logger("typo", restarts=2), "command": ["./missing"]}]) as ring:
    ring.start(3)
    kill(ring.pid("told", "wrapper"), signal.SIGTERM)
    until("it has exited", lambda: ring.state("told") == "exited")
    os.rename(f"{ring.folder}/logs", f"{ring.folder}/old-logs")
    kill(ring.pid("x"))
    ring.until_running(4)
    assert ring.states() == {"done": "exited", "told": "exited", "x": "running", "typo": "given-up"}
    assert ring.history_with("given up") == [
        "typo: crashed (can't start it: no such file or folder), given up [typo]"
    ]
    assert ring.counts("typo") == "2 of 2 used 2"
    ring.run("status", codes=(3,))
