#!/usr/bin/env python3
"""A bad ring.json, ends that race with commands, and logs that can't be opened, with real processes."""
import os
import signal
import time

from harness import Ring, is_alive, kill, logger, until

# After a power cut, start uses the saved settings in place of a file that it can't.
with Ring("unfinished", [logger("a"), logger("b", needs=["a"]), logger("c")]) as ring:
    ring.start(3)
    kill(ring.pid("b"))
    ring.until_running(4)
    ring.run("stop", "c")
    plan = f"{ring.folder}/ring.json"
    for spoil in (lambda: os.truncate(plan, len('{"loggers": [')), lambda: os.remove(plan), lambda: os.mkfifo(plan)):
        spoil()
        ring.cut_the_power()
        starts = len(ring.lines("starts"))
        assert ring.run("start", codes=(3,)) == "c stays stopped\n"
        ring.until_running(starts + 2)
        assert ring.lines("starts")[starts:] == ["a", "b"] and ring.counts("b") == "1 of 5 used 1"
        ring.run("resume", "c", codes=(1,))
        assert ring.state("c") == "stopped"

# The program may read anywhere, but ring.json is still refused if it's a link that leads out.
with Ring("linked", [logger("a")]) as ring:
    plan = f"{ring.folder}/ring.json"
    for target, code in (("plan.json", 0), ("../linked/other.json", 0), ("../outside.json", 1)):
        os.rename(os.path.realpath(plan), f"{ring.folder}/{target}")
        os.symlink(target, f"{plan}.new")
        os.rename(f"{plan}.new", plan)
        ring.run("check", codes=(code,))

# Whichever of SIGTERM and start comes second stands.
names = [f"n{at}" for at in range(10)]
with Ring("signals", [logger(name) for name in names]) as ring:
    ring.start(10)
    wrappers = [ring.pid(name, "wrapper") for name in names]
    ring.run("start")
    for pid in wrappers:
        kill(pid, signal.SIGTERM)
    until("nothing is left", lambda: not ring.processes(), 10)
    assert set(ring.states().values()) == {"exited"} and sorted(ring.lines("starts")) == names

    ring.run("start")
    ring.until_running(20)
    for pid in [ring.pid(name, "wrapper") for name in names]:
        kill(pid, signal.SIGTERM)
    ring.run("start")
    ring.until_running(30)
    assert all((row["state"], row["counts"]) == ("running", "0 of 5 used 0") for row in ring.status().values())

# So does whichever of an exit with 0 and resume comes second.
with Ring("exits", [logger("a", "trap 'exit 0' USR1; sleep 300 & wait"), logger("b")]) as ring:
    ring.start(2)
    pid = ring.pid("a")
    kill(pid, signal.SIGUSR1)
    while is_alive(pid):
        pass
    ring.run("resume", "--all")
    ring.until_running(3)

    pid, wrapper = ring.pid("a"), ring.pid("a", "wrapper")
    ring.run("resume", "--all")
    kill(pid, signal.SIGUSR1)
    until("its wrapper has left", lambda: not is_alive(wrapper), 10)
    assert ring.state("a") == "exited" and ring.lines("starts").count("a") == 2

# A restart waits while logs/ leads out of the folder. The name is the longest that's allowed.
a = "a" * 243
for victim in ("pid", "wrapper"):
    with Ring(f"moved-{victim}", [logger(a, "echo up; exec sleep 300", restarts=2), logger("b")]) as ring:
        ring.run("check")
        ring.start(2)
        logs, elsewhere = f"{ring.folder}/logs", f"{ring.folder}-logs"
        os.rename(logs, elsewhere)
        os.symlink(elsewhere, logs)
        kill(ring.pid(a, victim))
        until("status says why", lambda: "its log can't be opened" in ring.note(a))
        history = ring.run("history")
        time.sleep(1.5)
        assert "1 of 2 used" in ring.run("status", codes=(3,)) and ring.run("history") == history

        os.remove(logs)
        os.makedirs(logs, exist_ok=True)
        ring.until_running(3)
        assert ring.counts(a) == "1 of 2 used 1"
        assert ring.lines("starts").count("b") == 1 and ring.lines(f"logs/{a}.log") == ["up"]
        assert os.stat(f"{logs}/{a}.log").st_mode & 0o777 == 0o600
