#!/usr/bin/env python3
"""A log that can't be opened costs no allowance."""
import os
import time

from harness import Ring, kill, logger, side_by_side, until


def waits_for_its_log(victim):
    """A restart waits while logs/ leads out of the folder. The name is the longest that's allowed."""
    a = "a" * 243
    with Ring(f"moved-{victim}", [logger(a, "echo up; exec sleep 300", restarts=2), logger("b")]) as ring:
        ring.run("check")
        ring.start(2)
        logs, elsewhere = f"{ring.folder}/logs", f"{ring.folder}-logs"
        os.rename(logs, elsewhere)
        os.symlink(elsewhere, logs)
        kill(ring.pid(a, victim))
        until("status says why", lambda: "its log can't be opened" in ring.note(a))
        history = ring.run("history")
        time.sleep(1.5)
        assert "1 of 2 used" in ring.run("status", codes=(3,)) and ring.run("history") == history

        os.remove(logs)
        os.makedirs(logs, exist_ok=True)
        ring.until_running(3)
        assert ring.counts(a) == "1 of 2 used 1"
        assert ring.lines("starts").count("b") == 1 and ring.lines(f"logs/{a}.log") == ["up"]
        assert os.stat(f"{logs}/{a}.log").st_mode & 0o777 == 0o600


side_by_side((waits_for_its_log, "pid"), (waits_for_its_log, "wrapper"))
