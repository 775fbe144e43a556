#!/usr/bin/env python3
"""A ring.json that's refused never keeps `start` from bringing back the saved ring."""
import os

from harness import Ring, kill, logger, side_by_side


def uses_the_saved_settings():
    """After a power cut, start uses the saved settings in place of a file that it can't."""
    with Ring("unfinished", [logger("a"), logger("b", needs=["a"]), logger("c")]) as ring:
        ring.start(3)
        kill(ring.pid("b"))
        ring.until_running(4)
        ring.run("stop", "c")
        plan = f"{ring.folder}/ring.json"
        unfinished = len('{"loggers": [')
        for spoil in (lambda: os.truncate(plan, unfinished), lambda: os.remove(plan), lambda: os.mkfifo(plan)):
            spoil()
            ring.cut_the_power()
            starts = len(ring.lines("starts"))
            assert ring.run("start", codes=(3,)) == "c stays stopped\n"
            ring.until_running(starts + 2)
            assert ring.lines("starts")[starts:] == ["a", "b"] and ring.counts("b") == "1 of 5 used 1"
            ring.run("resume", "c", codes=(1,))
            assert ring.state("c") == "stopped"


def refuses_a_link_that_leads_out():
    """The program may read anywhere, but ring.json is still refused if it's a link that leads out."""
    with Ring("linked", [logger("a")]) as ring:
        plan = f"{ring.folder}/ring.json"
        for target, code in (("plan.json", 0), ("../linked/other.json", 0), ("../outside.json", 1)):
            os.rename(os.path.realpath(plan), f"{ring.folder}/{target}")
            os.symlink(target, f"{plan}.new")
            os.rename(f"{plan}.new", plan)
            ring.run("check", codes=(code,))


side_by_side(uses_the_saved_settings, refuses_a_link_that_leads_out)
