#!/usr/bin/env python3
"""A logger whose `writes` folder has 3,000,000 files. Run it in an empty folder, with $PROGRAM set."""
import os
import shutil
import sys
import time

sys.path.insert(0, os.path.join(os.path.dirname(os.path.abspath(__file__)), "..", "test"))
from harness import WRITER, Ring, logger, side_by_side, until

FILES = int(os.environ.get("FILES", 3_000_000))


def is_charged_only_for_a_hang():
    loggers = [logger("a", WRITER, quiet_seconds=10, restarts=1, writes="out"), logger("b", needs=["a"])]
    with Ring("huge", loggers) as ring:
        os.mkdir(f"{ring.folder}/out")
        for number in range(FILES):
            os.mknod(f"{ring.folder}/out/dryer-2027-{number:09}.csv")
        ring.run("start")
        time.sleep(120)
        assert [(ring.state(name), ring.counts(name)[0]) for name in "ab"] == [("running", "0")] * 2

        os.mknod(f"{ring.folder}/hang")
        hung = time.monotonic()
        until("it's charged", lambda: ring.history_with("it went quiet"), 120)
        print(f"noticed {time.monotonic() - hung - 10:.0f} s late among {FILES} files")

    shutil.rmtree("huge")


side_by_side(is_charged_only_for_a_hang)
