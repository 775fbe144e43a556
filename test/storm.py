#!/usr/bin/env python3
"""Kills wrappers and loggers at random, while operators start, stop, resume and restart at the same time."""
import json
import random
import time

from harness import Ring, kill, logger, side_by_side, until

STORM_SECONDS = 12
seed = random.randrange(1 << 32)
print("seed", seed)
rng = random.Random(seed)

quick = {"ready_seconds": 0.05, "restarts": 100_000}
names = [f"n{at}" for at in range(6)]
loggers = [logger(name, needs=names[:at][-2:], **quick) for at, name in enumerate(names)]
loggers += [logger(name, **quick) for name in ("survivor", "parked", "toggled")]
loggers.append(logger("doomed", "exit 1", restarts=7))


def words_of(pid):
    try:
        with open(f"/proc/{pid}/cmdline") as command:
            return command.read().split("\0")[:-1]
    except OSError:
        return []


def is_target(words):
    return words[:1] == ["sleep"] or (words[:2] == ["logring", "wrap"] and words[-1] != "survivor")


def kill_at_random(ring, end):
    while time.monotonic() < end:
        targets = [pid for pid in ring.processes() if is_target(words_of(pid))]
        for pid in rng.sample(targets, min(len(targets), rng.choice([1, 1, 2, 5, 99]))):
            kill(pid)
        time.sleep(rng.random() * 0.3)


def toggle(ring, end):
    while time.monotonic() < end:
        ring.run("stop", "toggled")
        starts = ring.lines("starts").count("toggled")
        time.sleep(0.4)
        assert ring.lines("starts").count("toggled") == starts, "it was started while stopped"
        ring.run("resume", "toggled", codes=(0, 1))  # It fails if a new wrapper is killed at once.
        time.sleep(0.3)


def start_again(ring, end):
    while time.monotonic() < end - 3:  # The wrappers have to manage the last of it by themselves.
        ring.run("start", codes=(0, 1))
        time.sleep(0.5)


def restart_some(ring, end):
    while time.monotonic() < end - 3:
        ring.run("restart", "parked", "toggled", rng.choice(names), codes=(0, 1))  # As for `resume`.
        time.sleep(0.5)


def is_whole(ring):
    expected = {each["name"]: "running" for each in loggers} | {"parked": "stopped", "doomed": "given-up"}
    copies = sum(words_of(pid)[:1] == ["sleep"] for pid in ring.processes())
    return ring.states() == expected and copies == len(loggers) - 2


def comes_through_whole():
    with Ring("storm", loggers) as ring:
        ring.start(len(loggers))
        ring.run("stop", "parked")

        # doomed gets a new allowance to spend during the storm.
        until("doomed is given up on", lambda: ring.state("doomed") == "given-up")
        assert ring.lines("starts").count("doomed") == 8
        ring.run("resume", "doomed")

        end = time.monotonic() + STORM_SECONDS
        side_by_side(*[(work, ring, end) for work in (kill_at_random, toggle, start_again, restart_some)])

        until("the ring is whole", lambda: is_whole(ring))

        starts = ring.lines("starts")
        assert starts.count("parked") == 1
        assert len(ring.history_with("doomed: starting")) == 16
        for member in json.loads("".join(ring.lines("records.json")))["members"]:
            name = member["logger"]["name"]
            crashes = ring.history_with(f"{name}: crashed")
            assert member["restarts_ever"] == sum("), restart " in line for line in crashes)
            assert starts.count(name) <= len(ring.history_with(f"{name}: starting"))
        print(len(starts), "starts")


side_by_side(comes_through_whole)
