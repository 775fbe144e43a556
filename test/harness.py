"""What the scripts share: a ring of real processes, run by the built program, $PROGRAM.

Each script is named for what it tries, and is a list of named cases that run side by side. To try an
upgrade, have $FIRST_PROGRAM name an earlier build, which then starts the rings.
"""
import contextlib
import fcntl
import glob
import json
import os
import signal
import subprocess
import time
from concurrent.futures import ThreadPoolExecutor

PROGRAM = os.path.abspath(os.environ["PROGRAM"])
FIRST_PROGRAM = os.path.abspath(os.environ.get("FIRST_PROGRAM", PROGRAM))

# A logger that adds a file to out/ every 0.5 s, until there's one named hang.
WRITER = "until test -e hang; do echo 1 >out/$(date +%s%N); sleep 0.5; done; exec sleep 300"


def until(what, condition, seconds=30):
    deadline = time.monotonic() + seconds
    while not condition():
        assert time.monotonic() < deadline, f"gave up waiting until {what}"
        time.sleep(0.05)


def side_by_side(*cases):
    """Runs the cases at once. Each is a function, or a tuple of one and its arguments."""
    with ThreadPoolExecutor(len(cases)) as pool:
        for job in [pool.submit(case) if callable(case) else pool.submit(*case) for case in cases]:
            job.result()


def kill(pid, kind=signal.SIGKILL):
    with contextlib.suppress(ProcessLookupError):
        os.kill(pid, kind)


def kill_together(pids):
    """All are frozen first, so that none sees another die, or begins a repair."""
    for kind in (signal.SIGSTOP, signal.SIGKILL):
        for pid in pids:
            kill(pid, kind)


def stat_of(pid):
    """Returns a process's state letter and its parent, or None if it's gone."""
    try:
        with open(f"/proc/{pid}/stat") as stat:
            state, parent = stat.read().rsplit(")", 1)[1].split()[:2]
        return state, int(parent)
    except OSError:
        return None


def is_alive(pid):
    stat = stat_of(pid)
    return stat is not None and stat[0] != "Z"


def all_pids():
    return [int(name) for name in os.listdir("/proc") if name.isdigit()]


def logger(name, script="exec sleep 300", **settings):
    """A logger that notes its start, and notes an overlap if an earlier copy has its own lock."""
    prelude = f"exec 9>{name}.own; flock -n 9 || echo {name} >>overlaps; echo {name} >>starts; "
    quick = {"ready_seconds": 0.2, "pause_seconds": 0, "stop_seconds": 1}
    return {"name": name, "command": ["sh", "-c", prelude + script], **quick, **settings}


def parse_row(row):
    """Takes a row of the status table apart. `counts` is ALLOWANCE and RESTARTS, as in "1 of 5 used 1"."""
    words = row.split()
    name, state, pid, wrapper = words[:4]
    return name, dict(state=state, pid=pid, wrapper=wrapper, counts=" ".join(words[5:10]), note=" ".join(words[10:]))


class Ring:
    """Starts a ring in a new folder, and leaves none of its processes behind."""

    def __init__(self, folder, loggers=None):
        """Without `loggers`, the folder has to have a ring already."""
        self.folder = os.path.realpath(folder)
        if loggers is None:
            return
        os.mkdir(self.folder)
        with open(f"{self.folder}/ring.json", "w") as plan:
            json.dump({"loggers": loggers}, plan)

    def __enter__(self):
        return self

    def __exit__(self, failure, *_):
        if failure:
            print("\n".join(self.lines("history.log")[-40:]))
        overlaps = self.lines("overlaps")
        with self.turn(), contextlib.suppress(FileNotFoundError):
            os.remove(f"{self.folder}/records.json")
        try:
            until("removing the records has ended the ring", lambda: not self.processes(), 15)
        finally:
            for pid in self.processes():
                kill(pid)
        assert not overlaps, f"started twice at once: {overlaps}"

    def start(self, starts):
        """Brings the ring up for the first time, and waits for that many starts."""
        subprocess.run([FIRST_PROGRAM, "start", self.folder], check=True)
        self.until_running(starts)

    def run(self, command, *words, codes=(0,), env=None):
        done = subprocess.run(
            [PROGRAM, command, ".", *words], cwd=self.folder, env=env, capture_output=True, text=True
        )
        assert done.returncode in codes, (command, words, done)
        return done.stdout

    def processes(self):
        """The wrappers, the loggers and all that they started, which work in the ring's folder."""
        found = []
        for pid in all_pids():
            with contextlib.suppress(OSError):
                if os.readlink(f"/proc/{pid}/cwd") == self.folder:
                    found.append(pid)
        return found

    @contextlib.contextmanager
    def turn(self):
        """Keeps everyone else from changing the records."""
        folder = os.open(self.folder, os.O_RDONLY)
        try:
            fcntl.flock(folder, fcntl.LOCK_EX)
            yield
        finally:
            os.close(folder)

    def freeze(self, wrapper):
        """Stops a wrapper between turns, so that it doesn't keep the records to itself."""
        with self.turn():
            kill(wrapper, signal.SIGSTOP)
            until("it's frozen", lambda: stat_of(wrapper)[0] == "T")

    def cut_the_power(self):
        kill_together(self.processes())
        until("they're dead", lambda: not self.processes())

        # A dying process loses its working folder a moment before it lets go of its locks.
        for path in glob.glob(f"{glob.escape(self.folder)}/locks/*.wrapper"):
            with open(path) as lock:
                fcntl.flock(lock, fcntl.LOCK_SH)

    def status(self):
        return dict(map(parse_row, self.run("status", codes=(0, 3)).splitlines()[1:]))

    def states(self):
        return {name: row["state"] for name, row in self.status().items()}

    def state(self, name):
        return self.status()[name]["state"]

    def counts(self, name):
        return self.status()[name]["counts"]

    def note(self, name):
        return self.status()[name]["note"]

    def pid(self, name, column="pid"):
        return int(self.status()[name][column])

    def pids(self):
        """Each logger's process and its wrapper's, as `status` shows them."""
        return {name: (row["pid"], row["wrapper"]) for name, row in self.status().items()}

    def lines(self, name):
        try:
            with open(f"{self.folder}/{name}") as file:
                return file.read().splitlines()
        except FileNotFoundError:
            return []

    def history_with(self, text):
        return [line.split(" ", 1)[1] for line in self.run("history").splitlines() if text in line]

    def until_running(self, starts=0, seconds=30):
        """Waits until there have been that many starts, and every logger in the ring is running."""

        def is_settled():
            return not set(self.states().values()) & {"waiting", "starting", "down"}

        until(f"there are {starts} starts", lambda: len(self.lines("starts")) >= starts, seconds)
        until("the loggers are running", is_settled, seconds)
