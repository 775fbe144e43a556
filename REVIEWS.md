# Reviews

## 2027-01-09, at c0afa80
Tried on the built program, with real processes. Two bugs were found.

### Bugs
**1. A logger that another logger brought back ends with that one, and `status` finds all well.**
- Input: `cal` runs a logring command, as a calibration or watchdog script might. Here it brings back `a`,
  which has been given up on.
  ```json
  {"loggers": [
    {"name": "a", "command": ["sh", "-c", "test -e ok || exit 1; exec sleep 300"], "restarts": 0},
    {"name": "cal", "command": ["sh", "-c",
      "test -e ok || { sleep 1; touch ok; logring restart . a; }; exec sleep 300"]}
  ]}
  ```
  Run `logring start plant`, and wait 3 s, when both are running. Then run `logring restart plant cal`.
- Right: `a` runs on as the same process. The ticket and rule 14 in NOTES.md say so of every logger that
  isn't asked to restart, and nobody stopped `a` or signalled its wrapper.
- Seen: `a` is ended, and stays down. The history has `a: exited as planned (its wrapper was told to
  exit)`, and `status` shows `exited` and exits with 0, so nothing warns that its readings have stopped.
  The same happens if `cal` is stopped or exits with 0. It also happens if `cal` used `resume`, and then
  crashes.

**2. Just after FOLDER is renamed, `start` and `restart` succeed, and the whole ring stays down.**
- Input: `a` and `b` each run `sleep 300`, and are running. Run `mv plant plant2; logring start plant2`,
  or `mv plant plant2; logring restart plant2 --all`. With loggers that take 5 s to end on SIGTERM, the
  command may come 2 s after the `mv`.
- Right: both are running afterwards, as they are if `start` comes once the old processes have gone, or
  else the command fails. README.md says that `start` starts every logger that wasn't stopped or given up
  on, and rule 15 that a restart that's in the records goes through.
- Seen: `start` prints nothing and exits with 0. `restart` prints `a restarted` and `b restarted`, exits
  with 0, and the history has both `asked to restart` lines. 14 s later there's no logger and no wrapper,
  and `status` shows both as down.

### For the owner to decide
Each of these was seen. Most are gaps that README.md or NOTES.md names, and may be deliberate.
- **A restart can erase a crash.** The logger is `(trap '' TERM; exec sleep 300) & exec sleep 300`. Kill
  it, and run `restart` 0.5 s later. It's restarted, but the crash is in neither the history nor the
  counts, against rule 1. Any helper that takes over 3 s longer to end will do.
- **A working logger is given up on if its files are collected promptly.** It made a file in its `writes`
  folder every 0.3 s, and each was moved away at once. It was charged as quiet until it was given up on,
  against rule 10. README.md's advice on `writes` doesn't warn of such a spool.
- **Restarting a need can cost its dependent.** One that exits with 1 when its need goes away is charged,
  and with `restarts` 0 is given up on, after `restart` has exited with 0. Is that within rule 13?
- **`restart` ends a working logger that can't start again.** If its need has exited, it prints
  `NAME restarted`, exits with 0, and leaves it waiting. The same goes for a stopped need, by NOTES.md.
- **A hang goes unnoticed for as long as a need has exited.** `status` shows the hung logger as running,
  and exits with 0.
- **A stop is lost by leaving a logger out of ring.json for one command.** Stop `a`, take it out,
  `restart b`, put it back, and `restart b`. Now `a` runs, though it was never resumed.
- **A need's missing lock file keeps its dependent from being ended.** `b` needs `a`, and locks/a.logger
  is removed. `restart --all` fails for `b` too, after 20 s, and `b` runs on with its restart pending. If
  `b` goes quiet, it's charged but not ended. `status` prints only the missing file's name.
- **Both ways to get a second copy work as README.md says.** With replaced lock files, `restart` also
  prints `a restarted` at once, while the old process is still there.
- **A shared lock on FOLDER holds up `restart` and the restart after a crash.** That takes only the right
  to read it. `restart` had printed nothing after 15 s.
- **Loggers inherit an ignored SIGTERM from whoever ran `start`.** A shell logger's `trap … TERM` then
  never runs, so `restart` kills it after `stop_seconds` with nothing flushed.

### What held
- 241 restarts from four callers at once, of loggers that ignore SIGTERM or exit with 0 on it: no charge,
  no second copy, no old process left, and a bystander undisturbed.
- `restart` killed within its first 20 ms, 100 times, on a running and on a given-up logger. It went
  through exactly when its line was in the history.
- `restart --all` on 300 loggers, running or exited, took under 1 s. It worked on the previous release's
  wrappers, and `restart` worked just after records.json was removed.
- Scripts and pipelines got one SIGTERM and their time to flush. Helpers that ignore it or start a new
  session were ended. A logger that exits at once ran once for each `restart`.
- Unknown, repeated and malformed names; zero, tiny and huge settings; FOLDER through a link, and with odd
  characters; file names in `writes` that aren't UTF-8; a pipe for a log; blocked signals and an ignored
  SIGCHLD.
- Wrappers' descriptors and memory, over some minutes of crashes, restarts and looks at `writes`.

A full disk, a real power cut and a hung mount weren't tried.

## 2027-01-09, a second look, at 499a0b7
Tried on the built program, with real processes, where the review above didn't look. Two more bugs were
found. The code hasn't changed, so the two above still stand.

### Bugs
**3. A working logger is given up on once its `writes` folder is very large, or slow to list.**
- Input: plant/out has 3,000,000 files, which a file every 5 s comes to in 174 days. Make them with
  `mkdir plant/out; cd plant/out; seq -f 'dryer-2027-%09.0f.csv' 3000000 | xargs touch`.
  ```json
  {"loggers": [
    {"name": "a", "writes": "out", "quiet_seconds": 10,
     "command": ["sh", "-c", "while :; do echo 1 > out/r$(date +%s%N); sleep 0.5; done"]},
    {"name": "b", "command": ["sleep", "300"], "needs": ["a"]}
  ]}
  ```
  Run `logring start plant`, and wait 2 minutes.
- Right: `a` runs on with nothing used, by rule 10, and `b` starts. README.md says only that so many files
  would hold the wrapper up. The disk was local and answering: `ls -f` listed the folder in 1.1 s.
- Seen: `a` is ended six times as `crashed (it went quiet)`, and is given up on after 92 s. `b` never
  starts. Neither `status` nor the wrapper's log says that the folder wasn't looked at.
- That happened in all three tries. With 2,000,000 files it happened in two of three, and with 1,500,000
  it didn't, so the size will depend on the machine. A logger with a folder of one file was given up on
  too, when `strace` delayed each read of its listing by 0.6 s, as a slow disk might.

**4. A history.log that's put back after a rotation is cut off, without a word.**
- Input: `a` runs `false` and has been given up on, and `b` runs `sleep 300`. In FOLDER, rotate the
  history as README.md says, and later join the two parts again, losing no line:
  ```sh
  mv history.log history.old; logring restart . b; sleep 2
  cat history.log >> history.old; mv history.old history.log
  logring restart . b
  ```
- Right: every line is kept, or the command refuses. Rule 6 says that the records show every restart and
  giving up, and README.md warns only against touching locks/ and records.json.
- Seen: `restart` exits with 0. Of 13 lines, two and a half are left, and the new line is joined to the
  half. All of `a`'s crashes and its giving up are gone from the only copy. A line that I added to the
  end of history.log by hand was erased too.

### For the owner to decide
Each of these was seen.
- **Which neighbor restarts a logger can decide whether it survives.** `a` runs `probe`, which is on the
  PATH that `start` had. Stop and resume `c` from a shell without that PATH, and then kill `a`'s wrapper.
  `c` passes its own environment on, so `a` can't be run, spends its whole allowance, and is given up on.
  Before that `resume`, the same kill cost one restart. Is that within rule 4?
- **`restart a` can end and charge `b`.** Edit `b`'s `command` and `writes` together, to move its readings,
  and restart only `a`. The new `writes` applies at once and the new command doesn't, so `b` is ended as
  quiet while it's working. With `restarts` 0 it's given up on. Is that within rules 10 and 14?
- **One logger's hung mount can hold up the whole ring,** and not just its wrapper, as README.md has it.
  I held one look at a file in `a`'s `writes` for 28 s, as `a` was being started. For all that time `b`
  wasn't restarted after a crash, `restart c` failed, and `stop c` hung.
- **After a clean shutdown, a logger that's left out of ring.json is dropped silently.** SIGTERM to the
  wrappers leaves every logger as exited, so the file is accepted. `start` and `status` exit with 0, and
  nothing mentions the missing logger. Is that within rule 7?
- **A shutdown can count as a crash.** With SIGTERM to the loggers 0.2 s before their wrappers, all eight
  were charged. They had `restarts` 0, so the next `start` left them given up.
- **A full disk at boot keeps every logger down.** `start` fails and leaves no wrapper, so nothing starts
  once there's room.
- **`echo warning >/dev/stderr` in a logger's script empties its log,** with any readings that it printed.
  Any redirection to a file does that, but README.md doesn't warn of it.
- **SIGKILL to all of logring's own processes can leave a helper that no command ends.** With the logger
  `sh -c 'sleep 300; true'`, it then waits on `an earlier copy`, and `stop` fails. Neither names the process.

### What held
- 55 faults put in by `strace` while a crash was being dealt with: no room at a write, sync or rename, or
  the wrapper killed there. Each crash was charged once, with one line and no second copy.
- SIGTERM to every process at once, in either order, or while they were frozen: no charge in 288 loggers.
- Summonses and a wrapper's lock file left empty or zeroed, as by a power cut. The program removed while in
  use, FOLDER copied, closed standard streams, and inherited descriptors.
- Loggers that run `kill 0`, reuse descriptor 3 or end their main thread; names such as `COM1` and `help`;
  `writes` through links, with odd file names, or naming a device; repeated keys and deep nesting in ring.json.
- 500 loggers with `quiet_seconds`: no false charge, and one survivor brought all back. That took 52 s, and
  at rest they used nearly two processors. With 100 it took 2.4 s.

The full disk and the hung mount were imitated with `strace`. A real power cut and a second user weren't tried.
