# Reviews

## 2027-01-09, at c0afa80
Tried on the built program, with real processes. Two bugs were found.

### Bugs
**1. A logger that another logger brought back ends with that one, and `status` finds all well.**
- Input: `cal` runs a logring command, as a calibration or watchdog script might. Here it brings back `a`,
  which has been given up on.
  ```json
  {"loggers": [
    {"name": "a", "command": ["sh", "-c", "test -e ok || exit 1; exec sleep 300"], "restarts": 0},
    {"name": "cal", "command": ["sh", "-c",
      "test -e ok || { sleep 1; touch ok; logring restart . a; }; exec sleep 300"]}
  ]}
  ```
  Run `logring start plant`, and wait 3 s, when both are running. Then run `logring restart plant cal`.
- Right: `a` runs on as the same process. The ticket and rule 14 in NOTES.md say so of every logger that
  isn't asked to restart, and nobody stopped `a` or signalled its wrapper.
- Seen: `a` is ended, and stays down. The history has `a: exited as planned (its wrapper was told to
  exit)`, and `status` shows `exited` and exits with 0, so nothing warns that its readings have stopped.
  The same happens if `cal` is stopped or exits with 0. It also happens if `cal` used `resume`, and then
  crashes.

**2. Just after FOLDER is renamed, `start` and `restart` succeed, and the whole ring stays down.**
- Input: `a` and `b` each run `sleep 300`, and are running. Run `mv plant plant2; logring start plant2`,
  or `mv plant plant2; logring restart plant2 --all`. With loggers that take 5 s to end on SIGTERM, the
  command may come 2 s after the `mv`.
- Right: both are running afterwards, as they are if `start` comes once the old processes have gone, or
  else the command fails. README.md says that `start` starts every logger that wasn't stopped or given up
  on, and rule 15 that a restart that's in the records goes through.
- Seen: `start` prints nothing and exits with 0. `restart` prints `a restarted` and `b restarted`, exits
  with 0, and the history has both `asked to restart` lines. 14 s later there's no logger and no wrapper,
  and `status` shows both as down.

### For the owner to decide
Each of these was seen. Most are gaps that README.md or NOTES.md names, and may be deliberate.
- **A restart can erase a crash.** The logger is `(trap '' TERM; exec sleep 300) & exec sleep 300`. Kill
  it, and run `restart` 0.5 s later. It's restarted, but the crash is in neither the history nor the
  counts, against rule 1. Any helper that takes over 3 s longer to end will do.
- **A working logger is given up on if its files are collected promptly.** It made a file in its `writes`
  folder every 0.3 s, and each was moved away at once. It was charged as quiet until it was given up on,
  against rule 10. README.md's advice on `writes` doesn't warn of such a spool.
- **Restarting a need can cost its dependent.** One that exits with 1 when its need goes away is charged,
  and with `restarts` 0 is given up on, after `restart` has exited with 0. Is that within rule 13?
- **`restart` ends a working logger that can't start again.** If its need has exited, it prints
  `NAME restarted`, exits with 0, and leaves it waiting. The same goes for a stopped need, by NOTES.md.
- **A hang goes unnoticed for as long as a need has exited.** `status` shows the hung logger as running,
  and exits with 0.
- **A stop is lost by leaving a logger out of ring.json for one command.** Stop `a`, take it out,
  `restart b`, put it back, and `restart b`. Now `a` runs, though it was never resumed.
- **A need's missing lock file keeps its dependent from being ended.** `b` needs `a`, and locks/a.logger
  is removed. `restart --all` fails for `b` too, after 20 s, and `b` runs on with its restart pending. If
  `b` goes quiet, it's charged but not ended. `status` prints only the missing file's name.
- **Both ways to get a second copy work as README.md says.** With replaced lock files, `restart` also
  prints `a restarted` at once, while the old process is still there.
- **A shared lock on FOLDER holds up `restart` and the restart after a crash.** That takes only the right
  to read it. `restart` had printed nothing after 15 s.
- **Loggers inherit an ignored SIGTERM from whoever ran `start`.** A shell logger's `trap … TERM` then
  never runs, so `restart` kills it after `stop_seconds` with nothing flushed.

### What held
- 241 restarts from four callers at once, of loggers that ignore SIGTERM or exit with 0 on it: no charge,
  no second copy, no old process left, and a bystander undisturbed.
- `restart` killed within its first 20 ms, 100 times, on a running and on a given-up logger. It went
  through exactly when its line was in the history.
- `restart --all` on 300 loggers, running or exited, took under 1 s. It worked on the previous release's
  wrappers, and `restart` worked just after records.json was removed.
- Scripts and pipelines got one SIGTERM and their time to flush. Helpers that ignore it or start a new
  session were ended. A logger that exits at once ran once for each `restart`.
- Unknown, repeated and malformed names; zero, tiny and huge settings; FOLDER through a link, and with odd
  characters; file names in `writes` that aren't UTF-8; a pipe for a log; blocked signals and an ignored
  SIGCHLD.
- Wrappers' descriptors and memory, over some minutes of crashes, restarts and looks at `writes`.

A full disk, a real power cut and a hung mount weren't tried.
