# Notes

## Open questions
None.

## Rules that must always hold
1. While one wrapper survives, every crashed member is noticed.
2. A logger is never started twice at once, apart from the two ways that README.md names.
3. A logger that I stopped stays stopped, until I resume it.
4. A logger's restart allowance is the same whichever neighbor does the restarting.
5. A logger isn't started until the loggers that it needs are running.
6. The records show every restart, and every logger that was given up on.
7. A mistake in ring.json never keeps `start` from bringing back the saved ring, and never lifts a stop
   or changes an allowance.
8. A planned end after a command has returned stands, unless its wrapper was held up.
9. A log that can't be opened costs no allowance.
10. A logger that keeps giving signs of life in time is never ended as quiet.
11. One that has gone quiet is noticed, and is charged with exactly one crash.
12. Time spent hanging never refills the allowance of a logger that has `quiet_seconds`.
13. A restart that I ask for neither spends nor refills an allowance.
14. Loggers that I don't ask to restart run on as the same processes.
15. Once `asked to restart` is in the records, the restart goes through even if the command is killed.
16. While the ring is up, who starts a logger affects neither its environment nor its lifetime.
17. No saved line of the history is ever lost or altered by logring.
18. A logger that keeps giving signs is never ended as quiet while its `writes` answers.

## Other rules
- Exit code 0 is a planned end, so that logger isn't restarted, unless it's on record as having gone
  quiet or was asked to restart. One that exits with 0 when its device goes away needs a script around
  it that exits with 1.
- A live wrapper restarts its own logger. A neighbor steps in when the wrapper itself dies.
- Only what has fallen is restarted. A dependent that is still running is left alone.
- SIGTERM to a wrapper ends its logger until the next `start`, `resume` or `restart`. Only `stop`
  outlasts `start`.
- A logger that's left out of an accepted ring.json loses its record, and its stop with it. If it's
  listed again, it starts as a new one.
- Keeping other users out is left to FOLDER's permissions. Anyone who can read it can lock it, and so
  hold up restarts and commands.
- A wrapper looks at its neighbor's lock every 100 ms, and at every lock every 10 s, in case another
  wrapper is frozen. A logger that hangs without exiting is noticed only if it has `quiet_seconds`.
- A wrapper that leaves looks at every lock first, and repairs what has fallen. If that repair fails,
  it says so in its log and leaves anyway, so that `stop` and a shutdown aren't held up. If it was the
  last one, what had fallen stays down until `start`.
- A wrapper's death counts as a crash of its logger, which gets SIGTERM and then SIGKILL. It costs no
  allowance if the logger was still waiting to start. A logger that can't be run has crashed too.
- A run is steady once it has been seen to last both `steady_seconds` and `ready_seconds`. A refill that
  can't be saved yet is kept until it can, unless the wrapper dies or is told to exit first, or the
  logger is asked to restart.
- A logger that's on record as running stays so when an edit gives it `quiet_seconds`.
- A logger whose quiet time was up while the records couldn't be saved isn't charged, if it has given
  a sign again by the time that they can be, and a look has found it. That look gets 100 ms.
- A sign is known only to lie between two looks. The count goes by the later one, and a refill by the
  earlier one.
- Emptying a logger's log may hide a line, so it begins the count afresh, but isn't a sign.
- A `writes` with a NUL in it is a mistake in ring.json.
- In a `writes` folder, a link counts as the file that it leads to, and a folder doesn't count.
- What's in `writes` when an edit names it, or when it can first be looked at, is no sign, but that
  look begins the count afresh. Signs that were found before an edit still count toward running and steady.
- A new file that a listing found is a sign even if it has gone before it's looked at. If `writes` is
  FOLDER, records.json and history.log don't count.
- Once `writes` has gone 30 s with no answer, the pause between looks doubles, and there's always a look
  when the time is up. Each gets 1 s for its first answer, and 30 s for any other. A wrapper can have 64
  looks stuck at once, and then makes no more until one returns.
- The last look of a run gets 1 s. A sign that it hasn't found by then earns no refill.
- A need that was restarted while a wrapper was held up still begins the count afresh. One whose locks
  can't be looked at is judged by its record.
- If `start`, `resume` or `restart` finds no wrapper alive, as after a power cut, it brings back the
  whole ring, and no allowance is spent or refilled.
- Whatever a logger has started is ended with it. Its end is recorded after that, but the wait doesn't
  count as part of its run.
- A logger gets its lock as descriptor 3, and a process that somehow lives on with that holds off the
  restart, which `status` says.
- A logger waits for as long as one of its `needs` is stopped, exited or given up on. Only its own
  `needs` count, and not theirs. `stop` doesn't stop dependents, and ends all that it names at once.
- `start`, `resume` and `restart` wait until the wrappers are up and have answered, even if they then
  report a failure. A wrapper of an earlier release doesn't answer, so it costs them the whole 3 s.
- If `resume` undoes a planned end that wasn't on record yet, it doesn't refill that allowance.
- `restart` of a logger that I stopped isn't a failure. It prints `NAME stays stopped` and exits with 0.
- A crash that came before a `restart`, and wasn't on record yet, is charged, so ALLOWANCE may then differ
  from what `status` last showed. The command waits up to 3 s for the wrapper to record it. It's lost in
  the restart if that takes longer, or if `status` would miss it.
- `restart` doesn't wait for the new process. A logger whose need is stopped is ended, is reported as
  restarted, and waits. One that was waiting already gets the line in the history too.
- A `stop`, or SIGTERM to the wrapper, that comes while `restart` waits for the old process stands.
  `restart` says so in place of `NAME restarted`, and that isn't a failure.
- `restart` leaves a logger as it is if one of its lock files is missing, or if no wrapper is alive and
  it can't be given one. It still restarts the others, and then exits with 1. So it does if it can't
  repair the rest of the ring, or if a logger whose restart is on record is left with no wrapper.
- ring.json is refused if it isn't a regular file that can be read, has a mistake, or leaves out a
  logger that's still in the ring. One that's stopped, exited or given up on may be left out.
- `check` reads the records too, so it fails if they're damaged, as `start` and `resume` do.
- A `start` that uses the saved settings and then fails exits with 1, and reports both.
- A log that can't be opened doesn't fail a command, and doesn't affect a running logger. The
  note about it comes before any other reason for waiting. It's what the wrapper last found, and is
  missing if the wrapper can't write that in locks/, as on a full disk.
- A waiting logger's wrapper makes logs/ and the logger's log if they're missing.
- A wrapper runs without its own log if that can't be opened, and its complaints are lost until it can.
- A changed command is used at the logger's next start, and nothing is restarted for it. A changed
  `stop_seconds` applies at once, but the one that it was started with still times what it leaves
  behind, and its end if its wrapper dies.
- A repair fails if a new wrapper hasn't taken its lock within 3 s. That wrapper may still come up.
- While any wrapper is alive, even one whose logger is being stopped, a command leaves new wrappers to
  the live ones, and the history names the one that did it. If 3 s pass with no progress, the command
  starts them itself, unless the records are locked then, when it waits for them and begins again.
- If the last wrapper dies while `start`, `resume` or `restart` is waiting, that command brings back the
  whole ring before it returns, with its own environment.
- `status` shows a logger as down if it has no wrapper, or has ended and that isn't on record yet. It
  misses the end of one that's still on record as starting, while its wrapper is frozen or something
  that it started lives on.
- Wrappers and `status` have to be able to see the loggers in /proc. One that's hidden from its wrapper
  never counts as running, and one that's hidden from `status` is shown as down.
- While the records can't be saved, loggers run on, restarts wait, and `stop` and `restart` fail. That's
  so on a full disk, or if the records are damaged. A process that's frozen while it changes them holds
  up restarts and `stop` too, until it's continued or killed. SIGTERM to a wrapper still ends its logger.
- If a wrapper keeps the records locked for about 5 s with nothing saved, frozen or just slow, `start`,
  `resume` and `restart` exit with 1. They've changed nothing, unless they were already waiting for a new
  wrapper. For any other process, they go on waiting.
- Removing records.json ends the ring, and forgets the stops and the counts. It's the way to recover
  from damaged records. A save that's under way puts the file back, unless it's removed by
  `flock FOLDER rm FOLDER/records.json`.
- If a lock file of a logger in the ring is removed, whatever needs that lock fails, and names
  the missing file. To mend that, `stop` it, which is recorded though it fails, and `resume` it.
- Before a command makes a removed lock file again, it waits that logger's `stop_seconds` and
  10 s more, since nothing else shows that it has ended.
- A command knows a wrapper from before a rename by its command line in /proc. One that's hidden there,
  or that couldn't note its process id in its lock file, passes for a working one.
- A wrapper whose lock file is replaced by another, as by a reinstall, ends its logger and leaves.
