# Notes

## Open questions
None.

## Rules that must always hold
1. While one wrapper survives, every crashed member is noticed.
2. A logger is never started twice at once, apart from the two ways that README.md names.
3. A logger that I stopped stays stopped, until I resume it.
4. A logger's restart allowance is the same whichever neighbor does the restarting.
5. A logger isn't started until the loggers that it needs are running.
6. The records show every restart, and every logger that was given up on. logring never loses or alters a
   saved line of the history.
7. A mistake in ring.json never keeps `start` from bringing back the saved ring, and never lifts a stop
   or changes an allowance.
8. A planned end after a command has returned stands, unless its wrapper was held up.
9. A log that can't be opened costs no allowance.
10. A logger that keeps giving signs of life in time is never ended as quiet, as long as any `writes` that it
    has answers, however slowly.
11. One that has gone quiet is noticed, and is charged with exactly one crash.
12. Time spent hanging never refills the allowance of a logger that has `quiet_seconds`.
13. A restart that I ask for neither spends nor refills an allowance, and the loggers that I didn't name run
    on as the same processes. Once `asked to restart` is in the records, it goes through even if the command
    is killed.
14. While the ring is up, who starts a logger affects neither its environment nor its lifetime.

## Other rules
### Crashes and repairs
- An exit with 0 isn't a planned end if the logger is on record as having gone quiet. One that exits with 0
  when its device goes away needs a script around it that exits with 1.
- A logger that can't be run has crashed.
- When a wrapper dies, its logger gets SIGTERM and then SIGKILL. That costs no allowance if the logger was
  still waiting to start.
- Only what has fallen is restarted. A dependent that is still running is left alone.
- A wrapper looks at its neighbor's lock every 100 ms. Its look at every lock each 10 s is in case another
  wrapper is frozen.
- A repair fails if a new wrapper hasn't taken its lock within 3 s. That wrapper may still come up.
- If a wrapper's last repair fails, it says so in its log and leaves anyway, so that `stop` and a shutdown
  aren't held up. If it was the last one, what had fallen stays down until `start`.
- Whatever a logger has started is ended with it. Its end is recorded after that, but the wait doesn't
  count as part of its run.
- A process that lives on with a logger's lock holds off the restart, which `status` says.
- A refill that can't be saved yet is kept until it can, unless the wrapper dies or is told to exit first,
  or the logger is asked to restart.

### Needs and stops
- A logger waits for as long as one of its `needs` is stopped, exited or given up on. Only its own `needs`
  count, and not theirs.
- `stop` doesn't stop dependents, and ends all that it names at once.

### Bringing the ring up
- `start`, `resume` and `restart` wait until the wrappers are up and have answered, even if they then
  report a failure.
- If one of them finds no wrapper alive, as after a power cut, it brings back the whole ring, and no
  allowance is spent or refilled. So it does, with its own environment, if the last wrapper dies while it
  waits.
- A wrapper counts as alive even while its logger is being stopped. The history names the one that started
  a new wrapper.
- The 3 s that a command gives the live wrappers begin again whenever they make progress. If the records
  are locked when that time is up, the command waits for them and begins again.
- If `resume` undoes a planned end that wasn't on record yet, it doesn't refill that allowance.
- A command knows a wrapper from before a rename by its command line in /proc. One that's hidden there,
  or that couldn't note its process id in its lock file, passes for a working one.

### Restarts on request
- `restart` of a logger that I stopped isn't a failure. It prints `NAME stays stopped` and exits with 0.
- A logger whose need is stopped is ended, is reported as restarted, and waits. One that was waiting already
  gets the line in the history too.
- A crash that came before a `restart`, and wasn't on record yet, is charged, so ALLOWANCE may then differ
  from what `status` last showed. It's lost in the restart if the wrapper takes over 3 s to record it, or if
  `status` would miss it.
- A `stop`, or SIGTERM to the wrapper, that comes while `restart` waits for the old process stands.
  `restart` says so in place of `NAME restarted`, and that isn't a failure.
- `restart` leaves a logger as it is if one of its lock files is missing, or if no wrapper is alive and
  it can't be given one. It still restarts the others, and then exits with 1. So it does if it can't
  repair the rest of the ring, or if a logger whose restart is on record is left with no wrapper.

### ring.json
- ring.json has to be a regular file. A `writes` with a NUL in it is a mistake.
- A logger that's stopped, exited or given up on may be left out. It then loses its record, and its stop
  with it. If it's listed again, it starts as a new one.
- `check` reads the records too, so it fails if they're damaged, as `start` and `resume` do.
- A `start` that uses the saved settings and then fails exits with 1, and reports both.
- A changed `stop_seconds` applies at once. But the one that a logger was started with still times what it
  leaves behind, and its end if its wrapper dies.
- A logger that's on record as running stays so when an edit gives it `quiet_seconds`.

### Signs of life
- A sign is known only to lie between two looks. Quiet time goes by the later one, and a refill by the
  earlier one.
- Emptying a logger's log isn't a sign.
- In a `writes` folder, a link counts as the file that it leads to, and a folder doesn't count. If `writes`
  is FOLDER, records.json and history.log don't count.
- A new file that a listing found is a sign even if it has gone before it's looked at.
- What's in `writes` when an edit names it, or when it can first be looked at, is no sign, but that look
  begins quiet time afresh. Signs that were found before an edit still count toward running and steady.
- A need that was restarted while a wrapper was held up still begins quiet time afresh. One whose locks
  can't be looked at is judged by its record.
- A logger whose quiet time was up while the records couldn't be saved isn't charged, if it has given
  a sign again by the time that they can be, and a look has found it. That look gets 100 ms.
- The last look of a run gets 1 s. A sign that it hasn't found by then earns no refill.
- Once `writes` has gone 30 s with no answer, the pause between looks doubles, and there's always a look
  when the time is up. Each gets 1 s for its first answer, and 30 s for any other. A wrapper can have 64
  looks stuck at once, and then makes no more until one returns.

### Logs and `status`
- A log that can't be opened doesn't fail a command, and doesn't affect a running logger. The note about it
  comes before any other reason for waiting. It's what the wrapper last found, and is missing if the wrapper
  can't write that in locks/, as on a full disk.
- A waiting logger's wrapper makes logs/ and the logger's log if they're missing.
- A wrapper runs without its own log if that can't be opened, and its complaints are lost until it can.
- `status` shows a logger as down if it has no wrapper, or has ended and that isn't on record yet. It
  misses the end of one that's still on record as starting, while its wrapper is frozen or something
  that it started lives on.
- Wrappers and `status` have to be able to see the loggers in /proc. One that's hidden from its wrapper
  never counts as running, and one that's hidden from `status` is shown as down.

### The records and the locks
- While the records can't be saved, loggers run on, restarts wait, and `stop` and `restart` fail. That's
  so on a full disk, or if the records are damaged. SIGTERM to a wrapper still ends its logger.
- A process that's frozen in its turn holds up restarts and `stop`, until it's continued or killed.
- `start`, `resume` and `restart` give up on a turn only if a wrapper keeps it for about 5 s with nothing
  saved, whether it's frozen or just slow. They've then changed nothing, unless they were already waiting
  for a new wrapper. For any other process, they go on waiting.
- Keeping other users out is left to FOLDER's permissions. Anyone who can read it can lock it, and so
  hold up restarts and commands.
- Removing records.json ends the ring, and forgets the stops and the counts. It's the way to recover
  from damaged records. A save that's under way puts the file back, unless it's removed by
  `flock FOLDER rm FOLDER/records.json`.
- If a lock file of a logger in the ring is removed, whatever needs that lock fails, and names
  the missing file. To mend that, `stop` it, which is recorded though it fails, and `resume` it.
- Before a command makes a removed lock file again, it waits that logger's `stop_seconds` and
  10 s more, since nothing else shows that it has ended.
- A wrapper whose lock file is replaced by another leaves, once it has ended its logger.
