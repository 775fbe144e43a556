# Notes

## Open questions
- **Is exit code 0 a planned exit?** It's taken as one, so that logger isn't restarted. A logger that
  exits with 0 when its device goes away needs a script around it that exits with 1.
- **Who restarts a logger whose wrapper is still alive?** Its own wrapper does, from the same shared
  allowance that a neighbor would use. If wrappers left with their loggers, one fault that crashed
  every logger would leave nobody to notice. A neighbor steps in when the wrapper itself dies.
- **Does "what is needed" include a fallen logger's dependents?** It's taken to mean only what has
  fallen. A dependent that is still running is left alone, so that it loses no data.
- **Does SIGTERM to a wrapper count as a deliberate stop?** The ring doesn't restart that logger, but
  the next `start` does, since a shutdown sends SIGTERM to every wrapper. Only `stop` outlasts `start`.
- **Should a stop outlast being left out of ring.json?** It doesn't: the record goes, so a logger that's
  listed again later starts as a new one. Keeping it would leave retired loggers in `status` for good.
- **Should `start` fall back on the saved settings if ring.json is refused?** It starts nothing, so after
  a power cut a half-finished edit keeps every logger down. A fallback could run one that was taken out.
- **Should the last wrapper stay until its last repair works?** It leaves, so the fallen logger is down
  until `start`. If it stayed, `stop` would time out and a shutdown would be held up.
- **Is "never twice at once" needed against these two?** If a logger's `stet-exec` process is killed, a
  helper that has closed descriptor 3, as Python's subprocesses do, lives on beside the next copy. And
  if a held lock file is replaced, the old copy may still be ending when the new one starts. Ruling
  both out would take a control group for each logger, and the right to make them.
- **Should logs/ be able to link to another disk?** It can't, since the program may write only in FOLDER.
  Making such a link under a running ring fails every restart, until the logger is given up on.
- **Do other users of the machine have to be kept out?** Anyone who can read FOLDER can lock it, and so
  hold up restarts and commands. To prevent that, make FOLDER private.

## Rules that must always hold
1. While one wrapper survives, every crashed member is noticed.
2. A logger is never started twice at once.
3. A logger that I stopped stays stopped, until I resume it.
4. A logger's restart allowance is the same whichever neighbor does the restarting.
5. A logger isn't started until the loggers that it needs are running.
6. The records show every restart, and every logger that was given up on.

## Other rules
- A wrapper looks at its neighbor's lock every 100 ms, and at every lock every 10 s, in case another
  wrapper is frozen. A logger that hangs without exiting isn't noticed.
- A wrapper that leaves looks at every lock first, and repairs what has fallen. If that repair fails,
  it says so in its log and leaves anyway, so that `stop` and a shutdown aren't held up.
- A wrapper's death counts as a crash of its logger, which gets SIGTERM and then SIGKILL. It costs no
  allowance if the logger was still waiting to start. A logger that can't be run has crashed too.
- A run is steady once it has been seen to last both `steady_seconds` and `ready_seconds`. A refill that
  can't be saved yet is kept until it can, unless the wrapper dies or is told to exit first.
- If `start` or `resume` finds no wrapper alive, as after a power cut, no allowance is spent or refilled.
- Whatever a logger has started is ended with it. Its end is recorded after that, but the wait doesn't
  count as part of its run.
- A logger gets its lock as descriptor 3, and a process that somehow lives on with that holds off the
  restart, which `status` says.
- A logger waits for as long as one of its `needs` is stopped, exited or given up on. Only its own
  `needs` count, and not theirs. `stop` doesn't stop dependents, and ends all that it names at once.
- A `start` or `resume` that follows SIGTERM or an exit with 0 brings the logger back, even if that end
  wasn't on record yet. One that comes up to 200 ms before the end may do so too, or longer before if
  the wrapper is held up.
- A name of more than 243 characters passes `check`, but is too long for its files, so `start` fails.
- `start` and `resume` return once the wrappers are up. They refuse a ring.json that has a mistake, or
  that leaves out a logger that's still in the ring. A logger that's left out loses its record.
- A changed command is used at the logger's next start, and nothing is restarted for it. A changed
  `stop_seconds` applies at once, but the one that it was started with still times what it leaves
  behind, and its end if its wrapper dies.
- A new wrapper has the environment of the wrapper or command that started it.
- `status` shows a logger as down if it has no wrapper, or has ended and that isn't on record yet. It
  misses the end of one that's still on record as starting, while its wrapper is frozen or something
  that it started lives on.
- Wrappers and `status` have to be able to see the loggers in /proc. One that's hidden from its wrapper
  never counts as running, and one that's hidden from `status` is shown as down.
- While the records can't be saved, loggers run on, restarts wait, and `stop` fails. That's so on a full
  disk, or if the records are damaged. A process that's frozen while it changes them holds up restarts
  and commands too, until it's continued or killed. SIGTERM to a wrapper still ends its logger.
- Removing records.json ends the ring, and forgets the stops and the counts. It's the way to recover
  from damaged records. A save that's under way puts the file back, unless it's removed by
  `flock FOLDER rm FOLDER/records.json`.
- If a lock file of a logger in the ring is removed, whatever needs that lock fails, and names
  the missing file. To mend that, `stop` it, which is recorded though it fails, and `resume` it.
- Before `start` or `resume` makes a removed lock file again, it waits that logger's `stop_seconds` and
  10 s more, since nothing else shows that it has ended.
- A wrapper whose lock file is replaced by another, as by a reinstall, ends its logger and leaves. If
  the logger's lock file was replaced too, a new copy may start while the old one is still ending.
