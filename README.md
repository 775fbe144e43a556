# logring

logring keeps a group of data loggers running on Linux for a whole season. It restarts a logger that
crashes or hangs, starts each one after those that it depends on, and keeps a history of what happened.
It has no supervising process, which would be one more thing to fail. The loggers watch each other.

Read as far as [Things to watch for](#things-to-watch-for) to run a ring. After that come
[what's proved and what's only tested](#whats-proved), the [rare limits](#rare-limits), and
[upgrading](#upgrading-from-an-earlier-release). NOTES.md has the finer rules.

## How it works
A *logger* is any program of yours that stays in the foreground. You list your loggers in a file named
ring.json, in a folder that this page calls FOLDER.

Each logger runs under a *wrapper*, a small logring process that restarts it if it crashes. Each wrapper
holds a file lock and watches the next wrapper's, so together they form a *ring*. When a wrapper dies, its
lock comes free, and its neighbor starts a new one. As long as one wrapper survives, the ring mends itself.

This page uses a few more terms:

- A logger's *needs* are the loggers that have to be running before it starts.
- A *planned end* is a logger's exit with code 0, or SIGTERM to its wrapper. That logger isn't restarted,
  and the ring closes around the gap. Any other end that you didn't ask for is a *crash*, and so is the
  death of its wrapper.
- A logger's *allowance* is the number of restarts that it may have. Each crash is *charged* to it,
  whichever wrapper does the restarting. After a crash with none left, the logger is *given up on*.
- A *steady* run is one that lasts long enough to refill the allowance.
- The *records* are the file in FOLDER that has each logger's settings, state and counts.
- A *turn* is the short time for which one process has the records locked, so that it can change them.

## Try it
Build logring from the top of this project, and put it on your PATH.

```sh
stet build -o out/logring
PATH=$PWD/out:$PATH
```

This ring has three loggers. dryer needs bus, and silo always crashes. The example kills dryer's wrapper,
to show that the ring brings it back.

```sh
cd "$(mktemp -d)"
mkdir plant
cat > plant/ring.json <<'END'
{"loggers": [
  {"name": "bus", "command": ["sleep", "3600"]},
  {"name": "dryer", "command": ["sh", "-c", "while date; do sleep 5; done"], "needs": ["bus"]},
  {"name": "silo", "command": ["false"], "restarts": 1}
]}
END
logring start plant; sleep 3
kill -9 $(cat plant/locks/dryer.wrapper); sleep 3
logring status plant
logring stop plant --all
```

It prints this table, with other process ids. `logring history plant` then tells the whole story.

```text
LOGGER  STATE     PID   WRAPPER  WATCHES  ALLOWANCE    RESTARTS  NOTE
bus     running   4112  4105     dryer    0 of 5 used  0
dryer   running   4131  4129     bus      1 of 5 used  1         last crash: its wrapper died
silo    given-up  -     -        -        1 of 1 used  1         last crash: exit code 1
```

For real use, build it with `stet release -o out/logring`, which also runs the proofs and the tests.

## Commands
| Command | What it does |
|-|-|
| `check FOLDER` | Checks that `resume` would accept ring.json, and prints the order that loggers start in. |
| `start FOLDER` | Starts every logger that wasn't stopped or given up on. Run it at boot. It's safe to repeat. |
| `stop FOLDER NAME...` | Stops those loggers until you resume them, and waits until they've ended. |
| `resume FOLDER NAME...` | Brings back those that were stopped, exited or given up on, with a full allowance. |
| `restart FOLDER NAME...` | Gives those loggers new processes, at no cost to their allowances. A stopped one stays stopped. |
| `status FOLDER` | Prints the table above. It exits with 3 if a logger is down, waiting or given up on. |
| `history FOLDER` | Prints each start, crash and stop, with who reported it in brackets. |

`stop`, `resume` and `restart` take `--all` in place of names. A failure exits with 1, and a wrong command
line with 2. A planned end lasts until the next `start`, or a `resume` or `restart` of that logger.

## Settings
Each logger in ring.json has these fields.

| Field | Default | Meaning |
|-|-|-|
| `name` | | Up to 243 ASCII letters, digits, `-` and `_`, not beginning with `-`. |
| `command` | | The program and its arguments. It runs in FOLDER, and has to stay in the foreground. |
| `needs` | `[]` | The loggers that have to be running before this one starts. |
| `restarts` | 5 | Its allowance. The crash after that many restarts gives up on it. |
| `steady_seconds` | 600 | A run is steady once it has lasted both this and `ready_seconds`. |
| `ready_seconds` | 1 | How long after its start it counts as running. |
| `pause_seconds` | 1 | The wait before a restart. |
| `stop_seconds` | 10 | The time between SIGTERM and SIGKILL when it's ended. |
| `quiet_seconds` | | How long it may be silent before it counts as hung. It has to be more than 0. Without it, a hang isn't noticed. |
| `writes` | | The file or folder where it puts its readings, relative to FOLDER or absolute. It needs `quiet_seconds`. |

An edit to ring.json is taken up by the next `start`, `resume` or `restart`. Stop a logger before you take
it out, since it's a mistake to leave out one that's still in the ring.

If ring.json is missing, unreadable or has a mistake, `resume` and `restart` refuse it and change nothing.
`start` takes no part of the edit, and brings back the ring with the settings that it last saved. It says
what's wrong on standard error, and exits with 3. If no loggers are saved, or the records are damaged, it
starts nothing and exits with 1.

## Everyday use
### The files in FOLDER
FOLDER has to be on a local disk, and whoever can write there can choose what runs.

- logs/NAME.log has a logger's output, and logs/NAME.wrapper.log has its wrapper's complaints. They're kept
  open, so rotate them by copying and truncating.
- history.log is yours to edit. You can rotate it by renaming it, join the parts up again, or add notes.
  What you put there is kept, `history` prints it, and the next entry begins on a new line.
- Leave locks/, records.json and history.pending alone.

While a logger's log can't be opened, its start waits and costs no allowance, and `status` says why. It
starts by itself once the log can be opened, if any wrapper is alive.

### Restarting a logger
After you recalibrate a probe or change a command, run `logring restart plant dryer`. It changes nothing
if a name is unknown.

The logger gets SIGTERM, and SIGKILL after `stop_seconds`. However it ends, that's neither a crash nor a
planned end. It starts again once its needs are running, and first waits its `pause_seconds` if it has
used any of its allowance. Its dependents are left running. A logger that has exited or was given up on is
started too, but with no refill, so the next crash may give up on it again.

The command prints `NAME restarted` for each logger, in the order that they start in, and says why of any
other. It returns once the old processes have ended, and doesn't wait for the new ones, so check `status`.
It exits with 1 if an old one is still there 10 s after its `stop_seconds`.

### Shutting down
Send SIGTERM to the wrappers first, and let them end their loggers. Their process ids are in `status`, and
in locks/NAME.wrapper. A SIGTERM that reaches a logger before its wrapper can count as a crash, which
spends its allowance or gives up on it.

### Changing the environment
A ring has one environment. It's that of the `start`, `resume` or `restart` that brought the ring up when no
wrapper was alive. Every logger gets it, whoever restarts it, because a later command has a live wrapper
start any new one. It's only inherited, and is never saved or printed.

To change it, run `stop FOLDER --all`, see that succeed, and `resume` the loggers from a shell that has the
new one. `restart --all` isn't enough. To keep the stops and the counts, send SIGTERM to every wrapper
instead, wait until they've all gone, and run `start`.

### Noticing a logger that hangs
A logger that has `quiet_seconds` has to keep giving *signs of life*. A sign is anything that it prints,
even after its log has been rotated, moved or removed.

If it also has `writes`, printing doesn't count. A sign is then that file appearing, or changing its size
or its time of modification. For a folder, it's any file directly in it doing so. `writes` may be a link,
needn't exist yet, and is never changed by logring. What was there before the run is no sign, and nor is a
file that goes away or can't be looked at.

*Quiet time* runs from the start of the run or from its latest sign, whatever the clock is set to. It
doesn't run while one of the logger's needs isn't running. It begins afresh when they all are, when an edit
to either setting is taken up, and when a rotation empties the log.

Within 2 s of quiet time passing `quiet_seconds`, the logger is put on record as `crashed (it went quiet)`.
That can take longer if its wrapper is held up or [`writes` is slow](#a-slow-or-huge-writes). Only once the
crash is saved does the logger get SIGTERM, and then SIGKILL. However it ends, that's one crash.

Such a logger counts as running only once it has given a sign and has lasted `ready_seconds`. Its run is
steady only once it has given a sign after both `ready_seconds` and `steady_seconds`.

When you choose these settings:
- Make `quiet_seconds` well above the longest gap between signs, and above the time to the first one. Many
  programs hold back what they write to a file, so have the logger flush each reading.
- Give each logger a file or a folder of its own, and not FOLDER itself. Changes that someone else makes
  there may count as signs, and so hide a hang or refill an allowance.
- List every logger that its readings depend on, since only its own `needs` hold its quiet time.
- Give a need `quiet_seconds` too, since one that hangs counts as running until its own time is up. Then
  give each dependent more than that, plus 2 s, plus the dependent's own longest gap. Otherwise the
  dependent is charged for its need's hang.
- Make sure that a need gives signs by itself, since its dependents wait for its first one.

## Things to watch for
- **Files that are moved out of `writes` at once may give no sign.** A working logger can then be given up
  on. If something collects its files promptly, point `writes` at a file that stays.
- **Restart a logger when you change both its `command` and its `writes`.** An edit to `writes` applies at
  the next `start`, `resume` or `restart` of any logger, but one to `command` applies only at that logger's
  next start. In between, it's watched in the wrong place, and can be charged as quiet.
- **Restarting a need can cost its dependent.** If the dependent fails when its need goes away, that's a
  crash, and is charged as usual.
- **`start` fails on a full disk.** Run it again once there's room, since a ring that's down doesn't come up
  by itself.
- **`>/dev/stderr` in a logger's script empties its log.** Write `>&2` instead.
- **Loggers inherit an ignored SIGTERM from whoever brought the ring up.** They may then be killed after
  `stop_seconds` with nothing flushed. So bring it up from a process that doesn't ignore SIGTERM.

## What's proved
The proofs are about one process at a time. They cover what it decides, and which calls it makes. So three
gaps apply to every rule below:

- It's taken on trust that Linux's locks keep other processes out, and that wrappers get time to run.
- How soon things happen, and that the calls succeed, are only tested. A wrapper that can't look at a lock
  or save the records may get no further until it can.
- It's only tested that commands and wrappers together get a logger running, and leave the others running.

**A wrapper's death is noticed.** Whichever wrappers die, if one survives, then some survivor's neighbor is
a dead one. Each time that a wrapper reads the records, it checks its neighbor's lock, and asks for a turn
to repair the ring if that's free. Its repair checks every logger in the ring, and treats a free wrapper's
lock as a crash. It tries to start a new wrapper, unless that logger is now given up on, and it tries to
save. No wrapper leaves without a last repair, unless FOLDER is gone or has been renamed.

**A logger's crash is noticed.** Once a logger and all that it started have ended, its wrapper asks for a
turn, and saves that as a crash unless the exit code was 0. A refill that the run had earned is saved first.
This doesn't cover a wrapper that was told to exit, or whose lock file was replaced. If a `stop` or a
`restart` is saved first, even an earlier crash goes unrecorded.
*It's only tested* that `restart` waits up to 3 s to avoid that.

**A logger is never started twice at once.** It's started only after an exclusive lock in its name has been
taken. It's handed that lock, and is started so that it ends if its wrapper dies.
*It's only tested* that the lock lasts as long as the logger does, that each name has its own lock files,
and what happens if one is removed. There are still [two ways to get a second copy](#two-ways-to-get-a-second-copy).

**A stopped logger stays stopped.** If `stop` succeeds, it has saved every logger that it was given as
stopped. Only `resume` lifts a stop, and only for the loggers that it's given. An edit to ring.json keeps
the stop, as long as it still lists that logger. Records that can't be read are never taken for missing
ones. A logger is started only if its record said waiting when that same turn began. A wrapper that finds
its logger stopped and still alive sends it SIGTERM, and kills it when its time is up.
*It's only tested* how long that time is, and that `stop` waits for it.

**A logger has one allowance.** A crash is charged once, and in the same way whoever reports it. A neighbor
or a command charges a logger only on finding its wrapper's lock free. Only a steady run or `resume` refills
the allowance. An edit to ring.json keeps what was spent, as long as it still lists that logger. A started
logger goes straight back to waiting for free only if `restart` was given it, or a command found no wrapper
of the ring alive. Without a steady run or a command, a logger's record allows at most `restarts` + 1
starts. A run stops being timed once the system says that its process is gone.
*It's only tested* that a run is otherwise timed rightly, to see whether it's steady or ready.

**A restart that you ask for is free.** Asking a logger to restart puts it back to waiting, unless it's
stopped, and changes neither of its counts. `restart` asks only loggers that it was given. Unless it has
found a wrapper of the ring alive, it has first found or started one for each. Like `start`, it may also
charge any logger whose wrapper has died. It changes no file until ring.json and the names have been
accepted. A wrapper that finds its logger waiting and still alive sends it SIGTERM, and records nothing of
that end, unless the wrapper itself was told to exit.
*It's only tested* that every named logger is asked, that the restart is saved and goes through if the
command is killed, that the command waits for the old process, and what it prints.

**A command leaves new wrappers to the live ones.** It starts one itself only if it has just found no
wrapper alive, or its wait for them to do it has run out.
*It's only tested* how long that wait is, that a wrapper and its logger inherit the environment and outlive
the caller, and what follows a rename of FOLDER.

**A logger that goes quiet is charged once.** A wrapper decides to charge its live logger exactly when its
quiet time is past `quiet_seconds`, unless it was told to exit or has a refill to save first. Once that
crash is on record, the end of that run isn't charged again. Quiet time goes back to 0 when the wrapper finds
a sign, or a need that's down, and is counted only up to its latest look for signs. A logger with
`quiet_seconds` is recorded as running only after a sign, and as steady only after a sign that came
`steady_seconds` or more into its run. A look at `writes` counts only once it has finished, or its count of
time with no answer has reached 30 s.
*It's only tested* that this count is kept rightly, that signs are found and timed, that looks come often
enough, that a slow one holds nobody else up, and that SIGTERM comes only after the save.

**A logger's needs come first.** It's started only if each of them was *seen running* in that same turn.
That means that the need was on record as running, its own lock and its wrapper's were held, and the system
didn't say that its process was gone. A need may still crash just after that. When a wrapper has found all
of the needs running and nothing else in the way, it decides to start its logger.
*It's only tested* that it does find them.

**A bad ring.json doesn't keep the ring down.** If `start` gets its turn and the records list loggers, it
goes on to start the ring whatever is wrong with that file. It uses either all of an accepted file or exactly
the saved settings. A file that leaves out a logger that's still in the ring isn't accepted.
*It's only tested* what the exit code is, and that `resume` changes nothing.

**A log that can't be opened costs nothing.** A logger is put on record as started only after its log has
been opened, and only a started logger can be charged.
*It's only tested* that it starts later, and what `status` says meanwhile.

**The history shows what happened.** A start is saved before it's made. Each event that changes a record
adds one line to the history. The line names the logger, and for a crash says whether it's restarted or given
up on. The change isn't saved until its line has been written and synced. The history is only appended to,
except to take out a change that the records don't show as saved. What's picked for that lies past where the
change began, and is only its own text or zeros.
*It's only tested* what's left after a power cut, a rotation or an edit, and what `status` and `history` print.

**`status` looks before it says that all is well.** Each logger has to be on record as stopped or exited, or
be seen running as above. One that's still starting is judged by its locks alone.
*It's only tested* that this becomes the exit code, and that `status` raises no false alarm.

## What's only tested
Besides the parts named above, these are only tested:
- ring.json is read rightly and put in order, and the records read back as they were written.
- Every process locks the same folder for a turn.
- A planned end that came before a command is told from one that came after.
- Commands wait only so long for a frozen wrapper, and each wrapper looks at every lock each 10 s.
- Signals do what's expected to real processes.

The rules for the settings, such as what a name may be, are checked at run time whenever they're read. A
name's length is checked only in ring.json.

The tests in src/scenes/ run the program on a simulated machine, with kills, frozen wrappers, power cuts, a
full disk and racing commands. One plays generated seasons of these, and after each step compares the
states, the counts and the history with a plain model's.

The scripts in test/ use real processes. They kill them at random while checking for a second copy, race
signals against commands, let loggers go quiet, restart them, run commands from loggers and other shells,
rename and copy FOLDER, slow `writes` down with `strace`, and have one survivor bring back a ring of 100.

`stet test --scripts` runs all of those. It doesn't run the scripts in slow/, which try 3,000,000 files and
90 s of slow answers. A mount that hangs is only imitated, and an earlier release's wrappers are tried only
by hand.

## Rare limits
### Wrappers that are frozen or held up
`start`, `resume` and `restart` undo a planned end that came before they began. One that comes after they've
returned stands. One that comes during the command, or while that wrapper is frozen or held up, may go either
way. That's because a command waits 3 s in all for the wrappers to answer, and then returns without them.

If a wrapper is frozen during its turn, those commands can do nothing, and exit with 1 after about 5 s.

If no live wrapper starts a new one within 3 s, the command does. That wrapper, and any that it starts, then
have the caller's environment. If the caller is a logger, they end when it does.

### A `restart` that's interrupted
Once `history` shows `NAME: asked to restart`, the wrappers see the restart through, whatever becomes of the
command. If they've all died meanwhile, the command brings the ring back itself, or says why it can't and
exits with 1.

### Commands that a logger runs
One of the ring's own loggers may run a command, with the same lasting effect as from your shell. So may a
logger of another ring, for as long as one wrapper of this ring is alive. If none is, the new wrappers
descend from that caller. They get its environment, and end "as planned" when it ends. So bring a ring up
from your shell or at boot.

### A slow or huge `writes`
A wrapper finds signs by a *look*, which goes over every file in `writes`. The next look begins within half
a second. However long one takes, it holds up no other logger and no command. But it has these effects:

- A hang may be noticed late, since a look that's under way isn't silence. Noticing it takes a whole look
  that began after the time was up, which can add the length of about four looks.
- The logger's own start waits for one look, to see what's there already. It counts as running only after
  another.
- After 30 s with no answer, the place can't be looked at, and the wrapper's log says so. All of that time
  is then quiet time, even if just one file has hung, and a start that was waiting goes ahead. Any answer,
  such as a part of a listing or one file's size, begins the 30 s again.

With 100,000 files, a hang went on record 1.5 s after its time was up. With 3,000,000, a look took 15 to
20 s, a whole processor and up to 700 MB, and a hang went on record 35 to 50 s late. So clear out old
readings.

### Links to FOLDER, and renaming it
FOLDER may be a symbolic link, but ring.json and logs/ can't be links that lead out of it.

Renaming FOLDER, or a folder above it, ends the ring. Each wrapper ends its logger as a `stop` would, records
nothing and leaves, and `status` then shows the loggers as down. If you put the old name back before a logger
has ended, that end counts as the logger's own, and so may be a crash.

`start`, `resume` or `restart` on the new name waits for the old wrappers to leave. It then brings the ring
back as after a power cut, with nothing charged. It exits with 1 if an old wrapper is still there 10 s after
its `stop_seconds`. Run it from outside the ring, since a logger would be ended while it waited.

### Editing the history
If you replace history.log while the ring is up, do it under `flock FOLDER`. Otherwise your copy may miss an
entry that's being added.

A change that's cut short, as by a kill or a power cut, leaves no line. `history` leaves it out, and the next
change removes it. But its text stays in two cases:
- You edit the file before that next change, and the text is then incomplete, altered, nearer the start or
  in another file.
- Your own text follows it, and there's no room to make a new copy of the file.

### Two ways to get a second copy
logring uses no control groups, so it knows that a logger is gone only by its lock.

The first way is that a logger's `stet-exec` process is killed, and a helper has closed descriptor 3. That
process is the logger's parent, and ends whatever the logger has started. Descriptor 3 is the lock. With both
gone, the helper lives on beside the next copy. To avoid it, never kill `stet-exec`. Use `stop`, or signal the
logger or its wrapper. And have helpers keep descriptor 3, which Python's `subprocess` closes unless it's given
`pass_fds=[3]`.

The second way is that lock files are replaced while they're held, as by a reinstall or a restore from a
backup. The old wrapper ends its logger, but a new copy may start before that one has ended. To avoid it, run
`stop FOLDER --all`, and see that succeed, before you replace FOLDER or anything in locks/.

## Upgrading from an earlier release
Replacing the program doesn't disturb a ring, and every command works with its wrappers. But they stay the old
ones, as do all that are started while one is alive. To replace them:

1. Replace the program, and note in `status` which loggers are in use.
2. Run `stop FOLDER --all`, and see it succeed.
3. Make any edit to ring.json, and `resume` those loggers. That refills their allowances. `resume --all` would
   lift your earlier stops too.

Until then, the old wrappers keep the faults of their release, which may include these:
- They cut off whatever you add to history.log, and the text of a change of theirs that was cut short stays.
- They take a slow `writes` for silence.
- They may have several environments already. And only a new wrapper's watcher starts it in time, so the
  command steps in if that one is held up.
- They don't answer commands, which then wait the whole 3 s.
- Those from before `quiet_seconds` and `writes` can't read records that have either setting.

If one of those settings was taken up too soon, the loggers run on, but the old wrappers restart and stop
nothing, and their logs say that the records are damaged. Take the setting out and run `start`, and then
upgrade as above. Once a logger has gone quiet, an earlier release may no longer be able to read the records.
