# logring

Keeps a group of data loggers alive on Linux without a supervisor.

Each logger has a wrapper, which holds a file lock and waits on the next wrapper's. When that lock
comes free, the shared records say whether the exit was planned. If it was, the ring closes around
the gap. If it wasn't, the watcher charges the crash to that logger's allowance and starts a new
wrapper, which starts the logger once its prerequisites are running. A logger that crashes by itself
is restarted by its own wrapper, from the same allowance. So is one that hangs, if it's given
`quiet_seconds`.

## Try it
Build it with `stet release -o out/logring`, and put out/ on your PATH.

```sh
mkdir plant
cat > plant/ring.json <<'END'
{"loggers": [
  {"name": "bus", "command": ["sleep", "3600"]},
  {"name": "dryer", "command": ["sh", "-c", "while date; do sleep 5; done"], "needs": ["bus"]},
  {"name": "silo", "command": ["false"], "restarts": 1}
]}
END
logring start plant; sleep 3
kill -9 $(cat plant/locks/dryer.wrapper); sleep 3
logring status plant
logring history plant
logring stop plant --all
```
```text
LOGGER  STATE     PID   WRAPPER  WATCHES  ALLOWANCE    RESTARTS  NOTE
bus     running   4112  4105     dryer    0 of 5 used  0
dryer   running   4131  4129     bus      1 of 5 used  1         last crash: its wrapper died
silo    given-up  -     -        -        1 of 1 used  1         last crash: exit code 1
```

| Command | What it does |
|-|-|
| `check FOLDER` | Checks that `resume` would accept ring.json, and prints the order that loggers start in. |
| `start FOLDER` | Starts every logger that wasn't stopped or given up on. Run it at boot. It's safe to repeat. Exits with 3 if it had to use the saved settings. |
| `stop FOLDER NAME...` | Stops those loggers, or with `--all` every one, and waits until they've ended. |
| `resume FOLDER NAME...` | Brings back those that were stopped, exited or given up on, with a full allowance. It takes `--all` too. |
| `restart FOLDER NAME...` | Gives those loggers new processes, or with `--all` every one, at no cost to their allowances. A stopped one stays stopped. |
| `status FOLDER` | Prints the table above. Exits with 3 if a logger is down, waiting or given up on. |
| `history FOLDER` | Prints each start, crash and stop, with who reported it in brackets. |

A failure exits with 1, and a wrong command line with 2.

A *planned end* is SIGTERM to a wrapper, or a logger's exit with 0. `start`, `resume` and `restart` undo
one that came before they began. One that comes after they've returned stands until the next of them. One
that comes during the command, or while that wrapper is frozen or held up, may go either way: a command
waits 3 s in all for the wrappers to answer, and then returns without them. If a wrapper is frozen
while it's changing the records, the command can do nothing, and exits with 1 after about 5 s.

SIGTERM that reaches a logger before its wrapper can count as a crash, and so spend its allowance or give up
on it. **So a shutdown should signal the wrappers first,** and let them end their loggers. Their process ids
are in `status`, and in locks/NAME.wrapper.

## Restarting a logger
After you recalibrate a probe or change a command, run `logring restart plant dryer`. It takes up
ring.json as `resume` does, and changes nothing if that's refused or a name is unknown.

The logger gets SIGTERM, and SIGKILL after `stop_seconds`. However it ends, that's neither a crash nor a
planned end. It starts again once its `needs` are running, and waits its `pause_seconds` first if it has
used any of its allowance. Its dependents run on. One that has exited or was given up on is started too,
with no refill, so the next crash may give up on it again.

The command returns once the old processes have ended, and doesn't wait for the new ones, so check
`status`. It prints `NAME restarted` for each, in the order that they start in, and says why of any
other. It exits with 1 if one is still there 10 s after its `stop_seconds`. Once `history` shows
`NAME: asked to restart`, the wrappers see the restart through, whatever becomes of the command. If they've
all died meanwhile, the command brings the ring back itself, or says why it can't and exits with 1.

## The ring's environment, and who may run a command
A ring has one environment, that of the `start`, `resume` or `restart` that brought it up when no wrapper
was alive. Every logger gets it, whoever restarts it, because a later command has a live wrapper start
any new one. It's only inherited, and is never saved or printed.

**To change it,** run `stop FOLDER --all`, see it succeed, and `resume` the loggers from a shell that has
the new one. `restart --all` isn't enough. To keep the stops and the counts, send SIGTERM to every wrapper
instead, wait until they've all gone, and run `start`.

One of the ring's own loggers may run a command, with the same lasting effect as from your shell. There
are three limits:
- **A caller in another ring.** If no wrapper of this ring is alive, the new ones descend from that
  caller. They get its environment, and end "as planned" when it ends. So bring a ring up from your shell
  or at boot. After that, such a caller is safe for as long as one wrapper is alive.
- **Wrappers that are all held up.** If none starts the new wrapper within 3 s, the command does. That
  wrapper, and any that it starts, then have the caller's environment, and end with a caller that's a logger.
- **Wrappers of an earlier release** may have several environments already. And only the new one's
  watcher acts in time, so the command steps in if that one is held up.

## Settings
An edit to ring.json is taken up by the next `start`, `resume` or `restart`. Stop a logger before you
take it out.

If ring.json is missing, unreadable or refused, `start` takes no part of the edit, and brings back the
ring with the settings that it last saved. It says so on standard error, with what's wrong, and exits
with 3. If no loggers are saved, or the records are damaged, it starts nothing and exits with 1.
`resume` and `restart` refuse such a file, and change nothing.

| Field | Default | Meaning |
|-|-|-|
| `name` | | Up to 243 ASCII letters, digits, `-` and `_`, not beginning with `-`. |
| `command` | | The program and its arguments. It runs in FOLDER, and has to stay in the foreground. |
| `needs` | `[]` | The loggers that have to be running before this one starts. |
| `restarts` | 5 | Its allowance. The crash after that many restarts gives up on it. |
| `steady_seconds` | 600 | A run this long refills the allowance. A refill takes `ready_seconds` as well, if that's longer. |
| `ready_seconds` | 1 | How long after its start it counts as running. |
| `pause_seconds` | 1 | The wait before a restart. |
| `stop_seconds` | 10 | The time between SIGTERM and SIGKILL. |
| `quiet_seconds` | | The longest that it may go without a sign of life. More than 0. Without it, a hang isn't noticed. |
| `writes` | | The file or folder where it puts its readings, relative to FOLDER or absolute. It needs `quiet_seconds`. |

FOLDER has to be on a local disk, and whoever can write there can choose what runs. It may be a
symbolic link, but ring.json and logs/ can't be links that lead out of it. Each logger's output goes
to logs/NAME.log, and its wrapper's complaints to logs/NAME.wrapper.log. They keep those open, so rotate
them by copying and truncating. Leave locks/, records.json and history.pending alone. NOTES.md has the
finer rules.

**history.log is yours to edit.** Rotate it by renaming it, join the parts up again, or add notes. What you
put there is kept, `history` prints it, and the next entry begins on a new line. If you replace the file
while the ring is up, do it under `flock FOLDER`, or your copy may miss an entry that's being added.

A change that's cut short, as by a kill or a power cut, leaves no line: `history` leaves it out, and the next
change removes it. But its text stays:
- if you edit the file before that next change, and the text is then incomplete, altered, nearer the start
  or in another file;
- if your own text follows it, and there's no room to make a new copy of the file;
- if the change was an earlier release's.

Wrappers of an earlier release still cut off whatever you add, so replace them first, as below.

**Renaming FOLDER,** or a folder above it, ends the ring. Each wrapper ends its logger as a `stop` would,
records nothing and leaves, and `status` then shows the loggers as down. `start`, `resume` or `restart` on
the new name waits for that, and brings the ring back as after a power cut, with nothing charged. It exits
with 1 if an old wrapper is still there 10 s after its `stop_seconds`. Run it from outside the ring, since
a logger would be ended while it waited. If you put the old name back before a logger has ended, that end
counts as the logger's own, and so may be a crash.

While a logger's log can't be opened, its start waits and costs no allowance, and `status` says why.
It starts by itself once the log can be opened, if any wrapper is alive.

## A logger that goes quiet
A *sign of life* is anything that the logger prints, even once its log has been rotated, moved or
removed. With `writes`, printing doesn't count. A sign is then that file appearing, or changing its
size or its time of modification, or for a folder, any file directly in it doing so. It may be a link,
needn't exist yet, and is never changed. What was there before the run is no sign, and nor is a file
that goes away or can't be looked at.

**Changes that someone else makes may count,** and so hide a hang or refill an allowance. Give each
logger a file or a folder of its own, and not FOLDER itself, where others make files. Emptying a log, as a
rotation does, begins the count afresh.

Quiet time runs from the start of the run, or from its latest sign, whatever the clock is set to. It
doesn't run while one of the logger's `needs` isn't running. It begins afresh when they all are, and
when an edit to either setting is taken up. Within 2 s of the time being up, unless its wrapper is held
up or `writes` is slow, the logger is put on record as `crashed (it went quiet)`. Only once that's saved does it get
SIGTERM, and then SIGKILL. However it ends, that's one crash.

Such a logger counts as running only once it has given a sign, and has lasted `ready_seconds`. Its run
is steady only once it has given a sign after both that and `steady_seconds`.

**Choosing `quiet_seconds`.**
- Make it well above the longest gap between signs, and above the time to the first one. Many programs
  hold back what they write to a file, so have the logger flush each reading.
- A prerequisite that hangs counts as running until its own time is up. So give it `quiet_seconds` too,
  and give each dependent more than that one's, plus 2 s, plus the dependent's own longest gap.
  Otherwise the dependent is charged for its prerequisite's hang.
- Only a logger's own `needs` hold its count. List every logger that its readings depend on.
- A prerequisite has to give signs by itself, since its dependents wait for its first one.

**A slow `writes`.** A look goes over every file there, and the next begins within half a second. It holds
up no other logger and no command, however long it takes. But:
- **A hang may be noticed late,** since a look that's under way isn't silence. It takes a whole look that
  began after the time was up, which can add the length of about four looks.
- **The logger's own start waits for one look,** to see what's there already. It counts as running only
  after another.
- **After 30 s with no answer, the place can't be looked at,** and the wrapper's log says so. Any answer,
  such as a part of a listing or one file's size, begins the 30 s again. All of that time is then quiet
  time, even if just one file has hung, and a start that was waiting goes ahead.

With 100,000 files, a hang went on record 1.5 s after its time was up. With 3,000,000, a look took 15 to
20 s, a whole processor and up to 700 MB, and a hang went on record 35 to 50 s late. So clear out old
readings.

## Upgrading
Replacing the program doesn't disturb a ring, and every command works with its wrappers. But they stay the
old ones, as do all that are started while one is alive. They cut off what you add to history.log, and take
a slow `writes` for silence. Those from before `quiet_seconds` and `writes` can't read records that have
either setting. To replace them:

1. Replace the program, and note in `status` which loggers are in use.
2. Run `stop FOLDER --all`, and see it succeed.
3. Make any edit to ring.json, and `resume` those loggers. That refills their allowances. `resume --all` would lift
   your earlier stops too.

If one of those settings was taken up too soon, the loggers run on, but the old wrappers restart and stop nothing,
and their logs say that the records are damaged. Take it out and run `start`, and then upgrade as above.
Once a logger has gone quiet, an earlier release may no longer be able to read the records.

## Two ways to get a second copy
logring uses no control groups, so it knows that a logger is gone only by its lock.

- **A logger's `stet-exec` process is killed, and a helper has closed descriptor 3.** That process is
  the logger's parent, and ends whatever the logger has started. Descriptor 3 is the lock. Without
  either, the helper lives on beside the next copy. To avoid it, never kill `stet-exec`: use `stop`, or
  signal the logger or its wrapper. And have helpers keep descriptor 3, which Python's `subprocess`
  closes unless it's given `pass_fds=[3]`.
- **Lock files are replaced while they're held,** as by a reinstall or a restore from a backup. The
  old wrapper ends its logger, but a new copy may start before that one has ended. To avoid it, run
  `stop FOLDER --all`, and see it succeed, before you replace FOLDER or anything in locks/.

## What's proved
The proofs are about one process at a time: what it decides, and which calls it makes. A *turn* is the
time for which a process has the records locked. Three gaps apply to every rule below:

- It's taken on trust that Linux's locks keep other processes out, and that wrappers get time to run.
- How soon things happen, and that the calls succeed, are only tested. A wrapper that can't look at a
  lock or save the records may get no further until it can.
- That commands and wrappers together get a logger running, and leave the others running, is only
  tested.

The rules:

- **A wrapper's death is noticed.** Whichever wrappers die, if one survives, then some survivor's
  neighbor is a dead one. Each time that a wrapper reads the records, it checks its neighbor's lock, and
  asks for a turn to repair the ring if that's free. A repair checks every logger in the ring, and treats
  a free wrapper's lock as a crash. It tries to start a new wrapper, unless that logger is now given up
  on, and to save. No wrapper leaves without a last repair, unless FOLDER is gone or has been renamed.
- **A logger's crash is noticed.** Once a logger and all that it started have ended, its wrapper asks for
  a turn, and saves that as a crash unless the exit code was 0. A refill that the run had earned is saved
  first. This doesn't cover a wrapper that was told to exit, or whose lock file was replaced. And if a
  `stop` or a `restart` is saved first, even an earlier crash goes unrecorded. `restart` waits up to 3 s
  to avoid that, which is only tested.
- **Never twice at once.** A logger is started only after an exclusive lock in its name has been
  taken. It's handed that lock, and is started so that it ends if its wrapper dies. That the lock
  then lasts as long as the logger does, that each name has its own lock files, and what happens if
  one is removed, are only tested. The two ways above can still start a second copy.
- **Stopped stays stopped.** If `stop` succeeds, it has saved every logger that it was given as stopped.
  Only `resume` lifts a stop, and only for the loggers that it's given. An edit to ring.json keeps the
  stop, as long as it still lists that logger. Records that can't be read are never taken for missing
  ones. A logger is started only if its record said waiting when that same turn began. A wrapper that
  finds its logger stopped and still alive sends it SIGTERM, and kills it when its time is up. The
  length of that time, and that `stop` waits for it, are only tested.
- **One allowance.** A crash is charged once, and in the same way whoever reports it. A neighbor or a
  command charges a logger only on finding its wrapper's lock free. Only a steady run or `resume` refills
  the allowance. An edit to ring.json keeps what was spent, as long as it still lists that logger. A
  started logger goes straight back to waiting for free only if `restart` was given it, or a command
  found no wrapper of the ring alive. Without a steady run or a command, a logger's record allows at most
  `restarts` + 1 starts. A run stops being timed once the system says that its process is gone. The rest
  of timing it, to see whether it's steady or ready, is only tested.
- **A restart on request.** Asking a logger to restart puts it back to waiting, unless it's stopped, and
  changes neither of its counts. `restart` asks only loggers that it was given. Unless it has found a
  wrapper of the ring alive, it has first found or started one for each. Like `start`, it may also charge any logger whose wrapper has
  died. It changes no file until ring.json and the names have been accepted. A wrapper that finds its
  logger waiting and still alive sends it SIGTERM, and records nothing of that end, unless the wrapper
  itself was told to exit. The rest is only tested: that every named logger is asked, that the restart is
  saved and goes through if the command is killed, the wait for the old process, and what's printed.
- **Who starts a wrapper.** A command starts one only if it has just found no wrapper alive, or its wait
  for them to do it has run out. The length of that wait, that a wrapper and its logger inherit the
  environment and outlive the caller, and all that follows a rename, are only tested.
- **Going quiet.** A wrapper decides to charge its live logger exactly when its quiet time is past
  `quiet_seconds`, unless it was told to exit or has a refill to save first. Once that crash is on
  record, the end of that run isn't charged again. Quiet time goes back to 0 when the wrapper finds a
  sign, or a need that's down, and is counted only up to its latest look. A logger with `quiet_seconds`
  is recorded as running only after a sign, and as steady only after a sign that came `steady_seconds`
  or more into its run. A look at `writes` counts only once it has finished, or its count of time with no
  answer has reached 30 s. Keeping that count, finding the signs and timing them, looking often enough, that
  a slow look holds nobody else up, and that SIGTERM comes only after the save, are only tested.
- **Prerequisites first.** A logger is started only if each logger that it needs was *seen running* in
  that same turn: it was on record as running, its own lock and its wrapper's were held, and the system
  didn't say that its process was gone. One may still crash just after that look. That a logger does
  start once its needs are running is proved of the wrapper's decision, and only tested of its looks.
- **A bad ring.json.** If `start` gets its turn and the records list loggers, it goes on to start the
  ring whatever is wrong with that file. It uses either all of an accepted file or exactly the saved
  settings, and a file that leaves out a logger that's still in the ring isn't accepted. The exit code,
  and that `resume` changes nothing, are only tested.
- **A log that can't be opened.** A logger is put on record as started only after its log has been
  opened, and only a started logger can be charged. That it starts later, and what `status` says
  meanwhile, are only tested.
- **The records show it.** A start is saved before it's made. Each event that changes a record adds one
  line to the history. The line names the logger, and for a crash says whether it's restarted or given up
  on. The change isn't saved until its line has been written and synced. The history is only appended
  to, except to take out a change that the records don't show as saved. What's picked for that lies past
  where the change began, and is only its own text or zeros. What's left after a power cut, a rotation or
  an edit is only tested, and so is what `status` and `history` print.
- **`status` finds all well** only if each logger is on record as stopped or exited, or was seen running
  as above. One that's still starting is judged by its locks alone. Turning that into an exit code, and
  that it raises no false alarm, are only tested.

## What's only tested
Also only tested are reading ring.json and putting it in order, writing the records as JSON and
reading them back, that every process locks the same folder for a turn, whether a planned end came
before or after a command, how long commands wait for a frozen wrapper, the look at every lock
each 10 s, and what signals do to real processes. The rules for the settings, such as what a name may
be, are checked at run time whenever they're read. A name's length is checked only in ring.json.

The tests in src/ run the program on a simulated machine, with kills, frozen wrappers, power cuts, a
full disk and racing commands. One plays generated seasons of kills, hangs, commands and spoiled edits,
and after each step compares the states, the counts and the history with a plain model's. The scripts
in test/ use real processes: they kill them at random while checking for a second copy, race signals
against commands, let loggers go quiet, restart them, run commands from loggers and other shells, rename
FOLDER, slow looks down with `strace`, and have one survivor bring back a ring of 100. slow/huge_folder.py
tries 3,000,000 files, and isn't part of `stet test`. A mount that hangs is only imitated, and an earlier
release's wrappers are tried only by hand.
