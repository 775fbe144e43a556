# logring

Keeps a group of data loggers alive on Linux without a supervisor.

Each logger has a wrapper, which holds a file lock and waits on the next wrapper's. When that lock
comes free, the shared records say whether the exit was planned. If it was, the ring closes around
the gap. If it wasn't, the watcher charges the crash to that logger's allowance and starts a new
wrapper, which starts the logger once its prerequisites are running. A logger that crashes by itself
is restarted by its own wrapper, from the same allowance.

## Try it
Build it with `stet release -o out/logring`, and put out/ on your PATH.

```sh
mkdir plant
cat > plant/ring.json <<'END'
{"loggers": [
  {"name": "bus", "command": ["sleep", "3600"]},
  {"name": "dryer", "command": ["sh", "-c", "while date; do sleep 5; done"], "needs": ["bus"]},
  {"name": "silo", "command": ["false"], "restarts": 1}
]}
END
logring start plant; sleep 3
kill -9 $(cat plant/locks/dryer.wrapper); sleep 3
logring status plant
logring history plant
logring stop plant --all
```
```text
LOGGER  STATE     PID   WRAPPER  WATCHES  ALLOWANCE    RESTARTS  NOTE
bus     running   4112  4105     dryer    0 of 5 used  0
dryer   running   4131  4129     bus      1 of 5 used  1         last crash: its wrapper died
silo    given-up  -     -        -        1 of 1 used  1         last crash: exit code 1
```

| Command | What it does |
|-|-|
| `check FOLDER` | Checks ring.json, and prints the order that loggers start in. |
| `start FOLDER` | Starts every logger that wasn't stopped or given up on. Run it at boot. It's safe to repeat. |
| `stop FOLDER NAME...` | Stops those loggers, or with `--all` every one, and waits until they've ended. |
| `resume FOLDER NAME...` | Brings back those that were stopped, exited or given up on, with a full allowance. It takes `--all` too. |
| `status FOLDER` | Prints the table above. Exits with 3 if a logger is down, waiting or given up on. |
| `history FOLDER` | Prints each start, crash and stop, with who reported it in brackets. |

A failure exits with 1, and a wrong command line with 2.

## Settings
An edit to ring.json is taken up by the next `start` or `resume`.

| Field | Default | Meaning |
|-|-|-|
| `name` | | ASCII letters, digits, `-` and `_`, not beginning with `-`. |
| `command` | | The program and its arguments. It runs in FOLDER, and has to stay in the foreground. |
| `needs` | `[]` | The loggers that have to be running before this one starts. |
| `restarts` | 5 | Its allowance. The crash after that many restarts gives up on it. |
| `steady_seconds` | 600 | A run this long refills the allowance. |
| `ready_seconds` | 1 | How long after its start it counts as running. |
| `pause_seconds` | 1 | The wait before a restart. |
| `stop_seconds` | 10 | The time between SIGTERM and SIGKILL. |

FOLDER has to be on a local disk, and whoever can write there can choose what runs. Each logger's
output goes to logs/NAME.log, and its wrapper's complaints to logs/NAME.wrapper.log. You may rotate
those and history.log, but leave locks/ and records.json alone. NOTES.md has the finer rules.

## What's proved
- **Every crash has a witness.** Whichever wrappers die, if one survives, then some survivor's
  neighbor is a dead one. That the survivor then sees the free lock and repairs the ring is only tested.
- **No start without the lock.** A wrapper starts a logger only after it has taken an exclusive lock
  and saved the records. That the lock lasts as long as the logger does is only tested.
- **Stopped stays stopped.** No event but `resume` changes a stopped logger's state, neither a wrapper
  nor `start` reports that event, and an edited plan keeps the state. A wrapper never decides to start
  a logger whose record says stopped.
- **One allowance.** A crash is charged once, by a rule that isn't told who reports it. Without a
  steady run or an operator's command, a logger's record allows at most `restarts` + 1 starts.
- **Prerequisites first.** A wrapper decides to start a logger only when all that it needs were found
  running. Finding that out is only tested.

## What's only tested
Also only tested are reading ring.json, saving the records and their history, and all handling of
processes and signals. The tests in src/ run the program on a simulated machine, with kills, power
cuts, a full disk and racing commands. The scripts in test/ use real processes: they kill them at
random while checking for a second copy, and have one survivor bring back a ring of 100.
