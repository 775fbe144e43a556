# Notes

## Open questions
- **Is exit code 0 a planned exit?** It's taken as one, so that logger isn't restarted. A logger that
  exits with 0 when its device goes away needs a script around it that exits with 1.
- **Who restarts a logger whose wrapper is still alive?** Its own wrapper does, from the same shared
  allowance that a neighbor would use. If wrappers left with their loggers, one fault that crashed
  every logger would leave nobody to notice. A neighbor steps in when the wrapper itself dies.
- **Does "what is needed" include a fallen logger's dependents?** It's taken to mean only what has
  fallen. A dependent that is still running is left alone, so that it loses no data.
- **Does SIGTERM to a wrapper count as a deliberate stop?** The ring doesn't restart that logger, but
  the next `start` does, since a shutdown sends SIGTERM to every wrapper. Only `stop` outlasts `start`.

## Rules that must always hold
1. While one wrapper survives, every crashed member is noticed.
2. A logger is never started twice at once.
3. A logger that I stopped stays stopped, until I resume it.
4. A logger's restart allowance is the same whichever neighbor does the restarting.
5. A logger isn't started until the loggers that it needs are running.
6. The records show every restart, and every logger that was given up on.
