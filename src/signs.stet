// Looks for a logger's signs of life.
import io
import system { FileTime }
import ./folder { Folder }
import ./locks
import ./member { Member }
import ./plan { Logger }
import ./quiet { Finding, Look, Needs }
import ./ring

// A time of modification is only compared for equality, so setting the clock doesn't matter.
data Mark { size: Int, modified: FileTime }

// A file had this mark at some moment after `at`.
data Seen { mark: Mark, at: MonotonicTime }

fn seen(stat: io.Stat, at: MonotonicTime) -> Seen {
  Seen { mark: Mark { size: stat.size, modified: stat.modified }, at }
}

pub type Lookout {
  log: io.File,  // The file that the logger was given, whatever has become of its name.
  printed: Seen?,
}

// Call this just before the logger starts, since what's there already is no sign.
pub fn Lookout.new(take log: io.File) -> Lookout {
  var lookout = Lookout { log, printed: none }
  _ = lookout.look_at_log(Clock.monotonic())
  lookout
}

pub fn Lookout.look(edit self) -> Look {
  began = Clock.monotonic()
  finding = @look_at_log(began)
  Look { began, ended: Clock.monotonic(), finding }
}

fn Lookout.look_at_log(edit self, began: MonotonicTime) -> Finding {
  now = seen(@log.stat() catch _ { return :nothing }, began)
  before = replace(edit @printed, now) else return :nothing
  if now.mark == before.mark { return :nothing }

  // A rotation empties the log, and may take a new line with it.
  if now.mark.size == 0 { :doubt } else { :sign(before.at) }
}

// Returns none if one of them isn't running.
pub fn running_needs(folder: Folder, members: [Member], logger: Logger) -> Needs? {
  var needs: Needs = Map()
  for name in logger.needs {
    need = members[try ring.position_of(members, name)]
    :running(pid) = need.state else return none

    // A removed lock file mustn't hide a hang, so then the record has to do.
    if not (locks.is_alive(folder, need) catch _ { true }) { return none }
    needs[name] = pid
  }

  needs
}
