// Looks for a logger's signs of life.
import io
import ./folder { Folder }
import ./locks
import ./member { Member }
import ./plan { Logger }
import ./quiet { Finding, Look, Needs }
import ./readings { Readings, Seen }
import ./ring

pub type Lookout {
  log: io.File,  // The file that the logger was given, whatever has become of its name.
  printed: Seen? = none,
  readings: Readings? = none,
  last_look: MonotonicTime,
  next_look: MonotonicTime,
}

// Call this just before the logger starts, since what's there already is no sign.
pub fn Lookout.new(folder: Folder, logger: Logger, take log: io.File) -> Lookout {
  now = Clock.monotonic()
  var lookout = Lookout { log, last_look: now, next_look: now }
  _ = lookout.look(folder, logger, is_urgent: true)
  lookout
}

// Slow looks are spaced out. One that's skipped knows no more than the last one did.
pub fn Lookout.look(edit self, folder: Folder, logger: Logger, is_urgent: Bool) -> Look {
  began = Clock.monotonic()
  if began < @next_look and not is_urgent {
    return Look { began: @last_look, ended: began, finding: :nothing }
  }

  if @readings?.writes != logger.writes {
    @readings = logger.writes.map(writes => Readings(writes))
  }

  finding = match edit @readings {
    some(place) => place.look(folder, began)
    none => @look_at_log(began)
  }

  ended = Clock.monotonic()
  @last_look = began
  @next_look = ended + (@readings?.pause else 0s)
  Look { began, ended, finding }
}

fn Lookout.look_at_log(edit self, began: MonotonicTime) -> Finding {
  stat = @log.stat() catch _ { return :nothing }
  now = readings.seen(stat, began)
  before = replace(edit @printed, now) else return :nothing
  if now.mark == before.mark { return :nothing }

  // A rotation empties the log, and may take a new line with it.
  if stat.size == 0 { :doubt } else { :sign(before.at) }
}

// Returns none if one of them isn't running.
pub fn running_needs(folder: Folder, members: [Member], logger: Logger) -> Needs? {
  claim if result is not none {
    every name in logger.needs {
      ring.record_of(members, name) is some(need) and need.state is :running(_)
    }
  }

  claim if result is not none { locks.is_alive never returned false }

  var needs: Needs = Map()
  for name in logger.needs {
    need = members[try ring.position_of(members, name)]
    :running(pid) = need.state else return none

    // A removed lock file mustn't hide a hang, so then the record has to do.
    if not (locks.is_alive(folder, need) catch _ { true }) { return none }
    needs[name] = pid
  }

  needs
}
