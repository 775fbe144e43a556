// Looks for a logger's signs of life.
import io
import ./folder { Folder }
import ./locks
import ./member { Member }
import ./plan { Logger }
import ./quiet { Finding, Look, Needs }
import ./readings { Readings }
import ./ring
import ./surveys { Seen }

pub type Lookout {
  log: io.File,  // The file that the logger was given, whatever has become of its name.
  printed: Seen? = none,
  readings: Readings? = none,
  last_look: MonotonicTime,
  next_look: MonotonicTime,
}

// Call this just before the logger starts, since what's there already is no sign. If it has
// `writes`, `readings` has had its first look.
pub fn Lookout.new(take log: io.File, take readings: Readings?) -> Lookout {
  now = Clock.monotonic()
  var lookout = Lookout { log, readings, last_look: now, next_look: now }
  if lookout.readings is none { _ = lookout.look_at_log(now) }
  lookout
}

// Slow looks are spaced out. One that's skipped, or isn't over within `wait`, knows no more than
// the last one did.
pub fn Lookout.look(
  edit self,
  folder: Folder,
  logger: Logger,
  is_urgent: Bool,
  wait: Duration,
) -> Look {
  // So a look that's still under way adds no quiet time.
  claim if Readings.look returned none { result.began == old @last_look }

  began = Clock.monotonic()
  if began < @next_look and not is_urgent { return @no_news() }
  @next_look = began

  if @readings?.writes != logger.writes {
    @readings = logger.writes.map(writes => Readings(writes))
  }

  look = match edit @readings {
    some(place) => place.look(folder, wait) else return @no_news()
    none => Look { began, finding: @look_at_log(began), ended: Clock.monotonic() }
  }

  @last_look = look.began
  @next_look = look.ended + (@readings?.pause else 0s)
  look
}

fn Lookout.no_news(self) -> Look {
  Look { began: @last_look, ended: Clock.monotonic(), finding: :nothing }
}

// What to say in the wrapper's log.
pub fn Lookout.problem(self) -> Text? {
  place = try @readings
  if place.stalled_since is none { return none }
  "{place.writes} has given no answer for {readings.silence_limit.seconds()} s, so it can't be looked at"
}

fn Lookout.look_at_log(edit self, began: MonotonicTime) -> Finding {
  stat = @log.stat() catch _ { return :nothing }
  now = surveys.seen(stat, began)
  before = replace(edit @printed, now) else return :nothing
  if now.mark == before.mark { return :nothing }

  // A rotation empties the log, and may take a new line with it.
  if stat.size == 0 { :doubt } else { :sign(before.at) }
}

// Returns none if one of them isn't running.
pub fn running_needs(folder: Folder, members: [Member], logger: Logger) -> Needs? {
  claim if result is not none {
    every name in logger.needs {
      ring.record_of(members, name) is some(need) and need.state is :running(_)
    }
  }

  claim if result is not none { locks.is_alive never returned false }

  var needs: Needs = Map()
  for name in logger.needs {
    need = members[try ring.position_of(members, name)]
    :running(pid) = need.state else return none

    // A removed lock file mustn't hide a hang, so then the record has to do.
    if not (locks.is_alive(folder, need) catch _ { true }) { return none }
    needs[name] = pid
  }

  needs
}
