// Looks for a logger's signs of life. Without `writes`, a look is one stat of its log. With it, a
// look may be slow or hang, so it takes this path, perhaps over many of the wrapper's rounds:
//
// 1. In each round the wrapper calls `Signs.look`, and the run's `Lookout` decides if one is due.
// 2. `Readings` (readings.stet) gives an `Order` to a thread, and waits a moment for it.
// 3. That thread (surveys.stet) goes over the files, compares them with the `Snapshot` from the
//    look before, and hands in a `Report` at the `Desk`.
// 4. `Readings` collects that, in this round or a later one, and returns a `Look`: what was found,
//    and when. If the place gives no answer for 30 s, it returns one that found nothing.
// 5. `Count` (quiet.stet) turns looks into quiet time, and duty.stet judges the logger by that.
//
// A run's first look takes steps 2 to 4 before the launch, only to make the first `Snapshot`.
import io
import ./folder { Folder }
import ./locks
import ./member { Member }
import ./plan { Logger }
import ./quiet { Count, Finding, Look, Needs }
import ./readings { Readings }
import ./ring
import ./surveys { Seen }

// How long a round waits for a look at `writes`, which then goes on without it. The one after a
// run's end gets longer, as it's the last chance to find a sign that earns a refill.
const look_patience = 100ms
const last_look_patience = 1s

// All that a wrapper knows of its logger's signs.
pub type Signs {
  first_look: Readings? = none,  // The look that a launch is waiting for.
  lookout: Lookout? = none,      // This lasts from a launch until the run's last look.
  pub readonly count: Count,     // The latest run's.
}

pub fn Signs.new() -> Signs { Signs { count: Count(Clock.monotonic()) } }

// What's in `writes` before a run is no sign. Finding that out may be slow, so call this before the
// turn, in each round until it returns true.
pub fn Signs.has_had_first_look(edit self, folder: Folder, logger: Logger) -> Bool {
  readings.follow_edit(edit @first_look, logger)
  edit first_look = @first_look else return true
  first_look.look(folder, look_patience) is not none
}

// It's only good for a launch that follows at once, so it's either taken for that or dropped.
pub fn Signs.take_first_look(edit self) -> Readings? { @first_look.take() }

pub fn Signs.drop_first_look(edit self) { @first_look = none }

// Call this once the logger has been started.
pub fn Signs.begin_run(edit self, take lookout: Lookout) {
  @lookout = lookout
  @count = Count(Clock.monotonic())
}

// Brings the count up to date. If the run has ended, this is its last look.
pub fn Signs.look(edit self, folder: Folder, members: [Member], name: Str, has_ended: Bool) {
  if edit @lookout is some(lookout) and ring.position_of(members, name) is some(at) {
    logger = members[at].logger
    if logger.quiet_seconds is none {
      @count.switch_off()
    } else {
      is_urgent = has_ended or @count.is_look_urgent(logger, Clock.monotonic())
      wait = if has_ended { last_look_patience } else { look_patience }
      look = lookout.look(folder, logger, is_urgent, wait)
      @count.add(logger, look, running_needs(folder, members, logger))
    }
  }

  if has_ended { @lookout = none }
}

// What to say in the wrapper's log.
pub fn Signs.problem(self) -> Text? {
  place = try @lookout?.readings
  if place.stalled_since is none { return none }
  "{place.writes} has given no answer for {readings.silence_limit.seconds()} s, so it can't be looked at"
}

// Where and when to look during one run.
pub type Lookout {
  log: io.File,  // The file that the logger was given, whatever has become of its name.
  printed: Seen? = none,
  readings: Readings? = none,
  last_look: MonotonicTime,
  next_look: MonotonicTime,
}

// Call this just before the logger starts, since what's there already is no sign. If it has
// `writes`, pass its first look.
pub fn Lookout.new(take log: io.File, take first_look: Readings?) -> Lookout {
  now = Clock.monotonic()
  var lookout = Lookout { log, readings: first_look, last_look: now, next_look: now }
  if lookout.readings is none { _ = lookout.look_at_log(now) }
  lookout
}

// Slow looks are spaced out. One that's skipped, or isn't over within `wait`, knows no more than
// the last one did.
fn Lookout.look(
  edit self,
  folder: Folder,
  logger: Logger,
  is_urgent: Bool,
  wait: Duration,
) -> Look {
  // So a look that's still under way adds no quiet time.
  claim if Readings.look returned none { result.began == old @last_look }

  began = Clock.monotonic()
  if began < @next_look and not is_urgent { return @no_news() }
  @next_look = began

  readings.follow_edit(edit @readings, logger)
  look = match edit @readings {
    some(place) => place.look(folder, wait) else return @no_news()
    none => Look { began, finding: @look_at_log(began), ended: Clock.monotonic() }
  }

  @last_look = look.began
  @next_look = look.ended + (@readings?.pause else 0s)
  look
}

fn Lookout.no_news(self) -> Look {
  Look { began: @last_look, ended: Clock.monotonic(), finding: :nothing }
}

fn Lookout.look_at_log(edit self, began: MonotonicTime) -> Finding {
  stat = @log.stat() catch _ { return :nothing }
  now = surveys.seen(stat, began)
  before = replace(edit @printed, now) else return :nothing
  if now.mark == before.mark { return :nothing }

  // A rotation empties the log, and may take a new line with it.
  if stat.size == 0 { :doubt } else { :sign(before.at) }
}

// Returns none if one of them isn't running.
fn running_needs(folder: Folder, members: [Member], logger: Logger) -> Needs? {
  claim if result is not none {
    every name in logger.needs {
      ring.record_of(members, name) is some(need) and need.state is :running(_)
    }
  }

  claim if result is not none { locks.is_alive never returned false }

  var needs: Needs = Map()
  for name in logger.needs {
    need = members[try ring.position_of(members, name)]
    :running(pid) = need.state else return none

    // A removed lock file mustn't hide a hang, so then the record has to do.
    if not (locks.is_alive(folder, need) catch _ { true }) { return none }
    needs[name] = pid
  }

  needs
}
