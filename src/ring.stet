// The members, in prerequisite order, and who watches whom. The ring is the members that should
// have a wrapper. It isn't stored, so it closes by itself around one that leaves.
import ./member { Member }
import ./plan { Logger, Name }

pub data StillInRing { name: Name }

StillInRing is Shown {
  fn text(self) -> Text { "stop {@name} before you take it out of ring.json" }
}

pub fn position_of(members: [Member], name: Str) -> Size? {
  claim match result {
    some(at) => at < members.size and members[at].logger.name == name
    none => every member in members { member.logger.name != name }
  }

  members.find_where(member => member.name() == name)
}

// The record of the logger with this name, for claims.
pub spec fn record_of(members: [Member], name: Str) -> Member? {
  members.first_where(member => member.logger.name == name)
}

// Returns the members for a plan that may have been edited. Each one keeps its record.
pub fn adopt(members: [Member], loggers: [Logger]) -> List<Member> {
  claim if succeeds {
    result.size == loggers.size and every at, logger in loggers {
      result[at].logger == logger
        and if position_of(members, logger.name) is some(was) {
          result[at].state == members[was].state
            and result[at].restarts_used == members[was].restarts_used
            and result[at].restarts_ever == members[was].restarts_ever
        }
    }
  }

  // A plan is refused exactly when it would drop a member that should be running.
  claim fails == any member in members {
    member.state.is_in_ring() and every logger in loggers { logger.name != member.logger.name }
  }

  for member in members {
    if member.state.is_in_ring() and not loggers.any(logger => logger.name == member.name()) {
      fail StillInRing { name: member.logger.name }
    }
  }

  loggers.map(logger => adopt_one(members, logger))
}

fn adopt_one(members: [Member], logger: Logger) -> Member {
  at = position_of(members, logger.name) else return Member(logger)
  members[at].with_settings(logger)
}

// How far round the ring it is from one position to another.
spec fn distance(size: Int, from: Int, to: Int) -> Int {
  if to > from { to - from } else { to - from + size }
}

// Returns the member whose lock `watcher` waits on, or none if it has no neighbor.
pub fn watched_by(members: [Member], watcher: Size) -> Size? {
  require watcher < members.size

  claim if result is some(next) {
    next < members.size and next != watcher and members[next].state.is_in_ring()
  }

  claim every other in 0..members.size {
    if other != watcher and members[other].state.is_in_ring() {
      result is some(next)
        and distance(members.size, watcher, next) <= distance(members.size, watcher, other)
    }
  }

  for at in watcher + 1..members.size {
    if members[at].state.is_in_ring() { return at }
  }

  for at in 0..watcher {
    if members[at].state.is_in_ring() { return at }
  }

  none
}

// Whatever set of wrappers has died, if one survives then some survivor is watching a dead one.
// This walks the ring from a survivor to find it.
pub fn witness_of_a_crash(members: [Member], is_alive: [Bool], survivor: Size, dead: Size) -> Size {
  require is_alive.size == members.size and survivor < members.size and dead < members.size
  require members[survivor].state.is_in_ring() and is_alive[survivor]
  require members[dead].state.is_in_ring() and not is_alive[dead]

  claim terminates
  claim never panics
  claim result < members.size and members[result].state.is_in_ring() and is_alive[result]
  claim watched_by(members, result) is some(fallen) and not is_alive[fallen]

  var watcher = survivor
  loop {
    // The walk only ever stands on a survivor, and each step brings it nearer to the dead member.
    invariant watcher < members.size and members[watcher].state.is_in_ring() and is_alive[watcher]
    decreases distance(members.size, watcher, dead)

    next = watched_by(members, watcher) else panic("the dead member is in the ring")
    if not is_alive[next] { return watcher }
    watcher = next
  }
}
