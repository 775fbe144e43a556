// How `start`, `resume` and `restart` open. Each waits until the locks and the records can be
// trusted, begins a turn, and takes up its settings.
import io
import tasks
import ./folder { Folder }
import ./locks
import ./member { Member }
import ./plan { Logger, Name }
import ./problem
import ./records { Turn, View }
import ./repair
import ./ring
import ./selection { Selection }
import ./strays
import ./wording

// How long to wait for a wrapper's turn while nothing is being saved.
const stall_limit = 4s

// How long `restart` waits for wrappers to record the ends that came before it.
const report_patience = 3s

// A turn in which nothing has been changed yet, so the command may still refuse.
pub type Opening {
  pub readonly turn: Turn,
  outlasted: List<Name>,  // These have had time to end, so their lock files may be made again.
}

pub fn Opening.begin(folder: Folder, to_restart: Selection? = none) -> Opening {
  outlasted = outlast_removed_locks(folder)
  if to_restart is some(selection) { wait_for_reports(folder, selection) }
  Opening { turn: begin_turn_without_strays(folder), outlasted }
}

// Wrappers never read ring.json. They use the records' copy, so they all go by the same settings.
pub fn Opening.take_up(take self, folder: Folder, loggers: [Logger]) -> Turn {
  var turn = take @turn
  for logger in loggers {
    needs_locks = match ring.position_of(turn.members, logger.name) {
      some(at) => @outlasted.has(logger.name) and not turn.members[at].state.is_in_ring()
      none => true
    }

    if needs_locks { locks.create(folder, logger.name) }
  }

  repair.record_any_outage(folder, edit turn)
  turn.adopt(loggers)
  turn
}

// A logger that has left the ring may still be ending. If one of its lock files was removed,
// nothing shows that, so this waits out its time before the file is made again. Returns their
// names.
fn outlast_removed_locks(folder: Folder) -> List<Name> {
  var view = View()
  view.refresh(folder)
  unseen = view.members.filter(member => {
    not member.state.is_in_ring() and locks.is_either_missing(folder, member.name())
  })

  slowest = unseen.max_by(member => member.logger.stop_seconds) else return []
  limit = slowest.logger.longest_end()
  Log.line(
    "a lock file of {slowest.name()} is missing, so waiting {limit} in case it's still ending"
  )
  _ = tasks.sleep(limit)
  unseen.map(member => member.logger.name)
}

// A wrapper reports no end once its logger is waiting, so a restart would hide a crash that isn't
// on record yet.
fn wait_for_reports(folder: Folder, selection: Selection) {
  deadline = Clock.monotonic() + report_patience
  var view = View()
  while Clock.monotonic() < deadline {
    view.refresh(folder)
    is_any_due = view.members.any(member => {
      // A lock that can't be looked at is reported in the turn.
      selection.has(member.logger.name) and (is_report_due(folder, member) catch _ { false })
    })

    if not is_any_due { return }
    _ = tasks.sleep(20ms)
  }
}

fn is_report_due(folder: Folder, member: Member) -> Bool {
  member.state.is_started()
    and locks.is_held(folder, member.name(), :wrapper)
    and not locks.is_alive(folder, member)
}

// A wrapper from before FOLDER was renamed can't be counted on, so this waits until they've all
// left. The ring is then down, as after a power cut.
fn begin_turn_without_strays(folder: Folder) -> Turn {
  began = Clock.monotonic()
  loop {
    turn = begin_turn(folder)
    at = turn.members.find_where(member => strays.is_stray(folder, member.name())) else return turn
    logger = copy turn.members[at].logger
    _ = take turn

    while strays.is_stray(folder, logger.name) {
      if Clock.monotonic() - began > logger.longest_end() {
        fail problem.of(
          "{folder.top} has been renamed, and the old wrapper of {logger.name} hasn't left"
        )
      }

      _ = tasks.sleep(20ms)
    }
  }
}

// A wrapper that's frozen in its turn keeps it, so this gives up if that may have happened.
pub fn begin_turn(folder: Folder) -> Turn {
  var records = io.stat(folder.records()), deadline = Clock.monotonic() + stall_limit
  while Clock.monotonic() < deadline {
    return Turn.begin(folder, wording.operator, 1s) catch io.Error { reason: :busy, .. } {
      latest = io.stat(folder.records())
      if latest != records { deadline = Clock.monotonic() + stall_limit }
      records = latest
      continue
    }
  }

  if locks.is_turn_flagged(folder) {
    fail problem.of("a wrapper is keeping the records locked, and may be frozen")
  }

  Turn.begin(folder, wording.operator, forever)
}
