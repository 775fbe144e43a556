// The commands that change a ring.
import ./folder { Folder }
import ./locks
import ./records { Turn }
import ./repair { Repairer }
import ./ring

// No logger can have this name, since it has a space.
const actor = "the operator"

pub fn start(folder: Folder) {
  var turn = begin_with_plan(folder)
  for at in 0..turn.members.size { turn.record(at, :start) }
  bring_up(folder, edit turn)

  for member in turn.members {
    if member.state is :stopped { Console.print("{member.name()} stays stopped") }
    if member.state is :given_up { Console.print("{member.name()} stays given up") }
  }
}

// Wrappers never read ring.json. They use the records' copy, so they all go by the same settings.
fn begin_with_plan(folder: Folder) -> Turn {
  var turn = Turn.begin(folder, actor, forever)
  loggers = folder.read_plan()
  for logger in loggers {
    if not (ring.position_of(turn.members, logger.name) is some(at)
        and turn.members[at].state.is_in_ring()) {
      locks.create(folder, logger.name)
    }
  }

  record_any_outage(folder, edit turn)
  turn.adopt(loggers)
  turn
}

// A power cut isn't the loggers' fault, so it doesn't spend their allowances.
fn record_any_outage(folder: Folder, edit turn: Turn) {
  for member in turn.members {
    if member.state.is_in_ring() and not repair.has_fallen(folder, member) { return }
  }

  for at in 0..turn.members.size { turn.record(at, :outage) }
}

fn bring_up(folder: Folder, edit turn: Turn) {
  turn.save()
  var repairer = Repairer()
  repairer.repair_ring(folder, edit turn)
}
