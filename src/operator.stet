// The commands that bring a ring up, and the check that they would take ring.json.
import io
import system
import ./folder { Folder }
import ./member { Member }
import ./opening { Opening }
import ./plan { Logger, Name }
import ./records { Turn, View }
import ./repair
import ./restarts
import ./revival
import ./ring
import ./selection { Selection }

pub fn check(folder: Folder) {
  var view = View()
  view.refresh(folder)
  for logger in accepted_plan(folder, view.members) { Console.print(logger.name) }
}

// Returns the loggers in ring.json, and fails if these members can't take that file up.
fn accepted_plan(folder: Folder, members: [Member]) -> List<Logger> {
  claim never uses files except [files.read]
  claim if succeeds {
    every member in members {
      not member.state.is_in_ring() or any logger in result { logger.name == member.logger.name }
    }
  }

  loggers = folder.read_plan()
  _ = ring.adopt(members, loggers)
  loggers
}

// Returns false if it used the saved settings in place of ring.json.
pub fn start(folder: Folder) -> Bool {
  claim before Turn.record(turn, at, event) {
    event is :start | :outage or repair.is_charge_for_a_fall(turn.members, at, event)
  }

  // If the records list loggers, it goes on to start them, whatever is wrong with ring.json.
  claim after Opening.begin returned opened { opened.turn.members.is_empty() or start_all called }

  // It takes all of an edit or none of it, and says which.
  claim before start_all(_, opened, loggers) {
    accepted_plan returned loggers
      or (accepted_plan failed _ and loggers == opened.turn.members.map(member => member.logger))
  }

  claim if succeeds { result == (accepted_plan returned _) }

  opened = Opening.begin(folder)
  var refusal: Text? = none
  loggers = accepted_plan(folder, opened.turn.members) catch e {
    if opened.turn.members.is_empty() { fail e }
    refusal = "{e}"
    opened.turn.members.map(member => member.logger)
  }

  // Nothing is printed until the turn has ended, or a paused terminal would hold up the whole ring.
  members = start_all(folder, opened, loggers) catch e {
    if refusal is some(why) { report_refusal(why) }
    fail e
  }

  if refusal is some(why) { report_refusal(why) }
  for member in members {
    if member.state is :stopped { Console.print("{member.name()} stays stopped") }
    if member.state is :given_up { Console.print("{member.name()} stays given up") }
  }

  refusal is none
}

fn start_all(folder: Folder, take opened: Opening, loggers: [Logger]) -> List<Member> {
  claim before Turn.adopt(_, adopted) { adopted == loggers }

  var turn = opened.take_up(folder, loggers)
  for at in 0..turn.members.size { turn.record(at, :start) }
  outcome = revival.bring_up(folder, turn, loggers.map(logger => logger.name))
  outcome.fail_at_first_problem()
  outcome.members
}

fn report_refusal(why: Str) {
  Log.line("logring: {system.unquoted_line(why)}")
  Log.line("logring: used the saved settings in place of ring.json")
}

pub fn resume(folder: Folder, selection: Selection) {
  // It lifts no stop, and refills no allowance, that it wasn't asked to.
  claim before Turn.record(turn, at, event) {
    event is :outage
      or repair.is_charge_for_a_fall(turn.members, at, event)
      or (event is :resume and at < turn.members.size and selection.covers(turn.members[at]))
  }

  opened = Opening.begin(folder)
  loggers = accepted_plan(folder, opened.turn.members)
  var turn = opened.take_up(folder, loggers)
  positions = selection.positions_in(turn.members)
  for at in positions {
    invariant every each in positions {
      each < turn.members.size and selection.covers(turn.members[each])
    }

    turn.record(at, :resume)
  }

  names = positions.map(at => turn.members[at].logger.name)
  revival.bring_up(folder, turn, names).fail_at_first_problem()
}

// Returns once the old processes have ended. Their wrappers see that they're waiting again, and so
// end them and start new ones, whatever becomes of this command.
pub fn restart(folder: Folder, selection: Selection) {
  // It restarts no logger that it wasn't asked to, lifts no stop and refills no allowance.
  claim before Turn.record(turn, at, event) {
    event is :outage
      or repair.is_charge_for_a_fall(turn.members, at, event)
      or (event is :restart and at < turn.members.size and selection.covers(turn.members[at]))
  }

  // It changes nothing until ring.json and the names have been accepted.
  claim never uses files except [
    files.read,
    io.lock,
    io.File.lock,
    io.Folder.lock,
    Opening.take_up,
    revival.bring_up,
  ]
  claim before Opening.take_up(_, _, loggers) {
    accepted_plan returned loggers and Selection.positions_in(selection, _) returned _
  }

  claim before revival.bring_up(_, _, _, _) { Opening.take_up returned _ }

  opened = Opening.begin(folder, to_restart: selection)
  loggers = accepted_plan(folder, opened.turn.members)

  // An unknown name is refused before `take_up` makes any lock file.
  _ = selection.positions_in(ring.adopt(opened.turn.members, loggers))
  turn = opened.take_up(folder, loggers)

  names = loggers.map(logger => logger.name).filter(name => selection.has(name))
  outcome = revival.bring_up(folder, turn, names, to_restart: names)
  restarts.report(outcome.requests, outcome.problems)
}
