// The commands that bring a ring up, and the check that they would take ring.json.
import io
import system
import tasks
import ./folder { Folder }
import ./locks
import ./member { Member }
import ./opening { Opening }
import ./plan { Logger, Name }
import ./progress { Progress, Request, Stage }
import ./records { Turn, View }
import ./repair { Repairer }
import ./ring
import ./selection { Selection }
import ./summons
import ./wording

pub fn check(folder: Folder) {
  var view = View()
  view.refresh(folder)
  for logger in accepted_plan(folder, view.members) { Console.print(logger.name) }
}

// Returns the loggers in ring.json, and fails if these members can't take that file up.
fn accepted_plan(folder: Folder, members: [Member]) -> List<Logger> {
  claim never uses files except [files.read]
  claim if succeeds {
    every member in members {
      not member.state.is_in_ring() or any logger in result { logger.name == member.logger.name }
    }
  }

  loggers = folder.read_plan()
  _ = ring.adopt(members, loggers)
  loggers
}

// Returns false if it used the saved settings in place of ring.json.
pub fn start(folder: Folder) -> Bool {
  claim before Turn.record(turn, at, event) {
    event is :start | :outage or repair.is_charge_for_a_fall(turn.members, at, event)
  }

  // If the records list loggers, it goes on to start them, whatever is wrong with ring.json.
  claim after Opening.begin returned opened { opened.turn.members.is_empty() or start_all called }

  // It takes all of an edit or none of it, and says which.
  claim before start_all(_, opened, loggers) {
    accepted_plan returned loggers
      or (accepted_plan failed _ and loggers == opened.turn.members.map(member => member.logger))
  }

  claim if succeeds { result == (accepted_plan returned _) }

  opened = Opening.begin(folder)
  var refusal: Text? = none
  loggers = accepted_plan(folder, opened.turn.members) catch e {
    if opened.turn.members.is_empty() { fail e }
    refusal = "{e}"
    opened.turn.members.map(member => member.logger)
  }

  // Nothing is printed until the turn has ended, or a paused terminal would hold up the whole ring.
  members = start_all(folder, opened, loggers) catch e {
    if refusal is some(why) { report_refusal(why) }
    fail e
  }

  if refusal is some(why) { report_refusal(why) }
  for member in members {
    if member.state is :stopped { Console.print("{member.name()} stays stopped") }
    if member.state is :given_up { Console.print("{member.name()} stays given up") }
  }

  refusal is none
}

fn start_all(folder: Folder, take opened: Opening, loggers: [Logger]) -> List<Member> {
  claim before Turn.adopt(_, adopted) { adopted == loggers }

  var turn = opened.take_up(folder, loggers)
  for at in 0..turn.members.size { turn.record(at, :start) }
  bring_up(folder, turn, loggers.map(logger => logger.name))
}

fn report_refusal(why: Str) {
  Log.line("logring: {system.unquoted_line(why)}")
  Log.line("logring: used the saved settings in place of ring.json")
}

pub fn resume(folder: Folder, selection: Selection) {
  // It lifts no stop, and refills no allowance, that it wasn't asked to.
  claim before Turn.record(turn, at, event) {
    event is :outage
      or repair.is_charge_for_a_fall(turn.members, at, event)
      or (event is :resume and at < turn.members.size and selection.covers(turn.members[at]))
  }

  opened = Opening.begin(folder)
  loggers = accepted_plan(folder, opened.turn.members)
  var turn = opened.take_up(folder, loggers)
  positions = selection.positions_in(turn.members)
  for at in positions {
    invariant every each in positions {
      each < turn.members.size and selection.covers(turn.members[each])
    }

    turn.record(at, :resume)
  }

  names = positions.map(at => turn.members[at].logger.name)
  _ = bring_up(folder, turn, names)
}

// Returns once the old processes have ended. Their wrappers see that they're waiting again, and so
// end them and start new ones, whatever becomes of this command.
pub fn restart(folder: Folder, selection: Selection) {
  // It restarts no logger that it wasn't asked to, lifts no stop and refills no allowance.
  claim before Turn.record(turn, at, event) {
    event is :outage
      or repair.is_charge_for_a_fall(turn.members, at, event)
      or (event is :restart and at < turn.members.size and selection.covers(turn.members[at]))
  }

  // It changes nothing until ring.json and the names have been accepted.
  claim never uses files except [
    files.read,
    io.lock,
    io.File.lock,
    io.Folder.lock,
    Opening.take_up,
    ask_for_restarts,
    muster,
  ]
  claim before Opening.take_up(_, _, loggers) {
    accepted_plan returned loggers and Selection.positions_in(selection, _) returned _
  }

  claim before ask_for_restarts(_, _, _, _) { Opening.take_up returned _ }
  claim before muster(_, _) { Opening.take_up returned _ }

  // As in `bring_up`, even a command that fails waits for its answers.
  claim after summons.send returned _ { summons.wait_for_answers called }

  opened = Opening.begin(folder, to_restart: selection)
  loggers = accepted_plan(folder, opened.turn.members)

  // An unknown name is refused before `take_up` makes any lock file.
  _ = selection.positions_in(ring.adopt(opened.turn.members, loggers))
  turn = opened.take_up(folder, loggers)

  names = loggers.map(logger => logger.name).filter(name => selection.has(name))
  var progress = Progress {}
  _ = {
    ask_for_restarts(folder, turn, names, edit progress)
    progress.wait_for_ends(folder)
  } catch e {
    muster(folder, names) catch _ {}
    fail e
  }

  muster(folder, names) catch e { progress.note_failed_repair(folder, "{e}") }
  progress.report()
}

// Ends the turn. Trouble with one member doesn't keep the others from being restarted.
fn ask_for_restarts(folder: Folder, take turn: Turn, names: [Name], edit progress: Progress) {
  claim before Turn.record(changed, at, event) {
    repair.is_charge_for_a_fall(changed.members, at, event)
      or (event is :restart
        and at < changed.members.size
        and names.has(changed.members[at].logger.name))
  }

  claim before Turn.save(_) { Turn.save never failed }

  for name in names { summons.send(folder, name) }

  // An outage is saved before there's a wrapper, which would take it for a crash. The repair comes
  // next, so that no restart hides a wrapper's death.
  turn.save()
  var repairer = repairer_for(folder, turn)
  repairer.repair_ring(folder, edit turn) catch e {
    if turn.has_news() { fail e }  // It was the save that failed.
    progress.problems.push("{e}")
  }

  for at in 0..turn.members.size {
    invariant repairer.starter is :live_wrappers or last repair.is_any_wrapper_alive returned false

    logger = turn.members[at].logger
    if not names.has(logger.name) { continue }
    stage = ask_to_restart(folder, edit turn, edit repairer, at) catch e {
      Stage.failed("can't restart {logger.name}: {e}")
    }

    progress.requests.push(Request { logger, stage })
  }

  if turn.has_news() { turn.save() }
}

fn ask_to_restart(folder: Folder, edit turn: Turn, edit repairer: Repairer, at: Size) -> Stage {
  require at < turn.members.size

  // Only that logger changes, and only by being asked for another start.
  claim turn.members.size == old turn.members.size
  claim every other in 0..turn.members.size {
    turn.members[other]
      == if succeeds and other == at {
        (old turn.members)[at].after(:restart)
      } else {
        (old turn.members)[other]
      }
  }

  claim before Turn.record(changed, asked, event) {
    asked == at and event is :restart and changed.members == old turn.members
  }

  claim repairer.starter == old repairer.starter

  // It has a wrapper by then, unless that's left to the others.
  claim before Turn.record(asked, _, _) {
    old repairer.starter is :live_wrappers
      or locks.is_held(folder, asked.members[at].name(), :wrapper) returned true
      or Repairer.start_wrapper(name: asked.members[at].name()) returned _
  }

  member = turn.members[at]
  if member.state is :stopped { return :stopped }

  // This fails if the lock file is missing, when the logger could be ended but not started again.
  has_process = locks.is_held(folder, member.name(), :logger)

  // With no other alive, its wrapper comes first, in case this command is killed.
  if not locks.is_held(folder, member.name(), :wrapper) {
    repairer.give_wrapper(folder, edit turn, at)
  }

  // The event wouldn't change a waiting logger, and so would leave no line.
  if member.state is :waiting {
    turn.note(at, wording.of_event(:restart, member))
  } else {
    turn.record(at, :restart)
  }

  if has_process { :ending } else { :restarted }
}

// Ends the turn, and returns the members as it left them. `names` are those that were asked for.
fn bring_up(folder: Folder, take turn: Turn, names: [Name]) -> List<Member> {
  // Even a command that fails waits, so that its summonses can't undo an end that follows it.
  claim after summons.send returned _ { summons.wait_for_answers(folder, names, _) called }

  members = summon_and_repair(folder, turn, names) catch e {
    muster(folder, names) catch _ {}
    fail e
  }

  muster(folder, names)
  members
}

fn summon_and_repair(folder: Folder, take turn: Turn, names: [Name]) -> List<Member> {
  for name in names { summons.send(folder, name) }
  turn.save()
  var repairer = repairer_for(folder, turn)
  repairer.repair_ring(folder, edit turn)
  turn.members
}

fn repairer_for(folder: Folder, turn: Turn) -> Repairer {
  Repairer(
    if repair.is_any_wrapper_alive(folder, turn.members) { :live_wrappers } else { :this_process }
  )
}

// Waits, outside a turn, until every member of the ring has a wrapper and these have answered.
fn muster(folder: Folder, names: [Name]) {
  began = Clock.monotonic()
  see_to_wrappers(folder) catch e {
    summons.wait_for_answers(folder, names, began)
    fail e
  }

  summons.wait_for_answers(folder, names, began)

  // One that was waited for may have died instead of answering.
  see_to_wrappers(folder)
}

fn see_to_wrappers(folder: Folder) {
  loop {
    outcome = repair.leave_to_wrappers(folder)
    if outcome is :repaired { return }

    // The wrappers may only have been waiting for a turn, so they get another try after it.
    var turn = Turn.begin(folder, wording.operator, 0s) catch io.Error { reason: :busy, .. } {
      _next = opening.begin_turn(folder)
      continue
    }

    if outcome is :no_wrapper_alive and repair.is_any_wrapper_alive(folder, turn.members) {
      continue
    }

    repair.record_any_outage(folder, edit turn)
    if turn.has_news() { turn.save() }
    var repairer = Repairer(:this_process)
    return repairer.repair_ring(folder, edit turn)
  }
}
