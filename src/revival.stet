// How `start`, `resume` and `restart` bring the ring up, once they've opened a turn.
//
// A new wrapper has the environment of whoever starts it. If that's part of a logger, it also ends
// with that logger. So while any wrapper is alive, a command leaves new ones to the wrappers.
import io
import tasks
import ./folder { Folder }
import ./member { Member }
import ./opening
import ./patrol
import ./plan { Name }
import ./problem
import ./records { Turn, View }
import ./repair { Repairer }
import ./restarts { Request }
import ./summons
import ./wording

pub data Outcome {
  members: List<Member> = [],    // As the command's turn left them.
  requests: List<Request> = [],  // What became of each restart.
  problems: List<Text> = [],     // What went wrong with repairs, earliest first.
}

pub fn Outcome.fail_at_first_problem(self) {
  if @problems.first() is some(first) { fail problem.of(first) }
}

// Ends the turn, and returns once the old processes of `to_restart` have ended and the ring is up.
// `summoned` are all the loggers that the command was given.
pub fn bring_up(
  folder: Folder,
  take turn: Turn,
  summoned: [Name],
  to_restart: [Name] = [],
) -> Outcome {
  // Even a command that fails waits, so that its summonses can't undo an end that follows it.
  claim after summons.send returned _ { summons.wait_for_answers(folder, summoned, _) called }

  var outcome = Outcome {}
  _ = {
    outcome = finish_turn(folder, turn, summoned, to_restart)
    restarts.wait_for_ends(folder, edit outcome.requests)
  } catch e {
    wait_for_wrappers_and_answers(folder, summoned) catch _ {}
    fail e
  }

  wait_for_wrappers_and_answers(folder, summoned) catch e {
    outcome.problems.push_unique("{e}")
    restarts.fail_those_without_wrappers(folder, edit outcome.requests)
  }

  outcome
}

// Trouble with one member doesn't keep the others from being repaired or restarted.
fn finish_turn(folder: Folder, take turn: Turn, summoned: [Name], to_restart: [Name]) -> Outcome {
  claim before Turn.record(changed, at, event) {
    repair.is_charge_for_a_fall(changed.members, at, event)
      or (event is :restart
        and at < changed.members.size
        and to_restart.has(changed.members[at].logger.name))
  }

  claim before Turn.save(_) { Turn.save never failed }

  // A restart's wrapper is left to the others only if one of them was found alive.
  claim before restarts.ask(_, _, repairer, _) {
    repairer.starter is :this_process or repair.is_any_wrapper_alive returned true
  }

  for name in summoned { summons.send(folder, name) }

  // An outage is saved before there's a wrapper, which would take it for a crash. The repair comes
  // next, so that no restart hides a wrapper's death.
  turn.save()
  is_ring_alive = repair.is_any_wrapper_alive(folder, turn.members)
  var repairer = Repairer(if is_ring_alive { :live_wrappers } else { :this_process })
  var problems = List<Text>(), requests = List<Request>()
  repairer.repair_ring(folder, edit turn) catch e {
    if turn.has_news() { fail e }  // It was the save that failed.
    problems.push("{e}")
  }

  for at in 0..turn.members.size {
    invariant repairer.starter is :live_wrappers or last repair.is_any_wrapper_alive returned false

    logger = turn.members[at].logger
    if not to_restart.has(logger.name) { continue }
    stage = restarts.ask(folder, edit turn, edit repairer, at) catch e {
      restarts.Stage.failed("can't restart {logger.name}: {e}")
    }

    requests.push(Request { logger, stage })
  }

  if turn.has_news() { turn.save() }
  Outcome { members: turn.members, requests, problems }
}

// Call this outside a turn, since the wrappers may be waiting for one.
fn wait_for_wrappers_and_answers(folder: Folder, summoned: [Name]) {
  began = Clock.monotonic()
  ensure_every_wrapper(folder) catch e {
    summons.wait_for_answers(folder, summoned, began)
    fail e
  }

  summons.wait_for_answers(folder, summoned, began)

  // One that was waited for may have died instead of answering.
  ensure_every_wrapper(folder)
}

// Returns once every member of the ring has a wrapper. If the live wrappers don't start those that
// are missing, this command does.
fn ensure_every_wrapper(folder: Folder) {
  claim before Repairer.repair_ring(repairer, _, _) { repairer.starter is :this_process }

  loop {
    waited = wait_for_repairs(folder)
    if waited is :repaired { return }

    // The wrappers may only have been waiting for a turn, so they get another try after it.
    var turn = Turn.begin(folder, wording.operator, 0s) catch io.Error { reason: :busy, .. } {
      _next = opening.begin_turn(folder)
      continue
    }

    if waited is :no_wrapper_alive and repair.is_any_wrapper_alive(folder, turn.members) {
      continue
    }

    repair.record_any_outage(folder, edit turn)
    if turn.has_news() { turn.save() }
    var repairer = Repairer(:this_process)
    return repairer.repair_ring(folder, edit turn)
  }
}

type EndOfWait = repaired | no_wrapper_alive | wrappers_held_up

// Calls on the live wrappers to repair the ring, and waits for as long as they're getting on with
// it.
fn wait_for_repairs(folder: Folder) -> EndOfWait {
  var view = View(), awaited = Set<Name>(), changed = Clock.monotonic()
  loop {
    view.refresh(folder)
    fallen = Set<Name>.of(view.members.filter_map(member => {
      if repair.has_fallen(folder, member) catch _ { false } { member.logger.name } else { none }
    }))

    if fallen.is_empty() { return :repaired }
    if not repair.is_any_wrapper_alive(folder, view.members) { return :no_wrapper_alive }
    if not awaited.has_all(fallen) { patrol.call_for_repairs(folder) }
    if fallen != awaited { changed = Clock.monotonic() }
    if Clock.monotonic() - changed >= summons.patience { return :wrappers_held_up }
    awaited = fallen
    _ = tasks.sleep(10ms)
  }
}
