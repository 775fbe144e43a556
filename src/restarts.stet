// A restart on request: putting it on record, and following it while the wrappers do the work.
import tasks
import ./folder { Folder }
import ./locks
import ./member { Member }
import ./plan { Logger }
import ./problem
import ./records { Turn, View }
import ./repair { Repairer }
import ./ring
import ./wording

pub type Stage =
  | ending  // Its restart is on record, and its old process may still be there.
  | restarted
  | stopped
  | exited  // It came to a planned end after it was asked.
  | failed(Text)

pub data Request { logger: Logger, stage: Stage }

// Call `repair_ring` first, or this could hide the death of that logger's wrapper.
pub fn ask(folder: Folder, edit turn: Turn, edit repairer: Repairer, at: Size) -> Stage {
  require at < turn.members.size

  // Only that logger changes, and only by being asked for another start.
  claim turn.members.size == old turn.members.size
  claim every other in 0..turn.members.size {
    turn.members[other]
      == if succeeds and other == at {
        (old turn.members)[at].after(:restart)
      } else {
        (old turn.members)[other]
      }
  }

  claim before Turn.record(changed, asked, event) {
    asked == at and event is :restart and changed.members == old turn.members
  }

  claim repairer.starter == old repairer.starter

  // It has a wrapper by then, unless that's left to the others.
  claim before Turn.record(asked, _, _) {
    old repairer.starter is :live_wrappers
      or locks.is_held(folder, asked.members[at].name(), :wrapper) returned true
      or Repairer.start_wrapper(name: asked.members[at].name()) returned _
  }

  member = turn.members[at]
  if member.state is :stopped { return :stopped }

  // This fails if the lock file is missing, when the logger could be ended but not started again.
  has_process = locks.is_held(folder, member.name(), :logger)

  // With no other alive, its wrapper comes first, in case this command is killed.
  if not locks.is_held(folder, member.name(), :wrapper) {
    repairer.give_wrapper(folder, edit turn, at)
  }

  // The event wouldn't change a waiting logger, and so would leave no line.
  if member.state is :waiting {
    turn.note(at, wording.of_event(:restart, member))
  } else {
    turn.record(at, :restart)
  }

  if has_process { :ending } else { :restarted }
}

// Waits until each old process has ended, or is overdue. They're all looked at in each round,
// since a logger's lock soon passes to its next process.
pub fn wait_for_ends(folder: Folder, edit requests: [Request]) {
  began = Clock.monotonic()
  var view = View()
  while requests.any(request => request.stage is :ending) {
    _ = tasks.sleep(20ms)
    waited = Clock.monotonic() - began
    view.refresh(folder)
    for edit request in requests {
      if request.stage is not :ending { continue }
      name = request.logger.name
      request.stage = stage_of(folder, view.members, name)
      if request.stage is :ending and waited > request.logger.longest_end() {
        request.stage = :failed("the restart is on record, but {name} hasn't ended")
      }
    }
  }
}

fn stage_of(folder: Folder, members: [Member], name: Str) -> Stage {
  // It's called restarted only if its lock was free or has passed on, and never if it's stopped.
  claim if succeeds and result is :restarted {
    ring.record_of(members, name) is some(member)
      and member.state is not :stopped | :exited
      and (member.state.is_started() or locks.is_held(folder, name, :logger) returned false)
  }

  state = ring.position_of(members, name).map(at => members[at].state)

  // It was saved as waiting, and no start is saved until the old process has let go of the lock.
  if state is some(:starting | :running(_)) { return :restarted }
  if locks.is_held(folder, name, :logger) { return :ending }

  match state {
    some(:waiting | :starting | :running(_) | :given_up) => :restarted
    some(:stopped) => :stopped

    // Its wrapper may yet rejoin the ring, if that end came before the command's summons.
    some(:exited) => if locks.is_held(folder, name, :wrapper) { :ending } else { :exited }
    none => :failed("{name} is no longer in the records")
  }
}

// The ring couldn't be repaired, so a logger that has no wrapper won't be started again.
pub fn fail_those_without_wrappers(folder: Folder, edit requests: [Request]) {
  for edit request in requests {
    name = request.logger.name
    if request.stage is :restarted
        and not (locks.is_held(folder, name, :wrapper) catch _ { false }) {
      request.stage = :failed("the restart is on record, but {name} has no wrapper")
    }
  }
}

// Prints what became of each logger, and then fails if anything went wrong. `problems` are those of
// the rest of the ring.
pub fn report(requests: [Request], take problems: List<Text>) {
  for request in requests {
    name = request.logger.name
    match request.stage {
      :ending => panic("it has been waited for")
      :restarted => Console.print("{name} restarted")
      :stopped => Console.print("{name} stays stopped")
      :exited => Console.print("{name} has exited as planned meanwhile")
      :failed(why) => problems.push(why)
    }
  }

  if not problems.is_empty() { fail problem.of(problems.join("; ")) }
}
