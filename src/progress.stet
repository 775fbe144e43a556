// How far `restart` has got with each logger. The wrappers do the work, so this only looks.
import tasks
import ./folder { Folder }
import ./locks
import ./member { Member }
import ./plan { Logger }
import ./problem
import ./records { View }
import ./ring

pub type Stage =
  | ending  // Its restart is on record, and its old process may still be there.
  | restarted
  | stopped
  | exited  // It came to a planned end after it was asked.
  | failed(Text)

pub data Request { logger: Logger, stage: Stage }

pub data Progress {
  requests: List<Request> = [],  // In the order that the loggers start in.
  problems: List<Text> = [],     // What went wrong with the rest of the ring.
}

// Waits until each old process has ended, or is overdue. They're all looked at in each round,
// since a logger's lock soon passes to its next process.
pub fn Progress.wait_for_ends(edit self, folder: Folder) {
  began = Clock.monotonic()
  var view = View()
  while @requests.any(request => request.stage is :ending) {
    _ = tasks.sleep(20ms)
    waited = Clock.monotonic() - began
    view.refresh(folder)
    for edit request in @requests {
      if request.stage is not :ending { continue }
      name = request.logger.name
      request.stage = look(folder, view.members, name)
      if request.stage is :ending and waited > request.logger.longest_end() {
        request.stage = :failed("the restart is on record, but {name} hasn't ended")
      }
    }
  }
}

fn look(folder: Folder, members: [Member], name: Str) -> Stage {
  // It's called restarted only if its lock was free or has passed on, and never if it's stopped.
  claim if succeeds and result is :restarted {
    ring.record_of(members, name) is some(member)
      and member.state is not :stopped | :exited
      and (member.state.is_started() or locks.is_held(folder, name, :logger) returned false)
  }

  state = ring.position_of(members, name).map(at => members[at].state)

  // It was saved as waiting, and no start is saved until the old process has let go of the lock.
  if state is some(:starting | :running(_)) { return :restarted }
  if locks.is_held(folder, name, :logger) { return :ending }

  match state {
    some(:waiting | :starting | :running(_) | :given_up) => :restarted
    some(:stopped) => :stopped

    // Its wrapper may yet rejoin the ring, if that end came before the command's summons.
    some(:exited) => if locks.is_held(folder, name, :wrapper) { :ending } else { :exited }
    none => :failed("{name} is no longer in the records")
  }
}

// The ring couldn't be repaired, so a logger that has no wrapper won't be started again.
pub fn Progress.note_failed_repair(edit self, folder: Folder, why: Str) {
  @problems.push_unique(why)
  for edit request in @requests {
    name = request.logger.name
    if request.stage is :restarted
        and not (locks.is_held(folder, name, :wrapper) catch _ { false }) {
      request.stage = :failed("the restart is on record, but {name} has no wrapper")
    }
  }
}

// Prints what became of each logger, and then fails if anything went wrong.
pub fn Progress.report(self) {
  var problems = copy @problems
  for request in @requests {
    name = request.logger.name
    match request.stage {
      :ending => panic("it has been waited for")
      :restarted => Console.print("{name} restarted")
      :stopped => Console.print("{name} stays stopped")
      :exited => Console.print("{name} has exited as planned meanwhile")
      :failed(why) => problems.push(why)
    }
  }

  if not problems.is_empty() { fail problem.of(problems.join("; ")) }
}
