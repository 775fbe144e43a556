// How far `restart` has got with each logger. The wrappers do the work, so this only looks.
import tasks
import ./folder { Folder }
import ./locks
import ./member { Member }
import ./plan { Logger }
import ./problem
import ./records { View }
import ./ring

pub type Stage =
  | ending  // Its restart is on record, and its old process may still be there.
  | restarted
  | stopped
  | failed(Text)

pub data Progress { logger: Logger, stage: Stage }

// Waits until each old process has ended, or is `margin` past its `stop_seconds`. They're all
// looked at in each round, since a logger's lock soon passes to its next process.
pub fn wait_for_ends(folder: Folder, edit all: [Progress], margin: Duration) {
  began = Clock.monotonic()
  var view = View()
  while all.any(progress => progress.stage is :ending) {
    _ = tasks.sleep(20ms)
    waited = Clock.monotonic() - began
    view.refresh(folder)
    for edit progress in all {
      if progress.stage is not :ending { continue }
      name = progress.logger.name
      progress.stage = look(folder, view.members, name)
      if progress.stage is :ending and waited > progress.logger.stop_seconds + margin {
        progress.stage = :failed("the restart is on record, but {name} hasn't ended")
      }
    }
  }
}

fn look(folder: Folder, members: [Member], name: Str) -> Stage {
  // It was saved as waiting, and no start is saved until the old process has let go of the lock.
  if ring.position_of(members, name) is some(at) and members[at].state.is_started() {
    return :restarted
  }

  if locks.is_held(folder, name, :logger) { :ending } else { :restarted }
}

// Prints what became of each logger, and then fails if anything went wrong.
pub fn report(all: [Progress]) {
  var problems = List<Text>()
  for progress in all {
    name = progress.logger.name
    match progress.stage {
      :ending => panic("it has been waited for")
      :restarted => Console.print("{name} restarted")
      :stopped => Console.print("{name} stays stopped")
      :failed(why) => problems.push(why)
    }
  }

  if not problems.is_empty() { fail problem.of(problems.join("; ")) }
}
