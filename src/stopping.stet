// The `stop` command.
import tasks
import ./folder { Folder }
import ./locks
import ./member { Member }
import ./problem
import ./records { Turn, View }
import ./ring
import ./selection { Selection }
import ./wording

// Returns once the loggers have ended. Their wrappers see the stop in the records, and end them.
pub fn stop(folder: Folder, selection: Selection) {
  claim before Turn.record(turn, at, event) {
    event is :stop and at < turn.members.size and selection.covers(turn.members[at])
  }

  // If it succeeds, each logger that it was given has been saved as stopped.
  claim if succeeds {
    any Turn.save(turn) returned _ { selection.is_stopped_in(turn.members) }
  }

  stopped = record_stops(folder, selection)
  began = Clock.monotonic()
  var view = View()
  for member in stopped {
    while is_still_stopping(folder, edit view, member.name()) {
      if Clock.monotonic() - began > member.logger.longest_end() {
        fail problem.of("the stop is on record, but {member.name()} hasn't ended")
      }

      _ = tasks.sleep(20ms)
    }
  }
}

// It's no use waiting for a logger that someone else has resumed meanwhile.
fn is_still_stopping(folder: Folder, edit view: View, name: Str) -> Bool {
  view.refresh(folder)
  if view.members.any(member => member.name() == name and member.state.is_in_ring()) {
    return false
  }

  locks.is_held(folder, name, :wrapper) or locks.is_held(folder, name, :logger)
}

// This doesn't read ring.json, so that a mistake there can't keep anyone from stopping a logger.
fn record_stops(folder: Folder, selection: Selection) -> List<Member> {
  claim if succeeds {
    any Turn.save(turn) returned _ { selection.is_stopped_in(turn.members) }
  }

  var turn = Turn.begin(folder, wording.operator, forever)
  if turn.members.is_empty() {
    fail problem.of("there are no loggers to stop in {folder.top}")
  }

  positions = selection.positions_in(turn.members)
  for done, at in positions {
    invariant every each in positions[..done] { turn.members[each].state is :stopped }

    turn.record(at, :stop)
  }

  // Stopping renames nobody, so each name is still where it was found.
  prove if selection is :named(names) {
    every i, name in names { ring.position_of(turn.members, name) == positions[i] }
  }

  turn.save()
  positions.map(at => turn.members[at])
}
