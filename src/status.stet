// The status table. It takes no turn, so it works even if the records can't be changed.
import io
import unicode
import ./duty
import ./folder { Folder }
import ./locks
import ./logs
import ./member { Member }
import ./records
import ./repair
import ./ring
import ./wording

const headings: List<Text> = [
  "LOGGER", "STATE", "PID", "WRAPPER", "WATCHES", "ALLOWANCE", "RESTARTS", "NOTE",
]

// Why a logger is down, whatever its record says.
table Fall   | note: Str {
  no_wrapper | "it has no wrapper"
  ended      | "its end isn't on record yet"
}

spec fn was_found_well(member: Member) -> Bool {
  member.state is :exited | :stopped
    or (member.state is :starting | :running(_) and locks.was_found_alive(member))
}

// Returns whether every logger is running, apart from those that were meant to end.
pub fn print(folder: Folder) -> Bool {
  // All is well only if each logger was either seen alive or meant to end.
  claim if succeeds and result {
    any records.read_members returned members {
      every member in members { was_found_well(member) }
    }
  }

  members = records.read_members(folder)
  var rows: List<List<Text>> = [headings]
  var is_well = true
  for at, member in members {
    invariant if is_well {
      every earlier in members[..at] { was_found_well(earlier) }
    }

    fall = fall_of(folder, member)
    if fall is not none or member.state is :waiting | :given_up { is_well = false }
    rows.push(row_of(folder, members, at, fall))
  }

  io.write_stdout(unicode.format_table(rows, []))
  is_well
}

fn fall_of(folder: Folder, member: Member) -> Fall? {
  if repair.has_fallen(folder, member) { return :no_wrapper }
  if member.state.is_started() and not locks.is_alive(folder, member) { :ended } else { none }
}

fn row_of(folder: Folder, members: [Member], at: Size, fall: Fall?) -> List<Text> {
  member = members[at]
  var pid = "-", wrapper = "-", neighbor = "-"
  if fall is none and member.state is :running(running) { pid = "{running}" }
  if member.state.is_in_ring() and fall is not some(:no_wrapper) {
    if locks.wrapper_pid(folder, member.name()) is some(noted) { wrapper = "{noted}" }
    if ring.watched_by(members, at) is some(next) { neighbor = members[next].name() }
  }

  [
    member.name(),
    if fall is none { wording.of_state(member.state) } else { "down" },
    pid,
    wrapper,
    neighbor,
    "{member.restarts_used} of {member.logger.restarts} used",
    "{member.restarts_ever}",
    fall?.note else note_on(folder, members, member),
  ]
}

fn note_on(folder: Folder, members: [Member], member: Member) -> Text {
  var surroundings = locks.surroundings_of(folder, members, member)
  if member.state is :waiting {
    surroundings.log_fault = logs.posted_fault(folder, member.name())
  }

  if member.state is :waiting and duty.holdup(member, surroundings) is some(holdup) {
    return match holdup {
      :log(why) => "its log can't be opened: {why}"
      :earlier_copy => "an earlier copy still holds its lock"
      :need(name) => "needs {name}"
    }
  }

  if surroundings.has_earlier_copy and not member.state.is_in_ring() {
    return "it hasn't ended yet"
  }

  if member.last_crash is some(cause) { "last crash: {wording.of_cause(cause)}" } else { "" }
}
