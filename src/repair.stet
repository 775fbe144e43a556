// Finds the members whose wrappers are gone, and starts new ones.
import exec
import io
import tasks
import ./folder { Folder }
import ./locks
import ./logs
import ./member { Event, Member }
import ./problem
import ./records { Turn, View }

// A repair keeps its turn for this long if a new wrapper freezes, so it has to be less than the
// time that `start`, `resume` and `restart` wait for theirs.
const startup_limit = 3s

// A free lock is a crash only if the member should be in the ring. A wrapper that leaves as planned
// has it on record before it lets go.
pub fn has_fallen(folder: Folder, member: Member) -> Bool {
  claim if succeeds {
    result
      == (member.state.is_in_ring()
        and locks.is_held(folder, member.name(), :wrapper) returned false)
  }

  member.state.is_in_ring() and not locks.is_held(folder, member.name(), :wrapper)
}

// Whether this event charges a member that has just been found without its wrapper.
pub spec fn is_charge_for_a_fall(members: [Member], at: Size, event: Event) -> Bool {
  event is :crash(:wrapper_died)
    and at < members.size
    and last has_fallen(_, fallen) returned true
    and fallen == members[at]
}

// One that has left the ring counts too. It still makes repairs, and may yet rejoin.
pub fn is_any_wrapper_alive(folder: Folder, members: [Member]) -> Bool {
  claim result == locks.is_held(folder, _, :wrapper) returned true
  claim result or every member in members { locks.is_held(folder, member.name(), :wrapper) called }

  for member in members {
    // A lock that can't be looked at is reported by the repair.
    if locks.is_held(folder, member.name(), :wrapper) catch _ { false } { return true }
  }

  false
}

// A power cut isn't the loggers' fault, so it doesn't spend their allowances.
pub fn record_any_outage(folder: Folder, edit turn: Turn) {
  // That's the only restart that isn't charged, so it's granted only if the whole ring is down.
  claim before Turn.record(_, _, event) {
    event is :outage and every member in old turn.members {
      not member.state.is_in_ring() or locks.is_held(folder, member.name(), :wrapper) returned false
    }
  }

  for member in turn.members {
    if member.state.is_in_ring() and not has_fallen(folder, member) { return }
  }

  for at in 0..turn.members.size { turn.record(at, :outage) }
}

// Who starts a wrapper that a repair finds missing.
pub type Starter = this_process | live_wrappers

pub type Repairer {
  pub readonly starter: Starter,
  started: List<exec.ChildId> = [],  // This process's wrappers. They don't depend on it.
}
  claim every method { @starter == old @starter }

pub fn Repairer.new(starter: Starter) -> Repairer { Repairer { starter } }

// Collects the wrappers that have ended, which would otherwise stay as zombies all season.
pub fn Repairer.reap(edit self) {
  while @started.find_where(wrapper => Exec.has_ended(wrapper)) is some(at) {
    _ = exec.wait_for_end(@started.remove(at))
  }
}

// Goes through the members in prerequisite order. One that can't be repaired doesn't hold up the
// others, and is reported at the end.
pub fn Repairer.repair_ring(edit self, folder: Folder, edit turn: Turn) {
  // No member is passed over, whatever has failed.
  claim turn.members.size == old turn.members.size
  claim every at in 0..turn.members.size { Repairer.repair_member(at: at) called }

  // What it found is saved, and a repair that failed is reported.
  claim not turn.has_news() or Turn.save failed _
  claim if succeeds { Repairer.repair_member never failed }

  var problems = List<Text>()
  for at in 0..turn.members.size {
    _ = @repair_member(folder, edit turn, at) catch e {
      problems.push("can't repair {turn.members[at].name()}: {e}")
    }
  }

  if turn.has_news() { turn.save() }
  if not problems.is_empty() { fail problem.of(problems.join("; ")) }
}

fn Repairer.repair_member(edit self, folder: Folder, edit turn: Turn, at: Size) {
  require at < turn.members.size
  claim turn.members.size == old turn.members.size

  // A member that has fallen is charged with a crash, and gets a new wrapper unless that was its
  // last, or the live wrappers are to start it.
  claim has_fallen(folder, (old turn.members)[at]) called
  claim if has_fallen returned true {
    turn.members[at] == (old turn.members)[at].after(:crash(:wrapper_died))
  } else {
    turn.members[at] == (old turn.members)[at]
  }

  claim has_fallen never returned true
    or turn.members[at].state is :given_up
    or @starter is :live_wrappers
    or Repairer.start_wrapper(name: turn.members[at].name()) called
  claim before Turn.record(changed, charged, event) {
    charged == at and is_charge_for_a_fall(changed.members, charged, event)
  }

  claim before Repairer.start_wrapper(_, _, _) { has_fallen returned true }

  if not has_fallen(folder, turn.members[at]) { return }

  // This costs nothing if its logger wasn't started.
  turn.record(at, :crash(:wrapper_died))
  if turn.members[at].state is not :given_up { @give_wrapper(folder, edit turn, at) }
}

// Call this for a member that has none. If it's left to the live wrappers, they'll find it missing.
pub fn Repairer.give_wrapper(edit self, folder: Folder, edit turn: Turn, at: Size) {
  require at < turn.members.size

  if @starter is :live_wrappers { return }
  @start_wrapper(folder, turn.members[at].name())
  turn.note(at, "has a new wrapper")
}

// Returns once the wrapper holds its lock, so that nobody takes it for fallen in the next turn.
fn Repairer.start_wrapper(edit self, folder: Folder, name: Str) {
  options = exec.Start {
    argv0: "logring",
    folder: folder.top.any_links(),  // So that it doesn't keep the operator's own folder in use.
    group: :new_session,
    output: logs.wrapper_output(folder, name),
    error: :same_as_output,
  }

  // /proc/self/exe still works after the program's file has been replaced.
  top = io.real_path(folder.top)
  command: Command = "/proc/self/exe wrap {exec.any_argument(top)} {exec.any_argument(name)}"
  wrapper = match exec.start_detached(command, options) {
    :started(child) => child
    :not_runnable => fail problem.of("its wrapper can't be run")
    :failed(reason) => fail problem.of("its wrapper didn't start: {reason}")
  }

  @started.push(wrapper)
  deadline = Clock.monotonic() + startup_limit
  while not locks.is_held(folder, name, :wrapper) {
    if Exec.has_ended(wrapper) { fail problem.of("its wrapper quit, and its log may say why") }

    if Clock.monotonic() >= deadline { fail problem.of("its wrapper hasn't taken its lock") }
    _ = tasks.sleep(2ms)
  }
}
