// A planned end may not be on record yet when the operator asks for a logger, so that the
// command finds nothing to do. It leaves a summons too. The wrapper answers once it has seen
// whether an end came first, and the command waits for that, so a later end is known to be later.
//
// Summonses aren't in records.json, because wrappers of an earlier release, which outlast an
// upgrade, would refuse a new field there. They're only for wrappers that are alive, so they
// needn't be synced.
import io
import tasks
import ./folder { Folder }
import ./locks
import ./plan { Name }

// How long a command waits for all of its answers, since a frozen wrapper gives none.
pub const patience = 3s

// Each is different from the one before.
pub type Summons = distinct Text

// An answer is a copy of the summons.
type Slip = summons | answer

fn path_of(folder: Folder, name: Str, slip: Slip) -> Path {
  file_name = "{name}.{slip.name}"
  "{folder.locks()}/{file_name}"
}

fn read(folder: Folder, name: Str, slip: Slip) -> Summons? {
  Summons(io.read_text(path_of(folder, name, slip)) catch io.Error { reason: :missing, .. } {
    return none
  })
}

pub fn send(folder: Folder, name: Str) {
  claim before io.save(path, _, _) { path.display() == path_of(folder, name, :summons).display() }

  io.save(path_of(folder, name, :summons), "{Random.below(Int.max_value())}\n", durable: false)
}

fn latest(folder: Folder, name: Str) -> Summons? { read(folder, name, :summons) }

// If this fails, the command just waits out its patience.
fn answer(folder: Folder, name: Str, summons: Summons) {
  claim before io.save(path, _, _) { path.display() == path_of(folder, name, :answer).display() }

  io.save(path_of(folder, name, :answer), Text(summons), durable: false) catch e {
    Log.line("can't answer a command: {e}")
  }
}

// Call this outside a turn, since a wrapper may be waiting for one.
pub fn wait_for_answers(folder: Folder, names: [Name], began: MonotonicTime) {
  deadline = began + patience
  for name in names {
    // A wrapper whose files can't be looked at may still be there.
    while is_answer_due(folder, name) catch _ { true } {
      if Clock.monotonic() >= deadline { return }
      _ = tasks.sleep(5ms)
    }
  }
}

// Another command may have replaced the summons. Then the answer to that one will do.
fn is_answer_due(folder: Folder, name: Str) -> Bool {
  latest(folder, name) != read(folder, name, :answer) and locks.is_held(folder, name, :wrapper)
}

// A wrapper's side of its summonses.
pub type Inbox {
  answered: Summons?,
  // A summons has been answered since the wrapper's latest signal or run, and undoes that end.
  pub readonly is_summoned: Bool = false,
}

// A summons that's there already is the one that this wrapper was started for.
pub fn Inbox.new(folder: Folder, name: Str) -> Inbox { Inbox { answered: latest(folder, name) } }

// Answers that one. Call this once the wrapper has its lock.
pub fn Inbox.answer_first(self, folder: Folder, name: Str) {
  if @answered is some(first) { answer(folder, name, first) }
}

pub fn Inbox.unanswered(self, folder: Folder, name: Str) -> Summons? {
  found = latest(folder, name)
  if found == @answered { none } else { found }
}

// A summons undoes an end that has come by now, and no later one.
pub fn Inbox.answer(edit self, folder: Folder, name: Str, summons: Summons, has_ended: Bool) {
  @is_summoned = has_ended
  @answered = summons
  answer(folder, name, summons)
}

// Call this at a signal or a new run, whose end no earlier summons may undo.
pub fn Inbox.forget_summons(edit self) { @is_summoned = false }
