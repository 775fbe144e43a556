// A wrapper that's frozen keeps its lock but doesn't watch its neighbor. So now and then each
// wrapper patrols the ring, looking at every lock. A command may call for that at once. Any wrapper
// that isn't held up will do, and none answers.
import io
import ./folder { Folder }

const interval = 10s

// Wrappers that outlast an upgrade look for this name. It's no logger's summons, since a logger's
// name has no dot.
const call_file = "whole.ring.summons"

// Each is different from the one before. It's only for live wrappers, so it needn't be synced.
type Call = distinct Text

fn call_path(folder: Folder) -> Path { "{folder.locks()}/{call_file}" }

pub fn call_for_repairs(folder: Folder) {
  claim before io.save(path, _, _) { path.display() == call_path(folder).display() }

  io.save(call_path(folder), "{Random.below(Int.max_value())}\n", durable: false)
}

fn latest_call(folder: Folder) -> Call? {
  Call(io.read_text(call_path(folder)) catch io.Error { reason: :missing, .. } { return none })
}

pub type Patrol { due: MonotonicTime, heeded: Call? }

pub fn Patrol.new(folder: Folder) -> Patrol {
  Patrol { due: Clock.monotonic() + interval, heeded: latest_call(folder) }
}

pub fn Patrol.heed_call(edit self, folder: Folder) {
  latest = latest_call(folder)
  if latest != @heeded { @due = Clock.monotonic() }
  @heeded = latest
}

// Returns whether one is due, and if so, sets the time of the next.
pub fn Patrol.begin_if_due(edit self) -> Bool {
  if Clock.monotonic() < @due { return false }
  @due = Clock.monotonic() + interval
  true
}
