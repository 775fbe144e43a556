// The folder that a ring lives in.
import file_details
import io
import ./plan { Logger }
import ./problem

pub data Folder { top: Path }

pub fn Folder.read_plan(self) -> List<Logger> {
  path: Path = "{@top}/ring.json"

  // The program's limits don't stop a read by a link that leads out.
  if not io.is_within(path, @top) { fail io.error(path, :denied) }

  source = file_details.open_regular_file(path).read_all()  // A pipe could keep it waiting.
  plan.parse(source) catch e { fail problem.of("{path}: {e}") }
}

pub fn Folder.records(self) -> Path { "{@top}/records.json" }

pub fn Folder.history(self) -> Path { "{@top}/history.log" }

// The names of those two. A start is saved after the first look at a logger's `writes`, and mustn't
// pass for a sign if that's FOLDER itself.
pub fn Folder.changed_by_a_start(self) -> List<Text> {
  [@records(), @history()].map(path => (path.name() else panic("it's a file")).bytes.utf8_lossy())
}

expect Folder { top: "plant" }.changed_by_a_start() == ["records.json", "history.log"]

pub fn Folder.pending_history(self) -> Path { "{@top}/history.pending" }

// The lock on the records is the folder itself, since each save puts a new file in their place.
pub fn Folder.turn_lock(self) -> Path { "{@top}/" }

pub fn Folder.locks(self) -> Path { "{@top}/locks" }

pub fn Folder.logs(self) -> Path { "{@top}/logs" }

// Clearing out logs/ is a usual way to free up a disk, so it's made again whenever it's needed.
pub fn Folder.make_logs(self) { io.make_folders(@logs(), durable: false) }
