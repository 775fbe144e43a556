// The records that every wrapper and command shares. records.json has each member's settings and
// state, and history.log has a line for each thing that happened.
//
// A change adds its lines to the history first, and then replaces records.json, which says how long
// the history is. So after a crash both have the change, or neither does.
import error
import io
import json { Json }
import time
import ./folder { Folder }
import ./member { Event, Member }
import ./plan { Logger }
import ./problem
import ./ring
import ./wording

data Saved { members: List<Member>, history_size: Size }

Saved is Json { is_saved = true }

// Returns none if the ring has never been started, or if its records were removed to end it.
fn read_source(folder: Folder) -> List<u8>? {
  io.read(folder.records()) catch io.Error { reason: :missing, .. } { return none }
}

fn decode(folder: Folder, source: [u8]) -> Saved {
  json.decode_saved<Saved>(source) catch e { fail problem.of("{folder.records()} is damaged: {e}") }
}

fn load(folder: Folder) -> Saved? { decode(folder, try read_source(folder)) }

fn not_started(folder: Folder) -> error.Error {
  problem.of("no ring has been started in {folder.top}")
}

pub fn read_members(folder: Folder) -> List<Member> {
  saved = load(folder) else fail not_started(folder)
  saved.members
}

pub fn print_history(folder: Folder) {
  saved = load(folder) else fail not_started(folder)
  history = io.open(folder.history()) catch io.Error { reason: :missing, .. } { return }
  history.read_with(max_bytes: saved.history_size, piece => io.write_stdout(piece))
}

// The members as they were last read. It's cheap to refresh when nothing has changed.
pub type View { source: List<u8>? = none, pub readonly members: List<Member> = [] }

pub fn View.new() -> View { View {} }

pub fn View.refresh(edit self, folder: Folder) {
  source = read_source(folder)
  if source == @source { return }
  @members = if source is some(bytes) { decode(folder, bytes).members } else { [] }
  @source = source
}

// The sole right to change the records, which lasts until it's dropped.
pub type Turn {
  _lock: io.Lock,
  folder: Folder,
  by: Text,  // Who is making the changes. This only goes in the history.
  pub readonly members: List<Member>,
  history_size: Size,
  unsaved_lines: Text = "",
}

pub fn Turn.begin(folder: Folder, by: Str, wait: Duration) -> Turn {
  lock = io.lock("{folder.top}/", wait)
  saved = load(folder)
    else Saved { members: [], history_size: io.stat(folder.history())?.size else 0 }
  Turn { _lock: lock, folder, by, members: saved.members, history_size: saved.history_size }
}

pub fn Turn.adopt(edit self, loggers: [Logger]) { @members = ring.adopt(@members, loggers) }

pub fn Turn.record(edit self, at: Size, event: Event) {
  require at < @members.size
  claim @members.size == old @members.size and @members[at] == (old @members)[at].after(event)
  claim every other in 0..@members.size {
    if other != at { @members[other] == (old @members)[other] }
  }

  next = @members[at].after(event)
  if next == @members[at] { return }
  @members[at] = next
  @note(at, wording.of_event(event, next))
}

// Adds a line about a member to the history.
pub fn Turn.note(edit self, at: Size, what: Str) {
  require at < @members.size

  now = time.format_ms(Clock.now())
  @unsaved_lines.add("{now} {@members[at].name()}: {what} [{@by}]\n")
}

pub fn Turn.has_news(self) -> Bool { not @unsaved_lines.is_empty() }

pub fn Turn.save(edit self) {
  history_size = if @has_news() { @extend_history() } else { @history_size }
  saved = Saved { members: @members, history_size }
  io.save(@folder.records(), json.pretty(json.encode(saved)) + "\n")
  @history_size = history_size
  @unsaved_lines.clear()
}

// Returns the history's new size.
fn Turn.extend_history(self) -> Size {
  history = io.open_to_write(@folder.history())

  // It's longer than was saved if a change was cut short, and shorter if it has been rotated.
  end = min(history.size(), @history_size)
  history.resize(end)
  history.write_at(end, @unsaved_lines)
  history.sync()
  end + @unsaved_lines.size
}
