// The records that every wrapper and command shares. records.json has each member's settings and
// state, and history.log has a line for each thing that happened.
//
// A change adds its lines to the history first, and then replaces records.json, which says how long
// the history is. So after a crash both have the change, or neither does.
import io
import json { Json }
import time
import ./folder { Folder }
import ./history
import ./locks
import ./member { Event, Member }
import ./plan { Logger }
import ./problem
import ./ring
import ./wording

data Saved { members: List<Member>, history_size: Size }

Saved is Json { is_saved = true }

// Returns none if the ring has never been started, or if its records were removed to end it.
fn read_source(folder: Folder) -> List<u8>? {
  // A read that fails is never taken for that, as it would end every logger and forget every stop.
  claim before io.read(path, _) { path.display() == folder.records().display() }
  claim if succeeds {
    match result {
      some(source) => io.read returned source
      none => any io.read failed e { e.reason is :missing }
    }
  }

  io.read(folder.records()) catch io.Error { reason: :missing, .. } { return none }
}

fn decode(folder: Folder, source: [u8]) -> Saved {
  json.decode_saved<Saved>(source) catch e { fail problem.of("{folder.records()} is damaged: {e}") }
}

fn load(folder: Folder) -> Saved? {
  // Damaged records are never taken for missing ones.
  claim if succeeds and result is none { read_source(folder) returned none }

  decode(folder, try read_source(folder))
}

fn store(folder: Folder, saved: Saved) {
  claim if succeeds { io.save(_, _, true) returned _ }

  io.save(folder.records(), json.pretty(json.encode(saved)) + "\n")
}

fn load_started(folder: Folder) -> Saved {
  load(folder) else fail problem.of("no ring has been started in {folder.top}")
}

pub fn read_members(folder: Folder) -> List<Member> { load_started(folder).members }

pub fn print_history(folder: Folder) {
  _ = load_started(folder)
  history.print(folder, () => load_started(folder).history_size)
}

// The members as they were last read. It's cheap to refresh when nothing has changed.
pub type View { source: List<u8>? = none, pub readonly members: List<Member> = [] }

pub fn View.new() -> View { View {} }

pub fn View.refresh(edit self, folder: Folder) {
  // The members are kept only if the records are byte for byte the same.
  claim if succeeds {
    any read_source(from) returned found { from == folder and found == @source }
      and if @source == old @source {
        @members == old @members
      } else if @source is some(bytes) {
        any decode(_, decoded) returned saved { decoded == bytes and @members == saved.members }
      } else {
        @members.is_empty()
      }
  } else {
    @source == old @source and @members == old @members
  }

  source = read_source(folder)
  if source == @source { return }
  @members = if source is some(bytes) { decode(folder, bytes).members } else { [] }
  @source = source
}

// The sole right to change the records, which lasts until it's dropped.
pub type Turn {
  _lock: io.Lock,
  _flag: io.Lock?,
  folder: Folder,
  by: Text,  // Who is making the changes. This only goes in the history.
  pub readonly members: List<Member>,
  history_size: Size,
  unsaved_lines: Text = "",
}
  // A member changes only by an event or a new plan, and a line is dropped only by saving it.
  claim every method except [adopt, record] { @members == old @members }
  claim every method except [save] { @unsaved_lines.starts_with(old @unsaved_lines) }

pub fn Turn.begin(folder: Folder, by: Str, wait: Duration, is_wrapper: Bool = false) -> Turn {
  // The records are read only once everyone else has been locked out.
  claim before load(_) { io.lock(_, _, false) returned _ }
  claim before io.lock(path, _, _) { path.display() == folder.turn_lock().display() }
  claim if succeeds {
    any load(folder: from) returned found {
      from == folder and result.members == (found?.members else [])
    }
  }

  lock = io.lock(folder.turn_lock(), wait)
  flag = if is_wrapper { locks.flag_turn(folder) } else { none }
  saved = load(folder)
    else Saved { members: [], history_size: io.stat(folder.history())?.size else 0 }
  Turn {
    _lock: lock,
    _flag: flag,
    folder,
    by,
    members: saved.members,
    history_size: saved.history_size,
  }
}

pub fn Turn.adopt(edit self, loggers: [Logger]) {
  claim @members == if succeeds { ring.adopt(old @members, loggers) } else { old @members }

  @members = ring.adopt(@members, loggers)
}

pub fn Turn.record(edit self, at: Size, event: Event) {
  require at < @members.size
  claim @members.size == old @members.size and @members[at] == (old @members)[at].after(event)
  claim every other in 0..@members.size {
    if other != at { @members[other] == (old @members)[other] }
  }

  // Each event that changes a member gets one line in the history, and no other event does.
  claim if @members[at] == (old @members)[at] {
    @unsaved_lines == old @unsaved_lines
  } else {
    any Clock.now returned now {
      @unsaved_lines
        == old @unsaved_lines
          + line_of(now, @members[at], wording.of_event(event, @members[at]), @by)
    }
  }

  // So no restart and no giving up goes without a line that says so.
  claim if @members[at].restarts_ever != (old @members)[at].restarts_ever {
    @unsaved_lines[old @unsaved_lines.size..].contains("), restart ")
  }

  claim if @members[at].state is :given_up and (old @members)[at].state is not :given_up {
    @unsaved_lines[old @unsaved_lines.size..].contains("), given up")
  }

  next = @members[at].after(event)
  if next == @members[at] { return }
  @members[at] = next
  @note(at, wording.of_event(event, next))
}

// Adds a line about a member to the history.
pub fn Turn.note(edit self, at: Size, what: Str) {
  require at < @members.size

  @unsaved_lines.add(line_of(Clock.now(), @members[at], what, @by))
}

fn line_of(now: Moment, member: Member, what: Str, by: Str) -> Text {
  claim result.contains(" {member.logger.name}: {what} ") and result.ends_with("\n")

  "{time.format_ms(now)} {member.name()}: {what} [{by}]\n"
}

pub fn Turn.has_news(self) -> Bool { not @unsaved_lines.is_empty() }

// One that fails may still have been made, so don't try again in the same turn.
pub fn Turn.save(edit self) {
  // No change is saved until its lines are on the disk, and the records then count those lines.
  claim before store(_, saved) {
    (last load returned some(was) and saved.members == was.members)
      or (old @unsaved_lines).is_empty()
      or any Turn.extend_history(turn) returned size {
        turn.unsaved_lines == old @unsaved_lines and saved.history_size == size
      }
  }

  claim if succeeds {
    @unsaved_lines.is_empty()
      and last store(@folder, saved) returned _
      and saved.members == @members
  } else {
    @unsaved_lines == old @unsaved_lines
  }

  history_size = if @has_news() { @extend_history() } else { @history_size }
  store(@folder, Saved { members: @members, history_size })

  // The copy of its lines is no longer needed. If it can't be dropped now, the next change drops
  // it.
  if @has_news() {
    history.drop_copy(@folder) catch _ {}
  }

  @history_size = history_size
  @unsaved_lines.clear()
}

// Returns the history's new size.
fn Turn.extend_history(self) -> Size {
  claim if succeeds {
    any history.add(_, _, at, lines) returned added {
      lines == @unsaved_lines and result == at + added
    }
  }

  // Until this change is saved, the records say where its lines begin.
  claim before history.add(_, _, at, _) {
    at == @history_size or save_history_size(_, at) returned _
  }

  history.take_back(@folder, @history_size)
  file = history.open(@folder)
  end = file.size()
  if end != @history_size { save_history_size(@folder, end) }  // It has been rotated or edited.
  end + history.add(@folder, file, end, @unsaved_lines)
}

fn save_history_size(folder: Folder, history_size: Size) {
  saved = load(folder) else return
  store(folder, Saved { ..saved, history_size })
}
