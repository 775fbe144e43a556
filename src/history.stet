// history.log, which the operator may rotate, join up again or add notes to. Lines are only ever
// added at its end, and only those of a change that was cut short are ever taken out.
//
// To tell those from an edit, a change first copies its lines to history.pending, with the size
// that the records give for the history. Saving the change makes that size larger. The copy isn't
// in records.json, because wrappers of an earlier release would refuse a new field there.
import io
import json { Json }
import unix { FileControl }
import ./folder { Folder }

// Lines that were to go at this offset. They begin with a newline if the history didn't end in one.
data Pending { at: Size, lines: Text }

Pending is Json { is_saved = true }

data Span { from: Size, to: Size } where from <= to

// Returns the lines of a change that has begun and hasn't been saved.
fn unsaved(source: [u8]?, saved_size: Size) -> Pending? {
  claim if result is some(pending) { pending.at == saved_size }

  // If the copy itself was cut short, the history hasn't been touched.
  pending = json.decode_saved<Pending>(try source) catch _ { return none }
  if pending.at == saved_size { pending } else { none }
}

fn read_pending(folder: Folder) -> List<u8>? {
  if not io.exists(folder.pending_history()) { return none }

  // A copy that was cut short may not have been given its permissions yet.
  io.read(folder.pending_history()) catch io.Error { reason: :missing | :denied, .. } { [] }
}

// Finds as much of the lines as ends the history, where a power cut may have left zeros. Or else
// finds them whole, wherever an edit has pushed them.
fn Pending.remains_in(self, history: [u8]) -> Span? {
  // They include nothing that was there before the change, and no text but its own.
  claim if result is some(span) {
    @at <= span.from
      and span.to <= history.size
      and (history[span.from..span.to] == @lines.trim_prefix("\n").bytes
        or (span.to - span.from <= @lines.size
          and every at, byte in history[span.from..span.to] { byte == @lines[at] or byte == 0 }))
  }

  if history.size <= @at { return none }
  tail = history[@at..]
  if is_part_of(@lines, tail) { return Span { from: @at, to: history.size } }

  // A newline in front of them stays, to keep the notes on either side apart.
  lines = @lines.trim_prefix("\n")
  from = @at + try tail.find_bytes(lines)
  Span { from, to: from + lines.size }
}

fn is_part_of(lines: [u8], tail: [u8]) -> Bool {
  if tail.size > lines.size { return false }
  for at, byte in tail {
    if byte != lines[at] and byte != 0 { return false }
  }

  true
}

fn Pending.removed_from(self, history: [u8]) -> List<u8> {
  span = @remains_in(history) else return copy history
  history[..span.from] + history[span.to..]
}

// This takes no turn. It notes the history's size first, so that any unsaved line within that has
// its copy by the time that's read. The records come last, in case it has been saved by then.
pub fn print<E>(folder: Folder, saved_size: fn() -> Size fails E | io.Error) {
  history = io.open(folder.history()) catch io.Error { reason: :missing, .. } { return }
  size = history.size()
  source = read_pending(folder)
  match unsaved(source, saved_size()) {
    some(pending) => io.write_stdout(pending.removed_from(history.read_all().first_items(size)))
    none => history.read_with(max_bytes: size, piece => io.write_stdout(piece))
  }
}

// Takes out whatever is left of a change that was cut short. `saved_size` is the records'.
pub fn take_back(folder: Folder, saved_size: Size) {
  claim before remove_lines(_, pending) { pending.at == saved_size }
  claim never uses files except [files.read, remove_lines, drop_copy]

  source = read_pending(folder) else return
  if unsaved(source, saved_size) is some(pending) { remove_lines(folder, pending) }
  drop_copy(folder)
}

fn remove_lines(folder: Folder, pending: Pending) {
  claim before io.File.resize(_, end) {
    any io.File.read_all returned text {
      pending.remains_in(text) is some(span) and span.from == end and span.to == text.size
    }
  }

  path = folder.history()
  history = io.open_to_write(path, create: false) catch io.Error { reason: :missing, .. } { return }
  text = history.read_all()
  span = pending.remains_in(text) else return
  if span.to == text.size {
    history.resize(span.from)
    return history.sync()
  }

  // The operator's text follows them, so this takes a new file. If there's no room for one, they
  // stay, since an edit mustn't keep the ring from saving.
  io.update(path, wait: 0s, had => pending.removed_from(had else [])) catch _ {}
}

// Call this once the change has been saved.
pub fn drop_copy(folder: Folder) { io.remove(folder.pending_history(), durable: false) }

// Opens the history so that every write goes to its end, even if someone else is adding to it.
pub fn open(folder: Folder) -> io.File {
  match FileControl.open_append(:path(folder.history()), 0o666) {
    :ok(opened) => io.File.of(opened, folder.history().display())
    :failed(reason) => fail io.error(folder.history(), reason)
  }
}

// Returns how many bytes were added. `saved_size` has to be both the history's size and the one in
// the records.
pub fn add(folder: Folder, history: io.File, saved_size: Size, lines: Str) -> Size {
  claim before FileControl.append(_, _) { io.stage(_, _, _, true) returned _ }
  claim if succeeds {
    any FileControl.append(_, added) returned :done {
      added.ends_with(lines) and result == added.size
    } and after FileControl.append returned _ { io.File.sync returned _ }
  }

  // The copy is as private as the records are.
  pending = Pending { at: saved_size, lines: on_a_new_line(folder, lines) }
  io.stage(folder.records(), json.encode(pending), at: folder.pending_history())

  text = on_a_new_line(folder, lines)  // A note may have been added meanwhile.
  if FileControl.append(history.handle, text) is :failed(reason) { fail history.error(reason) }
  history.sync()
  text.size
}

fn on_a_new_line(folder: Folder, lines: Str) -> Text {
  history = io.open(folder.history()) catch io.Error { reason: :missing, .. } { return lines }
  size = history.size()
  is_unfinished = size > 0 and history.read_exact(size - 1, 1) is some(last) and last[0] != '\n'
  if is_unfinished { "\n" + lines } else { lines }
}
