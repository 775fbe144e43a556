// Each member has two locks. Its wrapper holds one for as long as it lives. The other is shared
// with the logger and all that it starts, so it lasts until they're gone, even if the wrapper dies
// first.
//
// Only `create` makes the files. If a wrapper made one that had been removed, it could lock the new
// file while a logger still held the old one.
import io
import unix
import ./duty { Surroundings }
import ./folder { Folder }
import ./member { Member }
import ./ring

pub type Holder = wrapper | logger

// A look at a lock holds it for an instant, so whoever takes it has to be a little patient.
const patience = 1s

fn path_of(folder: Folder, name: Str, holder: Holder) -> Path {
  file_name = "{name}.{holder.name}"
  "{folder.locks()}/{file_name}"
}

pub fn create(folder: Folder, name: Str) {
  io.make_folders(folder.locks())
  for holder in Holder.all { _ = io.open_to_write(path_of(folder, name, holder)) }
}

pub fn is_either_missing(folder: Folder, name: Str) -> Bool {
  Holder.all.any(holder => not io.exists(path_of(folder, name, holder)))
}

// The lock lasts until every copy of the file is closed. Fails with `busy` if it's held.
pub fn acquire(folder: Folder, name: Str, holder: Holder) -> io.File {
  claim before io.open_to_write(path, create: may_create) {
    path.display() == path_of(folder, name, holder).display() and not may_create
  }

  claim if succeeds {
    any io.File.lock(file, _, is_shared) returned _ {
      file.handle == result.handle and not is_shared
    }
  }

  claim never uses io.File.unlock

  file = io.open_to_write(path_of(folder, name, holder), create: false)
  file.lock(patience)
  file
}

// Whether another file has taken the place of a wrapper's lock, so that holding it keeps nobody
// out.
pub fn is_replaced(folder: Folder, name: Str, lock: io.File) -> Bool {
  claim before io.stat(path) { path.display() == path_of(folder, name, :wrapper).display() }
  claim if succeeds and result {
    any io.stat returned named {
      any io.File.stat(file) returned held {
        file.handle == lock.handle and named is some(found) and not found.is_same_file(held)
      }
    }
  }

  io.stat(path_of(folder, name, :wrapper)) is some(found) and not found.is_same_file(lock.stat())
}

// Writes this process's id in a wrapper's lock that it holds. `status` shows it, and strays.stet
// needs it to know a wrapper from before a rename. But a full disk mustn't stop the wrapper.
pub fn note_pid(lock: io.File) {
  _ = {
    lock.resize(0)
    lock.write_at(0, "{unix.Process.pid()}\n")
  } catch e {
    Log.line("can't note the wrapper's process id: {e}")
  }
}

// Returns the process id of the wrapper that last noted one in its lock.
pub fn wrapper_pid(folder: Folder, name: Str) -> Int? {
  io.read_text(path_of(folder, name, :wrapper)).trim().to_int()
}

// This asks for a shared lock, so that two who look at once don't take each other for the holder.
pub fn is_held(folder: Folder, name: Str, holder: Holder) -> Bool {
  claim before io.open(path) { path.display() == path_of(folder, name, holder).display() }
  claim if succeeds {
    if result {
      any io.File.lock(_, _, _) failed e { e.reason is :busy }
    } else {
      io.File.lock(_, _, true) returned _
    }
  }

  file = io.open(path_of(folder, name, holder))
  file.lock(0s, shared: true) catch io.Error { reason: :busy, .. } { return true }
  false
}

// A wrapper holds this lock on locks/ during its turn, so that a command can tell who is keeping it
// waiting. The turn goes ahead even if it can't be had.
pub fn flag_turn(folder: Folder) -> io.Lock? {
  io.Folder.open_to_read(folder.locks()).lock(patience, shared: true) catch _ { return none }
}

// Whether a wrapper's turn is flagged, and stays so for a while.
pub fn is_turn_flagged(folder: Folder) -> Bool {
  _held = io.lock("{folder.locks()}/", patience) catch e { return e.reason is :busy }
  false
}

// Whether both of a logger's locks were seen to be held, and its process was seen if its record
// names one.
pub spec fn was_found_alive(member: Member) -> Bool {
  is_held(_, member.name(), :wrapper) returned true
    and is_held(_, member.name(), :logger) returned true
    and if member.state is :running(pid) {
      any unix.Machine.process(asked) returned answer {
        asked == pid and answer is not :failed(:missing)
      }
    }
}

pub spec fn was_found_running(members: [Member], name: Str) -> Bool {
  ring.record_of(members, name) is some(member)
    and member.state is :running(_)
    and was_found_alive(member)
}

// The records say that a logger is started until its end has been saved. By then another process
// may have its id, which the logger's lock shows. And if its wrapper is frozen, only the id shows.
pub fn is_alive(folder: Folder, member: Member) -> Bool {
  claim if succeeds and result { was_found_alive(member) }

  is_held(folder, member.name(), :wrapper)
    and is_held(folder, member.name(), :logger)
    and not (member.state is :running(pid) and unix.Machine.process(pid) is :failed(:missing))
}

pub fn surroundings_of(folder: Folder, members: [Member], member: Member) -> Surroundings {
  claim if succeeds {
    every need in result.running_needs { was_found_running(members, need) }
  }

  claim if succeeds {
    is_held(folder, member.name(), :logger) returned result.has_earlier_copy
  }

  Surroundings {
    running_needs: member.logger.needs.filter(need => {
      ring.position_of(members, need) is some(at)
        and members[at].state is :running(_)
        and is_alive(folder, members[at])
    }),
    has_earlier_copy: is_held(folder, member.name(), :logger),
  }
}
