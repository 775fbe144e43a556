// A wrapper knows FOLDER by the path on its command line. After a rename it's a stray: it finds no
// records, ends its logger and leaves with no repair. Until then it still holds its lock.
import io
import system
import ./folder { Folder }
import ./locks

// One that can't be looked at isn't taken for a stray.
pub fn is_stray(folder: Folder, name: Str) -> Bool {
  claim never uses files except [files.read, io.File.lock]

  {
    path_known_to(folder, name) is some(path)
      and not io.is_same_file(path, folder.top)
      and locks.is_held(folder, name, :wrapper)
  } catch _ {
    false
  }
}

// Wrappers of an earlier release leave no other trace of it.
fn path_known_to(folder: Folder, name: Str) -> Path? {
  pid = try locks.wrapper_pid(folder, name)
  words = io.read("/proc/{pid}/cmdline").split(0).map(word => system.decode_file_name(word))
  [_, "wrap", top, ..] = words else return none
  if top.starts_with("/") { system.any_path(top) } else { none }
}
