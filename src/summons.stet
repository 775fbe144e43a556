// A planned end may not be on record yet when `start` or `resume` asks for a logger, so that the
// command finds nothing to do. It leaves a summons too, by which the wrapper sees that the end came
// first.
//
// Summonses aren't in records.json, because wrappers of an earlier release, which outlast an
// upgrade, would refuse a new field there. They're only for wrappers that are alive, so they
// needn't be synced.
import io
import ./folder { Folder }

// Each is different from the one before.
pub type Summons = distinct Text

fn path_of(folder: Folder, name: Str) -> Path {
  file_name = "{name}.summons"
  "{folder.locks()}/{file_name}"
}

pub fn send(folder: Folder, name: Str) {
  claim before io.save(path, _, _) { path.display() == path_of(folder, name).display() }

  io.save(path_of(folder, name), "{Random.below(Int.max_value())}\n", durable: false)
}

pub fn latest(folder: Folder, name: Str) -> Summons? {
  Summons(io.read_text(path_of(folder, name)) catch io.Error { reason: :missing, .. } {
    return none
  })
}
