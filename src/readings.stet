// The file or folder that a logger `writes`, and whether anything there is new.
import cores
import io
import system { FileTime }
import tasks
import ./folder { Folder }
import ./quiet { Finding }

// A mount that hasn't answered by then can't be looked at, and mustn't hold the wrapper up.
const patience = 1s

// A time of modification is only compared for equality, so setting the clock doesn't matter.
pub data Mark { size: Int, modified: FileTime }

// A file had this mark at some moment after `at`. It's none if it has never been seen.
pub data Seen { mark: Mark?, at: MonotonicTime }

pub fn seen(stat: io.Stat, at: MonotonicTime) -> Seen {
  Seen { mark: Mark { size: stat.size, modified: stat.modified }, at }
}

// The files that were there, by name. If `writes` is itself a file, that name is empty.
data Survey { files: Map<Text, Seen>, at: MonotonicTime }

pub type Readings {
  pub readonly writes: Text,
  latest: Survey? = none,
  stalled_since: MonotonicTime? = none,
  pub readonly pause: Duration = 0s,  // How long to leave it before the next look.
}

pub fn Readings.new(writes: Str) -> Readings { Readings { writes } }

// The first look that succeeds only notes what's there.
pub fn Readings.look(edit self, folder: Folder, began: MonotonicTime) -> Finding {
  claim never uses files except [files.read]

  stalled_since = @stalled_since.take() else began
  files = @survey(folder, began) catch e {
    @pause = 0s
    if e is cores.Interrupted(_) {
      // Each look that's abandoned keeps a thread until the mount answers, so they get rarer.
      @stalled_since = stalled_since
      @pause = Clock.monotonic() - stalled_since
    }

    return :nothing
  }

  finding = if @latest is some(before) { news(before, files) } else { :nothing }
  @latest = Survey { files, at: began }

  // So that a large folder doesn't keep a processor busy.
  @pause = min((Clock.monotonic() - began) * 20, 500ms)
  finding
}

fn Readings.survey(self, folder: Folder, began: MonotonicTime) -> Map<Text, Seen> {
  path = system.any_path(
    if @writes.starts_with("/") { @writes } else { "{folder.top.encoded()}/{@writes}" }
  )

  var files = Map<Text, Seen>()
  (some(top), names) =
    tasks.limit_waits(patience, () => cores.without_blocking(() => list(path))) else return files
  if top.kind is not :folder { files[""] = seen(top, began) }

  // These calls have no time limit, since that would make them ten times as slow.
  for name in names {
    file: Path = "{path}/{name}"
    found = io.stat(file.any_links()) catch _ {
      // It hasn't gone, so it won't have appeared if it's there at the next look.
      files[name] = @latest?.files.get(name) else Seen { mark: none, at: began }
      continue
    }

    if found is some(stat) and stat.kind is not :folder { files[name] = seen(stat, began) }
  }

  files
}

fn list(path: Path) -> (io.Stat?, List<Text>) {
  top = io.stat(path)
  (top, if top?.kind is some(:folder) { io.list_names(path) } else { [] })
}

fn news(before: Survey, files: Map<Text, Seen>) -> Finding {
  times = files.filter_map((name, now) => {
    mark = try now.mark
    was = before.files.get(name) else return before.at
    if (try was.mark) == mark { none } else { was.at }
  })

  if times.max() is some(not_before) { :sign(not_before) } else { :nothing }
}
