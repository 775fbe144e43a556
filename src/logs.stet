// The files in logs/. A logger waits until its log can be opened, but a wrapper does without.
import exec
import file_details
import io
import net
import system
import time
import unix { FileControl }
import ./folder { Folder }

const mode = 0o600

// Returns the logger's log, and the same file ready to be made its output.
pub fn open(folder: Folder, name: Str) -> (io.File, net.Conn) {
  claim never uses files except [files.read, Folder.make_logs, FileControl.open_append]

  folder.make_logs()
  path: Path = "{folder.logs()}/{name}.log"
  file = match FileControl.open_append(:path(path), mode) {
    :ok(opened) => opened
    :failed(reason) => fail io.error(path, reason)
  }

  match Exec.from_file_at_end(file) {
    :ok(output) => (io.File.of(file, path.display()), output)
    :failed(reason) => fail io.error(path, reason)
  }
}

// Returns why the logger's log can't be opened, if it can't, and posts that for `status`, which
// may be run by another user, and so can't find out by trying.
pub fn find_fault(folder: Folder, name: Str) -> Text? {
  claim (result is none) == (open(folder, name) returned _)

  var fault: Text? = none
  _ = open(folder, name) catch e { fault = "{e.reason}" }

  // A notice that can't be changed mustn't hold the logger up. The next look tries again.
  post(folder, name, fault) catch _ {}
  fault
}

fn post(folder: Folder, name: Str, fault: Text?) {
  claim before io.save(path, _, _) { path.display() == notice_of(folder, name).display() }
  claim before io.remove(path, _) { path.display() == notice_of(folder, name).display() }

  if posted_fault(folder, name) == fault { return }
  match fault {
    some(why) => io.save(notice_of(folder, name), why, durable: false)
    none => io.remove(notice_of(folder, name), durable: false)
  }
}

// What the logger's wrapper found at its last look.
pub fn posted_fault(folder: Folder, name: Str) -> Text? {
  io.read_text(notice_of(folder, name)) catch io.Error { reason: :missing, .. } { return none }
}

fn notice_of(folder: Folder, name: Str) -> Path {
  file_name = "{name}.log-fault"
  "{folder.locks()}/{file_name}"
}

fn wrapper_log(folder: Folder, name: Str) -> Path { "{folder.logs()}/{name}.wrapper.log" }

// Where a new wrapper's output should go.
pub fn wrapper_output(folder: Folder, name: Str) -> exec.Stdio {
  claim before file_details.append(_, data, _) { data.is_empty() }
  claim never uses files except [Folder.make_logs, file_details.append]

  _ = {
    folder.make_logs()
    file_details.append(wrapper_log(folder, name), [], mode)
  } catch _ {
    return :discard
  }

  :file(wrapper_log(folder, name), :append)
}

// The problems that a wrapper had in its latest round. Each is logged once for as long as it lasts.
pub type Complaints { logged: List<Text> = [] }

pub fn Complaints.new() -> Complaints { Complaints {} }

pub fn Complaints.update(edit self, folder: Folder, name: Str, take problems: List<Text>) {
  for problem in problems {
    if not @logged.has(problem) {
      complain(folder, name, "{time.format_ms(Clock.now())} {problem}")
    }
  }

  @logged = problems
}

// This goes by the log's name, since the wrapper may have been started without it.
fn complain(folder: Folder, name: Str, line: Str) {
  claim before file_details.append(path, _, _) {
    path.display() == wrapper_log(folder, name).display()
  }

  claim never uses files except [file_details.append]

  file_details.append(wrapper_log(folder, name), "{line}\n", mode) catch _ {
    Log.line(system.unquoted_line(line))
  }
}
