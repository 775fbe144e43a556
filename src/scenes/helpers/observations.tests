// What the scenes read back from the plant.
import io
import unix
import server/scenarios { main_host, read_file, run_command }

with scenarios

pub fn wrapper_of(name: Str) -> Int {
  read_file("plant/locks/{name}.wrapper")?.trim().to_int() else panic("it has had no wrapper")
}

pub fn pid_of(name: Str) -> Int {
  started = history_with("{name}: running as process").last() else panic("it has never run")
  started.words().get(4)?.to_int() else panic("the line has no process id")
}

pub fn is_gone(pid: Int) -> Bool {
  main_host().run_function(() => unix.Machine.process(pid) is :failed(:missing))
}

pub fn is_free(lock: io.File) -> Bool {
  main_host().run_function(() => {
    lock.lock(0s, shared: true) catch io.Error { reason: :busy, .. } { return false }
    lock.unlock()
    true
  })
}

// The loggers that have been started so far, in order.
pub fn launches() -> List<Text> {
  Exec.calls.filter_map(words => Text(try words[0].strip_prefix("log-")))
}

pub fn launches_of(name: Str) -> Int { launches().count(launched => launched == name) }

// The history's lines that have this text, without their times.
pub fn history_with(text: Str) -> List<Text> {
  history = read_file("plant/history.log") else panic("there's no history")
  history.lines().filter(line => line.contains(text)).map(line => Text(line[25..]))
}

pub fn crashes_of(name: Str) -> List<Text> { history_with("{name}: crashed") }

pub fn asks_on_record() -> Int {
  run_command("history plant").stdout.count("asked to restart")
}

pub fn saved_records() -> Text {
  read_file("plant/records.json") else panic("there are no records")
}

// A row of the status table, with single spaces, and with a # for each process id.
pub data Row { text: Text, name: Text, state: Text, allowance: Text, restarts: Text, note: Text }

pub data Status { exit_code: Int, rows: List<Row> }

pub fn read_status(folder: Str = "plant") -> Status {
  status = run_command("status {folder}")
  Status { exit_code: status.exit_code, rows: status.stdout.lines()[1..].map(line => row_in(line)) }
}

fn row_in(line: Str) -> Row {
  words = line.words().map(word => Text(if (word.to_int() else 0) > 1000 { "#" } else { word }))
  Row {
    text: words.join(" "),
    name: words[0],
    state: words[1],
    allowance: words[5..9].join(" "),
    restarts: words[9],
    note: words[10..].join(" "),
  }
}

pub fn Status.row_of(self, name: Str) -> Row {
  @rows.first_where(row => row.name == name) else panic("it isn't listed")
}

pub fn Status.count(self, state: Str) -> Int { @rows.count(row => row.state == state) }

pub fn row_of(name: Str) -> Row { read_status().row_of(name) }

pub fn state_of(name: Str) -> Text { row_of(name).state }

pub fn status_is(exit_code: Int, rows: [Str]) {
  status = read_status()
  expect status.rows.map(row => row.text).join("\n") == rows.join("\n")
  expect status.exit_code == exit_code
}
