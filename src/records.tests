import error
import sim
import system { FakeDisk }

with Fs, Disk, FileInfo, FileControl = FakeDisk.new()

fn plant() -> Folder { Folder { top: "plant" } }

fn set_up() {
  io.make_folders("plant")
  var turn = Turn.begin(plant(), "operator", 1s)
  turn.adopt([Logger { name: "dryer", command: ["log"], restarts: 2 }])
  turn.save()
}

fn report(by: Str, events: [Event]) {
  var turn = Turn.begin(plant(), by, 1s)
  for event in events { turn.record(0, event) }
  turn.save()
}

// The lines of the history, without their times.
fn history() -> List<Text> {
  io.read_text(plant().history()).lines().map(line => Text(line.cut(' ').1 else panic("no time")))
}

test "different reporters spend one allowance" {
  set_up()
  for by in ["silo", "dryer", "bus"] { report(by, [:launch, :crash(:signal(9))]) }
  expect history().filter(line => line.contains("crashed")) == [
    "dryer: crashed (SIGKILL), restart 1 of 2 [silo]",
    "dryer: crashed (SIGKILL), restart 2 of 2 [dryer]",
    "dryer: crashed (SIGKILL), given up [bus]",
  ]
}

test "an event that changes nothing isn't in the history" {
  set_up()
  report("operator", [:stop, :stop, :launch])
  expect history() == ["dryer: stopped [operator]"]
}

test "only one turn is taken at a time" {
  set_up()
  _turn = Turn.begin(plant(), "bus", 1s)
  expect report("silo", [:stop]) fails io.Error { reason: :busy, .. }
}

test "the history goes on after it's rotated" {
  set_up()
  report("operator", [:stop])
  io.rename(plant().history(), "plant/history.1")
  report("operator", [:resume])
  expect history() == ["dryer: resumed, with a full allowance [operator]"]
}

test "a logger with neither quiet_seconds nor writes is saved as the first release saved it" {
  set_up()
  expect io.read_text(plant().records()).words().list().join("")
    == `{"members":[{"logger":{"name":"dryer","command":["log"],"needs":[],"restarts":2,`
      + `"steady_seconds":600,"ready_seconds":1,"pause_seconds":1,"stop_seconds":10},`
      + `"state":"waiting","restarts_used":0,"restarts_ever":0}],"history_size":0}`
}

test "damaged records are refused, and not replaced" {
  set_up()
  io.save(plant().records(), "\{")
  expect report("bus", [:launch]) fails error.Error { .. }
  expect io.read_text(plant().records()) == "\{"
}

const restart_line = "dryer: crashed (its wrapper died), restart 1 of 2 [bus]"

// Reports a crash while anything may fail, and then cuts the power. It may or may not be saved.
fn cut_a_restart_short() {
  simulate(() => sim.with_crashes(() => {
    report("bus", [:crash(:wrapper_died)]) catch _ {}
  }))

  Disk.restart(Sim.below(9))
}

fn saved_restarts() -> Size { read_members(plant())[0].restarts_ever }

fn saved_restart_lines() -> List<Text> { List.filled(saved_restarts(), Text(restart_line)) }

test "whatever fails, a restart is in both the records and the history, or in neither" {
  set_up()
  report("dryer", [:launch])
  cut_a_restart_short()
  report("operator", [:stop])
  expect history().count(line => line.contains("restart 1 of 2")) == saved_restarts()
  expect history().size == 2 + saved_restarts()
}

test "a change that's cut short just after a rotation leaves no line either" {
  set_up()
  report("dryer", [:launch, :ready(7), :stop, :resume, :launch])
  io.rename(plant().history(), "plant/history.1")
  cut_a_restart_short()
  report("operator", [:stop])
  expect history() == saved_restart_lines() + ["dryer: stopped [operator]"]
}

type Edit =
  | untouched
  | add(List<u8>)
  | put_in_front(List<u8>)
  | cut(u8)
  | repeat_all
  | rotate
  | join

type Edits = List<Edit> where it.size <= 8

fn contents_of(path: Path) -> List<u8> {
  io.read(path) catch io.Error { reason: :missing, .. } { [] }
}

// Returns the history as the edit left it.
fn make(change: Edit) -> List<u8> {
  had = contents_of(plant().history())
  edited: List<u8> = match change {
    :untouched => return had
    :add(note) => had + note
    :put_in_front(note) => note + had
    :cut(size) => copy had.first_items(size)
    :repeat_all => had + had
    :rotate => {
      io.save("plant/history.1", had)
      io.remove(plant().history())
      return []
    }
    :join => contents_of("plant/history.1") + had
  }

  io.save(plant().history(), edited)
  edited
}

// Returns the lines that follow what was `kept`, without their times.
fn lines_after(kept: [u8]) -> List<Text> {
  whole_lines = if kept.is_empty() or kept.ends_with("\n") {
    copy kept
  } else {
    concat([kept, "\n"])
  }

  history = contents_of(plant().history())
  expect history.starts_with(whole_lines)
  history[whole_lines.size..].utf8_lossy().lines().map(line => Text(line[25..]))
}

test "however the history is edited, a save only adds its own lines" (edits: Edits) {
  set_up()
  report("operator", [:stop])
  for change in edits {
    kept = make(change)
    report("operator", [:resume, :stop])
    expect lines_after(kept)
      == ["dryer: resumed, with a full allowance [operator]", "dryer: stopped [operator]"]
  }
}

test "a change that's cut short after an edit leaves no line, and takes none" {
  change = each(Edit.add(concat(["a note"])), Edit.repeat_all, Edit.cut(30))
  set_up()
  report("dryer", [:launch])
  kept = make(change)
  cut_a_restart_short()
  report("operator", [:stop])
  expect lines_after(kept) == saved_restart_lines() + ["dryer: stopped [operator]"]
}

test "an edit after a change that was cut short is kept, and that change's whole line isn't" {
  note = concat(["a note\n"])
  change = each(Edit.add(note), Edit.put_in_front(note))
  set_up()
  report("dryer", [:launch])
  cut_a_restart_short()
  _ = make(change)
  report("operator", [:stop])
  history = contents_of(plant().history()).utf8_lossy()
  expect history.count("a note\n") == 1 and history.count("dryer: starting [dryer]\n") == 1
  expect history.count("{restart_line}\n") == saved_restarts()
}
