import sim
import system { FakeDisk }

with Fs, Disk, FileInfo, FileControl = FakeDisk.new()

fn plant() -> Folder { Folder { top: "plant" } }

fn set_up() {
  io.make_folders("plant")
  var turn = Turn.begin(plant(), "operator", 1s)
  turn.adopt([Logger { name: "dryer", command: ["log"], restarts: 2 }])
  turn.save()
}

fn report(by: Str, events: [Event]) {
  var turn = Turn.begin(plant(), by, 1s)
  for event in events { turn.record(0, event) }
  turn.save()
}

// The lines of the history, without their times.
fn history() -> List<Text> {
  io.read_text(plant().history()).lines().map(line => Text(line.cut(' ').1 else panic("no time")))
}

test "different reporters spend one allowance" {
  set_up()
  for by in ["silo", "dryer", "bus"] { report(by, [:launch, :crash(:signal(9))]) }
  expect history().filter(line => line.contains("crashed")) == [
    "dryer: crashed (SIGKILL), restart 1 of 2 [silo]",
    "dryer: crashed (SIGKILL), restart 2 of 2 [dryer]",
    "dryer: crashed (SIGKILL), given up [bus]",
  ]
}

test "an event that changes nothing isn't in the history" {
  set_up()
  report("operator", [:stop, :stop, :launch])
  expect history() == ["dryer: stopped [operator]"]
}

test "only one turn is taken at a time" {
  set_up()
  _turn = Turn.begin(plant(), "bus", 1s)
  expect report("silo", [:stop]) fails io.Error { reason: :busy, .. }
}

test "the history goes on after it's rotated" {
  set_up()
  report("operator", [:stop])
  io.rename(plant().history(), "plant/history.1")
  report("operator", [:resume])
  expect history() == ["dryer: resumed, with a full allowance [operator]"]
}

test "a logger with neither quiet_seconds nor writes is saved as the first release saved it" {
  set_up()
  expect io.read_text(plant().records()).words().list().join("")
    == `{"members":[{"logger":{"name":"dryer","command":["log"],"needs":[],"restarts":2,`
      + `"steady_seconds":600,"ready_seconds":1,"pause_seconds":1,"stop_seconds":10},`
      + `"state":"waiting","restarts_used":0,"restarts_ever":0}],"history_size":0}`
}

test "damaged records are refused, and not replaced" {
  set_up()
  io.save(plant().records(), "\{")
  expect report("bus", [:launch]) fails error.Error { .. }
  expect io.read_text(plant().records()) == "\{"
}

test "whatever fails, a restart is in both the records and the history, or in neither" {
  set_up()
  report("dryer", [:launch])
  simulate(() => sim.with_crashes(() => {
    report("bus", [:crash(:wrapper_died)]) catch _ {}
  }))

  Disk.restart(Sim.below(9))

  report("operator", [:stop])
  restarts = read_members(plant())[0].restarts_ever
  expect history().count(line => line.contains("restart 1 of 2")) == restarts
  expect history().size == 2 + restarts
}

test "a change that's cut short just after a rotation leaves no line either" {
  set_up()
  report("dryer", [:launch, :ready(7), :stop, :resume, :launch])
  io.rename(plant().history(), "plant/history.1")
  simulate(() => sim.with_crashes(() => {
    report("bus", [:crash(:wrapper_died)]) catch _ {}
  }))

  Disk.restart(Sim.below(9))

  report("operator", [:stop])
  restarts = read_members(plant())[0].restarts_ever
  expect history()
    == List.filled(restarts, Text("dryer: crashed (its wrapper died), restart 1 of 2 [bus]"))
      + ["dryer: stopped [operator]"]
}
