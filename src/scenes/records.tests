// What `status` and `history` show, and what happens when their files are edited.
import exec { Script }
import sim
import server/scenarios {
  CommandResult, main_host, power_loss, read_file, remove_file, run_command, set_disk_fault, wait,
  write_file,
}
import ../main { with_plant }
import ./helpers/actions { kill_logger, restart, signal_wrapper, start_plant, succeeds_quietly }
import ./helpers/observations { history_with, launches, status_is }

with scenarios

fn history_file() -> Text { read_file("plant/history.log") else "" }

test "status shows restarts, and who has been given up on" {
  with_plant(() => {
    expect run_command("status plant")
      == CommandResult { exit_code: 1, stderr: "logring: no ring has been started in plant\n" }

    Exec.register_once("log-silo", Script { code: 3 })
    start_plant()
    status_is(0, [
      "bus running # # dryer 0 of 5 used 0",
      "dryer running # # silo 0 of 2 used 0",
      "silo running # # bus 1 of 2 used 1 last crash: exit code 3",
    ])

    Exec.register("log-silo", Script { code: 4 })
    succeeds_quietly("stop plant bus")
    signal_wrapper("silo", :kill)
    wait(3s)
    status_is(3, [
      "bus stopped - - - 0 of 5 used 0",
      "dryer running # # - 0 of 2 used 0",
      "silo given-up - - - 2 of 2 used 2 last crash: exit code 4",
    ])
    expect run_command("history plant").stdout == read_file("plant/history.log")
  })
}

test "status goes by the locks, and says what a logger is waiting for" {
  with_plant(() => {
    start_plant()
    succeeds_quietly("stop plant bus")
    power_loss()
    status_is(3, [
      "bus stopped - - - 0 of 5 used 0",
      "dryer down - - - 0 of 2 used 0 it has no wrapper",
      "silo down - - - 0 of 2 used 0 it has no wrapper",
    ])

    expect run_command("start plant").exit_code == 0
    wait(2s)
    status_is(3, [
      "bus stopped - - - 0 of 5 used 0",
      "dryer waiting - # silo 0 of 2 used 0 needs bus",
      "silo running # # dryer 0 of 2 used 0",
    ])
  })
}

test "status shows a logger as down though a full disk keeps its crash off the records" {
  with_plant(() => {
    Exec.register_once("log-dryer", Script { steps: [:sleep(800ms)], code: 1 })
    succeeds_quietly("start plant")
    wait(1500ms)  // By then silo is on record as running, and dryer as starting.
    set_disk_fault(:full)
    kill_logger("silo")
    wait(3s)
    status_is(3, [
      "bus running # # dryer 0 of 5 used 0",
      "dryer down - # silo 0 of 2 used 0 its end isn't on record yet",
      "silo down - # bus 0 of 2 used 0 its end isn't on record yet",
    ])
  })
}

test "damaged records leave the loggers running, and removing them ends the ring" {
  with_plant(() => {
    start_plant()
    write_file("plant/records.json", "\{")
    wait(3s)
    expect run_command("start plant").stderr.contains("plant/records.json is damaged")
    expect read_file("plant/logs/bus.wrapper.log")?.count("is damaged") == 1
    expect Exec.signals.is_empty()

    remove_file("plant/records.json")
    wait(3s)
    expect Exec.signals == [:term, :term, :term]
    start_plant()
    expect launches().size == 6
  })
}

// Returns the lines that follow `earlier` in the history, without their times.
fn history_after(earlier: Str) -> List<Text> {
  history = history_file()
  expect run_command("history plant") == CommandResult { stdout: history }
  expect history.starts_with(earlier)
  history[earlier.size..].lines().map(line => Text(line[25..]))
}

test "a history that's joined up again is kept, and so is a note" {
  ending = each("", "\n")
  with_plant(() => {
    Exec.register("log-silo", Script { code: 1 })
    start_plant()
    rotated = history_file()
    remove_file("plant/history.log")
    restart("bus", ["bus"])
    wait(2s)

    joined = rotated + history_file()
    write_file("plant/history.log", joined)
    expect history_after(joined).is_empty()
    restart("bus", ["bus"])
    expect history_after(joined)[0] == "bus: asked to restart [the operator]"
    wait(2s)

    noted = history_file() + "probe changed"
    kill_logger("bus")
    write_file("plant/history.log", noted + ending)
    wait(500ms)
    expect history_after(noted + "\n") == ["bus: crashed (SIGKILL), restart 1 of 5 [bus]"]
  })
}

test "a note that's added at any step of a save is kept" {
  set_time_limit(120s)
  operation = each(1..=70)
  with_plant(() => {
    succeeds_quietly("start plant")
    power_loss()
    (_, added) = sim.pause_at_file_operation(
      operation,
      1m,
      () => succeeds_quietly("stop plant silo"),
      _ => main_host().edit_disk(disk => disk.files["plant/history.log"] += "a note\n".bytes),
    )

    if operation == 70 { expect added is none }  // So no step was left out.
    succeeds_quietly("stop plant bus")
    expect history_file().lines().count(line => line == "a note")
      == if added is none { 0 } else { 1 }
    expect history_with(": stopped")
      == ["silo: stopped [the operator]", "bus: stopped [the operator]"]
  })
}
