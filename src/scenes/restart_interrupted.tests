// A restart that's on record goes through, whatever fails or comes meanwhile.
import exec { Script }
import tasks
import server/scenarios {
  CommandResult, remove_file, run_command, set_disk_fault, start_command, wait, write_file,
}
import ../main { with_plant }
import ./helpers/actions {
  freeze_wrapper, make_stubborn, restart, signal_wrapper, start_plant, start_with_stop_seconds,
  succeeds_quietly, thaw_wrapper,
}
import ./helpers/observations {
  asks_on_record, crashes_of, history_with, is_gone, launches, launches_of, pid_of, row_of,
  state_of, status_is,
}

with scenarios

test "a restart goes through though the command is killed while it waits" {
  with_plant(() => {
    make_stubborn("silo")
    start_with_stop_seconds(3)
    command = start_command("restart plant silo")
    wait(1s)
    command.signal(:kill)
    wait(4s)
    expect state_of("silo") == "running" and launches()[3..] == ["silo"]
    expect history_with("crashed").is_empty()
  })
}

test "a restart that's on record needs no more of the command, though no wrapper was alive" {
  set_time_limit(120s)
  killed_after = 100ms * each(1..25)
  with_plant(() => {
    write_file("plant/ring.json", `{"loggers": [{"name": "silo", "command": ["log-silo"]}]}`)
    Exec.register_once("log-silo", Script { code: 0 })
    start_plant()

    set_disk_fault(:slow(50ms))  // So that the kills fall between all of the command's steps.
    command = start_command("restart plant silo")
    wait(killed_after)
    if command.exit_code() is none { command.signal(:kill) }
    set_disk_fault(:ok)
    wait(3s)

    asks = asks_on_record()
    expect launches().size == 1 + asks
    expect state_of("silo") == if asks == 1 { "running" } else { "exited" }
    if killed_after == 100ms { expect asks == 0 }
    if killed_after == 2400ms { expect asks == 1 }
  })
}

test "restart fails if a process doesn't end, and still reports the others" {
  with_plant(() => {
    start_plant()
    freeze_wrapper("bus")
    expect run_command("restart plant bus silo") == CommandResult {
      exit_code: 1,
      stdout: "silo restarted\n",
      stderr: "logring: the restart is on record, but bus hasn't ended\n",
    }

    thaw_wrapper("bus")
    wait(2s)
    expect launches()[3..] == ["silo", "bus"] and history_with("crashed").is_empty()
  })
}

test "on a full disk restart fails, and ends no logger" {
  with_plant(() => {
    start_plant()
    set_disk_fault(:full)
    result = run_command("restart plant --all")
    expect result.exit_code == 1 and result.stdout.is_empty()
    set_disk_fault(:ok)
    wait(3s)
    expect Exec.signals.is_empty() and asks_on_record() == 0
  })
}

type Interruption = stopped | told_to_exit | wrapper_killed | asked_again | started

test "what comes while restart waits stands, costs nothing, and is reported" {
  (interruption, line, state) = each(
    (Interruption.stopped, "silo stays stopped", "stopped"),
    (Interruption.told_to_exit, "silo has exited as planned meanwhile", "exited"),
    (Interruption.wrapper_killed, "silo restarted", "running"),
    (Interruption.asked_again, "silo restarted", "running"),
    (Interruption.started, "silo restarted", "running"),
  )

  with_plant(() => {
    make_stubborn("silo")
    start_with_stop_seconds(3)
    command = start_command("restart plant silo")
    wait(1s)
    match interruption {
      :stopped => succeeds_quietly("stop plant silo")
      :told_to_exit => signal_wrapper("silo", :term)
      :wrapper_killed => signal_wrapper("silo", :kill)
      :asked_again => restart("silo", ["silo"])
      :started => succeeds_quietly("start plant")
    }

    expect command.wait_for_exit(3s) == 0 and command.stdout() == "{line}\n"
    wait(3s)
    expect state_of("silo") == state and history_with("crashed").is_empty()
    expect launches_of("silo") == if state == "running" { 2 } else { 1 }
  })
}

test "a second restart waits for the same old process as the first" {
  with_plant(() => {
    make_stubborn("silo")
    start_with_stop_seconds(3)
    earlier = pid_of("silo")
    first = start_command("restart plant silo")
    wait(1s)
    restart("silo", ["silo"])
    expect is_gone(earlier)
    expect first.wait_for_exit(1s) == 0 and first.stdout() == "silo restarted\n"

    wait(2s)
    status_is(0, [
      "bus running # # dryer 0 of 5 used 0",
      "dryer running # # silo 0 of 2 used 0",
      "silo running # # bus 0 of 2 used 0",
    ])
  })
}

test "restart fails if the records are removed while it waits" {
  with_plant(() => {
    make_stubborn("silo")
    start_with_stop_seconds(3)
    command = start_command("restart plant silo")
    wait(1s)
    remove_file("plant/records.json")
    expect command.wait_for_exit(3s) == 1 and command.stdout().is_empty()
    expect command.stderr() == "logring: silo is no longer in the records\n"
  })
}

test "restarts that race with a stop and a start cost nothing, and the stop wins" {
  set_time_limit(120s)
  with_plant(() => {
    start_plant()
    commands: [Str] = [
      "restart plant silo bus",
      "stop plant silo",
      "restart plant bus",
      "start plant",
    ]
    results = simulate(only: [], () => tasks.map(commands, command => run_command(command)))
    expect results.all(result => result.exit_code == 0)

    launches_at_stop = launches_of("silo")
    wait(3s)
    expect launches_of("silo") == launches_at_stop and launches_of("dryer") == 1
    expect launches_of("bus") > 1
    status_is(0, [
      "bus running # # dryer 0 of 5 used 0",
      "dryer running # # bus 0 of 2 used 0",
      "silo stopped - - - 0 of 2 used 0",
    ])
  })
}

test "whatever fails in a restart, it goes through exactly if it's on record, and costs nothing" {
  set_time_limit(120s)
  with_plant(() => {
    write_file("plant/ring.json", `{"loggers": [{"name": "silo", "command": ["log-silo"]}]}`)
    Exec.register_once("log-silo", Script { code: 1 })
    start_plant()

    // A wrapper's death is a crash, so killing just the command has tests of its own.
    result = simulate(except: [:crash, :power_loss], () => run_command("restart plant silo"))
    wait(15s)
    asks = asks_on_record()
    if result.stdout.contains("silo restarted") { expect asks == 1 }
    if asks == 0 { expect launches().size == 2 and Exec.signal never called }

    // The faults may make the new run crash, but the old one's end is never charged.
    if run_command("history plant").stdout.cut_text("asked to restart").1 is some(rest) {
      expect rest.lines()[1].ends_with("silo: starting [silo]")
    }

    crashes = crashes_of("silo")
    expect state_of("silo") == "running"
    expect history_with("starting").size == 1 + crashes.size + asks
    expect row_of("silo").allowance == "{crashes.size} of 5 used"
  })
}
