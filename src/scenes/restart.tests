// `restart` gives just the loggers that it names new processes, at no cost.
import exec { Script }
import server/scenarios {
  CommandResult, main_host, power_loss, remove_file, run_command, start_command, wait, write_file,
}
import ../main { Device, plant, with_plant }
import ./helpers/actions {
  PlannedEnd, end_dryer_unrecorded, freeze_wrapper, kill_logger, make_stubborn, plant_without_silo,
  restart, set, signal_wrapper, start_plant, succeeds_quietly, thaw_wrapper,
  while_the_records_are_busy,
}
import ./helpers/observations {
  asks_on_record, crashes_of, history_with, is_gone, launches, pid_of, row_of, state_of, status_is,
}

with scenarios

test "restart gives one logger a new process, and keeps its counts" {
  with_plant(() => {
    start_plant()
    kill_logger("bus")
    wait(3s)
    earlier = pid_of("bus")
    restart("bus", ["bus"])
    expect is_gone(earlier)

    wait(3s)
    status_is(0, [
      "bus running # # dryer 1 of 5 used 1 last crash: SIGKILL",
      "dryer running # # silo 0 of 2 used 0",
      "silo running # # bus 0 of 2 used 0",
    ])
    expect launches()[3..] == ["bus", "bus"]
    expect history_with("asked") == ["bus: asked to restart [the operator]"]
    expect history_with("crashed").size == 1 and history_with("exited").is_empty()
  })
}

test "restart takes up the whole of an edit, and restarts only what it names" {
  with_plant(() => {
    for device in Device.all {
      Exec.register("log-new-{device.name}", Script { steps: [:sleep(1000h)] })
    }

    start_plant()
    write_file("plant/ring.json", plant.replace("log-", "log-new-"))
    restart("bus", ["bus"])
    wait(3s)
    expect launches()[3..] == ["new-bus"]

    kill_logger("dryer")
    wait(2s)
    expect launches()[3..] == ["new-bus", "new-dryer"]
  })
}

test "restart waits for SIGKILL, which is no crash even with no allowance" {
  with_plant(() => {
    make_stubborn("bus")
    set("bus", `"restarts": 0, "stop_seconds": 2`)
    start_plant()
    began = Clock.monotonic()
    restart("bus", ["bus"])
    expect 2s <= Clock.monotonic() - began < 2500ms

    wait(2s)
    expect state_of("bus") == "running" and launches()[3..] == ["bus"]
    expect row_of("bus").allowance == "0 of 0 used"
  })
}

test "restart goes in prerequisite order, and takes a repeated name once" {
  arguments = each("--all", "silo dryer bus dryer")
  with_plant(() => {
    set("bus", `"ready_seconds": 2`)
    start_plant()
    wait(1s)
    restart(arguments, ["bus", "dryer", "silo"])
    wait(1700ms)
    expect launches()[3..].sorted() == ["bus", "silo"]

    wait(2s)
    expect launches()[5..] == ["dryer"] and history_with("asked").size == 3
    status_is(0, [
      "bus running # # dryer 0 of 5 used 0",
      "dryer running # # silo 0 of 2 used 0",
      "silo running # # bus 0 of 2 used 0",
    ])
  })
}

test "restart starts a logger that has exited or was given up on, with no refill" {
  with_plant(() => {
    set("bus", `"restarts": 1`)
    for _ in 0..2 { Exec.register_once("log-bus", Script { code: 1 }) }
    Exec.register_once("log-silo", Script { code: 0 })
    start_plant()
    expect state_of("bus") == "given-up" and state_of("silo") == "exited"

    restart("bus silo", ["bus", "silo"])
    wait(4s)
    status_is(0, [
      "bus running # # dryer 1 of 1 used 1 last crash: exit code 1",
      "dryer running # # silo 0 of 2 used 0",
      "silo running # # bus 0 of 2 used 0",
    ])

    kill_logger("bus")
    wait(1s)
    expect state_of("bus") == "given-up"
  })
}

test "restart leaves a stopped logger stopped, and its dependent waits for it" {
  with_plant(() => {
    start_plant()
    succeeds_quietly("stop plant bus")
    for arguments in ["--all", "bus dryer silo"] {
      expect run_command("restart plant {arguments}")
        == CommandResult { stdout: "bus stays stopped\ndryer restarted\nsilo restarted\n" }
      wait(2s)
    }

    expect launches()[3..] == ["silo", "silo"] and state_of("bus") == "stopped"
    expect history_with("asked").map(line => Text(line.cut(':').0))
      == ["dryer", "silo", "dryer", "silo"]
  })
}

test "a restart that's refused changes nothing" {
  with_mill = plant.replace("[\n", `[{"name": "mill", "command": ["log-mill"]},`)
  (source, arguments, exit_code) = each(
    (with_mill[..], "bus nobody", 1),
    (plant[..plant.size / 2], "bus", 1),
    (plant_without_silo[..], "bus", 1),
    (with_mill[..], "", 2),
    (with_mill[..], "bus --all", 2),
  )

  with_plant(() => {
    start_plant()
    write_file("plant/ring.json", source)
    files = main_host().edit_disk(disk => disk.files)
    refused = run_command("restart plant {arguments}")
    expect refused.exit_code == exit_code and refused.stdout.is_empty()

    wait(2s)
    expect main_host().edit_disk(disk => disk.files) == files and Exec.signals.is_empty()
  })
}

test "a restart after a power cut brings back the ring, and starts each logger once" {
  with_plant(() => {
    start_plant()
    power_loss()
    restart("silo", ["silo"])
    wait(3s)
    expect launches()[3..].sorted() == ["bus", "dryer", "silo"]
    expect history_with("crashed").is_empty()
  })
}

test "a restart doesn't hide the death of a wrapper that nobody has noticed" {
  with_plant(() => {
    start_plant()
    freeze_wrapper("dryer")  // It's the one that watches silo.
    signal_wrapper("silo", :kill)
    restart("silo", ["silo"])
    wait(3s)
    expect history_with("crashed")
      == ["silo: crashed (its wrapper died), restart 1 of 2 [the operator]"]
    expect launches()[3..] == ["silo"]
  })
}

// The simulated machine lists an ended child until its wrapper waits for it, so the wrapper has to
// have seen the end, and be kept from recording it.
test "a crash that came before a restart is charged, unless its wrapper is held up too long" {
  (held_up, crashes) = each((1s, 1), (4s, 0))
  with_plant(() => {
    start_plant()
    while_the_records_are_busy(() => {
      kill_logger("silo")
      wait(500ms)
      freeze_wrapper("silo")
    })

    command = start_command("restart plant silo")
    wait(held_up)
    thaw_wrapper("silo")
    expect command.wait_for_exit(1s) == 0 and command.stdout() == "silo restarted\n"
    wait(3s)
    expect crashes_of("silo").size == crashes and asks_on_record() == 1
    expect state_of("silo") == "running" and launches()[3..] == ["silo"]
  })
}

test "a planned end that restart undoes isn't reported as standing" {
  end = each(PlannedEnd.all)
  with_plant(() => {
    end_dryer_unrecorded(end)
    command = start_command("restart plant dryer")
    wait(500ms)
    thaw_wrapper("dryer")
    expect command.wait_for_exit(1s) == 0 and command.stdout() == "dryer restarted\n"
  })
}

test "a new process that ends at once was restarted, though another is slow to end" {
  code = each(0, 1)
  with_plant(() => {
    make_stubborn("bus")
    start_plant()
    Exec.register("log-silo", Script { code })
    restart("bus silo", ["bus", "silo"])
    expect state_of("silo") == if code == 0 { "exited" } else { "given-up" }
  })
}

test "a logger whose lock file is missing is left running, and the others are restarted" {
  holder = each("wrapper", "logger")
  with_plant(() => {
    start_plant()
    remove_file("plant/locks/dryer.{holder}")
    result = run_command("restart plant --all")
    expect result.exit_code == 1 and result.stdout == "bus restarted\nsilo restarted\n"
    expect result.stderr.contains("can't restart dryer")
    expect result.stderr.contains("dryer.{holder}")

    wait(3s)
    expect launches()[3..].sorted() == ["bus", "silo"] and not is_gone(pid_of("dryer"))
  })
}
