// What's refused in ring.json or on the command line, and what `start` does then.
import exec { Script }
import server/scenarios {
  CommandResult, main_host, power_loss, read_file, remove_file, run_command, start_command, wait,
  write_file,
}
import ../main { plant, with_plant }
import ./helpers/actions {
  kill_logger, plant_without_silo, set, signal_wrapper, start_plant, succeeds_quietly,
}
import ./helpers/observations {
  history_with, launches, launches_of, read_status, row_of, saved_records, state_of, status_is,
}

with scenarios

test "check prints the order, or says what's wrong" {
  with_plant(() => {
    expect run_command("check plant") == CommandResult { stdout: "bus\ndryer\nsilo\n" }

    write_file("plant/ring.json", plant.replace(`["bus"]`, `["buss"]`))
    expect run_command("check plant") == CommandResult {
      exit_code: 1,
      stderr: "logring: plant/ring.json: dryer needs buss, which isn't listed\n",
    }

    expect run_command("check nowhere").exit_code == 1
    expect run_command("check").exit_code == 2
  })
}

test "a name of 244 letters is refused, and the message gives the limit" {
  with_plant(() => {
    write_file("plant/ring.json", plant.replace(`"silo"`, "\"{"s".repeat(244)}\""))
    for command in ["check plant", "start plant"] {
      refused = run_command(command)
      expect refused.exit_code == 1 and refused.stderr.contains("243")
    }

    wait(3s)
    expect Exec.calls.is_empty()
  })
}

test "check passes just the names that a ring can make all of its files for" {
  size = each(1, 242, 243, 244, 245, 247, 248, 255, 256, 5000)
  name = "s".repeat(size)
  with_plant(() => {
    write_file("plant/ring.json", plant.replace(`"silo"`, "\"{name}\""))
    if run_command("check plant").exit_code != 0 {
      expect size > 243
      return
    }

    main_host().edit_disk(disk => disk.denied.push("plant/logs/{name}.log"))
    start_plant()
    expect row_of(name).note.contains("its log can't be opened")

    main_host().edit_disk(disk => disk.denied.clear())
    expect start_command("start plant").wait_for_exit(1s) == 0  // Its wrapper has answered.
    wait(2s)
    expect state_of(name) == "running"
    expect read_file("plant/logs/{name}.wrapper.log") == ""
  })
}

test "a longer name that an earlier release saved can still be stopped, and taken out" {
  name = "s".repeat(244)
  with_plant(() => {
    start_plant()
    power_loss()
    saved = saved_records()
    write_file("plant/records.json", saved.replace(`"silo"`, "\"{name}\""))
    for holder in ["wrapper", "logger"] { write_file("plant/locks/{name}.{holder}", "") }

    expect run_command("start plant").exit_code == 3
    succeeds_quietly("stop plant {name}")
    start_plant()
    expect read_status().count("running") == 3
  })
}

test "a mistake in quiet_seconds or writes is named, and start uses the saved settings" {
  (settings, field) = each(
    (`"quiet_seconds": 0`, "quiet_seconds"),
    (`"quiet_seconds": -1`, "quiet_seconds"),
    (`"writes": "data"`, "writes"),
    (`"quiet_seconds": 2, "writes": ""`, "writes"),
    (`"quiet_seconds": 2, "writes": "a\u0000"`, "writes"),
  )

  with_plant(() => {
    start_plant()
    saved = read_file("plant/records.json")
    set("silo", settings)
    check = run_command("check plant")
    expect check.exit_code == 1 and check.stderr.contains(field)
    expect run_command("start plant").exit_code == 3
    expect read_file("plant/records.json") == saved
  })
}

test "a command that's wrong changes nothing" {
  with_plant(() => {
    expect run_command("stop plant --all")
      == CommandResult { exit_code: 1, stderr: "logring: there are no loggers to stop in plant\n" }
    start_plant()
    expect run_command("stop plant silo sylo")
      == CommandResult { exit_code: 1, stderr: "logring: no logger is named sylo\n" }
    expect run_command("stop plant").exit_code == 2
    expect run_command("stop plant silo --all").exit_code == 2
    expect history_with("stopped").is_empty()
  })
}

test "an edit to ring.json does nothing until start or resume" {
  with_plant(() => {
    start_plant()
    write_file("plant/ring.json", "half an edit")
    signal_wrapper("silo", :kill)
    wait(2s)
    expect launches_of("silo") == 2
    expect run_command("start plant").exit_code == 3
    succeeds_quietly("stop plant --all")
  })
}

test "after a power cut, start uses the saved settings if ring.json is cut short or missing" {
  is_removed = each(false, true)
  with_plant(() => {
    start_plant()
    kill_logger("dryer")
    wait(3s)
    succeeds_quietly("stop plant silo")
    write_file("plant/ring.json", `{"loggers": [`)
    if is_removed { remove_file("plant/ring.json") }
    power_loss()

    mistake = if is_removed {
      `"plant/ring.json": no such file or folder`
    } else {
      "plant/ring.json: must be JSON, but ends too soon"
    }

    expect run_command("start plant") == CommandResult {
      exit_code: 3,
      stdout: "silo stays stopped\n",
      stderr: "logring: {mistake}\nlogring: used the saved settings in place of ring.json\n",
    }

    wait(3s)
    expect launches()[4..] == ["bus", "dryer"]
    expect run_command("resume plant silo")
      == CommandResult { exit_code: 1, stderr: "logring: {mistake}\n" }
    status_is(0, [
      "bus running # # dryer 0 of 5 used 0",
      "dryer running # # bus 1 of 2 used 1 last crash: SIGKILL",
      "silo stopped - - - 0 of 2 used 0",
    ])
  })
}

test "no part of an edit that leaves out a running logger is taken until that one is stopped" {
  with_plant(() => {
    Exec.register("log-mill", Script { steps: [:sleep(1000h)] })
    start_plant()
    write_file("plant/ring.json", plant_without_silo)
    expect run_command("check plant") == CommandResult {
      exit_code: 1,
      stderr: "logring: \"stop silo before you take it out of ring.json\"\n",
    }

    power_loss()
    expect run_command("start plant").exit_code == 3
    wait(3s)
    expect launches()[3..].sorted() == ["bus", "dryer", "silo"]
    expect read_file("plant/locks/mill.wrapper") is none

    succeeds_quietly("stop plant silo")
    expect run_command("check plant") == CommandResult { stdout: "bus\ndryer\nmill\n" }
    start_plant()
    status_is(0, [
      "bus running # # dryer 0 of 5 used 0",
      "dryer running # # mill 0 of 2 used 0",
      "mill running # # bus 0 of 5 used 0",
    ])
  })
}

test "a start that falls back and then fails exits with 1, and reports both" {
  with_plant(() => {
    start_plant()
    write_file("plant/ring.json", "")
    remove_file("plant/locks/silo.wrapper")
    start = run_command("start plant")
    expect start.exit_code == 1
    expect start.stderr.contains("must be JSON") and start.stderr.contains("can't repair silo")
  })
}

test "with no saved loggers to fall back on, a refused ring.json starts nothing" {
  records = each("", `{"members": [], "history_size": 0}`, `{"members": [`)
  with_plant(() => {
    write_file("plant/ring.json", `{"loggers": [`)
    if not records.is_empty() { write_file("plant/records.json", records) }
    start = run_command("start plant")
    expect start.exit_code == 1 and not start.stderr.contains("saved settings")
    wait(3s)
    expect Exec.calls.is_empty()
  })
}
