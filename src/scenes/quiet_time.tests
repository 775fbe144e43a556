// When quiet time begins afresh, and how signs decide whether a run is ready or steady.
import exec { Script }
import io
import server/scenarios { remove_file, start_command, wait, write_file }
import ../main { plant, with_plant }
import ./helpers/actions {
  freeze_wrapper, kill_logger, on_the_machine, set, signal_wrapper, succeeds_quietly, thaw_wrapper,
}
import ./helpers/observations { crashes_of, history_with, launches_of, saved_records, state_of }
import ./helpers/signs { goes_quiet_in, start_with, until_launch, write_for }

with scenarios

// Returns silo's log at the launch of its second run, in which 2 s is steady.
fn spend_a_restart() -> io.File {
  Exec.register_once("log-silo", Script { code: 1 })
  log = start_with("silo", `"quiet_seconds": 5, "steady_seconds": 2`)
  until_launch("silo", 2)
  log
}

test "an edit begins the count afresh, and a start that makes none leaves it alone" {
  first = each(`"pause_seconds": 1`, `"quiet_seconds": 12`)
  with_plant(() => {
    _ = start_with("silo", first)
    wait(10s)
    set("silo", `"quiet_seconds": 3`)
    for _ in 0..3 {
      _ = start_command("start plant")
      wait(990ms)
    }

    expect history_with("crashed").is_empty()
    _ = start_command("start plant")
    wait(1s)
    expect crashes_of("silo") == ["silo: crashed (it went quiet), restart 1 of 2 [silo]"]
  })
}

test "taking quiet_seconds out applies to a logger that's running" {
  with_plant(() => {
    _ = start_with("silo", `"quiet_seconds": 3`)
    wait(2s)
    write_file("plant/ring.json", plant)
    succeeds_quietly("resume plant bus")
    wait(10s)
    expect history_with("crashed").is_empty()
  })
}

type Absence = stopped | exited | wrapper_died_unrecorded | restarted_unseen

test "quiet time doesn't run while a need is down, and then begins afresh" {
  absence = each(Absence.all)
  with_plant(() => {
    write_for(start_with("dryer", `"quiet_seconds": 2`), 2s)
    wait(1s)
    if absence is :restarted_unseen { freeze_wrapper("dryer") }
    match absence {
      :stopped | :restarted_unseen => succeeds_quietly("stop plant bus")
      :exited => signal_wrapper("bus", :term)
      :wrapper_died_unrecorded => {
        freeze_wrapper("silo")  // It's the one that watches bus.
        signal_wrapper("bus", :kill)
      }
    }

    // A death stays unrecorded only until dryer's wrapper looks at every lock.
    wait(if absence is :wrapper_died_unrecorded { 3s } else { 8s })
    expect crashes_of("dryer").is_empty()
    _ = start_command("resume plant bus")
    while history_with("bus: running").size < 2 { wait(10ms) }
    if absence is :restarted_unseen { thaw_wrapper("dryer") }
    goes_quiet_in("dryer", 2s)
    expect launches_of("dryer") == 1
  })
}

test "an edit that adds a need that's running leaves the count alone" {
  with_plant(() => {
    write_for(start_with("silo", `"quiet_seconds": 6`), 0s)
    wait(4s)
    set("silo", `"quiet_seconds": 6, "needs": ["bus"]`)
    _ = start_command("start plant")
    goes_quiet_in("silo", 2s)
  })
}

test "a hang is noticed in time though a need's lock file is missing" {
  // These reach each part of the longer pause of a wrapper that's in trouble.
  delay = Duration.from_ms(100 * each(0..10))
  with_plant(() => {
    log = start_with("dryer", `"quiet_seconds": 2.05`)
    for name in ["bus", "silo"] { remove_file("plant/locks/{name}.wrapper") }
    write_for(log, 2s)
    wait(delay)
    write_for(log, 0s)
    goes_quiet_in("dryer", 2050ms)
  })
}

test "a logger is starting, and its dependent waits, until it has given a sign in this run" {
  with_plant(() => {
    log = start_with("bus", `"quiet_seconds": 6`)
    for run in 1..=2 {
      until_launch("bus", run)
      wait(3s)
      expect state_of("bus") == "starting" and state_of("dryer") == "waiting"
      write_for(log, 3s)
      expect state_of("bus") == "running" and state_of("dryer") == "running"

      // The dependent's restart can't count on a logger whose crash is on record.
      goes_quiet_in("bus", 6s)
      kill_logger("dryer")
    }
  })
}

test "hanging never refills the allowance, and printing for long enough does" {
  (settings, length, is_steady) = each(
    (`"steady_seconds": 2`, 0s, false),
    (`"steady_seconds": 2`, 1500ms, false),
    (`"steady_seconds": 2`, 4s, true),
    (`"steady_seconds": 0, "ready_seconds": 2`, 1500ms, false),
    (`"steady_seconds": 0, "ready_seconds": 2`, 2500ms, true),
  )

  with_plant(() => {
    log = start_with("silo", `"quiet_seconds": 3, ` + settings)
    for run, verdict in ["restart 1 of 2", "restart 2 of 2", "given up"] {
      until_launch("silo", run + 1)
      write_for(log, length)
      goes_quiet_in("silo", 3s)
      expect crashes_of("silo")[run].contains(if is_steady { "restart 1 of 2" } else { verdict })
    }
  })
}

type Illusion = early_sign_seen_late | log_emptied | need_stopped | last_words

test "nothing that only looks like a late sign refills the allowance" {
  illusion = each(Illusion.all)
  with_plant(() => {
    log = spend_a_restart()
    write_for(log, 1500ms)
    if illusion is :early_sign_seen_late { freeze_wrapper("silo") }
    wait(2s)
    match illusion {
      :early_sign_seen_late => thaw_wrapper("silo")
      :log_emptied => on_the_machine(() => log.resize(0))
      :need_stopped => {
        set("silo", `"quiet_seconds": 5, "steady_seconds": 2, "needs": ["bus"]`)
        for command in ["start plant", "stop plant bus", "resume plant bus"] {
          succeeds_quietly(command)
        }
      }
      :last_words => {}
    }

    while crashes_of("silo").size < 2 { wait(10ms) }
    if illusion is :last_words { write_for(log, 500ms) }
    wait(2s)
    expect crashes_of("silo")[1].contains("restart 2 of 2") and history_with("steadily").is_empty()
  })
}

test "a late sign refills the allowance though the run ends before that can be saved" {
  are_records_damaged = each(false, true)
  with_plant(() => {
    log = spend_a_restart()
    write_for(log, 0s)
    wait(1500ms)
    saved = saved_records()
    if are_records_damaged { write_file("plant/records.json", "\{") }
    wait(2s)
    write_for(log, 0s)
    kill_logger("silo")
    wait(2s)
    if are_records_damaged { write_file("plant/records.json", saved) }
    wait(1s)
    expect crashes_of("silo")[1] == "silo: crashed (SIGKILL), restart 1 of 2 [silo]"
  })
}
