// A command undoes a planned end that came before it, and not one that comes after.
import exec { Script }
import server/scenarios {
  CommandResult, process_with_pid, remove_file, run_command, start_command, wait,
}
import ../main { Device, with_plant }
import ./helpers/actions {
  Call, PlannedEnd, end_dryer_unrecorded, freeze_wrapper, kill_logger, make_stubborn,
  signal_wrapper, start_plant, start_with_stop_seconds, succeeds_quietly, thaw_wrapper,
}
import ./helpers/observations {
  history_with, launches, launches_of, read_status, saved_records, state_of, status_is, wrapper_of,
}

with scenarios

test "a logger that exits as planned is left alone until the next start" {
  with_plant(() => {
    Exec.register_once("log-silo", Script { code: 0 })
    start_plant()
    expect history_with("exited") == ["silo: exited as planned (exit code 0) [silo]"]
    expect launches_of("silo") == 1
    start_plant()
    expect launches_of("silo") == 2
  })
}

test "a wrapper that's told to exit isn't restarted, and the ring closes" {
  with_plant(() => {
    start_plant()
    signal_wrapper("dryer", :term)
    wait(3s)
    signal_wrapper("silo", :kill)
    wait(3s)
    expect history_with("exited")
      == ["dryer: exited as planned (its wrapper was told to exit) [dryer]"]
    expect history_with("crashed") == ["silo: crashed (its wrapper died), restart 1 of 2 [bus]"]
    expect launches_of("dryer") == 1
  })
}

test "a start that follows SIGTERM brings the ring back, though no exit is on record yet" {
  with_plant(() => {
    start_plant()
    for device in Device.all {
      freeze_wrapper(device.name)
      signal_wrapper(device.name, :term)
    }

    succeeds_quietly("start plant")
    for device in Device.all { thaw_wrapper(device.name) }
    wait(4s)
    expect read_status().count("running") == 3
    expect launches().size == 6 and history_with("crashed").is_empty()
  })
}

test "a command has the same effect whether or not an earlier planned end is on record" {
  set_time_limit(120s)
  end = each(PlannedEnd.all)
  is_on_record = each(false, true)
  (commands, state) = each(
    ("start plant", "running"),
    ("resume plant dryer", "running"),
    ("resume plant silo", "exited"),
    ("restart plant dryer", "running"),
    ("restart plant silo", "exited"),
    ("start plant; stop plant dryer", "stopped"),
    ("stop plant dryer; resume plant dryer", "running"),
  )

  with_plant(() => {
    end_dryer_unrecorded(end)
    if is_on_record { thaw_wrapper("dryer") }
    for command in commands.split_text("; ") {
      wait(500ms)
      _ = start_command(command)
    }

    wait(500ms)
    if not is_on_record { thaw_wrapper("dryer") }
    wait(4s)
    expect state_of("dryer") == state
    expect history_with("crashed").is_empty()
  })
}

test "a planned end that follows a start isn't undone by it" {
  end = each(PlannedEnd.all)
  with_plant(() => {
    if end is :exit_code_0 {
      Exec.register_once("log-dryer", Script { steps: [:sleep(3s)] })
    }

    succeeds_quietly("start plant")
    wait(if end is :told_while_waiting { 200ms } else { 3s })
    succeeds_quietly("start plant")
    wait(250ms)
    if end is not :exit_code_0 { signal_wrapper("dryer", :term) }
    wait(4s)
    expect history_with("dryer: exited").size == 1 and history_with("rejoined").is_empty()
  })
}

test "SIGTERM stands though it comes as soon as start has returned" {
  with_plant(() => {
    start_plant()
    succeeds_quietly("start plant")
    for device in Device.all { signal_wrapper(device.name, :term) }
    wait(4s)
    status_is(0, [
      "bus exited - - - 0 of 5 used 0",
      "dryer exited - - - 0 of 2 used 0",
      "silo exited - - - 0 of 2 used 0",
    ])
    expect launches().size == 3
    expect Device.all.all(device => process_with_pid(wrapper_of(device.name)).exit_code() == 0)
  })
}

type Millis = Int where 0 <= it <= 400
type Move = call(Call) | restart | sigterm
type Moves = List<(Millis, Move)> where 1 <= it.size <= 5

// What silo is doing when the moves begin.
type Situation = running | slow_to_stop | waiting | beside_a_broken_member

test "of any commands and SIGTERMs, however close together, the last one stands" (
  situation: Situation,
  moves: Moves,
) {
  set_time_limit(120s)
  with_plant(() => {
    if situation is :slow_to_stop { make_stubborn("silo", in_every_run: true) }

    start_with_stop_seconds(1)
    if situation is :waiting { kill_logger("silo") }

    // Then each command fails, but still does what it can for silo.
    is_broken = situation is :beside_a_broken_member
    if is_broken { remove_file("plant/locks/dryer.wrapper") }

    var state = "running"
    for (pause, move) in moves {
      wait(Duration.from_ms(pause))
      if move is :call(call) {
        expect run_command(call.words).exit_code == if is_broken { 1 } else { 0 }
        state = "running"
      } else if move is :restart {
        expect run_command("restart plant silo") is CommandResult { stdout: "silo restarted\n", .. }
        state = "running"
      } else {
        wrapper = process_with_pid(wrapper_of("silo"))
        if wrapper.exit_code() is none { wrapper.signal(:term) }
        state = "exited"
      }
    }

    wait(6s)
    saved = saved_records().cut_text("log-silo").1 else panic("it has no record")
    expect saved.contains(state)
    expect history_with("crashed").all(line => situation is :waiting and line.contains("SIGKILL"))
  })
}

test "an exit with 0 is undone by a command that follows it, and stands after one" {
  set_time_limit(120s)
  call = each(Call.all)

  // These reach each part of a wrapper's 100 ms round.
  call_at = each(2010ms, 2050ms, 2090ms)
  length = call_at + Duration.from_ms(each(-150, -5, 5, 20, 60, 110))
  with_plant(() => {
    Exec.register_once("log-silo", Script { steps: [:sleep(length)] })
    _ = start_command("start plant")
    while launches_of("silo") == 0 { wait(1ms) }
    end = Clock.monotonic() + length  // That's right to within 2 ms.

    wait(call_at)
    began = Clock.monotonic()
    succeeds_quietly(call.words)
    returned = Clock.monotonic()
    expect returned - began < 200ms

    wait(2s)
    if end + 2ms < began {
      expect launches_of("silo") == 2 and state_of("silo") == "running"
    }

    if end - 2ms > returned {
      expect launches_of("silo") == 1 and state_of("silo") == "exited"
    }
  })
}

test "a command that comes between a crash and its restart doesn't undo the next run's exit" {
  pause = each(0ms, 500ms)
  with_plant(() => {
    start_plant()
    Exec.register_once("log-silo", Script { code: 0 })
    kill_logger("silo")
    wait(pause)
    start_plant()
    expect launches_of("silo") == 2 and state_of("silo") == "exited"
  })
}
