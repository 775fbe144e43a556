// A logger that goes quiet is charged once, and one that gives signs in time isn't.
import io
import server/scenarios { move_clock, set_disk_fault, start_command, wait }
import ../main { with_plant }
import ./helpers/actions {
  freeze_wrapper, make_stubborn, on_the_machine, signal_wrapper, thaw_wrapper,
  while_the_records_are_busy,
}
import ./helpers/observations {
  crashes_of, history_with, is_free, launches, launches_of, row_of, saved_records, status_is,
}
import ./helpers/signs { file_at, goes_quiet_in, start_with, until_launch, write_for }

with scenarios

test "a logger that keeps hanging is given up on, and silent ones with no limit are left alone" {
  with_plant(() => {
    log = start_with("silo", `"quiet_seconds": 2`)
    for run in 1..=3 {
      until_launch("silo", run)
      write_for(log, 2s)
      goes_quiet_in("silo", 2s)
    }

    wait(5s)
    expect history_with("crashed") == [
      "silo: crashed (it went quiet), restart 1 of 2 [silo]",
      "silo: crashed (it went quiet), restart 2 of 2 [silo]",
      "silo: crashed (it went quiet), given up [silo]",
    ]
    status_is(3, [
      "bus running # # dryer 0 of 5 used 0",
      "dryer running # # bus 0 of 2 used 0",
      "silo given-up - - - 2 of 2 used 2 last crash: it went quiet",
    ])
    expect launches().sorted() == ["bus", "dryer", "silo", "silo", "silo"]
    expect Exec.signals == [:term, :term, :term] and history_with("exited").is_empty()
  })
}

type Tenths = Int where 0 <= it <= 45
type Silences = List<Tenths> where it.size <= 8

test "whatever the gaps between signs, just the first that's too long is charged" (
  silences: Silences,
  has_writes: Bool,
) {
  set_time_limit(120s)
  with_plant(() => {
    log = start_with(
      "silo",
      `"quiet_seconds": 2, "pause_seconds": 60`
        + if has_writes { `, "writes": "a.csv"` } else { "" },
    )
    file = if has_writes { file_at("plant/a.csv") } else { log }
    for tenths in silences {
      wait(Duration.from_ms(100 * tenths))
      write_for(file, 0s)
      if tenths < 20 { expect crashes_of("silo").is_empty() }
      if tenths >= 40 { expect crashes_of("silo").size == 1 }
      if not crashes_of("silo").is_empty() { break }
    }

    wait(4s)
    expect history_with("crashed") == ["silo: crashed (it went quiet), restart 1 of 2 [silo]"]
    expect Exec.signals == [:term]
  })
}

test "quiet time runs from the latest line, wherever the clock is set" {
  jump = each(0s, 1000h, -1000h)
  with_plant(() => {
    log = start_with("silo", `"quiet_seconds": 2`)
    for _ in 0..5 {
      write_for(log, 500ms)
      wait(500ms)
      move_clock(jump)
    }

    goes_quiet_in("silo", 1500ms)
  })
}

test "printing counts after the log has been emptied, and after logs/ has been removed" {
  with_plant(() => {
    log = start_with("silo", `"quiet_seconds": 2`)
    write_for(log, 3s)
    on_the_machine(() => log.resize(0))
    write_for(log, 5s)
    on_the_machine(() => io.remove_tree("plant/logs"))
    write_for(log, 10s)
    expect launches_of("silo") == 1 and history_with("crashed").is_empty()
    goes_quiet_in("silo", 2s)
  })
}

test "a line that's rotated away before the wrapper looks still keeps a logger alive" {
  with_plant(() => {
    log = start_with("silo", `"quiet_seconds": 2`)
    for _ in 0..5 {
      wait(1500ms)
      write_for(log, 0s)
      on_the_machine(() => log.resize(0))
    }

    expect history_with("crashed").is_empty()
  })
}

test "a logger isn't taken for quiet because its wrapper was frozen" {
  with_plant(() => {
    log = start_with("silo", `"quiet_seconds": 2`)
    write_for(log, 3s)
    freeze_wrapper("silo")
    write_for(log, 10s)
    thaw_wrapper("silo")
    goes_quiet_in("silo", 2s)
    expect crashes_of("silo").size == 1
  })
}

type Sequel = nothing | wrapper_killed | stopped | started_again

test "a quiet logger that's slow to end is charged once, whatever comes meanwhile" {
  sequel = each(Sequel.all)
  with_plant(() => {
    make_stubborn("silo")
    log = start_with("silo", `"quiet_seconds": 2, "stop_seconds": 4`)
    goes_quiet_in("silo", 2s)
    wait(1s)
    match sequel {
      :nothing => {}
      :wrapper_killed => signal_wrapper("silo", :kill)
      :stopped => _ = start_command("stop plant silo")
      :started_again => _ = start_command("start plant")
    }

    // A simulated logger gets no `stop_seconds` once its wrapper has died, so a script tries that.
    wait(2900ms)
    expect launches_of("silo") == 1 or sequel is :wrapper_killed
    write_for(log, 6s)
    row = row_of("silo")
    expect row.state == if sequel is :stopped { "stopped" } else { "running" }
    expect row.allowance == "1 of 2 used" and row.restarts == "1"
    expect row.note == "last crash: it went quiet"
    expect launches_of("silo") == if sequel is :stopped { 1 } else { 2 }
  })
}

test "a quiet logger runs on until its crash has been saved" {
  with_plant(() => {
    write_for(start_with("silo", `"quiet_seconds": 3`), 0s)
    wait(2500ms)
    set_disk_fault(:full)
    wait(10s)
    expect Exec.signals.is_empty()

    set_disk_fault(:ok)
    wait(2s)
    expect history_with("crashed") == ["silo: crashed (it went quiet), restart 1 of 2 [silo]"]
    expect Exec.signals == [:term]
  })
}

test "a logger that comes back to life while its wrapper waits for a turn isn't charged" {
  with_plant(() => {
    log = start_with("silo", `"quiet_seconds": 3`)
    write_for(log, 3s)
    while_the_records_are_busy(() => {
      wait(5s)
      write_for(log, 0s)
    })

    goes_quiet_in("silo", 3s)
    expect crashes_of("silo").size == 1
  })
}

test "whatever fails as a logger goes quiet, it's charged once, and not signalled before that" {
  set_time_limit(120s)
  with_plant(() => {
    write_for(start_with("silo", `"quiet_seconds": 3, "pause_seconds": 86400`), 0s)
    wait(2900ms)

    // A kill is another kind of crash, which other tests try.
    simulate(except: [:crash, :power_loss], () => wait(600ms))
    is_saved = saved_records().contains("went_quiet")
    expect is_saved or Exec.signal never called

    wait(15s)  // If SIGTERM can't be sent, SIGKILL ends it.
    expect history_with("crashed") == ["silo: crashed (it went quiet), restart 1 of 2 [silo]"]
    expect Exec.signal.calls.count(call => call.args.kind is :term) == 1
    expect is_free(file_at("plant/locks/silo.logger"))
  })
}
