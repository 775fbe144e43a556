// A `writes` that's slow isn't taken for silence, and holds up nobody else.
import server/scenarios { main_host, read_file, set_disk_fault, start_command, wait, write_file }
import ../main { with_plant }
import ./helpers/actions {
  freeze_wrapper, kill_logger, set, signal_wrapper, start_plant, succeeds_quietly, thaw_wrapper,
}
import ./helpers/observations { crashes_of, history_with, launches_of, state_of }
import ./helpers/signs { file_at, goes_quiet_in, leave_old_readings, start_with, write_for }

with scenarios

// Like `write_for`, but it gets through while /srv is giving the wrapper no answer.
fn write_behind_a_stall(length: Duration) {
  for _ in 0..length.ms() / 500 {
    main_host().edit_disk(disk => disk.files["/srv/c.csv"] += "1\n".bytes)
    wait(500ms)
  }
}

fn start_writing_to_srv() {
  for name in ["c", "old"] { write_file("/srv/{name}.csv", "1\n") }
  _ = start_with("silo", `"quiet_seconds": 2, "writes": "/srv"`)
  write_behind_a_stall(3s)
}

table Snag | path: Str {
  listing  | "/srv"
  one_file | "/srv/old.csv"
}

test "a mount that hangs is no sign, and keeps no wrapper from its work" {
  with_plant(() => {
    leave_old_readings()
    _ = start_with("silo", `"quiet_seconds": 20, "writes": "/srv"`)
    write_for(file_at("/srv/c.csv"), 3s)
    wait(200ms)
    set_disk_fault(:stalled("/srv"))
    wait(2s)
    signal_wrapper("bus", :kill)
    wait(2s)
    expect crashes_of("bus") == ["bus: crashed (its wrapper died), restart 1 of 5 [silo]"]
    expect read_file("plant/logs/silo.wrapper.log") == ""
    goes_quiet_in("silo", 26s)
    wait(100ms)
    expect read_file("plant/logs/silo.wrapper.log")?.count("/srv has given no answer for 30 s") == 1

    // Its next start waits as long for a first look, and then goes ahead without.
    wait(29s)
    expect state_of("silo") == "waiting"
    wait(5s)
    expect state_of("silo") == "starting"
    expect start_command("stop plant silo").wait_for_exit(2s) == 0
    set_disk_fault(:ok)
  })
}

test "a logger isn't charged for a mount that came back in time" {
  with_plant(() => {
    leave_old_readings()
    _ = start_with("silo", `"quiet_seconds": 20, "writes": "/srv"`)
    wait(500ms)
    set_disk_fault(:stalled("/srv"))
    wait(18s)
    set_disk_fault(:ok)
    write_for(file_at("/srv/c.csv"), 10s)
    expect state_of("silo") == "running" and crashes_of("silo").is_empty()
  })
}

type SnagSeconds = Int where 1 <= it <= 29
type Snags = List<(Snag, SnagSeconds)> where 1 <= it.size <= 2

test "a logger that keeps writing is never charged, however slowly its writes answers" (
  snags: Snags,
) {
  set_time_limit(120s)
  with_plant(() => {
    start_writing_to_srv()
    for (snag, seconds) in snags {
      set_disk_fault(:stalled(snag.path))
      write_behind_a_stall(Duration.from_seconds(seconds))
      set_disk_fault(:ok)
      write_behind_a_stall(1s)
    }

    expect history_with("crashed").is_empty() and read_file("plant/logs/silo.wrapper.log") == ""
    goes_quiet_in("silo", 1500ms)
  })
}

test "a place that has stopped answering doesn't shorten quiet_seconds, and may yet come back" {
  is_back_in_time = each(false, true)
  with_plant(() => {
    write_file("/srv/c.csv", "1\n")
    _ = start_with("silo", `"quiet_seconds": 50, "writes": "/srv"`)
    write_behind_a_stall(1s)
    set_disk_fault(:stalled("/srv"))
    write_behind_a_stall(49s)
    if is_back_in_time {
      set_disk_fault(:ok)
      write_behind_a_stall(15s)
      expect crashes_of("silo").is_empty()
    } else {
      // The folder's own stat still answers, so the second look gets its 30 s too.
      goes_quiet_in("silo", 11s)
      set_disk_fault(:ok)
    }
  })
}

test "the time that a wrapper is frozen doesn't count against a look" {
  with_plant(() => {
    start_writing_to_srv()
    set_disk_fault(:stalled("/srv"))
    write_behind_a_stall(1s)
    freeze_wrapper("silo")
    write_behind_a_stall(35s)
    thaw_wrapper("silo")
    write_behind_a_stall(2s)
    set_disk_fault(:ok)
    write_behind_a_stall(1s)
    expect crashes_of("silo").is_empty()
  })
}

test "a start waits for a slow first look, so that its first sign is told from what was there" {
  with_plant(() => {
    write_file("/srv/c.csv", "1\n")
    set("silo", `"quiet_seconds": 20, "writes": "/srv"`)
    set_disk_fault(:stalled("/srv"))
    start_plant()
    write_behind_a_stall(1s)
    expect launches_of("silo") == 0

    set_disk_fault(:ok)
    wait(2s)
    expect state_of("silo") == "starting"
    write_behind_a_stall(500ms)
    expect state_of("silo") == "running"
  })
}

test "a sign that a slow first look may have hidden begins the count afresh" {
  with_plant(() => {
    write_file("/srv/c.csv", "1\n")
    start_plant()
    set("silo", `"quiet_seconds": 2, "writes": "/srv"`)
    set_disk_fault(:stalled("/srv"))
    succeeds_quietly("start plant")
    write_behind_a_stall(5s)
    set_disk_fault(:ok)
    goes_quiet_in("silo", 2s)
  })
}

test "a logger whose files each replace the last gives signs, though a look never catches one" {
  with_plant(() => {
    write_file("/srv/old.csv", "1\n")
    _ = start_with("silo", `"quiet_seconds": 2, "writes": "/srv"`)
    for day in 1..=5 {
      main_host().edit_disk(disk => { disk.files["/srv/{day}.csv"] = [] })
      set_disk_fault(:stalled("/srv/{day}.csv"))
      wait(1s)
      main_host().edit_disk(disk => { _ = disk.files.swap_remove("/srv/{day}.csv") })
    }

    set_disk_fault(:ok)
    expect crashes_of("silo").is_empty() and state_of("silo") == "running"
  })
}

type Phase = running | ending | being_started | being_given_a_wrapper

test "whenever a look hangs, it holds up no other logger, and no command" {
  set_time_limit(120s)
  phase = each(Phase.all)
  snag = each(Snag.all)
  with_plant(() => {
    start_writing_to_srv()
    if phase is :being_started {
      kill_logger("silo")
      wait(500ms)
    }

    set_disk_fault(:stalled(snag.path))
    if phase is :ending { kill_logger("silo") }
    if phase is :being_given_a_wrapper { signal_wrapper("silo", :kill) }
    write_behind_a_stall(3s)

    signal_wrapper("bus", :kill)  // silo is the one that watches it.
    write_behind_a_stall(3s)
    expect state_of("bus") == "running" and launches_of("bus") == 2
    for command in ["restart plant dryer", "stop plant dryer", "resume plant --all"] {
      expect start_command(command).wait_for_exit(1s) == 0
    }

    set_disk_fault(:ok)
    write_behind_a_stall(3s)
    expect state_of("silo") == "running"
    expect crashes_of("silo").size == if phase is :running { 0 } else { 1 }
  })
}
