// These tests run the real main on a simulated machine.
import exec { Script }
import file_details
import io
import system
import tasks
import unix
import server/scenarios {
  CommandResult, main_host, move_clock, power_loss, process_with_pid, read_file, remove_file,
  run_command, set_disk_fault, start_command, wait, write_file,
}
import ./scenes/helpers/actions {
  PlannedEnd, end_dryer_unrecorded, freeze_wrapper, kill_logger, make_stubborn, on_the_machine,
  plant_without_silo, restart, set, signal_wrapper, start_plant, start_with_stop_seconds,
  succeeds_quietly, thaw_wrapper, while_the_records_are_busy,
}
import ./scenes/helpers/observations {
  asks_on_record, crashes_of, history_with, is_free, is_gone, launches, launches_of, pid_of,
  read_status, row_of, saved_records, state_of, status_is, wrapper_of,
}
import ./scenes/helpers/signs {
  file_at, goes_quiet_in, leave_old_readings, start_with, until_launch, write_for,
}

with scenarios

pub const plant = """
  \{"loggers": [
    \{"name": "dryer", "command": ["log-dryer"], "needs": ["bus"], "restarts": 2},
    \{"name": "bus", "command": ["log-bus"]},
    \{"name": "silo", "command": ["log-silo"], "restarts": 2}
  ]}
  """

// Those loggers, in the order that they start in.
pub table Device | allowance: Int {
  bus            | 5
  dryer          | 2
  silo           | 2
}

// A wrapper notes the HOME that it has inherited, which stands for its loggers' whole environment.
fn wrapper_main(_program: Str) -> u8 {
  if Env.get("HOME") is some(home) {
    io.save("home-{unix.Process.pid()}", home, durable: false) catch e { panic("{e}") }
  }

  main()
}

// Each logger runs all season, unless the scene gives it another script.
pub fn with_plant(scene: fn()) {
  files: [(Str, [u8])] = [("plant/ring.json", plant)]
  scenarios.run(main, autostart: false, files: files, other_programs: wrapper_main, () => {
    for name in ["bus", "dryer", "silo"] {
      Exec.register("log-{name}", Script { steps: [:sleep(1000h)] })
    }

    scene()
  })
}

test "a logger that keeps hanging is given up on, and silent ones with no limit are left alone" {
  with_plant(() => {
    log = start_with("silo", `"quiet_seconds": 2`)
    for run in 1..=3 {
      until_launch("silo", run)
      write_for(log, 2s)
      goes_quiet_in("silo", 2s)
    }

    wait(5s)
    expect history_with("crashed") == [
      "silo: crashed (it went quiet), restart 1 of 2 [silo]",
      "silo: crashed (it went quiet), restart 2 of 2 [silo]",
      "silo: crashed (it went quiet), given up [silo]",
    ]
    status_is(3, [
      "bus running # # dryer 0 of 5 used 0",
      "dryer running # # bus 0 of 2 used 0",
      "silo given-up - - - 2 of 2 used 2 last crash: it went quiet",
    ])
    expect launches().sorted() == ["bus", "dryer", "silo", "silo", "silo"]
    expect Exec.signals == [:term, :term, :term] and history_with("exited").is_empty()
  })
}

test "quiet time runs from the latest line, wherever the clock is set" {
  jump = each(0s, 1000h, -1000h)
  with_plant(() => {
    log = start_with("silo", `"quiet_seconds": 2`)
    for _ in 0..5 {
      write_for(log, 500ms)
      wait(500ms)
      move_clock(jump)
    }

    goes_quiet_in("silo", 1500ms)
  })
}

test "printing counts after the log has been emptied, and after logs/ has been removed" {
  with_plant(() => {
    log = start_with("silo", `"quiet_seconds": 2`)
    write_for(log, 3s)
    on_the_machine(() => log.resize(0))
    write_for(log, 5s)
    on_the_machine(() => io.remove_tree("plant/logs"))
    write_for(log, 10s)
    expect launches_of("silo") == 1 and history_with("crashed").is_empty()
    goes_quiet_in("silo", 2s)
  })
}

test "a line that's rotated away before the wrapper looks still keeps a logger alive" {
  with_plant(() => {
    log = start_with("silo", `"quiet_seconds": 2`)
    for _ in 0..5 {
      wait(1500ms)
      write_for(log, 0s)
      on_the_machine(() => log.resize(0))
    }

    expect history_with("crashed").is_empty()
  })
}

test "a logger isn't taken for quiet because its wrapper was frozen" {
  with_plant(() => {
    log = start_with("silo", `"quiet_seconds": 2`)
    write_for(log, 3s)
    freeze_wrapper("silo")
    write_for(log, 10s)
    thaw_wrapper("silo")
    goes_quiet_in("silo", 2s)
    expect crashes_of("silo").size == 1
  })
}

type Sequel = nothing | wrapper_killed | stopped | started_again

test "a quiet logger that's slow to end is charged once, whatever comes meanwhile" {
  sequel = each(Sequel.all)
  with_plant(() => {
    make_stubborn("silo")
    log = start_with("silo", `"quiet_seconds": 2, "stop_seconds": 4`)
    goes_quiet_in("silo", 2s)
    wait(1s)
    match sequel {
      :nothing => {}
      :wrapper_killed => signal_wrapper("silo", :kill)
      :stopped => _ = start_command("stop plant silo")
      :started_again => _ = start_command("start plant")
    }

    // A simulated logger gets no `stop_seconds` once its wrapper has died, so a script tries that.
    wait(2900ms)
    expect launches_of("silo") == 1 or sequel is :wrapper_killed
    write_for(log, 6s)
    row = row_of("silo")
    expect row.state == if sequel is :stopped { "stopped" } else { "running" }
    expect row.allowance == "1 of 2 used" and row.restarts == "1"
    expect row.note == "last crash: it went quiet"
    expect launches_of("silo") == if sequel is :stopped { 1 } else { 2 }
  })
}

test "a quiet logger runs on until its crash has been saved" {
  with_plant(() => {
    write_for(start_with("silo", `"quiet_seconds": 3`), 0s)
    wait(2500ms)
    set_disk_fault(:full)
    wait(10s)
    expect Exec.signals.is_empty()

    set_disk_fault(:ok)
    wait(2s)
    expect history_with("crashed") == ["silo: crashed (it went quiet), restart 1 of 2 [silo]"]
    expect Exec.signals == [:term]
  })
}

test "a logger that comes back to life while its wrapper waits for a turn isn't charged" {
  with_plant(() => {
    log = start_with("silo", `"quiet_seconds": 3`)
    write_for(log, 3s)
    while_the_records_are_busy(() => {
      wait(5s)
      write_for(log, 0s)
    })

    goes_quiet_in("silo", 3s)
    expect crashes_of("silo").size == 1
  })
}

test "an edit begins the count afresh, and a start that makes none leaves it alone" {
  first = each(`"pause_seconds": 1`, `"quiet_seconds": 12`)
  with_plant(() => {
    _ = start_with("silo", first)
    wait(10s)
    set("silo", `"quiet_seconds": 3`)
    for _ in 0..3 {
      _ = start_command("start plant")
      wait(990ms)
    }

    expect history_with("crashed").is_empty()
    _ = start_command("start plant")
    wait(1s)
    expect crashes_of("silo") == ["silo: crashed (it went quiet), restart 1 of 2 [silo]"]
  })
}

test "taking quiet_seconds out applies to a logger that's running" {
  with_plant(() => {
    _ = start_with("silo", `"quiet_seconds": 3`)
    wait(2s)
    write_file("plant/ring.json", plant)
    succeeds_quietly("resume plant bus")
    wait(10s)
    expect history_with("crashed").is_empty()
  })
}

type Absence = stopped | exited | wrapper_died_unrecorded | restarted_unseen

test "quiet time doesn't run while a need is down, and then begins afresh" {
  absence = each(Absence.all)
  with_plant(() => {
    write_for(start_with("dryer", `"quiet_seconds": 2`), 2s)
    wait(1s)
    if absence is :restarted_unseen { freeze_wrapper("dryer") }
    match absence {
      :stopped | :restarted_unseen => succeeds_quietly("stop plant bus")
      :exited => signal_wrapper("bus", :term)
      :wrapper_died_unrecorded => {
        freeze_wrapper("silo")  // It's the one that watches bus.
        signal_wrapper("bus", :kill)
      }
    }

    // A death stays unrecorded only until dryer's wrapper looks at every lock.
    wait(if absence is :wrapper_died_unrecorded { 3s } else { 8s })
    expect crashes_of("dryer").is_empty()
    _ = start_command("resume plant bus")
    while history_with("bus: running").size < 2 { wait(10ms) }
    if absence is :restarted_unseen { thaw_wrapper("dryer") }
    goes_quiet_in("dryer", 2s)
    expect launches_of("dryer") == 1
  })
}

test "an edit that adds a need that's running leaves the count alone" {
  with_plant(() => {
    write_for(start_with("silo", `"quiet_seconds": 6`), 0s)
    wait(4s)
    set("silo", `"quiet_seconds": 6, "needs": ["bus"]`)
    _ = start_command("start plant")
    goes_quiet_in("silo", 2s)
  })
}

test "a hang is noticed in time though a need's lock file is missing" {
  // These reach each part of the longer pause of a wrapper that's in trouble.
  delay = Duration.from_ms(100 * each(0..10))
  with_plant(() => {
    log = start_with("dryer", `"quiet_seconds": 2.05`)
    for name in ["bus", "silo"] { remove_file("plant/locks/{name}.wrapper") }
    write_for(log, 2s)
    wait(delay)
    write_for(log, 0s)
    goes_quiet_in("dryer", 2050ms)
  })
}

test "a logger is starting, and its dependent waits, until it has given a sign in this run" {
  with_plant(() => {
    log = start_with("bus", `"quiet_seconds": 6`)
    for run in 1..=2 {
      until_launch("bus", run)
      wait(3s)
      expect state_of("bus") == "starting" and state_of("dryer") == "waiting"
      write_for(log, 3s)
      expect state_of("bus") == "running" and state_of("dryer") == "running"

      // The dependent's restart can't count on a logger whose crash is on record.
      goes_quiet_in("bus", 6s)
      kill_logger("dryer")
    }
  })
}

test "hanging never refills the allowance, and printing for long enough does" {
  (settings, length, is_steady) = each(
    (`"steady_seconds": 2`, 0s, false),
    (`"steady_seconds": 2`, 1500ms, false),
    (`"steady_seconds": 2`, 4s, true),
    (`"steady_seconds": 0, "ready_seconds": 2`, 1500ms, false),
    (`"steady_seconds": 0, "ready_seconds": 2`, 2500ms, true),
  )

  with_plant(() => {
    log = start_with("silo", `"quiet_seconds": 3, ` + settings)
    for run, verdict in ["restart 1 of 2", "restart 2 of 2", "given up"] {
      until_launch("silo", run + 1)
      write_for(log, length)
      goes_quiet_in("silo", 3s)
      expect crashes_of("silo")[run].contains(if is_steady { "restart 1 of 2" } else { verdict })
    }
  })
}

// Returns silo's log at the launch of its second run, in which 2 s is steady.
fn spend_a_restart() -> io.File {
  Exec.register_once("log-silo", Script { code: 1 })
  log = start_with("silo", `"quiet_seconds": 5, "steady_seconds": 2`)
  until_launch("silo", 2)
  log
}

type Illusion = early_sign_seen_late | log_emptied | need_stopped | last_words

test "nothing that only looks like a late sign refills the allowance" {
  illusion = each(Illusion.all)
  with_plant(() => {
    log = spend_a_restart()
    write_for(log, 1500ms)
    if illusion is :early_sign_seen_late { freeze_wrapper("silo") }
    wait(2s)
    match illusion {
      :early_sign_seen_late => thaw_wrapper("silo")
      :log_emptied => on_the_machine(() => log.resize(0))
      :need_stopped => {
        set("silo", `"quiet_seconds": 5, "steady_seconds": 2, "needs": ["bus"]`)
        for command in ["start plant", "stop plant bus", "resume plant bus"] {
          succeeds_quietly(command)
        }
      }
      :last_words => {}
    }

    while crashes_of("silo").size < 2 { wait(10ms) }
    if illusion is :last_words { write_for(log, 500ms) }
    wait(2s)
    expect crashes_of("silo")[1].contains("restart 2 of 2") and history_with("steadily").is_empty()
  })
}

test "a late sign refills the allowance though the run ends before that can be saved" {
  are_records_damaged = each(false, true)
  with_plant(() => {
    log = spend_a_restart()
    write_for(log, 0s)
    wait(1500ms)
    saved = saved_records()
    if are_records_damaged { write_file("plant/records.json", "\{") }
    wait(2s)
    write_for(log, 0s)
    kill_logger("silo")
    wait(2s)
    if are_records_damaged { write_file("plant/records.json", saved) }
    wait(1s)
    expect crashes_of("silo")[1] == "silo: crashed (SIGKILL), restart 1 of 2 [silo]"
  })
}

test "with writes, a file in that folder is a sign, and printing isn't" {
  writes = each("data", "data/", "../plant/data", "/srv/data", "link")
  with_plant(() => {
    log = start_with("silo", `"quiet_seconds": 2, "writes": "` + writes + `"`)
    top: Path = if writes is "/srv/data" | "link" { "/srv/data" } else { "plant/data" }
    on_the_machine(() => {
      io.make_folders(top)
      file_details.make_symlink("/srv/data", "plant/link")
    })

    for day in 1..=2 { write_for(file_at("{top}/{day}.csv"), 4s) }
    expect state_of("silo") == "running" and history_with("crashed").is_empty()
    write_for(log, 1500ms)
    goes_quiet_in("silo", 500ms)
  })
}

type Change =
  | grown
  | shrunk
  | backdated
  | added
  | linked_file_grown
  | none_at_all
  | removed
  | hidden_for_a_while
  | all_hidden_for_a_while
  | folder_added
  | deeper_file_grown

fn hide_for_a_while(path: Str) {
  main_host().edit_disk(disk => disk.denied.push(path))
  wait(1s)
  main_host().edit_disk(disk => disk.denied.clear())
}

fn make(change: Change) {
  epoch = system.FileTime.from_seconds(0)
  match change {
    :grown => write_for(file_at("plant/data/a.csv"), 0s)
    :shrunk => write_file("plant/data/a.csv", "")
    :backdated => on_the_machine(() => file_details.set_times("plant/data/a.csv", epoch, epoch))
    :added => write_file("plant/data/new.csv", "")
    :linked_file_grown => write_for(file_at("/srv/c.csv"), 0s)
    :none_at_all => {}
    :removed => remove_file("plant/data/a.csv")
    :hidden_for_a_while => hide_for_a_while("plant/data/a.csv")
    :all_hidden_for_a_while => hide_for_a_while("plant/data")
    :folder_added => on_the_machine(() => io.make_folders("plant/data/new"))
    :deeper_file_grown => write_file("plant/data/old/new.csv", "1\n")
  }
}

test "just a file that appears or changes after the run began is a sign" {
  set_time_limit(120s)
  change = each(Change.all)
  writes = each("data", "data/a.csv")
  is_sign = change is :grown | :shrunk | :backdated
    or (writes == "data" and change is :added | :linked_file_grown)

  with_plant(() => {
    leave_old_readings()
    _ = start_with("silo", `"quiet_seconds": 6, "writes": "` + writes + `"`)
    wait(2s)
    make(change)
    wait(500ms)
    expect state_of("silo") == if is_sign { "running" } else { "starting" }
    wait(4500ms)
    expect crashes_of("silo").is_empty() == is_sign
  })
}

test "a file that couldn't be looked at when the run began is no sign once it can be" {
  hidden = each("plant/data", "plant/data/a.csv")
  with_plant(() => {
    leave_old_readings()
    main_host().edit_disk(disk => disk.denied.push(hidden))
    _ = start_with("silo", `"quiet_seconds": 6, "writes": "data"`)
    hide_for_a_while(hidden)
    wait(1s)
    expect state_of("silo") == "starting"
    make(:grown)
    wait(500ms)
    expect state_of("silo") == "running"
  })
}

test "the record of a logger's own start is no sign, though it writes in FOLDER" {
  with_plant(() => {
    start_plant()
    succeeds_quietly("stop plant silo")
    set("silo", `"quiet_seconds": 3, "writes": "."`)
    succeeds_quietly("resume plant silo")
    wait(2s)
    expect state_of("silo") == "starting"
  })
}

test "an edit to writes begins the count afresh, and only the new place counts" {
  with_plant(() => {
    leave_old_readings()
    _ = start_with("silo", `"quiet_seconds": 3, "writes": "a.csv"`)
    earlier = file_at("plant/a.csv")
    wait(2s)
    set("silo", `"quiet_seconds": 3, "writes": "data"`)
    _ = start_command("start plant")
    write_for(earlier, 2500ms)
    goes_quiet_in("silo", 500ms)
  })
}

test "a mount that hangs is no sign, and keeps no wrapper from its work" {
  with_plant(() => {
    leave_old_readings()
    _ = start_with("silo", `"quiet_seconds": 20, "writes": "/srv"`)
    write_for(file_at("/srv/c.csv"), 3s)
    wait(200ms)
    set_disk_fault(:stalled("/srv"))
    wait(2s)
    signal_wrapper("bus", :kill)
    wait(2s)
    expect crashes_of("bus") == ["bus: crashed (its wrapper died), restart 1 of 5 [silo]"]
    expect read_file("plant/logs/silo.wrapper.log") == ""
    goes_quiet_in("silo", 26s)
    wait(100ms)
    expect read_file("plant/logs/silo.wrapper.log")?.count("/srv has given no answer for 30 s") == 1

    // Its next start waits as long for a first look, and then goes ahead without.
    wait(29s)
    expect state_of("silo") == "waiting"
    wait(5s)
    expect state_of("silo") == "starting"
    expect start_command("stop plant silo").wait_for_exit(2s) == 0
    set_disk_fault(:ok)
  })
}

test "a logger isn't charged for a mount that came back in time" {
  with_plant(() => {
    leave_old_readings()
    _ = start_with("silo", `"quiet_seconds": 20, "writes": "/srv"`)
    wait(500ms)
    set_disk_fault(:stalled("/srv"))
    wait(18s)
    set_disk_fault(:ok)
    write_for(file_at("/srv/c.csv"), 10s)
    expect state_of("silo") == "running" and crashes_of("silo").is_empty()
  })
}

// Like `write_for`, but it gets through while /srv is giving the wrapper no answer.
fn write_behind_a_stall(length: Duration) {
  for _ in 0..length.ms() / 500 {
    main_host().edit_disk(disk => disk.files["/srv/c.csv"] += "1\n".bytes)
    wait(500ms)
  }
}

fn start_writing_to_srv() {
  for name in ["c", "old"] { write_file("/srv/{name}.csv", "1\n") }
  _ = start_with("silo", `"quiet_seconds": 2, "writes": "/srv"`)
  write_behind_a_stall(3s)
}

table Snag | path: Str {
  listing  | "/srv"
  one_file | "/srv/old.csv"
}

type SnagSeconds = Int where 1 <= it <= 29
type Snags = List<(Snag, SnagSeconds)> where 1 <= it.size <= 2

test "a logger that keeps writing is never charged, however slowly its writes answers" (
  snags: Snags,
) {
  set_time_limit(120s)
  with_plant(() => {
    start_writing_to_srv()
    for (snag, seconds) in snags {
      set_disk_fault(:stalled(snag.path))
      write_behind_a_stall(Duration.from_seconds(seconds))
      set_disk_fault(:ok)
      write_behind_a_stall(1s)
    }

    expect history_with("crashed").is_empty() and read_file("plant/logs/silo.wrapper.log") == ""
    goes_quiet_in("silo", 1500ms)
  })
}

test "a place that has stopped answering doesn't shorten quiet_seconds, and may yet come back" {
  is_back_in_time = each(false, true)
  with_plant(() => {
    write_file("/srv/c.csv", "1\n")
    _ = start_with("silo", `"quiet_seconds": 50, "writes": "/srv"`)
    write_behind_a_stall(1s)
    set_disk_fault(:stalled("/srv"))
    write_behind_a_stall(49s)
    if is_back_in_time {
      set_disk_fault(:ok)
      write_behind_a_stall(15s)
      expect crashes_of("silo").is_empty()
    } else {
      // The folder's own stat still answers, so the second look gets its 30 s too.
      goes_quiet_in("silo", 11s)
      set_disk_fault(:ok)
    }
  })
}

test "the time that a wrapper is frozen doesn't count against a look" {
  with_plant(() => {
    start_writing_to_srv()
    set_disk_fault(:stalled("/srv"))
    write_behind_a_stall(1s)
    freeze_wrapper("silo")
    write_behind_a_stall(35s)
    thaw_wrapper("silo")
    write_behind_a_stall(2s)
    set_disk_fault(:ok)
    write_behind_a_stall(1s)
    expect crashes_of("silo").is_empty()
  })
}

test "a start waits for a slow first look, so that its first sign is told from what was there" {
  with_plant(() => {
    write_file("/srv/c.csv", "1\n")
    set("silo", `"quiet_seconds": 20, "writes": "/srv"`)
    set_disk_fault(:stalled("/srv"))
    start_plant()
    write_behind_a_stall(1s)
    expect launches_of("silo") == 0

    set_disk_fault(:ok)
    wait(2s)
    expect state_of("silo") == "starting"
    write_behind_a_stall(500ms)
    expect state_of("silo") == "running"
  })
}

test "a sign that a slow first look may have hidden begins the count afresh" {
  with_plant(() => {
    write_file("/srv/c.csv", "1\n")
    start_plant()
    set("silo", `"quiet_seconds": 2, "writes": "/srv"`)
    set_disk_fault(:stalled("/srv"))
    succeeds_quietly("start plant")
    write_behind_a_stall(5s)
    set_disk_fault(:ok)
    goes_quiet_in("silo", 2s)
  })
}

test "a logger whose files each replace the last gives signs, though a look never catches one" {
  with_plant(() => {
    write_file("/srv/old.csv", "1\n")
    _ = start_with("silo", `"quiet_seconds": 2, "writes": "/srv"`)
    for day in 1..=5 {
      main_host().edit_disk(disk => { disk.files["/srv/{day}.csv"] = [] })
      set_disk_fault(:stalled("/srv/{day}.csv"))
      wait(1s)
      main_host().edit_disk(disk => { _ = disk.files.swap_remove("/srv/{day}.csv") })
    }

    set_disk_fault(:ok)
    expect crashes_of("silo").is_empty() and state_of("silo") == "running"
  })
}

type Phase = running | ending | being_started | being_given_a_wrapper

test "whenever a look hangs, it holds up no other logger, and no command" {
  set_time_limit(120s)
  phase = each(Phase.all)
  snag = each(Snag.all)
  with_plant(() => {
    start_writing_to_srv()
    if phase is :being_started {
      kill_logger("silo")
      wait(500ms)
    }

    set_disk_fault(:stalled(snag.path))
    if phase is :ending { kill_logger("silo") }
    if phase is :being_given_a_wrapper { signal_wrapper("silo", :kill) }
    write_behind_a_stall(3s)

    signal_wrapper("bus", :kill)  // silo is the one that watches it.
    write_behind_a_stall(3s)
    expect state_of("bus") == "running" and launches_of("bus") == 2
    for command in ["restart plant dryer", "stop plant dryer", "resume plant --all"] {
      expect start_command(command).wait_for_exit(1s) == 0
    }

    set_disk_fault(:ok)
    write_behind_a_stall(3s)
    expect state_of("silo") == "running"
    expect crashes_of("silo").size == if phase is :running { 0 } else { 1 }
  })
}

type Tenths = Int where 0 <= it <= 45
type Silences = List<Tenths> where it.size <= 8

test "whatever the gaps between signs, just the first that's too long is charged" (
  silences: Silences,
  has_writes: Bool,
) {
  set_time_limit(120s)
  with_plant(() => {
    log = start_with(
      "silo",
      `"quiet_seconds": 2, "pause_seconds": 60`
        + if has_writes { `, "writes": "a.csv"` } else { "" },
    )
    file = if has_writes { file_at("plant/a.csv") } else { log }
    for tenths in silences {
      wait(Duration.from_ms(100 * tenths))
      write_for(file, 0s)
      if tenths < 20 { expect crashes_of("silo").is_empty() }
      if tenths >= 40 { expect crashes_of("silo").size == 1 }
      if not crashes_of("silo").is_empty() { break }
    }

    wait(4s)
    expect history_with("crashed") == ["silo: crashed (it went quiet), restart 1 of 2 [silo]"]
    expect Exec.signals == [:term]
  })
}

test "whatever fails as a logger goes quiet, it's charged once, and not signalled before that" {
  set_time_limit(120s)
  with_plant(() => {
    write_for(start_with("silo", `"quiet_seconds": 3, "pause_seconds": 86400`), 0s)
    wait(2900ms)

    // A kill is another kind of crash, which other tests try.
    simulate(except: [:crash, :power_loss], () => wait(600ms))
    is_saved = saved_records().contains("went_quiet")
    expect is_saved or Exec.signal never called

    wait(15s)  // If SIGTERM can't be sent, SIGKILL ends it.
    expect history_with("crashed") == ["silo: crashed (it went quiet), restart 1 of 2 [silo]"]
    expect Exec.signal.calls.count(call => call.args.kind is :term) == 1
    expect is_free(file_at("plant/locks/silo.logger"))
  })
}

test "restart gives one logger a new process, and keeps its counts" {
  with_plant(() => {
    start_plant()
    kill_logger("bus")
    wait(3s)
    earlier = pid_of("bus")
    restart("bus", ["bus"])
    expect is_gone(earlier)

    wait(3s)
    status_is(0, [
      "bus running # # dryer 1 of 5 used 1 last crash: SIGKILL",
      "dryer running # # silo 0 of 2 used 0",
      "silo running # # bus 0 of 2 used 0",
    ])
    expect launches()[3..] == ["bus", "bus"]
    expect history_with("asked") == ["bus: asked to restart [the operator]"]
    expect history_with("crashed").size == 1 and history_with("exited").is_empty()
  })
}

test "restart takes up the whole of an edit, and restarts only what it names" {
  with_plant(() => {
    for device in Device.all {
      Exec.register("log-new-{device.name}", Script { steps: [:sleep(1000h)] })
    }

    start_plant()
    write_file("plant/ring.json", plant.replace("log-", "log-new-"))
    restart("bus", ["bus"])
    wait(3s)
    expect launches()[3..] == ["new-bus"]

    kill_logger("dryer")
    wait(2s)
    expect launches()[3..] == ["new-bus", "new-dryer"]
  })
}

test "restart waits for SIGKILL, which is no crash even with no allowance" {
  with_plant(() => {
    make_stubborn("bus")
    set("bus", `"restarts": 0, "stop_seconds": 2`)
    start_plant()
    began = Clock.monotonic()
    restart("bus", ["bus"])
    expect 2s <= Clock.monotonic() - began < 2500ms

    wait(2s)
    expect state_of("bus") == "running" and launches()[3..] == ["bus"]
    expect row_of("bus").allowance == "0 of 0 used"
  })
}

test "restart goes in prerequisite order, and takes a repeated name once" {
  arguments = each("--all", "silo dryer bus dryer")
  with_plant(() => {
    set("bus", `"ready_seconds": 2`)
    start_plant()
    wait(1s)
    restart(arguments, ["bus", "dryer", "silo"])
    wait(1700ms)
    expect launches()[3..].sorted() == ["bus", "silo"]

    wait(2s)
    expect launches()[5..] == ["dryer"] and history_with("asked").size == 3
    status_is(0, [
      "bus running # # dryer 0 of 5 used 0",
      "dryer running # # silo 0 of 2 used 0",
      "silo running # # bus 0 of 2 used 0",
    ])
  })
}

test "restart starts a logger that has exited or was given up on, with no refill" {
  with_plant(() => {
    set("bus", `"restarts": 1`)
    for _ in 0..2 { Exec.register_once("log-bus", Script { code: 1 }) }
    Exec.register_once("log-silo", Script { code: 0 })
    start_plant()
    expect state_of("bus") == "given-up" and state_of("silo") == "exited"

    restart("bus silo", ["bus", "silo"])
    wait(4s)
    status_is(0, [
      "bus running # # dryer 1 of 1 used 1 last crash: exit code 1",
      "dryer running # # silo 0 of 2 used 0",
      "silo running # # bus 0 of 2 used 0",
    ])

    kill_logger("bus")
    wait(1s)
    expect state_of("bus") == "given-up"
  })
}

test "restart leaves a stopped logger stopped, and its dependent waits for it" {
  with_plant(() => {
    start_plant()
    succeeds_quietly("stop plant bus")
    for arguments in ["--all", "bus dryer silo"] {
      expect run_command("restart plant {arguments}")
        == CommandResult { stdout: "bus stays stopped\ndryer restarted\nsilo restarted\n" }
      wait(2s)
    }

    expect launches()[3..] == ["silo", "silo"] and state_of("bus") == "stopped"
    expect history_with("asked").map(line => Text(line.cut(':').0))
      == ["dryer", "silo", "dryer", "silo"]
  })
}

test "a restart that's refused changes nothing" {
  with_mill = plant.replace("[\n", `[{"name": "mill", "command": ["log-mill"]},`)
  (source, arguments, exit_code) = each(
    (with_mill[..], "bus nobody", 1),
    (plant[..plant.size / 2], "bus", 1),
    (plant_without_silo[..], "bus", 1),
    (with_mill[..], "", 2),
    (with_mill[..], "bus --all", 2),
  )

  with_plant(() => {
    start_plant()
    write_file("plant/ring.json", source)
    files = main_host().edit_disk(disk => disk.files)
    refused = run_command("restart plant {arguments}")
    expect refused.exit_code == exit_code and refused.stdout.is_empty()

    wait(2s)
    expect main_host().edit_disk(disk => disk.files) == files and Exec.signals.is_empty()
  })
}

test "a restart goes through though the command is killed while it waits" {
  with_plant(() => {
    make_stubborn("silo")
    start_with_stop_seconds(3)
    command = start_command("restart plant silo")
    wait(1s)
    command.signal(:kill)
    wait(4s)
    expect state_of("silo") == "running" and launches()[3..] == ["silo"]
    expect history_with("crashed").is_empty()
  })
}

test "restart fails if a process doesn't end, and still reports the others" {
  with_plant(() => {
    start_plant()
    freeze_wrapper("bus")
    expect run_command("restart plant bus silo") == CommandResult {
      exit_code: 1,
      stdout: "silo restarted\n",
      stderr: "logring: the restart is on record, but bus hasn't ended\n",
    }

    thaw_wrapper("bus")
    wait(2s)
    expect launches()[3..] == ["silo", "bus"] and history_with("crashed").is_empty()
  })
}

test "a restart that's on record needs no more of the command, though no wrapper was alive" {
  set_time_limit(120s)
  killed_after = 100ms * each(1..25)
  with_plant(() => {
    write_file("plant/ring.json", `{"loggers": [{"name": "silo", "command": ["log-silo"]}]}`)
    Exec.register_once("log-silo", Script { code: 0 })
    start_plant()

    set_disk_fault(:slow(50ms))  // So that the kills fall between all of the command's steps.
    command = start_command("restart plant silo")
    wait(killed_after)
    if command.exit_code() is none { command.signal(:kill) }
    set_disk_fault(:ok)
    wait(3s)

    asks = asks_on_record()
    expect launches().size == 1 + asks
    expect state_of("silo") == if asks == 1 { "running" } else { "exited" }
    if killed_after == 100ms { expect asks == 0 }
    if killed_after == 2400ms { expect asks == 1 }
  })
}

test "a restart after a power cut brings back the ring, and starts each logger once" {
  with_plant(() => {
    start_plant()
    power_loss()
    restart("silo", ["silo"])
    wait(3s)
    expect launches()[3..].sorted() == ["bus", "dryer", "silo"]
    expect history_with("crashed").is_empty()
  })
}

test "a restart doesn't hide the death of a wrapper that nobody has noticed" {
  with_plant(() => {
    start_plant()
    freeze_wrapper("dryer")  // It's the one that watches silo.
    signal_wrapper("silo", :kill)
    restart("silo", ["silo"])
    wait(3s)
    expect history_with("crashed")
      == ["silo: crashed (its wrapper died), restart 1 of 2 [the operator]"]
    expect launches()[3..] == ["silo"]
  })
}

test "a logger whose lock file is missing is left running, and the others are restarted" {
  holder = each("wrapper", "logger")
  with_plant(() => {
    start_plant()
    remove_file("plant/locks/dryer.{holder}")
    result = run_command("restart plant --all")
    expect result.exit_code == 1 and result.stdout == "bus restarted\nsilo restarted\n"
    expect result.stderr.contains("can't restart dryer")
    expect result.stderr.contains("dryer.{holder}")

    wait(3s)
    expect launches()[3..].sorted() == ["bus", "silo"] and not is_gone(pid_of("dryer"))
  })
}

test "on a full disk restart fails, and ends no logger" {
  with_plant(() => {
    start_plant()
    set_disk_fault(:full)
    result = run_command("restart plant --all")
    expect result.exit_code == 1 and result.stdout.is_empty()
    set_disk_fault(:ok)
    wait(3s)
    expect Exec.signals.is_empty() and asks_on_record() == 0
  })
}

type Interruption = stopped | told_to_exit | wrapper_killed | asked_again | started

test "what comes while restart waits stands, costs nothing, and is reported" {
  (interruption, line, state) = each(
    (Interruption.stopped, "silo stays stopped", "stopped"),
    (Interruption.told_to_exit, "silo has exited as planned meanwhile", "exited"),
    (Interruption.wrapper_killed, "silo restarted", "running"),
    (Interruption.asked_again, "silo restarted", "running"),
    (Interruption.started, "silo restarted", "running"),
  )

  with_plant(() => {
    make_stubborn("silo")
    start_with_stop_seconds(3)
    command = start_command("restart plant silo")
    wait(1s)
    match interruption {
      :stopped => succeeds_quietly("stop plant silo")
      :told_to_exit => signal_wrapper("silo", :term)
      :wrapper_killed => signal_wrapper("silo", :kill)
      :asked_again => restart("silo", ["silo"])
      :started => succeeds_quietly("start plant")
    }

    expect command.wait_for_exit(3s) == 0 and command.stdout() == "{line}\n"
    wait(3s)
    expect state_of("silo") == state and history_with("crashed").is_empty()
    expect launches_of("silo") == if state == "running" { 2 } else { 1 }
  })
}

test "a second restart waits for the same old process as the first" {
  with_plant(() => {
    make_stubborn("silo")
    start_with_stop_seconds(3)
    earlier = pid_of("silo")
    first = start_command("restart plant silo")
    wait(1s)
    restart("silo", ["silo"])
    expect is_gone(earlier)
    expect first.wait_for_exit(1s) == 0 and first.stdout() == "silo restarted\n"

    wait(2s)
    status_is(0, [
      "bus running # # dryer 0 of 5 used 0",
      "dryer running # # silo 0 of 2 used 0",
      "silo running # # bus 0 of 2 used 0",
    ])
  })
}

test "a planned end that restart undoes isn't reported as standing" {
  end = each(PlannedEnd.all)
  with_plant(() => {
    end_dryer_unrecorded(end)
    command = start_command("restart plant dryer")
    wait(500ms)
    thaw_wrapper("dryer")
    expect command.wait_for_exit(1s) == 0 and command.stdout() == "dryer restarted\n"
  })
}

test "a new process that ends at once was restarted, though another is slow to end" {
  code = each(0, 1)
  with_plant(() => {
    make_stubborn("bus")
    start_plant()
    Exec.register("log-silo", Script { code })
    restart("bus silo", ["bus", "silo"])
    expect state_of("silo") == if code == 0 { "exited" } else { "given-up" }
  })
}

test "restart fails if the records are removed while it waits" {
  with_plant(() => {
    make_stubborn("silo")
    start_with_stop_seconds(3)
    command = start_command("restart plant silo")
    wait(1s)
    remove_file("plant/records.json")
    expect command.wait_for_exit(3s) == 1 and command.stdout().is_empty()
    expect command.stderr() == "logring: silo is no longer in the records\n"
  })
}

// The simulated machine lists an ended child until its wrapper waits for it, so the wrapper has to
// have seen the end, and be kept from recording it.
test "a crash that came before a restart is charged, unless its wrapper is held up too long" {
  (held_up, crashes) = each((1s, 1), (4s, 0))
  with_plant(() => {
    start_plant()
    while_the_records_are_busy(() => {
      kill_logger("silo")
      wait(500ms)
      freeze_wrapper("silo")
    })

    command = start_command("restart plant silo")
    wait(held_up)
    thaw_wrapper("silo")
    expect command.wait_for_exit(1s) == 0 and command.stdout() == "silo restarted\n"
    wait(3s)
    expect crashes_of("silo").size == crashes and asks_on_record() == 1
    expect state_of("silo") == "running" and launches()[3..] == ["silo"]
  })
}

test "restarts that race with a stop and a start cost nothing, and the stop wins" {
  set_time_limit(120s)
  with_plant(() => {
    start_plant()
    commands: [Str] = [
      "restart plant silo bus",
      "stop plant silo",
      "restart plant bus",
      "start plant",
    ]
    results = simulate(only: [], () => tasks.map(commands, command => run_command(command)))
    expect results.all(result => result.exit_code == 0)

    launches_at_stop = launches_of("silo")
    wait(3s)
    expect launches_of("silo") == launches_at_stop and launches_of("dryer") == 1
    expect launches_of("bus") > 1
    status_is(0, [
      "bus running # # dryer 0 of 5 used 0",
      "dryer running # # bus 0 of 2 used 0",
      "silo stopped - - - 0 of 2 used 0",
    ])
  })
}

test "whatever fails in a restart, it goes through exactly if it's on record, and costs nothing" {
  set_time_limit(120s)
  with_plant(() => {
    write_file("plant/ring.json", `{"loggers": [{"name": "silo", "command": ["log-silo"]}]}`)
    Exec.register_once("log-silo", Script { code: 1 })
    start_plant()

    // A wrapper's death is a crash, so killing just the command has tests of its own.
    result = simulate(except: [:crash, :power_loss], () => run_command("restart plant silo"))
    wait(15s)
    asks = asks_on_record()
    if result.stdout.contains("silo restarted") { expect asks == 1 }
    if asks == 0 { expect launches().size == 2 and Exec.signal never called }

    // The faults may make the new run crash, but the old one's end is never charged.
    if run_command("history plant").stdout.cut_text("asked to restart").1 is some(rest) {
      expect rest.lines()[1].ends_with("silo: starting [silo]")
    }

    crashes = crashes_of("silo")
    expect state_of("silo") == "running"
    expect history_with("starting").size == 1 + crashes.size + asks
    expect row_of("silo").allowance == "{crashes.size} of 5 used"
  })
}

// Each command has a HOME of its own, so this shows which one each latest wrapper descends from.
fn homes() -> List<Text> {
  Device.all.map(device => read_file("plant/home-{wrapper_of(device.name)}") else "none")
}

// Why silo has no wrapper.
type Vacancy = stopped | exited | given_up | died_unnoticed | newly_listed

fn start_with_a_vacancy(vacancy: Vacancy) {
  if vacancy is :given_up {
    for _ in 0..3 { Exec.register_once("log-silo", Script { code: 1 }) }
  }

  if vacancy is :newly_listed {
    write_file("plant/ring.json", plant.cut_text(",\n  \{\"name\": \"silo\"").0 + "]}")
  }

  succeeds_quietly("HOME=first start plant")
  wait(3s)
  write_file("plant/ring.json", plant)
  match vacancy {
    :stopped => succeeds_quietly("stop plant silo")
    :exited => signal_wrapper("silo", :term)
    :given_up | :newly_listed | :died_unnoticed => {}
  }

  wait(1s)
}

// Who is left to give silo a wrapper. dryer is the one that watches it.
type Company = both | all_but_its_watcher | one_that_is_stopping

test "however a logger comes back, its wrapper descends from the command that brought the ring up" {
  set_time_limit(120s)
  company = each(Company.all)
  (vacancy, command) = each(
    (Vacancy.stopped, "resume plant silo"),
    (Vacancy.exited, "start plant"),
    (Vacancy.exited, "restart plant silo"),
    (Vacancy.given_up, "resume plant silo"),
    (Vacancy.given_up, "restart plant silo"),
    (Vacancy.died_unnoticed, "start plant"),
    (Vacancy.died_unnoticed, "restart plant silo"),
    (Vacancy.newly_listed, "resume plant bus"),
    (Vacancy.newly_listed, "restart plant silo"),
  )

  with_plant(() => {
    make_stubborn("bus")
    start_with_a_vacancy(vacancy)
    match company {
      :both => {}
      :all_but_its_watcher => freeze_wrapper("dryer")
      :one_that_is_stopping => {
        _ = start_command("stop plant bus dryer")
        wait(1s)
      }
    }

    if vacancy is :died_unnoticed { signal_wrapper("silo", :kill) }
    expect start_command("HOME=second {command}").wait_for_exit(4s) == 0
    expect homes() == ["first", "first", "first"]
    wait(3s)
    expect state_of("silo") == "running"
  })
}

test "a ring takes a new shell's environment once no wrapper is alive" {
  command = each("start plant", "resume plant --all", "restart plant --all")
  with_plant(() => {
    succeeds_quietly("HOME=first start plant")
    for device in Device.all { signal_wrapper(device.name, :term) }
    wait(1s)
    expect run_command("HOME=second {command}").exit_code == 0
    expect homes() == ["second", "second", "second"]
  })
}

test "if every wrapper is held up, a command starts the new one itself within a few seconds" {
  command = each("resume plant silo", "resume plant --all")
  with_plant(() => {
    start_with_a_vacancy(:stopped)
    for name in ["bus", "dryer"] { freeze_wrapper(name) }
    expect start_command(command).wait_for_exit(3500ms) == 0
    wait(2s)
    expect state_of("silo") == "running"
  })
}

test "wrappers that are only waiting for the records still start the new one" {
  with_plant(() => {
    start_with_a_vacancy(:stopped)
    for name in ["bus", "dryer"] { freeze_wrapper(name) }
    command = start_command("HOME=second resume plant silo")
    wait(500ms)
    while_the_records_are_busy(() => {
      thaw_wrapper("bus")
      wait(12s)
    })

    expect command.wait_for_exit(2s) == 0 and homes() == ["first", "first", "first"]
  })
}

test "a restart that's left to the wrappers goes through, whenever the command is killed" {
  set_time_limit(120s)
  killed_after = 20ms * each(1..10)
  with_plant(() => {
    start_with_a_vacancy(:exited)
    command = start_command("HOME=second restart plant silo")
    if command.wait_for_exit(killed_after) is none { command.signal(:kill) }
    wait(2s)
    expect state_of("silo") == if asks_on_record() == 1 { "running" } else { "exited" }
    expect homes() == ["first", "first", "first"]
  })
}

test "restart says so if the wrappers have died, and no new one can be started" {
  with_plant(() => {
    make_stubborn("silo")
    start_with_stop_seconds(3)
    command = start_command("restart plant silo")
    wait(1s)
    Exec.register("/proc/self/exe", Script { runnable: false })
    kill_every_wrapper()
    expect command.wait_for_exit(5s) == 1 and command.stdout().is_empty()
    expect command.stderr().contains("can't repair silo: its wrapper can't be run")
  })
}

fn kill_every_wrapper() {
  for device in Device.all { process_with_pid(wrapper_of(device.name)).signal(:kill) }
}

test "no command succeeds and leaves the ring down, whenever in its wait the wrappers die" {
  set_time_limit(120s)
  words = each("start plant", "resume plant --all", "restart plant silo", "restart plant --all")
  are_frozen = each(false, true)
  killed_after = each(60ms, 120ms, 1s, 2500ms)
  with_plant(() => {
    make_stubborn("silo")
    start_with_stop_seconds(3)
    if are_frozen {
      for device in Device.all { freeze_wrapper(device.name) }
    }

    command = start_command(words)
    if command.wait_for_exit(killed_after) is not none { return }
    kill_every_wrapper()
    expect command.wait_for_exit(5s) == 0
    wait(3s)
    expect read_status().count("running") == 3
  })
}

fn rename_plant() {
  // The simulated machine has no /proc of its own.
  for device in Device.all {
    pid = wrapper_of(device.name)
    write_file("/proc/{pid}/cmdline", process_with_pid(pid).words().join("\u{0}") + "\u{0}")
  }

  on_the_machine(() => io.rename("plant", "moved"))
}

// What else is going on when FOLDER is renamed.
type Complication = nothing | old_name_reused | wrapper_frozen | logger_being_stopped

test "after a rename, a command leaves the ring as it would have after a power cut" {
  set_time_limit(120s)
  command = each("start moved", "resume moved bus", "restart moved bus", "restart moved --all")
  complication = each(Complication.all)

  // No wrapper has noticed yet, only silo's is left, or all have gone.
  pause = each(0s, 1s, 4s)
  with_plant(() => {
    make_stubborn("silo")
    start_with_stop_seconds(3)
    if complication is :wrapper_frozen { freeze_wrapper("dryer") }
    if complication is :logger_being_stopped {
      _ = start_command("stop plant silo")
      wait(500ms)
    }

    dryer = process_with_pid(wrapper_of("dryer"))
    rename_plant()
    if complication is :old_name_reused { on_the_machine(() => io.make_folders("plant")) }
    wait(pause)
    running = start_command(command)
    wait(4s)
    if complication is :wrapper_frozen { dryer.signal(:cont) }
    expect running.wait_for_exit(1s) == 0

    wait(3s)
    status = read_status("moved")
    loggers = if complication is :logger_being_stopped { 2 } else { 3 }
    expect status.exit_code == 0 and status.count("running") == loggers
    expect launches().size == 3 + loggers
    expect not run_command("history moved").stdout.contains("crashed")
  })
}

test "a command fails, and changes nothing, if a wrapper from before a rename doesn't leave" {
  with_plant(() => {
    start_plant()
    freeze_wrapper("bus")
    rename_plant()
    saved = read_file("moved/records.json")
    expect run_command("start moved") == CommandResult {
      exit_code: 1,
      stderr: "logring: moved has been renamed, and the old wrapper of bus hasn't left\n",
    }

    expect read_file("moved/records.json") == saved
  })
}
