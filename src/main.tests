// These tests run the real main on a simulated machine.
import exec { Script }
import io
import tasks
import unix
import server/scenarios {
  CommandResult, main_host, power_loss, process_with_pid, read_file, remove_file, run_command,
  set_disk_fault, start_command, wait, write_file,
}
import ./scenes/helpers/actions {
  PlannedEnd, end_dryer_unrecorded, freeze_wrapper, kill_logger, make_stubborn, on_the_machine,
  plant_without_silo, restart, set, signal_wrapper, start_plant, start_with_stop_seconds,
  succeeds_quietly, thaw_wrapper, while_the_records_are_busy,
}
import ./scenes/helpers/observations {
  asks_on_record, crashes_of, history_with, is_gone, launches, launches_of, pid_of, read_status,
  row_of, state_of, status_is, wrapper_of,
}

with scenarios

pub const plant = """
  \{"loggers": [
    \{"name": "dryer", "command": ["log-dryer"], "needs": ["bus"], "restarts": 2},
    \{"name": "bus", "command": ["log-bus"]},
    \{"name": "silo", "command": ["log-silo"], "restarts": 2}
  ]}
  """

// Those loggers, in the order that they start in.
pub table Device | allowance: Int {
  bus            | 5
  dryer          | 2
  silo           | 2
}

// A wrapper notes the HOME that it has inherited, which stands for its loggers' whole environment.
fn wrapper_main(_program: Str) -> u8 {
  if Env.get("HOME") is some(home) {
    io.save("home-{unix.Process.pid()}", home, durable: false) catch e { panic("{e}") }
  }

  main()
}

// Each logger runs all season, unless the scene gives it another script.
pub fn with_plant(scene: fn()) {
  files: [(Str, [u8])] = [("plant/ring.json", plant)]
  scenarios.run(main, autostart: false, files: files, other_programs: wrapper_main, () => {
    for name in ["bus", "dryer", "silo"] {
      Exec.register("log-{name}", Script { steps: [:sleep(1000h)] })
    }

    scene()
  })
}

test "restart gives one logger a new process, and keeps its counts" {
  with_plant(() => {
    start_plant()
    kill_logger("bus")
    wait(3s)
    earlier = pid_of("bus")
    restart("bus", ["bus"])
    expect is_gone(earlier)

    wait(3s)
    status_is(0, [
      "bus running # # dryer 1 of 5 used 1 last crash: SIGKILL",
      "dryer running # # silo 0 of 2 used 0",
      "silo running # # bus 0 of 2 used 0",
    ])
    expect launches()[3..] == ["bus", "bus"]
    expect history_with("asked") == ["bus: asked to restart [the operator]"]
    expect history_with("crashed").size == 1 and history_with("exited").is_empty()
  })
}

test "restart takes up the whole of an edit, and restarts only what it names" {
  with_plant(() => {
    for device in Device.all {
      Exec.register("log-new-{device.name}", Script { steps: [:sleep(1000h)] })
    }

    start_plant()
    write_file("plant/ring.json", plant.replace("log-", "log-new-"))
    restart("bus", ["bus"])
    wait(3s)
    expect launches()[3..] == ["new-bus"]

    kill_logger("dryer")
    wait(2s)
    expect launches()[3..] == ["new-bus", "new-dryer"]
  })
}

test "restart waits for SIGKILL, which is no crash even with no allowance" {
  with_plant(() => {
    make_stubborn("bus")
    set("bus", `"restarts": 0, "stop_seconds": 2`)
    start_plant()
    began = Clock.monotonic()
    restart("bus", ["bus"])
    expect 2s <= Clock.monotonic() - began < 2500ms

    wait(2s)
    expect state_of("bus") == "running" and launches()[3..] == ["bus"]
    expect row_of("bus").allowance == "0 of 0 used"
  })
}

test "restart goes in prerequisite order, and takes a repeated name once" {
  arguments = each("--all", "silo dryer bus dryer")
  with_plant(() => {
    set("bus", `"ready_seconds": 2`)
    start_plant()
    wait(1s)
    restart(arguments, ["bus", "dryer", "silo"])
    wait(1700ms)
    expect launches()[3..].sorted() == ["bus", "silo"]

    wait(2s)
    expect launches()[5..] == ["dryer"] and history_with("asked").size == 3
    status_is(0, [
      "bus running # # dryer 0 of 5 used 0",
      "dryer running # # silo 0 of 2 used 0",
      "silo running # # bus 0 of 2 used 0",
    ])
  })
}

test "restart starts a logger that has exited or was given up on, with no refill" {
  with_plant(() => {
    set("bus", `"restarts": 1`)
    for _ in 0..2 { Exec.register_once("log-bus", Script { code: 1 }) }
    Exec.register_once("log-silo", Script { code: 0 })
    start_plant()
    expect state_of("bus") == "given-up" and state_of("silo") == "exited"

    restart("bus silo", ["bus", "silo"])
    wait(4s)
    status_is(0, [
      "bus running # # dryer 1 of 1 used 1 last crash: exit code 1",
      "dryer running # # silo 0 of 2 used 0",
      "silo running # # bus 0 of 2 used 0",
    ])

    kill_logger("bus")
    wait(1s)
    expect state_of("bus") == "given-up"
  })
}

test "restart leaves a stopped logger stopped, and its dependent waits for it" {
  with_plant(() => {
    start_plant()
    succeeds_quietly("stop plant bus")
    for arguments in ["--all", "bus dryer silo"] {
      expect run_command("restart plant {arguments}")
        == CommandResult { stdout: "bus stays stopped\ndryer restarted\nsilo restarted\n" }
      wait(2s)
    }

    expect launches()[3..] == ["silo", "silo"] and state_of("bus") == "stopped"
    expect history_with("asked").map(line => Text(line.cut(':').0))
      == ["dryer", "silo", "dryer", "silo"]
  })
}

test "a restart that's refused changes nothing" {
  with_mill = plant.replace("[\n", `[{"name": "mill", "command": ["log-mill"]},`)
  (source, arguments, exit_code) = each(
    (with_mill[..], "bus nobody", 1),
    (plant[..plant.size / 2], "bus", 1),
    (plant_without_silo[..], "bus", 1),
    (with_mill[..], "", 2),
    (with_mill[..], "bus --all", 2),
  )

  with_plant(() => {
    start_plant()
    write_file("plant/ring.json", source)
    files = main_host().edit_disk(disk => disk.files)
    refused = run_command("restart plant {arguments}")
    expect refused.exit_code == exit_code and refused.stdout.is_empty()

    wait(2s)
    expect main_host().edit_disk(disk => disk.files) == files and Exec.signals.is_empty()
  })
}

test "a restart goes through though the command is killed while it waits" {
  with_plant(() => {
    make_stubborn("silo")
    start_with_stop_seconds(3)
    command = start_command("restart plant silo")
    wait(1s)
    command.signal(:kill)
    wait(4s)
    expect state_of("silo") == "running" and launches()[3..] == ["silo"]
    expect history_with("crashed").is_empty()
  })
}

test "restart fails if a process doesn't end, and still reports the others" {
  with_plant(() => {
    start_plant()
    freeze_wrapper("bus")
    expect run_command("restart plant bus silo") == CommandResult {
      exit_code: 1,
      stdout: "silo restarted\n",
      stderr: "logring: the restart is on record, but bus hasn't ended\n",
    }

    thaw_wrapper("bus")
    wait(2s)
    expect launches()[3..] == ["silo", "bus"] and history_with("crashed").is_empty()
  })
}

test "a restart that's on record needs no more of the command, though no wrapper was alive" {
  set_time_limit(120s)
  killed_after = 100ms * each(1..25)
  with_plant(() => {
    write_file("plant/ring.json", `{"loggers": [{"name": "silo", "command": ["log-silo"]}]}`)
    Exec.register_once("log-silo", Script { code: 0 })
    start_plant()

    set_disk_fault(:slow(50ms))  // So that the kills fall between all of the command's steps.
    command = start_command("restart plant silo")
    wait(killed_after)
    if command.exit_code() is none { command.signal(:kill) }
    set_disk_fault(:ok)
    wait(3s)

    asks = asks_on_record()
    expect launches().size == 1 + asks
    expect state_of("silo") == if asks == 1 { "running" } else { "exited" }
    if killed_after == 100ms { expect asks == 0 }
    if killed_after == 2400ms { expect asks == 1 }
  })
}

test "a restart after a power cut brings back the ring, and starts each logger once" {
  with_plant(() => {
    start_plant()
    power_loss()
    restart("silo", ["silo"])
    wait(3s)
    expect launches()[3..].sorted() == ["bus", "dryer", "silo"]
    expect history_with("crashed").is_empty()
  })
}

test "a restart doesn't hide the death of a wrapper that nobody has noticed" {
  with_plant(() => {
    start_plant()
    freeze_wrapper("dryer")  // It's the one that watches silo.
    signal_wrapper("silo", :kill)
    restart("silo", ["silo"])
    wait(3s)
    expect history_with("crashed")
      == ["silo: crashed (its wrapper died), restart 1 of 2 [the operator]"]
    expect launches()[3..] == ["silo"]
  })
}

test "a logger whose lock file is missing is left running, and the others are restarted" {
  holder = each("wrapper", "logger")
  with_plant(() => {
    start_plant()
    remove_file("plant/locks/dryer.{holder}")
    result = run_command("restart plant --all")
    expect result.exit_code == 1 and result.stdout == "bus restarted\nsilo restarted\n"
    expect result.stderr.contains("can't restart dryer")
    expect result.stderr.contains("dryer.{holder}")

    wait(3s)
    expect launches()[3..].sorted() == ["bus", "silo"] and not is_gone(pid_of("dryer"))
  })
}

test "on a full disk restart fails, and ends no logger" {
  with_plant(() => {
    start_plant()
    set_disk_fault(:full)
    result = run_command("restart plant --all")
    expect result.exit_code == 1 and result.stdout.is_empty()
    set_disk_fault(:ok)
    wait(3s)
    expect Exec.signals.is_empty() and asks_on_record() == 0
  })
}

type Interruption = stopped | told_to_exit | wrapper_killed | asked_again | started

test "what comes while restart waits stands, costs nothing, and is reported" {
  (interruption, line, state) = each(
    (Interruption.stopped, "silo stays stopped", "stopped"),
    (Interruption.told_to_exit, "silo has exited as planned meanwhile", "exited"),
    (Interruption.wrapper_killed, "silo restarted", "running"),
    (Interruption.asked_again, "silo restarted", "running"),
    (Interruption.started, "silo restarted", "running"),
  )

  with_plant(() => {
    make_stubborn("silo")
    start_with_stop_seconds(3)
    command = start_command("restart plant silo")
    wait(1s)
    match interruption {
      :stopped => succeeds_quietly("stop plant silo")
      :told_to_exit => signal_wrapper("silo", :term)
      :wrapper_killed => signal_wrapper("silo", :kill)
      :asked_again => restart("silo", ["silo"])
      :started => succeeds_quietly("start plant")
    }

    expect command.wait_for_exit(3s) == 0 and command.stdout() == "{line}\n"
    wait(3s)
    expect state_of("silo") == state and history_with("crashed").is_empty()
    expect launches_of("silo") == if state == "running" { 2 } else { 1 }
  })
}

test "a second restart waits for the same old process as the first" {
  with_plant(() => {
    make_stubborn("silo")
    start_with_stop_seconds(3)
    earlier = pid_of("silo")
    first = start_command("restart plant silo")
    wait(1s)
    restart("silo", ["silo"])
    expect is_gone(earlier)
    expect first.wait_for_exit(1s) == 0 and first.stdout() == "silo restarted\n"

    wait(2s)
    status_is(0, [
      "bus running # # dryer 0 of 5 used 0",
      "dryer running # # silo 0 of 2 used 0",
      "silo running # # bus 0 of 2 used 0",
    ])
  })
}

test "a planned end that restart undoes isn't reported as standing" {
  end = each(PlannedEnd.all)
  with_plant(() => {
    end_dryer_unrecorded(end)
    command = start_command("restart plant dryer")
    wait(500ms)
    thaw_wrapper("dryer")
    expect command.wait_for_exit(1s) == 0 and command.stdout() == "dryer restarted\n"
  })
}

test "a new process that ends at once was restarted, though another is slow to end" {
  code = each(0, 1)
  with_plant(() => {
    make_stubborn("bus")
    start_plant()
    Exec.register("log-silo", Script { code })
    restart("bus silo", ["bus", "silo"])
    expect state_of("silo") == if code == 0 { "exited" } else { "given-up" }
  })
}

test "restart fails if the records are removed while it waits" {
  with_plant(() => {
    make_stubborn("silo")
    start_with_stop_seconds(3)
    command = start_command("restart plant silo")
    wait(1s)
    remove_file("plant/records.json")
    expect command.wait_for_exit(3s) == 1 and command.stdout().is_empty()
    expect command.stderr() == "logring: silo is no longer in the records\n"
  })
}

// The simulated machine lists an ended child until its wrapper waits for it, so the wrapper has to
// have seen the end, and be kept from recording it.
test "a crash that came before a restart is charged, unless its wrapper is held up too long" {
  (held_up, crashes) = each((1s, 1), (4s, 0))
  with_plant(() => {
    start_plant()
    while_the_records_are_busy(() => {
      kill_logger("silo")
      wait(500ms)
      freeze_wrapper("silo")
    })

    command = start_command("restart plant silo")
    wait(held_up)
    thaw_wrapper("silo")
    expect command.wait_for_exit(1s) == 0 and command.stdout() == "silo restarted\n"
    wait(3s)
    expect crashes_of("silo").size == crashes and asks_on_record() == 1
    expect state_of("silo") == "running" and launches()[3..] == ["silo"]
  })
}

test "restarts that race with a stop and a start cost nothing, and the stop wins" {
  set_time_limit(120s)
  with_plant(() => {
    start_plant()
    commands: [Str] = [
      "restart plant silo bus",
      "stop plant silo",
      "restart plant bus",
      "start plant",
    ]
    results = simulate(only: [], () => tasks.map(commands, command => run_command(command)))
    expect results.all(result => result.exit_code == 0)

    launches_at_stop = launches_of("silo")
    wait(3s)
    expect launches_of("silo") == launches_at_stop and launches_of("dryer") == 1
    expect launches_of("bus") > 1
    status_is(0, [
      "bus running # # dryer 0 of 5 used 0",
      "dryer running # # bus 0 of 2 used 0",
      "silo stopped - - - 0 of 2 used 0",
    ])
  })
}

test "whatever fails in a restart, it goes through exactly if it's on record, and costs nothing" {
  set_time_limit(120s)
  with_plant(() => {
    write_file("plant/ring.json", `{"loggers": [{"name": "silo", "command": ["log-silo"]}]}`)
    Exec.register_once("log-silo", Script { code: 1 })
    start_plant()

    // A wrapper's death is a crash, so killing just the command has tests of its own.
    result = simulate(except: [:crash, :power_loss], () => run_command("restart plant silo"))
    wait(15s)
    asks = asks_on_record()
    if result.stdout.contains("silo restarted") { expect asks == 1 }
    if asks == 0 { expect launches().size == 2 and Exec.signal never called }

    // The faults may make the new run crash, but the old one's end is never charged.
    if run_command("history plant").stdout.cut_text("asked to restart").1 is some(rest) {
      expect rest.lines()[1].ends_with("silo: starting [silo]")
    }

    crashes = crashes_of("silo")
    expect state_of("silo") == "running"
    expect history_with("starting").size == 1 + crashes.size + asks
    expect row_of("silo").allowance == "{crashes.size} of 5 used"
  })
}

// Each command has a HOME of its own, so this shows which one each latest wrapper descends from.
fn homes() -> List<Text> {
  Device.all.map(device => read_file("plant/home-{wrapper_of(device.name)}") else "none")
}

// Why silo has no wrapper.
type Vacancy = stopped | exited | given_up | died_unnoticed | newly_listed

fn start_with_a_vacancy(vacancy: Vacancy) {
  if vacancy is :given_up {
    for _ in 0..3 { Exec.register_once("log-silo", Script { code: 1 }) }
  }

  if vacancy is :newly_listed {
    write_file("plant/ring.json", plant.cut_text(",\n  \{\"name\": \"silo\"").0 + "]}")
  }

  succeeds_quietly("HOME=first start plant")
  wait(3s)
  write_file("plant/ring.json", plant)
  match vacancy {
    :stopped => succeeds_quietly("stop plant silo")
    :exited => signal_wrapper("silo", :term)
    :given_up | :newly_listed | :died_unnoticed => {}
  }

  wait(1s)
}

// Who is left to give silo a wrapper. dryer is the one that watches it.
type Company = both | all_but_its_watcher | one_that_is_stopping

test "however a logger comes back, its wrapper descends from the command that brought the ring up" {
  set_time_limit(120s)
  company = each(Company.all)
  (vacancy, command) = each(
    (Vacancy.stopped, "resume plant silo"),
    (Vacancy.exited, "start plant"),
    (Vacancy.exited, "restart plant silo"),
    (Vacancy.given_up, "resume plant silo"),
    (Vacancy.given_up, "restart plant silo"),
    (Vacancy.died_unnoticed, "start plant"),
    (Vacancy.died_unnoticed, "restart plant silo"),
    (Vacancy.newly_listed, "resume plant bus"),
    (Vacancy.newly_listed, "restart plant silo"),
  )

  with_plant(() => {
    make_stubborn("bus")
    start_with_a_vacancy(vacancy)
    match company {
      :both => {}
      :all_but_its_watcher => freeze_wrapper("dryer")
      :one_that_is_stopping => {
        _ = start_command("stop plant bus dryer")
        wait(1s)
      }
    }

    if vacancy is :died_unnoticed { signal_wrapper("silo", :kill) }
    expect start_command("HOME=second {command}").wait_for_exit(4s) == 0
    expect homes() == ["first", "first", "first"]
    wait(3s)
    expect state_of("silo") == "running"
  })
}

test "a ring takes a new shell's environment once no wrapper is alive" {
  command = each("start plant", "resume plant --all", "restart plant --all")
  with_plant(() => {
    succeeds_quietly("HOME=first start plant")
    for device in Device.all { signal_wrapper(device.name, :term) }
    wait(1s)
    expect run_command("HOME=second {command}").exit_code == 0
    expect homes() == ["second", "second", "second"]
  })
}

test "if every wrapper is held up, a command starts the new one itself within a few seconds" {
  command = each("resume plant silo", "resume plant --all")
  with_plant(() => {
    start_with_a_vacancy(:stopped)
    for name in ["bus", "dryer"] { freeze_wrapper(name) }
    expect start_command(command).wait_for_exit(3500ms) == 0
    wait(2s)
    expect state_of("silo") == "running"
  })
}

test "wrappers that are only waiting for the records still start the new one" {
  with_plant(() => {
    start_with_a_vacancy(:stopped)
    for name in ["bus", "dryer"] { freeze_wrapper(name) }
    command = start_command("HOME=second resume plant silo")
    wait(500ms)
    while_the_records_are_busy(() => {
      thaw_wrapper("bus")
      wait(12s)
    })

    expect command.wait_for_exit(2s) == 0 and homes() == ["first", "first", "first"]
  })
}

test "a restart that's left to the wrappers goes through, whenever the command is killed" {
  set_time_limit(120s)
  killed_after = 20ms * each(1..10)
  with_plant(() => {
    start_with_a_vacancy(:exited)
    command = start_command("HOME=second restart plant silo")
    if command.wait_for_exit(killed_after) is none { command.signal(:kill) }
    wait(2s)
    expect state_of("silo") == if asks_on_record() == 1 { "running" } else { "exited" }
    expect homes() == ["first", "first", "first"]
  })
}

test "restart says so if the wrappers have died, and no new one can be started" {
  with_plant(() => {
    make_stubborn("silo")
    start_with_stop_seconds(3)
    command = start_command("restart plant silo")
    wait(1s)
    Exec.register("/proc/self/exe", Script { runnable: false })
    kill_every_wrapper()
    expect command.wait_for_exit(5s) == 1 and command.stdout().is_empty()
    expect command.stderr().contains("can't repair silo: its wrapper can't be run")
  })
}

fn kill_every_wrapper() {
  for device in Device.all { process_with_pid(wrapper_of(device.name)).signal(:kill) }
}

test "no command succeeds and leaves the ring down, whenever in its wait the wrappers die" {
  set_time_limit(120s)
  words = each("start plant", "resume plant --all", "restart plant silo", "restart plant --all")
  are_frozen = each(false, true)
  killed_after = each(60ms, 120ms, 1s, 2500ms)
  with_plant(() => {
    make_stubborn("silo")
    start_with_stop_seconds(3)
    if are_frozen {
      for device in Device.all { freeze_wrapper(device.name) }
    }

    command = start_command(words)
    if command.wait_for_exit(killed_after) is not none { return }
    kill_every_wrapper()
    expect command.wait_for_exit(5s) == 0
    wait(3s)
    expect read_status().count("running") == 3
  })
}

fn rename_plant() {
  // The simulated machine has no /proc of its own.
  for device in Device.all {
    pid = wrapper_of(device.name)
    write_file("/proc/{pid}/cmdline", process_with_pid(pid).words().join("\u{0}") + "\u{0}")
  }

  on_the_machine(() => io.rename("plant", "moved"))
}

// What else is going on when FOLDER is renamed.
type Complication = nothing | old_name_reused | wrapper_frozen | logger_being_stopped

test "after a rename, a command leaves the ring as it would have after a power cut" {
  set_time_limit(120s)
  command = each("start moved", "resume moved bus", "restart moved bus", "restart moved --all")
  complication = each(Complication.all)

  // No wrapper has noticed yet, only silo's is left, or all have gone.
  pause = each(0s, 1s, 4s)
  with_plant(() => {
    make_stubborn("silo")
    start_with_stop_seconds(3)
    if complication is :wrapper_frozen { freeze_wrapper("dryer") }
    if complication is :logger_being_stopped {
      _ = start_command("stop plant silo")
      wait(500ms)
    }

    dryer = process_with_pid(wrapper_of("dryer"))
    rename_plant()
    if complication is :old_name_reused { on_the_machine(() => io.make_folders("plant")) }
    wait(pause)
    running = start_command(command)
    wait(4s)
    if complication is :wrapper_frozen { dryer.signal(:cont) }
    expect running.wait_for_exit(1s) == 0

    wait(3s)
    status = read_status("moved")
    loggers = if complication is :logger_being_stopped { 2 } else { 3 }
    expect status.exit_code == 0 and status.count("running") == loggers
    expect launches().size == 3 + loggers
    expect not run_command("history moved").stdout.contains("crashed")
  })
}

test "a command fails, and changes nothing, if a wrapper from before a rename doesn't leave" {
  with_plant(() => {
    start_plant()
    freeze_wrapper("bus")
    rename_plant()
    saved = read_file("moved/records.json")
    expect run_command("start moved") == CommandResult {
      exit_code: 1,
      stderr: "logring: moved has been renamed, and the old wrapper of bus hasn't left\n",
    }

    expect read_file("moved/records.json") == saved
  })
}
