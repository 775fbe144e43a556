// While any wrapper is alive, the wrappers start the new ones. Otherwise the command does.
import exec { Script }
import server/scenarios {
  process_with_pid, read_file, run_command, start_command, wait, write_file,
}
import ../main { Device, plant, with_plant }
import ./helpers/actions {
  freeze_wrapper, make_stubborn, signal_wrapper, start_with_stop_seconds, succeeds_quietly,
  thaw_wrapper, while_the_records_are_busy,
}
import ./helpers/observations { asks_on_record, read_status, state_of, wrapper_of }

with scenarios

// Each command has a HOME of its own, so this shows which one each latest wrapper descends from.
fn homes() -> List<Text> {
  Device.all.map(device => read_file("plant/home-{wrapper_of(device.name)}") else "none")
}

// Why silo has no wrapper.
type Vacancy = stopped | exited | given_up | died_unnoticed | newly_listed

fn start_with_a_vacancy(vacancy: Vacancy) {
  if vacancy is :given_up {
    for _ in 0..3 { Exec.register_once("log-silo", Script { code: 1 }) }
  }

  if vacancy is :newly_listed {
    write_file("plant/ring.json", plant.cut_text(",\n  \{\"name\": \"silo\"").0 + "]}")
  }

  succeeds_quietly("HOME=first start plant")
  wait(3s)
  write_file("plant/ring.json", plant)
  match vacancy {
    :stopped => succeeds_quietly("stop plant silo")
    :exited => signal_wrapper("silo", :term)
    :given_up | :newly_listed | :died_unnoticed => {}
  }

  wait(1s)
}

fn kill_every_wrapper() {
  for device in Device.all { process_with_pid(wrapper_of(device.name)).signal(:kill) }
}

// Who is left to give silo a wrapper. dryer is the one that watches it.
type Company = both | all_but_its_watcher | one_that_is_stopping

test "however a logger comes back, its wrapper descends from the command that brought the ring up" {
  set_time_limit(120s)
  company = each(Company.all)
  (vacancy, command) = each(
    (Vacancy.stopped, "resume plant silo"),
    (Vacancy.exited, "start plant"),
    (Vacancy.exited, "restart plant silo"),
    (Vacancy.given_up, "resume plant silo"),
    (Vacancy.given_up, "restart plant silo"),
    (Vacancy.died_unnoticed, "start plant"),
    (Vacancy.died_unnoticed, "restart plant silo"),
    (Vacancy.newly_listed, "resume plant bus"),
    (Vacancy.newly_listed, "restart plant silo"),
  )

  with_plant(() => {
    make_stubborn("bus")
    start_with_a_vacancy(vacancy)
    match company {
      :both => {}
      :all_but_its_watcher => freeze_wrapper("dryer")
      :one_that_is_stopping => {
        _ = start_command("stop plant bus dryer")
        wait(1s)
      }
    }

    if vacancy is :died_unnoticed { signal_wrapper("silo", :kill) }
    expect start_command("HOME=second {command}").wait_for_exit(4s) == 0
    expect homes() == ["first", "first", "first"]
    wait(3s)
    expect state_of("silo") == "running"
  })
}

test "a ring takes a new shell's environment once no wrapper is alive" {
  command = each("start plant", "resume plant --all", "restart plant --all")
  with_plant(() => {
    succeeds_quietly("HOME=first start plant")
    for device in Device.all { signal_wrapper(device.name, :term) }
    wait(1s)
    expect run_command("HOME=second {command}").exit_code == 0
    expect homes() == ["second", "second", "second"]
  })
}

test "if every wrapper is held up, a command starts the new one itself within a few seconds" {
  command = each("resume plant silo", "resume plant --all")
  with_plant(() => {
    start_with_a_vacancy(:stopped)
    for name in ["bus", "dryer"] { freeze_wrapper(name) }
    expect start_command(command).wait_for_exit(3500ms) == 0
    wait(2s)
    expect state_of("silo") == "running"
  })
}

test "wrappers that are only waiting for the records still start the new one" {
  with_plant(() => {
    start_with_a_vacancy(:stopped)
    for name in ["bus", "dryer"] { freeze_wrapper(name) }
    command = start_command("HOME=second resume plant silo")
    wait(500ms)
    while_the_records_are_busy(() => {
      thaw_wrapper("bus")
      wait(12s)
    })

    expect command.wait_for_exit(2s) == 0 and homes() == ["first", "first", "first"]
  })
}

test "a restart that's left to the wrappers goes through, whenever the command is killed" {
  set_time_limit(120s)
  killed_after = 20ms * each(1..10)
  with_plant(() => {
    start_with_a_vacancy(:exited)
    command = start_command("HOME=second restart plant silo")
    if command.wait_for_exit(killed_after) is none { command.signal(:kill) }
    wait(2s)
    expect state_of("silo") == if asks_on_record() == 1 { "running" } else { "exited" }
    expect homes() == ["first", "first", "first"]
  })
}

test "restart says so if the wrappers have died, and no new one can be started" {
  with_plant(() => {
    make_stubborn("silo")
    start_with_stop_seconds(3)
    command = start_command("restart plant silo")
    wait(1s)
    Exec.register("/proc/self/exe", Script { runnable: false })
    kill_every_wrapper()
    expect command.wait_for_exit(5s) == 1 and command.stdout().is_empty()
    expect command.stderr().contains("can't repair silo: its wrapper can't be run")
  })
}

test "no command succeeds and leaves the ring down, whenever in its wait the wrappers die" {
  set_time_limit(120s)
  words = each("start plant", "resume plant --all", "restart plant silo", "restart plant --all")
  are_frozen = each(false, true)
  killed_after = each(60ms, 120ms, 1s, 2500ms)
  with_plant(() => {
    make_stubborn("silo")
    start_with_stop_seconds(3)
    if are_frozen {
      for device in Device.all { freeze_wrapper(device.name) }
    }

    command = start_command(words)
    if command.wait_for_exit(killed_after) is not none { return }
    kill_every_wrapper()
    expect command.wait_for_exit(5s) == 0
    wait(3s)
    expect read_status().count("running") == 3
  })
}
