// A logger is never started twice at once, whatever becomes of its lock files.
import io
import tasks
import server/scenarios {
  main_host, process_with_pid, remove_file, run_command, start_command, wait, write_file,
}
import ../main { Device, with_plant }
import ./helpers/actions {
  freeze_wrapper, kill_logger, make_stubborn, signal_wrapper, start_plant, succeeds_quietly,
  while_the_records_are_busy,
}
import ./helpers/observations {
  history_with, is_free, launches, launches_of, read_status, wrapper_of,
}

with scenarios

// Starts the plant with a silo that ignores SIGTERM. Returns the lock file that this copy was
// given, which shows whether it's there even once the file has been removed.
fn start_with_stubborn_silo() -> io.File {
  make_stubborn("silo")
  start_plant()
  main_host().run_function(() => io.open("plant/locks/silo.logger") catch e { panic("{e}") })
}

// Runs the commands one after another, and sees that silo comes back only after its first copy's
// end.
fn bring_back_one_copy(commands: [Str], first_copy: io.File) {
  _ = tasks.all(
    () => for command in commands { expect run_command(command).exit_code == 0 },
    () => while not is_free(first_copy) {
      expect launches_of("silo") == 1
      _ = tasks.sleep(100ms)
    },
  )

  wait(3s)
  expect launches_of("silo") == 2
}

// Clears out the folder, as a reinstall would, and starts a new ring before any wrapper has looked.
fn reinstall() {
  while_the_records_are_busy(() => for device in Device.all { freeze_wrapper(device.name) })
  earlier = Device.all.map(device => process_with_pid(wrapper_of(device.name)))
  remove_file("plant/records.json")
  for device in Device.all {
    for holder in ["wrapper", "logger"] { remove_file("plant/locks/{device.name}.{holder}") }
  }

  succeeds_quietly("start plant")
  for wrapper in earlier { wrapper.signal(:cont) }
}

test "starting a ring that's running starts nothing twice" {
  with_plant(() => {
    start_plant()
    start_plant()
    succeeds_quietly("start plant")
    expect run_command("wrap plant bus").exit_code == 1
    expect launches().size == 3
  })
}

test "a lock file that was removed doesn't let a second copy start" {
  with_plant(() => {
    start_plant()
    for holder in ["wrapper", "logger"] { remove_file("plant/locks/dryer.{holder}") }
    expect run_command("start plant").exit_code == 1

    // The rest of the ring is still repaired.
    signal_wrapper("silo", :kill)
    wait(4s)
    expect launches()[3..] == ["silo"]
  })
}

test "stop and resume mend removed lock files without starting a second copy" {
  with_plant(() => {
    first_copy = start_with_stubborn_silo()
    for holder in ["wrapper", "logger"] { remove_file("plant/locks/silo.{holder}") }
    expect run_command("stop plant silo").exit_code == 1
    bring_back_one_copy(["resume plant silo"], first_copy)
  })
}

type Departure = stopped | told_to_exit | stopped_and_killed

test "no command starts a second copy, whichever lock files are gone and however it left" {
  set_time_limit(120s)
  holders = each("wrapper", "logger", "wrapper logger")
  departure = each(Departure.all)
  commands = each("resume plant silo", "start plant; resume plant --all")
  with_plant(() => {
    first_copy = start_with_stubborn_silo()
    wrapper = process_with_pid(wrapper_of("silo"))
    for holder in holders.words() { remove_file("plant/locks/silo.{holder}") }
    if departure is :told_to_exit {
      wrapper.signal(:term)
    } else {
      _ = start_command("stop plant silo")
    }

    wait(1500ms)
    if departure is :stopped_and_killed { wrapper.signal(:kill) }

    bring_back_one_copy(commands.split_text("; ").list(), first_copy)
  })
}

test "the loggers of a ring that has been reinstalled don't run on beside the new ones" {
  with_plant(() => {
    start_plant()
    earlier = process_with_pid(wrapper_of("silo"))
    reinstall()
    expect earlier.wait_for_exit(1s) == 0
    wait(5s)
    expect Exec.signals.count(signal => signal is :term) == 3 and launches().size == 6
    expect history_with("crashed").is_empty()
  })
}

type Replacement = reinstalled | restored_from_a_copy | mended_while_frozen

test "however a wrapper's lock is replaced, its logger ends up with one wrapper" {
  set_time_limit(120s)
  replacement = each(Replacement.all)
  name = each("bus", "dryer")

  // At first bus is starting and dryer is waiting, and later both are running.
  age = each(500ms, 3s)
  with_plant(() => {
    succeeds_quietly("start plant")
    wait(age)
    earlier = process_with_pid(wrapper_of(name))
    match replacement {
      :reinstalled => reinstall()
      :restored_from_a_copy => {
        remove_file("plant/locks/{name}.wrapper")
        write_file("plant/locks/{name}.wrapper", "")
      }
      :mended_while_frozen => {
        freeze_wrapper(name)
        remove_file("plant/locks/{name}.wrapper")
        expect run_command("stop plant {name}").exit_code == 1
        expect run_command("resume plant {name}").exit_code == 0
        earlier.signal(:cont)
      }
    }

    expect earlier.wait_for_exit(1s) == 0
    wait(4s)
    expect read_status().exit_code == 0

    // The logger that's on record is the one that's looked after.
    starts = launches_of(name)
    kill_logger(name)
    wait(3s)
    expect launches_of(name) == starts + 1
  })
}
