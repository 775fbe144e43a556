// Renaming FOLDER ends the ring, and the next command brings it back.
import io
import server/scenarios {
  CommandResult, process_with_pid, read_file, run_command, start_command, wait, write_file,
}
import ../main { Device, with_plant }
import ./helpers/actions {
  freeze_wrapper, make_stubborn, on_the_machine, start_plant, start_with_stop_seconds,
}
import ./helpers/observations { launches, read_status, wrapper_of }

with scenarios

fn rename_plant() {
  // The simulated machine has no /proc of its own.
  for device in Device.all {
    pid = wrapper_of(device.name)
    write_file("/proc/{pid}/cmdline", process_with_pid(pid).words().join("\u{0}") + "\u{0}")
  }

  on_the_machine(() => io.rename("plant", "moved"))
}

// What else is going on when FOLDER is renamed.
type Complication = nothing | old_name_reused | wrapper_frozen | logger_being_stopped

test "after a rename, a command leaves the ring as it would have after a power cut" {
  set_time_limit(120s)
  command = each("start moved", "resume moved bus", "restart moved bus", "restart moved --all")
  complication = each(Complication.all)

  // No wrapper has noticed yet, only silo's is left, or all have gone.
  pause = each(0s, 1s, 4s)
  with_plant(() => {
    make_stubborn("silo")
    start_with_stop_seconds(3)
    if complication is :wrapper_frozen { freeze_wrapper("dryer") }
    if complication is :logger_being_stopped {
      _ = start_command("stop plant silo")
      wait(500ms)
    }

    dryer = process_with_pid(wrapper_of("dryer"))
    rename_plant()
    if complication is :old_name_reused { on_the_machine(() => io.make_folders("plant")) }
    wait(pause)
    running = start_command(command)
    wait(4s)
    if complication is :wrapper_frozen { dryer.signal(:cont) }
    expect running.wait_for_exit(1s) == 0

    wait(3s)
    status = read_status("moved")
    loggers = if complication is :logger_being_stopped { 2 } else { 3 }
    expect status.exit_code == 0 and status.count("running") == loggers
    expect launches().size == 3 + loggers
    expect not run_command("history moved").stdout.contains("crashed")
  })
}

test "a command fails, and changes nothing, if a wrapper from before a rename doesn't leave" {
  with_plant(() => {
    start_plant()
    freeze_wrapper("bus")
    rename_plant()
    saved = read_file("moved/records.json")
    expect run_command("start moved") == CommandResult {
      exit_code: 1,
      stderr: "logring: moved has been renamed, and the old wrapper of bus hasn't left\n",
    }

    expect read_file("moved/records.json") == saved
  })
}
