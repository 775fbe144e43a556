// A plain model of the plant, written from README.md and NOTES.md. It shares no code with the
// program, and only says where the ring comes to rest.
import file_details
import io
import server/scenarios {
  CommandResult, main_host, power_loss, remove_file, run_command, wait, write_file,
}
import ../main { Device, plant, with_plant }
import ./helpers/actions {
  kill_logger, on_the_machine, restart, set, signal_wrapper, succeeds_quietly,
}
import ./helpers/observations { history_with, launches_of, read_status }

with scenarios

type Fate = waiting | running | exited | stopped | given_up

data Modeled {
  fate: Fate = :waiting,
  used: Int = 0,
  restarts: Int = 0,
  starts: Int = 0,
  give_ups: Int = 0,
  asks: Int = 0,
}

type Happening =
  | kill_logger(Device)
  | kill_wrapper(Device)
  | kill_other_wrappers(Device)
  | hang(Device)
  | end_wrapper(Device)
  | stop(Device)
  | resume(Device)
  | restart(Device)
  | restart_all
  | start
  | power_cut
  | botched_start(Flaw, after_a_power_cut: Bool)

type Flaw =
  | cut_short(size: u8)
  | removed
  | denied
  | a_folder
  | a_pipe
  | a_link_that_leads_out
  | misspelled_setting
  | repeated_name
  | unknown_need
  | circular_needs
  | silo_left_out

type Season = List<Happening> where it.size <= 12

fn Modeled.has_wrapper(self) -> Bool { @fate is :waiting | :running }

fn crash(edit model: [Modeled], device: Device) {
  edit logger = model[Int(device)]
  if logger.fate is not :running { return }
  if logger.used == device.allowance {
    logger.fate = :given_up
    logger.give_ups += 1
  } else {
    logger.fate = :waiting
    logger.used += 1
    logger.restarts += 1
  }
}

// Kills those that have a wrapper, unless that would leave no survivor.
fn kill_wrappers(edit model: [Modeled], devices: [Device]) {
  if Device.all.all(device => devices.has(device) or not model[Int(device)].has_wrapper()) {
    return
  }

  for device in devices {
    if model[Int(device)].has_wrapper() { signal_wrapper(device.name, :kill) }
    crash(edit model, device)
  }
}

// Any part of this edit that was taken would show in the starts or in the allowances.
fn spoil_plan(flaw: Flaw) {
  edited = plant.replace("log-", "log-new-").replace(`"restarts": 2`, `"restarts": 9`)
  write_file("plant/ring.json", match flaw {
    :cut_short(size) => edited[..size % edited.size]
    :misspelled_setting => edited.replace("needs", "need")
    :repeated_name => edited.replace(`"silo"`, `"bus"`)
    :unknown_need => edited.replace(`["bus"]`, `["mill"]`)
    :circular_needs => edited.replace(`["bus"]`, `["dryer"]`)
    :silo_left_out => edited.replace(`"silo"`, `"mill"`)
    :removed | :denied | :a_folder | :a_pipe | :a_link_that_leads_out => edited
  })

  write_file("elsewhere/ring.json", edited)
  if flaw is :removed | :a_folder | :a_pipe | :a_link_that_leads_out {
    remove_file("plant/ring.json")
  }

  if flaw is :denied {
    main_host().edit_disk(disk => disk.denied.push("plant/ring.json"))
  }

  on_the_machine(() => match flaw {
    :a_folder => io.make_folders("plant/ring.json")
    :a_pipe => file_details.make_pipe("plant/ring.json", 0o644)
    :a_link_that_leads_out => file_details.make_symlink("../elsewhere/ring.json", "plant/ring.json")
    else => {}
  })
}

// The other commands refuse the file, and `start` does as it would have without the edit.
fn botch_a_start(edit model: [Modeled], flaw: Flaw, after_a_power_cut: Bool) {
  if flaw is :silo_left_out and not model[Int(Device.silo)].has_wrapper() { return }
  spoil_plan(flaw)
  if after_a_power_cut { cut_the_power(edit model) }

  files = main_host().edit_disk(disk => disk.files)
  for command in ["check plant", "resume plant --all", "restart plant --all"] {
    expect run_command(command).exit_code == 1
  }

  expect main_host().edit_disk(disk => disk.files) == files

  start(edit model, exit_code: 3)
  main_host().edit_disk(disk => disk.denied.clear())
  on_the_machine(() => io.remove("plant/ring.json"))
  write_file("plant/ring.json", plant)
}

fn start(edit model: [Modeled], exit_code: Int) {
  expect run_command("start plant").exit_code == exit_code
  for edit logger in model {
    if logger.fate is :exited { logger.fate = :waiting }
  }
}

fn cut_the_power(edit model: [Modeled]) {
  power_loss()
  for edit logger in model {
    if logger.fate is :running { logger.fate = :waiting }
  }
}

// No logger here ever prints, so one hangs for as long as it's given `quiet_seconds`.
fn hang(edit model: [Modeled], device: Device) {
  start(edit model, exit_code: 0)
  settle(edit model)
  set(device.name, `"quiet_seconds": 1`)
  start(edit model, exit_code: 0)
  wait(1600ms)
  if device is not :dryer or model[Int(Device.bus)].fate is :running { crash(edit model, device) }

  write_file("plant/ring.json", plant)
  start(edit model, exit_code: 0)
}

fn ask_for_restarts(edit model: [Modeled], arguments: Str, devices: [Device]) {
  var stdout = ""
  for device in devices {
    edit logger = model[Int(device)]
    if logger.fate is :stopped {
      stdout.add("{device.name} stays stopped\n")
    } else {
      stdout.add("{device.name} restarted\n")
      logger.fate = :waiting
      logger.asks += 1
    }
  }

  expect run_command("restart plant {arguments}") == CommandResult { stdout }
}

// Does it to both the plant and the model.
fn play(edit model: [Modeled], happening: Happening) {
  match happening {
    :kill_logger(device) => {
      if model[Int(device)].fate is :running { kill_logger(device.name) }
      crash(edit model, device)
    }
    :kill_wrapper(device) => kill_wrappers(edit model, [device])
    :kill_other_wrappers(device) =>
      kill_wrappers(edit model, Device.all.filter(other => other != device))
    :hang(device) => hang(edit model, device)
    :end_wrapper(device) => if model[Int(device)].has_wrapper() {
      signal_wrapper(device.name, :term)
      model[Int(device)].fate = :exited
    }
    :stop(device) => {
      succeeds_quietly("stop plant {device.name}")
      model[Int(device)].fate = :stopped
    }
    :resume(device) => {
      succeeds_quietly("resume plant {device.name}")
      edit logger = model[Int(device)]
      if not logger.has_wrapper() { logger = Modeled { ..logger, fate: :waiting, used: 0 } }
    }
    :restart(device) => ask_for_restarts(edit model, device.name, [device])
    :restart_all => ask_for_restarts(edit model, "--all", Device.all)
    :start => start(edit model, exit_code: 0)
    :power_cut => {
      cut_the_power(edit model)
      start(edit model, exit_code: 0)
    }
    :botched_start(flaw, after_a_power_cut) => botch_a_start(edit model, flaw, after_a_power_cut)
  }
}

// Starts what the model is waiting for, gives the plant time to do the same, and compares them.
fn settle(edit model: [Modeled]) {
  for device in Device.all {
    is_held_up = device is :dryer and model[Int(Device.bus)].fate is not :running
    edit logger = model[Int(device)]
    if logger.fate is :waiting and not is_held_up {
      logger.fate = :running
      logger.starts += 1
    }
  }

  wait(4s)
  rows = read_status().rows
  for at, device in Device.all {
    logger = model[at]
    row = rows[at]
    expect row.name == device.name and row.state == logger.fate.name.replace("_", "-")
    expect row.allowance == "{logger.used} of {device.allowance} used"
    expect row.restarts == "{logger.restarts}"
    expect launches_of(device.name) == logger.starts
    expect history_with("{device.name}: starting").size == logger.starts
    expect history_with("{device.name}: asked to restart").size == logger.asks

    crashes = history_with("{device.name}: crashed")
    expect crashes.count(line => line.contains(", restart ")) == logger.restarts
    expect crashes.count(line => line.contains(", given up")) == logger.give_ups
  }
}

fn agrees_with_the_model(season: [Happening]) {
  with_plant(() => {
    var model = List.filled(3, Modeled {})
    play(edit model, :start)
    settle(edit model)
    for happening in season {
      play(edit model, happening)
      settle(edit model)
    }
  })
}

test "any season of kills and commands ends as the model says" (season: Season) {
  set_time_limit(120s)
  agrees_with_the_model(season)
}

test "one allowance lasts through every kind of crash, a planned exit and a power cut" {
  agrees_with_the_model([
    :kill_logger(:silo),
    :end_wrapper(:silo),
    :start,
    :kill_wrapper(:silo),
    :power_cut,
    :kill_other_wrappers(:bus),
    :start,
    :resume(:silo),
    :kill_logger(:silo),
  ])
}

test "one allowance lasts through restarts on request, whatever state they find" {
  agrees_with_the_model([
    :kill_logger(:silo),
    :restart(:silo),
    :end_wrapper(:silo),
    :stop(:bus),
    :restart_all,
    :restart(:dryer),
    :kill_wrapper(:silo),
    :kill_logger(:silo),
    :restart(:silo),
    :resume(:bus),
    :kill_logger(:silo),
  ])
}

test "a hang spends the same allowance as any other crash, unless a need is down" {
  agrees_with_the_model([
    :hang(:dryer),
    :stop(:bus),
    :hang(:dryer),
    :resume(:bus),
    :kill_wrapper(:dryer),
    :hang(:dryer),
    :power_cut,
  ])
}

test "no flaw in ring.json keeps the ring down, lifts a stop or changes an allowance" {
  set_time_limit(120s)
  flaw = each(
    Flaw.cut_short(0),
    Flaw.cut_short(150),
    Flaw.removed,
    Flaw.denied,
    Flaw.a_folder,
    Flaw.a_pipe,
    Flaw.a_link_that_leads_out,
    Flaw.misspelled_setting,
    Flaw.repeated_name,
    Flaw.unknown_need,
    Flaw.circular_needs,
    Flaw.silo_left_out,
  )

  agrees_with_the_model([
    :kill_logger(:silo),
    :stop(:dryer),
    :end_wrapper(:bus),
    :botched_start(flaw, false),
    :botched_start(flaw, true),
  ])
}
