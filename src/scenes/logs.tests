// A log that can't be opened costs no allowance.
import file_details
import io
import server/scenarios { main_host, power_loss, read_file, wait, write_file }
import ../main { with_plant }
import ./helpers/actions {
  kill_logger, on_the_machine, signal_wrapper, start_plant, succeeds_quietly,
}
import ./helpers/observations {
  history_with, launches, launches_of, read_status, row_of, status_is,
}

with scenarios

fn link_logs_elsewhere() {
  io.make_folders("elsewhere")
  io.rename("plant/logs", "elsewhere/logs")
  file_details.make_symlink("../elsewhere/logs", "plant/logs")
}

test "a restart waits while logs/ leads out of the folder, and spends nothing more" {
  is_wrapper_killed = each(false, true)
  with_plant(() => {
    start_plant()
    on_the_machine(() => link_logs_elsewhere())
    if is_wrapper_killed { signal_wrapper("silo", :kill) } else { kill_logger("silo") }
    wait(15s)
    status_is(3, [
      "bus running # # dryer 0 of 5 used 0",
      "dryer running # # silo 0 of 2 used 0",
      "silo waiting - # bus 1 of 2 used 1 its log can't be opened: access is denied",
    ])

    on_the_machine(() => {
      io.remove("plant/logs")
      io.make_folders("plant/logs")
    })

    wait(2s)
    cause = if is_wrapper_killed { "its wrapper died" } else { "SIGKILL" }
    status_is(0, [
      "bus running # # dryer 0 of 5 used 0",
      "dryer running # # silo 0 of 2 used 0",
      "silo running # # bus 1 of 2 used 1 last crash: {cause}",
    ])
    expect launches()[3..] == ["silo"]
  })
}

type Obstacle =
  | logs_leads_out
  | logs_leads_nowhere
  | logs_is_a_file
  | log_leads_out
  | log_is_a_folder
  | log_is_a_pipe
  | log_is_denied

// Keeps silo's log from being opened while `work` runs.
fn with_obstacle(obstacle: Obstacle, work: fn()) {
  log: Path = "plant/logs/silo.log"
  on_the_machine(() => {
    io.remove(log)
    if obstacle is :logs_leads_nowhere | :logs_is_a_file { io.remove_tree("plant/logs") }
    match obstacle {
      :logs_leads_out => link_logs_elsewhere()
      :logs_leads_nowhere => file_details.make_symlink("gone/logs", "plant/logs")
      :logs_is_a_file => io.save("plant/logs", "")
      :log_leads_out => file_details.make_symlink("../../silo.log", log)
      :log_is_a_folder => io.make_folders(log)
      :log_is_a_pipe => file_details.make_pipe(log, 0o600)
      :log_is_denied => {}
    }

    io.sync_tree("plant")  // A power cut mustn't take the obstacle away.
  })

  if obstacle is :log_is_denied { main_host().edit_disk(disk => disk.denied.push("{log}")) }
  work()
  main_host().edit_disk(disk => disk.denied.clear())
  on_the_machine(() => io.remove_tree("plant/logs"))
}

type Occasion = logger_killed | wrapper_killed | resumed | booted

test "whatever keeps a log from being opened, any start waits for it at no cost" {
  set_time_limit(120s)
  obstacle = each(Obstacle.all)
  occasion = each(Occasion.all)
  used = if occasion is :logger_killed | :wrapper_killed { 1 } else { 0 }
  with_plant(() => {
    start_plant()
    with_obstacle(obstacle, () => {
      match occasion {
        :logger_killed => kill_logger("silo")
        :wrapper_killed => signal_wrapper("silo", :kill)
        :resumed => for command in ["stop", "resume"] { succeeds_quietly("{command} plant silo") }
        :booted => {
          power_loss()
          succeeds_quietly("start plant")
        }
      }

      wait(3s)
      history = history_with("")
      wait(5s)
      expect history_with("") == history and launches_of("silo") == 1

      status = read_status()
      expect status.exit_code == 3
      expect status.row_of("silo").note.contains("its log can't be opened")
    })

    wait(3s)
    status = read_status()
    expect status.exit_code == 0
      and not status.rows.any(row => row.note.contains("can't be opened"))
    expect status.row_of("silo").allowance == "{used} of 2 used"
    expect launches_of("silo") == 2 and history_with("crashed").size == used
  })
}

test "a logger's note is about its log while that can't be opened, and then about its needs" {
  with_plant(() => {
    start_plant()
    succeeds_quietly("stop plant bus")
    kill_logger("dryer")
    for (is_denied, note) in [(true, "can't be opened: access is denied"), (false, "needs bus")] {
      main_host().edit_disk(disk => {
        disk.denied = if is_denied { ["plant/logs/dryer.log"] } else { [] }
      })

      wait(2s)
      expect row_of("dryer").note.ends_with(note)
    }
  })
}

test "a wrapper's own log doesn't hold up its logger, and is used once it can be" {
  with_plant(() => {
    on_the_machine(() => io.make_folders("plant/logs/silo.wrapper.log"))
    start_plant()
    expect read_status().exit_code == 0

    on_the_machine(() => io.remove("plant/logs/silo.wrapper.log"))
    write_file("plant/records.json", "\{")
    wait(3s)
    expect read_file("plant/logs/silo.wrapper.log")?.count("is damaged") == 1
  })
}
