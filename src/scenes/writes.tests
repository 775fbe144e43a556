// What counts as a sign of life in a logger's `writes`.
import file_details
import io
import system
import server/scenarios { main_host, remove_file, start_command, wait, write_file }
import ../main { with_plant }
import ./helpers/actions { on_the_machine, set, start_plant, succeeds_quietly }
import ./helpers/observations { crashes_of, history_with, state_of }
import ./helpers/signs { file_at, goes_quiet_in, leave_old_readings, start_with, write_for }

with scenarios

type Change =
  | grown
  | shrunk
  | backdated
  | added
  | linked_file_grown
  | none_at_all
  | removed
  | hidden_for_a_while
  | all_hidden_for_a_while
  | folder_added
  | deeper_file_grown

fn hide_for_a_while(path: Str) {
  main_host().edit_disk(disk => disk.denied.push(path))
  wait(1s)
  main_host().edit_disk(disk => disk.denied.clear())
}

fn make(change: Change) {
  epoch = system.FileTime.from_seconds(0)
  match change {
    :grown => write_for(file_at("plant/data/a.csv"), 0s)
    :shrunk => write_file("plant/data/a.csv", "")
    :backdated => on_the_machine(() => file_details.set_times("plant/data/a.csv", epoch, epoch))
    :added => write_file("plant/data/new.csv", "")
    :linked_file_grown => write_for(file_at("/srv/c.csv"), 0s)
    :none_at_all => {}
    :removed => remove_file("plant/data/a.csv")
    :hidden_for_a_while => hide_for_a_while("plant/data/a.csv")
    :all_hidden_for_a_while => hide_for_a_while("plant/data")
    :folder_added => on_the_machine(() => io.make_folders("plant/data/new"))
    :deeper_file_grown => write_file("plant/data/old/new.csv", "1\n")
  }
}

test "with writes, a file in that folder is a sign, and printing isn't" {
  writes = each("data", "data/", "../plant/data", "/srv/data", "link")
  with_plant(() => {
    log = start_with("silo", `"quiet_seconds": 2, "writes": "` + writes + `"`)
    top: Path = if writes is "/srv/data" | "link" { "/srv/data" } else { "plant/data" }
    on_the_machine(() => {
      io.make_folders(top)
      file_details.make_symlink("/srv/data", "plant/link")
    })

    for day in 1..=2 { write_for(file_at("{top}/{day}.csv"), 4s) }
    expect state_of("silo") == "running" and history_with("crashed").is_empty()
    write_for(log, 1500ms)
    goes_quiet_in("silo", 500ms)
  })
}

test "just a file that appears or changes after the run began is a sign" {
  set_time_limit(120s)
  change = each(Change.all)
  writes = each("data", "data/a.csv")
  is_sign = change is :grown | :shrunk | :backdated
    or (writes == "data" and change is :added | :linked_file_grown)

  with_plant(() => {
    leave_old_readings()
    _ = start_with("silo", `"quiet_seconds": 6, "writes": "` + writes + `"`)
    wait(2s)
    make(change)
    wait(500ms)
    expect state_of("silo") == if is_sign { "running" } else { "starting" }
    wait(4500ms)
    expect crashes_of("silo").is_empty() == is_sign
  })
}

test "a file that couldn't be looked at when the run began is no sign once it can be" {
  hidden = each("plant/data", "plant/data/a.csv")
  with_plant(() => {
    leave_old_readings()
    main_host().edit_disk(disk => disk.denied.push(hidden))
    _ = start_with("silo", `"quiet_seconds": 6, "writes": "data"`)
    hide_for_a_while(hidden)
    wait(1s)
    expect state_of("silo") == "starting"
    make(:grown)
    wait(500ms)
    expect state_of("silo") == "running"
  })
}

test "the record of a logger's own start is no sign, though it writes in FOLDER" {
  with_plant(() => {
    start_plant()
    succeeds_quietly("stop plant silo")
    set("silo", `"quiet_seconds": 3, "writes": "."`)
    succeeds_quietly("resume plant silo")
    wait(2s)
    expect state_of("silo") == "starting"
  })
}

test "an edit to writes begins the count afresh, and only the new place counts" {
  with_plant(() => {
    leave_old_readings()
    _ = start_with("silo", `"quiet_seconds": 3, "writes": "a.csv"`)
    earlier = file_at("plant/a.csv")
    wait(2s)
    set("silo", `"quiet_seconds": 3, "writes": "data"`)
    _ = start_command("start plant")
    write_for(earlier, 2500ms)
    goes_quiet_in("silo", 500ms)
  })
}
