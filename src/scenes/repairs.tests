// While one wrapper survives, every crashed member is noticed.
import server/scenarios {
  process_with_pid, read_file, remove_file, run_command, set_disk_fault, start_command, wait,
}
import ../main { with_plant }
import ./helpers/actions {
  freeze_wrapper, make_stubborn, signal_wrapper, start_plant, succeeds_quietly, thaw_wrapper,
  while_the_records_are_busy,
}
import ./helpers/observations { history_with, launches, launches_of, read_status, wrapper_of }

with scenarios

// Leaves bus alone in the ring. silo has been stopped too, but it ignores SIGTERM, so its wrapper
// stays for one more second.
fn stop_all_but_bus() {
  make_stubborn("silo", in_every_run: true)
  start_plant()
  _ = start_command("stop plant dryer silo")
  wait(9s)
}

test "neighbors restart a killed wrapper's logger, from one allowance" {
  with_plant(() => {
    start_plant()
    signal_wrapper("silo", :kill)
    wait(3s)

    // Now silo's watcher falls with it, and the one before that takes over.
    for name in ["dryer", "silo"] { signal_wrapper(name, :kill) }
    wait(3s)
    signal_wrapper("silo", :kill)
    wait(3s)
    expect history_with("silo: crashed") == [
      "silo: crashed (its wrapper died), restart 1 of 2 [dryer]",
      "silo: crashed (its wrapper died), restart 2 of 2 [bus]",
      "silo: crashed (its wrapper died), given up [dryer]",
    ]
    expect launches_of("silo") == 3

    // The ring has closed around silo, so dryer watches bus.
    signal_wrapper("bus", :kill)
    wait(1s)
    expect history_with("bus: crashed")
      == ["bus: crashed (its wrapper died), restart 1 of 5 [dryer]"]
  })
}

test "the last wrapper repairs a crash that comes in its last round" {
  with_plant(() => {
    stop_all_but_bus()
    freeze_wrapper("silo")
    wait(2s)
    signal_wrapper("bus", :kill)
    thaw_wrapper("silo")
    wait(3s)
    expect history_with("crashed") == ["bus: crashed (its wrapper died), restart 1 of 5 [silo]"]
    expect launches_of("bus") == 2
  })
}

test "the last wrapper repairs a crash that comes while it waits for its turn to leave" {
  with_plant(() => {
    stop_all_but_bus()
    while_the_records_are_busy(() => {
      wait(2s)
      signal_wrapper("bus", :kill)
      wait(1s)
    })

    wait(3s)
    expect history_with("crashed") == ["bus: crashed (its wrapper died), restart 1 of 5 [silo]"]
    expect launches_of("bus") == 2
  })
}

test "a wrapper leaves even if its last repair fails" {
  with_plant(() => {
    start_plant()
    remove_file("plant/locks/bus.wrapper")
    succeeds_quietly("stop plant silo")
    expect process_with_pid(wrapper_of("silo")).wait_for_exit(1s) == 0
    expect read_file("plant/logs/silo.wrapper.log")?.contains("can't repair bus") == true
  })
}

test "on a full disk the loggers run on, and a restart waits until it can be recorded" {
  with_plant(() => {
    start_plant()
    set_disk_fault(:full)
    signal_wrapper("silo", :kill)
    wait(5s)
    expect launches().size == 3

    set_disk_fault(:ok)
    wait(3s)
    expect launches()[3..] == ["silo"]
    expect history_with("crashed").size == 1
  })
}

test "whatever fails in a repair or a stop, the records hold and the ring comes back" {
  set_time_limit(120s)
  with_plant(() => {
    start_plant()
    signal_wrapper("silo", :kill)
    stop = simulate(() => {
      result = run_command("stop plant dryer")
      wait(1500ms)
      result
    })

    launches_at_stop = launches_of("dryer")

    expect run_command("start plant").exit_code == 0
    wait(5s)
    status = read_status()
    if stop.exit_code == 0 {
      expect status.row_of("dryer").state == "stopped" and launches_of("dryer") == launches_at_stop
    }

    for name in ["bus", "dryer", "silo"] {
      expect launches_of(name) <= history_with("{name}: starting").size
    }

    expect status.count("running") + status.count("stopped") == 3
  })
}
