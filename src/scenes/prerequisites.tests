// A logger isn't started until the loggers that it needs are running.
import exec { Script }
import server/scenarios { set_disk_fault, wait, write_file }
import ../main { with_plant }
import ./helpers/actions {
  freeze_wrapper, kill_logger, make_stubborn, signal_wrapper, start_plant, succeeds_quietly,
  thaw_wrapper,
}
import ./helpers/observations { history_with, launches, pid_of, saved_records }

with scenarios

test "a logger waits until what it needs has been running for a while" {
  with_plant(() => {
    succeeds_quietly("start plant")
    wait(900ms)
    expect launches().sorted() == ["bus", "silo"]
    wait(600ms)
    expect launches()[2..] == ["dryer"]
  })
}

test "the last wrapper restarts the others in prerequisite order" {
  with_plant(() => {
    start_plant()
    for name in ["dryer", "bus"] { signal_wrapper(name, :kill) }
    wait(1900ms)
    expect launches()[3..] == ["bus"]
    wait(1s)
    expect launches()[3..] == ["bus", "dryer"]
  })
}

test "a prerequisite that's outliving its wrapper holds up a restart" {
  with_plant(() => {
    make_stubborn("bus")
    Exec.register_once("log-dryer", Script { steps: [:sleep(4s)], code: 1 })
    start_plant()
    freeze_wrapper("silo")  // It's the one that watches bus.
    signal_wrapper("bus", :kill)
    wait(5s)
    expect history_with("crashed") == ["dryer: crashed (exit code 1), restart 1 of 2 [dryer]"]
    expect launches().size == 3

    thaw_wrapper("silo")
    wait(10s)
    expect launches()[3..] == ["bus", "dryer"]
  })
}

test "a stopped prerequisite holds up a restart, and isn't started for it" {
  with_plant(() => {
    start_plant()
    succeeds_quietly("stop plant bus")
    signal_wrapper("dryer", :kill)
    wait(5s)
    expect launches().size == 3

    succeeds_quietly("resume plant --all")
    wait(3s)
    expect launches()[3..] == ["bus", "dryer"]
  })
}

test "a crashed prerequisite holds up a restart though another process has its id" {
  with_plant(() => {
    start_plant()
    set_disk_fault(:full)
    kill_logger("bus")
    wait(2s)
    freeze_wrapper("bus")
    set_disk_fault(:ok)

    // The simulated machine doesn't reuse ids, so bus's record is given silo's.
    saved = saved_records()
    write_file("plant/records.json", saved.replace("{pid_of("bus")}", "{pid_of("silo")}"))
    kill_logger("dryer")
    wait(4s)
    expect history_with("crashed") == ["dryer: crashed (SIGKILL), restart 1 of 2 [dryer]"]
    expect launches().size == 3
  })
}
