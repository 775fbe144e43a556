// A stopped logger stays stopped, and has its `stop_seconds` to end in.
import tasks
import server/scenarios {
  CommandResult, power_loss, process_with_pid, remove_file, run_command, start_command, wait,
}
import ../main { with_plant }
import ./helpers/actions {
  freeze_wrapper, make_stubborn, signal_wrapper, start_plant, start_with_stop_seconds,
  succeeds_quietly, thaw_wrapper, while_the_records_are_busy,
}
import ./helpers/observations { history_with, launches, launches_of, wrapper_of }

with scenarios

test "a stopped logger stays stopped through crashes, starts and a power cut" {
  with_plant(() => {
    start_plant()
    succeeds_quietly("stop plant silo")
    signal_wrapper("dryer", :kill)
    wait(12s)
    succeeds_quietly("wrap plant silo")
    power_loss()
    expect run_command("start plant") == CommandResult { stdout: "silo stays stopped\n" }
    wait(3s)
    expect launches_of("silo") == 1

    succeeds_quietly("resume plant silo")
    wait(1s)
    expect launches_of("silo") == 2
  })
}

test "resume lifts only the stops that it names" {
  with_plant(() => {
    start_plant()
    succeeds_quietly("stop plant dryer silo")
    succeeds_quietly("resume plant dryer")
    wait(3s)
    expect launches()[3..] == ["dryer"]
  })
}

test "a stop that lands just before a wrapper's turn isn't followed by a launch" {
  with_plant(() => {
    start_plant()
    signal_wrapper("silo", :kill)
    wait(500ms)
    while_the_records_are_busy(() => {
      wait(1s)  // By then silo's new wrapper has decided to launch, and is waiting for its turn.
      freeze_wrapper("silo")
    })

    stopping = start_command("stop plant silo")
    wait(1s)
    expect history_with("stopped") == ["silo: stopped [the operator]"]
    thaw_wrapper("silo")
    expect stopping.wait_for_exit(1s) == 0
    wait(3s)
    expect launches_of("silo") == 1
  })
}

test "a stop that races with a start and a repair wins" {
  set_time_limit(120s)
  with_plant(() => {
    start_plant()
    signal_wrapper("silo", :kill)
    commands: [Str] = ["start plant", "stop plant silo", "start plant"]
    results = simulate(only: [], () => tasks.map(commands, command => run_command(command)))
    expect results.all(result => result.exit_code == 0)

    launches_at_stop = launches_of("silo")
    wait(5s)
    expect launches_of("silo") == launches_at_stop
    expect history_with("silo: crashed").size <= 1
    expect run_command("start plant").stdout == "silo stays stopped\n"
  })
}

test "a logger that's resumed while it's stopping is started once it has ended" {
  with_plant(() => {
    make_stubborn("silo", in_every_run: true)
    start_plant()
    stopping = start_command("stop plant silo")
    wait(1s)
    succeeds_quietly("resume plant silo")
    expect stopping.wait_for_exit(1s) == 0
    wait(8s)
    expect launches_of("silo") == 1
    wait(2s)
    expect launches_of("silo") == 2
  })
}

test "a logger that ignores SIGTERM is killed when its time is up" {
  with_plant(() => {
    make_stubborn("silo", in_every_run: true)
    start_plant()
    stopping = start_command("stop plant --all")
    expect stopping.wait_for_exit(9s) is none
    expect stopping.wait_for_exit(2s) == 0
  })
}

test "a longer stop_seconds applies to a logger that's already running" {
  with_plant(() => {
    make_stubborn("silo", in_every_run: true)
    start_plant()
    start_with_stop_seconds(30)
    stopping = start_command("stop plant silo")
    expect stopping.wait_for_exit(29s) is none
    expect stopping.wait_for_exit(2s) == 0
  })
}

type StopSeconds = Int where 0 <= it <= 15
type Ending = by_stop | by_signal | by_removing_records

test "a logger has the latest stop_seconds to end in, however it's ended" (
  first: StopSeconds,
  latest: StopSeconds,
  ending: Ending,
) {
  set_time_limit(120s)
  with_plant(() => {
    make_stubborn("silo", in_every_run: true)
    for seconds in [first, latest] { start_with_stop_seconds(seconds) }

    wrapper = process_with_pid(wrapper_of("silo"))
    began = Clock.monotonic()
    match ending {
      :by_stop => succeeds_quietly("stop plant silo")
      :by_signal => signal_wrapper("silo", :term)
      :by_removing_records => remove_file("plant/records.json")
    }

    expect wrapper.wait_for_exit(1m) == 0
    expect 0s <= Clock.monotonic() - began - Duration.from_seconds(latest) < 500ms
  })
}
