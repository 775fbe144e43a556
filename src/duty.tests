import ./plan { Logger }

const gone: Process = :absent(0s, :signal(9))
const bus_is_up = Surroundings { running_needs: ["bus"] }

fn step(events: [Event], sight: Sight) -> Step {
  var dryer = Member(Logger { name: "dryer", command: ["log"], needs: ["bus"] })
  for event in events { dryer = dryer.after(event) }
  next_step(dryer, sight)
}

test "a first start waits only for what the logger needs, and for its lock" {
  expect step([], Sight { process: gone }) == :wait
  expect step([], Sight { process: gone, surroundings: bus_is_up }) == :launch

  blocked = Surroundings { ..bus_is_up, has_earlier_copy: true }
  expect step([], Sight { process: gone, surroundings: blocked }) == :wait
}

test "a start waits for the logger's log" {
  no_log = Surroundings { ..bus_is_up, log_fault: "access is denied" }
  expect step([], Sight { process: gone, surroundings: no_log }) == :wait
}

test "a restart waits for the pause too" {
  crashed: [Event] = [:launch, :crash(:signal(9))]
  expect step(crashed, Sight { process: :absent(999ms, :signal(9)), surroundings: bus_is_up })
    == :wait
  expect step(crashed, Sight { process: :absent(1s, :signal(9)), surroundings: bus_is_up })
    == :launch
}

test "only exit code 0 is a planned end" {
  expect step([:launch], Sight { process: :absent(0s, :exit_code(0)) })
    == :record(:exit(:exit_code(0)))

  cause = each(Cause.exit_code(1), Cause.signal(15), Cause.wrapper_died)
  expect step([:launch], Sight { process: :absent(0s, cause) }) == :record(:crash(cause))
}

test "a logger that ends as its wrapper is told to exit hasn't crashed" {
  sight = Sight { process: :absent(0s, :signal(15)), is_told_to_exit: true }
  expect step([:launch], sight) == :record(:exit(:wrapper_signaled))
}

test "a logger becomes ready, and then steady" {
  restarted: List<Event> = [:launch, :crash(:signal(9)), :launch]
  expect step(restarted, Sight { process: :alive(999ms, 7) }) == :wait
  expect step(restarted, Sight { process: :alive(1s, 7) }) == :record(:ready(7))
  expect step(restarted + [:ready(7)], Sight { process: :alive(599s, 7) }) == :wait
  expect step(restarted + [:ready(7)], Sight { process: :alive(600s, 7) }) == :record(:steady)
}

test "a stopped logger's wrapper ends it, and then leaves" {
  expect step([:launch, :stop], Sight { process: :alive(0s, 7) }) == :stop_logger
  expect step([:launch, :stop], Sight { process: :stopping }) == :wait
  expect step([:launch, :stop], Sight { process: gone }) == :leave
  expect next_step(none, Sight { process: gone }) == :leave
}

test "a logger that's asked to restart is ended, and started again with no report on its end" {
  asked: [Event] = [:launch, :ready(7), :restart]
  expect step(asked, Sight { process: :alive(1h, 7) }) == :stop_logger
  expect step(asked, Sight { process: :stopping }) == :wait

  cause = each(Cause.exit_code(0), Cause.exit_code(1), Cause.signal(9))
  expect step(asked, Sight { process: :absent(0s, cause), surroundings: bus_is_up }) == :launch
}
