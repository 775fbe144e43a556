const crash: Event = :crash(:exit_code(1))

fn logger_with(restarts: Size) -> Logger { Logger { name: "dryer", command: ["log"], restarts } }

fn played(restarts: Size, events: [Event]) -> Member {
  var member = Member(logger_with(restarts))
  for event in events { member = member.after(event) }
  member
}

expect played(1, [:launch, :ready(7)]).state == :running(7)
expect played(0, [:launch, crash]).state == :given_up
expect played(1, [:launch, crash]).state == :waiting
expect played(1, [:launch, crash, :launch, :crash(:wrapper_died)]).state == :given_up
expect played(1, [:launch, :exit(:exit_code(0)), :launch]).state == :exited
expect played(1, [:launch, :exit(:exit_code(0)), :start]).state == :waiting
expect played(1, [:launch, :stop, crash, :start, :outage, :launch]).state == :stopped
expect played(1, [:launch, :stop, :restart]).state == :stopped

test "a steady run refills the allowance, and keeps the total" {
  member = played(1, [:launch, crash, :launch, :ready(7), :steady, crash])
  expect (member.state, member.restarts_used, member.restarts_ever) == (:waiting, 1, 2)
}

test "resume refills the allowance only of a logger that has left the ring" {
  expect played(1, [:launch, crash, :launch, crash, :resume]).restarts_used == 0
  expect played(1, [:launch, crash, :launch, :resume]).restarts_used == 1
}

test "start doesn't refill the allowance of a logger that had exited" {
  member = played(1, [:launch, crash, :launch, :exit(:exit_code(0)), :start])
  expect (member.state, member.restarts_used) == (:waiting, 1)
  expect member.after(:launch).after(crash).state == :given_up
}

test "an outage neither spends the allowance nor refills it" {
  member = played(1, [:launch, crash, :launch, :outage])
  expect (member.state, member.restarts_used) == (:waiting, 1)
}

test "a restart on request keeps the counts, however the run had gone or then ends" {
  latest = each(Event.launch, Event.ready(7), Event.exit(:exit_code(0)), crash)
  member = played(1, [:launch, crash, :launch, latest, :restart, crash, :steady])
  expect (member.state, member.restarts_used, member.restarts_ever) == (:waiting, 1, 1)
  expect member.after(:launch).after(crash).state == :given_up
}

test "an allowance that's lowered below what was used gives up at the next crash" {
  member = played(3, [:launch, crash, :launch, crash, :launch]).with_settings(logger_with(1))
  expect member.after(crash).state == :given_up
}

test "a logger that always crashes gets all of its allowance" {
  restarts = each(0..4)
  events = List.filled_by(20, at => if at % 2 == 0 { Event.launch } else { crash })
  expect launches_without_a_refill(logger_with(restarts), events) == restarts + 1
}
