fn logger_named(name: Name) -> Logger { Logger { name, command: ["log"] } }

// In `states`, an x is a member that's stopped.
fn members_of(states: Str) -> List<Member> {
  List.filled_by(states.size, at => {
    member = Member(logger_named("n{at}"))
    if states[at] == 'x' { member.after(:stop) } else { member }
  })
}

expect watched_by(members_of("ooo"), 0) == 1
expect watched_by(members_of("ooo"), 2) == 0
expect watched_by(members_of("oxxo"), 0) == 3
expect watched_by(members_of("xoox"), 2) == 1
expect watched_by(members_of("xox"), 1) is none
expect witness_of_a_crash(members_of("ooxo"), [true, true, false, false], 0, 3) == 1

test "an edited plan keeps each member's record, and adds new members" {
  edited = Logger { ..logger_named("n1"), restarts: 9 }
  members = adopt(members_of("ox"), [edited, logger_named("new"), logger_named("n0")])
  expect members.map(member => "{member.name()} {member.state}").join(", ")
    == "n1 stopped, new waiting, n0 waiting"
  expect members[0].logger == edited
}

test "only a logger that has left the ring can be taken out of the plan" {
  expect adopt(members_of("ox"), [logger_named("n0")]).size == 1
  expect adopt(members_of("ox"), [logger_named("n1")]) fails StillInRing { name: "n0" }
}
