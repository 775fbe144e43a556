// The loggers that a command was given.
import ./member { Member }
import ./plan { Name }
import ./problem
import ./ring

pub type Selection = all | named(List<Name>)

pub spec fn Selection.covers(self, member: Member) -> Bool {
  match self {
    :all => true
    :named(names) => names.has(member.logger.name)
  }
}

pub spec fn Selection.is_stopped_in(self, members: [Member]) -> Bool {
  match self {
    :all => every member in members { member.state is :stopped }
    :named(names) => every name in names {
      ring.record_of(members, name) is some(member) and member.state is :stopped
    }
  }
}

pub fn Selection.has(self, name: Name) -> Bool {
  if self is :named(names) { names.has(name) } else { true }
}

pub fn Selection.positions_in(self, members: [Member]) -> List<Size> {
  claim if succeeds {
    match self {
      :all => result.size == members.size and every at, position in result { position == at }
      :named(names) => result.size == names.size
        and every at, name in names { ring.position_of(members, name) == result[at] }
    }
  }

  match self {
    :all => List.filled_by(members.size, at => Size(at))
    :named(names) => names.map(name => {
      ring.position_of(members, name) else fail problem.of("no logger is named {name}")
    })
  }
}
