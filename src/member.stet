// One logger's entry in the shared records, and the rules for changing it. These rules aren't told
// who reports an event, so every wrapper reaches the same verdict.
must only panic explicitly

import json { Json }
import ./plan { Logger }

pub type Pid = Int where it > 0

pub type State =
  | waiting   // It should be running, and its wrapper starts it as soon as it may.
  | starting  // It has been started, but its dependents have to wait a little longer.
  | running(Pid)
  | exited    // It ended as planned, and only the operator starts it again.
  | stopped   // The operator stopped it.
  | given_up  // It crashed with no restarts left.

// Why a run ended.
pub type Cause =
  | exit_code(Int)
  | signal(Int)
  | cannot_start(Text)
  | wrapper_died
  | wrapper_signaled
  | went_quiet

pub type Event =
  | start   // The operator started the ring.
  | outage  // The operator found the whole ring dead, as it is after a power cut.
  | stop
  | resume
  | restart  // The operator asked for a fresh process.
  | launch   // Its wrapper is about to start it.
  | ready(Pid)
  | steady       // It has run for long enough to refill its allowance.
  | exit(Cause)  // It ended as planned.
  | crash(Cause)

pub type Member {
  pub readonly logger: Logger,
  pub readonly state: State = :waiting,
  pub readonly restarts_used: Size = 0,  // How much of its allowance is spent.
  pub readonly restarts_ever: Size = 0,
  pub readonly last_crash: Cause? = none,
}

pub Member is Json

// Whether a member in this state should have a wrapper.
pub fn State.is_in_ring(self) -> Bool {
  claim result == (self is not :exited | :stopped | :given_up)

  self is :waiting | :starting | :running(_)
}

// Whether a member in this state should have a logger.
pub fn State.is_started(self) -> Bool {
  claim result == (self is not :waiting | :exited | :stopped | :given_up)

  self is :starting | :running(_)
}

pub fn Member.new(logger: Logger) -> Member { Member { logger } }

pub fn Member.name(self) -> Str { @logger.name }

// An edit to the plan neither lifts a stop nor refills the allowance.
pub fn Member.with_settings(self, logger: Logger) -> Member {
  claim result.logger == logger
  claim result.state == @state and result.restarts_used == @restarts_used
  claim result.restarts_ever == @restarts_ever

  Member { ..self, logger }
}

// An event that doesn't fit the state changes nothing. So a crash that two wrappers both report is
// charged once.
pub fn Member.after(self, event: Event) -> Member {
  claim result.logger == @logger

  // Only `resume` lifts a stop. Only that or `restart` brings back a logger that was given up on.
  claim if event is :stop { result.state is :stopped }
  claim if @state is :stopped and event is not :resume { result == self }
  claim if @state is :given_up and event is not :resume | :restart | :stop { result == self }

  // A restart on request asks for another start, and changes nothing else.
  claim if event is :restart and @state is not :stopped {
    result == Member { ..self, state: :waiting }
  }

  // A planned exit costs nothing, and only the operator undoes it.
  claim if event is :exit(_) and @state is :waiting | :starting | :running(_) {
    result.state is :exited and result.restarts_used == @restarts_used
  }

  claim if @state is :exited and event is not :start | :resume | :restart | :stop { result == self }

  // A crash is restarted and counted if there's allowance left, and is otherwise given up on.
  claim if event is :crash(_) and @state is :starting | :running(_) {
    if @restarts_used < @logger.restarts {
      result.state is :waiting
        and result.restarts_used == @restarts_used + 1
        and result.restarts_ever == @restarts_ever + 1
    } else {
      result.state is :given_up
    }
  }

  claim if event is :crash(_) and @state is not :starting | :running(_) { result == self }

  // Only two things refill the allowance: a steady run, and resuming a logger that's out of the
  // ring.
  spec is_refill = (event is :steady and @state is :starting | :running(_))
    or (event is :resume and @state is :exited | :stopped | :given_up)
  claim if is_refill { result.restarts_used == 0 } else { result.restarts_used >= @restarts_used }

  // Only a crash's restart spends the allowance or adds to the total, and nothing lowers the total.
  spec is_restart = event is :crash(_) and @state != result.state and result.state is :waiting
  claim if not is_restart {
    result.restarts_used <= @restarts_used and result.restarts_ever == @restarts_ever
  }

  // Only a crash gives up on a logger, and only a launch starts one.
  claim if result.state is :given_up { @state is :given_up or event is :crash(_) }
  claim (result.state is :starting and @state is not :starting)
    == (event is :launch and @state is :waiting)

  // Apart from that, only a stop or a planned exit takes a logger out of the ring.
  claim if result.state is :stopped { @state is :stopped or event is :stop }
  claim if result.state is :exited { @state is :exited or event is :exit(_) }

  // It counts as running only once its wrapper has said so.
  claim if result.state is :running(pid) {
    @state == result.state or (@state is :starting and event == :ready(pid))
  }

  // A started logger's record asks for another start only after a crash, an outage or a request.
  claim if result.state is :waiting and @state is :starting | :running(_) {
    event is :crash(_) | :outage | :restart
  }

  match event {
    :start if @state is :exited => Member { ..self, state: :waiting }
    :outage if @state.is_started() => Member { ..self, state: :waiting }
    :stop => Member { ..self, state: :stopped }
    :resume if not @state.is_in_ring() => Member { ..self, state: :waiting, restarts_used: 0 }
    :restart if @state is not :stopped => Member { ..self, state: :waiting }
    :launch if @state is :waiting => Member { ..self, state: :starting }
    :ready(pid) if @state is :starting => Member { ..self, state: :running(pid) }
    :steady if @state.is_started() => Member { ..self, restarts_used: 0 }
    :exit(_) if @state.is_in_ring() => Member { ..self, state: :exited }
    :crash(cause) if @state.is_started() => @after_crash(cause)
    else => self
  }
}

fn Member.after_crash(self, cause: Cause) -> Member {
  var next = Member { ..self, state: :given_up, last_crash: cause }
  if @restarts_used < @logger.restarts {
    next.state = :waiting
    next.restarts_used += 1
    next.restarts_ever += 1
  }

  next
}

// Counts the times that a new logger is started by events that wrappers report, in any order, when
// it never runs steadily and the operator does nothing.
pub fn launches_without_a_refill(logger: Logger, events: [Event]) -> Int {
  claim result <= logger.restarts + 1

  var member = Member(logger), launches = 0
  for event in events {
    invariant member.logger == logger and member.restarts_used <= logger.restarts
    invariant launches <= member.restarts_used + if member.state is :waiting { 0 } else { 1 }

    if event is :steady | :start | :outage | :resume | :restart { continue }
    next = member.after(event)
    if next.state.is_started() and not member.state.is_started() { launches += 1 }
    member = next
  }

  launches
}
