// How events and states read in the history and in the status table.
import unix
import ./member { Cause, Event, Member, State }

// Who a command's changes are by. No logger can have this name, since it has a space.
pub const operator = "the operator"

pub table of_state(state: State) -> Str {
  :waiting    => "waiting"
  :starting   => "starting"
  :running(_) => "running"
  :exited     => "exited"
  :stopped    => "stopped"
  :given_up   => "given-up"
}

pub fn of_cause(cause: Cause) -> Text {
  match cause {
    :exit_code(code) => "exit code {code}"
    :signal(number) => {
      kind = unix.SignalKind.of_number(number) else return "signal {number}"
      "SIG{kind.name.upper_ascii()}"
    }
    :cannot_start(why) => "can't start it: {why}"
    :wrapper_died => "its wrapper died"
    :wrapper_signaled => "its wrapper was told to exit"
    :went_quiet => "it went quiet"
  }
}

// `member` is as the event left it.
pub fn of_event(event: Event, member: Member) -> Text {
  claim if event is :launch { result == "starting" }
  claim if event is :crash(cause) {
    result
      == "crashed ({of_cause(cause)}), "
        + if member.state is :given_up {
          "given up"
        } else {
          "restart {member.restarts_used} of {member.logger.restarts}"
        }
  }

  match event {
    :start => "rejoined the ring"
    :outage => "found down, with the whole ring"
    :stop => "stopped"
    :resume => "resumed, with a full allowance"
    :restart => "asked to restart"
    :launch => "starting"
    :ready(pid) => "running as process {pid}"
    :steady => "ran steadily, so its allowance is full again"
    :exit(cause) => "exited as planned ({of_cause(cause)})"
    :crash(cause) if member.state is :given_up => "crashed ({of_cause(cause)}), given up"
    :crash(cause) => {
      "crashed ({of_cause(cause)}), restart {member.restarts_used} of {member.logger.restarts}"
    }
  }
}
