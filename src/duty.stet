// What a wrapper should do next about its own logger. It compares the records with what it sees,
// so a step that fails is simply chosen again.
must only panic explicitly

import ./member { Cause, Event, Member, Pid }
import ./plan { Name }

// The wrapper's own logger. `age` is how long it has been that way.
pub type Process =
  | absent(age: Duration, last_end: Cause)
  | alive(age: Duration, pid: Pid)
  | lingering  // Its own process has ended, but something that it started may not have.
  | stopping

// What a waiting logger depends on.
pub data Surroundings {
  running_needs: List<Name> = [],
  has_earlier_copy: Bool = false,  // Some process still holds the logger's lock.
  log_fault: Text? = none,         // Why its log can't be opened.
}

pub data Sight {
  process: Process,
  last_seen_age: Duration? = none,  // How long its latest run was last seen to have lasted.
  age_at_sign: Duration? = none,  // How long it's known to have lasted at its latest sign of life.
  quiet_time: Duration = 0s,  // How much of its `quiet_seconds` that run has used.
  is_told_to_exit: Bool = false,
  is_summoned: Bool = false,  // The operator may have asked for the logger since its planned end.
  surroundings: Surroundings = Surroundings {},
}

pub type Step = wait | record(Event) | launch | stop_logger | leave

pub type Holdup = log(Text) | earlier_copy | need(Name)

// Why a waiting logger can't be started yet.
pub fn holdup(member: Member, surroundings: Surroundings) -> Holdup? {
  if surroundings.log_fault is some(why) { return :log(why) }
  if surroundings.has_earlier_copy { return :earlier_copy }
  :need(try member.logger.needs.first_where(need => not surroundings.running_needs.has(need)))
}

// The end of a run is a crash, unless its exit code was 0.
pub spec fn report_of(end: Cause) -> Event {
  if end == :exit_code(0) { :exit(end) } else { :crash(end) }
}

// Whether a run that reached this age has earned a refill that isn't on record yet.
pub spec fn is_owed_a_refill(member: Member, age: Duration?, age_at_sign: Duration?) -> Bool {
  member.restarts_used > 0
    and age is some(lasted)
    and lasted >= member.logger.steady_seconds
    and (member.state is :running(_) or lasted >= member.logger.ready_seconds)
    and if member.logger.quiet_seconds is not none {
      age_at_sign is some(signed)
        and signed >= member.logger.steady_seconds
        and signed >= member.logger.ready_seconds
    }
}

spec fn is_out_of_time(member: Member, sight: Sight) -> Bool {
  member.logger.quiet_seconds is some(limit) and sight.quiet_time > limit
}

spec fn is_wanted_back(member: Member, sight: Sight) -> Bool {
  member.state is :exited and sight.is_summoned
}

// `member` is none if the logger has been taken out of the records.
pub fn next_step(member: Member?, sight: Sight) -> Step {
  // A logger is started exactly when it's wanted, its log can be opened, no copy of it is left, all
  // that it needs is running, and any pause before a restart is over.
  claim (result is :launch)
    == (member is some(own)
      and own.state is :waiting
      and not sight.is_told_to_exit
      and sight.process is :absent(age, _)
      and (own.restarts_used == 0 or age >= own.logger.pause_seconds)
      and sight.surroundings.log_fault is none
      and not sight.surroundings.has_earlier_copy
      and own.logger.needs.all(need => sight.surroundings.running_needs.has(need)))

  // A wrapper never walks away from a logger, or from a place in the ring.
  claim if result is :leave {
    sight.process is :absent(_, _) and not (member is some(own) and own.state.is_in_ring())
  }

  // A started logger that has ended is reported at once, but a refill that it's owed goes first.
  claim if member is some(own)
      and own.state is :starting | :running(_)
      and sight.process is :absent(_, cause)
      and not sight.is_told_to_exit {
    result == :record(
      if is_owed_a_refill(own, sight.last_seen_age, sight.age_at_sign) {
        :steady
      } else {
        report_of(cause)
      }
    )
  }

  // So is a live one that has been quiet for too long.
  claim if member is some(own)
      and own.state is :starting | :running(_)
      and sight.process is :alive(age, _)
      and is_out_of_time(own, sight)
      and not sight.is_told_to_exit {
    result == :record(
      if is_owed_a_refill(own, age, sight.age_at_sign) { :steady } else { :crash(:went_quiet) }
    )
  }

  // A wrapper that's told to exit puts that on record, so that nobody takes it for a crash.
  claim if member is not none and sight.is_told_to_exit {
    result == :record(:exit(:wrapper_signaled))
  }

  // Nothing else is reported as an end, so no other live logger is charged or written off.
  claim if result is :record(:crash(cause)) {
    match sight.process {
      :absent(_, end) => end == cause and cause != :exit_code(0)
      :alive(_, _) => cause is :went_quiet and member is some(own) and is_out_of_time(own, sight)
      :lingering | :stopping => false
    }
  }

  claim if result is :record(:exit(_)) {
    sight.is_told_to_exit or sight.process is :absent(_, :exit_code(0))
  }

  // A live logger is ended if its record doesn't say that it's started, as after a stop. A wrapper
  // that's told to exit has asked it to end already.
  claim if sight.process is :alive(_, _) | :lingering and not sight.is_told_to_exit {
    (result is :stop_logger) == not (member is some(own) and own.state is :starting | :running(_))
  }

  // Once that logger has ended, the wrapper leaves, which is what `stop` waits for.
  claim if sight.process is :absent(_, _) and not sight.is_told_to_exit {
    (result is :leave)
      == not (member is some(own) and (own.state.is_in_ring() or is_wanted_back(own, sight)))
  }

  // A logger that should be running is left alone.
  claim if result is :stop_logger { not (member is some(own) and own.state.is_started()) }

  // A logger counts as running exactly when it has lived for `ready_seconds`. With `quiet_seconds`,
  // it also has to have given a sign, and not have gone quiet since.
  claim (result is :record(:ready(_)))
    == (member is some(own)
      and own.state is :starting
      and not sight.is_told_to_exit
      and sight.process is :alive(age, _)
      and age >= own.logger.ready_seconds
      and (own.logger.quiet_seconds is none or sight.age_at_sign is not none)
      and not is_out_of_time(own, sight))

  claim if result is :record(:ready(pid)) { sight.process is :alive(_, seen) and seen == pid }

  // A wrapper gives no command of its own, and records a launch only by making it.
  claim result is not :record(:resume | :restart | :outage | :stop | :launch)

  // It rejoins the ring only for a command that came before its planned end was on record.
  claim (result is :record(:start))
    == (member is some(own)
      and is_wanted_back(own, sight)
      and not sight.is_told_to_exit
      and sight.process is :absent(_, _) | :stopping)

  // It refills a spent allowance exactly when the logger has run steadily.
  claim (result is :record(:steady))
    == (member is some(own) and not sight.is_told_to_exit and match sight.process {
      :alive(age, _) => is_owed_a_refill(own, age, sight.age_at_sign)
        and (own.state is :running(_) or (own.state is :starting and is_out_of_time(own, sight)))
      :absent(_, _) =>
        own.state.is_started() and is_owed_a_refill(own, sight.last_seen_age, sight.age_at_sign)
      :lingering | :stopping => false
    })

  // However long a logger with `quiet_seconds` then hangs, only a late sign earns it a refill.
  claim if result is :record(:steady)
      and member is some(own)
      and own.logger.quiet_seconds is not none {
    sight.age_at_sign is some(signed) and signed >= own.logger.steady_seconds
  }

  // Once its crash is on record, nothing that it does is charged, or passes for a planned end.
  claim if member is some(own) and own.state is :waiting | :given_up and not sight.is_told_to_exit {
    result is not :record(_)
  }

  own = member else return wind_down(sight.process)
  if sight.is_told_to_exit { return :record(:exit(:wrapper_signaled)) }

  match own.state {
    :waiting => while_waiting(own, sight)
    :starting | :running(_) => while_started(own, sight)
    :exited if sight.is_summoned and sight.process is :absent(_, _) | :stopping => :record(:start)
    :exited | :stopped | :given_up => wind_down(sight.process)
  }
}

fn while_waiting(member: Member, sight: Sight) -> Step {
  match sight.process {
    // It was asked to restart, or was stopped and resumed before its wrapper looked.
    :alive(_, _) | :lingering => :stop_logger
    :stopping => :wait
    :absent(age, _) => {
      is_pausing = member.restarts_used > 0 and age < member.logger.pause_seconds
      if is_pausing or holdup(member, sight.surroundings) is not none { :wait } else { :launch }
    }
  }
}

fn while_started(member: Member, sight: Sight) -> Step {
  match sight.process {
    // The refill may not have been saved while it ran, as on a full disk.
    :absent(_, _)
      if sight.last_seen_age is some(age) and earns_a_refill(member, age, sight.age_at_sign) =>
        :record(:steady)
    :absent(_, cause) => :record(if cause is :exit_code(0) { :exit(cause) } else { :crash(cause) })
    :lingering | :stopping => :wait

    // It's ended once the records no longer say that it's started, and so only after the save.
    :alive(age, _) if member.logger.quiet_seconds is some(limit) and sight.quiet_time > limit =>
      :record(
        if earns_a_refill(member, age, sight.age_at_sign) { :steady } else { :crash(:went_quiet) }
      )
    :alive(age, pid) if member.state is :starting => {
      is_sign_due = member.logger.quiet_seconds is not none and sight.age_at_sign is none
      if age >= member.logger.ready_seconds and not is_sign_due {
        :record(:ready(pid))
      } else {
        :wait
      }
    }
    :alive(age, _) => if earns_a_refill(member, age, sight.age_at_sign) {
      :record(:steady)
    } else {
      :wait
    }
  }
}

fn earns_a_refill(member: Member, age: Duration, age_at_sign: Duration?) -> Bool {
  // Whatever came after its latest sign may have been a hang.
  if member.logger.quiet_seconds is not none {
    signed = age_at_sign else return false
    if signed < max(member.logger.steady_seconds, member.logger.ready_seconds) { return false }
  }

  if member.state is :starting and age < member.logger.ready_seconds { return false }
  member.restarts_used > 0 and age >= member.logger.steady_seconds
}

table wind_down(process: Process) -> Step {
  :absent(_, _) => :leave
  :alive(_, _)  => :stop_logger
  :lingering    => :stop_logger
  :stopping     => :wait
}
