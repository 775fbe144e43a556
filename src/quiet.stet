// How long a run has gone without a sign of life. The time is counted only as far as the latest
// look, so a wrapper that's held up never takes its own absence for the logger's silence.
must only panic explicitly

import ./member { Pid }
import ./plan { Logger, Name }

// What has happened since the look before.
pub type Finding =
  | nothing
  | sign(not_before: MonotonicTime)
  | doubt  // Something that may have hidden a sign.

// A look takes time. It finds any sign from before it began, and none from after it ended.
pub data Look { began: MonotonicTime, ended: MonotonicTime, finding: Finding }

// The process of each logger that's needed.
pub type Needs = Map<Name, Pid>

pub type Count {
  settings: (Duration?, Text?) = (none, none),  // `quiet_seconds` and `writes` at the latest look.
  needs: Needs? = none,                         // This is none unless they were all running then.
  started: MonotonicTime,
  since: MonotonicTime,
  pub readonly quiet_time: Duration = 0s,
  pub readonly age_at_sign: Duration? = none,  // The run was at least this old at its latest sign.
}

fn settings_of(logger: Logger) -> (Duration?, Text?) { (logger.quiet_seconds, logger.writes) }

pub fn Count.new(started: MonotonicTime) -> Count { Count { started, since: started } }

pub fn Count.is_on(self) -> Bool { @settings.0 is not none }

// Whether a look that began now could be the first to find the time up, or would follow an edit.
pub fn Count.is_look_urgent(self, logger: Logger, now: MonotonicTime) -> Bool {
  @settings != settings_of(logger)
    or (logger.quiet_seconds is some(limit) and @quiet_time <= limit < now - @since)
}

// For a logger that has no `quiet_seconds`, and so isn't looked at.
pub fn Count.switch_off(edit self) {
  @settings = (none, none)
  @quiet_time = 0s
}

pub fn Count.add(edit self, logger: Logger, look: Look, needs: Needs?) {
  // The count begins afresh exactly at a sign or a doubt, at an edit, or if a need has been down.
  spec goes_on = look.finding is :nothing
    and (logger.quiet_seconds, logger.writes) == old @settings
    and old @needs is some(before)
    and needs is some(now)
    and every name, pid in now { not before.has(name) or before.get(name) == pid }
  claim @since == if goes_on { old @since } else { look.ended }
  claim @quiet_time == max(look.began - @since, 0s)
  claim @settings == (logger.quiet_seconds, logger.writes) and @needs == needs

  // However long the wrapper was away, a look that finds a sign, or a need down, blames no silence
  // on the logger.
  claim if look.began <= look.ended and (look.finding is :sign(_) or needs is none) {
    @quiet_time == 0s
  }

  // Only a sign makes a run any steadier, and only as far as it's known to have come.
  claim @started == old @started
  claim if look.finding is :sign(not_before) {
    @age_at_sign == max(not_before - @started, old @age_at_sign else 0s)
  } else {
    @age_at_sign == old @age_at_sign
  }

  settings = settings_of(logger)
  if look.finding is not :nothing or settings != @settings or not have_run_on(@needs, needs) {
    @since = look.ended
  }

  @quiet_time = max(look.began - @since, 0s)
  if look.finding is :sign(not_before) {
    @age_at_sign = max(not_before - @started, @age_at_sign else 0s)
  }

  @settings = settings
  @needs = needs
}

// A need that has another process was down between the two looks.
fn have_run_on(earlier: Needs?, later: Needs?) -> Bool {
  earlier is some(before)
    and later is some(now)
    and now.all((name, pid) => before.get(name) is none or before.get(name) == pid)
}
