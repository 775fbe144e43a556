// How long a run has gone without a sign of life. The time is counted only as far as the latest
// look, so a wrapper that's held up never takes its own absence for the logger's silence.
must only panic explicitly

import ./plan { Logger }

// What has happened since the look before.
pub type Finding =
  | nothing
  | sign
  | doubt  // Something that may have hidden a sign.

// A look takes time. It finds any sign from before it began, and none from after it ended.
pub data Look { began: MonotonicTime, ended: MonotonicTime, finding: Finding }

pub type Count {
  settings: (Duration?, Text?) = (none, none),  // `quiet_seconds` and `writes` at the latest look.
  since: MonotonicTime,
  pub readonly quiet_time: Duration = 0s,
}

pub fn Count.new(started: MonotonicTime) -> Count { Count { since: started } }

pub fn Count.add(edit self, logger: Logger, look: Look) {
  settings: (Duration?, Text?) = (logger.quiet_seconds, logger.writes)
  if look.finding is not :nothing or settings != @settings { @since = look.ended }
  @quiet_time = max(look.began - @since, 0s)
  @settings = settings
}
