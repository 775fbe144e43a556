// The operator's plan, ring.json: which loggers there are, and the order to start them in.
import json { Json }
import time

// Linux allows a file's name 255 bytes, and the longest of a logger's is NAME.wrapper.log. This
// isn't part of Name, because an earlier release saved longer ones, and those records still have to
// open.
const max_name_size = 243

// A name is also a command-line operand, and begins the names of its files in locks/ and logs/.
pub type Name = Text where is_name(it), "must be letters, digits, - and _, and not begin with -"

pub type Words = List<Text>
  where is_command(it), "must be a program and its arguments, with no NUL in them"

pub type Delay = time.Seconds where it >= 0s, "can't be negative"

pub type QuietLimit = time.Seconds where it > 0s, "must be more than 0"

pub type Place = Text where not it.is_empty() and not it.has(0), "must name a file or a folder"

pub data Logger {
  name: Name,
  command: Words,
  needs: List<Name> = [],       // These have to be running before it starts.
  restarts: Size = 5,           // How many restarts it's allowed without a steady run.
  steady_seconds: Delay = 10m,  // A run this long refills the allowance.
  ready_seconds: Delay = 1s,    // After this long it counts as running.
  pause_seconds: Delay = 1s,    // The wait before a restart.
  stop_seconds: Delay = 10s,    // The time from SIGTERM to SIGKILL.

  // These aren't saved if they're none, so wrappers of an earlier release can still read the
  // records.
  quiet_seconds: QuietLimit? = none,  // The longest that it may go without a sign of life.
  writes: Place? = none,              // Where to look for those signs, in place of its output.
}

pub Logger is Json

// How long a command waits for this logger to be gone, once it has been asked to end.
pub fn Logger.longest_end(self) -> Duration { @stop_seconds + 10s }

data PlanFile is Json { loggers: List<Logger> }

pub type Mistake =
  | long_name(Name)
  | repeated_name(Name)
  | unknown_need(logger: Name, need: Name)
  | circular_needs(List<Name>)
  | writes_alone(Name)

Mistake is Shown {
  fn text(self) -> Text {
    match self {
      :long_name(name) => "a name can have at most {max_name_size} characters, and {name} has more"
      :repeated_name(name) => "two loggers are named {name}"
      :unknown_need(logger, need) => "{logger} needs {need}, which isn't listed"
      :circular_needs(names) => "a circle of needs holds up {names.join(", ")}"
      :writes_alone(name) => "{name} has writes without quiet_seconds"
    }
  }
}

fn is_name(text: Str) -> Bool {
  not text.is_empty()
    and not text.starts_with("-")
    and text.bytes.all(c => c.is_letter() or c.is_digit() or c is '-' | '_')
}

fn is_command(words: [Text]) -> Bool {
  words.first() is some(program) and not program.is_empty() and words.all(word => not word.has(0))
}

// Returns the loggers with each one after those that it needs, and otherwise as they're listed.
pub fn parse(source: [u8]) -> List<Logger> {
  loggers = json.decode_strict<PlanFile>(source).loggers
  check_names(loggers)
  for logger in loggers {
    if logger.writes is not none and logger.quiet_seconds is none {
      fail Mistake.writes_alone(logger.name)
    }
  }

  in_prerequisite_order(loggers)
}

fn check_names(loggers: [Logger]) {
  var names = Set<Text>()
  for logger in loggers {
    if logger.name.size > max_name_size { fail Mistake.long_name(logger.name) }
    if names.has(logger.name) { fail Mistake.repeated_name(logger.name) }
    names.add(logger.name)
  }

  for logger in loggers {
    for need in logger.needs {
      if not names.has(need) { fail Mistake.unknown_need(logger.name, need) }
    }
  }
}

fn in_prerequisite_order(take loggers: List<Logger>) -> List<Logger> {
  var ordered = List<Logger>(), placed = Set<Text>()
  while not loggers.is_empty() {
    next = loggers.find_where(logger => logger.needs.all(need => placed.has(need)))
      else fail Mistake.circular_needs(loggers.map(logger => logger.name))

    placed.add(loggers[next].name)
    ordered.push(loggers.remove(next))
  }

  ordered
}
