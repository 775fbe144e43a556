// The file or folder that a logger `writes`, and whether anything there is new.
import ./folder { Folder }
import ./quiet { Look }
import ./surveys { Desk, Order, Survey, Surveyors }

// A place that has given no answer for this long can't be looked at.
pub const silence_limit = 30s

// From then on, each new look gets this long for its first answer.
const retry_patience = 1s

// A longer gap between two checks means that the wrapper was held up, and perhaps its threads too.
const longest_check = 1s

// `order` is none once a thread has taken it.
data Attempt { order: Order?, began: MonotonicTime, checked: MonotonicTime }

pub type Readings {
  pub readonly writes: Text,
  latest: Frozen<Survey>? = none,
  attempt: Attempt? = none,
  answer_count: Int = 0,
  silence: Duration = 0s,  // How long looks have waited since the latest answer.
  pub readonly stalled_since: MonotonicTime? = none,  // No look has finished since one was dropped.
  pub readonly pause: Duration = 0s,  // How long to leave it before the next look.
}

pub fn Readings.new(writes: Str) -> Readings { Readings { writes } }

// Begins a look unless one is under way, and returns none if it isn't over within `wait`.
pub fn Readings.look(edit self, folder: Folder, wait: Duration) -> Look? {
  // The wrapper's own thread never touches the place, so it can't hang there.
  claim never uses files

  // A look is over only when its report is in, or after 30 s with no answer.
  claim if result is not none { Desk.take_report returned some(_) or @silence >= 30s }

  var attempt = @attempt.take() else @new_attempt(folder)
  if attempt.order is some(order) and Surveyors.start(order) { attempt.order = none }
  _ = surveys.handed_in.wait_until(wait, () => Desk.has_report())

  now = Clock.monotonic()
  @count_silence(now - replace(edit attempt.checked, now))
  if Desk.take_report() is some(report) {
    @latest = report.latest
    @stalled_since = none

    // So that a large folder doesn't keep a processor busy.
    @pause = min((now - attempt.began) * 20, 500ms)
    return Look { began: attempt.began, ended: Clock.monotonic(), finding: report.finding }
  }

  if @silence < silence_limit or now - attempt.began < retry_patience {
    @attempt = attempt
    return none
  }

  // Each look that's dropped keeps a thread until the place answers, so they get rarer.
  stalled_since = @stalled_since else now
  @stalled_since = stalled_since
  @pause = now - stalled_since
  Look { began: now, ended: now, finding: :nothing }
}

fn Readings.new_attempt(self, folder: Folder) -> Attempt {
  began = Clock.monotonic()
  order = Order {
    number: Desk.next_number(),
    top: folder.top.encoded(),
    writes: @writes,
    began,
    before: @latest,
  }

  Attempt { order, began, checked: began }
}

fn Readings.count_silence(edit self, waited: Duration) {
  answer_count = Desk.answer_count()
  @silence = if answer_count == @answer_count { @silence + min(waited, longest_check) } else { 0s }
  @answer_count = answer_count
}
