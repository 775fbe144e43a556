// The file or folder that a logger `writes`, and whether anything there is new. This is the
// wrapper's end of a look. signs.stet describes the whole path.
import ./folder { Folder }
import ./plan { Logger }
import ./quiet { Look }
import ./surveys { Desk, Order, Snapshot, Surveyors }

// A place that has given no answer for this long can't be looked at.
pub const silence_limit = 30s

// From then on, each new look gets this long for its first answer.
const retry_patience = 1s

// A longer gap between two checks means that the wrapper was held up, and perhaps its threads too.
const longest_check = 1s

pub type Readings {
  pub readonly writes: Text,
  latest: Frozen<Snapshot>? = none,
  under_way_since: MonotonicTime? = none,  // This is none between looks.
  order: Order? = none,  // That look's, until a thread takes it.
  age_at_check: Duration = 0s,  // How old that look was when the wrapper last asked after it.
  answer_count: Int = 0,
  silence: Duration = 0s,  // How long looks have waited since the latest answer.
  pub readonly stalled_since: MonotonicTime? = none,  // No look has finished since one was dropped.
  pub readonly pause: Duration = 0s,  // How long to leave it before the next look.
}

// Whether these are of the place that the logger now `writes`, or are none if it has no such place.
pub fn are_current(readings: Readings?, logger: Logger) -> Bool {
  readings?.writes == logger.writes
}

// An edit to `writes` needs new readings, since what's at the new place already is no sign.
pub fn follow_edit(edit readings: Readings?, logger: Logger) {
  if not are_current(readings, logger) {
    readings = logger.writes.map(writes => Readings { writes })
  }
}

// Begins a look unless one is under way, and returns none if it isn't over within `wait`.
pub fn Readings.look(edit self, folder: Folder, wait: Duration) -> Look? {
  // The wrapper's own thread never touches the place, so it can't hang there.
  claim never uses files

  // A look is over only when its report is in, or after 30 s with no answer.
  claim if result is not none { Desk.take_report returned some(_) or @silence >= 30s }

  began = @under_way_since.take() else @place_order(folder)
  if @order is some(order) and Surveyors.start(order) { @order = none }
  _ = surveys.handed_in.wait_until(wait, () => Desk.has_report())

  now = Clock.monotonic()
  age = now - began
  @count_silence(age - replace(edit @age_at_check, age))
  if Desk.take_report() is some(report) {
    @latest = report.latest
    @stalled_since = none

    // So that a large folder doesn't keep a processor busy.
    @pause = min(age * 20, 500ms)
    return Look { began, ended: Clock.monotonic(), finding: report.finding }
  }

  if @silence < silence_limit or age < retry_patience {
    @under_way_since = began
    return none
  }

  // Each look that's dropped keeps a thread until the place answers, so they get rarer.
  stalled_since = @stalled_since else now
  @stalled_since = stalled_since
  @pause = now - stalled_since
  Look { began: now, ended: now, finding: :nothing }
}

// Returns when that look began.
fn Readings.place_order(edit self, folder: Folder) -> MonotonicTime {
  began = Clock.monotonic()
  @age_at_check = 0s
  @order = Order {
    number: Desk.next_number(),
    top: folder.top.encoded(),
    writes: @writes,
    began,
    before: @latest,
  }

  began
}

fn Readings.count_silence(edit self, waited: Duration) {
  answer_count = Desk.answer_count()
  @silence = if answer_count == @answer_count { @silence + min(waited, longest_check) } else { 0s }
  @answer_count = answer_count
}
