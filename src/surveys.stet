// One pass over the file or folder that a logger `writes`. It may take long, or hang, so it's made
// on a thread of its own, and the wrapper only asks the desk how it's going. signs.stet describes
// the whole path.
import cores
import io
import system { FileTime }
import tasks
import unix { FileInfo }
import ./folder { Folder }
import ./quiet { Finding }

// A time of modification is only compared for equality, so setting the clock doesn't matter.
pub data Mark { size: Int, modified: FileTime }

// A file had this mark at some moment after `at`. It's none if it has never been seen.
pub data Seen { mark: Mark?, at: MonotonicTime }

pub fn seen(stat: io.Stat, at: MonotonicTime) -> Seen {
  Seen { mark: Mark { size: stat.size, modified: stat.modified }, at }
}

// The files that were there, by name. If `writes` is itself a file, that name is empty.
pub type Snapshot { files: Map<Text, Seen>, at: MonotonicTime }

// Asks a thread for one look.
pub data Order {
  number: Int,
  top: Text,  // FOLDER. A Path can't be handed to another thread.
  writes: Text,
  began: MonotonicTime,
  before: Frozen<Snapshot>?,
}

// The answer to an order. `latest` is the earlier snapshot if the place couldn't be looked at.
pub data Report { finding: Finding, latest: Frozen<Snapshot>? }

// All that the wrapper and its threads share. Only the latest order is wanted. A thread that's
// stuck on an earlier one drops it when it can.
pub type DeskState { wanted: Int = 0, answers: Int = 0, report: Report? = none }

pub locked port Desk = DeskState {
  next_number,
  note_answer,
  answer_count,
  hand_in,
  has_report,
  take_report,
}

pub locked port Surveyors = cores.Crew<Order>

default Desk = DeskState {}

// All but one would be stuck on looks that were dropped. A simulation starts them all at once.
default Surveyors = cores.Crew<Order>.new(64)

pub const handed_in = tasks.Notify.new()

pub fn DeskState.next_number(edit self) -> Int {
  @report = none
  @wanted += 1
  @wanted
}

// Returns whether that order is still wanted.
pub fn DeskState.note_answer(edit self, number: Int) -> Bool {
  @answers += 1
  number == @wanted
}

// How many calls on files have returned, whichever order they were for.
pub fn DeskState.answer_count(self) -> Int { @answers }

pub fn DeskState.hand_in(edit self, number: Int, take report: Report) {
  if not @note_answer(number) { return }
  @report = report
  handed_in.wake_all()
}

pub fn DeskState.has_report(self) -> Bool { @report is not none }

pub fn DeskState.take_report(edit self) -> Report? { @report.take() }

pub fn carry_out(take order: Order) {
  claim never uses files except [files.read]

  report = order.survey() catch _ { Report { finding: :nothing, latest: order.before } }
  Desk.hand_in(order.number, report)
}

data Unwanted {}

fn Order.note_answer(self) {
  if not Desk.note_answer(@number) { fail Unwanted {} }
}

fn Order.survey(self) -> Report {
  var files = Map<Text, Seen>(), fleeting = List<Text>()
  place = system.any_path(if @writes.starts_with("/") { @writes } else { "{@top}/{@writes}" })
  found = io.stat(place)
  @note_answer()
  if found is some(stat) {
    if stat.kind is :folder {
      @survey_folder(place, edit files, edit fleeting)
    } else {
      files[""] = seen(stat, @began)
    }
  }

  // A first survey only notes what's there, which may include a sign.
  finding = if @before is some(before) { news(before.value, files, fleeting) } else { :doubt }
  Report { finding, latest: Frozen.of(Snapshot { files, at: @began }) }
}

// `fleeting` gets the files that were listed, and had gone by the time that they were looked at.
fn Order.survey_folder(self, place: Path, edit files: Map<Text, Seen>, edit fleeting: List<Text>) {
  listing = io.Folder.open_to_read(place)
  folder = Folder { top: system.any_path(@top) }
  ignored: List<Text> = if io.is_same_file(place, folder.top) {
    folder.changed_by_a_start()
  } else {
    []
  }

  var is_first = true
  loop {
    @note_answer()
    entries = match FileInfo.read_names(listing.handle, replace(edit is_first, false)) {
      :ok(batch) => batch
      :failed(reason) => fail io.error(place, reason)
    }

    if entries.is_empty() { return }
    for entry in entries {
      @note_answer()
      name = entry.text()
      if ignored.has(name) { continue }

      file: Path = "{place}/{name}"
      found = io.stat(file.any_links()) catch _ {
        // It hasn't gone, so it won't have appeared if it's there at the next look.
        files[name] = @before?.files.get(name) else Seen { mark: none, at: @began }
        continue
      }

      match found {
        some(stat) => if stat.kind is not :folder { files[name] = seen(stat, @began) }
        none => if entry.kind is :file { fleeting.push(name) }
      }
    }
  }
}

fn news(before: Snapshot, files: Map<Text, Seen>, fleeting: [Text]) -> Finding {
  var times = files.filter_map((name, now) => {
    mark = try now.mark
    was = before.files.get(name) else return before.at
    if (try was.mark) == mark { none } else { was.at }
  })

  // If each file replaces the last, a slow look may never find one still there.
  if fleeting.any(name => not before.files.has(name)) { times.push(before.at) }

  if times.max() is some(not_before) { :sign(not_before) } else { :nothing }
}
