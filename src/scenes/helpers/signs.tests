// Giving signs of life in a logger's place, and seeing it go quiet.
import file_details
import io
import server/scenarios { main_host, start_command, wait, write_file }
import ./actions { on_the_machine, set }
import ./observations { crashes_of, launches_of }

with scenarios

// Returns its log, within 10 ms of its launch. A simulated logger's output doesn't reach its log,
// so the tests print in its place.
pub fn start_with(name: Str, settings: Str) -> io.File {
  set(name, settings)
  _ = start_command("start plant")
  until_launch(name, 1)
  file_at("plant/logs/{name}.log")
}

pub fn until_launch(name: Str, number: Int) {
  while launches_of(name) < number { wait(10ms) }
}

pub fn file_at(path: Path) -> io.File {
  main_host().run_function(() => io.open_to_write(path) catch e { panic("{e}") })
}

// Adds a line to the file now, and every 0.5 s until `length` has passed.
pub fn write_for(file: io.File, length: Duration) {
  for line in 0..=length.ms() / 500 {
    if line > 0 { wait(500ms) }
    on_the_machine(() => file.add("reading\n"))
  }
}

// data/ has a link that can't be followed, which mustn't hide the rest.
pub fn leave_old_readings() {
  for path in ["plant/data/a.csv", "plant/data/old/b.csv", "/srv/c.csv"] { write_file(path, "1\n") }
  on_the_machine(() => {
    file_details.make_symlink("/srv/c.csv", "plant/data/c.csv")
    file_details.make_symlink("loop", "plant/data/loop")
  })
}

// Its next crash is put on record after `time`, and within 2 s of that.
pub fn goes_quiet_in(name: Str, time: Duration) {
  crashes = crashes_of(name).size
  wait(time - 20ms)
  expect crashes_of(name).size == crashes
  deadline = Clock.monotonic() + 2s
  while crashes_of(name).size == crashes {
    wait(20ms)
    expect Clock.monotonic() <= deadline
  }

  expect crashes_of(name)[crashes].contains("(it went quiet)")
}
