// What the scenes do to the plant.
import exec { Script }
import io
import unix
import server/scenarios {
  CommandResult, main_host, process_with_pid, run_command, wait, write_file,
}
import ../../main { plant }
import ./observations { pid_of, wrapper_of }

with scenarios

pub fn succeeds_quietly(arguments: Str) { expect run_command(arguments) == CommandResult {} }

pub fn start_plant() {
  succeeds_quietly("start plant")
  wait(3s)
}

// These are printed as restarted, in this order.
pub fn restart(arguments: Str, names: [Str]) {
  expect run_command("restart plant {arguments}")
    == CommandResult { stdout: names.map(name => "{name} restarted\n").join("") }
}

pub table Call | words: Str {
  start        | "start plant"
  resume       | "resume plant silo"
  resume_all   | "resume plant --all"
}

// Gives one logger these further settings in ring.json.
pub fn set(name: Str, settings: Str) {
  write_file("plant/ring.json", plant.replace("\"log-{name}\"]", "\"log-{name}\"], {settings}"))
}

// Gives silo that `stop_seconds`, and has the ring take it up.
pub fn start_with_stop_seconds(seconds: Int) {
  set("silo", "\"stop_seconds\": {seconds}")
  start_plant()
}

// This leaves out silo, changes bus's command and adds mill.
pub const plant_without_silo = """
  \{"loggers": [
    \{"name": "dryer", "command": ["log-dryer"], "needs": ["bus"], "restarts": 2},
    \{"name": "bus", "command": ["log-new-bus"]},
    \{"name": "mill", "command": ["log-mill"]}
  ]}
  """

// Has the logger ignore SIGTERM in its next run, or in every run.
pub fn make_stubborn(name: Str, in_every_run: Bool = false) {
  script = Script { steps: [:sleep(1000h)], ignores_signals: true }
  if in_every_run {
    Exec.register("log-{name}", script)
  } else {
    Exec.register_once("log-{name}", script)
  }
}

pub fn signal_wrapper(name: Str, kind: unix.SignalKind) {
  pid = wrapper_of(name)
  expect main_host().run_function(() => unix.ProcessControl.signal(pid, kind)) == :done
}

// A frozen wrapper keeps its lock, and notices nothing.
pub fn freeze_wrapper(name: Str) { process_with_pid(wrapper_of(name)).signal(:stop) }

pub fn thaw_wrapper(name: Str) { process_with_pid(wrapper_of(name)).signal(:cont) }

pub fn kill_logger(name: Str) {
  pid = pid_of(name)
  expect main_host().run_function(() => unix.ProcessControl.signal(pid, :kill)) == :done
}

pub type PlannedEnd = told_while_running | told_while_waiting | exit_code_0

// Has dryer come to a planned end that its wrapper can't record until it's thawed.
pub fn end_dryer_unrecorded(end: PlannedEnd) {
  if end is :exit_code_0 {
    Exec.register_once("log-dryer", Script { steps: [:sleep(3s)] })
  }

  succeeds_quietly("start plant")
  wait(if end is :told_while_waiting { 500ms } else { 3s })
  freeze_wrapper("dryer")
  if end is :exit_code_0 { wait(2s) } else { signal_wrapper("dryer", :term) }
}

pub fn on_the_machine(work: fn() fails io.Error) {
  main_host().run_function(() => work() catch e { panic("{e}") })
}

// Keeps every wrapper and command from taking a turn while `work` runs.
pub fn while_the_records_are_busy(work: fn()) {
  lock = main_host().run_function(() => io.lock("plant/") catch e { panic("{e}") })
  work()
  _ = take lock
}
