// One run of a logger, as a child of its wrapper.
import exec
import io
import net
import unix
import ./duty { Process }
import ./folder { Folder }
import ./member { Cause, Pid }
import ./plan { Logger }

pub type Run {
  child: exec.Child,
  pid: Pid,
  _lock: io.File,
  started: MonotonicTime,
  grace: Duration,
  asked_to_stop: MonotonicTime? = none,
}

pub data CannotStart { why: Text }

pub fn Run.start(folder: Folder, logger: Logger, take lock: io.File, take log: net.Conn) -> Run {
  claim exec.start.calls.size <= 1

  // The logger is given the lock, and it's in a tree that ends if the wrapper dies.
  claim before exec.start(_, options) {
    options.group is :tree(_)
      and options.parent_death_signal == :term
      and options.ends_group is :after(_)
      and any Exec.from_file(handle, _) returned :ok(passed) {
        handle == lock.handle and options.extra_fds.has(passed.id())
      }
  }

  // The log is open already, so a failure here is never a failure to open it.
  claim before exec.start(_, options) {
    options.output is :conn(_) and options.error is :same_as_output
  }

  claim never uses files except [Exec.spawn]

  :ok(lock_copy) = Exec.from_file(lock.handle, 0)
    else fail CannotStart { why: "its lock can't be passed on" }

  // In a tree, whatever the logger has started ends when it does, and all of it ends if the wrapper
  // dies. The lock stays held until then, even if the logger closes its own copy.
  options = exec.Start {
    folder: folder.top.any_links(),
    output: :conn(log.id()),
    error: :same_as_output,
    extra_fds: [lock_copy.id()],
    group: :tree(0s),
    parent_death_signal: :term,
    ends_group: :after(logger.stop_seconds),
  }

  [program, ..] = logger.command else panic("a command has a program")
  child = match exec.start(exec.any_program(program, logger.command[1..]), options) {
    :started(started) => started
    :not_runnable => fail CannotStart { why: "it isn't a program" }
    :failed(reason) => fail CannotStart { why: "{reason}" }
  }

  pid = Pid.of(Exec.pid(child)) else panic("a child has an id until it's waited for")
  Run { child, pid, _lock: lock, started: Clock.monotonic(), grace: logger.stop_seconds }
}

// Whether it has been sent SIGTERM, and has a time at which it's killed.
pub spec fn Run.is_stopping(self) -> Bool { @asked_to_stop is not none }

pub fn Run.process(self) -> Process {
  claim if @is_stopping() { result is :stopping } else { result is :alive(_, _) | :lingering }

  // A logger is credited with an age only if its own process has just been seen.
  claim if result is :alive(_, pid) {
    any unix.Machine.process(asked) returned answer {
      asked == pid and answer is not :failed(:missing)
    }
  }

  if @asked_to_stop is not none { return :stopping }
  age = Clock.monotonic() - @started
  if unix.Machine.process(@pid) is :failed(:missing) { :lingering } else { :alive(age, @pid) }
}

// The time from SIGTERM to SIGKILL may be edited while the logger runs, or even while it's
// stopping.
pub fn Run.set_grace(edit self, grace: Duration) { @grace = grace }

// This doesn't wait, so that the wrapper goes on watching its neighbor.
pub fn Run.ask_to_stop(edit self) {
  claim @is_stopping()

  // Asking again doesn't put off the kill.
  claim if (old self).is_stopping() {
    @asked_to_stop == old @asked_to_stop
  } else {
    Exec.signal(_, :term, true) called
  }

  if @asked_to_stop is not none { return }
  @asked_to_stop = Clock.monotonic()
  _ = Exec.signal(@child, :term, true)  // If that fails, it has ended or will be killed.
}

spec fn is_report_of(end: exec.StopResult, cause: Cause?) -> Bool {
  match end {
    :exited(code) => cause is some(:exit_code(reported)) and reported == code
    :killed(signal) => cause is some(:signal(reported)) and reported == signal
    :timed_out | :gone => cause is none
  }
}

// Returns how the logger ended, or none if it hasn't. Kills one that has had its time to stop.
pub fn Run.check_for_end(self) -> Cause? {
  // A logger that has ended is waited for, and its end is passed on as the system reported it.
  claim Exec.has_ended returned false or exec.wait_for_end called
  claim every exec.wait_for_end returned end { is_report_of(end, result) }
  claim every exec.stop returned end { is_report_of(end, result) }
  claim if result is not none { exec.wait_for_end called or exec.stop called }

  // It's killed exactly when it's still there after its time is up.
  claim (exec.stop called)
    == (Exec.has_ended returned false
      and @asked_to_stop is some(asked)
      and any Clock.monotonic returned now { now >= asked + @grace })

  end = if Exec.has_ended(@child) {
    exec.wait_for_end(@child)
  } else if @asked_to_stop is some(asked) and Clock.monotonic() >= asked + @grace {
    exec.stop(@child, :kill, 0s)
  } else {
    return none
  }

  match end {
    :exited(code) => :exit_code(code)
    :killed(signal) => :signal(signal)
    :timed_out => none
    :gone => panic("a run is dropped once it has ended")
  }
}
