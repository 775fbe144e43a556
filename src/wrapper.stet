// A wrapper holds its own lock and runs its logger.
import io
import sockets
import system
import time
import ./duty { Process, Sight, Step, Surroundings }
import ./folder { Folder }
import ./locks
import ./member { Cause, Member }
import ./records { Turn, View }
import ./ring
import ./run { CannotStart, Run }

const tick = 100ms
const turn_patience = 5s
const retry_pause = 1s

type Wrapper {
  folder: Folder,
  name: Text,
  lock: io.File?,  // This is none once the wrapper has left.
  view: View = View(),
  run: Run? = none,
  // A run that this wrapper didn't start was an earlier wrapper's.
  last_end: Cause = :wrapper_died,
  idle_since: MonotonicTime,
  is_told_to_exit: Bool = false,
  last_complaint: Text = "",
}

pub fn serve(folder: Folder, name: Str) {
  sockets.receive_signals([:term, :int], signals => {
    lock = locks.acquire(folder, name, :wrapper)
    var wrapper = Wrapper { folder, name, lock, idle_since: Clock.monotonic() }
    loop {
      pause = wrapper.try_round()
      if wrapper.lock is none { return }
      if signals.next(wait: pause) is not none { wrapper.begin_exit() }
    }
  })
}

// Returns how long to wait before the next round. No failure ends a wrapper, since its logger would
// end too, and a full disk may well have room later.
fn Wrapper.try_round(edit self) -> Duration {
  @round() catch e {
    complaint = "{e}"
    if complaint != @last_complaint {
      Log.line(system.unquoted_line("{time.format_ms(Clock.now())} {complaint}"))
    }

    @last_complaint = complaint
    return retry_pause
  }

  @last_complaint.clear()
  tick
}

// The logger is stopped at once, even if the records can't be written.
fn Wrapper.begin_exit(edit self) {
  @is_told_to_exit = true
  @stop_logger()
}

fn Wrapper.stop_logger(edit self) {
  if edit @run is some(run) { run.ask_to_stop() }
}

// Most rounds find nothing to do, and so take no turn.
fn Wrapper.round(edit self) {
  if @run is some(run) and run.check_for_end() is some(cause) {
    @run = none
    @end_run(cause)
  }

  @view.refresh(@folder)
  match @next_step(@view.members) {
    :wait => {}
    :stop_logger => @stop_logger()
    :leave if not io.exists(@folder.top) => @lock = none
    :record(_) | :launch | :leave => @take_turn()
  }
}

fn Wrapper.end_run(edit self, cause: Cause) {
  @last_end = cause
  @idle_since = Clock.monotonic()
}

fn Wrapper.next_step(self, members: [Member]) -> Step {
  process = @run?.process() else Process.absent(Clock.monotonic() - @idle_since, @last_end)
  var sight = Sight { process, is_told_to_exit: @is_told_to_exit }
  at = ring.position_of(members, @name) else return duty.next_step(none, sight)
  if members[at].state is :waiting {
    sight.surroundings = locks.surroundings_of(@folder, members, members[at])
  }

  duty.next_step(members[at], sight)
}

fn Wrapper.take_turn(edit self) {
  var turn = Turn.begin(@folder, @name, turn_patience)

  // The step is chosen again, since the records may have changed before the turn began.
  match @next_step(turn.members) {
    :wait => {}
    :stop_logger => @stop_logger()
    :launch => @launch(edit turn)
    :record(event) => {
      turn.record(@own_position(turn), event)
      turn.save()
      if event is :exit(:wrapper_signaled) { @is_told_to_exit = false }
    }

    // The lock goes first. Otherwise a `resume` in the next turn could count on this wrapper.
    :leave => @lock = none
  }
}

fn Wrapper.own_position(self, turn: Turn) -> Size {
  ring.position_of(turn.members, @name) else panic("only a member has something to record")
}

fn Wrapper.launch(edit self, edit turn: Turn) {
  // No logger is started without its lock, or before the start is on record.
  claim before Run.start(_, _, _) {
    locks.acquire(_, _, :logger) returned _ and Turn.save returned _
  }

  at = @own_position(turn)
  lock = locks.acquire(@folder, @name, :logger)
  turn.record(at, :launch)

  // A save that fails may still have been made.
  @last_end = :cannot_start("the records couldn't be saved")
  turn.save()
  @run = Run.start(@folder, turn.members[at].logger, lock) catch CannotStart { why } {
    return @end_run(:cannot_start(why))
  }
}
