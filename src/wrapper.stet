// A wrapper holds its own lock, runs its logger, and waits on its neighbor's lock.
import io
import sockets
import ./duty { Process, Sight, Step, Surroundings }
import ./folder { Folder }
import ./locks
import ./logs { Complaints }
import ./member { Cause, Member }
import ./patrol { Patrol }
import ./problem
import ./readings { Readings }
import ./records { Turn, View }
import ./repair { Repairer }
import ./ring
import ./run { CannotStart, Run }
import ./signs { Lookout, Signs }
import ./summons { Inbox }

// A wait for a lock is a series of tries, so one tick serves for the lock, the records and the
// child.
const tick = 100ms
const turn_patience = 5s
const retry_pause = 1s

type Wrapper {
  folder: Folder,
  name: Text,
  lock: io.File?,  // This is none once the wrapper has left.
  view: View = View(),

  // Its own logger.
  run: Run? = none,
  last_end: Cause = :wrapper_died,  // A run that this wrapper didn't start was an earlier one's.
  last_seen_age: Duration? = none,
  idle_since: MonotonicTime,
  signs: Signs,

  // What it has been told.
  is_told_to_exit: Bool = false,
  inbox: Inbox,

  // The rest of the ring.
  patrol: Patrol,
  repairer: Repairer = Repairer(:this_process),

  complaints: Complaints = Complaints(),
}
  claim if @is_told_to_exit and @run is some(run) { run.is_stopping() }

  // A wrapper never leaves a repair to the others.
  claim @repairer.starter is :this_process

// Whether the records say that this logger should have a process.
spec fn is_started(members: [Member], name: Str) -> Bool {
  ring.record_of(members, name) is some(member) and member.state is :starting | :running(_)
}

pub fn serve(folder: Folder, name: Str, signals: sockets.SignalQueue) {
  claim before Turn.record(_, _, event) { event is not :resume | :restart | :outage | :stop }
  claim before Repairer.repair_ring(repairer, _, _) { repairer.starter is :this_process }
  claim never uses Turn.adopt
  claim never uses Run.start except [Wrapper.launch]
  claim never uses Turn.record except [Wrapper.take_turn, Repairer.repair_ring]
  claim if succeeds { Wrapper.leave called or io.exists returned false }

  // Whoever started this wrapper keeps its turn until the lock is taken, so no summons is missed.
  inbox = Inbox(folder, name)
  patrol = Patrol(folder)
  lock = locks.acquire(folder, name, :wrapper)
  locks.note_pid(lock)
  inbox.answer_first(folder, name)
  var wrapper = Wrapper {
    folder,
    name,
    lock,
    idle_since: Clock.monotonic(),
    signs: Signs(),
    inbox,
    patrol,
  }

  loop {
    invariant wrapper.lock is not none

    // The summons is read first, so that any signal or exit that came before it is seen before
    // it's answered. If it can't be read, the next round tries again.
    unanswered = wrapper.inbox.unanswered(folder, name) catch _ { none }
    while unanswered is not none and signals.next(wait: 0s) is not none { wrapper.begin_exit() }

    // This comes before the records are read, since they say what the call is about.
    wrapper.patrol.heed_call(folder) catch _ {}

    pause = wrapper.round()
    if wrapper.lock is none { return }
    if unanswered is some(latest) {
      wrapper.inbox.answer(folder, name, latest, has_ended: not wrapper.has_live_logger())
    }

    // The round may have waited for a command's turn, and now that command is waiting for it.
    if (wrapper.inbox.unanswered(folder, name) catch _ { none }) is not none { continue }
    if signals.next(wait: pause) is not none { wrapper.begin_exit() }
  }
}

// Returns how long to wait before the next round. No failure ends a wrapper, since its logger would
// end too, and a full disk may well have room later.
fn Wrapper.round(edit self) -> Duration {
  // Every round that can read the records watches the ring and tends the logger.
  claim View.refresh failed _ or (Wrapper.watch_ring called and Wrapper.tend_logger called)
  claim before Wrapper.watch_ring(_) { View.refresh returned _ }
  claim before Wrapper.tend_logger(_) { Wrapper.look_for_signs called }

  // It looks for its logger's end first, and tends the logger in the light of that.
  claim old @run is none or Run.check_for_end called
  claim before Wrapper.tend_logger(wrapper) {
    every Run.check_for_end returned end {
      if end is some(cause) {
        wrapper.run is none and wrapper.last_end == cause
      } else {
        wrapper.run is not none
      }
    }
  }

  // A wrapper never leaves without a last repair, unless the ring's folder is gone.
  claim if @lock is none and old @lock is not none {
    (Wrapper.leave called and Repairer.repair_ring called) or io.exists returned false
  }

  @repairer.reap()
  if @run is some(run) and run.check_for_end() is some(cause) {
    @run = none
    @end_run(cause)
  }

  if @run?.process() is some(:alive(age, _)) { @last_seen_age = age }

  var problems = List<Text>()
  _ = {
    @view.refresh(@folder) catch e {
      @look_for_signs(@view.members)  // A run may become steady while the records are damaged.
      fail e
    }

    if edit @run is some(run) and ring.position_of(@view.members, @name) is some(at) {
      run.set_grace(@view.members[at].logger.stop_seconds)
    }

    // Watching comes first, so that trouble with its own logger can't keep a wrapper from it.
    _ = @watch_ring() catch e { problems.push("{e}") }
    @look_for_signs(@view.members)
    @tend_logger()
  } catch e {
    problems.push("{e}")
  }

  has_failed = not problems.is_empty()
  if @signs.problem() is some(stall) { problems.push(stall) }
  @complaints.update(@folder, @name, problems)
  if not has_failed { return tick }

  // A sign and the end of the count may each be seen a pause late, and both have to fit in 2 s.
  if @signs.count.is_on() { retry_pause / 2 } else { retry_pause }
}

fn Wrapper.begin_turn(self) -> Turn {
  Turn.begin(@folder, @name, turn_patience, is_wrapper: true) catch io.Error { reason: :busy, .. } {
    fail problem.of("waiting for another process to finish with the records")
  }
}

fn Wrapper.watch_ring(edit self) {
  claim Wrapper.sees_a_fall returned false or Turn.begin failed _ or Repairer.repair_ring called

  // If a lock can't be looked at, the repair says so, and goes on to the members beyond it.
  if not (@sees_a_fall() catch _ { true }) { return }
  var turn = @begin_turn()
  @repairer.repair_ring(@folder, edit turn)
}

// Looks at the neighbor's lock, and on a patrol at all of them.
fn Wrapper.sees_a_fall(edit self) -> Bool {
  // All is well only if the neighbor, if there is one, was found not to have fallen.
  claim if succeeds
      and not result
      and ring.position_of(@view.members, @name) is some(at)
      and ring.watched_by(@view.members, at) is some(neighbor) {
    repair.has_fallen(@folder, @view.members[neighbor]) returned false
  }

  if @patrol.begin_if_due() {
    for member in @view.members {
      if repair.has_fallen(@folder, member) { return true }
    }
  }

  at = ring.position_of(@view.members, @name) else return false
  neighbor = ring.watched_by(@view.members, at) else return false
  repair.has_fallen(@folder, @view.members[neighbor])
}

fn Wrapper.has_live_logger(self) -> Bool { @run?.process() is some(:alive(_, _)) }

// The logger is stopped at once, even if the records can't be written.
fn Wrapper.begin_exit(edit self) {
  claim @is_told_to_exit and not @inbox.is_summoned

  @stop_logger()
  @is_told_to_exit = true
  @inbox.forget_summons()
}

fn Wrapper.stop_logger(edit self) {
  if edit @run is some(run) { run.ask_to_stop() }
}

fn Wrapper.look_for_signs(edit self, members: [Member]) {
  @signs.look(@folder, members, @name, has_ended: @run is none)
}

// Most rounds find nothing to do, and so take no turn.
fn Wrapper.tend_logger(edit self) {
  // A logger that's on record as started, and has ended, gets a turn to report that in.
  claim if old @run is none and is_started(old @view.members, @name) {
    Wrapper.take_turn called or locks.is_replaced failed _ or locks.is_replaced returned true
  }

  // One that has been stopped, and is still alive, is asked to end. That needs no turn.
  claim if succeeds and old @run is not none and not is_started(old @view.members, @name) {
    @run is some(run) and run.is_stopping()
  }

  step = @next_step(@view.members)
  if step is not :launch { @signs.drop_first_look() }
  match step {
    :wait => {}
    :stop_logger => @stop_logger()
    :leave if not io.exists(@folder.top) => @lock = none
    :record(_) | :leave => @take_turn(none)
    :launch => {
      logger = @view.members[@own_position(@view.members)].logger
      if @signs.has_had_first_look(@folder, logger) { @take_turn(@signs.take_first_look()) }
    }
  }
}

fn Wrapper.end_run(edit self, cause: Cause) {
  @last_end = cause
  @idle_since = Clock.monotonic()
}

fn Wrapper.next_step(self, members: [Member]) -> Step {
  claim before locks.is_replaced(_, name, lock) {
    name == @name and @lock is some(own) and own.handle == lock.handle
  }

  claim before duty.next_step(_, sight) {
    sight.quiet_time == @signs.count.quiet_time and sight.age_at_sign == @signs.count.age_at_sign
  }

  process = @run?.process() else Process.absent(Clock.monotonic() - @idle_since, @last_end)
  var sight = Sight {
    process,
    last_seen_age: @last_seen_age,
    age_at_sign: @signs.count.age_at_sign,
    quiet_time: @signs.count.quiet_time,
    is_told_to_exit: @is_told_to_exit,
  }

  at = ring.position_of(members, @name) else return duty.next_step(none, sight)

  // A record whose lock has been replaced is another wrapper's.
  if members[at].state.is_in_ring()
      and @lock is some(lock)
      and locks.is_replaced(@folder, @name, lock) {
    return duty.next_step(none, sight)
  }

  if members[at].state is :waiting {
    sight.surroundings = locks.surroundings_of(@folder, members, members[at])
    sight.surroundings.log_fault = logs.find_fault(@folder, @name)
  }

  if members[at].state is :exited {
    sight.is_summoned = @inbox.is_summoned or @inbox.unanswered(@folder, @name) is not none
  }

  duty.next_step(members[at], sight)
}

fn Wrapper.take_turn(edit self, take first_look: Readings?) {
  // The end of a started logger is saved, and is a crash unless its exit code was 0. If it's owed
  // a refill, that's saved instead, and the end is left for the next round.
  claim if succeeds
      and old @run is none
      and not old @is_told_to_exit
      and locks.is_replaced never returned true {
    Turn.begin returned _
      and after Turn.begin returned turn {
        if ring.record_of(turn.members, @name) is some(member) and member.state.is_started() {
          any Turn.save(saved) returned _ {
            ring.record_of(saved.members, @name) == member.after(
              if duty.is_owed_a_refill(member, old @last_seen_age, old @signs.count.age_at_sign) {
                :steady
              } else {
                duty.report_of(old @last_end)
              }
            )
          }
        }
      }
  }

  // A live logger's count is brought up to date in the turn, by the settings that are on record.
  claim before Wrapper.next_step(_, members) {
    old @run is none or Wrapper.look_for_signs(_, members) called
  }

  // Apart from a repair, it reports only on its own logger, and only what `duty` chose. So it can't
  // refill an allowance of its own accord.
  claim before Turn.record(turn, at, event) {
    repair.is_charge_for_a_fall(turn.members, at, event)
      or (at < turn.members.size
        and turn.members[at].name() == old @name
        and last duty.next_step returned step
        and (step == :record(event) or (step is :launch and event is :launch)))
  }

  // A wrapper leaves only if its logger has ended, and in this very turn it's out of the ring or
  // has lost its lock.
  claim before Wrapper.leave(wrapper, turn) {
    wrapper.run is none
      and (locks.is_replaced returned true
        or not (ring.record_of(turn.members, wrapper.name) is some(member)
          and member.state.is_in_ring()))
  }

  // It lets go of its lock only by leaving, with a last repair.
  claim @lock is not none
    or old @lock is none
    or (Wrapper.leave called and Repairer.repair_ring called)

  var turn = @begin_turn()

  // The step is chosen again, since the records may have changed before the turn began, and a quiet
  // logger may have come back to life.
  if @run is not none { @look_for_signs(turn.members) }
  match @next_step(turn.members) {
    :wait => {}
    :stop_logger => @stop_logger()
    :launch => @launch(edit turn, first_look)
    :record(event) => {
      turn.record(@own_position(turn.members), event)
      turn.save()
      if event is :exit(:wrapper_signaled) { @is_told_to_exit = false }
    }
    :leave => @leave(edit turn)
  }
}

// The lock goes before the turn ends. Otherwise a `resume` in the next turn could count on this
// wrapper. It goes even if the repair fails, so that one logger's trouble can't hold up another's
// stop.
fn Wrapper.leave(edit self, edit turn: Turn) {
  @lock = none

  // This may be the last wrapper, and another may have fallen while it waited for the turn.
  @repairer.repair_ring(@folder, edit turn)
}

fn Wrapper.own_position(self, members: [Member]) -> Size {
  ring.position_of(members, @name) else panic("only a member has something to record")
}

fn Wrapper.launch(edit self, edit turn: Turn, take first_look: Readings?) {
  proved require not @is_told_to_exit

  // No logger is started without its lock, or before the start is on record.
  claim before Run.start(_, _, _, _) {
    locks.acquire(_, _, :logger) returned _ and Turn.save returned _
  }

  // Only a started logger can be charged, and it's on record as started only once its log is open.
  claim before Turn.record(_, _, _) { logs.open(_, old @name) returned _ }

  // The command that asked for this run doesn't undo its end.
  claim Run.start never called or not @inbox.is_summoned

  // If the records changed before the turn began, the next round takes that look.
  at = @own_position(turn.members)
  if not readings.are_current(first_look, turn.members[at].logger) { return }

  lock = locks.acquire(@folder, @name, :logger)
  (log, output) = logs.open(@folder, @name)
  turn.record(at, :launch)

  // A save that fails may still have been made.
  @last_end = :cannot_start("the records couldn't be saved")
  @last_seen_age = none
  @inbox.forget_summons()
  turn.save()
  lookout = Lookout(log, first_look)
  @run = Run.start(@folder, turn.members[at].logger, lock, output) catch CannotStart { why } {
    return @end_run(:cannot_start(why))
  }

  @signs.begin_run(lookout)
}
