// logring keeps a group of loggers alive without a supervisor. README.md says how to use it.
import cli
import cores
import io
import sockets
import tasks
import ./folder { Folder }
import ./history
import ./locks
import ./logs
import ./operator
import ./patrol
import ./plan { Name }
import ./records { Turn }
import ./repair { Repairer }
import ./revival
import ./ring
import ./run { Run }
import ./selection { Selection }
import ./status
import ./stopping
import ./summons
import ./surveys { Surveyors }
import ./wrapper

// A logger is started only in a turn, and only if its record said `waiting` when that turn began.
// So a stop that lands before the turn is seen, and one that comes later waits for the turn to end.
claim before Run.start(_, logger, _, _) inside wrapper.Wrapper.take_turn {
  Turn.begin.calls.size == 1
    and any Turn.begin returned turn {
      ring.record_of(turn.members, logger.name) is some(member)
        and member.state is :waiting
        and member.logger == logger
    }
}

// All that it needs were found running in that turn.
claim before Run.start(_, logger, _, _) inside wrapper.Wrapper.take_turn {
  Turn.begin returned _
    and after Turn.begin returned turn {
      every need in logger.needs { locks.was_found_running(turn.members, need) }
    }
}

// It's started with its own lock in hand, and at most once in that turn.
claim before Run.start(_, logger, lock, _) inside wrapper.Wrapper.take_turn {
  Run.start never called and any locks.acquire(_, name, holder) returned held {
    name == logger.name and holder is :logger and held.handle == lock.handle
  }
}

// Its start has been saved first.
claim before Run.start(_, logger, _, _) inside wrapper.Wrapper.take_turn {
  any Turn.save(turn) returned _ {
    ring.record_of(turn.members, logger.name) is some(member) and member.state is :starting
  }
}

// Nothing else starts a program, apart from a new wrapper.
claim never uses Exec.spawn except [Run.start, Repairer.start_wrapper]

// Only these change a member, and each has a claim about which events it may record.
claim never uses Turn.record except [
  operator.start,
  operator.resume,
  operator.restart,
  stopping.stop,
  wrapper.serve,
]

claim never uses summons.send except [revival.bring_up]
claim never uses revival.bring_up except [operator.start, operator.resume, operator.restart]

// Only a turn replaces the records.
claim never uses io.save except [
  Turn.save,
  summons.send,
  summons.answer,
  patrol.call_for_repairs,
  logs.post,
]

// Nothing shortens the history or writes over it, except to take out a change that was cut short.
claim never uses io.File.resize except [history.take_back, locks.note_pid]
claim never uses io.File.write_at except [history.take_back, locks.note_pid]
claim never uses io.update except [history.take_back]

// No other code changes a file, so none can remove the records or a lock. A spawn opens a log.
claim never uses files except [
  files.read,
  io.lock,
  io.File.lock,
  io.Folder.lock,
  Turn.save,
  summons.send,
  summons.answer,
  patrol.call_for_repairs,
  locks.create,
  locks.acquire,
  locks.note_pid,
  logs.open,
  logs.post,
  logs.wrapper_output,
  logs.complain,
  Exec.spawn,
]

const trouble_code = 3

// Keeps the loggers in FOLDER/ring.json alive, by having their wrappers watch each other.
type Action =
  | check(folder: cli.File)  // check ring.json, and print the order that loggers start in
  | start(folder: cli.File)  // start every logger that wasn't stopped or given up on
  | stop(folder: cli.File, names: List<Name>, Scope)  // stop loggers until they're resumed
  | resume(folder: cli.File, names: List<Name>, Scope)  // start loggers again, with full allowances
  | restart(folder: cli.File, names: List<Name>, Scope)  // give loggers new processes, at no cost
  | status(folder: cli.File)  // show each logger's state, and exit with 3 if one is in trouble
  | history(folder: cli.File)  // list the starts, crashes and stops
  | wrap(folder: cli.File, name: Name)  // be one logger's wrapper (the ring runs this itself)

Action is cli.Cli

data Scope {
  all: Bool,  // every logger
}

Scope is cli.Cli

fn select(names: [Name], scope: Scope) -> Selection {
  if names.is_empty() != scope.all { fail cli.invalid("logring", "give either names or --all") }
  if scope.all { :all } else { :named(names) }
}

fn folder_at(top: cli.File) -> Folder { Folder { top: top.path() } }

fn wrap(folder: Folder, name: Name) {
  sockets.receive_signals(
    [:term, :int],
    signals => cores.with_threads(
      Surveyors,
      () => {
        wrapper.serve(folder, name, signals)
        tasks.quit(0)  // A return would wait for any look that has hung.
      },
      order => surveys.carry_out(order),
    ),
  )
}

fn perform(action: Action) -> u8 {
  // A command starts a wrapper only if it has found none alive, or has waited for them in vain.
  claim before Repairer.start_wrapper(_, _, _) {
    action is :wrap(_, _)
      or last repair.is_any_wrapper_alive returned false
      or last revival.wait_for_repairs returned :wrappers_held_up
  }

  claim before operator.resume(_, selection) {
    action is :resume(_, names, scope) and selection == if scope.all { :all } else { :named(names) }
  }

  claim before operator.restart(_, selection) {
    action is :restart(_, names, scope)
      and selection == if scope.all { :all } else { :named(names) }
  }

  // `stop` is given all that the command line names.
  claim if succeeds and action is :stop(_, names, scope) {
    any stopping.stop(_, selection) returned _ {
      selection == if scope.all { :all } else { :named(names) }
    }
  }

  match action {
    :check(top) => operator.check(folder_at(top))
    :start(top) => if not operator.start(folder_at(top)) { return trouble_code }
    :stop(top, names, scope) => stopping.stop(folder_at(top), select(names, scope))
    :resume(top, names, scope) => operator.resume(folder_at(top), select(names, scope))
    :restart(top, names, scope) => operator.restart(folder_at(top), select(names, scope))
    :status(top) => if not status.print(folder_at(top)) { return trouble_code }
    :history(top) => records.print_history(folder_at(top))
    :wrap(top, name) => wrap(folder_at(top), name)
  }

  0
}

fn main() -> u8 {
  perform(cli.read<Action>("logring")) catch e {
    match e {
      cli.Error(usage) => cli.report(usage)
      else => io.report(1, "logring: {e}")
    }
  }
}
