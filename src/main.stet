// logring keeps a group of loggers alive without a supervisor. README.md says how to use it.
import cli
import io
import ./folder { Folder }
import ./operator { Selection }
import ./plan { Name }
import ./records
import ./status
import ./wrapper

const trouble_code = 3

// Keeps the loggers in FOLDER/ring.json alive, by having their wrappers watch each other.
type Action =
  | check(folder: cli.File)  // check ring.json, and print the order that loggers start in
  | start(folder: cli.File)  // start every logger that wasn't stopped or given up on
  | stop(folder: cli.File, names: List<Name>, Scope)  // stop loggers until they're resumed
  | resume(folder: cli.File, names: List<Name>, Scope)  // start loggers again, with full allowances
  | status(folder: cli.File)  // show each logger's state, and exit with 3 if one is in trouble
  | history(folder: cli.File)  // list the starts, crashes and stops
  | wrap(folder: cli.File, name: Name)  // be one logger's wrapper (the ring runs this itself)

Action is cli.Cli

data Scope {
  all: Bool,  // every logger
}

Scope is cli.Cli

fn select(names: [Name], scope: Scope) -> Selection {
  if names.is_empty() != scope.all { fail cli.invalid("logring", "give either names or --all") }
  if scope.all { :all } else { :named(names) }
}

fn folder_at(top: cli.File) -> Folder { Folder { top: top.path() } }

fn perform(action: Action) -> u8 {
  match action {
    :check(top) => for logger in folder_at(top).read_plan() { Console.print(logger.name) }
    :start(top) => operator.start(folder_at(top))
    :stop(top, names, scope) => operator.stop(folder_at(top), select(names, scope))
    :resume(top, names, scope) => operator.resume(folder_at(top), select(names, scope))
    :status(top) => if not status.print(folder_at(top)) { return trouble_code }
    :history(top) => records.print_history(folder_at(top))
    :wrap(top, name) => wrapper.serve(folder_at(top), name)
  }

  0
}

fn main() -> u8 {
  perform(cli.read<Action>("logring")) catch e {
    match e {
      cli.Error(usage) => cli.report(usage)
      else => io.report(1, "logring: {e}")
    }
  }
}
