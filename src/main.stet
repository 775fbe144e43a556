// logring keeps a group of loggers alive without a supervisor. README.md says how to use it.
import cli
import io
import ./folder { Folder }
import ./operator
import ./plan { Name }
import ./wrapper

// Keeps the loggers in FOLDER/ring.json alive, by having their wrappers watch each other.
type Action =
  | check(folder: cli.File)  // check ring.json, and print the order that loggers start in
  | start(folder: cli.File)  // start every logger that wasn't stopped or given up on
  | wrap(folder: cli.File, name: Name)  // be one logger's wrapper (the ring runs this itself)

Action is cli.Cli

fn folder_at(top: cli.File) -> Folder { Folder { top: top.path() } }

fn perform(action: Action) {
  match action {
    :check(top) => for logger in folder_at(top).read_plan() { Console.print(logger.name) }
    :start(top) => operator.start(folder_at(top))
    :wrap(top, name) => wrapper.serve(folder_at(top), name)
  }
}

fn main() -> u8 {
  action = cli.read<Action>("logring") catch e { return cli.report(e) }
  perform(action) catch e { return io.report(1, "logring: {e}") }
  0
}
