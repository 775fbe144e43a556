// logring keeps a group of loggers alive without a supervisor. README.md says how to use it.
import cli
import io
import ./folder { Folder }

// Keeps the loggers in FOLDER/ring.json alive, by having their wrappers watch each other.
type Action =
  | check(folder: cli.File)  // check ring.json, and print the order that loggers start in

Action is cli.Cli

fn check(folder: Folder) -> u8 {
  for logger in folder.read_plan() { Console.print(logger.name) }
  0
}

fn perform(action: Action) -> u8 {
  match action {
    :check(top) => check(Folder { top: top.path() })
  }
}

fn main() -> u8 {
  action = cli.read<Action>("logring") catch e { return cli.report(e) }
  perform(action) catch e { io.report(1, "logring: {e}") }
}
