// The command line. This is the only module that reads or writes anything.
import cli
import io
import ./layouts

// Catches numbers that stray across the fixed columns of a structural model file.
type Command =
  | layouts  // list the columns of each line type

Command is cli.Cli

table Outcome | exit_code: u8 {
  clean       | 0
  failed      | 2
}

fn run(command: Command) -> Outcome {
  match command {
    :layouts => io.with_stdout(print => print(layouts.describe_all()))
  }

  :clean
}

fn main() -> u8 {
  command = cli.read<Command>("colcheck") catch e { return cli.report(e) }
  outcome = run(command) catch e { return io.report(Outcome.failed.exit_code, "colcheck: {e}") }
  outcome.exit_code
}
