// The command line. This is the only module that reads or writes anything.
import cli
import io
import ./checker
import ./layouts
import ./lines { Lines }
import ./reader { Reader }
import ./report

// Catches numbers that stray across the fixed columns of a structural model file.
type Command =
  | check(file: cli.File)  // report each faulty line
  | show(file: cli.File)   // show what the old program reads from every line
  | layouts                // list the columns of each line type

Command is cli.Cli

table Outcome | exit_code: u8 {
  clean       | 0
  faulty      | 1
  failed      | 2
}

fn show(model: [u8]) {
  var old_program = Reader()
  io.with_stdout(
    print => for line in Lines(model) {
      reading = old_program.advance(line.text).map(layout => reader.read_line(line.text, layout))
      print("{line.number}: {report.describe_reading(reading)}\n")
    }
  )
}

fn check(file: cli.File) -> Outcome {
  model = io.read(file.path())
  findings = checker.check(model)
  io.with_stdout(print => {
    for finding in findings { print(report.describe_finding(file.text(), finding)) }
    print(report.summary(file.text(), findings))
  })

  if findings.is_empty() { :clean } else { :faulty }
}

fn run(command: Command) -> Outcome {
  match command {
    :check(file) => return check(file)
    :show(file) => show(io.read(file.path()))
    :layouts => io.with_stdout(print => print(layouts.describe_all()))
  }

  :clean
}

fn main() -> u8 {
  command = cli.read<Command>("colcheck") catch e { return cli.report(e) }
  outcome = run(command) catch e { return io.report(Outcome.failed.exit_code, "colcheck: {e}") }
  outcome.exit_code
}
