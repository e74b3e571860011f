// The command line. This is the only module that reads or writes anything.
import cli
import io
import system
import ./checker
import ./layouts
import ./lines { Lines }
import ./reader { Reader }
import ./report
import ./screens { TabWidth }
import ./spacing { ink, is_line_kept }
import ./verdicts { Ruling }

// All that's ever saved is the model that was read and checked, with nothing changed but its
// blanks.
claim before io.save(_, saved, _) {
  any io.read(_, _) returned model {
    ink(saved) == ink(model) and any checker.check(checked, _) returned _ { checked == model }
  }
}

// Sound lines, and lines that are left for the student, are saved exactly as they were.
claim before io.save(_, saved, _) {
  any io.read(_, _) returned model {
    (any checker.check(checked, _) returned rulings {
      checked == model and verdicts.spares_other_lines(saved, model, rulings)
    })
      or any checker.check_answered(checked, _, _) returned rulings {
        checked == model and verdicts.spares_other_lines(saved, model, rulings)
      }
  }
}

// Whatever the answers are, a line that has nothing wrong without them is saved exactly as it was.
claim before io.save(_, saved, _) {
  any io.read(_, _) returned model {
    any checker.check(checked, _) returned rulings {
      checked == model and every number: Int {
        is_line_kept(model, saved, number) or verdicts.has_own_fault(rulings, number)
      }
    }
  }
}

// Nothing is saved over a file that was read.
claim before io.save(target, _, _) {
  every io.read(source, _) returned _ { io.is_same_file(source, target) returned false }
}

// A file with a stray carriage return is never judged, and nothing is saved once one has been read.
claim before checker.check(model, _) { lines.has_plain_endings(model) }

claim before io.save(_, _, _) {
  every io.read(_, _) returned model { lines.has_plain_endings(model) }
}

claim never uses files except [files.read, io.save]

// Catches numbers that stray across the fixed columns of a structural model file.
type Command =
  | check(file: cli.File, Options)  // report each faulty line
  | repair(file: cli.File, out: cli.File, Options)  // report, and write a repaired copy to OUT
  | questions(file: cli.File, Options)  // print the lines that are left, to answer
  | show(file: cli.File)  // show what the old program reads from every line
  | layouts  // list the columns of each line type

data Options {
  answers: cli.File?,  // a file of lines' values, in the form that show prints
  tabs: TabWidth?,     // how wide a tab is in your editor
}

Options is cli.Cli { answers as "--answers ANSWERS", tabs as "--tabs N" }
Command is cli.Cli

table Outcome | exit_code: u8 {
  clean       | 0
  faulty      | 1
  failed      | 2
}

fn show(model: [u8]) {
  var old_program = Reader()
  io.with_stdout(
    print => for line in Lines(model) {
      reading = old_program.advance(line.text).map(layout => reader.read_line(line.text, layout))
      print("{line.number}: {report.describe_reading(reading)}\n")
    }
  )
}

type StrayReturn { line_number: Int }

StrayReturn is Shown {
  fn text(self) -> LogLine {
    advice: LogLine = "so save the file with LF or CRLF endings"
    "line {@line_number} has a carriage return that doesn't end it, {advice}"
  }
}

// Nobody can say how the old program takes a stray carriage return, so such a file is refused.
fn read_model(file: cli.File) -> List<u8> {
  model = io.read(file.path())
  if lines.find_stray_return(model) is some(line_number) { fail StrayReturn { line_number } }
  model
}

type RefusedAnswer { message: Text }

RefusedAnswer is Shown {
  fn text(self) -> LogLine { system.unquoted_line(@message) }
}

fn judge(model: [u8], answers_file: cli.File?, tab_width: TabWidth?) -> List<Ruling> {
  from model

  file = answers_file else return checker.check(model, tab_width)
  answered = io.read(file.path())
  checker.check_answered(model, answered, tab_width) catch refusal {
    fail RefusedAnswer { message: report.describe_refusal(file.text(), refusal) }
  }
}

fn check(file: cli.File, answers_file: cli.File?, tab_width: TabWidth?) -> Outcome {
  model = read_model(file)
  rulings = judge(model, answers_file, tab_width)
  print_report(file, rulings, "repairable")
  if rulings.is_empty() { :clean } else { :faulty }
}

type SameFile = original | answers

SameFile is Shown {
  fn text(self) -> LogLine { "the repaired copy would replace the {@name}" }
}

fn repair(file: cli.File, out: cli.File, answers_file: cli.File?, tab_width: TabWidth?) -> Outcome {
  if io.is_same_file(file.path(), out.path()) { fail SameFile.original }
  if answers_file is some(given) and io.is_same_file(given.path(), out.path()) {
    fail SameFile.answers
  }

  model = read_model(file)
  rulings = judge(model, answers_file, tab_width)
  io.save(out.path(), verdicts.repaired_copy(model, rulings))
  print_report(file, rulings, "repaired in {out.text()}")
  if rulings.all(ruling => ruling.is_mended()) { :clean } else { :faulty }
}

fn print_report(file: cli.File, rulings: [Ruling], repaired: Str) {
  io.with_stdout(print => {
    for ruling in rulings { print(report.describe_ruling(file.text(), ruling)) }
    print(report.summary(file.text(), rulings, repaired))
  })
}

fn ask(file: cli.File, answers_file: cli.File?, tab_width: TabWidth?) {
  model = read_model(file)
  rulings = judge(model, answers_file, tab_width)
  io.with_stdout(
    print => for ruling in rulings {
      if ruling.is_mended() or ruling.finding.is_answered() { continue }
      print(report.describe_question(ruling))
    }
  )
}

fn run(command: Command) -> Outcome {
  match command {
    :check(file, options) => return check(file, options.answers, options.tabs)
    :repair(file, out, options) => return repair(file, out, options.answers, options.tabs)
    :questions(file, options) => ask(file, options.answers, options.tabs)
    :show(file) => show(io.read(file.path()))
    :layouts => io.with_stdout(print => print(layouts.describe_all()))
  }

  :clean
}

fn main() -> u8 {
  command = cli.read<Command>("colcheck", reject_repeats: true) catch e { return cli.report(e) }
  outcome = run(command) catch e { return io.report(Outcome.failed.exit_code, "colcheck: {e}") }
  outcome.exit_code
}
