// Runs the commands on files with carriage returns.
import server/scenarios { CommandResult, read_file, run_command, write_file }
import ../main { with_model }

fn refusal(line_number: Int) -> CommandResult {
  advice = "so save the file with LF or CRLF endings"
  stderr = "colcheck: line {line_number} has a carriage return that doesn't end it, {advice}\n"
  CommandResult { exit_code: 2, stderr }
}

test "a file with only carriage returns for line endings is refused" with scenarios {
  with_model("* frame\rJOINT    1\rLOAD     1      500\r", () => {
    expect run_command(each("check in", "repair in out", "questions in")) == refusal(1)
    expect read_file("out") is none
    expect run_command("show in") == CommandResult {}
  })
}

test "a carriage return may come before a line feed, or end the file" with scenarios {
  with_model("* frame\r\nJOINT    1\r\nLOAD     1       500\r", () => {
    expect run_command("check in") == CommandResult { stdout: "in: no faults\n" }
  })
}

type Snippet = joint | comment | line_feed | carriage_return

table Snippet.text(self) -> Str {
  :joint           => "JOINT 1"
  :comment         => "* note"
  :line_feed       => "\n"
  :carriage_return => "\r"
}

test "just the files with a carriage return inside a line are refused, and an earlier copy stays" (
  snippets: List<Snippet>,
) with scenarios {
  model = snippets.map(snippet => snippet.text()).join("")
  first = model.split('\n').list().find_where(line => line.trim_suffix("\r").has('\r'))
  with_model(model, () => {
    write_file("out", "earlier")
    for command in ["check in", "repair in out"] {
      match first {
        some(index) => expect run_command(command) == refusal(index + 1)
        none => expect run_command(command) is CommandResult { exit_code: 0 | 1, stderr: "", .. }
      }
    }

    expect (read_file("out") == "earlier") == (first is not none)
  })
}
