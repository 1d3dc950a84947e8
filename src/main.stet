// homes FILE
//
// Reads a listing history, and says how many events it has.
import cli
import io
import system
import ./history
import ./timeline { Step }

// Reads a listing history.
data Options { file: cli.FileOrDash }

Options is cli.Cli { file as "FILE" }

const exit_trouble: u8 = 2

type NotText {}

fn read_history(file: cli.FileOrDash) -> List<Step> {
  bytes = io.reader_or_stdin(file.path()).read_all()
  timeline.resolve(history.parse(bytes.utf8() else fail NotText {}))
}

fn main() -> u8 {
  options = cli.read<Options>("homes") catch e { return cli.report(e) }
  steps = read_history(options.file) catch e {
    message = match e {
      history.BadLine(bad) => "line {bad.number}: {bad.problem}"
      NotText(_) => "the history isn't UTF-8 text"
      io.Error(error) => "{error}"
    }

    return io.report(exit_trouble, "homes: {system.unquoted_line(message)}")
  }

  Console.print(steps.size.with_noun("event", "events"))
  0
}
