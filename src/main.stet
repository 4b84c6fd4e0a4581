// oldlinks HISTORY
//
// Reads a history of changes to a web site.
import cli
import io
import system
import ./history

// Reads a history of changes to a web site, and counts its operations.
data Options { file: cli.FileOrDash }

Options is cli.Cli { file as "HISTORY" }

fn run(options: Options) {
  entries = history.parse(io.reader_or_stdin(options.file.path()).read_all())
  Console.print(entries.size.with_noun("operation", "operations"))
}

fn main() -> u8 {
  options = cli.read<Options>("oldlinks") catch e { return cli.report(e) }
  run(options) catch failure {
    message = match failure {
      io.Error(e) => "{e}"
      history.InvalidLine(e) => "line {e.line_number}: {e.problem.message}"
    }

    return io.report(2, "oldlinks: {system.unquoted_line(message)}")
  }

  0
}
