// oldlinks rules HISTORY
//
// Replays a history of changes to a web site, through the web office's Python module and through
// the redirect upkeep that replaces its own.
import cli
import io
import system
import ./history { Entry, InvalidLine }
import ./replay { RefusedLine, Replay }

// Replays a history of changes to a web site, to see where its old addresses lead.
data Options { command: Command }

type Command =
  | rules(history: cli.FileOrDash)  // print the new redirects

Options is cli.Cli { command as "COMMAND" }

fn read_history(file: cli.FileOrDash) -> List<Entry> {
  history.parse(io.reader_or_stdin(file.path()).read_all())
}

fn print_rules(entries: [Entry]) -> u8 {
  io.write_stdout(Replay.of(entries).links.rules.listing())
  0
}

fn run(command: Command) -> u8 {
  match command {
    :rules(file) => print_rules(read_history(file))
  }
}

fn main() -> u8 {
  options = cli.read<Options>("oldlinks") catch e { return cli.report(e) }
  run(options.command) catch failure {
    message = match failure {
      io.Error(e) => "{e}"
      InvalidLine(e) => "line {e.line_number}: {e.problem.message}"
      RefusedLine(e) => "line {e.line_number}: {e.reason}"
    }

    io.report(2, "oldlinks: {system.unquoted_line(message)}")
  }
}
