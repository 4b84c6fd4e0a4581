// oldlinks check HISTORY
// oldlinks rules HISTORY
// oldlinks trace HISTORY ADDRESS...
// oldlinks export [--exact] [--temporary] [--forget-before DATE] HISTORY
//
// Replays a history of changes to a web site, through the web office's Python module and through
// the redirect upkeep that replaces its own.
import cli
import io
import system
import time
import ./address { Address }
import ./apache { UnsafeAddresses }
import ./history { Entry, InvalidLine, NoOperations }
import ./replay { RefusedLine, Replay }
import ./report { Report }

// Replays a history of changes to a web site, to see where its old addresses lead.
data Options { command: Command }

type Command =
  | check(history: cli.FileOrDash)  // compare the old redirects with the new after each operation
  | rules(history: cli.FileOrDash)  // print the new redirects
  | trace(history: cli.FileOrDash, addresses: Addresses)  // show where addresses lead at the end
  | export(history: cli.FileOrDash, ExportOptions)  // print redirects that Apache can load

data ExportOptions {
  exact: Bool,           // give every old address an exact line, and use no folder lines
  temporary: Bool,       // write 302 for 301, for a trial
  forget_before: Text?,  // pages retired before DATE need no 410
}

type Addresses = List<Text> where it.size > 0
data NotAnAddress { text: Text }
data NotADate { text: Text }

Options is cli.Cli { command as "COMMAND" }
ExportOptions is cli.Cli { forget_before as "--forget-before DATE" }

fn read_history(file: cli.FileOrDash) -> List<Entry> {
  history.parse(io.reader_or_stdin(file.path()).read_all())
}

// Exits with 1 if anything was found, even if a later operation cleared it.
fn check(entries: [Entry]) -> u8 {
  // Each operation is applied in its turn, and is reported on before the next.
  claim before Replay.apply(_, entry) {
    entries.get(Replay.apply.calls.size) == entry
      and Report.add.calls.size == Replay.apply.calls.size
  }

  claim before Report.add(_, entry, _, _) {
    entries.get(Report.add.calls.size) == entry
      and Replay.apply.calls.size == Report.add.calls.size + 1
  }

  claim before Report.add(_, _, listed, _) {
    last Replay.apply returned taken and identical(listed, taken)
  }

  claim if succeeds {
    Report.add.calls.size == entries.size and Replay.apply never failed
  }

  // It prints each of those reports and then the summary, and nothing else.
  claim never uses Stdout except [io.write_stdout]
  claim before io.write_stdout(bytes) {
    if io.write_stdout.calls.size < entries.size {
      Report.add.calls.size == io.write_stdout.calls.size + 1
        and last Report.add returned text
        and bytes == text.bytes
    } else {
      last Report.summary returned text and bytes == text.bytes
    }
  }

  claim if succeeds {
    io.write_stdout.calls.size == entries.size + 1 and io.write_stdout never failed
  }

  claim if succeeds {
    result == if every Replay.audit returned found { found.is_empty() } { 0 } else { 1 }
  }

  var replay = Replay.new(), report = Report.new()
  for entry in entries {
    taken = replay.apply(entry)
    io.write_stdout(report.add(entry, taken, replay))
  }

  io.write_stdout(report.summary(replay))
  if report.is_clean() { 0 } else { 1 }
}

fn print_rules(entries: [Entry]) -> u8 {
  io.write_stdout(Replay.of(entries).links.rules.listing())
  0
}

fn print_routes(entries: [Entry], texts: [Text]) -> u8 {
  addresses = texts.map(text => Address.read(text) else fail NotAnAddress { text })
  io.write_stdout(report.routes(Replay.of(entries), addresses))
  0
}

fn print_export(entries: [Entry], options: ExportOptions) -> u8 {
  // Nothing is printed until the addresses have been found safe.
  claim never uses Stdout except [io.write_stdout]
  claim before io.write_stdout(_) { apache.refuse_unsafe returned _ }

  settings = read_settings(options)  // A bad date is refused before the replay starts.
  export = apache.Export.of(Replay.of(entries), settings)
  io.write_stdout(export.listing)
  for warning in export.warnings { print_message("warning: {warning}") }
  0
}

fn read_settings(options: ExportOptions) -> apache.Settings {
  forget_before =
    options.forget_before.map(text => time.Date.read(text) else fail NotADate { text })
  apache.Settings { exact_only: options.exact, is_temporary: options.temporary, forget_before }
}

fn print_message(message: Str) { Log.line("oldlinks: {system.unquoted_line(message)}") }

fn run(command: Command) -> u8 {
  // No command prints anything, or succeeds, unless its history has been accepted.
  claim never uses Stdout except [io.write_stdout]
  claim before io.write_stdout(_) { history.parse returned _ }
  claim if succeeds { history.parse returned _ }

  match command {
    :check(file) => check(read_history(file))
    :rules(file) => print_rules(read_history(file))
    :trace(file, addresses) => print_routes(read_history(file), addresses)
    :export(file, options) => print_export(read_history(file), options)
  }
}

fn main() -> u8 {
  // A history that isn't accepted ends every command with 2.
  claim if history.parse failed { result == 2 }

  options = cli.read<Options>("oldlinks") catch e { return cli.report(e) }
  run(options.command) catch failure {
    match failure {
      io.Error(e) if e.reason is :closed => return 141  // As other commands do after `| head`.
      io.Error(e) => print_message("{e}")
      InvalidLine(e) => print_message("line {e.line_number}: {e.problem.message}")
      NoOperations(_) => print_message("the history has no operations")
      NotADate(e) => print_message("{e.text}: {history.Problem.bad_date.message}")
      NotAnAddress(e) => print_message("{e.text}: {history.Problem.bad_address.message}")
      RefusedLine(e) => print_message("line {e.line_number}: {e.reason}")
      UnsafeAddresses(e) => for message in e.messages() { print_message(message) }
    }

    2
  }
}
