// The command line and the files. No other module uses a port.
import cli
import io
import ./marks
import ./printout

// Recovers animal records from a shelter's paged inventory report.
data Options { command: Command }

type Command =
  | sheet(report: cli.File)  // print a report with a margin to mark sample lines in

Options is cli.Cli { command as "COMMAND" }

fn print_sheet(report: cli.File) -> u8 {
  lines = printout.read(io.read(report.path()))
  Console.print(marks.instructions)
  for line in lines { Console.print(marks.sheet_row("", line)) }

  0
}

fn run(command: Command) -> u8 {
  match command {
    :sheet(report) => print_sheet(report)
  }
}

fn main() -> u8 {
  options = cli.read<Options>("kennel") catch e { return cli.report(e) }
  run(options.command) catch e { io.report(2, "kennel: {e}") }
}
