// The command line and the files. No other module uses a port.
import cli
import io
import system
import ./cards
import ./changes { Changes }
import ./inventory { Inventory }
import ./layout { Layout }
import ./marks { BadMarks }
import ./policy { Policy }
import ./printout
import ./roles { CannotHide }
import ./roster { BadTable }
import ./spreadsheet
import ./summary
import ./wording

table Exit     | code: u8 {
  clean        | 0
  needs_review | 1
  failed       | 2
}

table Output   | file_name: Str {
  animals      | "animals.csv"
  cards        | "cards.html"
  new_cards    | "new-cards.html"
  card_changes | "card-changes.txt"
}

// Recovers animal records from a shelter's paged inventory report.
data Options { command: Command }

type Command =
  | sheet(report: cli.File)               // print a report with a margin to mark sample lines in
  | learn(marks: cli.File)                // show the fixed features of the marked lines
  | classify(report: cli.File, Classify)  // print a report with each line's kind in the margin
  | extract(report: cli.File, Extract)    // write the table and the cards, and check the counts

data Classify {
  marks: cli.File,  // the sheet with the marked lines
}

data Extract {
  marks: cli.File,             // the sheet with the marked lines
  out: cli.File,               // the folder for animals.csv, cards.html and any changes
  since: cli.File?,            // an earlier run's animals.csv, to list the cards that have changed
  hidden: List<Text>,          // the title of a column to leave off the cards
  statuses: List<Phrase>,      // another status that means available
  hold_phrases: List<Phrase>,  // another phrase that means a hold
}

type Phrase = Text where not wording.plain_words(it).is_empty(), "needs a letter or a digit"

type OutputIsInput {}

Options is cli.Cli { command as "COMMAND" }
Classify is cli.Cli { marks as "-m --marks FILE" }

Extract is cli.Cli {
  marks as "-m --marks FILE",
  out as "-o --out FOLDER",
  since as "--since TABLE",
  hidden as "--hide COLUMN",
  statuses as "--available STATUS",
  hold_phrases as "--hold PHRASE"
}

fn read_layout(sheet: cli.File) -> Layout { Layout.learn(marks.parse(io.read(sheet.path()))) }

fn print_sheet(report: cli.File) -> Exit {
  lines = printout.read(io.read(report.path()))
  Console.print(marks.instructions)
  for line in lines { Console.print(marks.sheet_row("", line)) }

  :clean
}

fn print_features(sheet: cli.File) -> Exit {
  Console.print(read_layout(sheet).describe().trim_end())
  :clean
}

fn print_classified(report: cli.File, options: Classify) -> Exit {
  lines = read_layout(options.marks).classify(io.read(report.path()))
  for line in lines { Console.print(marks.sheet_row(line.mark(), line.printed)) }

  if lines.any(line => line.is_unclassified()) { :needs_review } else { :clean }
}

fn extract(report: cli.File, options: Extract) -> Exit {
  learned = read_layout(options.marks)
  lines = learned.classify(io.read(report.path()))
  var found = Inventory.extract(lines, learned, Policy(options.statuses, options.hold_phrases))
  found.roles.hide(options.hidden, found.columns)
  changes: Changes? = if options.since is some(table) { changes_since(table, found) } else { none }
  protect_inputs(report, options)
  save(found, changes, options.out.path())
  Console.print(summary.render(found, changes))

  if found.needs_review() { :needs_review } else { :clean }
}

fn changes_since(table: cli.File, today: Inventory) -> Changes {
  file = io.read(table.path()) catch e { fail BadTable { message: "can't be read: {e}" } }
  Changes.since(file, today)
}

fn Output.path(self, folder: Path) -> Path { "{folder}/{@file_name}" }

// Every run replaces or removes every output.
fn is_output(input: cli.File, folder: Path) -> Bool {
  Output.all.any(output => io.is_same_file(input.path(), output.path(folder)))
}

fn protect_inputs(report: cli.File, options: Extract) {
  folder = options.out.path()
  if is_output(report, folder) or is_output(options.marks, folder) { fail OutputIsInput {} }

  // Staff who mend their marks and run again still need it.
  if options.since is some(table) and is_output(table, folder) {
    fail BadTable { message: "would be replaced by this run: give --out another folder" }
  }
}

fn save(found: Inventory, changes: Changes?, folder: Path) {
  io.make_folders(folder)
  _lock = io.lock("{folder}/")

  // These go first, so that a run that dies can't leave them beside a newer table. The list is the
  // first to go and the last to be written, so it's never there without its cards.
  for stale in [Output.card_changes, :new_cards, :cards] { io.remove(stale.path(folder)) }

  io.save(Output.animals.path(folder), spreadsheet.render(found))
  io.save(Output.cards.path(folder), cards.render(found).text())
  if changes is some(listed) {
    io.save(Output.new_cards.path(folder), cards.render_new(found, listed).text())
    io.save(Output.card_changes.path(folder), summary.card_changes(listed))
  }
}

fn run(command: Command) -> Exit {
  match command {
    :sheet(report) => print_sheet(report)
    :learn(sheet) => print_features(sheet)
    :classify(report, options) => print_classified(report, options)
    :extract(report, options) => extract(report, options)
  }
}

fn main() -> u8 {
  options = cli.read<Options>("kennel") catch e { return cli.report(e) }
  exit = run(options.command) catch e {
    message = match e {
      BadMarks(bad) => "in the marks, {bad.message}"
      BadTable(bad) => "the earlier table {bad.message}"
      CannotHide(bad) => bad.message
      OutputIsInput(_) => "the output would replace the report or the marks"
      io.Error(error) => "{error}"
    }

    return io.report(Exit.failed.code, "kennel: {system.unquoted_line(message)}")
  }

  exit.code
}
