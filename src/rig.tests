// Runs the real command on a simulated machine. Every test of the command goes through here.
import server/scenarios { CommandResult, read_file, run_command, write_file }
import ./fixtures { names_on_cards }
import ./main

pub const outputs = ["animals.csv", "cards.html", "new-cards.html", "card-changes.txt"]

// The machine starts with two files, "marks" and "report".
pub fn with_inputs(sheet: Str, report: Str, scene: fn()) {
  scenarios.run(main.main, autostart: false, files: [("marks", sheet), ("report", report)], scene)
}

pub fn run_extract(options: Str = "-o out") -> CommandResult {
  run_command("extract report -m marks {options}")
}

// Replaces the report first, as on another day.
pub fn run_extract_on(report: Str, options: Str) -> CommandResult {
  write_file("report", report)
  run_extract(options)
}

pub fn written(path: Str) -> Text { read_file(path) else panic("{path} wasn't written") }

pub fn names_in(page: Str) -> List<Text> { names_on_cards(written(page)) }

// Writes the file "later", which is the report once every animal has been adopted.
pub fn write_report_of_adoptions() {
  write_file("later", written("report").replace("AVAILABLE", "ADOPTED"))
}

// What's printed for a sound report of one room.
pub fn all_is_well(animals: Int, cards: Int) -> CommandResult {
  CommandResult {
    stdout: """
      ROOM  EXTRACTED  PRINTED  CARDS  CHECK
      DOGS          {animals}        {animals}      {cards}  ok

      {animals} animals, {cards} cards. Nothing needs review.

      """,
  }
}
