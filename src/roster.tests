import ./fixtures { example_marks, example_report, extracted, small_marks }

fn roster_of(report: Str) -> Roster { Roster.of_today(extracted(example_marks, report)) }

test "each animal has a card or a reason, in the report's order" {
  roster = roster_of(example_report)
  expect roster.cards.values().map(card => card.title).join(" ")
    == "BISCUIT JUNO MOCHI WALTER CLOVER A104391"
  expect roster.why_not.map((animal, why) => "{animal}: {why}")
    == ["A104377: its status isn't available", "A104402: on hold", "A104415: on hold"]
}

test "a card has its place, and only the cells that are printed on it" {
  card = roster_of(example_report).cards["A104288"]
  expect card.id == "A104288" and card.address == "SMALL PETS S-1"
  expect card.shown.into_cells().join(",")
    == "SMALL PETS,S-1,A104288,CLOVER,RABBIT,HOLLAND LOP,F,1Y,12/08/26,,Litter trained.,,,,no,"
}

test "a room in other letters is the same place, and another kennel isn't" {
  place = roster_of(example_report).cards["A104288"].place
  expect roster_of(example_report.replace("SMALL PETS", "Small-pets")).cards["A104288"].place
    == place
  expect roster_of(example_report.replace("S-1", "S-3")).cards["A104288"].place != place
}

test "a blank kennel leaves the room as the place" {
  expect roster_of(example_report.replace("S-1", "   ")).cards["A104288"].address == "SMALL PETS"
}

test "an animal that's listed twice has its first row's reason" {
  roster = roster_of(example_report.replace("A104415", "A104310"))
  expect roster.why_not.get("A104310") == "it's listed more than once"
  expect not roster.cards.has("A104310")
}

type Piece = Int where 0 <= it < 14

test "a table reads back as its roster, whatever a spreadsheet might make of a note" (
  note: List<Piece>,
) {
  pieces = ["'", "=", "+", "-", "@", ",", ";", "\"", " ", "0", "7", "E", "true", "é"]
  text = note.map(at => pieces[at]).join("")
  today = extracted(example_marks, example_report.replace("Litter trained.", text))
  expect Roster.read(spreadsheet.render(today), today) == Roster.of_today(today)
}

const small_heading =
  "Room,ID,NAME,STATUS,HOLD,Notes,Holds,Available,Why not,Room flagged,Report line"

const rex_row = "A,A100,REX,AVAILABLE,,'=^.^=,,yes,,no,2"

fn small_day() -> Inventory {
  extracted(small_marks, "ROOM: A\nA100  REX   AVAILABLE\n   NOTE: =^.^=\nCOUNT: 1")
}

test "quoting, line endings, a byte-order mark and a formula's guard don't matter" {
  (mark, quote, ending) = (each("", "\u{feff}"), each("", "\""), each("\n", "\r\n", "\r"))
  rows = [small_heading, rex_row.replace("'", each("'", ""))].map(
    row => "{quote}{row.replace(",", "{quote},{quote}")}{quote}"
  )
  file = "{mark}{rows.join(ending)}{ending.repeat(each(0..3))}"
  expect Roster.read(file, small_day()) == Roster.of_today(small_day())
}

fn refusal(file: [u8]) -> Text? {
  _ = Roster.read(file, small_day()) catch BadTable(bad) { return bad.message }
  none
}

test "a table with another heading is refused" {
  heading = each(
    "",
    "Room",
    "{small_heading},X",
    small_heading.replace("ID,NAME", "NAME,ID"),
    small_heading.replace("HOLD", each("AGE (hidden)", "HOLD (hidden) (hidden)")),
    small_heading.replace("Notes", "Notes (hidden)"),
  )
  expect refusal(heading)
    == "doesn't have today's heading, which is {small_heading.replace(",", ", ")}"
}

test "a table that isn't CSV is refused" {
  expect refusal([0xff]) == "can't be read as CSV: it isn't UTF-8"
  expect refusal("{small_heading}\n\"A") == "can't be read as CSV: a quote isn't closed, on line 2"
}

test "a bad row is refused by the number that a spreadsheet gives it" {
  (row, fault) = each(
    ("A", "has too many or too few cells"),
    ("A,A200,TOM,AVAILABLE,,,,no,,no,3,", "has too many or too few cells"),
    ("A,A200,TOM,AVAILABLE,,,,Yes,,no,3", "has an Available that isn't yes or no"),
    ("A,A200,TOM,AVAILABLE,,,,,,no,3", "has an Available that isn't yes or no"),
    ("B,A100,TOM,AVAILABLE,,,,yes,,no,3", "gives a second card to one animal"),
  )

  wrapped = rex_row.replace("'=^.^=", "\"two\nlines\"")
  expect refusal("{small_heading}\r\n{wrapped}\r\n\r\n{row}") == "can't be used: row 4 {fault}"
}

test "an animal may have several rows, if only one has a card" {
  held = rex_row.replace("yes,", "no,on hold")
  roster = Roster.read([small_heading, held, rex_row, held].join("\n"), small_day())
  expect roster.cards.keys() == ["A100"]
}

test "a damaged table causes no panic" (changes: List<(u8, u8)>) {
  var file = copy "{small_heading}\n{rex_row}\n{rex_row.replace("100", "200")}".bytes
  for (at, byte) in changes { file[Int(at) % file.size] = byte }
  _ = refusal(file)
}

test "a table reads back with what its own run hid, whatever today's hides" {
  title = each("BREED", "-", "(hidden)", "B (hidden)")
  sheet = example_marks.replace("BREED     ", title.pad_end(10))
  var monday = extracted(sheet, example_report), tuesday = extracted(sheet, example_report)
  if each(true, false) {
    monday.roles.hide([title, "KENNEL", "STATUS"], monday.columns)
  }

  if each(true, false) { tuesday.roles.hide([title, "AGE"], tuesday.columns) }
  (read, written) = (Roster.read(spreadsheet.render(monday), tuesday), Roster.of_today(monday))
  expect read.cards == written.cards and read.why_not == written.why_not
  expect read.roles.hidden == monday.roles.hidden_details()
}
