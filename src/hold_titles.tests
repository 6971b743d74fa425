// The titles of columns of holds.
import server/scenarios { CommandResult, read_file, run_command, write_file }
import ./fixtures { Format, carded, extracted, rex, tom }
import ./marks { BadMarks }
import ./rig { names_in, run_extract, with_inputs }

test "a Y under ON HOLD or QUARANTINE is a hold" {
  format = Format {
    columns: "ID    NAME  STATUS     {each("ON HOLD", "QUARANTINE")}",
    animals: ["{rex}  N", "{tom}  Y"],
  }

  expect format.cards_for(["{rex}  Y", "{tom}  N"]) == ["TOM"]
}

test "a column of holds is read whatever its title, and wherever under it the cells are" {
  title = each("HOLD", "ON HOLD", "HOLD DAYS", "ON VET HLD", "QUARANTINE", "NOT FOR ADOPTION")
  gap = " ".repeat(each(1, 2))
  offset = gap + " ".repeat(each(0..title.size))
  free = "{tom}{offset}{each("", "N", "-")}"
  held = "{rex}{offset}Y"
  format = Format {
    columns: "ID    NAME  STATUS   {gap}{title}",
    animals: if each(true, false) { [free, held] } else { [free] },
  }

  expect format.cards_for([held, free]) == ["TOM"]
}

// Who gets a card under this heading, if only Rex has something in the last column.
fn cards_under(heading: [Text]) -> List<Text> {
  animals: List<Text> = ["{rex}  01/15/27", tom]
  rows = heading + ["room|ROOM: A", "subtotal|COUNT: 2"] + animals.map(line => "animal|{line}")
  carded(extracted(rows.join("\n"), "ROOM: A\n{animals.join("\n")}\nCOUNT: 2"))
}

test "however a column of holds is titled on two lines, it's refused or read" {
  (hold_word, other_word) = each(
    ("HOLD", "UNTIL"),
    ("Hld.", "DATE"),
    ("Held", "for"),
    ("QUARANTINE", "ENDS"),
    ("NOT AVAIL", "BEFORE"),
  )
  names = "ID    NAME  STATUS     "
  hold_row = "page|{each("", "PET").pad_end(names.size)}{hold_word}"
  names_row = "page|{names}{other_word}"
  titles: List<Text> = if each(true, false) { [hold_row, names_row] } else { [names_row, hold_row] }

  // Rows with no mark don't part them, and the names may be marked on an earlier page too.
  earlier = each("# Shelter", "page|PAGE 1", "{names_row}\npage|PAGE 2")
  sheet = "{earlier}\n{titles.join(each("\n", "\n  3 |\n"))}".lines().map(row => "{row}")
  line = 1 + (sheet.find(hold_row) else panic("it's in the sheet"))
  expect cards_under(sheet) fails BadMarks {
    message: "line {line} may be part of the title of a column of holds: "
      + "put the whole column names on one row marked 'columns'",
  }

  expect cards_under(sheet + ["columns|{names}{hold_word} {other_word}"]) == ["TOM"]
}

test "a heading is accepted if no page row beside its column names speaks of holds" {
  expect cards_under(["page|PET", "page|ID    NAME  STATUS     HOLD"]) == ["TOM"]

  names = "page|ID    NAME  STATUS     INTAKE"
  between = each("page|THRESHOLD SHELTER", "hold|  HOLD: bite", "note|   held for vet")
  expect cards_under(["page|HOLDS: NONE", between, names, between, "page|HOLDS: NONE"])
    == ["REX", "TOM"]
}

test "a column beside HOLD stays its own, if it's always filled or a hold is marked" {
  columns = "ID    NAME  STATUS    FIX HOLD"
  for marked in [[rex + " S", tom + " S"], [rex + " S   Y", tom + " N"]] {
    format = Format { columns, animals: copy marked[..] }
    expect format.cards_for(["{rex} S   Y", "{tom} S"]) == ["TOM"]
  }
}

const two_line_titles = """
  ELM SHELTER     PAGE 1
  ANIMAL                         HOLD
  ID     NAME    SEX  STATUS     UNTIL
  ROOM: DOGS
  A1001  REX     M    AVAILABLE
  A1002  LUNA    F    AVAILABLE  01/15/27
   SUBTOTAL FOR DOGS: 2
  """

test "HOLD over UNTIL is refused until the column names are on one row" with scenarios {
  kinds = ["page", "page", "page", "room", "animal", "animal", "subtotal"]
  var sheet = "# Elm Shelter\n"
  for at, line in two_line_titles.lines() { sheet.add("{kinds[at]}|{line}\n") }

  with_inputs(sheet, two_line_titles, () => {
    command = each("extract report -m marks -o out", "classify report -m marks", "learn marks")
    expect run_command(command) == CommandResult {
      exit_code: 2,
      stderr: "kennel: in the marks, line 3 may be part of the title of a column of holds: "
        + "put the whole column names on one row marked 'columns'\n",
    }

    expect read_file("out/animals.csv") is none and read_file("out/cards.html") is none

    write_file("marks", "{sheet}columns|ID     NAME    SEX  STATUS     HOLD UNTIL\n")
    expect run_extract() == CommandResult {
      stdout: """
        ROOM  EXTRACTED  PRINTED  CARDS  CHECK
        DOGS          2        2      1  ok

        2 animals, 1 card. Nothing needs review.

        """,
    }

    expect names_in("out/cards.html").join(" ") == "REX"
  })
}
