// The titles of columns of holds.
import server/scenarios { CommandResult, read_file, run_command, write_file }
import ./rig { names_in, run_extract, with_inputs }

const two_line_titles = """
  ELM SHELTER     PAGE 1
  ANIMAL                         HOLD
  ID     NAME    SEX  STATUS     UNTIL
  ROOM: DOGS
  A1001  REX     M    AVAILABLE
  A1002  LUNA    F    AVAILABLE  01/15/27
   SUBTOTAL FOR DOGS: 2
  """

test "HOLD over UNTIL is refused until the column names are on one row" with scenarios {
  kinds = ["page", "page", "page", "room", "animal", "animal", "subtotal"]
  var sheet = "# Elm Shelter\n"
  for at, line in two_line_titles.lines() { sheet.add("{kinds[at]}|{line}\n") }

  with_inputs(sheet, two_line_titles, () => {
    command = each("extract report -m marks -o out", "classify report -m marks", "learn marks")
    expect run_command(command) == CommandResult {
      exit_code: 2,
      stderr: "kennel: in the marks, line 3 may be part of the title of a column of holds: "
        + "put the whole column names on one row marked 'columns'\n",
    }

    expect read_file("out/animals.csv") is none and read_file("out/cards.html") is none

    write_file("marks", "{sheet}columns|ID     NAME    SEX  STATUS     HOLD UNTIL\n")
    expect run_extract() == CommandResult {
      stdout: """
        ROOM  EXTRACTED  PRINTED  CARDS  CHECK
        DOGS          2        2      1  ok

        2 animals, 1 card. Nothing needs review.

        """,
    }

    expect names_in("out/cards.html").join(" ") == "REX"
  })
}
