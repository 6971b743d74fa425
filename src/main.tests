// Each command on the example report, and the files that a run writes.
import server/scenarios { CommandResult, check_concurrent, read_file, run_command, write_file }
import ./fixtures { example_marks, example_report }
import ./rig { names_in, outputs, run_extract, with_inputs, write_report_of_adoptions, written }

test "sheet prints each line beside an empty margin" with scenarios {
  with_inputs(example_marks, example_report, () => {
    write_file("short", "ROOM: A\n\u{c}PAGE 2\n")
    expect run_command("sheet short") == CommandResult {
      stdout: "{marks.instructions}\n            1 |ROOM: A\n            2 |\n            2 |PAGE 2\n",
    }
  })
}

test "a file that can't be read is named" with scenarios {
  with_inputs(example_marks, example_report, () => {
    expect run_command("sheet x")
      == CommandResult { exit_code: 2, stderr: "kennel: \"x\": no such file or folder\n" }
  })
}

test "learn shows the fixed features" with scenarios {
  with_inputs(example_marks, example_report, () => {
    shown = run_command("learn marks").stdout
    expect shown.contains("\nsubtotal  column 3       SUBTOTAL FOR … : <number>\n")
    expect shown.contains("\nsubtotal  room's name    SUBTOTAL FOR … <number>\n")
    expect shown.contains("\nanimal    columns 8-16   ANIMAL ID, shaped like A9\n")
  })
}

test "what classify prints can be used as marks" with scenarios {
  with_inputs(example_marks, example_report, () => {
    first = run_command("classify report -m marks")
    expect first.exit_code == 0
    expect first.stdout.contains("\nroom        6 |ROOM: DOG RUN 1\n")
    write_file("all", first.stdout)
    expect run_command("classify report -m all") == first
  })
}

test "classify points out an unclassified line" with scenarios {
  with_inputs(example_marks, example_report, () => {
    write_file("odd", "JAM\n")
    expect run_command("classify odd -m marks")
      == CommandResult { exit_code: 1, stdout: "?           1 |JAM\n" }
  })
}

test "a sheet that nobody has marked is refused" with scenarios {
  with_inputs(example_marks, example_report, () => {
    write_file("unmarked", run_command("sheet report").stdout)
    expect run_command("learn unmarked") == CommandResult {
      exit_code: 2,
      stderr: "kennel: in the marks, no line is marked as 'page'\n",
    }
  })
}

const example_table: [u8] = embed "../examples/animals.csv"

test "extract writes the example's table, and checks its counts" with scenarios {
  with_inputs(example_marks, example_report, () => {
    expect run_extract() == CommandResult {
      stdout: """
        ROOM        EXTRACTED  PRINTED  CARDS  CHECK
        DOG RUN 1           4        4      2  ok
        CATTERY             3        3      2  ok
        SMALL PETS          2        2      2  ok

        9 animals, 6 cards. Nothing needs review.

        """,
    }

    expect read_file("out/animals.csv") == example_table.utf8_lossy()
  })
}

test "a repeated heading in other letters keeps an animal with its hold" with scenarios {
  with_inputs(example_marks, example_report, () => {
    heading = each("Room: Dog Run 1 (continued)", "ROOM: DOG RUN #1, CONT'D")
    write_file("report", example_report.replace("ROOM: DOG RUN 1 (CONTINUED)", heading))
    expect run_extract().exit_code == 0
    expect read_file("out/animals.csv") == example_table.utf8_lossy()
  })
}

test "a smudged animal line flags its room, and withholds the card above it" with scenarios {
  report = example_report.replace("A104310", "A1#43?0")
  with_inputs(example_marks, report, () => {
    expect run_extract() == CommandResult {
      exit_code: 1,
      stdout: """
        ROOM        EXTRACTED  PRINTED  CARDS  CHECK
        DOG RUN 1           3        4      0  FLAGGED
        CATTERY             3        3      2  ok
        SMALL PETS          2        2      2  ok

        Line 10 fits none of the samples:
          |D-02   A1#43?0   JUNO       DOG     GERMAN SHEPHERD  F    5Y 12/11/26 AVAILABLE
        Line 48 gives a total of 9, but the extracted count is 8:
          |TOTAL ANIMALS IN SHELTER:   9

        No card for BISCUIT (line 7): its entry has an unclassified line.
        No card for ROCKET (line 13): on hold; its entry may be cut short.

        8 animals, 4 cards. The report needs review.

        """,
    }
  })
}

test "a subtotal that names another room flags the room above it" with scenarios {
  report = example_report.replace("SUBTOTAL FOR CATTERY", "SUBTOTAL FOR BARN")
  with_inputs(example_marks, report, () => {
    expect run_extract() == CommandResult {
      exit_code: 1,
      stdout: """
        ROOM          EXTRACTED  PRINTED  CARDS  CHECK
        DOG RUN 1             4        4      2  ok
        CATTERY               3     none      1  FLAGGED
        (no heading)          0        3      0  FLAGGED
        SMALL PETS            2        2      2  ok

        Line 40 is the subtotal of a different room from the one above it:
          |  SUBTOTAL FOR BARN:   3

        No card for WALTER (line 31): its entry may be cut short.

        9 animals, 5 cards. The report needs review.

        """,
    }
  })
}

test "a shelter can add its own statuses and hold phrases" with scenarios {
  report = example_report.replace("AVAILABLE", "READY")
  with_inputs(example_marks, report, () => {
    command = "extract report -m marks -o out"
    expect run_command(command).stdout.contains("0 cards")
    expect run_command("{command} --available ready").stdout.contains("6 cards")
    expect run_command("{command} --available ready --hold kidney").stdout.contains("5 cards")
    expect run_command("{command} --available .").exit_code == 2
  })
}

test "an empty report needs review" with scenarios {
  with_inputs(example_marks, "", () => {
    expect run_extract() == CommandResult {
      exit_code: 1,
      stdout: "No rooms were found.\n\n0 animals, 0 cards. The report needs review.\n",
    }
  })
}

test "a report that stops between two rooms needs review" with scenarios {
  with_inputs(example_marks, example_report, () => {
    numbered = example_report
      .replace("PAGE   1", "PAGE 1 OF 4")
      .replace("PAGE   2", "PAGE 2 OF 4")
      .replace("PAGE   3", "PAGE 3 OF 4")
    write_file("marks", example_marks.replace("PAGE   1", "PAGE 1 OF 4"))
    write_file("report", numbered.cut_text("ROOM: SMALL PETS").0)
    expect run_extract() == CommandResult {
      exit_code: 1,
      stdout: """
        ROOM       EXTRACTED  PRINTED  CARDS  CHECK
        DOG RUN 1          4        4      2  ok
        CATTERY            3        3      2  ok

        Line 33 is on page 3 of 4, but no page follows:
          |ALDER CREEK ANIMAL SHELTER        KENNEL INVENTORY                    PAGE 3 OF 4
        Line 40 is the last, so the report stops before its total or its closing line:
          |  SUBTOTAL FOR CATTERY:   3

        7 animals, 4 cards. The report needs review.

        """,
    }
  })
}

test "an input is never written over" with scenarios {
  with_inputs(example_marks, example_report, () => {
    name = outputs[each(0..outputs.size)]
    (inputs, contents) =
      each(("{name} -m marks", example_report), ("report -m {name}", example_marks))
    write_file(name, contents)
    expect run_command("extract {inputs} -o .") == CommandResult {
      exit_code: 2,
      stderr: "kennel: the output would replace the report or the marks\n",
    }

    expect read_file(name) == contents
  })
}

test "the available animals get cards, which the next run replaces" with scenarios {
  with_inputs(example_marks, example_report, () => {
    _ = run_extract()
    expect names_in("out/cards.html").join(" ") == "BISCUIT JUNO MOCHI WALTER CLOVER A104391"

    write_report_of_adoptions()
    _ = run_command("extract later -m marks -o out")
    expect names_in("out/cards.html").size == 0
  })
}

test "two runs at once don't mix their table and cards" with scenarios {
  with_inputs(example_marks, example_report, () => {
    write_report_of_adoptions()
    check_concurrent("extract report -m marks -o out", "extract later -m marks -o out")
  })
}

test "whatever fails, old cards aren't left beside a new table" with scenarios {
  with_inputs(example_marks, example_report, () => {
    _ = run_extract()
    write_report_of_adoptions()
    simulate(() => { _ = run_command("extract later -m marks -o out") })

    if read_file("out/cards.html") is not none {
      has_old_table = read_file("out/animals.csv") == example_table.utf8_lossy()
      expect names_in("out/cards.html").size == if has_old_table { 6 } else { 0 }
    }
  })
}

const two_line_titles = """
  ELM SHELTER     PAGE 1
  ANIMAL                         HOLD
  ID     NAME    SEX  STATUS     UNTIL
  ROOM: DOGS
  A1001  REX     M    AVAILABLE
  A1002  LUNA    F    AVAILABLE  01/15/27
   SUBTOTAL FOR DOGS: 2
  """

test "HOLD over UNTIL is refused until the column names are on one row" with scenarios {
  kinds = ["page", "page", "page", "room", "animal", "animal", "subtotal"]
  var sheet = "# Elm Shelter\n"
  for at, line in two_line_titles.lines() { sheet.add("{kinds[at]}|{line}\n") }

  with_inputs(sheet, two_line_titles, () => {
    command = each("extract report -m marks -o out", "classify report -m marks", "learn marks")
    expect run_command(command) == CommandResult {
      exit_code: 2,
      stderr: "kennel: in the marks, line 3 may be part of the title of a column of holds: "
        + "put the whole column names on one row marked 'columns'\n",
    }

    expect read_file("out/animals.csv") is none and read_file("out/cards.html") is none

    write_file("marks", "{sheet}columns|ID     NAME    SEX  STATUS     HOLD UNTIL\n")
    expect run_extract() == CommandResult {
      stdout: """
        ROOM  EXTRACTED  PRINTED  CARDS  CHECK
        DOGS          2        2      1  ok

        2 animals, 1 card. Nothing needs review.

        """,
    }

    expect names_in("out/cards.html").join(" ") == "REX"
  })
}

const elm_heading = "ELM SHELTER     PAGE 1"
const elm_columns = "ID     NAME    SEX  STATUS"
const elm_rex = "A1001  REX     M    AVAILABLE"
const elm_luna = "A1002  LUNA    F    AVAILABLE"
const elm_tom = "A1003  TOM     M    AVAILABLE"

// `heading` is the marked lines above the column names.
fn elm_marks(heading: [Str] = [elm_heading]) -> Text {
  heading.map(line => "page|{line}\n").join("") + """
    page    |{elm_columns}
    room    |ROOM: DOGS
    animal  |{elm_rex}
    note    |    NOTE: Likes long
    note    |          walks.
    animal  |{elm_luna}
    hold    |  ** HOLD: Owner is coming.
    subtotal| SUBTOTAL FOR DOGS: 2
    room    |ROOM: CATS
    animal  |{elm_tom}
    subtotal| SUBTOTAL FOR CATS: 1
    """
}

test "a hold under a room's heading withholds the room's cards" with scenarios {
  report = """
    {elm_heading}
    {elm_columns}
    ROOM: DOGS
      ** HOLD: Parvo exposure, whole room.
    {elm_rex}
    {elm_luna}
     SUBTOTAL FOR DOGS: 2
    ROOM: CATS
    {elm_tom}
     SUBTOTAL FOR CATS: 1
    """

  with_inputs(elm_marks(), report, () => {
    expect run_extract() == CommandResult {
      exit_code: 1,
      stdout: """
        ROOM  EXTRACTED  PRINTED  CARDS  CHECK
        DOGS          2        2      0  ok
        CATS          1        1      1  ok

        Line 4 is a note or a hold with no animal above it:
          |  ** HOLD: Parvo exposure, whole room.

        No card for REX (line 5): its room may be on hold.
        No card for LUNA (line 6): its room may be on hold.

        3 animals, 1 card. The report needs review.

        """,
    }

    expect names_in("out/cards.html").join(" ") == "TOM"
    expect written("out/animals.csv").lines().get(1)
      == "DOGS,A1001,REX,M,AVAILABLE,,,no,its room may be on hold,no,5"
  })
}

test "so does a hold after its subtotal" with scenarios {
  report = """
    {elm_heading}
    {elm_columns}
    ROOM: DOGS
    {elm_rex}
    {elm_luna}
      ** HOLD: Owner is coming.
     SUBTOTAL FOR DOGS: 2
      ** HOLD: Bite case.
    ROOM: CATS
    {elm_tom}
     SUBTOTAL FOR CATS: 1
    """

  with_inputs(elm_marks(), report, () => {
    expect run_extract() == CommandResult {
      exit_code: 1,
      stdout: """
        ROOM  EXTRACTED  PRINTED  CARDS  CHECK
        DOGS          2        2      0  ok
        CATS          1        1      1  ok

        Line 8 is a note or a hold with no animal above it:
          |  ** HOLD: Bite case.

        No card for REX (line 4): its room may be on hold.
        No card for LUNA (line 5): on hold; its room may be on hold.

        3 animals, 1 card. The report needs review.

        """,
    }
  })
}

test "so does a hold after a misnamed subtotal" with scenarios {
  report = """
    {elm_heading}
    {elm_columns}
    ROOM: DOGS
    {elm_rex}
    {elm_luna}
     SUBTOTAL FOR BARN: 2
      ** HOLD: Parvo exposure.
    ROOM: CATS
    {elm_tom}
     SUBTOTAL FOR CATS: 1
    """

  with_inputs(elm_marks(), report, () => {
    expect run_extract() == CommandResult {
      exit_code: 1,
      stdout: """
        ROOM          EXTRACTED  PRINTED  CARDS  CHECK
        DOGS                  2     none      0  FLAGGED
        (no heading)          0        2      0  FLAGGED
        CATS                  1        1      1  ok

        Line 6 is the subtotal of a different room from the one above it:
          | SUBTOTAL FOR BARN: 2
        Line 7 is a note or a hold with no animal above it:
          |  ** HOLD: Parvo exposure.

        No card for REX (line 4): its room may be on hold.
        No card for LUNA (line 5): its entry may be cut short; its room may be on hold.

        3 animals, 1 card. The report needs review.

        """,
    }
  })
}

test "so does a note with no animal above it, if it has a hold phrase" with scenarios {
  report = """
    {elm_heading}
    {elm_columns}
    ROOM: DOGS
        NOTE: These dogs are not
    ELM SHELTER     PAGE 2
    {elm_columns}
    ROOM: DOGS (CONTINUED)
              available until Monday.
    {elm_rex}
    {elm_luna}
     SUBTOTAL FOR DOGS: 2
    ROOM: CATS
        NOTE: Mop at noon.
    {elm_tom}
     SUBTOTAL FOR CATS: 1
    """

  with_inputs(elm_marks(), report, () => {
    expect run_extract() == CommandResult {
      exit_code: 1,
      stdout: """
        ROOM  EXTRACTED  PRINTED  CARDS  CHECK
        DOGS          2        2      0  ok
        CATS          1        1      1  ok

        Line 4 is a note or a hold with no animal above it:
          |    NOTE: These dogs are not
        Line 8 is a note or a hold with no animal above it:
          |          available until Monday.
        Line 13 is a note or a hold with no animal above it:
          |    NOTE: Mop at noon.

        No card for REX (line 9): its room may be on hold.
        No card for LUNA (line 10): its room may be on hold.

        3 animals, 1 card. The report needs review.

        """,
    }

    expect run_extract("-o out --hold mop").exit_code == 1
    expect names_in("out/cards.html").size == 0
  })
}

test "a lost page is noticed under ELM SHELTER 1 OF 3" with scenarios {
  report = """
    ELM SHELTER 1 OF 3
    {elm_columns}
    ROOM: DOGS
    {elm_rex}
    ELM SHELTER 3 OF 3
    {elm_columns}
    {elm_luna}
     SUBTOTAL FOR DOGS: 2
    """

  with_inputs(elm_marks(["ELM SHELTER 1 OF 3"]), report, () => {
    expect run_extract() == CommandResult {
      exit_code: 1,
      stdout: """
        ROOM  EXTRACTED  PRINTED  CARDS  CHECK
        DOGS          2        2      1  ok

        Line 5 is on page 3, but follows page 1:
          |ELM SHELTER 3 OF 3

        No card for REX (line 4): its entry may be cut short.

        2 animals, 1 card. The report needs review.

        """,
    }
  })
}

test "so is a lost last page" with scenarios {
  report = """
    ELM SHELTER 1 OF 3
    {elm_columns}
    ROOM: DOGS
    {elm_rex}
    {elm_luna}
     SUBTOTAL FOR DOGS: 2
    ELM SHELTER 2 OF 3
    {elm_columns}
    ROOM: CATS
    {elm_tom}
     SUBTOTAL FOR CATS: 1
    """

  with_inputs(elm_marks(["ELM SHELTER 1 OF 3"]), report, () => {
    expect run_extract() == CommandResult {
      exit_code: 1,
      stdout: """
        ROOM  EXTRACTED  PRINTED  CARDS  CHECK
        DOGS          2        2      2  ok
        CATS          1        1      1  ok

        Line 7 is on page 2 of 3, but no page follows:
          |ELM SHELTER 2 OF 3

        3 animals, 3 cards. The report needs review.

        """,
    }
  })
}

test "COPY 1 OF 2 counts for nothing where the marks give a page number" with scenarios {
  report = """
    {elm_heading}
    OFFICE COPY 1 OF 2
    {elm_columns}
    ROOM: DOGS
    {elm_rex}
    ELM SHELTER     PAGE 2
    OFFICE COPY 1 OF 2
    {elm_columns}
      ** HOLD: Bite case.
    ELM SHELTER     PAGE 3
    OFFICE COPY 1 OF 2
    {elm_columns}
    {elm_luna}
     SUBTOTAL FOR DOGS: 2
    """

  with_inputs(elm_marks([elm_heading, "OFFICE COPY 1 OF 2"]), report, () => {
    expect run_extract() == CommandResult {
      stdout: """
        ROOM  EXTRACTED  PRINTED  CARDS  CHECK
        DOGS          2        2      1  ok

        2 animals, 1 card. Nothing needs review.

        """,
    }
  })
}
