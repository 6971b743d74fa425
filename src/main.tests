// Each command, and the files that a run writes.
import server/scenarios { CommandResult, check_concurrent, read_file, run_command, write_file }
import ./fixtures { example_marks, example_report }
import ./rig { names_in, outputs, run_extract, with_inputs, write_report_of_adoptions, written }

test "sheet prints each line beside an empty margin" with scenarios {
  with_inputs(example_marks, example_report, () => {
    write_file("short", "ROOM: A\n\u{c}PAGE 2\n")
    expect run_command("sheet short") == CommandResult {
      stdout: "{marks.instructions}\n            1 |ROOM: A\n            2 |\n            2 |PAGE 2\n",
    }
  })
}

test "sheet has its instructions, and shows tabs and CR LF as they'd print" with scenarios {
  with_inputs("", "ROOM: DOGS\r\nA1001\tREX  \r\n\r\n\u{c}ELM SHELTER     PAGE 2\r\n", () => {
    expect run_command("sheet report") == CommandResult {
      stdout: """
        # Type a mark at the start of a few lines, and leave the rest alone.
        #   page      each different line of a page's heading or footer
        #   room      the headings of two rooms with unlike names
        #   animal    the details of two or three unlike animals, with one available and one on hold
        #   note      the first line of a note, and a line that continues one
        #   subtotal  the subtotals of those two rooms
        # If the report has them:
        #   hold      the first line of a hold
        #   total     the count for the whole report
                    1 |ROOM: DOGS
                    2 |A1001   REX
                    3 |
                    4 |
                    4 |ELM SHELTER     PAGE 2

        """,
    }
  })
}

test "a file that can't be read is named" with scenarios {
  with_inputs(example_marks, example_report, () => {
    expect run_command("sheet x")
      == CommandResult { exit_code: 2, stderr: "kennel: \"x\": no such file or folder\n" }
  })
}

test "learn shows the fixed features" with scenarios {
  with_inputs(example_marks, example_report, () => {
    shown = run_command("learn marks").stdout
    expect shown.contains("\nsubtotal  column 3       SUBTOTAL FOR … : <number>\n")
    expect shown.contains("\nsubtotal  room's name    SUBTOTAL FOR … <number>\n")
    expect shown.contains("\nanimal    columns 8-16   ANIMAL ID, shaped like A9\n")
  })
}

const full_marks = """
  page        1 |ELM SHELTER     PAGE 1
  page        2 |ID     NAME   STATUS
  room        3 |ROOM: DOGS
  animal      4 |A1001  REX    AVAILABLE
  note        5 |    NOTE: Likes long
  note        6 |          walks.
  animal      7 |A1002  LUNA   ADOPTED
  hold        8 |  ** HOLD: Owner is coming.
  subtotal    9 | SUBTOTAL FOR DOGS: 2
  room       10 |ROOM: CATS
  subtotal   11 | SUBTOTAL FOR CATS: 1
  page       12 |    HOLDS: 0
  total      13 |TOTAL ANIMALS: 3
  """

test "learn lists every kind of line, and then the columns" with scenarios {
  with_inputs(full_marks, "", () => {
    expect run_command("learn marks") == CommandResult {
      stdout: """
        KIND      WHERE          FIXED FEATURES
        page      column 1       ELM SHELTER PAGE <number>
        page      column 1       ID NAME STATUS
        page      column 5       HOLDS : 0
        room      column 1       ROOM : …
        note      column 5       NOTE : …
        note      column 11      …
        hold      column 3       * HOLD : …
        subtotal  column 2       SUBTOTAL FOR … : <number>
        total     column 1       TOTAL ANIMAL(S) : <number>
        subtotal  room's name    SUBTOTAL FOR … <number>
        animal    columns 1-5    ID, shaped like A9
        animal    columns 8-11   NAME
        animal    columns 15-23  STATUS

        """,
    }
  })
}

test "classify puts each line's kind in the margin" with scenarios {
  report = """
    ELM SHELTER     PAGE 1
    ID     NAME   STATUS
    ROOM: DOGS
    A1001  REX    AVAILABLE
        HOLDS: 00
        NOTE: Likes long
              walks.
              * COURT ORDER

    A1002  LUNA   AVAILABLE
        HOLDS: 2
    A1003  MAX  Y AVAILABLE
     SUBTOTAL FOR DOGS: 3
    TOTAL ANIMALS: 3
    """

  with_inputs(full_marks, report, () => {
    expect run_command("classify report --marks marks") == CommandResult {
      exit_code: 1,
      stdout: """
        page        1 |ELM SHELTER     PAGE 1
        page        2 |ID     NAME   STATUS
        room        3 |ROOM: DOGS
        animal      4 |A1001  REX    AVAILABLE
        page        5 |    HOLDS: 00
        note        6 |    NOTE: Likes long
        note        7 |          walks.
        hold        8 |          * COURT ORDER
                    9 |
        animal     10 |A1002  LUNA   AVAILABLE
        ?          11 |    HOLDS: 2
        ?          12 |A1003  MAX  Y AVAILABLE
        subtotal   13 | SUBTOTAL FOR DOGS: 3
        total      14 |TOTAL ANIMALS: 3

        """,
    }
  })
}

test "what classify prints can be used as marks" with scenarios {
  with_inputs(example_marks, example_report, () => {
    first = run_command("classify report -m marks")
    expect first.exit_code == 0
    expect first.stdout.contains("\nroom        6 |ROOM: DOG RUN 1\n")
    write_file("all", first.stdout)
    expect run_command("classify report -m all") == first
  })
}

test "classify points out an unclassified line" with scenarios {
  with_inputs(example_marks, example_report, () => {
    write_file("odd", "JAM\n")
    expect run_command("classify odd -m marks")
      == CommandResult { exit_code: 1, stdout: "?           1 |JAM\n" }
  })
}

test "a sheet that nobody has marked is refused" with scenarios {
  with_inputs(example_marks, example_report, () => {
    write_file("unmarked", run_command("sheet report").stdout)
    expect run_command("learn unmarked") == CommandResult {
      exit_code: 2,
      stderr: "kennel: in the marks, no line is marked as 'page'\n",
    }
  })
}

const example_table: [u8] = embed "../examples/animals.csv"

test "extract writes the example's table, and checks its counts" with scenarios {
  with_inputs(example_marks, example_report, () => {
    expect run_extract() == CommandResult {
      stdout: """
        ROOM        EXTRACTED  PRINTED  CARDS  CHECK
        DOG RUN 1           4        4      2  ok
        CATTERY             3        3      2  ok
        SMALL PETS          2        2      2  ok

        9 animals, 6 cards. Nothing needs review.

        """,
    }

    expect read_file("out/animals.csv") == example_table.utf8_lossy()
  })
}

test "a repeated heading in other letters keeps an animal with its hold" with scenarios {
  with_inputs(example_marks, example_report, () => {
    heading = each("Room: Dog Run 1 (continued)", "ROOM: DOG RUN #1, CONT'D")
    write_file("report", example_report.replace("ROOM: DOG RUN 1 (CONTINUED)", heading))
    expect run_extract().exit_code == 0
    expect read_file("out/animals.csv") == example_table.utf8_lossy()
  })
}

test "a smudged animal line flags its room, and withholds the card above it" with scenarios {
  report = example_report.replace("A104310", "A1#43?0")
  with_inputs(example_marks, report, () => {
    expect run_extract() == CommandResult {
      exit_code: 1,
      stdout: """
        ROOM        EXTRACTED  PRINTED  CARDS  CHECK
        DOG RUN 1           3        4      0  FLAGGED
        CATTERY             3        3      2  ok
        SMALL PETS          2        2      2  ok

        Line 10 fits none of the samples:
          |D-02   A1#43?0   JUNO       DOG     GERMAN SHEPHERD  F    5Y 12/11/26 AVAILABLE
        Line 48 gives a total of 9, but the extracted count is 8:
          |TOTAL ANIMALS IN SHELTER:   9

        No card for BISCUIT (line 7): its entry has an unclassified line.
        No card for ROCKET (line 13): on hold; its entry may be cut short.

        8 animals, 4 cards. The report needs review.

        """,
    }
  })
}

test "a shelter can add its own statuses and hold phrases" with scenarios {
  report = example_report.replace("AVAILABLE", "READY")
  with_inputs(example_marks, report, () => {
    command = "extract report -m marks -o out"
    expect run_command(command).stdout.contains("0 cards")
    expect run_command("{command} --available ready").stdout.contains("6 cards")
    expect run_command("{command} --available ready --hold kidney").stdout.contains("5 cards")
    expect run_command("{command} --available .").exit_code == 2
  })
}

test "a total that is too high is reported, and withholds a card at a page break" with scenarios {
  report = """
    ELM SHELTER     PAGE 1
    ID     NAME   STATUS
    ROOM: DOGS
    A1001  REX    READY
    A1002  LUNA   FOSTER
    A1003  MAX    READY
    ELM SHELTER     PAGE 2
    ID     NAME   STATUS
    A1004  BO     AVAILABLE
     SUBTOTAL FOR DOGS: 4
    TOTAL ANIMALS: 5
    """

  with_inputs(full_marks, report, () => {
    expect run_extract("-o out --available ready") == CommandResult {
      exit_code: 1,
      stdout: """
        ROOM  EXTRACTED  PRINTED  CARDS  CHECK
        DOGS          4        4      2  ok

        Line 11 gives a total of 5, but the extracted count is 4:
          |TOTAL ANIMALS: 5
        Line 11 gives a total that's more than the subtotals add up to:
          |TOTAL ANIMALS: 5

        No card for MAX (line 6): its entry may be cut short.

        4 animals, 2 cards. The report needs review.

        """,
    }
  })
}

test "an empty report needs review" with scenarios {
  with_inputs(example_marks, "", () => {
    expect run_extract() == CommandResult {
      exit_code: 1,
      stdout: "No rooms were found.\n\n0 animals, 0 cards. The report needs review.\n",
    }
  })
}

test "an input is never written over" with scenarios {
  with_inputs(example_marks, example_report, () => {
    name = outputs[each(0..outputs.size)]
    (inputs, contents) =
      each(("{name} -m marks", example_report), ("report -m {name}", example_marks))
    write_file(name, contents)
    expect run_command("extract {inputs} -o .") == CommandResult {
      exit_code: 2,
      stderr: "kennel: the output would replace the report or the marks\n",
    }

    expect read_file(name) == contents
  })
}

test "a report in the output folder is never replaced by its cards" with scenarios {
  report = """
    ELM SHELTER     PAGE 1
    ID     NAME   STATUS
    ROOM: DOGS
    A1001  REX    AVAILABLE
     SUBTOTAL FOR DOGS: 1
    TOTAL ANIMALS: 1
    """

  with_inputs(full_marks, "", () => {
    write_file("out/cards.html", report)
    expect run_command("extract out/cards.html --marks marks --out out") == CommandResult {
      exit_code: 2,
      stderr: "kennel: the output would replace the report or the marks\n",
    }

    expect written("out/cards.html") == report
  })
}

test "the available animals get cards, which the next run replaces" with scenarios {
  with_inputs(example_marks, example_report, () => {
    _ = run_extract()
    expect names_in("out/cards.html").join(" ") == "BISCUIT JUNO MOCHI WALTER CLOVER A104391"

    write_report_of_adoptions()
    _ = run_command("extract later -m marks -o out")
    expect names_in("out/cards.html").size == 0
  })
}

test "two runs at once don't mix their table and cards" with scenarios {
  with_inputs(example_marks, example_report, () => {
    write_report_of_adoptions()
    check_concurrent("extract report -m marks -o out", "extract later -m marks -o out")
  })
}

test "whatever fails, old cards aren't left beside a new table" with scenarios {
  with_inputs(example_marks, example_report, () => {
    _ = run_extract()
    write_report_of_adoptions()
    simulate(() => { _ = run_command("extract later -m marks -o out") })

    if read_file("out/cards.html") is not none {
      has_old_table = read_file("out/animals.csv") == example_table.utf8_lossy()
      expect names_in("out/cards.html").size == if has_old_table { 6 } else { 0 }
    }
  })
}
