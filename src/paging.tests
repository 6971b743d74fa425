// Page numbers, lost pages, and reports that stop early.
import server/scenarios { CommandResult }
import ./fixtures {
  elm_columns, elm_heading, elm_luna, elm_marks, elm_rex, elm_tom, example_marks, example_report,
}
import ./rig { run_extract, with_inputs }

test "a report that stops between two rooms needs review" with scenarios {
  sheet = example_marks.replace("PAGE   1", "PAGE 1 OF 4")
  numbered = example_report
    .replace("PAGE   1", "PAGE 1 OF 4")
    .replace("PAGE   2", "PAGE 2 OF 4")
    .replace("PAGE   3", "PAGE 3 OF 4")

  with_inputs(sheet, numbered.cut_text("ROOM: SMALL PETS").0, () => {
    expect run_extract() == CommandResult {
      exit_code: 1,
      stdout: """
        ROOM       EXTRACTED  PRINTED  CARDS  CHECK
        DOG RUN 1          4        4      2  ok
        CATTERY            3        3      2  ok

        Line 33 is on page 3 of 4, but no page follows:
          |ALDER CREEK ANIMAL SHELTER        KENNEL INVENTORY                    PAGE 3 OF 4
        Line 40 is the last, so the report stops before its total or its closing line:
          |  SUBTOTAL FOR CATTERY:   3

        7 animals, 4 cards. The report needs review.

        """,
    }
  })
}

test "a lost page is noticed under ELM SHELTER 1 OF 3" with scenarios {
  report = """
    ELM SHELTER 1 OF 3
    {elm_columns}
    ROOM: DOGS
    {elm_rex}
    ELM SHELTER 3 OF 3
    {elm_columns}
    {elm_luna}
     SUBTOTAL FOR DOGS: 2
    """

  with_inputs(elm_marks(["ELM SHELTER 1 OF 3"]), report, () => {
    expect run_extract() == CommandResult {
      exit_code: 1,
      stdout: """
        ROOM  EXTRACTED  PRINTED  CARDS  CHECK
        DOGS          2        2      1  ok

        Line 5 is on page 3, but follows page 1:
          |ELM SHELTER 3 OF 3

        No card for REX (line 4): its entry may be cut short.

        2 animals, 1 card. The report needs review.

        """,
    }
  })
}

test "a lost last page is noticed under ELM SHELTER 1 OF 3" with scenarios {
  report = """
    ELM SHELTER 1 OF 3
    {elm_columns}
    ROOM: DOGS
    {elm_rex}
    {elm_luna}
     SUBTOTAL FOR DOGS: 2
    ELM SHELTER 2 OF 3
    {elm_columns}
    ROOM: CATS
    {elm_tom}
     SUBTOTAL FOR CATS: 1
    """

  with_inputs(elm_marks(["ELM SHELTER 1 OF 3"]), report, () => {
    expect run_extract() == CommandResult {
      exit_code: 1,
      stdout: """
        ROOM  EXTRACTED  PRINTED  CARDS  CHECK
        DOGS          2        2      2  ok
        CATS          1        1      1  ok

        Line 7 is on page 2 of 3, but no page follows:
          |ELM SHELTER 2 OF 3

        3 animals, 3 cards. The report needs review.

        """,
    }
  })
}

test "COPY 1 OF 2 counts for nothing where the marks give a page number" with scenarios {
  report = """
    {elm_heading}
    OFFICE COPY 1 OF 2
    {elm_columns}
    ROOM: DOGS
    {elm_rex}
    ELM SHELTER     PAGE 2
    OFFICE COPY 1 OF 2
    {elm_columns}
      ** HOLD: Bite case.
    ELM SHELTER     PAGE 3
    OFFICE COPY 1 OF 2
    {elm_columns}
    {elm_luna}
     SUBTOTAL FOR DOGS: 2
    """

  with_inputs(elm_marks([elm_heading, "OFFICE COPY 1 OF 2"]), report, () => {
    expect run_extract() == CommandResult {
      stdout: """
        ROOM  EXTRACTED  PRINTED  CARDS  CHECK
        DOGS          2        2      1  ok

        2 animals, 1 card. Nothing needs review.

        """,
    }
  })
}
