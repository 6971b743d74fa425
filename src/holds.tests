// The ways in which a report can show a hold, from its marks to its cards.
import server/scenarios { CommandResult }
import ./rig { names_in, run_extract, with_inputs, written }

// What's printed for a sound report of one room.
fn all_is_well(animals: Int, cards: Int) -> CommandResult {
  CommandResult {
    stdout: """
      ROOM  EXTRACTED  PRINTED  CARDS  CHECK
      DOGS          {animals}        {animals}      {cards}  ok

      {animals} animals, {cards} cards. Nothing needs review.

      """,
  }
}

test "a line with the marked holds' stars is a hold, and so is one with HLD" with scenarios {
  sheet = """
    page        1 |ELM SHELTER     PAGE 1
    page        2 |ID     NAME   STATUS
    room        3 |ROOM: DOGS
    animal      4 |A1001  REX    AVAILABLE
    note        5 |    Likes long walks.
    hold        6 |    ** BITE CASE **
    animal      7 |A1002  LUNA   AVAILABLE
    hold        8 |    ** OWNER COMING **
    subtotal    9 | SUBTOTAL FOR DOGS: 2
    """

  report = """
    ELM SHELTER     PAGE 1
    ID     NAME   STATUS
    ROOM: DOGS
    A1001  REX    AVAILABLE
        ** BITE CASE **
    A1002  LUNA   AVAILABLE
        Likes long walks.
    A1003  MAX    AVAILABLE
        ** COURT ORDER **
    A1004  BO     AVAILABLE
        BITE HLD: to 01/15
    A1005  PIP    AVAILABLE
        - Good with cats.
     SUBTOTAL FOR DOGS: 5
    """

  with_inputs(sheet, report, () => {
    expect run_extract() == all_is_well(5, 2)
    expect names_in("out/cards.html") == ["LUNA", "PIP"]
    expect written("out/animals.csv").contains("MAX,AVAILABLE,,COURT ORDER **,no,on hold,")
  })
}

test "a hold phrase counts when it wraps out of a cell, or onto a labeled line" with scenarios {
  sheet = """
    page        1 |ELM SHELTER     PAGE 1
    page        2 |ID     NAME   STATUS     REMARKS
    room        3 |ROOM: DOGS
    animal      4 |A1001  REX    AVAILABLE  Likes long walks and
    note        5 |                         squeaky toys.
    animal      6 |A1002  LUNA   AVAILABLE  Shy.
    note        7 |    NOTE: Likes long
    note        8 |    NOTE (CONT): walks.
    subtotal    9 | SUBTOTAL FOR DOGS: 2
    """

  report = """
    ELM SHELTER     PAGE 1
    ID     NAME   STATUS     REMARKS
    ROOM: DOGS
    A1001  REX    AVAILABLE  On a diet. Do not
                             feed treats.
    A1002  LUNA   AVAILABLE  Bit a child. Do not
                             adopt.
    A1003  MAX    AVAILABLE  Shy.
        NOTE: Bit a child. Do not
    ELM SHELTER     PAGE 2
    ID     NAME   STATUS     REMARKS
    ROOM: DOGS (CONTINUED)
        NOTE (CONT): adopt.
    A1004  BO     AVAILABLE  Friendly.
     SUBTOTAL FOR DOGS: 4
    """

  with_inputs(sheet, report, () => {
    expect run_extract() == all_is_well(4, 2)
    expect names_in("out/cards.html") == ["REX", "BO"]
    expect written("out/animals.csv").contains(",REMARKS: Bit a child. Do not adopt.,no,on hold,")
    expect written("out/animals.csv").contains(",Note: Bit a child. Do not NOTE (CONT): adopt.,no,")
  })
}

const aged_marks = """
  page        1 |ELM SHELTER     PAGE 1
  page        2 |ID     NAME        AGE  HOLD  STATUS
  room        3 |ROOM: DOGS
  animal      4 |A1001  REX         3Y   N     AVAILABLE
  animal      5 |A1002  LUNA        3Y   Y     AVAILABLE
  subtotal    6 | SUBTOTAL FOR DOGS: 2
  """

const zoe = "A1003  ZOË        2Y   Y     AVAILABLE"

const report_with_zoe = """
  ELM SHELTER     PAGE 1
  ID     NAME        AGE  HOLD  STATUS
  ROOM: DOGS
  A1001  REX         3Y   N     AVAILABLE
  A1002  LUNA        3Y   Y     AVAILABLE
  {zoe}
  A1004  LITTLE BIT  1Y   N     AVAILABLE
   SUBTOTAL FOR DOGS: 4
  """

test "a line whose Y is one place to the left of HOLD is reported" with scenarios {
  with_inputs(aged_marks, report_with_zoe, () => {
    expect run_extract() == CommandResult {
      exit_code: 1,
      stdout: """
        ROOM  EXTRACTED  PRINTED  CARDS  CHECK
        DOGS          3        4      2  FLAGGED

        Line 6 fits none of the samples:
          |{zoe}

        No card for LUNA (line 5): on hold; its entry has an unclassified line.

        3 animals, 2 cards. The report needs review.

        """,
    }

    expect names_in("out/cards.html") == ["REX", "LITTLE BIT"]
  })
}

test "once that line is marked, its Y is a hold" with scenarios {
  with_inputs("{aged_marks}\nanimal|{zoe}", report_with_zoe, () => {
    expect run_extract() == all_is_well(4, 2)
    expect written("out/animals.csv").contains("ZOË,2Y,Y,AVAILABLE,,HOLD: Y,no,on hold,")
  })
}

const filler_marks = """
  page        1 |ELM SHELTER     PAGE 1
  page        2 |ID     NAME   STATUS
  room        3 |ROOM: DOGS
  animal      4 |A1001  REX    AVAILABLE
  page        5 |    HOLDS: 0
  animal      6 |A1002  LUNA   AVAILABLE
  note        7 |    NOTE: Likes long walks.
  subtotal    8 | SUBTOTAL FOR DOGS: 2
  """

const report_with_counts = """
  ELM SHELTER     PAGE 1
  ID     NAME   STATUS
  ROOM: DOGS
  A1001  REX    AVAILABLE
      HOLDS: 0
  A1002  LUNA   AVAILABLE
      HOLDS: 1
  A1003  MAX    AVAILABLE
  ELM SHELTER     PAGE 2
  ID     NAME   STATUS
      HOLDS: 0
  A1004  BO     AVAILABLE
      HOLDS: 10
   SUBTOTAL FOR DOGS: 4
  """

test "HOLDS: 1 is reported, though HOLDS: 0 is marked as filler" with scenarios {
  with_inputs(filler_marks, report_with_counts, () => {
    expect run_extract() == CommandResult {
      exit_code: 1,
      stdout: """
        ROOM  EXTRACTED  PRINTED  CARDS  CHECK
        DOGS          4        4      2  ok

        Line 7 fits none of the samples:
          |    HOLDS: 1
        Line 13 fits none of the samples:
          |    HOLDS: 10

        No card for LUNA (line 6): its entry has an unclassified line.
        No card for BO (line 12): its entry has an unclassified line.

        4 animals, 2 cards. The report needs review.

        """,
    }
  })
}

test "and it can be marked as a hold" with scenarios {
  with_inputs("{filler_marks}\nhold|    HOLDS: 1", report_with_counts, () => {
    expect run_extract() == all_is_well(4, 2)
    expect names_in("out/cards.html") == ["REX", "MAX"]
  })
}
