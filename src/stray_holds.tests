// Holds and notes that have no animal above them.
import server/scenarios { CommandResult }
import ./fixtures { elm_columns, elm_heading, elm_luna, elm_marks, elm_rex, elm_tom }
import ./rig { names_in, run_extract, with_inputs, written }

test "a hold under a room's heading withholds the room's cards" with scenarios {
  report = """
    {elm_heading}
    {elm_columns}
    ROOM: DOGS
      ** HOLD: Parvo exposure, whole room.
    {elm_rex}
    {elm_luna}
     SUBTOTAL FOR DOGS: 2
    ROOM: CATS
    {elm_tom}
     SUBTOTAL FOR CATS: 1
    """

  with_inputs(elm_marks(), report, () => {
    expect run_extract() == CommandResult {
      exit_code: 1,
      stdout: """
        ROOM  EXTRACTED  PRINTED  CARDS  CHECK
        DOGS          2        2      0  ok
        CATS          1        1      1  ok

        Line 4 is a note or a hold with no animal above it:
          |  ** HOLD: Parvo exposure, whole room.

        No card for REX (line 5): its room may be on hold.
        No card for LUNA (line 6): its room may be on hold.

        3 animals, 1 card. The report needs review.

        """,
    }

    expect names_in("out/cards.html").join(" ") == "TOM"
    expect written("out/animals.csv").lines().get(1)
      == "DOGS,A1001,REX,M,AVAILABLE,,,no,its room may be on hold,no,5"
  })
}

test "a hold after a room's subtotal withholds the room's cards" with scenarios {
  report = """
    {elm_heading}
    {elm_columns}
    ROOM: DOGS
    {elm_rex}
    {elm_luna}
      ** HOLD: Owner is coming.
     SUBTOTAL FOR DOGS: 2
      ** HOLD: Bite case.
    ROOM: CATS
    {elm_tom}
     SUBTOTAL FOR CATS: 1
    """

  with_inputs(elm_marks(), report, () => {
    expect run_extract() == CommandResult {
      exit_code: 1,
      stdout: """
        ROOM  EXTRACTED  PRINTED  CARDS  CHECK
        DOGS          2        2      0  ok
        CATS          1        1      1  ok

        Line 8 is a note or a hold with no animal above it:
          |  ** HOLD: Bite case.

        No card for REX (line 4): its room may be on hold.
        No card for LUNA (line 5): on hold; its room may be on hold.

        3 animals, 1 card. The report needs review.

        """,
    }
  })
}

test "a hold after a misnamed subtotal withholds the cards of the room above" with scenarios {
  report = """
    {elm_heading}
    {elm_columns}
    ROOM: DOGS
    {elm_rex}
    {elm_luna}
     SUBTOTAL FOR BARN: 2
      ** HOLD: Parvo exposure.
    ROOM: CATS
    {elm_tom}
     SUBTOTAL FOR CATS: 1
    """

  with_inputs(elm_marks(), report, () => {
    expect run_extract() == CommandResult {
      exit_code: 1,
      stdout: """
        ROOM          EXTRACTED  PRINTED  CARDS  CHECK
        DOGS                  2     none      0  FLAGGED
        (no heading)          0        2      0  FLAGGED
        CATS                  1        1      1  ok

        Line 6 is the subtotal of a different room from the one above it:
          | SUBTOTAL FOR BARN: 2
        Line 7 is a note or a hold with no animal above it:
          |  ** HOLD: Parvo exposure.

        No card for REX (line 4): its room may be on hold.
        No card for LUNA (line 5): its entry may be cut short; its room may be on hold.

        3 animals, 1 card. The report needs review.

        """,
    }
  })
}

test "a note with no animal withholds its room's cards if it has a hold phrase" with scenarios {
  report = """
    {elm_heading}
    {elm_columns}
    ROOM: DOGS
        NOTE: These dogs are not
    ELM SHELTER     PAGE 2
    {elm_columns}
    ROOM: DOGS (CONTINUED)
              available until Monday.
    {elm_rex}
    {elm_luna}
     SUBTOTAL FOR DOGS: 2
    ROOM: CATS
        NOTE: Mop at noon.
    {elm_tom}
     SUBTOTAL FOR CATS: 1
    """

  with_inputs(elm_marks(), report, () => {
    expect run_extract() == CommandResult {
      exit_code: 1,
      stdout: """
        ROOM  EXTRACTED  PRINTED  CARDS  CHECK
        DOGS          2        2      0  ok
        CATS          1        1      1  ok

        Line 4 is a note or a hold with no animal above it:
          |    NOTE: These dogs are not
        Line 8 is a note or a hold with no animal above it:
          |          available until Monday.
        Line 13 is a note or a hold with no animal above it:
          |    NOTE: Mop at noon.

        No card for REX (line 9): its room may be on hold.
        No card for LUNA (line 10): its room may be on hold.

        3 animals, 1 card. The report needs review.

        """,
    }

    expect run_extract("-o out --hold mop").exit_code == 1
    expect names_in("out/cards.html").size == 0
  })
}
