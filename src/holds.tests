// Which lines and words are holds. Their titles, their wrapping and stray ones are tested apart.
import server/scenarios { CommandResult }
import ./fixtures { Format, carded, rex, tom }
import ./rig { all_is_well, names_in, run_extract, with_inputs, written }

test "a line with the marked holds' stars is a hold, and so is one with HLD" with scenarios {
  sheet = """
    page        1 |ELM SHELTER     PAGE 1
    page        2 |ID     NAME   STATUS
    room        3 |ROOM: DOGS
    animal      4 |A1001  REX    AVAILABLE
    note        5 |    Likes long walks.
    hold        6 |    ** BITE CASE **
    animal      7 |A1002  LUNA   AVAILABLE
    hold        8 |    ** OWNER COMING **
    subtotal    9 | SUBTOTAL FOR DOGS: 2
    """

  report = """
    ELM SHELTER     PAGE 1
    ID     NAME   STATUS
    ROOM: DOGS
    A1001  REX    AVAILABLE
        ** BITE CASE **
    A1002  LUNA   AVAILABLE
        Likes long walks.
    A1003  MAX    AVAILABLE
        ** COURT ORDER **
    A1004  BO     AVAILABLE
        BITE HLD: to 01/15
    A1005  PIP    AVAILABLE
        - Good with cats.
     SUBTOTAL FOR DOGS: 5
    """

  with_inputs(sheet, report, () => {
    expect run_extract() == all_is_well(5, 2)
    expect names_in("out/cards.html") == ["LUNA", "PIP"]
    expect written("out/animals.csv").contains("MAX,AVAILABLE,,COURT ORDER **,no,on hold,")
  })
}

// What a note or a hold may begin with. A run of one sign counts as that sign.
table Opening | text: Str | sign: Str {
  word        | ""        | ""
  star        | "*"       | "*"
  stars       | "** "     | "*"
  bangs       | "!! "     | "!"
  dash        | "- "      | "-"
  bracket     | "["       | "["
}

test "whatever its words, a line is a hold just if only marked holds begin with its sign" (
  of_holds: List<Opening>,
  of_notes: List<Opening>,
) {
  format = Format {
    holds: of_holds.map(opening => "   {opening.text}BITE CASE"),
    notes: ["   shy"] + of_notes.map(opening => "   {opening.text}likes cats"),
  }

  line = each(Opening.all)
  is_hold = not line.sign.is_empty()
    and of_holds.any(opening => opening.sign == line.sign)
    and not of_notes.any(opening => opening.sign == line.sign)
  animals: List<Text> = ["{rex}\n   {line.text}COURT ORDER", "{tom}\n   Sweet {line.text}boy"]
  expect format.cards_for(animals) == if is_hold { ["TOM"] } else { ["REX", "TOM"] }
}

test "a word for a hold counts in a title, a cell, a note and a room's name alike" {
  word = each("HOLD", "Holds", "HLD", "Hld.", "QUARANTINE", "UNAVAILABLE")
  (title, room, entry) = each(
    ("VET {word}", "A", "{rex}  Y"),
    ("REMARKS", "A", "{rex}  VET {word}"),
    ("REMARKS", "A", "{rex}\n   VET {word} to 01/15"),
    ("REMARKS", "A", "   VET {word} to 01/15\n{rex}"),
    ("REMARKS", "VET {word}", "{rex}"),
  )

  format = Format { columns: "ID    NAME  STATUS     {title}" }
  found = format.extract(["ROOM: {room}", entry, "COUNT: 1", "ROOM: B", tom, "COUNT: 1"])
  expect carded(found) == ["TOM"]
}

const filler_marks = """
  page        1 |ELM SHELTER     PAGE 1
  page        2 |ID     NAME   STATUS
  room        3 |ROOM: DOGS
  animal      4 |A1001  REX    AVAILABLE
  page        5 |    HOLDS: 0
  animal      6 |A1002  LUNA   AVAILABLE
  note        7 |    NOTE: Likes long walks.
  subtotal    8 | SUBTOTAL FOR DOGS: 2
  """

const report_with_counts = """
  ELM SHELTER     PAGE 1
  ID     NAME   STATUS
  ROOM: DOGS
  A1001  REX    AVAILABLE
      HOLDS: 0
  A1002  LUNA   AVAILABLE
      HOLDS: 1
  A1003  MAX    AVAILABLE
  ELM SHELTER     PAGE 2
  ID     NAME   STATUS
      HOLDS: 0
  A1004  BO     AVAILABLE
      HOLDS: 10
   SUBTOTAL FOR DOGS: 4
  """

test "HOLDS: 1 is reported, though HOLDS: 0 is marked as filler" with scenarios {
  with_inputs(filler_marks, report_with_counts, () => {
    expect run_extract() == CommandResult {
      exit_code: 1,
      stdout: """
        ROOM  EXTRACTED  PRINTED  CARDS  CHECK
        DOGS          4        4      2  ok

        Line 7 fits none of the samples:
          |    HOLDS: 1
        Line 13 fits none of the samples:
          |    HOLDS: 10

        No card for LUNA (line 6): its entry has an unclassified line.
        No card for BO (line 12): its entry has an unclassified line.

        4 animals, 2 cards. The report needs review.

        """,
    }
  })
}

test "HOLDS: 1 can be marked as a hold, though HOLDS: 0 is marked as filler" with scenarios {
  with_inputs("{filler_marks}\nhold|    HOLDS: 1", report_with_counts, () => {
    expect run_extract() == all_is_well(4, 2)
    expect names_in("out/cards.html") == ["REX", "MAX"]
  })
}
