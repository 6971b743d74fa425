// Page numbers, lost pages, and reports that stop early.
import server/scenarios { CommandResult }
import ./audit { Fault }
import ./fixtures {
  Format, carded, rex, tom, elm_columns, elm_heading, elm_luna, elm_marks, elm_rex, elm_tom,
  example_marks, example_report,
}
import ./rig { run_extract, with_inputs }

test "a report that stops between two rooms needs review" with scenarios {
  sheet = example_marks.replace("PAGE   1", "PAGE 1 OF 4")
  numbered = example_report
    .replace("PAGE   1", "PAGE 1 OF 4")
    .replace("PAGE   2", "PAGE 2 OF 4")
    .replace("PAGE   3", "PAGE 3 OF 4")

  with_inputs(sheet, numbered.cut_text("ROOM: SMALL PETS").0, () => {
    expect run_extract() == CommandResult {
      exit_code: 1,
      stdout: """
        ROOM       EXTRACTED  PRINTED  CARDS  CHECK
        DOG RUN 1          4        4      2  ok
        CATTERY            3        3      2  ok

        Line 33 is on page 3 of 4, but no page follows:
          |ALDER CREEK ANIMAL SHELTER        KENNEL INVENTORY                    PAGE 3 OF 4
        Line 40 is the last, so the report stops before its total or its closing line:
          |  SUBTOTAL FOR CATTERY:   3

        7 animals, 4 cards. The report needs review.

        """,
    }
  })
}

test "a report that lacks its closing line needs review" with scenarios {
  sheet = """
    page        1 |ELM SHELTER     PAGE 1
    columns     2 |ID     NAME   STATUS     ON HOLD
    room        3 |ROOM: DOGS
    animal      4 |A1001  REX    AVAILABLE
    note        5 |    NOTE: Likes long
    note        6 |          walks.
    animal      7 |A1002  LUNA   ADOPTED
    hold        8 |  ** HOLD: Owner is coming.
    subtotal    9 | SUBTOTAL FOR DOGS: 2
    room       10 |ROOM: CATS
    subtotal   11 | SUBTOTAL FOR CATS: 1
    page       12 |*** END OF REPORT ***
    """

  report = """
    ELM SHELTER     PAGE 1
    ID     NAME   STATUS     ON HOLD
    ROOM: DOGS
    A1001  REX    AVAILABLE  Y
    A1002  LUNA   AVAILABLE     NO
    A1003  MAX    AVAILABLE
     SUBTOTAL FOR DOGS: 3
    ROOM: CATS
    A1004  TOM    AVAILABLE
    A1005  IVY    AVAILABLE
     SUBTOTAL FOR CATS: 1
    """

  with_inputs(sheet, report, () => {
    expect run_extract() == CommandResult {
      exit_code: 1,
      stdout: """
        ROOM  EXTRACTED  PRINTED  CARDS  CHECK
        DOGS          3        3      2  ok
        CATS          2        1      0  FLAGGED

        Line 11 is the last, so the report stops before its total or its closing line:
          | SUBTOTAL FOR CATS: 1

        No card for TOM (line 9): its entry may be cut short.
        No card for IVY (line 10): its entry may be cut short.

        5 animals, 2 cards. The report needs review.

        """,
    }
  })
}

test "a lost page is noticed under ELM SHELTER 1 OF 3" with scenarios {
  report = """
    ELM SHELTER 1 OF 3
    {elm_columns}
    ROOM: DOGS
    {elm_rex}
    ELM SHELTER 3 OF 3
    {elm_columns}
    {elm_luna}
     SUBTOTAL FOR DOGS: 2
    """

  with_inputs(elm_marks(["ELM SHELTER 1 OF 3"]), report, () => {
    expect run_extract() == CommandResult {
      exit_code: 1,
      stdout: """
        ROOM  EXTRACTED  PRINTED  CARDS  CHECK
        DOGS          2        2      1  ok

        Line 5 is on page 3, but follows page 1:
          |ELM SHELTER 3 OF 3

        No card for REX (line 4): its entry may be cut short.

        2 animals, 1 card. The report needs review.

        """,
    }
  })
}

test "a lost last page is noticed under ELM SHELTER 1 OF 3" with scenarios {
  report = """
    ELM SHELTER 1 OF 3
    {elm_columns}
    ROOM: DOGS
    {elm_rex}
    {elm_luna}
     SUBTOTAL FOR DOGS: 2
    ELM SHELTER 2 OF 3
    {elm_columns}
    ROOM: CATS
    {elm_tom}
     SUBTOTAL FOR CATS: 1
    """

  with_inputs(elm_marks(["ELM SHELTER 1 OF 3"]), report, () => {
    expect run_extract() == CommandResult {
      exit_code: 1,
      stdout: """
        ROOM  EXTRACTED  PRINTED  CARDS  CHECK
        DOGS          2        2      2  ok
        CATS          1        1      1  ok

        Line 7 is on page 2 of 3, but no page follows:
          |ELM SHELTER 2 OF 3

        3 animals, 3 cards. The report needs review.

        """,
    }
  })
}

test "COPY 1 OF 2 counts for nothing where the marks give a page number" with scenarios {
  report = """
    {elm_heading}
    OFFICE COPY 1 OF 2
    {elm_columns}
    ROOM: DOGS
    {elm_rex}
    ELM SHELTER     PAGE 2
    OFFICE COPY 1 OF 2
    {elm_columns}
      ** HOLD: Bite case.
    ELM SHELTER     PAGE 3
    OFFICE COPY 1 OF 2
    {elm_columns}
    {elm_luna}
     SUBTOTAL FOR DOGS: 2
    """

  with_inputs(elm_marks([elm_heading, "OFFICE COPY 1 OF 2"]), report, () => {
    expect run_extract() == CommandResult {
      stdout: """
        ROOM  EXTRACTED  PRINTED  CARDS  CHECK
        DOGS          2        2      1  ok

        2 animals, 1 card. Nothing needs review.

        """,
    }
  })
}

test "a lost page is noticed at the Page County shelter" {
  heading = "PAGE COUNTY SHELTER  PAGE"
  format = Format { pages: ["{heading} 1"] }
  expect carded(format.extract(["{heading} 1", "ROOM: A", rex, "{heading} 3", "COUNT: 1"]))
    .is_empty()
}

test "a footer that points to a lost page doesn't stand in for it" {
  format = Format { pages: ["PAGE 1", "CONTINUED ON PAGE 2"] }
  found = format.extract(["PAGE 1", "ROOM: A", rex, "CONTINUED ON PAGE 2", "PAGE 3", "COUNT: 1"])
  expect carded(found).is_empty()
}

test "a lost first page is noticed when the numbers are in the footers" {
  expect Format { pages: ["PAGE 1"] }.extract(["ROOM: A", rex, "COUNT: 1", "PAGE 2"]).needs_review()
}

test "the end of a room isn't the end of the report" {
  format = Format { pages: ["END OF ROOM", "END OF REPORT"] }
  expect format.extract(["ROOM: A", rex, "COUNT: 1", "END OF ROOM"]).needs_review()
}

// In these, # is the page's number, and < and > are its neighbors'.
table PageStyle | top: Str                             | bottom: Str {
  heading       | "PAGE #"                             | ""
  footer        | ""                                   | "PG. #"
  both          | "PAGE #"                             | "END OF PAGE #"
  bare          | ""                                   | "- # -"
  out_of        | "# of 4"                             | ""
  place_name    | "PAGE COUNTY SHELTER  PAGE #"        | ""
  province      | "ANIMAL CONTROL, BARRIE, ON  PAGE #" | ""
  points_on     | "PAGE #"                             | "(CONT'D ON PAGE >)"
  points_back   | "CONTINUED FROM PAGE <   PAGE #"     | "SEE PAGE >"
  no_label      | "ELM SHELTER # OF 4"                 | ""
  sheet         | ""                                   | "Sheet # of 4, as of 1/8/27"
  first_pair    | "DISTRICT 9  (# OF 4)  COPY 1 OF 2"  | ""
  beside_copy   | "COPY 1 OF 2"                        | "PAGE #"
  pair_points   | "ELM SHELTER # OF 4"                 | "CONTINUED ON PAGE > OF 4"
  pair_refers   | "CONTINUED FROM < OF 4   # OF 4"     | "SEE SHEET > OF 4"
}

fn with_numbers(line: Str, page: Int) -> Text {
  line.replace("#", "{page}").replace("<", "{page - 1}").replace(">", "{page + 1}")
}

test "however it's numbered, a report needs review just if it has lost a page" {
  style = each(PageStyle.all)
  margins = [style.top, style.bottom].filter(line => not line.is_empty())
  format = Format {
    pages: margins.map(line => with_numbers(line, 1)) + ["END OF ROOM", "END OF REPORT"],
  }

  bodies: List<Text> = [
    "ROOM: A\nCOUNT: 0\nEND OF ROOM",
    "ROOM: B\n{rex}",
    "  LEGAL: bite",
    "{tom}\nCOUNT: 2\nEND OF ROOM\nEND OF REPORT",
  ]

  var pages = List<Text>()
  for at, body in bodies {
    if each(true, false) {
      pages.push(with_numbers("{style.top}\n{body}\n{style.bottom}", at + 1))
    }
  }

  found = format.extract(pages)
  expect found.needs_review() == (pages.size < bodies.size)
  expect not carded(found).has("REX")
}

test "a page number among the column names keeps COPY 1 OF 2 from counting" {
  columns = "ID    NAME  STATUS     PAGE 1"
  format = Format { columns, pages: ["COPY 1 OF 2"] }
  expect format.cards_for(["{columns}\nCOPY 1 OF 2\n{rex}"]) == ["REX"]
}

// The faults and the obstacles of a report whose pages have these numbers, out of 3.
fn findings(
  label: Str,
  marked: Int,
  pages: [Int],
  is_footer: Bool,
) -> (List<(Int, Fault)>, List<Text>) {
  var report: List<Text> = ["ROOM: A"]
  for at, page in pages {
    animal = "A{at.zero_pad(3)}  REX   AVAILABLE"
    margin = "{label} {page} OF 3"
    report += if is_footer { [animal, margin] } else { [margin, animal] }
  }

  found = Format { pages: ["{label} {marked} OF 3"] }.extract(report + ["COUNT: {pages.size}"])
  (
    found.problems.map(problem => (problem.line, problem.fault)),
    found.sections[0].listings.map(listing => listing.reasons()),
  )
}

type PageOfThree = Int where 0 <= it <= 4  // with one too low and one too high

test "numbers joined by OF mean the same with or without PAGE" (pages: List<PageOfThree>) {
  marked = each(1, 2)
  is_footer = each(true, false)
  expect findings("ELM SHELTER", marked, pages, is_footer)
    == findings("ELM SHELTER PAGE", marked, pages, is_footer)
}
