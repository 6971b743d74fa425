import server/scenarios { CommandResult }
import ./column_learning { learn }
import ./fixtures { Format, county_marks }
import ./rig { all_is_well, names_in, run_extract, with_inputs, written }
import ./marks

fn read(line: Str) -> List<Text>? { read_animal(learn(marks.parse(county_marks)), line) }

test "a cell may be empty, or wider than the samples at either end" {
  expect read("C-7    ZOË THE 2ND  GREAT DANE  140 READY  VET")?.join("/")
    == "C-7/ZOË THE 2ND/GREAT DANE/140/READY/VET"
  expect read("C-8                 TABBY         3 READY")?.join("/") == "C-8//TABBY/3/READY/"
}

test "a smudged, shifted or torn line isn't an animal" {
  expect read("A-1#0  REX          BEAGLE MIX   22 READY") is none
  expect read("A-100  REX     BEAGLE MIX   22 READY") is none
  expect read("A-100  REX") is none
  expect read("       Good with    dogs and     is sweet") is none
}

test "a word between two columns goes on the cell before, or else its line is reported" {
  // AGE ends at 15, and the word lies wholly between there and HOLD.
  hold_start = 15 + each(2..=6)
  (age, parting, word) = (each("", "3Y", "10Y", "1 YR"), each(" ", "|"), each("Y", "NO"))
  start = each(15..=hold_start - word.size)
  before = "A100  REX   {age}{parting}"
  if before.size > start { return }

  line = (before.pad_end(start) + word).pad_end(hold_start + 6) + "AVAILABLE"
  format = Format {
    columns: "ID    NAME  AGE".pad_end(hold_start) + "HOLD  STATUS",
    animals: ["A200  TOM   3Y".pad_end(hold_start) + "N     AVAILABLE"],
    notes: [each("   shy", "shy   at   first   but   sweet")],  // The second takes in any prose.
  }

  found = format.extract(["ROOM: A", line, "COUNT: 1"])
  is_one_space_on = not age.is_empty() and parting == " " and before.size == start
  if is_one_space_on and start + word.size < hold_start {
    expect found.sections[0].listings[0].animal.cells
      == ["A100", "REX", "{age} {word}", "", "AVAILABLE"]
  } else {
    expect found.problems.map(problem => (problem.line, problem.fault))
      == [(2, :unclassified(:no_fit))]
  }

  marked = Format { ..format, animals: format.animals + [line] }
  expect not marked.extract(["ROOM: A", line, "COUNT: 1"]).needs_review()
}

const aged_marks = """
  page        1 |ELM SHELTER     PAGE 1
  page        2 |ID     NAME        AGE  HOLD  STATUS
  room        3 |ROOM: DOGS
  animal      4 |A1001  REX         3Y   N     AVAILABLE
  animal      5 |A1002  LUNA        3Y   Y     AVAILABLE
  subtotal    6 | SUBTOTAL FOR DOGS: 2
  """

const zoe = "A1003  ZOË        2Y   Y     AVAILABLE"

const report_with_zoe = """
  ELM SHELTER     PAGE 1
  ID     NAME        AGE  HOLD  STATUS
  ROOM: DOGS
  A1001  REX         3Y   N     AVAILABLE
  A1002  LUNA        3Y   Y     AVAILABLE
  {zoe}
  A1004  LITTLE BIT  1Y   N     AVAILABLE
   SUBTOTAL FOR DOGS: 4
  """

test "a line whose Y is one place to the left of HOLD is reported" with scenarios {
  with_inputs(aged_marks, report_with_zoe, () => {
    expect run_extract() == CommandResult {
      exit_code: 1,
      stdout: """
        ROOM  EXTRACTED  PRINTED  CARDS  CHECK
        DOGS          3        4      2  FLAGGED

        Line 6 fits none of the samples:
          |{zoe}

        No card for LUNA (line 5): on hold; its entry has an unclassified line.

        3 animals, 2 cards. The report needs review.

        """,
    }

    expect names_in("out/cards.html") == ["REX", "LITTLE BIT"]
  })
}

test "a Y one place to the left of HOLD is a hold, once its line is marked" with scenarios {
  with_inputs("{aged_marks}\nanimal|{zoe}", report_with_zoe, () => {
    expect run_extract() == all_is_well(4, 2)
    expect written("out/animals.csv").contains("ZOË,2Y,Y,AVAILABLE,,HOLD: Y,no,on hold,")
  })
}
