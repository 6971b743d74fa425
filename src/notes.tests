// Notes that look like other kinds of line, and how a note reads once its lines are joined.
import ./fixtures { Format, carded, rex }

test "a note that looks like an animal or a subtotal doesn't cut off a hold" {
  format = Format {
    columns: "NAME       ID    STATUS",
    animals: ["REX        A100  AVAILABLE"],
    subtotals: [" 9 animals", "12 animals"],
  }

  note = each("Bit dog A200 on Monday", "4 animals")
  found = format.extract(["ROOM: A", format.animals[0], "   {note}", "  LEGAL: bite", " 1 animal"])
  expect carded(found).is_empty()
}

test "a note that looks like a page's date isn't dropped unnoticed" {
  format = Format { pages: ["           1/8/27", "          12/18/26"] }
  found = format.extract(["ROOM: A", rex, "   booster due", "   2/14/27", "COUNT: 1"])
  expect found.needs_review() and carded(found).is_empty()
}

test "whatever line a note repeats, it stays in its entry or is reported, and so does the hold" {
  format = Format {
    columns: "NAME       ID    STATUS",
    pages: ["         PAGE 9", "        PAGE 10"],
    animals: ["REX        A100  AVAILABLE"],
    notes: ["   shy", "    MEMO: shy"],
    subtotals: ["  CATS TOTAL: 2", "OLD DOGS TOTAL: 3"],
  }

  start = each("   ", "    MEMO: ")
  text = each(
    "PAGE 2",
    "TOM     A200  AVAILABLE",
    " A200 bit",
    "A TOTAL: 1",
    "ROOM: B",
    "NAME ID STATUS",
  )
  found =
    format.extract(["ROOM: A", format.animals[0], start + text, "  LEGAL: bite", "A TOTAL: 1"])
  expect found.sections.map(section => section.listings.size) == [1]

  animal = found.sections[0].listings[0].animal
  expect animal.holds == ["LEGAL: bite"]
  expect animal.notes == text.words().list().join(" ")
    or found.problems.map(problem => problem.line) == [3]
}

test "where notes begin in the animals' column, the count gives away one that's like an animal" {
  format = Format { notes: ["shy"] }
  found = format.extract(["ROOM: A", rex, "A200  was   bitten", "  LEGAL: bite", "COUNT: 1"])
  expect carded(found).is_empty()
}

fn Format.notes_from(self, lines: Str) -> Text {
  @extract(["ROOM: A", rex, lines, "COUNT: 1"]).sections[0].listings[0].animal.notes
}

expect Format {}.notes_from("   No children\n   < 12 years") == "No children < 12 years"

table NoteWord | text: Str {
  plain        | "kids"
  under        | "< 12 years"
  over         | "> 2 cups"
  at_least     | ">=10 kg"
  negative     | "-ve"
  bracketed    | "[staff]"
  stressed     | "*very*"
  label        | "note: shy"
}

test "a note reads the same wherever it's wrapped" (words: List<(NoteWord, Bool)>) {
  (first, next) =
    each(("   ", "   "), ("   NOTE: ", "      "), ("   > ", "   > "), ("   > ", "     "))
  var printed = "{first}Says", expected = "Says"
  for (word, is_wrapped) in words {
    printed.add(if is_wrapped { "\n{next}{word.text}" } else { " {word.text}" })
    expected.add(" {word.text}")
  }

  expect Format { notes: ["{first}shy", "{next}at first"] }.notes_from(printed) == expected
}
