// Varies one feature of a report's format at a time, and goes from its marks to its cards.
import ./audit { Fault }
import ./cards
import ./fixtures { extracted, names_on_cards }
import ./inventory { Inventory }
import ./marks { BadMarks }

const rex = "A100  REX   AVAILABLE"
const tom = "A200  TOM   AVAILABLE"

// The marked lines of each kind.
data Format {
  columns: Text = "ID    NAME  STATUS",
  pages: List<Text> = [],
  rooms: List<Text> = ["ROOM: DOGS"],
  animals: List<Text> = [rex],
  notes: List<Text> = ["   shy"],
  holds: List<Text> = ["  LEGAL: court case"],
  subtotals: List<Text> = ["COUNT: 1"],
}

fn Format.extract(self, report: [Text]) -> Inventory {
  rows = @pages.map(line => "page|{line}")
    + ["columns|{@columns}"]
    + @holds.map(line => "hold|{line}")
    + @rooms.map(line => "room|{line}")
    + @animals.map(line => "animal|{line}")
    + @notes.map(line => "note|{line}")
    + @subtotals.map(line => "subtotal|{line}")
  extracted(rows.join("\n"), report.join("\n"))
}

fn carded(found: Inventory) -> List<Text> { names_on_cards(cards.render(found).text()) }

// Who gets a card, from a sound room with these animals.
fn Format.cards_for(self, animals: [Text]) -> List<Text> {
  found = @extract(["ROOM: A", animals.join("\n"), "COUNT: {animals.size}"])
  expect not found.needs_review()
  carded(found)
}

test "a Y under ON HOLD or QUARANTINE is a hold" {
  format = Format {
    columns: "ID    NAME  STATUS     {each("ON HOLD", "QUARANTINE")}",
    animals: ["{rex}  N", "{tom}  Y"],
  }

  expect format.cards_for(["{rex}  Y", "{tom}  N"]) == ["TOM"]
}

test "a column of holds is read whatever its title, and wherever under it the cells are" {
  title = each("HOLD", "ON HOLD", "HOLD DAYS", "ON VET HLD", "QUARANTINE", "NOT FOR ADOPTION")
  gap = " ".repeat(each(1, 2))
  offset = gap + " ".repeat(each(0..title.size))
  free = "{tom}{offset}{each("", "N", "-")}"
  held = "{rex}{offset}Y"
  format = Format {
    columns: "ID    NAME  STATUS   {gap}{title}",
    animals: if each(true, false) { [free, held] } else { [free] },
  }

  expect format.cards_for([held, free]) == ["TOM"]
}

// Who gets a card under this heading, if only Rex has something in the last column.
fn cards_under(heading: [Text]) -> List<Text> {
  animals: List<Text> = ["{rex}  01/15/27", tom]
  rows = heading + ["room|ROOM: A", "subtotal|COUNT: 2"] + animals.map(line => "animal|{line}")
  carded(extracted(rows.join("\n"), "ROOM: A\n{animals.join("\n")}\nCOUNT: 2"))
}

test "however a column of holds is titled on two lines, it's refused or read" {
  (hold_word, other_word) = each(
    ("HOLD", "UNTIL"),
    ("Hld.", "DATE"),
    ("Held", "for"),
    ("QUARANTINE", "ENDS"),
    ("NOT AVAIL", "BEFORE"),
  )
  names = "ID    NAME  STATUS     "
  hold_row = "page|{each("", "PET").pad_end(names.size)}{hold_word}"
  names_row = "page|{names}{other_word}"
  titles: List<Text> = if each(true, false) { [hold_row, names_row] } else { [names_row, hold_row] }

  // Rows with no mark don't part them, and the names may be marked on an earlier page too.
  earlier = each("# Shelter", "page|PAGE 1", "{names_row}\npage|PAGE 2")
  sheet = "{earlier}\n{titles.join(each("\n", "\n  3 |\n"))}".lines().map(row => "{row}")
  line = 1 + (sheet.find(hold_row) else panic("it's in the sheet"))
  expect cards_under(sheet) fails BadMarks {
    message: "line {line} may be part of the title of a column of holds: "
      + "put the whole column names on one row marked 'columns'",
  }

  expect cards_under(sheet + ["columns|{names}{hold_word} {other_word}"]) == ["TOM"]
}

test "a heading is accepted if no page row beside its column names speaks of holds" {
  expect cards_under(["page|PET", "page|ID    NAME  STATUS     HOLD"]) == ["TOM"]

  names = "page|ID    NAME  STATUS     INTAKE"
  between = each("page|THRESHOLD SHELTER", "hold|  HOLD: bite", "note|   held for vet")
  expect cards_under(["page|HOLDS: NONE", between, names, between, "page|HOLDS: NONE"])
    == ["REX", "TOM"]
}

test "a column beside HOLD stays its own, if it's always filled or a hold is marked" {
  columns = "ID    NAME  STATUS    FIX HOLD"
  for marked in [[rex + " S", tom + " S"], [rex + " S   Y", tom + " N"]] {
    format = Format { columns, animals: copy marked[..] }
    expect format.cards_for(["{rex} S   Y", "{tom} S"]) == ["TOM"]
  }
}

test "NOT AVAILABLE gets no card when it's right-aligned, and wider than the marked statuses" {
  available = "A200  TOM        AVAILABLE"
  format = Format { columns: "ID    NAME          STATUS", animals: [available] }
  refusal = "NOT {each("AVAILABLE", "AVAIL.")}"
  expect format.cards_for(["A100  ROCKET {refusal}", available]) == ["TOM"]

  // After a shorter name, the NOT belongs to neither column.
  found = format.extract(["ROOM: A", "A100  REX    {refusal}", available, "COUNT: 2"])
  expect carded(found) == ["TOM"] and found.problems.map(problem => problem.line) == [2]
}

test "an adopted animal gets no card on a day when none is available" {
  format = Format { columns: "ID    NAME  OUTLOOK" }
  expect format.cards_for(["A100  REX   ADOPTED"]).is_empty()
}

test "nor because it used to be available" {
  format = Format { columns: "ID    NAME  PREV STATUS  STATUS", animals: ["{rex}    AVAILABLE"] }
  expect format.cards_for(["{rex}    ADOPTED", "A200  TOM   STRAY        AVAILABLE"]) == ["TOM"]
}

test "an N under ADOPTABLE gets no card" {
  format = Format { columns: "ID    NAME  ADOPTABLE", animals: ["A100  REX   Y"] }
  expect format.cards_for(["A100  REX   N"]).is_empty()
}

fn status(is_available: Bool) -> Str {
  if is_available { "AVAILABLE" } else { "ADOPTED  " }
}

test "an animal gets a card just if its own status columns all say so" (pets: List<(Bool, Bool)>) {
  (titles, first_counts, second_counts) = each(
    ("PREV STATUS  STATUS", false, true),
    ("STATUS       PREV STATUS", true, false),
    ("OUTLOOK      PET STATUS", false, true),
    ("VET STATUS   PET STATUS", true, true),
    ("STAGE        STATUS", true, true),
    ("HEALTH       OUTLOOK", true, true),
  )

  var animals = List<Text>(), expected = List<Text>()
  for at, (first, second) in pets {
    id = at.zero_pad(3)
    animals.push("A{id}  P{id}  {status(first)}    {status(second)}")
    if (first or not first_counts) and (second or not second_counts) { expected.push("P{id}") }
  }

  format = Format { columns: "ID    NAME  {titles}", animals: ["{rex}    AVAILABLE"] }
  expect format.cards_for(animals) == expected
}

test "a note that looks like an animal or a subtotal doesn't cut off a hold" {
  format = Format {
    columns: "NAME       ID    STATUS",
    animals: ["REX        A100  AVAILABLE"],
    subtotals: [" 9 animals", "12 animals"],
  }

  note = each("Bit dog A200 on Monday", "4 animals")
  found = format.extract(["ROOM: A", format.animals[0], "   {note}", "  LEGAL: bite", " 1 animal"])
  expect carded(found).is_empty()
}

test "a note that looks like a page's date isn't dropped unnoticed" {
  format = Format { pages: ["           1/8/27", "          12/18/26"] }
  found = format.extract(["ROOM: A", rex, "   booster due", "   2/14/27", "COUNT: 1"])
  expect found.needs_review() and carded(found).is_empty()
}

test "whatever line a note repeats, it stays in its entry or is reported, and so does the hold" {
  format = Format {
    columns: "NAME       ID    STATUS",
    pages: ["         PAGE 9", "        PAGE 10"],
    animals: ["REX        A100  AVAILABLE"],
    notes: ["   shy", "    MEMO: shy"],
    subtotals: ["  CATS TOTAL: 2", "OLD DOGS TOTAL: 3"],
  }

  start = each("   ", "    MEMO: ")
  text = each(
    "PAGE 2",
    "TOM     A200  AVAILABLE",
    " A200 bit",
    "A TOTAL: 1",
    "ROOM: B",
    "NAME ID STATUS",
  )
  found =
    format.extract(["ROOM: A", format.animals[0], start + text, "  LEGAL: bite", "A TOTAL: 1"])
  expect found.sections.map(section => section.listings.size) == [1]

  animal = found.sections[0].listings[0].animal
  expect animal.holds == ["LEGAL: bite"]
  expect animal.notes == text.words().list().join(" ")
    or found.problems.map(problem => problem.line) == [3]
}

test "where notes begin in the animals' column, only the count gives such a note away" {
  format = Format { notes: ["shy"] }
  found = format.extract(["ROOM: A", rex, "A200  was   bitten", "  LEGAL: bite", "COUNT: 1"])
  expect carded(found).is_empty()
}

test "a room's number isn't taken for its subtotal" {
  format = Format { subtotals: ["DOGS TOTAL: 2", "OLD CATS TOTAL: 3"] }
  found = format.extract(["ROOM: SMALL ANIMALS 1", rex, "SMALL ANIMALS 1 TOTAL: 4"])
  expect found.sections[0].room.is_flagged()
}

test "a subtotal gives its printed count, whatever the room is called" {
  count = each(1, 12)
  form = each(
    "@ TOTAL: #",
    "SUBTOTAL @: #",
    "SUBTOTAL @ .... #",
    "@ ANIMAL COUNT: #",
    "@ HEAD .... #",
    "# animals in @",
    "@ HAS # (1 on hold)",
  )
  (first, second) = each(("DOGS", "OLD CATS"), ("2ND FLOOR", "SMALL ANIMALS 2"), ("101", "CATS"))
  room = each("BARN", "RUN 1", "SMALL ANIMALS 1", "1ST FLOOR", "1 EAST", "7", "2 ANIMALS PER RUN")
  format = Format {
    rooms: ["ROOM: {first}", "ROOM: {second}"],
    subtotals: [subtotal(form, first, 5), subtotal(form, second, 6)],
  }

  found = format.extract(["ROOM: {room}", rex, subtotal(form, room, count)])
  expect found.sections.size == 1 and found.sections[0].room.subtotal == count
}

fn subtotal(form: Str, room: Str, count: Int) -> Text {
  form.replace("@", room).replace("#", "{count}")
}

test "a lost page is noticed at the Page County shelter" {
  heading = "PAGE COUNTY SHELTER  PAGE"
  format = Format { pages: ["{heading} 1"] }
  expect carded(format.extract(["{heading} 1", "ROOM: A", rex, "{heading} 3", "COUNT: 1"]))
    .is_empty()
}

test "a footer that points to a lost page doesn't stand in for it" {
  format = Format { pages: ["PAGE 1", "CONTINUED ON PAGE 2"] }
  found = format.extract(["PAGE 1", "ROOM: A", rex, "CONTINUED ON PAGE 2", "PAGE 3", "COUNT: 1"])
  expect carded(found).is_empty()
}

test "a lost first page is noticed when the numbers are in the footers" {
  expect Format { pages: ["PAGE 1"] }.extract(["ROOM: A", rex, "COUNT: 1", "PAGE 2"]).needs_review()
}

test "the end of a room isn't the end of the report" {
  format = Format { pages: ["END OF ROOM", "END OF REPORT"] }
  expect format.extract(["ROOM: A", rex, "COUNT: 1", "END OF ROOM"]).needs_review()
}

// In these, # is the page's number, and < and > are its neighbors'.
table Numbering | top: Str                             | bottom: Str {
  heading       | "PAGE #"                             | ""
  footer        | ""                                   | "PG. #"
  both          | "PAGE #"                             | "END OF PAGE #"
  bare          | ""                                   | "- # -"
  out_of        | "# of 4"                             | ""
  place_name    | "PAGE COUNTY SHELTER  PAGE #"        | ""
  province      | "ANIMAL CONTROL, BARRIE, ON  PAGE #" | ""
  points_on     | "PAGE #"                             | "(CONT'D ON PAGE >)"
  points_back   | "CONTINUED FROM PAGE <   PAGE #"     | "SEE PAGE >"
  no_label      | "ELM SHELTER # OF 4"                 | ""
  sheet         | ""                                   | "Sheet # of 4, as of 1/8/27"
  first_pair    | "DISTRICT 9  (# OF 4)  COPY 1 OF 2"  | ""
  beside_copy   | "COPY 1 OF 2"                        | "PAGE #"
  pair_points   | "ELM SHELTER # OF 4"                 | "CONTINUED ON PAGE > OF 4"
  pair_refers   | "CONTINUED FROM < OF 4   # OF 4"     | "SEE SHEET > OF 4"
}

fn with_numbers(line: Str, page: Int) -> Text {
  line.replace("#", "{page}").replace("<", "{page - 1}").replace(">", "{page + 1}")
}

test "however it's numbered, a report needs review just if it has lost a page" {
  style = each(Numbering.all)
  margins = [style.top, style.bottom].filter(line => not line.is_empty())
  format = Format {
    pages: margins.map(line => with_numbers(line, 1)) + ["END OF ROOM", "END OF REPORT"],
  }

  bodies: List<Text> = [
    "ROOM: A\nCOUNT: 0\nEND OF ROOM",
    "ROOM: B\n{rex}",
    "  LEGAL: bite",
    "{tom}\nCOUNT: 2\nEND OF ROOM\nEND OF REPORT",
  ]

  var pages = List<Text>()
  for at, body in bodies {
    if each(true, false) {
      pages.push(with_numbers("{style.top}\n{body}\n{style.bottom}", at + 1))
    }
  }

  found = format.extract(pages)
  expect found.needs_review() == (pages.size < bodies.size)
  expect not carded(found).has("REX")
}

test "a page number among the column names keeps COPY 1 OF 2 from counting" {
  columns = "ID    NAME  STATUS     PAGE 1"
  format = Format { columns, pages: ["COPY 1 OF 2"] }
  expect format.cards_for(["{columns}\nCOPY 1 OF 2\n{rex}"]) == ["REX"]
}

// The faults and the obstacles of a report whose pages have these numbers, out of 3.
fn findings(
  label: Str,
  marked: Int,
  pages: [Int],
  is_footer: Bool,
) -> (List<(Int, Fault)>, List<Text>) {
  var report: List<Text> = ["ROOM: A"]
  for at, page in pages {
    animal = "A{at.zero_pad(3)}  REX   AVAILABLE"
    margin = "{label} {page} OF 3"
    report += if is_footer { [animal, margin] } else { [margin, animal] }
  }

  found = Format { pages: ["{label} {marked} OF 3"] }.extract(report + ["COUNT: {pages.size}"])
  (
    found.problems.map(problem => (problem.line, problem.fault)),
    found.sections[0].listings.map(listing => listing.reasons()),
  )
}

type PageOfThree = Int where 0 <= it <= 4  // with one too low and one too high

test "numbers joined by OF mean the same with or without PAGE" (pages: List<PageOfThree>) {
  marked = each(1, 2)
  is_footer = each(true, false)
  expect findings("ELM SHELTER", marked, pages, is_footer)
    == findings("ELM SHELTER PAGE", marked, pages, is_footer)
}

fn Format.notes_from(self, lines: Str) -> Text {
  @extract(["ROOM: A", rex, lines, "COUNT: 1"]).sections[0].listings[0].animal.notes
}

expect Format {}.notes_from("   No children\n   < 12 years") == "No children < 12 years"

table NoteWord | text: Str {
  plain        | "kids"
  under        | "< 12 years"
  over         | "> 2 cups"
  at_least     | ">=10 kg"
  negative     | "-ve"
  bracketed    | "[staff]"
  stressed     | "*very*"
  label        | "note: shy"
}

test "a note reads the same wherever it's wrapped" (words: List<(NoteWord, Bool)>) {
  (first, next) =
    each(("   ", "   "), ("   NOTE: ", "      "), ("   > ", "   > "), ("   > ", "     "))
  var printed = "{first}Says", expected = "Says"
  for (word, is_wrapped) in words {
    printed.add(if is_wrapped { "\n{next}{word.text}" } else { " {word.text}" })
    expected.add(" {word.text}")
  }

  expect Format { notes: ["{first}shy", "{next}at first"] }.notes_from(printed) == expected
}

test "a heading that ends in (CON'T) keeps an animal with its hold" {
  found = Format {}.extract(["ROOM: A", rex, "\u{c}ROOM: A (CON'T)", "  LEGAL: bite", "COUNT: 1"])
  expect found.sections[0].listings[0].animal.holds == ["LEGAL: bite"]
}

// What a note or a hold may begin with. A run of one sign counts as that sign.
table Opening | text: Str | sign: Str {
  word        | ""        | ""
  star        | "*"       | "*"
  stars       | "** "     | "*"
  bangs       | "!! "     | "!"
  dash        | "- "      | "-"
  bracket     | "["       | "["
}

test "whatever its words, a line is a hold just if only marked holds begin with its sign" (
  of_holds: List<Opening>,
  of_notes: List<Opening>,
) {
  format = Format {
    holds: of_holds.map(opening => "   {opening.text}BITE CASE"),
    notes: ["   shy"] + of_notes.map(opening => "   {opening.text}likes cats"),
  }

  line = each(Opening.all)
  is_hold = not line.sign.is_empty()
    and of_holds.any(opening => opening.sign == line.sign)
    and not of_notes.any(opening => opening.sign == line.sign)
  animals: List<Text> = ["{rex}\n   {line.text}COURT ORDER", "{tom}\n   Sweet {line.text}boy"]
  expect format.cards_for(animals) == if is_hold { ["TOM"] } else { ["REX", "TOM"] }
}

test "a word for a hold counts in a title, a cell, a note and a room's name alike" {
  word = each("HOLD", "Holds", "HLD", "Hld.", "QUARANTINE", "UNAVAILABLE")
  (title, room, entry) = each(
    ("VET {word}", "A", "{rex}  Y"),
    ("REMARKS", "A", "{rex}  VET {word}"),
    ("REMARKS", "A", "{rex}\n   VET {word} to 01/15"),
    ("REMARKS", "A", "   VET {word} to 01/15\n{rex}"),
    ("REMARKS", "VET {word}", "{rex}"),
  )

  format = Format { columns: "ID    NAME  STATUS     {title}" }
  found = format.extract(["ROOM: {room}", entry, "COUNT: 1", "ROOM: B", tom, "COUNT: 1"])
  expect carded(found) == ["TOM"]
}

// How a text goes on in the next line.
table Wrap   | start: Str {
  plain      | "\n   "
  bullet     | "\n   > "
  note_label | "\n   NOTE: "
  continued  | "\nPAGE 1\nROOM: A (CONT)\n   NOTE (CONT): "
  long_label | "\n   Note (continued from page 1): "
  own_label  | "\n   VET: "
  past_label | "\n   MEMO (CONT'D):\n   "
}

// `at` picks the place. A word that's cut there may get a hyphen.
data Cut { at: u8, wrap: Wrap, has_hyphen: Bool }

fn wrapped(phrase: Str, cuts: [Cut]) -> Text {
  var text = ""
  for at, char in phrase.char_list() {
    if at > 0 and cuts.first_where(cut => 1 + Int(cut.at) % (phrase.size - 1) == at) is some(cut) {
      is_in_word = char != ' ' and phrase[at - 1] != ' '
      text.add("{if is_in_word and cut.has_hyphen { "-" } else { "" }}{cut.wrap.start}")
      if char == ' ' { continue }
    }

    text.push_char(char)
  }

  text
}

// Where a text begins. Whatever follows its @ comes at the end of its first line.
table Origin  | lines: Str {
  last_cell   | "A100  REX   AVAILABLE  Shy.              Bit. @"
  middle_cell | "A100  REX   AVAILABLE  @Shy."
  note        | "A100  REX   AVAILABLE\n   NOTE: Bit. @"
  no_animal   | "   NOTE: Bit. @"
}

fn Origin.entry(self, text: Str) -> Text {
  (before, some(after)) = @lines.cut('@') else panic("each has an @")
  lines = text.lines()
  entry = (["{before}{lines[0].pad_end(18)}{after}"] + lines[1..].map(line => "{line}")).join("\n")
  if self is :no_animal { "{entry}\n{rex}" } else { entry }
}

const two_remarks = Format {
  columns: "ID    NAME  STATUS     BEHAVIOR          REMARKS",
  pages: ["PAGE 1"],
  animals: ["{rex}  Pulls on his lead Likes cats, dogs and mice"],
  notes: ["   shy", "   > shy", "   NOTE: shy"],
}

test "wherever a phrase is wrapped, it withholds a card just if it's a hold" (cuts: List<Cut>) {
  (phrase, is_hold) = each(
    ("Do not adopt", true),
    ("not for adoption", true),
    ("QUARANTINE", true),
    ("Do not nip, adopt", false),
    ("not for adopting", false),
  )

  entry = each(Origin.all).entry(wrapped(phrase, cuts))
  found = two_remarks.extract(["ROOM: A", entry, "COUNT: 1"])
  holds = found.sections[0].listings[0].obstacles.filter(why => why is :hold | :room_hold)
  expect holds.size == if is_hold { 1 } else { 0 }
  if is_hold { expect carded(found).is_empty() }
}

test "a phrase may wrap from two cells, beside another cell's words, or into a label" {
  entry = each(
    "{rex}  Do                not\n   adopt",
    "{rex}  Pulls on          Do not\n   his lead       adopt",
    "{rex}  Do\n   NOTE (CONT): not\n   adopt: he bites",
  )

  expect two_remarks.cards_for([entry, tom]) == ["TOM"]
}

test "words that only meet across another line or another animal are no hold" {
  entry = each(
    "{rex}  Do not\n   feed treats.\n   NOTE (CONT): Adopt him!",
    "{rex}\n   Do not\n   let him near cats: adopt a dog",
    "{rex}\n   Was in ward H.\n   Old and sweet. Do not",
  )

  expect two_remarks.cards_for([entry, "{tom}\n   adopt me"]) == ["REX", "TOM"]
}

test "a word between two columns goes on the cell before, or else its line is reported" {
  // AGE ends at 15, and the word lies wholly between there and HOLD.
  hold_start = 15 + each(2..=6)
  (age, parting, word) = (each("", "3Y", "10Y", "1 YR"), each(" ", "|"), each("Y", "NO"))
  start = each(15..=hold_start - word.size)
  before = "A100  REX   {age}{parting}"
  if before.size > start { return }

  line = (before.pad_end(start) + word).pad_end(hold_start + 6) + "AVAILABLE"
  format = Format {
    columns: "ID    NAME  AGE".pad_end(hold_start) + "HOLD  STATUS",
    animals: ["A200  TOM   3Y".pad_end(hold_start) + "N     AVAILABLE"],
    notes: [each("   shy", "shy   at   first   but   sweet")],  // The second takes in any prose.
  }

  found = format.extract(["ROOM: A", line, "COUNT: 1"])
  is_one_space_on = not age.is_empty() and parting == " " and before.size == start
  if is_one_space_on and start + word.size < hold_start {
    expect found.sections[0].listings[0].animal.cells
      == ["A100", "REX", "{age} {word}", "", "AVAILABLE"]
  } else {
    expect found.problems.map(problem => (problem.line, problem.fault))
      == [(2, :unclassified(:no_fit))]
  }

  marked = Format { ..format, animals: format.animals + [line] }
  expect not marked.extract(["ROOM: A", line, "COUNT: 1"]).needs_review()
}
