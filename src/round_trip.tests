// Makes up a shelter, prints it in one of several styles, and expects to get the shelter back.
import csv
import ./cards
import ./fixtures { example_marks, example_report, extracted, names_on_cards }
import ./inventory { Inventory }
import ./marks { BadMarks }
import ./spreadsheet
import ./summary

type Few = Int where 0 <= it <= 3
type PageLength = Int where 1 <= it <= 9

data Pet {
  note_lines: Few,
  has_hold: Bool,
  wrapped_hold_lines: Few,
  is_adopted: Bool,
  has_noise: Bool,
}

type Tally = right | miscounted | misnamed
data Ward { pets: List<Pet>, subtotal: Tally, above: Stray = :absent, below: Stray = :absent }

// What's printed under a room's heading or its subtotal. Two harmless notes would make a hold
// phrase if they were joined.
table Stray      | note: Str                         | is_hold: Bool {
  absent         | ""                                | false
  harmless       | "Available toys/are clean/or not" | false
  hold_line      | ""                                | true
  phrase         | "Mop up/On hold/since Monday"     | true
  wrapped_phrase | "Do/not/adopt"                    | true
  wrapped_word   | "All in quaran-/tine"             | true
}

fn Ward.may_be_on_hold(self) -> Bool { @above.is_hold or @below.is_hold }

fn Ward.is_sound(self) -> Bool {
  @subtotal is :right
    and @above is :absent
    and @below is :absent
    and not @pets.any(pet => pet.has_noise)
}

// How the open room's heading is printed at the top of the next page.
type Repeat = omitted | as_it_was | in_capitals | in_lower_case

fn Repeat.heading(self, name: Str) -> Text? {
  match self {
    :omitted => none
    :as_it_was => name
    :in_capitals => "{name} (cont.)"
    :in_lower_case => "{name.lower_ascii()}, continued"
  }
}

type Style = labeled | centered | bare

fn Style.page(self, number: Int) -> List<Text> {
  match self {
    :labeled => ["INVENTORY  PAGE {number}", "ID       NAME       STATUS"]
    :centered => [
      " Kennel List - {number} -".pad_start(40),
      "  Tag      Pet        Stage",
      "=".repeat(40),
    ]
    :bare => ["Shelter census, Jan {number}", "Name       Animal#  Status"]
  }
}

fn Style.room(self, name: Str) -> Text {
  match self {
    :labeled => "LOCATION: {name}"
    :centered => "*** {name} ***".pad_start(24 + name.size / 2)
    :bare => name
  }
}

fn Style.animal(self, id: Int, name: Str, status: Str) -> Text {
  match self {
    :labeled => "A{id.zero_pad(6)}  {name.pad_end(10)} {status}"
    :centered => "  27-{id.zero_pad(5)} {name.pad_end(10)} {status}"
    :bare => "{name.pad_end(10)} {id.zero_pad(8)} {status}"
  }
}

fn Style.note(self, text: Str, is_first: Bool) -> Text {
  match self {
    :labeled => if is_first { "  MEMO: {text}" } else { "        {text}" }
    :centered => "    > {text}"
    :bare => "   {text}"
  }
}

fn Style.hold(self, reason: Str) -> Text {
  match self {
    :labeled => "  HOLD: {reason}"
    :centered => "    * HOLD: {reason}"
    :bare => "   HOLD: {reason}"
  }
}

fn Style.subtotal(self, name: Str, count: Int) -> Text {
  match self {
    :labeled => "{name} TOTAL: {count}"
    :centered => "{"{count}".pad_start(8)} animals in {name}"
    :bare => "Count for {name} .... {count}"
  }
}

// The few lines that the sheet's instructions ask staff to mark.
fn Style.marks(self) -> Text {
  rows = @page(1).map(line => "page|{line}") + [
    "room|{@room("CATS")}",
    "room|{@room("PUPPY PLAY YARD")}",
    "animal|{@animal(1, "Rex", "AVAILABLE")}",
    "animal|{@animal(2, "Miss Daisy", "FOSTER")}",
    "note|{@note("Shy", true)}",
    "note|{@note("at first", false)}",
    "hold|{@hold("bite")}",
    "note|        on Monday",
    "subtotal|{@subtotal("CATS", 2)}",
    "subtotal|{@subtotal("PUPPY PLAY YARD", 3)}",
  ]
  rows.join("\n")
}

type Printer {
  style: Style,
  page_length: PageLength,
  repeat: Repeat,
  body_lines: Int = 0,
  text: Text = "",
}

fn Printer.print(edit self, line: Str, open_room: Str?) {
  if @body_lines % @page_length == 0 {
    @text.add("\u{c}{@style.page(@body_lines / @page_length + 1).join("\n")}\n\n")
    if open_room is some(name) and @repeat.heading(name) is some(heading) {
      @text.add("{@style.room(heading)}\n")
    }
  }

  @text.add("{line}\n")
  @body_lines += 1
}

fn answer(is_so: Bool) -> Text {
  if is_so { "yes" } else { "no" }
}

// What the table and the cards should say of a printed shelter.
data Expected { rows: List<List<Text>> = [], cards: List<(Text, Text)> = [] }

fn Printer.print_shelter(edit self, wards: [Ward]) -> Expected {
  var expected = Expected {}
  for index, ward in wards {
    room = "RUN {index + 1}"
    @print(@style.room(room), none)
    @print_stray(ward.above, room)
    for at, pet in ward.pets {
      name = "Pet {expected.rows.size}"
      first_page = @body_lines / @page_length
      (notes, hold) = @print_pet(pet, expected.rows.size, room)

      is_flagged = ward.subtotal is not :right
      may_be_cut_short = is_flagged and @body_lines / @page_length != first_page
        or ward.subtotal is :misnamed and at == ward.pets.size - 1
      is_held = pet.has_hold or ward.may_be_on_hold()
      is_available = not (pet.is_adopted or is_held or pet.has_noise or may_be_cut_short)
      if is_available { expected.cards.push((name, notes)) }
      expected.rows.push([room, notes, hold, answer(is_available), answer(is_flagged)])
    }

    named = if ward.subtotal is :misnamed { "RUN {index + 2}" } else { room }
    count = ward.pets.size + if ward.subtotal is :miscounted { 1 } else { 0 }
    @print(@style.subtotal(named, count), room)
    @print_stray(ward.below, none)
  }

  expected
}

fn Printer.print_stray(edit self, stray: Stray, open_room: Str?) {
  if stray is :hold_line { @print(@style.hold("parvo"), open_room) }
  if stray.note.is_empty() { return }
  for at, line in stray.note.split('/').list() { @print(@style.note(line, at == 0), open_room) }
}

// Returns its notes and its hold, as they read once their lines are joined.
fn Printer.print_pet(edit self, pet: Pet, id: Int, room: Str) -> (Text, Text) {
  name = "Pet {id}"
  @print(@style.animal(id, name, if pet.is_adopted { "ADOPTED" } else { "AVAILABLE" }), room)
  notes = List.filled_by(pet.note_lines, at => "fact {at} of {name}")
  for at, note in notes { @print(@style.note(note, at == 0), room) }
  if pet.has_noise { @print("~~%@!~~", room) }
  if not pet.has_hold { return (notes.join(" "), "") }

  @print(@style.hold(name), room)
  wrapped = List.filled_by(pet.wrapped_hold_lines, at => "reason {at}")
  for line in wrapped { @print("        {line}", room) }
  (notes.join(" "), (["HOLD: {name}"] + wrapped).join(" "))
}

// The name and the notes on each card.
fn cards_of(found: Inventory) -> List<(Text, Text)> {
  page = cards.render(found).text()
  articles = page.split_text("<article>").list()
  articles[1..].map(
    card => (names_on_cards(card)[0], "{(card.cut_text("<p>").1 else "").cut('<').0}")
  )
}

test "a shelter is recovered from its report, wherever the pages break" (
  wards: List<Ward>,
  style: Style,
  page_length: PageLength,
  repeat: Repeat,
) {
  var printer = Printer { style, page_length, repeat }
  expected = printer.print_shelter(wards)

  found = extracted(style.marks(), printer.text)
  written = csv.rows(spreadsheet.render(found), ',')
  expect written[1..].map(row => [0, 4, 5, 6, 8].map(at => row[at])) == expected.rows
  expect cards_of(found) == expected.cards

  // A misnamed subtotal is listed by itself, and is flagged too unless it counts no animals.
  expect summary.render(found).count("FLAGGED")
    == wards.count(ward => ward.subtotal is not :right)
      + wards.count(ward => ward.subtotal is :misnamed and not ward.pets.is_empty())

  is_sound = wards.all(ward => ward.is_sound())
  expect found.needs_review() == (wards.is_empty() or not is_sound)
}

test "whichever pages are lost, it's noticed, and each card is still right" (
  pets: List<List<Pet>>,
  page_length: PageLength,
  repeat: Repeat,
  lost: (u8, List<u8>),
) {
  var printer = Printer { style: :labeled, page_length, repeat }
  expected = printer.print_shelter(pets.map(each => Ward { pets: each, subtotal: :right }))
  printer.print("IN ALL: {expected.rows.size}", none)

  var pages = printer.text[1..].split('\u{c}').list()
  for page in [lost.0] + lost.1.first_items(2) {
    if not pages.is_empty() { _ = pages.remove(Int(page) % pages.size) }
  }

  found = extracted("{printer.style.marks()}\ntotal|IN ALL: 5", pages.join("\u{c}"))
  expect found.needs_review()
  for card in cards_of(found) { expect expected.cards.has(card) }
}

// The example's two animals that are on hold.
fn expect_no_card_for_rocket_or_pepper(found: Inventory) {
  page = cards.render(found).text()
  expect not page.contains("BORDER COLLIE") and not page.contains("DOMESTIC SH")
}

test "a report that stops anywhere needs review, and gives only cards that the whole one does" (
  size: u16,
) {
  report = example_report.bytes[..Int(size) % example_report.size]
  found = extracted(example_marks, report)
  expect_no_card_for_rocket_or_pepper(found)
  expect found.needs_review() or report.contains("TOTAL ANIMALS IN SHELTER:   9")

  whole = cards_of(extracted(example_marks, example_report))
  expect cards_of(found) == whole.first_items(cards_of(found).size)
}

test "a report that stops at any line before its ending needs review" {
  has_total = each(true, false)
  sheet = example_marks.lines().filter(row => has_total or not row.starts_with("total"))
  lines = example_report.lines().filter(line => has_total or not line.starts_with("TOTAL"))
  ending = lines.size - if has_total { 2 } else { 1 }
  for size in 0..=lines.size {
    expect extracted(sheet.join("\n"), lines[..size].join("\n")).needs_review() == (size <= ending)
  }
}

test "a report that has lost a page gives no card to an animal on hold" {
  var pages = example_report.split('\u{c}').list()
  _ = pages.remove(each(0..3))
  found = extracted(example_marks, pages.join("\u{c}"))
  expect found.needs_review()
  expect_no_card_for_rocket_or_pepper(found)
}

fn damaged(text: Str, changes: [(u16, u8)]) -> List<u8> {
  var bytes = copy text.bytes
  for (at, byte) in changes { bytes[Int(at) % bytes.size] = byte }
  bytes
}

test "one wrong byte gives no card to an animal on hold" (change: (u16, u8)) {
  expect_no_card_for_rocket_or_pepper(extracted(example_marks, damaged(example_report, [change])))
}

test "a blank, a line break or a letter in any position gives no card to an animal on hold" {
  set_time_limit(120s)
  byte: u8 = each(' ', '\n', 'x')
  for at in 0..example_report.size {
    report = damaged(example_report, [(u16(at), byte)])
    expect_no_card_for_rocket_or_pepper(extracted(example_marks, report))
  }
}

test "damaged marks and reports cause no panic" (in_marks: (u16, u8), in_report: List<(u16, u8)>) {
  found = extracted(
    damaged(example_marks, [in_marks]),
    damaged(example_report, in_report),
  ) catch BadMarks(_) {
    return
  }

  expect summary.render(found).ends_with("needs review.")
  written = csv.rows(spreadsheet.render(found), ',')
  expect written[0][0] == "Room" and written.all(row => row.size == written[0].size)
  expect cards.render(found).text().contains("</html>")
}
