// Who has a card and who hasn't, according to a table of animals.
import csv
import ./inventory { Inventory }
import ./roles { Roles, filled_cell }
import ./room_names { RoomName }
import ./rows { Row }
import ./spreadsheet

// `room` is the words of its name, so that "Cats" and "CATS" are one place.
pub data Place { room: List<Text>, kennel: Text? }

pub data Card {
  title: Text,
  id: Text?,
  place: Place,
  address: Text,  // the place as the table spells it, such as "DOGS D-01"
  shown: Row,     // the table's row, with a blank for each cell that isn't on the card
}

// The maps are keyed by an animal's identity, and are in the table's order.
pub data Roster {
  roles: Roles,  // with the columns that the table's own run hid
  cards: Map<Text, Card> = Map(),
  why_not: Map<Text, Text> = Map(),  // from the animal's first row that has no card
}

// The message goes on from "the earlier table".
pub data BadTable { message: Text }

table BadRow    | message: Str {
  wrong_length  | "has too many or too few cells"
  not_yes_or_no | "has an Available that isn't yes or no"
  second_card   | "gives a second card to one animal"
}

pub fn Roster.lists(self, animal: Str) -> Bool { @cards.has(animal) or @why_not.has(animal) }

pub fn Roster.of_today(inventory: Inventory) -> Roster {
  var roster = Roster { roles: inventory.roles }
  for section in inventory.sections {
    for listing in section.listings {
      row = spreadsheet.row_of(listing, section.room)
      roster.add(row) catch bad { panic("a row of today's table {bad.message}") }
    }
  }

  roster
}

// Reads an earlier run's table. Today's columns say which cell is the id, and so on, but its own
// heading says which were left off its cards.
pub fn Roster.read(file: [u8], today: Inventory) -> Roster {
  text = file.utf8() else fail BadTable { message: "can't be read as CSV: it isn't UTF-8" }

  // The reader would refuse lines that end in CR alone.
  lines = text.replace("\r\n", "\n").replace("\r", "\n")
  var reader = csv.reader(lines, ',')
  hidden = spreadsheet.hidden_columns(next_row(edit reader) else [], today.columns) else {
    titles = spreadsheet.heading(today.columns).into_cells().join(", ")
    fail BadTable { message: "doesn't have today's heading, which is {titles}" }
  }

  var roster = Roster { roles: Roles { ..today.roles, hidden } }
  while next_row(edit reader) is some(cells) {
    {
      row = Row.from_cells(cells, today.columns.size) else fail BadRow.wrong_length
      roster.add(row)
    } catch bad {
      fail BadTable { message: "can't be used: row {reader.row_number} {bad.message}" }
    }
  }

  roster
}

fn next_row(edit reader: csv.Reader) -> List<Text>? {
  has_row = reader.next() catch e { fail BadTable { message: "can't be read as CSV: {e}" } }
  if has_row { reader.row.map(cell => csv.unescape_formula(cell)) } else { none }
}

fn Roster.add(edit self, take row: Row) {
  animal = @roles.identity(row.details)
  match row.available {
    "yes" if @cards.has(animal) => fail BadRow.second_card
    "yes" => @cards[animal] = Card(row, @roles)
    "no" => if not @why_not.has(animal) { @why_not[animal] = row.why_not }
    else => fail BadRow.not_yes_or_no
  }
}

fn Card.new(take row: Row, roles: Roles) -> Card {
  // A hidden cell is never compared, but a hidden kennel is still the card's place.
  claim every at, _ in (old row).details {
    if roles.hidden.has(at) and roles.name != at { result.shown.details[at] == "" }
  }

  claim result.place.kennel == filled_cell((old row).details, roles.kennel)

  title = roles.title(row.details)
  id = filled_cell(row.details, roles.id)
  kennel = filled_cell(row.details, roles.kennel)
  for at, edit cell in row.details {
    if roles.name == at { cell = title } else if not roles.is_shown(at) { cell.clear() }
  }

  address: Text = if kennel is some(name) { "{row.room} {name}" } else { row.room }
  place = Place { room: RoomName(row.room).words, kennel }
  shown = Row {
    room: row.room,
    details: row.details,
    notes: row.notes,
    holds: "",
    available: "",
    why_not: "",
    room_flagged: row.room_flagged,
    report_line: "",
  }

  Card { title, id, place, address, shown }
}
