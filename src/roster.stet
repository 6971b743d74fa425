// Who has a card and who hasn't, according to a table of animals.
import csv
import ./inventory { Inventory }
import ./roles { Roles, filled_cell }
import ./room_names { RoomName }
import ./spreadsheet

// `room` is the words of its name, so that "Cats" and "CATS" are one place.
pub data Place { room: List<Text>, kennel: Text? }

pub data Card {
  title: Text,
  id: Text?,
  place: Place,
  address: Text,      // the place as the table spells it, such as "DOGS D-01"
  shown: List<Text>,  // the table's row, with a blank for each cell that isn't on the card
}

// The maps are keyed by an animal's identity, and are in the table's order.
pub data Roster {
  cards: Map<Text, Card> = Map(),
  why_not: Map<Text, Text> = Map(),  // from the animal's first row that has no card
  hides_details: Bool = false,       // whether the table's run left a column off its cards
}

// The message goes on from "the earlier table".
pub data BadTable { message: Text }

table BadRow    | message: Str {
  wrong_length  | "has too many or too few cells"
  not_yes_or_no | "has an Available that isn't yes or no"
  second_card   | "gives a second card to one animal"
}

pub fn Roster.lists(self, animal: Str) -> Bool { @cards.has(animal) or @why_not.has(animal) }

pub fn Roster.of_today(inventory: Inventory) -> Roster {
  var roster = Roster { hides_details: inventory.roles.hides_details() }
  for row in spreadsheet.rows(inventory)[1..] {
    roster.add(row, inventory.roles) catch bad { panic("a row of today's table {bad.message}") }
  }

  roster
}

// Reads an earlier run's table. Today's columns say which cell is the id, and so on, but its own
// heading says which were left off its cards.
pub fn Roster.read(file: [u8], today: Inventory) -> Roster {
  text = file.utf8() else fail BadTable { message: "can't be read as CSV: it isn't UTF-8" }

  // The reader would refuse lines that end in CR alone.
  lines = text.replace("\r\n", "\n").replace("\r", "\n")
  var reader = csv.reader(lines, ',')
  heading = spreadsheet.plain_heading(today)
  hidden = spreadsheet.hidden_columns(next_row(edit reader) else [], today)
    else fail BadTable { message: "doesn't have today's heading, which is {heading.join(", ")}" }

  roles = Roles { ..today.roles, hidden }
  var roster = Roster { hides_details: roles.hides_details() }
  while next_row(edit reader) is some(row) {
    {
      if row.size != heading.size { fail BadRow.wrong_length }
      roster.add(row, roles)
    } catch bad {
      fail BadTable { message: "can't be used: row {reader.row_number} {bad.message}" }
    }
  }

  roster
}

fn next_row(edit reader: csv.Reader) -> List<Text>? {
  has_row = reader.next() catch e { fail BadTable { message: "can't be read as CSV: {e}" } }
  if has_row { reader.row.map(cell => csv.unescape_formula(cell)) } else { none }
}

fn Roster.add(edit self, row: [Text], roles: Roles) {
  [room, .., notes, _, available, why_not, room_flagged, _] =
    row else panic("a row is as long as its heading")
  details = row[1..row.size - 6]
  animal = roles.identity(details)
  match available {
    "yes" if @cards.has(animal) => fail BadRow.second_card
    "yes" => @cards[animal] = Card(room, details, notes, room_flagged, roles)
    "no" => if not @why_not.has(animal) { @why_not[animal] = why_not }
    else => fail BadRow.not_yes_or_no
  }
}

fn Card.new(room: Str, details: [Text], notes: Str, room_flagged: Str, roles: Roles) -> Card {
  // A hidden cell is never compared, but a hidden kennel is still the card's place.
  claim every at, _ in details {
    if roles.hidden.has(at) and roles.name != at { result.shown[at + 1] == "" }
  }

  claim result.place.kennel == filled_cell(details, roles.kennel)

  title = roles.title(details)
  var shown: List<Text> = [room]
  for at, cell in details {
    shown.push(if roles.name == at { title } else if roles.is_shown(at) { cell } else { "" })
  }

  shown += [notes, "", "", "", room_flagged, ""]

  kennel = filled_cell(details, roles.kennel)
  Card {
    title,
    id: filled_cell(details, roles.id),
    place: Place { room: RoomName(room).words, kennel },
    address: if kennel is some(name) { "{room} {name}" } else { room },
    shown,
  }
}
