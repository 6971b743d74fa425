// Who has a card and who hasn't, according to a table of animals.
import ./inventory { Inventory }
import ./roles { Roles, filled_cell }
import ./room_names { RoomName }
import ./spreadsheet

// `room` is the words of its name, so that "Cats" and "CATS" are one place.
pub data Place { room: List<Text>, kennel: Text? }

pub data Card {
  title: Text,
  id: Text?,
  place: Place,
  address: Text,      // the place as the table spells it, such as "DOGS D-01"
  shown: List<Text>,  // the table's row, with a blank for each cell that isn't on the card
}

// Both are keyed by an animal's identity, and are in the table's order.
pub data Roster {
  cards: Map<Text, Card> = Map(),
  why_not: Map<Text, Text> = Map(),  // from the animal's first row that has no card
}

table BadRow    | message: Str {
  not_yes_or_no | "has an Available that isn't yes or no"
  second_card   | "gives a second card to one animal"
}

pub fn Roster.of_today(inventory: Inventory) -> Roster {
  var roster = Roster {}
  for row in spreadsheet.rows(inventory)[1..] {
    roster.add(row, inventory.roles) catch bad { panic("a row of today's table {bad.message}") }
  }

  roster
}

fn Roster.add(edit self, row: [Text], roles: Roles) {
  [room, .., notes, _, available, why_not, room_flagged, _] =
    row else panic("a row is as long as its heading")
  details = row[1..row.size - 6]
  animal = roles.identity(details)
  match available {
    "yes" if @cards.has(animal) => fail BadRow.second_card
    "yes" => @cards[animal] = Card(room, details, notes, room_flagged, roles)
    "no" => if not @why_not.has(animal) { @why_not[animal] = why_not }
    else => fail BadRow.not_yes_or_no
  }
}

fn Card.new(room: Str, details: [Text], notes: Str, room_flagged: Str, roles: Roles) -> Card {
  title = roles.title(details)
  var shown: List<Text> = [room]
  for at, cell in details {
    shown.push(if roles.name == at { title } else if roles.statuses.has(at) { "" } else { cell })
  }

  shown += [notes, "", "", "", room_flagged, ""]

  kennel = filled_cell(details, roles.kennel)
  Card {
    title,
    id: filled_cell(details, roles.id),
    place: Place { room: RoomName(room).words, kennel },
    address: if kennel is some(name) { "{room} {name}" } else { room },
    shown,
  }
}
