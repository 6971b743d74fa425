// Makes up two days at a shelter, and has staff follow the list from one to the other.
import ./cards
import ./fixtures { extracted, printed_cards }
import ./inventory { Inventory }
import ./spreadsheet

const sheet = """
  page    |SHELTER LIST PAGE 1
  page    |PEN  ID    NAME  AGE  STATUS
  room    |ROOM: DOGS
  animal  |P-1  A100  REX   3Y   AVAILABLE
  animal  |P-2        TOM   8M   AVAILABLE
  note    |       NOTE: shy
  hold    |      LEGAL: court case
  subtotal|COUNT: 2
  """

// With so few values, the two days often have an animal, a place or a whole card in common.
type Bit = Int where 0 <= it <= 1
type Few = Int where 0 <= it <= 2

data Pet { pen: Bit, id: Few, name: Bit, age: Bit, status: Few, note: Few }
data Ward { name: Few, pets: List<Pet>, is_miscounted: Bool }

fn Pet.lines(self) -> Text {
  cells = [["P-1", "P-2"][@pen], ["A100", "A200", "    "][@id], ["REX ", "    "][@name]]
  status = ["AVAILABLE", "AVAIL", "ADOPTED"][@status]
  note = ["", "       NOTE: =shy\n", "      LEGAL: court case\n"][@note]
  "{cells.join("  ")}  {["3Y", "4Y"][@age]}   {status}\n{note}"
}

fn day(wards: [Ward]) -> Inventory {
  report = wards.map(ward => {
    heading = "ROOM: {["DOGS", "Dogs", "CATS"][ward.name]}\n"
    count = ward.pets.size + if ward.is_miscounted { 1 } else { 0 }
    "{heading}{ward.pets.map(pet => pet.lines()).join("")}COUNT: {count}\n"
  })

  extracted(sheet, report.join(""))
}

fn changes_between(monday: Inventory, tuesday: Inventory) -> Changes {
  earlier = Roster.read(spreadsheet.render(monday), tuesday)
  Changes.between(earlier, Roster.of_today(tuesday), spreadsheet.heading(tuesday))
}

fn listed(monday: [Ward], tuesday: [Ward]) -> List<Text> {
  changes = changes_between(day(monday), day(tuesday))
  (changes.take_downs + changes.to_print).map(
    change => "{change.action.label} {change.card.address}: {change.why}"
  )
}

const rex = Pet { pen: 0, id: 0, name: 0, age: 0, status: 0, note: 0 }

fn dogs(take pets: List<Pet>) -> List<Ward> { [Ward { name: 0, pets, is_miscounted: false }] }

test "a card comes down with today's reason, and goes up again" {
  expect listed(dogs([rex]), dogs([Pet { ..rex, note: 2 }])) == ["take down DOGS P-1: on hold"]
  expect listed(dogs([Pet { ..rex, note: 2 }]), dogs([rex])) == ["put up DOGS P-1: now available"]
  expect listed(dogs([rex]), []) == ["take down DOGS P-1: not found in the report"]
  expect listed([], dogs([rex])) == ["put up DOGS P-1: new"]
}

test "a move is listed as one, whatever else has changed" {
  expect listed(dogs([rex]), dogs([Pet { ..rex, pen: 1, age: each(0, 1) }]))
    == ["take down DOGS P-1: moved to DOGS P-2", "put up DOGS P-2: moved from DOGS P-1"]
}

test "the changed headings are in the table's order, and never include a status" {
  changed = Pet { ..rex, name: 1, age: 1, status: 1, note: 1 }
  expect listed(dogs([rex]), [Ward { name: 1, pets: [changed], is_miscounted: true }])
    == ["replace Dogs P-1: changed: Room, NAME, AGE, Notes, Room flagged"]
  expect listed(dogs([rex]), dogs([Pet { ..rex, status: 1 }])).is_empty()
}

test "an animal with no id is another if its details change, but not if its notes do" {
  stray = Pet { ..rex, id: 2 }
  expect listed(dogs([stray]), dogs([Pet { ..stray, age: 1 }]))
    == ["take down DOGS P-1: not found in the report", "put up DOGS P-1: new"]
  expect listed(dogs([stray]), dogs([Pet { ..stray, note: 1 }]))
    == ["replace DOGS P-1: changed: Notes"]
}

// Each animal's printed card, which also shows its room and its pen. No Roster goes into this.
fn wall(inventory: Inventory) -> Map<Text, Text> {
  printed = printed_cards(cards.render(inventory).text())
  carded =
    inventory.sections.flat_map(section => section.listings).filter(each => each.is_available())
  Map.of_pairs(List.filled_by(carded.size, at => {
    cells = carded[at].animal.cells
    (if cells[1].is_empty() { cells.join("\n") } else { cells[1] }, printed[at])
  }))
}

test "staff who follow the list end with today's cards, and never swap like for like" (
  monday: List<Ward>,
  tuesday: List<Ward>,
) {
  (before, after) = (wall(day(monday)), wall(day(tuesday)))
  changes = changes_between(day(monday), day(tuesday))

  var hanging = copy before
  for change in changes.take_downs { expect hanging.swap_remove(change.animal) is not none }

  new_cards = printed_cards(cards.render_new(day(tuesday), changes).text())
  expect new_cards.size == changes.to_print.size
  for at, change in changes.to_print {
    expect hanging.has(change.animal) == (change.action is :replace)
    hanging[change.animal] = new_cards[at]
  }

  expect hanging == after
  for change in changes.take_downs + changes.to_print {
    expect before.get(change.animal) != after.get(change.animal)
  }

  expect changes.unchanged == after.count((animal, card) => before.get(animal) == card)
}
