// Makes up two days at a shelter, and has staff follow the list from one to the other.
import ./availability { Listing }
import ./cards
import ./fixtures { extracted, printed_cards }

const sheet = """
  page    |SHELTER LIST PAGE 1
  page    |PEN  ID    NAME  AGE  STATUS
  room    |ROOM: DOGS
  animal  |P-1  A100  REX   3Y   AVAILABLE
  animal  |P-2        TOM   8M   AVAILABLE
  note    |       NOTE: shy
  hold    |      LEGAL: court case
  subtotal|COUNT: 2
  """

// With so few values, the two days often have an animal, a place or a whole card in common.
type Bit = Int where 0 <= it <= 1
type Few = Int where 0 <= it <= 2

data Pet { pen: Bit, id: Few, name: Bit, age: Few, status: Few, note: Few }
data Ward { name: Few, pets: List<Pet>, is_miscounted: Bool }

fn Pet.lines(self) -> Text {
  cells = [["P-1", "P-2"][@pen], ["A100", "A200", "    "][@id], ["REX ", "    "][@name]]
  status = ["AVAILABLE", "AVAIL", "ADOPTED"][@status]
  note = ["", "       NOTE: =shy\n", "      LEGAL: court case\n"][@note]
  "{cells.join("  ")}  {["3Y", "4Y", "  "][@age]}   {status}\n{note}"
}

fn day(wards: [Ward], hidden: [Text] = []) -> Inventory {
  report = wards.map(ward => {
    heading = "ROOM: {["DOGS", "Dogs", "CATS"][ward.name]}\n"
    count = ward.pets.size + if ward.is_miscounted { 1 } else { 0 }
    "{heading}{ward.pets.map(pet => pet.lines()).join("")}COUNT: {count}\n"
  })

  var found = extracted(sheet, report.join(""))
  found.roles.hide(hidden, found.columns)
  found
}

fn changes_between(monday: Inventory, tuesday: Inventory) -> Changes {
  Changes.since(spreadsheet.render(monday), tuesday)
}

fn listed(monday: [Ward], tuesday: [Ward], hidden: [Text] = []) -> List<Text> {
  changes = changes_between(day(monday, hidden), day(tuesday, hidden))
  (changes.take_downs + changes.to_print).map(
    change => "{change.action.label} {change.card.address}: {change.why}"
  )
}

const rex = Pet { pen: 0, id: 0, name: 0, age: 0, status: 0, note: 0 }

fn dogs(take pets: List<Pet>) -> List<Ward> { [Ward { name: 0, pets, is_miscounted: false }] }

test "a card comes down with today's reason, and goes up again" {
  expect listed(dogs([rex]), dogs([Pet { ..rex, note: 2 }])) == ["take down DOGS P-1: on hold"]
  expect listed(dogs([Pet { ..rex, note: 2 }]), dogs([rex])) == ["put up DOGS P-1: now available"]
  expect listed(dogs([rex]), []) == ["take down DOGS P-1: not found in the report"]
  expect listed([], dogs([rex])) == ["put up DOGS P-1: new"]
}

test "a move is listed as one, whatever else has changed" {
  expect listed(dogs([rex]), dogs([Pet { ..rex, pen: 1, age: each(0, 1) }]))
    == ["take down DOGS P-1: moved to DOGS P-2", "put up DOGS P-2: moved from DOGS P-1"]
}

test "the changed headings are in the table's order, and never include a status" {
  changed = Pet { ..rex, name: 1, age: 1, status: 1, note: 1 }
  expect listed(dogs([rex]), [Ward { name: 1, pets: [changed], is_miscounted: true }])
    == ["replace Dogs P-1: changed: Room, NAME, AGE, Notes, Room flagged"]
  expect listed(dogs([rex]), dogs([Pet { ..rex, status: 1 }])).is_empty()
}

test "an animal with no id is another if its details change, but not if its notes do" {
  stray = Pet { ..rex, id: 2 }
  expect listed(dogs([stray]), dogs([Pet { ..stray, age: 1 }]))
    == ["take down DOGS P-1: not found in the report", "put up DOGS P-1: new"]
  expect listed(dogs([stray]), dogs([Pet { ..stray, note: 1 }]))
    == ["replace DOGS P-1: changed: Notes"]
}

test "a card that reads the same stays, even if its animal has no id and a reworded status" {
  stray = Pet { ..rex, id: 2 }
  reworded = Pet { ..stray, status: 1 }
  expect listed(dogs([stray]), dogs([reworded])).is_empty()
  expect listed(dogs([stray]), dogs([reworded, stray])) == ["put up DOGS P-1: new"]
  expect listed(dogs([stray]), dogs([Pet { ..stray, note: 2 }, reworded]))
    == ["take down DOGS P-1: on hold", "put up DOGS P-1: new"]
}

test "a name that was already the card's title is no change" {
  (unnamed, named) = ("P-1  A100        3Y   AVAILABLE", "P-1  A100  A100  3Y   AVAILABLE")
  monday = extracted(sheet, "ROOM: DOGS\n{unnamed}\nCOUNT: 1")
  tuesday = extracted(sheet, "ROOM: DOGS\n{named}\nCOUNT: 1")
  expect changes_between(monday, tuesday).unchanged == 1
}

fn listings(inventory: Inventory) -> List<Listing> {
  inventory.sections.flat_map(section => section.listings)
}

fn identity(listing: Listing) -> Text {
  cells = listing.animal.cells
  if cells[1].is_empty() { cells.join("\n") } else { cells[1] }
}

// A printed card shows its room, but a hidden column may leave off its pen.
type Posted = (Text, Text)

// Each animal's pen and printed card. No Roster goes into this.
fn wall(inventory: Inventory) -> Map<Text, Posted> {
  printed = printed_cards(cards.render(inventory).text())
  carded = listings(inventory).filter(listing => listing.is_available())
  Map.of_pairs(List.filled_by(carded.size, at => {
    (identity(carded[at]), (carded[at].animal.cells[0], printed[at]))
  }))
}

// The last column has the statuses, which no card shows anyway.
fn hides_details(inventory: Inventory) -> Bool {
  inventory.roles.hidden.any(at => at < inventory.columns.size - 1)
}

fn follow_the_list(monday: Inventory, tuesday: Inventory) {
  (before, after) = (wall(monday), wall(tuesday))
  changes = changes_between(monday, tuesday)
  present = listings(tuesday).map(identity)
  is_hiding = hides_details(monday) or hides_details(tuesday)

  // With a column hidden, these may have the details that a lookalike had.
  unsure = after.keys().filter(animal => is_hiding and animal.contains("\n"))

  // Staff take off each card that the list describes, and each that's to be replaced.
  described = Roster.of_today(monday).cards
  var left = copy before, removed = List<Text>(), added = List<Text>()
  for change in changes.take_downs + changes.to_print {
    animal = change.owner.identity()
    expect before.get(animal) != after.get(animal)
    if change.action is :take_down { expect described.get(animal) == change.card }
    if change.action is :put_up {
      expect not left.has(animal) or unsure.has(animal)
    } else {
      expect left.swap_remove(animal) is not none
      removed.push(animal)
    }

    if change.action is not :take_down { added.push(animal) }
  }

  new_cards = added.map(animal => after[animal])
  expect printed_cards(cards.render_new(tuesday, changes).text()) == new_cards.map(card => card.1)
  expect changes.unchanged == left.size

  // Today's cards are hanging, and none is on an animal that's listed with another card or none.
  expect (left.values() + new_cards).sorted() == after.values().sorted()
  for animal, card in left {
    expect after.get(animal) == card or not present.has(animal) or unsure.has(animal)
  }

  // A card is only swapped for its like if its animal may have none today. But with nothing hidden,
  // lookalikes that differ only in their word for available are believed to be who they say.
  for was in removed {
    for now in added.filter(animal => after[animal] == before[was]) {
      expect present.has(was) and not after.has(was)
        or not is_hiding and (present.has(was) or before.has(now))
    }
  }
}

test "staff who follow the list end with today's cards, and never swap like for like" (
  monday: List<Ward>,
  tuesday: List<Ward>,
) {
  follow_the_list(day(monday), day(tuesday))
}

test "following the list works for every pair of lookalikes with no id" {
  var days = List<Inventory>()
  for first in 0..=3 {
    for second in 0..=3 {
      // Each has one of three kinds of note, or else is absent.
      notes = [first, second]
      twins = [0, 1]
        .filter(at => notes[at] < 3)
        .map(at => Pet { ..rex, id: 2, status: at, note: notes[at] })
      days.push(day(dogs(twins)))
    }
  }

  for monday in days {
    for tuesday in days { follow_the_list(monday, tuesday) }
  }
}

const younger = Pet { ..rex, id: 2 }
const older = Pet { ..younger, age: 1 }

test "lookalikes with no id keep their cards if a hidden column gives one the other's details" {
  monday = dogs([younger, Pet { ..older, note: 1 }])
  expect listed(monday, dogs([older, Pet { ..younger, note: 1 }]), ["AGE"]).is_empty()
  expect listed(monday, dogs([older]), ["AGE"]) == ["take down DOGS P-1: not found in the report"]
}

test "lookalikes that keep their own details are matched by them, though one is hidden" {
  expect listed(dogs([younger, older]), dogs([younger, Pet { ..older, note: 1 }]), ["AGE"])
    == ["replace DOGS P-1: changed: Notes"]
  expect listed(dogs([younger]), dogs([Pet { ..younger, note: 2 }, older]), ["AGE"])
    == ["take down DOGS P-1: on hold", "put up DOGS P-1: new"]
}

test "hiding a status changes no list" {
  reworded = Pet { ..younger, status: 1 }
  monday = dogs([younger, Pet { ..reworded, note: 1 }])
  tuesday = dogs([reworded, Pet { ..younger, note: 1 }])
  expect listed(monday, tuesday, ["STATUS"]) == listed(monday, tuesday)
}

data Hiding { pen: Bool = false, age: Bool = false, status: Bool = false }

fn Hiding.titles(self) -> List<Text> {
  [("PEN", @pen), ("AGE", @age), ("STATUS", @status)].filter(it => it.1).map(it => "{it.0}")
}

test "following the list works when both runs hid the same columns" (
  monday: List<Ward>,
  tuesday: List<Ward>,
  hides_pen: Bool,
) {
  hidden = Hiding { pen: hides_pen, age: true }.titles()
  follow_the_list(day(monday, hidden), day(tuesday, hidden))
}

test "following the list works whatever either run hid" (
  monday: (List<Ward>, Hiding),
  tuesday: (List<Ward>, Hiding),
) {
  earlier = day(monday.0, monday.1.titles())
  follow_the_list(earlier, day(tuesday.0, tuesday.1.titles()))

  // On most days, most of the report is the same.
  follow_the_list(earlier, day(monday.0, tuesday.1.titles()))
}

test "following the list works for every pair of lookalikes whose ages are hidden on either day" {
  // The second's age is a year more, or blank.
  ages = [0, each(1, 2)]
  var days = List<List<Ward>>()
  for first in 0..=3 {
    for second in 0..=3 {
      notes = [first, second]
      twins = [0, 1].filter(at => notes[at] < 3)
      days.push(dogs(twins.map(at => Pet { ..younger, age: ages[at], note: notes[at] })))
    }
  }

  hides_age = each((true, true), (true, false), (false, true))
  mondays = days.map(wards => day(wards, Hiding { age: hides_age.0 }.titles()))
  tuesdays = days.map(wards => day(wards, Hiding { age: hides_age.1 }.titles()))
  for monday in mondays {
    for tuesday in tuesdays { follow_the_list(monday, tuesday) }
  }
}
