// Makes up two days at a shelter, and has staff follow the list from one to the other.
import ./availability { Listing }
import ./cards
import ./fixtures { extracted, printed_cards }

const sheet = """
  page    |SHELTER LIST PAGE 1
  page    |PEN  ID    NAME  AGE  STATUS
  room    |ROOM: DOGS
  animal  |P-1  A100  REX   3Y   AVAILABLE
  animal  |P-2        TOM   8M   AVAILABLE
  note    |       NOTE: shy
  hold    |      LEGAL: court case
  subtotal|COUNT: 2
  """

// With so few values, the two days often have an animal, a place or a whole card in common.
type Bit = Int where 0 <= it <= 1
type Few = Int where 0 <= it <= 2

data Pet { pen: Bit, id: Few, name: Bit, age: Few, status: Few, note: Few }
data Ward { name: Few, pets: List<Pet>, is_miscounted: Bool }

fn Pet.lines(self) -> Text {
  cells = [["P-1", "P-2"][@pen], ["A100", "A200", "    "][@id], ["REX ", "    "][@name]]
  status = ["AVAILABLE", "AVAIL", "ADOPTED"][@status]
  note = ["", "       NOTE: =shy\n", "      LEGAL: court case\n"][@note]
  "{cells.join("  ")}  {["3Y", "4Y", "  "][@age]}   {status}\n{note}"
}

fn day(wards: [Ward], hidden: [Text] = []) -> Inventory {
  report = wards.map(ward => {
    heading = "ROOM: {["DOGS", "Dogs", "CATS"][ward.name]}\n"
    count = ward.pets.size + if ward.is_miscounted { 1 } else { 0 }
    "{heading}{ward.pets.map(pet => pet.lines()).join("")}COUNT: {count}\n"
  })

  var found = extracted(sheet, report.join(""))
  found.roles.hide(hidden, found.columns)
  found
}

fn changes_between(monday: Inventory, tuesday: Inventory) -> Changes {
  Changes.since(spreadsheet.render(monday), tuesday)
}

fn listed(monday: [Ward], tuesday: [Ward], hidden: [Text] = []) -> List<Text> {
  changes = changes_between(day(monday, hidden), day(tuesday, hidden))
  (changes.take_downs + changes.to_print).map(
    change => "{change.action.label} {change.card.address}: {change.why}"
  )
}

const rex = Pet { pen: 0, id: 0, name: 0, age: 0, status: 0, note: 0 }

fn dogs(take pets: List<Pet>) -> List<Ward> { [Ward { name: 0, pets, is_miscounted: false }] }

test "a card comes down with today's reason, and goes up again" {
  expect listed(dogs([rex]), dogs([Pet { ..rex, note: 2 }])) == ["take down DOGS P-1: on hold"]
  expect listed(dogs([Pet { ..rex, note: 2 }]), dogs([rex])) == ["put up DOGS P-1: now available"]
  expect listed(dogs([rex]), []) == ["take down DOGS P-1: not found in the report"]
  expect listed([], dogs([rex])) == ["put up DOGS P-1: new"]
}

test "a move is listed as one, whatever else has changed" {
  expect listed(dogs([rex]), dogs([Pet { ..rex, pen: 1, age: each(0, 1) }]))
    == ["take down DOGS P-1: moved to DOGS P-2", "put up DOGS P-2: moved from DOGS P-1"]
}

test "the changed headings are in the table's order, and never include a status" {
  changed = Pet { ..rex, name: 1, age: 1, status: 1, note: 1 }
  expect listed(dogs([rex]), [Ward { name: 1, pets: [changed], is_miscounted: true }])
    == ["replace Dogs P-1: changed: Room, NAME, AGE, Notes, Room flagged"]
  expect listed(dogs([rex]), dogs([Pet { ..rex, status: 1 }])).is_empty()
}

test "an animal with no id is another if its details change, but not if its notes do" {
  stray = Pet { ..rex, id: 2 }
  expect listed(dogs([stray]), dogs([Pet { ..stray, age: 1 }]))
    == ["take down DOGS P-1: not found in the report", "put up DOGS P-1: new"]
  expect listed(dogs([stray]), dogs([Pet { ..stray, note: 1 }]))
    == ["replace DOGS P-1: changed: Notes"]
}

test "a card that reads the same stays, even if its animal has no id and a reworded status" {
  stray = Pet { ..rex, id: 2 }
  reworded = Pet { ..stray, status: 1 }
  expect listed(dogs([stray]), dogs([reworded])).is_empty()
  expect listed(dogs([stray]), dogs([reworded, stray])) == ["put up DOGS P-1: new"]
  expect listed(dogs([stray]), dogs([Pet { ..stray, note: 2 }, reworded]))
    == ["take down DOGS P-1: on hold", "put up DOGS P-1: new"]
}

test "a name that was already the card's title is no change" {
  (unnamed, named) = ("P-1  A100        3Y   AVAILABLE", "P-1  A100  A100  3Y   AVAILABLE")
  monday = extracted(sheet, "ROOM: DOGS\n{unnamed}\nCOUNT: 1")
  tuesday = extracted(sheet, "ROOM: DOGS\n{named}\nCOUNT: 1")
  expect changes_between(monday, tuesday).unchanged == 1
}

fn listings(inventory: Inventory) -> List<Listing> {
  inventory.sections.flat_map(section => section.listings)
}

fn identity(listing: Listing) -> Text {
  cells = listing.animal.cells
  if cells[1].is_empty() { cells.join("\n") } else { cells[1] }
}

// Each animal's printed card, which also shows its room and its pen. No Roster goes into this.
fn wall(inventory: Inventory) -> Map<Text, Text> {
  printed = printed_cards(cards.render(inventory).text())
  carded = listings(inventory).filter(listing => listing.is_available())
  Map.of_pairs(List.filled_by(carded.size, at => (identity(carded[at]), printed[at])))
}

fn follow_the_list(monday: Inventory, tuesday: Inventory) {
  (before, after) = (wall(monday), wall(tuesday))
  changes = changes_between(monday, tuesday)

  var hanging = copy before
  for change in changes.take_downs {
    expect hanging.swap_remove(change.owner.identity()) is not none
  }

  new_cards = printed_cards(cards.render_new(tuesday, changes).text())
  expect new_cards.size == changes.to_print.size
  for at, change in changes.to_print {
    expect hanging.has(change.owner.identity()) == (change.action is :replace)
    hanging[change.owner.identity()] = new_cards[at]
  }

  // Today's cards are hanging, and none is on an animal that's listed with another card or none.
  present = listings(tuesday).map(identity)
  expect hanging.values().sorted() == after.values().sorted()
  for animal, card in hanging { expect after.get(animal) == card or not present.has(animal) }

  // No card is swapped for its like.
  for change in changes.take_downs + changes.to_print {
    expect before.get(change.owner.identity()) != after.get(change.owner.identity())
  }

  for gone in changes.take_downs.filter(change => not present.has(change.owner.identity())) {
    for new in changes.to_print.filter(change => not before.has(change.owner.identity())) {
      expect before[gone.owner.identity()] != after[new.owner.identity()]
    }
  }

  replaced = changes.to_print.count(change => change.action is :replace)
  expect changes.unchanged == before.size - changes.take_downs.size - replaced
}

test "staff who follow the list end with today's cards, and never swap like for like" (
  monday: List<Ward>,
  tuesday: List<Ward>,
) {
  follow_the_list(day(monday), day(tuesday))
}

test "following the list works for every pair of lookalikes with no id" {
  var days = List<Inventory>()
  for first in 0..=3 {
    for second in 0..=3 {
      // Each has one of three kinds of note, or else is absent.
      notes = [first, second]
      twins = [0, 1]
        .filter(at => notes[at] < 3)
        .map(at => Pet { ..rex, id: 2, status: at, note: notes[at] })
      days.push(day(dogs(twins)))
    }
  }

  for monday in days {
    for tuesday in days { follow_the_list(monday, tuesday) }
  }
}

const younger = Pet { ..rex, id: 2 }
const older = Pet { ..younger, age: 1 }

test "lookalikes with no id keep their cards if a hidden column gives one the other's details" {
  monday = dogs([younger, Pet { ..older, note: 1 }])
  expect listed(monday, dogs([older, Pet { ..younger, note: 1 }]), ["AGE"]).is_empty()
  expect listed(monday, dogs([older]), ["AGE"]) == ["take down DOGS P-1: not found in the report"]
}

test "lookalikes that keep their own details are matched by them, though one is hidden" {
  expect listed(dogs([younger, older]), dogs([younger, Pet { ..older, note: 1 }]), ["AGE"])
    == ["replace DOGS P-1: changed: Notes"]
  expect listed(dogs([younger]), dogs([Pet { ..younger, note: 2 }, older]), ["AGE"])
    == ["take down DOGS P-1: on hold", "put up DOGS P-1: new"]
}

test "hiding a status changes no list" {
  reworded = Pet { ..younger, status: 1 }
  monday = dogs([younger, Pet { ..reworded, note: 1 }])
  tuesday = dogs([reworded, Pet { ..younger, note: 1 }])
  expect listed(monday, tuesday, ["STATUS"]) == listed(monday, tuesday)
}

// Each printed card with its pen, which a hidden column would leave off it.
fn cards_in_pens(inventory: Inventory) -> Map<Text, (Text, Text)> {
  printed = wall(inventory)
  Map.of(listings(inventory).filter(listing => listing.is_available()), listing => {
    (identity(listing), (listing.animal.cells[0], printed[identity(listing)]))
  })
}

data Hiding { pen: Bool = false, age: Bool = false, status: Bool = false }

fn Hiding.titles(self) -> List<Text> {
  [("PEN", @pen), ("AGE", @age), ("STATUS", @status)].filter(it => it.1).map(it => "{it.0}")
}

fn follow_the_list_hiding(earlier: Inventory, today: Inventory) {
  (before, after) = (cards_in_pens(earlier), cards_in_pens(today))
  changes = changes_between(earlier, today)
  expect printed_cards(cards.render_new(today, changes).text())
    == changes.to_print.map(change => after[change.owner.identity()].1)

  // Staff take off the card that the list describes, or the animal's old one.
  known = Roster.of_today(earlier).cards
  var removed = List<(Text, Text)>(), in_doubt = List<(Text, Text)>()
  for change in changes.take_downs {
    animal = known.keys().first_where(key => known[key] == change.card) else panic("it's hanging")
    removed.push(before[animal])
    if listings(today).map(identity).has(change.owner.identity())
        and not after.has(change.owner.identity()) {
      in_doubt.push(before[animal])
    }
  }

  for change in changes.to_print {
    if change.action is :replace { removed.push(before[change.owner.identity()]) }
  }

  added = changes.to_print.map(change => after[change.owner.identity()])
  expect (before.values() + added).sorted() == (after.values() + removed).sorted()

  // A card is only swapped for its like if its animal may have none today.
  for card in added {
    expect removed.count(other => other == card) == in_doubt.count(other => other == card)
  }
}

test "following the list works when both runs hid the same columns" (
  monday: List<Ward>,
  tuesday: List<Ward>,
  hides_pen: Bool,
) {
  hidden = Hiding { pen: hides_pen, age: true }.titles()
  follow_the_list_hiding(day(monday, hidden), day(tuesday, hidden))
}

test "following the list works whatever either run hid" (
  monday: (List<Ward>, Hiding),
  tuesday: (List<Ward>, Hiding),
) {
  earlier = day(monday.0, monday.1.titles())
  follow_the_list_hiding(earlier, day(tuesday.0, tuesday.1.titles()))

  // On most days, most of the report is the same.
  follow_the_list_hiding(earlier, day(monday.0, tuesday.1.titles()))
}

test "following the list works for every pair of lookalikes whose ages are hidden on either day" {
  // The second's age is a year more, or blank.
  ages = [0, each(1, 2)]
  var days = List<List<Ward>>()
  for first in 0..=3 {
    for second in 0..=3 {
      notes = [first, second]
      twins = [0, 1].filter(at => notes[at] < 3)
      days.push(dogs(twins.map(at => Pet { ..younger, age: ages[at], note: notes[at] })))
    }
  }

  hides_age = each((true, true), (true, false), (false, true))
  mondays = days.map(wards => day(wards, Hiding { age: hides_age.0 }.titles()))
  tuesdays = days.map(wards => day(wards, Hiding { age: hides_age.1 }.titles()))
  for monday in mondays {
    for tuesday in tuesdays { follow_the_list_hiding(monday, tuesday) }
  }
}
