// Works out what staff have to do to get from the cards that are hanging to today's.
import ./inventory { Inventory }
import ./roster { Card, Place, Roster }
import ./spreadsheet

pub table Action | label: Str {
  take_down      | "take down"
  replace        | "replace"
  put_up         | "put up"
}

pub data Change { action: Action, animal: Text, card: Card, why: Text }

pub data Changes {
  take_downs: List<Change>,
  to_print: List<Change>,  // the cards to replace or put up
  unchanged: Int,
}

spec fn is_listed(animal: Text, changes: [Change]) -> Bool {
  any change in changes { change.animal == animal }
}

spec fn has_card_at(place: Place, animal: Text, cards: Map<Text, Card>) -> Bool {
  cards.get(animal) is some(card) and card.place == place
}

// The animal has a card that reads the same as this one, in the same place.
spec fn has_same(card: Card, animal: Text, cards: Map<Text, Card>) -> Bool {
  cards.get(animal) is some(other) and other.place == card.place and other.shown == card.shown
}

pub fn Changes.since(table: [u8], inventory: Inventory) -> Changes {
  var earlier = Roster.read(table, inventory)
  today = Roster.of_today(inventory)
  if [earlier.roles, today.roles].any(roles => not roles.hidden_details().is_empty()) {
    earlier.cards = unmatch_mistaken(earlier, today)
  }

  Changes.between(earlier, today, spreadsheet.heading(inventory.columns).into_cells())
}

// An animal with no id passes for its lookalike if their hidden DAYS go from 3 and 4 to 4 and 5. So
// where that would list a card that's both hanging and needed, the old card is taken to be that of
// an animal that's gone, which `match_lookalikes` hands on. An animal with no card today still
// has its old one taken down, since it may really have gone on hold.
fn unmatch_mistaken(earlier: Roster, today: Roster) -> Map<Text, Card> {
  (spare, needed) = (cards_not_in(today, earlier), cards_not_in(earlier, today))
  var cards = Map<Text, Card>()
  for animal, card in earlier.cards {
    is_mistaken = card.id is none
      and today.cards.get(animal) is some(now)
      and now != card
      and (needed.has(card) or spare.has(now))

    // No cell of either table has a CR, so that's no animal's identity.
    cards[if is_mistaken { "\r{animal}" } else { animal }] = card
  }

  cards
}

// The roster's cards that the other doesn't give to the same animal.
fn cards_not_in(other: Roster, roster: Roster) -> Set<Card> {
  Set.of(roster.cards.filter_map((animal, card) => {
    if other.cards.get(animal) == card { none } else { card }
  }))
}

// `heading` has the plain titles of both tables.
pub fn Changes.between(earlier: Roster, today: Roster, heading: [Text]) -> Changes {
  // No card is left on an animal that's in the report and has none today.
  claim every animal, _ in earlier.cards {
    if today.why_not.has(animal) and not today.cards.has(animal) {
      is_listed(animal, result.take_downs)
    }
  }

  // Each card that isn't taken down is in the place of its animal's card today.
  claim every animal, card in match_lookalikes(earlier, today) {
    is_listed(animal, result.take_downs) or has_card_at(card.place, animal, today.cards)
  }

  // Each of today's cards is printed, or else is already hanging and is left there.
  claim every animal, card in today.cards {
    is_listed(animal, result.to_print)
      or has_same(card, animal, match_lookalikes(earlier, today))
        and not is_listed(animal, result.take_downs)
  }

  // Nothing else is printed.
  claim every change in result.to_print { today.cards.get(change.animal) == change.card }

  // A card that's the same, in the same place, is never listed.
  claim every animal, card in today.cards {
    if has_same(card, animal, earlier.cards) {
      not is_listed(animal, result.take_downs) and not is_listed(animal, result.to_print)
    }
  }

  hanging = Roster {
    roles: earlier.roles,
    cards: match_lookalikes(earlier, today),
    why_not: earlier.why_not,
  }

  to_print = cards_to_print(hanging, today, heading)
  Changes {
    take_downs: cards_to_take_down(hanging, today),
    unchanged: today.cards.size - to_print.size,
    to_print,
  }
}

// An animal with no id passes for another if its status goes from AVAILABLE to AVAIL, though its
// card is the same. So a card whose animal is gone is handed to one that needs that very card.
fn match_lookalikes(earlier: Roster, today: Roster) -> Map<Text, Card> {
  // No card is lost, and none is taken from an animal that's still in the report.
  claim result.values() == earlier.cards.values()
  claim every animal, card in earlier.cards {
    if today.lists(animal) { result.get(animal) == card }
  }

  // A card is only handed to an animal that has that very card today.
  claim every animal, card in result {
    earlier.cards.get(animal) == card or today.cards.get(animal) == card
  }

  var needed_by = Map<Card, List<Text>>()
  for animal, card in today.cards {
    invariant every needed, others in needed_by {
      every other in others {
        not earlier.cards.has(other) and today.cards.get(other) == needed
      }
    }

    if not earlier.cards.has(animal) { needed_by.get_or_insert(card, []).push(animal) }
  }

  // Hidden columns can make any number of cards alike, so each search goes on from the last.
  var matched = Map<Text, Card>(), times_handed = Map<Card, Int>()
  for animal, card in earlier.cards {
    invariant every owner, _ in matched { not _rest.has(owner) }
    invariant matched.size + _rest.size() == earlier.cards.size

    // The cards so far are all kept, in order, whoever they went to.
    invariant matched.values() == earlier.cards.values()[..matched.size]

    var owner = copy animal
    if not today.lists(animal) and needed_by.get(card) is some(others) {
      edit handed = times_handed.get_or_insert(card, 0)
      if others[handed..].first_where(other => not matched.has(other)) is some(lookalike) {
        owner = lookalike
        handed += 1
      }
    }

    matched[owner] = card
  }

  matched
}

fn cards_to_take_down(earlier: Roster, today: Roster) -> List<Change> {
  claim every animal, card in earlier.cards {
    is_listed(animal, result) == not has_card_at(card.place, animal, today.cards)
  }

  claim every change in result {
    change.action is :take_down and earlier.cards.get(change.animal) == change.card
  }

  var changes = List<Change>()
  for animal, card in earlier.cards {
    why: Text = match today.cards.get(animal) {
      none => today.why_not.get(animal) else "not found in the report"
      some(now) if now.place != card.place => "moved to {now.address}"
      some(_) => continue
    }

    changes.push(Change { action: :take_down, animal, card, why })
  }

  changes
}

fn cards_to_print(earlier: Roster, today: Roster, heading: [Text]) -> List<Change> {
  claim every animal, card in today.cards {
    is_listed(animal, result) == not has_same(card, animal, earlier.cards)
  }

  // A card is to be replaced if the old one is in its place, and otherwise put up.
  claim every change in result {
    is_in_place = has_card_at(change.card.place, change.animal, earlier.cards)
    today.cards.get(change.animal) == change.card
      and change.action == if is_in_place { Action.replace } else { Action.put_up }
  }

  var changes = List<Change>()
  for animal, card in today.cards {
    (action, why): (Action, Text) = match earlier.cards.get(animal) {
      none => (:put_up, if earlier.why_not.has(animal) { "now available" } else { "new" })
      some(was) if was.place != card.place => (:put_up, "moved from {was.address}")
      some(was) if was.shown != card.shown => (:replace, what_changed(was, card, heading))
      some(_) => continue
    }

    changes.push(Change { action, animal, card, why })
  }

  changes
}

fn what_changed(was: Card, now: Card, heading: [Text]) -> Text {
  (before, after) = ((copy was.shown).into_cells(), (copy now.shown).into_cells())
  var differing = List<Text>()
  for at, title in heading {
    if before[at] != after[at] { differing.push(title) }
  }

  "changed: {differing.join(", ")}"
}
