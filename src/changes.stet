// Works out what staff have to do to get from the cards that are hanging to today's.
import ./inventory { Inventory }
import ./lookalikes { Owner, match_cards }
import ./roster { Card, Place, Roster }
import ./spreadsheet

pub table Action | label: Str {
  take_down      | "take down"
  replace        | "replace"
  put_up         | "put up"
}

pub data Change { action: Action, owner: Owner, card: Card, why: Text }

pub data Changes {
  take_downs: List<Change>,
  to_print: List<Change>,  // the cards to replace or put up
  unchanged: Int,
}

spec fn is_listed(owner: Owner, changes: [Change]) -> Bool {
  any change in changes { change.owner == owner }
}

spec fn has_card_at(place: Place, owner: Owner, today: Roster) -> Bool {
  owner is :present(animal) and today.cards.get(animal) is some(card) and card.place == place
}

// The cards read the same, and are in the same place.
spec fn is_same(card: Card, other: Card) -> Bool {
  other.place == card.place and other.shown == card.shown
}

spec fn is_hanging(card: Card, animal: Text, hanging: Map<Owner, Card>) -> Bool {
  hanging.get(:present(animal)) is some(other) and is_same(card, other)
}

pub fn Changes.since(table: [u8], inventory: Inventory) -> Changes {
  heading = spreadsheet.heading(inventory.columns).into_cells()
  Changes.between(Roster.read(table, inventory), Roster.of_today(inventory), heading)
}

// `heading` has the plain titles of both tables.
pub fn Changes.between(earlier: Roster, today: Roster, heading: [Text]) -> Changes {
  // No card is left on an animal that's in the report and has none today.
  claim every animal, _ in earlier.cards {
    if today.why_not.has(animal) and not today.cards.has(animal) {
      is_listed(:present(animal), result.take_downs)
    }
  }

  // Each card that isn't taken down is in the place of its animal's card today.
  claim every owner, card in match_cards(earlier, today) {
    is_listed(owner, result.take_downs) or has_card_at(card.place, owner, today)
  }

  // Each of today's cards is printed, or else is already hanging and is left there.
  claim every animal, card in today.cards {
    is_listed(:present(animal), result.to_print)
      or is_hanging(card, animal, match_cards(earlier, today))
        and not is_listed(:present(animal), result.take_downs)
  }

  // Nothing else is printed.
  claim every change in result.to_print {
    change.owner is :present(animal) and today.cards.get(animal) == change.card
  }

  // A card that's the same, in the same place, is never listed.
  claim every animal, card in today.cards {
    if earlier.cards.get(animal) is some(was) and is_same(card, was) {
      not is_listed(:present(animal), result.take_downs)
        and not is_listed(:gone(animal), result.take_downs)
        and not is_listed(:present(animal), result.to_print)
    }
  }

  hanging = match_cards(earlier, today)
  to_print = cards_to_print(hanging, earlier, today, heading)
  Changes {
    take_downs: cards_to_take_down(hanging, today),
    unchanged: today.cards.size - to_print.size,
    to_print,
  }
}

fn cards_to_take_down(hanging: Map<Owner, Card>, today: Roster) -> List<Change> {
  claim every owner, card in hanging {
    is_listed(owner, result) == not has_card_at(card.place, owner, today)
  }

  claim every change in result {
    change.action is :take_down and hanging.get(change.owner) == change.card
  }

  var changes = List<Change>()
  for owner, card in hanging {
    why: Text = match owner {
      :gone(_) => "not found in the report"
      :present(animal) => match today.cards.get(animal) {
        none => today.why_not.get(animal) else panic("an animal has a card or a reason")
        some(now) if now.place != card.place => "moved to {now.address}"
        some(_) => continue
      }
    }

    changes.push(Change { action: :take_down, owner, card, why })
  }

  changes
}

fn cards_to_print(
  hanging: Map<Owner, Card>,
  earlier: Roster,
  today: Roster,
  heading: [Text],
) -> List<Change> {
  claim every animal, card in today.cards {
    is_listed(:present(animal), result) == not is_hanging(card, animal, hanging)
  }

  // A card is to be replaced if the old one is in its place, and otherwise put up.
  claim every change in result {
    is_in_place = hanging.get(change.owner) is some(was) and was.place == change.card.place
    change.owner is :present(animal)
      and today.cards.get(animal) == change.card
      and change.action == if is_in_place { Action.replace } else { Action.put_up }
  }

  var changes = List<Change>()
  for animal, card in today.cards {
    owner: Owner = :present(animal)
    (action, why): (Action, Text) = match hanging.get(owner) {
      none => (:put_up, if earlier.why_not.has(animal) { "now available" } else { "new" })
      some(was) if was.place != card.place => (:put_up, "moved from {was.address}")
      some(was) if was.shown != card.shown => (:replace, what_changed(was, card, heading))
      some(_) => continue
    }

    changes.push(Change { action, owner, card, why })
  }

  changes
}

fn what_changed(was: Card, now: Card, heading: [Text]) -> Text {
  (before, after) = ((copy was.shown).into_cells(), (copy now.shown).into_cells())
  var differing = List<Text>()
  for at, title in heading {
    if before[at] != after[at] { differing.push(title) }
  }

  "changed: {differing.join(", ")}"
}
