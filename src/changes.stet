// Works out what staff have to do to get from the cards that are hanging to today's.
import ./roster { Card, Roster }

pub table Action | label: Str {
  take_down      | "take down"
  replace        | "replace"
  put_up         | "put up"
}

pub data Change { action: Action, animal: Text, card: Card, why: Text }

pub data Changes {
  take_downs: List<Change>,
  to_print: List<Change>,  // the cards to replace or put up
  unchanged: Int,
}

// `heading` is that of both tables.
pub fn Changes.between(earlier: Roster, today: Roster, heading: [Text]) -> Changes {
  hanging = Roster { cards: match_lookalikes(earlier, today), why_not: earlier.why_not }
  to_print = cards_to_print(hanging, today, heading)
  Changes {
    take_downs: cards_to_take_down(hanging, today),
    unchanged: today.cards.size - to_print.size,
    to_print,
  }
}

// An animal with no id passes for another if its status goes from AVAILABLE to AVAIL, though its
// card is the same. So a card whose animal is gone is handed to one that needs that very card.
fn match_lookalikes(earlier: Roster, today: Roster) -> Map<Text, Card> {
  var needed_by = Map<Card, List<Text>>()
  for animal, card in today.cards {
    if not earlier.cards.has(animal) { needed_by.get_or_insert(card, []).push(animal) }
  }

  var matched = Map<Text, Card>()
  for animal, card in earlier.cards {
    lookalike = needed_by.get(card)?.first_where(other => not matched.has(other))
    owner = if today.lists(animal) { animal } else { lookalike else animal }
    matched[owner] = card
  }

  matched
}

fn cards_to_take_down(earlier: Roster, today: Roster) -> List<Change> {
  var changes = List<Change>()
  for animal, card in earlier.cards {
    why: Text = match today.cards.get(animal) {
      none => today.why_not.get(animal) else "not found in the report"
      some(now) if now.place != card.place => "moved to {now.address}"
      some(_) => continue
    }

    changes.push(Change { action: :take_down, animal, card, why })
  }

  changes
}

fn cards_to_print(earlier: Roster, today: Roster, heading: [Text]) -> List<Change> {
  var changes = List<Change>()
  for animal, card in today.cards {
    (action, why): (Action, Text) = match earlier.cards.get(animal) {
      none => (:put_up, if earlier.why_not.has(animal) { "now available" } else { "new" })
      some(was) if was.place != card.place => (:put_up, "moved from {was.address}")
      some(was) if was.shown != card.shown => (:replace, what_changed(was, card, heading))
      some(_) => continue
    }

    changes.push(Change { action, animal, card, why })
  }

  changes
}

fn what_changed(was: Card, now: Card, heading: [Text]) -> Text {
  var differing = List<Text>()
  for at, title in heading {
    if was.shown[at] != now.shown[at] { differing.push(title) }
  }

  "changed: {differing.join(", ")}"
}
