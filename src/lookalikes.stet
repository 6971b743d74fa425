// Works out whose each hanging card is. An animal with no id is known only by its details, so it
// can pass for a new animal, or for its lookalike, while its card reads the same.
import ./roster { Card, Roster }

// Each has the animal's identity. One that's gone may have had an identity that another has today.
pub type Owner = present(Text) | gone(Text)

pub fn Owner.identity(self) -> Text {
  match self {
    :present(animal) | :gone(animal) => animal
  }
}

// The earlier table's cards, in its order. A card stays with the animal that has its identity
// today, unless there's none or it's mistaken for it. Then the card is handed to an animal that
// has none hanging and needs that very card, as when a status goes from AVAILABLE to AVAIL. Failing
// that, its owner is gone.
pub fn match_cards(earlier: Roster, today: Roster) -> Map<Owner, Card> {
  // No card is lost, and none is taken from an animal that's still in the report.
  claim result.values() == earlier.cards.values()
  claim every animal, card in earlier.cards {
    if today.lists(animal) and not mistaken_animals(earlier, today).has(animal) {
      result.get(:present(animal)) == card and not result.has(:gone(animal))
    }
  }

  // A card is only handed to an animal that has that very card today.
  claim every owner, card in result {
    earlier.cards.get(owner.identity()) == card
      or owner is :present(animal) and today.cards.get(animal) == card
  }

  mistaken = mistaken_animals(earlier, today)
  var needed_by = Map<Card, List<Text>>()
  for animal, card in today.cards {
    invariant every needed, others in needed_by {
      every other in others {
        (not earlier.cards.has(other) or mistaken.has(other)) and today.cards.get(other) == needed
      }
    }

    if not earlier.cards.has(animal) or mistaken.has(animal) {
      needed_by.get_or_insert(card, []).push(animal)
    }
  }

  // Hidden columns can make any number of cards alike, so each search goes on from the last.
  var matched = Map<Owner, Card>(), times_handed = Map<Card, Int>()
  for animal, card in earlier.cards {
    invariant every owner, _ in matched {
      not _rest.has(owner.identity()) or owner is :present(other) and mistaken.has(other)
    }

    invariant every done, kept in earlier.cards {
      if not _rest.has(done) and today.lists(done) and not mistaken.has(done) {
        matched.get(:present(done)) == kept and not matched.has(:gone(done))
      }
    }

    invariant matched.size + _rest.size() == earlier.cards.size

    // The cards so far are all kept, in order, whoever they went to.
    invariant matched.values() == earlier.cards.values()[..matched.size]

    is_present = today.lists(animal) and not mistaken.has(animal)
    var owner: Owner = if is_present { :present(animal) } else { :gone(animal) }
    if not is_present and needed_by.get(card) is some(others) {
      edit handed = times_handed.get_or_insert(card, 0)
      if others[handed..].first_where(other => not matched.has(:present(other))) is some(taker) {
        owner = :present(taker)
        handed += 1
      }
    }

    matched[owner] = card
  }

  matched
}

// The identities that are taken to have passed to a lookalike, as when two animals' hidden DAYS go
// from 3 and 4 to 4 and 5. That's only assumed where believing the identity would list a card
// that's both hanging and needed.
pub fn mistaken_animals(earlier: Roster, today: Roster) -> Set<Text> {
  // An animal with no card today is never one of these, since it may really have gone on hold.
  claim every animal in result {
    earlier.cards.get(animal) is some(card)
      and card.id is none
      and today.cards.get(animal) is some(now)
      and now.shown != card.shown
  }

  var mistaken = Set<Text>()
  if earlier.roles.hidden_details().is_empty() and today.roles.hidden_details().is_empty() {
    return mistaken
  }

  (spare, needed) = (cards_not_in(today, earlier), cards_not_in(earlier, today))
  for animal, card in earlier.cards {
    if card.id is none and today.cards.get(animal) is some(now) and now.shown != card.shown {
      if needed.has(card) or spare.has(now) { mistaken.add(animal) }
    }
  }

  mistaken
}

// The roster's cards that the other doesn't give to the same animal.
fn cards_not_in(other: Roster, roster: Roster) -> Set<Card> {
  Set.of(roster.cards.filter_map((animal, card) => {
    if other.cards.get(animal) == card { none } else { card }
  }))
}
