// What staff see on the terminal: each room against its subtotal, and whatever needs review.
import unicode
import ./changes { Changes }
import ./inventory { Inventory, Section }

pub fn render(inventory: Inventory, changes: Changes? = none) -> Text {
  parts = [
    room_counts(inventory),
    doubtful_lines(inventory),
    withheld_cards(inventory),
    changes.map(card_changes) else "",
    totals(inventory),
  ]
  parts.filter(part => not part.is_empty()).join("\n")
}

fn card_count(section: Section) -> Int { section.listings.count(listing => listing.is_available()) }

fn room_counts(inventory: Inventory) -> Text {
  if inventory.sections.is_empty() { return "No rooms were found.\n" }

  var rows: List<List<Text>> = [["ROOM", "EXTRACTED", "PRINTED", "CARDS", "CHECK"]]
  for section in inventory.sections {
    room = section.room
    rows.push([
      room.name?.text else "(no heading)",
      "{room.entries.size}",
      if room.subtotal is some(count) { "{count}" } else { "none" },
      "{card_count(section)}",
      if room.is_flagged() { "FLAGGED" } else { "ok" },
    ])
  }

  unicode.format_table(rows, [:left, :right, :right, :right])
}

fn doubtful_lines(inventory: Inventory) -> Text {
  inventory.problems
    .map(problem => "Line {problem.line} {problem.fault.message()}:\n  |{problem.text}\n")
    .join("")
}

fn withheld_cards(inventory: Inventory) -> Text {
  var text = ""
  for section in inventory.sections {
    for listing in section.listings {
      if not listing.needs_review() { continue }
      title = inventory.roles.title(listing.animal.cells)
      text.add("No card for {title} (line {listing.line_number()}): {listing.reasons()}.\n")
    }
  }

  text
}

pub fn card_changes(changes: Changes) -> Text {
  var rows: List<List<Text>> = [["CARD", "WHERE", "NAME", "ID", "WHY"]]
  for change in changes.take_downs + changes.to_print {
    card = change.card
    rows.push([change.action.label, card.address, card.title, card.id else "", change.why])
  }

  list = if rows.size > 1 { unicode.format_table(rows, []) } else { "" }
  replaced = changes.to_print.count(change => change.action is :replace)
  counts = [
    "{changes.take_downs.size.with_commas()} to take down",
    "{replaced.with_commas()} to replace",
    "{(changes.to_print.size - replaced).with_commas()} to put up",
    "{changes.unchanged.with_commas()} unchanged",
  ]
  "{list}Cards: {counts.join(", ")}.\n"
}

fn totals(inventory: Inventory) -> Text {
  animals = inventory.sections.sum(section => section.listings.size).with_noun("animal", "animals")
  cards = inventory.sections.sum(card_count).with_noun("card", "cards")
  verdict = if inventory.needs_review() {
    "The report needs review."
  } else {
    "Nothing needs review."
  }

  caution = if inventory.roles.statuses.is_empty() {
    "No column gives a status, so any animal without a hold counts as available.\n"
  } else {
    ""
  }

  "{caution}{animals}, {cards}. {verdict}"
}
