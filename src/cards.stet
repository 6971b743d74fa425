// The kennel cards, as a page to print.
import markup
import ./animals { note_texts }
import ./availability { Listing, is_clear }
import ./changes { Changes }
import ./inventory { Inventory }
import ./rooms { Room }

const style: Html = embed "cards_style.html"

pub fn render(inventory: Inventory) -> Html {
  claim every made in all_cards(inventory) { result.text().contains(made.text()) }

  page(style, side_by_side(all_cards(inventory), "No animals are available."))
}

// Only the cards to replace or put up.
pub fn render_new(inventory: Inventory, changes: Changes) -> Html {
  identities = Set.of(changes.to_print.map(change => change.owner.identity()))
  page(style, side_by_side(cards_for(identities, inventory), "No cards to print."))
}

fn side_by_side(cards: [Html], if_empty: Str) -> Html {
  claim every made in cards { result.text().contains(made.text()) }

  if cards.is_empty() { "<p>{if_empty}</p>" } else { "{cards}" }
}

fn page(styling: Html, body: Html) -> Html {
  claim result.text().contains(body.text())

  """
    <!doctype html>
    <html lang="en">
    <meta charset="utf-8">
    <title>Kennel cards</title>
    {styling}<main>
    {body}</main>
    </html>

    """
}

fn all_cards(inventory: Inventory) -> List<Html> {
  // There are as many cards as available animals.
  claim result.size == inventory.sections.sum(section => {
    section.listings.count(listing => listing.is_available())
  })

  // Each of them has its own.
  claim every section in inventory.sections {
    every listing in section.listings {
      if listing.is_available() { result.has(card(listing, section.room, inventory)) }
    }
  }

  var made = List<Html>()
  for section in inventory.sections {
    for listing in section.listings {
      if listing.is_available() { made.push(card(listing, section.room, inventory)) }
    }
  }

  made
}

spec fn is_wanted(listing: Listing, identities: Set<Text>, inventory: Inventory) -> Bool {
  listing.is_available() and identities.has(inventory.roles.identity(listing.animal.cells))
}

fn cards_for(identities: Set<Text>, inventory: Inventory) -> List<Html> {
  // These are the cards of just those animals, and are made as they are for the whole page.
  claim result.size == inventory.sections.sum(section => {
    section.listings.count(listing => is_wanted(listing, identities, inventory))
  })

  claim every section in inventory.sections {
    every listing in section.listings {
      if is_wanted(listing, identities, inventory) {
        result.has(card(listing, section.room, inventory))
      }
    }
  }

  var made = List<Html>()
  for section in inventory.sections {
    for listing in section.listings {
      if listing.is_available() and identities.has(inventory.roles.identity(listing.animal.cells)) {
        made.push(card(listing, section.room, inventory))
      }
    }
  }

  made
}

fn card(listing: Listing, room: Room, inventory: Inventory) -> Html {
  // An entry with an unclassified line or a hold never gets a card.
  proved require is_clear(listing.entry) and listing.animal.holds.is_empty()
  proved require listing.is_available()

  // The notes that it's given are all of the entry's, in order.
  proved require listing.animal.notes == note_texts(listing.entry.lines).join(" ")

  // The card shows the animal's name, room and notes.
  claim result.text().contains(escaped(inventory.roles.title(listing.animal.cells)).text())
  claim listing.animal.room is some(name) and result.text().contains(escaped(name).text())
  claim result.text().contains(escaped(listing.animal.notes).text())

  animal = listing.animal
  room_name = animal.room else panic("an available animal's room is known")
  flag: Html = if room.is_flagged() {
    "<footer>Staff: this room's count is flagged.</footer>"
  } else {
    ""
  }

  """
    <article>
      <header><b>Available</b><span>{room_name}</span></header>
      <h2>{inventory.roles.title(animal.cells)}</h2>
      <dl>{list_details(details(animal.cells, inventory))}</dl>
      <p>{animal.notes}</p>{flag}
    </article>

    """
}

// What a card lists of one cell: nothing, or its column's title and the cell.
spec fn detail_at(at: Int, cells: [Text], inventory: Inventory) -> List<(Str, Str)> {
  roles = inventory.roles
  cell = cells.get(at) else return []
  column = inventory.columns.get(at) else return []
  is_left_off = roles.name == at or roles.statuses.has(at) or roles.hidden.has(at)
  if cell.size == 0 or is_left_off { [] } else { [(column.name, cell)] }
}

fn details(cells: [Text], inventory: Inventory) -> List<(Str, Str)> {
  claim result == range_list(0, cells.size).flat_map(at => detail_at(at, cells, inventory))

  var found = List<(Str, Str)>()
  for at, cell in cells {
    if cell.is_empty() or inventory.roles.name == at or not inventory.roles.is_shown(at) {
      continue
    }

    found.push((inventory.columns[at].name, cell))
  }

  found
}

fn list_details(titled_cells: [(Str, Str)]) -> Html {
  items: List<Html> =
    titled_cells.map(((title, cell)) => "<div><dt>{title}</dt><dd>{cell}</dd></div>")
  "{items}"
}

// How a text is written on the page. Only the claims call this.
fn escaped(text: Str) -> Html { "{text}" }

// Whatever is in a hidden column, the card is the same.
pub proof fn hidden_cells_are_ignored(a: Listing, b: Listing, room: Room, inventory: Inventory) {
  require a.is_available() and b.is_available()
  require a.animal.room == b.animal.room and a.animal.notes == b.animal.notes
  require every at in inventory.roles.hidden {
    inventory.roles.name != at and inventory.roles.id != at
  }

  require a.animal.cells.size == b.animal.cells.size
  require every at, cell in a.animal.cells {
    inventory.roles.hidden.has(at) or cell == b.animal.cells[at]
  }

  claim if card(a, room, inventory) returns first {
    if card(b, room, inventory) returns second { first == second }
  }

  columns = range_list(0, a.animal.cells.size)
  flat_map_same(
    columns,
    at => detail_at(at, a.animal.cells, inventory),
    columns,
    at => detail_at(at, b.animal.cells, inventory),
  )
}
