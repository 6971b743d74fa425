// The kennel cards, as a page to print.
import markup
import ./availability { Listing, is_clear }
import ./inventory { Inventory }
import ./rooms { Room }

const style: Html = embed "cards_style.html"

pub fn render(inventory: Inventory) -> Html {
  made = all_cards(inventory)
  body: Html = if made.is_empty() { "<p>No animals are available.</p>" } else { "{made}" }

  """
    <!doctype html>
    <html lang="en">
    <meta charset="utf-8">
    <title>Kennel cards</title>
    {style}<main>
    {body}</main>
    </html>

    """
}

fn all_cards(inventory: Inventory) -> List<Html> {
  // There are as many cards as available animals.
  claim result.size == inventory.sections.sum(section => {
    section.listings.count(listing => listing.is_available())
  })

  var made = List<Html>()
  for section in inventory.sections {
    for listing in section.listings {
      if listing.is_available() { made.push(card(listing, section.room, inventory)) }
    }
  }

  made
}

fn card(listing: Listing, room: Room, inventory: Inventory) -> Html {
  // An entry with an unclassified line or a hold never gets a card.
  proved require is_clear(listing.entry) and listing.animal.holds.is_empty()
  proved require listing.is_available()

  animal = listing.animal
  var details = List<Html>()
  for at, cell in animal.cells {
    if cell.is_empty() or inventory.roles.name == at or inventory.roles.status == at { continue }
    details.push("<div><dt>{inventory.columns[at].name}</dt><dd>{cell}</dd></div>")
  }

  room_name = animal.room else panic("an available animal's room is known")
  flag: Html = if room.is_flagged() {
    "<footer>Staff: this room's count is flagged.</footer>"
  } else {
    ""
  }

  """
    <article>
      <header><b>Available</b><span>{room_name}</span></header>
      <h2>{inventory.roles.title(animal.cells)}</h2>
      <dl>{details}</dl>
      <p>{animal.notes}</p>{flag}
    </article>

    """
}
