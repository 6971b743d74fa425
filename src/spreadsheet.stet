// The table of every animal, as CSV.
import csv
import ./inventory { Inventory }

pub fn render(inventory: Inventory) -> Text {
  var writer = csv.Writer.for_people(',')
  var heading: List<Text> = ["Room"]
  heading += inventory.columns.map(column => column.name)
  heading += ["Notes", "Holds", "Available", "Why not", "Room flagged", "Report line"]
  writer.write_row(heading)

  for section in inventory.sections {
    for listing in section.listings {
      var row: List<Text> = [section.room.name?.text else ""]
      row += listing.animal.cells
      row += [
        listing.animal.notes,
        listing.animal.holds.join("; "),
        yes_or_no(listing.is_available()),
        listing.reasons(),
        yes_or_no(section.room.is_flagged()),
        "{listing.line_number()}",
      ]
      writer.write_row(row)
    }
  }

  // Without a byte-order mark, Excel garbles accented letters.
  "\u{feff}{writer.take_text()}"
}

fn yes_or_no(answer: Bool) -> Text {
  if answer { "yes" } else { "no" }
}
