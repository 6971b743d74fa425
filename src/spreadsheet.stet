// The table of every animal, as CSV.
import csv
import ./animals
import ./availability { Listing }
import ./inventory { Inventory }
import ./rooms { Room }

// Ends the heading of a column that the run left off its cards.
const hidden_suffix = " (hidden)"

// The row has the animal's room, details, notes and holds, and says whether it's available and
// whether its room is flagged.
spec fn is_row_of(row: [Text], listing: Listing, room: Room) -> Bool {
  after = 1 + listing.animal.cells.size
  row.size == after + 6
    and row[0] == (room.name?.text else "")
    and row[1..after] == listing.animal.cells
    and (every line in listing.entry.lines {
      match line.content {
        :hold(text) => row[after + 1].contains(text)
        :note(text) => row[after].contains(text) or row[after + 1].contains(text)
        else => true
      }
    })
    and row[after + 2] == (if listing.is_available() { "yes" } else { "no" })
    and row[after + 4] == (if room.is_flagged() { "yes" } else { "no" })
}

pub fn render(inventory: Inventory) -> Text {
  // Read as CSV, the text gives these rows back.
  claim result.starts_with("\u{feff}")
    and csv.is_written_table(result.bytes[3..], rows(inventory), ',', true)

  table = rows(inventory)
  var writer = csv.Writer.for_people(',')
  for at, row in table {
    spec before = writer.pending_text()
    writer.write_row(row)
    proof csv.written_table_grows(writer.pending_text(), before, table, at, writer)
  }

  // Without a byte-order mark, Excel garbles accented letters.
  "\u{feff}{writer.take_text()}"
}

// The table's heading, if nothing is hidden.
pub fn plain_heading(inventory: Inventory) -> List<Text> {
  var titles: List<Text> = ["Room"]
  titles += inventory.columns.map(column => column.name)
  titles + ["Notes", "Holds", "Available", "Why not", "Room flagged", "Report line"]
}

fn heading(inventory: Inventory) -> List<Text> {
  var titles = plain_heading(inventory)
  for at in 0..inventory.columns.size {
    if inventory.roles.hides(at) { titles[at + 1].add(hidden_suffix) }
  }

  titles
}

// The columns that an earlier run hid, or none if its heading is otherwise unlike today's.
pub fn hidden_columns(earlier_heading: [Text], today: Inventory) -> List<Int>? {
  var titles = plain_heading(today), hidden = List<Int>()
  for at, column in today.columns {
    if earlier_heading.get(at + 1) == column.name + hidden_suffix {
      titles[at + 1].add(hidden_suffix)
      hidden.push(at)
    }
  }

  if titles == earlier_heading { hidden } else { none }
}

pub fn rows(inventory: Inventory) -> List<List<Text>> {
  // Below the heading there's one row for each animal.
  claim result.size == 1 + inventory.sections.sum(section => section.listings.size)
  claim every section in inventory.sections {
    every listing in section.listings {
      any row in result { is_row_of(row, listing, section.room) }
    }
  }

  claim every row in result { row.size > 0 }

  var table: List<List<Text>> = [heading(inventory)]
  for section in inventory.sections {
    for listing in section.listings { table.push(row_of(listing, section.room)) }
  }

  table
}

fn row_of(listing: Listing, room: Room) -> List<Text> {
  claim is_row_of(result, listing, room)

  proof animals.joined_has_each(listing.animal.holds, "; ")
  var row: List<Text> = [room.name?.text else ""]
  row += listing.animal.cells
  row += [
    listing.animal.notes,
    listing.animal.holds.join("; "),
    yes_or_no(listing.is_available()),
    listing.reasons(),
    yes_or_no(room.is_flagged()),
    "{listing.line_number()}",
  ]
  row
}

fn yes_or_no(answer: Bool) -> Text {
  if answer { "yes" } else { "no" }
}
