// The table of every animal, as CSV.
import csv
import ./animals
import ./availability { Listing }
import ./columns { Column }
import ./inventory { Inventory }
import ./rooms { Room }
import ./rows { Row }

// Ends the heading of a column that the run left off its cards.
const hidden_suffix = " (hidden)"

// The row has the animal's room, details, notes and holds, and says whether it's available and
// whether its room is flagged.
spec fn is_row_of(row: [Text], listing: Listing, room: Room) -> Bool {
  after = 1 + listing.animal.cells.size
  row.size == after + 6
    and row[0] == (room.name?.text else "")
    and row[1..after] == listing.animal.cells
    and (every line in listing.entry.lines {
      match line.content {
        :hold(text) => row[after + 1].contains(text)
        :note(text) => row[after].contains(text) or row[after + 1].contains(text)
        else => true
      }
    })
    and row[after + 2] == (if listing.is_available() { "yes" } else { "no" })
    and row[after + 4] == (if room.is_flagged() { "yes" } else { "no" })
}

pub fn render(inventory: Inventory) -> Text {
  // Read as CSV, the text gives these rows back.
  claim result.starts_with("\u{feff}")
    and csv.is_written_table(result.bytes[3..], all_cells(inventory), ',', true)

  table = all_cells(inventory)
  var writer = csv.Writer.for_people(',')
  for at, row in table {
    spec before = writer.pending_text()
    writer.write_row(row)
    proof csv.written_table_grows(writer.pending_text(), before, table, at, writer)
  }

  // Without a byte-order mark, Excel garbles accented letters.
  "\u{feff}{writer.take_text()}"
}

// `hidden` has the indexes of the columns to record as hidden.
pub fn heading(columns: [Column], hidden: [Int] = []) -> Row {
  var details = columns.map(column => column.name)
  for at in hidden { details[at].add(hidden_suffix) }

  Row {
    room: "Room",
    details,
    notes: "Notes",
    holds: "Holds",
    available: "Available",
    why_not: "Why not",
    room_flagged: "Room flagged",
    report_line: "Report line",
  }
}

// The columns that an earlier run hid, or none if its heading is otherwise unlike today's.
pub fn hidden_columns(take earlier_heading: List<Text>, columns: [Column]) -> List<Int>? {
  earlier = try Row.from_cells(earlier_heading, columns.size)
  var hidden = List<Int>()
  for at, column in columns {
    if earlier.details[at] == column.name + hidden_suffix { hidden.push(at) }
  }

  if earlier == heading(columns, hidden) { hidden } else { none }
}

fn all_cells(inventory: Inventory) -> List<List<Text>> {
  // Below the heading there's one row for each animal.
  claim result.size == 1 + inventory.sections.sum(section => section.listings.size)
  claim every section in inventory.sections {
    every listing in section.listings {
      any row in result { is_row_of(row, listing, section.room) }
    }
  }

  claim every row in result { row.size > 0 }

  titles = heading(inventory.columns, inventory.roles.hidden_details())
  var table: List<List<Text>> = [titles.into_cells()]
  for section in inventory.sections {
    for listing in section.listings { table.push(row_of(listing, section.room).into_cells()) }
  }

  table
}

pub fn row_of(listing: Listing, room: Room) -> Row {
  claim is_row_of(result.into_cells(), listing, room)

  proof animals.joined_has_each(listing.animal.holds, "; ")
  Row {
    room: room.name?.text else "",
    details: listing.animal.cells,
    notes: listing.animal.notes,
    holds: listing.animal.holds.join("; "),
    available: yes_or_no(listing.is_available()),
    why_not: listing.reasons(),
    room_flagged: yes_or_no(room.is_flagged()),
    report_line: "{listing.line_number()}",
  }
}

fn yes_or_no(answer: Bool) -> Text {
  if answer { "yes" } else { "no" }
}
