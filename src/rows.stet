// A row of the table of animals. No other code knows the order of its cells.

// The heading is a row too, whose cells are the titles.
pub data Row {
  room: Text,
  details: List<Text>,  // a cell for each of the report's columns
  notes: Text,
  holds: Text,
  available: Text,
  why_not: Text,
  room_flagged: Text,
  report_line: Text,
}

pub fn Row.into_cells(take self) -> List<Text> {
  Row { room, details, notes, holds, available, why_not, room_flagged, report_line } = take self
  var cells: List<Text> = [room]
  cells.append(details)
  cells.append([notes, holds, available, why_not, room_flagged, report_line])
  cells
}

// Returns none if there are too many or too few cells for a report with that many columns.
pub fn Row.from_cells(take cells: List<Text>, column_count: Size) -> Row? {
  if cells.size <= column_count { return none }
  [notes, holds, available, why_not, room_flagged, report_line] =
    cells.split_off(1 + column_count) else return none
  room = cells.remove(0)
  Row { room, details: cells, notes, holds, available, why_not, room_flagged, report_line }
}

// A cell that's added to only one of those two, or in another place, breaks this.
pub proof fn cells_read_back(row: Row) {
  claim Row.from_cells(row.into_cells(), row.details.size) == row
}
