// Finds a hold phrase that's wrapped over several lines, between its words or inside one.
import ./policy { Policy }
import ./values

// A line's label is passed over, as in "Do not" above "NOTE (CONT): adopt". But it's also read as
// it stands, since it may be the end of the phrase, as in "adopt: he bites".
pub fn has_hold(lines: [Text], policy: Policy) -> Bool {
  var begun = List<Text>()
  for line in lines {
    var next = List<Text>()
    readings: List<Str> = if values.after_label(line) is some(rest) { [line, rest] } else { [line] }
    for reading in readings {
      next += policy.begun_holds(reading)
      for start in begun {
        if policy.mentions_hold(start + reading) { return true }
        for ending in policy.begun_holds(start + reading) { next.push_unique(ending) }
      }
    }

    begun = next
  }

  false
}

// Finds a cell at whose end a hold phrase is wrapped onto the notes, though it may begin in an
// earlier one. `first_printed` is the notes' first line, with a part for each cell that wraps.
pub fn find_cell(cells: [Text], notes: [Text], first_printed: Str, policy: Policy) -> Int? {
  require notes.size > 0

  var begun = ""
  for at, cell in cells {
    text = begun + cell
    begun = policy.begun_holds(text).first() else ""
    if begun.is_empty() { continue }

    parts = first_printed.split_text("   ").filter(part => not part.is_blank())
    readings = [notes[0]] + parts[1..].map(part => "{part.trim()}")
    if readings.any(first => has_hold([text, first] + notes[1..], policy)) { return at }
  }

  none
}
