// Finds a hold phrase that's wrapped over several lines, between its words or inside one.
import ./policy { Policy }
import ./printout
import ./values

// The texts with which one line may go on from the line above.
type Readings = List<Text>

// A label is passed over, as in "Do not" above "NOTE (CONT): adopt". But the line is also read as
// it stands, since its label may be the end of the phrase, as in "adopt: he bites".
fn readings_of(line: Str) -> Readings {
  unlabeled = values.after_short_label(line) else values.after_continuation_label(line)
  if unlabeled is some(rest) { [line, rest] } else { [line] }
}

pub fn has_hold(notes: [Text], policy: Policy) -> Bool {
  has_wrapped_phrase(notes.map(line => readings_of(line)), policy)
}

// Finds a cell at whose end a hold phrase is wrapped onto the notes, though it may begin in an
// earlier one. `first_printed` is the notes' first line, with a part for each cell that wraps.
pub fn find_cell(cells: [Text], notes: [Text], first_printed: Str, policy: Policy) -> Int? {
  require notes.size > 0

  var begun = ""
  for at, cell in cells {
    text = begun + cell
    begun = policy.begun_holds(text).first() else ""
    if begun.is_empty() { continue }

    var lines: List<Readings> = [[text]]
    lines += notes.map(line => readings_of(line))
    for part in printout.split_at_wide_gaps(first_printed)[1..] { lines[1].push(part) }
    if has_wrapped_phrase(lines, policy) { return at }
  }

  none
}

fn has_wrapped_phrase(lines: [Readings], policy: Policy) -> Bool {
  var begun = List<Text>()
  for readings in lines {
    var next = List<Text>()
    for reading in readings {
      for ending in policy.begun_holds(reading) { next.push_unique(ending) }
      for start in begun {
        if policy.mentions_hold(start + reading) { return true }
        for ending in policy.begun_holds(start + reading) { next.push_unique(ending) }
      }
    }

    begun = next
  }

  false
}
