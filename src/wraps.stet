// Finds a hold phrase that's wrapped over several lines, between its words or inside one.
import ./policy { BegunHold, Policy }
import ./printout
import ./values

// `printed` still has the spacing that `text` has lost.
pub data NoteLine { text: Str, printed: Str }

// The texts with which one line may go on from the line above.
type Readings = List<Str>

// A label is passed over, as in "Do not" above "NOTE (CONT): adopt". But the line is also read as
// it stands, since its label may be the end of the phrase, as in "adopt: he bites".
fn NoteLine.readings(self) -> Readings {
  unlabeled = values.after_short_label(@text) else values.after_continuation_label(@text)
  if unlabeled is some(rest) { [@text, rest] } else { [@text] }
}

// Several cells may wrap onto one line, side by side.
fn NoteLine.readings_under_cells(self) -> Readings {
  @readings() + printout.split_at_wide_gaps(@printed)[1..]
}

pub fn has_hold(notes: [NoteLine], policy: Policy) -> Bool {
  completes_hold([], notes.map(line => line.readings()), policy)
}

// Finds a cell at whose end a hold phrase is wrapped onto the notes, though it may begin in an
// earlier one.
pub fn find_cell(cells: [Text], notes: [NoteLine], policy: Policy) -> Int? {
  first = try notes.first()
  var begun = List<BegunHold>()
  for at, cell in cells {
    text = if begun.first() is some(longest) { longest.continued_by(cell) } else { cell }
    begun = policy.begun_holds(text)
    if begun.is_empty() { continue }

    lines = [first.readings_under_cells()] + notes[1..].map(line => line.readings())
    if completes_hold(begun, lines, policy) { return at }
  }

  none
}

// Whether a line completes a phrase that's begun in an earlier one, or above them all.
fn completes_hold(begun_above: [BegunHold], lines: [Readings], policy: Policy) -> Bool {
  var begun = copy begun_above
  for readings in lines {
    var next = List<BegunHold>()
    for reading in readings {
      for ending in policy.begun_holds(reading) { next.push_unique(ending) }
      for start in begun {
        continued = start.continued_by(reading)
        if policy.mentions_hold(continued) { return true }
        for ending in policy.begun_holds(continued) { next.push_unique(ending) }
      }
    }

    begun = next
  }

  false
}
