// Finds a hold phrase that's wrapped over several lines, between its words or inside one.
import ./policy { Policy }
import ./values

// A line's label is passed over, as in "Do not" above "NOTE (CONT): adopt". But it's also read as
// it stands, since it may be the end of the phrase, as in "adopt: he bites".
pub fn has_hold(lines: [Text], policy: Policy) -> Bool {
  var begun = List<Text>()
  for line in lines {
    var next = List<Text>()
    readings: List<Str> = if values.after_label(line) is some(rest) { [line, rest] } else { [line] }
    for reading in readings {
      next += policy.begun_holds(reading)
      for start in begun {
        if policy.mentions_hold(start + reading) { return true }
        for ending in policy.begun_holds(start + reading) { next.push_unique(ending) }
      }
    }

    begun = next
  }

  false
}

// Whether a hold phrase begins at the end of `details`, and goes on in the notes. `first_printed`
// is their first line, which has a part for each cell if several wrap at once.
pub fn has_hold_from(details: Str, notes: [Text], first_printed: Str, policy: Policy) -> Bool {
  require notes.size > 0

  if policy.begun_holds(details).is_empty() { return false }
  parts = first_printed.split_text("   ").filter(part => not part.is_blank())
  readings = [notes[0]] + parts[1..].map(part => "{part.trim()}")
  readings.any(first => has_hold(["{details}", first] + notes[1..], policy))
}
