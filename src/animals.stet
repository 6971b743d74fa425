// Reads an animal's details, notes and holds from its entry.
import ./columns { Column }
import ./lines { Line }
import ./policy { Policy, says_no }
import ./printout
import ./rooms { Entry }
import ./values
import ./wraps { NoteLine }

pub data Animal { room: Text?, cells: List<Text>, notes: Text, holds: List<Text> }

// The text of each note line that has any.
pub spec fn note_texts(lines: [Line]) -> List<Text> {
  lines.flat_map(line => if line.content is :note(text) and text.size > 0 { [text] } else { [] })
}

// Each hold line begins a hold, and each note line is in the notes or in a hold that wraps onto it.
pub spec fn has_remarks(notes: [u8], holds: [Text], lines: [Line]) -> Bool {
  every line in lines {
    match line.content {
      :hold(text) => any hold in holds { hold.starts_with(text) }
      :note(text) => notes.contains(text) or any hold in holds { hold.contains(text) }
      else => true
    }
  }
}

// The animal has its entry's details, notes and holds. If there's no hold line, its notes are
// exactly the entry's, in order.
pub spec fn is_read_from(animal: Animal, entry: Entry) -> Bool {
  entry.lines.size > 0
    and entry.lines[0].content is :animal(cells)
    and animal.cells == cells
    and has_remarks(animal.notes, animal.holds, entry.lines)
    and if every line in entry.lines { line.content is not :hold(_) } {
      animal.notes == note_texts(entry.lines).join(" ")
    }
}

// Any column of holds says no, and no other cell has a hold phrase.
spec fn has_no_hold_cell(cells: [Text], columns: [Column], policy: Policy) -> Bool {
  columns.size <= cells.size and every at, column in columns {
    if policy.mentions_hold(column.name) {
      says_no(cells[at])
    } else {
      not policy.mentions_hold(cells[at])
    }
  }
}

// Nothing in the animal's details, its notes or its room's name speaks of a hold.
pub spec fn shows_no_hold(animal: Animal, columns: [Column], policy: Policy) -> Bool {
  opaque
  has_no_hold_cell(animal.cells, columns, policy)
    and animal.cells.join(" ").size <= Size.max_items()
    and not policy.mentions_hold(animal.cells.join(" "))
    and not policy.mentions_hold(animal.notes)
    and if animal.room is some(name) { not policy.mentions_hold(name) }
}

pub fn Animal.read(entry: Entry, room: Text?, columns: [Column], policy: Policy) -> Animal {
  // No hold line is overlooked, wherever in the entry it is.
  claim if entry.lines.any(line => line.content is :hold(_)) { not result.holds.is_empty() }
  claim is_read_from(result, entry) and result.room == room
  claim if result.holds.is_empty() { shows_no_hold(result, columns, policy) }

  cells = entry.cells()
  (note_lines, hold_lines) = remarks(entry.lines)
  var holds = holds_in_entry(hold_lines, cells, note_lines, columns, policy)
  if room is some(name) and policy.mentions_hold(name) { holds.push("Room: {name}") }

  proof joined_has_each(texts(note_lines), " ")
  Animal { room, cells, notes: joined(note_lines), holds }
}

fn texts(notes: [NoteLine]) -> List<Text> { notes.map(line => "{line.text}") }

fn joined(notes: [NoteLine]) -> Text { texts(notes).join(" ") }

// Returns the lines of the notes, and each hold with the lines that it's wrapped onto.
fn remarks(lines: [Line]) -> (List<NoteLine>, List<Text>) {
  claim result.1.size == lines.count(line => line.content is :hold(_))
  claim every line in lines {
    match line.content {
      :hold(text) => any hold in result.1 { hold.starts_with(text) }
      :note(text) => text.size == 0
        or texts(result.0).has(text)
        or any hold in result.1 { hold.contains(text) }
      else => true
    }
  }

  claim if result.1.is_empty() { texts(result.0) == note_texts(lines) }

  var notes = List<NoteLine>(), holds = List<Text>()
  var hold_indent: Int? = none
  for line in lines {
    if line.content is :hold(text) {
      holds.push(text)
      hold_indent = printout.indent(line.printed.text)
    } else if line.content is :note(text) {
      if hold_indent is some(indent) and continues_hold(line.printed.text, indent) {
        holds[holds.size - 1].add(" {text}")
      } else {
        if not text.is_empty() { notes.push(NoteLine { text, printed: line.printed.text }) }
        hold_indent = none
      }
    }
  }

  (notes, holds)
}

fn continues_hold(line: Str, hold_indent: Int) -> Bool {
  printout.indent(line) > hold_indent and values.after_generic_label(line) is none
}

// A phrase that wraps from a cell onto the notes only counts if no part has a hold by itself.
fn holds_in_entry(
  hold_lines: [Text],
  cells: [Text],
  notes: [NoteLine],
  columns: [Column],
  policy: Policy,
) -> List<Text> {
  claim every hold in hold_lines { result.has(hold) }
  claim if result.is_empty() {
    has_no_hold_cell(cells, columns, policy)
      and not policy.mentions_hold(cells.join(" "))
      and not policy.mentions_hold(joined(notes))
  }

  holds = hold_lines + holds_in_cells(cells, columns, policy) + holds_in_notes(notes, policy)
  if not holds.is_empty() { return holds }

  at = wraps.find_cell(cells, notes, policy) else return []
  ["{columns[at].name}: {cells[at]} {joined(notes)}"]
}

fn holds_in_cells(cells: [Text], columns: [Column], policy: Policy) -> List<Text> {
  claim if result.is_empty() { has_no_hold_cell(cells, columns, policy) }
  claim if result.is_empty() { not policy.mentions_hold(cells.join(" ")) }

  var holds = List<Text>()
  for at, column in columns {
    cell = cells[at]
    is_hold = if policy.mentions_hold(column.name) {
      not says_no(cell)
    } else {
      policy.mentions_hold(cell)
    }

    if is_hold { holds.push("{column.name}: {cell}") }
  }

  // A right-aligned "NOT AVAILABLE" may begin in the column before.
  details = cells.join(" ")
  if holds.is_empty() and policy.mentions_hold(details) { holds.push("Details: {details}") }

  holds
}

fn holds_in_notes(lines: [NoteLine], policy: Policy) -> List<Text> {
  claim if result.is_empty() { not policy.mentions_hold(joined(lines)) }

  notes = joined(lines)
  var holds = List<Text>()
  for sentence in notes.split_text(". ") {
    if policy.mentions_hold(sentence) { holds.push("Note: {sentence}") }
  }

  // A phrase may span a full stop, or be wrapped past a label or in the middle of a word.
  if holds.is_empty() and (policy.mentions_hold(notes) or wraps.has_hold(lines, policy)) {
    holds.push("Note: {notes}")
  }

  holds
}

// Whether these lines' notes would put an animal on hold, if they were its own.
pub fn notes_mention_hold(lines: [Line], policy: Policy) -> Bool {
  (note_lines, _) = remarks(lines)
  not holds_in_notes(note_lines, policy).is_empty()
}

pub proof fn joined_has_each(parts: [Text], separator: Str) {
  claim every part in parts { parts.join(separator).contains(part) }
}
