// Reads an animal's line by its columns.
import unicode
import ./spans { Span, words_of }

pub data Column {
  name: Text,
  span: Span,
  shapes: List<Text> = [],  // If there are any, a cell has to have one of them.
}

// "D-01" has the shape "A-9".
pub fn shape(cell: Str) -> Text {
  var classes = cell.char_list().map(char => {
    if char.is_digit() { '9' } else if unicode.is_letter(char) { 'A' } else { char }
  })

  classes.dedup()
  classes.map(char => "{char}").join("")
}

// Returns none if a word crosses from one column into the next, or is left of them all.
pub fn cells(columns: [Column], line: Str) -> List<Text>? {
  var row = List.filled(columns.size, List<Text>())
  for word in words_of(line) {
    at = try columns.find_last_where(column => column.span.start < word.span.end)
    if at > 0 and columns[at - 1].span.overlaps(word.span) { return none }
    row[at].push(word.text)
  }

  row.map(words => words.join(" "))
}

// Returns a cell for each column, if the line has an animal's fixed features.
pub fn read_animal(columns: [Column], line: Str) -> List<Text>? {
  row = try cells(columns, line)
  for at, column in columns {
    if not column.shapes.is_empty() and not column.shapes.has(shape(row[at])) { return none }
  }

  if row.count(cell => not cell.is_empty()) * 2 >= row.size { row } else { none }
}

// Whether a word lies between two columns, and may belong to either. One that comes a single space
// after a cell, and is clear of the next column, is the rest of that cell.
pub fn has_stray_word(columns: [Column], line: Str) -> Bool {
  words = words_of(line)
  for at, word in words {
    next = columns.find_where(column => word.span.end <= column.span.start) else break
    if next == 0 or columns[next - 1].span.overlaps(word.span) { continue }
    continues_cell = at > 0 and word.is_one_space_after(words[at - 1])
    if not continues_cell or word.span.end == columns[next].span.start { return true }
  }

  false
}

pub fn Column.describe(self) -> List<Text> {
  shapes = if @shapes.is_empty() { "" } else { ", shaped like {@shapes.join(" or ")}" }
  ["animal", "columns {@span.start + 1}-{@span.end}", "{@name}{shapes}"]
}
