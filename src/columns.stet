// Learns the columns of an animal's line, and reads other lines by them.
import unicode
import ./marks { BadMarks, Sample }
import ./policy { Policy, says_no }
import ./spans { Span, Word, text_of, words_of }
import ./wording { plain_words }

// Ids and dates have this many digits. Ages and weights, whose shapes vary, seldom do.
const min_code_digits = 3

pub data Column {
  name: Text,
  span: Span,
  shapes: List<Text> = [],  // If there are any, a cell has to have one of them.
}

// "D-01" has the shape "A-9".
fn shape(cell: Str) -> Text {
  var classes = cell.char_list().map(char => {
    if char.is_digit() { '9' } else if unicode.is_letter(char) { 'A' } else { char }
  })

  classes.dedup()
  classes.map(char => "{char}").join("")
}

pub fn learn(samples: [Sample]) -> List<Column> {
  animals = samples.filter(sample => sample.kind is :animal)
  details = animals.flat_map(sample => words_of(sample.text))
  names = find_heading(samples, details) else fail BadMarks {
    message: "no page heading lines up with the animals' details: mark their column names as 'columns'",
  }

  check_for_split_title(samples, names)
  heading = words_of(names.text)
  underlines = samples.filter(is_underlining).flat_map(sample => words_of(sample.text))
  below = details + underlines
  filled = below.map(word => word.span) + hold_titles(heading, below, animals)
  var columns = divide(heading, filled)
  rows = animals.map(sample => cells(columns, sample.text) else panic("a sample fits its columns"))
  for at, edit column in columns {
    if rows.all(row => row[at].bytes.count(byte => byte.is_digit()) >= min_code_digits) {
      for row in rows { column.shapes.push_unique(shape(row[at])) }
    }
  }

  // Something has to tell an animal from a sentence, so failing a code, it's the first cell.
  if columns.all(column => column.shapes.is_empty()) {
    for row in rows { columns[0].shapes.push_unique(shape(row[0])) }
  }

  columns
}

// The line marked `columns`, or else the page heading whose words line up best with the details.
fn find_heading(samples: [Sample], details: [Word]) -> Sample? {
  starts = Set.of(details.map(word => word.span.start))
  ends = Set.of(details.map(word => word.span.end))
  var best: Sample? = none, best_score = 0
  for sample in samples {
    words = words_of(sample.text)
    names = words.filter(word => word.text.char_list().any(unicode.is_letter))
    if names.is_empty() { continue }
    if sample.kind is :columns { return sample }

    // A title may line up by chance, but its date or page number gives it away.
    if sample.kind is not :page or words.any(word => word.text[0].is_digit()) { continue }
    aligned = names.count(word => starts.has(word.span.start) or ends.has(word.span.end))
    score = aligned - (words.size - aligned)
    if aligned > 1 and aligned * 3 >= words.size * 2 and score > best_score {
      best = sample
      best_score = score
    }
  }

  best
}

// Only one row gives the column names, so the HOLD of "HOLD" over "UNTIL" would be missed.
fn check_for_split_title(samples: [Sample], names: Sample) {
  if samples.any(sample => sample.kind is :columns) { return }
  for at, sample in samples {
    // The names may be marked on several pages.
    is_beside_names = [at - 1, at + 1].any(next => samples.get(next)?.text == names.text)
    if is_beside_names and sample.kind is :page and may_title_holds(sample.text) {
      fail BadMarks {
        message: "line {sample.row} may be part of the title of a column of holds: "
          + "put the whole column names on one row marked 'columns'",
      }
    }
  }
}

// "HELD" is no hold phrase by itself, but the rest of one may be on the other line.
fn may_title_holds(line: Str) -> Bool {
  Policy().mentions_hold(line) or plain_words(line).has("HELD")
}

// A line such as "---- ------ ---" shows each column's full width.
fn is_underlining(sample: Sample) -> Bool {
  sample.kind is :page
    and sample.text.words().count() > 1
    and sample.text.bytes.all(byte => byte is ' ' | '-' | '=' | '_')
}

// A column of holds may be empty in every sample, or have only a "Y" under the "ON" of "ON HOLD".
// So its whole title is found, to show its width as underlining would.
fn hold_titles(heading: [Word], below: [Word], animals: [Sample]) -> List<Span> {
  var titles = List<Span>()
  for first in 0..heading.size {
    var start = first, end = first + (hold_phrase_size(heading[first..]) else continue)
    if not heading[start].span.through(heading[end - 1].span).has_under(below) {
      while start > 0
          and extends_title(heading[start].span, heading[start - 1].span, below, animals) {
        start -= 1
      }

      while end < heading.size
          and extends_title(heading[end - 1].span, heading[end].span, below, animals) {
        end += 1
      }
    }

    titles.push(heading[start].span.through(heading[end - 1].span))
  }

  titles
}

// How many words there are in the hold phrase that these begin with, if they do.
fn hold_phrase_size(words: [Word]) -> Int? {
  usual = Policy()
  for size in 1..=words.size {
    if size > 1 and not words[size - 2].span.adjoins(words[size - 1].span) { return none }
    if usual.mentions_hold(text_of(words[..size])) {
      return if usual.mentions_hold(text_of(words[1..size])) { none } else { size }
    }
  }

  none
}

// Until it reaches some cells, a title takes in each word under which an animal has a blank or a
// "no". If that's wrong it withholds cards, where leaving the word out would hide holds.
fn extends_title(edge: Span, next: Span, below: [Word], animals: [Sample]) -> Bool {
  edge.adjoins(next) and not edge.has_under(below) and animals.any(animal => {
    not next.has_under(words_of(animal.text).filter(word => not says_no(word.text)))
  })
}

// Splits the page wherever the heading and all that's below it have a space.
fn divide(heading: [Word], filled: [Span]) -> List<Column> {
  var strips = List<Span>()
  for span in (heading.map(word => word.span) + filled).sorted_by(span => span.start) {
    if strips.last() is some(last) and span.start <= last.end {
      strips[strips.size - 1].end = max(last.end, span.end)
    } else {
      strips.push(span)
    }
  }

  var columns = List<Column>()
  for strip in strips {
    named = Column { name: text_of(heading.filter(word => strip.overlaps(word.span))), span: strip }
    is_filled = filled.any(span => strip.overlaps(span))
    if columns.last() is some(last) and continues(last, named, is_filled) {
      both = "{last.name} {named.name}"
      columns[columns.size - 1] = Column { name: both.trim(), span: last.span.through(strip) }
    } else {
      columns.push(named)
    }
  }

  columns
}

// A strip with no name holds a cell's second word, and one with no cells holds a name's.
fn continues(last: Column, strip: Column, is_filled: Bool) -> Bool {
  strip.name.is_empty() or not is_filled and last.span.adjoins(strip.span)
}

// Returns none if a word crosses from one column into the next, or is left of them all.
fn cells(columns: [Column], line: Str) -> List<Text>? {
  var row = List.filled(columns.size, List<Text>())
  for word in words_of(line) {
    at = try columns.find_last_where(column => column.span.start < word.span.end)
    if at > 0 and columns[at - 1].span.overlaps(word.span) { return none }
    row[at].push(word.text)
  }

  row.map(words => words.join(" "))
}

// Returns a cell for each column, if the line has an animal's fixed features.
pub fn read_animal(columns: [Column], line: Str) -> List<Text>? {
  row = try cells(columns, line)
  for at, column in columns {
    if not column.shapes.is_empty() and not column.shapes.has(shape(row[at])) { return none }
  }

  if row.count(cell => not cell.is_empty()) * 2 >= row.size { row } else { none }
}

// Whether a word lies between two columns, and may belong to either. One that comes a single space
// after a cell, and is clear of the next column, is the rest of that cell.
pub fn has_stray_word(columns: [Column], line: Str) -> Bool {
  words = words_of(line)
  for at, word in words {
    next = columns.find_where(column => word.span.end <= column.span.start) else break
    if next == 0 or columns[next - 1].span.overlaps(word.span) { continue }
    continues_cell = at > 0 and word.is_one_space_after(words[at - 1])
    if not continues_cell or word.span.end == columns[next].span.start { return true }
  }

  false
}

pub fn Column.describe(self) -> List<Text> {
  shapes = if @shapes.is_empty() { "" } else { ", shaped like {@shapes.join(" or ")}" }
  ["animal", "columns {@span.start + 1}-{@span.end}", "{@name}{shapes}"]
}
