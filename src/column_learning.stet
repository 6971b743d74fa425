// Learns the columns of an animal's line from the marked samples.
import ./column_names
import ./columns { Column, cells, shape }
import ./hold_titles
import ./marks { BadMarks, Sample }
import ./spans { Span, Word, text_of, words_of }

// Ids and dates have this many digits. Ages and weights, whose shapes vary, seldom do.
const min_code_digits = 3

pub fn learn(samples: [Sample]) -> List<Column> {
  animals = samples.filter(sample => sample.kind is :animal)
  details = animals.flat_map(sample => words_of(sample.text))
  names = column_names.find(samples, details) else fail BadMarks {
    message: "no page heading lines up with the animals' details: mark their column names as 'columns'",
  }

  hold_titles.refuse_if_split(samples, names)
  heading = words_of(names.text)
  underlines = samples.filter(is_underlining).flat_map(sample => words_of(sample.text))
  below = details + underlines
  filled = below.map(word => word.span) + hold_titles.find_spans(heading, below, animals)
  var columns = divide(heading, filled)
  learn_shapes(edit columns, animals)
  columns
}

// A line such as "---- ------ ---" shows each column's full width.
fn is_underlining(sample: Sample) -> Bool {
  sample.kind is :page
    and sample.text.words().count() > 1
    and sample.text.bytes.all(byte => byte is ' ' | '-' | '=' | '_')
}

// Splits the page wherever the heading and all that's below it have a space.
fn divide(heading: [Word], filled: [Span]) -> List<Column> {
  var strips = List<Span>()
  for span in (heading.map(word => word.span) + filled).sorted_by(span => span.start) {
    if strips.last() is some(last) and span.start <= last.end {
      strips[strips.size - 1].end = max(last.end, span.end)
    } else {
      strips.push(span)
    }
  }

  var columns = List<Column>()
  for strip in strips {
    named = Column { name: text_of(heading.filter(word => strip.overlaps(word.span))), span: strip }
    is_filled = filled.any(span => strip.overlaps(span))
    if columns.last() is some(last) and continues(last, named, is_filled) {
      both = "{last.name} {named.name}"
      columns[columns.size - 1] = Column { name: both.trim(), span: last.span.through(strip) }
    } else {
      columns.push(named)
    }
  }

  columns
}

// A strip with no name holds a cell's second word, and one with no cells holds a name's.
fn continues(last: Column, strip: Column, is_filled: Bool) -> Bool {
  strip.name.is_empty() or not is_filled and last.span.adjoins(strip.span)
}

fn learn_shapes(edit columns: List<Column>, animals: [Sample]) {
  rows = animals.map(sample => cells(columns, sample.text) else panic("a sample fits its columns"))
  for at, edit column in columns {
    if rows.all(row => row[at].bytes.count(byte => byte.is_digit()) >= min_code_digits) {
      for row in rows { column.shapes.push_unique(shape(row[at])) }
    }
  }

  // Something has to tell an animal from a sentence, so failing a code, it's the first cell.
  if columns.all(column => column.shapes.is_empty()) {
    for row in rows { columns[0].shapes.push_unique(shape(row[0])) }
  }
}
