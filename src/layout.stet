// All that's learned from the marked samples, and the classifying of other lines by it.
import unicode
import ./column_learning
import ./columns { Column }
import ./lines { Content, Line, kind_of }
import ./marks { BadMarks, Kind, Sample }
import ./paging { Numbering }
import ./patterns { Pattern }
import ./printout
import ./room_names { RoomName }
import ./subtotals { Frame }
import ./values
import ./wording { Symbol }

// A short report may have no notes, holds or total to mark.
const required_kinds: List<Kind> = [:page, :room, :animal, :subtotal]

// The lines by which a report is known to be complete, if the marks have any.
pub type Ending =
  | total
  | closing_lines(List<Symbol>)  // what each is the end of
  | unmarked

pub type Layout {
  patterns: List<Pattern>,
  hold_signs: Set<Char>,  // A line that would be a note is a hold if it begins with one.
  animal_indents: Set<Int>,
  pub readonly columns: List<Column>,
  pub readonly numbering: Numbering,
  pub readonly ending: Ending,
  pub readonly marked_animals: List<List<Text>> = [],  // the cells of each
  subtotal_frames: List<Frame> = [],
}

pub fn Layout.learn(samples: [Sample]) -> Layout {
  for kind in required_kinds {
    if not samples.any(sample => sample.kind.classified_as() == kind) {
      fail BadMarks { message: "no line is marked as '{kind.name}'" }
    }
  }

  animals = samples.filter(sample => sample.kind is :animal)
  var layout = Layout {
    patterns: patterns.learn(samples),
    hold_signs: patterns.hold_signs(samples),
    animal_indents: Set.of(animals.map(sample => printout.indent(sample.text))),
    columns: column_learning.learn(samples),
    numbering: Numbering.learn(samples),
    ending: learn_ending(samples),
  }

  for sample in samples { layout.check_sample(sample) }
  layout.subtotal_frames = layout.learn_frames(samples)
  for sample in samples {
    if layout.content_of(sample.text) is :animal(cells) { layout.marked_animals.push(cells) }
  }

  layout
}

fn learn_ending(samples: [Sample]) -> Ending {
  if samples.any(sample => sample.kind is :total) { return :total }
  pages = samples.filter(sample => sample.kind is :page)
  closed = pages.filter_map(sample => paging.closed_by(sample.text))
  if closed.is_empty() { :unmarked } else { :closing_lines(closed) }
}

fn Layout.learn_frames(self, samples: [Sample]) -> List<Frame> {
  var rooms = List<RoomName>(), lines = List<Text>()
  for sample in samples {
    if @content_of(sample.text) is :room(name) { rooms.push(name) }
    if sample.kind is :subtotal { lines.push(sample.text) }
  }

  subtotals.learn_frames(lines, rooms)
}

// Marks that contradict each other are refused, since they'd misread the other lines too.
fn Layout.check_sample(self, sample: Sample) {
  content = @content_of(sample.text)
  if kind_of(content) == sample.kind.classified_as() { return }
  reason = if content is :unclassified(doubt) { doubt.message } else { "fits another kind better" }
  fail BadMarks { message: "line {sample.row} is marked as '{sample.kind.name}', but {reason}" }
}

pub fn Layout.classify(self, report: [u8]) -> List<Line> {
  // No printed line is dropped.
  claim result.map(line => line.printed) == printout.read(report)

  printout.read(report).map(printed => Line { content: @content_of(printed.text), printed })
}

fn Layout.content_of(self, text: Str) -> Content {
  if text.is_empty() { return :blank }
  if printout.is_damaged(text) { return :unclassified(:damaged) }

  content = @best_reading(text)
  if kind_of(content) is some(kind) and @may_be_remark(text, kind) {
    return :unclassified(:ambiguous)
  }

  content
}

// A note can say anything, so a line that's indented like one is only taken for another kind if a
// sample of that kind begins there too. A centered room heading may begin anywhere, and a note
// that's mistaken for one flags its room.
fn Layout.may_be_remark(self, text: Str, kind: Kind) -> Bool {
  is_in_place = match kind {
    :note | :hold | :room => return false
    :animal => @animal_indents.has(printout.indent(text))
    :page | :columns | :subtotal | :total => patterns.has_sample_at_indent(@patterns, kind, text)
  }

  not is_in_place and patterns.fits_remark(@patterns, text)
}

fn Layout.best_reading(self, text: Str) -> Content {
  fits = patterns.best_fits(@patterns, text)
  is_heading = fits.any(fit => fit.kind is :page)

  // Columns say more about a line than an indent does, but no more than fixed words do.
  if not is_heading and columns.read_animal(@columns, text) is some(cells) {
    if fits.any(fit => fit.wording.word_count() > 0) { return :unclassified(:ambiguous) }

    // Such a line is too like an animal's to be taken for a note or a room by its indent.
    if columns.has_stray_word(@columns, text) { return :unclassified(:no_fit) }
    return :animal(cells)
  }

  best =
    fits.min_by(fit => fit.indent() != printout.indent(text)) else return :unclassified(:no_fit)
  if fits.any(fit => fit.kind != best.kind) { return :unclassified(:ambiguous) }
  @read_as(best, text) else :unclassified(:no_value)
}

fn Layout.read_as(self, pattern: Pattern, text: Str) -> Content? {
  match pattern.kind {
    :page | :columns => :page
    :room => {
      name = values.room_name(text, pattern.wording)
      if name.is_empty() { none } else { :room(RoomName(name)) }
    }
    :note if @has_hold_sign(text) => :hold(values.bulleted_remark(text))
    :note => :note(values.remark(text, pattern.wording))
    :hold => :hold(values.remark(text, pattern.wording))
    :subtotal => :subtotal(try subtotals.read(text, pattern.wording, @subtotal_frames))
    :total => :total(try values.count(text))
    :animal => panic("an animal's line has columns, and no pattern")
  }
}

fn Layout.has_hold_sign(self, text: Str) -> Bool {
  wording.first_sign(text) is some(sign) and @hold_signs.has(sign)
}

pub fn Layout.describe(self) -> Text {
  var rows: List<List<Text>> = [["KIND", "WHERE", "FIXED FEATURES"]]
  rows += @patterns.sorted_by(pattern => Int(pattern.kind)).map(pattern => pattern.describe())
  for frame in @subtotal_frames {
    rows.push(["subtotal", "room's name", frame.wording().describe()])
  }

  rows += @columns.map(column => column.describe())
  unicode.format_table(rows, [])
}
