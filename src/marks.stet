// The sheet on which staff mark sample lines. Each row has a margin, a bar and a line of the
// report:
//
//   room        6 |ROOM: DOG RUN 1
import ./printout { PrintedLine }

pub type Kind = page | columns | room | animal | note | hold | subtotal | total

// The line of column names is one of the page's headings.
pub fn Kind.classified_as(self) -> Kind {
  if self is :columns { :page } else { self }
}

// `row` is where the sample is in the marks file.
pub data Sample { row: Int, kind: Kind, text: Text }

// What's wrong with the marks, in words that tell staff how to mend it.
pub data BadMarks { message: Text }

pub const instructions = """
  # Type a mark at the start of a few lines, and leave the rest alone.
  #   page      each different line of a page's heading or footer
  #   room      the headings of two rooms with unlike names
  #   animal    the details of two or three unlike animals, with one available and one on hold
  #   note      the first line of a note, and a line that continues one
  #   subtotal  the subtotals of those two rooms
  # If the report has them:
  #   hold      the first line of a hold
  #   total     the count for the whole report
  """

pub fn sheet_row(mark: Str, line: PrintedLine) -> Text {
  number = "{line.number}"
  "{mark.pad_end(8)} {number.pad_start(4)} |{line.text}"
}

pub fn parse(bytes: [u8]) -> List<Sample> {
  sheet = bytes.utf8_lossy()
  var samples = List<Sample>()
  for index, line in sheet.lines() {
    row = index + 1
    if line.is_blank() or line.starts_with("#") { continue }
    (margin, some(printed)) = line.cut('|')
      else fail BadMarks { message: "line {row}: expected a mark, a | and a line of the report" }

    mark = margin.trim_chars(ascii_set(" \t?0123456789")).lower_ascii()
    if mark.is_empty() { continue }
    kind = Kind.from_name(mark) else {
      choices = Kind.all.map(each => each.name).join(", ")
      fail BadMarks { message: "line {row}: '{mark}' isn't one of the marks: {choices}" }
    }

    text = printout.as_printed(printed)
    if text.is_empty() {
      fail BadMarks { message: "line {row}: a blank line can't be a sample" }
    }

    samples.push(Sample { row, kind, text })
  }

  samples
}
