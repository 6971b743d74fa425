// What several modules' tests share.
import ./lines { Content, Line }
import ./printout { PrintedLine }

pub const example_report: Str = embed "../examples/report.txt"
pub const example_marks: Str = embed "../examples/marks.txt"

pub fn numbered(contents: [Content]) -> List<Line> {
  List.filled_by(contents.size, at => {
    Line { printed: PrintedLine { number: at + 1, text: "text" }, content: contents[at] }
  })
}
