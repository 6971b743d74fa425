// What several modules' tests share.

pub const example_report: Str = embed "../examples/report.txt"
pub const example_marks: Str = embed "../examples/marks.txt"
