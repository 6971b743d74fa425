import ./column_learning { learn }
import ./marks { BadMarks }

fn names(marked: Str) -> List<Text> { learn(marks.parse(marked)).map(column => column.name) }

test "a title that happens to line up isn't taken for the column names" {
  marked = """
    page  |{each("Shelter census, Jan 1", "Shelter census, all runs")}
    page  |Name       Animal#  Status
    animal|Miss Daisy 00000002 FOSTER
    """
  expect names(marked) == ["Name", "Animal#", "Status"]
}

test "underlining with a stray letter in it isn't taken for the column names" {
  expect names("page|a-- ---- ---\npage|ID  NAME AGE\nanimal|101 REX  3Y") == ["ID", "NAME", "AGE"]
}

test "staff can name the columns themselves" {
  expect names("page|SHELTER\nanimal|12 | REX") fails BadMarks { .. }
  expect names("columns|No   Name\nanimal|12 | REX") == ["No", "Name"]
}
