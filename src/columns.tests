const sheet = """
  page  |COUNTY SHELTER  PAGE 1
  page  |ID     ANIMAL NAME  BREED        LB STATUS HOLD
  animal|A-100  REX          BEAGLE MIX   22 READY
  animal|B-2001 TOM          TABBY         9 SICK
  """

fn read(line: Str) -> List<Text>? { read_animal(learn(marks.parse(sheet)), line) }

fn names(marked: Str) -> List<Text> { learn(marks.parse(marked)).map(column => column.name) }

test "columns take their names from the heading that lines up" {
  expect learn(marks.parse(sheet)).map(column => column.describe()[1..].join(": ")) == [
    "columns 1-6: ID, shaped like A-9",
    "columns 8-18: ANIMAL NAME",
    "columns 21-30: BREED",
    "columns 34-35: LB",
    "columns 37-42: STATUS",
    "columns 44-47: HOLD",
  ]
}

test "a cell may be empty, or wider than the samples at either end" {
  expect read("C-7    ZOË THE 2ND  GREAT DANE  140 READY  VET")?.join("/")
    == "C-7/ZOË THE 2ND/GREAT DANE/140/READY/VET"
  expect read("C-8                 TABBY         3 READY")?.join("/") == "C-8//TABBY/3/READY/"
}

test "a smudged, shifted or torn line isn't an animal" {
  expect read("A-1#0  REX          BEAGLE MIX   22 READY") is none
  expect read("A-100  REX     BEAGLE MIX   22 READY") is none
  expect read("A-100  REX") is none
  expect read("       Good with    dogs and     is sweet") is none
}

test "underlining keeps a name of two words together" {
  expect names("page|ID  MAIN BREED\npage|--- ----------\nanimal|101 BULL DOG")
    == ["ID", "MAIN BREED"]
}

test "a title that happens to line up isn't taken for the column names" {
  marked = """
    page  |{each("Shelter census, Jan 1", "Shelter census, all runs")}
    page  |Name       Animal#  Status
    animal|Miss Daisy 00000002 FOSTER
    """
  expect names(marked) == ["Name", "Animal#", "Status"]
}

test "nor is underlining with a stray letter in it" {
  expect names("page|a-- ---- ---\npage|ID  NAME AGE\nanimal|101 REX  3Y") == ["ID", "NAME", "AGE"]
}

test "staff can name the columns themselves" {
  expect names("page|SHELTER\nanimal|12 | REX") fails BadMarks { .. }
  expect names("columns|No   Name\nanimal|12 | REX") == ["No", "Name"]
}

test "without a code, an animal is known by the shape of its first cell" {
  columns = learn(marks.parse("columns|RUN NAME\nanimal|D1  REX"))
  expect read_animal(columns, "D12 TOM") is not none
  expect read_animal(columns, "SHY CAT") is none
}
