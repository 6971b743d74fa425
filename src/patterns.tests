fn learned(sheet: Str) -> List<Text> {
  learn(marks.parse(sheet)).map(pattern => pattern.describe().join(", "))
}

fn fits(sheet: Str, text: Str) -> List<Kind> {
  best_fits(learn(marks.parse(sheet)), text).map(pattern => pattern.kind)
}

test "a room's name isn't a fixed feature" {
  expect learned("room|ROOM: DOG A\nroom|ROOM: DOG B") == ["room, column 1, ROOM : …"]
  expect learned("room|WARD 1 - DOGS\nroom|WARD 2 - CATS") == ["room, column 1, WARD …"]
  expect learned("room|  == DOGS ==\nroom| == KITTENS ==") == ["room, any column, = …"]
  expect learned("room|DOGS\nroom|CATS") == ["room, column 1, …"]
}

test "page headings are merged only if most of their words agree" {
  expect learned("page|KENNEL LIST BY AMY PAGE 1\npage|KENNEL LIST BY BO PAGE 2\npage|KENNEL NAME")
    == ["page, column 1, KENNEL LIST BY … PAGE <number>", "page, column 1, KENNEL NAME"]
}

test "a note is known by its indent, and by its label if it has one" {
  expect learned("note|  NOTE: shy\nnote|    at first, but then she: purrs\nnote|    a lot")
    == ["note, column 3, NOTE : …", "note, column 5, …"]
}

test "the more exact pattern wins" {
  sheet = "subtotal|TOTAL DOGS: 1\nsubtotal|TOTAL CATS: 2\ntotal|TOTAL ANIMALS: 3"
  expect fits(sheet, "TOTAL BIRDS: 10") == [:subtotal]
  expect fits(sheet, "TOTAL ANIMALS: 10") == [:total]
}

test "a heading may move, but at a note's indent it could be either" {
  sheet = "page|         PAGE 9\nnote|    shy"
  expect fits(sheet, "        PAGE 10") == [:page]
  expect fits(sheet, "    page 2") == [:page, :note]
}

test "an indent alone takes in only prose" {
  expect fits("note|  shy", "  (and sweet).   Purrs") == [:note]
  expect fits("note|  shy", each("   sweet", "  ~#@x!%", "  A1?3   REX   DOG")).is_empty()
}

test "a page line's zero is a fixed feature, if it's the only number" {
  expect learned("page|HOLDS: 0\npage|PAGE 0 OF 3")
    == ["page, column 1, HOLDS : 0", "page, column 1, PAGE <number> OF <number>"]
}

test "a pattern keeps the indent of each sample, but a filler's only counts for a zero" {
  known = learn(marks.parse("page|  PAGE 9\npage|    PAGE 10\npage|      HOLDS: 0"))
  expect has_sample_at_indent(known, :page, each("  PAGE 1", "    PAGE 1", "      HOLDS: 0"))
  expect not has_sample_at_indent(known, :page, each("   PAGE 1", "      HOLDS: 1"))
  expect not has_sample_at_indent(known, :total, "  PAGE 1")
}
