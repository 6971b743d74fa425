test "only marked rows are samples" {
  sheet = "# room |x\n\n   1 |a\nRoom   2 | b | c \n?   3 |d\nnote|\te"
  expect parse(sheet) == [
    Sample { row: 4, kind: :room, text: " b | c" },
    Sample { row: 6, kind: :note, text: "        e" },
  ]
}

test "a marked row reads back" (kind: Kind, number: u32) {
  row = sheet_row(kind.name, PrintedLine { number, text: "  A1 | REX" })
  expect parse(row) == [Sample { row: 1, kind, text: "  A1 | REX" }]
}

expect parse("room A") fails BadMarks {
  message: "line 1: expected a mark, a | and a line of the report",
}

expect parse("\npage 3 |  ") fails BadMarks { message: "line 2: a blank line can't be a sample" }

expect parse("dog |A") fails BadMarks {
  message: "line 1: 'dog' isn't one of the marks: page, columns, room, animal, note, hold, subtotal, total",
}
