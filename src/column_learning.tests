import ./columns { read_animal }
import ./fixtures { county_marks }

test "columns take their names from the heading that lines up" {
  expect learn(marks.parse(county_marks)).map(column => column.describe()[1..].join(": ")) == [
    "columns 1-6: ID, shaped like A-9",
    "columns 8-18: ANIMAL NAME",
    "columns 21-30: BREED",
    "columns 34-35: LB",
    "columns 37-42: STATUS",
    "columns 44-47: HOLD",
  ]
}

test "underlining keeps a name of two words together" {
  sheet = "page|ID  MAIN BREED\npage|--- ----------\nanimal|101 BULL DOG"
  expect learn(marks.parse(sheet)).map(column => column.name) == ["ID", "MAIN BREED"]
}

test "without a code, an animal is known by the shape of its first cell" {
  columns = learn(marks.parse("columns|RUN NAME\nanimal|D1  REX"))
  expect read_animal(columns, "D12 TOM") is not none
  expect read_animal(columns, "SHY CAT") is none
}
