import ./fixtures { Format, numbered }
import ./lines { Content }
import ./subtotals { Subtotal }

const rex: Content = :animal(["REX"])

fn heading(name: Str) -> Content { :room(RoomName(name)) }
fn subtotal(count: Int) -> Content { :subtotal(Subtotal { count }) }

// Shows each room with the line numbers of its entries.
fn outline(contents: [Content]) -> List<Text> {
  assemble(numbered(contents)).map(room => {
    entries = room.entries.map(entry => entry.lines.map(line => line.printed.number))
    "{room.name?.text else "?"} {entries}{if room.is_flagged() { " flagged" } else { "" }}"
  })
}

expect outline([]).is_empty()
expect outline([:page, heading("A"), subtotal(0), :total(0)]) == ["A []"]

test "an entry runs on past a page heading and its room's repeated heading" {
  expect outline([heading("A"), rex, :page, :blank, heading("A"), :hold("bite"), rex, subtotal(2)])
    == ["A [[2, 3, 4, 5, 6], [7]]"]
}

test "a repeated heading may differ in case and spacing, but not in its words" {
  expect outline([heading("RUN 1"), rex, heading("Run1"), :hold("bite"), subtotal(1)])
    == ["RUN 1 [[2, 3, 4]]"]
  expect outline([heading("RUN 1"), rex, heading("RUN 10"), :hold("bite"), subtotal(0)])
    == ["RUN 1 [[2]] flagged", "RUN 10 []"]
}

test "a room is flagged if its subtotal differs or is missing" {
  expect outline([heading("A"), rex, subtotal(each(0, 2))]) == ["A [[2]] flagged"]
  expect outline([heading("A"), rex, heading("B"), rex, subtotal(1)])
    == ["A [[2]] flagged", "B [[4]]"]
  expect outline([heading("A"), rex, :total(1)]) == ["A [[2]] flagged"]
}

test "another room's subtotal ends a room, but doesn't count for it" {
  barn: Content = :subtotal(Subtotal { count: 1, room: :whole([["BARN"]]) })
  expect outline([heading("Barn"), rex, barn]) == ["Barn [[2]]"]
  expect outline([heading("A"), rex, barn, rex])
    == ["A [[2]] flagged", "? [] flagged", "? [[4]] flagged"]
}

test "animals under an unreadable heading don't join the room before" {
  expect outline([heading("A"), subtotal(0), :unclassified(:no_fit), rex, subtotal(1)])
    == ["A []", "? [[4]]"]
}

test "a heading that ends in (CON'T) keeps an animal with its hold" {
  found = Format {}.extract([
    "ROOM: A",
    fixtures.rex,
    "\u{c}ROOM: A (CON'T)",
    "  LEGAL: bite",
    "COUNT: 1",
  ])
  expect found.sections[0].listings[0].animal.holds == ["LEGAL: bite"]
}
