import ./fixtures { numbered }
import ./lines { Content }

const rex: Content = :animal(["REX"])

// Shows each room with the line numbers of its entries.
fn outline(contents: [Content]) -> List<Text> {
  assemble(numbered(contents)).map(room => {
    entries = room.entries.map(entry => entry.lines.map(line => line.printed.number))
    "{room.name else "?"} {entries}{if room.is_flagged() { " flagged" } else { "" }}"
  })
}

expect outline([]).is_empty()
expect outline([:page, :room("A"), :subtotal(0), :total(0)]) == ["A []"]

test "an entry runs on past a page heading and its room's repeated heading" {
  expect outline([:room("A"), rex, :page, :blank, :room("A"), :hold("bite"), rex, :subtotal(2)])
    == ["A [[2, 3, 4, 5, 6], [7]]"]
}

test "a room is flagged if its subtotal differs or is missing" {
  expect outline([:room("A"), rex, :subtotal(each(0, 2))]) == ["A [[2]] flagged"]
  expect outline([:room("A"), rex, :room("B"), rex, :subtotal(1)]) == ["A [[2]] flagged", "B [[4]]"]
  expect outline([:room("A"), rex, :total(1)]) == ["A [[2]] flagged"]
}

test "animals under an unreadable heading don't join the room before" {
  expect outline([:room("A"), :subtotal(0), :unclassified(:no_fit), rex, :subtotal(1)])
    == ["A []", "? [[4]]"]
}
