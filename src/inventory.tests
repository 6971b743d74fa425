import ./availability { Obstacle }
import ./fixtures { rex, small_layout, tom }

fn inventory_of(lines: [Str]) -> Inventory {
  layout = small_layout()
  Inventory.extract(layout.classify(lines.join("\n")), layout, Policy())
}

fn obstacles(lines: [Str]) -> List<List<Obstacle>> {
  inventory_of(lines).sections.flat_map(section => section.listings.map(each => each.obstacles))
}

test "a hold or another status withholds a card, and needs no review" {
  report: List<Str> = [
    "ROOM: A",
    rex,
    tom,
    "  LEGAL: court",
    "A300  SAM   ADOPTED",
    "COUNT: 3",
    "TOTAL: 3",
  ]
  expect obstacles(report) == [[], [:hold], [:status]]
  expect not inventory_of(report).needs_review()
}

test "an unclassified line withholds the card of its own entry alone" {
  report: List<Str> = ["ROOM: A", rex, "SHELTER LIST PAGE 2", "JAM", tom, "COUNT: 2", "TOTAL: 2"]
  expect obstacles(report) == [[:unclassified_line], []]
  expect inventory_of(report).needs_review()
}

test "an entry at a page break is doubted if a page may be lost" {
  expect obstacles(["ROOM: A", rex, "\u{c}", tom, "COUNT: 2"]) == [[], []]
  expect obstacles(["ROOM: A", rex, "\u{c}", tom, "COUNT: 5"]) == [[:cut_short], []]
  expect obstacles(["ROOM: A", rex, "\u{c}{tom}", "COUNT: 5"]) == [[:cut_short], []]
  expect obstacles(["ROOM: A", rex, "\u{c}", tom, "COUNT: 2", "TOTAL: 9"]) == [[:cut_short], []]
  expect obstacles(["SHELTER LIST PAGE 1", "ROOM: A", rex, "SHELTER LIST PAGE 3", tom, "COUNT: 2"])
    == [[:cut_short], []]
}

expect obstacles(["ROOM: A", rex, tom]) == [[], [:cut_short]]
expect obstacles(["R??M: A", rex, "COUNT: 1"]) == [[:unknown_room]]
expect inventory_of([]).needs_review()

test "an animal whose line is reprinted above its hold gets no card" {
  expect obstacles(["ROOM: A", rex, rex, "  LEGAL: court", "COUNT: 2"])
    == [[:listed_twice], [:hold, :listed_twice]]
}

const stray = "  LEGAL: court"

test "a hold with no animal is its room's last obstacle, and no other room's" {
  expect obstacles(["ROOM: A", stray, rex, "A300  SAM   ADOPTED", "ROOM: B", tom, "COUNT: 1"])
    == [[:room_hold], [:status, :cut_short, :room_hold], []]
  expect obstacles(["ROOM: A", rex, "COUNT: 1", "ROOM: {each("A", "B")}", stray, tom, "COUNT: 1"])
    == [[], [:room_hold]]
}

test "a hold that's in no room counts against the last one above it, if there is one" {
  expect obstacles([stray, "ROOM: A", rex, "COUNT: 1"]) == [[]]
  expect obstacles(["ROOM: A", rex, "COUNT: 1", "ROOM: B", tom, "COUNT: 1", "TOTAL: 2", stray])
    == [[], [:room_hold]]
  expect obstacles([rex, "COUNT: 1", stray]) == [[:unknown_room, :room_hold]]
}

test "only a room with neither a heading nor animals is passed over" {
  hold = each(stray, "   NOTE: On hold")
  expect obstacles(["ROOM: A", rex, "COUNT: 1", "COUNT: 0", "COUNT: 2", hold]) == [[:room_hold]]
  expect obstacles(["ROOM: A", rex, "COUNT: 1", "ROOM: B", "COUNT: 0", hold]) == [[]]
  expect obstacles(["ROOM: A", rex, "COUNT: 1", tom, "COUNT: 1", hold])
    == [[], [:unknown_room, :room_hold]]
  expect obstacles(["COUNT: 1", hold, "ROOM: A", rex, "COUNT: 1"]) == [[]]
}

test "a note with no animal runs on just as far as an entry would" {
  (between, is_joined) = each(
    ("SHELTER LIST PAGE 1\nROOM: A (CONT)", true),
    ("JAM", true),
    ("ROOM: B", false),
    ("TOTAL: 1", false),
  )

  expect obstacles(["ROOM: A", rex, "COUNT: 1", "   NOTE: Do not", between, "      adopt"])
    == if is_joined { [[:room_hold]] } else { [[]] }
}

test "a harmless note doesn't hide a later one" {
  report: List<Str> = ["ROOM: A", "   NOTE: Mop", rex, "COUNT: 1", "   NOTE: On hold"]
  expect obstacles(report) == [[:room_hold]]
}
