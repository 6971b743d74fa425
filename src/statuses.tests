// Which columns have an animal's status, and what they have to say for it to get a card.
import ./fixtures { Format, carded, rex }

test "NOT AVAILABLE gets no card when it's right-aligned, and wider than the marked statuses" {
  available = "A200  TOM        AVAILABLE"
  format = Format { columns: "ID    NAME          STATUS", animals: [available] }
  refusal = "NOT {each("AVAILABLE", "AVAIL.")}"
  expect format.cards_for(["A100  ROCKET {refusal}", available]) == ["TOM"]

  // After a shorter name, the NOT belongs to neither column.
  found = format.extract(["ROOM: A", "A100  REX    {refusal}", available, "COUNT: 2"])
  expect carded(found) == ["TOM"] and found.problems.map(problem => problem.line) == [2]
}

test "an adopted animal gets no card on a day when none is available" {
  format = Format { columns: "ID    NAME  OUTLOOK" }
  expect format.cards_for(["A100  REX   ADOPTED"]).is_empty()
}

test "an adopted animal gets no card for having been available before" {
  format = Format { columns: "ID    NAME  PREV STATUS  STATUS", animals: ["{rex}    AVAILABLE"] }
  expect format.cards_for(["{rex}    ADOPTED", "A200  TOM   STRAY        AVAILABLE"]) == ["TOM"]
}

test "an N under ADOPTABLE gets no card" {
  format = Format { columns: "ID    NAME  ADOPTABLE", animals: ["A100  REX   Y"] }
  expect format.cards_for(["A100  REX   N"]).is_empty()
}

fn status(is_available: Bool) -> Str {
  if is_available { "AVAILABLE" } else { "ADOPTED  " }
}

test "an animal gets a card just if its own status columns all say so" (pets: List<(Bool, Bool)>) {
  (titles, first_counts, second_counts) = each(
    ("PREV STATUS  STATUS", false, true),
    ("STATUS       PREV STATUS", true, false),
    ("OUTLOOK      PET STATUS", false, true),
    ("VET STATUS   PET STATUS", true, true),
    ("STAGE        STATUS", true, true),
    ("HEALTH       OUTLOOK", true, true),
  )

  var animals = List<Text>(), expected = List<Text>()
  for at, (first, second) in pets {
    id = at.zero_pad(3)
    animals.push("A{id}  P{id}  {status(first)}    {status(second)}")
    if (first or not first_counts) and (second or not second_counts) { expected.push("P{id}") }
  }

  format = Format { columns: "ID    NAME  {titles}", animals: ["{rex}    AVAILABLE"] }
  expect format.cards_for(animals) == expected
}
