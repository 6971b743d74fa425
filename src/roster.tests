import ./fixtures { example_marks, example_report, extracted }

fn roster_of(report: Str) -> Roster { Roster.of_today(extracted(example_marks, report)) }

test "each animal has a card or a reason, in the report's order" {
  roster = roster_of(example_report)
  expect roster.cards.values().map(card => card.title).join(" ")
    == "BISCUIT JUNO MOCHI WALTER CLOVER A104391"
  expect roster.why_not.map((animal, why) => "{animal}: {why}")
    == ["A104377: its status isn't available", "A104402: on hold", "A104415: on hold"]
}

test "a card has its place, and only the cells that are printed on it" {
  card = roster_of(example_report).cards["A104288"]
  expect card.id == "A104288" and card.address == "SMALL PETS S-1"
  expect card.shown.join(",")
    == "SMALL PETS,S-1,A104288,CLOVER,RABBIT,HOLLAND LOP,F,1Y,12/08/26,,Litter trained.,,,,no,"
}

test "a room in other letters is the same place, and another kennel isn't" {
  place = roster_of(example_report).cards["A104288"].place
  expect roster_of(example_report.replace("SMALL PETS", "Small-pets")).cards["A104288"].place
    == place
  expect roster_of(example_report.replace("S-1", "S-3")).cards["A104288"].place != place
}

test "a blank kennel leaves the room as the place" {
  expect roster_of(example_report.replace("S-1", "   ")).cards["A104288"].address == "SMALL PETS"
}

test "an animal that's listed twice has its first row's reason" {
  roster = roster_of(example_report.replace("A104415", "A104310"))
  expect roster.why_not.get("A104310") == "it's listed more than once"
  expect not roster.cards.has("A104310")
}
