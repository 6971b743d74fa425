import ./fixtures { rex, small_layout }

fn first_animal(report: Str) -> Animal {
  layout = small_layout()
  found = rooms.assemble(layout.classify(report))
  Animal.read(found[0].entries[0], found[0].name?.text, layout.columns, Policy())
}

test "wrapped notes and holds are joined across pages" {
  report = """
    ROOM: DOGS
    {rex}
       NOTE: Shy at
    SHELTER LIST PAGE 2
    ROOM: DOGS (CONT)
          first.
      LEGAL: keep until
    SHELTER LIST PAGE 3
          the hearing
       NOTE: Likes
          cats.
    """

  expect first_animal(report) == Animal {
    room: "DOGS",
    cells: ["A100", "REX", "AVAILABLE", ""],
    notes: "Shy at first. Likes cats.",
    holds: ["LEGAL: keep until the hearing"],
  }
}

test "a hold can be in a column" {
  expect first_animal("{rex} *").holds == ["HOLD: *"]
  expect first_animal("A100  REX   VET HOLD").holds == ["STATUS: VET HOLD"]
  expect first_animal("{rex} {each("", "--", "No")}").holds.is_empty()
}

test "a hold can be in a note, however it's wrapped" {
  expect first_animal("{rex}\n      Sweet. Not\n      available yet").holds
    == ["Note: Not available yet"]
  expect first_animal("{rex}\n      In quaran-\n      tine").holds == ["Note: In quaran- tine"]
  expect first_animal("{rex}\n      ON HO\n      LD").holds == ["Note: ON HO LD"]
}

expect first_animal("ROOM: STRAY HOLD\n{rex}").holds == ["Room: STRAY HOLD"]
