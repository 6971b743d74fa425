import ./room_names { RoomName }

fn name(label: Str, line: Str) -> Text { room_name(line, :around(wording.symbols(label), [])) }

test "a room's name is the same on every page" {
  ending = each("", " (CONTINUED)", "(cont.)", "  - Cont'd", " ***")
  expect name("ROOM:", "ROOM:  DOG RUN 1{ending}") == "DOG RUN 1"
}

test "a room's name is the same however its continuation is worded" {
  ending = each(", continued", "...CONT’D", "-CONT", " (Continued from page 1)", "/cont.")
  expect name("ROOM:", "ROOM: DOG RUN 1{ending}") == "DOG RUN 1"
}

test "a continuation mark is dropped in any spelling or punctuation, before or after the name" {
  mark =
    each("CONT", "Cont.", "CONT'D", "cont’d", "CON'T", "CONTINUED", "Continuation", "CONTINUES")
  heading = each("RUN 1 (@)", "RUN 1, @", "RUN 1 **@**", "RUN 1 — @", "(@) RUN 1", "@: RUN 1")
  expect RoomName(name("ROOM:", "ROOM: {heading.replace("@", mark)}")).words == ["RUN", "1"]
}

test "a word that only looks like a continuation stays in the name" {
  room = each("CONTAGIOUS", "ANIMAL CONTROL", "INCONT", "CONTACT FROM STAFF ONLY")
  expect name("ROOM:", "ROOM: {room}{each("", " (CONT)")}") == room
}

expect name("*", "  *** CATS ***") == "CATS"
expect name("WARD 1:", "WARD 2: CATS") == "WARD 2: CATS"
expect name("", "DOGS: NORTH") == "DOGS: NORTH"

fn note(label: Str, line: Str) -> Text { remark(line, :around(wording.symbols(label), [])) }

expect note("NOTE:", "   Note:  shy   at first") == "shy at first"
expect note("* DIET:", " ** DIET: wet food") == "DIET: wet food"

expect bulleted_remark("   ** - COURT  ORDER **") == "- COURT ORDER **"
expect bulleted_remark("   ! Note: bites") == "! Note: bites"

test "a wrapped line keeps the sign of a number that begins it" {
  text = each("<2 years old", ">10 kg", "-5 lbs", "~3 cups", "#4 blade")
  bullet = each("", "> ", "** ")
  expect note(bullet, "    {bullet}{text}") == text
}

test "each kind of label is told from the other two" {
  (line, generic, short, continuation) = each(
    ("** Note: shy", true, true, false),
    ("VET: shy", false, true, false),
    ("NOTE (CONT): shy", false, true, true),
    ("Note (continued from page 1): shy", false, false, true),
    ("let him near cats: shy", false, false, false),
  )

  expect (after_generic_label(line)?.trim() == "shy") == generic
  expect (after_short_label(line) == "shy") == short
  expect (after_continuation_label(line) == "shy") == continuation
}

test "the count is told from a line's other numbers" {
  line = each(
    "SUBTOTAL FOR RUN 1:  4",
    "SUBTOTAL 101: 4",
    "4 in ward 2",
    "Ward 2 has 4 animals (1 on hold)",
    "ROOM: 101  ANIMALS: 4",
    "ROOM: 101  TOTAL = 4  HOLDS: 1",
    "RUN 1 TOTAL 4 OF 12",
    "RUN 1 ........ 4",
  )
  expect count(line) == 4
}

expect count("TOTAL: 1,204") == 1204
expect count("SUBTOTAL FOR RUN 1:") is none
expect count("TOTAL: 99999999999999999999") is none
