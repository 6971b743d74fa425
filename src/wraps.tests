import server/scenarios { CommandResult }
import ./fixtures { Format, carded, rex, tom }
import ./rig { all_is_well, names_in, run_extract, with_inputs, written }

test "a hold phrase counts when it wraps out of a cell, or onto a labeled line" with scenarios {
  sheet = """
    page        1 |ELM SHELTER     PAGE 1
    page        2 |ID     NAME   STATUS     REMARKS
    room        3 |ROOM: DOGS
    animal      4 |A1001  REX    AVAILABLE  Likes long walks and
    note        5 |                         squeaky toys.
    animal      6 |A1002  LUNA   AVAILABLE  Shy.
    note        7 |    NOTE: Likes long
    note        8 |    NOTE (CONT): walks.
    subtotal    9 | SUBTOTAL FOR DOGS: 2
    """

  report = """
    ELM SHELTER     PAGE 1
    ID     NAME   STATUS     REMARKS
    ROOM: DOGS
    A1001  REX    AVAILABLE  On a diet. Do not
                             feed treats.
    A1002  LUNA   AVAILABLE  Bit a child. Do not
                             adopt.
    A1003  MAX    AVAILABLE  Shy.
        NOTE: Bit a child. Do not
    ELM SHELTER     PAGE 2
    ID     NAME   STATUS     REMARKS
    ROOM: DOGS (CONTINUED)
        NOTE (CONT): adopt.
    A1004  BO     AVAILABLE  Friendly.
     SUBTOTAL FOR DOGS: 4
    """

  with_inputs(sheet, report, () => {
    expect run_extract() == all_is_well(4, 2)
    expect names_in("out/cards.html") == ["REX", "BO"]
    expect written("out/animals.csv").contains(",REMARKS: Bit a child. Do not adopt.,no,on hold,")
    expect written("out/animals.csv").contains(",Note: Bit a child. Do not NOTE (CONT): adopt.,no,")
  })
}

test "a hold phrase counts when it wraps in a word, beside a cell or past a long label"
    with scenarios {
  sheet = """
    page        1 |ELM SHELTER     PAGE 1
    page        2 |ID     NAME   BEHAVIOR       REMARKS
    room        3 |ROOM: DOGS
    animal      4 |A1001  REX    Pulls on lead  Likes cats and mice
    note        5 |    NOTE: Likes long
    note        6 |          walks.
    animal      7 |A1002  LUNA   Calm           Shy.
    hold        8 |  ** HOLD: Owner is coming.
    subtotal    9 | SUBTOTAL FOR DOGS: 2
    room       10 |ROOM: CATS
    subtotal   11 | SUBTOTAL FOR CATS: 1
    """

  report = """
    ELM SHELTER     PAGE 1
    ID     NAME   BEHAVIOR       REMARKS
    ROOM: DOGS
    A1001  REX    Calm           Coughs. In quaran-
              tine until Monday.
    A1002  LUNA   Pulls on       Bit a child. Do not
              her lead           adopt.
    A1003  MAX    Calm           Shy.
        NOTE: He is not for
              Note (continued from page 1): adoption.
    A1004  BO     Calm           On a diet. Do not
              feed treats.
              Adopt him!
     SUBTOTAL FOR DOGS: 4
    """

  with_inputs(sheet, report, () => {
    expect run_extract() == CommandResult {
      stdout: """
        ROOM  EXTRACTED  PRINTED  CARDS  CHECK
        DOGS          4        4      1  ok

        No column gives a status, so any animal without a hold counts as available.
        4 animals, 1 card. Nothing needs review.

        """,
    }
  })
}

// How a text goes on in the next line.
table Wrap   | start: Str {
  plain      | "\n   "
  bullet     | "\n   > "
  note_label | "\n   NOTE: "
  continued  | "\nPAGE 1\nROOM: A (CONT)\n   NOTE (CONT): "
  long_label | "\n   Note (continued from page 1): "
  own_label  | "\n   VET: "
  past_label | "\n   MEMO (CONT'D):\n   "
}

// `at` picks the place. A word that's cut there may get a hyphen.
data Cut { at: u8, wrap: Wrap, has_hyphen: Bool }

fn wrapped(phrase: Str, cuts: [Cut]) -> Text {
  var text = ""
  for at, char in phrase.char_list() {
    if at > 0 and cuts.first_where(cut => 1 + Int(cut.at) % (phrase.size - 1) == at) is some(cut) {
      is_in_word = char != ' ' and phrase[at - 1] != ' '
      text.add("{if is_in_word and cut.has_hyphen { "-" } else { "" }}{cut.wrap.start}")
      if char == ' ' { continue }
    }

    text.push_char(char)
  }

  text
}

// Where a text begins. Whatever follows its @ comes at the end of its first line.
table Origin  | lines: Str {
  last_cell   | "A100  REX   AVAILABLE  Shy.              Bit. @"
  middle_cell | "A100  REX   AVAILABLE  @Shy."
  note        | "A100  REX   AVAILABLE\n   NOTE: Bit. @"
  no_animal   | "   NOTE: Bit. @"
}

fn Origin.entry(self, text: Str) -> Text {
  (before, some(after)) = @lines.cut('@') else panic("each has an @")
  lines = text.lines()
  entry = (["{before}{lines[0].pad_end(18)}{after}"] + lines[1..].map(line => "{line}")).join("\n")
  if self is :no_animal { "{entry}\n{rex}" } else { entry }
}

const two_remarks = Format {
  columns: "ID    NAME  STATUS     BEHAVIOR          REMARKS",
  pages: ["PAGE 1"],
  animals: ["{rex}  Pulls on his lead Likes cats, dogs and mice"],
  notes: ["   shy", "   > shy", "   NOTE: shy"],
}

test "wherever a phrase is wrapped, it withholds a card just if it's a hold" (cuts: List<Cut>) {
  (phrase, is_hold) = each(
    ("Do not adopt", true),
    ("not for adoption", true),
    ("QUARANTINE", true),
    ("Do not nip, adopt", false),
    ("not for adopting", false),
  )

  entry = each(Origin.all).entry(wrapped(phrase, cuts))
  found = two_remarks.extract(["ROOM: A", entry, "COUNT: 1"])
  holds = found.sections[0].listings[0].obstacles.filter(why => why is :hold | :room_hold)
  expect holds.size == if is_hold { 1 } else { 0 }
  if is_hold { expect carded(found).is_empty() }
}

test "a phrase may wrap from two cells, beside another cell's words, or into a label" {
  entry = each(
    "{rex}  Do                not\n   adopt",
    "{rex}  Pulls on          Do not\n   his lead       adopt",
    "{rex}  Do\n   NOTE (CONT): not\n   adopt: he bites",
  )

  expect two_remarks.cards_for([entry, tom]) == ["TOM"]
}

test "words that only meet across another line or another animal are no hold" {
  entry = each(
    "{rex}  Do not\n   feed treats.\n   NOTE (CONT): Adopt him!",
    "{rex}\n   Do not\n   let him near cats: adopt a dog",
    "{rex}\n   Was in ward H.\n   Old and sweet. Do not",
  )

  expect two_remarks.cards_for([entry, "{tom}\n   adopt me"]) == ["REX", "TOM"]
}
