# Reviews

## 2027-01-08, at edd851a

### What was tried
- By hand: column titles and alignments, accented names, filler lines, room labels, byte-order marks, CRLF,
  formulas and HTML in notes, and the gaps that README.md names.
- A report given twice, through a pipe, empty or of random bytes. `classify`'s output as the marks and as
  the report. An earlier table that's cut short or reached through a link. Six runs into one folder at once.
- About 10,000 randomly damaged reports and marks. None panicked, and `--since` on a run's own table never
  listed a change.
- About 6,000 random pairs of days, with and without ids and `--hide`. No needed card went unprinted, and the
  list's counts added up. A card was reprinted needlessly only among lookalikes with no id.
- 50,000 animals take 1.2 s, or 2.6 s with every line marked. A note of 50,000 lines takes 0.3 s.

### Bugs, worst first
Each input is a report in this frame. The marks are its page, room and subtotal lines and its first two
animals, with `note |    NOTE: Likes long` and `hold |  ** HOLD: Owner is coming.` Unless it says
otherwise, the run exits with 0 and says "Nothing needs review."

    ELM SHELTER     PAGE 1
    (the column names)
    ROOM: DOGS
    (the animals)
     SUBTOTAL FOR DOGS: (their number)

**1. A held animal gets a card if its Y is one place to the left.** ZOË's line is padded by bytes, as
`printf "%-10s"` pads UTF-8.

    ID     NAME      AGE  HOLD  STATUS
    A1001  REX       3Y   N     AVAILABLE
    A1002  LUNA      3Y   Y     AVAILABLE
    A1003  ZOË      2Y   Y     AVAILABLE

- Right: ZOË is on hold, or her line is unclassified, since it doesn't keep to the columns. Either way she
  has no card (rules 4 and 6).
- Seen: her row has AGE "2Y Y" and no hold, and she gets a card. Marked underlining doesn't help.
- In plain ASCII, keep those marks and print the report with NAME one place narrower, in the column names
  too. LUNA then gets a card, with AGE "3Y Y".

**2. A column of ids or names isn't known under everyday titles.** Add a room CATS, in which the first
animal is listed again in kennel C-09, with `  ** HOLD: Bite case.` below it.

    KENNEL  I.D.        NAME   STATUS
    D-01    A1001       REX    AVAILABLE
    D-02    A1002       LUNA   ADOPTED

- Right: as under the title ID. REX has no card and the report needs review, since his id is listed twice
  (NOTES.md), and `--hide I.D.` is refused (the ticket).
- Seen: REX gets a card in DOGS, and `--hide I.D.` is accepted. The same goes for `ID NUMBER`, `ANIMAL ID#`
  and `IMPOUND #`. With `ID NUMBER` and `--since`, an adopted REX is "not found in the report".
- With the columns `KENNEL  DOG NAME   STATUS`, BISCUIT's card is headed "No name". `--hide "dog name"` is
  accepted, and leaves a card with no name anywhere on it.
- Neither `learn`, the summary nor the documents say which titles count, or that none was found.

**3. A count of holds is dropped, if its zero is marked as filler.** Mark `    HOLDS: 0` as `page`, as
NOTES.md advises for "HOLDS: NONE".

    ID     NAME   STATUS
    A1001  REX    AVAILABLE
        HOLDS: 0
    A1002  LUNA   AVAILABLE
        HOLDS: 1

- Right: LUNA has no card, or the marks are refused (rule 4). With "HOLDS: NONE" as the filler, she has none.
- Seen: "HOLDS: 1" is taken for a page heading, and LUNA gets a card. Marking it `hold` as well is refused,
  with "fits another kind better".

**4. A quarantine room's animals get cards, if the word is its heading's label.** After DOGS, add this room,
and mark its heading as `room`. It's indented by two spaces, where `ROOM: DOGS` has none.

      QUARANTINE: B
    A1002  LUNA   AVAILABLE
     SUBTOTAL FOR B: 1

- Right: no card, since the room's heading has a hold phrase. Without the indent, LUNA has none.
- Seen: the room is named "B", and LUNA gets a card.

**5. Part of a right-aligned cell goes to the column before, and shows when it's hidden.** Run with
`--hide STAY`. The report has no underlining.

    ID     NAME           STAY  STATUS
    A1001  REX          3 DAYS  AVAILABLE
    A1002  LUNA         9 DAYS  AVAILABLE

- Right: NAME is "REX" and STAY is "3 DAYS", and no card shows the stay (rule 13).
- Seen: NAME is "REX 3" and STAY is "DAYS". The cards are headed "REX 3" and "LUNA 9".

**6. A title of two words becomes two columns.** Neither report has underlining.

    ID     NAME   DAYS IN  STATUS
    A1001  REX         12  AVAILABLE
    A1002  LUNA         4  ADOPTED

- Right: `--hide "DAYS IN"` hides that column (the ticket).
- Seen: it exits with 2, and lists "DAYS, IN" among the titles, even with a `columns` mark. `--hide DAYS` is
  accepted, but the card still shows "IN 12", and is replaced the next day with "changed: IN".

And with names:

    ID     ANIMAL NAME   STATUS
    A1001  REX           AVAILABLE
    A1002  LITTLE BIT    AVAILABLE

- Right: the cards are headed "REX" and "LITTLE BIT".
- Seen: they're headed "A1001" and "BIT", and the table splits the name between ANIMAL and NAME.

### For the owner to decide
README.md or NOTES.md allows each of these. Each was tried, and could hurt.

With no warning:
- A column titled HELD BY isn't one of holds, even on one line. LUNA gets a card that says "HELD BY POLICE".
  Nor is NOT over AVAILABLE, and an animal with a Y there gets a card that says "AVAILABLE Y".
- "HOLD: Whole room" under one animal leaves the others in the room with cards.
- If SHEET 1 is followed by SHEET 3, the animal above the lost page gets a card, though its hold may be lost.
- A report that stops between two rooms passes, if it has no total, closing line or "OF 4".
- Another room's subtotal passes if the subtotals give codes, as in "1 ANIMALS IN FEL" under DOGS.
- An earlier table that's cut short at the end of a row is trusted. An animal that was below the cut and has
  since been adopted isn't listed to take down, so its card stays up.
- On the day that `--hide` is added, the list says "unchanged" for cards that still show the column.

The report needs review, but the cards are written:
- A hold above the first room, one meant for the room below it, and an unclassified one under a room's
  heading all leave those animals with cards.
- A note that reads like its room's subtotal parts the animal from its later notes. REX gets a card without
  "Bites children."
- "COPY 2 OF 2" ahead of "SHEET 1 OF 3" hides a lost sheet, and the animal above it gets a card.
