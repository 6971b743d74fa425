# Reviews

Fixed since these were written: bugs 1, 3, 7 and 8, and the cards that a change in `--hide` left hanging.

## 2027-01-08, at edd851a

### What was tried
- By hand: column titles and alignments, accented names, filler lines, room labels, byte-order marks, CRLF,
  formulas and HTML in notes, and the gaps that README.md names.
- A report given twice, through a pipe, empty or of random bytes. `classify`'s output as the marks and as
  the report. An earlier table that's cut short or reached through a link. Six runs into one folder at once.
- About 10,000 randomly damaged reports and marks. None panicked, and `--since` on a run's own table never
  listed a change.
- About 6,000 random pairs of days, with and without ids and `--hide`. No needed card went unprinted, and the
  list's counts added up. A card was reprinted needlessly only among lookalikes with no id.
- 50,000 animals take 1.2 s, or 2.6 s with every line marked. A note of 50,000 lines takes 0.3 s.

### Bugs, worst first
Each input is a report in this frame. The marks are its page, room and subtotal lines and its first two
animals, with `note |    NOTE: Likes long` and `hold |  ** HOLD: Owner is coming.` Unless it says
otherwise, the run exits with 0 and says "Nothing needs review."

    ELM SHELTER     PAGE 1
    (the column names)
    ROOM: DOGS
    (the animals)
     SUBTOTAL FOR DOGS: (their number)

**1. A held animal gets a card if its Y is one place to the left.** ZOË's line is padded by bytes, as
`printf "%-10s"` pads UTF-8.

    ID     NAME      AGE  HOLD  STATUS
    A1001  REX       3Y   N     AVAILABLE
    A1002  LUNA      3Y   Y     AVAILABLE
    A1003  ZOË      2Y   Y     AVAILABLE

- Right: ZOË is on hold, or her line is unclassified, since it doesn't keep to the columns. Either way she
  has no card (rules 4 and 6).
- Seen: her row has AGE "2Y Y" and no hold, and she gets a card. Marked underlining doesn't help.
- In plain ASCII, keep those marks and print the report with NAME one place narrower, in the column names
  too. LUNA then gets a card, with AGE "3Y Y".

**2. A column of ids or names isn't known under everyday titles.** Add a room CATS, in which the first
animal is listed again in kennel C-09, with `  ** HOLD: Bite case.` below it.

    KENNEL  I.D.        NAME   STATUS
    D-01    A1001       REX    AVAILABLE
    D-02    A1002       LUNA   ADOPTED

- Right: as under the title ID. REX has no card and the report needs review, since his id is listed twice
  (NOTES.md), and `--hide I.D.` is refused (the ticket).
- Seen: REX gets a card in DOGS, and `--hide I.D.` is accepted. The same goes for `ID NUMBER`, `ANIMAL ID#`
  and `IMPOUND #`. With `ID NUMBER` and `--since`, an adopted REX is "not found in the report".
- With the columns `KENNEL  DOG NAME   STATUS`, BISCUIT's card is headed "No name". `--hide "dog name"` is
  accepted, and leaves a card with no name anywhere on it.
- Neither `learn`, the summary nor the documents say which titles count, or that none was found.

**3. A count of holds is dropped, if its zero is marked as filler.** Mark `    HOLDS: 0` as `page`, as
NOTES.md advises for "HOLDS: NONE".

    ID     NAME   STATUS
    A1001  REX    AVAILABLE
        HOLDS: 0
    A1002  LUNA   AVAILABLE
        HOLDS: 1

- Right: LUNA has no card, or the marks are refused (rule 4). With "HOLDS: NONE" as the filler, she has none.
- Seen: "HOLDS: 1" is taken for a page heading, and LUNA gets a card. Marking it `hold` as well is refused,
  with "fits another kind better".

**4. A quarantine room's animals get cards, if the word is its heading's label.** After DOGS, add this room,
and mark its heading as `room`. It's indented by two spaces, where `ROOM: DOGS` has none.

      QUARANTINE: B
    A1002  LUNA   AVAILABLE
     SUBTOTAL FOR B: 1

- Right: no card, since the room's heading has a hold phrase. Without the indent, LUNA has none.
- Seen: the room is named "B", and LUNA gets a card.

**5. Part of a right-aligned cell goes to the column before, and shows when it's hidden.** Run with
`--hide STAY`. The report has no underlining.

    ID     NAME           STAY  STATUS
    A1001  REX          3 DAYS  AVAILABLE
    A1002  LUNA         9 DAYS  AVAILABLE

- Right: NAME is "REX" and STAY is "3 DAYS", and no card shows the stay (rule 13).
- Seen: NAME is "REX 3" and STAY is "DAYS". The cards are headed "REX 3" and "LUNA 9".

**6. A title of two words becomes two columns.** Neither report has underlining.

    ID     NAME   DAYS IN  STATUS
    A1001  REX         12  AVAILABLE
    A1002  LUNA         4  ADOPTED

- Right: `--hide "DAYS IN"` hides that column (the ticket).
- Seen: it exits with 2, and lists "DAYS, IN" among the titles, even with a `columns` mark. `--hide DAYS` is
  accepted, but the card still shows "IN 12", and is replaced the next day with "changed: IN".

And with names:

    ID     ANIMAL NAME   STATUS
    A1001  REX           AVAILABLE
    A1002  LITTLE BIT    AVAILABLE

- Right: the cards are headed "REX" and "LITTLE BIT".
- Seen: they're headed "A1001" and "BIT", and the table splits the name between ANIMAL and NAME.

### For the owner to decide
README.md or NOTES.md allows each of these. Each was tried, and could hurt.

With no warning:
- A column titled HELD BY isn't one of holds, even on one line. LUNA gets a card that says "HELD BY POLICE".
  Nor is NOT over AVAILABLE, and an animal with a Y there gets a card that says "AVAILABLE Y".
- "HOLD: Whole room" under one animal leaves the others in the room with cards.
- If SHEET 1 is followed by SHEET 3, the animal above the lost page gets a card, though its hold may be lost.
- A report that stops between two rooms passes, if it has no total, closing line or "OF 4".
- Another room's subtotal passes if the subtotals give codes, as in "1 ANIMALS IN FEL" under DOGS.
- An earlier table that's cut short at the end of a row is trusted. An animal that was below the cut and has
  since been adopted isn't listed to take down, so its card stays up.
- On the day that `--hide` is added, the list says "unchanged" for cards that still show the column.

The report needs review, but the cards are written:
- A hold above the first room, one meant for the room below it, and an unclassified one under a room's
  heading all leave those animals with cards.
- A note that reads like its room's subtotal parts the animal from its later notes. REX gets a card without
  "Bites children."
- "COPY 2 OF 2" ahead of "SHEET 1 OF 3" hides a lost sheet, and the animal above it gets a card.

## 2027-01-08, second review, at 39bb96f

The code is the same, so the six bugs above are still open. The numbers go on from them.

### What was tried
- By hand: holds with no hold phrase, notes that begin in a column or resemble headings, rooms with their own
  column names, several status columns, subtotals with two counts, and wordings of page numbers and footers.
- 4,000 random shelters in the example's layout, whole or with a page lost, repeated or swapped. Every whole
  one came back exactly, and no held animal got a card. A repeated page of notes only doubles those notes.
- `--out` as an empty path, a file, a path with `..`, and a link or a hard link to the earlier table. No input
  was replaced.
- 20,000 rooms, pages, moves, holds or stray notes, and a line of 1 MB. Each takes about a second or less.

### Bugs, worst first
Each input is a sheet of marks, whose right side is the report. Every one begins with these two rows, unless
it has column names of its own in place of the second. Unless it says otherwise, the run exits with 0 and says
"Nothing needs review."

    page     |ELM SHELTER     PAGE 1
    page     |ID     NAME   STATUS

**7. A hold is read as a note, unless its first word is a marked hold's.**

    room     |ROOM: DOGS
    animal   |A1001  REX    AVAILABLE
    note     |    Likes long walks.
    hold     |    ** BITE CASE **
    animal   |A1002  LUNA   AVAILABLE
    hold     |    ** OWNER COMING **
             |A1003  MAX    AVAILABLE
             |    ** COURT ORDER **
    subtotal | SUBTOTAL FOR DOGS: 3

- Right: MAX has no card. "A hold is a line like one marked `hold`" (NOTES.md), and the stars are the fixed
  feature that both marked holds have and the note hasn't.
- Seen: MAX gets a card, with "\*\* COURT ORDER \*\*" as its notes. So does an animal with "BITE HLD: to 01/15",
  when "STRAY HLD: to 01/12" and "VET HLD: to 01/13" are the marked holds.

**8. A hold phrase is missed where it wraps out of a column, or onto a labeled line.**

    page     |ID     NAME   STATUS     REMARKS
    room     |ROOM: DOGS
    animal   |A1001  REX    AVAILABLE  Likes long walks and
    note     |                         squeaky toys.
    animal   |A1002  LUNA   AVAILABLE  Bit a child. Do not
             |                         adopt.
    subtotal | SUBTOTAL FOR DOGS: 2

And across a page break:

    room     |ROOM: DOGS
    animal   |A1002  LUNA   AVAILABLE
    note     |    NOTE: Bit a child. Do not
             |ELM SHELTER     PAGE 2
    note     |    NOTE (CONT): adopt.
    subtotal | SUBTOTAL FOR DOGS: 1

- Right: LUNA has no card (rules 1 and 4), as when "Do not adopt" wraps between two plain note lines.
- Seen: she gets one in both. The second reads "Bit a child. Do not NOTE (CONT): adopt."

**9. A room's own column names are ignored, even if they have a HOLD.**

    page     |ID     NAME   KIDS  STATUS
    room     |ROOM: DOGS
    animal   |A1001  REX    Y     AVAILABLE
    subtotal | SUBTOTAL FOR DOGS: 1
    room     |ROOM: CATS
    page     |ID     NAME   HOLD  STATUS
    animal   |A1002  TOM    Y     AVAILABLE
    subtotal | SUBTOTAL FOR CATS: 1

- Right: TOM has no card (rule 4), or the marks are refused, since they contradict each other.
- Seen: TOM gets a card that says "KIDS Y".

**10. Two filler marks that are alike make other notes vanish, holds included.**

    room     |ROOM: DOGS
    animal   |A1001  REX    AVAILABLE
    page     |    NO NOTES ON FILE
    page     |    NO HOLDS ON FILE
    animal   |A1002  LUNA   AVAILABLE
    note     |    LIKES LONG WALKS
             |    NO RABIES SHOT ON FILE
             |    NO VISITORS, COURT HOLD ON FILE
    subtotal | SUBTOTAL FOR DOGS: 2

- Right: LUNA's last two lines are her notes, or are unclassified. Either way she has no card (rules 3 and 4).
- Seen: she gets a card, and neither line is in the table or the summary. Unlike in bug 3, they differ from
  the filler in their words.

**11. A wrapped note is taken for a centered room heading, and ends a quarantine.**

    room     |         ROOM 1 - DOGS
    animal   |A1001  REX    AVAILABLE
    note     |    Likes long walks.
    subtotal | SUBTOTAL: 1
    room     |      ROOM 2 - QUARANTINE
    animal   |A1002  LUNA   AVAILABLE
             |    Needs a yard with plenty of
             |    room to run.
             |A1003  MAX    AVAILABLE
    subtotal | SUBTOTAL: 2

- Right: "room to run." is LUNA's note, or is unclassified. MAX is in quarantine, with no card (rules 4 and 5).
- Seen: the report needs review, but MAX gets a card in a room named "room to run." Marking that line `note`
  is refused, with "fits another kind better".
- With the centered rooms CAT ROOM and CAT NURSERY, a note in the first loses its last line, "cat room.", with
  no warning. The card says "Bites if he is taken out of the".

**12. "Continued from" cuts the rest off a room's name, hold phrase and all.**

    room     |ROOM: DOGS - QUARANTINE
    animal   |A1001  REX    AVAILABLE
             |ELM SHELTER     PAGE 2
             |ROOM: DOGS (CONTINUED FROM PAGE 1) - QUARANTINE
    animal   |A1002  LUNA   AVAILABLE
    subtotal | SUBTOTAL: 2

- Right: one room and no cards, as with "(CONTINUED)" in that place.
- Seen: the report needs review, but LUNA gets a card in a second room, "DOGS".

**13. A room that's short of an animal passes, if its count comes before TOTAL.** One available animal's line
has been lost.

    room     |ROOM: DOGS
    animal   |A1001  REX    AVAILABLE
    animal   |A1002  LUNA   ADOPTED
    subtotal | SUBTOTAL FOR DOGS: 2 AVAILABLE, 3 TOTAL

- Right: the room is flagged, with 2 extracted and 3 printed (rule 2). NOTES.md prefers "the number next to TOTAL".
- Seen: it's "ok", with 2 printed. With the lost line put back, it's flagged and all its cards are withheld.

**14. Page numbers are missed, and other numbers are taken for them.**

    room     |ROOM: DOGS
    animal   |A1001  REX    AVAILABLE
    animal   |A1002  LUNA   ADOPTED
             |A1003  MAX    AVAILABLE
    page     |ANIMALS ON THIS PAGE: 3
             |ELM SHELTER     PAGE 2
    subtotal | SUBTOTAL FOR DOGS: 3

- Right: the report is sound, and MAX has a card.
- Seen: it needs review, since the footer "is on page 3, but follows page 1", and MAX's card is withheld.
- If the headings say "PAGE NUMBER 1" and then "PAGE NUMBER 3", or use "PAGE NBR", nothing needs review, and
  the animal above the lost page gets a card. README.md says that the loss is noticed if the pages are
  numbered with "PAGE".

### For the owner to decide
README.md or NOTES.md allows each of these. Each was tried, and could hurt.

With no warning:
- A column titled STATUS overrules one titled ADOPTION STATUS or ADOPTABLE. So an "Available" card can say
  "ADOPTION STATUS ADOPTED" or "ADOPTABLE NO".
- With `--available Y` for a column titled READY, a BITES column becomes a status too, on the day that any
  animal has a Y there. Only the biter then has a card. The list calls it unchanged, though the one that's
  hanging says "BITES N".
- The notes "Not yet available", "No longer available" and "Do not release" aren't holds.
- NONE in a column titled TAG counts as an id. If untagged LUNA leaves and untagged MAX arrives, the list says
  that they "moved". Two such animals on one day do need review, and neither gets a card.

The report needs review:
- If a lost page held the heading of QUARANTINE, the animals after it join the room before, and can get cards
  there. That's so even when their subtotal names QUARANTINE.
- If the page heading has a date on a line by itself, a note whose last line is just a date is unclassified.
  Marking that line as README.md advises is refused, so the animal can't be given its card that way.
