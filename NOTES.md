# Notes

## Open questions
None.

## Rules that must always hold
1. A page break never separates an animal from its notes or its hold.
2. Each room's extracted count equals its printed subtotal, or the room is flagged.
3. An entry that contains an unclassified line never gets an available card.
4. An animal with a hold never gets an available card, wherever its hold wraps.
5. No animal is lost or invented: each animal line makes one entry, in the room it's printed under.
6. A line that fits no marked sample is reported, and never guessed at or dropped.
7. No animal gets a card while a hold that belongs to no animal counts against its room.
8. Staff who start from the earlier table's cards and follow the list of changes end with exactly
   today's cards, each in its place, whatever either run hid. No card is left on an animal that has
   none today.
9. A card that reads the same, in the same place, is never listed or reprinted. Among lookalikes with no
   id, rule 8 comes first.
10. `--since` never changes who gets a card.
11. No run replaces or removes its report, its marks or its earlier table.
12. `--hide` never changes who gets a card, the room counts or what needs review.
13. No card that a run writes shows a column that the run was told to hide.

## Other rules
### Reading the report
- A report is UTF-8 or ASCII, with tab stops every 8 columns. A line with other bytes, or with a
  control character other than a tab or a form feed, is unclassified.
- Case, spacing, numbers and the names of days and months may differ from a sample's.
- Marks that contradict each other are refused, and a line that fits two kinds equally is unclassified.
- So is a line that fits a note or a hold, at its indent, and also an animal, a count or a page
  heading, unless a sample of that kind has the same indent.
- An animal's details are one line of fixed-width columns, with its notes and holds on the lines below.
  The line has to keep to the columns and fill at least half of them. Its ids and dates have to be
  shaped like a sample's.
- A word between two columns, under neither, continues the cell before only if exactly one space parts
  it from that cell's last word, and it doesn't touch the next column. Otherwise the line fits none of
  the samples, even where it could pass for a note. Marking it widens a column to take the word in: the
  next one if the word touches only that, and otherwise the one before, which joins the two if it
  touches both.
- A heading that repeats the open room's name, with or without "(continued)", continues that room.
  Case, spacing and punctuation other than a plus don't count. After the room's subtotal, it starts
  a new one. A heading with other words is another room's, even if it says "(continued)".
- A subtotal that names another room is reported, and the room above it has no subtotal. If a marked
  subtotal gives a marked room's whole name, each one worded like it has to give its room's whole
  name. Otherwise only the words that vary ahead of the count are checked, and have to be in the name.
- A marked subtotal that gives a whole name also shows where the count is. Without one, the count is the
  number next to TOTAL, SUBTOTAL, COUNT or ANIMALS, or else after a colon, at the start, or last.
- A subtotal or a repeated heading that shortens its room's name flags the room, if the name is
  checked as above. The notes and holds just below such a heading have no animal above them.
- Marks with no total, no closing line, or no subtotal that names its room are accepted, with the
  limits that README.md gives.
- An unclassified line belongs to the entry above it, even among a page's headings.
- Signs that begin a note or a hold are dropped as a bullet if its sample began with them, unless one
  touches a number, as in "<2". So is a label such as "NOTE:".
- A line marked `page` is left out of the output, so that mark also suits filler such as "HOLDS: NONE".
  If that's marked next to the column names, they have to be marked `columns`.
- A marked `page` line whose only number is zero, such as "HOLDS: 0", stands only for lines with zero
  there. Any other is read as if that mark weren't there, and can be marked itself. "00" is zero too,
  but "0.0" is two numbers.

### Holds and cards
- An animal is available if its status says so and it has no hold.
- The table lists every animal, and says why each one that has no card has none.
- The sound entries of a flagged room get cards, unless it has more animals than its subtotal.
- A hold is a line like one marked `hold`, anything but a blank, dashes, N, NO or NONE in a column
  whose title has a hold phrase, or a hold phrase in a note, the details or the room's name.
  src/policy.stet lists the phrases, and HLD is one of them.
- A line that would be a note is a hold if it begins with the same sign as a marked hold, and no marked
  note does. A sign is anything but a letter or a digit, and "*" and "**" are the same one.
- A hold phrase counts when it wraps, even in the middle of a word: from any cell onto the animal's
  first note line, or from one note line onto the next. If several cells wrap onto that first line, it
  may go on after any run of three spaces.
- A label at the start of a note line doesn't break a phrase. That's up to three words or numbers before
  a colon, as in "NOTE (CONT):", or any number of them if one is a word such as CONT or CONTINUED.
- If no marked animal has anything under a title's hold phrase, the title takes in the words one space
  away under which one has a blank or a "no", as in "ON HOLD". `learn` shows the columns.
- If no row is marked `columns`, marks are refused if the marked row just before or just after the
  column names is a `page` row with a usual hold phrase or HELD. The message gives that row's
  line. If the names are marked on several pages, this goes for each.
- Phrases err on the safe side, so "likes to hold toys" and "no holds" withhold a card. A hold
  counts for as long as it's printed, whatever date it gives.
- A hold with no animal above it withholds every card of the room that it's in, or else of the last
  room above it. A room with neither a heading nor animals, as a misnamed subtotal makes, is passed
  over. A note with no animal above it does the same, if it has a hold phrase. Such notes are read
  together as an animal's are, up to the next animal, count or other room's heading.
- Each animal of that room has "its room may be on hold" as its last reason. Its Holds cell stays as
  it was, and the room isn't flagged for it. With no room above, the lines are only reported.
- Statuses are in the column with a title such as STATUS, or else the one in which an animal in the
  report or the marks is available. If several columns are equally likely, each has to say available.
- If no column gives a status, any animal without a hold is available, and the summary says so.
- An animal gets no card if it comes under no room heading, or if its id is listed twice. Without
  an id, its whole line is compared.
- An entry that may be cut short gets no card. That's the last one of a room with no subtotal, or
  one at a page break when its room is flagged, page numbers skip, or the report's total is more
  than its subtotals add up to. It's also every entry of a room with more animals than its subtotal.
- A card from a flagged room says so in small print. A card with no name shows the animal's id.
- A card shows all of the animal's notes and columns, apart from its status and any hidden column.
  The table keeps every column and every cell. A hidden column's heading ends in " (hidden)", unless
  it's a status.
- `--hide` means every column whose title has the same letters and digits, in any case, so "dob" hides
  "D.O.B.". A title with neither, such as "#", has to be typed as it is. Hiding a status does nothing.
- A run is refused, and changes no file, if `--hide` names no column of the report, or if one that it
  names is the column of names or of ids. The message is about the first such title.

### Changes since an earlier table
- The earlier table's rows with Available "yes" are the cards now hanging. Animals are matched as for
  being listed twice: by id, or else by all their details, statuses and hidden columns included. So one
  with no id that goes from AVAILABLE to ADOPTED is "not found in the report".
- The hanging cards lack just the columns whose headings in that table end in " (hidden)". A table with
  no such heading hid nothing, even if it was written before tables recorded this.
- A card's place is its room, and its cell in the leftmost column titled KENNEL, CAGE, RUN or PEN. The
  title's case and punctuation don't count, so "Cage #" will do, but KENNEL NO won't. Rooms are matched
  as repeated headings are, and the cells exactly. A hidden column still gives the place.
- A card is taken down if its animal has none today, with the "Why not" of its first row, or "not found
  in the report". One that has moved is taken down and put up, and counts as both.
- A card is put up as "now available" if the earlier table lists its animal without one, or else as "new".
- A card in the same place is replaced if it reads differently. "Changed" gives the headings that
  differ, in the table's order, among Room, the details other than statuses, Notes and Room flagged.
  The ' that guards a formula is no change, and nor is a name that the card already had as its title.
- A column that both runs hid is no change. One that only one of them hid is named by its plain title,
  unless its cell was blank in the run that showed it.
- If an animal with no id is gone from the report, and one that had no card gets the very same card in
  the same place, that card is unchanged.
- So are the cards of lookalikes with no id, if a hidden column gives one the details that the other had
  and both have cards, as when their DAYS go from 3 and 4 to 4 and 5. But if the one with those details
  has no card today, it may be the same animal, so the card is taken down and put up again.
- Take-downs come first, as the earlier table has them and in its order. The rest follow in the report's
  order, as new-cards.html does. The list never affects the verdict or the exit code.
- An earlier table is refused if it isn't CSV in UTF-8, if its heading isn't today's apart from which of
  the report's columns are hidden, or if the run would write over it. So is one with a row of the wrong
  length, an Available other than yes or no, or two cards for one animal. The message numbers that row
  as a spreadsheet does, with the heading as row 1.
- Its quoting, line endings, blank lines and byte-order mark don't matter.

### Running it
- A report needs review if it has no rooms, a flagged room, an unclassified line, a note or hold with
  no animal above it, another room's subtotal, a wrong total, a lost page, or a card that's withheld
  out of doubt.
- A page is lost if the numbers skip, start after 1 or stop short of their "OF 4". They may start at 2
  under an unnumbered page, if no page 1 is marked. "CONTINUED ON PAGE 3" isn't a page's own number.
- If no marked `page` or `columns` line has a number after PAGE or PG, or on a line by itself, the first
  two numbers joined by OF in each page line count as "PAGE 1 OF 3" does. Those of another page, as in
  "CONTINUED ON 2 OF 3" or "SEE SHEET 2 OF 3", are passed over, since they'd hide its loss.
- A report also needs review if the marks have a total and it has none. If they have no total but
  `page` lines such as "END OF REPORT", it has to have each of them.
- A run replaces animals.csv and cards.html. With `--since` it writes card-changes.txt and
  new-cards.html too, and without it, it removes them.
- A run that dies partway may leave no cards or list, but never old ones beside a new table. One that
  can't read its report, its marks or its earlier table changes nothing.
