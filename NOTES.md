# Notes

## Rules that must always hold
1. A page break never separates an animal from its notes or its hold.
2. Each room's extracted count equals its printed subtotal, or the room is flagged.
3. An entry that contains an unclassified line never gets an available card.
4. An animal with a hold never gets an available card, wherever its hold wraps.
5. No animal is lost or invented: each animal line makes one entry, in the room it's printed under.
6. A line that fits no marked sample is reported, and never guessed at or dropped.
7. No animal gets a card while a hold that belongs to no animal counts against its room.
8. Staff who start from the earlier table's cards and follow the list of changes end with exactly
   today's cards, each in its place, whatever either run hid. No card is left on an animal that has
   none today.
9. A card that reads the same, in the same place, is never listed or reprinted. Among lookalikes with no
   id, rule 8 comes first.
10. Neither `--since` nor `--hide` changes who gets a card, the room counts or what needs review.
11. No run replaces or removes its report, its marks or its earlier table.
12. No card that a run writes shows a column that the run was told to hide.

## Other rules
### Classifying lines
- A report is UTF-8 or ASCII, with tab stops every 8 columns. A line with other bytes, or with a
  control character other than a tab or a form feed, is unclassified.
- Case, spacing, numbers and the names of days and months may differ from a sample's.
- Marks that contradict each other are refused, and a line that fits two kinds equally is unclassified.
  So is one that fits a note or a hold, at its indent, and also an animal, a count or a page heading,
  unless a sample of that kind has the same indent.
- An unclassified line belongs to the entry above it, even among a page's headings.
- A line marked `page` is left out of the output. If its only number is zero, a line with anything else
  there is read as if that mark weren't there. "00" is zero too, but "0.0" is two numbers.
- Signs that begin a note or a hold are dropped as a bullet if its sample began with them, unless one
  touches a number, as in "<2". So is a label such as "NOTE:".

### Columns
- An animal's details are one line of fixed-width columns, with its notes and holds on the lines below.
  The line has to keep to the columns and fill at least half of them. Its ids and dates have to be
  shaped like a sample's.
- A word between two columns, under neither, continues the cell before only if exactly one space parts
  it from that cell's last word, and it doesn't touch the next column. Otherwise the line fits none of
  the samples, even where it could pass for a note. Marking it widens a column to take the word in: the
  next one if the word touches only that, and otherwise the one before, which joins the two if it
  touches both.
- If no marked animal has anything under a title's hold phrase, the title takes in the words one space
  away under which one has a blank or a "no", as in "ON HOLD".
- The refusal of a hold's title on two lines gives the line of the row that may be part of it. It goes
  for each page on which the column names are marked, and for filler such as "HOLDS: NONE" that's marked
  next to them.

### Rooms and subtotals
- A heading that repeats the open room's name, with or without "(continued)", continues that room.
  Case, spacing and punctuation other than a plus don't count. After the room's subtotal, it starts
  a new one. A heading with other words is another room's, even if it says "(continued)".
- If a marked subtotal gives a marked room's whole name, each one worded like it has to give its room's
  whole name. Otherwise only the words that vary ahead of the count are checked, and have to be in the name.
- Without such a subtotal to show where the count is, it's the number after TOTAL, SUBTOTAL or COUNT or
  next to ANIMALS, or else after a colon, at the start, or last.
- A subtotal or a repeated heading that shortens its room's name flags the room, if the name is
  checked as above. The notes and holds just below such a heading have no animal above them.

### Holds
- In a column of holds, a "no" is a blank, dashes, N, NO or NONE.
- Phrases err on the safe side, so "likes to hold toys" and "no holds" withhold a card. A hold
  counts for as long as it's printed, whatever date it gives.
- The sign that makes a note a hold is anything but a letter or a digit, and "*" and "**" are the same one.
- A hold phrase counts when it wraps, even in the middle of a word: from any cell onto the animal's
  first note line, or from one note line onto the next. If several cells wrap onto that first line, it
  may go on after any run of three spaces.
- A label at the start of a note line doesn't break a phrase. That's up to three words or numbers before
  a colon, as in "NOTE (CONT):", or any number of them if one is a word such as CONT or CONTINUED.
- Notes with no animal above them are read together as an animal's are, up to the next animal, count or
  other room's heading, and count as a hold if they have a hold phrase.
- Each animal of the room that such a hold counts against has "its room may be on hold" as its last
  reason. The hold isn't in its Holds cell, and doesn't flag the room.

### Cards and the table
- The table says why each animal that has no card has none.
- If several columns are equally likely to have the statuses, each has to say available. If no column
  gives a status, any animal without a hold is available, and the summary says so.
- An animal gets no card if it comes under no room heading, or if it's listed twice. Animals are matched
  by id, or else by all their details, statuses and hidden columns included.
- An entry that may be cut short gets no card. That's the last one of a room with no subtotal, or
  one at a page break when its room is flagged, page numbers skip, or the report's total is more
  than its subtotals add up to. It's also every entry of a room with more animals than its subtotal.
- The other entries of a flagged room get cards, which say in small print that it's flagged.
- `--hide` means every column whose title has the same letters and digits, in any case, so "dob" hides
  "D.O.B.". A title with neither, such as "#", has to be typed as it is. Hiding a status does nothing, not
  even to its heading. A refused run changes no file, and its message is about the first bad title.

### Changes since an earlier table
- The earlier table's rows with Available "yes" are the cards now hanging, and they lack just the columns
  that its heading calls hidden.
- A card's place is its room, and its cell in the leftmost column titled KENNEL, CAGE, RUN or PEN. The
  title's case and punctuation don't count, so "Cage #" will do, but KENNEL NO won't. Rooms are matched
  as repeated headings are, and the cells exactly.
- A card is taken down with the "Why not" of its animal's first row, or "not found in the report". One
  that has moved is taken down and put up, and counts as both.
- A card is put up as "now available" if the earlier table lists its animal without one, or else as "new".
- A replaced card's "changed" gives the plain titles of the cells that read differently on the two cards,
  in the table's order, among Room, the details other than statuses, Notes and Room flagged. A hidden
  cell reads as a blank. The ' that guards a formula is no change, and nor is a name that the card
  already had as its title.
- A card whose animal has left is unchanged if an animal that had no card needs that very card in that
  place. If either run hid a column, that also goes for lookalikes with no id of which one now has the
  details that the other had, as when their DAYS go from 3 and 4 to 4 and 5. But if the one with those
  details has no card today, it may be the same animal, so the card is taken down and put up again.
- Take-downs come first, as the earlier table has them and in its order. The rest follow in the report's
  order, as new-cards.html does.
- An earlier table is refused if it isn't CSV in UTF-8, or if its heading isn't today's apart from which
  of the report's columns are hidden. So is one with a row of the wrong length, an Available other than
  yes or no, or two cards for one animal. The message numbers that row as a spreadsheet does, with the
  heading as row 1. Quoting, line endings, blank lines and a byte-order mark don't matter.

### Review and running it
- A report needs review if it has no rooms, a flagged room, an unclassified line, a note or hold with
  no animal above it, another room's subtotal, a wrong total, a lost page, or a card that's withheld
  out of doubt.
- It also needs review if the marks have a total and it has none. If they have no total but `page` lines
  such as "END OF REPORT", it has to have each of them.
- A page is lost if the numbers skip, start after 1 or stop short of their "OF 4". They may start at 2
  under an unnumbered page, if no page 1 is marked. Another page's number is passed over, as in
  "CONTINUED ON PAGE 3", "CONTINUED ON 2 OF 3" or "SEE SHEET 2 OF 3".
- A run that dies partway may leave no cards or list, but never old ones beside a new table. One that
  can't read its report, its marks or its earlier table changes nothing.
