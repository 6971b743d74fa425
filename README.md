# kennel

An adoption desk's old shelter system can only print its inventory as a paged text report. `kennel`
turns that report into a table of every animal, and a kennel card for each one that's available.

You mark a few sample lines once. From them it learns what each kind of line looks like, and puts each
animal back together with its room, notes and holds, even across a page break. It checks its counts
against the printed ones, and tells you what needs review. Before you rely on the cards, read
[Limits](#limits).

## Try it

Run the commands on this page from the project's top folder. These build the program, and extract the
example report:

    stet build
    cp tmp/main tmp/kennel
    tmp/kennel extract examples/report.txt --marks examples/marks.txt --out tmp/today

The folder `tmp/today` now has the table, `animals.csv`, and the cards, `cards.html`, which you can
print from a browser. The terminal shows a summary:

    ROOM        EXTRACTED  PRINTED  CARDS  CHECK
    DOG RUN 1           4        4      2  ok
    CATTERY             3        3      2  ok
    SMALL PETS          2        2      2  ok

    9 animals, 6 cards. Nothing needs review.

The program exits with 0 if all is well, 1 if it wrote the files but something needs review, and 2 if
it couldn't do the job. If its own printing is lost, it exits with 101, or with 141 for a closed pipe.

## Mark your own report

First make a sheet, which is the report with a margin to write in:

    tmp/kennel sheet examples/report.txt > tmp/marks.txt

Open the sheet in a text editor, and type a mark at the start of a few rows. You do this once, and
use the same marks for each day's report. [examples/marks.txt](examples/marks.txt) is a finished set.

| Mark | Put it on |
|-|-|
| `page` | each different line of a page's heading or footer, including the column names |
| `room` | the headings of two rooms with unlike names |
| `animal` | the details of two or three unlike animals, with one available and one on hold |
| `note` | the first line of a note, and a line that continues one |
| `subtotal` | the subtotals of those two rooms, which show where a subtotal has its room's name and its count |
| `hold` | the first line of a hold, if holds have lines of their own |
| `total` | the count for the whole report, if there is one |
| `columns` | the column names, if the wrong line was taken for them. If they take two lines, type them on one row yourself |

`page` also suits filler such as `HOLDS: 0`. If its only number is zero, it doesn't stand for
`HOLDS: 1`, so mark that as a `hold`.

These commands show what was learned, and what each line was taken for:

    tmp/kennel learn examples/marks.txt
    tmp/kennel classify examples/report.txt --marks examples/marks.txt

An unclassified line has a `?`. If it's a good line, copy its row into your marks and mark it. An
animal's line is unclassified if a word has strayed between two columns, as when an accented name
prints a space short. After you mark it, check in the table that its cells are in the right columns.

### Which titles count

The program knows a column by its title, in any case. A `#` counts as NO, and any other punctuation
counts as a space.

- The **ids** are under ID, ID NO, ANIMAL ID, PET ID, ANIMAL NO, ANIMAL NUMBER, A NO, TAG or TAG NO.
- The **names** are under NAME, ANIMAL NAME, PET NAME, ANIMAL or PET. In both lists, an earlier title wins.
- The **statuses** are under a title that has one of the words STATUS, STAT, STS, STAGE, DISPOSITION, DISP,
  AVAIL, AVAILABLE, AVAILABILITY or ADOPTABLE. If no title has, they're in the column where some animal
  in the report or the marks has a word that means available.
- A column of **holds** has a hold phrase in its title, as ON HOLD does.

If your report has other titles, you can **retitle** a column. Add a row to your marks that copies the
row of column names, mark the copy `columns`, and type a known title in the old one's place. Keep the
original row marked `page`.

## Who gets a card

An animal gets a card if its status is "available", "avail", "adoptable" or "available for
adoption", it has no hold, and nothing about its entry is in doubt. The card is headed with its name,
or else its id. It shows its room, its notes and all its columns but the status and those you hide.

An animal has a hold if it has a line like one marked `hold`, something other than a "no" in a column of
holds, or a hold phrase in its notes, its details or its room's name. The usual phrases include "hold",
"HLD", "quarantine" and "do not adopt", and [src/policy.stet](src/policy.stet) lists them all. If a
marked hold begins with a sign such as `*`, and no marked note does, any note that begins with it is a
hold too. A hold with no animal above it withholds every card of its room.

Add your shelter's own words to `extract` with `--available READY` or `--hold "court case"`.
[NOTES.md](NOTES.md) has the finer rules.

## Each day

Give each day its own folder. On the first day, hang all of `cards.html`:

    tmp/kennel extract examples/report.txt --marks examples/marks.txt --out tmp/fri --hide AGE

`--hide AGE` leaves the report's AGE column off the cards, so that they aren't replaced as it goes up.
Leave it out if you have no such column, or repeat it for more. Any column can be hidden but the names
and the ids. The table keeps it, as `AGE (hidden)`, and a hidden column of kennels still gives each
card's place. If you change what you hide, the list replaces the cards that then read differently.

On each later day, use `--since` to pass the table of the cards that are hanging:

    tmp/kennel extract examples/next-day.txt --marks examples/marks.txt --out tmp/sat --hide AGE \
      --since tmp/fri/animals.csv

The summary then has a list of what to do:

    CARD       WHERE           NAME    ID       WHY
    take down  DOG RUN 1 D-02  JUNO    A104310  its status isn't available
    take down  CATTERY C-05    WALTER  A104120  moved to CATTERY C-03
    put up     CATTERY C-02    PEPPER  A104415  now available
    put up     CATTERY C-03    WALTER  A104120  moved from CATTERY C-05
    replace    SMALL PETS S-1  CLOVER  A104288  changed: Notes
    Cards: 2 to take down, 1 to replace, 2 to put up, 3 unchanged.

1. If the report needs review, mend your marks and run the same command again. Friday's table is never
   written over, because a run that would do so is refused.
2. Print `tmp/sat/card-changes.txt`, which is that list, and `tmp/sat/new-cards.html`, which has only the
   cards to replace or put up.
3. Follow the list, and keep the folder. Tomorrow, pass `--since tmp/sat/animals.csv`.

Every run replaces `animals.csv` and `cards.html`, which are always complete. A run without `--since`
removes the other two files.

## What's proved

These rules hold for every report, in any run that finishes. But they're about the report as it was
read, and the reading is only tested: what kind each line is, which column each word is in, what a room
is called, and which columns have the names, ids, statuses and holds. A slip there can give a held
animal a card, or show a hidden cell, with no warning. [Limits](#limits) has the known cases.

**Rooms and entries**
- A room runs from its heading to the first subtotal, total or heading of another room. Animals and
  subtotals under no heading get a room with no name. Rooms never overlap, and none of these
  headings, animals or subtotals is left out.
- A room is flagged exactly when it has no subtotal, or its subtotal differs from its extracted count.
  A subtotal that names another room counts as none.
- Every animal line makes exactly one entry, in its room and in order. The entry has every line up to
  the next animal, count or different room. A page heading or the room's repeated heading never ends it.

**The table and the cards**
- Each animal has one row, with its room, its details and the text of every note and hold line of its
  entry. The row says whether it's available and whether its room is flagged. The CSV reads back as
  those rows, apart from the ' that keeps a cell from being a formula.
- Each available animal has a card in `cards.html`, with its name, its room and all of its notes in
  order. No other animal has one. If no name was found, the card is headed with the id or "No name".
- An animal isn't available unless another animal or a subtotal follows it, with no hold line or
  unclassified line in between. So it can't get a card because the report stops before its hold, or
  because a line above its hold is mistaken for a room heading.
- Nor is it available if a column of holds is filled in with more than a "no", or a hold phrase is
  matched in its notes, its details or its room's name.
- Nor if a status column says anything but available, or its room has more animals than its subtotal.
- Nor if a hold line that belongs to no animal is in its room, or between that room and the next
  one that has a heading or animals.

**Hidden columns**
- `--hide` is refused exactly when no column has the title, or it's that of the column that was found to
  have the names or the ids. Otherwise it hides every column with that title and no other. Comparing two
  titles is only tested.
- The details picked for a card are its animal's filled cells with their titles, in order, apart from
  the name, the statuses and the hidden columns.
- An animal's card is the same whatever is in its hidden cells, as long as the animal is available.
- With `--since`, a hidden cell is blanked before cards are compared, but a hidden kennel is still in
  the card's place. Finding which columns the earlier run hid is only tested.

**The list of changes**

These proofs start from each table's cards, once they've been read. An animal with no id is known by all
its details, so if any of them changes, it counts as one that has left the report.
- If an animal is in today's report and gets no card, its old card is listed to take down.
- So is every other card that's hanging, unless its animal has a card in that place today, or the card
  is handed to another animal that has that very card today.
- A card is only taken from its animal if that has left the report, or has no id and has a card today
  that reads differently.
- Each of today's cards is listed to replace or put up, unless it's already hanging in its place and is
  left there. It's "replace" exactly when the animal's old card is in that place, and wasn't taken from it.
- An animal whose card is the same, in the same place, is never listed.

**Review**
- No printed line is dropped in classifying. Every unclassified line, and every note or hold that
  belongs to no animal, is among the problems found.
- A report is found to need no review only if every line is classified and no room is flagged. If a
  total is marked, the report also has to have one, equal to the number of animal lines.

## What's only tested

Tests, but no proofs, check that the program does these jobs.

- It learns from the marks, splits the file into lines, classifies them, and reads their cells, text and
  counts.
- It reads a room's name from a heading or a subtotal, and sets aside its case and punctuation.
- It finds the columns of names, ids, kennels, statuses and holds, reads a status or a "no", and matches
  hold phrases. It refuses marks in which a column of holds may be titled on two lines.
- It finds a hold phrase that wraps out of a cell, past a label or in the middle of a word.
- It withholds a room's cards for a note that has a hold phrase and no animal above it.
- It decides whether a line under a hold is shown as part of the hold or as a note.
- It notices lost pages, a missing closing line and animals that are listed twice, and withholds cards
  for them. It gives a sound report its cards, and asks for no review of it.
- It reads or refuses an earlier table, and works out each row's animal, its place and what its card shows.
- It gives the list its reasons, order, layout and counts, and puts just the list's cards in `new-cards.html`.
- It decides which animals with no id have passed for their lookalikes, and hands on a card that can stay up.
- It lets `--hide` change neither the table's cells, who gets a card, the room counts nor what needs
  review. It records the hidden columns in the table's heading, and reads them back.
- It lets `--since` change neither the table nor the cards, and it never replaces or removes an input.
- It writes the table's heading and its other columns, the picked details on a card, and the summary with
  its verdict. It exits with the right code, and saves the files safely through a crash.

The tests print generated shelters in three styles with pages of any length from one to nine lines,
and expect to get each shelter back. They also lose pages, cut reports short and damage them, print
holds and notes under no animal, and vary the column titles, the subtotals' wording and the page
numbering. They wrap hold phrases at any letter, and put a word at each place between two columns. They
make up pairs of days, each with its own hidden columns, follow the list from one to the other, and
compare the printed cards. A script runs the commands on this page. No report from the real shelter
system has been tried.

## Limits

### A held or unavailable animal can get a card

These give no warning, unless they say so. When a report does need review, its cards are still written,
so check them against the report before you hang them.

**Statuses**
- A status column titled OUTCOME isn't found unless it has a word that means available, so EUTH LIST can
  get a card. The summary does say that no column gives a status. Retitle the column STATUS, or give your
  word with `--available`.
- A column titled STATUS overrules one titled ADOPTION STATUS or ADOPTABLE, so a card can say "ADOPTION
  STATUS ADOPTED". If both have the usual words for available, retitle both STATUS.
- With `--available Y` for a column titled READY, a column such as BITES becomes a status too, on the day
  that it has a Y. Only the biter then has a card, and the list calls it unchanged. Retitle READY as STATUS.

**Columns**
- HELD BY isn't the title of a column of holds, though HELD UNTIL is. Retitle it HOLD.
- A column of holds that's titled on two lines can be missed. The marks are only refused if a usual hold
  phrase or HELD is on the marked `page` row just before or after the column names. That misses NOT over
  AVAILABLE, a phrase from `--hold`, and a title with another marked row in between. Type a `columns` row
  with a hold phrase in that title.
- One row of column names serves the whole report. If a room has its own, with HOLD where the first has
  KIDS, its held animals get cards that say "KIDS Y". Extract a copy of just that room with its own
  marks, and hang those cards instead.
- Ids under another title, such as I.D., ID NUMBER or IMPOUND #, aren't known as ids. An animal that's listed
  in two kennels, with a hold in one, then gets a card in the other. `--hide` accepts the column too, and
  `--since` treats the animals as having no ids. Retitle it ID.
- A word that lands under the wrong column, or one space after the cell before, may be read as part of
  that cell, even if it's the Y of a hold.

**Holds and notes**
- Only the hold phrases count, so "Not yet available", "No longer available" and "Do not release" aren't
  holds. Add them with `--hold`.
- A hold phrase is missed if other words interrupt it, such as a "(CONT)" with no colon after it.
- Two `page` marks that are alike, such as NO NOTES ON FILE and NO HOLDS ON FILE, stand for any line that
  begins and ends as they do. "NO VISITORS, COURT HOLD ON FILE" then vanishes. `learn` shows this as
  "NO … ON FILE". Mark only the filler that has a hold phrase, and let the other be a note.
- A `page` mark with several numbers, such as "HOLDS: 0  BITES: 0", stands for any numbers. So
  "HOLDS: 1  BITES: 0" is left out with it.
- A hold under an animal is that animal's alone, even if it says "whole room".
- A hold with no animal above it counts against one room at most: the one that it's in, or else the last
  above it, passing over the empty "(no heading)" room of a misnamed subtotal. So animals get cards if it's
  above the first room, or is meant for the room below it or the whole shelter. They also do if it's
  unclassified, or is a note with no hold phrase. In each case the report needs review.
- A note that reads just like an animal or a subtotal, at the same indent, is taken for one, and is only
  noticed if it upsets a count. Even then, the animal above such a "subtotal" may get a card without its
  later notes.

**Rooms**
- A label such as "ROOM:" isn't part of a room's name. So if "QUARANTINE: B" is marked, and is indented
  unlike "ROOM: DOGS", its room is just "B" and its animals get cards.
- If headings are centered, a wrapped note that resembles one, such as "room to run.", is taken for one.
  That ends a quarantine room early, though the report then needs review. A line that only repeats the
  room's name, such as "cat room.", is dropped from its note with no warning.
- "Continued from" cuts off the rest of a heading. So the animals under "DOGS (CONTINUED FROM PAGE 1) -
  QUARANTINE" get cards in a room called DOGS, though the report needs review.

**Lost pages**
- A lost page that held only notes and holds is only noticed by the page numbers. They have to follow PAGE
  or PG, be on a line by themselves, or be as in "SHELTER 1 OF 3". "PAGE NUMBER 3", "PAGE NBR 3", "SHEET 2"
  and "SHELTER 2/3" aren't read as page numbers, so the animal above the lost page may get a card.
- If no marked line has another page number, the first two numbers joined by OF in each page line are
  taken for the page's. So "COPY 1 OF 2" can make a sound report need review, and ahead of the page's own
  numbers on the same line, it hides a lost page.
- If a lost page held the heading of QUARANTINE, the animals after it join the room before and can get
  cards there, though the report needs review. Print the report again.

### A count can be wrong, or a card withheld

- If the shelter's word is READY and nobody gives `--available READY`, there are no cards, and nothing
  needs review.
- A report that stops between two rooms passes, if it has no marked total or closing line and no "OF 4"
  after its page numbers. Mark those lines if your report has them.
- In "2 AVAILABLE, 3 TOTAL", the 2 is taken for the count. A room that has lost a line can then pass, and a
  sound one can be flagged and lose its cards.
- In some wordings, such as "1 ANIMALS IN FEL" under DOGS, another room's subtotal passes, or a room's number
  is taken for the count. Mark a subtotal that gives a marked room's whole name, if the report has one.
  `learn` then shows a "room's name" row.
- A footer such as "ANIMALS ON THIS PAGE: 3" is read as page 3. A sound report then needs review, and an
  animal at that page break loses its card.

### A card can read wrongly

- Names under another title, such as DOG NAME, aren't known as names. The cards are then headed with the id
  or "No name", and `--hide` accepts the column. Retitle it NAME.
- If the column names aren't underlined, a title of two words can become two columns. ANIMAL NAME then
  splits LITTLE BIT, and `--hide "DAYS IN"` is refused. Part of a right-aligned cell can also go to the
  column before, so that a card is headed "REX 3" though "3 DAYS" is hidden. For either, add a `page` row
  to your marks with dashes across each column's full width.
- A note's line that's only a date is dropped, if a marked page line is only a date at that indent. If
  the page's date has another indent, the note's line is unclassified and can't be marked, so its animal
  gets no card. Add a word to that line in the shelter's system.

### The list of changes can mislead

- The earlier table is trusted to be what's hanging. If nobody followed a day's list, pass the last table
  whose list was followed. If you can't tell, take every card down and hang `cards.html`. Do that too if
  the table has lost its last rows, since their cards would never be listed to take down.
- A spreadsheet that saves the table may rewrite its dates and ids, which then count as changes. Pass the
  table as it was written.
- An earlier table with no "(hidden)" in its heading is taken to have hidden nothing, even if it's from
  a version that didn't record that.
- If the report's columns change, the earlier table is refused, so start again from `cards.html`.
- A column that changes daily replaces every card, unless you hide it. If the animals have no ids, every
  card is taken down and put up as new.
- An animal with no id whose details have changed, even in a hidden column or from AVAILABLE to ADOPTED, is
  "not found in the report", unless its card reads the same. Lookalikes with no id may have a card swapped
  for its like.
- A filler such as NONE in a column of ids counts as an id. If untagged LUNA leaves and untagged MAX arrives,
  the list says that they "moved". Two such animals on one day need review, and neither gets a card.
