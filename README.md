# kennel

Recovers animal records from the paged inventory report of an old shelter system. You mark a few
sample lines. It learns their fixed features, classifies the other lines, and puts each animal back
together with its room, notes and holds. It writes a table of every animal and a kennel card for
each available one, and checks its counts against the printed ones.

## Try it

    stet build
    cp tmp/main tmp/kennel
    tmp/kennel extract examples/report.txt --marks examples/marks.txt --out tmp/today

That writes `animals.csv` and `cards.html`, which you can print from a browser, and shows:

    ROOM        EXTRACTED  PRINTED  CARDS  CHECK
    DOG RUN 1           4        4      2  ok
    CATTERY             3        3      2  ok
    SMALL PETS          2        2      2  ok

    9 animals, 6 cards. Nothing needs review.

It exits with 0 if all is well, 1 if it wrote the files but something needs review, and 2 if it
couldn't do the job.

## Mark your own report

    tmp/kennel sheet examples/report.txt > tmp/marks.txt

Open the sheet in a text editor, and type a mark at the start of a few rows. You do this once, and
use the same marks for each day's report. [examples/marks.txt](examples/marks.txt) is a finished set.

| Mark | Put it on |
|-|-|
| `page` | each different line of a page's heading or footer, including the column names |
| `room` | the headings of two rooms with unlike names |
| `animal` | the details of two or three unlike animals |
| `note` | the first line of a note, and a line that continues one |
| `subtotal` | the subtotals of those two rooms, which show where a subtotal names its room |
| `hold` | the first line of a hold, if holds have lines of their own |
| `total` | the count for the whole report, if there is one |
| `columns` | the column names, if the wrong line was taken for them. You can type this row yourself |

To see what was learned, and what each line was taken for:

    tmp/kennel learn examples/marks.txt
    tmp/kennel classify examples/report.txt --marks examples/marks.txt

An unclassified line has a `?`. If it's a good line, copy its row into your marks and mark it.

An animal gets a card if its status is "available", "avail", "adoptable" or "available for
adoption", it has no hold, and nothing about its entry is in doubt. Add your shelter's own words to
`extract` with `--available READY` or `--hold "court case"`. [NOTES.md](NOTES.md) has the details.

## What's proved

Once the lines have been classified, these hold for every report:
- An animal's entry has every line up to the next animal, count or different room. A page heading
  or the room's repeated heading never ends it.
- Every animal line makes exactly one entry.
- A room is flagged exactly when it doesn't end in a subtotal that equals its extracted count.
- No card is made for an entry with an unclassified line or a hold line, or for an animal whose
  hold was found elsewhere.

## What's only tested

- Learning from the marks, classifying lines, and reading their cells, room names and counts.
- Reading statuses, finding holds in notes and columns, and joining wrapped text.
- Noticing lost pages, wrong totals and animals that are listed twice.
- The text of the table, the cards and the summary, and saving the files through a crash.

The tests print generated shelters in three styles with pages of any length from one to nine lines,
and expect to get each shelter back. No report from the real shelter system has been tried.
