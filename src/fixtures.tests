// What several modules' tests share.
import ./cards
import ./inventory { Inventory }
import ./layout { Layout }
import ./lines { Content, Line }
import ./marks
import ./policy { Policy }
import ./printout { PrintedLine }

pub const example_report: Str = embed "../examples/report.txt"
pub const example_marks: Str = embed "../examples/marks.txt"

// A small report format, for tests that write their own reports.
pub const small_marks = """
  page    |SHELTER LIST PAGE 1
  page    |ID    NAME  STATUS    HOLD
  room    |ROOM: DOGS
  animal  |A100  REX   AVAILABLE
  note    |   NOTE: shy
  note    |      at first
  hold    |  LEGAL: court case
  subtotal|COUNT: 1
  total   |TOTAL: 1
  """

pub fn small_layout() -> Layout { Layout.learn(marks.parse(small_marks)) }

// A report format with every kind of line but a total, for tests that run the command.
pub const elm_heading = "ELM SHELTER     PAGE 1"
pub const elm_columns = "ID     NAME    SEX  STATUS"
pub const elm_rex = "A1001  REX     M    AVAILABLE"
pub const elm_luna = "A1002  LUNA    F    AVAILABLE"
pub const elm_tom = "A1003  TOM     M    AVAILABLE"

// `heading` is the marked lines above the column names.
pub fn elm_marks(heading: [Str] = [elm_heading]) -> Text {
  heading.map(line => "page|{line}\n").join("") + """
    page    |{elm_columns}
    room    |ROOM: DOGS
    animal  |{elm_rex}
    note    |    NOTE: Likes long
    note    |          walks.
    animal  |{elm_luna}
    hold    |  ** HOLD: Owner is coming.
    subtotal| SUBTOTAL FOR DOGS: 2
    room    |ROOM: CATS
    animal  |{elm_tom}
    subtotal| SUBTOTAL FOR CATS: 1
    """
}

pub fn extracted(sheet: [u8], report: [u8]) -> Inventory {
  layout = Layout.learn(marks.parse(sheet))
  Inventory.extract(layout.classify(report), layout, Policy())
}

pub fn numbered(contents: [Content]) -> List<Line> {
  List.filled_by(contents.size, at => {
    Line { printed: PrintedLine { number: at + 1, text: "text" }, content: contents[at] }
  })
}

pub fn names_on_cards(page: Str) -> List<Text> {
  page.split_text("<h2>").filter(part => part.contains("</h2>")).map(part => "{part.cut('<').0}")
}

pub fn printed_cards(page: Str) -> List<Text> {
  page.split_text("<article>").list()[1..].map(card => "{card.cut_text("</article>").0}")
}

pub const rex = "A100  REX   AVAILABLE"
pub const tom = "A200  TOM   AVAILABLE"

// The marked lines of each kind, for tests that vary one feature of a report's format.
pub data Format {
  columns: Text = "ID    NAME  STATUS",
  pages: List<Text> = [],
  rooms: List<Text> = ["ROOM: DOGS"],
  animals: List<Text> = [rex],
  notes: List<Text> = ["   shy"],
  holds: List<Text> = ["  LEGAL: court case"],
  subtotals: List<Text> = ["COUNT: 1"],
}

pub fn Format.extract(self, report: [Text]) -> Inventory {
  rows = @pages.map(line => "page|{line}")
    + ["columns|{@columns}"]
    + @holds.map(line => "hold|{line}")
    + @rooms.map(line => "room|{line}")
    + @animals.map(line => "animal|{line}")
    + @notes.map(line => "note|{line}")
    + @subtotals.map(line => "subtotal|{line}")
  extracted(rows.join("\n"), report.join("\n"))
}

pub fn carded(found: Inventory) -> List<Text> { names_on_cards(cards.render(found).text()) }

// Who gets a card, from a sound room with these animals.
pub fn Format.cards_for(self, animals: [Text]) -> List<Text> {
  found = @extract(["ROOM: A", animals.join("\n"), "COUNT: {animals.size}"])
  expect not found.needs_review()
  carded(found)
}

// Columns with a title of two words, a number that's right-aligned and no cell under HOLD.
pub const county_marks = """
  page  |COUNTY SHELTER  PAGE 1
  page  |ID     ANIMAL NAME  BREED        LB STATUS HOLD
  animal|A-100  REX          BEAGLE MIX   22 READY
  animal|B-2001 TOM          TABBY         9 SICK
  """
