// These tests run `extract --hide` on a simulated machine.
import server/scenarios { CommandResult, read_file, run_command, write_file }
import ./fixtures { names_on_cards, printed_cards }
import ./rig { outputs, run_extract, run_extract_on, with_inputs, written }

const elm_marks = """
  page        1 |ELM SHELTER     PAGE 1
  page        2 |KENNEL ID     NAME    AGE  DAYS  HOLD  STATUS
  room        3 |ROOM: DOGS
  animal      4 |D-01   A1001  REX     3Y   12    NO    AVAILABLE
  note        5 |    NOTE: Likes long
  note        6 |          walks.
  animal      7 |D-02   A1002  LUNA    3Y   4     YES   AVAILABLE
  hold        8 |  ** HOLD: Owner is coming.
  subtotal    9 | SUBTOTAL FOR DOGS: 2
  room       10 |ROOM: CATS
  animal     11 |C-01   A1005  TOM     8M   131   NO    AVAILABLE
  subtotal   12 | SUBTOTAL FOR CATS: 1
  """

const monday = """
  ELM SHELTER     PAGE 1
  KENNEL ID     NAME    AGE  DAYS  HOLD  STATUS
  ROOM: DOGS
  D-01   A1001  REX     3Y   12    NO    AVAILABLE
      NOTE: Likes walks.
  D-02   A1002  LUNA    3Y   9     NO    AVAILABLE
  D-03   A1003  MAX     5Y   2     YES   AVAILABLE
   SUBTOTAL FOR DOGS: 3
  ROOM: CATS
  C-01   A1005  TOM     8M   99    NO    AVAILABLE
  C-03   A1007  PIP     2Y   30    NO    AVAILABLE
   SUBTOTAL FOR CATS: 2
  """

const room_counts = """
  ROOM  EXTRACTED  PRINTED  CARDS  CHECK
  DOGS          3        3      2  ok
  CATS          2        2      2  ok

  """

const verdict = "5 animals, 4 cards. Nothing needs review.\n"
const hide_most = "--hide KENNEL --hide Hold? --hide DAYS --hide status --hide days"

test "hidden columns are left off a card, with no gap" with scenarios {
  with_inputs(elm_marks, monday, () => {
    expect run_extract("-o mon {hide_most}") == CommandResult { stdout: "{room_counts}\n{verdict}" }
    expect printed_cards(written("mon/cards.html"))[0] == """

        <header><b>Available</b><span>DOGS</span></header>
        <h2>REX</h2>
        <dl><div><dt>ID</dt><dd>A1001</dd></div><div><dt>AGE</dt><dd>3Y</dd></div></dl>
        <p>Likes walks.</p>

      """
  })
}

fn without_detail(page: Str, title: Str) -> Text {
  parts = page.split_text("<div><dt>{title}</dt>").list()
  parts[0] + parts[1..].map(part => part.cut_text("</div>").1 else panic("a div ends")).join("")
}

test "--hide changes only the cards and a heading, even if the report needs review" with scenarios {
  with_inputs(elm_marks, monday, () => {
    title = each("KENNEL", "AGE", "DAYS", "HOLD", "STATUS")
    report = each(
      monday,
      monday.replace("DOGS: 3", "DOGS: 4").replace("A1007", "A1005"),
      monday.replace("3Y   9   ", "HOLD HOLD").replace("30    NO    AVAILABLE", "30    NO    GONE"),
    )

    expect run_extract_on(report, "-o hidden --hide {title}") == run_extract_on(report, "-o plain")
    heading = if title == "STATUS" { "{title}" } else { "{title} (hidden)" }
    (before, some(after)) = written("plain/animals.csv").cut_text(title) else panic("it's a title")
    expect written("hidden/animals.csv") == "{before}{heading}{after}"
    expect written("hidden/cards.html") == without_detail(written("plain/cards.html"), title)
  })
}

test "a column of the report that's titled NOTES is hidden, and the notes stay" with scenarios {
  with_inputs(elm_marks, monday, () => {
    write_file("marks", elm_marks.replace("DAYS  HOLD", "NOTES HOLD"))
    _ = run_extract_on(monday.replace("DAYS  HOLD", "NOTES HOLD"), "-o mon --hide Notes")
    page = written("mon/cards.html")
    expect page.contains("<p>Likes walks.</p>") and not page.contains("NOTES")
  })
}

test "a column that's unknown, or has the names or ids, changes no file" with scenarios {
  with_inputs(elm_marks, monday, () => {
    known = "the report has KENNEL, ID, NAME, AGE, DAYS, HOLD, STATUS"
    (title, message) = each(
      ("Notes", "no column is titled \"Notes\": {known}"),
      ("Room", "no column is titled \"Room\": {known}"),
      ("DAY", "no column is titled \"DAY\": {known}"),
      ("name", "NAME can't be hidden: staff find a card by it"),
      ("ID", "ID can't be hidden: staff find a card by it"),
    )

    for name in outputs { write_file("mon/{name}", "old") }
    expect run_extract("-o mon {each("", "--hide DAYS")} --hide {title}")
      == CommandResult { exit_code: 2, stderr: "kennel: {message}\n" }
    for name in outputs { expect read_file("mon/{name}") == "old" }
  })
}

test "the help describes --hide" with scenarios {
  with_inputs(elm_marks, monday, () => {
    expect run_command("extract --help").stdout.contains(
      "--hide COLUMN       the title of a column to leave off the cards (can be repeated)\n"
    )
  })
}

const tuesday = """
  ELM SHELTER     PAGE 1
  KENNEL ID     NAME    AGE  DAYS  HOLD  STATUS
  ROOM: DOGS
  D-01   A1001  REX     3Y   13    NO    AVAILABLE
      NOTE: Likes walks.
  D-02   A1002  LUNA    3Y   10    NO    AVAILABLE
  D-03   A1003  MAX     5Y   3     YES   AVAILABLE
   SUBTOTAL FOR DOGS: 3
  ROOM: CATS
  C-01   A1005  TOM     8M   100   NO    AVAILABLE
  C-03   A1007  PIP     2Y   31    NO    AVAILABLE
   SUBTOTAL FOR CATS: 2
  """

const wednesday = """
  ELM SHELTER     PAGE 1
  KENNEL ID     NAME    AGE  DAYS  HOLD  STATUS
  ROOM: DOGS
  D-01   A1001  REX     3Y   14    NO    AVAILABLE
      NOTE: Likes walks.
  D-02   A1002  LUNA    3Y   11    YES   AVAILABLE
  D-03   A1003  MAX     5Y   4     NO    AVAILABLE
   SUBTOTAL FOR DOGS: 3
  ROOM: CATS
  C-01   A1005  TOM     9M   101   NO    AVAILABLE
  C-03   A1007  PIP     2Y   32    NO    AVAILABLE
  C-04   A1009  IVY     1Y   1     NO    AVAILABLE
   SUBTOTAL FOR CATS: 3
  """

const none_changed = "Cards: 0 to take down, 0 to replace, 0 to put up, 4 unchanged.\n"

test "a card is unchanged if only a hidden column differs" with scenarios {
  with_inputs(elm_marks, monday, () => {
    expect run_extract("-o mon --hide DAYS") == CommandResult { stdout: "{room_counts}\n{verdict}" }
    expect run_extract_on(tuesday, "-o tue --hide days --since mon/animals.csv")
      == CommandResult { stdout: "{room_counts}\n{none_changed}\n{verdict}" }
  })
}

test "changes are listed and printed without the hidden column" with scenarios {
  with_inputs(elm_marks, monday, () => {
    _ = run_extract_on(tuesday, "-o tue --hide days")
    expect run_extract_on(wednesday, "-o wed --hide DAYS --since tue/animals.csv")
      == CommandResult {
        stdout: """
          ROOM  EXTRACTED  PRINTED  CARDS  CHECK
          DOGS          3        3      2  ok
          CATS          3        3      3  ok

          CARD       WHERE      NAME  ID     WHY
          take down  DOGS D-02  LUNA  A1002  on hold
          put up     DOGS D-03  MAX   A1003  now available
          replace    CATS C-01  TOM   A1005  changed: AGE
          put up     CATS C-04  IVY   A1009  new
          Cards: 1 to take down, 1 to replace, 2 to put up, 2 unchanged.

          6 animals, 5 cards. Nothing needs review.

          """,
      }

    page = written("wed/new-cards.html")
    expect names_on_cards(page) == ["MAX", "TOM", "IVY"]
    expect page.contains("<dt>AGE</dt>") and not page.contains("DAYS") and not page.contains("101")
  })
}

test "a hidden column of kennels still gives a card's place" with scenarios {
  with_inputs(elm_marks, monday, () => {
    _ = run_extract("-o mon {hide_most}")
    moved = tuesday.replace("D-01", "D-07")
    expect run_extract_on(moved, "-o tue {hide_most} --since mon/animals.csv") == CommandResult {
      stdout: """
        {room_counts}
        CARD       WHERE      NAME  ID     WHY
        take down  DOGS D-01  REX   A1001  moved to DOGS D-07
        put up     DOGS D-07  REX   A1001  moved from DOGS D-01
        Cards: 1 to take down, 0 to replace, 1 to put up, 3 unchanged.

        {verdict}
        """,
    }
  })
}

// Under this title the numbers aren't ids, so animals are matched by all their details.
fn without_ids(text: Str) -> Text { text.replace("KENNEL ID ", "KENNEL LOT") }

test "a card with no id is unchanged if only a hidden column differs" with scenarios {
  with_inputs(without_ids(elm_marks), "", () => {
    _ = run_extract_on(without_ids(monday), "-o mon --hide DAYS")
    _ = run_extract_on(without_ids(tuesday), "-o tue --hide DAYS --since mon/animals.csv")
    expect written("tue/card-changes.txt") == none_changed
  })
}

fn litter_after(days: Int) -> Text {
  """
    ROOM: CATS
    C-01   A1005          2M   {days}     NO    AVAILABLE
        NOTE: Bold.
    C-01   A1005          2M   {days + 1}     NO    AVAILABLE
        NOTE: Shy.
    C-01   A1005          2M   {days + 2}     NO    AVAILABLE
     SUBTOTAL FOR CATS: 3
    """
}

test "animals that only a hidden column tells apart each get a card, and keep it" with scenarios {
  with_inputs(without_ids(elm_marks), "", () => {
    expect run_extract_on(litter_after(3), "-o mon --hide DAYS").exit_code == 0
    expect run_extract_on(litter_after(4), "-o tue --hide DAYS --since mon/animals.csv").exit_code
      == 0
    expect written("tue/card-changes.txt")
      == "Cards: 0 to take down, 0 to replace, 0 to put up, 3 unchanged.\n"
  })
}

test "lookalikes keep their cards, unless the one with their details is on hold" with scenarios {
  sheet = """
    page        1 |ELM SHELTER     PAGE 1
    page        2 |PEN   COLOR  DAYS  STATUS
    room        3 |ROOM: DOGS
    animal      4 |D-01  TABBY  3     AVAILABLE
    note        5 |    NOTE: Likes long
    note        6 |          walks.
    animal      7 |D-02  TABBY  12    AVAILABLE
    hold        8 |  ** HOLD: Owner is coming.
    subtotal    9 | SUBTOTAL FOR DOGS: 2
    room       10 |ROOM: CATS
    subtotal   11 | SUBTOTAL FOR CATS: 1
    """

  table = """
    Room,PEN,COLOR,DAYS (hidden),STATUS,Notes,Holds,Available,Why not,Room flagged,Report line
    CATS,C-01,TABBY,3,AVAILABLE,Bold.,,yes,,no,4
    CATS,C-01,TABBY,4,AVAILABLE,Shy.,,yes,,no,6
    CATS,C-02,TABBY,3,AVAILABLE,Loud.,,yes,,no,8
    CATS,C-02,TABBY,4,AVAILABLE,Calm.,,yes,,no,10
    """

  report = """
    ELM SHELTER     PAGE 1
    PEN   COLOR  DAYS  STATUS
    ROOM: CATS
    C-01  TABBY  4     AVAILABLE
        NOTE: Bold.
    C-01  TABBY  5     AVAILABLE
        NOTE: Shy.
    C-02  TABBY  4     AVAILABLE
        NOTE: Loud.
      ** HOLD: Ringworm.
    C-02  TABBY  5     AVAILABLE
        NOTE: Calm.
     SUBTOTAL FOR CATS: 4
    """

  with_inputs(sheet, report, () => {
    write_file("mon/animals.csv", table)
    expect run_extract("-o tue --hide DAYS --since mon/animals.csv") == CommandResult {
      stdout: """
        ROOM  EXTRACTED  PRINTED  CARDS  CHECK
        CATS          4        4      3  ok

        CARD       WHERE      NAME     ID  WHY
        take down  CATS C-02  No name      not found in the report
        take down  CATS C-02  No name      on hold
        put up     CATS C-02  No name      new
        Cards: 2 to take down, 0 to replace, 1 to put up, 2 unchanged.

        4 animals, 3 cards. Nothing needs review.

        """,
    }
  })
}

const days_marks = """
  page        1 |ELM SHELTER     PAGE 1
  page        2 |KENNEL ID     NAME    AGE  DAYS  STATUS
  room        3 |ROOM: DOGS
  animal      4 |D-01   A1001  REX     3Y   12    AVAILABLE
  animal      5 |D-02   A1002  LUNA    3Y   131   ADOPTED
  subtotal    6 | SUBTOTAL FOR DOGS: 2
  """

// Each is an animal's AGE and DAYS.
fn three_dogs(rex: Str, luna: Str, max: Str) -> Text {
  """
    ELM SHELTER     PAGE 1
    KENNEL ID     NAME    AGE  DAYS  STATUS
    ROOM: DOGS
    D-01   A1001  REX     {rex.pad_end(10)} AVAILABLE
    D-02   A1002  LUNA    {luna.pad_end(10)} AVAILABLE
    D-03   A1003  MAX     {max.pad_end(10)} AVAILABLE
     SUBTOTAL FOR DOGS: 3
    """
}

fn three_dogs_with(list: Str) -> CommandResult {
  CommandResult {
    stdout: """
      ROOM  EXTRACTED  PRINTED  CARDS  CHECK
      DOGS          3        3      3  ok

      CARD     WHERE      NAME  ID     WHY
      {list}

      3 animals, 3 cards. Nothing needs review.

      """,
  }
}

test "a card is replaced when a change in --hide makes it read differently" with scenarios {
  with_inputs(days_marks, "", () => {
    write_file(
      "mon/animals.csv",
      """
        Room,KENNEL,ID,NAME,AGE,DAYS,STATUS,Notes,Holds,Available,Why not,Room flagged,Report line
        DOGS,D-01,A1001,REX,3Y,12,AVAILABLE,,,yes,,no,4
        DOGS,D-02,A1002,LUNA,8M,9,AVAILABLE,,,yes,,no,5
        DOGS,D-03,A1003,MAX,,,AVAILABLE,,,yes,,no,6
        """,
    )

    tue = three_dogs("3Y   13", "9M   10", "     1")
    expect run_extract_on(tue, "-o tue --hide days --since mon/animals.csv") == three_dogs_with("""
      replace  DOGS D-01  REX   A1001  changed: DAYS
      replace  DOGS D-02  LUNA  A1002  changed: AGE, DAYS
      Cards: 0 to take down, 2 to replace, 0 to put up, 1 unchanged.
      """)

    wed = three_dogs("3Y   13", "9M", "     2")
    expect run_extract_on(wed, "-o wed --hide AGE --since tue/animals.csv") == three_dogs_with("""
      replace  DOGS D-01  REX   A1001  changed: AGE, DAYS
      replace  DOGS D-02  LUNA  A1002  changed: AGE
      replace  DOGS D-03  MAX   A1003  changed: DAYS
      Cards: 0 to take down, 3 to replace, 0 to put up, 0 unchanged.
      """)
  })
}

test "a card is replaced when a column is no longer hidden, unless its cell is blank"
    with scenarios {
  with_inputs(days_marks, "", () => {
    write_file(
      "copy.csv",
      """
        Room,KENNEL,ID,NAME,AGE,DAYS (hidden),STATUS,Notes,Holds,Available,Why not,Room flagged,Report line
        DOGS,D-01,A1001,REX,3Y,12,AVAILABLE,,,yes,,no,4
        DOGS,D-02,A1002,LUNA,8M,9,AVAILABLE,,,yes,,no,5
        DOGS,D-03,A1003,MAX,5Y,,AVAILABLE,,,yes,,no,6
        """,
    )

    tue = three_dogs("3Y   12", "8M", "5Y")
    expect run_extract_on(tue, "-o tue --since copy.csv") == three_dogs_with("""
      replace  DOGS D-01  REX   A1001  changed: DAYS
      Cards: 0 to take down, 1 to replace, 0 to put up, 2 unchanged.
      """)
  })
}
