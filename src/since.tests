// These tests run `extract --since` on a simulated machine.
import server/scenarios { CommandResult, check_concurrent, read_file, run_command, write_file }
import ./fixtures { printed_cards }
import ./rig { names_in, outputs, run_extract, with_inputs, write_report_of_adoptions, written }

const elm_marks = """
  page        1 |ELM SHELTER     PAGE 1
  page        2 |KENNEL ID     NAME    AGE  STATUS
  room        3 |ROOM: DOGS
  animal      4 |D-01   A1001  REX     3Y   AVAILABLE
  note        5 |    NOTE: Likes long
  note        6 |          walks.
  animal      7 |D-02   A1002  LUNA    3Y   AVAILABLE
  hold        8 |  ** HOLD: Owner is coming.
  subtotal    9 | SUBTOTAL FOR DOGS: 2
  room       10 |ROOM: CATS
  animal     11 |C-01   A1005  TOM     8M   AVAILABLE
  subtotal   12 | SUBTOTAL FOR CATS: 1
  """

const elm_heading =
  "Room,KENNEL,ID,NAME,AGE,STATUS,Notes,Holds,Available,Why not,Room flagged,Report line"

const since_monday = "-o tue --since mon/animals.csv"

// Monday's table, as a run writes it.
fn table_of(rows: Str) -> Text {
  "\u{feff}\"{elm_heading.replace(",", "\",\"")}\"\r\n{rows.replace("\n", "\r\n")}\r\n"
}

const monday_rows = """
  DOGS,D-01,A1001,REX,3Y,AVAILABLE,Likes walks.,,yes,,no,4
  DOGS,D-02,A1002,LUNA,3Y,AVAILABLE,,,yes,,no,6
  DOGS,D-03,A1003,MAX,3Y,AVAILABLE,,,yes,,no,7
  DOGS,D-04,A1004,BO,3Y,AVAILABLE,,HOLD: Stray wait.,no,on hold,no,8
  CATS,C-01,A1005,TOM,8M,AVAILABLE,,,yes,,no,12
  CATS,C-02,A1006,IVY,3Y,AVAILABLE,,,yes,,no,13
  CATS,C-03,A1007,PIP,3Y,AVAILABLE,,,yes,,no,14
  """

const tuesday_report = """
  ELM SHELTER     PAGE 1
  KENNEL ID     NAME    AGE  STATUS
  ROOM: DOGS
  D-01   A1001  REX     3Y   AVAILABLE
      NOTE: Likes walks.
  D-02   A1002  LUNA    3Y   AVAILABLE
    ** HOLD: Bite case.
  D-03   A1003  MAX     3Y   ADOPTED
  D-04   A1004  BO      3Y   AVAILABLE
   SUBTOTAL FOR DOGS: 4
  ROOM: CATS
  C-01   A1005  TOM     9M   AVAILABLE
      NOTE: Shy.
  C-02   A1008          3Y   AVAILABLE
  C-03   A1007  PIP     3Y   AVAILABLE
   SUBTOTAL FOR CATS: 3
  """

test "the list says which cards to take down, replace and put up" with scenarios {
  with_inputs(elm_marks, tuesday_report, () => {
    write_file("mon/animals.csv", table_of(monday_rows))
    expect run_extract(since_monday) == CommandResult {
      stdout: """
        ROOM  EXTRACTED  PRINTED  CARDS  CHECK
        DOGS          4        4      2  ok
        CATS          3        3      3  ok

        CARD       WHERE      NAME   ID     WHY
        take down  DOGS D-02  LUNA   A1002  on hold
        take down  DOGS D-03  MAX    A1003  its status isn't available
        take down  CATS C-02  IVY    A1006  not found in the report
        put up     DOGS D-04  BO     A1004  now available
        replace    CATS C-01  TOM    A1005  changed: AGE, Notes
        put up     CATS C-02  A1008  A1008  new
        Cards: 3 to take down, 1 to replace, 2 to put up, 2 unchanged.

        7 animals, 5 cards. Nothing needs review.

        """,
    }
  })
}

test "another order, page break, status word or formula's guard is no change" with scenarios {
  rows = """
    DOGS,D-01,A1001,REX,3Y,AVAILABLE,\"Likes long walks, and \"\"fetch\"\".\",,yes,,no,4
    \"DOGS\",\"D-02\",\"A1002\",\"LUNA\",\"3Y\",\"AVAILABLE\",\"'=^.^= Good with cats.\",\"\",\"yes\",\"\",\"no\",\"6\"
    DOGS,D-03,A1003,MAX,3Y,AVAILABLE,,HOLD: Stray wait.,no,on hold,no,8
    CATS,C-01,A1005,TOM,8M,AVAILABLE,,,yes,,no,12
    """

  report = """
    ELM SHELTER     PAGE 1
    KENNEL ID     NAME    AGE  STATUS
    ROOM: CATS
    C-01   A1005  TOM     8M   AVAIL
     SUBTOTAL FOR CATS: 1
    ROOM: DOGS
    D-01   A1001  REX     3Y   AVAILABLE
        NOTE: Likes long
    ELM SHELTER     PAGE 2
    KENNEL ID     NAME    AGE  STATUS
    ROOM: DOGS (CONTINUED)
              walks, and "fetch".
    D-02   A1002  LUNA    3Y   AVAILABLE
        NOTE: =^.^= Good with cats.
     SUBTOTAL FOR DOGS: 2
    """

  with_inputs(elm_marks, report, () => {
    write_file("mon/animals.csv", table_of(rows))
    expect run_extract(since_monday) == CommandResult {
      stdout: """
        ROOM  EXTRACTED  PRINTED  CARDS  CHECK
        CATS          1        1      1  ok
        DOGS          2        2      2  ok

        Cards: 0 to take down, 0 to replace, 0 to put up, 3 unchanged.

        3 animals, 3 cards. Nothing needs review.

        """,
    }
  })
}

test "a card that moves is taken down and put up" with scenarios {
  rows = """
    DOGS,D-01,A1001,REX,3Y,AVAILABLE,,,yes,,no,4
    DOGS,D-02,A1002,LUNA,3Y,AVAILABLE,,,yes,,no,5
    DOGS,D-03,A1003,MAX,3Y,AVAILABLE,,,yes,,no,6
    CATS,C-01,A1005,TOM,8M,AVAILABLE,,,yes,,no,9
    """

  report = """
    ELM SHELTER     PAGE 1
    KENNEL ID     NAME    AGE  STATUS
    ROOM: DOGS
    D-01   A1002  LUNA    3Y   AVAILABLE
    D-02   A1001  REX     4Y   AVAILABLE
     SUBTOTAL FOR DOGS: 2
    ROOM: Cats
    C-01   A1005  TOM     8M   AVAILABLE
     SUBTOTAL FOR Cats: 1
    ROOM: LOBBY
    D-03   A1003  MAX     3Y   AVAILABLE
     SUBTOTAL FOR LOBBY: 1
    """

  with_inputs(elm_marks, report, () => {
    write_file("mon/animals.csv", table_of(rows))
    expect run_extract(since_monday) == CommandResult {
      stdout: """
        ROOM   EXTRACTED  PRINTED  CARDS  CHECK
        DOGS           2        2      2  ok
        Cats           1        1      1  ok
        LOBBY          1        1      1  ok

        CARD       WHERE       NAME  ID     WHY
        take down  DOGS D-01   REX   A1001  moved to DOGS D-02
        take down  DOGS D-02   LUNA  A1002  moved to DOGS D-01
        take down  DOGS D-03   MAX   A1003  moved to LOBBY D-03
        put up     DOGS D-01   LUNA  A1002  moved from DOGS D-02
        put up     DOGS D-02   REX   A1001  moved from DOGS D-01
        replace    Cats C-01   TOM   A1005  changed: Room
        put up     LOBBY D-03  MAX   A1003  moved from DOGS D-03
        Cards: 3 to take down, 1 to replace, 3 to put up, 0 unchanged.

        4 animals, 4 cards. Nothing needs review.

        """,
    }
  })
}

test "a report that needs review still gets its list of changes" with scenarios {
  rows = """
    DOGS,D-01,A1001,REX,3Y,AVAILABLE,,,yes,,no,4
    DOGS,D-02,A1002,LUNA,3Y,AVAILABLE,,,yes,,no,5
    DOGS,D-03,A1003,MAX,3Y,AVAILABLE,,,yes,,no,6
    CATS,C-01,A1005,TOM,8M,AVAILABLE,,,yes,,no,9
    CATS,C-02,A1006,IVY,3Y,AVAILABLE,,,yes,,no,10
    """

  report = """
    ELM SHELTER     PAGE 1
    KENNEL ID     NAME    AGE  STATUS
    ROOM: DOGS
    D-01   A1001  REX     3Y   AVAILABLE
    D-02   A1#02  LUNA    3Y   AVAILABLE
    D-03   A1003  MAX     3Y   AVAILABLE
     SUBTOTAL FOR DOGS: 3
    ROOM: CATS
    C-01   A1005  TOM     8M   AVAILABLE
    C-02   A1006  IVY     3Y   AVAILABLE
    C-03   A1005  TOM     8M   AVAILABLE
      ** HOLD: Owner is coming.
     SUBTOTAL FOR CATS: 3
    """

  with_inputs(elm_marks, report, () => {
    write_file("mon/animals.csv", table_of(rows))
    expect run_extract(since_monday) == CommandResult {
      exit_code: 1,
      stdout: """
        ROOM  EXTRACTED  PRINTED  CARDS  CHECK
        DOGS          2        3      1  FLAGGED
        CATS          3        3      1  ok

        Line 5 fits none of the samples:
          |D-02   A1#02  LUNA    3Y   AVAILABLE

        No card for REX (line 4): its entry has an unclassified line.
        No card for TOM (line 9): it's listed more than once.
        No card for TOM (line 11): on hold; it's listed more than once.

        CARD       WHERE      NAME  ID     WHY
        take down  DOGS D-01  REX   A1001  its entry has an unclassified line
        take down  DOGS D-02  LUNA  A1002  not found in the report
        take down  CATS C-01  TOM   A1005  it's listed more than once
        replace    DOGS D-03  MAX   A1003  changed: Room flagged
        Cards: 3 to take down, 1 to replace, 0 to put up, 1 unchanged.

        5 animals, 2 cards. The report needs review.

        """,
    }
  })
}

test "animals with no id are matched by all their details" with scenarios {
  sheet = """
    page        1 |ELM SHELTER     PAGE 1
    page        2 |NAME    SEX  INTAKE    STATUS
    room        3 |ROOM: DOGS
    animal      4 |REX     M    12/02/26  AVAILABLE
    note        5 |    NOTE: Likes long
    note        6 |          walks.
    animal      7 |LUNA    F    12/11/26  AVAILABLE
    hold        8 |  ** HOLD: Owner is coming.
    subtotal    9 | SUBTOTAL FOR DOGS: 2
    room       10 |ROOM: CATS
    animal     11 |TOM     M    01/03/27  AVAILABLE
    subtotal   12 | SUBTOTAL FOR CATS: 1
    """

  table = """
    Room,NAME,SEX,INTAKE,STATUS,Notes,Holds,Available,Why not,Room flagged,Report line
    DOGS,REX,M,12/02/26,AVAILABLE,Court case.,,yes,,no,4
    DOGS,LUNA,F,12/11/26,AVAILABLE,,,yes,,no,6
    CATS,TOM,M,01/03/27,AVAILABLE,,,yes,,no,9
    """

  report = """
    ELM SHELTER     PAGE 1
    NAME    SEX  INTAKE    STATUS
    ROOM: DOGS
    REX     M    12/02/26  AVAILABLE
        NOTE: Court case.
    LUNA    F    12/11/26  AVAILABLE
     SUBTOTAL FOR DOGS: 2
    ROOM: CATS
    TOM     N    01/03/27  AVAILABLE
     SUBTOTAL FOR CATS: 1
    """

  with_inputs(sheet, report, () => {
    write_file("mon/animals.csv", table)
    expect run_extract("{since_monday} --hold 'court case'") == CommandResult {
      stdout: """
        ROOM  EXTRACTED  PRINTED  CARDS  CHECK
        DOGS          2        2      1  ok
        CATS          1        1      1  ok

        CARD       WHERE  NAME  ID  WHY
        take down  DOGS   REX       on hold
        take down  CATS   TOM       not found in the report
        put up     CATS   TOM       new
        Cards: 2 to take down, 0 to replace, 1 to put up, 1 unchanged.

        3 animals, 2 cards. Nothing needs review.

        """,
    }
  })
}

test "an earlier table that can't be used changes no file" with scenarios {
  with_inputs(elm_marks, tuesday_report, () => {
    write_file("mon/animals.csv", table_of(monday_rows.replace("walks.,,yes", "walks.,,maybe")))
    (table, fault) = each(
      ("mon/animals.csv", "can't be used: row 2 has an Available that isn't yes or no"),
      ("lost.csv", "can't be read: \"lost.csv\": no such file or folder"),
      ("report", "doesn't have today's heading, which is {elm_heading.replace(",", ", ")}"),
    )

    for name in outputs { write_file("tue/{name}", "old") }
    expect run_extract("-o tue --since {table}")
      == CommandResult { exit_code: 2, stderr: "kennel: the earlier table {fault}\n" }
    for name in outputs { expect read_file("tue/{name}") == "old" }
  })
}

test "the earlier table is never written over" with scenarios {
  with_inputs(elm_marks, tuesday_report, () => {
    table = "tue/{outputs[each(0..outputs.size)]}"
    write_file(table, table_of(monday_rows))
    expect run_extract("-o tue --since {each("", "./")}{table}") == CommandResult {
      exit_code: 2,
      stderr: "kennel: the earlier table would be replaced by this run: give --out another folder\n",
    }

    expect read_file(table) == table_of(monday_rows)
  })
}

fn files_in(folder: Str) -> List<Text?> { outputs.map(name => read_file("{folder}/{name}")) }

test "the list is saved, and so are just the cards to replace or put up" with scenarios {
  with_inputs(elm_marks, tuesday_report, () => {
    write_file("mon/animals.csv", table_of(monday_rows))
    paragraphs = run_extract(since_monday).stdout.split_text("\n\n").map(part => "{part}\n")
    expect written("tue/card-changes.txt") == paragraphs[1]
    expect names_in("tue/cards.html").join(" ") == "REX BO TOM A1008 PIP"
    expect printed_cards(written("tue/new-cards.html"))
      == printed_cards(written("tue/cards.html"))[1..4]
  })
}

test "a run's own table gives no changes, and nothing to print" with scenarios {
  with_inputs(elm_marks, tuesday_report, () => {
    _ = run_extract("-o mon")
    expect run_extract(since_monday).exit_code == 0
    expect written("tue/card-changes.txt")
      == "Cards: 0 to take down, 0 to replace, 0 to put up, 5 unchanged.\n"
    expect written("tue/new-cards.html").contains("<main>\n<p>No cards to print.</p></main>")
  })
}

test "a run without --since writes the same table and cards, and removes the rest" with scenarios {
  with_inputs(elm_marks, tuesday_report, () => {
    write_file("mon/animals.csv", table_of(monday_rows))
    _ = run_extract(since_monday)
    with_since = files_in("tue")
    _ = run_extract("-o tue")
    expect files_in("tue") == [with_since[0], with_since[1], none, none]
  })
}

test "two runs at once don't mix their tables and lists" with scenarios {
  with_inputs(elm_marks, tuesday_report, () => {
    write_file("mon/animals.csv", table_of(monday_rows))
    write_report_of_adoptions()
    check_concurrent(
      "extract report -m marks {since_monday}",
      "extract later -m marks -o tue {each("", "--since mon/animals.csv")}",
    )
  })
}

test "whatever fails, the files that are left are all one run's" with scenarios {
  with_inputs(elm_marks, tuesday_report, () => {
    write_file("mon/animals.csv", table_of(monday_rows))
    write_report_of_adoptions()
    later = "extract later -m marks {each("", "--since mon/animals.csv")}"
    _ = run_command("{later} -o whole")
    _ = run_extract(since_monday)
    (old_files, new_files) = (files_in("tue"), files_in("whole"))

    simulate(() => { _ = run_command("{later} -o tue") })

    left = files_in("tue")
    expected = if left[0] == old_files[0] { old_files } else { new_files }
    count = left.count(file => file is not none)
    expect count > 0 and left[..count] == expected[..count]
  })
}
