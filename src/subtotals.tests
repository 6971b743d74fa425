import server/scenarios { CommandResult }
import ./fixtures { Format, example_marks, example_report, rex }
import ./layout { Layout }
import ./marks
import ./rig { run_extract, with_inputs }

// Whether a subtotal passes for a room's, given the marked headings and subtotals.
fn is_own(line: Str, room: Str, headings: [Str], subtotals: [Str]) -> Bool {
  var sheet = "page|ID    NAME\nanimal|A100  REX\n"
  for heading in headings { sheet.add("room|ROOM: {heading}\n") }
  for subtotal in subtotals { sheet.add("subtotal|{subtotal}\n") }
  content = Layout.learn(marks.parse(sheet)).classify(line)[0].content
  :subtotal(subtotal) = content else panic("the line is a subtotal")
  subtotal.is_for(RoomName(room))
}

test "where the marks show the whole name, a subtotal has to give just that" {
  room = each("CATS", "OLD CATS", "RUN 1", "RUN 2", "RUN 10", "RUN", "2")
  named = each("CATS", "OLD CATS", "RUN 1", "RUN 2", "RUN", "BARN")
  form = each("TOTAL FOR @: 2", "@ TOTAL: 2", "2 animals in @", "TOTAL @: 2 (1 on hold)")
  marked = [form.replace("@", "OLD CATS"), form.replace("@", "RUN 1")]
  line = form.replace("@", named.lower_ascii())
  expect is_own(line, room, ["CATS", "OLD CATS"], [marked[0], marked[1]]) == (room == named)
}

test "a room's number is told from the count" {
  room = each("1", "2", "3")
  expect is_own("SUBTOTAL 2: 3", room, ["7"], ["SUBTOTAL 7: 7"]) == (room == "2")
}

test "where the marks show no whole name, a subtotal's varying words have to be in the name" {
  room = each("WARD 3 - BIRDS", "WARD 2 - CATS")
  expect is_own("TOTAL BIRDS: 1", room, ["WARD 1 - DOGS"], ["TOTAL DOGS: 1", "TOTAL CATS: 2"])
    == (room == "WARD 3 - BIRDS")
}

test "a subtotal that names no room is any room's" {
  expect is_own("COUNT: 1", "CATS", ["1"], ["COUNT: 1"])
  expect is_own("COUNT: 2 (2 held)", "CATS", ["DOGS"], ["COUNT: 1", "COUNT: 3 (1 on hold)"])
}

test "a subtotal that names another room flags the room above it" with scenarios {
  report = example_report.replace("SUBTOTAL FOR CATTERY", "SUBTOTAL FOR BARN")
  with_inputs(example_marks, report, () => {
    expect run_extract() == CommandResult {
      exit_code: 1,
      stdout: """
        ROOM          EXTRACTED  PRINTED  CARDS  CHECK
        DOG RUN 1             4        4      2  ok
        CATTERY               3     none      1  FLAGGED
        (no heading)          0        3      0  FLAGGED
        SMALL PETS            2        2      2  ok

        Line 40 is the subtotal of a different room from the one above it:
          |  SUBTOTAL FOR BARN:   3

        No card for WALTER (line 31): its entry may be cut short.

        9 animals, 5 cards. The report needs review.

        """,
    }
  })
}

test "a room's number isn't taken for its subtotal" {
  format = Format { subtotals: ["DOGS TOTAL: 2", "OLD CATS TOTAL: 3"] }
  found = format.extract(["ROOM: SMALL ANIMALS 1", rex, "SMALL ANIMALS 1 TOTAL: 4"])
  expect found.sections[0].room.is_flagged()
}

test "a subtotal gives its printed count, whatever the room is called" {
  count = each(1, 12)
  form = each(
    "@ TOTAL: #",
    "SUBTOTAL @: #",
    "SUBTOTAL @ .... #",
    "@ ANIMAL COUNT: #",
    "@ HEAD .... #",
    "# animals in @",
    "@ HAS # (1 on hold)",
  )
  (first, second) = each(("DOGS", "OLD CATS"), ("2ND FLOOR", "SMALL ANIMALS 2"), ("101", "CATS"))
  room = each("BARN", "RUN 1", "SMALL ANIMALS 1", "1ST FLOOR", "1 EAST", "7", "2 ANIMALS PER RUN")
  format = Format {
    rooms: ["ROOM: {first}", "ROOM: {second}"],
    subtotals: [subtotal(form, first, 5), subtotal(form, second, 6)],
  }

  found = format.extract(["ROOM: {room}", rex, subtotal(form, room, count)])
  expect found.sections.size == 1 and found.sections[0].room.subtotal == count
}

fn subtotal(form: Str, room: Str, count: Int) -> Text {
  form.replace("@", room).replace("#", "{count}")
}
