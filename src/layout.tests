import ./fixtures { example_marks, example_report }

fn learned(sheet: Str) -> Layout { Layout.learn(marks.parse(sheet)) }

test "a few marks classify the whole example" {
  classified = learned(example_marks).classify(example_report)
  expect classified.map(line => line.mark().first_bytes(1).pad_end(1, '.')).join("")
    == "pp.pprannaanan.pp.pprnhns.ranahan.pp.pprns.ranas.tp"
}

test "a doubtful line says why" {
  layout = learned(example_marks)
  expect layout.content_of("PRINTER OFFLINE") == :unclassified(:no_fit)
  expect layout.content_of("             Room: likes a quiet one") == :unclassified(:ambiguous)
  expect layout.content_of("       NOTE: H\u{fffd}LD") == :unclassified(:damaged)
  expect layout.content_of("ROOM:") == :unclassified(:no_value)
}

test "text that's printed over a page heading isn't dropped with it" {
  expect learned(example_marks).content_of("PRINTED FRI 01/08/2027 07:15 AM  HOLD: bite")
    == :unclassified(:no_fit)
}

expect learned("page|TITLE") fails BadMarks { message: "no line is marked as 'room'" }

test "marks that contradict each other are refused" {
  expect learned("hold|       NOTE: shy\n{example_marks}") fails BadMarks {
    message: "line 1 is marked as 'hold', but fits samples of more than one kind",
  }
}

// Lines that may be marked as filler, with a # for their number.
table Filler | text: Str {
  labeled    | "HOLDS: #"
  bracketed  | "HOLDS (#):"
  leading    | "# ALERTS"
  holds      | "ANIMAL HAS # HOLDS ON FILE"
  bites      | "ANIMAL HAS # BITES ON FILE"
}

data FillerMark { filler: Filler, is_indented: Bool }

fn FillerMark.line(self, number: Str) -> Text {
  "{if @is_indented { "    " } else { " " }}{@filler.text.replace("#", number)}"
}

// The last line is nearly worded like two of the fillers, and the one above it is centered.
const plain_marks = """
  page    |ID    NAME  STATUS
  room    |ROOM: DOGS
  animal  |A100  REX   AVAILABLE
  note    |    shy
  subtotal|COUNT: 1
  page    |         PAGE 9
  page    |        PAGE 10
  page    |  ANIMAL HAS 2 PHOTOS ON FILE
  """

fn with_fillers(fillers: [FillerMark], zero: Str) -> Text {
  plain_marks + fillers.map(mark => "\npage|{mark.line(zero)}").join("")
}

test "a page mark with only a zero has no effect on a line with anything else there" (
  fillers: List<FillerMark>,
  line: FillerMark,
  count: u16,
) {
  (plain, marked) = (learned(plain_marks), learned(with_fillers(fillers, each("0", "00"))))
  for number in ["{Int(count) + 1}", "01", "10", "0.5", "1,000", "9".repeat(20), "NO"] {
    expect marked.content_of(line.line(number)) == plain.content_of(line.line(number))
  }

  expect marked.content_of("    page 2") == plain.content_of("    page 2")
  for mark in fillers { expect marked.content_of(mark.line("0")) == :page }
}

test "a line that differs from a page mark only in its zero can be marked as any kind" {
  mark = FillerMark { filler: each(Filler.all), is_indented: each(true, false) }
  kind: Kind = each(:hold, :note, :page)
  others = plain_marks.lines().first_items(3).join("\n") + "\nsubtotal|COUNT: 1"
  layout = learned("{others}\npage|{mark.line("0")}\n{kind.name}|{mark.line("1")}")
  expect kind_of(layout.content_of(mark.line("2"))) == kind
  expect layout.content_of(mark.line("0")) == :page
}

test "a page line that has a zero among other numbers stands for any numbers" {
  expect learned("{plain_marks}\npage|PRINTED 0:15").content_of("PRINTED 7:45") == :page
}
