import ./fixtures { example_marks, example_report }

fn learned(sheet: Str) -> Layout { Layout.learn(marks.parse(sheet)) }

test "a few marks classify the whole example" {
  classified = learned(example_marks).classify(example_report)
  expect classified.map(line => line.mark().first_bytes(1).pad_end(1, '.')).join("")
    == "pp.pprannaanan.pp.pprnhns.ranahan.pp.pprns.ranas.tp"
}

test "a doubtful line says why" {
  layout = learned(example_marks)
  expect layout.content_of("PRINTER OFFLINE") == :unclassified(:no_fit)
  expect layout.content_of("             Room: likes a quiet one") == :unclassified(:ambiguous)
  expect layout.content_of("       NOTE: H\u{fffd}LD") == :unclassified(:damaged)
  expect layout.content_of("ROOM:") == :unclassified(:no_value)
}

test "text that's printed over a page heading isn't dropped with it" {
  expect learned(example_marks).content_of("PRINTED FRI 01/08/2027 07:15 AM  HOLD: bite")
    == :unclassified(:no_fit)
}

expect learned("page|TITLE") fails BadMarks { message: "no line is marked as 'room'" }

test "marks that contradict each other are refused" {
  expect learned("hold|       NOTE: shy\n{example_marks}") fails BadMarks {
    message: "line 1 is marked as 'hold', but fits samples of more than one kind",
  }
}
