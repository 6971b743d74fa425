import ./fixtures { small_layout }

const dogs = "ROOM: DOGS\nA100  REX   AVAILABLE\nCOUNT: 1"

fn faults(text: Str, ending: Ending = :unmarked) -> List<(Int, Fault)> {
  report = small_layout().classify(text)
  find_problems(report, rooms.assemble(report), ending, Numbering {})
    .map(problem => (problem.line, problem.fault))
}

expect faults("SHELTER LIST PAGE 1\n{dogs}\nSHELTER LIST PAGE 2\nTOTAL: 1").is_empty()

test "lines that belong to no animal are reported in order" {
  expect faults("      shy\n{dogs}\nJAM\n  LEGAL: court")
    == [(1, :stray_remark), (5, :unclassified(:no_fit)), (6, :stray_remark)]
}

test "the total is checked against the animals and against the subtotals" {
  expect faults("{dogs}\nTOTAL: 0") == [(4, :wrong_total(0, 1))]
  expect faults("{dogs}\nTOTAL: 3") == [(4, :wrong_total(3, 1)), (4, :missing_subtotals)]
  expect faults("COUNT: {Int.max_value()}\n{dogs}\nTOTAL: 1").is_empty()
}

test "pages have to come in order" {
  pages = [1, 1, 2, 4, 3].map(page => "SHELTER LIST PAGE {page}").join("\n")
  expect faults(pages) == [(4, :skipped_page(2, 4)), (5, :skipped_page(4, 3))]
}

test "the first page has to be there, but needs no number" {
  expect faults("SHELTER LIST PAGE 2\n{dogs}") == [(1, :late_start(2))]
  expect faults("{dogs}\nSHELTER LIST PAGE 2").is_empty()
  expect faults("{dogs}\nSHELTER LIST PAGE 3") == [(4, :late_start(3))]
}

test "a report has to reach its total, if one is marked" {
  expect faults("{dogs}\n\n", :total) == [(3, :missing_ending)]
  expect faults("{dogs}\nTOTAL: 1", :total).is_empty()
}
