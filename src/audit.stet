// Looks for what's wrong with a report beyond its rooms' subtotals.
import ./lines { Doubt, Line }
import ./rooms { Room }
import ./wording

pub data Problem { line: Int, text: Text, fault: Fault }

pub type Fault =
  | unclassified(Doubt)
  | stray_remark
  | foreign_subtotal
  | wrong_total(printed: Int, extracted: Int)
  | missing_subtotals  // the report's total is more than its subtotals add up to
  | skipped_page(previous: Int, page: Int)

pub fn Fault.message(self) -> Text {
  match self {
    :unclassified(doubt) => doubt.message
    :stray_remark => "is a note or a hold with no animal above it"
    :foreign_subtotal => "is the subtotal of a different room from the one above it"
    :wrong_total(printed, extracted) =>
      "gives a total of {printed}, but the extracted count is {extracted}"
    :missing_subtotals => "gives a total that's more than the subtotals add up to"
    :skipped_page(previous, page) => "is on page {page}, but follows page {previous}"
  }
}

pub fn Fault.suggests_lost_page(self) -> Bool { self is :missing_subtotals | :skipped_page(_, _) }

pub fn find_problems(report: [Line], rooms: [Room]) -> List<Problem> {
  var problems = List<Problem>()
  faults = loose_lines(report, rooms)
    + foreign_subtotals(report, rooms)
    + wrong_totals(report, rooms)
    + skipped_pages(report)
  for (at, fault) in faults.sorted_by(found => found.0) {
    problems.push(Problem { line: report[at].printed.number, text: report[at].printed.text, fault })
  }

  problems
}

fn loose_lines(report: [Line], rooms: [Room]) -> List<(Int, Fault)> {
  var is_in_entry = List.filled(report.size, false)
  for room in rooms {
    for entry in room.entries {
      for offset in 0..entry.lines.size { is_in_entry[entry.start + offset] = true }
    }
  }

  var faults = List<(Int, Fault)>()
  for at, line in report {
    if line.content is :unclassified(doubt) { faults.push((at, :unclassified(doubt))) }
    if line.content is :note(_) | :hold(_) and not is_in_entry[at] {
      faults.push((at, :stray_remark))
    }
  }

  faults
}

// A room that stops just short of a subtotal does so because the subtotal names another.
fn foreign_subtotals(report: [Line], rooms: [Room]) -> List<(Int, Fault)> {
  var faults = List<(Int, Fault)>()
  for room in rooms {
    if room.subtotal is none and report.get(room.end)?.content is some(:subtotal(_)) {
      faults.push((room.end, :foreign_subtotal))
    }
  }

  faults
}

fn wrong_totals(report: [Line], rooms: [Room]) -> List<(Int, Fault)> {
  extracted = rooms.sum(room => room.entries.size)
  var subtotals: i128 = 0
  for subtotal in rooms.filter_map(room => room.subtotal) { subtotals += subtotal }

  var faults = List<(Int, Fault)>()
  for at, line in report {
    :total(printed) = line.content else continue
    if printed != extracted { faults.push((at, :wrong_total(printed, extracted))) }
    if printed > subtotals { faults.push((at, :missing_subtotals)) }
  }

  faults
}

// A page's number may be printed twice, in its heading and in its footer.
fn skipped_pages(report: [Line]) -> List<(Int, Fault)> {
  var faults = List<(Int, Fault)>()
  var latest: Int? = none
  for at, line in report {
    if line.content is not :page { continue }
    page = page_number(line.printed.text) else continue
    if latest is some(previous) and page != previous and page - 1 != previous {
      faults.push((at, :skipped_page(previous, page)))
    }

    latest = page
  }

  faults
}

// Reads "PAGE 3 OF 9", "Page No. 3" and "- 3 -".
fn page_number(heading: Str) -> Int? {
  words = wording.plain_words(heading).filter(word => word != "NO")
  if words is [only] { return only.to_int() }
  label = try words.find_where(word => word is "PAGE" | "PG")
  (try words.get(label + 1)).to_int()
}
