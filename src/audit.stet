// Looks for what's wrong with a report beyond its rooms' subtotals.
import ./animals
import ./layout { Ending }
import ./lines { Doubt, Line }
import ./paging { Numbering, PageNumber }
import ./policy { Policy }
import ./rooms { Entry, Room }

pub data Problem { line: Int, text: Text, fault: Fault }

pub type Fault =
  | unclassified(Doubt)
  | stray_remark
  | foreign_subtotal
  | wrong_total(printed: Int, extracted: Int)
  | missing_subtotals  // the report's total is more than its subtotals add up to
  | skipped_page(previous: Int, page: Int)
  | late_start(page: Int)
  | missing_last_pages(page: Int, out_of: Int)
  | missing_ending

pub fn Fault.message(self) -> Text {
  match self {
    :unclassified(doubt) => doubt.message
    :stray_remark => "is a note or a hold with no animal above it"
    :foreign_subtotal => "is the subtotal of a different room from the one above it"
    :wrong_total(printed, extracted) =>
      "gives a total of {printed}, but the extracted count is {extracted}"
    :missing_subtotals => "gives a total that's more than the subtotals add up to"
    :skipped_page(previous, page) => "is on page {page}, but follows page {previous}"
    :late_start(page) => "is on page {page}, but the pages before it are missing"
    :missing_last_pages(page, out_of) => "is on page {page} of {out_of}, but no page follows"
    :missing_ending => "is the last, so the report stops before its total or its closing line"
  }
}

// Pages that are lost from either end of the report leave the other page breaks sound.
pub fn Fault.suggests_lost_page(self) -> Bool { self is :missing_subtotals | :skipped_page(_, _) }

spec fn is_among(at: Int, entries: [Entry]) -> Bool {
  any entry in entries { entry.start <= at < entry.start + entry.lines.size }
}

spec fn is_in_an_entry(at: Int, rooms: [Room]) -> Bool {
  any room in rooms { is_among(at, room.entries) }
}

// The line is unclassified, or it's a note or a hold that belongs to no animal.
pub spec fn is_loose(line: Line, at: Int, rooms: [Room]) -> Bool {
  line.content is :unclassified(_)
    or line.content is :note(_) | :hold(_) and not is_in_an_entry(at, rooms)
}

spec fn has_heading_or_animals(room: Room) -> Bool {
  room.name is not none or room.entries.size > 0
}

// A hold line is in no entry, and of the rooms with a heading or animals, this is the last to begin
// above it.
pub spec fn has_stray_hold_line(room: Room, rooms: [Room], report: [Line]) -> Bool {
  has_heading_or_animals(room) and any at in room.start..report.size {
    report[at].content is :hold(_) and not is_in_an_entry(at, rooms) and every other in rooms {
      if has_heading_or_animals(other) { not (room.start < other.start <= at) }
    }
  }
}

pub spec fn is_reported(line: Line, problems: [Problem]) -> Bool {
  any problem in problems {
    problem.line == line.printed.number and problem.text == line.printed.text
  }
}

// The report has a total, and every total that it has gives this number.
pub spec fn has_total_of(report: [Line], animals: Int) -> Bool {
  (any line in report { line.content is :total(_) }) and every line in report {
    if line.content is :total(printed) { printed == animals }
  }
}

pub fn find_problems(
  report: [Line],
  rooms: [Room],
  ending: Ending,
  numbering: Numbering,
) -> List<Problem> {
  claim every at, line in report {
    if is_loose(line, at, rooms) { is_reported(line, result) }
  }

  claim if result.is_empty()
      and ending is :total
      and any line in report { line.content is not :blank } {
    has_total_of(report, rooms.sum(room => room.entries.size))
  }

  var problems = List<Problem>()
  faults = loose_lines(report, rooms)
    + foreign_subtotals(report, rooms)
    + wrong_totals(report, rooms)
    + lost_pages(report, numbering)
    + early_stop(report, ending)
  for (at, fault) in faults.sorted_by(found => found.0) {
    problems.push(Problem { line: report[at].printed.number, text: report[at].printed.text, fault })
  }

  problems
}

fn loose_lines(report: [Line], rooms: [Room]) -> List<(Int, Fault)> {
  claim every at, line in report {
    (any found in result { found.0 == at }) == is_loose(line, at, rooms)
  }

  is_in_entry = lines_in_entries(report.size, rooms)
  var faults = List<(Int, Fault)>()
  for at, line in report {
    if line.content is :unclassified(doubt) { faults.push((at, :unclassified(doubt))) }
    if line.content is :note(_) | :hold(_) and not is_in_entry[at] {
      faults.push((at, :stray_remark))
    }
  }

  faults
}

fn lines_in_entries(size: Size, rooms: [Room]) -> List<Bool> {
  claim result.size == size and every at in 0..size { result[at] == is_in_an_entry(at, rooms) }

  var is_in_entry = List.filled(size, false)
  for done, room in rooms {
    for next, entry in room.entries {
      // The lines marked so far are those of the earlier rooms and this room's earlier entries.
      invariant every at in 0..size {
        is_in_entry[at] == (is_in_an_entry(at, rooms[..done]) or is_among(at, room.entries[..next]))
      }

      for offset in 0..entry.lines.size { is_in_entry[entry.start + offset] = true }
    }
  }

  is_in_entry
}

// Nobody can tell whom a hold with no animal above it is for, so it counts against the last room to
// begin above it. Returns the start of each such room.
pub fn held_rooms(report: [Line], rooms: [Room], policy: Policy) -> Set<Int> {
  proved require every at in 1..rooms.size { rooms[at - 1].start < rooms[at].start }
  claim every room in rooms {
    if has_stray_hold_line(room, rooms, report) { result.has(room.start) }
  }

  is_in_entry = lines_in_entries(report.size, rooms)
  var starts = Set<Int>(), end = report.size
  for at, room in reverse rooms {
    // `end` is where the next room that isn't passed over begins.
    invariant end == report.size
      or any next in rooms[at..] { has_heading_or_animals(next) and next.start == end }
    invariant every done in rooms[at..] {
      if has_stray_hold_line(done, rooms, report) { starts.has(done.start) }
    }

    // A misnamed subtotal makes such a room, which mustn't shield the animals above it.
    if room.name is none and room.entries.is_empty() { continue }
    if has_stray_hold(room, end, report, is_in_entry, policy) { starts.add(room.start) }
    end = room.start
  }

  starts
}

// A note that begins before `end` is read whole, even if a repeated heading has opened another
// room.
fn has_stray_hold(
  room: Room,
  end: Size,
  report: [Line],
  is_in_entry: [Bool],
  policy: Policy,
) -> Bool {
  require end <= report.size and is_in_entry.size == report.size
  claim if not result {
    every at in room.start..end { is_in_entry[at] or report[at].content is not :hold(_) }
  }

  var notes_end = room.start
  for at in room.start..end {
    if is_in_entry[at] { continue }
    if report[at].content is :hold(_) { return true }
    if report[at].content is :note(_) and at >= notes_end {
      notes_end = at + room.passage_size(report[at..])
      if animals.notes_mention_hold(report[at..notes_end], policy) { return true }
    }
  }

  false
}

// A room that stops just short of a subtotal does so because the subtotal names another.
fn foreign_subtotals(report: [Line], rooms: [Room]) -> List<(Int, Fault)> {
  var faults = List<(Int, Fault)>()
  for room in rooms {
    if room.subtotal is none and report.get(room.end)?.content is some(:subtotal(_)) {
      faults.push((room.end, :foreign_subtotal))
    }
  }

  faults
}

fn wrong_totals(report: [Line], rooms: [Room]) -> List<(Int, Fault)> {
  claim if result.is_empty() {
    every line in report {
      if line.content is :total(printed) { printed == rooms.sum(room => room.entries.size) }
    }
  }

  extracted = rooms.sum(room => room.entries.size)
  var subtotals: i128 = 0
  for subtotal in rooms.filter_map(room => room.subtotal) { subtotals += subtotal }

  var faults = List<(Int, Fault)>()
  for at, line in report {
    :total(printed) = line.content else continue
    if printed != extracted { faults.push((at, :wrong_total(printed, extracted))) }
    if printed > subtotals { faults.push((at, :missing_subtotals)) }
  }

  faults
}

// A page's number may be printed twice, in its heading and in its footer.
fn lost_pages(report: [Line], numbering: Numbering) -> List<(Int, Fault)> {
  var faults = List<(Int, Fault)>()
  var latest: (Int, PageNumber)? = none
  for at, line in report {
    if line.content is not :page { continue }
    number = numbering.read(line.printed.text) else continue
    page = number.page
    if latest is some((_, previous)) {
      if page != previous.page and page - 1 != previous.page {
        faults.push((at, :skipped_page(previous.page, page)))
      }
    } else if page > 1 + unnumbered_pages(report[..at], numbering.numbers_first_page) {
      faults.push((at, :late_start(page)))
    }

    latest = (at, number)
  }

  if latest is some((at, last)) and last.out_of is some(out_of) and last.page < out_of {
    faults.push((at, :missing_last_pages(last.page, out_of)))
  }

  faults
}

// A first page may have no number, unless the marks show one.
fn unnumbered_pages(before: [Line], numbers_first_page: Bool) -> Int {
  if not numbers_first_page and before.any(line => line.content is not :page | :blank) {
    1
  } else {
    0
  }
}

fn early_stop(report: [Line], ending: Ending) -> List<(Int, Fault)> {
  has_ending = match ending {
    :total => report.any(line => line.content is :total(_))
    :closing_lines(subjects) => subjects.all(subject => {
      report.any(line => line.content is :page and paging.closed_by(line.printed.text) == subject)
    })
    :unmarked => true
  }

  if has_ending { return [] }
  last = report.find_last_where(line => line.content is not :blank) else return []
  [(last, :missing_ending)]
}
