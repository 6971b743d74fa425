// Takes a classified report to a list of animals, with a decision about each.
import ./animals { Animal, shows_no_hold }
import ./audit { Problem, has_stray_hold_line, has_total_of, is_loose, is_reported }
import ./availability { Circumstances, Listing }
import ./columns { Column }
import ./layout { Layout }
import ./lines { Line }
import ./policy { Policy }
import ./roles { Roles }
import ./rooms { Room }

pub data Section { room: Room, listings: List<Listing> }

pub data Inventory {
  columns: List<Column>,
  roles: Roles,
  sections: List<Section>,
  problems: List<Problem>,
}

// What's known of the whole report, by which each entry is judged.
data Survey {
  columns: List<Column>,
  roles: Roles,
  times_listed: Map<Text, Int>,
  may_lack_page: Bool,
  held_rooms: Set<Int>,  // the start of each
}

// The report goes on from the animal's line to another animal or a subtotal, with no hold line or
// unclassified line on the way. This doesn't depend on where its entry or its room was taken to
// end.
spec fn is_seen_clear(start: Int, report: [Line]) -> Bool {
  0 <= start < report.size and any next in start + 1..report.size {
    report[next].content is :animal(_) | :subtotal(_)
      and every at in start + 1..next { report[at].content is not :hold(_) | :unclassified(_) }
  }
}

spec fn says_available(animal: Animal, statuses: [Int], policy: Policy) -> Bool {
  every at in statuses {
    0 <= at < animal.cells.size and policy.means_available(animal.cells[at])
  }
}

pub fn Inventory.extract(report: [Line], layout: Layout, policy: Policy) -> Inventory {
  // What's proved of the assembled rooms and entries holds for the ones that are listed.
  claim result.sections.map(section => section.room) == rooms.assemble(report)
  claim every section in result.sections {
    section.listings.map(listing => listing.entry) == section.room.entries
  }

  claim every section in result.sections {
    every listing in section.listings { listing.animal.room == section.room.name?.text }
  }

  // An animal is never available if a hold may have been parted from it, as by a misread heading or
  // a report that stops early, or if its entry speaks of one.
  claim every section in result.sections {
    every listing in section.listings {
      if listing.is_available() {
        is_seen_clear(listing.entry.start, report)
          and shows_no_hold(listing.animal, layout.columns, policy)
      }
    }
  }

  // Nor if its room has more animals than were counted, since one of them may be a misread note.
  claim every section in result.sections {
    if section.room.subtotal is some(printed) and printed < section.listings.size {
      every listing in section.listings { not listing.is_available() }
    }
  }

  // Nor if a hold line that belongs to no animal counts against its room.
  claim every section in result.sections {
    if has_stray_hold_line(section.room, rooms.assemble(report), report) {
      every listing in section.listings { not listing.is_available() }
    }
  }

  // Nor if any of its statuses is another, such as "adopted".
  claim every section in result.sections {
    every listing in section.listings {
      if listing.is_available() {
        says_available(listing.animal, result.roles.statuses, policy)
      }
    }
  }

  // No line that couldn't be placed goes unreported.
  claim every at, line in report {
    if is_loose(line, at, rooms.assemble(report)) { is_reported(line, result.problems) }
  }

  // Staff are never told that all is well while a line is unread or a printed count is unmet.
  claim if not result.needs_review() {
    (every line in report { line.content is not :unclassified(_) })
      and (every section in result.sections { rooms.adds_up(section.room, report) })
      and if layout.ending is :total {
        has_total_of(report, report.count(line => line.is_animal()))
      }
  }

  found = rooms.assemble(report)
  problems = audit.find_problems(report, found, layout.ending, layout.numbering)
  survey = Survey.of(report, found, problems, layout, policy)
  sections = found.map(room => Section { listings: list_room(room, survey, policy), room })
  Inventory { columns: layout.columns, roles: survey.roles, sections, problems }
}

fn Survey.of(
  report: [Line],
  found: [Room],
  problems: [Problem],
  layout: Layout,
  policy: Policy,
) -> Survey {
  proved require found == rooms.assemble(report)
  claim result.columns == layout.columns
  claim every room in found {
    if has_stray_hold_line(room, found, report) { result.held_rooms.has(room.start) }
  }

  var rows = List<[Text]>()
  for room in found {
    for entry in room.entries { rows.push(entry.cells()) }
  }

  // The marked animals show where the statuses are on a day when none is available.
  var known_rows = copy rows
  for row in layout.marked_animals { known_rows.push(row) }

  roles = Roles.find(layout.columns, known_rows, policy)
  var times_listed = Map<Text, Int>()
  for row in rows { times_listed.increment(roles.identity(row)) }

  may_lack_page = problems.any(problem => problem.fault.suggests_lost_page())
  held_rooms = audit.held_rooms(report, found, policy)
  Survey { columns: layout.columns, roles, times_listed, may_lack_page, held_rooms }
}

fn list_room(room: Room, survey: Survey, policy: Policy) -> List<Listing> {
  claim result.map(listing => listing.entry) == room.entries
  claim every listing in result { listing.animal.room == room.name?.text }
  claim every at, listing in result {
    if listing.is_available() {
      (room.subtotal is not none or at < result.size - 1)
        and shows_no_hold(listing.animal, survey.columns, policy)
        and says_available(listing.animal, survey.roles.statuses, policy)
    }
  }

  claim if room.has_extra_entries() or survey.held_rooms.has(room.start) {
    every listing in result { not listing.is_available() }
  }

  var listings = List<Listing>()
  for at in 0..room.entries.size { listings.push(list_entry(room, at, survey, policy)) }
  listings
}

fn list_entry(room: Room, at: Size, survey: Survey, policy: Policy) -> Listing {
  require at < room.entries.size
  claim result.entry == room.entries[at] and result.animal.room == room.name?.text
  claim if result.is_available() {
    (room.subtotal is not none or at < room.entries.size - 1)
      and not room.has_extra_entries()
      and not survey.held_rooms.has(room.start)
      and shows_no_hold(result.animal, survey.columns, policy)
      and says_available(result.animal, survey.roles.statuses, policy)
  }

  entry = room.entries[at]
  animal = Animal.read(entry, room.name?.text, survey.columns, policy)
  is_left_open = room.subtotal is none and at == room.entries.size - 1

  // If a page was lost, a hold may have gone with it.
  may_lack_page = survey.may_lack_page or room.is_flagged()
  known = Circumstances {
    has_available_status: survey.roles.has_available_status(animal.cells, policy),
    may_be_cut_short: is_left_open
      or room.has_extra_entries()
      or may_lack_page and entry.lines.any(line => line.is_page_break()),
    is_listed_twice: survey.times_listed.get(survey.roles.identity(animal.cells)) != 1,
    room_may_be_on_hold: survey.held_rooms.has(room.start),
  }

  Listing(entry, animal, known)
}

// A report with no rooms at all is more likely to be the wrong file than an empty shelter.
pub fn Inventory.needs_review(self) -> Bool {
  @sections.is_empty() or not @problems.is_empty() or @sections.any(section => {
    section.room.is_flagged() or section.listings.any(listing => listing.needs_review())
  })
}
