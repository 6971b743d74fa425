// Reassembles classified lines into rooms, and each room's lines into its animals' entries.
import ./lines { Line }
import ./room_names { RoomName }

// An animal's line and all that follows it, page headings included. `start` and `end`, here and in
// a Room, are indexes into the report's lines.
pub data Entry { start: Size, lines: List<Line> }

pub data Room {
  name: RoomName?,  // This is none for animals that come under no heading.
  start: Size,
  end: Size,
  entries: List<Entry>,
  subtotal: Int?,
}

pub fn Entry.cells(self) -> [Text] {
  :animal(cells) = @lines[0].content else panic("an entry begins with an animal's line")
  cells
}

pub fn Room.is_flagged(self) -> Bool { @subtotal != @entries.size }

pub fn Room.has_extra_entries(self) -> Bool { @subtotal is some(count) and count < @entries.size }

// Only these end an entry. Page headings, blank lines and the room's repeated heading don't.
spec fn ends_entry(line: Line, room: RoomName?) -> Bool {
  match line.content {
    :animal(_) | :subtotal(_) | :total(_) => true
    :room(name) => room?.words != name.words
    :page | :blank | :note(_) | :hold(_) | :unclassified(_) => false
  }
}

// The entry is an animal's line and every line after it, up to the first that ends it.
spec fn is_whole(entry: Entry, room: RoomName?, report: [Line]) -> Bool {
  end = entry.start + entry.lines.size
  entry.start < end <= report.size
    and entry.lines == report[entry.start..end]
    and report[entry.start].is_animal()
    and (every at in entry.start + 1..end { not ends_entry(report[at], room) })
    and (end == report.size or ends_entry(report[end], room))
}

spec fn is_closed(entry: Entry, report: [Line]) -> Bool {
  end = entry.start + entry.lines.size
  end < report.size and report[end].content is :animal(_) | :subtotal(_)
}

spec fn has_closed_entries(room: Room, report: [Line]) -> Bool {
  every at, entry in room.entries {
    if room.subtotal is not none or at < room.entries.size - 1 { is_closed(entry, report) }
  }
}

// Each of these has to be in a room.
spec fn needs_room(line: Line) -> Bool { line.content is :room(_) | :animal(_) | :subtotal(_) }

spec fn ends_room(line: Line, room: RoomName?) -> Bool {
  ends_entry(line, room) and not line.is_animal()
}

// The line is a subtotal, and it doesn't name some other room.
spec fn is_own_subtotal(line: Line, room: RoomName?) -> Bool {
  :subtotal(printed) = line.content else return false
  name = room else return true
  match printed.room {
    :whole(readings) => any reading in readings { reading == name.words }
    :part(words) => every word in words { name.words.has(word) }
  }
}

// The room begins at its heading, and runs as far as the first line that ends it. It takes that
// line in if it's the room's own subtotal, and otherwise has no subtotal.
spec fn is_as_printed(room: Room, report: [Line]) -> Bool {
  stop = if room.subtotal is none { room.end } else { room.end - 1 }
  room.start < room.end <= report.size
    and needs_room(report[room.start])
    and (if report[room.start].content is :room(name) {
      room.name == name
    } else {
      room.name is none
    })
    and (every at in room.start..stop { not ends_room(report[at], room.name) })
    and if room.subtotal is some(count) {
      is_own_subtotal(report[stop], room.name)
        and report[stop].content is :subtotal(printed)
        and printed.count == count
    } else {
      stop == report.size
        or ends_room(report[stop], room.name) and not is_own_subtotal(report[stop], room.name)
    }
}

// The room has an entry for each of its animal lines, in the order that they were printed.
spec fn has_its_animals(room: Room, report: [Line]) -> Bool {
  room.start < room.end <= report.size
    and room.entries.size == report[room.start..room.end].count(line => line.is_animal())
    and (every entry in room.entries { room.start <= entry.start < room.end })
    and (every at in 1..room.entries.size { room.entries[at - 1].start < room.entries[at].start })
}

// The room's last line is its own subtotal, which gives the number of its animal lines.
pub spec fn adds_up(room: Room, report: [Line]) -> Bool {
  room.start < room.end <= report.size
    and is_own_subtotal(report[room.end - 1], room.name)
    and report[room.end - 1].content is :subtotal(printed)
    and printed.count == report[room.start..room.end].count(line => line.is_animal())
}

pub fn assemble(report: [Line]) -> List<Room> {
  // A page break never separates an animal from its notes or its hold.
  claim every room in result {
    every entry in room.entries { is_whole(entry, room.name, report) }
  }

  // Only the last entry of a room with no subtotal can end at anything but an animal or a subtotal.
  claim every room in result { has_closed_entries(room, report) }

  // The rooms don't overlap, and leave out no heading, animal or subtotal. So the report alone
  // settles where each begins and ends.
  claim every room in result {
    is_as_printed(room, report) and has_its_animals(room, report)
  }

  claim every at in 1..result.size { result[at - 1].end <= result[at].start }
  claim every at, line in report {
    if needs_room(line) {
      any room in result { room.start <= at < room.end }
    }
  }

  // A room is flagged exactly when it doesn't end in its own subtotal, equal to its count.
  claim every room in result { room.is_flagged() == not adds_up(room, report) }

  // No animal is lost or invented.
  claim result.sum(room => room.entries.size) == report.count(line => line.is_animal())
  claim every at, line in report {
    if line.is_animal() {
      any room in result {
        any entry in room.entries { entry.start == at }
      }
    }
  }

  var rooms = List<Room>(), next = 0
  while next < report.size {
    if opens_room(report[next]) {
      room = read_room(report, next)
      next = room.end
      rooms.push(room)
    } else {
      next += 1
    }
  }

  rooms
}

// An animal or a subtotal opens a room too, in case the heading couldn't be read.
fn opens_room(line: Line) -> Bool { line.content is :room(_) | :animal(_) | :subtotal(_) }

fn closes_room(line: Line, name: RoomName?) -> Bool {
  line.content is :subtotal(_) | :total(_)
    or line.content is :room(other) and name?.words != other.words
}

// How many of these lines come before one that would end an entry in this room.
pub fn Room.passage_size(self, lines: [Line]) -> Int {
  lines.find_where(line => line.is_animal() or closes_room(line, @name)) else lines.size
}

fn read_room(report: [Line], start: Size) -> Room {
  require start < report.size and opens_room(report[start])
  claim result.start == start and is_as_printed(result, report)
  claim has_its_animals(result, report)
  claim has_closed_entries(result, report)
  claim result.is_flagged() == not adds_up(result, report)
  claim every entry in result.entries { is_whole(entry, result.name, report) }
  claim every at in start..result.end {
    if report[at].is_animal() {
      any entry in result.entries { entry.start == at }
    }
  }

  name: RoomName? = if report[start].content is :room(heading) { heading } else { none }
  var end = start
  while end < report.size and not closes_room(report[end], name) { end += 1 }

  // Another room's subtotal is left to open a room of its own, with no heading.
  entries = read_entries(report, start, end)
  if report.get(end)?.content is some(:subtotal(printed)) and printed.is_for(name) {
    return Room { name, start, end: end + 1, entries, subtotal: printed.count }
  }

  Room { name, start, end, entries, subtotal: none }
}

fn read_entries(report: [Line], start: Size, end: Size) -> List<Entry> {
  require start <= end <= report.size

  var entries = List<Entry>()
  for at in start..end {
    if not report[at].is_animal() { continue }
    var after = at + 1
    while after < end and not report[after].is_animal() { after += 1 }
    entries.push(Entry { start: at, lines: copy report[at..after] })
  }

  entries
}
