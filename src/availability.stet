// Decides which animals may have a card.
import ./animals { Animal, is_read_from }
import ./rooms { Entry }

pub table Obstacle  | reason: Str                          | needs_review: Bool {
  hold              | "on hold"                            | false
  status            | "its status isn't available"         | false
  unclassified_line | "its entry has an unclassified line" | true
  cut_short         | "its entry may be cut short"         | true
  unknown_room      | "its room is unknown"                | true
  listed_twice      | "it's listed more than once"         | true
  room_hold         | "its room may be on hold"            | true
}

// What the rest of the report says about an entry.
pub data Circumstances {
  has_available_status: Bool,
  may_be_cut_short: Bool,
  is_listed_twice: Bool,
  room_may_be_on_hold: Bool,
}

// Only this module can make one, so no other code can call an animal available.
pub type Listing {
  pub readonly entry: Entry,
  pub readonly animal: Animal,
  pub readonly obstacles: List<Obstacle>,
}
  claim if @obstacles.is_empty() { is_clear(@entry) and @animal.holds.is_empty() }
  claim is_read_from(@animal, @entry)

// The entry has no unclassified line, and no hold line.
pub spec fn is_clear(entry: Entry) -> Bool {
  every line in entry.lines {
    line.content is not :unclassified(_) and line.content is not :hold(_)
  }
}

pub fn Listing.is_available(self) -> Bool { @obstacles.is_empty() }
pub fn Listing.needs_review(self) -> Bool { @obstacles.any(obstacle => obstacle.needs_review) }
pub fn Listing.reasons(self) -> Text { @obstacles.map(obstacle => obstacle.reason).join("; ") }
pub fn Listing.line_number(self) -> Int { @entry.lines[0].printed.number }

pub fn Listing.new(take entry: Entry, take animal: Animal, known: Circumstances) -> Listing {
  proved require is_read_from(animal, entry)

  // Nothing else keeps an animal from getting a card.
  claim result.is_available()
    == (is_clear(result.entry)
      and result.animal.holds.is_empty()
      and result.animal.room is not none
      and known.has_available_status
      and not known.may_be_cut_short
      and not known.is_listed_twice
      and not known.room_may_be_on_hold)
  claim result.entry == old entry and result.animal == old animal

  var obstacles = List<Obstacle>()
  if not animal.holds.is_empty() { obstacles.push(:hold) }
  if not known.has_available_status { obstacles.push(:status) }
  if entry.lines.any(line => line.is_unclassified()) { obstacles.push(:unclassified_line) }
  if known.may_be_cut_short { obstacles.push(:cut_short) }
  if animal.room is none { obstacles.push(:unknown_room) }
  if known.is_listed_twice { obstacles.push(:listed_twice) }
  if known.room_may_be_on_hold { obstacles.push(:room_hold) }

  Listing { entry, animal, obstacles }
}
