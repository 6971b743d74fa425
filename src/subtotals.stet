// Reads a subtotal: its count, and what it says of the room that it's for.
import ./room_names { RoomName, significant_words }
import ./values
import ./wording { Token, Wording }

pub data Subtotal { count: Int, room: Mention = :part([]) }

// The words with which a subtotal names its room.
pub type Mention =
  | whole(List<List<Text>>)  // the whole name, as each frame that fits the line reads it
  | part(List<Text>)         // some of the name, or none of it

// A room with no heading has no name to contradict.
pub fn Subtotal.is_for(self, room: RoomName?) -> Bool {
  name = room else return true
  match @room {
    :whole(readings) => readings.has(name.words)
    :part(words) => words.all(word => name.words.has(word))
  }
}

// A frame is the wording around a room's name, as in "SUBTOTAL FOR …". It's learned from a marked
// subtotal that gives the name of a marked room.
pub fn learn_frames(subtotals: [Text], rooms: [RoomName]) -> List<Wording> {
  names = Set.of(rooms.map(room => room.words))
  var frames = List<Wording>()
  for line in subtotals {
    if frame_of(line, names) is some(frame) { frames.push_unique(frame) }
  }

  frames
}

// The longest name wins, so that "OLD CATS" isn't taken for "CATS".
fn frame_of(line: Str, names: Set<List<Text>>) -> Wording? {
  tokens = wording.tokens(line)
  label = label_of(tokens, try values.find_count(tokens))
  words = significant_words(label)
  symbols = label.map(token => token.symbol)
  for size in reverse 1..=words.size {
    for start in 0..=words.size - size {
      if names.has(words[start..start + size]) {
        return :around(copy symbols[..start], copy symbols[start + size..])
      }
    }
  }

  none
}

// The line without its count or its punctuation.
fn label_of(tokens: [Token], count_at: Int) -> List<Token> {
  (tokens[..count_at] + tokens[count_at + 1..]).filter(room_names.is_significant)
}

// `learned` is the wording of the pattern that the line fits.
pub fn read(line: Str, learned: Wording, frames: [Wording]) -> Subtotal? {
  count = try values.count(line)
  tokens = wording.tokens(line)
  count_at = try values.find_count(tokens)
  label = label_of(tokens, count_at)
  readings = frames.filter_map(frame => name_within(frame, label))
  if not readings.is_empty() { return Subtotal { count, room: :whole(readings) } }

  // Failing a frame, the words that vary ahead of the count are taken to come from the name.
  :around(head, tail) = learned else return Subtotal { count }
  end = min(count_at, tokens.size - tail.size)
  if end <= head.size { return Subtotal { count } }
  Subtotal { count, room: :part(significant_words(tokens[head.size..end])) }
}

fn name_within(frame: Wording, label: [Token]) -> List<Text>? {
  :around(head, tail) = frame else return none
  if not frame.matches(label.map(token => token.symbol)) { return none }
  name = significant_words(label[head.size..label.size - tail.size])
  if name.is_empty() { none } else { name }
}
