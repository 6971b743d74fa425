// Reads a subtotal: its count, and what it says of the room that it's for.
import ./room_names { RoomName, is_significant, significant_words }
import ./values
import ./wording { Symbol, Token, Wording }

pub data Subtotal { count: Int, room: Mention = :part([]) }

// The words with which a subtotal names its room.
pub type Mention =
  | whole(List<List<Text>>)  // the whole name, as each frame that fits the line reads it
  | part(List<Text>)         // some of the name, or none of it

// A room with no heading has no name to contradict.
pub fn Subtotal.is_for(self, room: RoomName?) -> Bool {
  name = room else return true
  match @room {
    :whole(readings) => readings.has(name.words)
    :part(words) => words.all(word => name.words.has(word))
  }
}

// A frame is the wording around a room's name, as in "SUBTOTAL FOR … <number>", without
// punctuation. It's learned from a marked subtotal that gives the name of a marked room. `count_at`
// is an index into the head and the tail together.
pub type Frame { head: List<Symbol>, tail: List<Symbol>, count_at: Int }

pub fn Frame.wording(self) -> Wording { :around(@head, @tail) }

// What a frame finds in a line. `count_at` is an index into the line's tokens.
data Reading { name: List<Text>, count_at: Int }

pub fn learn_frames(subtotals: [Text], rooms: [RoomName]) -> List<Frame> {
  names = Set.of(rooms.map(room => room.words))
  var frames = List<Frame>()
  for line in subtotals {
    if frame_of(line, subtotals, names) is some(frame) { frames.push_unique(frame) }
  }

  frames
}

// In "COUNT: 1 (0 held)", the count may equal a room's name by chance. So what looks like the count
// is only taken for a whole name if the other marked subtotals bear that out.
fn frame_of(line: Str, subtotals: [Text], names: Set<List<Text>>) -> Frame? {
  tokens = wording.tokens(line)
  guess = try values.find_count(tokens)
  spans = name_spans(tokens, names)
  if spans.first_where(span => span != (guess, guess + 1)) is some((start, end)) {
    return frame_around(tokens, start, end)
  }

  (start, end) = try spans.first()
  frame = try frame_around(tokens, start, end)
  is_borne_out = subtotals.size > 1 and subtotals.all(other => {
    frame.read(wording.tokens(other)) is some(reading) and names.has(reading.name)
  })

  if is_borne_out { frame } else { none }
}

fn significant_positions(tokens: [Token]) -> List<Int> {
  List.filled_by(tokens.size, at => at).filter(at => is_significant(tokens[at]))
}

// Where each name starts and ends. The longest come first, so that "OLD CATS" isn't taken for
// "CATS".
fn name_spans(tokens: [Token], names: Set<List<Text>>) -> List<(Int, Int)> {
  positions = significant_positions(tokens)
  words = significant_words(tokens)
  var spans = List<(Int, Int)>()
  for size in reverse 1..=words.size {
    for start in 0..=words.size - size {
      if names.has(words[start..start + size]) {
        spans.push((positions[start], positions[start + size - 1] + 1))
      }
    }
  }

  spans
}

// The name is replaced by a plain word, so that nothing in it can be taken for the count. Nor is an
// aside such as "(1 on hold)", if a number comes before it.
fn frame_around(tokens: [Token], start: Int, end: Int) -> Frame? {
  masked = tokens[..start] + wording.tokens("NAME") + tokens[end..]
  aside = masked.find_where(token => token.symbol is :sign('(')) else masked.size
  at = try (values.find_count(masked[..aside]) else values.find_count(masked))
  Frame {
    head: significant_symbols(tokens[..start]),
    tail: significant_symbols(tokens[end..]),
    count_at: masked[..at].count(is_significant) - if at > start { 1 } else { 0 },
  }
}

fn significant_symbols(tokens: [Token]) -> List<Symbol> {
  tokens.filter(is_significant).map(token => token.symbol)
}

fn Frame.read(self, tokens: [Token]) -> Reading? {
  if not @wording().matches(significant_symbols(tokens)) { return none }
  words = significant_words(tokens)
  name = words[@head.size..words.size - @tail.size]
  if name.is_empty() { return none }
  skipped = if @count_at < @head.size { 0 } else { name.size }
  Reading { name, count_at: significant_positions(tokens)[@count_at + skipped] }
}

// `learned` is the wording of the pattern that the line fits.
pub fn read(line: Str, learned: Wording, frames: [Frame]) -> Subtotal? {
  tokens = wording.tokens(line)
  guess = try values.find_count(tokens)
  readings = frames.filter_map(frame => frame.read(tokens))

  // The frames say where the count is, and the guess only settles it if none fits or they differ.
  choices = readings.map(reading => reading.count_at)
  count_at = if choices.is_empty() or choices.has(guess) { guess } else { choices[0] }
  count = try tokens[count_at].to_int()
  names = readings.filter(reading => reading.count_at == count_at).map(reading => reading.name)
  if not names.is_empty() { return Subtotal { count, room: :whole(names) } }

  // Failing a frame, the words that vary ahead of the count are taken to come from the name.
  :around(head, tail) = learned else return Subtotal { count }
  end = min(count_at, tokens.size - tail.size)
  if end <= head.size { return Subtotal { count } }
  Subtotal { count, room: :part(significant_words(tokens[head.size..end])) }
}
