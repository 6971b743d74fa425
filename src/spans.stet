// The words of a line, and where each one lies across the page.

// Positions count characters from 0, and `end` is the first one after.
pub data Span { start: Int, end: Int }

pub fn Span.overlaps(self, other: Span) -> Bool { other.start < @end and @start < other.end }

pub fn Span.has_under(self, words: [Word]) -> Bool { words.any(word => @overlaps(word.span)) }

// Whether just one place lies between the two, in either order.
pub fn Span.adjoins(self, other: Span) -> Bool {
  @end + 1 == other.start or other.end + 1 == @start
}

// From the start of this one to the end of the other.
pub fn Span.through(self, last: Span) -> Span { Span { start: @start, end: last.end } }

pub data Word { text: Text, span: Span, is_after_bar: Bool }

// Some reports rule their columns with bars, which part two words and belong to neither.
pub fn words_of(line: Str) -> List<Word> {
  var words = List<Word>(), is_after_bar = false
  for at, char in line.char_list() {
    if char is ' ' | '|' {
      is_after_bar = char == '|'
      continue
    }

    if words.last()?.span.end != at {
      words.push(Word { text: "", span: Span { start: at, end: at }, is_after_bar })
    }

    edit word = words[words.size - 1]
    word.text.push_char(char)
    word.span.end = at + 1
  }

  words
}

pub fn Word.is_one_space_after(self, earlier: Word) -> Bool {
  earlier.span.adjoins(@span) and not @is_after_bar
}

pub fn text_of(words: [Word]) -> Text { words.map(word => word.text).join(" ") }
