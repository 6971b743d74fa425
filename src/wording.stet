// The words of a line, apart from the numbers, dates, spacing and case that vary between printings.
import unicode

pub type Symbol = word(Text) | number | calendar | sign(Char)

pub data Token { symbol: Symbol, text: Str }

// `around` matches any line that begins with its head and ends with its tail.
pub type Wording = exactly(List<Symbol>) | around(head: List<Symbol>, tail: List<Symbol>)

const calendar_names = """
  MONDAY TUESDAY WEDNESDAY THURSDAY FRIDAY SATURDAY SUNDAY MON TUE TUES WED THU THUR THURS FRI SAT
  SUN JANUARY FEBRUARY MARCH APRIL MAY JUNE JULY AUGUST SEPTEMBER OCTOBER NOVEMBER DECEMBER
  JAN FEB MAR APR JUN JUL AUG SEP SEPT OCT NOV DEC AM PM
  """
const calendar_words: Set<Text> = Set.of(calendar_names.words().map(word => "{word}"))

// A colon that comes later than this is part of a sentence, and doesn't end a label.
const max_short_label_words = 3

type Run = letters | digits | repeated(Char)

fn run_of(char: Char) -> Run {
  if char.is_digit() {
    :digits
  } else if unicode.is_letter(char) {
    :letters
  } else {
    :repeated(char)
  }
}

// A number such as 1,204 is one run.
fn run_size(text: Str, run: Run) -> Int {
  is_number = run is :digits
  (whole, _) =
    unicode.split_prefix_where(text, char => run_of(char) == run or is_number and char == ',')
  if is_number { whole.trim_suffix(",").size } else { whole.size }
}

// A subtotal may read "1 ANIMAL" or "2 ANIMALS".
pub const animals: Symbol = :word("ANIMAL(S)")

fn word_symbol(word: Str) -> Symbol {
  if word is "ANIMAL" | "ANIMALS" { return animals }
  if calendar_words.has(word) { :calendar } else { :word(word) }
}

pub fn tokens(line: Str) -> List<Token> {
  var found = List<Token>(), rest = line.trim_start()
  while rest.decode_char(0) is some((first, _)) {
    run = run_of(first)
    text = rest[..run_size(rest, run)]
    symbol: Symbol = match run {
      :digits => :number
      :repeated(char) => :sign(char)
      :letters => word_symbol(unicode.upper(text))
    }

    found.push(Token { symbol, text })
    rest = rest[text.size..].trim_start()
  }

  found
}

pub fn Token.to_int(self) -> Int? { @text.replace(",", "").to_int() }

pub fn symbols(line: Str) -> List<Symbol> { tokens(line).map(token => token.symbol) }

// The sign that the line begins with, if it doesn't begin with a word or a number.
pub fn first_sign(line: Str) -> Char? {
  (first, _) = try line.trim_start().decode_char(0)
  if run_of(first) is :repeated(sign) { sign } else { none }
}

// How many symbols there are in a label such as "** MEDICAL HOLD:", if the line begins with one.
pub fn short_label_size(line: [Symbol]) -> Int? {
  colon = try line.find(:sign(':'))
  words = line[..colon].count(symbol => symbol is not :sign(_))
  if words <= max_short_label_words { colon + 1 } else { none }
}

// The runs of letters and digits, in capitals.
pub fn plain_words(text: Str) -> List<Text> {
  unicode
    .split_where(text, char => run_of(char) is :repeated(_))
    .filter(word => not word.is_empty())
    .map(word => unicode.upper(word))
}

pub fn Wording.matches(self, line: [Symbol]) -> Bool {
  match self {
    :exactly(all) => line == all
    :around(head, tail) => line.size >= head.size + tail.size
      and line.first_items(head.size) == head
      and line.last_items(tail.size) == tail
  }
}

pub fn Wording.fixed(self) -> List<Symbol> {
  match self {
    :exactly(all) => all
    :around(head, tail) => head + tail
  }
}

pub fn Wording.word_count(self) -> Int { @fixed().count(symbol => symbol is :word(_)) }

fn Wording.ends(self) -> ([Symbol], [Symbol]) {
  match self {
    :exactly(all) => (all, all)
    :around(head, tail) => (head, tail)
  }
}

fn common_start(a: [Symbol], b: [Symbol]) -> Int {
  var size = 0
  while size < a.size and size < b.size and a[size] == b[size] { size += 1 }
  size
}

// Keeps what the two have in common at each end, so that it matches whatever either of them does.
pub fn Wording.shared_with(self, other: Wording) -> Wording {
  if self == other { return self }
  (head, tail) = @ends()
  (other_head, other_tail) = other.ends()
  head_size = common_start(head, other_head)

  // The head and the tail mustn't overlap in the shorter line.
  room_left = min(@fixed().size, other.fixed().size) - head_size
  tail_size = min(common_start(tail.reversed(), other_tail.reversed()), room_left)
  :around(copy head.first_items(head_size), copy tail.last_items(tail_size))
}

pub const any_number = "<number>"

fn Symbol.describe(self, number: Str) -> Text {
  match self {
    :word(word) => word
    :number => number
    :calendar => "<date>"
    :sign(char) => "{char}"
  }
}

// `number` is what stands for each number.
pub fn Wording.describe(self, number: Str = any_number) -> Text {
  shown: List<Symbol> = match self {
    :exactly(all) => all
    :around(head, tail) => head + [Symbol.sign('…')] + tail
  }

  shown.map(symbol => symbol.describe(number)).join(" ")
}
