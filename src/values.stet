// Reads what varies in a line, once its kind is known: a room's name, a note's text or a count.
import ./wording { Symbol, Token, Wording }

const decoration = ascii_set(" *=-#<>[]~_|")
const number_signs = ascii_set("<>-~#")
const separators = ascii_set(" ([,.;:/-")
const continuation_marks: List<Text> = ["CONT", "CONTD", "CONTINUED", "CONTINUES", "CONTINUATION"]

// These only say that a line is a note. Any other label, such as "DIET:", is part of what it says.
const generic_labels: List<Text> = ["NOTE", "NOTES", "MEMO", "COMMENT", "COMMENTS", "REMARKS"]

// A heading that's repeated on a new page gives the same name, with or without "(continued)".
pub fn room_name(line: Str, learned: Wording) -> Text {
  fixed = learned.fixed()

  // The label of "WARD 2: CATS" stays, since its number tells one room from another.
  has_label = fixed.has(:sign(':')) and not fixed.has(:number)
  heading = if has_label and line.cut(':') is (_, some(rest)) { rest } else { line }
  spaced = without_continuation(heading).replace("(", " (")
  name = spaced.words().filter(word => not is_continuation_mark(word)).join(" ")
  name.trim_chars(decoration)
}

// Drops an ending such as "...CONT'D" or ", continued from page 1".
fn without_continuation(heading: Str) -> Str {
  capitals = heading.upper_ascii()
  at = capitals.bytes.find_last_bytes("CON") else return heading
  if at > 0 and heading[at - 1].is_letter() { return heading }
  ending = wording.plain_words(heading[at..])
  mark = ending[..ending.find("FROM") else ending.size].join("")
  if continuation_marks.has(mark) { heading[..at].trim_end_chars(separators) } else { heading }
}

fn is_continuation_mark(word: Str) -> Bool {
  continuation_marks.has(wording.plain_words(word).join(""))
}

// Only a label or a bullet that the sample had is dropped, since a wrapped line may begin with
// anything.
pub fn remark(line: Str, learned: Wording) -> Text {
  fixed = learned.fixed()
  unlabeled = if fixed.has(:sign(':')) { after_generic_label(line) } else { none }
  signs = fixed.find_where(symbol => symbol is not :sign(_)) else fixed.size
  single_spaced(unlabeled else without_bullet(line, signs))
}

// For a line that's known by its first sign alone.
pub fn bulleted_remark(line: Str) -> Text { single_spaced(without_bullet(line, signs: 1)) }

fn single_spaced(text: Str) -> Text { text.words().list().join(" ") }

// Drops up to that many signs. One that touches a number isn't a bullet, as in "<2 years".
fn without_bullet(line: Str, signs: Int) -> Str {
  var start = 0
  for _ in 0..signs {
    at = line.skip(start, " ")
    if not decoration.has(line[at]) { break }
    start = at + wording.tokens(line[at..])[0].text.size
  }

  is_signed = 0 < start < line.size and line[start].is_digit() and number_signs.has(line[start - 1])
  line[if is_signed { start - 1 } else { start }..]
}

pub fn after_generic_label(line: Str) -> Str? {
  (label, rest) = line.cut(':')
  if generic_labels.has(label.trim_chars(decoration).upper_ascii()) { rest } else { none }
}

// As in "VET:" or "MEDICAL NOTE:", whatever the words are.
pub fn after_short_label(line: Str) -> Str? {
  (_, some(rest)) = line.cut(':') else return none
  if wording.short_label_size(wording.symbols(line)) is none { none } else { rest.trim() }
}

// As in "Note (continued from page 1):", however long it is.
pub fn after_continuation_label(line: Str) -> Str? {
  (label, some(rest)) = line.cut(':') else return none
  is_continued = wording.plain_words(label).any(word => continuation_marks.has(word))
  if is_continued { rest.trim() } else { none }
}

pub fn count(line: Str) -> Int? {
  tokens = wording.tokens(line)
  tokens[try find_count(tokens)].to_int()
}

// A room's name may have numbers too. The count is the number that's labeled as one, or else the
// first after a colon, the one that begins the line or the last.
pub fn find_count(tokens: [Token]) -> Int? {
  var numbers = List<Int>()
  for at, token in tokens {
    if token.symbol is :number and symbol_at(tokens, at + 1) != Symbol.sign(':') {
      numbers.push(at)
    }
  }

  likeliest = numbers.find_where(at => is_labeled_as_count(tokens, at))
    else numbers.find_where(at => follows_colon(tokens, at))
    else numbers.find(0)
  if likeliest is some(index) { numbers[index] } else { numbers.last() }
}

fn symbol_at(tokens: [Token], at: Int) -> Symbol? { tokens.get(at)?.symbol }

fn follows_colon(tokens: [Token], at: Int) -> Bool {
  symbol_at(tokens, at - 1) is some(:sign(':' | '='))
}

// As in "TOTAL: 4" and "4 ANIMALS", but not the first number of "101 ANIMALS: 4".
fn is_labeled_as_count(tokens: [Token], at: Int) -> Bool {
  before = symbol_at(tokens, if follows_colon(tokens, at) { at - 2 } else { at - 1 })
  if before is some(:word("TOTAL" | "SUBTOTAL" | "COUNT")) or before == wording.animals {
    return true
  }

  symbol_at(tokens, at + 1) == wording.animals and not follows_colon(tokens, at + 3)
}
