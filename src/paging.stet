// Reads what a page's heading or footer says of where the page is in the report.
import ./marks { Sample }
import ./wording { Symbol, Token }

pub data PageNumber { page: Int, out_of: Int? = none }

// What the marks show of how the pages are numbered.
pub data Numbering {
  takes_any_pair: Bool = false,  // No marked line has a plain page number, so "ELM 1 OF 3" is one.
  numbers_first_page: Bool = false,
}

pub fn Numbering.learn(samples: [Sample]) -> Numbering {
  var numbering = Numbering {
    takes_any_pair: not samples.any(sample => {
      sample.kind.classified_as() is :page and page_number(sample.text) is not none
    }),
  }

  numbering.numbers_first_page = samples.any(sample => {
    sample.kind is :page and numbering.read(sample.text)?.page == 1
  })

  numbering
}

pub fn Numbering.read(self, heading: Str) -> PageNumber? {
  if @takes_any_pair and first_pair(heading) is some(number) { return number }
  page_number(heading)
}

// Reads "PAGE 3 OF 9", "Page 3/9" and "Page No. 3", or "- 3 -" or "3 of 9" on a line by itself.
fn page_number(heading: Str) -> PageNumber? {
  tokens = significant_tokens(heading)
  is_alone = tokens.size == 1 or tokens is [_, middle, _] and middle.symbol is :word("OF")
  number_at(tokens, if is_alone { 0 } else { try find_labeled_number(tokens) })
}

// Reads the first two numbers that are joined by OF, unless they're another page's.
fn first_pair(heading: Str) -> PageNumber? {
  tokens = significant_tokens(heading)
  symbols = tokens.map(token => token.symbol)
  for at in 0..tokens.size {
    if symbols[at..] is not [:number, :word("OF"), :number, ..] { continue }
    has_label = symbols[..at].last() is some(:word("PAGE" | "PG" | "SHEET"))
    start = if has_label { at - 1 } else { at }
    if not points_elsewhere(tokens[..start]) { return number_at(tokens, at) }
  }

  none
}

fn significant_tokens(heading: Str) -> List<Token> {
  wording.tokens(heading).filter(token => {
    token.symbol is not :word("NO") and (token.symbol is not :sign(_) or token.symbol is :sign('/'))
  })
}

fn number_at(tokens: [Token], at: Int) -> PageNumber? {
  page = try tokens[at].to_int()
  if tokens[at + 1..] is [joint, last, ..] and joint.symbol is :word("OF") | :sign('/') {
    return PageNumber { page, out_of: last.to_int() }
  }

  PageNumber { page }
}

fn find_labeled_number(tokens: [Token]) -> Int? {
  for at in 1..tokens.size {
    is_labeled = tokens[at - 1].symbol is :word("PAGE" | "PG") and tokens[at].symbol is :number
    if is_labeled and not points_elsewhere(tokens[..at - 1]) { return at }
  }

  none
}

// Whether the words before "PAGE" make it another page, as "SEE" and "CONT'D ON" do.
fn points_elsewhere(before: [Token]) -> Bool {
  last = before.last() else return false
  last.symbol is :word("SEE")
    or last.symbol is :word("ON" | "FROM")
      and before.any(token => token.symbol is :word("CONT" | "CONTD" | "CONTINUED" | "CONTINUES"))
}

// What a line such as "*** END OF REPORT ***" is the end of, unless it's a page.
pub fn closed_by(text: Str) -> Symbol? {
  words = wording.symbols(text).filter(symbol => symbol is not :sign(_))
  if words is not [:word("END"), :word("OF"), ..] or words.has(:word("PAGE")) { return none }
  words[2..].first_where(word => word is not :word("THE"))
}

expect page_number(each("01/08/27 PAGE 3", "Page No. 3", "- 3 -", "PG 3  01/08/27", "PAGE 3 OF"))
  == PageNumber { page: 3 }

expect page_number(each("01/08/27 PAGE 3 OF 9", "Page 3/9")) == PageNumber { page: 3, out_of: 9 }
expect page_number(each("PRINTED 01/08/27", "CONTINUED ON NEXT PAGE")) is none
expect page_number("PAGE 1,204")?.page == 1204

expect first_pair(each("1/8/27 ELM 3 OF 9", "Elm (no. 3 of 9), copy 1 of 2"))
  == PageNumber { page: 3, out_of: 9 }

expect first_pair(each("ELM 3/9", "ELM 3", "RUN 3 AS OF 1/8/27", "SEE PAGE 3 OF 9")) is none

expect closed_by("*** END OF REPORT ***") == Symbol.word("REPORT")
expect closed_by(each("End of list", "End of the list")) == Symbol.word("LIST")
expect closed_by(each("END OF PAGE 3", "WEST END SHELTER", "")) is none
