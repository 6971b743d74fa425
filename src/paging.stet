// Reads what a page's heading or footer says of where the page is in the report.
import ./wording { Symbol, Token }

pub data PageNumber { page: Int, out_of: Int? = none }

// Reads "PAGE 3 OF 9", "Page 3/9" and "Page No. 3", or "- 3 -" or "3 of 9" on a line by itself.
pub fn page_number(heading: Str) -> PageNumber? {
  tokens = wording.tokens(heading).filter(token => {
    token.symbol is not :word("NO") and (token.symbol is not :sign(_) or token.symbol is :sign('/'))
  })

  is_alone = tokens.size == 1 or tokens is [_, middle, _] and middle.symbol is :word("OF")
  at = if is_alone { 0 } else { try find_labeled_number(tokens) }
  page = try tokens[at].to_int()
  if tokens[at + 1..] is [joint, last, ..] and joint.symbol is :word("OF") | :sign('/') {
    return PageNumber { page, out_of: last.to_int() }
  }

  PageNumber { page }
}

fn find_labeled_number(tokens: [Token]) -> Int? {
  for at in 1..tokens.size {
    is_labeled = tokens[at - 1].symbol is :word("PAGE" | "PG") and tokens[at].symbol is :number
    if is_labeled and not points_elsewhere(tokens[..at - 1]) { return at }
  }

  none
}

// Whether the words before "PAGE" make it another page, as "SEE" and "CONT'D ON" do.
fn points_elsewhere(before: [Token]) -> Bool {
  last = before.last() else return false
  last.symbol is :word("SEE")
    or last.symbol is :word("ON" | "FROM")
      and before.any(token => token.symbol is :word("CONT" | "CONTD" | "CONTINUED" | "CONTINUES"))
}

// What a line such as "*** END OF REPORT ***" is the end of, unless it's a page.
pub fn closed_by(text: Str) -> Symbol? {
  words = wording.symbols(text).filter(symbol => symbol is not :sign(_))
  if words is not [:word("END"), :word("OF"), ..] or words.has(:word("PAGE")) { return none }
  words[2..].first_where(word => word is not :word("THE"))
}

expect page_number(each("01/08/27 PAGE 3", "Page No. 3", "- 3 -", "PG 3  01/08/27", "PAGE 3 OF"))
  == PageNumber { page: 3 }

expect page_number(each("01/08/27 PAGE 3 OF 9", "Page 3/9")) == PageNumber { page: 3, out_of: 9 }
expect page_number(each("PRINTED 01/08/27", "CONTINUED ON NEXT PAGE")) is none
expect page_number("PAGE 1,204")?.page == 1204

expect closed_by("*** END OF REPORT ***") == Symbol.word("REPORT")
expect closed_by(each("End of list", "End of the list")) == Symbol.word("LIST")
expect closed_by(each("END OF PAGE 3", "WEST END SHELTER", "")) is none
