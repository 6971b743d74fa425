// Reads what a page's heading or footer says of where the page is in the report.
import ./wording { plain_words }

pub data PageNumber { page: Int, out_of: Int? = none }

// Reads "PAGE 3 OF 9", "Page 3/9", "Page No. 3" and "- 3 -".
pub fn page_number(heading: Str) -> PageNumber? {
  tokens = wording.tokens(heading).filter(token => {
    token.symbol is not :word("NO") and (token.symbol is not :sign(_) or token.symbol is :sign('/'))
  })

  if tokens is [only] { return PageNumber { page: try only.to_int() } }
  label = try tokens.find_where(token => token.symbol is :word("PAGE" | "PG"))
  page = try (try tokens.get(label + 1)).to_int()
  if tokens[label + 2..] is [joint, last, ..] and joint.symbol is :word("OF") | :sign('/') {
    return PageNumber { page, out_of: last.to_int() }
  }

  PageNumber { page }
}

// As in "*** END OF REPORT ***", but not "END OF PAGE 3".
pub fn is_closing_line(text: Str) -> Bool {
  words = plain_words(text)
  words.first_items(2) == ["END", "OF"] and not words.has("PAGE")
}

expect page_number(each("01/08/27 PAGE 3", "Page No. 3", "- 3 -", "PG 3  01/08/27", "PAGE 3 OF"))
  == PageNumber { page: 3 }

expect page_number(each("01/08/27 PAGE 3 OF 9", "Page 3/9")) == PageNumber { page: 3, out_of: 9 }
expect page_number(each("PRINTED 01/08/27", "CONTINUED ON NEXT PAGE")) is none
expect page_number("PAGE 1,204")?.page == 1204

expect is_closing_line(each("*** END OF REPORT ***", "End of list"))
expect not is_closing_line(each("END OF PAGE 3", "WEST END SHELTER", ""))
