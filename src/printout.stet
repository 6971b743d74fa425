// Turns the bytes that were sent to a printer into the lines that it would print.

const tab_width = 8
const form_feed = '\u{c}'

// Stands for a control character, or for bytes that aren't UTF-8.
const damage: Char = '\u{fffd}'

pub data PrintedLine {
  number: Int,  // The line of the file, from 1. A form feed can split one into several.
  text: Text,
  is_form_feed: Bool = false,
}

pub fn read(bytes: [u8]) -> List<PrintedLine> {
  decoded = bytes.utf8_lossy()
  var lines = List<PrintedLine>()

  // DOS ends a file with Ctrl-Z.
  for index, line in decoded.trim_suffix("\u{1a}").lines() {
    parts = line.split(form_feed).list()
    for at, part in parts {
      if at > 0 {
        lines.push(PrintedLine { number: index + 1, text: "", is_form_feed: true })
      }

      if parts.size > 1 and part.is_blank() { continue }
      lines.push(PrintedLine { number: index + 1, text: as_printed(part) })
    }
  }

  lines
}

// Makes each character take one column, and the text safe to show on a terminal.
pub fn as_printed(line: Str) -> Text {
  var text = "", column = 0
  for char in line.trim_end().chars {
    if char == '\t' {
      spaces = tab_width - column % tab_width
      text.add(" ".repeat(spaces))
      column += spaces
    } else {
      text.push_char(if char.is_unsafe_to_print() { damage } else { char })
      column += 1
    }
  }

  text
}

pub fn indent(text: Str) -> Int { text.size - text.trim_start().size }

// A wide gap is three or more spaces, which a row of columns has and a sentence seldom does.
pub fn split_at_wide_gaps(text: Str) -> List<Str> {
  text.split_text("   ").filter_map(part => if part.is_blank() { none } else { part.trim() })
}

pub fn is_damaged(text: Str) -> Bool { text.contains("{damage}") }
