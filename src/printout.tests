fn texts(bytes: [u8]) -> List<Text> { read(bytes).map(line => line.text) }

expect texts("").is_empty()
expect texts("\u{feff}a  \r\n\r\n b\r\n\u{1a}") == ["a", "", " b"]
expect texts("é\tb\tc") == ["é       b       c"]
expect texts("a\u{1b}[2J\rb") == ["a\u{fffd}[2J\u{fffd}b"]
expect texts(['a', 0xff]) == ["a\u{fffd}"]

test "a form feed is a line of its own, and leaves the file's line numbers alone" {
  expect read("a\u{c}b\n\u{c}c") == [
    PrintedLine { number: 1, text: "a" },
    PrintedLine { number: 1, text: "", is_form_feed: true },
    PrintedLine { number: 1, text: "b" },
    PrintedLine { number: 2, text: "", is_form_feed: true },
    PrintedLine { number: 2, text: "c" },
  ]
}

expect split_at_wide_gaps("    his  lead    adopt       now") == ["his  lead", "adopt", "now"]
expect split_at_wide_gaps("his   \u{a0}   lead") == ["his", "lead"]
