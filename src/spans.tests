test "a word's place counts characters, and a bar is no part of it" {
  expect words_of(" ZOË|3Y | N").map(word => (word.text[..], word.span.start, word.span.end))
    == [("ZOË", 1, 4), ("3Y", 5, 7), ("N", 10, 11)]
}

test "a bar between two words is a gap of one place, but isn't a space" {
  (gap, adjoins, is_one_space) =
    each((" ", true, true), ("|", true, false), ("  ", false, false), ("| ", false, false))
  words = words_of("3Y{gap}N")
  expect words[0].span.adjoins(words[1].span) == adjoins
  expect words[1].span.adjoins(words[0].span) == adjoins
  expect words[1].is_one_space_after(words[0]) == is_one_space
}

test "two spans overlap just if they share a place" {
  start = each(0..8)
  expect Span { start: 3, end: 5 }.overlaps(Span { start, end: start + 2 }) == (start is 2..=4)
}
