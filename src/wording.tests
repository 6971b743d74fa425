fn exact(line: Str) -> Wording { :exactly(symbols(line)) }

expect exact("** Run Fri 8 Jan, café").describe() == "* RUN <date> <number> <date> , CAFÉ"
expect exact("Run Fri 8 Jan  Page 9").matches(symbols("RUN MON 11 OCT PAGE 10"))
expect exact("TOTAL: 9").matches(symbols("TOTAL: 1,204"))
expect exact("3 animals").matches(symbols("1 animal"))
expect not exact("PAGE 1").matches(symbols("PAGE 1 HOLD"))

expect exact("TOTAL DOGS: 4").shared_with(exact("TOTAL OLD CATS: 12")).describe()
  == "TOTAL … : <number>"

expect not Wording.around(symbols("A"), symbols("A")).matches(symbols("A"))

type Word = a | b

fn line_of(words: [Word]) -> Text { words.map(word => word.name).join(" ") }

test "a shared wording matches every line that it came from" (
  first: List<Word>,
  others: List<List<Word>>,
) {
  var shared = exact(line_of(first))
  for other in others { shared = shared.shared_with(exact(line_of(other))) }
  for words in others + [first] { expect shared.matches(symbols(line_of(words))) }
}
