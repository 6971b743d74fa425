// Learns the fixed features of every kind of line but an animal's: its wording and its indent.
import unicode
import ./marks { Kind, Sample }
import ./printout
import ./wording { Symbol, Wording, short_label_size }

// Which numbers a pattern stands for. Filler such as "HOLDS: 0" mustn't stand for "HOLDS: 1", as
// "PAGE 1" does for "PAGE 2". So its zero is one more fixed feature.
table Numbers | fixed_features: Int | shown_as: Str {
  varying     | 0                   | wording.any_number
  lone_zero   | 1                   | "0"
}

fn Numbers.in_sample(sample: Sample) -> Numbers {
  if sample.kind is :page and has_lone_zero(sample.text) { :lone_zero } else { :varying }
}

fn Numbers.fit(self, text: Str) -> Bool { self is :varying or has_lone_zero(text) }

fn has_lone_zero(text: Str) -> Bool {
  wording.tokens(text).filter(token => token.symbol is :number) is [only] and only.to_int() == 0
}

pub type Pattern {
  pub readonly kind: Kind,
  pub readonly wording: Wording,
  numbers: Numbers,
  indents: List<Int>,  // Each that a sample had.
  wide_gaps: Int,      // The most that any sample had.
}

// This is none if the samples differ, as centered lines do.
pub fn Pattern.indent(self) -> Int? {
  if @indents is [only] { only } else { none }
}

// A kind can have several patterns, as a page has a title, column names and a footer.
pub fn learn(samples: [Sample]) -> List<Pattern> {
  var patterns = List<Pattern>()
  for sample in samples {
    if sample.kind is not :animal { absorb(edit patterns, Pattern.of(sample)) }
  }

  patterns
}

// The signs that begin a marked hold and no marked note.
pub fn hold_signs(samples: [Sample]) -> Set<Char> {
  first_signs(samples, :hold).difference(first_signs(samples, :note))
}

fn first_signs(samples: [Sample], kind: Kind) -> Set<Char> {
  marked = samples.filter(sample => sample.kind == kind)
  Set.of(marked.filter_map(sample => wording.first_sign(sample.text)))
}

fn absorb(edit patterns: List<Pattern>, take new: Pattern) {
  for edit known in patterns {
    if known.merged_with(new) is some(merged) {
      known = merged
      return
    }
  }

  patterns.push(new)
}

fn Pattern.of(sample: Sample) -> Pattern {
  line = wording.symbols(sample.text)
  signs = line.find_where(symbol => symbol is not :sign(_)) else line.size
  learned: Wording = match sample.kind {
    :room | :hold => :around(copy line.first_items(short_label_size(line) else (signs + 1)), [])
    :note => :around(copy line.first_items(short_label_size(line) else signs), [])
    :page | :columns | :animal | :subtotal | :total => :exactly(line)
  }

  Pattern {
    kind: sample.kind.classified_as(),
    wording: learned,
    numbers: Numbers.in_sample(sample),
    indents: [printout.indent(sample.text)],
    wide_gaps: wide_gaps(sample.text),
  }
}

fn wide_gaps(text: Str) -> Int { printout.split_at_wide_gaps(text).size - 1 }

// Returns none if too little would be left to know the lines by.
fn Pattern.merged_with(self, other: Pattern) -> Pattern? {
  if @kind != other.kind or @numbers != other.numbers { return none }
  shared = @wording.shared_with(other.wording)
  has_same_indent = @indents == other.indents
  is_alike = match @kind {
    // A page heading is left out of the entries, so it has to be known by most of its words.
    :page | :columns => @wording == other.wording
      or shared.word_count() * 3 > max(@wording.word_count(), other.wording.word_count()) * 2
    :subtotal | :total => @wording == other.wording or shared.word_count() > 0
    :room => has_same_indent or not shared.fixed().is_empty()
    :note | :hold | :animal => has_same_indent and @wording == other.wording
  }

  if not is_alike { return none }
  Pattern {
    kind: @kind,
    wording: shared,
    numbers: @numbers,
    indents: @indents + other.indents.filter(indent => not @indents.has(indent)),
    wide_gaps: max(@wide_gaps, other.wide_gaps),
  }
}

// How well a line fits: 0 if it doesn't, 1 by its wording or its indent alone, and by both, 1 more
// for each fixed feature.
fn Pattern.score(self, text: Str, line: [Symbol]) -> Int {
  if not @wording.matches(line) or not @numbers.fit(text) { return 0 }
  is_in_place = @indent() is none or @indent() == printout.indent(text)
  fixed = @wording.fixed().size + @numbers.fixed_features
  if fixed > 0 {
    return if is_in_place { 1 + fixed } else { 1 }
  }

  // An indent alone mustn't take in line noise, or the columns of a smudged animal line.
  is_prose = is_mostly_words(text) and wide_gaps(text) <= max(@wide_gaps, 1)
  if is_in_place and is_prose { 1 } else { 0 }
}

fn is_mostly_words(text: Str) -> Bool {
  ink = text.char_list().filter(char => char != ' ')
  ink.count(char => char.is_digit() or unicode.is_letter(char)) * 2 >= ink.size
}

// The patterns that tie for the best fit.
pub fn best_fits(patterns: [Pattern], text: Str) -> List<read Pattern> {
  line = wording.symbols(text)
  var best = List<read Pattern>(), best_score = 1
  for pattern in patterns {
    score = pattern.score(text, line)
    if score > best_score {
      best.clear()
      best_score = score
    }

    if score == best_score { best.push(pattern) }
  }

  best
}

// Whether the line would pass for a note or a hold, at the indent that it has.
pub fn fits_remark(patterns: [Pattern], text: Str) -> Bool {
  patterns.any(pattern => {
    pattern.kind is :note | :hold
      and pattern.indent() == printout.indent(text)
      and pattern.score(text, wording.symbols(text)) > 0
  })
}

// Whether a sample of this kind begins where the line does, and stands for its numbers.
pub fn has_sample_at_indent(patterns: [Pattern], kind: Kind, text: Str) -> Bool {
  indent = printout.indent(text)
  patterns.any(pattern => {
    pattern.kind == kind and pattern.indents.has(indent) and pattern.numbers.fit(text)
  })
}

pub fn Pattern.describe(self) -> List<Text> {
  place = if @indent() is some(indent) { "column {indent + 1}" } else { "any column" }
  [@kind.name, place, @wording.describe(@numbers.shown_as)]
}
