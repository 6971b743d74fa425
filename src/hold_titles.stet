// Sees that a column of holds gets its whole title, so that no hold under it is missed.
import ./marks { BadMarks, Sample }
import ./policy { Policy, says_no }
import ./spans { Span, Word, text_of, words_of }
import ./wording { plain_words }

// Only one row gives the column names, so the HOLD of "HOLD" over "UNTIL" would be missed.
pub fn refuse_if_split(samples: [Sample], names: Sample) {
  if samples.any(sample => sample.kind is :columns) { return }
  for at, sample in samples {
    // The names may be marked on several pages.
    is_beside_names = [at - 1, at + 1].any(next => samples.get(next)?.text == names.text)
    if is_beside_names and sample.kind is :page and may_title_holds(sample.text) {
      fail BadMarks {
        message: "line {sample.row} may be part of the title of a column of holds: "
          + "put the whole column names on one row marked 'columns'",
      }
    }
  }
}

// "HELD" is no hold phrase by itself, but the rest of one may be on the other line.
fn may_title_holds(line: Str) -> Bool {
  Policy().mentions_hold(line) or plain_words(line).has("HELD")
}

// A column of holds may be empty in every sample, or have only a "Y" under the "ON" of "ON HOLD".
// So its whole title is found, to show its width as underlining would.
pub fn find_spans(heading: [Word], below: [Word], animals: [Sample]) -> List<Span> {
  var titles = List<Span>()
  for first in 0..heading.size {
    size = hold_phrase_size(heading[first..]) else continue
    var start = first, last = first + size - 1
    if not heading[start].span.through(heading[last].span).has_under(below) {
      while start > 0 and extends_title(heading[start], heading[start - 1], below, animals) {
        start -= 1
      }

      while last + 1 < heading.size
          and extends_title(heading[last], heading[last + 1], below, animals) {
        last += 1
      }
    }

    titles.push(heading[start].span.through(heading[last].span))
  }

  titles
}

// How many words there are in the hold phrase that these begin with, if they do.
fn hold_phrase_size(words: [Word]) -> Int? {
  usual = Policy()
  for size in 1..=words.size {
    if size > 1 and not words[size - 2].span.adjoins(words[size - 1].span) { return none }
    if usual.mentions_hold(text_of(words[..size])) {
      return if usual.mentions_hold(text_of(words[1..size])) { none } else { size }
    }
  }

  none
}

// Until it reaches some cells, a title takes in each word under which an animal has a blank or a
// "no". If that's wrong it withholds cards, where leaving the word out would hide holds.
fn extends_title(edge: Word, next: Word, below: [Word], animals: [Sample]) -> Bool {
  edge.span.adjoins(next.span) and not edge.span.has_under(below) and animals.any(animal => {
    not next.span.has_under(words_of(animal.text).filter(word => not says_no(word.text)))
  })
}
