// Finds which marked line has the column names.
import unicode
import ./marks { Sample }
import ./spans { Word, words_of }

// The line marked `columns`, or else the page heading whose words line up best with the details.
pub fn find(samples: [Sample], details: [Word]) -> Sample? {
  starts = Set.of(details.map(word => word.span.start))
  ends = Set.of(details.map(word => word.span.end))
  var best: Sample? = none, best_score = 0
  for sample in samples {
    words = words_of(sample.text)
    names = words.filter(word => word.text.char_list().any(unicode.is_letter))
    if names.is_empty() { continue }
    if sample.kind is :columns { return sample }

    // A title may line up by chance, but its date or page number gives it away.
    if sample.kind is not :page or words.any(word => word.text[0].is_digit()) { continue }
    aligned = names.count(word => starts.has(word.span.start) or ends.has(word.span.end))
    score = aligned - (words.size - aligned)
    if aligned > 1 and aligned * 3 >= words.size * 2 and score > best_score {
      best = sample
      best_score = score
    }
  }

  best
}
