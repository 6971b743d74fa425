// The shelter's words for "available" and for "on hold". Case and punctuation don't count.
import unicode
import ./wording { plain_words }

const usual_statuses: List<Text> = ["available", "avail", "adoptable", "available for adoption"]

// "Held" alone isn't here, because so many animals like to be.
const usual_hold_phrases: List<Text> = [
  "hold", "holds", "hld", "held for", "held until", "held pending", "quarantine", "quarantined",
  "not available", "not avail", "unavailable", "not adoptable", "not for adoption", "do not adopt",
  "adoption pending", "pending adoption", "reserved for",
]

type Phrase = List<Text>

pub type Policy { statuses: List<Phrase>, hold_phrases: List<Phrase> }

// These are added to the usual ones.
pub fn Policy.new(statuses: [Text] = [], hold_phrases: [Text] = []) -> Policy {
  Policy {
    statuses: (usual_statuses + statuses).map(status => plain_words(status)),
    hold_phrases: (usual_hold_phrases + hold_phrases).map(phrase => plain_words(phrase)),
  }
}

pub fn Policy.means_available(self, status: Str) -> Bool { @statuses.has(plain_words(status)) }

pub fn Policy.mentions_hold(self, text: Str) -> Bool {
  words = plain_words(text)
  for at in 0..words.size {
    if @hold_phrases.any(phrase => words[at..].first_items(phrase.size) == phrase) { return true }
  }

  false
}

// The start of a hold phrase, with which a line ends.
pub data BegunHold { words: Text, is_mid_word: Bool = false }

pub fn BegunHold.continued_by(self, line: Str) -> Text {
  if @is_mid_word { "{@words}{line}" } else { "{@words} {line}" }
}

// Each end of the text that may begin a hold phrase, longest first. If its last word may be cut in
// two, it comes a second time, as one that stops in the middle of a word.
pub fn Policy.begun_holds(self, text: Str) -> List<BegunHold> {
  words = plain_words(text)
  var begun = List<BegunHold>()
  for at in 0..words.size {
    if not @hold_phrases.any(phrase => is_start_of(phrase, words[at..])) { continue }
    ending = words[at..].join(" ")
    begun.push(BegunHold { words: ending })
    if unicode.upper(text.trim_suffix("-")).ends_with(words[words.size - 1]) {
      begun.push(BegunHold { words: ending, is_mid_word: true })
    }
  }

  begun
}

// The last word may be only the start of the phrase's.
fn is_start_of(phrase: [Text], words: [Text]) -> Bool {
  last = words.size - 1
  0 <= last < phrase.size
    and words[..last] == phrase[..last]
    and phrase[last].starts_with(words[last])
}

pub fn says_no(cell: Str) -> Bool {
  cell.trim_chars("-").upper_ascii() is "" | "N" | "NO" | "NONE"
}

expect Policy().means_available("Avail.")
expect not Policy().means_available(each("", "NOT AVAILABLE", "AVAILABLE SOON", "READY"))
expect Policy(["ready"]).means_available("READY")

expect Policy().mentions_hold(each("**HOLD**", "stray-hold", "Not  available yet"))
expect not Policy().mentions_hold(each("", "quiet household", "likes to be held", "court case"))
expect Policy([], ["Court case"]).mentions_hold("a court case")
expect Policy([], ["bite"]).mentions_hold(each("Bite?", "HLD", "ON HOLD"))

expect Policy().begun_holds("Bit. Do not").map(begun => begun.continued_by("X"))
  == ["DO NOT X", "DO NOTX", "NOT X", "NOTX"]

expect Policy().begun_holds("In quaran-")
  == [BegunHold { words: "QUARAN" }, BegunHold { words: "QUARAN", is_mid_word: true }]

expect Policy().begun_holds("Ward H.") == [BegunHold { words: "H" }]
expect Policy().begun_holds(each("", "Do not feed", "knot")).is_empty()
