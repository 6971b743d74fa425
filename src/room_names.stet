// A room's name, and how to tell that two printings of it mean the same room.
import unicode
import ./wording { Token }

// Two names are the same room's if their `words` are equal. `text` is only for showing.
pub type RoomName { pub readonly text: Text, pub readonly words: List<Text> }

pub fn RoomName.new(text: Str) -> RoomName {
  RoomName { text, words: significant_words(wording.tokens(text)) }
}

// Punctuation doesn't count, but for the plus that tells "FIV+" from "FIV".
pub fn is_significant(token: Token) -> Bool {
  token.symbol is not :sign(_) or token.symbol is :sign('+')
}

pub fn significant_words(tokens: [Token]) -> List<Text> {
  tokens.filter(is_significant).map(token => unicode.upper(token.text))
}

expect RoomName(each("DOG RUN 1", "Dog Run 1", "dog-run #1", "DOG  RUN1.")).words
  == ["DOG", "RUN", "1"]

expect RoomName("Café").words == RoomName("CAFÉ").words
expect RoomName("RUN 1").words != RoomName(each("RUN 10", "RUN 1A", "RUN", "RUN 1+")).words
expect RoomName("RUN 1-2").words != RoomName("RUN 12").words
