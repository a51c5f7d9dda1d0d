// Letters, and the words that are made of them.

pub const letter_count = 26
pub const longest_word = 20

// A letter's place in the alphabet, counting from 0 for a.
pub type Letter = Int where 0 <= it < letter_count

pub type Word = Text where 1 <= it.size <= longest_word and it.bytes.all(byte => 'a' <= byte <= 'z')

pub const alphabet: List<Letter> = List.filled_by(letter_count, place => place)

pub fn name(letter: Letter) -> Text { "{Char(u8(letter) + 'a')}" }

pub fn spell(word: Word) -> List<Letter> { word.bytes.map(byte => Int(byte) - 'a') }

// How many pieces of this letter it takes to set the words.
pub fn needed(words: [Word], letter: Letter) -> Int {
  claim result == occurrences(words, letter) and result >= 0

  words.sum(word => word.bytes.count(byte => Int(byte) - 'a' == letter))
}

// What the claims mean by a count of letters. It's kept apart from `needed`, which it checks.
pub spec fn occurrences(words: [Word], letter: Int) -> Int {
  words.sum(word => word.bytes.count(byte => Int(byte) - 97 == letter))
}

expect name(0) == "a" and name(25) == "z"
expect spell("zab") == [25, 0, 1]
expect needed(["banana", "and"], 0) == 4 and needed(["banana", "and"], 25) == 0
expect Word.of(each("", "Ink", "two words", "café", "a".repeat(21))) is none
