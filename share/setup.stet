// What a host decides before a page. Every width is in the same units.
import ./letters { Letter, Word, letter_count }

pub const most_words = 1_000

// A form shows the message that follows each `where`.
pub type LetterWidth = Int where 1 <= it <= 20, "Choose a width from 1 to 20."
pub type Supply = Int where 0 <= it <= 99, "Choose a supply from 0 to 99."
pub type LineWidth = Int where 10 <= it <= 300, "Choose a width from 10 to 300."
pub type SpaceWidth = Int where 1 <= it <= 30, "Choose a width from 1 to 30."
pub type PageLength = Int where 1 <= it <= 60, "Choose from 1 to 60 lines."
pub type PageCount = Int where 1 <= it <= 9, "Choose from 1 to 9 pages."
pub type Allowance = Int where 1 <= it <= 9, "Choose from 1 to 9 lines."

// A sort is a printer's word for the metal type of one letter.
pub data Sort { width: LetterWidth, supply: Supply }

pub type Sorts = List<Sort> where it.size == letter_count, "Give a width and a supply for a to z."
pub type WordList = List<Word> where 1 <= it.size <= most_words

pub data Setup {
  words: WordList,
  sorts: Sorts,
  line_width: LineWidth,
  min_space: SpaceWidth,
  max_space: SpaceWidth,
  page_length: PageLength,
  allowance: Allowance,     // how many lines each printer may have waiting
  is_shared: Bool = false,  // whether the lines are shared out
} where min_space <= max_space

pub fn Setup.word_width(self, word: Word) -> Int {
  word.bytes.sum(byte => Int(@sorts[Int(byte) - 'a'].width))
}

// The width of the words' letters, without any spaces.
pub fn Setup.type_width(self, words: [Word]) -> Int { words.sum(word => @word_width(word)) }
