// What a line is worth.
import ./letters { Word }

pub data Score { for_words: Size, for_spacing: Size }

pub fn Score.total(self) -> Int { @for_words + @for_spacing }

pub fn word_points(word: Word) -> Size { word.size * word.size }

// One space has nothing to be even with, so this takes at least two.
pub fn is_even(spaces: [Int]) -> Bool { spaces.size >= 2 and spaces.min() == spaces.max() }

// A word that's been used, in an earlier line or earlier in this one, scores nothing. Otherwise
// everyone would set the best line over and over.
pub fn new_words(words: [Word], used: [Word]) -> List<Word> {
  var found = List<Word>()
  for word in words {
    if not used.has(word) and not found.has(word) { found.push(word) }
  }

  found
}

pub fn score(words: [Word], spaces: [Int], used: [Word]) -> Score {
  for_words = new_words(words, used).sum(word => word_points(word))
  Score { for_words, for_spacing: if is_even(spaces) { for_words / 2 } else { 0 } }
}

test "a word scores its length times itself" {
  expect score(["a", "ink", "galley"], [3, 2], []) == Score { for_words: 46, for_spacing: 0 }
}

test "equal spaces earn half as much again, rounded down" {
  expect score(["quoin", "ink", "mat"], [4, 4], []) == Score { for_words: 43, for_spacing: 21 }
}

test "a line needs two spaces to be even" {
  expect score(["galley", "press"], [4], []).for_spacing == 0
  expect score(["letterpressmen"], [], []).for_spacing == 0
}

test "a word scores only once" {
  expect score(["ink", "ink", "mat", "type"], [2, 2, 2], ["type"]).total() == 18 + 9
}
