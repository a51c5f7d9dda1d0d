// What a line is worth.
import ./letters { Word }

pub data Score { for_words: Size, for_spacing: Size }

pub fn Score.total(self) -> Int { @for_words + @for_spacing }

// The rules that the claims go by. They're kept apart from the code below, which they check.
pub spec fn is_fair(score: Score, words: [Word], spaces: [Int], used: [Word]) -> Bool {
  has_even_spaces = spaces.size >= 2 and spaces.all(space => space == spaces[0])

  score.for_words == worth(words, used)
    and score.for_spacing == if has_even_spaces { score.for_words / 2 } else { 0 }
}

// A word scores its length times itself, unless it's been used or comes earlier in the line.
pub spec fn worth(words: [Word], used: [Word]) -> Int {
  claim result >= 0

  last = words.last() else return 0
  earlier = words[..words.size - 1]
  worth(earlier, used) + if used.has(last) or earlier.has(last) { 0 } else { last.size * last.size }
}

pub fn word_points(word: Word) -> Size { word.size * word.size }

// One space has nothing to be even with, so this takes at least two.
pub fn is_even(spaces: [Int]) -> Bool { spaces.size >= 2 and spaces.min() == spaces.max() }

// A word that's been used, in an earlier line or earlier in this one, scores nothing. Otherwise
// everyone would set the best line over and over.
pub fn new_words(words: [Word], used: [Word]) -> List<Word> {
  claim result.sum(word_points) == worth(words, used)
  claim every word in result { words.has(word) and not used.has(word) }

  var found = List<Word>()
  for at, word in words {
    invariant every other: Word {
      found.has(other) == (words[..at].has(other) and not used.has(other))
    }

    if not used.has(word) and not found.has(word) { found.push(word) }
  }

  found
}

pub fn score(words: [Word], spaces: [Int], used: [Word]) -> Score {
  claim is_fair(result, words, spaces, used)

  // Nobody earns anything by setting the same words again.
  claim if words.all(word => used.has(word)) { result.total() == 0 }

  // Nor does a new word go unpaid.
  claim every word in words { used.has(word) or result.total() >= word.size * word.size }

  for_words = new_words(words, used).sum(word => word_points(word))
  Score { for_words, for_spacing: if is_even(spaces) { for_words / 2 } else { 0 } }
}

test "a word scores its length times itself" {
  expect score(["a", "ink", "galley"], [3, 2], []) == Score { for_words: 46, for_spacing: 0 }
}

test "equal spaces earn half as much again, rounded down" {
  expect score(["quoin", "ink", "mat"], [4, 4], []) == Score { for_words: 43, for_spacing: 21 }
}

test "a line needs two spaces to be even" {
  expect score(["galley", "press"], [4], []).for_spacing == 0
  expect score(["letterpressmen"], [], []).for_spacing == 0
}

test "a word scores only once" {
  expect score(["ink", "ink", "mat", "type"], [2, 2, 2], ["type"]).total() == 18 + 9
}
