// Reading a type case, which is a count of each letter that's free to use.
import ./letters { Letter, Word, alphabet, letter_count, needed, occurrences }
import ./setup { Setup, Supply }
import ./wording

pub type Counts = List<Int> where it.size == letter_count

pub data Shortage { letter: Letter, wanted: Int, left: Int }

// A change that the host made in the case. `number` counts a shop's changes, from 1.
pub data SupplyChange { number: Int, page: Int, letter: Letter, was: Supply, now: Supply }

pub fn full(setup: Setup) -> Counts { setup.sorts.map(sort => Int(sort.supply)) }

// The letters that the case has too few of to set these words.
pub fn shortages(in_case: Counts, words: [Word]) -> List<Shortage> {
  claim result.is_empty()
    == (every letter in 0..letter_count { occurrences(words, letter) <= in_case[letter] })
  claim every it in result {
    it.wanted == occurrences(words, it.letter)
      and it.left == in_case[it.letter]
      and it.wanted > it.left
  }

  var found = List<Shortage>()
  for letter in 0..letter_count {
    wanted = needed(words, letter)
    if wanted > in_case[letter] {
      found.push(Shortage { letter, wanted, left: in_case[letter] })
    }
  }

  found
}

// Says what's missing, as in "1 more q and 2 more e".
pub fn describe(missing: [Shortage]) -> Text {
  wording.listed(missing.map(it => "{it.wanted - it.left} more {letters.name(it.letter)}"))
}

pub type Stock = plenty | short | out | never_cast

pub fn stock(left: Int, supply: Int) -> Stock {
  claim (result is :never_cast) == (supply == 0)
  claim (result is :out) == (supply != 0 and left == 0)
  claim if supply > 0 and left > 0 { (result is :short) == (left <= supply / 3) }

  if supply == 0 { return :never_cast }
  if left == 0 { return :out }
  if left * 3 <= supply { :short } else { :plenty }
}

test "a letter runs short at a third of its supply" {
  expect [9, 4, 3, 1, 0].map(left => stock(left, 9)) == [:plenty, :plenty, :short, :short, :out]
  expect stock(1, 1) == :plenty and stock(0, 0) == :never_cast
}

test "a shortage counts a letter across all the words" {
  one_of_each: Counts = List.filled(letter_count, 1)
  expect shortages(one_of_each, ["ink", "mat"]).is_empty()
  expect shortages(one_of_each, ["a", "mat"]) == [Shortage { letter: 0, wanted: 2, left: 1 }]
}

expect describe([
  Shortage { letter: 16, wanted: 1, left: 0 },
  Shortage { letter: 4, wanted: 5, left: 3 },
]) == "1 more q and 2 more e"
