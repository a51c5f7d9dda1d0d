// A small setup whose sums can be done by hand. An i is 1 wide, an m is 4, and the rest are 2.
// There's one q, and nine of everything else. So "quoin ink mat" has 22 units of type, and two
// spaces of 4.
pub fn small_setup() -> Setup {
  var sorts = List.filled(letter_count, Sort { width: 2, supply: 9 })
  sorts['i' - 'a'].width = 1
  sorts['m' - 'a'].width = 4
  sorts['q' - 'a'].supply = 1
  Setup {
    words: ["a", "ink", "mat", "type", "quad", "quoin", "press", "galley", "letterpressmen"],
    sorts,
    line_width: 30,
    min_space: 2,
    max_space: 4,
    page_length: 4,
    allowance: 2,
  }
}

test "a word is as wide as its letters" {
  expect small_setup().word_width("ink") == 5 and small_setup().word_width("mat") == 8
  expect small_setup().type_width(["quoin", "ink", "mat"]) == 22
}
