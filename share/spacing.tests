import ./setup { small_setup }

test "spaces stretch and shrink as far as their limits, and no further" {
  words: List<Word> = ["quoin", "ink", "mat"]
  expect justify(small_setup(), words) == :fits([4, 4])
  expect justify(Setup { ..small_setup(), line_width: 31 }, words) == :too_short(1)
  expect justify(Setup { ..small_setup(), line_width: 26 }, words) == :fits([2, 2])
  expect justify(Setup { ..small_setup(), line_width: 25 }, words) == :too_long(1)
}

test "when the spaces can't be equal, the wider ones come first" {
  expect justify(small_setup(), ["a", "ink", "ink", "press"]) == :fits([3, 3, 2])
}

test "a word by itself has to fill the width" {
  expect justify(small_setup(), ["letterpressmen"]) == :fits([])
  expect justify(small_setup(), ["galley"]) == :too_short(18)
}

test "an empty line is short by the whole width" {
  expect justify(small_setup(), []) == :too_short(30)
}
