// The claims about joining take `fingerprint` and `new_code` on trust, so these test them.

test "a code that's wrong, short or long by one symbol isn't taken for the real one" {
  code = "7KQ2M-XD9HT"
  var seen = Set.of([fingerprint(code)])
  for at in 0..code.size {
    if code[at] == '-' { continue }
    expect seen.add(fingerprint("{code[..at]}{code[at + 1..]}"))
    for symbol in symbols.bytes {
      if symbol == code[at] { continue }
      expect seen.add(fingerprint("{code[..at]}{Char(symbol)}{code[at + 1..]}"))
    }
  }

  for symbol in symbols.chars { expect seen.add(fingerprint("{code}{symbol}")) }
}

test "each of a new code's ten places can be any of 32 symbols" {
  drawn = List.filled_by(1_000, _ => new_code())
  expect Set.of(drawn).size == 1_000
  expect drawn.all(code => code.size == 11 and code[5] == '-' and code[..5] != code[6..])
  for at in 0..11 {
    if at != 5 { expect Set.of(drawn.map(code => code[at])).size == 32 }
  }
}
