import ./setup { small_setup }

pub fn small_plan(title: Title = "Test Press") -> Plan { from_setup(title, small_setup()) }

test "a pasted poem becomes a sorted list with no repeats" {
  expect read_words("Tyger, tyger,\n\tburning bright!\u{a0}") == ["bright", "burning", "tyger"]
}

test "dashes, quotes and other marks only part the words" {
  text =
    each("ink - mat", "ink -- mat", "‘ink’ mat", "'ink' mat", "ink… mat", "ink/mat", "[ink] mat")
  expect read_words(text) == ["ink", "mat"]
  expect read_words("* ink") == ["ink"]
  expect read_words("‘Beware the Jabberwock, my son!’ … snicker-snack")
    == ["beware", "jabberwock", "my", "snack", "snicker", "son", "the"]
  expect read_words("’Twas the printers' ink") == ["ink", "printers", "the", "twas"]
}

test "a word is named without the punctuation around it" {
  (text, word) = each(
    ("a ‘summer’s’ day", "summer’s"),
    ("ink - don't", "don't"),
    ("ink – [café]", "café"),
    ("ink/r2d2", "r2d2"),
  )
  expect read_words(text) fails e and e.message.starts_with("“{word}” can't be set.")
}

test "a word that can't be set is named" {
  word = each("café", "don't", "r2d2", "a".repeat(21))
  expect read_words("ink {word} mat") fails e and e.message.starts_with("“{word}” can't be set.")
}

test "a list has from one word to a thousand" {
  expect read_words(each("", " , ", "– … * '")) fails e and e.message == "Enter some words."

  words = List.filled_by(1_001, n => [n / 676, n / 26 % 26, n % 26].map(letters.name).join(""))
  expect read_words(words[..1_000].join(" ")).size == 1_000
  expect read_words(words.join(" ")) fails e
    and e.message == "That's 1,001 words, and the most is 1,000."
}

test "the narrowest space can equal the widest, but not pass it" {
  expect Plan { ..small_plan(), min_space: 4 }.to_setup().min_space == 4
  expect Plan { ..small_plan(), min_space: 5 }.to_setup() fails e and e.message.contains("widest")
}

test "a plan keeps all of its setup" {
  sorted = Setup { ..small_setup(), words: small_setup().words.sorted() }
  expect small_plan().to_setup() == sorted
}
