import ./setup { Sort, Supply, small_setup }

// One page, which isn't shared out.
pub fn small_plan(title: Title = "Test Press") -> Plan { from_setup(title, 1, small_setup()) }

// Any two of these words fill a line, unless both have four letters.
pub fn pairs_plan(page_count: PageCount = 2, q_supply: Supply = 1, is_shared: Bool = true) -> Plan {
  var sorts = List.filled(26, Sort { width: 2, supply: 9 })
  sorts['q' - 'a'].supply = q_supply
  Plan {
    ..small_plan(),
    page_count,
    words: "ink mat pen quad type",
    sorts,
    line_width: 16,
    allowance: 4,
    is_shared,
  }
}

test "a pasted poem becomes a sorted list with no repeats" {
  expect read_words("Tyger, tyger,\n\tburning bright!\u{a0}") == ["bright", "burning", "tyger"]
}

test "dashes, quotes and other marks only part the words" {
  text =
    each("ink - mat", "ink -- mat", "‘ink’ mat", "'ink' mat", "ink… mat", "ink/mat", "[ink] mat")
  expect read_words(text) == ["ink", "mat"]
  expect read_words("* ink") == ["ink"]
  expect read_words("‘Beware the Jabberwock, my son!’ … snicker-snack")
    == ["beware", "jabberwock", "my", "snack", "snicker", "son", "the"]
  expect read_words("’Twas the printers' ink") == ["ink", "printers", "the", "twas"]
}

test "a word is named without the punctuation around it" {
  (text, word) = each(
    ("a ‘summer’s’ day", "summer’s"),
    ("ink - don't", "don't"),
    ("ink – [café]", "café"),
    ("ink/r2d2", "r2d2"),
  )
  expect read_words(text) fails e and e.message.starts_with("“{word}” can't be set.")
}

test "a word that can't be set is named" {
  word = each("café", "don't", "r2d2", "a".repeat(21))
  expect read_words("ink {word} mat") fails e and e.message.starts_with("“{word}” can't be set.")
}

test "spaces of any width, and low and angled quotes, only part the words" {
  space = each('\u{2009}', '\u{2003}', '\u{202f}', '\u{3000}', '\u{2028}', '\u{b}', '\u{200b}')
  expect read_words("ink{space}mat") == ["ink", "mat"]
  expect read_words("„ink“ ‹mat›") == ["ink", "mat"]
  expect read_words("\u{feff}\u{2009}") fails e and e.message == "Enter some words."
}

test "soft hyphens and joiners don't part a word, or get it refused" {
  expect read_words("\u{feff}com\u{ad}pos\u{ad}itor in\u{2060}k\u{200e}") == ["compositor", "ink"]
  expect read_words("don\u{ad}'t") fails e
    and e.message == "“don't” can't be set. A word is up to 20 letters from a to z."
}

test "a refusal gives the code of a character that may look fine, or not show at all" {
  (word, hint) = each(
    ("\u{fb01}ne", " It has the character U+FB01."),
    ("ink\u{1}", " It has the character U+0001."),
    ("r2d2", ""),
  )
  expect read_words(word) fails e
    and e.message == "“{word}” can't be set.{hint} A word is up to 20 letters from a to z."
}

test "a list has from one word to a thousand" {
  expect read_words(each("", " , ", "– … * '")) fails e and e.message == "Enter some words."

  words = List.filled_by(1_001, n => [n / 676, n / 26 % 26, n % 26].map(letters.name).join(""))
  expect read_words(words[..1_000].join(" ")).size == 1_000
  expect read_words(words.join(" ")) fails e
    and e.message == "That's 1,001 words, and the most is 1,000."
}

test "the narrowest space can equal the widest, but not pass it" {
  expect Plan { ..small_plan(), min_space: 4 }.to_setup().min_space == 4
  expect Plan { ..small_plan(), min_space: 5 }.to_setup() fails e and e.message.contains("widest")
}

test "a plan keeps all of its setup" {
  sorted = Setup { ..small_setup(), words: small_setup().words.sorted() }
  expect small_plan().to_setup() == sorted
}

// All that should count as a space. This is written apart from the reader's own list, to check it.
const spacers: List<Char> = """
   \t\r\n\u{c}\u{a0}`~!@#$%^&*()-_=+[\{]}\\|;:'",<.>/?£€¬¦
  \u{2010}\u{2011}\u{2012}\u{2013}\u{2014}\u{2015}\u{2212}\u{2e3a}\u{2e3b}‘’“”«»…•„‚‹›
  \u{b}\u{85}\u{1680}\u{2028}\u{2029}\u{202f}\u{205f}\u{3000}\u{200b}
  \u{2000}\u{2001}\u{2002}\u{2003}\u{2004}\u{2005}\u{2006}\u{2007}\u{2008}\u{2009}\u{200a}
  """.char_list()

// All that should be dropped.
const unseen: List<Char> = "\u{ad}\u{200c}\u{200d}\u{200e}\u{200f}\u{2060}\u{feff}".char_list()

const apostrophes: List<Text> = ["'", "’", "‘"]

type Spacer = Int where 0 <= it < spacers.size
type Gap = List<Spacer> where 1 <= it.size <= 4

table Typed  | text: Str               | can_be_set: Bool {
  short      | "I"                     | true
  plain      | "ink"                   | true
  capitals   | "INK"                   | true
  longest    | "uncharacteristically"  | true
  too_long   | "electroencephalograph" | false
  accented   | "café"                  | false
  numbered   | "r2d2"                  | false
  contracted | "don't"                 | false
  possessive | "summer’s"              | false
}

test "whatever punctuation is around them, the words are all kept or the first bad one is named" (
  opening: Gap,
  poem: List<(Typed, Gap)>,
) {
  var text = written(opening), expected = List<Text>()
  for (word, gap) in poem {
    // An apostrophe that's alone between two words would join them, which is tested below.
    text.add("{word.text}{written(gap)}{if apostrophes.has(written(gap)) { " " } else { "" }}")
    if not expected.has(word.text.lower_ascii()) { expected.push(word.text.lower_ascii()) }
  }

  if poem.first_where(((word, _)) => not word.can_be_set) is some((bad, _)) {
    expect is_named(text, bad.text)
  } else if poem.is_empty() {
    expect read_words(text) fails e and e.message == "Enter some words."
  } else {
    expect read_words(text).join(" ") == expected.sorted().join(" ")
  }
}

test "every mark, and every pair of marks, parts two words as a space does" {
  for first in spacers {
    if not apostrophes.has("{first}") { expect read_words("ink{first}mat") == ["ink", "mat"] }
    expect read_words("{first}ink{first}") == ["ink"]
    for second in spacers { expect read_words("ink{first}{second}mat") == ["ink", "mat"] }
  }
}

test "an apostrophe belongs to its word just when it has a letter on each side" {
  mark = each("'", "’", "‘")
  for left in ["don", "café", "cafe\u{301}", "я"] {
    for right in ["t", "été", "n{mark}roll"] {
      expect is_named("ink {mark}{left}{mark}{right}{mark} mat", "{left}{mark}{right}")
    }
  }

  expect is_named("DON{mark}T", "don{mark}t")
  expect is_named("the 1990{mark}s", "1990") and is_named("summer{mark}69", "69")
}

test "an unseen character makes no difference, wherever it's put" {
  word = each(Typed.all)
  text: Text = "‘{word.text}’ a-b"
  chars = text.char_list()
  for mark in unseen {
    expect outcome(chars.map(char => "{mark}{char}{mark}").join("")) == outcome(text)
    for (at, _) in unicode.char_indices(text) {
      expect outcome("{text[..at]}{mark}{text[at..]}") == outcome(text)
    }
  }
}

test "the code is that of the first odd character, even past the part of the word that's shown" {
  for start in ["r2d2", "DON'T", "don’t", "don‘t", "0123456789", "a".repeat(50)] {
    expect outcome(start).contains("can't be set.") and not outcome("{start} é").contains("U+")
    expect outcome("{start}\u{1f600}é").contains(" U+1F600.")
  }
}

test "no other character is dropped, or cuts a word short" {
  for code in 0..0x3000 { check_kept(Char.of(u32(code)) else continue) }
}

test "a character from anywhere in Unicode stays in its word" (character: Char) {
  check_kept(character)
}

fn check_kept(character: Char) {
  if spacers.has(character) or unseen.has(character) { return }
  if character is 'a'..='z' | 'A'..='Z' { return }
  code: Text = " U+{Int(u32(character)).hex(4).upper_ascii()}."
  for word in ["{character}", "{character}ink", "in{character}k", "ink{character}"] {
    expect is_named("type {word} mat", word)
    expect outcome("type {word} mat").contains(code) == (character is not '0'..='9')
  }
}

fn written(gap: Gap) -> Text { gap.map(spacer => "{spacers[spacer]}").join("") }

// The list, or why it's refused.
fn outcome(text: Str) -> Text {
  words = read_words(text) catch e { return "{e.message}" }
  words.join(" ")
}

fn is_named(text: Str, word: Str) -> Bool {
  _ = read_words(text) catch e { return e.message.starts_with("“{word}” can't be set.") }
  false
}
