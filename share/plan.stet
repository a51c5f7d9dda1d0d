// A shop as its host types it in, and how that's read.
import calls
import unicode
import ./letters { Word, longest_word }
import ./setup {
  Allowance, LineWidth, PageCount, PageLength, Setup, Sorts, SpaceWidth, WordList, most_words,
}

pub type Title = Text
  where not it.is_blank() and it.char_count() <= 60, "Enter a name of up to 60 characters."

pub type WordText = Text where it.size <= 30_000, "That's too much text for a word list."

pub data Plan {
  title: Title,
  page_count: PageCount,
  words: WordText,
  sorts: Sorts,
  line_width: LineWidth,
  min_space: SpaceWidth,
  max_space: SpaceWidth,
  page_length: PageLength,
  allowance: Allowance,
  is_shared: Bool,
}

pub fn from_setup(title: Title, page_count: PageCount, setup: Setup) -> Plan {
  Setup { words, sorts, line_width, min_space, max_space, page_length, allowance, is_shared } =
    setup
  text: Text = words.join(" ")
  Plan {
    title,
    page_count,
    words: text,
    sorts,
    line_width,
    min_space,
    max_space,
    page_length,
    allowance,
    is_shared,
  }
}

// A refusal names the field that's wrong.
pub fn Plan.to_setup(self) -> Setup {
  Plan { words, sorts, line_width, min_space, max_space, page_length, allowance, is_shared, .. } =
    self
  if min_space > max_space {
    fail calls.invalid("The widest space can't be less than the narrowest.", field: "max_space")
  }

  Setup {
    words: read_words(words),
    sorts,
    line_width,
    min_space,
    max_space,
    page_length,
    allowance,
    is_shared,
  }
}

// Gives each word once, in lower case and in the order of the alphabet.
pub fn read_words(text: Str) -> WordList {
  plain = without_punctuation(text.lower_ascii())
  var found = Set<Word>()
  for piece in plain.words() { found.add(Word.of(piece) else fail not_a_word(piece)) }

  if found.size == 0 { fail calls.invalid("Enter some words.", field: "words") }
  var words = List<Word>()
  for word in found { words.push(word) }
  WordList.of(words.sorted()) else fail calls.invalid(
    "That's {words.size.with_commas()} words, and the most is {most_words.with_commas()}.",
    field: "words",
  )
}

// Punctuation counts as a space and unseen marks are dropped, so that a host can paste in a poem.
// All else stays in its word, so that "café" and "don't" are refused, and not cut short.
fn without_punctuation(text: Str) -> Text {
  chars = text.char_list().filter(char => not is_unseen_mark(char))
  var plain = ""
  for at, char in chars {
    is_space = is_blank(char) or (is_punctuation(char) and not is_inner_apostrophe(chars, at))
    plain.push_char(if is_space { ' ' } else { char })
  }

  plain
}

// The soft hyphen, the joiners, the marks of direction and the byte-order mark.
fn is_unseen_mark(char: Char) -> Bool {
  char is '\u{ad}' | '\u{200c}'..='\u{200f}' | '\u{2060}' | '\u{feff}'
}

// Unicode's white space leaves out the zero-width space.
fn is_blank(char: Char) -> Bool { char.is_space() or char is '\u{200b}' }

fn is_punctuation(char: Char) -> Bool {
  is_on_keyboard = char is '!'..='/' | ':'..='@' | '['..='`' | '{'..='~' | '£' | '€' | '¬' | '¦'
  is_dash = char is '\u{2010}'..='\u{2015}' | '\u{2212}' | '⸺' | '⸻'  // with hyphens and the minus
  is_quote = char is '‘' | '’' | '‚' | '“' | '”' | '„' | '‹' | '›' | '«' | '»'
  is_on_keyboard or is_dash or is_quote or char is '…' | '•'
}

// An opening quote is taken for an apostrophe that curls the wrong way.
fn is_apostrophe(char: Char) -> Bool { char is '\'' | '’' | '‘' }

fn is_inner_apostrophe(chars: [Char], at: Int) -> Bool {
  is_apostrophe(chars[at])
    and 0 < at < chars.size - 1
    and is_letter(chars[at - 1])
    and is_letter(chars[at + 1])
}

// An accent may come as a character of its own, after its letter.
fn is_letter(char: Char) -> Bool {
  unicode.is_letter(char) or unicode.mark_category(char) is not none
}

// An odd character may look like a letter, or not show at all, so its code is given.
fn not_a_word(piece: Str) -> calls.CallError {
  odd = piece.char_list()
    .first_where(char => char is not 'a'..='z' | '0'..='9' and not is_apostrophe(char))
  hint = odd.map(char => " It has the character U+{u32(char).hex(4).upper_ascii()}.") else ""
  calls.invalid(
    "“{piece.first_bytes(40)}” can't be set.{hint} A word is up to {longest_word} letters from a to z.",
    field: "words",
  )
}
