// The name of a person or a shop, as it's sent to a screen.

// Such a name can go anywhere in a sentence without changing the order or the direction of the
// rest.
pub type ShownName = Text where is_contained(it.char_list())

// Unicode's isolates. What's between them takes its own direction, and is one piece to all else.
const start: Char = '\u{2068}'
const end: Char = '\u{2069}'

fn is_contained(chars: [Char]) -> Bool {
  if chars.all(is_plain) { return true }
  chars.size >= 2
    and (chars[0], chars[chars.size - 1]) == (start, end)
    and not chars[1..chars.size - 1].any(upsets_isolate)
}

// Nothing before Hebrew's block runs right to left, or sets a direction.
fn is_plain(char: Char) -> Bool { char < '\u{590}' }

// Another isolate's start or end would pair with one of ours, and a paragraph's end closes them
// all.
fn upsets_isolate(char: Char) -> Bool {
  char is '\u{2066}'..='\u{2069}' | '\n' | '\r' | '\u{1c}'..='\u{1e}' | '\u{85}' | '\u{2029}'
}
