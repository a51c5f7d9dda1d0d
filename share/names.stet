// The name of a person or a shop, as it's sent to a screen. What's saved is what was typed.

// It can go anywhere in a sentence without changing the order or the direction of the rest. Markup
// wouldn't do, since a name can break out of a <bdi>, and a tooltip or a question is plain text.
pub type ShownName = Text where is_contained(it.char_list())

// Unicode's isolates. What's between them takes its own direction, and is one piece to all else.
const start: Char = '\u{2068}'
const end: Char = '\u{2069}'

pub fn shown(name: Str) -> ShownName { contained(name) }

// For taking initials, which have a box of their own.
pub fn bare(name: ShownName) -> Text {
  Text.from_chars(name.char_list().filter(char => not is_isolate_mark(char)))
}

// Its result is plain Text, since a claim on a ShownName would only repeat the guard.
fn contained(name: Str) -> Text {
  claim is_contained(result.char_list())
  claim if name.char_list().all(is_plain) { result == name }

  chars = name.char_list()
  if chars.all(is_plain) { return name }
  inside = chars
    .filter(char => not is_isolate_mark(char))
    .map(char => if ends_paragraph(char) { ' ' } else { char })
  Text.from_chars([start] + inside + [end])
}

fn is_contained(chars: [Char]) -> Bool {
  if chars.all(is_plain) { return true }
  chars.size >= 2
    and (chars[0], chars[chars.size - 1]) == (start, end)
    and not chars[1..chars.size - 1].any(char => is_isolate_mark(char) or ends_paragraph(char))
}

// Nothing before Hebrew's block runs right to left, or sets a direction.
fn is_plain(char: Char) -> Bool { char < '\u{590}' }

// One inside a name could pair with its `start` or its `end`.
fn is_isolate_mark(char: Char) -> Bool { char is '\u{2066}'..='\u{2069}' }

// That closes every isolate.
fn ends_paragraph(char: Char) -> Bool {
  char is '\n' | '\r' | '\u{1c}'..='\u{1e}' | '\u{85}' | '\u{2029}'
}

expect shown("Zoë") == "Zoë" and shown("שרה") == "\u{2068}שרה\u{2069}"
expect shown("\u{2069}a\u{2029}\u{202e}b") == "\u{2068}a \u{202e}b\u{2069}"
