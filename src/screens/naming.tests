// A name mustn't turn round the text beside it.
import test_tabs { BrowserTab, css }
import server/scenarios
import ../account { joined, joined_as }
import ../main { play }
import ../matches { begun, line }
import ../press { Table }
import ../seats { take_seat }
import ../shops
import ../supplies { shared_plan }

with scenarios, test_tabs

// What a browser lays out from left to right, with each isolated run as a "□". It's none if
// anything outside those might be put in another order. This follows Unicode's bidirectional
// algorithm (UAX 9).
fn outline(text: Str) -> Text? {
  var outside = "", depth = 0
  for char in text.chars {
    match char {
      '\u{2066}'..='\u{2068}' => {
        if depth == 0 { outside.add("□") }
        depth += 1
      }
      '\u{2069}' => depth = max(depth - 1, 0)
      '\n' | '\r' | '\u{1c}'..='\u{1e}' | '\u{85}' | '\u{2029}' => depth = 0
      else => if depth == 0 {
        if may_reorder(char) { return none }
        outside.push_char(char)
      }
    }
  }

  if depth == 0 { outside } else { none }
}

// The blocks that Unicode keeps for right-to-left scripts, and its marks and overrides.
fn may_reorder(char: Char) -> Bool {
  char is '\u{590}'..='\u{8ff}' | '\u{fb1d}'..='\u{fdff}' | '\u{fe70}'..='\u{fefe}'
    | '\u{10800}'..='\u{10fff}' | '\u{1e800}'..='\u{1efff}' | '\u{200f}' | '\u{202a}'..='\u{202e}'
}

fn outlines(tab: BrowserTab, selector: Str) -> List<Text> {
  tab.texts(css(selector)).map(text => outline(text) else "garbled: {text}")
}

test "a name with a right-to-left override doesn't reverse a score" {
  play(() => {
    Table { id, ann, bo, .. } = begun(shared_plan())
    cy = joined_as("\u{202e}cy", "cyrus")
    take_seat(cy, ann, id)
    bo.send(line(id, 1, "ink mat", 18))
    cy.send(line(id, 1, "pen quad", 25))
    tab = bo.open_tab("/shops/{id}")
    expect outlines(tab, ".byline") == ["Line 1, by you, for 18", "Line 2, by □, for 25"]

    for number in 1..=2 { ann.send(Server.press.print(id, 1, number)) }
    ann.send(Server.press.call_time(id, 1))
    ann.send(Server.press.end_match(id, 1))
    tab.reload()
    expect outlines(tab, ".winner h2") == ["□ won with 25 points"]
    expect outlines(tab, ".winner p") == ["The best line was □'s “pen quad”, for 25."]
  })
}

test "a host whose name runs right to left doesn't move the count of printers" {
  play(() => {
    (host, bo) = (joined_as("שרה", "sarah"), joined("bo"))
    take_seat(bo, host, host.send(Server.shops.open(shared_plan())))
    tab = bo.open_tab("/")
    expect outlines(tab, ".card small") == ["Hosted by □ · 2 printers"]
    expect tab.has_text(css(".card small"), "\u{2068}שרה\u{2069}")
  })
}
