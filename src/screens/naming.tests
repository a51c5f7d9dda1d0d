// A name mustn't turn round the text beside it.
import calls { Edit }
import random
import test_tabs { BrowserTab, css }
import server/scenarios { wait }
import ../../share/plan { Plan, Title, pairs_plan }
import ../account { joined, joined_as, signed_in }
import ../main { Seed, play }
import ../press
import ../scenes { Table, code_of, line, take_seat, two_playing }
import ../shops

with scenarios, test_tabs

// What a browser lays out from left to right, with each isolated run as a "□". It's none if
// anything outside those might be put in another order. This follows Unicode's bidirectional
// algorithm (UAX 9).
fn outline(text: Str) -> Text? {
  var outside = "", depth = 0
  for char in text.chars {
    match char {
      '\u{2066}'..='\u{2068}' => {
        if depth == 0 { outside.add("□") }
        depth += 1
      }
      '\u{2069}' => depth = max(depth - 1, 0)
      '\n' | '\r' | '\u{1c}'..='\u{1e}' | '\u{85}' | '\u{2029}' => depth = 0
      else => if depth == 0 {
        if may_reorder(char) { return none }
        outside.push_char(char)
      }
    }
  }

  if depth == 0 { outside } else { none }
}

// The blocks that Unicode keeps for right-to-left scripts, and its marks and overrides.
fn may_reorder(char: Char) -> Bool {
  char is '\u{590}'..='\u{8ff}' | '\u{fb1d}'..='\u{fdff}' | '\u{fe70}'..='\u{fefe}'
    | '\u{10800}'..='\u{10fff}' | '\u{1e800}'..='\u{1efff}' | '\u{200f}' | '\u{202a}'..='\u{202e}'
}

fn outlines(tab: BrowserTab, selector: Str) -> List<Text> {
  tab.texts(css(selector)).map(text => outline(text) else "garbled: {text}")
}

test "a name with a right-to-left override doesn't reverse a score" {
  play(() => {
    Table { id, ann, bo, .. } = two_playing(pairs_plan())
    cy = joined_as("\u{202e}cy", "cyrus")
    take_seat(cy, ann, id)
    bo.send(line(id, 1, "ink mat", 18))
    cy.send(line(id, 1, "pen quad", 25))
    tab = bo.open_tab("/shops/{id}")
    expect outlines(tab, ".byline") == ["Line 1, by you, for 18", "Line 2, by □, for 25"]

    for number in 1..=2 { ann.send(Server.press.print(id, 1, number)) }
    ann.send(Server.press.call_time(id, 1))
    ann.send(Server.press.end_match(id, 1))
    tab.reload()
    expect outlines(tab, ".winner h2") == ["□ won with 25 points"]
    expect outlines(tab, ".winner p") == ["The best line was □'s “pen quad”, for 25."]
  })
}

test "a host whose name runs right to left doesn't move the count of printers" {
  play(() => {
    (host, bo) = (joined_as("שרה", "sarah"), joined("bo"))
    id = host.send(Server.shops.open(pairs_plan()))
    take_seat(bo, host, id)
    tab = bo.open_tab("/")
    expect outlines(tab, ".card small") == ["Hosted by □ · 2 printers"]
    expect tab.has_text(css(".card small"), "\u{2068}שרה\u{2069}")
    lobby = host.open_tab("/shops/{id}")
    expect lobby.texts(css(".avatar")) == ["ש", "ש", "b"]
  })
}

test "a shop's new name doesn't disturb the question about which to keep" {
  play(() => {
    ann = joined("ann")
    id = ann.send(Server.shops.open(pairs_plan()))
    tab = ann.open_tab("/shops/{id}/setup")
    tab.type("Shop name", "Mine")
    (saved, title) =
      (ann.send(Server.shops.plan_of(id)), Title("“a” \u{202e}{"b".repeat(each(1, 55))}"))
    _ = ann.send(Server.shops.change_plan(id, Edit.of(saved, Plan { ..saved, title })))
    wait(2s)
    tab.click("Save")
    expect tab.has_text(css(".field-error"), title)
    expect_in_order(tab)
    tab.click("Use theirs")
    expect tab.value("Shop name") == title
  })
}

// Letters and digits of both directions, every control of direction, and ends of paragraphs.
const odd_chars: List<Char> = [
  'a', '2', ' ', '(', 'ש', 'ر', '٣', '\u{1e900}', '\u{61c}', '\u{200e}', '\u{200f}', '\u{202a}',
  '\u{202b}', '\u{202c}', '\u{202d}', '\u{202e}', '\u{2066}', '\u{2067}', '\u{2068}', '\u{2069}',
  '\u{2029}', '\u{85}', '\u{1c}', '\n',
]

fn draw_name(edit rng: random.Rng) -> Text {
  var name = ""
  for at in 0..6 {
    name.push_char(if at == 3 { 'ש' } else { odd_chars[rng.below(odd_chars.size)] })
  }

  name
}

// An avatar's initials are in a box of their own.
fn expect_in_order(tab: BrowserTab) {
  for text in tab.texts(css("body :not(.avatar, :has(.avatar))")) + [tab.title()] {
    expect outline(text) is not none
  }
}

test "no name disturbs anything on any screen, at any stage of a match" (seed: Seed) {
  set_time_limit(5m)
  play(() => {
    var rng = random.new(seed)
    (ann, bo) = (joined_as(draw_name(edit rng), "ann"), joined_as(draw_name(edit rng), "bo"))
    id = ann.send(Server.shops.open(Plan {
      ..pairs_plan(),
      title: draw_name(edit rng),
      page_count: 1 + rng.below(2),
    }))

    expect_in_order(bo.open_tab("/join/{code_of(ann, id)}"))
    take_seat(bo, ann, id)
    expect_in_order(signed_in("admin").open_tab("/people"))
    tabs = [bo.open_tab("/"), bo.open_tab("/shops/{id}"), ann.open_tab("/shops/{id}")]
    tabs[2].click(css(".roster li button"))
    expect tabs[2].count(css("dialog.confirm")) == 1

    // They tie, so that both names are in one sentence.
    for (by, move) in [
      (copy ann, Server.press.start(id, 1)),
      (copy ann, line(id, 1, "ink type", 25)),
      (copy bo, line(id, 1, "pen quad", 25)),
      (copy ann, Server.press.print(id, 1, 1)),
      (copy ann, Server.press.call_time(id, 1)),
      (copy ann, Server.press.print(id, 1, 2)),
    ] {
      for tab in tabs { expect_in_order(tab) }
      expect outline(tabs[1].attribute(css("[aria-label^='p,']"), "data-tip") else "") is not none
      by.send(move)
      wait(2s)
    }

    for tab in tabs { expect_in_order(tab) }
    expect outlines(tabs[0], ".news")[0].starts_with("□ and □ tied")
  })
}
