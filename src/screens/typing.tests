// What a printer is told when the word that they type can't be added.
import random
import test_tabs { BrowserTab, css }
import server/scenarios
import ../../share/plan { Plan, pairs_plan }
import ../main { Seed, play }
import ../scenes { Table, two_playing }
import ./tabs { picked }

with scenarios, test_tabs

const full = "There's no room left in your line. Take a word out to try another."
const unlisted = "No word on the list begins that way."

fn told_after(tab: BrowserTab, typed: Str) -> Text {
  tab.type("Type a word", typed)
  tab.texts(css(".left-out")).join("")
}

test "a word that's too wide is named, and the line is only called full when it is" {
  play(() => {
    Table { id, bo, .. } = two_playing(pairs_plan())
    tab = bo.open_tab("/shops/{id}")
    tab.click("Add quad")
    for typed in ["type ", "ty"] {
      expect told_after(tab, typed) == "“type” doesn't fit, but there's still room for other words."
    }

    expect told_after(tab, "z") == unlisted and picked(tab) == ["quad"]

    tab.click("Clear")
    for word in ["ink ", "mat "] { tab.type("Type a word", word) }
    expect told_after(tab, "pen ") == full and told_after(tab, "z") == unlisted
  })
}

test "with only finishers listed, a word that's typed in full is added all the same" {
  play(() => {
    Table { id, bo, .. } = two_playing(pairs_plan())
    tab = bo.open_tab("/shops/{id}")
    tab.click("Only finishers (0)")
    expect tab.count(css("button.word")) == 0
    expect tab.texts(css(".left-out")) == ["No such word would finish your line."]
    tab.type("Type a word", "ink ")
    expect picked(tab) == ["ink"] and not tab.is_checked("Only finishers (5)")
  })
}

test "whatever is typed, what's said about room is true of a drawn list and line" (seed: Seed) {
  set_time_limit(5m)
  play(() => {
    // With two letters, many words begin alike. Each letter is 2 wide, and so is the least space.
    var rng = random.new(seed)
    words = List.filled_by(
      8,
      _ => List.filled_by(1 + rng.below(6), _ => ["a", "b"][rng.below(2)]).join(""),
    )
    Table { id, bo, .. } =
      two_playing(Plan { ..pairs_plan(), words: words.join(" "), line_width: 24 })
    tab = bo.open_tab("/shops/{id}")
    var room = 24
    loop {
      fitting = words.filter(word => 2 * word.size <= room)
      for typed in ["", "a", "b", "z"] + words {
        begun_so = Set.of(words.filter(word => word.starts_with(typed)))
        told = told_after(tab, typed)
        if begun_so.size == 0 {
          expect told == unlisted
        } else if fitting.is_empty() {
          expect told == full
        } else if fitting.any(word => begun_so.has(word)) {
          expect told == "" or told.starts_with("There's no room in your line for ")
        } else {
          expect told.ends_with("but there's still room for other words.")
          expect words.any(word => begun_so.has(word) and told.contains("“{word}”"))
            == (begun_so.size == 1)
        }
      }

      if fitting.is_empty() { break }
      word = fitting[rng.below(fitting.size)]
      tab.type("Type a word", "{word} ")
      room -= 2 * word.size + 2
    }
  })
}
