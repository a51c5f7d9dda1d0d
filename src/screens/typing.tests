// What a printer is told when the word that they type can't be added.
import test_tabs { BrowserTab, css }
import server/scenarios
import ../main { play }
import ../matches { begun }
import ../press { Table }
import ../supplies { shared_plan }

with scenarios, test_tabs

const full = "There's no room left in your line. Take a word out to try another."
const unlisted = "No word on the list begins that way."

fn told_after(tab: BrowserTab, typed: Str) -> Text {
  tab.type("Type a word", typed)
  tab.texts(css(".left-out")).join("")
}

test "a word that's too wide is named, and the line is only called full when it is" {
  play(() => {
    Table { id, bo, .. } = begun(shared_plan())
    tab = bo.open_tab("/shops/{id}")
    tab.click("Add quad")
    for typed in ["type ", "ty"] {
      expect told_after(tab, typed) == "“type” doesn't fit, but there's still room for other words."
    }

    expect told_after(tab, "z") == unlisted and tab.texts(css(".pick-word")) == ["quad"]

    tab.click("Clear")
    for word in ["ink ", "mat "] { tab.type("Type a word", word) }
    expect told_after(tab, "pen ") == full and told_after(tab, "z") == unlisted
  })
}
