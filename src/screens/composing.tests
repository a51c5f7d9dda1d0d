// Building a line in the stick, and sending it.
import test_tabs { css }
import server/scenarios { becomes_true, wait }
import ../../share/plan { Plan, pairs_plan, small_plan }
import ../main { play }
import ../press
import ../scenes { Table, long_line, quad_line, quoin_line, seen_by, three_in_lobby, three_playing }
import ../shops
import ./tabs { composed, picked }

with scenarios, test_tabs

test "a printer is told how far they have to go, and what their line is worth" {
  play(() => {
    Table { id, bo, .. } = three_playing()
    tab = composed(bo, id, ["quoin", "ink"])
    expect tab.is_visible("12 units short, even with the widest spaces.")
    expect tab.is_visible("34 points for words") and tab.is_disabled("Send to the press")
    expect not tab.is_visible("Add letterpressmen")
      and tab.is_visible("There's no room in your line for 1 word.")
    expect tab.texts(css(".wanted")) == ["2", "1", "2", "1", "1", "1"]  // i, k, n, o, q and u
    expect tab.texts(css(".stick .space")) == ["4"]

    // The line needs the only q, which is just enough.
    expect tab.count(css(".missing")) == 0 and tab.count(css(".wanted.over")) == 0

    tab.click("Add mat")
    expect tab.is_visible("It fits, with even spaces of 4.")
    expect tab.is_visible("64 points: 43 for words and 21 for even spacing")
    tab.click("Send to the press")
    expect picked(tab).is_empty() and tab.texts(css(".byline")) == ["Line 1, by you, for 64"]
    expect tab.texts(css("button.used > span")) == ["quoin", "ink", "mat"]
  })
}

test "spaces that can have just one width are given as that, and don't stretch" {
  play(() => {
    Table { id, ann, bo, .. } = three_in_lobby(Plan { ..pairs_plan(), max_space: 2 })
    expect bo.open_tab("/shops/{id}").texts(css("dd"))[1] == "2"
    ann.send(Server.press.start(id, 1))
    tab = composed(bo, id, ["ink", "mat"])
    expect tab.is_visible("16 units wide, with spaces of 2")
    expect tab.is_visible("2 units short, even with the widest spaces.")
    expect tab.is_disabled("Send to the press")
    for target in ["Take out mat", "Add type"] { tab.click(target) }
    expect tab.is_visible("It fits.") and tab.is_visible("25 points for words")
  })
}

test "the list marks the words that would finish the line, and the letters that are lacking" {
  play(() => {
    Table { id, bo, .. } = three_playing()
    tab = composed(bo, id, ["quoin", "ink"])
    expect tab.texts(css("button.lacking > span")) == ["quoin", "quad"]
    expect tab.texts(css("button u")) == ["q", "q"]
    expect tab.count(css("button.evenly")) == 4
    tab.click("Only finishers (4)")
    expect tab.texts(css("button.word > span")) == ["galley", "press", "type", "mat"]
    expect tab.texts(css(".shelf > small")) == ["36 pts", "25 pts", "16 pts", "9 pts"]
    expect tab.texts(css("button.word > small")) == ["12", "10", "8", "8"]
  })
}

test "no word finishes a line that lacks a letter, and its printer is told how short it is too" {
  play(() => {
    Table { id, ann, bo, .. } = three_playing(pairs_plan(page_count: 1, is_shared: false))
    ann.send(Server.press.set_line(id, 1, ["pen", "quad"], 25))
    tab = composed(bo, id, ["quad"])
    expect tab.count(css("button.finishes")) == 0 and tab.is_visible("Only finishers (0)")
    expect tab.attribute("Add ink", "aria-description") == "6 wide."
    expect tab.texts(css(".verdict")) == [
      "Out of sorts: this needs 1 more q than the case has. It's also 8 units short, even with the widest spaces.",
    ]

    ann.send(Server.press.print(id, 1, 1))
    expect becomes_true(2s, () => tab.texts(css("button.finishes > span")) == ["ink", "mat", "pen"])
    expect tab.texts(css(".verdict")) == ["8 units short, even with the widest spaces."]
  })
}

test "a line can be typed, and words taken out again" {
  play(() => {
    Table { id, bo, .. } = three_playing()
    tab = composed(bo, id, [])
    tab.type("Type a word", "Ink ")
    tab.type("Type a word", "gal")
    tab.press_in("Type a word", "enter")
    tab.type("Type a word", "a ")
    expect picked(tab) == ["ink", "galley", "a"]
    tab.press_in("Type a word", "backspace")
    tab.click("Take out ink")
    expect picked(tab) == ["galley"]

    tab.type("Type a word", each("qu ", "zebra ", "letterpressmen "))
    expect picked(tab) == ["galley"]
  })
}

test "the printer who loses the race for a letter keeps their words, and can send them later" {
  play(() => {
    Table { id, ann, bo, cy } = three_playing()
    tab = composed(cy, id, ["quad", "type", "type"])
    expect tab.texts(css(".pick-word.used")) == ["type"]
    expect tab.is_visible("There's no room left in your line. Take a word out to try another.")

    // Cy's tab would disable the button as soon as Bo had the q. So Cy presses first, on a slow
    // connection, and Bo's line overtakes theirs.
    tab.set_network(:late_request(2s))
    tab.click("Send to the press")
    bo.send(quoin_line(id))
    expect becomes_true(10s, () => tab.has_text(css("body"), "so it took no letters"))
    tab.set_network(:ok)
    expect tab.texts(css(".wanted.over")) == ["1"]
    expect tab.is_visible("Out of sorts: this needs 1 more q than the case has.")
    expect tab.texts(css(".stick .missing")) == ["q"] and tab.is_visible("215 of 226 pieces free")

    ann.send(Server.press.print(id, 1, 1))
    wait(10s)
    tab.click("Send to the press")
    expect tab.texts(css(".byline")) == ["Line 2, by you, for 48"]
  })
}

test "a line's worth drops when a rival uses one of its words" {
  play(() => {
    Table { id, ann, bo, cy } = three_playing()
    tab = composed(cy, id, ["press", "ink", "type"])
    expect tab.is_visible("It fits.") and tab.is_visible("50 points for words")
    bo.send(quoin_line(id))
    expect becomes_true(2s, () => tab.is_visible("41 points for words"))
    expect tab.texts(css(".pick-word.used")) == ["ink"]

    // Printing gives back a word's letters, but not its points.
    ann.send(Server.press.print(id, 1, 1))
    expect becomes_true(2s, () => tab.is_visible("1 of 4 lines printed"))
    expect tab.is_visible("41 points for words")
  })
}

test "a printer who has used their allowance has to wait for the press" {
  play(() => {
    Table { id, ann, bo, cy } = three_playing(Plan { ..small_plan(), allowance: 1 })
    cy.send(quad_line(id))
    tab = composed(bo, id, ["press", "ink", "mat"])
    expect tab.is_enabled("Send to the press")
    bo.send(long_line(id))
    expect becomes_true(2s, () => tab.is_disabled("Send to the press"))
    for number in 1..=2 { ann.send(Server.press.print(id, 1, number)) }
    expect becomes_true(2s, () => tab.is_enabled("Send to the press"))
  })
}

test "words are sent in the order that they've been moved to" {
  play(() => {
    Table { id, bo, .. } = three_playing()
    tab = composed(bo, id, ["quoin", "ink", "mat"])
    tab.focus(css(".picks li:first-child button:first-child"))
    for key in ["space", "right", "space"] { tab.press(key) }
    tab.click("Send to the press")
    expect seen_by(bo, id).waiting[0].words == ["ink", "quoin", "mat"]
  })
}

type Step = add_type | add_mat | take_back | send | reload | switch_shop
type Steps = List<Step> where it.size <= 12

test "only its printer changes a line, and it stays with its shop" (steps: Steps) {
  set_time_limit(2m)
  play(() => {
    Table { id, bo, .. } = three_playing(Plan { ..small_plan(), page_length: 9, allowance: 9 })
    other_id = bo.send(Server.shops.open(small_plan("Other Press")))
    bo.send(Server.press.start(other_id, 1))
    tab = composed(bo, id, ["type", "type"])
    var here: (Text, List<Text>) = (id, ["type", "type"]), there = (other_id, List<Text>())
    for step in steps {
      wait(1s)
      match step {
        :add_type | :add_mat => {
          word: Text = if step is :add_type { "type" } else { "mat" }
          if not tab.is_visible("Add {word}") { continue }
          tab.click("Add {word}")
          here.1.push(word)
        }
        :take_back => {
          tab.press_in("Type a word", "backspace")
          _ = here.1.pop()
        }
        :send => {
          if tab.is_disabled("Send to the press") { continue }
          tab.click("Send to the press")
          here.1.clear()
        }
        :reload => tab.reload()
        :switch_shop => {
          (here, there) = (there, here)
          tab.click("Out of Sorts")
          tab.click(css("a[href='/shops/{here.0}']"))
        }
      }

      expect picked(tab) == here.1
    }
  })
}
