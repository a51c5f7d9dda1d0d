// What a printer sees of their share of a page.
import test_tabs { BrowserTab, css }
import server/scenarios { becomes_true, kill, move_clock, start, wait }
import ../../share/plan { Plan, pairs_plan }
import ../account { joined }
import ../main { play }
import ../scenes { Table, line, seen_by, share_used, two_playing, wait_until }

with scenarios, test_tabs

fn share_shown(tab: BrowserTab) -> Text { tab.texts(css(".share")).join("") }

fn latest_line_time(table: Table) -> Moment {
  (seen_by(table.bo, table.id).waiting.last() else panic("no line is waiting")).set_at
}

// Bo has had his share, a minute into the page, and has another line ready.
fn held_back(table: Table) -> BrowserTab {
  Table { id, bo, .. } = table
  bo.send(line(id, 1, "ink mat", 18))
  tab = bo.open_tab("/shops/{id}")
  expect share_shown(tab) == "Your share: 1 of 2 lines left."
  wait(1m)
  bo.send(line(id, 1, "pen quad", 25))
  for word in ["ink", "type"] { tab.click("Add {word}") }
  expect becomes_true(2s, () => tab.is_disabled("Send to the press"))
  tab
}

test "the form starts with three pages, shared out, and the switch turns that off" {
  play(() => {
    ann = joined("ann")
    (tab, is_shared) = (ann.open_tab("/new"), each(true, false))
    expect tab.value("Pages") == "3" and tab.is_checked("Share out the lines")
    if not is_shared { tab.click("Share out the lines") }
    tab.click("Open the shop")
    expect tab.texts(css("dd"))[4..] == ["3", if is_shared { "Yes" } else { "No" }]
    expect ann.open_tab("/").is_visible("3 pages of 12 lines")
    tab.click("Start the game")
    expect share_shown(tab) == if is_shared { "Your share: 12 of 12 lines left." } else { "" }
  })
}

test "Send comes on five minutes after the latest line, through a restart, and each time anew" {
  play(() => {
    table = two_playing(pairs_plan(q_supply: 9))
    Table { id, bo, .. } = table
    tab = held_back(table)
    second = latest_line_time(table)
    expect tab.is_visible("It fits, but you've had your share of this page.")
    expect share_shown(tab)
      == "Your share: 0 of 2 lines left. You can send again from 9:06:00 AM, or once everyone has had theirs."
    wait_until(second + 2m)
    kill()
    start([])

    wait_until(second + 299s)
    expect bo.send(line(id, 1, "ink type", 16)) fails e and e.message.starts_with(share_used)
    expect tab.is_disabled("Send to the press")
    wait_until(second + 5m)
    expect becomes_true(100ms, () => tab.is_enabled("Send to the press"))
    expect share_shown(tab) == "Your share: 0 of 2 lines left. For now, you may go beyond it."
    tab.click("Send to the press")
    expect tab.is_visible("Line 3, by you, for 16") and share_shown(tab).contains("from 9:11:00 AM")

    third = latest_line_time(table)
    wait_until(third + 299s)
    expect bo.send(line(id, 1, "mat ink", 0)) fails e and e.message.starts_with(share_used)
    wait_until(third + 5m)
    bo.send(line(id, 1, "mat ink", 0))
  })
}

test "Send goes by the server's clock, and not the browser's timer" {
  play(() => {
    table = two_playing(pairs_plan(q_supply: 9))
    tab = held_back(table)
    move_clock(each(-1m, 1m))
    wait_until(latest_line_time(table) + 299s)
    expect tab.is_disabled("Send to the press")
    expect becomes_true(4s, () => tab.is_enabled("Send to the press"))
  })
}

test "a rival's line begins the five minutes again, unless everyone has then had their share" {
  play(() => {
    table = two_playing(Plan { ..pairs_plan(q_supply: 9), page_length: 5 })
    Table { id, ann, .. } = table
    tab = held_back(table)
    wait(6m)
    expect tab.is_enabled("Send to the press")
    ann.send(line(id, 1, "mat ink", 0))
    expect becomes_true(1s, () => share_shown(tab).contains("from 9:12:00 AM"))
    expect tab.is_disabled("Send to the press")
    ann.send(line(id, 1, "mat ink", 0))
    expect becomes_true(1s, () => tab.is_enabled("Send to the press"))
  })
}

test "once a share is lifted, the limit on waiting lines still applies" {
  play(() => {
    table = two_playing(Plan { ..pairs_plan(q_supply: 9), allowance: 2 })
    tab = held_back(table)
    wait(6m)
    expect tab.is_visible(
      "It fits. You can send it once one of your waiting lines has been printed."
    )
    expect table.bo.send(line(table.id, 1, "ink type", 16)) fails e
      and e.message.starts_with("You have as many lines waiting")
  })
}
