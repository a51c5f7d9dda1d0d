// What becomes of the words in the stick when a line's answer is slow, or never comes.
import test_server
import test_tabs { BrowserTab, css }
import server/scenarios { becomes_true, wait }
import ../../share/plan { Plan }
import ../main { play }
import ../matches { begun, line }
import ../press { Table }
import ../shop_view { seen_by }
import ../supplies { one_q_plan }
import ./composing { composed, picked }

with scenarios, test_tabs

pub fn shared_plan() -> Plan { Plan { ..one_q_plan(), is_shared: true } }

fn send_slowly_and_reload(tab: BrowserTab) {
  tab.set_network(:late_request(5s))
  tab.click("Send to the press")
  wait(1s)
  tab.reload()
}

fn send_and_lose_replies(tab: BrowserTab) {
  tab.set_network(:lost_reply(test_server.every_time))
  tab.click("Send to the press")
  wait(45s)
  tab.set_network(:ok)
}

test "a line leaves the stick once it's seen in the queue, and its words can be sent again" {
  play(() => {
    Table { id, bo, .. } = begun(shared_plan())
    tab = composed(bo, id, ["ink", "mat"])
    if each(true, false) { send_slowly_and_reload(tab) } else { send_and_lose_replies(tab) }
    expect becomes_true(10s, () => tab.is_visible("Line 1, by you, for 18"))
    expect picked(tab).is_empty() and tab.is_disabled("Send to the press")
    expect tab.is_visible("Your share: 1 of 2 lines left.")

    wait(1s)
    for word in ["ink", "mat"] { tab.click("Add {word}") }
    if each(true, false) { tab.reload() }
    wait(10s)
    expect picked(tab) == ["ink", "mat"]
    tab.click("Send to the press")
    expect tab.texts(css(".byline")) == ["Line 1, by you, for 18", "Line 2, by you, for 0"]
    expect picked(tab).is_empty()
  })
}

test "a line that loses its letter during a reload keeps its words" {
  play(() => {
    Table { id, ann, bo, .. } = begun(shared_plan())
    tab = composed(bo, id, ["pen", "quad"])
    send_slowly_and_reload(tab)
    ann.send(line(id, 1, "ink quad", 25))
    wait(20s)
    expect picked(tab) == ["pen", "quad"] and seen_by(bo, id).waiting.size == 1
    expect tab.is_visible("Out of sorts: this needs 1 more q than the case has.")
    expect tab.is_visible("Your share: 2 of 2 lines left.")
  })
}
