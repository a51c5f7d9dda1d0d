// What becomes of the words in the stick when a line's answer is slow, or never comes.
import random
import test_server { NetworkMode, every_time }
import test_tabs { BrowserTab, css }
import server/scenarios { becomes_true, wait }
import ../../share/plan { Plan, pairs_plan }
import ../main { Seed, play }
import ../press
import ../scenes { Table, k, line, seen_by, three_playing, two_playing }
import ./tabs { composed, picked }

with scenarios, test_tabs

test "a line is set once, whatever the network does" {
  play(() => {
    Table { id, bo, .. } = three_playing()
    tab = composed(bo, id, ["letterpressmen"])
    tab.set_network(each(:lost_request(1), :lost_reply(1), :repeat(5s)))
    tab.click("Send to the press")
    wait(45s)
    expect seen_by(bo, id).waiting.size == 1 and picked(tab).is_empty()
  })
}

test "a line that reached the queue doesn't come back, even if its reply was lost" {
  play(() => {
    Table { id, bo, .. } = three_playing()
    tab = composed(bo, id, ["letterpressmen"])
    tab.set_network(:lost_reply(1))
    tab.click("Send to the press")
    tab.reload()
    expect seen_by(bo, id).waiting.size == 1 and picked(tab).is_empty()
  })
}

fn send_slowly_and_reload(tab: BrowserTab) {
  tab.set_network(:late_request(5s))
  tab.click("Send to the press")
  wait(1s)
  tab.reload()
}

fn send_and_lose_replies(tab: BrowserTab) {
  tab.set_network(:lost_reply(every_time))
  tab.click("Send to the press")
  wait(45s)
  tab.set_network(:ok)
}

test "a line leaves the stick once it's seen in the queue, and its words can be sent again" {
  play(() => {
    Table { id, bo, .. } = two_playing(pairs_plan())
    tab = composed(bo, id, ["ink", "mat"])
    if each(true, false) { send_slowly_and_reload(tab) } else { send_and_lose_replies(tab) }
    expect becomes_true(10s, () => tab.is_visible("Line 1, by you, for 18"))
    expect picked(tab).is_empty() and tab.is_disabled("Send to the press")
    expect tab.is_visible("Your share: 1 of 2 lines left.")

    wait(1s)
    for word in ["ink", "mat"] { tab.click("Add {word}") }
    if each(true, false) { tab.reload() }
    wait(10s)
    expect picked(tab) == ["ink", "mat"]
    tab.click("Send to the press")
    expect tab.texts(css(".byline")) == ["Line 1, by you, for 18", "Line 2, by you, for 0"]
    expect picked(tab).is_empty()
  })
}

test "a line that's printed while its printer is on another screen has gone when they're back" {
  play(() => {
    Table { id, ann, bo, .. } = two_playing(pairs_plan())
    tab = composed(bo, id, ["ink", "mat"])
    tab.set_network(:late_request(5s))
    tab.click("Send to the press")
    wait(1s)
    tab.click("Out of Sorts")
    wait(10s)
    expect tab.is_visible("Your shops")
    ann.send(Server.press.print(id, 1, 1))
    tab.back()
    expect becomes_true(2s, () => tab.texts(css(".credit")) == ["bo 18"])
    expect picked(tab).is_empty() and tab.is_visible("Your share: 1 of 2 lines left.")
  })
}

test "a printer hears what became of their line, even if the page has closed before the answer" {
  play(() => {
    Table { id, ann, bo, .. } = two_playing(pairs_plan())

    // With Ann's line the page stays at its last call, and without it a break begins.
    if each(true, false) { ann.send(line(id, 1, "pen quad", 25)) }
    (tab, is_in_time) = (composed(bo, id, ["ink", "mat"]), each(true, false))
    tab.set_network(if is_in_time { :late_reply(5s) } else { :late_request(5s) })
    tab.click("Send to the press")
    wait(1s)
    ann.send(Server.press.call_time(id, 1))
    if is_in_time { ann.send(Server.press.print(id, 1, 1)) }
    answer = if is_in_time {
      "in the queue, for 18 points."
    } else {
      "isn't taking any more lines."
    }

    expect becomes_true(10s, () => tab.has_text(css("body"), answer))
    wait(10s)  // A slow request is sent again, and that copy is slow too.
    expect tab.count(css(".stick")) == 0
  })
}

test "the same words for the same points are a new line, after one whose replies were lost" {
  play(() => {
    Table { id, bo, .. } = two_playing(pairs_plan(is_shared: false))
    bo.send(line(id, 1, "ink mat", 18))
    tab = composed(bo, id, ["ink", "mat"])
    send_and_lose_replies(tab)
    wait(2s)
    for word in ["ink", "mat"] { tab.click("Add {word}") }
    tab.click("Send to the press")
    expect seen_by(bo, id).waiting.size == 3 and picked(tab).is_empty()
  })
}

test "a line that loses its letter during a reload keeps its words" {
  play(() => {
    Table { id, ann, bo, .. } = two_playing(pairs_plan())
    tab = composed(bo, id, ["pen", "quad"])
    send_slowly_and_reload(tab)
    ann.send(line(id, 1, "ink quad", 25))
    wait(20s)
    expect picked(tab) == ["pen", "quad"] and seen_by(bo, id).waiting.size == 1
    expect tab.is_visible("Out of sorts: this needs 1 more q than the case has.")
    expect tab.is_visible("Your share: 2 of 2 lines left.")
  })
}

type Change = idle | take_one_out | change_one | pick_afresh

const bad_networks: List<NetworkMode> = [
  :late_request(5s),
  :late_reply(5s),
  :lost_request(every_time),
  :lost_reply(every_time),
]

test "the words that were sent leave just when the server takes them, and no others do" (
  seed: Seed,
) {
  set_time_limit(5m)
  play(() => {
    var rng = random.new(seed)
    Table { id, ann, bo, .. } =
      two_playing(Plan { ..pairs_plan(is_shared: false), page_length: 20 })
    tab = composed(bo, id, [])
    for _ in 0..15 {
      if rng.below(2) == 0 or tab.is_disabled("Send to the press") {
        pick_afresh(tab, ["ink", if rng.below(3) == 0 { "pen" } else { "mat" }])
      }

      sent = picked(tab)
      tab.set_network(bad_networks[rng.below(bad_networks.size)])
      tab.click("Send to the press")

      // If the line is still on its way, this gets it refused.
      if rng.below(3) == 0 and seen_by(ann, id).waiting.is_empty() {
        ann.send(Server.press.change_supply(id, 1, k, 0))
      }

      if rng.below(3) == 0 { tab.reload() }
      change = Change.all[rng.below(Change.all.size)]
      (added, kept) = (change_line(tab, change), if change is :pick_afresh { 0 } else { 1 })
      if rng.below(3) == 0 { tab.reload() }

      wait(45s)
      tab.set_network(:ok)
      wait(15s)
      queue = seen_by(ann, id).waiting
      if queue.first() is some(accepted) {
        expect queue.size == 1 and accepted.words.join(" ") == sent.join(" ")
        expect picked(tab) == added
        ann.send(Server.press.print(id, 1, accepted.number))
      } else {
        expect picked(tab) == if change is :idle { sent } else { sent[..kept] + added }
      }

      ann.send(Server.press.change_supply(id, 1, k, 9))
      wait(2s)
    }
  })
}

fn pick_afresh(tab: BrowserTab, words: [Text]) {
  if tab.is_visible("Clear") { tab.click("Clear") }
  for word in words { tab.type("Type a word", "{word} ") }
}

// Returns the words that it adds.
fn change_line(tab: BrowserTab, change: Change) -> List<Text> {
  if change is :take_one_out | :change_one { tab.press_in("Type a word", "backspace") }
  match change {
    :idle | :take_one_out => []
    :change_one => {
      tab.type("Type a word", "type ")
      ["type"]
    }
    :pick_afresh => {
      pick_afresh(tab, ["ink", "mat"])
      ["ink", "mat"]
    }
  }
}

test "a line that's refused keeps its words, even if its printer has just set them elsewhere" {
  play(() => {
    Table { id, bo, .. } = two_playing(pairs_plan())
    tab = composed(bo, id, ["ink", "mat"])
    tab.set_network(:late_request(2s))
    tab.click("Send to the press")
    bo.send(line(id, 1, "ink mat", 18))
    expect becomes_true(10s, () => tab.has_text(css("body"), "is now worth 0 points"))
    expect picked(tab) == ["ink", "mat"]
    tab.reload()
    expect picked(tab) == ["ink", "mat"]
  })
}
