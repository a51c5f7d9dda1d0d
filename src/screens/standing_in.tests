// Printers who print for a host who has gone away.
import tasks
import test_tabs { css }
import server/scenarios { becomes_true, kill, move_clock, start, wait }
import ../../share/plan { Plan, small_plan }
import ../../share/setup { Sort }
import ../account { joined, signed_in }
import ../main { play }
import ../people
import ../press
import ../scenes { Table, id_of, seen_by, three_playing, too_early, wait_until }
import ../seats

with scenarios, test_tabs

// Bo sets a line, and Cy sets one two minutes later. Also returns when each was accepted.
fn two_lines_waiting() -> (Table, List<Moment>) {
  sorts = List.filled(26, Sort { width: 2, supply: 9 })
  table =
    three_playing(Plan { ..small_plan(), words: "ink mat", sorts, line_width: 14, page_length: 2 })
  table.bo.send(Server.press.set_line(table.id, 1, ["ink", "mat"], 18))
  wait(2m)
  table.cy.send(Server.press.set_line(table.id, 1, ["mat", "ink"], 0))
  accepted = seen_by(table.bo, table.id).waiting.map(line => line.set_at)
  (table, accepted)
}

fn case_with(count: Int) -> List<Int> {
  "abcdefghijklmnopqrstuvwxyz".bytes.map(letter => if "aikmnt".has(letter) { count } else { 9 })
}

test "printers finish a match whose host has been disabled" {
  play(() => {
    (Table { id, bo, cy, .. }, accepted) = two_lines_waiting()
    signed_in("admin").send(Server.people.set_disabled(id_of("ann", bo, id), true))
    tab = cy.open_tab("/shops/{id}")

    wait_until(accepted[0] + 299s)
    expect cy.send(Server.press.print(id, 1, 1)) fails e and e.message == too_early
    expect seen_by(cy, id).in_case == case_with(7)
    expect tab.is_visible("You can print line 1 from 9:05:00 AM")
      and not tab.is_visible("Print line 1")

    wait_until(accepted[0] + 5m)
    expect becomes_true(100ms, () => tab.is_visible("Print line 1"))
    wait(1s)
    tab.click("Print line 1")
    expect seen_by(cy, id).in_case == case_with(8) and tab.texts(css(".credit")) == ["bo 18"]
    expect tab.texts(css(".standings td"))[..5] == ["1", "bo", "1", "", "18"]
    expect tab.is_visible("You can print line 2 from 9:07:00 AM")
      and not tab.is_visible("Print line 2")

    wait_until(accepted[1] + 299s)
    expect bo.send(Server.press.print(id, 1, 2)) fails e and e.message == too_early
    wait_until(accepted[1] + 5m)
    bo.send(Server.press.print(id, 1, 2))
    expect becomes_true(2s, () => tab.is_visible("bo won with 18 points"))
    shop = seen_by(cy, id)
    expect shop.stage is :over and shop.in_case == case_with(9)
    expect shop.printers.map(printer => printer.points) == [18, 0, 0]
  })
}

test "lines keep their times through a restart, and two printers at once print just one" {
  play(() => {
    (Table { id, bo, cy, .. }, accepted) = two_lines_waiting()
    wait_until(accepted[0] + 3m)
    kill()
    start([])

    // At six minutes, a wait that began again at the restart wouldn't be over.
    wait_until(accepted[0] + each(6m, 8m))
    expect bo.send(Server.press.print(id, 1, 2)) fails e and e.message.contains("isn't next")
    rivals = [copy bo, copy cy]
    replies = tasks.map_index(2, i => rivals[i].post_call(Server.press.print(id, 1, 1)))
    expect replies.count(reply => reply.status() == 200) == 1
    expect replies.count(reply => reply.contains("isn't next")) == 1
    expect seen_by(bo, id).waiting.map(line => line.number) == [2]
  })
}

test "waiting gives a printer no other power, and a stranger none" {
  play(() => {
    (Table { id, bo, .. }, accepted) = two_lines_waiting()
    wait_until(accepted[0] + 8m)
    for call in [Server.press.call_time(id, 1), Server.seats.replace_code(id)] {
      expect bo.send(call) fails e and e.message == "Only the host can do that."
    }

    mal = joined("mal")
    for shop_id in [copy id, "no-such-shop"] {
      for call in [Server.press.print(shop_id, 1, 1), Server.seats.replace_code(shop_id)] {
        expect mal.send(call) fails e
          and e.kind is :not_found
          and e.message == "You aren't in this shop, or it has been deleted."
      }
    }
  })
}

// The clock moves after the browser has set its timer, which then goes off early or late.
test "the Print button goes by the server's clock, and not the browser's timer" {
  play(() => {
    (Table { id, cy, .. }, accepted) = two_lines_waiting()
    (tab, ahead) = (cy.open_tab("/shops/{id}"), each(-1m, 1m))
    move_clock(ahead)
    wait_until(accepted[0] + 299s)
    expect not tab.is_visible("Print line 1")
    expect becomes_true(4s, () => tab.is_visible("Print line 1"))
  })
}

test "the Print button appears even if the tab was out of touch when the time came" {
  play(() => {
    (Table { id, cy, .. }, accepted) = two_lines_waiting()
    wait_until(accepted[0] + 290s)
    tab = cy.open_tab("/shops/{id}")
    if each(true, false) {
      tab.hide()
      wait(1m)
      tab.show()
    } else {
      kill()
      wait(1m)
      start([])
    }

    expect becomes_true(30s, () => tab.is_visible("Print line 1"))
  })
}

test "a printer's double click prints one line, though two are overdue" {
  play(() => {
    (Table { id, cy, .. }, accepted) = two_lines_waiting()
    wait_until(accepted[0] + 8m)
    tab = cy.open_tab("/shops/{id}")
    tab.double_click("Print line 1")
    wait(2s)
    expect tab.texts(css(".byline")) == ["Line 2, by you, for 0"] and tab.is_visible("Print line 2")
  })
}
