// The notices of printed lines and changes of supply, in a tab that's in sight or has been away.
import calls { Edit }
import random
import test_tabs { BrowserTab, css }
import server/scenarios { becomes_true, kill, start, wait }
import ../../share/plan { Plan, pairs_plan }
import ../../share/setup { Supply }
import ../account { sign_in_by_form, signed_in }
import ../main { Seed, play }
import ../press
import ../scenes { Table, k, line, long_line, m, q, quoin_line, three_playing, two_playing }
import ../shops
import ./tabs { give_supply, stock, supply_notices, toasts }

with scenarios, test_tabs

// Each toast that comes up in the next few seconds, and is still there a second later.
fn notices_in(seconds: Int, tab: BrowserTab) -> List<Text> {
  var told = List<Text>(), before = List<Text>(), lasting = List<Text>()
  for _ in 0..seconds {
    shown = toasts(tab)
    still_shown = shown.filter(text => before.has(text))
    told += still_shown.filter(text => not lasting.has(text))
    expect Set.of(shown).size == shown.size
    (before, lasting) = (shown, still_shown)
    wait(1s)
  }

  told
}

test "a printer is told when their own line is printed, and not of older ones" {
  play(() => {
    Table { id, ann, bo, cy } = three_playing()
    bo.send(long_line(id))
    cy.send(quoin_line(id))
    bo.send(Server.press.set_line(id, 1, ["press", "ink", "type"], 41))
    ann.send(Server.press.print(id, 1, 1))
    tab = bo.open_tab("/shops/{id}")
    for number in 2..=3 { ann.send(Server.press.print(id, 1, number)) }
    expect becomes_true(2s, () => tab.is_visible("Line 3 is printed, and you've banked 41."))
    expect tab.count(css(".toast")) == 1
  })
}

test "a notice isn't shown for the same supply, after a restart, or to someone who comes later" {
  play(() => {
    Table { id, ann, bo, .. } = two_playing(pairs_plan(is_shared: false))
    bo.send(line(id, 1, "ink mat", 18))
    (host, printer) = (ann.open_tab("/shops/{id}"), bo.open_tab("/shops/{id}"))
    give_supply(host, "m", "5")
    expect supply_notices(printer) == ["The supply of m went from 9 to 5"]
    wait(10s)
    give_supply(host, "m", "5")
    expect supply_notices(host).is_empty() and supply_notices(printer).is_empty()
    kill()
    start([])
    expect not becomes_true(10s, () => not supply_notices(printer).is_empty())
    printer.reload()
    expect stock(printer, "m") == "4/5" and supply_notices(printer).is_empty()
  })
}

test "a change just before a break has its notice, and one in the setup form has none" {
  play(() => {
    Table { id, ann, bo, .. } = two_playing(pairs_plan(is_shared: false))
    tab = bo.open_tab("/shops/{id}")
    ann.send(Server.press.change_supply(id, 1, q, 3))
    ann.send(Server.press.call_time(id, 1))
    wait(2s)
    expect tab.is_visible("Between pages")
      and supply_notices(tab) == ["The supply of q went from 1 to 3"]
    wait(10s)
    saved = ann.send(Server.shops.plan_of(id))
    var richer = copy saved
    richer.sorts[q].supply = 7
    _ = ann.send(Server.shops.change_plan(id, Edit.of(saved, richer)))
    ann.send(Server.press.start(id, 2))
    wait(2s)
    expect stock(tab, "q") == "7/7" and supply_notices(tab).is_empty()
  })
}

test "a tab that was away is told of each change in turn, even one that was undone" {
  play(() => {
    Table { id, ann, bo, .. } = two_playing(pairs_plan(is_shared: false))
    (tab, is_offline) = (bo.open_tab("/shops/{id}"), each(true, false))
    if is_offline { tab.set_network(:offline) } else { tab.hide() }
    ann.send(Server.press.change_supply(id, 1, q, 3))
    ann.send(Server.press.change_supply(id, 1, q, 1))
    ann.send(Server.press.call_time(id, 1))
    ann.send(Server.press.start(id, 2))
    ann.send(Server.press.change_supply(id, 2, k, 0))
    ann.send(Server.press.change_supply(id, 2, m, 5))
    wait(20s)
    if is_offline { tab.set_network(:ok) } else { tab.show() }

    var told = List<Text>()
    for second in 0..30 {
      if second == 3 { ann.send(Server.press.change_supply(id, 2, q, 2)) }
      shown = supply_notices(tab)
      expect Set.of(shown).size == shown.size
      told += shown.filter(text => not told.has(text))
      wait(1s)
    }

    expect told == [
      "The supply of q went from 1 to 3 on page 1",
      "The supply of q went from 3 to 1 on page 1",
      "The supply of k went from 9 to 0",
      "The supply of m went from 9 to 5",
      "The supply of q went from 1 to 2",
    ]
  })
}

test "a tab that was hidden past the five minutes still gets its notice, once" {
  set_time_limit(2m)
  play(() => {
    is_held = each(false, true)
    Table { id, ann, bo, .. } =
      two_playing(Plan { ..pairs_plan(), page_length: if is_held { 2 } else { 4 } })
    bo.send(line(id, 1, "ink mat", 18))
    if is_held { ann.send(Server.press.print(id, 1, 1)) }
    tab = bo.open_tab("/shops/{id}")
    tab.hide()
    wait(20s)
    ann.send(Server.press.change_supply(id, 1, q, 3))
    wait(each(4m, 6m, 20m))
    tab.show()
    expect notices_in(15, tab) == ["The supply of q went from 1 to 3"]
  })
}

test "a tab that missed 101 changes of supply is told of them from the second" {
  play(() => {
    Table { id, ann, bo, .. } = two_playing(pairs_plan())
    tab = bo.open_tab("/shops/{id}")
    tab.hide()
    wait(20s)
    for number in 1..=101 {
      ann.send(Server.press.change_supply(id, 1, q, if number % 2 == 1 { 3 } else { 1 }))
    }

    tab.show()
    expect becomes_true(2s, () => not toasts(tab).is_empty())
    expect toasts(tab) == ["The supply of q went from 3 to 1"] and stock(tab, "q") == "3/3"
  })
}

type Absence = hidden | offline | back_online_while_hidden | hidden_while_sending

test "whatever happens while a printer is away, they get each notice once and in order" (
  seed: Seed,
) {
  set_time_limit(5m)
  play(() => {
    var rng = random.new(seed)
    Table { id, ann, bo, .. } =
      two_playing(Plan { ..pairs_plan(is_shared: false), page_length: 30, allowance: 9 })
    bo.send(line(id, 1, "ink mat", 18))
    ann.send(Server.press.print(id, 1, 1))
    tab = bo.open_tab("/shops/{id}")
    var supply: Supply = 1, printed = 1
    for _ in 0..4 {
      waiting = 1 + rng.below(4)
      for _ in 0..waiting { bo.send(line(id, 1, "ink mat", 0)) }
      wait(2s)
      absence = Absence.all[rng.below(Absence.all.size)]
      if absence is :hidden_while_sending {
        for word in ["ink", "mat"] { tab.click("Add {word}") }
        tab.set_network(:late_reply(5s))
        tab.click("Send to the press")
      }

      if absence is not :offline { tab.hide() }
      if absence is :offline | :back_online_while_hidden { tab.set_network(:offline) }

      var changes = List<Text>(), prints = List<Text>()
      for step in 0..waiting + if absence is :hidden_while_sending { 1 } else { 0 } {
        for _ in 0..rng.below(3) {
          changes.push("The supply of q went from {supply} to {supply + 1}")
          supply += 1
          ann.send(Server.press.change_supply(id, 1, q, supply))
        }

        if step == 0 and absence is :back_online_while_hidden { tab.set_network(:ok) }
        wait(if rng.below(4) == 0 { 6m } else { 10s })
        printed += 1
        ann.send(Server.press.print(id, 1, printed))
        prints.push("Line {printed} is printed, and you've banked 0.")
      }

      tab.set_network(:ok)
      tab.show()
      told = notices_in(40, tab)
      expect told.filter(text => text.starts_with("The supply")) == changes
      expect told.filter(text => text.starts_with("Line ")) == prints
    }
  })
}

test "a notice waits for a printer whose sign-in has ended while they were away" {
  play(() => {
    Table { id, ann, bo, .. } = two_playing(pairs_plan())
    bo.send(line(id, 1, "ink mat", 18))
    tab = bo.open_tab("/shops/{id}")
    tab.hide()
    ann.send(Server.press.change_supply(id, 1, q, 3))
    wait(6m)
    signed_in("bo").send(Server.account.change_password("a-password", "another-password"))
    tab.show()
    wait(20s)
    sign_in_by_form(tab, "bo", "another-password")
    expect notices_in(15, tab) == ["The supply of q went from 1 to 3"]
  })
}
