// The notices that a printer gets when they come back to a tab.
import random
import test_tabs { BrowserTab, css }
import server/scenarios { wait }
import ../../share/plan { Plan, pairs_plan }
import ../../share/setup { Supply }
import ../account { sign_in_by_form, signed_in }
import ../main { Seed, play }
import ../press
import ../scenes { Table, line, q, two_playing }

with scenarios, test_tabs

// Each toast that comes up in the next few seconds, and is still there a second later.
fn notices_in(seconds: Int, tab: BrowserTab) -> List<Text> {
  var told = List<Text>(), before = List<Text>(), lasting = List<Text>()
  for _ in 0..seconds {
    shown = tab.texts(css(".toast")).map(text => text.replace(" ×", ""))
    still_shown = shown.filter(text => before.has(text))
    told += still_shown.filter(text => not lasting.has(text))
    expect Set.of(shown).size == shown.size
    (before, lasting) = (shown, still_shown)
    wait(1s)
  }

  told
}

test "a tab that was hidden past the five minutes still gets its notice, once" {
  set_time_limit(2m)
  play(() => {
    is_held = each(false, true)
    Table { id, ann, bo, .. } =
      two_playing(Plan { ..pairs_plan(), page_length: if is_held { 2 } else { 4 } })
    bo.send(line(id, 1, "ink mat", 18))
    if is_held { ann.send(Server.press.print(id, 1, 1)) }
    tab = bo.open_tab("/shops/{id}")
    tab.hide()
    wait(20s)
    ann.send(Server.press.change_supply(id, 1, q, 3))
    wait(each(4m, 6m, 20m))
    tab.show()
    expect notices_in(15, tab) == ["The supply of q went from 1 to 3"]
  })
}

type Absence = hidden | offline | back_online_while_hidden | hidden_while_sending

test "whatever happens while a printer is away, they get each notice once and in order" (
  seed: Seed,
) {
  set_time_limit(5m)
  play(() => {
    var rng = random.new(seed)
    Table { id, ann, bo, .. } =
      two_playing(Plan { ..pairs_plan(is_shared: false), page_length: 30, allowance: 9 })
    bo.send(line(id, 1, "ink mat", 18))
    ann.send(Server.press.print(id, 1, 1))
    tab = bo.open_tab("/shops/{id}")
    var supply: Supply = 1, printed = 1
    for _ in 0..4 {
      waiting = 1 + rng.below(4)
      for _ in 0..waiting { bo.send(line(id, 1, "ink mat", 0)) }
      wait(2s)
      absence = Absence.all[rng.below(Absence.all.size)]
      if absence is :hidden_while_sending {
        for word in ["ink", "mat"] { tab.click("Add {word}") }
        tab.set_network(:late_reply(5s))
        tab.click("Send to the press")
      }

      if absence is not :offline { tab.hide() }
      if absence is :offline | :back_online_while_hidden { tab.set_network(:offline) }

      var changes = List<Text>(), prints = List<Text>()
      for step in 0..waiting + if absence is :hidden_while_sending { 1 } else { 0 } {
        for _ in 0..rng.below(3) {
          changes.push("The supply of q went from {supply} to {supply + 1}")
          supply += 1
          ann.send(Server.press.change_supply(id, 1, q, supply))
        }

        if step == 0 and absence is :back_online_while_hidden { tab.set_network(:ok) }
        wait(if rng.below(4) == 0 { 6m } else { 10s })
        printed += 1
        ann.send(Server.press.print(id, 1, printed))
        prints.push("Line {printed} is printed, and you've banked 0.")
      }

      tab.set_network(:ok)
      tab.show()
      told = notices_in(40, tab)
      expect told.filter(text => text.starts_with("The supply")) == changes
      expect told.filter(text => text.starts_with("Line ")) == prints
    }
  })
}

test "a notice waits for a printer whose sign-in has ended while they were away" {
  play(() => {
    Table { id, ann, bo, .. } = two_playing(pairs_plan())
    bo.send(line(id, 1, "ink mat", 18))
    tab = bo.open_tab("/shops/{id}")
    tab.hide()
    ann.send(Server.press.change_supply(id, 1, q, 3))
    wait(6m)
    signed_in("bo").send(Server.account.change_password("a-password", "another-password"))
    tab.show()
    wait(20s)
    sign_in_by_form(tab, "bo", "another-password")
    expect notices_in(15, tab) == ["The supply of q went from 1 to 3"]
  })
}
