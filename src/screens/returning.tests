// The notices that a printer gets when they come back to a tab.
import test_tabs { BrowserTab, css }
import server/scenarios { wait }
import ../../share/plan { Plan }
import ../main { play }
import ../matches { begun, line }
import ../press { Table }
import ../supplies { q, shared_plan }

with scenarios, test_tabs

// Each toast that comes up in the next few seconds, and is still there a second later.
fn notices_in(seconds: Int, tab: BrowserTab) -> List<Text> {
  var told = List<Text>(), before = List<Text>(), lasting = List<Text>()
  for _ in 0..seconds {
    shown = tab.texts(css(".toast")).map(text => text.replace(" ×", ""))
    still_shown = shown.filter(text => before.has(text))
    told += still_shown.filter(text => not lasting.has(text))
    expect Set.of(shown).size == shown.size
    (before, lasting) = (shown, still_shown)
    wait(1s)
  }

  told
}

test "a tab that was hidden past the five minutes still gets its notice, once" {
  set_time_limit(2m)
  play(() => {
    is_held = each(false, true)
    Table { id, ann, bo, .. } =
      begun(Plan { ..shared_plan(), page_length: if is_held { 2 } else { 4 } })
    bo.send(line(id, 1, "ink mat", 18))
    if is_held { ann.send(Server.press.print(id, 1, 1)) }
    tab = bo.open_tab("/shops/{id}")
    tab.hide()
    wait(20s)
    ann.send(Server.press.change_supply(id, 1, q, 3))
    wait(each(4m, 6m, 20m))
    tab.show()
    expect notices_in(15, tab) == ["The supply of q went from 1 to 3"]
  })
}
