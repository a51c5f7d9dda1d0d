// The host changes a letter's supply in the case, and everyone's screen follows.
import test_tabs { BrowserTab, css }
import server/scenarios { becomes_true, wait }
import ../../share/plan { pairs_plan }
import ../main { play }
import ../press
import ../scenes { Table, k, line, q, seen_by, two_playing }
import ../shops
import ./tabs { compartment, give_supply, picked, stock, supply_notices }

with scenarios, test_tabs

test "more of a letter lets a line that lacked it be sent, without a reload" {
  play(() => {
    Table { id, ann, bo, .. } = two_playing(pairs_plan(is_shared: false))
    ann.send(line(id, 1, "pen quad", 25))
    (host, printer) = (ann.open_tab("/shops/{id}"), bo.open_tab("/shops/{id}"))
    host.click("Add mat")
    for word in ["ink", "quad"] { printer.click("Add {word}") }
    expect printer.is_visible("Out of sorts: this needs 1 more q than the case has.")
    expect printer.is_disabled("Send to the press")
    expect host.texts(css(".shelves .lacking span")) == ["quad"]

    give_supply(host, "q", "3")
    for tab in [copy host, copy printer] {
      expect supply_notices(tab) == ["The supply of q went from 1 to 3"]
    }

    expect stock(printer, "q") == "2/3" and printer.is_visible("No letter is running short.")
    expect host.count(css(".shelves .lacking")) == 0 and picked(host) == ["mat"]
    printer.click("Send to the press")
    expect printer.is_visible("Your line is in the queue, for 9 points.")
    expect stock(printer, "q") == "1/3"
      and printer.texts(css(".shortages .badge")) == ["Short of q"]

    for number in 1..=2 { ann.send(Server.press.print(id, 1, number)) }
    expect becomes_true(2s, () => stock(printer, "q") == "3/3")
  })
}

test "an unsent line keeps its words when one of its letters is taken away" {
  play(() => {
    Table { id, ann, bo, .. } = two_playing(pairs_plan(is_shared: false))
    (host, printer) = (ann.open_tab("/shops/{id}"), bo.open_tab("/shops/{id}"))
    for word in ["ink", "mat"] { printer.click("Add {word}") }
    give_supply(host, "k", "0")
    expect picked(printer) == ["ink", "mat"] and stock(printer, "k") == "0/0"
    expect printer.is_visible("Out of sorts: this needs 1 more k than the case has.")
    expect printer.is_disabled("Send to the press")

    give_supply(host, "k", "1")
    printer.click("Send to the press")
    expect printer.is_visible("Your line is in the queue, for 18 points.")
  })
}

test "the host can change a supply by keyboard, and comes back to the same letter" {
  play(() => {
    Table { id, ann, .. } = two_playing(pairs_plan(is_shared: false))
    (host, opening) = (ann.open_tab("/shops/{id}"), each("enter", "space"))
    host.press_in("Add pen", "tab")
    for _ in 0..k { host.press("right") }
    host.press(opening)
    expect host.is_visible("The supply of k") and host.is_focused("New supply")
    host.press("escape")
    expect host.count(css("dialog")) == 0 and host.is_focused(compartment("k"))

    host.press(opening)
    for key in ["1", "2", "enter"] { host.press(key) }
    expect stock(host, "k") == "12/12" and host.is_focused(compartment("k"))
  })
}

test "a supply that can't be given is explained in the form, which stays open" {
  play(() => {
    Table { id, ann, bo, .. } = two_playing(pairs_plan(is_shared: false))
    bo.send(line(id, 1, "pen quad", 25))
    (host, before) = (ann.open_tab("/shops/{id}"), seen_by(ann, id))
    (typed, reason) = each(
      ("-1", "Choose a supply from 0 to 99."),
      ("100", "Choose a supply from 0 to 99."),
      ("0", "The queue holds 1 piece of q"),
    )
    give_supply(host, "q", typed)
    expect host.has_text(css("dialog"), reason) and seen_by(ann, id) == before
    expect host.has_text(css("dialog"), "It's 1 now, with 0 in the case.")
    host.type("New supply", "")
    host.click("Change the supply")
    expect host.is_visible("New supply") and seen_by(ann, id) == before
    host.type("New supply", "99")
    host.click("Change the supply")
    expect stock(host, "q") == "98/99" and host.count(css("dialog")) == 0
  })
}

fn is_offered(tab: BrowserTab) -> Bool {
  tab.click(compartment("q"))
  tab.press_in(compartment("q"), "enter")
  tab.count(css("dialog, .case [role=button]")) > 0 or tab.screen().contains("change its supply")
}

test "only the host is offered the form, which stays up until the page stops taking lines" {
  play(() => {
    Table { id, ann, bo, .. } = two_playing(pairs_plan(is_shared: false))
    expect not is_offered(bo.open_tab("/shops/{id}"))
    host = ann.open_tab("/shops/{id}")
    host.click(compartment("q"))
    host.type("New supply", "3")
    bo.send(line(id, 1, "pen quad", 25))
    wait(2s)
    expect host.value("New supply") == "3"
    ann.send(Server.press.call_time(id, 1))
    wait(2s)
    expect not is_offered(host)
  })
}

test "the setup form shows a new supply, and a change that's late for its page is refused" {
  play(() => {
    Table { id, ann, .. } = two_playing(pairs_plan(is_shared: false))
    (host, slow) = (ann.open_tab("/shops/{id}"), ann.open_tab("/shops/{id}", browser: "phone"))
    give_supply(host, "q", "3")
    slow.set_network(:offline)
    give_supply(slow, "q", "5")
    ann.send(Server.press.call_time(id, 1))
    wait(2s)
    host.click("Change the setup")
    expect host.value("Supply of q") == "3"
    for target in ["Cancel", "Start page 2"] { host.click(target) }
    slow.set_network(:ok)
    wait(1m)
    expect stock(host, "q") == "3/3" and slow.count(css("dialog")) == 0
    expect slow.screen().contains("That was meant for another page.")

    give_supply(host, "q", "2")
    expect stock(host, "q") == "2/2" and seen_by(ann, id).earlier[0].setup.sorts[q].supply == 3
  })
}

test "the host can change a supply on a phone" {
  play(() => {
    Table { id, ann, .. } = two_playing(pairs_plan(is_shared: false))
    host = ann.open_tab("/shops/{id}")
    host.resize(390, 800)
    target = host.bounding_box(compartment("q"))
    expect target.width >= 24.0 and target.height >= 24.0
    host.tap(compartment("q"))
    box = host.bounding_box(css("dialog"))
    expect 0.0 <= box.x and box.x + box.width <= 390.0
    host.type("New supply", "3")
    host.tap("Change the supply")
    expect stock(host, "q") == "3/3" and not host.overflows_horizontally(css("html"))
  })
}

test "a setup form that was open during a change in the case doesn't undo it" {
  play(() => {
    Table { id, ann, .. } = two_playing(pairs_plan(is_shared: false))
    tab = ann.open_tab("/shops/{id}/setup")
    tab.type("Line width", "18")
    ann.send(Server.press.change_supply(id, 1, q, 3))
    ann.send(Server.press.call_time(id, 1))
    wait(2s)
    tab.click("Save")
    expect tab.screen().contains("this has changed since you opened it")
    expect tab.value("Supply of q") == "3"
    tab.click("Save")
    saved = ann.send(Server.shops.plan_of(id))
    expect saved.sorts[q].supply == 3 and saved.line_width == 18
  })
}

test "How to play mentions changing a supply" {
  play(() => {
    Table { id, bo, .. } = two_playing(pairs_plan(is_shared: false))
    tab = bo.open_tab("/shops/{id}")
    tab.click("How to play")
    expect tab.has_text(
      css("dialog"),
      "the host can pick a letter in the case and change its supply",
    )
  })
}
