// Going from one page of a match to the next.
import calls { Edit }
import test_tabs { css }
import server/scenarios { becomes_true, kill, start, wait }
import ../../share/plan { Plan, pairs_plan }
import ../../share/setup { Sort }
import ../main { play }
import ../press
import ../scenes { Table, line, play_first_page, seen_by, share_used, two_playing }
import ../seats
import ../shops
import ./tabs { picked }

with scenarios, test_tabs

test "a break names the page's winner, and only the host is offered the ways on" {
  play(() => {
    table = two_playing(pairs_plan(q_supply: 9))
    Table { id, ann, bo, .. } = table
    (host, printer) = (ann.open_tab("/shops/{id}"), bo.open_tab("/shops/{id}"))
    play_first_page(table)
    wait(2s)
    for tab in [copy host, copy printer] {
      expect tab.is_visible("bo won page 1 with 43 points")
      expect tab.texts(css("main > header .badge")) == ["Between pages", "Page 1 of 2"]
    }

    for control in ["Start page 2", "Change the setup", "End the match"] {
      expect host.is_visible(control) and not printer.is_visible(control)
    }

    expect ann.open_tab("/").is_visible("bo won page 1 with 43 points. You have 16 points.")
    host.click("More")
    expect not host.is_visible("Delete this shop")
    host.press("escape")

    host.click("Change the setup")
    expect host.is_disabled("Pages")
    host.type("Line width", "18")
    host.click("Save")
    expect becomes_true(2s, () => printer.texts(css("dd"))[0] == "18")
    host.click("Start page 2")
    expect becomes_true(2s, () => printer.is_visible("18 units wide, with spaces of 2 to 4"))
    expect printer.texts(css("main > header .badge")) == ["In play", "Page 2 of 2"]
  })
}

test "a match is won on totals, and each page keeps the widths that it was set in" {
  play(() => {
    table = two_playing(pairs_plan(q_supply: 9))
    Table { id, ann, bo, cy } = table
    code = seen_by(bo, id).code
    play_first_page(table)
    expect cy.send(Server.seats.join(code)) == id
    saved = ann.send(Server.shops.plan_of(id))
    finer = Plan { ..saved, sorts: List.filled(26, Sort { width: 1, supply: 9 }), line_width: 10 }
    expect ann.send(Server.shops.change_plan(id, Edit.of(saved, Plan {
      ..finer,
      page_count: 3,
    }))) fails e and e.message.contains("number of pages is fixed")

    _ = ann.send(Server.shops.change_plan(id, Edit.of(saved, finer)))
    ann.send(Server.press.start(id, 2))

    ann.send(line(id, 2, "quad type", 32))
    bo.send(line(id, 2, "type quad", 0))
    expect bo.send(line(id, 2, "pen ink", 18)) fails e and e.message.starts_with(share_used)
    ann.send(Server.press.print(id, 2, 1))
    tab = cy.open_tab("/shops/{id}")
    expect tab.texts(css(".sheet h2")) == ["Page 2", "Page 1"]
    expect tab.texts(css(".progress")) == ["1 of 4 lines printed", "Finished in 4 lines"]
    home = ann.open_tab("/")
    expect home.texts(css(".card .badge")) == ["In play", "Page 2 of 2", "1 line for you to print"]
    expect home.is_visible("1 of 4 lines printed. You have 48 points.")

    cy.send(line(id, 2, "ink mat", 18))
    bo.send(line(id, 2, "pen ink", 9))
    for number in 2..=4 { ann.send(Server.press.print(id, 2, number)) }
    if each(true, false) {
      before = seen_by(cy, id)
      kill()
      start([])
      expect seen_by(cy, id) == before
    }

    tab.reload()
    expect tab.is_visible("bo won with 52 points")
    expect tab.is_visible("The best line was ann's “quad type”, for 32.")
    expect tab.texts(css(".standings td:first-child")) == ["1", "2", "3"]
    expect tab.texts(css(".standings td:last-child")) == ["52", "48", "18"]
    expect tab.texts(css(".by-page span"))
      == ["Page 1: 43", "Page 2: 9", "Page 1: 16", "Page 2: 32", "Page 1: 0", "Page 2: 18"]

    // "ink mat" is the first line of page 1, and the third of page 2.
    for (page, number, width, mat_at) in [(1, 1, 16, "10"), (2, 3, 10, "7")] {
      ink = "[aria-label='Page {page}'] li:nth-child({number}) .ink"
      expect tab.attribute(css(ink), "viewBox") is some(box) and box.starts_with("0 0 {width} ")
      expect tab.attribute(css("{ink} text:last-child"), "x") == mat_at
    }

    home.reload()
    expect home.is_visible("bo won with 52 points. You have 48 points.")
    tab.set_printing(true)
    expect tab.is_visible("Page 1") and tab.is_visible("Page 2") and not tab.is_visible("Standings")
  })
}

test "of lines that tie on different pages, the earlier page has the best" {
  play(() => {
    table = two_playing(pairs_plan(q_supply: 9))
    Table { id, ann, bo, .. } = table
    play_first_page(table)
    ann.send(Server.press.start(id, 2))
    ann.send(line(id, 2, "ink type", 25))
    ann.send(Server.press.print(id, 2, 1))
    ann.send(Server.press.call_time(id, 2))
    expect bo.open_tab("/shops/{id}").is_visible("The best line was bo's “pen quad”, for 25.")
  })
}

test "a page is won by its own points, and can be tied or have no winner" {
  play(() => {
    table = two_playing(pairs_plan(page_count: 4, q_supply: 9))
    Table { id, ann, bo, .. } = table
    play_first_page(table)
    tab = bo.open_tab("/shops/{id}")
    ann.send(Server.press.start(id, 2))
    ann.send(line(id, 2, "ink mat", 18))
    ann.send(Server.press.print(id, 2, 1))
    ann.send(Server.press.call_time(id, 2))
    expect becomes_true(2s, () => tab.is_visible("ann won page 2 with 18 points"))

    ann.send(Server.press.start(id, 3))
    if each(true, false) {
      ann.send(line(id, 3, "ink type", 25))
      bo.send(line(id, 3, "pen quad", 25))
      for number in 1..=2 { ann.send(Server.press.print(id, 3, number)) }
      ann.send(Server.press.call_time(id, 3))
      expect becomes_true(2s, () => tab.is_visible("bo and ann tied page 3 with 25 points"))
      expect tab.is_visible("Line 2 is printed, and you've banked 25.")
    } else {
      ann.send(Server.press.call_time(id, 3))
      expect becomes_true(2s, () => tab.is_visible("Nobody scored on page 3"))
    }
  })
}

test "a new page clears an unsent line, even in a tab that missed the break" {
  play(() => {
    Table { id, ann, bo, .. } = two_playing(pairs_plan(q_supply: 9))
    tab = bo.open_tab("/shops/{id}")
    for word in ["ink", "mat"] { tab.click("Add {word}") }
    away = each("watching", "hidden", "elsewhere")
    if away == "hidden" { tab.hide() }
    if away == "elsewhere" { tab.click("Out of Sorts") }
    ann.send(Server.press.call_time(id, 1))
    wait(2s)
    ann.send(Server.press.start(id, 2))
    if away == "hidden" { tab.show() }
    if away == "elsewhere" { tab.back() }
    expect becomes_true(5s, () => tab.is_visible("Page 2 of 2"))
    expect tab.count(css(".pick-word")) == 0

    tab.click("Add pen")
    tab.reload()
    expect picked(tab) == ["pen"]
  })
}

test "a call of time that's agreed to on a later page doesn't close it" {
  play(() => {
    Table { id, ann, .. } = two_playing(pairs_plan(q_supply: 9))
    tab = ann.open_tab("/shops/{id}")
    for target in ["More", "End the page early"] { tab.click(target) }
    ann.send(Server.press.call_time(id, 1))
    ann.send(Server.press.start(id, 2))
    wait(2s)
    tab.click("Call time")
    expect tab.screen().contains("That was meant for another page.")
    expect seen_by(ann, id).stage is :playing
  })
}

test "a host ends the match in a break once they've agreed, and in no later one" {
  play(() => {
    table = two_playing(pairs_plan(page_count: 3, q_supply: 9))
    Table { id, ann, .. } = table
    play_first_page(table)
    tab = ann.open_tab("/shops/{id}")
    for target in ["End the match", "Cancel", "End the match"] { tab.click(target) }
    expect seen_by(ann, id).stage is :on_break

    // The tab sees only that one break has become another.
    tab.hide()
    ann.send(Server.press.start(id, 2))
    ann.send(Server.press.call_time(id, 2))
    tab.show()
    wait(2s)
    tab.click("End it")
    expect seen_by(ann, id).stage is :on_break

    wait(2s)
    for target in ["End the match", "End it"] { tab.click(target) }
    expect tab.is_visible("bo won with 43 points")
  })
}

test "the question about ending the match goes when its break does" {
  play(() => {
    table = two_playing(pairs_plan(q_supply: 9))
    Table { id, ann, .. } = table
    play_first_page(table)
    tab = ann.open_tab("/shops/{id}")
    tab.click("End the match")
    ann.send(Server.press.start(id, 2))
    wait(2s)
    expect tab.count(css("dialog.confirm")) == 0 and tab.is_visible("Your line")
  })
}

test "a number of pages that was typed before the start doesn't stop a change in the break" {
  play(() => {
    ann = two_playing(pairs_plan(q_supply: 9)).ann
    id = ann.send(Server.shops.open(pairs_plan(q_supply: 9)))
    tab = ann.open_tab("/shops/{id}/setup")
    tab.type("Pages", each("5", "none"))
    tab.type("Line width", "18")
    ann.send(Server.press.start(id, 1))
    ann.send(Server.press.call_time(id, 1))
    expect becomes_true(2s, () => tab.is_disabled("Pages") and tab.value("Pages") == "2")
    tab.click("Save")
    expect seen_by(ann, id).next_setup?.line_width == 18
  })
}
