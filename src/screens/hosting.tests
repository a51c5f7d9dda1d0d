// Gathering the printers, and running a match from its start to its end.
import test_tabs { css }
import server/scenarios { becomes_true, wait }
import ../../share/plan { Plan, pairs_plan, small_plan }
import ../../share/setup { PageCount }
import ../account { joined }
import ../main { play }
import ../press
import ../scenes {
  Table, code_of, line, long_line, quoin_line, three_in_lobby, three_playing, two_playing,
}
import ../seats
import ./tabs { composed }

with scenarios, test_tabs

test "the lobby shows the setup, and gives way to the match when the host starts it" {
  play(() => {
    Table { id, ann, bo, .. } = three_in_lobby()
    (host, printer) = (ann.open_tab("/shops/{id}"), bo.open_tab("/shops/{id}"))
    expect printer.texts(css("dd")) == ["30", "2 to 4", "4", "2", "1", "No"]
      and printer.is_visible("9 words")
    expect printer.texts(css(".roster .name")) == ["ann (host)", "bo (you)", "cy"]
    expect not printer.is_visible("Start the game") and not printer.is_visible("Remove cy")

    printer.click("Copy link")
    expect printer.copied() is some(link) and link.ends_with("/join/{code_of(ann, id)}")
    host.click("Start the game")
    expect becomes_true(2s, () => printer.is_visible("Your line"))
  })
}

test "a full page ends the match, and names the winner and the best line" {
  play(() => {
    Table { id, ann, bo, cy } = three_playing(Plan { ..small_plan(), page_length: 3 })
    cy.send(quoin_line(id))
    bo.send(long_line(id))
    cy.send(Server.press.set_line(id, 1, ["press", "ink", "type"], 41))
    tab = ann.open_tab("/shops/{id}")
    expect tab.is_visible("Printing the last lines") and not tab.is_visible("Your line")
    for number in 1..=3 {
      wait(2s)
      tab.click("Print line {number}")
    }

    expect tab.is_visible("bo won with 196 points") and tab.is_visible("Finished in 3 lines")
    expect tab.is_visible("The best line was bo's “letterpressmen”, for 196.")
    expect tab.texts(css(".standings td"))
      == ["1", "bo", "1", "196", "2", "cy", "2", "105", "3", "ann (you)", "0", "0"]
    tab.click("Host a rematch")
    expect tab.value("Lines on the page") == "3"
  })
}

test "printers with equal points tie" {
  play(() => {
    Table { id, ann, bo, cy } =
      three_playing(Plan { ..small_plan(), words: "type quad", line_width: 18, page_length: 2 })
    bo.send(Server.press.set_line(id, 1, ["type", "type"], 16))
    cy.send(Server.press.set_line(id, 1, ["quad", "type"], 16))
    for number in 1..=2 { ann.send(Server.press.print(id, 1, number)) }
    tab = ann.open_tab("/shops/{id}")
    expect tab.is_visible("bo and cy tied with 16 points")
    expect tab.is_visible("The best line was bo's “type type”, for 16.")
  })
}

test "even spacing can win the match, and make the best line" {
  play(() => {
    Table { id, ann, bo, cy } = three_playing(Plan { ..small_plan(), page_length: 2 })
    cy.send(Server.press.set_line(id, 1, ["press", "ink", "type"], 50))
    bo.send(Server.press.set_line(id, 1, ["quoin", "ink", "mat"], 34 + 17))
    for number in 1..=2 { ann.send(Server.press.print(id, 1, number)) }
    tab = ann.open_tab("/shops/{id}")
    expect tab.is_visible("bo won with 51 points")
    expect tab.is_visible("The best line was bo's “quoin ink mat”, for 51.")
  })
}

test "a call of time takes away a printer's line, and says what ends with the queue" {
  play(() => {
    page_count: PageCount = each(2, 1)
    Table { id, ann, bo, .. } = two_playing(pairs_plan(page_count: page_count))
    bo.send(line(id, 1, "ink mat", 18))
    tab = composed(bo, id, ["pen"])
    expect tab.texts(css(".compartment:has(.wanted) b")) == ["e", "n", "p"]
    expect tab.texts(css(".wanted")) == ["1", "1", "1"]

    ann.send(Server.press.call_time(id, 1))
    expect becomes_true(2s, () => not tab.is_visible("Your line"))
    expect tab.count(css(".wanted")) == 0
    ending = if page_count == 1 { "The game ends" } else { "The page ends" }
    expect tab.is_visible("No more lines can be set. {ending} when the queue has been printed.")
  })
}

test "a host ends a match early, and deletes the shop" {
  play(() => {
    Table { id, ann, bo, .. } = three_playing()
    (host, printer) = (ann.open_tab("/shops/{id}"), bo.open_tab("/shops/{id}"))
    for target in ["More", "End the game early", "Call time"] { host.click(target) }
    expect becomes_true(2s, () => printer.is_visible("Nobody scored"))
    wait(2s)
    for target in ["More", "Delete this shop", "Delete"] { host.click(target) }
    expect host.address() == "/"
    expect becomes_true(
      5s,
      () => printer.is_visible("You aren't in this shop, or it has been deleted."),
    )
  })
}

test "a host removes one printer, and another leaves" {
  play(() => {
    Table { id, ann, cy, .. } = three_playing()
    (host, leaver) = (ann.open_tab("/shops/{id}"), cy.open_tab("/shops/{id}"))
    for target in ["Printers", "Remove bo", css("dialog.confirm .danger")] { host.click(target) }
    expect host.texts(css(".code")) == [code_of(ann, id)]
    for target in ["More", "Leave this shop", "Leave"] { leaver.click(target) }
    expect leaver.address() == "/"
    expect becomes_true(2s, () => host.texts(css(".roster .name")) == ["ann (you)"])
  })
}

test "a printer who has left stays in the standings, but isn't counted among the printers" {
  play(() => {
    Table { id, ann, bo, .. } = two_playing(pairs_plan())
    bo.send(line(id, 1, "ink mat", 18))
    ann.send(Server.press.print(id, 1, 1))
    bo.send(Server.seats.leave(id))
    tab = ann.open_tab("/shops/{id}")
    expect tab.texts(css(".standings td"))[1].starts_with("bo (left)")
    expect tab.texts(css(".standings td:last-child")) == ["18", "0"]
    tab.click("Printers")
    expect tab.texts(css(".roster .name")) == ["ann (you)"]
    expect ann.open_tab("/").is_visible("Hosted by you · 1 printer")
  })
}

test "a printer can't dodge removal by leaving while the host is being asked" {
  play(() => {
    Table { id, ann, bo, .. } = three_in_lobby()
    (host, old_code) = (ann.open_tab("/shops/{id}"), code_of(bo, id))
    host.click("Remove bo")
    bo.send(Server.seats.leave(id))
    wait(2s)
    expect host.count(css("dialog.confirm")) == 1
    host.click(css("dialog.confirm .danger"))

    expect code_of(ann, id) != old_code and host.texts(css(".code")) == [code_of(ann, id)]
    expect bo.send(Server.seats.join(old_code)) fails e
      and e.message.starts_with("No shop has that code.")
  })
}

test "a host replaces the code once they've agreed, and everyone seated sees the new one" {
  play(() => {
    Table { id, ann, bo, cy } = three_in_lobby()
    old_code = code_of(bo, id)
    bo.send(Server.seats.leave(id))
    (host, printer) = (ann.open_tab("/shops/{id}"), cy.open_tab("/shops/{id}"))
    expect not printer.is_visible("New code")
    for target in ["New code", "Cancel"] { host.click(target) }
    expect code_of(ann, id) == old_code

    for target in ["New code", "Replace"] { host.click(target) }
    code = code_of(ann, id)
    expect code != old_code and host.texts(css(".code")) == [code]
    expect becomes_true(2s, () => printer.texts(css(".code")) == [code])
    expect printer.texts(css(".roster .name")) == ["ann (host)", "cy (you)"]
    printer.click("Copy link")
    expect printer.copied() is some(link) and link.ends_with("/join/{code}")

    leaver = bo.open_tab("/join/{old_code}")
    expect leaver.has_text(css("h1"), "No shop has that code.")
    leaver.visit("/join/{code}")
    leaver.click("Join this shop")
    expect leaver.address() == "/shops/{id}"
  })
}

test "a printer is warned that there's no way back into a finished shop" {
  play(() => {
    Table { id, ann, bo, .. } = three_playing()
    ann.send(Server.press.call_time(id, 1))
    tab = bo.open_tab("/shops/{id}")
    for target in ["More", "Leave this shop"] { tab.click(target) }
    expect tab.has_text(css("dialog.confirm"), "you can't come back")
  })
}

test "at each stage, the browser offers a way into a shop just when the server lets people in" {
  play(() => {
    Table { id, ann, bo, .. } = three_in_lobby()
    steps = [
      Server.press.start(id, 1),
      long_line(id),
      Server.press.call_time(id, 1),
      Server.press.print(id, 1, 1),
    ]
    for step in steps[..each(0, 1, 3, 4)] { ann.send(step) }
    code = code_of(ann, id)
    lets_in = joined("di").post_call(Server.seats.join(code)).status() == 200

    expect joined("ed").open_tab("/join/{code}").is_visible("Join this shop") == lets_in

    tab = bo.open_tab("/shops/{id}")
    for target in ["More", "Leave this shop"] { tab.click(target) }
    expect tab.has_text(css("dialog.confirm"), "the code to come back") == lets_in
    tab.click("Cancel")

    if not tab.is_visible("Waiting for the host to start") { tab.click("Printers") }
    expect tab.is_visible("Anyone who has this code can join.") == lets_in
    expect tab.is_visible("Copy link") == lets_in

    host = ann.open_tab("/shops/{id}")
    if not host.is_visible("Start the game") { host.click("Printers") }
    expect host.is_visible("New code") == lets_in and not tab.is_visible("New code")
  })
}
