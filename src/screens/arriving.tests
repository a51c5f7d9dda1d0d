// Finding a shop: by a link, by a code, or in one's own list.
import test_tabs { css, open_tab }
import server/scenarios
import ../account { join_by_form, joined }
import ../main { play }
import ../press
import ../scenes { Table, code_of, long_line, quoin_line, three_in_lobby, three_playing }

with scenarios, test_tabs

test "a newcomer has no shops, and a sign-out clears every tab" {
  play(() => {
    tab = open_tab("/")
    join_by_form(tab, "ann")
    expect tab.is_visible("You aren't in any shop yet.")
    open_tab("/").click("Sign out")
    expect tab.is_visible("Sign in") and not tab.is_visible("Your shops")
  })
}

test "a newcomer can follow the example in README.md" {
  play(() => {
    tab = open_tab("/")
    join_by_form(tab, "ann")
    for target in ["Open a shop", "Open the shop", "Start the game"] { tab.click(target) }
    for word in "the quick fox prints a pamphlet".words() { tab.type("Type a word", "{word} ") }
    expect tab.is_visible("It fits, with even spaces of 2.")
    expect tab.is_visible("216 points: 144 for words and 72 for even spacing")
    tab.click("Send to the press")
    expect tab.is_visible("Out of q, x")
    tab.click("Print line 1")
    expect tab.texts(css(".credit")) == ["ann 216"]
      and tab.is_visible("No letter is running short.")
    expect tab.texts(css(".standings td:last-child")) == ["216"]
  })
}

test "a visitor follows a link, creates an account, and lands in the shop" {
  play(() => {
    Table { id, ann, .. } = three_in_lobby()
    tab = open_tab("/join/{code_of(ann, id)}")
    expect not tab.has_text(css("body"), "Test Press")
    join_by_form(tab, "di")
    expect tab.is_visible("You're invited to Test Press")
    tab.click("Join this shop")
    expect tab.address() == "/shops/{id}" and tab.is_visible("di (you)")
  })
}

test "a mistyped code is explained, and the right one joins" {
  play(() => {
    Table { id, ann, .. } = three_in_lobby()
    tab = joined("di").open_tab("/")
    tab.type("Invitation code", "ABCDE")
    tab.click("Join a shop")
    expect tab.is_visible("No shop has that code. Check it, or ask the host for a new one.")
    tab.type("Invitation code", code_of(ann, id).lower_ascii())
    tab.click("Join a shop")
    expect tab.address() == "/shops/{id}"
  })
}

test "a shop's card has one's own points, and tells the host what's waiting" {
  play(() => {
    Table { id, ann, bo, cy } = three_playing()
    bo.send(long_line(id))
    cy.send(quoin_line(id))
    bo.send(Server.press.set_line(id, 1, ["press", "ink", "type"], 41))
    for number in 1..=2 { ann.send(Server.press.print(id, 1, number)) }
    (host, printer) = (ann.open_tab("/"), cy.open_tab("/"))
    expect host.texts(css(".card .badge")) == ["In play", "1 line for you to print"]
    expect printer.texts(css(".card .badge")) == ["In play"]
    expect printer.is_visible("2 of 4 lines printed. You have 64 points.")
    expect printer.is_visible("Hosted by ann · 3 printers")
  })
}
