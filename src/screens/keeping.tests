// Whose unsaved words a device keeps and shows, as people sign in and out of it.
import test_tabs { BrowserTab, open_tab }
import server/scenarios { wait }
import ../account { joined, sign_in_by_form, signed_in }
import ../main { play }
import ../matches { begun }
import ./composing { picked }

with scenarios, test_tabs

const own_words = "my own words here"

// Ann signed in 29 days and 20 hours ago, and has now typed her own list.
fn typed_late() -> BrowserTab {
  for name in ["ann", "bo"] { _ = joined(name) }
  first = open_tab("/")
  sign_in_by_form(first, "ann", "a-password")
  first.close()
  wait(24h * 29 + 20h)
  tab = open_tab("/")
  tab.click("Open a shop")
  tab.type("Word list", own_words)
  tab
}

fn form_next_day(name: Str) -> BrowserTab {
  wait(12h)
  tab = open_tab("/")
  sign_in_by_form(tab, name, "a-password")
  expect not tab.screen().contains(own_words)
  tab.click("Open a shop")
  tab
}

fn has_ready_made_words(tab: BrowserTab) -> Bool {
  tab.value("Word list").contains("apprentice") and not tab.screen().contains(own_words)
}

test "an unsaved plan outlasts a sign-in that runs out" {
  play(() => {
    typed_late().close()
    expect form_next_day("ann").value("Word list") == own_words
  })
}

test "an unsaved plan isn't shown to the device's next user, or after signing out" {
  play(() => {
    (tab, name) = (typed_late(), each("ann", "bo"))
    if name == "ann" { tab.click("Sign out") }
    tab.close()
    expect has_ready_made_words(form_next_day(name))
  })
}

test "an unsent line outlasts a change of password elsewhere, and a reload" {
  play(() => {
    tab = open_tab("/shops/{begun().id}")
    sign_in_by_form(tab, "bo", "a-password")
    tab.click("Add ink")
    signed_in("bo").send(Server.account.change_password("a-password", "another-password"))
    wait(1m)
    tab.reload()
    sign_in_by_form(tab, "bo", "another-password")
    expect picked(tab) == ["ink"]
  })
}
