import test_tabs { open_tab }
import server/scenarios
import ./account { join_by_form }
import ./main { play }

test "a newcomer has no shops, and a sign-out clears every tab" with scenarios, test_tabs {
  play(() => {
    tab = open_tab("/")
    join_by_form(tab, "ann")
    expect tab.is_visible("You aren't in any shop yet.")
    open_tab("/").click("Sign out")
    expect tab.is_visible("Sign in") and not tab.is_visible("Your shops")
  })
}
