import test_tabs { open_tab }
import server/scenarios
import ../share/plan { small_plan }
import ./account { join_by_form, joined }
import ./main { play }
import ./seats { take_seat }

test "a newcomer has no shops, and a sign-out clears every tab" with scenarios, test_tabs {
  play(() => {
    tab = open_tab("/")
    join_by_form(tab, "ann")
    expect tab.is_visible("You aren't in any shop yet.")
    open_tab("/").click("Sign out")
    expect tab.is_visible("Sign in") and not tab.is_visible("Your shops")
  })
}

test "someone's list has just their own shops, newest first" with scenarios {
  play(() => {
    (ann, bo) = (joined("ann"), joined("bo"))
    first = ann.send(Server.shops.open(small_plan("First")))
    _ = ann.send(Server.shops.open(small_plan("Ann's own")))
    _ = bo.send(Server.shops.open(small_plan("Third")))
    take_seat(bo, ann, first)
    listed = bo.send(Server.shops.mine()).map(shop => (shop.title, shop.is_host))
    expect listed == [("Third", true), ("First", false)]
  })
}

test "a plan that can't be read opens no shop" with scenarios {
  play(() => {
    ann = joined("ann")
    expect ann.send(Server.shops.open(Plan { ..small_plan(), words: "naïve" })) fails e
      and e.message.starts_with("“naïve” can't be set.")
    expect ann.send(Server.shops.mine()).is_empty()
  })
}
