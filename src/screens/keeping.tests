// The unsent lines and unsaved plans that a device keeps, and whose they are as people sign in and
// out of it.
import random
import test_server { every_time }
import test_tabs { BrowserTab, TabStorageArea, open_tab }
import server/scenarios { anonymous, as_user, checkpoint, wait }
import ../../share/plan { pairs_plan }
import ../account { joined, mailed_code, sign_in_by_form, signed_in }
import ../main { Seed, play }
import ../reset
import ../scenes { Table, id_of, line, seen_by, three_in_lobby, three_playing, two_playing }
import ./tabs { composed, picked }

with scenarios, test_tabs

test "a line that hasn't been sent is still there after a reload, or a look at another screen" {
  play(() => {
    Table { id, bo, .. } = three_playing()
    tab = composed(bo, id, ["type", "type"])
    if each(true, false) {
      tab.reload()
    } else {
      tab.click("Out of Sorts")
      tab.back()
    }

    expect picked(tab) == ["type", "type"]
    tab.click("Add quad")
    tab.click("Send to the press")
    expect seen_by(bo, id).waiting[0].words == ["type", "type", "quad"]
  })
}

test "a line that an earlier release kept is read, and leaves if it was accepted" {
  play(() => {
    Table { id, bo, .. } = two_playing(pairs_plan())
    (tab, was_sent) = (bo.open_tab("/"), each(true, false))
    tab.store(:session, "line {id}", `{"words":["ink","mat"],"page":1,"lines_before":0}`)
    if was_sent { bo.send(line(id, 1, "ink mat", 18)) }
    tab.visit("/shops/{id}")
    expect picked(tab).join(" ") == if was_sent { "" } else { "ink mat" }
  })
}

// If this key or this text stopped being read, a release would lose everyone's unsent lines.
test "a line is read from its tab as today's release keeps it" {
  play(() => {
    Table { id, bo, .. } = two_playing(pairs_plan())
    tab = bo.open_tab("/")
    tab.store(
      :tab,
      "line/{id_of("bo", bo, id)}/0/{id}",
      `{"stet_version":2,"page":1,"picks":[{"id":0,"word":"ink"}],"next_id":1,"attempts":[]}`,
    )
    tab.visit("/shops/{id}")
    expect picked(tab) == ["ink"]
  })
}

// The three screens that have the plan's form, and the button that saves each.
fn plan_screen(id: Str) -> (Text, Text) {
  each(
    ("/new", "Open the shop"),
    ("/shops/{id}/again", "Open the shop"),
    ("/shops/{id}/setup", "Save"),
  )
}

fn entries(tab: BrowserTab) -> List<Text> {
  ["Shop name", "Word list", "Line width", "Width of q", "Supply of q", "Supply of e"].map(
    label => tab.value(label)
  )
}

test "a plan that isn't saved yet is still there after a reload, or a look at another screen" {
  play(() => {
    Table { id, ann, .. } = three_in_lobby()
    (address, save) = plan_screen(id)
    tab = ann.open_tab(address)
    tab.type("Shop name", "Tiny Press")
    tab.type("Word list", "ink mat quad")
    tab.type("Width of q", "11")
    tab.click(each("Suit the supply to the words", "Shop name"))
    typed = entries(tab)

    if each(true, false) {
      tab.reload()
    } else {
      tab.click("Out of Sorts")
      tab.back()
    }

    expect entries(tab) == typed
    tab.click(save)
    expect tab.title() == "Tiny Press" and tab.is_visible("ink mat quad")
  })
}

test "a plan that has been saved or canceled doesn't come back" {
  play(() => {
    Table { id, ann, .. } = three_in_lobby()
    (address, save) = plan_screen(id)
    tab = ann.open_tab(address)
    (first, button) = (tab.value("Shop name"), each(copy save, "Cancel"))
    tab.type("Shop name", "Tiny Press")
    tab.click(button)
    tab.visit(address)
    expect tab.value("Shop name") == if button == "Save" { "Tiny Press" } else { first }
  })
}

const own_words = "my own words here"

// Ann signed in 29 days and 20 hours ago, and has now typed her own list.
fn typed_late() -> BrowserTab {
  for name in ["ann", "bo"] { _ = joined(name) }
  first = open_tab("/")
  sign_in_by_form(first, "ann", "a-password")
  first.close()
  wait(24h * 29 + 20h)
  tab = open_tab("/")
  tab.click("Open a shop")
  tab.type("Word list", own_words)
  tab
}

fn form_next_day(name: Str) -> BrowserTab {
  wait(12h)
  tab = open_tab("/")
  sign_in_by_form(tab, name, "a-password")
  expect not tab.screen().contains(own_words)
  tab.click("Open a shop")
  tab
}

fn has_ready_made_words(tab: BrowserTab) -> Bool {
  tab.value("Word list").contains("apprentice") and not tab.screen().contains(own_words)
}

test "an unsaved plan outlasts a sign-in that runs out" {
  play(() => {
    typed_late().close()
    expect form_next_day("ann").value("Word list") == own_words
  })
}

test "an unsaved plan isn't shown to the device's next user, or after signing out" {
  play(() => {
    (tab, name) = (typed_late(), each("ann", "bo"))
    if name == "ann" { tab.click("Sign out") }
    tab.close()
    expect has_ready_made_words(form_next_day(name))
  })
}

test "an unsent line outlasts a change of password elsewhere, and a reload" {
  play(() => {
    tab = open_tab("/shops/{two_playing(pairs_plan(q_supply: 9)).id}")
    sign_in_by_form(tab, "bo", "a-password")
    tab.click("Add ink")
    signed_in("bo").send(Server.account.change_password("a-password", "another-password"))
    wait(1m)
    tab.reload()
    sign_in_by_form(tab, "bo", "another-password")
    expect picked(tab) == ["ink"]
  })
}

// What someone has typed and not saved. Each has a word of their own to pick.
data Person {
  name: Text,
  word: Text,
  password: Text = "a-password",
  plan: Text? = none,
  line: List<Text> = [],
}

type Ending = runs_out | changed_elsewhere | reset_here | signs_out_at_form | signs_out_in_shop

test "unsaved words come back to whoever typed them until they sign out, and to nobody else" (
  seed: Seed,
) {
  set_time_limit(5m)
  play(() => {
    var rng = random.new(seed)
    var people = [Person { name: "ann", word: "ink" }, Person { name: "bo", word: "pen" }]
    (shop, form) = (open_tab("/shops/{two_playing(pairs_plan(q_supply: 9)).id}"), open_tab("/new"))
    for turn in 0..8 {
      at = rng.below(2)
      sign_in_by_form(shop, people[at].name, people[at].password)
      wait(5s)
      if not form.is_visible("Word list") or rng.below(2) == 0 { form.reload() }
      expect not form.screen().contains("typed by {people[1 - at].name}")

      edit person = people[at]
      expect picked(shop) == person.line
      expect if person.plan is some(plan) {
        form.value("Word list") == plan
      } else {
        has_ready_made_words(form)
      }

      if rng.below(3) > 0 {
        plan = "typed by {person.name} {"x".repeat(turn + 1)}"
        form.type("Word list", plan)
        person.plan = plan
        if person.line.size == 2 {
          shop.click("Clear")
          person.line.clear()
        }

        shop.click("Add {person.word}")
        person.line.push(person.word)
      }

      end_sign_in(edit person, Ending.all[rng.below(Ending.all.size)], shop, form)
      wait(5s)
      for tab in [copy shop, copy form] {
        if rng.below(2) == 0 { tab.reload() }
        expect picked(tab).is_empty() and not tab.screen().contains("typed by")
      }
    }
  })
}

fn end_sign_in(edit person: Person, ending: Ending, shop: BrowserTab, form: BrowserTab) {
  (email, new_password) = ("{person.name}@example.com", "{person.password}!")
  match ending {
    :runs_out => away_for(24h * 31, [copy shop, copy form])
    :changed_elsewhere => {
      login = anonymous().post_call(Server.account.sign_in(email, person.password))
      as_user(person.name)
        .with_login(login)
        .send(Server.account.change_password(person.password, new_password))
      person.password = new_password
    }
    :reset_here => {
      away_for(10m, [copy shop, copy form])  // Links are sent no more often.
      since = checkpoint()
      anonymous().send(Server.reset.send_link(email))
      tab = open_tab("/reset#{mailed_code(person.name, since)}")
      tab.type("Password", new_password)
      for button in ["Set password", "Sign in with it"] { tab.click(button) }
      tab.close()
      person.password = new_password
    }
    :signs_out_at_form | :signs_out_in_shop => {
      tab = if ending is :signs_out_at_form { form } else { shop }
      address = tab.address()
      tab.click("Sign out")
      tab.visit(address)
      (person.plan, person.line) = (none, [])
      wait(5s)
      expect not is_stored(shop, person.word)
    }
  }
}

// A long wait is slow to simulate on a screen that follows changes.
fn away_for(time: Duration, tabs: [BrowserTab]) {
  addresses = tabs.map(tab => tab.address())
  for tab in tabs { tab.visit("/forgot-password") }
  wait(time)
  for at, tab in tabs { tab.visit(addresses[at]) }
}

fn is_stored(tab: BrowserTab, text: Str, areas: [TabStorageArea] = TabStorageArea.all) -> Bool {
  areas.any(
    area => tab.stored_keys(area).any(key => (tab.stored(area, key) else "").contains(text))
  )
}

test "signing out takes an unsaved plan off the device" {
  play(() => {
    tab = joined("ann").open_tab("/new")
    tab.type("Word list", "quoin")
    expect is_stored(tab, "quoin", areas: [:unsent])
    tab.click("Sign out")
    sign_in_by_form(tab, "ann", "a-password")
    tab.visit("/new")
    expect not is_stored(tab, "quoin") and tab.value("Word list") != "quoin"
  })
}

test "signing out erases a plan in any tab, even one that's being sent" {
  set_time_limit(2m)
  play(() => {
    _ = joined("ann")
    form = open_tab("/new")
    sign_in_by_form(form, "ann", "a-password")
    form.type("Word list", own_words)
    state = each("typed", "being sent", "being refused", "closed as it was sent")
    if state == "being refused" { form.type("Widest space", "1") }
    if state != "typed" {
      form.set_network(
        if state == "being refused" { :late_reply(5s) } else { :lost_request(every_time) },
        only: "shops/open",
      )
      form.click("Open the shop")
    }

    if state == "closed as it was sent" { form.close() }
    tab = if state == "closed as it was sent" or each(true, false) {
      open_tab(each("/", "/new"))
    } else {
      form
    }

    tab.click("Sign out")
    wait(1m)
    sign_in_by_form(tab, "ann", "a-password")
    expect not is_stored(tab, own_words)
    tab.visit("/new")
    expect has_ready_made_words(tab)
  })
}
