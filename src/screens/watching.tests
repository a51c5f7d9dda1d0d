// What everyone sees of the case, the queue, the page and the standings.
import test_tabs { BrowserTab, css }
import server/scenarios { becomes_true, wait }
import ../../share/plan { Plan, small_plan }
import ../../share/setup { PageCount }
import ../account { joined }
import ../main { play }
import ../press
import ../scenes { Table, code_of, long_line, quoin_line, take_seat, three_in_lobby, three_playing }
import ../shops
import ./tabs { compartment }

with scenarios, test_tabs

fn each_attribute(tab: BrowserTab, selector: Str, name: Str) -> List<Text> {
  count = tab.count(css(selector))
  List.filled_by(count, at => tab.attribute(css("{selector}:nth-of-type({at + 1})"), name) else "")
}

test "a rival's lines lock up their letters on everyone's screen" {
  play(() => {
    Table { id, ann, bo, cy } = three_playing()
    tab = cy.open_tab("/shops/{id}")
    expect tab.is_visible("No letter is running short.")
      and tab.is_visible("226 of 226 pieces free")

    // These take 5 of the 9 e's, 6 of the 9 t's, and the only q.
    bo.send(quoin_line(id))
    ann.send(long_line(id))
    ann.send(Server.press.set_line(id, 1, ["type", "mat", "mat"], 24))
    expect becomes_true(2s, () => tab.is_visible("191 of 226 pieces free"))
    expect tab.texts(css(".shortages .badge")) == ["Out of q", "Short of t"]
    expect tab.texts(css("[aria-label^='e,'] .left")) == ["4/9"]
    expect tab.attribute(compartment("t"), "aria-label")
      == "t, 2 wide: 3 in the case, 1 in line 1 (bo), 2 in line 2 (ann), 3 in line 3 (ann)"
    expect tab.texts(css(".byline"))
      == ["Line 1, by bo, for 64", "Line 2, by ann, for 196", "Line 3, by ann, for 24"]
    expect not tab.is_visible("Print line 1")
  })
}

test "printing moves the oldest line to the page, frees its letters and counts its points" {
  play(() => {
    Table { id, ann, bo, cy } = three_playing()
    bo.send(quoin_line(id))
    cy.send(long_line(id))
    tab = ann.open_tab("/shops/{id}")
    tab.double_click("Print line 1")
    wait(2s)
    expect tab.texts(css(".ink text")) == ["quoin", "ink", "mat"]
    expect tab.texts(css(".credit")) == ["bo 64"] and tab.is_visible("1 of 4 lines printed")
    expect tab.texts(css(".byline")) == ["Line 2, by cy, for 196"]
    expect tab.is_visible("212 of 226 pieces free")
    expect tab.texts(css(".standings td"))
      == ["1", "bo", "1", "", "64", "2", "ann (you)", "0", "", "0", "2", "cy", "0", "+196", "0"]
  })
}

test "a line is drawn to scale, from margin to margin" {
  play(() => {
    Table { id, ann, bo, .. } = three_playing()
    bo.send(Server.press.set_line(id, 1, ["a", "ink", "ink", "press"], 35))
    tab = ann.open_tab("/shops/{id}")
    expect tab.texts(css(".queue .space")) == ["3", "3", "2"]
    expect tab.texts(css(".queue .piece")).join("") == "ainkinkpress"
    last_piece = css(".queue .piece:last-of-type rect")
    expect tab.attribute(last_piece, "x") == "28" and tab.attribute(last_piece, "width") == "2"

    tab.click("Print line 1")
    expect each_attribute(tab, ".ink text", "x") == ["0", "5", "13", "20"]
    expect each_attribute(tab, ".ink text", "textLength") == ["2", "5", "5", "10"]
  })
}

test "a stranger who has a shop's address sees nothing of it" {
  play(() => {
    tab = joined("mal").open_tab("/shops/{three_playing().id}")
    expect tab.is_visible("You aren't in this shop, or it has been deleted.")
  })
}

test "the keyboard can find out how wide a letter is, and who has it" {
  play(() => {
    Table { id, bo, cy, .. } = three_playing()
    bo.send(quoin_line(id))
    tab = cy.open_tab("/shops/{id}")
    tab.press_in("Add a", "tab")
    wait(1s)
    expect tab.texts(css("[role=tooltip]")) == ["a, 2 wide: 8 in the case, 1 in line 1 (bo)"]
  })
}

test "the keyboard reaches every tooltip that a mouse does" {
  play(() => {
    Table { id, cy, .. } = if each(true, false) { three_playing() } else { three_in_lobby() }
    tab = cy.open_tab("/shops/{id}")
    var tips = Set<Text>()
    for _ in 0..25 {
      tab.press("tab")
      while tab.count(css("[data-tip]:focus")) == 1 {
        wait(1s)
        tip = tab.texts(css("[role=tooltip]")).join("")
        if tips.has(tip) { break }
        expect tab.attribute(css(":focus"), "data-tip") == tip
        tips.add(tip)
        tab.press("right")
      }
    }

    expect tips.size == tab.count(css("[data-tip]")) and tips.size >= 26
  })
}

test "on a phone, the line, the short letters and the Print button are in sight together" {
  play(() => {
    ann = joined("ann")
    tab = ann.open_tab("/new")
    tab.resize(390, 800)
    tab.click("Open the shop")
    id = ann.send(Server.shops.mine())[0].id
    bo = joined("bo")
    take_seat(bo, ann, id)
    for target in [
      "Start the game", "Add zigzag", "Add jumbled", "Add quick", "Add fox", "Add an",
    ] {
      tab.click(target)
    }

    tab.click("Send to the press")
    wait(10s)
    for word in ["dizzy", "apprentice", "quill", "in"] { tab.click("Add {word}") }
    tab.scroll_by(css("html"), 0.0, -2_000.0)
    expect tab.texts(css(".shortages .badge")) == ["Out of j, q, x, z", "Short of g"]
    for target in [css("h1"), css(".stick"), css(".shortages"), "Print line 1"] {
      box = tab.bounding_box(target)
      expect 0.0 <= box.y and box.y + box.height <= 800.0
    }

    watcher = bo.open_tab("/shops/{id}")
    watcher.resize(390, 800)
    expect watcher.has_text(css(".at-hand"), "You can print line 1 from")

    tab.click("Print line 1")
    expect tab.texts(css(".at-hand")) == ["No letter is running short."]
    tab.resize(1280, 800)
    expect tab.count(css(".at-hand")) == 0 and tab.is_visible("No letter is running short.")
  })
}

test "the longest names don't make any screen wider than a phone" {
  set_time_limit(2m)
  play(() => {
    name = "w".repeat(60)
    host = joined(name)
    page_count: PageCount = each(1, 2)  // With two, it ends in a break.
    id = host.send(Server.shops.open(Plan { ..small_plan(name), page_count }))
    (shop, invitation) = ("/shops/{id}", "/join/{code_of(host, id)}")
    tab = host.open_tab("/")
    tab.resize(390, 800)
    steps = [
      Server.press.start(id, 1),
      long_line(id),
      Server.press.call_time(id, 1),
      Server.press.print(id, 1, 1),
    ]
    for done in 0..=steps.size {
      if done > 0 { host.send(steps[done - 1]) }
      for address in ["/", copy shop, copy invitation] {
        tab.visit(address)
        expect not tab.overflows_horizontally(css("html"))
      }
    }
  })
}
