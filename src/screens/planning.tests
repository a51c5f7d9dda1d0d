import test_tabs { css }
import server/scenarios
import ../account { joined }
import ../main { play }
import ../press { Table, gathered }
import ../shop_view { seen_by }
import ../shops

with scenarios, test_tabs

test "a host's words, widths and supply are what the shop gets" {
  play(() => {
    ann = joined("ann")
    tab = ann.open_tab("/new")
    tab.type("Shop name", "Tiny Press")
    tab.type("Word list", "Ink, mat. INK quad")
    tab.type("Line width", "50")
    tab.type("Narrowest space", "3")
    tab.type("Widest space", "7")
    tab.type("Lines on the page", "8")
    tab.type("Waiting lines each", "1")
    tab.type("Width of q", "11")
    tab.type("Supply of q", "6")
    expect tab.has_text(css("main"), "3 words.")
    tab.click("Open the shop")

    expect tab.title() == "Tiny Press"
    setup = seen_by(ann, ann.send(Server.shops.mine())[0].id).setup
    expect setup.words == ["ink", "mat", "quad"]
    expect (setup.line_width, setup.min_space, setup.max_space) == (50, 3, 7)
    expect (setup.page_length, setup.allowance) == (8, 1)
    expect (setup.sorts[16].width, setup.sorts[16].supply) == (11, 6)
  })
}

test "a mistake in the plan is explained, and what was typed stays" {
  play(() => {
    tab = joined("ann").open_tab("/new")
    (field, typed, reason) = each(
      ("Word list", "ink café", "“café” can't be set."),
      ("Supply of e", "100", "Choose a supply from 0 to 99."),
      ("Widest space", "1", "The widest space can't be less than the narrowest."),
    )
    tab.type(field, typed)
    tab.click("Open the shop")
    expect tab.has_text(css("main"), reason) and tab.value(field) == typed
  })
}

test "a host is warned of words and lines that can't be set" {
  play(() => {
    tab = joined("ann").open_tab("/new")
    expect tab.count(css(".alert")) == 0
    tab.type("Supply of z", "1")
    expect tab.has_text(css(".alert"), "even in a full case: dizzy, zigzag.")
    tab.click("Suit the supply to the words")
    expect tab.value("Supply of z") == "2" and tab.count(css(".alert")) == 0
    tab.type("Word list", "quill")
    expect tab.has_text(css(".alert"), "found no line that fits")
  })
}

test "a ready-made list brings a case to suit it" {
  play(() => {
    tab = joined("ann").open_tab("/new")
    tab.click("Harbor")
    expect tab.value("Word list").contains("lighthouse") and tab.value("Supply of x") == "0"
  })
}

test "a host changes the setup before the game" {
  play(() => {
    Table { id, ann, bo, .. } = gathered()
    tab = ann.open_tab("/shops/{id}/setup")
    expect tab.value("Line width") == "30"
    tab.type("Supply of q", "3")
    tab.click("Save")
    expect tab.address() == "/shops/{id}" and seen_by(bo, id).in_case[16] == 3
  })
}
