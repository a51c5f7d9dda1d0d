// Filling in the form that opens a shop or changes its setup.
import test_tabs { css }
import server/scenarios
import ../../share/plan { pairs_plan }
import ../account { joined }
import ../main { play }
import ../press
import ../scenes { Table, q, seen_by, three_in_lobby, two_playing }
import ../shops
import ./tabs { stock }

with scenarios, test_tabs

test "a host's words, widths and supply are what the shop gets" {
  play(() => {
    ann = joined("ann")
    tab = ann.open_tab("/new")
    tab.type("Shop name", "Tiny Press")
    tab.type("Word list", "Ink, mat. INK quad")
    tab.type("Line width", "50")
    tab.type("Narrowest space", "3")
    tab.type("Widest space", "7")
    tab.type("Lines on the page", "8")
    tab.type("Waiting lines each", "1")
    tab.type("Width of q", "11")
    tab.type("Supply of q", "6")
    expect tab.has_text(css("main"), "3 words.")
    tab.click("Open the shop")

    expect tab.title() == "Tiny Press"
    setup = seen_by(ann, ann.send(Server.shops.mine())[0].id).setup
    expect setup.words == ["ink", "mat", "quad"]
    expect (setup.line_width, setup.min_space, setup.max_space) == (50, 3, 7)
    expect (setup.page_length, setup.allowance) == (8, 1)
    expect (setup.sorts[16].width, setup.sorts[16].supply) == (11, 6)
  })
}

test "a pasted poem is counted, and opens a shop with its words" {
  play(() => {
    ann = joined("ann")
    tab = ann.open_tab("/new")
    tab.type("Word list", "Because I could not stop for Death –\nHe kindly stopped for me –")
    expect tab.has_text(css("main"), "11 words.")
    tab.click("Open the shop")

    words = seen_by(ann, ann.send(Server.shops.mine())[0].id).setup.words
    expect words.join(" ") == "because could death for he i kindly me not stop stopped"
  })
}

test "a paste that has unseen characters opens a shop with its words" {
  play(() => {
    tab = joined("ann").open_tab("/new")
    tab.type("Word list", "\u{feff}com\u{ad}pos\u{ad}itor „in\u{2060}k“\u{2009}mat\u{200e}")
    expect tab.has_text(css("main"), "3 words.")
    tab.click("Open the shop")
    expect tab.texts(css(".word-list")) == ["compositor ink mat"]
  })
}

test "the trial line and the supply go by the words between the punctuation" {
  play(() => {
    tab = joined("ann").open_tab("/new")
    tab.type("Word list", "‘ink’—/ink…")
    tab.type("Line width", "13")
    tab.click("Suit the supply to the words")

    // An ink is 13 wide, so it fills a line, and the case gets four lines' worth.
    expect ["i", "n", "k", "e"].map(letter => tab.value("Supply of {letter}"))
      == ["4", "4", "4", "0"]
    expect tab.attribute(css("figure svg"), "aria-label") == "ink" and tab.count(css(".alert")) == 0
  })
}

test "a mistake in the plan is explained, and what was typed stays" {
  play(() => {
    tab = joined("ann").open_tab("/new")
    (field, typed, reason) = each(
      ("Word list", "ink café", "“café” can't be set."),
      ("Word list", "a ‘summer’s’ day", "“summer’s” can't be set."),
      ("Word list", "– … * '", "Enter some words."),
      ("Word list", "\u{feff}\u{2009}", "Enter some words."),
      ("Word list", "\u{fb01}ne", "“\u{fb01}ne” can't be set. It has the character U+FB01."),
      ("Word list", "ink\u{1}", "It has the character U+0001."),
      ("Supply of e", "100", "Choose a supply from 0 to 99."),
      ("Pages", "0", "Choose from 1 to 9 pages."),
      ("Pages", "10", "Choose from 1 to 9 pages."),
      ("Widest space", "1", "The widest space can't be less than the narrowest."),
    )
    tab.type(field, typed)
    tab.click("Open the shop")
    expect tab.has_text(css("main"), reason) and tab.value(field) == typed
  })
}

test "the limit of 30,000 bytes counts the whole text as it was entered" {
  play(() => {
    tab = joined("ann").open_tab("/new")
    (filler, word) = (each("  ", "--", "\u{ad}"), each("type", "quoin"))
    tab.type("Word list", word)
    tab.paste("Word list", filler.repeat(14_998))
    tab.click("Open the shop")
    if word == "type" {
      expect tab.texts(css(".word-list")) == ["type"]
    } else {
      expect tab.has_text(css("main"), "That's too much text for a word list.")
    }
  })
}

test "a host is warned of words and lines that can't be set" {
  play(() => {
    tab = joined("ann").open_tab("/new")
    expect tab.count(css(".alert")) == 0
    tab.type("Supply of z", "1")
    expect tab.has_text(css(".alert"), "even in a full case: dizzy, zigzag.")
    tab.click("Suit the supply to the words")
    expect tab.value("Supply of z") == "2" and tab.count(css(".alert")) == 0
    tab.type("Word list", "quill")
    expect tab.has_text(css(".alert"), "found no line that fits")
  })
}

test "a warning names eight words and counts the rest, and the shop can still be opened" {
  play(() => {
    (tab, words) = (joined("ann").open_tab("/new"), "za zb zc zd ze zf zg zh zi zj")
    tab.type("Word list", words)
    tab.type("Supply of z", "0")
    expect tab.is_visible(
      "Too wide for the line, or short of letters even in a full case: za, zb, zc, zd, ze, zf, zg, zh and 2 more."
    )
    tab.click("Open the shop")
    expect tab.texts(css(".word-list")) == [words]
  })
}

test "a ready-made list brings a case to suit it" {
  play(() => {
    tab = joined("ann").open_tab("/new")
    tab.click("Harbor")
    expect tab.value("Word list").contains("lighthouse") and tab.value("Supply of x") == "0"
  })
}

test "a host is asked before a ready-made list replaces their own" {
  play(() => {
    tab = joined("ann").open_tab("/new")
    tab.type("Word list", "ink mat quad")
    tab.click("Harbor")
    expect tab.value("Word list") == "ink mat quad"
    tab.click("Replace")
    expect tab.value("Word list").contains("lighthouse") and tab.value("Supply of x") == "0"
  })
}

test "a ready-made list changes nothing that was typed, but for what the host agrees to replace" {
  play(() => {
    tab = joined("ann").open_tab("/new")
    (field, typed) = each(
      ("Shop name", "Tiny Press"),
      ("Word list", "ink"),
      ("Word list", "café"),
      ("Word list", "{tab.value("Word list")} ink"),
      ("Line width", "50"),
      ("Line width", "5"),
      ("Width of q", "11"),
      ("Width of q", "25"),
      ("Supply of q", "6"),
      ("Supply of q", "100"),
    )
    tab.type(field, typed)
    tab.click("Night garden")
    answer = if tab.is_visible("Replace") { each("Keep mine", "Replace") } else { "" }
    if answer != "" { tab.click(answer) }

    is_replaced = answer == "Replace" and field is "Word list" | "Supply of q"
    expect is_replaced or tab.value(field) == typed
    expect tab.value("Word list").contains("hedgehog") == (answer != "Keep mine")
  })
}

test "a host changes the setup before the match" {
  play(() => {
    Table { id, ann, bo, .. } = three_in_lobby()
    tab = ann.open_tab("/shops/{id}/setup")
    expect tab.value("Line width") == "30"
    tab.type("Supply of q", "3")
    tab.click("Save")
    expect tab.address() == "/shops/{id}" and seen_by(bo, id).in_case[16] == 3
  })
}

test "a host pastes punctuated words into the setup of a waiting shop" {
  play(() => {
    Table { id, ann, bo, .. } = three_in_lobby()
    tab = ann.open_tab("/shops/{id}/setup")
    tab.type("Word list", "* ink/mat -- [quad] & «type» • _ink_")
    expect tab.has_text(css("main"), "4 words.")
    tab.click("Save")
    expect tab.address() == "/shops/{id}"
    expect seen_by(bo, id).setup.words == ["ink", "mat", "quad", "type"]
  })
}

test "a printer can open a shop like the one they're in, with its new supply, and keeps their seat" {
  play(() => {
    Table { id, ann, bo, .. } = two_playing(pairs_plan())
    ann.send(Server.press.change_supply(id, 1, q, 3))
    tab = bo.open_tab("/shops/{id}")
    for target in ["More", "Open a shop like this"] { tab.click(target) }
    expect ["Word list", "Pages", "Supply of q"].map(label => tab.value(label))
      == ["ink mat pen quad type", "2", "3"]

    if each(true, false) {
      tab.click("Cancel")
      expect tab.address() == "/" and tab.count(css(".shops .card")) == 1
    } else {
      tab.click("Open the shop")
      expect stock(tab, "q") == "3/3" and tab.texts(css(".roster .name")) == ["bo (you)"]
      expect bo.send(Server.shops.mine()).map(shop => (shop.id == id, shop.is_host))
        == [(false, true), (true, false)]
    }
  })
}
