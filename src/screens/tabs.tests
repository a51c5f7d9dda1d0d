// What the screens' tests do in a tab, and read from one.
import test_tabs { BrowserTab, css }
import server/scenarios { TestClient, wait }

// A new tab on the shop, with these words picked.
pub fn composed(printer: TestClient, id: Str, words: [Str]) -> BrowserTab {
  tab = printer.open_tab("/shops/{id}")
  for word in words { tab.click("Add {word}") }
  tab
}

pub fn picked(tab: BrowserTab) -> List<Text> { tab.texts(css(".pick-word")) }

pub fn compartment(name: Str) -> Text { css(".compartment[aria-label^='{name},']") }

// As the case shows it, such as "2/3".
pub fn stock(tab: BrowserTab, name: Str) -> Text {
  tab.texts(css("[aria-label^='{name},'] .left")).join("")
}

pub fn give_supply(host: BrowserTab, name: Str, supply: Str) {
  host.click(compartment(name))
  host.type("New supply", supply)
  host.click("Change the supply")
  wait(2s)
}

pub fn toasts(tab: BrowserTab) -> List<Text> {
  tab.texts(css(".toast")).map(text => text.replace(" ×", ""))
}

pub fn supply_notices(tab: BrowserTab) -> List<Text> {
  toasts(tab).filter(text => text.contains("supply"))
}
