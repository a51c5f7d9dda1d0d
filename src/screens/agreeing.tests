// The browser judges a line for itself, so this compares what it says with what the server does.
import random
import test_tabs { BrowserTab, css }
import server/scenarios { wait }
import ../../share/letters { Word }
import ../main { play }
import ../model { Model, Person, Turn, draw_pause, draw_setup }
import ../served { Served, everyone, open_shop, pass_minutes, take_turn }

test "the browser offers to send just the drawn lines that the server takes, for the same points" (
  seed: u32,
) with scenarios, test_tabs {
  set_time_limit(5m)
  play(() => {
    var rng = random.new(seed)
    var model = Model { setup: draw_setup(edit rng) }
    var shop = open_shop(everyone(), model)
    take_turn(edit shop, edit model, Turn { by: :ann, move: :start })
    tab = shop.clients[Int(Person.bo)].open_tab("/shops/{shop.id}")

    for _ in 0..12 {
      if model.stage() is not :playing { break }
      words = compose(tab, model.draw_line(edit rng))

      // A rival's line, the press or a new supply may change things while the words are in the
      // stick.
      rival_words = model.draw_line(edit rng)
      take_turn(
        edit shop,
        edit model,
        if rng.below(3) == 0 {
          Turn { by: :ann, move: :print(model.printed.size + 1) }
        } else {
          Turn { by: :cy, move: :set_line(rival_words, model.points(rival_words)) }
        },
      )

      if rng.below(2) == 0 {
        take_turn(edit shop, edit model, Turn { by: :ann, move: model.draw_supply(edit rng) })
      }

      pass_minutes(edit model, draw_pause(edit rng))
      wait(3s)
      if model.stage() is :playing { try_to_send(tab, edit shop, edit model, words) }
    }

    expect tab.is_visible("Send to the press") == (model.stage() is :playing)
  })
}

// Returns the words that the browser let Bo pick.
fn compose(tab: BrowserTab, words: [Word]) -> List<Word> {
  if tab.is_visible("Clear") { tab.click("Clear") }
  var picked = List<Word>()
  for word in words {
    if not tab.is_visible("Add {word}") { continue }
    tab.click("Add {word}")
    picked.push(word)
  }

  picked
}

fn try_to_send(tab: BrowserTab, edit shop: Served, edit model: Model, words: [Word]) {
  turn = Turn { by: :bo, move: :set_line(words, model.points(words)) }
  reasons = model.reasons_against(turn)
  expect tab.is_enabled("Send to the press") == reasons.is_empty()

  if reasons.is_empty() {
    expect tab.texts(css(".worth"))[0].starts_with("{model.points(words)} point")
    tab.click("Send to the press")
    model.take_turn(turn)
    expect served.explains_view(model, :bo, shop.view(:bo))
  } else {
    expect reasons.has(reason_in(tab.texts(css(".verdict"))[0]))
    take_turn(edit shop, edit model, turn)  // The server has to refuse it too.
  }
}

// The server's wording for what the browser says.
fn reason_in(verdict: Str) -> Text {
  if verdict.starts_with("Out of sorts") { return "Out of sorts" }
  if verdict.starts_with("Pick words") or verdict.contains(" short, even") { return "too short" }
  if verdict.contains("had your share") { return "had your share" }
  if verdict.contains("one of your waiting lines") { "lines waiting" } else { verdict }
}
