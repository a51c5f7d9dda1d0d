// The word list, marked with what each word would do for the line in the stick.
import ../../share/letters { Word }
import ../../share/scoring
import ../../share/type_case
import ../../src/shop_view { ShopView }
import ./composing { Choice }
import ./page_lines

pub view WordPanel(shop: ShopView, unsent_words: [Word], on.pick: Word, on.take_back) {
  var typed = ""
  var only_finishers = false
  live choices = composing.choices(shop.setup, shop.in_case, unsent_words)
  live finishers = @choices.count(choice => choice.is_finisher())
  live sought = @typed.trim().lower_ascii()
  live matching = @choices.filter(choice => choice.word.starts_with(@sought))
  live fitting = @matching.filter(choice => choice.effect is not :too_wide)
  live shown = @fitting.filter(choice => choice.is_finisher() or not @only_finishers)
  live used = Set.of(page_lines.used_words(shop) + unsent_words)

  fn pick(word: Word) {
    on.pick(word)
    (@typed, @only_finishers) = ("", false)
  }

  // Takes the word that's typed in full, or else the only one that begins that way.
  fn pick_typed() {
    if @sought.is_empty() { return }
    found = @fitting.first_where(choice => choice.word == @sought) else only(@shown) else return
    pick(found.word)
  }

  <section class="panel" aria-label="The words">
    <header>
      <h2>"The words"</h2>
      <input
        type="search"
        aria-label="Type a word"
        placeholder="Type a word"
        autocomplete="off"
        autocapitalize="none"
        spellcheck="false"
        data-never-store=""
        value={edit @typed}
        on.input={if value.ends_with(" ") { pick_typed() }}
        on.keydown={
          if event.key == "Enter" { pick_typed() }
          if event.key == "Backspace" and @typed.is_empty() and not event.repeat { on.take_back() }
        }
      />
      <label class="filter">
        <input type="checkbox" role="switch" checked={edit @only_finishers}/>
        "Only finishers ({@finishers})"
      </label>
    </header>
    <div class="shelves" tabindex="-1">
      for length in reverse 1..=letters.longest_word {
        shelf = @shown.filter(choice => choice.word.size == length)
        first = shelf.first() else continue
        <div class="shelf">
          <small>{scoring.word_points(first.word).with_noun("pt", "pts")}</small>
          <div>
            for choice in shelf {
              <WordButton
                choice={choice}
                is_used={@used.has(choice.word)}
                on.click={pick(choice.word)}
              />
            }
          </div>
        </div>
      }
      <p class="muted left-out">
        if why_left_out(@choices, @matching, @fitting, @shown) is some(reason) { {reason} }
      </p>
    </div>
    <p class="legend" aria-hidden="true">
      <span class="word finishes">"finishes the line"</span>
      <span class="word finishes evenly">"with even spaces"</span>
      <span class="word lacking"><span>"short of a " <u>"letter"</u></span></span>
      <span class="word used">"used, so scores 0"</span>
    </p>
  </section>
}

// The list is narrowed in three steps: to the words that begin as typed, to those of them that fit,
// and to the finishers if only they're wanted. Once a step leaves nothing, so do the later ones. So
// the reasons are tried in that order, and the printer hears of the step that emptied the list.
fn why_left_out(
  choices: [Choice],
  matching: [Choice],
  fitting: [Choice],
  shown: [Choice],
) -> Text? {
  if matching.is_empty() { return "No word on the list begins that way." }
  if fitting.is_empty() { return why_none_fit(choices, matching) }
  if shown.is_empty() { return "No such word would finish your line." }

  too_wide = matching.size - fitting.size
  if too_wide == 0 { return none }
  "There's no room in your line for {too_wide.with_noun("word", "words")}."
}

// A full line comes first, since the other two say that there's still room.
fn why_none_fit(choices: [Choice], matching: [Choice]) -> Text {
  if choices.all(choice => choice.effect is :too_wide) {
    return "There's no room left in your line. Take a word out to try another."
  }

  if only(matching) is some(choice) {
    return "“{choice.word}” doesn't fit, but there's still room for other words."
  }

  "Every word that begins that way is too wide, but there's still room for other words."
}

fn only(choices: [Choice]) -> Choice? {
  if choices.size == 1 { choices[0] } else { none }
}

// A word that's short of letters can still be picked, so that a line is ready when they come back.
view WordButton(choice: Choice, is_used: Bool, on.click) {
  <button
    class="plain word"
    class.finishes={choice.is_finisher()}
    class.evenly={choice.is_finisher() and choice.effect is :finishes_evenly}
    class.lacking={not choice.missing.is_empty()}
    class.used={is_used}
    aria-label="Add {choice.word}"
    aria-description={describe(choice, is_used)}
    title={describe(choice, is_used)}
    on.click={on.click()}
  >
    <span>
      for at, letter in letters.spell(choice.word) key at {
        if choice.missing.any(shortage => shortage.letter == letter) {
          <u>{letters.name(letter)}</u>
        } else {
          {letters.name(letter)}
        }
      }
    </span>
    <small>"{choice.width}"</small>
  </button>
}

fn describe(choice: Choice, is_used: Bool) -> Text {
  var text = "{choice.width} wide."
  text.add(match choice.effect {
    :too_wide | :leaves_room | :only_fills => ""
    :finishes => " Finishes your line."
    :finishes_evenly => " Finishes your line, with even spaces."
  })

  if not choice.missing.is_empty() { text.add(" Needs {type_case.describe(choice.missing)}.") }
  if is_used { text.add(" Used already, so it scores nothing.") }
  text
}
