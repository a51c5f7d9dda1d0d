// The shared case, with a compartment for each letter.
import widgets/list_keys
import ../../share/letters { Letter, Word, alphabet, letter_count, needed }
import ../../share/type_case { Stock }
import ../../src/shop_view { ShopView }

// `line` is what this printer is composing, which has no letters until it's accepted.
pub view CasePanel(shop: ShopView, line: [Word], has_shortages: Bool = true) {
  // The case is one stop for Tab, and the arrows move through it, so that the queue stays near.
  var current: Letter = 0

  <section class="panel" aria-label="The case">
    <header>
      <h2>"The case"</h2>
      <small class="case-total">
        "{shop.in_case.sum()} of {type_case.full(shop.setup).sum()} pieces free"
      </small>
    </header>
    <ul
      class="case"
      on.keydown={
        if event.alt or event.meta { return }  // With an arrow, these mean Back and Forward.
        move = list_keys.move_for(event.key, :row) else return
        next = list_keys.item_after(move, @current, letter_count, :wrap, _ => true) else return
        event.prevent_default()
        Window.focus("compartment-{next}")
      }
    >
      for letter in alphabet {
        <Compartment
          shop={shop}
          letter={letter}
          wanted={needed(line, letter)}
          id="compartment-{letter}"
          tabindex={if letter == @current { 0 } else { -1 }}
          on.focus={@current = letter}
        />
      }
    </ul>
    if has_shortages { <Shortages shop={shop}/> }
    if shop.stage is :playing {
      <small class="muted">"A number in a corner is how many your line needs."</small>
    }
  </section>
}

pub view Shortages(shop: ShopView) {
  live out = names_with(shop, :out)
  live short = names_with(shop, :short)

  <p class="row shortages" role="status">
    if not @out.is_empty() { <span class="badge danger">"Out of {@out}"</span> }
    if not @short.is_empty() { <span class="badge warning">"Short of {@short}"</span> }
    if @out.is_empty() and @short.is_empty() {
      <span class="muted">"No letter is running short."</span>
    }
  </p>
}

view Compartment(shop: ShopView, letter: Letter, wanted: Int, ...li) {
  live left = shop.in_case[letter]
  live supply = shop.setup.sorts[letter].supply
  live summary = describe(shop, letter)

  <li
    class="compartment"
    data-stock={stock_of(shop, letter).name}
    data-tip={@summary}
    aria-label={@summary}
    style.--filled="{@left * 100 / max(@supply, 1)}%"
    ...
  >
    <b>{letters.name(letter)}</b>
    <span class="left">"{@left}/{@supply}"</span>
    if wanted > 0 {
      <span class="wanted" class.over={wanted > @left}>"{wanted}"</span>
    }
  </li>
}

fn stock_of(shop: ShopView, letter: Letter) -> Stock {
  type_case.stock(shop.in_case[letter], shop.setup.sorts[letter].supply)
}

fn names_with(shop: ShopView, stock: Stock) -> Text {
  alphabet.filter(letter => stock_of(shop, letter) == stock).map(letters.name).join(", ")
}

// Says where each piece of a letter is.
fn describe(shop: ShopView, letter: Letter) -> Text {
  width = shop.setup.sorts[letter].width
  var text = "{letters.name(letter)}, {width} wide: {shop.in_case[letter]} in the case"
  for line in shop.waiting {
    held = needed(line.words, letter)
    if held > 0 { text.add(", {held} in line {line.number} ({line.printer})") }
  }

  text
}
