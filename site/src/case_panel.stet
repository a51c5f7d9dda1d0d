// The shared case, with a compartment for each letter.
import widgets/dialog
import widgets/list_keys
import ../../share/letters { Letter, Word, alphabet, letter_count, needed }
import ../../share/setup { Supply }
import ../../share/type_case { Stock }
import ../../src/press
import ../../src/shop_view { ShopView }
import ./layout { Field }

// `unsent_words` are those in this printer's line, which has no letters until it's accepted.
pub view CasePanel(shop: ShopView, unsent_words: [Word], has_shortages: Bool = true) {
  // The case is one stop for Tab, and the arrows move through it, so that the queue stays near.
  var current: Letter = 0
  var picked: Letter? = none
  live may_change = shop.may_run and shop.stage is :playing

  <section class="panel" aria-label="The case">
    <header>
      <h2>"The case"</h2>
      <small class="case-total">
        "{shop.in_case.sum()} of {type_case.full(shop.setup).sum()} pieces free"
      </small>
    </header>
    <ul
      class="case"
      role={if @may_change { "toolbar" }}
      aria-label={if @may_change { "Change a letter's supply" }}
      on.keydown={
        if event.alt or event.meta { return }  // With an arrow, these mean Back and Forward.
        move = list_keys.move_for(event.key, :row) else return
        next = list_keys.item_after(move, @current, letter_count, :wrap, _ => true) else return
        event.prevent_default()
        Window.focus("compartment-{next}")
      }
    >
      for letter in alphabet {
        <Compartment
          shop={shop}
          letter={letter}
          wanted={needed(unsent_words, letter)}
          id="compartment-{letter}"
          tabindex={if letter == @current { 0 } else { -1 }}
          role={if @may_change { "button" }}
          on.focus={@current = letter}
          on.click={if @may_change { @picked = letter }}
          on.keydown={
            if not @may_change or event.key is not "Enter" | " " { return }
            event.prevent_default()
            @picked = letter
          }
        />
      }
    </ul>
    if has_shortages { <Shortages shop={shop}/> }
    if shop.stage is :playing {
      <small class="muted">
        "A number in a corner is how many your line needs."
        if @may_change { " Pick a letter to change its supply." }
      </small>
    }
  </section>
  if @may_change and @picked is some(letter) {
    <SupplyDialog key={letter} shop={shop} letter={letter} on.close={@picked = none}/>
  }
}

view SupplyDialog(shop: ShopView, letter: Letter, on.close) {
  live title = "The supply of {letters.name(letter)}"
  live present = shop.setup.sorts[letter].supply

  fn save(supply: Supply) {
    await Server.press.change_supply(shop.id, shop.page, letter, supply)
    on.close()
  }

  <dialog.Dialog aria-label={@title} on.close={on.close()}>
    <form data-never-store="" on.submit={await save(form)}>
      <hgroup>
        <h2>{@title}</h2>
        <p>
          "It's {@present} now, with {shop.in_case[letter]} in the case. Everyone is told of a change."
        </p>
      </hgroup>
      <Field label="New supply" name="supply" inputmode="numeric" autocomplete="off" autofocus/>
      <footer>
        <button class="primary">"Change the supply"</button>
        <button type="button" on.click={on.close()}>"Cancel"</button>
      </footer>
    </form>
  </dialog.Dialog>
}

pub view Shortages(shop: ShopView) {
  live out = names_with(shop, :out)
  live short = names_with(shop, :short)

  <p class="row shortages" role="status">
    if not @out.is_empty() { <span class="badge danger">"Out of {@out}"</span> }
    if not @short.is_empty() { <span class="badge warning">"Short of {@short}"</span> }
    if @out.is_empty() and @short.is_empty() {
      <span class="muted">"No letter is running short."</span>
    }
  </p>
}

view Compartment(shop: ShopView, letter: Letter, wanted: Int, ...li) {
  live left = shop.in_case[letter]
  live supply = shop.setup.sorts[letter].supply
  live summary = describe(shop, letter)

  <li
    class="compartment"
    data-stock={stock_of(shop, letter).name}
    data-tip={@summary}
    aria-label={@summary}
    style.--filled="{@left * 100 / max(@supply, 1)}%"
    ...
  >
    <b>{letters.name(letter)}</b>
    <span class="left">"{@left}/{@supply}"</span>
    if wanted > 0 {
      <span class="wanted" class.over={wanted > @left}>"{wanted}"</span>
    }
  </li>
}

fn stock_of(shop: ShopView, letter: Letter) -> Stock {
  type_case.stock(shop.in_case[letter], shop.setup.sorts[letter].supply)
}

fn names_with(shop: ShopView, stock: Stock) -> Text {
  alphabet.filter(letter => stock_of(shop, letter) == stock).map(letters.name).join(", ")
}

// Says where each piece of a letter is.
fn describe(shop: ShopView, letter: Letter) -> Text {
  width = shop.setup.sorts[letter].width
  var text = "{letters.name(letter)}, {width} wide: {shop.in_case[letter]} in the case"
  for line in shop.waiting {
    held = needed(line.words, letter)
    if held > 0 { text.add(", {held} in line {line.number} ({line.printer})") }
  }

  text
}
