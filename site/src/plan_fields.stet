// The fields in which a host plans a shop, whether it's new or being changed.
import editing { Draft }
import ../../share/letters { alphabet }
import ../../share/plan { Plan }
import ../../share/setup { Setup }
import ../../share/type_case
import ./composing
import ./layout { Field }
import ./lines { MetalLine }
import ./name_field { NameField }
import ./placing
import ./ready_made { ReadyMadeLists, suit_supply }

pub view PlanFields(edit draft: Draft<Plan>, has_started: Bool = false) {
  // This is none while a field is wrong. Sending the form says which.
  live setup = read(@draft.value())

  <NameField draft={edit @draft}/>
  <WordsSection draft={edit @draft} setup={@setup}/>
  <PageSection draft={edit @draft} setup={@setup} has_started={has_started}/>
  <CaseSection draft={edit @draft} is_valid={@setup is not none}/>
}

view WordsSection(edit draft: Draft<Plan>, setup: Setup?) {
  <section>
    <header>
      <h2>"The words"</h2>
      <ReadyMadeLists draft={edit @draft}/>
    </header>
    <div>
      <textarea
        aria-label="Word list"
        rows="6"
        spellcheck="false"
        value={edit @draft.words}
        required
      ></textarea>
    </div>
    <small class="muted">
      if setup is some(valid) { "{valid.words.size.with_noun("word", "words")}. " }
      "Type your own, or paste in a poem. Short words make lines easier to fit."
    </small>
  </section>
}

view PageSection(edit draft: Draft<Plan>, setup: Setup?, has_started: Bool) {
  <section>
    <h2>"The line and the page"</h2>
    <div class="numbers">
      <Field label="Line width" inputmode="numeric" value={edit @draft.line_width}/>
      <Field label="Narrowest space" inputmode="numeric" value={edit @draft.min_space}/>
      <Field label="Widest space" inputmode="numeric" value={edit @draft.max_space}/>
      <Field label="Lines on the page" inputmode="numeric" value={edit @draft.page_length}/>
      <Field label="Waiting lines each" inputmode="numeric" value={edit @draft.allowance}/>
      <Field
        label="Pages"
        inputmode="numeric"
        disabled={has_started}
        value={edit @draft.page_count}
      />
    </div>
    <label>
      <input type="checkbox" role="switch" checked={edit @draft.is_shared}/>
      "Share out the lines"
    </label>
    <small class="muted">
      "Everyone gets an equal share of each page, so that good lines count for more than haste."
    </small>
    if setup is some(valid) { <Trial setup={valid}/> }
  </section>
}

view CaseSection(edit draft: Draft<Plan>, is_valid: Bool) {
  <section>
    <header>
      <hgroup>
        <h2>"The case"</h2>
        <p>"The fewer pieces there are of a letter, the harder printers fight for it."</p>
      </hgroup>
      <button
        type="button"
        class="small"
        disabled={not is_valid}
        on.click={suit_supply(edit @draft)}
      >
        "Suit the supply to the words"
      </button>
    </header>
    <div class="sorts">
      for letter in alphabet {
        name = letters.name(letter)
        <div class="sort">
          <b>{name}</b>
          <label>
            "width"
            <input
              aria-label="Width of {name}"
              inputmode="numeric"
              value={edit @draft.sorts[letter].width}
            />
          </label>
          <label>
            "supply"
            <input
              aria-label="Supply of {name}"
              inputmode="numeric"
              value={edit @draft.sorts[letter].supply}
            />
          </label>
        </div>
      }
    </div>
  </section>
}

fn read(typed: Plan?) -> Setup? {
  (try typed).to_setup() catch _ { return none }
}

// Tries the setup out, so that the host finds what's wrong with it before the players do.
view Trial(setup: Setup) {
  live example = composing.example_line(setup)
  live unusable = composing.choices(setup, type_case.full(setup), [])
    .filter(choice => choice.effect is :too_wide or not choice.missing.is_empty())
    .map(choice => choice.word)

  if @example is some(words) {
    <figure>
      <MetalLine setup={setup} words={words} spaces={placing.spaces_for(setup, words)}/>
      <figcaption class="muted">"A line that this shop could set."</figcaption>
    </figure>
  } else {
    <p class="alert warning">
      "A quick try found no line that fits. Add some short words, allow a wider range of spaces, or cast more type."
    </p>
  }
  if not @unusable.is_empty() {
    <p class="alert warning">
      "Too wide for the line, or short of letters even in a full case: {first_few(@unusable)}."
    </p>
  }
}

fn first_few(words: [Text]) -> Text {
  if words.size <= 8 {
    words.join(", ")
  } else {
    "{words[..8].join(", ")} and {words.size - 8} more"
  }
}
