// The fields in which a host plans a shop, whether it's new or being changed.
import editing { Draft }
import notices { Notices }
import widgets/dialog
import ../../share/letters { alphabet }
import ../../share/names
import ../../share/plan { Plan }
import ../../share/setup { Setup, Sorts }
import ../../share/type_case
import ./composing
import ./founding
import ./layout { Field }
import ./lines { MetalLine }
import ./placing
import ./samples { Sample }

pub view PlanFields(edit draft: Draft<Plan>, has_started: Bool = false) {
  // This is none while a field is wrong. Sending the form says which.
  live setup = read(@draft.value())

  fn use_sample(sample: Sample) {
    if not is_ready_made(@draft) {
      is_agreed = await dialog.confirm(
        "Replace your words?",
        detail: "The supply of each letter is replaced too, to suit the new ones.",
        accept: "Replace",
        decline: "Keep mine",
      )

      if not is_agreed { return }
    }

    @draft.words.set(sample.text())
    recast()
  }

  fn recast() {
    sorts = suited_sorts(@draft) else return
    for letter, sort in sorts { @draft.sorts[letter].supply.set(sort.supply) }
  }

  <div>
    <Field label="Shop name" dir="auto" value={edit @draft.title} required autocomplete="off"/>
    <NameNotices/>
  </div>

  <section>
    <header>
      <h2>"The words"</h2>
      <div class="row">
        <span class="muted">"Use a ready-made list:"</span>
        for sample in Sample.all {
          <button type="button" class="small" on.click={await use_sample(sample)}>
            {sample.label}
          </button>
        }
      </div>
    </header>
    <div>
      <textarea
        aria-label="Word list"
        rows="6"
        spellcheck="false"
        value={edit @draft.words}
        required
      ></textarea>
    </div>
    <small class="muted">
      if @setup is some(valid) { "{valid.words.size.with_noun("word", "words")}. " }
      "Type your own, or paste in a poem. Short words make lines easier to fit."
    </small>
  </section>

  <section>
    <h2>"The line and the page"</h2>
    <div class="numbers">
      <Field label="Line width" inputmode="numeric" value={edit @draft.line_width}/>
      <Field label="Narrowest space" inputmode="numeric" value={edit @draft.min_space}/>
      <Field label="Widest space" inputmode="numeric" value={edit @draft.max_space}/>
      <Field label="Lines on the page" inputmode="numeric" value={edit @draft.page_length}/>
      <Field label="Waiting lines each" inputmode="numeric" value={edit @draft.allowance}/>
      <Field
        label="Pages"
        inputmode="numeric"
        disabled={has_started}
        value={edit @draft.page_count}
      />
    </div>
    <label>
      <input type="checkbox" role="switch" checked={edit @draft.is_shared}/>
      "Share out the lines"
    </label>
    <small class="muted">
      "Everyone gets an equal share of each page, so that good lines count for more than haste."
    </small>
    if @setup is some(valid) { <Trial setup={valid}/> }
  </section>

  <section>
    <header>
      <hgroup>
        <h2>"The case"</h2>
        <p>"The fewer pieces there are of a letter, the harder printers fight for it."</p>
      </hgroup>
      <button type="button" class="small" disabled={@setup is none} on.click={recast()}>
        "Suit the supply to the words"
      </button>
    </header>
    <div class="sorts">
      for letter in alphabet {
        name = letters.name(letter)
        <div class="sort">
          <b>{name}</b>
          <label>
            "width"
            <input
              aria-label="Width of {name}"
              inputmode="numeric"
              value={edit @draft.sorts[letter].width}
            />
          </label>
          <label>
            "supply"
            <input
              aria-label="Supply of {name}"
              inputmode="numeric"
              value={edit @draft.sorts[letter].supply}
            />
          </label>
        </div>
      }
    </div>
  </section>
}

// If the shop is renamed elsewhere meanwhile, the notice quotes the new name just as it was typed.
view NameNotices() {
  <Notices field="title">
    view show(notice) {
      <small class="field-error">
        "{with_name_shown(notice.text)} "
        if not notice.quote.is_empty() { <q>{names.shown(notice.quote)}</q> " " }
        <notices.Buttons notice={notice}/>
      </small>
    }
  </Notices>
}

fn with_name_shown(sentence: Str) -> Text {
  (before, some(rest)) = sentence.cut_text("“") else return sentence
  after = rest.split_text("”").last() else return sentence
  name = rest.strip_suffix("”{after}") else return sentence
  "{before}“{names.shown(name)}”{after}"
}

// The case that would suit the words, or none while they or the line's width can't be read.
fn suited_sorts(draft: Draft<Plan>) -> Sorts? {
  words = plan.read_words(draft.words.text()) catch _ { return none }
  widths =
    alphabet.map(letter => draft.sorts[letter].width.value() else founding.book_widths[letter])
  founding.cast(words, widths, try draft.line_width.value())
}

// Whether one press would bring these words and this supply back.
fn is_ready_made(draft: Draft<Plan>) -> Bool {
  Sample.all.any(sample => sample.text() == draft.words.text())
    and suited_sorts(draft) is some(sorts)
    and alphabet.all(letter => draft.sorts[letter].supply.value() == sorts[letter].supply)
}

fn read(typed: Plan?) -> Setup? {
  (try typed).to_setup() catch _ { return none }
}

// Tries the setup out, so that the host finds what's wrong with it before the players do.
view Trial(setup: Setup) {
  live example = composing.example_line(setup)
  live unusable = composing.choices(setup, type_case.full(setup), [])
    .filter(choice => choice.effect is :too_wide or not choice.missing.is_empty())
    .map(choice => choice.word)

  if @example is some(words) {
    <figure>
      <MetalLine setup={setup} words={words} spaces={placing.spaces_for(setup, words)}/>
      <figcaption class="muted">"A line that this shop could set."</figcaption>
    </figure>
  } else {
    <p class="alert warning">
      "A quick try found no line that fits. Add some short words, allow a wider range of spaces, or cast more type."
    </p>
  }
  if not @unusable.is_empty() {
    <p class="alert warning">
      "Too wide for the line, or short of letters even in a full case: {first_few(@unusable)}."
    </p>
  }
}

fn first_few(words: [Text]) -> Text {
  if words.size <= 8 {
    words.join(", ")
  } else {
    "{words[..8].join(", ")} and {words.size - 8} more"
  }
}
