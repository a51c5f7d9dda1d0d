// The ready-made lists in a plan's form, and suiting its supply to its words.
import editing { Draft }
import widgets/dialog
import ../../share/letters { alphabet }
import ../../share/plan { Plan }
import ../../share/setup { Sorts }
import ./founding
import ./samples { Sample }

pub view ReadyMadeLists(edit draft: Draft<Plan>) {
  fn use_sample(sample: Sample) {
    if not is_ready_made(@draft) {
      is_agreed = await dialog.confirm(
        "Replace your words?",
        detail: "The supply of each letter is replaced too, to suit the new ones.",
        accept: "Replace",
        decline: "Keep mine",
      )

      if not is_agreed { return }
    }

    @draft.words.set(sample.text())
    suit_supply(edit @draft)
  }

  <div class="row">
    <span class="muted">"Use a ready-made list:"</span>
    for sample in Sample.all {
      <button type="button" class="small" on.click={await use_sample(sample)}>
        {sample.label}
      </button>
    }
  </div>
}

pub fn suit_supply(edit draft: Draft<Plan>) {
  sorts = suited_sorts(draft) else return
  for letter, sort in sorts { draft.sorts[letter].supply.set(sort.supply) }
}

// The case that would suit the words, or none while they or the line's width can't be read.
fn suited_sorts(draft: Draft<Plan>) -> Sorts? {
  words = plan.read_words(draft.words.text()) catch _ { return none }
  widths =
    alphabet.map(letter => draft.sorts[letter].width.value() else founding.book_widths[letter])
  founding.cast(words, widths, try draft.line_width.value())
}

// Whether one press would bring these words and this supply back.
fn is_ready_made(draft: Draft<Plan>) -> Bool {
  Sample.all.any(sample => sample.text() == draft.words.text())
    and suited_sorts(draft) is some(sorts)
    and alphabet.all(letter => draft.sorts[letter].supply.value() == sorts[letter].supply)
}
