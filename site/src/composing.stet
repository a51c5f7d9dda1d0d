// Advice for a printer who is composing a line. The server decides for itself what to accept.
import random
import ../../share/letters { Word, needed }
import ../../share/scoring
import ../../share/setup { Setup }
import ../../share/spacing
import ../../share/type_case { Counts, Shortage }

// What adding a word would do to a line. A word can fill one that already lacks a letter, but can't
// finish it.
pub type Effect = too_wide | leaves_room | only_fills | finishes | finishes_evenly

pub data Choice { key word: Word, width: Int, effect: Effect, missing: List<Shortage> }

pub fn Choice.is_finisher(self) -> Bool {
  @effect is :finishes | :finishes_evenly and @missing.is_empty()
}

// One for each word on the list.
pub fn choices(setup: Setup, in_case: Counts, line: [Word]) -> List<Choice> {
  left = left_after(in_case, line)
  is_lacking = not type_case.shortages(in_case, line).is_empty()
  setup.words.map(word => Choice {
    word,
    width: setup.word_width(word),
    effect: effect_of(setup, line + [word], is_lacking),
    missing: type_case.shortages(left, [word]),
  })
}

fn left_after(in_case: Counts, line: [Word]) -> Counts {
  letters.alphabet.map(letter => max(in_case[letter] - needed(line, letter), 0))
}

fn effect_of(setup: Setup, line: [Word], is_lacking: Bool = false) -> Effect {
  match spacing.justify(setup, line) {
    :too_long(_) => :too_wide
    :too_short(_) => :leaves_room
    :fits(_) if is_lacking => :only_fills
    :fits(spaces) => if scoring.is_even(spaces) { :finishes_evenly } else { :finishes }
  }
}

// Looks for any line that a full case could set. It runs as a host types, so it gives up early, and
// none doesn't mean that there's no such line.
pub fn example_line(setup: Setup) -> List<Word>? {
  in_case = type_case.full(setup)
  var rng = random.new(1)
  for _ in 0..attempts {
    var line = List<Word>()
    for _ in 0..picks {
      longer = line + [setup.words[rng.below(setup.words.size)]]
      effect = effect_of(setup, longer)
      if effect is :too_wide or not type_case.shortages(in_case, longer).is_empty() { continue }
      if effect is not :leaves_room { return longer }
      line = longer
    }
  }

  none
}

const attempts = 30
const picks = 80
