// Casting type for a word list, so that a host needn't think of 52 numbers.
import ../../share/letters { Letter, Word, alphabet, needed }
import ../../share/plan { Plan }
import ../../share/setup { LetterWidth, Sort, Sorts, Supply }
import ./samples { Sample }

// The widths of a book face from a to z, at nine units to the em.
pub const book_widths: List<LetterWidth> = [
  4, 5, 4, 5, 4, 3, 5, 5, 3, 3, 5, 3, 7, 5, 5, 5, 5, 3, 4, 3, 5, 5, 7, 5, 5, 4,
]

// With this many lines' worth of type, letters begin to run short once two lines are waiting.
const lines_of_type = 4

pub fn sample_plan(sample: Sample) -> Plan {
  words = plan.read_words(sample.text()) catch _ { panic("the samples are plain words") }
  line_width = 120
  Plan {
    title: "The Midnight Press",
    page_count: 3,
    words: sample.text(),
    sorts: cast(words, book_widths, line_width),
    line_width,
    min_space: 2,
    max_space: 5,
    page_length: 12,
    allowance: 2,
    is_shared: true,
  }
}

// Gives each letter its share of the type by how often the words use it, and always enough to set
// any one of them.
pub fn cast(words: [Word], widths: [LetterWidth], line_width: Int) -> Sorts {
  list_width = alphabet.sum(letter => needed(words, letter) * widths[letter])
  alphabet.map(letter => {
    share = (needed(words, letter) * line_width * lines_of_type).ceil_div(list_width)
    Sort {
      width: widths[letter],
      supply: Supply(min(max(share, most_in_a_word(words, letter)), 99)),
    }
  })
}

fn most_in_a_word(words: [Word], letter: Letter) -> Int {
  words.map(word => needed([word], letter)).max() else 0
}

test "the supply follows the words" {
  sorts = cast(["aaab", "aaac", "aaaa", "zz"], List.filled(26, 2), 14)
  expect sorts[..4].map(sort => sort.supply) == [20, 2, 2, 0] and sorts[25].supply == 4
  expect cast(["aaab", "aaac", "aaaa", "zz"], List.filled(26, 20), 10)[25].supply == 2
}
