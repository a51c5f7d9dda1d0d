// Spreading the spaces, so that a line fills its width.
import ./letters { Word }
import ./setup { Setup }

// A line that doesn't fit says by how many units it misses, with its spaces at their limit.
pub type Fit = fits(spaces: List<Int>) | too_short(by: Int) | too_long(by: Int)

// The rule for an accepted line. It measures the letters itself, so that it checks `type_width`.
pub spec fn is_justified(setup: Setup, words: [Word], spaces: [Int]) -> Bool {
  letters_width = words.sum(word => word.bytes.sum(byte => Int(setup.sorts[Int(byte) - 97].width)))

  spaces.size + 1 == words.size
    and letters_width + spaces.sum() == setup.line_width
    and spaces.all(space => setup.min_space <= space <= setup.max_space)
}

pub spec fn is_level(spaces: [Int]) -> Bool {
  spaces.all(one => spaces.all(other => one - other <= 1))
}

pub spec fn is_wider_first(spaces: [Int]) -> Bool {
  every at in 1..spaces.size { spaces[at - 1] >= spaces[at] }
}

// How wide the line would be if all of its spaces were `space`.
spec fn width_with(setup: Setup, words: [Word], space: Int) -> Int {
  words.sum(word => word.bytes.sum(byte => Int(setup.sorts[Int(byte) - 97].width)))
    + max(words.size - 1, 0) * space
}

// The narrowest spaces don't overrun the width, and the widest reach it.
pub spec fn can_fill(setup: Setup, words: [Word]) -> Bool {
  width_with(setup, words, setup.min_space)
    <= setup.line_width
    <= width_with(setup, words, setup.max_space)
}

// The room that's left for spaces divides equally among two or more of them.
pub spec fn can_be_even(setup: Setup, words: [Word]) -> Bool {
  words.size >= 3 and (setup.line_width - width_with(setup, words, 0)) % (words.size - 1) == 0
}

pub fn justify(setup: Setup, words: [Word]) -> Fit {
  claim (result is :fits(_)) == can_fill(setup, words)
  claim if result is :fits(spaces) { is_justified(setup, words, spaces) and is_level(spaces) }
  claim if result is :fits(spaces) { is_wider_first(spaces) }
  claim if result is :fits(spaces) {
    can_be_even(setup, words) == (spaces.size >= 2 and spaces.all(space => space == spaces[0]))
  }

  claim if result is :too_short(by) {
    by > 0 and width_with(setup, words, setup.max_space) + by == setup.line_width
  }

  claim if result is :too_long(by) {
    by > 0 and width_with(setup, words, setup.min_space) - by == setup.line_width
  }

  gaps = max(words.size - 1, 0)
  slack = setup.line_width - setup.type_width(words)
  if slack < gaps * setup.min_space { return :too_long(gaps * setup.min_space - slack) }
  if slack > gaps * setup.max_space { return :too_short(slack - gaps * setup.max_space) }
  :fits(spread(slack, gaps))
}

// No line is turned down that some other spacing would have saved.
pub proof fn justifies_whatever_can_be(setup: Setup, words: [Word], spaces: [Int]) {
  require words.size <= Size.max_items()
  claim if is_justified(setup, words, spaces) { justify(setup, words) is :fits(_) }
}

// Shares `slack` among the gaps. The first ones each take a unit of what doesn't divide.
fn spread(slack: Size, gaps: Size) -> List<Int> {
  claim result.size == gaps and is_wider_first(result)
  claim if gaps > 0 { result.sum() == slack }
  claim every space in result {
    space == slack / gaps or (space == slack / gaps + 1 and slack % gaps > 0)
  }

  if gaps == 0 { return [] }
  (narrow, wider) = (slack / gaps, slack % gaps)
  List.filled(wider, narrow + 1) + List.filled(gaps - wider, narrow)
}
