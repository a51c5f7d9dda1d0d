// Where a line's words and letters fall, in the setup's own units.
import ../../share/letters { Letter, Word }
import ../../share/setup { Setup }
import ../../share/spacing
import ./founding { book_widths }

pub data PlacedWord { word: Word, x: Int, width: Int }

// `nth` counts the line's pieces of this letter so far, including this one.
pub data Piece { letter: Letter, x: Int, width: Int, nth: Int }

pub fn words(setup: Setup, line: [Word], spaces: [Int]) -> List<PlacedWord> {
  var placed = List<PlacedWord>(), x = 0
  for at, word in line {
    width = setup.word_width(word)
    placed.push(PlacedWord { word, x, width })
    x += width + (spaces.get(at) else 0)
  }

  placed
}

pub fn pieces(setup: Setup, placed: [PlacedWord]) -> List<Piece> {
  var found = List<Piece>()
  for PlacedWord { word, x: start, .. } in placed {
    var x = start
    for letter in letters.spell(word) {
      width = setup.sorts[letter].width
      found.push(Piece { letter, x, width, nth: 1 + found.count(it => it.letter == letter) })
      x += width
    }
  }

  found
}

// A line that doesn't fit is drawn with its spaces at their limit, so that the miss shows.
pub fn spaces_for(setup: Setup, line: [Word]) -> List<Int> {
  gaps = max(line.size - 1, 0)
  match spacing.justify(setup, line) {
    :fits(spaces) => spaces
    :too_short(_) => List.filled(gaps, Int(setup.max_space))
    :too_long(_) => List.filled(gaps, Int(setup.min_space))
  }
}

// How much larger this setup's type is than the book face, which is nine units to the em.
pub fn scale(setup: Setup) -> F64 {
  F64(setup.sorts.sum(sort => Int(sort.width))) / F64(book_widths.sum(width => Int(width)))
}
