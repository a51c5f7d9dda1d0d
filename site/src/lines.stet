// Drawings of a line, to scale: as metal, and as ink on paper.
import ../../share/letters { Word }
import ../../share/setup { Setup }
import ../../share/type_case { Counts }
import ./founding { book_widths }
import ./placing { Piece }

// If it's given the case, it draws an outline for each piece that the case can't supply.
pub view MetalLine(setup: Setup, words: [Word], spaces: [Int], in_case: Counts? = none) {
  live placed = placing.words(setup, words, spaces)
  live scale = placing.scale(setup)
  live height = 11.0 * @scale

  <svg
    class="metal"
    viewBox="0 0 {setup.line_width} {@height}"
    role="img"
    aria-label={words.join(" ")}
  >
    <rect class="bed" width={setup.line_width} height={@height}/>
    for at, space in spaces key at {
      before = @placed.get(at) else continue
      <g class="space">
        <rect x={before.x + before.width} width={space} height={@height}/>
        <text
          x={F64(before.x + before.width) + F64(space) / 2.0}
          y={6.4 * @scale}
          font-size={2.6 * @scale}
        >
          "{space}"
        </text>
      </g>
    }
    for at, piece in placing.pieces(setup, @placed) key at {
      is_missing = in_case is some(counts) and piece.nth > counts[piece.letter]
      <MetalPiece piece={piece} scale={@scale} is_missing={is_missing}/>
    }
  </svg>
}

view MetalPiece(piece: Piece, scale: F64, is_missing: Bool) {
  // A letter keeps its own shape on a wide piece, and is squeezed onto a narrow one.
  live face_width = 0.86 * min(F64(piece.width), F64(book_widths[piece.letter]) * scale)

  <g class="piece" class.missing={is_missing}>
    <rect x={piece.x} width={piece.width} height={11.0 * scale} rx={0.4 * scale}/>
    <text
      x={F64(piece.x) + F64(piece.width) / 2.0}
      y={7.7 * scale}
      font-size={8.2 * scale}
      textLength={@face_width}
      lengthAdjust="spacingAndGlyphs"
    >
      {letters.name(piece.letter)}
    </text>
  </g>
}

pub view InkLine(setup: Setup, words: [Word], spaces: [Int]) {
  live scale = placing.scale(setup)

  <svg
    class="ink"
    viewBox="0 0 {setup.line_width} {12.0 * @scale}"
    role="img"
    aria-label={words.join(" ")}
  >
    for at, placed in placing.words(setup, words, spaces) key at {
      <text
        x={placed.x}
        y={8.6 * @scale}
        font-size={9.6 * @scale}
        textLength={placed.width}
        lengthAdjust="spacingAndGlyphs"
      >
        {placed.word}
      </text>
    }
  </svg>
}
