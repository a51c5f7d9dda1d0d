// The line in a printer's stick, as their tab keeps it through a reload.
import json { Json }
import ../../share/letters { Word }
import ../../src/shop_view { ShopView }
import ./stick { Pick }

// `lines_before` is how many lines the page had when the words were last changed.
pub data UnsentLine { words: List<Word> = [], page: Int = 1, lines_before: Int = 0 }

pub UnsentLine is Json

pub fn UnsentLine.of(shop: ShopView, picks: [Pick]) -> UnsentLine {
  UnsentLine {
    words: picks.map(pick => pick.word),
    page: shop.page,
    lines_before: shop.printed.size + shop.waiting.size,
  }
}

// It may have been accepted after all, if the tab was reloaded before the reply came.
pub fn UnsentLine.to_picks(self, shop: ShopView) -> List<Pick> {
  if @page != shop.page { return [] }
  was_accepted = (shop.printed + shop.waiting).any(
    line => line.is_mine and line.number > @lines_before and line.words == @words
  )
  if was_accepted { return [] }
  List.filled_by(@words.size, id => Pick { id, word: @words[id] })
}
