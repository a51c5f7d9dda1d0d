// The line in a printer's stick, as their tab keeps it through a reload.
import json { Json }
import ../../share/letters { Word }
import ../../src/shop_view { ShopView }

// A word in the stick. It has an id because a line may use a word twice.
pub data Pick { key id: Int, word: Word }

// A press of Send. `lines_before` is how many lines the page had then.
pub data Attempt { picks: List<Pick>, lines_before: Int }

// An attempt's answer may never come, as after a reload. So each is kept until it's refused or its
// words have gone, and looked for among the page's lines.
pub data UnsentLine {
  page: Int = 1,
  picks: List<Pick> = [],
  next_id: Int = 0,
  attempts: List<Attempt> = [],
}

pub Pick is Json
pub Attempt is Json

pub UnsentLine is Json {
  is_saved = true
  version = 2

  // This didn't record whether it had been sent, so it may have been.
  fn upgrade(take old: UnsentLineV1) -> UnsentLine {
    picks = List.filled_by(old.words.size, id => Pick { id, word: old.words[id] })
    attempt = Attempt { picks, lines_before: old.lines_before }
    UnsentLine { page: old.page, picks, next_id: picks.size, attempts: [attempt] }
  }
}

data UnsentLineV1 { words: List<Word> = [], page: Int = 1, lines_before: Int = 0 }

pub UnsentLineV1 is Json

// A line goes with its page.
pub fn UnsentLine.on_page(self, page: Int) -> UnsentLine {
  if @page == page { self } else { UnsentLine { page } }
}

pub fn UnsentLine.add(edit self, word: Word) {
  @picks.push(Pick { id: @next_id, word })
  @next_id += 1
}

pub fn UnsentLine.begin_attempt(edit self, shop: ShopView) -> Attempt {
  attempt = Attempt { picks: @picks, lines_before: shop.printed.size + shop.waiting.size }
  @attempts.push(attempt)
  attempt
}

// Words that have been picked since stay, even if they're the same ones.
pub fn UnsentLine.note_accepted(edit self, attempt: Attempt) {
  @picks.retain(pick => not attempt.picks.has(pick))
  @attempts = @attempts.filter(other => other.picks.any(pick => @picks.has(pick)))
}

// An earlier press may have sent the same words, and that one can still be accepted.
pub fn UnsentLine.note_refused(edit self, attempt: Attempt) {
  if @attempts.find(attempt) is some(at) { _ = @attempts.remove(at) }
}

// Takes out the words of each attempt that the shop shows was accepted.
pub fn UnsentLine.catch_up(edit self, shop: ShopView) {
  for attempt in @attempts.filter(it => it.is_shown_in(shop)) { @note_accepted(attempt) }
}

fn Attempt.is_shown_in(self, shop: ShopView) -> Bool {
  words = @picks.map(pick => pick.word)
  (shop.printed + shop.waiting).any(
    line => line.is_mine and line.number > @lines_before and line.words == words
  )
}
