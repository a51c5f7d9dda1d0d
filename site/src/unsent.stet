// A printer's line, from their first word until the server accepts it: how it's changed, sent, kept
// in their tab and erased. stick.stet draws it.
import json { Json }
import storage
import extra/sortable
import ../../share/letters { Word }
import ../../src/press
import ../../src/shop_view { ShopView, ShownLine }
import ./page_lines

// The viewer's line on the shop's latest page. It's read from the tab just once, so a view that has
// one needs the page's number as its key.
pub helper unsent_line(shop: ShopView) {
  // An earlier release kept lines in the account's `:session`. A tab that was open then may still
  // have one, which is only read, and only until the tab has one under its new key.
  live old_slot = storage.slot("line {shop.id}", UnsentLine {}, area: :session)
  var slot_key = key_for(shop).text()
  live slot = storage.slot(@slot_key, @old_slot.value, area: :tab)
  var line = @slot.value.on_page(shop.page)
  live accepted = page_lines.all(shop)
  live accepted_count = @accepted.size

  pub live picks = @line.picks
  pub live words = @line.picks.map(pick => pick.word)

  // How many of this printer's lines the page has, which tells this one from their last.
  pub live lines_set = @accepted.count(it => it.is_mine)

  task catch_up {
    restart on @accepted_count

    @line.catch_up(@accepted)
  }

  task keep {
    restart on @line

    @slot.set(@line)
  }

  pub fn add(word: Word) { @line.add(word) }
  pub fn reorder(move: sortable.Move<Int>) { move.apply(edit @line.picks, pick => pick.id) }
  pub fn take_out(pick: Pick) { @line.picks.retain(it => it.id != pick.id) }
  pub fn take_out_last() { _ = @line.picks.pop() }
  pub fn clear() { @line.picks.clear() }

  // `points` is what the printer was shown. This fails if the line is refused, or no answer comes.
  pub fn send(points: Int) {
    attempt = @line.begin_attempt(@accepted_count)
    await Server.press.set_line(
      shop.id,
      shop.page,
      @words,
      points,
      _lines_set: @lines_set,
    ) catch error {
      if error.kind is not :uncertain { @line.note_refused(attempt) }
      fail error
    }

    @line.note_accepted(attempt)
  }
}

// A word in the stick. It has an id because a line may use a word twice.
pub data Pick { key id: Int, word: Word }

// A press of Send. `lines_before` is how many lines the page had then.
pub data Attempt { picks: List<Pick>, lines_before: Int }

// An attempt's answer may never come, as after a reload. So each is kept until it's refused or its
// words have gone, and looked for among the page's lines.
pub data UnsentLine {
  page: Int = 1,
  picks: List<Pick> = [],
  next_id: Int = 0,
  attempts: List<Attempt> = [],
}

pub Pick is Json
pub Attempt is Json

pub UnsentLine is Json {
  is_saved = true
  version = 2

  // This didn't record whether it had been sent, so it may have been.
  fn upgrade(take old: UnsentLineV1) -> UnsentLine {
    picks = List.filled_by(old.words.size, id => Pick { id, word: old.words[id] })
    attempt = Attempt { picks, lines_before: old.lines_before }
    UnsentLine { page: old.page, picks, next_id: picks.size, attempts: [attempt] }
  }
}

data UnsentLineV1 { words: List<Word> = [], page: Int = 1, lines_before: Int = 0 }

pub UnsentLineV1 is Json

// A line goes with its page.
fn UnsentLine.on_page(self, page: Int) -> UnsentLine {
  if @page == page { self } else { UnsentLine { page } }
}

fn UnsentLine.add(edit self, word: Word) {
  @picks.push(Pick { id: @next_id, word })
  @next_id += 1
}

fn UnsentLine.begin_attempt(edit self, lines_before: Int) -> Attempt {
  attempt = Attempt { picks: @picks, lines_before }
  @attempts.push(attempt)
  attempt
}

// Words that have been picked since stay, even if they're the same ones.
fn UnsentLine.note_accepted(edit self, attempt: Attempt) {
  @picks.retain(pick => not attempt.picks.has(pick))
  @attempts = @attempts.filter(other => other.picks.any(pick => @picks.has(pick)))
}

// An earlier press may have sent the same words, and that one can still be accepted.
fn UnsentLine.note_refused(edit self, attempt: Attempt) {
  if @attempts.find(attempt) is some(at) { _ = @attempts.remove(at) }
}

// Takes out the words of each attempt that's among the page's accepted lines.
fn UnsentLine.catch_up(edit self, accepted: [ShownLine]) {
  for attempt in @attempts.filter(it => it.is_among(accepted)) { @note_accepted(attempt) }
}

fn Attempt.is_among(self, accepted: [ShownLine]) -> Bool {
  words = @picks.map(pick => pick.word)
  accepted.any(line => line.is_mine and line.number > @lines_before and line.words == words)
}

// Where a line is kept in `:tab`. An account's `:session` wouldn't do, since it goes when someone
// else signs in. One tab can't reach another's lines, so a key has its account's number of
// sign-outs, by which each tab can tell that the line has to go.
data LineKey { account: Text, sign_outs: Int, shop_id: Text }

fn LineKey.text(self) -> Text { "line/{@account}/{@sign_outs}/{@shop_id}" }

// None if the text is the key of something else.
fn LineKey.parse(text: Str) -> LineKey? {
  ["line", account, count, shop_id] = text.split('/').list() else return none
  LineKey { account, sign_outs: try count.to_int(), shop_id }
}

expect LineKey.parse("line/ann/2/shop")?.text() == "line/ann/2/shop"
expect LineKey.parse(each("", "line shop", "other/ann/2/shop")) is none

fn key_for(shop: ShopView) -> LineKey {
  // Call.me isn't there when the server draws the screen.
  me = shop.printers.first_where(printer => printer.is_me) else panic("a viewer has a seat")
  LineKey { account: me.id, sign_outs: sign_outs_of(me.id), shop_id: shop.id }
}

fn sign_outs_key(account: Str) -> Text { "sign-outs/{account}" }

fn sign_outs_of(account: Str) -> Int {
  Storage.get(:device, sign_outs_key(account))?.to_int() else 0
}

// For a sign-out. The other tabs are then loaded afresh, and each erases its own.
pub fn erase_lines_of(account: Str) {
  _ = Storage.set(:device, sign_outs_key(account), "{sign_outs_of(account) + 1}")
  erase_signed_out_lines()
}

task erase_on_load { erase_signed_out_lines() }

fn erase_signed_out_lines() {
  for text in Storage.keys(:tab) {
    key = LineKey.parse(text) else continue
    if key.sign_outs != sign_outs_of(key.account) { _ = Storage.set(:tab, text, none) }
  }
}
