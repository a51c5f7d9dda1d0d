// One page of a match: a case of type, and the lines that have been set from it. Only this file can
// change a Page, and it doesn't know who may ask for what, which is left to access.stet.
import server/backend { Now }
import server/store
import ../share/letters { Letter, Word, letter_count, needed, occurrences }
import ../share/scoring { Score }
import ../share/setup { Setup, Supply }
import ../share/spacing { can_be_even, can_fill, is_justified, is_level, is_wider_first }
import ../share/stage { Stage }
import ../share/type_case { Counts }
import ../share/waiting
import ./refusals { Refusal }

pub data Line {
  printer_id: Text,
  words: List<Word>,
  spaces: List<Int>,
  score: Score,
  set_at: Moment,
}

// The lines are in the order that they were accepted. The first `printed` of them are printed,
// and the rest are the queue.
pub type Page {
  pub readonly setup: Setup,
  pub readonly in_case: Counts,
  pub readonly lines: List<Line> = [],
  pub readonly printed: Size = 0,
  pub readonly is_started: Bool = false,
  pub readonly is_time_called: Bool = false,
  pub readonly share: Int? = none,  // each printer's number of lines, if they're shared out
}
  claim @printed <= @lines.size <= @setup.page_length
  claim @is_started or @lines.is_empty()
  claim every line in @lines {
    is_justified(@setup, line.words, line.spaces) and is_level(line.spaces)
  }
  claim every line in @lines { line.words.all(word => @setup.words.has(word)) }
  // No letter is promised to two lines at once.
  claim every letter in 0..letter_count { @in_case[letter] >= 0 }
  // Every letter is in the case or in exactly one waiting line. Any earlier in this list, it makes
  // the proof for reading a saved page too long.
  claim every letter in 0..letter_count {
    @in_case[letter] + held(@lines[@printed..], letter) == @setup.sorts[letter].supply
  }
  // These are about how a line is accepted. They aren't asked of a saved page, so that a change to
  // the rules won't make old pages unreadable.
  claim every method {
    every at in old @lines.size..@lines.size { is_well_set(@lines, at) }
  }
  claim every method {
    every id: Text {
      @waiting_count(id) <= max(old @waiting_count(id), @setup.allowance)
    }
  }
  // Time isn't called before the start, or the page would be over as it began.
  claim every method {
    if @is_time_called and not old @is_time_called { @is_started }
  }
  // The result of a finished page is final.
  claim every method {
    if old @stage() is :over { identical(self, old self) }
  }

// A saved page is tested against those claims as it's read back.
pub Page is store.Row

pub spec fn held(lines: [Line], letter: Int) -> Int {
  lines.sum(line => occurrences(line.words, letter))
}

spec fn is_well_set(lines: [Line], at: Int) -> Bool {
  require 0 <= at < lines.size

  Line { words, spaces, score, .. } = lines[at]
  is_wider_first(spaces)
    and scoring.is_fair(score, words, spaces, lines[..at].flat_map(line => line.words))
}

spec fn Page.waiting_count(self, printer_id: Str) -> Int {
  @lines[@printed..].count(line => line.printer_id == printer_id)
}

// Whether a printer has had their share, on a page that has had a line in the last five minutes.
// They then have to wait if anyone who is seated is short of theirs.
pub spec fn Page.has_to_make_way(self, printer_id: Str, now: Moment) -> Bool {
  @share is not none
    and not @is_short(printer_id)
    and @lines.last() is some(latest)
    and now - latest.set_at < 5m
}

pub spec fn Page.is_short(self, printer_id: Str) -> Bool {
  @share is some(share) and @lines.count(line => line.printer_id == printer_id) < share
}

spec fn Page.holds_back(self, printer_id: Str, seated_ids: [Text], now: Moment) -> Bool {
  @has_to_make_way(printer_id, now) and seated_ids.any(id => @is_short(id))
}

// All that a line needs to be accepted, apart from the right points and its printer's share.
pub spec fn Page.can_take(self, printer_id: Str, words: [Word]) -> Bool {
  @is_started
    and not @is_time_called
    and @lines.size < @setup.page_length
    and @waiting_count(printer_id) < @setup.allowance
    and words.all(word => @setup.words.has(word))
    and can_fill(@setup, words)
    and every letter in 0..letter_count { occurrences(words, letter) <= @in_case[letter] }
}

pub spec fn Page.points_for(self, words: [Word]) -> Int {
  for_words = scoring.worth(words, @lines.flat_map(line => line.words))
  if can_be_even(@setup, words) { for_words + for_words / 2 } else { for_words }
}

pub fn Page.new(setup: Setup) -> Page { Page { setup, in_case: type_case.full(setup) } }

pub fn Page.stage(self) -> Stage {
  spec is_closed = @is_time_called or @lines.size == @setup.page_length
  claim match result {
    :preparing => not @is_started
    :playing => @is_started and not is_closed
    :last_call => @is_started and is_closed and @printed < @lines.size
    :on_break => false
    :over => @is_started and is_closed and @printed == @lines.size
  }

  // A page never ends with type still locked up.
  claim if result is :over {
    every letter in 0..letter_count { @in_case[letter] == @setup.sorts[letter].supply }
  }

  if not @is_started { return :preparing }
  if not @is_time_called and @lines.size < @setup.page_length { return :playing }
  if @printed < @lines.size { :last_call } else { :over }
}

pub fn Page.waiting(self) -> [Line] { @lines[@printed..] }

pub fn Page.used_words(self) -> List<Word> { @lines.flat_map(line => line.words) }

// None if the lines aren't shared out.
pub fn Page.share_left(self, printer_id: Str) -> Int? {
  max((try @share) - @lines.count(line => line.printer_id == printer_id), 0)
}

// When this printer's share stops holding them back, if nothing changes first. That may be past.
pub fn Page.held_until(self, printer_id: Str, seated_ids: [Text]) -> Moment? {
  claim every now: Now {
    (result is some(end) and now < end) == @holds_back(printer_id, seated_ids, now)
  }

  if @share_left(printer_id) != 0 or seated_ids.all(id => @share_left(id) == 0) { return none }
  waiting.ends_at((try @lines.last()).set_at)
}

pub fn Page.change_setup(edit self, setup: Setup) {
  claim succeeds == not old @is_started
  claim @lines == old @lines
  claim if fails {
    identical(self, old self)
  } else {
    @setup == setup and @lines.is_empty() and not @is_started
  }

  if @is_started { fail Refusal.already_started }
  self = Page(setup)
}

// The case gains or loses the difference. It can't lose pieces that a waiting line holds.
pub fn Page.change_supply(edit self, letter: Letter, supply: Supply) {
  claim succeeds == old (@stage() is :playing and supply >= held(@lines[@printed..], letter))
  claim if fails {
    identical(self, old self)
  } else {
    is_resupplied(old self, self, letter, supply)
  }

  claim if fails Refusal.still_held(_, told) { told == held(@lines[@printed..], letter) }

  if @stage() is not :playing { fail Refusal.supply_fixed }
  pieces = @setup.sorts[letter].supply - @in_case[letter]
  if supply < pieces { fail Refusal.still_held(letter, pieces) }
  @setup.sorts[letter].supply = supply
  @in_case[letter] = supply - pieces
}

// Whether the letter has this supply, the case has the difference, and all else is as it was.
pub spec fn is_resupplied(was: Page, now: Page, letter: Letter, supply: Supply) -> Bool {
  (old_sort, new_sort) = (was.setup.sorts[letter], now.setup.sorts[letter])
  identical(now, Page { ..was, setup: now.setup, in_case: now.in_case })
    and now.setup == Setup { ..was.setup, sorts: now.setup.sorts }
    and new_sort.width == old_sort.width
    and new_sort.supply == supply
    and now.in_case[letter] - was.in_case[letter] == supply - old_sort.supply
    and every other in 0..letter_count {
      other == letter
        or (now.setup.sorts[other] == was.setup.sorts[other]
          and now.in_case[other] == was.in_case[other])
    }
}

// `seated` is how many people are in the shop. Starting again doesn't change the share.
pub fn Page.start(edit self, seated: Int) {
  require seated >= 1
  claim identical(self, Page { ..old self, is_started: true, share: @share })
  claim if not old @is_started and not old @is_time_called { @stage() is :playing }

  if @is_started { return }
  @is_started = true
  @share = if @setup.is_shared { max(@setup.page_length / seated, 1) } else { none }
}

pub fn Page.call_time(edit self) {
  claim succeeds == old @is_started
  claim identical(self, Page { ..old self, is_time_called: @is_time_called })
  claim @is_time_called == (old @is_time_called or old @stage() is :playing | :last_call)

  if not @is_started { fail Refusal.not_started }
  if @stage() is not :over { @is_time_called = true }
}

// Puts a line at the back of the queue, and takes its letters from the case. `points` is what its
// printer was shown, which is out of date if a rival has just used one of its words.
pub fn Page.set_line(
  edit self,
  printer_id: Str,
  words: [Word],
  points: Int,
  now: Now,
  seated_ids: [Text],
) {
  spec is_allowed =
    old (@can_take(printer_id, words) and not @holds_back(printer_id, seated_ids, now))

  // The type's claims would all hold if every line were refused, so this says when one isn't.
  claim succeeds == (is_allowed and points == old @points_for(words))

  // If only the points are wrong, the printer is told the ones that would be accepted.
  claim if fails and is_allowed { fails Refusal.worth(told) and told == @points_for(words) }

  // If a line doesn't fit, they're told the right way to change it, and by how much.
  claim if fails Refusal.too_short(by) { spacing.justify(@setup, words) == :too_short(by) }
  claim if fails Refusal.too_long(by) { spacing.justify(@setup, words) == :too_long(by) }

  // A line that's refused takes nothing.
  claim if fails { identical(self, old self) }
  claim if succeeds {
    @lines.last() is some(added)
      and @lines == old @lines + [added]
      and added.printer_id == printer_id
      and added.words == words
      and added.set_at == now
      and added.score.for_words + added.score.for_spacing == points
  }

  claim identical(self, Page { ..old self, lines: @lines, in_case: @in_case })

  line = @compose(printer_id, words, now, seated_ids)
  if line.score.total() != points { fail Refusal.worth(line.score.total()) }
  @in_case = List.filled_by(letter_count, letter => @in_case[letter] - needed(words, letter))
  @lines.push(line)
  prove @lines[..@lines.size - 1] == old @lines
}

fn Page.compose(self, printer_id: Str, words: [Word], now: Now, seated_ids: [Text]) -> Line {
  claim succeeds == (@can_take(printer_id, words) and not @holds_back(printer_id, seated_ids, now))
  claim if succeeds {
    result.score.for_words + result.score.for_spacing == @points_for(words)
  }

  if not @is_started { fail Refusal.not_started }
  if @stage() != :playing { fail Refusal.closed }
  if @held_until(printer_id, seated_ids) is some(end) and now < end { fail Refusal.share_used }
  if @waiting().count(line => line.printer_id == printer_id) >= @setup.allowance {
    fail Refusal.allowance_used
  }

  // The width comes first, since it bounds the work for a caller who sends thousands of words.
  spaces = match spacing.justify(@setup, words) {
    :fits(spread) => spread
    :too_short(by) => fail Refusal.too_short(by)
    :too_long(by) => fail Refusal.too_long(by)
  }

  if words.first_where(word => not @setup.words.has(word)) is some(word) {
    fail Refusal.unlisted(word)
  }

  shortages = type_case.shortages(@in_case, words)
  if not shortages.is_empty() { fail Refusal.out_of_sorts(shortages) }
  Line {
    printer_id,
    words,
    spaces,
    score: scoring.score(words, spaces, @used_words()),
    set_at: now,
  }
}

// Prints the oldest waiting line, and returns its letters to the case. The caller says which line
// they mean, counting from 1, so that a second press doesn't print the one behind it.
pub fn Page.print(edit self, number: Int) {
  claim succeeds == (number == old @printed + 1 and number <= old @lines.size)
  claim if fails { identical(self, old self) } else { @printed == number }
  claim identical(self, Page { ..old self, printed: @printed, in_case: @in_case })

  if number != @printed + 1 or number > @lines.size { fail Refusal.not_next }
  words = @lines[@printed].words
  @in_case = List.filled_by(letter_count, letter => @in_case[letter] + needed(words, letter))
  @printed += 1
}

// No page can get stuck, even if the case can't fill another line. Only a proof calls this.
pub fn finish(edit page: Page) {
  claim succeeds and page.stage() is :over

  page.start(1)
  page.call_time()
  for number in page.printed + 1..=page.lines.size { page.print(number) }
}
