// A shop as README.md and NOTES.md describe it, written as plainly as can be. It calls none of the
// app's sums, so that a mistake can't be in both. Ann hosts.
import random
import ../share/letters { Letter, Word }
import ../share/setup { Setup, Sort, Supply, small_setup }
import ../share/stage { Stage }

pub type Person = ann | bo | cy

// `join` has the code as it was after it had been replaced that many times.
pub type Move =
  | join(code_changes: Int)
  | leave
  | remove(Person)
  | replace_code
  | start
  | set_line(words: List<Word>, points: Int)
  | print(number: Int)
  | change_supply(letter: Letter, supply: Supply)
  | call_time
  | end_match
  | delete

// `page` is the one that the move is meant for, if its call names one.
pub data Turn { by: Person, move: Move, page: Int = 1 }
pub data ModelLine { by: Text, words: List<Word>, spaces: List<Int>, points: Int }

pub data Row {
  place: Int,
  name: Text,
  has_left: Bool,
  lines: Int,
  points: Int,
  points_by_page: List<Int>,
  points_waiting: Int,
}

pub data Model {
  setup: Setup = small_setup(),
  page_count: Int = 1,
  earlier: List<List<ModelLine>> = [],
  seated: List<Person> = [:ann, :bo, :cy],
  printed: List<ModelLine> = [],
  waiting: List<ModelLine> = [],
  minutes_waited: List<Int> = [],  // by each waiting line
  code_changes: Int = 0,
  is_started: Bool = false,
  is_time_called: Bool = false,
  is_ended: Bool = false,
  share: Int = 0,  // if the setup has one
  minutes_quiet: Int = 0,
}

pub fn Model.page(self) -> Int { @earlier.size + 1 }

// Each is part of a refusal's message. If several apply, the server may give any of them.
pub fn Model.reasons_against(self, turn: Turn) -> List<Text> {
  (is_seated, stage) = (@seated.has(turn.by), @stage())
  if turn.move is :join(code_changes) {
    if code_changes != @code_changes or @seated.is_empty() { return ["No shop has that code."] }
    return reason_if(stage is :over and not is_seated, "That game has finished.")
  }

  if not is_seated { return ["You aren't in this shop"] }
  if turn.by is not :ann and turn.move is not :leave | :set_line(_, _) | :print(_) {
    return ["Only the host can do that"]
  }

  if turn.move is :start and turn.page == @page() + 1 { return @reasons_against_going_on() }
  if turn.move is :start
        | :set_line(_, _)
        | :print(_)
        | :change_supply(_, _)
        | :call_time
        | :end_match
      and turn.page != @page() {
    return ["another page"]
  }

  match turn.move {
    :join(_) | :replace_code | :start => []
    :leave => reason_if(turn.by is :ann, "A host can't leave")
    :remove(person) => reason_if(person is :ann, "A host can't leave")
    :set_line(words, points) => @reasons_against_line(turn.by, words, points)
    :print(number) => @reasons_against_printing(turn.by, number)
    :change_supply(letter, supply) => reason_if(
      stage is not :playing,
      "while the page is taking lines",
    ) + reason_if(@waiting_pieces(letter) > supply, "The queue holds")
    :call_time => reason_if(stage is :preparing, "hasn't started")
    :end_match => @reasons_against_going_on()
    :delete => reason_if(stage is not :preparing | :over, "under way")
  }
}

fn Model.reasons_against_going_on(self) -> List<Text> {
  reason_if(@stage() is :preparing, "hasn't started")
    + reason_if(@stage() is :playing | :last_call, "closed and printed first")
    + reason_if(@stage() is :over, "The match is over.")
}

pub fn Model.share_and_rest(self, person: Person) -> (Int, Int)? {
  if not @setup.is_shared or not @is_started { return none }
  (@share, max(@share - (@printed + @waiting).count(line => line.by == person.name), 0))
}

fn Model.has_had_share(self, person: Person) -> Bool {
  (@printed + @waiting).count(line => line.by == person.name) >= @share
}

fn Model.is_held_back(self, person: Person) -> Bool {
  @setup.is_shared
    and @has_had_share(person)
    and not @seated.all(other => @has_had_share(other))
    and @minutes_quiet < 5
}

fn Model.reasons_against_line(self, by: Person, words: [Word], points: Int) -> List<Text> {
  reasons = reason_if(@stage() is :preparing, "hasn't started")
    + reason_if(@stage() is :last_call | :on_break | :over, "isn't taking any more lines")
    + reason_if(@is_held_back(by), "had your share")
    + reason_if(@waiting.count(line => line.by == by.name) >= @setup.allowance, "lines waiting")
    + reason_if(words.any(word => not @setup.words.has(word)), "isn't on this shop's word list")
    + reason_if(@width(words, @spaces(words)) < @setup.line_width, "too short")
    + reason_if(@width(words, @spaces(words)) > @setup.line_width, "too long")
    + reason_if(@case_after(words).any(left => left < 0), "Out of sorts")

  if not reasons.is_empty() { return reasons }
  reason_if(points != @points(words), "now worth {@points(words)} point")
}

fn Model.reasons_against_printing(self, by: Person, number: Int) -> List<Text> {
  if @waiting.is_empty() or number != @printed.size + 1 { return ["isn't next"] }
  reason_if(by is not :ann and @minutes_waited[0] < 5, "five minutes")
}

fn reason_if(applies: Bool, reason: Str) -> List<Text> {
  if applies { [reason] } else { [] }
}

pub fn Model.take_turn(edit self, turn: Turn) {
  if not @reasons_against(turn).is_empty() { return }

  match turn.move {
    :join(_) => if not @seated.has(turn.by) { @seated.push(turn.by) }
    :leave => @seated.retain(other => other != turn.by)
    :remove(person) => {
      @seated.retain(other => other != person)
      @code_changes += 1
    }
    :replace_code => @code_changes += 1
    :start => {
      if turn.page > @page() {
        @earlier.push(@printed)
        (@printed, @is_started, @is_time_called) = ([], false, false)
      }

      if not @is_started and @setup.is_shared { @share = max(@setup.page_length / @seated.size, 1) }
      @is_started = true
    }
    :set_line(words, points) => {
      @waiting.push(ModelLine { by: turn.by.name, words, spaces: @spaces(words), points })
      @minutes_waited.push(0)
      @minutes_quiet = 0
    }
    :print(_) => {
      @printed.push(@waiting.remove(0))
      _ = @minutes_waited.remove(0)
    }
    :change_supply(letter, supply) => @setup.sorts[letter].supply = supply
    :call_time => @is_time_called = true
    :end_match => @is_ended = true
    :delete => @seated.clear()
  }
}

pub fn Model.pass_minutes(edit self, minutes: Int) {
  for edit waited in @minutes_waited { waited += minutes }
  @minutes_quiet += minutes
}

pub fn Model.stage(self) -> Stage {
  is_closed = @is_time_called or @printed.size + @waiting.size == @setup.page_length
  match (@is_started, is_closed, @waiting.is_empty()) {
    (false, _, _) => :preparing
    (true, false, _) => :playing
    (true, true, false) => :last_call
    (true, true, true) => if @is_ended or @page() == @page_count { :over } else { :on_break }
  }
}

// What's left of each letter once the waiting lines and these words have taken theirs.
pub fn Model.case_after(self, words: [Word]) -> List<Int> {
  var left = @setup.sorts.map(sort => Int(sort.supply))
  for word in @waiting.flat_map(line => line.words) + words {
    for byte in word.bytes { left[byte - 'a'] -= 1 }
  }

  left
}

fn Model.waiting_pieces(self, letter: Letter) -> Int {
  @waiting.flat_map(line => line.words).join("").bytes.count(byte => byte - 'a' == letter)
}

// Starts with the narrowest spaces, and widens each in turn until the line is full or none can
// grow.
fn Model.spaces(self, words: [Word]) -> List<Int> {
  var spaces = List.filled(max(words.size - 1, 0), Int(@setup.min_space))
  for _ in @setup.min_space..@setup.max_space {
    for at in 0..spaces.size {
      if @width(words, spaces) < @setup.line_width { spaces[at] += 1 }
    }
  }

  spaces
}

fn Model.width(self, words: [Word], spaces: [Int]) -> Int {
  words.join("").bytes.sum(byte => Int(@setup.sorts[byte - 'a'].width)) + spaces.sum()
}

pub fn Model.points(self, words: [Word]) -> Int {
  var used = Set.of((@printed + @waiting).flat_map(line => line.words)), points = 0
  for word in words {
    if used.add(word) { points += word.size * word.size }
  }

  if words.size >= 3 and Set.of(@spaces(words)).size == 1 { points * 3 / 2 } else { points }
}

// By place, and then by name.
pub fn Model.rows(self) -> List<Row> {
  pages = @earlier + [@printed]
  printed = pages.flat_map(lines => lines)
  listed = Person.all.filter(person => {
    @seated.has(person) or (printed + @waiting).any(line => line.by == person.name)
  })

  best_first = listed.map(person => points_of(person, printed)).sorted().reversed()
  rows = listed.map(person => Row {
    place: 1 + (best_first.find(points_of(person, printed)) else panic("it's in the list")),
    name: person.name,
    has_left: not @seated.has(person),
    lines: printed.count(line => line.by == person.name),
    points: points_of(person, printed),
    points_by_page: pages.map(lines => points_of(person, lines)),
    points_waiting: points_of(person, @waiting),
  })

  rows.sorted_by(row => (row.place, row.name[..]))
}

fn points_of(person: Person, lines: [ModelLine]) -> Int {
  lines.sum(line => if line.by == person.name { line.points } else { 0 })
}

// The small setup's words, with other widths, supplies and limits.
pub fn draw_setup(edit rng: random.Rng) -> Setup {
  min_space = 1 + rng.below(3)
  Setup {
    words: small_setup().words,
    sorts: List.filled_by(26, _ => Sort { width: 1 + rng.below(3), supply: 2 + rng.below(9) }),
    line_width: 20 + rng.below(20),
    min_space,
    max_space: min_space + rng.below(5),
    page_length: 1 + rng.below(8),
    allowance: 1 + rng.below(3),
    is_shared: rng.below(2) == 0,
  }
}

// Three short pages, shared out.
pub fn small_match() -> Model {
  Model { setup: Setup { ..small_setup(), is_shared: true }, page_count: 3 }
}

// Few random moves would get a match anywhere, so most of these are ones that could work.
pub fn Model.draw_turn(self, edit rng: random.Rng) -> Turn {
  var turn = @draw_move(edit rng)
  turn.page = @page() + Int(turn.move is :start and @is_started)
  if rng.below(10) == 0 { turn.page += rng.below(2) * 2 - 1 }
  turn
}

fn Model.draw_move(self, edit rng: random.Rng) -> Turn {
  anyone = Person.all[rng.below(3)]
  host = if rng.below(6) == 0 { anyone } else { Person.ann }
  slip = if rng.below(8) == 0 { rng.below(2) * 2 - 1 } else { 0 }
  if @stage() is :preparing | :on_break and rng.below(3) == 0 {
    return Turn { by: host, move: if rng.below(6) == 0 { :end_match } else { :start } }
  }

  match rng.below(40) {
    0 => Turn { by: host, move: :call_time }
    1 => Turn { by: host, move: :delete }
    2 => Turn { by: host, move: :start }
    3 => Turn { by: host, move: :remove(Person.all[rng.below(3)]) }
    4..=5 => Turn { by: anyone, move: :leave }
    6..=9 => Turn { by: anyone, move: :join(if rng.below(3) == 0 { 0 } else { @code_changes }) }
    10..=13 => Turn { by: host, move: :print(@printed.size + 1 + slip) }
    14..=18 => Turn { by: anyone, move: :print(@printed.size + 1 + slip) }
    19 => Turn { by: host, move: :replace_code }
    20 => Turn { by: host, move: :end_match }
    21..=24 => Turn { by: host, move: @draw_supply(edit rng) }
    else => {
      words = @draw_line(edit rng)
      Turn { by: anyone, move: :set_line(words, @points(words) + slip) }
    }
  }
}

// It's for a letter that the words use, and half the time within one of what the queue holds.
pub fn Model.draw_supply(self, edit rng: random.Rng) -> Move {
  text = @setup.words.join("")
  letter = Letter(text[rng.below(text.size)] - 'a')
  supply = if rng.below(2) == 0 {
    max(@waiting_pieces(letter) + rng.below(3) - 1, 0)
  } else {
    rng.below(12)
  }

  :change_supply(letter, Supply(supply))
}

// How many minutes go by before a turn.
pub fn draw_pause(edit rng: random.Rng) -> Int {
  if rng.below(4) == 0 { 1 + rng.below(5) } else { 0 }
}

// Adds words until they reach the margin, so that most lines fit or only just miss.
pub fn Model.draw_line(self, edit rng: random.Rng) -> List<Word> {
  var words = List<Word>()
  while @width(words, @spaces(words)) < @setup.line_width and rng.below(30) > 0 {
    words.push(if rng.below(40) == 0 { "kin" } else { @setup.words[rng.below(@setup.words.size)] })
    if @width(words, @spaces(words)) > @setup.line_width and rng.below(4) > 0 { _ = words.pop() }
  }

  words
}

// If the draws stopped reaching the end of a match, the tests that use them would still pass.
test "drawn matches end in both ways, with ties, and meet every refusal" {
  var rng = random.new(1), seen = Set<Text>()
  for round in 0..40 {
    var model = if round % 2 == 0 { Model {} } else { small_match() }
    for _ in 0..if model.page_count == 1 { 40 } else { 120 } {
      model.pass_minutes(draw_pause(edit rng))
      turn = model.draw_turn(edit rng)
      if turn.by is not :ann and turn.move is :print(_) and model.reasons_against(turn).is_empty() {
        seen.add("printer prints")
      }

      if turn.move is :set_line(_, _) and model.reasons_against(turn).is_empty() {
        if model.setup.is_shared and model.has_had_share(turn.by) {
          seen.add(if model.minutes_quiet < 5 { "all had theirs" } else { "quiet" })
        }
      }

      for reason in model.reasons_against(turn) {
        seen.add(if reason.starts_with("now worth") { "now worth" } else { reason })
      }

      model.take_turn(turn)
    }

    if model.stage() is :over {
      seen.add(if model.printed.size == 4 { "full" } else { "time" })
    }

    if model.page() > 1 and model.setup.sorts != small_setup().sorts { seen.add("new supply") }
    if model.is_ended { seen.add("ended") }
    if model.page() == 3 and model.stage() is :over { seen.add("last page") }
    if model.rows().count(row => row.place == 2) == 2 { seen.add("tie") }
  }

  expect seen.has("full") and seen.has("time") and seen.has("tie") and seen.has("printer prints")
  expect ["ended", "last page", "all had theirs", "quiet", "new supply"].all(
    event => seen.has(event)
  )
  expect seen.size == 9 + 22  // The model has 22 reasons to refuse.
}
