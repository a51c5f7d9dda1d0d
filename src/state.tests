// These tests break each rule in `State.rules` on purpose. The mutations never do, so nothing else
// would notice if a rule were weakened or removed.

import ../share/letters { Letter }
import ../share/setup { Setup, Sort, small_setup }
import ../share/type_case { SupplyChange }

// Ann hosts the shop "s", and Bo is a printer there.
fn state_with(shop: Shop) -> State {
  var sample = State {}
  sample.save_shop("s", shop)
  sample.seats.put(("s", "ann"), :host)
  sample.seats.put(("s", "bo"), :printer)
  sample
}

fn shop_with(page: Page) -> Shop { Shop { title: "Shop", code: "CODE", latest: page } }

fn state_on(page: Page) -> State { state_with(shop_with(page)) }

fn sample_state() -> State { state_on(sample_page()) }

// Bo has one line printed and one waiting.
fn sample_page() -> Page { page_with(["bo", "bo"], printed: 1) }

fn with_printed(count: Int, take page: Page) -> Page {
  for number in page.printed + 1..=count { page.print(number) }
  page
}

fn with_time_called(take page: Page) -> Page {
  page.call_time()
  page
}

// A page on which these printers have each set a line, in this order.
fn page_with(printer_ids: [Str], setup: Setup = small_setup(), printed: Int = 0) -> Page {
  var page = Page(setup)
  page.start(2)
  for id in printer_ids {
    page.set_line(
      id,
      ["type", "type", "type"],
      if page.lines.is_empty() { 24 } else { 0 },
      Moment.epoch(),
      [],
    )
  }

  with_printed(printed, page)
}

// The first of three pages is finished.
fn on_break() -> Shop {
  Shop { ..shop_with(with_printed(2, with_time_called(sample_page()))), page_count: 3 }
}

fn turned(was: Shop, page: Page = page_with([])) -> Shop {
  Shop { ..was, earlier: was.earlier + [was.latest], latest: page, next_setup: none }
}

// The first rule that `user_id` would break by this edit, or none if it's allowed. `waited` is how
// long ago the lines from `page_with` were set.
fn broken_by_edit(
  user_id: Str,
  before: State,
  make_edit: fn(edit State),
  role: Int = 0,
  waited: Duration = 0s,
) -> Text? {
  var after = copy before, tx = saved_state.fake_tx(user_id, Moment.epoch() + waited, role)
  make_edit(edit after)
  saved_state.run_rules(before, after, edit tx)
  "{try tx.broken_rule}"
}

// The same, for saving one shop over another.
fn broken_by_shop(user_id: Str, was: Shop, now: Shop, waited: Duration = 0s) -> Text? {
  broken_by_edit(user_id, state_with(was), current => current.save_shop("s", now), waited: waited)
}

// The same, for shops that have just these pages.
fn broken_by_page(user_id: Str, was: Page, now: Page, waited: Duration = 0s) -> Text? {
  broken_by_shop(user_id, shop_with(was), shop_with(now), waited: waited)
}

test "only staff can set someone else's name" {
  expect broken_by_edit("ann", sample_state(), current => current.names.put("ann", "Ann")) is none
  expect broken_by_edit("bo", sample_state(), current => current.names.put("ann", "Ann"))
    is not none
  expect broken_by_edit(
    "bo",
    sample_state(),
    current => current.names.put("ann", "Ann"),
    role: Role.staff.rank(),
  ) is none
}

test "a shop's founder is its one host, and only they can remove someone else" {
  expect broken_by_edit("cy", sample_state(), current => current.seats.put(("s", "cy"), :printer))
    is none
  expect broken_by_edit("ann", sample_state(), current => current.seats.put(("s", "cy"), :printer))
    is not none
  expect broken_by_edit("cy", sample_state(), current => current.seats.put(("s", "cy"), :host))
    is not none
  expect broken_by_edit("bo", sample_state(), current => current.seats.put(("s", "bo"), :host))
    is not none

  recoded = Shop { ..shop_with(sample_page()), code: "OTHER" }
  expect broken_by_edit("ann", sample_state(), current => {
    current.seats.remove(("s", "bo"))
    current.save_shop("s", recoded)
  }) is none

  expect broken_by_edit("bo", sample_state(), current => current.seats.remove(("s", "bo"))) is none
  expect broken_by_edit("cy", sample_state(), current => current.seats.remove(("s", "bo")))
    == "a shop's founder is its one host, and only they can remove someone else"
  expect broken_by_edit("ann", sample_state(), current => current.seats.remove(("s", "ann")))
    is not none
}

fn open_shop(edit current: State, page: Page) {
  current.save_shop("t", Shop { title: "New", code: "OTHER", latest: page })
  current.seats.put(("t", "cy"), :host)
}

test "a shop opens with its host, and its seats go when it does" {
  (rule, page) = ("a shop opens with its host, and its seats go when it does", Page(small_setup()))
  hostless = broken_by_edit("cy", state_on(page), current => {
    open_shop(edit current, page)
    current.seats.remove(("t", "cy"))
  })

  seat_left = broken_by_edit("ann", state_on(page), current => {
    current.shops.remove("s")
    current.seats.remove(("s", "ann"))
  })

  expect hostless == rule and seat_left == rule
}

fn seat_cy(edit current: State, shop_id: Str) { current.seats.put((shop_id, "cy"), :printer) }

test "people only join a shop that's there, until its match is over" {
  rule = "people only join a shop that's there, until its match is over"
  last_call = with_time_called(sample_page())
  for page in [Page(small_setup()), sample_page(), copy last_call] {
    expect broken_by_edit("cy", state_on(page), current => seat_cy(edit current, "s")) is none
    expect broken_by_edit("cy", state_on(page), current => seat_cy(edit current, "t")) == rule
  }

  over = state_on(with_printed(2, last_call))
  expect broken_by_edit("cy", over, current => seat_cy(edit current, "s")) == rule
}

test "removing someone changes the shop's code" {
  expect broken_by_edit("ann", sample_state(), current => current.seats.remove(("s", "bo")))
    == "removing someone changes the shop's code"
}

test "a new shop hasn't started" {
  expect broken_by_edit(
    "cy",
    sample_state(),
    current => open_shop(edit current, Page(small_setup())),
  ) is none
  expect broken_by_edit("cy", sample_state(), current => open_shop(edit current, page_with(["bo"])))
    is not none
  expect broken_by_edit("cy", sample_state(), current => open_shop(edit current, page_with([])))
    is not none
  expect broken_by_edit("cy", sample_state(), current => {
    open_shop(edit current, Page(small_setup()))
    current.save_shop("t", Shop { ..turned(on_break(), Page(small_setup())), code: "OTHER" })
  }) is not none
}

test "only the people in a shop can change it" {
  expect broken_by_page("ann", sample_page(), page_with(["bo", "bo", "ann"], printed: 1)) is none
  expect broken_by_page("cy", sample_page(), page_with(["bo", "bo", "cy"], printed: 1)) is not none
}

fn delete_shop(edit current: State) {
  current.shops.remove("s")
  for user_id in ["ann", "bo"] { current.seats.remove(("s", user_id)) }
}

test "only its host can delete a shop" {
  finished = with_printed(2, with_time_called(sample_page()))
  expect broken_by_edit("ann", state_on(finished), delete_shop) is none
  expect broken_by_edit("bo", state_on(finished), delete_shop) is not none
}

test "all that a printer can do to a shop is set and print lines" {
  expect broken_by_page("ann", sample_page(), page_with(["bo", "bo"], printed: 2)) is none
  expect broken_by_page("bo", sample_page(), page_with(["bo", "bo"], printed: 2)) is not none

  stopped = with_time_called(sample_page())
  expect broken_by_page("ann", sample_page(), stopped) is none
  expect broken_by_page("bo", sample_page(), stopped) is not none
  expect broken_by_page("bo", sample_page(), stopped, waited: 1h) is not none

  waiting = Page(small_setup())
  for now in [page_with([]), Page(Setup { ..small_setup(), page_length: 9 })] {
    expect broken_by_page("ann", waiting, now) is none
      and broken_by_page("bo", waiting, now) is not none
  }

  shop = shop_with(sample_page())
  supply_changes: List<SupplyChange> = [
    SupplyChange { number: 1, page: 1, letter: 0, was: 9, now: 5 },
  ]
  for now in [
    Shop { ..shop, title: "Bo's" },
    Shop { ..shop, code: "OTHER" },
    Shop { ..shop, supply_changes },
  ] {
    expect broken_by_edit("ann", sample_state(), current => current.save_shop("s", now)) is none
    expect broken_by_edit("bo", sample_state(), current => current.save_shop("s", now)) is not none
  }
}

test "a shop isn't deleted while its match is under way" {
  one_line = page_with(["bo"], setup: Setup { ..small_setup(), page_length: 1 })
  for page in [
    page_with([]),
    with_printed(2, sample_page()),
    with_time_called(sample_page()),
    copy one_line,
  ] {
    expect broken_by_edit("ann", state_on(page), delete_shop)
      == "a shop isn't deleted while its match is under way"
  }

  for page in [Page(small_setup()), with_time_called(page_with([])), with_printed(1, one_line)] {
    expect broken_by_edit("ann", state_on(page), delete_shop) is none
  }
}

test "nobody opens a shop that takes them past the most that one person may host" {
  rule = "nobody opens a shop that takes them past the most that one person may host"

  // Cy already has this seat in `count` other shops.
  (count, seat, is_allowed) =
    each((199, Seat.host, true), (200, Seat.host, false), (200, Seat.printer, true))
  var before = State {}
  for n in 0..count { before.seats.put(("{n}", "cy"), seat) }
  broken = broken_by_edit("cy", before, current => open_shop(edit current, Page(small_setup())))
  expect if is_allowed { broken is none } else { broken == rule }
}

test "a line is set in its printer's own name, and never changes" {
  expect broken_by_page("bo", sample_page(), page_with(["bo", "bo", "ann"], printed: 1)) is not none
  expect broken_by_page("ann", sample_page(), page_with(["bo", "ann"], printed: 1)) is not none
  expect broken_by_page("ann", sample_page(), page_with(["bo"], printed: 1)) is not none
}

test "lines are set one at a time, and only while the page is in play" {
  rule = "lines are set one at a time, and only while the page is in play"
  (empty, one_line) = (page_with([]), page_with(["ann"]))
  expect broken_by_page("ann", empty, one_line) is none
  expect broken_by_page("ann", empty, page_with(["ann", "ann"])) == rule
  expect broken_by_page("ann", Page(small_setup()), one_line) == rule
  expect broken_by_page("ann", with_time_called(empty), with_time_called(one_line)) == rule
  expect broken_by_page("ann", empty, with_time_called(one_line)) == rule
}

test "a line is timed from when it's accepted" {
  (was, now) = (page_with([]), page_with(["bo"]))
  expect broken_by_page("bo", was, now) is none
  expect broken_by_page("bo", was, now, waited: each(-1ms, 1ms))
    == "a line is timed from when it's accepted"
}

fn shared_setup() -> Setup {
  sorts = List.filled(26, Sort { width: 2, supply: 99 })
  Setup { ..small_setup(), sorts, page_length: 5, is_shared: true }
}

test "nobody goes past their share while another is short, until five minutes after the last line" {
  rule =
    "nobody goes past their share while another is short, until five minutes after the last line"

  // Bo sets a line after these printers', on a page whose share is 2.
  (printers, waited, is_allowed) = each(
    ("bo", 0s, true),
    ("bo bo ann", 0s, false),
    ("bo bo ann", 5m - 1ms, false),
    ("bo bo ann", 5m, true),
    ("bo bo ann ann", 0s, true),
  )
  printer_ids = printers.words().list()
  was = with_printed(printer_ids.size, page_with(printer_ids, setup: shared_setup()))
  var now = copy was
  now.set_line("bo", ["type", "type", "type"], 0, Moment.epoch() + waited, [])
  broken = broken_by_page("bo", was, now, waited: waited)
  expect if is_allowed { broken is none } else { broken == rule }
}

test "lines are printed one at a time, and only from the queue" {
  rule = "lines are printed one at a time, and only from the queue"
  queued = page_with(["bo", "bo"])
  expect broken_by_page("ann", queued, with_printed(1, queued)) is none
  expect broken_by_page("ann", queued, with_printed(2, queued)) == rule
  expect broken_by_page("ann", page_with([]), with_printed(1, page_with(["ann"]))) == rule
}

test "nobody but the host prints a line that has waited less than five minutes" {
  rule = "nobody but the host prints a line that has waited less than five minutes"
  (was, now) = (sample_page(), with_printed(2, sample_page()))
  expect broken_by_page("ann", was, now) is none
  expect broken_by_page("bo", was, now, waited: each(-1h, 0s, 5m - 1ms)) == rule
  expect broken_by_page("bo", was, now, waited: 5m) is none
  expect broken_by_page("cy", was, now, waited: 5m) is not none
}

fn shared_among(seated: Int) -> Page {
  var page = Page(shared_setup())
  page.start(seated)
  page
}

test "a page's share is its lines divided among those seated as it starts" {
  rule = "a page's share is its lines divided among those seated as it starts"
  was = Shop { ..on_break(), next_setup: shared_setup() }
  for seated in 1..=3 {
    broken = broken_by_page("ann", Page(shared_setup()), shared_among(seated))
    expect if seated == 2 { broken is none } else { broken == rule }
    expect broken_by_shop("ann", was, turned(was, shared_among(seated))) == broken
  }
}

test "a page that has started keeps its share and its setup, apart from the supply, and never goes back" {
  var narrower = small_setup()
  narrower.sorts[25].width = 1
  expect broken_by_page("ann", sample_page(), page_with(["bo", "bo"], setup: narrower, printed: 1))
    is not none
  expect broken_by_page("ann", shared_among(2), shared_among(1)) is not none

  longer = Setup { ..small_setup(), page_length: 9 }
  expect broken_by_page("ann", sample_page(), page_with(["bo", "bo"], setup: longer, printed: 1))
    is not none

  expect broken_by_page("ann", sample_page(), page_with(["bo", "bo"])) is not none
  expect broken_by_page("ann", with_time_called(sample_page()), sample_page()) is not none
  expect broken_by_page("ann", page_with([]), Page(small_setup())) is not none
}

fn with_supply(letter: Letter, take page: Page) -> Page {
  page.change_supply(letter, 20)
  page
}

test "a started page's supply changes by itself, one letter at a time, and only while it's in play" {
  rule =
    "a started page's supply changes by itself, one letter at a time, and only while it's in play"
  (was, now) = (sample_page(), with_supply(0, sample_page()))
  expect broken_by_page("ann", was, now) is none
  expect broken_by_page("bo", was, now)
    == "all that a printer can do to a shop is set and print lines"
  for more in [with_supply(25, now), with_printed(2, now), with_time_called(now)] {
    expect broken_by_page("ann", was, more) == rule
  }

  expect broken_by_page("ann", page_with([]), with_supply(0, page_with(["ann"]))) == rule
  expect broken_by_page("ann", with_time_called(was), with_time_called(now)) == rule

  short = Setup { ..small_setup(), page_length: 1 }
  var richer = copy short
  richer.sorts[0].supply = 20
  expect broken_by_page("ann", page_with(["bo"], setup: short), page_with(["bo"], setup: richer))
    == rule
}

test "a finished page never changes" {
  (rule, second) = ("a finished page never changes", turned(on_break()))
  expect broken_by_shop("ann", on_break(), second) is none
  for earlier in [List<Page>(), [sample_page()], second.earlier + second.earlier] {
    expect broken_by_shop("ann", second, Shop { ..second, earlier }) == rule
  }

  expect broken_by_shop("ann", on_break(), Shop { ..second, earlier: [sample_page()] }) == rule

  full = page_with(["bo"], setup: Setup { ..small_setup(), page_length: 1 })
  expect broken_by_page("ann", with_printed(1, full), with_printed(1, with_time_called(full)))
    == rule
}

test "a match keeps its number of pages, and only a break leads to a new setup, page or early end" {
  rule =
    "a match keeps its number of pages, and only a break leads to a new setup, page or early end"
  wider = Setup { ..small_setup(), line_width: 32 }
  (was, playing) = (on_break(), Shop { ..on_break(), latest: sample_page() })
  (ended, replanned) = (Shop { ..was, is_ended_early: true }, Shop { ..was, next_setup: wider })
  for now in [turned(was), copy ended, copy replanned] {
    expect broken_by_shop("ann", was, now) is none
    expect broken_by_shop("bo", was, now)
      == "all that a printer can do to a shop is set and print lines"
  }

  expect broken_by_shop("ann", replanned, turned(was, page_with([], setup: wider))) is none
  last = Shop { ..was, page_count: 1 }
  for (from, to) in [
    (copy was, Shop { ..was, page_count: 4 }),
    (copy was, turned(was, page_with(["ann"]))),
    (copy was, turned(was, with_time_called(page_with([])))),
    (copy was, turned(was, Page(small_setup()))),
    (copy was, turned(ended)),
    (copy replanned, turned(was)),
    (copy playing, turned(playing)),
    (copy playing, Shop { ..playing, is_ended_early: true }),
    (copy playing, Shop { ..playing, next_setup: wider }),
    (copy ended, copy was),
    (copy ended, turned(was)),
    (copy last, turned(last)),
  ] {
    expect broken_by_shop("ann", from, to) == rule
  }
}

test "in a break people can join, and the shop can't be deleted, until the match is ended" {
  shop = Shop { ..on_break(), is_ended_early: each(false, true) }
  joining =
    broken_by_edit("cy", state_with(shop), current => current.seats.put(("s", "cy"), :printer))
  expect (joining is none) == not shop.is_ended_early
  expect (broken_by_edit("ann", state_with(shop), delete_shop) is none) == shop.is_ended_early
}
