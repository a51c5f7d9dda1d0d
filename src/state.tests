// These tests break each rule in `State.rules` on purpose. The mutations never do, so nothing else
// would notice if a rule were weakened or removed.

import ../share/setup { Setup, small_setup }

// Ann hosts the shop "s", and Bo is a printer there, with one line printed and one waiting.
fn sample_state() -> State {
  var sample = State {}, game = game_with(["bo", "bo"])
  game.print(1)
  sample.save_shop("s", Shop { title: "Shop", code: "CODE", game })
  sample.seats.put(("s", "ann"), :host)
  sample.seats.put(("s", "bo"), :printer)
  sample
}

// A game in which these printers have each set a line, in this order.
fn game_with(printer_ids: [Str], setup: Setup = small_setup()) -> Game {
  var game = Game(setup)
  game.start()
  for id in printer_ids {
    game.set_line(
      id,
      ["type", "type", "type"],
      if game.lines.is_empty() { 24 } else { 0 },
      Moment.epoch(),
    )
  }

  game
}

// Whether `user_id` may replace the sample's game with this one, once its first lines are printed.
fn may_save(user_id: Str, take game: Game, printed: Int = 1) -> Bool {
  for number in 1..=printed { game.print(number) }
  is_allowed(user_id, current => current.save_shop("s", Shop { title: "Shop", code: "CODE", game }))
}

fn is_allowed(user_id: Str, role: Int = 0, make_edit: fn(edit State)) -> Bool {
  before = sample_state()
  var after = copy before, tx = saved_state.fake_tx(user_id, Moment.epoch(), role)
  make_edit(edit after)
  saved_state.run_rules(before, after, edit tx)
  tx.broken_rule is none
}

test "only staff can set someone else's name" {
  expect is_allowed("ann", current => current.names.put("ann", "Ann"))
  expect not is_allowed("bo", current => current.names.put("ann", "Ann"))
  expect is_allowed("bo", Role.staff.rank(), current => current.names.put("ann", "Ann"))
}

test "a shop's founder is its one host, and only they can remove someone else" {
  expect is_allowed("cy", current => current.seats.put(("s", "cy"), :printer))
  expect not is_allowed("ann", current => current.seats.put(("s", "cy"), :printer))
  expect not is_allowed("cy", current => current.seats.put(("s", "cy"), :host))
  expect not is_allowed("bo", current => current.seats.put(("s", "bo"), :host))

  expect is_allowed(each("ann", "bo"), current => current.seats.remove(("s", "bo")))
  expect not is_allowed("cy", current => current.seats.remove(("s", "bo")))
  expect not is_allowed("ann", current => current.seats.remove(("s", "ann")))
}

test "only the people in a shop can change it" {
  expect may_save("ann", game_with(["bo", "bo", "ann"]))
  expect not may_save("cy", game_with(["bo", "bo", "cy"]))
}

test "all that a printer can do to a shop is set lines" {
  expect may_save("ann", game_with(["bo", "bo"]), printed: 2)
  expect not may_save("bo", game_with(["bo", "bo"]), printed: 2)

  var stopped = game_with(["bo", "bo"])
  stopped.call_time()
  expect may_save("ann", stopped) and not may_save("bo", stopped)
}

test "a line is set in its printer's own name, and never changes" {
  expect not may_save("bo", game_with(["bo", "bo", "ann"]))
  expect not may_save("ann", game_with(["bo", "ann"]))
  expect not may_save("ann", game_with(["bo"]))
}

test "a game that has started keeps its setup, and never goes back" {
  expect not may_save("ann", game_with(["bo", "bo"], setup: Setup {
    ..small_setup(),
    page_length: 9,
  }))

  expect not may_save("ann", game_with(["bo", "bo"]), printed: 0)
}

test "only its host can delete a shop" {
  expect is_allowed("ann", current => current.shops.remove("s"))
  expect not is_allowed("bo", current => current.shops.remove("s"))
}

test "a new shop has no lines" {
  shop = Shop { title: "New", code: "OTHER", game: Game(small_setup()) }
  expect is_allowed("cy", current => current.save_shop("t", shop))
  expect not is_allowed("cy", current => current.save_shop("t", Shop {
    ..shop,
    game: game_with(["bo"]),
  }))
}
