// These tests break each rule in `State.rules` on purpose. The mutations never do, so nothing else
// would notice if a rule were weakened or removed.

import ../share/setup { small_setup }

// Ann hosts the shop "s", and Bo is a printer there.
fn sample_state() -> State {
  var sample = State {}
  sample.save_shop("s", Shop { title: "Shop", code: "CODE", game: Game(small_setup()) })
  sample.seats.put(("s", "ann"), :host)
  sample.seats.put(("s", "bo"), :printer)
  sample
}

fn is_allowed(user_id: Str, role: Int = 0, make_edit: fn(edit State)) -> Bool {
  before = sample_state()
  var after = copy before, tx = saved_state.fake_tx(user_id, Moment.epoch(), role)
  make_edit(edit after)
  saved_state.run_rules(before, after, edit tx)
  tx.broken_rule is none
}

test "only staff can set someone else's name" {
  expect is_allowed("ann", current => current.names.put("ann", "Ann"))
  expect not is_allowed("bo", current => current.names.put("ann", "Ann"))
  expect is_allowed("bo", Role.staff.rank(), current => current.names.put("ann", "Ann"))
}

test "people seat themselves, and only a shop's founder is its host" {
  expect is_allowed("cy", current => current.seats.put(("s", "cy"), :printer))
  expect not is_allowed("ann", current => current.seats.put(("s", "cy"), :printer))
  expect not is_allowed("cy", current => current.seats.put(("s", "cy"), :host))
  expect not is_allowed("bo", current => current.seats.put(("s", "bo"), :host))
}
