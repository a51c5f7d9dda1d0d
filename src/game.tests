import ../share/setup { small_setup }
import ../share/type_case { Shortage }

const q = 16

fn started(setup: Setup = small_setup()) -> Game {
  var game = Game(setup)
  game.start(2)
  game
}

fn Game.set(edit self, printer_id: Str, words: [Word], points: Int) {
  @set_line(printer_id, words, points, Moment.epoch(), ["ann", "bo"])
}

test "a waiting line holds its letters until it's printed" {
  var game = started()
  game.set("ann", ["quoin", "ink", "mat"], 64)
  expect game.in_case[q] == 0 and game.in_case['i' - 'a'] == 7 and game.in_case.sum() == 226 - 11
  game.print(1)
  expect game.in_case == type_case.full(small_setup()) and game.waiting().is_empty()
}

test "a line that loses the only q takes nothing, and can be set once the q is back" {
  var game = started()
  game.set("ann", ["quoin", "ink", "mat"], 64)
  before = copy game
  expect game.set("bo", ["quad", "type", "type"], 48) fails Refusal.out_of_sorts([
    Shortage { letter: q, wanted: 1, left: 0 },
  ])
  expect game == before
  game.print(1)
  game.set("bo", ["quad", "type", "type"], 48)
}

test "a line has to fit, and to keep to the list" {
  var game = started()
  expect game.set("ann", ["galley", "press"], 61) fails Refusal.too_short(4)
  expect game.set("ann", ["galley", "press", "ink"], 70) fails Refusal.too_long(1)
  expect game.set("ann", ["quoin", "kin", "mat"], 64) fails Refusal.unlisted("kin")
  expect game.set("ann", [], 0) fails Refusal.too_short(30)
}

test "a line is refused if a rival's has made it worth less" {
  var game = started()
  game.set("ann", ["quoin", "ink", "mat"], 64)
  expect game.set("bo", ["press", "ink", "type"], 50) fails Refusal.worth(41)
  game.print(1)
  expect game.set("bo", ["press", "ink", "type"], 50) fails Refusal.worth(41)
}

test "a printer can't have more than their allowance waiting" {
  var game = started(Setup { ..small_setup(), allowance: 1 })
  game.set("ann", ["quoin", "ink", "mat"], 64)
  expect game.set("ann", ["letterpressmen"], 196) fails Refusal.allowance_used
  game.set("bo", ["letterpressmen"], 196)
  game.print(1)
  game.set("ann", ["letterpressmen"], 0)
}

test "only the oldest line is printed, and only once" {
  var game = started()
  expect game.print(1) fails Refusal.not_next
  game.set("ann", ["quoin", "ink", "mat"], 64)
  game.set("bo", ["letterpressmen"], 196)
  expect game.print(2) fails Refusal.not_next
  game.print(1)
  expect game.print(1) fails Refusal.not_next
  expect game.waiting().map(line => line.printer_id) == ["bo"]
}

test "a game takes lines from its start until the page is full" {
  var game = Game(Setup { ..small_setup(), page_length: 1 })
  expect game.set("ann", ["letterpressmen"], 196) fails Refusal.not_started
  game.start(2)
  game.set("ann", ["letterpressmen"], 196)
  expect game.stage() == :last_call
  expect game.set("bo", ["quoin", "ink", "mat"], 64) fails Refusal.closed
  game.print(1)
  expect game.stage() == :over
}

test "calling time stops new lines, but the queue is still printed" {
  var game = started()
  game.set("ann", ["letterpressmen"], 196)
  game.call_time()
  expect game.set("bo", ["quoin", "ink", "mat"], 64) fails Refusal.closed
  expect game.stage() == :last_call
  game.print(1)
  expect game.stage() == :over
}

test "the setup can change until the game starts, and the case follows it" {
  var game = Game(small_setup()), richer = small_setup()
  richer.sorts[q].supply = 5
  game.change_setup(richer)
  expect game.in_case[q] == 5
  game.start(2)
  expect game.change_setup(small_setup()) fails Refusal.already_started
}

test "the share is the lines over the people seated, rounded down, and is fixed at the start" {
  (seated, share) = each((1, 7), (2, 3), (3, 2), (7, 1), (8, 1))
  var game = Game(Setup { ..small_setup(), page_length: 7, is_shared: true })
  game.start(seated)
  game.start(5)
  expect game.share == share and started().share is none
}
