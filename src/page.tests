import ../share/setup { small_setup }
import ../share/type_case { Shortage }

const q = 16

fn started(setup: Setup = small_setup()) -> Page {
  var page = Page(setup)
  page.start(2)
  page
}

fn Page.set(edit self, printer_id: Str, words: [Word], points: Int) {
  @set_line(printer_id, words, points, Moment.epoch(), ["ann", "bo"])
}

test "a waiting line holds its letters until it's printed" {
  var page = started()
  page.set("ann", ["quoin", "ink", "mat"], 64)
  expect page.in_case[q] == 0 and page.in_case['i' - 'a'] == 7 and page.in_case.sum() == 226 - 11
  page.print(1)
  expect page.in_case == type_case.full(small_setup()) and page.waiting().is_empty()
}

test "a line that loses the only q takes nothing, and can be set once the q is back" {
  var page = started()
  page.set("ann", ["quoin", "ink", "mat"], 64)
  before = copy page
  expect page.set("bo", ["quad", "type", "type"], 48) fails Refusal.out_of_sorts([
    Shortage { letter: q, wanted: 1, left: 0 },
  ])
  expect page == before
  page.print(1)
  page.set("bo", ["quad", "type", "type"], 48)
}

test "a line has to fit, and to keep to the list" {
  var page = started()
  expect page.set("ann", ["galley", "press"], 61) fails Refusal.too_short(4)
  expect page.set("ann", ["galley", "press", "ink"], 70) fails Refusal.too_long(1)
  expect page.set("ann", ["quoin", "kin", "mat"], 64) fails Refusal.unlisted("kin")
  expect page.set("ann", [], 0) fails Refusal.too_short(30)
}

test "a line is refused if a rival's has made it worth less" {
  var page = started()
  page.set("ann", ["quoin", "ink", "mat"], 64)
  expect page.set("bo", ["press", "ink", "type"], 50) fails Refusal.worth(41)
  page.print(1)
  expect page.set("bo", ["press", "ink", "type"], 50) fails Refusal.worth(41)
}

test "a printer can't have more than their allowance waiting" {
  var page = started(Setup { ..small_setup(), allowance: 1 })
  page.set("ann", ["quoin", "ink", "mat"], 64)
  expect page.set("ann", ["letterpressmen"], 196) fails Refusal.allowance_used
  page.set("bo", ["letterpressmen"], 196)
  page.print(1)
  page.set("ann", ["letterpressmen"], 0)
}

test "only the oldest line is printed, and only once" {
  var page = started()
  expect page.print(1) fails Refusal.not_next
  page.set("ann", ["quoin", "ink", "mat"], 64)
  page.set("bo", ["letterpressmen"], 196)
  expect page.print(2) fails Refusal.not_next
  page.print(1)
  expect page.print(1) fails Refusal.not_next
  expect page.waiting().map(line => line.printer_id) == ["bo"]
}

test "a page takes lines from its start until the page is full" {
  var page = Page(Setup { ..small_setup(), page_length: 1 })
  expect page.set("ann", ["letterpressmen"], 196) fails Refusal.not_started
  page.start(2)
  page.set("ann", ["letterpressmen"], 196)
  expect page.stage() == :last_call
  expect page.set("bo", ["quoin", "ink", "mat"], 64) fails Refusal.closed
  page.print(1)
  expect page.stage() == :over
}

test "calling time stops new lines, but the queue is still printed" {
  var page = started()
  page.set("ann", ["letterpressmen"], 196)
  page.call_time()
  expect page.set("bo", ["quoin", "ink", "mat"], 64) fails Refusal.closed
  expect page.stage() == :last_call
  page.print(1)
  expect page.stage() == :over
}

test "the setup can change until the page starts, and the case follows it" {
  var page = Page(small_setup()), richer = small_setup()
  richer.sorts[q].supply = 5
  page.change_setup(richer)
  expect page.in_case[q] == 5
  page.start(2)
  expect page.change_setup(small_setup()) fails Refusal.already_started
}

test "the share is the lines over the people seated, rounded down, and is fixed at the start" {
  (seated, share) = each((1, 7), (2, 3), (3, 2), (7, 1), (8, 1))
  var page = Page(Setup { ..small_setup(), page_length: 7, is_shared: true })
  page.start(seated)
  page.start(5)
  expect page.share == share and started().share is none
}
