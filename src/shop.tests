import bytes
import codec
import ../share/letters { Word }
import ../share/plan { pairs_plan }
import ../share/type_case

fn Shop.set(edit self, words: [Word], points: Int) {
  @latest.set_line("bo", words, points, Moment.epoch(), ["ann", "bo"])
}

// Bo has set one line on page 1, and time has been called.
fn at_last_call(page_count: PageCount) -> Shop {
  setup = pairs_plan(q_supply: 9, is_shared: false).to_setup()
  var shop = Shop { title: "Shop", code: "CODE", page_count, latest: Page(setup) }
  shop.start(1, 2)
  shop.set(["ink", "mat"], 18)
  shop.latest.call_time()
  shop
}

fn after_page_one(page_count: PageCount) -> Shop {
  var shop = at_last_call(page_count)
  shop.latest.print(1)
  shop
}

test "a break follows each page but the last, and a new page begins afresh" {
  var shop = after_page_one(2)
  first = copy shop.latest
  expect shop.stage() is :on_break and shop.page_number() == 1
  shop.start(2, 2)
  expect shop.stage() is :playing and shop.page_number() == 2 and shop.earlier == [first]
  expect shop.latest.lines.is_empty() and shop.latest.in_case == type_case.full(first.setup)
  shop.set(["ink", "mat"], 18)
  shop.latest.call_time()
  shop.latest.print(1)
  expect shop.stage() is :over and after_page_one(1).stage() is :over
  expect shop.start(3, 2) fails Refusal.match_over
}

test "a page has to be printed before the next starts, or the match is ended" {
  var shop = at_last_call(3)
  expect shop.start(2, 2) fails Refusal.page_unfinished
  expect shop.end(1) fails Refusal.page_unfinished
  shop.latest.print(1)
  expect shop.end(each(0, 2)) fails Refusal.other_page(1)
  shop.end(1)
  expect shop.stage() is :over
  expect shop.start(2, 2) fails Refusal.match_over
}

test "a late start or call of time changes nothing in a break" {
  var shop = after_page_one(3)
  shop.start(2, 2)
  for points in [18, 0, 0, 0] {
    shop.set(["ink", "mat"], points)
    shop.latest.print(shop.latest.lines.size)
  }

  before = copy shop
  shop.start(2, 2)
  shop.latest.call_time()
  expect shop.start(each(1, 4), 2) fails Refusal.other_page(2)
  expect shop == before and shop.stage() is :on_break
}

test "a change in a break is for the pages to come, and can't be to their number" {
  var shop = after_page_one(3)
  wider = Setup { ..shop.latest.setup, line_width: 20 }
  expect shop.change_setup(wider, 4) fails Refusal.page_count_fixed
  shop.change_setup(wider, 3)
  expect shop.latest.setup.line_width == 16
  for page in 2..=3 {
    shop.start(page, 2)
    expect shop.latest.setup == wider
    expect shop.change_setup(wider, 3) fails Refusal.already_started
    shop.latest.call_time()
  }

  expect shop.earlier.map(page => page.setup.line_width) == [16, 20]
}

test "a shop keeps its latest 100 changes of supply, and goes on counting them" {
  var shop = after_page_one(2)
  shop.start(2, 2)
  for number in 1..=150 { shop.change_supply(0, Supply(number % 100)) }
  shop.change_supply(0, 50)
  expect shop.supply_changes.map(it => it.number) == List.filled_by(100, at => 51 + at)
  expect shop.supply_changes.last()
    == SupplyChange { number: 150, page: 2, letter: 0, was: 49, now: 50 }
}

// The last build to have no matches wrote this row. Bo has one line printed and one waiting.
const old_row = """
  836c2d4e95c595494f6c6420507265737386c801de4a4a500a66d8c702d5581a08090908080909090909090909080908
  080909090809090909090187f40b670e7011254b2d7aeae53df60210040404b81a02baef98fb09020902090209020902
  0902090209020902090209020902090209020902090209020902090209020902090209020902090209026543696e6b43
  6d61744370656e4471756164447479706500a205ba42ee684ca0a5cb3df682cf2fbec4001200410442626f6243696e6b
  436d617482cf2fbec400181900410242626f624370656e44717561640144434f4445
  """

test "a shop that was saved before there were matches has one page, and plays as it did" {
  row = codec.from_hex(old_row.replace("\n", "")) else panic("it's hex")
  var shop = bytes.read_row<Shop>(row) else panic("the old row can't be read")
  expect (shop.title, shop.page_number(), shop.page_count, shop.stage())
    == ("Old Press", 1, 1, :playing)
  expect shop.latest.share is none and not shop.latest.setup.is_shared
  expect shop.latest.printed == 1 and shop.latest.lines.map(line => line.score.total()) == [18, 25]
  expect shop.latest.lines.map(line => line.words.join(" ")) == ["ink mat", "pen quad"]
  expect shop.supply_changes.is_empty()
  shop.set(["ink", "type"], 16)
  shop.set(["mat", "ink"], 0)
  for number in 2..=4 { shop.latest.print(number) }
  expect shop.stage() is :over
}
