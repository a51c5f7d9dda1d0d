// A shop is one match, and the place where its printers meet.
//
// A call or a view names a page by its number, so there `page` is an Int.
import server/store
import ../share/letters { Letter }
import ../share/plan { Title }
import ../share/setup { PageCount, Setup, Supply }
import ../share/stage { Stage }
import ../share/type_case { SupplyChange }
import ./page { Page }
import ./refusals { Refusal }

pub data Shop {
  title: Title,
  code: Text,
  page_count: PageCount = 1,
  earlier: List<Page> = [],
  latest: Page,               // the latest page to have started, or else the first
  next_setup: Setup? = none,  // if the host has changed it in this break
  is_ended_early: Bool = false,
  supply_changes: List<SupplyChange> = [],  // the latest, oldest first
}

// Saved shops have this field under its first name.
pub Shop is store.Row { latest as "game" }

// Shops are kept in memory, and a host may change a supply any number of times.
const most_changes_kept = 100

// The number of the latest page, counting from 1. In a break, that's the one just finished.
pub fn Shop.page_number(self) -> Int { @earlier.size + 1 }

pub fn Shop.stage(self) -> Stage {
  claim if @latest.stage() is :over {
    result == if @is_ended_early or @earlier.size + 1 >= @page_count { :over } else { :on_break }
  } else {
    result == @latest.stage()
  }

  stage = @latest.stage()
  if stage is :over and @page_number() < @page_count and not @is_ended_early {
    :on_break
  } else {
    stage
  }
}

// The setup for the pages to come.
pub fn Shop.coming_setup(self) -> Setup { @next_setup else @latest.setup }

// A request says which page it's meant for, since it may arrive when another has begun.
pub fn Shop.check_page(self, page: Int) {
  if page != @page_number() { fail Refusal.other_page(@page_number()) }
}

fn Shop.check_break(self) {
  match @stage() {
    :on_break => {}
    :preparing => fail Refusal.not_started
    :playing | :last_call => fail Refusal.page_unfinished
    :over => fail Refusal.match_over
  }
}

pub fn Shop.change_setup(edit self, setup: Setup, page_count: PageCount) {
  claim succeeds
    == (old @stage() is :preparing or (old @stage() is :on_break and page_count == old @page_count))

  if @stage() is :on_break {
    if page_count != @page_count { fail Refusal.page_count_fixed }
    @next_setup = setup
  } else {
    @latest.change_setup(setup)
    @page_count = page_count
  }
}

// The change is kept for its notice, since a tab that only compared supplies would miss one that
// was soon undone.
pub fn Shop.change_supply(edit self, letter: Letter, supply: Supply) {
  was = @latest.setup.sorts[letter].supply
  @latest.change_supply(letter, supply)
  if supply == was { return }

  number = (@supply_changes.last()?.number else 0) + 1
  @supply_changes.push(SupplyChange { number, page: @page_number(), letter, was, now: supply })
  if @supply_changes.size > most_changes_kept { _ = @supply_changes.remove(0) }
}

// Starting a page again does nothing, so a second press doesn't start the one after it.
pub fn Shop.start(edit self, page: Int, seated: Int) {
  require seated >= 1

  if page == @page_number() + 1 {
    @check_break()
    next = Page(@coming_setup())
    @earlier.push(replace(edit @latest, next))
    @next_setup = none
  }

  @check_page(page)
  @latest.start(seated)
}

// Ends the match in the break that follows this page.
pub fn Shop.end(edit self, page: Int) {
  @check_page(page)
  @check_break()
  @is_ended_early = true
}

// No match can get stuck, whichever page it's on. Nothing calls this.
pub fn can_be_ended(take shop: Shop) -> Bool fails nothing {
  claim result

  page.finish(edit shop.latest) catch _ { return false }
  if shop.stage() is :on_break {
    shop.end(shop.page_number()) catch _ { return false }
  }

  shop.stage() is :over
}
