// The notices of what happens in a shop while a printer has it open.
import tab
import widgets/toasts
import ../../share/letters
import ../../src/shop_view { ShopView }

// Draws nothing. A toast lasts five seconds, seen or not, and a fourth replaces the first. So
// notices wait until they can be seen, and are spaced out.
pub view Announcer(shop: ShopView) {
  live is_in_sight = tab.visible and not Server.session_ended
  var told_line = (shop.page, shop.printed.size)
  live next_line =
    shop.printed.first_where(it => it.is_mine and (shop.page, it.number) > @told_line)
  var told_change = shop.supply_changes.last()?.number else 0
  live next_change = shop.supply_changes.first_where(it => it.number > @told_change)

  // The printed lines may be scrolled out of sight, so a printer is told when theirs joins them.
  task announce_lines {
    run while @is_in_sight

    loop {
      await until @next_line is not none
      line = @next_line else continue
      toasts.show(
        "Line {line.number} is printed, and you've banked {line.score.total()}.",
        kind: :success,
      )
      @told_line = (shop.page, line.number)
      await sleep(2s)
    }
  }

  task announce_supply {
    run while @is_in_sight

    loop {
      await until @next_change is not none
      change = @next_change else continue
      when = if change.page == shop.page { "" } else { " on page {change.page}" }
      toasts.show(
        "The supply of {letters.name(change.letter)} went from {change.was} to {change.now}{when}"
      )
      @told_change = change.number
      await sleep(2s)
    }
  }
}
