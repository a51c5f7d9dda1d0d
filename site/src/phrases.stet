// Wording that several screens share.
import ../../share/setup { Setup }
import ../../share/wording
import ../../src/shop_view { Printer, ShopView }

pub fn space_range(setup: Setup) -> Text {
  (least, most) = (setup.min_space, setup.max_space)
  if least == most { "{least}" } else { "{least} to {most}" }
}

// The screen's word for what a call of time ends. It calls a match of one page a "game".
pub fn page_noun(shop: ShopView) -> Text {
  if shop.page_count == 1 { "game" } else { "page" }
}

pub fn printer_label(printer: Printer) -> Text {
  if printer.is_me { return "{printer.name} (you)" }
  if printer.has_left { return "{printer.name} (left)" }
  if printer.is_host { "{printer.name} (host)" } else { printer.name }
}

pub fn match_outcome(printers: [Printer]) -> Text {
  winners = printers.filter(printer => printer.place == 1 and printer.points > 0)
  first = winners.first() else return "Nobody scored"
  announce(winners, "", first.points)
}

pub fn page_outcome(printers: [Printer], page: Int) -> Text {
  most = printers.map(printer => printer.points_by_page[page - 1]).max() else 0
  if most == 0 { return "Nobody scored on page {page}" }
  announce(
    printers.filter(printer => printer.points_by_page[page - 1] == most),
    " page {page}",
    most,
  )
}

fn announce(winners: [Printer], prize: Str, points: Int) -> Text {
  names = wording.listed(winners.map(printer => printer.name))
  verb = if winners.size == 1 { "won" } else { "tied" }
  "{names} {verb}{prize} with {points.with_noun("point", "points")}"
}
