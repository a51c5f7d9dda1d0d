// A shop whose match is over.
import icons { Icon }
import ../../share/wording
import ../../src/shop_view { Printer, ShopView }
import ./sheet { Sheets }
import ./standings_panel { StandingsPanel }

pub view Results(shop: ShopView) {
  live lines = shop.earlier.flat_map(page => page.lines) + shop.printed
  live most = @lines.map(line => line.score.total()).max()
  live best = @lines.first_where(line => line.score.total() == @most)

  <div class="floor">
    <div class="bench"><Sheets shop={shop}/></div>
    <div class="wall">
      <section class="panel winner">
        <Icon name={icons.trophy}/>
        <h2>{outcome(shop.printers)}</h2>
        if @best is some(line) {
          <p class="muted">
            "The best line was {line.printer}'s “{line.words.join(" ")}”, for {line.score.total()}."
          </p>
        }
        <div class="row">
          <a class="button primary" href="/shops/{shop.id}/again">"Host a rematch"</a>
          <button on.click={Window.print()}><Icon name={icons.printer}/>"Take a paper copy"</button>
        </div>
      </section>
      <StandingsPanel shop={shop}/>
    </div>
  </div>
}

pub fn outcome(printers: [Printer]) -> Text {
  winners = printers.filter(printer => printer.place == 1 and printer.points > 0)
  first = winners.first() else return "Nobody scored"
  announce(winners, "", first.points)
}

pub fn page_outcome(printers: [Printer], page: Int) -> Text {
  most = printers.map(printer => printer.points_by_page[page - 1]).max() else 0
  if most == 0 { return "Nobody scored on page {page}" }
  announce(
    printers.filter(printer => printer.points_by_page[page - 1] == most),
    " page {page}",
    most,
  )
}

fn announce(winners: [Printer], prize: Str, points: Int) -> Text {
  names = wording.listed(winners.map(printer => printer.name))
  verb = if winners.size == 1 { "won" } else { "tied" }
  "{names} {verb}{prize} with {points.with_noun("point", "points")}"
}
