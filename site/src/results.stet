// A shop whose match is over.
import icons { Icon }
import ../../src/shop_view { ShopView }
import ./phrases
import ./sheet { Sheets }
import ./standings_panel { StandingsPanel }

pub view Results(shop: ShopView) {
  live lines = shop.earlier.flat_map(page => page.lines) + shop.printed
  live most = @lines.map(line => line.score.total()).max()
  live best = @lines.first_where(line => line.score.total() == @most)

  <div class="floor">
    <div class="bench"><Sheets shop={shop}/></div>
    <div class="wall">
      <section class="panel winner">
        <Icon name={icons.trophy}/>
        <h2>{phrases.match_outcome(shop.printers)}</h2>
        if @best is some(line) {
          <p class="muted">
            "The best line was {line.printer}'s “{line.words.join(" ")}”, for {line.score.total()}."
          </p>
        }
        <div class="row">
          <a class="button primary" href="/shops/{shop.id}/again">"Host a rematch"</a>
          <button on.click={Window.print()}><Icon name={icons.printer}/>"Take a paper copy"</button>
        </div>
      </section>
      <StandingsPanel shop={shop}/>
    </div>
  </div>
}
