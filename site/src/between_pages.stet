// A shop in a break, with a page finished and more to come.
import icons { Icon }
import widgets/dialog
import ../../src/press
import ../../src/shop_view { ShopView }
import ./phrases
import ./setup_summary { ListedWords, Terms }
import ./sheet { Sheets }
import ./standings_panel { StandingsPanel }

pub view BetweenPages(shop: ShopView) {
  live setup = shop.next_setup else shop.setup
  live next = shop.page + 1

  fn end_match() {
    page = shop.page  // Another may have begun by the time that they answer.
    detail = "No more pages will be played, and the totals so far decide the winner."
    if await dialog.confirm("End the match here?", detail: detail, accept: "End it") {
      await Server.press.end_match(shop.id, page)
    }
  }

  <div class="floor">
    <div class="bench">
      <section class="panel">
        <header>
          <h2 class="page-winner">
            <Icon name={icons.trophy}/>{phrases.page_outcome(shop.printers, shop.page)}
          </h2>
          if shop.may_run {
            <div class="row">
              <button on.click={await end_match()}>"End the match"</button>
              <a class="button" href="/shops/{shop.id}/setup">"Change the setup"</a>
              <button class="primary" on.click={await Server.press.start(shop.id, @next)}>
                "Start page {@next}"
              </button>
            </div>
          } else {
            <p class="muted">"Waiting for the host to start page {@next}"</p>
          }
        </header>
      </section>
      <Sheets shop={shop}/>
    </div>
    <div class="wall">
      <StandingsPanel shop={shop}/>
      <section class="panel after-wall">
        <h2>"Page {@next} is next"</h2>
        <Terms setup={@setup} page_count={shop.page_count}/>
      </section>
      <ListedWords setup={@setup}/>
    </div>
  </div>
}
