// A shop before its match starts, while the printers gather.
import ../../src/press
import ../../src/shop_view { ShopView }
import ./case_panel { CasePanel }
import ./how_to_play { HowToPlay }
import ./roster { Roster }
import ./setup_summary { ListedWords, Terms }

pub view Lobby(shop: ShopView) {
  live setup = shop.setup

  <div class="floor">
    <div class="bench">
      <section class="panel">
        <header>
          if shop.may_run {
            <h2>"Invite your rivals, and start when they're here"</h2>
            <div class="row">
              <a class="button" href="/shops/{shop.id}/setup">"Change the setup"</a>
              <button class="primary" on.click={await Server.press.start(shop.id, 1)}>
                "Start the game"
              </button>
            </div>
          } else {
            <h2>"Waiting for the host to start"</h2>
          }
        </header>
        <Terms setup={@setup} page_count={shop.page_count}/>
      </section>
      <section class="panel after-wall"><h2>"How to play"</h2><HowToPlay/></section>
      <ListedWords setup={@setup}/>
    </div>
    <div class="wall">
      <section class="panel"><h2>"Printers"</h2><Roster shop={shop}/></section>
      <CasePanel shop={shop} unsent_words={[]}/>
    </div>
  </div>
}
