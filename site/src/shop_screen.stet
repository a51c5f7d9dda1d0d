// A shop, as its host and its printers see it.
import widgets/tooltips
import ../../src/shop_view { ShopView }
import ./case_panel { CasePanel }
import ./layout { Shell }
import ./queue_panel { QueuePanel }
import ./sheet { Sheet }
import ./standings_panel { StandingsPanel }

view ShopScreen(id: Text) at "/shops/{id}" in Shell {
  live shop = await Server.shop_view.get(id)

  <title>{@shop.title}</title>
  <main class="shop">
    <h1>{@shop.title}</h1>
    <Floor shop={@shop}/>
  </main>
  <tooltips.Tooltips/>
}

view Floor(shop: ShopView) {
  <div class="floor">
    <div class="bench"><Sheet shop={shop}/></div>
    <div class="wall">
      <CasePanel shop={shop} line={[]}/>
      <QueuePanel shop={shop}/>
      <StandingsPanel shop={shop}/>
    </div>
  </div>
}
