// A shop, as its host and its printers see it.
import ../../src/shop_view
import ./layout { Shell }

view ShopScreen(id: Text) at "/shops/{id}" in Shell {
  live shop = await Server.shop_view.get(id)

  <title>{@shop.title}</title>
  <main class="flow"><h1>{@shop.title}</h1></main>
}
