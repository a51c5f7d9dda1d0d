// The first screen, which lists the shops that someone is in.
import ../../src/shops
import ./layout { Shell }

view HomeScreen() at "/" in Shell {
  live my_shops = await Server.shops.mine()

  <main class="flow">
    <h1>"Your shops"</h1>
    if @my_shops.is_empty() { <p class="empty">"You aren't in any shop yet."</p> }
    <ul class="list">
      for shop in @my_shops { <li>{shop.title}</li> }
    </ul>
  </main>
}
