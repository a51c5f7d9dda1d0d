// The page that the shop is printing.
import ../../src/shop_view { ShopView }
import ./lines { InkLine }

pub view Sheet(shop: ShopView) {
  <section class="sheet" aria-label="The page">
    <h2>{shop.title}</h2>
    <ol>
      for line in shop.printed {
        <li>
          <InkLine setup={shop.setup} words={line.words} spaces={line.spaces}/>
          <small class="credit"><span>{line.printer}</span> <b>" {line.score.total()}"</b></small>
        </li>
      }
    </ol>
    <p class="progress">{progress(shop)}</p>
  </section>
}

fn progress(shop: ShopView) -> Text {
  printed = shop.printed.size
  if shop.stage is :over { return "Finished in {printed.with_noun("line", "lines")}" }
  if printed == 0 { return "Printed lines will appear here" }
  "{printed} of {shop.setup.page_length} lines printed"
}
