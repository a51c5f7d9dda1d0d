// The pages that the shop has printed, and the one that it's printing.
import ../../share/setup { Setup }
import ../../src/shop_view { ShopView, ShownLine }
import ./lines { InkLine }

// While a page is under way it comes first, since that's the one to watch.
pub view Sheets(shop: ShopView) {
  live is_finished = shop.stage is :on_break | :over

  if not @is_finished { <LatestSheet shop={shop} is_finished={false}/> }
  for page in shop.earlier {
    <Sheet heading="Page {page.number}" setup={page.setup} lines={page.lines} is_finished={true}/>
  }
  if @is_finished { <LatestSheet shop={shop} is_finished={true}/> }
}

// A shop can be renamed in a break, so its name only heads a page that has none after it.
view LatestSheet(shop: ShopView, is_finished: Bool) {
  <Sheet
    heading={if shop.page_count == 1 { "{shop.title}" } else { "Page {shop.page}" }}
    label={if shop.page_count == 1 { "The page" } else { none }}
    setup={shop.setup}
    lines={shop.printed}
    is_finished={is_finished}
  />
}

view Sheet(
  heading: Text,
  setup: Setup,
  lines: [ShownLine],
  is_finished: Bool,
  label: Text? = none,
) {
  <section class="sheet" aria-label={label else heading}>
    <h2>{heading}</h2>
    <ol>
      for line in lines {
        <li>
          <InkLine setup={setup} words={line.words} spaces={line.spaces}/>
          <small class="credit"><span>{line.printer}</span> <b>" {line.score.total()}"</b></small>
        </li>
      }
    </ol>
    <p class="progress">{progress(lines.size, setup.page_length, is_finished)}</p>
  </section>
}

fn progress(printed: Int, page_length: Int, is_finished: Bool) -> Text {
  if is_finished { return "Finished in {printed.with_noun("line", "lines")}" }
  if printed == 0 { return "Printed lines will appear here" }
  "{printed} of {page_length} lines printed"
}
