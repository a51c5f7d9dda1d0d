// The lines that are waiting for the press, oldest first.
import icons { Icon }
import widgets/relative_time { RelativeTime }
import ../../src/press
import ../../src/shop_view { ShopView, ShownLine }
import ./lines { MetalLine }

pub view QueuePanel(shop: ShopView) {
  <section class="panel" aria-label="The queue">
    <header>
      <h2>"The queue"</h2>
      // The key gives each line a button of its own, so that a double click prints only one.
      if shop.may_run and shop.waiting.first() is some(oldest) {
        <button
          key={oldest.number}
          class="primary small"
          on.click={await Server.press.print(shop.id, oldest.number)}
        >
          <Icon name={icons.stamp}/>
          "Print line {oldest.number}"
        </button>
      } else if not shop.waiting.is_empty() {
        <small>"The host prints the oldest"</small>
      }
    </header>
    if shop.waiting.is_empty() {
      <p class="muted">"No lines are waiting, so all the type is in the case."</p>
    }
    <ol class="queue">
      for line in shop.waiting { <WaitingLine shop={shop} line={line}/> }
    </ol>
  </section>
}

view WaitingLine(shop: ShopView, line: ShownLine) {
  <li>
    <MetalLine setup={shop.setup} words={line.words} spaces={line.spaces}/>
    <p>
      <span class="byline">
        "Line {line.number}, by {if line.is_mine { "you" } else { line.printer }}, for {line.score.total()}"
      </span>
      <RelativeTime at={line.set_at} is_past={true}/>
    </p>
  </li>
}
