// The lines that are waiting for the press, oldest first.
import icons { Icon }
import locale
import widgets/relative_time { RelativeTime }
import ../../share/waiting
import ../../src/press
import ../../src/shop_view { ShopView, ShownLine }
import ./alarm { RefreshAt }
import ./lines { MetalLine }

pub view QueuePanel(shop: ShopView, has_button: Bool) {
  <section class="panel" aria-label="The queue">
    <header>
      <h2>"The queue"</h2>
      if has_button { <NextPrint shop={shop}/> }
    </header>
    if shop.waiting.is_empty() {
      <p class="muted">"No lines are waiting, so all the type is in the case."</p>
    }
    <ol class="queue">
      for line in shop.waiting { <WaitingLine shop={shop} line={line}/> }
    </ol>
  </section>
}

// The button that prints the oldest line, or the time when it will appear.
pub view NextPrint(shop: ShopView) {
  // The key gives each line a button of its own, so that a double click prints only one.
  if shop.waiting.first() is some(oldest) {
    if shop.may_run {
      <PrintButton key={oldest.number} shop_id={shop.id} page={shop.page} line={oldest}/>
    } else {
      <DelayedPrintButton key={oldest.number} shop_id={shop.id} page={shop.page} line={oldest}/>
    }
  }
}

view PrintButton(shop_id: Text, page: Int, line: ShownLine) {
  <button class="primary small" on.click={await Server.press.print(shop_id, page, line.number)}>
    <Icon name={icons.stamp}/>
    "Print line {line.number}"
  </button>
}

// For anyone but the host. The server says when it's time, since this device's clock may be wrong.
view DelayedPrintButton(shop_id: Text, page: Int, line: ShownLine) {
  live may_print = Server.press.may_print(shop_id, page, line.number)
  live due = waiting.ends_at(line.set_at)

  <RefreshAt time={@due}/>
  if @may_print == true {
    <PrintButton shop_id={shop_id} page={page} line={line}/>
  } else {
    <small>"You can print line {line.number} from {locale.moment_time(@due, :medium)}"</small>
  }
}

view WaitingLine(shop: ShopView, line: ShownLine) {
  <li>
    <MetalLine setup={shop.setup} words={line.words} spaces={line.spaces}/>
    <p>
      <span class="byline">
        "Line {line.number}, by {if line.is_mine { "you" } else { line.printer }}, for {line.score.total()}"
      </span>
      <RelativeTime at={line.set_at} is_past={true}/>
    </p>
  </li>
}
