// The shop's invitation, and the people who have taken it up.
import avatar { Avatar }
import browser
import icons { Icon }
import widgets/dialog
import widgets/toasts
import ../../src/seats
import ../../src/shop_view { Printer, ShopView }
import ./standings_panel

pub view Roster(shop: ShopView) {
  fn copy_link() {
    if await Clipboard.write("{window.origin}/join/{shop.code}") {
      toasts.show("The link has been copied.", kind: :success)
    } else {
      toasts.show("The link couldn't be copied. Pass on the code instead.", kind: :warning)
    }
  }

  <div class="roster">
    if shop.stage.lets_people_join() {
      <p class="muted">"Anyone who has this code can join."</p>
      <div class="row">
        <output class="code" aria-label="Invitation code">{shop.code}</output>
        <button class="end" on.click={await copy_link()}>
          <Icon name={icons.link}/>"Copy link"
        </button>
      </div>
    } else {
      <p class="muted">"The game is over, so nobody else can join."</p>
    }
    <ul class="list">
      for printer in shop.printers if not printer.has_left {
        <PrinterRow shop={shop} printer={printer}/>
      }
    </ul>
  </div>
}

view PrinterRow(shop: ShopView, printer: Printer) {
  <li>
    <Avatar name={printer.name}/>
    <div class="name">{standings_panel.label(printer)}</div>
    if shop.may_run and not printer.is_host {
      <button class="ghost small" aria-label="Remove {printer.name}" on.click={@removal = Removal { shop_id: shop.id, printer }}>
        "Remove"
      </button>
    }
  </li>
}

data Removal { shop_id: Text, printer: Printer }

// The one that the host is being asked about.
var removal: Removal? = none

// If a printer's row asked this, they could take the question away by leaving.
task confirm_removal {
  run while @removal is not none

  Removal { shop_id, printer } = @removal else return
  is_agreed = await dialog.confirm(
    "Remove {printer.name}?",
    detail: "Their lines stay, and the shop gets a new code.",
    accept: "Remove",
    is_destructive: true,
  )

  if is_agreed { dismiss(shop_id, printer.id) }
  @removal = none
}

action dismiss(shop_id: Text, printer_id: Text) {
  overlap if running

  await Server.seats.dismiss(shop_id, printer_id)
}
