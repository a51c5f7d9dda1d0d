// The shop's invitation, and the people who have taken it up.
import avatar { Avatar }
import browser
import icons { Icon }
import widgets/dialog
import widgets/toasts
import ../../share/names
import ../../src/seats
import ../../src/shop_view { Printer, ShopView }
import ./phrases

pub view Roster(shop: ShopView) {
  fn copy_link() {
    if await Clipboard.write("{window.origin}/join/{shop.code}") {
      toasts.show("The link has been copied.", kind: :success)
    } else {
      toasts.show("The link couldn't be copied. Pass on the code instead.", kind: :warning)
    }
  }

  <div class="roster">
    if shop.stage.lets_people_join() {
      <p class="muted">"Anyone who has this code can join."</p>
      <div class="row">
        <output class="code" aria-label="Invitation code">{shop.code}</output>
        <div class="row end">
          <button on.click={await copy_link()}><Icon name={icons.link}/>"Copy link"</button>
          if shop.may_run {
            <button on.click={@question = :new_code(shop.id)}>"New code"</button>
          }
        </div>
      </div>
    } else {
      <p class="muted">"The game is over, so nobody else can join."</p>
    }
    <ul class="list">
      for printer in shop.printers if not printer.has_left {
        <PrinterRow shop={shop} printer={printer}/>
      }
    </ul>
  </div>
}

view PrinterRow(shop: ShopView, printer: Printer) {
  <li>
    <Avatar name={names.bare(printer.name)}/>
    <div class="name">{phrases.printer_label(printer)}</div>
    if shop.may_run and not printer.is_host {
      <button
        class="ghost small"
        aria-label="Remove {printer.name}"
        on.click={@question = :removal(shop.id, printer)}
      >
        "Remove"
      </button>
    }
  </li>
}

type Question = removal(shop_id: Text, printer: Printer) | new_code(shop_id: Text)

var question: Question? = none

// A question that a press asks, even through an action, is declined once its row or panel has gone.
// So this task asks them, or a printer could take theirs away by leaving.
task ask {
  run while @question is not none

  match @question {
    some(:removal(shop_id, printer)) => dismiss(shop_id, printer)
    some(:new_code(shop_id)) => replace_code(shop_id)
    none => {}
  }

  @question = none
}

action dismiss(shop_id: Text, printer: Printer) {
  overlap if running

  detail = "Their lines stay, and the shop gets a new code."
  if await dialog.confirm(
    "Remove {printer.name}?",
    detail: detail,
    accept: "Remove",
    is_destructive: true,
  ) {
    await Server.seats.dismiss(shop_id, printer.id)
  }
}

action replace_code(shop_id: Text) {
  overlap if running

  detail = "The old code and its link will stop working. Everyone who is here keeps their seat."
  if await dialog.confirm("Replace the code?", detail: detail, accept: "Replace") {
    await Server.seats.replace_code(shop_id)
  }
}
