// Unsaved words wait on the device for whoever typed them, until that person signs out.
//
// Stet's `erase_unsent_at_sign_out` would also erase them when a sign-in ends by itself, and an
// account's `:session` goes when someone else signs in. So plans are in the account's `:unsent`,
// lines are in `:tab` under the account's id, and erasing both is left to this file.
import calls { Call }
import ../../src/shop_view { ShopView }

// One tab can't reach another's lines. So a key has its account's number of sign-outs, by which
// each tab can tell that the line has to go.
pub fn line_key(shop: ShopView) -> Text {
  // Call.me isn't there when the server draws the screen.
  me = shop.printers.first_where(printer => printer.is_me) else panic("a viewer has a seat")
  "line/{me.id}/{sign_outs(me.id)}/{shop.id}"
}

fn sign_outs(account: Str) -> Int { Storage.get(:device, "sign-outs/{account}")?.to_int() else 0 }

var is_signing_out = false

pub fn sign_out() {
  @is_signing_out = true
  erase_plans()
  _ = Storage.set(:device, "sign-outs/{Call.me()}", "{sign_outs(Call.me()) + 1}")
  erase_old_lines()
  Server.sign_out("/")
}

// A sign-out waits for a plan that's being sent, which is stored again if it's refused.
task erase_late_plans {
  await calls.at_sign_out(() => if @is_signing_out { erase_plans() })
}

// The other tabs are loaded afresh at a sign-out.
task erase_on_load { erase_old_lines() }

// drafts.discard would leave one that's being sent.
fn erase_plans() {
  for key in Storage.keys(:unsent) { _ = Storage.set(:unsent, key, none) }
}

fn erase_old_lines() {
  for key in Storage.keys(:tab) {
    ["line", account, count, _] = key.split('/').list() else continue
    if count != "{sign_outs(account)}" { _ = Storage.set(:tab, key, none) }
  }
}
