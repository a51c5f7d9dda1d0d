// Pressing "Sign out", which erases that person's unsaved words from the device.
//
// Stet's `erase_unsent_at_sign_out` would also erase them when a sign-in ends by itself. So it's
// off, and this file erases the plans that drafts.Autosave keeps in the account's `:unsent`.
import calls { Call }
import ./unsent

var is_signing_out = false

pub fn sign_out() {
  @is_signing_out = true
  erase_plans()
  unsent.erase_lines_of(Call.me())
  Server.sign_out("/")
}

// A sign-out waits for a plan that's being sent, which is stored again if it's refused.
task erase_late_plans {
  await calls.at_sign_out(() => if @is_signing_out { erase_plans() })
}

// drafts.discard would leave one that's being sent.
fn erase_plans() {
  for key in Storage.keys(:unsent) { _ = Storage.set(:unsent, key, none) }
}
