// What the browser tells a printer before they send a line. src/shop_view.stet proves that it
// agrees with the server.
import ./letters { Word }
import ./setup { Setup }
import ./spacing
import ./type_case { Counts }

// Says why the server would refuse this line, or none if it's ready. The browser only asks while
// the page is in play, and about listed words. `lines_waiting` counts this printer's own, and
// `is_held` says that their share is holding them back.
pub fn obstacle_to(
  setup: Setup,
  in_case: Counts,
  lines_waiting: Int,
  is_held: Bool,
  words: [Word],
) -> Text? {
  if words.is_empty() { return "Pick words from the list until they fill the line." }

  (missing, miss) = (type_case.shortages(in_case, words), miss_of(setup, words))
  if not missing.is_empty() {
    also = if miss is some(distance) { " It's also {distance}" } else { "" }
    return "Out of sorts: this needs {type_case.describe(missing)} than the case has.{also}"
  }

  if miss is not none { return miss }

  if is_held { return "It fits, but you've had your share of this page." }
  if lines_waiting < setup.allowance { return none }
  "It fits. You can send it once one of your waiting lines has been printed."
}

// Says how far a line is from fitting, or none if it fits.
fn miss_of(setup: Setup, words: [Word]) -> Text? {
  match spacing.justify(setup, words) {
    :too_short(by) => "{by.with_noun("unit", "units")} short, even with the widest spaces."
    :too_long(by) => "{by.with_noun("unit", "units")} too long, even with the narrowest spaces."
    :fits(_) => none
  }
}
