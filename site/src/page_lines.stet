// The lines that a shop's latest page has accepted, whether they're printed or still waiting.
import ../../share/letters { Word }
import ../../src/shop_view { ShopView, ShownLine }

// Oldest first.
pub fn all(shop: ShopView) -> List<ShownLine> { shop.printed + shop.waiting }

pub fn used_words(shop: ShopView) -> List<Word> { all(shop).flat_map(line => line.words) }
