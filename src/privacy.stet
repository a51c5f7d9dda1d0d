// Proves that a shop makes no difference to what someone with no seat there is sent. Nothing calls
// this code. Add a proof for each new query that reads a shop.
//
// Each proof asks twice, and in between `other` takes the shop's place, or if that's none, the shop
// is removed. The user's role plays no part, so this goes for admins too.
import server/backend { Now, User }
import ./access
import ./press
import ./shop { Shop }
import ./shop_view
import ./shops
import ./state { State }

pub fn view_hides_shop(
  edit db: State,
  user: User,
  asked_id: Text,
  id: Str,
  other: Shop?,
) -> ProofOnly<Bool> fails nothing {
  claim result

  if db.seats.has((id, user.id)) { return proof_only(true) }
  before = outcome(() => shop_view.get(user, db, asked_id))
  swap_shop(edit db, id, other)
  after = outcome(() => shop_view.get(user, db, asked_id))
  proof_only(identical(before, after))
}

pub fn plan_hides_shop(
  edit db: State,
  user: User,
  asked_id: Text,
  id: Str,
  other: Shop?,
) -> ProofOnly<Bool> fails nothing {
  claim result

  if db.seats.has((id, user.id)) { return proof_only(true) }
  before = outcome(() => shops.plan_of(user, db, asked_id))
  swap_shop(edit db, id, other)
  after = outcome(() => shops.plan_of(user, db, asked_id))
  proof_only(identical(before, after))
}

pub fn press_hides_shop(
  edit db: State,
  user: User,
  now: Now,
  asked_id: Text,
  page: Int,
  number: Int,
  id: Str,
  other: Shop?,
) -> ProofOnly<Bool> fails nothing {
  claim result

  if db.seats.has((id, user.id)) { return proof_only(true) }
  before = outcome(() => press.may_print(user, db, now, asked_id, page, number))
  swap_shop(edit db, id, other)
  after = outcome(() => press.may_print(user, db, now, asked_id, page, number))
  proof_only(identical(before, after))
}

// The prover can't compare two runs of `shops.mine`, so this compares the two calls that it makes.
pub fn list_hides_shop(
  edit db: State,
  user: User,
  asked_id: Text,
  id: Str,
  other: Shop?,
) -> ProofOnly<Bool> fails nothing {
  claim result

  if db.seats.has((id, user.id)) { return proof_only(true) }
  before = (access.shop_ids(db, user), outcome(() => shops.listed(db, user, asked_id)))
  swap_shop(edit db, id, other)
  after = (access.shop_ids(db, user), outcome(() => shops.listed(db, user, asked_id)))
  proof_only(identical(before, after))
}

fn swap_shop(edit db: State, id: Str, other: Shop?) {
  if other is some(shop) { db.save_shop(id, shop) } else { db.shops.remove(id) }
}

// A refusal can give a secret away too, so it's compared as well.
type Outcome<T, E> = replied(T) | refused(E)

fn outcome<T, E>(f: fn() -> T fails E) -> Outcome<T, E> {
  :replied(f() catch failure { return :refused(failure) })
}
