// Who may see and do what. Queries and mutations get their rows from these functions, and don't
// test the user themselves.
import calls
import server/backend { User }
import server/private_rows
import ../share/names { ShownName }
import ../share/stage { Stage }
import ../share/waiting
import ./codes
import ./page { Line }
import ./shop { Shop }
import ./state { Seat, State }

pub type Action = see | set_line | print | leave | run

// The first row that matches wins.
table refusal(seat: Seat, action: Action) -> Str? {
  :host    | :leave => "A host can't leave their own shop."
  :printer | :run   => "Only the host can do that."
  _        | _      => none
}

pub fn may(db: State, user: User, shop_id: Str, action: Action) -> Bool {
  db.seats.get((shop_id, user.id)) is some(seat) and refusal(seat, action) is none
}

// The host may print a line at once, and the others when it has waited long enough.
pub fn may_print(db: State, user: User, shop_id: Str, line: Line, now: Moment) -> Bool {
  may(db, user, shop_id, if now >= waiting.ends_at(line.set_at) { :print } else { :run })
}

// Returns the shop if `user` may do `action` there. A stranger can't tell that it exists.
pub fn shop(db: State, user: User, id: Str, action: Action) -> Shop {
  claim if succeeds { db.seats.row((id, user.id)) is not none }
  claim if succeeds and action is :run { db.seats.row((id, user.id)) == some(:host) }
  claim if succeeds { db.shop_at(id) is some(saved) and identical(result, saved) }

  // Nobody is kept from what their seat allows.
  claim if db.shop_at(id) is not none {
    match db.seats.row((id, user.id)) {
      some(:host) => succeeds == (action is not :leave)
      some(:printer) => succeeds == (action is not :run)
      none => fails
    }
  }

  seat = db.seats.get((id, user.id)) else fail not_in_shop()
  if refusal(seat, action) is some(reason) { fail calls.forbidden(reason) }
  stored = db.shops.get(id) else fail not_in_shop()
  stored.read(private_rows.read_as(id)) else fail not_in_shop()
}

fn not_in_shop() -> calls.CallError {
  calls.not_found("You aren't in this shop, or it has been deleted.")
}

// The people in a shop, by user id.
pub fn seats(db: State, user: User, shop_id: Str) -> Map<Text, Seat> {
  if not may(db, user, shop_id, :see) { fail not_in_shop() }

  var found = Map<Text, Seat>()
  for row in db.seats.all().under(shop_id) { found[row.key().1] = row.value() }
  found
}

// For someone who is already known to be in the shop.
pub fn seated_ids(db: State, shop_id: Str) -> List<Text> {
  claim every id: Text { result.has(id) == (db.seats.row((shop_id, id)) is not none) }

  db.seats.all().under(shop_id).keys().map(key => key.1)
}

// Newest first.
pub fn shop_ids(db: State, user: User) -> List<Text> {
  claim every id in result { db.seats.row((id, user.id)) is not none }

  db.seats.all_with_key(it => it.user, user.id).reversed().map(row => row.key().0)
}

// All that a code shows of its shop to someone who hasn't joined.
pub data Invitation { shop_id: Text, title: ShownName, stage: Stage }

// Whether this is the shop's present code, however it's typed.
pub spec fn is_code_of(db: State, shop_id: Str, code: Str) -> Bool {
  db.shop_at(shop_id) is some(saved) and codes.fingerprint(saved.code) == codes.fingerprint(code)
}

pub fn invitation(db: State, code: Str) -> Invitation {
  claim if succeeds { is_code_of(db, result.shop_id, code) }
  claim every id: Text {
    if is_code_of(db, id, code) { succeeds and result.shop_id == id }
  }

  (shop_id, stored) = db.shops.find(it => it.code, codes.fingerprint(code)) else fail unknown_code()
  found = stored.read(private_rows.read_as(shop_id)) else fail unknown_code()
  Invitation { shop_id, title: names.shown(found.title), stage: found.stage() }
}

fn unknown_code() -> calls.CallError {
  calls.not_found("No shop has that code. Check it, or ask the host for a new one.")
}
