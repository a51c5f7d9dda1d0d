// What the server saves, and the rules that it follows. Rows are held in memory, and each change is
// synced to a log on disk before the reply is sent.
import server/members
import server/private_rows { Private }
import server/saved_state
import server/store
import ../share/plan { Title }
import ./codes
import ./game { Game }
import ./roles { Role }

// A form shows the message that follows each `where`.
pub type UserName = Text
  where not it.is_blank() and it.char_count() <= 100, "Enter a name of up to 100 characters."

// A shop is one game, and the place where its printers meet.
pub data Shop { title: Title, code: Text, game: Game }

pub data ShopIndexes { code: store.Index<[u8; 32]> }

pub ShopIndexes is store.Indexes<Text, Private<Shop>> {
  fn add_keys(edit self, _id: Text, stored: Private<Shop>) {
    fingerprint = codes.fingerprint(stored.read_for_index(@code).code)
    @code.add_unique(fingerprint)
  }
}

// What someone is in a shop.
pub type Seat = host | printer

pub data SeatIndexes { user: store.Index<Text> }

pub SeatIndexes is store.Indexes<(Text, Text), Seat> {
  fn add_keys(edit self, key: (Text, Text), _seat: Seat) { @user.add(key.1) }
}

pub type State {
  // By user id. Show these to others, and not email addresses.
  pub names: store.Table<Text, UserName> = store.Table(),

  // By id. Each row's owner is that id, and access.stet opens it for whoever has a seat there.
  pub shops: store.Table<Text, Private<Shop>, store.InMemory, ShopIndexes> = store.Table(),

  // By shop id and user id.
  pub seats: store.Table<(Text, Text), Seat, store.InMemory, SeatIndexes> = store.Table(),
}

pub State is store.Tables

pub fn State.save_shop(edit self, id: Str, take shop: Shop) { @shops.put(id, Private(id, shop)) }

pub const database = saved_state.Database<State>.new()

// Users sign in with an email address that they've shown is theirs. Their session is in a cookie.
pub const store_options: saved_state.Options = saved_state.Options {
  members: members.Options {
    token_transport: :cookie,
    names: :confirmed_emails,
    // So that an admin who leaves can be removed by another.
    top_role: Role.admin.rank(),
  },
}

pub State is saved_state.Stored {
  keeps_members = true
  keeps_jobs = true
  staff_role = Role.staff.rank()  // The lowest rank for an export that takes `Staff`.

  // This runs after every change, whichever mutation, job or sign-up made it. If a rule is broken,
  // nothing is saved.
  fn rules(before: State, after: State, edit tx: saved_state.Tx) {
    State { names, shops, seats } = after

    only_own_name = names.all_changes(before.names, (member_id, _, _) => member_id == tx.user_id)
    tx.guard_rule(
      "only staff can set someone else's name",
      only_own_name or tx.role >= Role.staff.rank(),
    )

    seats_are_fair = seats.all_changes(before.seats, ((shop_id, user_id), was, now) => {
      match (was, now) {
        (none, some(:host)) => user_id == tx.user_id and not before.shops.has(shop_id)
        (none, some(:printer)) => user_id == tx.user_id
        (some(:printer), none) => user_id == tx.user_id or before.is_host(tx.user_id, shop_id)
        (some(:host), none) => not shops.has(shop_id)
        else => false
      }
    })

    kept_seats = tx.keeps_rule(
      "a shop's founder is its one host, and only they can remove someone else",
      seats_are_fair,
    )
    proved require kept_seats

    only_seated = shops.all_changes(before.shops, (id, _, _) => {
      before.seats.has((id, tx.user_id)) or not before.shops.has(id)
    })

    kept_only_seated = tx.keeps_rule("only the people in a shop can change it", only_seated)
    proved require kept_only_seated

    only_host = all_edits(before, after, (id, was, now) => {
      before.is_host(tx.user_id, id) or differ_only_in_lines(was, now)
    })

    kept_only_host = tx.keeps_rule("all that a printer can do to a shop is set lines", only_host)
    proved require kept_only_host

    host_deletes =
      shops.all_changes(before.shops, (id, _, _) => shops.has(id) or before.is_host(tx.user_id, id))
    kept_host_deletes = tx.keeps_rule("only its host can delete a shop", host_deletes)
    proved require kept_host_deletes

    own_lines =
      all_edits(before, after, (_, was, now) => only_adds_lines_by(tx.user_id, was.game, now.game))
    kept_own_lines =
      tx.keeps_rule("a line is set in its printer's own name, and never changes", own_lines)
    proved require kept_own_lines

    goes_forward = all_edits(before, after, (_, was, now) => moves_on(was.game, now.game))
    kept_goes_forward =
      tx.keeps_rule("a game that has started keeps its setup, and never goes back", goes_forward)
    proved require kept_goes_forward
  }
}

fn State.is_host(self, user_id: Str, shop_id: Str) -> Bool {
  @seats.get((shop_id, user_id)) == some(:host)
}

// Tests each shop that was edited, and not those that were opened or deleted.
fn all_edits(before: State, after: State, rule: fn(Str, Shop, Shop) -> Bool) -> Bool {
  after.shops.all_changes(before.shops, (id, old_row, new_row) => {
    (some(old_stored), some(new_stored)) = (old_row, new_row) else return true
    was = old_stored.read(private_rows.read_as(old_stored.owner)) else return false
    now = new_stored.read(private_rows.read_as(new_stored.owner)) else return false
    rule(id, was, now)
  })
}

// The case isn't compared, since a Game's own claims tie it to the lines.
fn differ_only_in_lines(was: Shop, now: Shop) -> Bool {
  was.title == now.title
    and was.code == now.code
    and was.game.setup == now.game.setup
    and was.game.printed == now.game.printed
    and was.game.is_started == now.game.is_started
    and was.game.is_time_called == now.game.is_time_called
}

fn only_adds_lines_by(user_id: Str, was: Game, now: Game) -> Bool {
  kept = was.lines.size
  kept <= now.lines.size
    and now.lines[..kept] == was.lines
    and now.lines[kept..].all(line => line.printer_id == user_id)
}

fn moves_on(was: Game, now: Game) -> Bool {
  not was.is_started
    or (now.is_started
      and now.setup == was.setup
      and now.printed >= was.printed
      and (now.is_time_called or not was.is_time_called))
}
