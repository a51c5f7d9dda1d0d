// What the server saves, and the rules that it follows. Rows are held in memory, and each change is
// synced to a log on disk before the reply is sent.
part changes

import server/members
import server/private_rows { Private }
import server/saved_state
import server/store
import ../share/letters { letter_count }
import ../share/setup { Setup }
import ./codes
import ./page { Page }
import ./roles { Role }
import ./shop { Shop }

// A form shows the message that follows each `where`.
pub type UserName = Text
  where not it.is_blank() and it.char_count() <= 100, "Enter a name of up to 100 characters."

pub data ShopIndexes { code: store.Index<[u8; 32]> }

pub ShopIndexes is store.Indexes<Text, Private<Shop>> {
  fn add_keys(edit self, _id: Text, stored: Private<Shop>) {
    fingerprint = codes.fingerprint(stored.read_for_index(@code).code)
    @code.add_unique(fingerprint)
  }
}

// What someone is in a shop.
pub type Seat = host | printer

// Shops are kept in memory and anyone can sign up, so without this one account could fill it.
pub const most_hosted = 200

pub data SeatIndexes { user: store.Index<Text>, host: store.Index<Text> }

pub SeatIndexes is store.Indexes<(Text, Text), Seat> {
  fn add_keys(edit self, key: (Text, Text), seat: Seat) {
    @user.add(key.1)
    if seat is :host { @host.add(key.1) }
  }
}

pub type State {
  // By user id. Show these to others, and not email addresses.
  pub names: store.Table<Text, UserName> = store.Table(),

  // By id. Each row's owner is that id, and access.stet opens it for whoever has a seat there.
  pub shops: store.Table<Text, Private<Shop>, store.InMemory, ShopIndexes> = store.Table(),

  // By shop id and user id.
  pub seats: store.Table<(Text, Text), Seat, store.InMemory, SeatIndexes> = store.Table(),
}

pub State is store.Tables

pub fn State.save_shop(edit self, id: Str, take shop: Shop) { @shops.put(id, Private(id, shop)) }

// For claims. It's never built, so it gives no code a way into a shop.
pub spec fn State.shop_at(self, id: Str) -> Shop? {
  stored = try @shops.row(id)
  try stored.read(private_rows.read_as(id))
}

pub const database = saved_state.Database<State>.new()

// Users sign in with an email address that they've shown is theirs. Their session is in a cookie.
pub const store_options: saved_state.Options = saved_state.Options {
  members: members.Options {
    token_transport: :cookie,
    names: :confirmed_emails,
    // So that an admin who leaves can be removed by another.
    top_role: Role.admin.rank(),
  },
}

pub State is saved_state.Stored {
  keeps_members = true
  keeps_jobs = true
  staff_role = Role.staff.rank()  // The lowest rank for an export that takes `Staff`.

  // This runs after every change, whichever mutation, job or sign-up made it. If a rule is broken,
  // nothing is saved. The rules are grouped by subject, and changes.stet says what each means. They
  // have to be in this function's own body, or they can't be proved.
  fn rules(before: State, after: State, edit tx: saved_state.Tx) {
    State { names, shops: _, seats: _ } = after

    only_own_name = names.all_changes(before.names, (member_id, _, _) => member_id == tx.user_id)
    tx.guard_rule(
      "only staff can set someone else's name",
      only_own_name or tx.role >= Role.staff.rank(),
    )

    // Seats: who is in a shop.

    kept_fair_seating = tx.keeps_rule(
      "a shop's founder is its one host, and only they can remove someone else",
      seats_change_fairly(before, after, tx.user_id),
    )
    proved require kept_fair_seating

    kept_seats_with_shop = tx.keeps_rule(
      "a shop opens with its host, and its seats go when it does",
      seats_follow_shops(before, after, tx.user_id),
    )
    proved require kept_seats_with_shop

    kept_joining_before_end = tx.keeps_rule(
      "people only join a shop that's there, until its match is over",
      joins_in_time(before, after),
    )
    proved require kept_joining_before_end

    // This can't be proved, since a random code could be the same as the old one.
    tx.guard_rule(
      "removing someone changes the shop's code",
      removals_change_code(before, after, tx.user_id),
    )

    // Shops: who may open, change or delete one.

    kept_shop_to_its_people = tx.keeps_rule(
      "a new shop hasn't started, only its people can change it, and only its host can delete it",
      shops_change_fairly(before, after, tx.user_id),
    )
    proved require kept_shop_to_its_people

    kept_printers_to_lines = tx.keeps_rule(
      "all that a printer can do to a shop is set and print lines",
      all_edits(
        before,
        after,
        (id, was, now) => before.is_host(tx.user_id, id) or differ_only_in_lines(was, now),
      ),
    )
    proved require kept_printers_to_lines

    kept_match_from_deletion = tx.keeps_rule(
      "a shop isn't deleted while its match is under way",
      deletes_no_match_under_way(before, after),
    )
    proved require kept_match_from_deletion

    kept_hosting_limit = tx.keeps_rule(
      "nobody opens a shop that takes them past the most that one person may host",
      hosts_within_limit(before, after),
    )
    proved require kept_hosting_limit

    // Lines: how they're set, and then how they're printed.

    kept_lines_as_set = tx.keeps_rule(
      "a line is set in its printer's own name, and never changes",
      all_page_edits(before, after, (_, was, now) => only_adds_lines_by(tx.user_id, was, now)),
    )
    proved require kept_lines_as_set

    kept_setting_in_play = tx.keeps_rule(
      "lines are set one at a time, and only while the page is in play",
      all_page_edits(before, after, (_, was, now) => sets_one_in_time(was, now)),
    )
    proved require kept_setting_in_play

    kept_true_timestamps = tx.keeps_rule(
      "a line is timed from when it's accepted",
      all_page_edits(before, after, (_, was, now) => times_new_lines(was, now, tx.now)),
    )
    proved require kept_true_timestamps

    kept_lines_within_share = tx.keeps_rule(
      "nobody goes past their share while another is short, until five minutes after the last line",
      all_page_edits(
        before,
        after,
        (id, was, now) => sets_within_share(before, id, was, now, tx.now),
      ),
    )
    proved require kept_lines_within_share

    kept_printing_in_turn = tx.keeps_rule(
      "lines are printed one at a time, and only from the queue",
      all_page_edits(before, after, (_, was, now) => prints_one_at_most(was, now)),
    )
    proved require kept_printing_in_turn

    kept_wait_to_print = tx.keeps_rule(
      "nobody but the host prints a line that has waited less than five minutes",
      all_page_edits(
        before,
        after,
        (id, was, now) => before.is_host(tx.user_id, id) or prints_only_overdue(was, now, tx.now),
      ),
    )
    proved require kept_wait_to_print

    // Pages: what one starts with, and what may change afterwards.

    kept_equal_shares = tx.keeps_rule(
      "a page's share is its lines divided among those seated as it starts",
      all_edits(before, after, (id, was, now) => starts_with_share(before, id, was, now)),
    )
    proved require kept_equal_shares

    kept_started_page_fixed = tx.keeps_rule(
      "a page that has started keeps its share and its setup, apart from the supply, and never goes back",
      all_page_edits(before, after, (_, was, now) => moves_on(was, now)),
    )
    proved require kept_started_page_fixed

    kept_one_supply_at_once = tx.keeps_rule(
      "a started page's supply changes by itself, one letter at a time, and only while it's in play",
      all_page_edits(before, after, (_, was, now) => changes_one_supply_in_time(was, now)),
    )
    proved require kept_one_supply_at_once

    kept_finished_pages = tx.keeps_rule(
      "a finished page never changes",
      all_edits(before, after, (_, was, now) => keeps_finished_pages(was, now)),
    )
    proved require kept_finished_pages

    // Matches: how one goes from a page to the next.

    kept_changes_to_breaks = tx.keeps_rule(
      "a match keeps its number of pages, and only a break leads to a new setup, page or early end",
      all_edits(before, after, (_, was, now) => goes_on_from_break(was, now)),
    )
    proved require kept_changes_to_breaks
  }
}
