// What the rules in state.stet mean. These don't call the code that makes a change, so that a
// mistake there can't excuse itself.
part of state

// Seats

fn seats_change_fairly(before: State, after: State, actor_id: Str) -> Bool {
  after.seats.all_changes(before.seats, ((shop_id, user_id), was, now) => {
    match (was, now) {
      (none, some(:host)) => user_id == actor_id and not before.shops.has(shop_id)
      (none, some(:printer)) => user_id == actor_id
      (some(:printer), none) => user_id == actor_id or before.is_host(actor_id, shop_id)
      (some(:host), none) => not after.shops.has(shop_id)
      else => false
    }
  })
}

fn seats_follow_shops(before: State, after: State, actor_id: Str) -> Bool {
  after.shops.all_changes(before.shops, (id, was, now) => {
    if now is none { return after.seats.count_under(id) == 0 }
    was is not none or after.is_host(actor_id, id)
  })
}

fn joins_in_time(before: State, after: State) -> Bool {
  after.seats.all_changes(before.seats, ((shop_id, _), was, now) => {
    if was is not none or now is none { return true }
    after.saved_shop(shop_id) is some(shop) and not is_over(shop)
  })
}

fn removals_change_code(before: State, after: State, actor_id: Str) -> Bool {
  after.seats.all_changes(before.seats, ((shop_id, user_id), _, seat) => {
    if seat is not none or user_id == actor_id { return true }
    now = after.saved_shop(shop_id) else return true
    before.saved_shop(shop_id) is some(was) and was.code != now.code
  })
}

// Shops

fn shops_change_fairly(before: State, after: State, actor_id: Str) -> Bool {
  after.shops.all_changes(before.shops, (id, was, now) => {
    stored = now else return before.is_host(actor_id, id)
    if was is not none { return before.seats.has((id, actor_id)) }
    shop_in(stored) is some(shop)
      and shop.latest.lines.is_empty()
      and not shop.latest.is_started
      and shop.earlier.is_empty()
  })
}

// Lines may be added or printed. The case isn't compared, since a Page's own claims tie it to the
// lines.
fn differ_only_in_lines(was: Shop, now: Shop) -> Bool {
  was.title == now.title
    and was.code == now.code
    and not turns_page(was, now)
    and was.page_count == now.page_count
    and was.next_setup == now.next_setup
    and was.is_ended_early == now.is_ended_early
    and was.supply_changes == now.supply_changes
    and was.latest.setup == now.latest.setup
    and was.latest.is_started == now.latest.is_started
    and was.latest.is_time_called == now.latest.is_time_called
    and was.latest.share == now.latest.share
}

fn deletes_no_match_under_way(before: State, after: State) -> Bool {
  after.shops.all_changes(before.shops, (_, was, now) => {
    (some(stored), none) = (was, now) else return true
    shop = shop_in(stored) else return false
    not shop.latest.is_started or is_over(shop)
  })
}

// Only a new host is tested, so that lowering the limit doesn't stop anyone's matches.
fn hosts_within_limit(before: State, after: State) -> Bool {
  after.seats.all_changes(before.seats, ((_, user_id), _, now) => {
    now != some(:host) or after.seats.count_by(it => it.host, user_id) <= most_hosted
  })
}

// Lines

fn only_adds_lines_by(user_id: Str, was: Page, now: Page) -> Bool {
  kept = was.lines.size
  kept <= now.lines.size
    and now.lines[..kept] == was.lines
    and now.lines[kept..].all(line => line.printer_id == user_id)
}

// A full page isn't tested for, since a Page's own claims limit its lines.
fn sets_one_in_time(was: Page, now: Page) -> Bool {
  added = now.lines.size - was.lines.size
  added <= 0
    or (added == 1 and was.is_started and not was.is_time_called and not now.is_time_called)
}

fn times_new_lines(was: Page, now: Page, time: Moment) -> Bool {
  now.lines.size <= was.lines.size or now.lines[was.lines.size..].all(line => line.set_at == time)
}

fn sets_within_share(before: State, shop_id: Str, was: Page, now: Page, time: Moment) -> Bool {
  if now.lines.size <= was.lines.size { return true }
  share = was.share else return true
  lines_by(now.lines[was.lines.size].printer_id, was) < share
    or (was.lines.last() is some(latest) and time - latest.set_at >= 5m)
    or all_have_had(share, before, shop_id, was)
}

fn all_have_had(share: Int, state: State, shop_id: Str, page: Page) -> Bool {
  claim result == every user_id: Text {
    state.seats.row((shop_id, user_id)) is none or lines_by(user_id, page) >= share
  }

  state.seats.all().under(shop_id).keys().all(key => lines_by(key.1, page) >= share)
}

fn lines_by(user_id: Str, page: Page) -> Int {
  page.lines.count(line => line.printer_id == user_id)
}

fn prints_one_at_most(was: Page, now: Page) -> Bool {
  now.printed - was.printed <= 1 and now.printed <= was.lines.size
}

fn prints_only_overdue(was: Page, now: Page, time: Moment) -> Bool {
  now.printed <= was.printed
    or now.lines[was.printed..now.printed].all(line => time - line.set_at >= 5m)
}

// Pages

fn starts_with_share(before: State, shop_id: Str, was: Shop, now: Shop) -> Bool {
  is_starting = turns_page(was, now) or (now.latest.is_started and not was.latest.is_started)
  if not is_starting { return true }
  if not now.latest.setup.is_shared { return now.latest.share is none }
  seated = before.seats.count_under(shop_id)
  seated > 0 and now.latest.share == max(now.latest.setup.page_length / seated, 1)
}

fn moves_on(was: Page, now: Page) -> Bool {
  not was.is_started
    or (now.is_started
      and differ_only_in_supply(was.setup, now.setup)
      and now.share == was.share
      and now.printed >= was.printed
      and (now.is_time_called or not was.is_time_called))
}

fn differ_only_in_supply(was: Setup, now: Setup) -> Bool {
  now == Setup { ..was, sorts: now.sorts }
    and every letter in 0..letter_count { now.sorts[letter].width == was.sorts[letter].width }
}

fn changes_one_supply_in_time(was: Page, now: Page) -> Bool {
  if not was.is_started or now.setup.sorts == was.setup.sorts { return true }
  not now.is_time_called
    and was.lines.size < was.setup.page_length
    and now.lines == was.lines
    and now.printed == was.printed
    and every one in 0..letter_count {
      every other in 0..one {
        now.setup.sorts[one] == was.setup.sorts[one]
          or now.setup.sorts[other] == was.setup.sorts[other]
      }
    }
}

fn keeps_finished_pages(was: Shop, now: Shop) -> Bool {
  if turns_page(was, now) { return now.earlier == was.earlier + [was.latest] }
  now.earlier == was.earlier and (not has_ended(was.latest) or now.latest == was.latest)
}

// Matches

fn goes_on_from_break(was: Shop, now: Shop) -> Bool {
  if was.latest.is_started and now.page_count != was.page_count { return false }
  if turns_page(was, now) { return is_on_break(was) and begins_afresh(was, now) }
  is_on_break(was)
    or (now.next_setup == was.next_setup and now.is_ended_early == was.is_ended_early)
}

fn begins_afresh(was: Shop, now: Shop) -> Bool {
  now.latest.setup == (was.next_setup else was.latest.setup)
    and now.latest.is_started
    and now.latest.lines.is_empty()
    and not now.latest.is_time_called
    and not now.is_ended_early
}

// What the rules share

// Tests each shop that was edited, and not those that were opened or deleted.
fn all_edits(before: State, after: State, rule: fn(Str, Shop, Shop) -> Bool) -> Bool {
  after.shops.all_changes(before.shops, (id, old_row, new_row) => {
    (some(old_stored), some(new_stored)) = (old_row, new_row) else return true
    was = shop_in(old_stored) else return false
    now = shop_in(new_stored) else return false
    rule(id, was, now)
  })
}

// Tests the latest page of each shop that was edited. If another has just begun, it's left to
// `keeps_finished_pages` and `goes_on_from_break`, which allow no other change to either page.
fn all_page_edits(before: State, after: State, rule: fn(Str, Page, Page) -> Bool) -> Bool {
  all_edits(
    before,
    after,
    (id, was, now) => turns_page(was, now) or rule(id, was.latest, now.latest),
  )
}

fn turns_page(was: Shop, now: Shop) -> Bool { now.earlier.size != was.earlier.size }

fn has_ended(page: Page) -> Bool {
  page.is_started
    and page.printed == page.lines.size
    and (page.is_time_called or page.printed == page.setup.page_length)
}

fn is_on_break(shop: Shop) -> Bool { has_ended(shop.latest) and not is_over(shop) }

fn is_over(shop: Shop) -> Bool {
  has_ended(shop.latest) and (shop.is_ended_early or shop.earlier.size + 1 >= shop.page_count)
}

fn State.is_host(self, user_id: Str, shop_id: Str) -> Bool {
  @seats.get((shop_id, user_id)) == some(:host)
}

fn State.saved_shop(self, id: Str) -> Shop? {
  stored = try @shops.get(id)
  try shop_in(stored)
}

// A rule has to see into every shop, whoever made the change.
fn shop_in(stored: Private<Shop>) -> read Shop? { stored.read(private_rows.read_as(stored.owner)) }
