// Playing a match. Each of these is one transaction, so rivals who want the same letter take turns.
// Each says which page it's meant for, so that a late one can't take effect on another.
// A server that refused everything would keep State.rules, so the claims say when each one works.
import calls
import server/backend { Now, User }
import ../share/letters { Letter, Word }
import ../share/setup { Supply }
import ../share/type_case { SupplyChange }
import ./access
import ./page { Page, held, is_resupplied }
import ./refusals { explain }
import ./shop { Shop }
import ./state { State }

export mutation start(user: User, edit db: State, id: Text, page: Int) {
  claim if (old db).shop_at(id) is some(was) {
    succeeds
      == (hosts(old db, user, id)
        and (page == was.page_number()
          or (page == was.page_number() + 1 and was.stage() is :on_break)))
  }

  claim if succeeds { changes_only_shop(old db, db, id) }
  claim if succeeds {
    (old db).shop_at(id) is some(was)
      and db.shop_at(id) is some(now)
      and now.page_number() == page
      and now.latest.is_started
      and if page == was.page_number() {
        changes_only_page(old db, db, id)
          and now.latest.is_time_called == was.latest.is_time_called
          and now.latest.lines == was.latest.lines
          and now.latest.printed == was.latest.printed
      } else {
        now.stage() is :playing
          and now.latest.lines.is_empty()
          and now.latest.setup == (was.next_setup else was.latest.setup)
          and now.earlier == was.earlier + [was.latest]
          and not now.is_ended_early
      }
  }

  var shop = access.shop(db, user, id, :run)
  shop.start(page, db.seats.count_under(id)) catch refusal { fail explain(refusal) }
  db.save_shop(id, shop)
}

// `points` is what the printer was shown for the line. The server works out its own.
// `_lines_set` only tells a printer's calls apart. After a lost answer, their browser takes the
// same arguments for another try at that line, and not for a new one with the same words.
export mutation set_line(
  user: User,
  edit db: State,
  now: Now,
  id: Text,
  page: Int,
  words: List<Word>,
  points: Int,
  _lines_set: Int = 0,
) {
  claim if latest_page(old db, id) is some(latest) {
    succeeds
      == (old db.seats.row((id, user.id)) is not none
        and is_at(old db, id, page)
        and latest.can_take(user.id, words)
        and not is_held_back(old db, user, now, id)
        and points == latest.points_for(words))
  }

  claim if succeeds { changes_only_page(old db, db, id) }
  claim if succeeds {
    latest_page(old db, id) is some(was)
      and latest_page(db, id) is some(latest)
      and latest.lines.last() is some(added)
      and latest.lines == was.lines + [added]
      and added.printer_id == user.id
      and added.words == words
      and added.set_at == now
      and added.score.for_words + added.score.for_spacing == points
      and latest.printed == was.printed
      and latest.is_started
      and not latest.is_time_called
  }

  var shop = shop_on(db, user, id, page, :set_line)
  seated_ids = access.seated_ids(db, id)
  shop.latest.set_line(user.id, words, points, now, seated_ids) catch refusal {
    fail explain(refusal)
  }

  db.save_shop(id, shop)
}

export mutation print(user: User, edit db: State, now: Now, id: Text, page: Int, number: Int) {
  claim succeeds == can_print(old db, user, now, id, page, number)
  claim if succeeds { changes_only_page(old db, db, id) }
  claim if succeeds {
    latest_page(old db, id) is some(was)
      and latest_page(db, id) is some(latest)
      and latest.printed == number
      and latest.is_started
      and latest.is_time_called == was.is_time_called
      and latest.lines == was.lines
  }

  var shop = shop_on(db, user, id, page, :print)
  shop.latest.print(number) catch refusal { fail explain(refusal) }
  if not access.may_print(db, user, id, shop.latest.lines[number - 1], now) {
    fail calls.forbidden("Only the host can print a line until it has waited five minutes.")
  }

  db.save_shop(id, shop)
}

// A tab that follows a query which takes `now` has it run every two seconds. So this is kept out
// of the shop's view, which is far larger.
export query may_print(user: User, db: State, now: Now, id: Text, page: Int, number: Int) -> Bool {
  claim (succeeds and result) == can_print(db, user, now, id, page, number)

  shop = access.shop(db, user, id, :see)
  oldest = shop.latest.waiting().first() else return false
  (page, number) == (shop.page_number(), shop.latest.printed + 1)
    and access.may_print(db, user, id, oldest, now)
}

// Tells a printer's browser when their share stops holding them back, whatever its own clock says.
export query has_come(_user: User, now: Now, time: Moment) -> Bool { now >= time }

// It takes the new number, and not the difference, so sending it twice does no more than once.
export mutation change_supply(
  user: User,
  edit db: State,
  id: Text,
  page: Int,
  letter: Letter,
  supply: Supply,
) {
  claim if latest_page(old db, id) is some(latest) {
    succeeds
      == (hosts(old db, user, id)
        and is_at(old db, id, page)
        and latest.stage() is :playing
        and supply >= held(latest.lines[latest.printed..], letter))
  }

  claim if succeeds { changes_only_shop(old db, db, id) }
  claim if succeeds {
    (old db).shop_at(id) is some(was)
      and db.shop_at(id) is some(now)
      and identical(now, Shop { ..was, latest: now.latest, supply_changes: now.supply_changes })
      and is_resupplied(was.latest, now.latest, letter, supply)
      and is_recorded(was, now, page, letter)
  }

  var shop = shop_on(db, user, id, page, :run)
  shop.change_supply(letter, supply) catch refusal { fail explain(refusal) }
  db.save_shop(id, shop)
}

export mutation call_time(user: User, edit db: State, id: Text, page: Int) {
  claim if latest_page(old db, id) is some(latest) {
    succeeds == (hosts(old db, user, id) and is_at(old db, id, page) and latest.is_started)
  }

  claim if succeeds { changes_only_page(old db, db, id) }
  claim if succeeds {
    latest_page(old db, id) is some(was)
      and latest_page(db, id) is some(latest)
      and (latest.is_time_called or was.stage() is :over)
      and latest.lines == was.lines
      and latest.printed == was.printed
  }

  var shop = shop_on(db, user, id, page, :run)
  shop.latest.call_time() catch refusal { fail explain(refusal) }
  db.save_shop(id, shop)
}

// `page` is the one that the break follows.
export mutation end_match(user: User, edit db: State, id: Text, page: Int) {
  claim if (old db).shop_at(id) is some(was) {
    succeeds == (hosts(old db, user, id) and is_at(old db, id, page) and was.stage() is :on_break)
  }

  claim if succeeds { changes_only_shop(old db, db, id) }
  claim if succeeds {
    (old db).shop_at(id) is some(was)
      and db.shop_at(id) is some(now)
      and now.stage() is :over
      and identical(now, Shop { ..was, is_ended_early: true })
  }

  var shop = access.shop(db, user, id, :run)
  shop.end(page) catch refusal { fail explain(refusal) }
  db.save_shop(id, shop)
}

fn shop_on(db: State, user: User, id: Str, page: Int, action: access.Action) -> Shop {
  shop = access.shop(db, user, id, action)
  shop.check_page(page) catch refusal { fail explain(refusal) }
  shop
}

spec fn latest_page(db: State, id: Str) -> Page? { db.shop_at(id)?.latest }

spec fn is_at(db: State, id: Str, page: Int) -> Bool {
  db.shop_at(id) is some(shop) and shop.earlier.size + 1 == page
}

spec fn changes_only_shop(before: State, after: State, id: Str) -> Bool {
  identical(after.seats, before.seats)
    and after.shops.differs_only_at(before.shops, id)
    and before.shop_at(id) is some(was)
    and after.shop_at(id) is some(now)
    and now.title == was.title
    and now.code == was.code
}

spec fn changes_only_page(before: State, after: State, id: Str) -> Bool {
  changes_only_shop(before, after, id)
    and before.shop_at(id) is some(was)
    and after.shop_at(id) is some(now)
    and identical(now, Shop { ..was, latest: now.latest })
    and now.latest.setup == was.latest.setup
    and (now.latest.share == was.latest.share or not was.latest.is_started)
}

// A supply that changed has a new record for its notice, and one that didn't has none.
spec fn is_recorded(was: Shop, now: Shop, page: Int, letter: Letter) -> Bool {
  (old_supply, new_supply) =
    (was.latest.setup.sorts[letter].supply, now.latest.setup.sorts[letter].supply)
  if old_supply == new_supply { return now.supply_changes == was.supply_changes }
  now.supply_changes.last() is some(change)
    and change.number == (was.supply_changes.last()?.number else 0) + 1
    and change == SupplyChange { ..change, page, letter, was: old_supply, now: new_supply }
}

spec fn hosts(db: State, user: User, id: Str) -> Bool { db.seats.row((id, user.id)) == some(:host) }

pub spec fn is_held_back(db: State, user: User, now: Moment, id: Str) -> Bool {
  latest_page(db, id) is some(latest) and latest.has_to_make_way(user.id, now) and any other: Text {
    db.seats.row((id, other)) is not none and latest.is_short(other)
  }
}

spec fn can_print(db: State, user: User, now: Moment, id: Str, page: Int, number: Int) -> Bool {
  latest_page(db, id) is some(latest)
    and is_at(db, id, page)
    and number == latest.printed + 1
    and number <= latest.lines.size
    and db.seats.row((id, user.id)) is not none
    and (hosts(db, user, id) or now - latest.lines[latest.printed].set_at >= 5m)
}
