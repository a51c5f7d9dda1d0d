// Playing a match. Each of these is one transaction, so rivals who want the same letter take turns.
// Each says which page it's meant for, so that a late one can't take effect on another.
// A server that refused everything would keep State.rules, so the claims say when each one works.
import calls
import server/backend { Now, User }
import ../share/letters { Letter, Word }
import ../share/setup { Supply }
import ../share/type_case { SupplyChange }
import ./access
import ./game { Game, held, is_resupplied }
import ./refusals { explain }
import ./shop { Shop }
import ./state { State }

export mutation start(user: User, edit db: State, id: Text, page: Int) {
  claim if (old db).shop_at(id) is some(was) {
    succeeds
      == (hosts(old db, user, id)
        and (page == was.page() or (page == was.page() + 1 and was.stage() is :on_break)))
  }

  claim if succeeds { changes_only_shop(old db, db, id) }
  claim if succeeds {
    (old db).shop_at(id) is some(was)
      and db.shop_at(id) is some(now)
      and now.page() == page
      and now.game.is_started
      and if page == was.page() {
        changes_only_game(old db, db, id)
          and now.game.is_time_called == was.game.is_time_called
          and now.game.lines == was.game.lines
          and now.game.printed == was.game.printed
      } else {
        now.stage() is :playing
          and now.game.lines.is_empty()
          and now.game.setup == (was.next_setup else was.game.setup)
          and now.earlier == was.earlier + [was.game]
          and not now.is_ended_early
      }
  }

  var shop = access.shop(db, user, id, :run)
  shop.start(page, db.seats.count_under(id)) catch refusal { fail explain(refusal) }
  db.save_shop(id, shop)
}

// `points` is what the printer was shown for the line. The server works out its own.
// `_lines_set` only tells a printer's calls apart. After a lost answer, their browser takes the
// same arguments for another try at that line, and not for a new one with the same words.
export mutation set_line(
  user: User,
  edit db: State,
  now: Now,
  id: Text,
  page: Int,
  words: List<Word>,
  points: Int,
  _lines_set: Int = 0,
) {
  claim if game_in(old db, id) is some(game) {
    succeeds
      == (old db.seats.row((id, user.id)) is not none
        and is_at(old db, id, page)
        and game.can_take(user.id, words)
        and not is_held_back(old db, user, now, id)
        and points == game.points_for(words))
  }

  claim if succeeds { changes_only_game(old db, db, id) }
  claim if succeeds {
    game_in(old db, id) is some(was)
      and game_in(db, id) is some(game)
      and game.lines.last() is some(added)
      and game.lines == was.lines + [added]
      and added.printer_id == user.id
      and added.words == words
      and added.set_at == now
      and added.score.for_words + added.score.for_spacing == points
      and game.printed == was.printed
      and game.is_started
      and not game.is_time_called
  }

  var shop = shop_on(db, user, id, page, :set_line)
  seated_ids = access.seated_ids(db, id)
  shop.game.set_line(user.id, words, points, now, seated_ids) catch refusal {
    fail explain(refusal)
  }

  db.save_shop(id, shop)
}

export mutation print(user: User, edit db: State, now: Now, id: Text, page: Int, number: Int) {
  claim succeeds == can_print(old db, user, now, id, page, number)
  claim if succeeds { changes_only_game(old db, db, id) }
  claim if succeeds {
    game_in(old db, id) is some(was)
      and game_in(db, id) is some(game)
      and game.printed == number
      and game.is_started
      and game.is_time_called == was.is_time_called
      and game.lines == was.lines
  }

  var shop = shop_on(db, user, id, page, :print)
  shop.game.print(number) catch refusal { fail explain(refusal) }
  if not access.may_print(db, user, id, shop.game.lines[number - 1], now) {
    fail calls.forbidden("Only the host can print a line until it has waited five minutes.")
  }

  db.save_shop(id, shop)
}

// A page that follows a query which takes `now` has it run every two seconds. So this is kept out
// of the shop's view, which is far larger.
export query may_print(user: User, db: State, now: Now, id: Text, page: Int, number: Int) -> Bool {
  claim (succeeds and result) == can_print(db, user, now, id, page, number)

  shop = access.shop(db, user, id, :see)
  oldest = shop.game.waiting().first() else return false
  (page, number) == (shop.page(), shop.game.printed + 1)
    and access.may_print(db, user, id, oldest, now)
}

// Tells a printer's page when their share stops holding them back, whatever its own clock says.
export query has_come(_user: User, now: Now, time: Moment) -> Bool { now >= time }

// It takes the new number, and not the difference, so sending it twice does no more than once.
export mutation change_supply(
  user: User,
  edit db: State,
  id: Text,
  page: Int,
  letter: Letter,
  supply: Supply,
) {
  claim if game_in(old db, id) is some(game) {
    succeeds
      == (hosts(old db, user, id)
        and is_at(old db, id, page)
        and game.stage() is :playing
        and supply >= held(game.lines[game.printed..], letter))
  }

  claim if succeeds { changes_only_shop(old db, db, id) }
  claim if succeeds {
    (old db).shop_at(id) is some(was)
      and db.shop_at(id) is some(now)
      and identical(now, Shop { ..was, game: now.game, supply_changes: now.supply_changes })
      and is_resupplied(was.game, now.game, letter, supply)
      and is_recorded(was, now, page, letter)
  }

  var shop = shop_on(db, user, id, page, :run)
  shop.change_supply(letter, supply) catch refusal { fail explain(refusal) }
  db.save_shop(id, shop)
}

export mutation call_time(user: User, edit db: State, id: Text, page: Int) {
  claim if game_in(old db, id) is some(game) {
    succeeds == (hosts(old db, user, id) and is_at(old db, id, page) and game.is_started)
  }

  claim if succeeds { changes_only_game(old db, db, id) }
  claim if succeeds {
    game_in(old db, id) is some(was)
      and game_in(db, id) is some(game)
      and (game.is_time_called or was.stage() is :over)
      and game.lines == was.lines
      and game.printed == was.printed
  }

  var shop = shop_on(db, user, id, page, :run)
  shop.game.call_time() catch refusal { fail explain(refusal) }
  db.save_shop(id, shop)
}

// `page` is the one that the break follows.
export mutation end_match(user: User, edit db: State, id: Text, page: Int) {
  claim if (old db).shop_at(id) is some(was) {
    succeeds == (hosts(old db, user, id) and is_at(old db, id, page) and was.stage() is :on_break)
  }

  claim if succeeds { changes_only_shop(old db, db, id) }
  claim if succeeds {
    (old db).shop_at(id) is some(was)
      and db.shop_at(id) is some(now)
      and now.stage() is :over
      and identical(now, Shop { ..was, is_ended_early: true })
  }

  var shop = access.shop(db, user, id, :run)
  shop.end(page) catch refusal { fail explain(refusal) }
  db.save_shop(id, shop)
}

fn shop_on(db: State, user: User, id: Str, page: Int, action: access.Action) -> Shop {
  shop = access.shop(db, user, id, action)
  shop.check_page(page) catch refusal { fail explain(refusal) }
  shop
}

// The latest page.
spec fn game_in(db: State, id: Str) -> Game? { db.shop_at(id)?.game }

spec fn is_at(db: State, id: Str, page: Int) -> Bool {
  db.shop_at(id) is some(shop) and shop.earlier.size + 1 == page
}

spec fn changes_only_shop(before: State, after: State, id: Str) -> Bool {
  identical(after.seats, before.seats)
    and after.shops.differs_only_at(before.shops, id)
    and before.shop_at(id) is some(was)
    and after.shop_at(id) is some(now)
    and now.title == was.title
    and now.code == was.code
}

spec fn changes_only_game(before: State, after: State, id: Str) -> Bool {
  changes_only_shop(before, after, id)
    and before.shop_at(id) is some(was)
    and after.shop_at(id) is some(now)
    and identical(now, Shop { ..was, game: now.game })
    and now.game.setup == was.game.setup
    and (now.game.share == was.game.share or not was.game.is_started)
}

// A supply that changed has a new record for its notice, and one that didn't has none.
spec fn is_recorded(was: Shop, now: Shop, page: Int, letter: Letter) -> Bool {
  (old_supply, new_supply) =
    (was.game.setup.sorts[letter].supply, now.game.setup.sorts[letter].supply)
  if old_supply == new_supply { return now.supply_changes == was.supply_changes }
  now.supply_changes.last() is some(change)
    and change.number == (was.supply_changes.last()?.number else 0) + 1
    and change == SupplyChange { ..change, page, letter, was: old_supply, now: new_supply }
}

spec fn hosts(db: State, user: User, id: Str) -> Bool { db.seats.row((id, user.id)) == some(:host) }

pub spec fn is_held_back(db: State, user: User, now: Moment, id: Str) -> Bool {
  game_in(db, id) is some(game) and game.has_to_make_way(user.id, now) and any other: Text {
    db.seats.row((id, other)) is not none and game.is_short(other)
  }
}

spec fn can_print(db: State, user: User, now: Moment, id: Str, page: Int, number: Int) -> Bool {
  game_in(db, id) is some(game)
    and is_at(db, id, page)
    and number == game.printed + 1
    and number <= game.lines.size
    and db.seats.row((id, user.id)) is not none
    and (hosts(db, user, id) or now - game.lines[game.printed].set_at >= 5m)
}
