// Playing a game. Each of these is one transaction, so rivals who want the same letter take turns.
import calls { CallError }
import server/backend { Now, User }
import ../share/letters { Word }
import ../share/type_case
import ./access
import ./game { Refusal }
import ./state { State }

export mutation start(user: User, edit db: State, id: Text) {
  var shop = access.shop(db, user, id, :run)
  shop.game.start()
  db.save_shop(id, shop)
}

// `points` is what the printer was shown for the line. The server works out its own.
export mutation set_line(
  user: User,
  edit db: State,
  now: Now,
  id: Text,
  words: List<Word>,
  points: Int,
) {
  var shop = access.shop(db, user, id, :set_line)
  shop.game.set_line(user.id, words, points, now) catch refusal { fail explain(refusal) }
  db.save_shop(id, shop)
}

export mutation print(user: User, edit db: State, id: Text, number: Int) {
  var shop = access.shop(db, user, id, :run)
  shop.game.print(number) catch refusal { fail explain(refusal) }
  db.save_shop(id, shop)
}

export mutation call_time(user: User, edit db: State, id: Text) {
  var shop = access.shop(db, user, id, :run)
  shop.game.call_time() catch refusal { fail explain(refusal) }
  db.save_shop(id, shop)
}

pub fn explain(refusal: Refusal) -> CallError {
  reason: Text = match refusal {
    :not_started => "The game hasn't started yet."
    :already_started => "The game has started, so its setup can't change."
    :closed => "This game isn't taking any more lines."
    :allowance_used => "You have as many lines waiting as you may. Wait for one to be printed."
    :unlisted(word) => "“{word}” isn't on this shop's word list."
    :too_short(by) => "That line is {by.with_noun("unit", "units")} too short."
    :too_long(by) => "That line is {by.with_noun("unit", "units")} too long."
    :out_of_sorts(missing) => "Out of sorts! Your line needs {type_case.describe(missing)} than the case has now, so it took no letters."
    :worth(points) => "A word in your line has just been used, so the line is now worth {points.with_noun("point", "points")}. Send it again if you still want to."
    :not_next => "That line isn't next in the queue. It may have just been printed."
  }

  calls.invalid(reason)
}
