// Joining a shop by its code, and leaving it.
import calls
import server/backend { After, Tx, User }
import ./access
import ./codes
import ./shop { Shop }
import ./state { State }

pub type Invitation = access.Invitation

export query invitation(_user: User, db: State, code: Text) -> Invitation {
  access.invitation(db, code)
}

// Returns the shop's id. Someone who is there already keeps the seat that they have.
export mutation join(user: User, edit db: State, code: Text) -> Text {
  claim if succeeds {
    access.is_code_of(old db, result, code) and db.seats.row((result, user.id)) is not none
  }

  // Nobody gets a seat in any shop but by its own code.
  claim every id: Text {
    every user_id: Text {
      db.seats.row((id, user_id)) == old db.seats.row((id, user_id))
        or (user_id == user.id and access.is_code_of(old db, id, code))
    }
  }

  // The code works until the match is over.
  claim every id: Text {
    if access.is_code_of(old db, id, code)
        and (old db).shop_at(id) is some(shop)
        and shop.stage() is not :over {
      succeeds
    }
  }

  Invitation { shop_id, stage, .. } = access.invitation(db, code)
  if access.may(db, user, shop_id, :see) { return shop_id }
  if not stage.lets_people_join() { fail calls.invalid("That game has finished.") }
  db.seats.insert((shop_id, user.id), :printer)
  shop_id
}

export mutation leave(user: User, edit db: State, id: Text) {
  _ = access.shop(db, user, id, :leave)
  db.seats.remove((id, user.id))
}

// The printer's lines stay. The shop gets a new code, since they know the old one.
export mutation dismiss(_user: User, id: Text, printer_id: Text) -> After<Dismissal, ()> {
  After(Dismissal { shop_id: id, printer_id, new_code: codes.new_code() })
}

data Dismissal { shop_id: Text, printer_id: Text, new_code: Text }

Dismissal is backend.Change {
  fn save(self, user: User, edit db: State, edit _tx: Tx) {
    var shop = access.shop(db, user, @shop_id, :run)
    if db.seats.get((@shop_id, @printer_id)) == some(:host) {
      fail calls.invalid("A host can't leave their own shop.")
    }

    shop.code = @new_code
    db.save_shop(@shop_id, shop)
    db.seats.remove((@shop_id, @printer_id))
  }
}

// Shuts out whoever knows the code but has no seat.
export mutation replace_code(_user: User, id: Text) -> After<CodeChange, ()> {
  After(CodeChange { shop_id: id, new_code: codes.new_code() })
}

data CodeChange { shop_id: Text, new_code: Text }

CodeChange is backend.Change {
  fn save(self, user: User, edit db: State, edit _tx: Tx) {
    claim if (old db).shop_at(@shop_id) is not none {
      succeeds == (old db.seats.row((@shop_id, user.id)) == some(:host))
    }

    // Nothing changes but the code.
    claim identical(db.seats, old db.seats) and db.shops.differs_only_at(old db.shops, @shop_id)
    claim if succeeds {
      (old db).shop_at(@shop_id) is some(was)
        and db.shop_at(@shop_id) is some(now)
        and identical(now, Shop { ..was, code: @new_code })
    }

    var shop = access.shop(db, user, @shop_id, :run)
    shop.code = @new_code
    db.save_shop(@shop_id, shop)
  }
}
