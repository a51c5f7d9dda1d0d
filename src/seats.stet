// Joining a shop by its code.
import calls
import server/backend { User }
import ./access
import ./state { State }

pub type Invitation = access.Invitation

export query invitation(_user: User, db: State, code: Text) -> Invitation {
  access.invitation(db, code)
}

// Returns the shop's id. Someone who is there already keeps the seat that they have.
export mutation join(user: User, edit db: State, code: Text) -> Text {
  Invitation { shop_id, stage, .. } = access.invitation(db, code)
  if access.may(db, user, shop_id, :see) { return shop_id }
  if stage is :over { fail calls.invalid("That game has finished.") }
  db.seats.insert((shop_id, user.id), :printer)
  shop_id
}
