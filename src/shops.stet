// Listing someone's shops, and opening, changing or deleting one.
import calls { Edit }
import server/backend { After, Tx, User }
import server/private_rows { Private }
import ../share/names { ShownName }
import ../share/plan { Plan, Title }
import ../share/setup { PageCount, Setup }
import ../share/stage { Stage }
import ./access
import ./codes
import ./page { Page }
import ./refusals { Refusal, explain }
import ./shop { Shop }
import ./shop_view { Printer }
import ./state { State, most_hosted }

pub data ListedShop {
  key id: Text,
  title: ShownName,
  stage: Stage,
  is_host: Bool,
  page: Int,
  page_count: Int,
  lines_printed: Int,
  page_length: Int,
  lines_waiting: Int,
  printers: List<Printer>,
}

export query mine(user: User, db: State) -> List<ListedShop> {
  access.shop_ids(db, user).map(id => listed(db, user, id))
}

pub fn listed(db: State, user: User, id: Str) -> ListedShop {
  shop = access.shop(db, user, id, :see)
  Shop { title, page_count, latest, .. } = shop
  ListedShop {
    id,
    title: names.shown(title),
    stage: shop.stage(),
    is_host: access.may(db, user, id, :run),
    page: shop.page_number(),
    page_count,
    lines_printed: latest.printed,
    page_length: latest.setup.page_length,
    lines_waiting: latest.waiting().size,
    printers: shop_view.printers(db, user, id, shop),
  }
}

// Returns the new shop's id. A transaction can't draw a random code, so that's done before it.
export mutation open(_user: User, plan: Plan) -> After<Opening, Text> {
  After(Opening {
    title: plan.title,
    page_count: plan.page_count,
    code: codes.new_code(),
    setup: plan.to_setup(),
  })
}

data Opening { title: Title, page_count: PageCount, code: Text, setup: Setup }

Opening is backend.Change {
  fn save(self, user: User, edit db: State, edit tx: Tx) -> Text {
    if db.seats.count_by(it => it.host, user.id) >= most_hosted {
      fail calls.invalid("You host {most_hosted} shops, which is the most. Delete one first.")
    }

    id = tx.new_id()
    shop = Shop { title: @title, code: @code, page_count: @page_count, latest: Page(@setup) }
    db.shops.insert(id, Private(id, shop))
    db.seats.insert((id, user.id), :host)
    id
  }
}

// For the host to edit, or to begin another shop from.
export query plan_of(user: User, db: State, id: Text) -> Plan {
  as_plan(access.shop(db, user, id, :see))
}

fn as_plan(shop: Shop) -> Plan {
  plan.from_setup(shop.title, shop.page_count, shop.coming_setup())
}

export mutation change_plan(user: User, edit db: State, id: Text, change: Edit<Plan>) -> Plan {
  var shop = access.shop(db, user, id, :run)
  typed = change.over(as_plan(shop))
  shop.change_setup(typed.to_setup(), typed.page_count) catch Refusal(refusal) {
    fail explain(refusal)
  }

  shop.title = typed.title
  saved = as_plan(shop)
  db.save_shop(id, shop)
  saved
}

export mutation delete(user: User, edit db: State, id: Text) {
  stage = access.shop(db, user, id, :run).stage()
  if stage is :on_break { fail calls.invalid("This match is under way. End it first.") }
  if stage is :playing | :last_call {
    fail calls.invalid("This game is under way. Call time, and print the last lines first.")
  }

  db.shops.remove(id)
  _ = db.seats.remove_range(:under(id))
}
