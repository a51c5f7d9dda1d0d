// Changing a letter's supply during a page, by calling the server.
import calls { Edit }
import server/scenarios { TestClient, kill, start }
import ../share/letters { Letter }
import ../share/plan { Plan, pairs_plan }
import ./main { play }
import ./press
import ./scenes { Table, k, line, m, q, seen_by, two_playing }
import ./shops

with scenarios

fn stock(printer: TestClient, id: Str, letter: Letter) -> Text {
  shop = seen_by(printer, id)
  "{shop.in_case[letter]} of {shop.setup.sorts[letter].supply}"
}

const not_in_play = "The case can only be changed while the page is taking lines."

test "a line that needs a letter with no supply takes nothing, until there's one again" {
  play(() => {
    Table { id, ann, bo, .. } = two_playing(pairs_plan(is_shared: false))
    ann.send(Server.press.change_supply(id, 1, k, 0))
    before = seen_by(bo, id)
    expect bo.send(line(id, 1, "ink mat", 18)) fails e and e.message.contains("needs 1 more k")
    expect seen_by(bo, id) == before
    ann.send(Server.press.change_supply(id, 1, k, 1))
    bo.send(line(id, 1, "ink mat", 18))
    expect stock(bo, id, k) == "0 of 1"
  })
}

test "a new supply counts what's waiting, is the same if it's sent twice, and survives a restart" {
  play(() => {
    Table { id, ann, bo, .. } = two_playing(pairs_plan(is_shared: false))
    bo.send(line(id, 1, "ink mat", 18))
    ann.send(Server.press.change_supply(id, 1, m, 5))
    once = seen_by(bo, id)
    expect stock(bo, id, m) == "4 of 5"
    ann.send(Server.press.change_supply(id, 1, m, 5))
    expect seen_by(bo, id) == once
    kill()
    start([])
    expect seen_by(bo, id) == once
    ann.send(Server.press.print(id, 1, 1))
    expect seen_by(bo, id).printers.map(it => (it.name, it.points)) == [("bo", 18), ("ann", 0)]
    expect stock(bo, id, m) == "5 of 5"
  })
}

test "a supply can't be cut below what the waiting lines hold, until they're printed" {
  play(() => {
    Table { id, ann, bo, .. } = two_playing(pairs_plan(is_shared: false))
    bo.send(line(id, 1, "ink mat", 18))
    bo.send(line(id, 1, "pen mat", 9))
    before = seen_by(bo, id)
    expect ann.send(Server.press.change_supply(id, 1, m, each(0, 1))) fails e
      and e.message.starts_with(
        "The queue holds 2 pieces of m, so its supply can't be less than 2."
      )
    expect seen_by(bo, id) == before
    ann.send(Server.press.change_supply(id, 1, m, 2))
    expect stock(bo, id, m) == "0 of 2"
    for number in 1..=2 { ann.send(Server.press.print(id, 1, number)) }
    ann.send(Server.press.change_supply(id, 1, m, 0))
    expect stock(bo, id, m) == "0 of 0"
  })
}

test "only the host changes a supply, and only to a number from 0 to 99" {
  play(() => {
    Table { id, ann, bo, cy } = two_playing(pairs_plan(is_shared: false))
    (before, raising) = (seen_by(ann, id), Server.press.change_supply(id, 1, q, 3))
    expect bo.send(raising) fails e and e.message == "Only the host can do that."
    expect cy.send(raising) fails e and e.kind is :not_found
    for (letter, supply, field) in [
      (16, -1, "supply"), (16, 100, "supply"), (-1, 3, "letter"), (26, 3, "letter"),
    ] {
      reply = post_unchecked(ann, id, letter, supply)
      expect reply.status() == 400 and reply.contains(field)
    }

    expect seen_by(ann, id) == before
    expect post_unchecked(ann, id, q, 99).status() == 200 and stock(bo, id, q) == "99 of 99"
  })
}

fn post_unchecked(sender: TestClient, id: Str, letter: Int, supply: Int) -> scenarios.Reply {
  sender.with_header("idempotency-key", "supply-{letter}-{supply}").post(
    "/_calls/press/change_supply",
    "\{\"id\": \"{id}\", \"page\": 1, \"letter\": {letter}, \"supply\": {supply}}",
  )
}

test "the case can't be changed before the start, once the page is closed, or in a break" {
  play(() => {
    Table { id, ann, bo, .. } = two_playing(pairs_plan(is_shared: false))
    supply = each(1, 3)
    unstarted = ann.send(Server.shops.open(pairs_plan(is_shared: false)))
    expect ann.send(Server.press.change_supply(unstarted, 1, q, supply)) fails e
      and e.message == not_in_play

    bo.send(line(id, 1, "ink mat", 18))
    if each(true, false) {
      ann.send(Server.press.call_time(id, 1))
    } else {
      for _ in 2..=4 { bo.send(line(id, 1, "ink mat", 0)) }
    }

    changing = Server.press.change_supply(id, 1, q, supply)
    for waiting in seen_by(ann, id).waiting {
      expect ann.send(changing) fails e and e.message == not_in_play
      ann.send(Server.press.print(id, 1, waiting.number))
    }

    expect ann.send(changing) fails e and e.message == not_in_play
    expect seen_by(ann, id).stage is :on_break and stock(ann, id, q) == "1 of 1"
  })
}

test "a new supply carries on to the next page, and a change is only for its own" {
  play(() => {
    Table { id, ann, bo, .. } = two_playing(pairs_plan(is_shared: false))
    ann.send(Server.press.change_supply(id, 1, q, 3))
    ann.send(Server.press.call_time(id, 1))
    expect ann.send(Server.shops.plan_of(id)).sorts[q].supply == 3
    ann.send(Server.press.start(id, 2))
    before = seen_by(bo, id)
    expect stock(bo, id, q) == "3 of 3" and before.earlier[0].setup.sorts[q].supply == 3
    expect ann.send(Server.press.change_supply(id, 1, q, 5)) fails e
      and e.message.starts_with("That was meant for another page.")
    expect seen_by(bo, id) == before
    ann.send(Server.press.change_supply(id, 2, q, 2))
    expect stock(bo, id, q) == "2 of 2" and seen_by(bo, id).earlier == before.earlier
  })
}

test "the later of a change in a break and one in the case carries on" {
  play(() => {
    Table { id, ann, .. } = two_playing(Plan { ..pairs_plan(is_shared: false), page_count: 3 })
    ann.send(Server.press.change_supply(id, 1, q, 3))
    ann.send(Server.press.call_time(id, 1))
    saved = ann.send(Server.shops.plan_of(id))
    var richer = copy saved
    richer.sorts[q].supply = 7
    _ = ann.send(Server.shops.change_plan(id, Edit.of(saved, richer)))
    ann.send(Server.press.start(id, 2))
    expect stock(ann, id, q) == "7 of 7"
    ann.send(Server.press.change_supply(id, 2, q, 2))
    ann.send(Server.press.call_time(id, 2))
    ann.send(Server.press.start(id, 3))
    expect stock(ann, id, q) == "2 of 2"
  })
}
