import server/scenarios { kill, start }
import ../share/setup { small_setup }
import ./main { play }
import ./press
import ./scenes { Lags, Table, at_once, long_line, quad_line, quoin_line, seen_by, three_playing }

// Puts the waiting lines' letters back one by one, and says whether that fills the case exactly.
fn adds_up(shop: ShopView) -> Bool {
  var pieces = copy shop.in_case
  for line in shop.waiting {
    for byte in line.words.join("").bytes { pieces[byte - 'a'] += 1 }
  }

  shop.in_case.all(left => left >= 0)
    and pieces == small_setup().sorts.map(sort => Int(sort.supply))
}

test "points count once they're printed, and equal points share a place" with scenarios {
  play(() => {
    Table { id, ann, bo, cy } = three_playing()
    cy.send(quoin_line(id))
    bo.send(long_line(id))
    ann.send(Server.press.print(id, 1, 1))
    rows = seen_by(bo, id).printers
      .map(it => (it.name, it.place, it.lines, it.points, it.points_waiting))
    expect rows[0] == ("cy", 1, 1, 64, 0)
    expect rows[1..].sorted() == [("ann", 2, 0, 0, 0), ("bo", 2, 0, 0, 196)]
  })
}

test "the queue and the case are the same after a restart" with scenarios {
  play(() => {
    Table { id, bo, cy, .. } = three_playing()
    bo.send(quoin_line(id))
    before = seen_by(bo, id)
    kill()
    start([])
    expect seen_by(bo, id) == before and before.waiting.size == 1
    expect cy.send(quad_line(id)) fails e and e.message.starts_with("Out of sorts!")
  })
}

test "a line takes its letters once, even if the server crashes or its disk fails" with scenarios {
  play(() => {
    Table { id, bo, .. } = three_playing()
    same_call = bo.with_header("idempotency-key", "first-line")
    _ = simulate(() => same_call.post_call(quoin_line(id)))
    same_call.send(quoin_line(id))
    expect seen_by(bo, id).waiting.size == 1 and adds_up(seen_by(bo, id))
  })
}

test "no letter is lost when printers set lines while the host prints" (lags: Lags) with scenarios {
  play(() => {
    Table { id, ann, bo, cy } = three_playing()
    bo.send(quoin_line(id))
    tries = [
      (copy ann, Server.press.print(id, 1, 1)),
      (copy bo, long_line(id)),
      (copy cy, quad_line(id)),
    ]
    replies = simulate(only: [], () => at_once(lags, i => tries[i].0.post_call(tries[i].1)))
    shop = seen_by(ann, id)
    expect adds_up(shop) and shop.printed.size == 1
    expect shop.waiting.size == if replies[2].status() == 200 { 2 } else { 1 }
  })
}
