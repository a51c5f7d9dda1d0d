import server/scenarios
import ../share/plan { small_plan }
import ./account { joined }
import ./main { play }
import ./press
import ./scenes { Table, code_of, long_line, seen_by, take_seat, three_in_lobby, three_playing }
import ./seats

test "someone's list has just their own shops, newest first" with scenarios {
  play(() => {
    (ann, bo) = (joined("ann"), joined("bo"))
    first = ann.send(Server.shops.open(small_plan("First")))
    _ = ann.send(Server.shops.open(small_plan("Ann's own")))
    _ = bo.send(Server.shops.open(small_plan("Third")))
    take_seat(bo, ann, first)
    listed = bo.send(Server.shops.mine()).map(shop => (shop.title, shop.is_host))
    expect listed == [("Third", true), ("First", false)]
  })
}

test "a plan that can't be read opens no shop" with scenarios {
  play(() => {
    ann = joined("ann")
    (words, named) = each(("naïve", "naïve"), ("ink - don't", "don't"))
    expect ann.send(Server.shops.open(Plan { ..small_plan(), words })) fails e
      and e.message.starts_with("“{named}” can't be set.")
    expect ann.send(Server.shops.mine()).is_empty()
  })
}

test "only the host changes the plan, and only until the match starts" with scenarios {
  play(() => {
    Table { id, ann, bo, .. } = three_in_lobby()
    first = ann.send(Server.shops.plan_of(id))
    widening = Server.shops.change_plan(id, Edit.of(first, Plan { ..first, line_width: 40 }))
    expect bo.send(widening) fails e and e.message == "Only the host can do that."
    wider = ann.send(widening)
    expect seen_by(bo, id).setup.line_width == 40

    ann.send(Server.press.start(id, 1))
    expect ann.send(Server.shops.change_plan(id, Edit.of(wider, first))) fails e
      and e.message == "This page has started, so its setup can't change."
  })
}

test "only the host deletes a shop, and not while its match is under way" with scenarios {
  play(() => {
    Table { id, ann, bo, .. } = three_playing()
    (code, deleting) = (code_of(ann, id), Server.shops.delete(id))
    expect ann.send(deleting) fails e and e.message.starts_with("This game is under way.")
    bo.send(long_line(id))
    ann.send(Server.press.call_time(id, 1))
    expect ann.send(deleting) fails e and e.message.starts_with("This game is under way.")
    ann.send(Server.press.print(id, 1, 1))
    expect bo.send(deleting) fails e and e.message == "Only the host can do that."
    ann.send(deleting)
    expect bo.send(Server.shops.mine()).is_empty()
    expect bo.send(Server.seats.join(code)) fails e and e.kind is :not_found
  })
}

test "a host who has 200 shops has to delete one to open another" with scenarios {
  set_time_limit(2m)
  play(() => {
    (ann, bo, opening) = (joined("ann"), joined("bo"), Server.shops.open(small_plan()))

    // A shop that Ann has only joined doesn't count.
    take_seat(ann, bo, bo.send(opening))
    ids = List.filled_by(200, _ => ann.send(opening))
    expect ann.send(opening) fails e and e.message.starts_with("You host 200 shops")

    // Ann can still join and play, and nobody else is held back.
    take_seat(ann, bo, bo.send(opening))
    ann.send(Server.press.start(ids[1], 1))
    ann.send(long_line(ids[1]))

    ann.send(Server.shops.delete(ids[0]))
    _ = ann.send(opening)
    expect ann.send(Server.shops.mine()).size == 202
  })
}
