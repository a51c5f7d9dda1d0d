import server/scenarios { anonymous, kill, start }
import ../share/plan { small_plan }
import ./account { joined }
import ./main { play }
import ./press
import ./scenes { Table, code_of, id_of, quoin_line, seen_by, take_seat, three_playing }
import ./shop_view { ShopView }
import ./shops

test "a code lets someone in however it's typed, and a wrong one doesn't" with scenarios {
  play(() => {
    (ann, bo) = (joined("ann"), joined("bo"))
    id = ann.send(Server.shops.open(small_plan()))
    code = code_of(ann, id)
    expect bo.send(Server.seats.join(each("", "AAAAA-AAAAA", id))) fails e
      and e.message.starts_with("No shop has that code.")
    expect anonymous().send(Server.seats.join(code)) fails e and e.kind is :signed_out
    expect bo.send(Server.seats.join(code.lower_ascii().replace("-", " "))) == id
  })
}

test "a host who follows their own invitation is still the host" with scenarios {
  play(() => {
    ann = joined("ann")
    take_seat(ann, ann, ann.send(Server.shops.open(small_plan())))
    expect ann.send(Server.shops.mine())[0].is_host
  })
}

test "someone who is removed can't look or come back, and their line is still printed"
    with scenarios {
  play(() => {
    Table { id, ann, bo, cy } = three_playing()
    (old_code, removing) = (code_of(bo, id), Server.seats.dismiss(id, id_of("bo", ann, id)))
    bo.send(quoin_line(id))
    expect cy.send(removing) fails e and e.message == "Only the host can do that."
    ann.send(removing)
    expect bo.send(Server.shop_view.get(id)) fails e and e.kind is :not_found
    expect bo.send(Server.seats.join(old_code)) fails e and e.kind is :not_found

    ann.send(Server.press.print(id, 1, 1))
    leader = copy seen_by(cy, id).printers[0]
    expect (leader.name, leader.points, leader.has_left) == ("bo", 64, true)
  })
}

test "a printer can leave and come back, but a host has to stay" with scenarios {
  play(() => {
    Table { id, ann, bo, .. } = three_playing()
    bo.send(Server.seats.leave(id))
    expect bo.send(Server.shops.mine()).is_empty() and seen_by(ann, id).printers.size == 2
    take_seat(bo, ann, id)
    for call in [Server.seats.leave(id), Server.seats.dismiss(id, id_of("ann", ann, id))] {
      expect ann.send(call) fails e and e.message == "A host can't leave their own shop."
    }
  })
}

test "each new code shuts out all the earlier ones, and changes nothing else" with scenarios {
  play(() => {
    (Table { id, ann, bo, cy }, di) = (three_playing(), joined("di"))
    bo.send(quoin_line(id))
    before = seen_by(cy, id)
    var old_codes = List<Text>()
    for _ in 0..3 {
      old_codes.push(code_of(ann, id))
      ann.send(Server.seats.replace_code(id))
      for code in old_codes {
        expect di.send(Server.seats.invitation(code)) fails e and e.kind is :not_found
        expect di.send(Server.seats.join(code)) fails e and e.kind is :not_found
      }

      kill()
      start([])
    }

    expect seen_by(cy, id) == ShopView { ..before, code: code_of(ann, id) }
    take_seat(di, cy, id)
  })
}
