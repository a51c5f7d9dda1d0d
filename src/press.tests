// These scenes call the server directly, as anyone could.
import tasks
import server/scenarios { anonymous }
import ./account { joined, signed_in }
import ./main { play }
import ./scenes {
  Lags, Table, at_once, code_of, long_line, quad_line, quoin_line, seen_by, three_in_lobby,
  three_playing, too_early,
}
import ./seats

test "of three printers who reach for the only q at once, just one gets it" (lags: Lags)
    with scenarios {
  play(() => {
    Table { id, ann, bo, cy } = three_playing()
    simulate(only: [], () => {
      tries = [(copy ann, quoin_line(id)), (copy bo, quad_line(id)), (copy cy, quoin_line(id))]
      replies = at_once(lags, i => tries[i].0.post_call(tries[i].1))
      expect replies.count(reply => reply.status() == 200) == 1
      expect replies.count(reply => reply.contains("Out of sorts! Your line needs 1 more q")) == 2
    })
  })
}

test "a line that the browser wouldn't offer is refused, with the reason" with scenarios {
  play(() => {
    Table { id, ann, bo, .. } = three_in_lobby()
    expect bo.send(long_line(id)) fails e and e.message == "The game hasn't started yet."
    ann.send(Server.press.start(id, 1))
    expect bo.send(Server.press.set_line(id, 1, ["galley", "press"], 61)) fails e
      and e.message == "That line is 4 units too short."
    expect bo.send(Server.press.set_line(id, 1, ["quoin", "kin", "mat"], 64)) fails e
      and e.message == "“kin” isn't on this shop's word list."
    expect bo.send(Server.press.set_line(id, 1, ["letterpressmen"], 9_000)) fails e
      and e.message.contains("now worth 196 points")
    ann.send(Server.press.call_time(id, 1))
    expect bo.send(long_line(id)) fails e and e.message == "This page isn't taking any more lines."
  })
}

test "a move that names another page is refused, and changes nothing" with scenarios {
  play(() => {
    Table { id, ann, bo, .. } = three_playing()
    bo.send(long_line(id))
    before = seen_by(ann, id)
    for page in [Int.min_value(), 0, 3, Int.max_value()] {
      for call in [
        Server.press.start(id, page),
        Server.press.set_line(id, page, ["quoin", "ink", "mat"], 64),
        Server.press.print(id, page, 1),
        Server.press.change_supply(id, page, 0, 5),
        Server.press.call_time(id, page),
      ] {
        expect ann.send(call) fails e
          and e.message == "That was meant for another page. This shop is at page 1."
      }

      expect not ann.send(Server.press.may_print(id, page, 1))
    }

    expect seen_by(ann, id) == before
  })
}

test "only the host runs the match, and a stranger can't play, even an admin" with scenarios {
  play(() => {
    Table { id, bo, .. } = three_playing()
    bo.send(long_line(id))
    for call in [Server.press.start(id, 1), Server.press.call_time(id, 1)] {
      expect bo.send(call) fails e and e.message == "Only the host can do that."
    }

    expect bo.send(Server.press.print(id, 1, 1)) fails e and e.message == too_early
    for stranger in [joined("mal"), signed_in("admin")] {
      expect stranger.send(quoin_line(id)) fails e and e.kind is :not_found
      expect stranger.send(Server.press.print(id, 1, 1)) fails e and e.kind is :not_found
    }

    expect anonymous().send(quoin_line(id)) fails e and e.kind is :signed_out
  })
}

test "a host who presses Print in two tabs prints one line" with scenarios {
  play(() => {
    Table { id, ann, bo, cy } = three_playing()
    bo.send(long_line(id))
    cy.send(quoin_line(id))
    replies = tasks.map_index(2, _ => ann.post_call(Server.press.print(id, 1, 1)))
    expect replies.count(reply => reply.status() == 200) == 1
    expect bo.send(quad_line(id)) fails e and e.message.starts_with("Out of sorts!")
  })
}

test "nobody joins a match that's over" with scenarios {
  play(() => {
    Table { id, ann, .. } = three_playing()
    ann.send(Server.press.call_time(id, 1))
    expect joined("di").send(Server.seats.join(code_of(ann, id))) fails e
      and e.message == "That game has finished."
  })
}
