// Matches of several pages, played by calling the server.
import calls { Edit }
import server/scenarios
import ../share/plan { Plan, pairs_plan }
import ./account { joined }
import ./main { play }
import ./press
import ./scenes {
  Lags, Table, at_once, code_of, line, play_first_page, seen_by, share_used, take_seat,
  three_playing, two_playing,
}
import ./seats
import ./shops

with scenarios

test "totals add up over the pages, also for a latecomer and someone who has left" {
  play(() => {
    table = two_playing(pairs_plan(q_supply: 9))
    Table { id, ann, bo, cy } = table
    play_first_page(table)
    bo.send(Server.seats.leave(id))
    take_seat(cy, ann, id)
    ann.send(Server.press.start(id, 2))
    cy.send(line(id, 2, "pen quad", 25))
    cy.send(line(id, 2, "ink mat", 18))
    ann.send(line(id, 2, "ink type", 16))
    for number in 1..=2 { ann.send(Server.press.print(id, 2, number)) }

    shop = seen_by(cy, id)
    rows = shop.printers.map(
      it => (it.name, it.place, it.lines, it.points_by_page, it.points, it.points_waiting)
    )
    expect rows.sorted() == [
      ("ann", 3, 2, [16, 0], 16, 16),
      ("bo", 1, 2, [43, 0], 43, 0),
      ("cy", 1, 2, [0, 43], 43, 0),
    ]
    expect shop.earlier.map(page => page.lines.map(it => it.score.total())) == [[18, 25, 16, 0]]
  })
}

test "requests that were made on one page don't take effect on the next" {
  play(() => {
    table = two_playing(pairs_plan(page_count: 3, q_supply: 9))
    Table { id, ann, bo, .. } = table
    play_first_page(table)
    ann.send(Server.press.start(id, 2))
    bo.send(line(id, 2, "ink mat", 18))
    before = seen_by(ann, id)
    for (sender, call) in [
      (copy ann, Server.press.print(id, 1, 1)),
      (copy ann, Server.press.call_time(id, 1)),
      (copy bo, line(id, 1, "pen quad", 25)),
    ] {
      expect sender.send(call) fails e and e.message.starts_with("That was meant for another page.")
    }

    expect seen_by(ann, id) == before and before.waiting.map(it => it.number) == [1]

    ann.send(Server.press.call_time(id, 2))
    ann.send(Server.press.print(id, 2, 1))
    on_break = seen_by(ann, id)
    ann.send(Server.press.start(id, 2))
    expect ann.send(Server.press.end_match(id, 1)) fails e and e.message.contains("another page")
    expect seen_by(ann, id) == on_break and (on_break.stage, on_break.page) == (:on_break, 2)
  })
}

test "only the host goes on from a break, and ending the match there is final" {
  play(() => {
    Table { id, ann, bo, cy } = two_playing(pairs_plan(page_count: 3, q_supply: 9))
    bo.send(line(id, 1, "ink mat", 18))
    ann.send(Server.press.call_time(id, 1))
    (starting, ending) = (Server.press.start(id, 2), Server.press.end_match(id, 1))
    for call in [copy starting, copy ending] {
      expect ann.send(call) fails e and e.message == "This page has to be closed and printed first."
    }

    ann.send(Server.press.print(id, 1, 1))
    saved = ann.send(Server.shops.plan_of(id))
    widening = Server.shops.change_plan(id, Edit.of(saved, Plan { ..saved, line_width: 18 }))
    for reply in [bo.post_call(starting), bo.post_call(widening), bo.post_call(ending)] {
      expect reply.status() == 403 and reply.contains("Only the host can do that.")
    }

    expect ann.send(Server.shops.delete(id)) fails e
      and e.message == "This match is under way. End it first."

    ann.send(ending)
    shop = seen_by(bo, id)
    expect shop.stage is :over
    expect shop.printers.map(it => (it.name, it.place, it.points)) == [("bo", 1, 18), ("ann", 2, 0)]
    expect cy.send(Server.seats.join(code_of(ann, id))) fails e
      and e.message == "That game has finished."
    expect ann.send(starting) fails e and e.message == "The match is over."
    expect ann.send(widening) fails e and e.message.contains("its setup can't change")
    ann.send(Server.shops.delete(id))
  })
}

test "the number of pages can change until the first starts, and the rest again in a break" {
  play(() => {
    ann = joined("ann")
    id = ann.send(Server.shops.open(pairs_plan(page_count: 1, q_supply: 9)))
    first = ann.send(Server.shops.plan_of(id))
    saved = ann.send(Server.shops.change_plan(id, Edit.of(first, Plan { ..first, page_count: 2 })))
    ann.send(Server.press.start(id, 1))
    ann.send(Server.press.call_time(id, 1))
    longer = Edit.of(saved, Plan { ..saved, page_count: 3 })
    expect ann.send(Server.shops.change_plan(id, longer)) fails e
      and e.message == "The number of pages is fixed once the first has started."

    wider = Plan { ..saved, line_width: 18 }
    expect ann.send(Server.shops.change_plan(id, Edit.of(saved, wider))) == wider
    expect seen_by(ann, id).setup.line_width == 16 and ann.send(Server.shops.plan_of(id)) == wider
    ann.send(Server.press.start(id, 2))
    expect seen_by(ann, id).setup.line_width == 18
  })
}

test "a share holds through a race and a return, and lifts while all who are seated have had theirs" (
  lags: Lags,
) {
  play(() => {
    Table { id, ann, bo, cy } = three_playing(Plan { ..pairs_plan(q_supply: 9), page_length: 6 })
    ann.send(line(id, 1, "ink mat", 18))
    ann.send(line(id, 1, "pen quad", 25))
    bo.send(line(id, 1, "ink type", 16))
    tries = [line(id, 1, "mat ink", 0), line(id, 1, "pen mat", 0), line(id, 1, "type pen", 0)]
    replies = at_once(lags, i => bo.post_call(tries[i]))
    expect replies.count(reply => reply.status() == 200) == 1
    expect replies.count(reply => reply.contains(share_used)) == 2

    another = line(id, 1, "quad mat", 0)
    bo.send(Server.seats.leave(id))
    take_seat(bo, ann, id)
    expect bo.send(another) fails e and e.message.starts_with(share_used)
    cy.send(Server.seats.leave(id))
    bo.send(another)

    di = joined("di")
    take_seat(di, ann, id)
    expect bo.send(another) fails e and e.message.starts_with(share_used)
    di.send(another)
    expect seen_by(ann, id).stage is :last_call
  })
}
