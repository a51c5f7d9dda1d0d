// These scenes call the server directly, as anyone could.
import calls { ExportCall }
import tasks
import server/scenarios { Reply, TestClient, anonymous, set_disk_fault, wait }
import ../share/plan { Plan, small_plan }
import ./account { joined, signed_in }
import ./main { play }
import ./seats { code_of, take_seat }
import ./shop_view { seen_by }
import ./shops

pub data Table { id: Text, ann: TestClient, bo: TestClient, cy: TestClient }

// Ann hosts, and Bo and Cy have joined.
pub fn gathered(plan: Plan = small_plan()) -> Table {
  (ann, bo, cy) = (joined("ann"), joined("bo"), joined("cy"))
  id = ann.send(Server.shops.open(plan))
  take_seat(bo, ann, id)
  take_seat(cy, ann, id)
  Table { id, ann, bo, cy }
}

pub fn started(plan: Plan = small_plan()) -> Table {
  table = gathered(plan)
  table.ann.send(Server.press.start(table.id, 1))
  table
}

// Two lines that both need the only q, and one that doesn't.
pub fn quoin_line(id: Str) -> ExportCall<()> {
  Server.press.set_line(id, 1, ["quoin", "ink", "mat"], 64)
}

pub fn quad_line(id: Str) -> ExportCall<()> {
  Server.press.set_line(id, 1, ["quad", "type", "type"], 48)
}

pub fn long_line(id: Str) -> ExportCall<()> {
  Server.press.set_line(id, 1, ["letterpressmen"], 196)
}

pub const too_early = "Only the host can print a line until it has waited five minutes."

// How many milliseconds late each of three calls is sent. Starting the server makes a run so long
// that a simulation tries only a dozen orders, but a test with a parameter gets a new one each run.
pub type Lag = Int where 0 <= it <= 12
pub type Lags = [Lag; 3]

// The disk is slow meanwhile, so that a call can arrive while another is being saved.
pub fn at_once(lags: Lags, post: concurrent fn(Int) -> Reply) -> List<Reply> {
  set_disk_fault(:slow(5ms), optional: true)
  replies = tasks.map_index(3, i => {
    if lags[i] > 0 { wait(1ms * lags[i]) }
    post(i)
  })

  set_disk_fault(:ok)
  replies
}

test "of three printers who reach for the only q at once, just one gets it" (lags: Lags)
    with scenarios {
  play(() => {
    Table { id, ann, bo, cy } = started()
    simulate(only: [], () => {
      tries = [(copy ann, quoin_line(id)), (copy bo, quad_line(id)), (copy cy, quoin_line(id))]
      replies = at_once(lags, i => tries[i].0.post_call(tries[i].1))
      expect replies.count(reply => reply.status() == 200) == 1
      expect replies.count(reply => reply.contains("Out of sorts! Your line needs 1 more q")) == 2
    })
  })
}

test "a line that the page wouldn't offer is refused, with the reason" with scenarios {
  play(() => {
    Table { id, ann, bo, .. } = gathered()
    expect bo.send(long_line(id)) fails e and e.message == "The game hasn't started yet."
    ann.send(Server.press.start(id, 1))
    expect bo.send(Server.press.set_line(id, 1, ["galley", "press"], 61)) fails e
      and e.message == "That line is 4 units too short."
    expect bo.send(Server.press.set_line(id, 1, ["quoin", "kin", "mat"], 64)) fails e
      and e.message == "“kin” isn't on this shop's word list."
    expect bo.send(Server.press.set_line(id, 1, ["letterpressmen"], 9_000)) fails e
      and e.message.contains("now worth 196 points")
    ann.send(Server.press.call_time(id, 1))
    expect bo.send(long_line(id)) fails e and e.message == "This page isn't taking any more lines."
  })
}

test "a move that names another page is refused, and changes nothing" with scenarios {
  play(() => {
    Table { id, ann, bo, .. } = started()
    bo.send(long_line(id))
    before = seen_by(ann, id)
    for page in [Int.min_value(), 0, 3, Int.max_value()] {
      for call in [
        Server.press.start(id, page),
        Server.press.set_line(id, page, ["quoin", "ink", "mat"], 64),
        Server.press.print(id, page, 1),
        Server.press.change_supply(id, page, 0, 5),
        Server.press.call_time(id, page),
      ] {
        expect ann.send(call) fails e
          and e.message == "That was meant for another page. This shop is at page 1."
      }

      expect not ann.send(Server.press.may_print(id, page, 1))
    }

    expect seen_by(ann, id) == before
  })
}

test "only the host runs the game, and a stranger can't play, even an admin" with scenarios {
  play(() => {
    Table { id, bo, .. } = started()
    bo.send(long_line(id))
    for call in [Server.press.start(id, 1), Server.press.call_time(id, 1)] {
      expect bo.send(call) fails e and e.message == "Only the host can do that."
    }

    expect bo.send(Server.press.print(id, 1, 1)) fails e and e.message == too_early
    for stranger in [joined("mal"), signed_in("admin")] {
      expect stranger.send(quoin_line(id)) fails e and e.kind is :not_found
      expect stranger.send(Server.press.print(id, 1, 1)) fails e and e.kind is :not_found
    }

    expect anonymous().send(quoin_line(id)) fails e and e.kind is :signed_out
  })
}

test "a host who presses Print in two tabs prints one line" with scenarios {
  play(() => {
    Table { id, ann, bo, cy } = started()
    bo.send(long_line(id))
    cy.send(quoin_line(id))
    replies = tasks.map_index(2, _ => ann.post_call(Server.press.print(id, 1, 1)))
    expect replies.count(reply => reply.status() == 200) == 1
    expect bo.send(quad_line(id)) fails e and e.message.starts_with("Out of sorts!")
  })
}

test "nobody joins a game that's over" with scenarios {
  play(() => {
    Table { id, ann, .. } = started()
    ann.send(Server.press.call_time(id, 1))
    expect joined("di").send(Server.seats.join(code_of(ann, id))) fails e
      and e.message == "That game has finished."
  })
}
