// Plays drawn matches against the server, and compares each reply and each view with model.tests.
import random
import server/scenarios { Reply, TestClient, kill, move_clock, start }
import ../share/plan
import ../share/setup { PageCount }
import ./account { joined }
import ./main { play }
import ./model { Model, ModelLine, Person, Row, Turn, draw_pause, draw_setup, small_match }
import ./scenes { code_of, id_of, take_seat }
import ./seats
import ./shop_view { ShopView, ShownLine }
import ./shops
import ./press

// A shop on the server. The clients and their ids are in Person's order, and `code` is the latest
// that anyone has seen.
pub data Served {
  id: Text,
  clients: List<TestClient>,
  user_ids: List<Text>,
  first_code: Text,
  code: Text,
}

pub fn everyone() -> List<TestClient> { Person.all.map(person => joined(person.name)) }

pub fn open_shop(clients: [TestClient], model: Model) -> Served {
  ann = clients[0]
  id = ann.send(
    Server.shops.open(plan.from_setup("Test Press", PageCount(model.page_count), model.setup))
  )
  for newcomer in clients[1..] { take_seat(newcomer, ann, id) }
  user_ids = Person.all.map(person => id_of(person.name, ann, id))
  code = code_of(ann, id)
  Served { id, clients, user_ids, first_code: code, code }
}

pub fn Served.post(self, turn: Turn) -> Reply {
  client = @clients[Int(turn.by)]
  match turn.move {
    :join(0) => client.post_call(Server.seats.join(@first_code))
    :join(_) => client.post_call(Server.seats.join(@code))
    :leave => client.post_call(Server.seats.leave(@id))
    :remove(person) => client.post_call(Server.seats.dismiss(@id, @user_ids[Int(person)]))
    :replace_code => client.post_call(Server.seats.replace_code(@id))
    :start => client.post_call(Server.press.start(@id, turn.page))
    :set_line(words, points) =>
      client.post_call(Server.press.set_line(@id, turn.page, words, points))
    :print(number) => client.post_call(Server.press.print(@id, turn.page, number))
    :change_supply(letter, supply) =>
      client.post_call(Server.press.change_supply(@id, turn.page, letter, supply))
    :call_time => client.post_call(Server.press.call_time(@id, turn.page))
    :end_match => client.post_call(Server.press.end_match(@id, turn.page))
    :delete => client.post_call(Server.shops.delete(@id))
  }
}

// None if they aren't in the shop.
pub fn Served.view(edit self, person: Person) -> ShopView? {
  shop = @clients[Int(person)].send(Server.shop_view.get(@id)) catch refusal {
    expect refusal.kind is :not_found
    return none
  }

  @code = shop.code
  shop
}

pub fn explains_reply(model: Model, turn: Turn, reply: Reply) -> Bool {
  reasons = model.reasons_against(turn)
  if reasons.is_empty() { return reply.status() == 200 }
  400 <= reply.status() < 500 and reasons.any(reason => reply.contains(reason))
}

pub fn explains_view(model: Model, viewer: Person, view: ShopView?) -> Bool {
  shop = view else return not model.seated.has(viewer)
  rows = shop.printers.map(it => Row {
    place: it.place,
    name: it.name,
    has_left: it.has_left,
    lines: it.lines,
    points: it.points,
    points_by_page: it.points_by_page,
    points_waiting: it.points_waiting,
  })

  model.seated.has(viewer)
    and shop.may_run == (viewer is :ann)
    and shop.stage == model.stage()
    and shop.page == model.page()
    and shop.earlier.map(page => page.lines.map(as_model_line)) == model.earlier
    and shop.share.map(share => (share.lines, share.left)) == model.share_and_rest(viewer)
    and shop.setup.sorts == model.setup.sorts
    and shop.in_case == model.case_after([])
    and shop.printed.map(as_model_line) == model.printed
    and shop.waiting.map(as_model_line) == model.waiting
    and shop.printers.all(
      it => it.is_me == (it.name == viewer.name) and it.is_host == (it.name == "ann")
    )
    and rows.map(row => row.place) == model.rows().map(row => row.place)
    and rows.sorted_by(row => (row.place, row.name[..])) == model.rows()
}

fn as_model_line(line: ShownLine) -> ModelLine {
  points = line.score.for_words + line.score.for_spacing
  ModelLine { by: line.printer, words: line.words, spaces: line.spaces, points }
}

pub fn take_turn(edit served: Served, edit model: Model, turn: Turn) {
  expect explains_reply(model, turn, served.post(turn))
  model.take_turn(turn)
  expect explains_view(model, :ann, served.view(:ann))
}

// The model counts whole minutes, since all of a match's calls together take less than one.
pub fn pass_minutes(edit model: Model, minutes: Int) {
  if minutes > 0 { move_clock(1m * minutes) }
  model.pass_minutes(minutes)
}

test "the server plays drawn matches as the model does, through restarts" (seed: u32)
    with scenarios {
  set_time_limit(2m)
  play(() => {
    clients = everyone()
    var rng = random.new(seed)
    drawn = [1, 2].map(page_count => Model { setup: draw_setup(edit rng), page_count })
    for first in [Model {}, small_match()] + drawn {
      var model = copy first
      var served = open_shop(clients, model)
      for _ in 0..40 * model.page_count {
        pass_minutes(edit model, draw_pause(edit rng))
        turn = model.draw_turn(edit rng)
        take_turn(edit served, edit model, turn)
        if rng.below(40) == 0 {
          kill()
          start([])
        }

        expect explains_view(model, turn.by, served.view(turn.by))
      }
    }
  })
}
