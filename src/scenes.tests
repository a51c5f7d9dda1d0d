// What the scenes share: shops to begin from, moves to make there, and ways to look at them. Their
// plans are in share/plan.tests, and what they do in a tab is in screens/tabs.tests.
import calls { ExportCall }
import tasks
import server/scenarios { Reply, TestClient, checkpoint, set_disk_fault, wait }
import ../share/letters { Letter, Word }
import ../share/plan { Plan, small_plan }
import ./account { joined }
import ./press
import ./seats
import ./shop_view { ShopView }
import ./shops

pub const k: Letter = 10
pub const m: Letter = 12
pub const q: Letter = 16

pub const too_early = "Only the host can print a line until it has waited five minutes."
pub const share_used = "You've had your share of this page."

pub data Table { id: Text, ann: TestClient, bo: TestClient, cy: TestClient }

// Ann hosts, and Bo and Cy have joined.
pub fn three_in_lobby(plan: Plan = small_plan()) -> Table {
  (ann, bo, cy) = (joined("ann"), joined("bo"), joined("cy"))
  id = ann.send(Server.shops.open(plan))
  take_seat(bo, ann, id)
  take_seat(cy, ann, id)
  Table { id, ann, bo, cy }
}

// Ann hosts, Bo and Cy have joined, and page 1 has started.
pub fn three_playing(plan: Plan = small_plan()) -> Table {
  table = three_in_lobby(plan)
  table.ann.send(Server.press.start(table.id, 1))
  table
}

// Ann hosts, Bo has joined, and page 1 has started. Cy has an account, but no seat.
pub fn two_playing(plan: Plan) -> Table {
  (ann, bo, cy) = (joined("ann"), joined("bo"), joined("cy"))
  id = ann.send(Server.shops.open(plan))
  take_seat(bo, ann, id)
  ann.send(Server.press.start(id, 1))
  Table { id, ann, bo, cy }
}

pub fn take_seat(newcomer: TestClient, host: TestClient, id: Str) {
  expect newcomer.send(Server.seats.join(code_of(host, id))) == id
}

pub fn seen_by(printer: TestClient, id: Str) -> ShopView { printer.send(Server.shop_view.get(id)) }

pub fn code_of(member: TestClient, id: Str) -> Text { seen_by(member, id).code }

pub fn id_of(name: Str, host: TestClient, shop_id: Str) -> Text {
  (seen_by(host, shop_id).printers.first_where(it => it.name == name) else panic("not listed")).id
}

pub fn line(id: Str, page: Int, text: Str, points: Int) -> ExportCall<()> {
  words = text.words().list().map(word => Word.of(word) else panic("it's a word"))
  Server.press.set_line(id, page, words, points)
}

// For `small_plan`, two lines that both need the only q, and one that doesn't.
pub fn quoin_line(id: Str) -> ExportCall<()> {
  Server.press.set_line(id, 1, ["quoin", "ink", "mat"], 64)
}

pub fn quad_line(id: Str) -> ExportCall<()> {
  Server.press.set_line(id, 1, ["quad", "type", "type"], 48)
}

pub fn long_line(id: Str) -> ExportCall<()> {
  Server.press.set_line(id, 1, ["letterpressmen"], 196)
}

// For `pairs_plan`. Bo wins it by 43 to 16.
pub fn play_first_page(table: Table) {
  Table { id, ann, bo, .. } = table
  bo.send(line(id, 1, "ink mat", 18))
  bo.send(line(id, 1, "pen quad", 25))
  in_case = seen_by(bo, id).in_case
  expect bo.send(line(id, 1, "ink type", 16)) fails e and e.message.starts_with(share_used)
  expect seen_by(bo, id).in_case == in_case
  ann.send(line(id, 1, "ink type", 16))
  ann.send(line(id, 1, "mat ink", 0))
  for number in 1..=4 { ann.send(Server.press.print(id, 1, number)) }
}

pub fn wait_until(time: Moment) { wait(Duration.from_ms(time.ms() - checkpoint().at)) }

// How many milliseconds late each of three calls is sent. Starting the server makes a run so long
// that a simulation tries only a dozen orders, but a test with a parameter gets a new one each run.
pub type Lag = Int where 0 <= it <= 12
pub type Lags = [Lag; 3]

// The disk is slow meanwhile, so that a call can arrive while another is being saved.
pub fn at_once(lags: Lags, post: concurrent fn(Int) -> Reply) -> List<Reply> {
  set_disk_fault(:slow(5ms), optional: true)
  replies = tasks.map_index(3, i => {
    if lags[i] > 0 { wait(1ms * lags[i]) }
    post(i)
  })

  set_disk_fault(:ok)
  replies
}
