// All that a printer sees of a shop. It's one query, so that the case always agrees with the queue.
import server/backend { Now, User }
import ../share/letters { Word }
import ../share/names { ShownName }
import ../share/readiness
import ../share/scoring { Score }
import ../share/setup { Setup }
import ../share/stage { Stage }
import ../share/type_case { Counts, SupplyChange }
import ./access
import ./account
import ./page { Page, Line }
import ./press
import ./shop { Shop }
import ./standings
import ./state { State }

// `number` is the line's place on the page, counting from 1.
pub data ShownLine {
  key number: Int,
  printer: ShownName,
  is_mine: Bool,
  words: List<Word>,
  spaces: List<Int>,
  score: Score,
  set_at: Moment,
}

// A page that came before the latest, with the setup that it was set in.
pub data EarlierPage { key number: Int, setup: Setup, lines: List<ShownLine> }

pub data Printer {
  key id: Text,
  name: ShownName,
  is_me: Bool,
  is_host: Bool,
  has_left: Bool,
  place: Int,
  lines: Int,
  points: Int,
  points_by_page: List<Int>,
  points_waiting: Int,
}

// The viewer's share of a page. `held_until` may be past, since the view doesn't go by the clock.
pub data Share { lines: Int, left: Int, held_until: Moment? }

pub data ShopView {
  id: Text,
  title: ShownName,
  code: Text,
  may_run: Bool,
  stage: Stage,
  page_count: Int,
  earlier: List<EarlierPage>,
  supply_changes: List<SupplyChange>,
  next_setup: Setup?,  // if the host has changed it in this break
  page: Int,           // The setup, the case and the lines are this page's.
  setup: Setup,
  in_case: Counts,
  share: Share?,
  printed: List<ShownLine>,
  waiting: List<ShownLine>,  // oldest first
  printers: List<Printer>,   // best first
}

export query get(user: User, db: State, id: Text) -> ShopView {
  claim if db.shop_at(id) is not none { succeeds == (db.seats.row((id, user.id)) is not none) }
  claim if succeeds {
    db.shop_at(id) is some(saved)
      and saved is Shop { latest, .. }
      and result.stage == saved.stage()
      and result.page == saved.page_number()
      and shows_pages(result.earlier, saved.earlier, user)
      and result.supply_changes == saved.supply_changes
      and result.setup == latest.setup
      and result.in_case == latest.in_case
      and shows_share(result.share, latest, user)
      and shows(result.printed, latest.lines[..latest.printed], 0, user)
      and shows(result.waiting, latest.lines[latest.printed..], latest.printed, user)
  }

  shop = access.shop(db, user, id, :see)
  Shop { title, code, latest, .. } = shop
  lines = shown_lines(db, user, latest)
  ShopView {
    id,
    title: names.shown(title),
    code,
    may_run: access.may(db, user, id, :run),
    stage: shop.stage(),
    page_count: shop.page_count,
    earlier: earlier_pages(db, user, shop.earlier),
    supply_changes: shop.supply_changes,
    next_setup: shop.next_setup,
    page: shop.page_number(),
    setup: latest.setup,
    in_case: latest.in_case,
    share: share_of(db, user, id, latest),
    printed: lines[..latest.printed],
    waiting: lines[latest.printed..],
    printers: printers(db, user, id, shop),
  }
}

// From what `get` sends, the browser finds a line ready just when the server would take it.
// Nothing calls this.
pub fn browser_agrees(user: User, db: State, now: Now, id: Text, words: [Word]) -> ProofOnly<Bool> {
  claim if succeeds { result }

  shop = get(user, db, id)
  if shop.stage is not :playing or words.any(word => not shop.setup.words.has(word)) {
    return proof_only(true)
  }

  lines_waiting = shop.waiting.count(line => line.is_mine)
  is_held = shop.share?.held_until is some(end) and not press.has_come(user, now, end)
  is_ready = readiness.obstacle_to(shop.setup, shop.in_case, lines_waiting, is_held, words) is none
  proof_only(
    db.shop_at(id) is some(saved)
      and is_ready
        == (saved.latest.can_take(user.id, words) and not press.is_held_back(db, user, now, id))
  )
}

fn share_of(db: State, user: User, shop_id: Str, page: Page) -> Share? {
  Share {
    lines: try page.share,
    left: try page.share_left(user.id),
    held_until: page.held_until(user.id, access.seated_ids(db, shop_id)),
  }
}

// `earlier` is how many lines come before these on the page.
spec fn shows(shown: [ShownLine], lines: [Line], earlier: Int, user: User) -> Bool {
  shown.size == lines.size and every at, line in lines {
    shown[at].number == earlier + at + 1
      and shown[at].is_mine == (line.printer_id == user.id)
      and shown[at].words == line.words
      and shown[at].spaces == line.spaces
      and shown[at].score == line.score
  }
}

spec fn shows_share(shown: Share?, page: Page, user: User) -> Bool {
  share = shown else return page.share is none
  had = page.lines.count(line => line.printer_id == user.id)
  page.share == share.lines and share.left == max(share.lines - had, 0)
}

spec fn shows_pages(shown: [EarlierPage], pages: [Page], user: User) -> Bool {
  shown.size == pages.size and every at, page in pages {
    shown[at].number == at + 1
      and shown[at].setup == page.setup
      and shows(shown[at].lines, page.lines, 0, user)
  }
}

fn earlier_pages(db: State, user: User, pages: [Page]) -> List<EarlierPage> {
  claim shows_pages(result, pages, user)

  var shown = List<EarlierPage>()
  for at, page in pages {
    shown.push(EarlierPage {
      number: at + 1,
      setup: page.setup,
      lines: shown_lines(db, user, page),
    })
  }

  shown
}

fn shown_lines(db: State, user: User, page: Page) -> List<ShownLine> {
  claim shows(result, page.lines, 0, user)

  var shown = List<ShownLine>()
  for at, line in page.lines {
    shown.push(ShownLine {
      number: at + 1,
      printer: account.name_of(db, line.printer_id),
      is_mine: line.printer_id == user.id,
      words: line.words,
      spaces: line.spaces,
      score: line.score,
      set_at: line.set_at,
    })
  }

  shown
}

pub fn printers(db: State, user: User, shop_id: Str, shop: Shop) -> List<Printer> {
  seats = access.seats(db, user, shop_id)
  standings.standings(shop, seats.keys()).map(row => Printer {
    id: row.printer_id,
    name: account.name_of(db, row.printer_id),
    is_me: row.printer_id == user.id,
    is_host: seats.get(row.printer_id) == some(:host),
    has_left: not seats.has(row.printer_id),
    place: row.place,
    lines: row.lines,
    points: row.points,
    points_by_page: row.points_by_page,
    points_waiting: row.points_waiting,
  })
}
