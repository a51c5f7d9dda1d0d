// Who is winning.
import ./page { Page, Line }
import ./shop { Shop }

// `points` are for the lines that have been printed on all pages, and `points_waiting` for those in
// the queue.
pub data Standing {
  printer_id: Text,
  place: Int,
  lines: Int,
  points: Int,
  points_by_page: List<Int>,
  points_waiting: Int,
}

// Best first. It lists whoever is seated, and also anyone who has left lines behind.
pub fn standings(shop: Shop, seated_ids: [Text]) -> List<Standing> {
  claim every id: Text {
    result.count(row => row.printer_id == id) == Int(takes_part(id, seated_ids, shop))
  }

  claim every row in result { is_tallied(shop, row) }
  claim every i in 1..result.size { result[i - 1].points >= result[i].points }
  claim every row in result { row.place == 1 + ahead_of(result, row.points) }

  // Nobody is placed behind a printer who has no more points than they do.
  claim every one in result {
    every other in result { (one.place < other.place) == (one.points > other.points) }
  }

  ids = everyone(shop, seated_ids)
  var rows = List<Standing>()
  for id in ids {
    invariant every row in rows { is_tallied(shop, row) }
    invariant every other: Text {
      rows.count(row => row.printer_id == other) == Int(ids.has(other) and not _rest.has(other))
    }

    rows.push(tally(shop, id))
  }

  rows.sort_by(row => -row.points)
  prove every one in rows {
    every other in rows {
      if one.points > other.points { ahead_of(rows, one.points) < ahead_of(rows, other.points) }
    }
  }

  rows.map(row => Standing { ..row, place: 1 + rows.count(rival => rival.points > row.points) })
}

fn everyone(shop: Shop, seated_ids: [Text]) -> Set<Text> {
  claim every id: Text { result.has(id) == takes_part(id, seated_ids, shop) }

  var ids = Set.of(seated_ids)
  for at, page in shop.earlier {
    invariant every id: Text {
      ids.has(id) == (seated_ids.has(id) or shop.earlier[..at].any(it => has_line(id, it.lines)))
    }

    add_printers(edit ids, page.lines)
  }

  add_printers(edit ids, shop.latest.lines)
  ids
}

fn add_printers(edit ids: Set<Text>, lines: [Line]) {
  claim every id: Text { ids.has(id) == ((old ids).has(id) or has_line(id, lines)) }

  for at, line in lines {
    invariant every id: Text {
      ids.has(id) == ((old ids).has(id) or has_line(id, lines[..at]))
    }

    ids.add(line.printer_id)
  }
}

spec fn takes_part(id: Str, seated_ids: [Text], shop: Shop) -> Bool {
  seated_ids.has(id)
    or shop.earlier.any(page => has_line(id, page.lines))
    or has_line(id, shop.latest.lines)
}

spec fn has_line(id: Str, lines: [Line]) -> Bool { lines.any(line => line.printer_id == id) }

spec fn ahead_of(rows: [Standing], points: Int) -> Int { rows.count(row => row.points > points) }

// This adds the scores up for itself, so that it checks `tally`.
spec fn is_tallied(shop: Shop, row: Standing) -> Bool {
  (id, Shop { earlier, latest, .. }) = (row.printer_id, shop)
  waiting = latest.lines[latest.printed..].filter(line => line.printer_id == id)

  row.lines == earlier.sum(page => printed_by(id, page).size) + printed_by(id, latest).size
    and row.points == earlier.sum(page => banked_by(id, page)) + banked_by(id, latest)
    and row.points_by_page == earlier.map(page => banked_by(id, page)) + [banked_by(id, latest)]
    and row.points_waiting == waiting.sum(line => line.score.for_words + line.score.for_spacing)
}

spec fn printed_by(id: Str, page: Page) -> [Line] {
  page.lines[..page.printed].filter(line => line.printer_id == id)
}

spec fn banked_by(id: Str, page: Page) -> Int {
  printed_by(id, page).sum(line => line.score.for_words + line.score.for_spacing)
}

fn tally(shop: Shop, printer_id: Str) -> Standing {
  claim result.printer_id == printer_id and is_tallied(shop, result)

  Shop { earlier, latest, .. } = shop
  var points_by_page = earlier.map(page => points_on(printer_id, page))
  points_by_page.push(points_on(printer_id, latest))
  Standing {
    printer_id,
    place: 0,
    lines: earlier.sum(page => lines_on(printer_id, page)) + lines_on(printer_id, latest),
    points: earlier.sum(page => points_on(printer_id, page)) + points_on(printer_id, latest),
    points_by_page,
    points_waiting: points_of(printer_id, latest.waiting()),
  }
}

fn lines_on(printer_id: Str, page: Page) -> Int {
  page.lines[..page.printed].count(line => line.printer_id == printer_id)
}

fn points_on(printer_id: Str, page: Page) -> Int {
  claim result == banked_by(printer_id, page)

  points_of(printer_id, page.lines[..page.printed])
}

fn points_of(printer_id: Str, lines: [Line]) -> Int {
  lines.filter(line => line.printer_id == printer_id).sum(line => line.score.total())
}
