// Who is winning.
import ./game { Game, Line }

// `points` are for the lines that have been printed, and `points_waiting` for those in the queue.
pub data Standing { printer_id: Text, place: Int, lines: Int, points: Int, points_waiting: Int }

// Best first. It lists whoever is seated, and also anyone who has left lines behind.
pub fn standings(game: Game, seated_ids: [Text]) -> List<Standing> {
  claim every id: Text {
    result.count(row => row.printer_id == id) == Int(takes_part(id, seated_ids, game.lines))
  }

  claim every row in result { is_tallied(game, row) }
  claim every i in 1..result.size { result[i - 1].points >= result[i].points }
  claim every row in result { row.place == 1 + ahead_of(result, row.points) }

  // Nobody is placed behind a printer who has no more points than they do.
  claim every one in result {
    every other in result { (one.place < other.place) == (one.points > other.points) }
  }

  var ids = Set.of(seated_ids)
  for at, line in game.lines {
    invariant every id: Text { ids.has(id) == takes_part(id, seated_ids, game.lines[..at]) }

    ids.add(line.printer_id)
  }

  var rows = List<Standing>()
  for id in ids {
    invariant every row in rows { is_tallied(game, row) }
    invariant every other: Text {
      rows.count(row => row.printer_id == other) == Int(ids.has(other) and not _rest.has(other))
    }

    rows.push(tally(game, id))
  }

  rows.sort_by(row => -row.points)
  prove every one in rows {
    every other in rows {
      if one.points > other.points { ahead_of(rows, one.points) < ahead_of(rows, other.points) }
    }
  }

  rows.map(row => Standing { ..row, place: 1 + rows.count(rival => rival.points > row.points) })
}

spec fn takes_part(id: Str, seated_ids: [Text], lines: [Line]) -> Bool {
  seated_ids.has(id) or lines.any(line => line.printer_id == id)
}

spec fn ahead_of(rows: [Standing], points: Int) -> Int { rows.count(row => row.points > points) }

// This adds the scores up for itself, so that it checks `tally`.
spec fn is_tallied(game: Game, row: Standing) -> Bool {
  printed = game.lines[..game.printed].filter(line => line.printer_id == row.printer_id)
  waiting = game.lines[game.printed..].filter(line => line.printer_id == row.printer_id)

  row.lines == printed.size
    and row.points == printed.sum(line => line.score.for_words + line.score.for_spacing)
    and row.points_waiting == waiting.sum(line => line.score.for_words + line.score.for_spacing)
}

fn tally(game: Game, printer_id: Str) -> Standing {
  claim result.printer_id == printer_id and is_tallied(game, result)

  printed = game.lines[..game.printed]
  Standing {
    printer_id,
    place: 0,
    lines: printed.count(line => line.printer_id == printer_id),
    points: points_of(printer_id, printed),
    points_waiting: points_of(printer_id, game.waiting()),
  }
}

fn points_of(printer_id: Str, lines: [Line]) -> Int {
  lines.filter(line => line.printer_id == printer_id).sum(line => line.score.total())
}
