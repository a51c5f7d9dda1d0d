// Who is winning.
import ./game { Game, Line }

// `points` are for the lines that have been printed, and `points_waiting` for those in the queue.
pub data Standing { printer_id: Text, place: Int, lines: Int, points: Int, points_waiting: Int }

// Best first. It lists whoever is seated, and also anyone who has left lines behind.
pub fn standings(game: Game, seated_ids: [Text]) -> List<Standing> {
  var ids = Set.of(seated_ids)
  for line in game.lines { ids.add(line.printer_id) }

  var rows = List<Standing>()
  for id in ids { rows.push(tally(game, id)) }
  rows.sort_by(row => -row.points)
  rows.map(row => Standing { ..row, place: 1 + rows.count(rival => rival.points > row.points) })
}

fn tally(game: Game, printer_id: Str) -> Standing {
  printed = game.lines[..game.printed]
  Standing {
    printer_id,
    place: 0,
    lines: printed.count(line => line.printer_id == printer_id),
    points: points_of(printer_id, printed),
    points_waiting: points_of(printer_id, game.waiting()),
  }
}

fn points_of(printer_id: Str, lines: [Line]) -> Int {
  lines.filter(line => line.printer_id == printer_id).sum(line => line.score.total())
}
