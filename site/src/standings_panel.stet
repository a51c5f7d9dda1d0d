// Who is in the shop, and how they're doing.
import fields
import extra/data_table
import ../../src/shop_view { Printer, ShopView }
import ./phrases

data Row {
  id: Text,
  place: Int,
  name: Text,
  lines: Int,
  waiting: Int,
  points: Int,
  by_page: List<Int>,
}

Row is fields.Fields

// The table has no footer by which to reach more rows.
const everyone = data_table.Query { page_size: 1_000 }

pub view StandingsPanel(shop: ShopView) {
  live columns = [
    data_table.column("place", "#", sortable: false),
    data_table.column("name", "Printer", sortable: false, cell_class: "wrap"),
    data_table.column("lines", "Lines", sortable: false),
    data_table.column(
      "waiting",
      "In queue",
      sortable: false,
      hidden: shop.stage is :on_break | :over,
    ),
    data_table.column(
      "points",
      if shop.page_count == 1 { "Points" } else { "Total" },
      sortable: false,
    ),
  ]
  live table = data_table.table(shop.printers.map(as_row), row => row.id, @columns, everyone)

  <section class="panel standings" aria-label="Standings">
    <h2>"Standings"</h2>
    <data_table.Table table={@table} label="Standings" cards={false}>
      view cell(row, field) {
        match field {
          "name" => {
            {row.name}
            if shop.page_count > 1 { <ByPage points={row.by_page}/> }
          }
          "waiting" => if row.waiting > 0 { <span class="muted">"+{row.waiting}"</span> }
          "points" => <b>"{row.points}"</b>
          else => "{@table.cell_text(row, field)}"
        }
      }
    </data_table.Table>
  </section>
}

// These wrap under the name, since nine more columns wouldn't fit beside it.
view ByPage(points: [Int]) {
  <small class="by-page muted">
    for at, earned in points key at { <span>"Page {at + 1}: " <b>"{earned}"</b></span> }
  </small>
}

fn as_row(printer: Printer) -> Row {
  Printer { id, place, lines, points, points_by_page, points_waiting, .. } = printer
  Row {
    id,
    place,
    name: phrases.printer_label(printer),
    lines,
    waiting: points_waiting,
    points,
    by_page: points_by_page,
  }
}
