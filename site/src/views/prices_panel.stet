// The selling price in each hour of the day, in cells that can be typed in or pasted over.
import fields
import extra/data_table { column }
import ../rules/spelling { read_figure }
import ../rules/units { Price, price_limits }
import ../state/saved
import ./cells { Cells, Entry }
import ./words

data Row { hour: Int, from: Text, weekday: Text, weekend: Text }
Row is fields.Fields

const columns = [
  column("from", "From", sortable: false, width: 70),
  column("weekday", "Mon to Fri", sortable: false, width: 130, numeric: true),
  column("weekend", "Sat and Sun", sortable: false, width: 130, numeric: true),
]

pub view PricesPanel() {
  live prices = saved.plan.prices
  live rows = List.filled_by(24, hour => Row {
    hour,
    from: words.clock(hour),
    weekday: "{@prices.weekday[hour]}",
    weekend: "{@prices.weekend[hour]}",
  })

  live dearest = max(1, (@prices.weekday + @prices.weekend).max()?.units else 0)
  live table = data_table.table(@rows, row => "{row.hour}", columns, is_paged: false)

  <p class="muted">
    "The selling price, in Nu per kWh. Type over one, or paste a block from a spreadsheet."
  </p>
  <Cells
    table={@table}
    label="Hourly prices"
    id="prices"
    read={(text, mark) => read_figure<Price>(text, mark)}
    rule="Enter a price of {price_limits}."
    name_of={(row, field) => "{row.from}, {@table.column_for(field)?.label else field}"}
    can_edit={(_, field) => field != "from"}
    on.enter={save(value)}
  >
    view cell(row, field) {
      price = if field == "weekday" { @prices.weekday[row.hour] } else { @prices.weekend[row.hour] }
      if field == "from" {
        "{row.from}"
      } else {
        <span class="price-bar" style.width="{price.units * 55 / @dearest}%"></span>
        "{price}"
      }
    }
  </Cells>
}

fn save(entries: [Entry<Row, Price>]) {
  saved.change(plan => {
    for entry in entries {
      edit prices = if entry.field == "weekday" { plan.prices.weekday } else { plan.prices.weekend }
      prices[entry.row.hour] = entry.figure
    }
  })
}
