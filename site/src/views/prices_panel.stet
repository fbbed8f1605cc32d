// The selling price in each hour of the day, in cells that can be typed in or pasted over.
import fields
import ../rules/spelling { read_figure }
import ../rules/units { Price, price_limits }
import ../state/saved
import ./cells { Cells, Entry, figure_column, name_column }
import ./words

data Row { hour: Int, from: Text, weekday: Text, weekend: Text }
Row is fields.Fields

const columns = [
  name_column("from", "From", 70),
  figure_column("weekday", "Mon to Fri", 130),
  figure_column("weekend", "Sat and Sun", 130),
]

pub view PricesPanel() {
  live prices = saved.plan.prices
  live rows = List.filled_by(24, hour => Row {
    hour,
    from: words.clock(hour),
    weekday: "{@prices.weekday[hour]}",
    weekend: "{@prices.weekend[hour]}",
  })

  live dearest = max(1, (@prices.weekday + @prices.weekend).max()?.units else 0)

  <p class="muted">
    "The selling price, in Nu per kWh. Type over one, or paste a block from a spreadsheet."
  </p>
  <Cells
    rows={@rows}
    name_of={row => row.from}
    columns={columns}
    label="Hourly prices"
    id="prices"
    read={read_figure<Price>}
    accepts="a price of {price_limits}"
    on.enter={save(value)}
  >
    view cell(row, field) {
      price = if field == "weekday" { @prices.weekday[row.hour] } else { @prices.weekend[row.hour] }
      if field == "from" {
        "{row.from}"
      } else {
        <span class="price-bar" style.width="{price.units * 55 / @dearest}%"></span>
        "{price}"
      }
    }
  </Cells>
}

fn save(entries: [Entry<Row, Price>]) {
  saved.change(plan => {
    for entry in entries {
      edit prices = if entry.field == "weekday" { plan.prices.weekday } else { plan.prices.weekend }
      prices[entry.row.hour] = entry.figure
    }
  })
}
