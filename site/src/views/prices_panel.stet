// The selling price in each hour of the day, in cells that can be typed in or pasted over.
import fields
import extra/data_table { column }
import extra/data_table/grid
import ../rules/units { Price }
import ../state/saved
import ./cells { CellEditor }
import ./words

data Row { hour: Int, from: Text, weekday: Price, weekend: Price }
Row is fields.Fields

const columns = [
  column("from", "From", sortable: false, width: 70),
  column("weekday", "Mon to Fri", sortable: false, width: 130),
  column("weekend", "Sat and Sun", sortable: false, width: 130),
]

pub view PricesPanel() {
  live prices = saved.plan.prices
  live rows = List.filled_by(24, hour => Row {
    hour,
    from: words.clock(hour),
    weekday: @prices.weekday[hour],
    weekend: @prices.weekend[hour],
  })

  live dearest = max(1, (@prices.weekday + @prices.weekend).max()?.units else 0)
  live table = data_table.table(@rows, row => "{row.hour}", columns, is_paged: false)
  live cursor = grid.cursor(@table, can_edit: (_, field) => field != "from", on.edit: save(value))

  <p class="muted">
    "The selling price, in Nu per kWh. Type over one, or paste a block from a spreadsheet."
  </p>
  <grid.Grid table={@table} cursor={@cursor} label="Hourly prices" id="prices" class="ledger cells">
    view cell(row, field) {
      price = if field == "weekday" { row.weekday } else { row.weekend }
      if field == "from" {
        "{row.from}"
      } else {
        <span class="price-bar" style.width="{price.units * 55 / @dearest}%"></span>
        "{price}"
      }
    }
    view editor(editing) {
      <CellEditor table={@table} cursor={@cursor} editing={editing}/>
    }
  </grid.Grid>
}

fn save(edits: [grid.Edit<Row>]) {
  saved.change(plan => {
    for change in edits {
      // The rest of the row is as it was when the typing began.
      row = change.after
      if change.fields.has("weekday") { plan.prices.weekday[row.hour] = row.weekday }
      if change.fields.has("weekend") { plan.prices.weekend[row.hour] = row.weekend }
    }
  })
}
