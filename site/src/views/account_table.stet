// Where every cubic meter came from and where it ended up, without the shutdown and with it.
import fields
import extra/data_table { column }
import ../rules/run { Run }
import ../state/replay
import ./words

table Line      | label: Str {
  was_stored    | "Stored at the start"
  was_traveling | "Traveling at the start"
  inflow        | "Brought by tributaries"
  total_in      | "Total to account for"
  stored        | "Stored at the end"
  traveling     | "Traveling at the end"
  gone          | "Gone downstream"
  total_out     | "Total accounted for"
}

data Row { label: Text, is_total: Bool, normal: Int, shut: Int }
Row is fields.Fields

const columns = [
  column("label", "Water, m³", sortable: false),
  column("normal", "Without", sortable: false),
  column("shut", "With", sortable: false),
  column("difference", "Difference", numeric: true, has_data: false),
]

fn water_on(line: Line, run: Run) -> Int {
  (opening, closing) = (run.accounts[0], run.accounts[run.hours.size])
  match line {
    :was_stored => opening.stored.sum()
    :was_traveling => opening.traveling.sum()
    :inflow => closing.entered - opening.entered
    :total_in => closing.entered
    :stored => closing.stored.sum()
    :traveling => closing.traveling.sum()
    :gone => closing.gone
    :total_out => closing.stored.sum() + closing.traveling.sum() + closing.gone
  }
}

pub view AccountTable() {
  live rows = Line.all.map(line => Row {
    label: line.label,
    is_total: line is :total_in | :total_out,
    normal: water_on(line, replay.trial.normal),
    shut: water_on(line, replay.trial.shut),
  })

  live table = data_table.table(@rows, row => row.label, columns)

  <data_table.Table table={@table} label="Water account" cards={false} id="account" class="ledger">
    view cell(row, field) {
      <span class.total={row.is_total}>
        match field {
          "label" => "{row.label}"
          "normal" => "{words.whole(row.normal)}"
          "shut" => "{words.whole(row.shut)}"
          else => "{words.change(row.shut - row.normal)}"
        }
      </span>
    }
  </data_table.Table>
}
