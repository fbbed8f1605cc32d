// A tributary's flow in each month, in cells that can be typed in or pasted over.
import fields
import extra/data_table { column }
import extra/data_table/grid
import ../rules/diagram { Id }
import ../rules/units { Flow }
import ../rules/works { Tributary }
import ../state/editor
import ./cells { CellEditor }
import ./words

data Row { month: Int, name: Text, flow: Flow }
Row is fields.Fields

const columns = [
  column("name", "Month", sortable: false, width: 110),
  column("flow", "Flow, m³/s", sortable: false, width: 100),
  column("size", "Size", width: 120, has_data: false),
]

pub view Flows(id: Id, tributary: Tributary) {
  live rows = List.filled_by(12, at => Row {
    month: at + 1,
    name: words.month(at + 1),
    flow: tributary.flows[at],
  })

  live greatest = max(1, tributary.flows.max()?.units else 0)
  live table = data_table.table(@rows, row => "{row.month}", columns, is_paged: false)
  live cursor = grid.cursor(@table, can_edit: (_, field) => field == "flow", on.edit: save(value))

  fn save(edits: [grid.Edit<Row>]) {
    editor.change_place(id, place => {
      if edit place.works is :tributary(it) {
        for change in edits { it.flows[change.after.month - 1] = change.after.flow }
      }
    })
  }

  <p class="muted">"Type over a flow, or paste a column from a spreadsheet."</p>
  <grid.Grid table={@table} cursor={@cursor} label="Monthly flows" id="flows" class="ledger cells">
    view cell(row, field) {
      match field {
        "name" => "{row.name}"
        "flow" => "{row.flow}"
        else => <span class="flow-bar" style.width="{row.flow.units * 100 / @greatest}%"></span>
      }
    }
    view editor(editing) {
      <CellEditor table={@table} cursor={@cursor} editing={editing}/>
    }
  </grid.Grid>
}
