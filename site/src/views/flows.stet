// A tributary's flow in each month, in cells that can be typed in or pasted over.
import fields
import extra/data_table { column }
import ../rules/diagram { Id }
import ../rules/spelling { read_figure }
import ../rules/units { Flow, flow_limits }
import ../rules/works { Tributary }
import ../state/editor
import ./cells { Cells, Entry, figure_column, name_column }
import ./words

data Row { month: Int, name: Text, flow: Text }
Row is fields.Fields

const columns = [
  name_column("name", "Month", 110),
  figure_column("flow", "Flow, m³/s", 100),
  column("size", "Size", width: 120, has_data: false),
]

pub view Flows(id: Id, tributary: Tributary) {
  live rows = List.filled_by(12, at => Row {
    month: at + 1,
    name: words.month(at + 1),
    flow: "{tributary.flows[at]}",
  })

  live greatest = max(1, tributary.flows.max()?.units else 0)

  fn save(entries: [Entry<Row, Flow>]) {
    editor.change_place(id, place => {
      if edit place.works is :tributary(it) {
        for entry in entries { it.flows[entry.row.month - 1] = entry.figure }
      }
    })
  }

  <p class="muted">"Type over a flow, or paste a column from a spreadsheet."</p>
  <Cells
    rows={@rows}
    name_of={row => row.name}
    columns={columns}
    label="Monthly flows"
    id="flows"
    read={read_figure<Flow>}
    accepts="a flow of {flow_limits}"
    on.enter={save(value)}
  >
    view cell(row, field) {
      flow = tributary.flows[row.month - 1]
      match field {
        "name" => "{row.name}"
        "flow" => "{flow}"
        else => <span class="flow-bar" style.width="{flow.units * 100 / @greatest}%"></span>
      }
    }
  </Cells>
}
