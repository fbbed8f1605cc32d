// A table that shows a page of its rows on the screen, and all of them on paper.
import fields
import extra/data_table

pub view Ledger<T: fields.Fields + Owned + Copy>(
  table: data_table.table<T>,
  label: Str,
  id: Literal,
  cell: view(T, Text),
  ...div,
) {
  <data_table.Table table={table} label={label} id={id} class="ledger" ...>
    view body() {
      for index, record in table.matching_rows() key index {
        <data_table.TableRow
          table={table}
          index={index}
          row={data_table.Row { id: "{index}", label: "", record }}
          cell={cell}
          class.paper-only={not (0 <= index - table.offset < table.page.size)}
        />
      }
    }
  </data_table.Table>
  if table.page_count > 1 { <data_table.Footer table={table} class="screen-only"/> }
}
