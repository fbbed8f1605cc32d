// The cells in which flows and prices are typed or pasted.
import fields
import page { Window }
import extra/data_table
import extra/data_table/grid

pub view CellEditor<T: fields.Fields + Owned + Copy>(
  table: data_table.table<T>,
  cursor: grid.cursor<T>,
  editing: grid.Editing<T>,
) {
  // A cell that's opened begins with its whole figure, and one that's typed over with a single key.
  var is_typed_over = editing.text != table.cell_text(editing.record, editing.column.field)

  fn press(event: KeyEvent) {
    is_move = event.key is "ArrowUp" | "ArrowDown" | "PageUp" | "PageDown"
      or (@is_typed_over and event.key is "ArrowLeft" | "ArrowRight")
    if not is_move { return }
    event.prevent_default()
    event.stop_propagation()
    if not cursor.keep() { return }
    Window.focus(cursor.id)

    // The grid moves only for a key that's pressed in the grid itself.
    _ = cursor.press(KeyEvent { key: event.key, target_is_self: true })
  }

  <div on.keydown={press(event)}><grid.Editor cursor={cursor} editing={editing}/></div>
}
