// The cells in which flows and prices are typed or pasted. The grid's rows hold each figure as
// text, so it passes on whatever is entered, and `enter` alone decides what's refused.
import browser
import fields
import page { Window }
import extra/data_table { Column, Width, column }
import extra/data_table/grid
import widgets/floating
import widgets/toasts

pub data Entry<T: Owned, F: Owned> { row: T, field: Text, figure: F }

// The other fields go by the browser's language, where `locale` goes by the page's.
var decimal_mark = if NumberFormat(navigator.language).format(0.5).has(',') { "," } else { "." }

pub fn name_column(field: Str, label: Str, width: Width) -> Column {
  column(field, label, sortable: false, width: width)
}

// Only these columns can be changed.
pub fn figure_column(field: Str, label: Str, width: Width) -> Column {
  column(field, label, sortable: false, width: width, numeric: true)
}

// `name_of` tells the rows apart. `read` is given a text and the decimal mark, and `accepts` says
// what it takes, to finish the sentence "Enter …".
pub view Cells<T: fields.Fields + Owned + Copy, F: Owned + Copy>(
  rows: List<T>,
  name_of: fn(T) -> Text,
  columns: [Column],
  label: Str,
  id: Literal,
  read: fn(Str, Str) -> F?,
  accepts: Str,
  cell: view(T, Text),
  on.enter: List<Entry<T, F>>,
) {
  var was_refused = false
  live table = data_table.table(rows, name_of, columns, is_paged: false)
  live figures = columns.filter(it => it.numeric)
  live cursor = grid.cursor(
    @table,
    can_edit: (_, field) => @figures.any(it => it.field == field),
    on.edit: enter(value),
  )

  // The grid says "Changed" of the cells that it passed on, even if `enter` then refused them.
  live is_tally_wrong = @was_refused and is_tally(@cursor.news)

  // A row's name is enough to find a cell by, unless the row has several figures.
  fn rule_for(row: T, field: Str) -> Text {
    if @figures.size > 1 and @table.column_for(field) is some(it) {
      "{name_of(row)}, {it.label}: Enter {accepts}."
    } else {
      "{name_of(row)}: Enter {accepts}."
    }
  }

  // All the cells are taken, or none.
  fn enter(edits: [grid.Edit<T>]) {
    var entries = List<Entry<T, F>>()
    for change in edits {
      for field in change.fields {
        figure = read(@table.cell_text(change.after, field), @decimal_mark) else {
          @was_refused = true
          warn("Nothing was changed. {rule_for(change.after, field)}")
          return
        }

        entries.push(Entry { row: change.after, field, figure })
      }
    }

    @was_refused = false
    on.enter(entries)
  }

  // The grid says below its last row that a paste didn't fit, or lay over a fixed column.
  fn repeat_complaints(paste: TextEvent) {
    if paste.in_text_field or paste.text.is_empty() { return }
    for sentence in @cursor.news.split_text(". ") {
      if not is_tally(sentence) { warn(sentence) }
    }
  }

  <grid.Grid
    table={@table}
    cursor={@cursor}
    label={label}
    id={id}
    class="ledger cells"
    class.hides-news={@is_tally_wrong}
    cell={cell}
    on.paste={repeat_complaints(event)}
  >
    view editor(editing) {
      <Editor
        cursor={@cursor}
        editing={editing}
        figure={@table.cell_text(editing.record, editing.column.field)}
        problem={
          if read(editing.text, @decimal_mark) is none {
            rule_for(editing.record, editing.column.field)
          } else {
            none
          }
        }
      />
    }
  </grid.Grid>
}

// The grid's count of the cells that it passed on, as in "Changed 2 cells".
fn is_tally(news: Str) -> Bool { news.starts_with("Changed") }

fn warn(text: Str) { toasts.show(text, kind: :warning, duration: 8s) }

// `figure` is what the cell held, and `problem` is why what's typed would be refused.
view Editor<T: fields.Fields + Owned + Copy>(
  cursor: grid.cursor<T>,
  editing: grid.Editing<T>,
  figure: Str,
  problem: Text?,
) {
  // A cell that's opened begins with its whole figure, and one that's typed over with a single key.
  var is_typed_over = editing.text != figure
  var has_tried = false
  live shown_problem = if @has_tried { problem } else { none }

  fn press(event: KeyEvent) {
    is_move = event.key is "ArrowUp" | "ArrowDown" | "PageUp" | "PageDown"
      or (@is_typed_over and event.key is "ArrowLeft" | "ArrowRight")

    // The grid itself finishes a good entry at Enter or Tab.
    if not (is_move or (problem is not none and event.key is "Enter" | "Tab")) { return }
    event.prevent_default()
    event.stop_propagation()
    @has_tried = true
    if problem is not none or not cursor.keep() { return }
    Window.focus(cursor.id)

    // The grid moves only for a key that's pressed in the grid itself.
    _ = cursor.press(KeyEvent { key: event.key, target_is_self: true })
  }

  // Nobody would see the corner from another window, so a refused entry waits for them.
  fn leave() {
    @has_tried = true
    is_in_other_window = document.active_element?.id == "{cursor.editor_id}"
    if problem is none or not is_in_other_window { _ = cursor.keep() }
  }

  <input
    id={cursor.editor_id}
    aria-label={editing.column.label}
    aria-invalid={@shown_problem is not none}
    autocomplete="off"
    value={editing.text}
    on.input={cursor.set_text(value)}
    on.keydown={press(event)}
    on.blur={leave()}
  />
  if @shown_problem is some(why) {
    <floating.Panel
      id="cell-rule"
      anchor={floating.element_before("cell-rule")}
      popup_class="cell-rule"
    >
      <p role="alert" class="danger">{why}</p>
    </floating.Panel>
  }
}
