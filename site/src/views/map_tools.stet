// The buttons above the map.
import icons { Icon }
import ../rules/diagram { Kind }
import ../state/editor
import ../state/saved

pub view MapTools() {
  <div class="map-tools screen-only">
    for kind in Kind.all {
      <button class="ghost small" aria-label="Add {kind.name}" on.click={editor.add_place(kind)}>
        <Icon name={icons.plus}/>{kind.label}
      </button>
    }
    <small class="muted wide-only">"Drag from a dot to wire it."</small>
    <span class="end">
      <button
        class="icon ghost small"
        aria-label="Undo"
        data-tip="Undo"
        disabled={not saved.can_undo}
        on.click={saved.step_back()}
      >
        <Icon name={icons.undo_2}/>
      </button>
      <button
        class="icon ghost small"
        aria-label="Redo"
        data-tip="Redo"
        disabled={not saved.can_redo}
        on.click={saved.step_forward()}
      >
        <Icon name={icons.redo_2}/>
      </button>
    </span>
  </div>
}
