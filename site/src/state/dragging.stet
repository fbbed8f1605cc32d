// A place that's being moved, or a wire that's being pulled out of one. The plan doesn't change
// until it's let go, so an interrupted drag leaves nothing behind.
import ../rules/diagram { Id, Place, Point }
import ../rules/drawing { on_sheet, place_under }
import ./editor
import ./saved

pub type Held = place | wire

// A point of the sheet, or one beyond its edges.
pub data Spot { x: Int, y: Int }

// `from` is none until the map has said where the press was.
pub data Drag { held: Held, id: Id, pointer: Int, from: Spot?, to: Spot }

// A press that wanders less than this is only a click.
const slack = 5

pub var drag: Drag? = none

// The places, with any that's being moved drawn where it has got to.
pub live places = saved.diagram.places.map(place => Place { ..place, at: position(place, @drag) })

pub live wire_source: Id? = if @drag is some(it) and it.held == :wire { it.id } else { none }

fn position(place: Place, current: Drag?) -> Point {
  if current is some(it) and it.held == :place and it.id == place.id and it.from is some(from) {
    (across, down) = (it.to.x - from.x, it.to.y - from.y)
    if across.abs() + down.abs() >= slack {
      return on_sheet(place.at.x + across, place.at.y + down)
    }
  }

  place.at
}

pub fn grab(held: Held, id: Id, event: PointerEvent) {
  if event.button != 0 { return }
  editor.select_pressed(id)
  @drag = Drag { held, id, pointer: event.id, from: none, to: Spot { x: 0, y: 0 } }
}

pub fn point_at(spot: Spot, pointer: Int) {
  if edit @drag is some(it) and it.pointer == pointer {
    it.from = it.from else spot
    it.to = spot
  }
}

pub fn let_go(pointer: Int) {
  ended = copy @drag else return
  if ended.pointer != pointer { return }
  @drag = none
  match ended.held {
    :place => editor.change_place(ended.id, place => place.at = position(place, ended))
    :wire => {
      target = place_under(saved.diagram, ended.to.x, ended.to.y) else return
      if target != ended.id { editor.connect(ended.id, target) }
    }
  }
}

pub fn cancel() { @drag = none }
