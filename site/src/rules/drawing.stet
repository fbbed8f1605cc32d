// Help with drawing a diagram: where things go on the sheet, and what's left to wire.
import ./diagram { Diagram, Id, Kind, Place, Point, Works, can_feed, sheet_height, sheet_width }
import ./works { Pond, Station, Tributary }

// The room that a place takes up, with its labels.
const room_across = 130
const room_down = 110

// The nearest point at which a place is wholly on the sheet.
pub fn on_sheet(x: Int, y: Int) -> Point {
  Point { x: x.clamp(60, sheet_width - 60), y: y.clamp(45, sheet_height - 70) }
}

// Adds a place with ordinary figures. If `after` could feed it, and feeds nothing of the sort yet,
// the two are put side by side and wired. A station or a spillway may join the pond of `after`.
pub fn add_place(edit diagram: Diagram, kind: Kind, after: Id?) -> Id {
  if after is some(selected)
      and source_for(diagram, selected, kind) is some(from)
      and diagram.place(from) is some(feeder)
      and has_room_for(diagram, feeder, kind) {
    id = add_near(edit diagram, kind, beside(feeder.at, kind))
    diagram.connect(from, id) catch _ { panic("a new place can't close a loop") }
    return id
  }

  add_near(edit diagram, kind, on_sheet(0, 250))
}

// A station and a spillway don't feed each other, but they share a pond.
fn source_for(diagram: Diagram, selected: Id, added: Kind) -> Id? {
  match (try diagram.kind(selected), added) {
    (:station, :spillway) | (:spillway, :station) => diagram.wire_to(selected)?.from
    else => selected
  }
}

fn add_near(edit diagram: Diagram, kind: Kind, wanted: Point) -> Id {
  diagram.add(new_name(diagram, kind), free_spot(diagram, wanted), ordinary(kind))
}

// A pond's station goes above its spillway.
fn beside(feeder: Point, kind: Kind) -> Point {
  drop = match kind {
    :station => -100
    :spillway => 100
    else => 0
  }

  on_sheet(feeder.x + 160, feeder.y + drop)
}

fn has_room_for(diagram: Diagram, place: Place, kind: Kind) -> Bool {
  if not can_feed(place.kind(), kind) { return false }
  if place.kind() == :pond {
    diagram.fed_by(place.id, kind) is none
  } else {
    diagram.wire_from(place.id) is none
  }
}

fn new_name(diagram: Diagram, kind: Kind) -> Text {
  var number = 1
  while diagram.places.any(place => place.name == "{kind.label} {number}") { number += 1 }
  "{kind.label} {number}"
}

// On a sheet that's full, the place goes on top of another.
fn free_spot(diagram: Diagram, wanted: Point) -> Point {
  var spots: List<Point> = [wanted]
  for x in 0..sheet_width by 20 {
    for y in 0..sheet_height by 20 { spots.push(on_sheet(x, y)) }
  }

  spots.retain(spot => diagram.places.all(place => are_apart(place.at, spot)))
  spots.min_by(spot => (spot.x - wanted.x).abs() + (spot.y - wanted.y).abs()) else wanted
}

fn are_apart(a: Point, b: Point) -> Bool {
  (a.x - b.x).abs() >= room_across or (a.y - b.y).abs() >= room_down
}

fn ordinary(kind: Kind) -> Works {
  match kind {
    :tributary =>
      :tributary(Tributary { flows: [15, 13, 14, 20, 30, 60, 110, 125, 90, 45, 25, 18] })
    :pond => :pond(Pond { capacity: 1_000_000, starting: 500_000, reserve: 2 })
    :station => :station(Station { turbines: 2, flow_each: 20, yield: 0.8, lowest_price: 0 })
    :spillway => :spillway
    :outlet => :outlet
  }
}

// A wire that's missing. The river still runs without it, but perhaps not as the clerk means it to.
pub type LooseEnd = unfed | no_spillway | leads_nowhere

pub fn loose_ends(diagram: Diagram, place: Place) -> List<LooseEnd> {
  var ends = List<LooseEnd>()
  if place.kind() != :tributary and diagram.wire_to(place.id) is none { ends.push(:unfed) }
  match place.kind() {
    :pond => if diagram.fed_by(place.id, :spillway) is none { ends.push(:no_spillway) }
    :outlet => {}
    else => if diagram.wire_from(place.id) is none { ends.push(:leads_nowhere) }
  }

  ends
}

// The place whose picture or labels are at this point. Where two overlap, it's the one on top.
pub fn place_under(diagram: Diagram, x: Int, y: Int) -> Id? {
  diagram.places.last_where(
    place => (place.at.x - x).abs() <= 58 and -42 <= y - place.at.y <= 66
  )?.id
}
