// The river as the clerk draws it: places on a sheet, and the wires between them.
import json { Json }
import ./units { TravelHours }
import ./works { Pond, Station, Tributary }

pub const sheet_width = 1200
pub const sheet_height = 600

pub table Kind | label: Str  | plural: Str {
  tributary    | "Tributary" | "Tributaries"
  pond         | "Pond"      | "Ponds"
  station      | "Station"   | "Stations"
  spillway     | "Spillway"  | "Spillways"
  outlet       | "Outlet"    | "Outlets"
}

pub type Works = tributary(Tributary) | pond(Pond) | station(Station) | spillway | outlet
pub Works is Json { tag = :member("kind") }

pub type Id = Int where 0 <= it <= 1_000_000_000

pub type Name = Text where 1 <= it.size <= 120 and not it.is_blank()

pub data Point is Json { x: Int, y: Int } where 0 <= x <= sheet_width and 0 <= y <= sheet_height

pub data Place is Json { key id: Id, name: Name, at: Point, works: Works }

// A pond's wires lead to its own works, so their `hours` aren't used.
pub data Wire is Json { from: Id, to: Id, hours: TravelHours }

pub data Diagram is Json { places: List<Place> = [], wires: List<Wire> = [] }

// Why two places can't be wired together.
pub type Refusal = missing | wrong_kinds(from: Kind, to: Kind) | uphill

pub table can_feed(from: Kind, to: Kind) -> Bool {
  :tributary or :station or :spillway | :pond or :outlet      => true
  :pond                               | :station or :spillway => true
  _                                   | _                     => false
}

// A station has no way round the pond that holds back the riverbed's water.
claim every from: Kind { can_feed(from, :station) == (from == :pond) }

pub fn Place.kind(self) -> Kind {
  match @works {
    :tributary(_) => :tributary
    :pond(_) => :pond
    :station(_) => :station
    :spillway => :spillway
    :outlet => :outlet
  }
}

pub fn Diagram.place(self, id: Int) -> Place? { @places.first_where(place => place.id == id) }

pub fn Diagram.kind(self, id: Int) -> Kind? { @place(id)?.kind() }

pub fn Diagram.name(self, id: Int) -> Text { @place(id)?.name else "" }

pub fn Diagram.all(self, kind: Kind) -> List<Place> {
  @places.filter(place => place.kind() == kind)
}

pub fn Diagram.station(self, id: Int) -> Station? {
  :station(station) = (try @place(id)).works else return none
  station
}

// The wire out of a place that has just one.
pub fn Diagram.wire_from(self, id: Int) -> Wire? { @wires.first_where(wire => wire.from == id) }

pub fn Diagram.wire_to(self, id: Int) -> Wire? { @wires.first_where(wire => wire.to == id) }

// A pond's station or its spillway.
pub fn Diagram.fed_by(self, pond: Int, kind: Kind) -> Place? {
  wire = try @wires.first_where(wire => wire.from == pond and @kind(wire.to) == kind)
  @place(wire.to)
}

pub fn Diagram.add(edit self, name: Name, at: Point, works: Works) -> Id {
  var id = 1
  while @place(id) is not none { id += 1 }
  @places.push(Place { id, name, at, works })
  id
}

pub fn Diagram.change(edit self, id: Int, make_change: fn(edit Place)) {
  for edit place in @places {
    if place.id == id { make_change(edit place) }
  }
}

pub fn Diagram.remove(edit self, id: Int) {
  @places.retain(place => place.id != id)
  @wires.retain(wire => wire.from != id and wire.to != id)
}

pub fn Diagram.disconnect(edit self, from: Int, to: Int) {
  @wires.retain(wire => wire.from != from or wire.to != to)
}

pub fn Diagram.set_travel(edit self, from: Int, hours: TravelHours) {
  for edit wire in @wires {
    if wire.from == from { wire.hours = hours }
  }
}

pub fn Diagram.refusal(self, from: Int, to: Int) -> Refusal? {
  from_kind = @kind(from) else return :missing
  to_kind = @kind(to) else return :missing
  if not can_feed(from_kind, to_kind) { return :wrong_kinds(from: from_kind, to: to_kind) }
  if @below(to).has(from) { return :uphill }
  none
}

// Adds a wire in place of any that it clashes with. A wire that's led somewhere new keeps its
// travel time.
pub fn Diagram.connect(edit self, from: Id, to: Id) {
  claim if fails { identical(self, old self) }

  if @refusal(from, to) is some(refusal) { fail refusal }
  hours = if @kind(from) == Kind.pond { 0 } else { @wire_from(from)?.hours else 1 }
  added = Wire { from, to, hours }
  @wires = @wires.filter(wire => not @clash(wire, added))
  @wires.push(added)
}

// Whether `connect` could have made this, which needs asking of one that's read from a file.
pub fn Diagram.is_well_formed(self) -> Bool {
  if Set.of(@places.map(place => place.id)).size != @places.size { return false }
  for at, wire in @wires {
    if @wires[..at].any(other => @clash(other, wire)) { return false }
  }

  @wires.all(wire => @refusal(wire.from, wire.to) is none)
}

// A pond has one station and one spillway, which are its alone. Any other place has one way out.
fn Diagram.clash(self, a: Wire, b: Wire) -> Bool {
  if @kind(b.from) != Kind.pond { return a.from == b.from }
  a.to == b.to or (a.from == b.from and @kind(a.to) == @kind(b.to))
}

// Every place that a place's water can reach, including itself.
pub fn Diagram.below(self, id: Int) -> Set<Int> {
  var found = Set<Int>(), waiting: List<Int> = [id]
  while waiting.pop() is some(next) {
    if found.has(next) { continue }
    found.add(next)
    for wire in @wires {
      if wire.from == next { waiting.push(wire.to) }
    }
  }

  found
}
