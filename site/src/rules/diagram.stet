// The river as the clerk draws it: places on a sheet, and the wires between them.
import json { Json }
import ./units { TravelHours }
import ./works { Pond, Station, Tributary }

pub const sheet_width = 1200
pub const sheet_height = 600

pub table Kind | label: Str  | plural: Str {
  tributary    | "Tributary" | "Tributaries"
  pond         | "Pond"      | "Ponds"
  station      | "Station"   | "Stations"
  spillway     | "Spillway"  | "Spillways"
  outlet       | "Outlet"    | "Outlets"
}

pub type Works = tributary(Tributary) | pond(Pond) | station(Station) | spillway | outlet
pub Works is Json { tag = :member("kind") }

pub type Id = Int where 0 <= it <= 1_000_000_000

pub type Name = Text where 1 <= it.size <= 120 and not it.is_blank()
pub const name_limits = "a name of up to 120 letters, or 40 in Dzongkha"

pub data Point is Json { x: Int, y: Int } where 0 <= x <= sheet_width and 0 <= y <= sheet_height

pub data Place is Json { key id: Id, name: Name, at: Point, works: Works }

// A pond's wires lead to its own works, so their `hours` aren't used.
pub data Wire is Json { from: Id, to: Id, hours: TravelHours }

// Every change has to keep these rules, and a file that breaks one isn't read.
pub type Diagram { pub readonly places: List<Place> = [], pub readonly wires: List<Wire> = [] }
  // No two places have the same id.
  // allow(slow-guard): a sheet has room for some fifty places.
  claim every later, place in @places {
    every earlier in 0..later { @places[earlier].id != place.id }
  }
  claim every wire in @wires { can_join(@places, wire) }
  // allow(slow-guard): a place has two wires out at most.
  claim every later, wire in @wires {
    every earlier in 0..later { can_both_stay(@places, @wires[earlier], wire) }
  }

pub Diagram is Json

// A wire leads from a place that's there to one that it can feed.
fn can_join(places: [Place], wire: Wire) -> Bool {
  kind_in(places, wire.from) is some(from)
    and kind_in(places, wire.to) is some(to)
    and can_feed(from, to)
}

// Water parts only at a pond, between its station and its spillway, and meets only at a pond or an
// outlet.
fn can_both_stay(places: [Place], a: Wire, b: Wire) -> Bool {
  (source, end) = (kind_in(places, a.from), kind_in(places, a.to))
  can_part = source == Kind.pond and end != kind_in(places, b.to)
  can_meet = end == Kind.pond or end == Kind.outlet
  (a.from != b.from or can_part) and (a.to != b.to or can_meet)
}

fn kind_in(places: [Place], id: Int) -> Kind? {
  places.first_where(place => place.id == id)?.kind()
}

// Why two places can't be wired together.
pub type Refusal = missing | wrong_kinds(from: Kind, to: Kind) | uphill

pub table can_feed(from: Kind, to: Kind) -> Bool {
  :tributary or :station or :spillway | :pond or :outlet      => true
  :pond                               | :station or :spillway => true
  _                                   | _                     => false
}

// A station has no way round the pond that holds back the riverbed's water.
claim every from: Kind { can_feed(from, :station) == (from == :pond) }

// A run would count a wire into a spillway or a tributary as gone downstream, and ignore one out of
// an outlet.
claim every from: Kind { can_feed(from, :spillway) == (from == :pond) }

claim every kind: Kind {
  not can_feed(kind, :tributary) and not can_feed(:outlet, kind)
}

pub fn Place.kind(self) -> Kind {
  // The network's claims find the places that have figures by their kind.
  claim (result == :tributary) == (@works is :tributary(_))
  claim (result == :pond) == (@works is :pond(_))
    and (result == :station) == (@works is :station(_))
  claim (result == :spillway) == (@works is :spillway)

  match @works {
    :tributary(_) => :tributary
    :pond(_) => :pond
    :station(_) => :station
    :spillway => :spillway
    :outlet => :outlet
  }
}

pub fn Diagram.new() -> Diagram { Diagram {} }

pub fn Diagram.place(self, id: Int) -> Place? {
  claim if result is some(found) { found.id == id and @places.has(found) }
  claim every place in @places { place.id != id or result == place }

  @places.first_where(place => place.id == id)
}

pub fn Diagram.kind(self, id: Int) -> Kind? {
  claim if result is some(found) {
    @places.any(place => place.id == id and place.kind() == found)
  }

  claim every place in @places { place.id != id or result == place.kind() }

  @place(id)?.kind()
}

pub fn Diagram.name(self, id: Int) -> Text { @place(id)?.name else "" }

pub fn Diagram.all(self, kind: Kind) -> List<Place> {
  @places.filter(place => place.kind() == kind)
}

pub fn Diagram.station(self, id: Int) -> Station? {
  claim every place in @places {
    place.id != id or if place.works is :station(it) { result == it } else { result is none }
  }

  :station(station) = (try @place(id)).works else return none
  station
}

// The wire out of a place that has just one.
pub fn Diagram.wire_from(self, id: Int) -> Wire? {
  claim if result is some(found) { found.from == id and @wires.has(found) }
  claim every wire in @wires { wire.from != id or @kind(id) == Kind.pond or result == wire }

  @wires.first_where(wire => wire.from == id)
}

pub fn Diagram.wire_to(self, id: Int) -> Wire? { @wires.first_where(wire => wire.to == id) }

// A pond's station or its spillway.
pub fn Diagram.fed_by(self, pond: Int, kind: Kind) -> Place? {
  claim if result is some(found) {
    found.kind() == kind
      and @place(found.id) == found
      and @wires.any(wire => wire.from == pond and wire.to == found.id)
  }

  claim every wire in @wires {
    wire.from != pond or @kind(wire.to) != kind or result?.id == wire.to
  }

  wire = try @wires.first_where(wire => wire.from == pond and @kind(wire.to) == kind)
  @place(wire.to)
}

pub fn Diagram.add(edit self, name: Name, at: Point, works: Works) -> Id {
  var id = 1
  while @place(id) is not none { id += 1 }
  @places.push(Place { id, name, at, works })
  id
}

// A change that would give the place another id or kind is dropped, since its wires rely on both.
// That happens if another tab has just put something else in its place.
pub fn Diagram.change(edit self, id: Int, make_change: fn(edit Place)) {
  at = @places.find_where(place => place.id == id) else return
  var changed = copy @places[at]
  make_change(edit changed)
  if changed.id == id and changed.kind() == @places[at].kind() { @places[at] = changed }
}

pub fn Diagram.remove(edit self, id: Int) {
  @places.retain(place => place.id != id)
  @wires.retain(wire => wire.from != id and wire.to != id)
}

pub fn Diagram.disconnect(edit self, from: Int, to: Int) {
  @wires.retain(wire => wire.from != from or wire.to != to)
}

pub fn Diagram.set_travel(edit self, from: Int, hours: TravelHours) {
  claim @places == old @places
  claim @wires
    == (old @wires).map(wire => if wire.from == from { Wire { ..wire, hours } } else { wire })

  for edit wire in @wires {
    if wire.from == from { wire.hours = hours }
  }
}

pub fn Diagram.refusal(self, from: Int, to: Int) -> Refusal? {
  from_kind = @kind(from) else return :missing
  to_kind = @kind(to) else return :missing
  if not can_feed(from_kind, to_kind) { return :wrong_kinds(from: from_kind, to: to_kind) }
  if @below(to).has(from) { return :uphill }
  none
}

// Adds a wire in place of any that it clashes with. A wire that's led somewhere new keeps its
// travel time.
pub fn Diagram.connect(edit self, from: Id, to: Id) {
  claim if fails { identical(self, old self) }
  claim if succeeds {
    @places == old @places and @wires.any(wire => wire.from == from and wire.to == to)
  }

  claim every wire in old @wires { wire.from == from or wire.to == to or @wires.has(wire) }

  if @refusal(from, to) is some(refusal) { fail refusal }
  hours = if @kind(from) == Kind.pond { 0 } else { @wire_from(from)?.hours else 1 }
  added = Wire { from, to, hours }
  @wires = @wires.filter(wire => not @clash(wire, added))
  @wires.push(added)
}

// `connect` makes no loop, but a diagram that's read from a file may have one.
pub fn Diagram.has_loop(self) -> Bool { @wires.any(wire => @below(wire.to).has(wire.from)) }

// A pond has one station and one spillway, which are its alone. Any other place has one way out.
fn Diagram.clash(self, a: Wire, b: Wire) -> Bool {
  if @kind(b.from) != Kind.pond { return a.from == b.from }
  a.to == b.to or (a.from == b.from and @kind(a.to) == @kind(b.to))
}

// Every place that a place's water can reach, including itself.
pub fn Diagram.below(self, id: Int) -> Set<Int> {
  var found = Set<Int>(), waiting: List<Int> = [id]
  while waiting.pop() is some(next) {
    if found.has(next) { continue }
    found.add(next)
    for wire in @wires {
      if wire.from == next { waiting.push(wire.to) }
    }
  }

  found
}
