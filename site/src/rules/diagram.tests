import random { Rng }
import ./network { Network }
import ./river { Route }
import ./sketches { sketched }

fn Diagram.put(edit self, kind: Kind) -> Id {
  works: Works = match kind {
    :tributary => :tributary(Tributary { flows: List.filled(12, 1) })
    :pond => :pond(Pond { capacity: 9, starting: 0, reserve: 0 })
    :station => :station(Station { turbines: 1, flow_each: 1, yield: 1, lowest_price: 0 })
    :spillway => :spillway
    :outlet => :outlet
  }

  @add("{kind.label}", Point { x: 0, y: 0 }, works)
}

pub fn shuffled(diagram: Diagram, edit rng: Rng) -> Diagram {
  var places = copy diagram.places, wires = copy diagram.wires
  rng.shuffle(edit places)
  rng.shuffle(edit wires)
  Diagram { places, wires }
}

// The places get the ids 1, 2, 3 and so on.
fn drawn(kinds: [Kind], wires: [(Id, Id)]) -> Diagram {
  var diagram = Diagram()
  for kind in kinds { _ = diagram.put(kind) }
  for (from, to) in wires { diagram.connect(from, to) }
  diagram
}

test "water can't be led back to a pond that it came from" {
  var diagram = drawn([:pond, :station, :pond, :spillway], [(1, 2), (2, 3), (3, 4)])
  expect diagram.connect(4, 1) fails Refusal.uphill
  expect diagram.connect(4, 3) fails Refusal.uphill
}

test "a station is fed only by a pond" {
  var diagram = drawn([:tributary, :station], [])
  expect diagram.connect(1, 2) fails Refusal.wrong_kinds(from: :tributary, to: :station)
}

test "a wire that's led somewhere new keeps its travel time" {
  var diagram = drawn([:tributary, :pond, :outlet], [(1, 2)])
  diagram.set_travel(1, 7)
  diagram.connect(1, 3)
  expect diagram.wires == [Wire { from: 1, to: 3, hours: 7 }]
}

test "a pond's new station takes the old one's place, and leaves its spillway" {
  diagram = drawn([:pond, :station, :spillway, :station], [(1, 2), (1, 3), (1, 4)])
  expect diagram.wires.map(wire => wire.to) == [3, 4]
}

test "a station leaves its old pond for a new one" {
  diagram = drawn([:pond, :pond, :station], [(1, 3), (2, 3)])
  expect diagram.wires.map(wire => wire.from) == [2]
}

test "dams are laid out from the top, whatever order they were drawn in" {
  diagram = drawn([:pond, :pond, :spillway, :tributary], [(2, 3), (3, 1), (4, 2)])
  network = Network.of(diagram)
  expect network.dams.map(dam => dam.id) == [2, 1]
  expect network.streams[0].route == Route { to: 0, hours: 1 }
  expect network.dams.map(dam => dam.riverbed)
    == [Route { to: 1, hours: 1 }, Route { to: 2, hours: 0 }]
}

// What a file may hold, which needn't be a diagram.
data Unchecked is Json { places: List<Place>, wires: List<Wire> }

fn is_accepted(places: [Place], wires: [Wire]) -> Bool {
  json.try_decode<Diagram>(json.encode(Unchecked { places, wires })) is some(diagram)
    and not diagram.has_loop()
}

test "a diagram with a loop, a loose end or a doubled wire or id isn't accepted" {
  good = drawn([:pond, :spillway, :outlet, :spillway, :pond], [(1, 2), (4, 3)])
  expect is_accepted(good.places, good.wires)
  expect not is_accepted(good.places + good.places, good.wires)
  (from, to) = each((2, 1), (2, 9), (9, 3), (1, 2), (3, 1), (1, 4), (5, 2), (4, 5))
  expect not is_accepted(good.places, good.wires + [Wire { from, to, hours: 0 }])
}

test "a change can't give a place another kind or id" {
  good = drawn([:pond, :spillway], [(1, 2)])
  var diagram = copy good
  diagram.change(2, place => place.works = :outlet)
  diagram.change(2, place => place.id = 7)
  expect diagram == good
}

type Few = Int where 1 <= it <= 8
type Step = connect(Few, Few) | remove(Few) | add(Kind)

test "any drawing stays well formed, and runs downhill" (steps: List<Step>) {
  var diagram =
    drawn([:pond, :pond, :pond, :station, :station, :spillway, :spillway, :tributary], [])
  for step in steps {
    match step {
      :connect(from, to) => if diagram.refusal(from, to) is none { diagram.connect(from, to) }
      :remove(id) => diagram.remove(id)
      :add(kind) => _ = diagram.put(kind)
    }

    expect is_accepted(diagram.places, diagram.wires)
    expect Network.of(diagram).dams.size == diagram.all(:pond).size
  }
}

// A path that's as long as there are places has been to one of them twice.
fn has_long_path(wires: [Wire], from: Int, length: Int) -> Bool {
  length == 0 or wires.any(wire => wire.from == from and has_long_path(wires, wire.to, length - 1))
}

test "a wire is refused as uphill just when it would close a loop" (seed: Int) {
  var diagram = sketched(seed).diagram, rng = random.new(seed)
  ways_out = diagram.all(:station) + diagram.all(:spillway)
  for _ in 0..8 {
    way_out = (rng.choice(ways_out) else panic("there's a station")).id
    pond = (rng.choice(diagram.all(:pond)) else panic("there's a pond")).id
    (from, to) = if rng.chance(0.7) { (way_out, pond) } else { (pond, way_out) }
    joined = diagram.wires + [Wire { from, to, hours: 0 }]
    if has_long_path(joined, from, diagram.places.size) {
      expect diagram.connect(from, to) fails Refusal.uphill
    } else {
      diagram.connect(from, to)
    }

    expect Network.of(diagram).dams.size == diagram.all(:pond).size
  }
}
