// A river in the form that water is passed down: streams, and then dams from the top to the bottom.
import ./diagram { Diagram, Id, Kind, Place, Works }
import ./river { Route }
import ./units { Water }
import ./works { Pond, Station, Tributary }

// The ids are those of places in the diagram.
pub data Stream { id: Int, tributary: Tributary, route: Route }

// A pond, with the station that draws on it, if there is one.
pub data Dam { id: Int, pond: Pond, station: Station?, tailrace: Route, riverbed: Route }

// A dam goes by its station's name, if it has a station.
pub fn Dam.name(self, diagram: Diagram) -> Text {
  diagram.fed_by(@id, :station)?.name else diagram.name(@id)
}

// A dam sends water only to those after it, so each has had all of an hour's water by its turn.
pub data Network { streams: List<Stream>, dams: List<Dam> } where runs_downhill(streams, dams)

pub fn runs_downhill(streams: [Stream], dams: [Dam]) -> Bool {
  claim if result {
    every at, dam in dams {
      at < dam.tailrace.to <= dams.size and at < dam.riverbed.to <= dams.size
    }
  }

  for at, dam in dams {
    if not (at < dam.tailrace.to <= dams.size and at < dam.riverbed.to <= dams.size) {
      return false
    }
  }

  streams.all(stream => stream.route.to <= dams.size)
}

pub fn Network.starting_storage(self) -> List<Water> {
  claim result.size == @dams.size and every at, dam in @dams { result[at] == dam.pond.starting }

  @dams.map(dam => Water(dam.pond.starting))
}

// The network has each of the diagram's tributaries and ponds just once, with the figures that were
// entered for it, and its water goes where the wires lead.
pub spec fn is_as_drawn(network: Network, diagram: Diagram) -> Bool {
  order = network.dams.map(dam => dam.id)
  network.streams.map(stream => stream.id) == ids_of(diagram, :tributary)
    and is_permutation(order, ids_of(diagram, :pond))
    and every stream in network.streams { is_drawn_stream(stream, diagram, order) }
    and every dam in network.dams { is_drawn_dam(dam, diagram, order) }
}

spec fn ids_of(diagram: Diagram, kind: Kind) -> [Int] {
  diagram.places.filter(place => place.kind() == kind).map(place => Int(place.id))
}

spec fn is_drawn_stream(stream: Stream, diagram: Diagram, order: [Int]) -> Bool {
  diagram.place(stream.id)?.works == Works.tributary(stream.tributary)
    and is_drawn_route(stream.route, stream.id, diagram, order)
}

spec fn is_drawn_dam(dam: Dam, diagram: Diagram, order: [Int]) -> Bool {
  has_station = any wire in diagram.wires {
    wire.from == dam.id and diagram.kind(wire.to) == Kind.station
  }

  has_spillway = any wire in diagram.wires {
    wire.from == dam.id and diagram.kind(wire.to) == Kind.spillway
  }

  diagram.place(dam.id)?.works == Works.pond(dam.pond)
    and (has_station or (dam.station is none and is_away(dam.tailrace, order)))
    and (has_spillway or is_away(dam.riverbed, order))
    and every wire in diagram.wires {
      wire.from != dam.id or match diagram.place(wire.to)?.works {
        some(:station(station)) =>
          dam.station == station and is_drawn_route(dam.tailrace, wire.to, diagram, order)
        else => is_drawn_route(dam.riverbed, wire.to, diagram, order)
      }
    }
}

// The route takes as long as the wire out of this place, and ends where it does.
spec fn is_drawn_route(route: Route, from: Int, diagram: Diagram, order: [Int]) -> Bool {
  (is_away(route, order) or any wire in diagram.wires { wire.from == from })
    and every wire in diagram.wires {
      wire.from != from
        or (route.hours == wire.hours
          and if diagram.kind(wire.to) == Kind.pond {
            order.get(route.to) == Int(wire.to)
          } else {
            route.to == order.size
          })
    }
}

// Water that isn't wired anywhere goes downstream at once.
spec fn is_away(route: Route, order: [Int]) -> Bool { route.to == order.size and route.hours == 0 }

// Lays out a diagram that has no loop. Water that isn't wired to a pond goes downstream.
pub fn Network.of(diagram: Diagram) -> Network {
  claim is_as_drawn(result, diagram)

  // A pond reaches more places than any that's below it, so this puts each after those above it.
  ponds = diagram.all(:pond).sorted_by(place => -diagram.below(place.id).size)
  order = ponds.map(place => Int(place.id))
  proof permutation_map(ponds, diagram.all(:pond), place => Int(place.id))
  prove lists_ponds(order, diagram)

  streams = diagram.all(:tributary).map(place => stream_at(place, diagram, order))
  dams = ponds.map(place => dam_at(place, diagram, order))
  prove dams.map(dam => dam.id) == order
  Network { streams, dams }
}

fn stream_at(place: Place, diagram: Diagram, order: [Int]) -> Stream {
  claim result.id == place.id
  claim if diagram.places.has(place) and lists_ponds(order, diagram) {
    is_drawn_stream(result, diagram, order)
  }

  :tributary(tributary) = place.works else panic("it's a tributary")
  Stream { id: place.id, tributary, route: route_from(place.id, diagram, order) }
}

fn dam_at(place: Place, diagram: Diagram, order: [Int]) -> Dam {
  claim result.id == place.id
  claim if diagram.places.has(place) and lists_ponds(order, diagram) {
    is_drawn_dam(result, diagram, order)
  }

  :pond(pond) = place.works else panic("it's a pond")
  station = diagram.fed_by(place.id, :station)?.id
  Dam {
    id: place.id,
    pond,
    station: if station is some(id) { diagram.station(id) } else { none },
    tailrace: route_from(station, diagram, order),
    riverbed: route_from(diagram.fed_by(place.id, :spillway)?.id, diagram, order),
  }
}

spec fn lists_ponds(order: [Int], diagram: Diagram) -> Bool {
  (every id in order { diagram.kind(id) == Kind.pond })
    and every place in diagram.places { place.kind() != :pond or order.has(place.id) }
}

fn route_from(id: Id?, diagram: Diagram, order: [Int]) -> Route {
  claim if id is none { is_away(result, order) }
  claim if id is some(from) and diagram.kind(from) != Kind.pond and lists_ponds(order, diagram) {
    is_drawn_route(result, from, diagram, order)
  }

  if id is some(from) and diagram.wire_from(from) is some(wire) {
    Route { to: order.find(wire.to) else order.size, hours: wire.hours }
  } else {
    Route { to: order.size, hours: 0 }
  }
}
