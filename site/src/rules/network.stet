// A river in the form that water is passed down: streams, and then dams from the top to the bottom.
import ./diagram { Diagram, Id }
import ./river { Route }
import ./units { Water }
import ./works { Pond, Station, Tributary }

// The ids are those of places in the diagram.
pub data Stream { id: Int, tributary: Tributary, route: Route }

// A pond, with the station that draws on it, if there is one.
pub data Dam { id: Int, pond: Pond, station: Station?, tailrace: Route, riverbed: Route }

// A dam sends water only to those after it, so each has had all of an hour's water by its turn.
pub data Network { streams: List<Stream>, dams: List<Dam> } where runs_downhill(streams, dams)

pub fn runs_downhill(streams: [Stream], dams: [Dam]) -> Bool {
  for at, dam in dams {
    if not (at < dam.tailrace.to <= dams.size and at < dam.riverbed.to <= dams.size) {
      return false
    }
  }

  streams.all(stream => stream.route.to <= dams.size)
}

pub fn Network.starting_storage(self) -> List<Water> { @dams.map(dam => Water(dam.pond.starting)) }

// Lays out a well-formed diagram. Water that isn't wired to a pond goes downstream.
pub fn Network.of(diagram: Diagram) -> Network {
  // A pond reaches more places than any that's below it, so this puts each after those above it.
  ponds = diagram.all(:pond).sorted_by(place => -diagram.below(place.id).size)
  order = ponds.map(place => Int(place.id))

  var streams = List<Stream>(), dams = List<Dam>()
  for place in diagram.places {
    :tributary(tributary) = place.works else continue
    streams.push(Stream { id: place.id, tributary, route: route_from(place.id, diagram, order) })
  }

  for place in ponds {
    :pond(pond) = place.works else continue
    station = diagram.fed_by(place.id, :station)?.id
    dams.push(Dam {
      id: place.id,
      pond,
      station: if station is some(id) { diagram.station(id) } else { none },
      tailrace: route_from(station, diagram, order),
      riverbed: route_from(diagram.fed_by(place.id, :spillway)?.id, diagram, order),
    })
  }

  Network { streams, dams }
}

fn route_from(id: Id?, diagram: Diagram, order: [Int]) -> Route {
  if id is some(from) and diagram.wire_from(from) is some(wire) {
    Route { to: order.find(wire.to) else order.size, hours: wire.hours }
  } else {
    Route { to: order.size, hours: 0 }
  }
}
