// A river in the form that water is passed down: streams, and then dams from the top to the bottom.
import ./river { Route }
import ./units { Water }
import ./works { Pond, Station, Tributary }

// The ids are those of places in the diagram.
pub data Stream { id: Int, tributary: Tributary, route: Route }

// A pond, with the station that draws on it, if there is one.
pub data Dam { id: Int, pond: Pond, station: Station?, tailrace: Route, riverbed: Route }

// A dam sends water only to those after it, so each has had all of an hour's water by its turn.
pub data Network { streams: List<Stream>, dams: List<Dam> } where runs_downhill(streams, dams)

pub fn runs_downhill(streams: [Stream], dams: [Dam]) -> Bool {
  for at, dam in dams {
    if not (at < dam.tailrace.to <= dams.size and at < dam.riverbed.to <= dams.size) {
      return false
    }
  }

  streams.all(stream => stream.route.to <= dams.size)
}

pub fn Network.starting_storage(self) -> List<Water> { @dams.map(dam => Water(dam.pond.starting)) }
