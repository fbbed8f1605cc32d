// What each place and wire of a diagram shows in one hour of a run.
import ./diagram { Diagram, Id, Place, Wire }
import ./network { Network }
import ./outage { Outage }
import ./pond { Share }
import ./run { Conditions, Run }
import ./units { Water, hourly }

// A run, with what it was made from.
pub type Gauges {
  pub diagram: read Diagram,
  pub network: read Network,
  pub conditions: [Conditions],
  pub outage: Outage,
  pub run: read Run,
}

// A station or a spillway is `dry` if no pond feeds it. A pond's figure is from the hour's end.
pub type Reading =
  | dry
  | flowing(Water)
  | holding(Water)
  | generating(energy: Int, turning: Int, stopped: Int)
  | passing(riverbed: Water, spilled: Water)

pub fn Gauges.reading(self, place: Place, hour: Size) -> Reading {
  match place.works {
    :tributary(_) => :flowing(@outflow(place.id, hour))
    :pond(_) => :holding(@share(@dam_at(place.id) else return :dry, hour).stored)
    :station(station) => {
      dam = @dam_above(place.id) else return :dry
      now = @run.hours[hour][dam]
      turning = if now.share.turbines == 0 {
        0
      } else {
        now.share.turbines.ceil_div(hourly(station.flow_each))
      }

      :generating(energy: now.energy, turning, stopped: @outage.duty(dam, hour).turbines_stopped())
    }
    :spillway => {
      share = @share(@dam_above(place.id) else return :dry, hour)
      :passing(riverbed: share.riverbed, spilled: share.spilled)
    }
    :outlet => {
      feeders = @diagram.wires.filter(wire => wire.to == place.id)
      :flowing(feeders.sum(wire => @outflow(wire.from, hour - wire.hours)))
    }
  }
}

// An hour's water somewhere along a wire.
pub data Stretch { water: Water, is_spill: Bool }

// A wire has a stretch for each hour that it takes, from its top. One that takes no time has one.
pub fn Gauges.stretches(self, wire: Wire, hour: Size) -> List<Stretch> {
  is_within_dam = @dam_at(wire.from) is not none
  through = if is_within_dam { wire.to } else { wire.from }
  List.filled_by(if is_within_dam { 1 } else { max(1, wire.hours) }, ago => Stretch {
    water: @outflow(through, hour - ago),
    is_spill: @diagram.kind(through) == some(:spillway)
      and @dam_above(through) is some(dam)
      and @share(dam, hour - ago).spilled > 0,
  })
}

// What left a tributary, a station or a spillway. The hour may be one before the run began.
fn Gauges.outflow(self, id: Id, hour: Int) -> Water {
  if @network.streams.first_where(stream => stream.id == id) is some(stream) {
    return stream.tributary.supply(@conditions[max(0, hour)].month)
  }

  share = @share(@dam_above(id) else return 0, hour)
  if @diagram.station(id) is none { share.riverbed + share.spilled } else { share.turbines }
}

fn Gauges.share(self, dam: Size, hour: Int) -> Share {
  if hour < 0 { @run.steady[dam] } else { @run.hours[hour][dam].share }
}

fn Gauges.dam_at(self, pond: Id) -> Size? { @network.dams.find_where(dam => dam.id == pond) }

fn Gauges.dam_above(self, id: Id) -> Size? { @dam_at((try @diagram.wire_to(id)).from) }
