// Everything that the clerk has entered, which is what gets saved.
import json { Json }
import ./calendar { Prices, Start }
import ./diagram { Diagram, Id }
import ./network { Network, is_as_drawn }
import ./outage { Outage }
import ./trial { Study }
import ./units { Price, TurbineCount }
import ./works { Station }

pub type ShutdownHours = Int where 1 <= it <= 2160
pub const shutdown_limits = "whole hours, from 1 to 2,160"

pub const most_days_after = 30
pub type DaysAfter = Int where 0 <= it <= most_days_after
pub const days_after_limits = "whole days, from 0 to {most_days_after}"

pub type LeadIn = Int where 0 <= it <= 72
pub const lead_in_limits = "whole hours, from 0 to 72"

pub data Shutdown is Json {
  station: Id?,
  turbines: TurbineCount,
  hours: ShutdownHours,
  // How long the water is still followed once the turbines are back.
  days_after: DaysAfter,
  leftover_price: Price,
  // How many hours before the turbines stop the runs begin.
  lead_in: LeadIn = 0,
}

pub data Plan is Json { diagram: Diagram, prices: Prices, shutdown: Shutdown, starts: List<Start> }

// Reads a plan that may have been damaged, or edited by hand.
pub fn read(text: Str) -> Plan? {
  plan = try json.try_decode<Plan>(text)
  if plan.is_readable() { plan } else { none }
}

// The rules that a plan's types don't keep by themselves.
pub fn Plan.is_readable(self) -> Bool {
  has_repeats = Set.of(@starts).size != @starts.size
  has_lost_station = @shutdown.station is some(id) and @diagram.station(id) is none
  not (has_repeats or has_lost_station or @diagram.has_loop())
}

// The station that's to be shut down, once one is chosen.
pub fn Plan.station(self) -> Station? { @diagram.station(try @shutdown.station) }

// How many turbines stop, which is no more than the station has.
pub fn Plan.turbines_stopped(self) -> Size {
  station = @station() else return 0
  min(@shutdown.turbines, station.turbines)
}

// The study is of the river that was drawn, at the prices that were entered, and its outage is at
// the pond that feeds the chosen station.
pub spec fn is_as_entered(study: Study, plan: Plan) -> Bool {
  (shutdown, dam) = (plan.shutdown, study.network.dams[study.outage.dam])
  is_as_drawn(study.network, plan.diagram)
    and study.prices == plan.prices
    and study.leftover_price == shutdown.leftover_price
    and study.hours == shutdown.lead_in + shutdown.hours + 24 * shutdown.days_after
    and study.outage.hours == shutdown.hours
    and study.outage.lead_in == shutdown.lead_in
    and shutdown.station is some(id)
    and plan.diagram.wires.any(wire => wire.from == dam.id and wire.to == id)
    and if plan.diagram.place(id)?.works is some(:station(station)) {
      dam.station == station and study.outage.turbines == min(shutdown.turbines, station.turbines)
    }
}

// There's nothing to study until a station is chosen, and a pond feeds it.
pub fn Plan.study(self) -> Study? {
  claim if result is some(study) { is_as_entered(study, self) }
  claim if @shutdown.station is some(id) and @diagram.station(id) is not none {
    (result is not none) == @diagram.wires.any(wire => wire.to == id)
  }

  intake = try @diagram.wire_to(try @shutdown.station)
  network = Network.of(@diagram)
  dam = try network.dams.find_where(it => it.id == intake.from)
  Study {
    network,
    prices: @prices,
    outage: Outage {
      dam,
      turbines: @turbines_stopped(),
      hours: @shutdown.hours,
      lead_in: @shutdown.lead_in,
    },
    hours: @shutdown.lead_in + @shutdown.hours + 24 * @shutdown.days_after,
    leftover_price: @shutdown.leftover_price,
  }
}

// Another tab may have just removed the station, and then the choice stays as it was.
pub fn Plan.choose_station(edit self, id: Id?) {
  if id is some(chosen) and @diagram.station(chosen) is none { return }
  @shutdown.station = id
}

pub fn Plan.remove_place(edit self, id: Id) {
  @diagram.remove(id)
  if @shutdown.station == id { @shutdown.station = none }
}
