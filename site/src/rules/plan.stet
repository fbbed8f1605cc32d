// Everything that the clerk has entered, which is what gets saved.
import json { Json }
import ./calendar { Prices, Start }
import ./diagram { Diagram, Id }
import ./network { Network }
import ./run { Outage }
import ./trial { Study }
import ./units { Price, TurbineCount }

pub type ShutdownHours = Int where 1 <= it <= 2160
pub type DaysAfter = Int where 0 <= it <= 30

pub data Shutdown is Json {
  station: Id?,
  turbines: TurbineCount,
  hours: ShutdownHours,
  // How long the water is still followed once the turbines are back.
  days_after: DaysAfter,
  leftover_price: Price,
}

pub data Plan is Json { diagram: Diagram, prices: Prices, shutdown: Shutdown, starts: List<Start> }

// Reads a plan that may have been damaged, or edited by hand.
pub fn read(text: Str) -> Plan? {
  plan = try json.try_decode<Plan>(text)
  has_repeats = Set.of(plan.starts).size != plan.starts.size
  has_lost_station = plan.shutdown.station is some(id) and plan.diagram.station(id) is none
  if has_repeats or has_lost_station or plan.diagram.has_loop() { return none }
  plan
}

// How many turbines stop, which is no more than the station has.
pub fn Plan.turbines_stopped(self) -> Size {
  station = @diagram.station(@shutdown.station else return 0) else return 0
  min(@shutdown.turbines, station.turbines)
}

// There's nothing to study until a station is chosen, and a pond feeds it.
pub fn Plan.study(self) -> Study? {
  claim if result is some(study) {
    study.prices == @prices and study.outage.hours == @shutdown.hours
  }

  intake = try @diagram.wire_to(try @shutdown.station)
  network = Network.of(@diagram)
  dam = try network.dams.find_where(it => it.id == intake.from)
  Study {
    network,
    prices: @prices,
    outage: Outage { dam, turbines: @turbines_stopped(), hours: @shutdown.hours },
    hours: @shutdown.hours + 24 * @shutdown.days_after,
    leftover_price: @shutdown.leftover_price,
  }
}

pub fn Plan.remove_place(edit self, id: Id) {
  @diagram.remove(id)
  if @shutdown.station == id { @shutdown.station = none }
}
