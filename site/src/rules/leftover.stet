// What the water that's left at a run's end is worth.
import ./network { Network }
import ./trial { Study }
import ./units { Money, kilowatt_hours, sale }

// The watt-hours that a cubic meter makes from this dam on down. It leaves each dam through the
// turbines, if there are any that can take water.
pub spec fn yield_from(network: Network, at: Int) -> Int {
  decreases network.dams.size - at
  claim result >= 0

  dam = network.dams.get(at) else return 0
  station = dam.station else return yield_from(network, dam.riverbed.to)
  if station.flow_each == 0 { return yield_from(network, dam.riverbed.to) }
  station.yield.units + yield_from(network, dam.tailrace.to)
}

// What some water at a dam would sell for, if it went through each station from there on down.
pub fn worth_of(study: Study, dam: Size, water: Int) -> Money {
  claim result.units == water * yield_from(study.network, dam) / 1000 * study.leftover_price.units

  // Having more water never counts as a loss, nor having less as a gain.
  claim (water < 0 or result >= 0) and (water > 0 or result <= 0)

  var watt_hours = 0, at = dam
  while study.network.dams.get(at) is some(next) {
    // What has been passed and what's still ahead make up the whole way down.
    invariant watt_hours + yield_from(study.network, at) == yield_from(study.network, dam)

    if next.station is some(station) and station.flow_each > 0 {
      watt_hours += station.yield.units
      at = next.tailrace.to
    } else {
      at = next.riverbed.to
    }
  }

  sale(kilowatt_hours(water, watt_hours), study.leftover_price)
}
